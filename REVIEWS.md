# Reviews

## 2027-01-08, at 010947f
One small bug, and three questions for the owner. The commands below are for `tmp/main report`, with
`--targets examples/targets.csv --mast 6`.

### What I tried
- 2,000 simulated outings, against a separate model written from NOTES.md: each sample's wind and
  stretch, each leg's score and each turn's cost, with `--vane`, with and without `--made-good`. They
  had gaps, stalls, changes of setup, 0.2 to 20 samples a second, and jagged tables with blanks. The
  two differed only where a value lay on a threshold, to within rounding.
- 300 logs with shuffled columns, mixed number formats, and bad or repeated lines, each from a file
  and from a pipe. They gave the same sheets as clean copies.
- Files that were cut short, empty, joined, linked, or saved with a byte order mark or other line
  endings. Odd tables, a full disk, the program's own output as a log, and 28 spellings of `--vane`.
- Logs of up to two million samples, with a gap or a new setup on every line, reversed time, or random
  readings. None crashed, or took over 2 s. A table of 1,801 angles and 399 winds took 3 s.

### Bugs
**1. Writing a Turkish name in capitals splits its setup in two.** This is minor, since both rows show.

    sed '2,200s/bench and tiller/Kırmızı/; 201,$s/bench and tiller/KIRMIZI/' examples/monday.csv > case.csv

- Right: one setup, with 90.4% and 3 tacks, and a vane of 4.2°, as with a single spelling. KIRMIZI is
  Kırmızı in capitals, and rule 9 in NOTES.md says that case changes none of the figures.
- The program ranks KIRMIZI (90.9%, 1 tack) above Kırmızı (89.9%, 1 tack), loses the tack at the
  change, and finds a vane of 4.1°. `ipek` and `İPEK` go the same way. German and Greek names are fine.

### For the owner to decide
**1. `--vane` is also refused for logs that have plenty of steady sailing on both tacks.** The open
question in NOTES.md speaks of logs that lack it, but only the legs just before and after a
close-hauled tack are counted. This boat has a vane 8° out, sails five minutes at 45° on each tack,
and is stuck head to wind for 100 seconds between them:

    awk 'BEGIN { print "time,speed,heading,lean,wind_angle,wind_speed,setup"
      for (t = 0; t < 700; t++) print t "," (t < 300 ? "4,315,0,40.57,13.14" : \
        t < 400 ? "0,0,0,8,10" : "4,45,0,-24.57,13.14") ",bench" }' > irons.csv

With `--vane 8`, the verdict is "not corrected. That takes 2:00 on each tack", above legs of 4:47 and
4:46. Port gets 119.6% and starboard 90.6%, when both are really 97.6%. With a stall of 50 seconds,
it's corrected. The figure is refused too for a sailor who gybes round in place of tacking, who points
at 55° and 67°, or who stops briefly a minute before and after the only tack. You're warned, and
NOTES.md gives the rule, so I haven't called it a bug. But SPEC.md would allow these corrections, and
the ticket asks for them. Should every close-hauled leg count toward your own figure?

**2. Time that wasn't sailing is scored, with no warning.**
- If the wind sensor fails and logs 0 knots, the boat's own speed passes for a wind from dead astern.
  One such leg of four, at 4.1 knots, scored 250%, and took its setup from 100.1% to 117.7%.
- Five minutes on tow across the wind, at 7 knots, took a setup from 97.7% to 124.1%. README.md
  mentions tows only for the vane, where one gave a straight vane an error of 7.1°.

Blanking the setup for that time leaves it out. Should the program reject or flag it by itself?

**3. Should these be refused, or pointed out?**
- The same outing twice, as a copy or joined in one file, counts twice. README.md says so.
- If two logs are joined, the second header is skipped as a bad line, and its samples are read by the
  first. With two columns swapped, a setup scored 305%.
- A log that's cut off inside its last setup name gains a setup, such as "bench and", with no score.

The other limits in README.md that I tried are as it says. A full circle and a tack passed for one
gybe, three quick tacks for one tack, a beat at 62° was left out as reaching, and a table with no
target under 58° gave 121.5% of best.

## 2027-01-08, at fcdaede
One new bug, and two more questions for the owner. The code is the same as in the review above, so
its bug and its questions still stand. The commands take the same options as there.

### What I tried
The last review checked the program against NOTES.md. I mostly checked it against a simulated boat
whose real wind and ground were known.
- Rolling in regular and irregular waves, weaving, tacks at 1.5° to 30° a second, boats that are slow
  to regain speed, compass glitches, and lean that's noisy, coarse or updated late.
- 60 logs of up to 1,000 samples a second, large enough to be read in parts, with runs of junk and
  repeated times. A file, a pipe, the plain parser, and 1 or 13 cores gave the same output. Each sample
  was printed once, and its direction was within 0.01° of a separate calculation's.
- 5,000 logs in one report with 64 open files allowed, a pipe that paused for 70 s, 300 MB of padding,
  stray quotes and carriage returns, and control characters in names. Nothing crashed or was slow, and
  skipped lines were reported.

### Bugs
**1. Rolling more on one tack is taken for a crooked vane, and gives an even sailor a weak side.**
That's ordinary when the waves don't run with the wind. This boat has a straight vane and exact
instruments. It sails at its target, at 45° on both tacks, in a steady 6 knots from north. On port, it
rolls 10° each way every 4 seconds:

    awk 'BEGIN { print "time,speed,heading,lean,wind_angle,wind_speed,setup"; r = atan2(0, -1) / 180
      for (t = 0; t < 9600; t++) { port = int(t / 1200) % 2; a = port ? -45 : 45; roll = 10 * port
        lean = roll * sin(9 * t * r); swing = 6 * roll * r * 90 * r * cos(9 * t * r) * 3600 / 1852
        x = 6 * cos(a * r) + 3.1; y = 6 * sin(a * r) * cos(lean * r) + swing
        printf "%.1f,3.1,%d,%.2f,%.2f,%.2f,bench\n", t / 10, -a, lean, atan2(y, x) / r,
          sqrt(x^2 + y^2) } }' > roll.csv

- Right: a vane of 0.0°, and 100.0% on both tacks. SPEC.md says that the boat's own motion is removed,
  and rule 4 in NOTES.md says that the wind that's shown doesn't depend on it. The program gives that
  score with `--vane 0`, and finds 0.0° if the boat rolls on neither tack or on both.
- The program says "It read 1.9° to port, by the steady wind, as the sailor pointed unevenly". Port
  gets 104.4% and starboard 96.2%, or 104.0% and 93.6% with `--made-good`. `samples` gets the same
  false correction, and there's no warning.
- With only three tacks (`t < 4800`), the error goes the other way: 1.1° to starboard, with 97.7% on
  port and 102.6% on starboard.
- It's worst in light wind. Irregular waves and five tacks gave 0.5° to 0.8° in 6 knots, and 0.2° in
  14. The setup's overall score hardly moves here, so it's the comparison of tacks that misleads.

### For the owner to decide
**1. Should quick weaving cost ground? Today it can reverse the ranking that rule 10 promises.** Here
the joystick swings 15° each way every 6 seconds, and the tiller holds its course a little slower:

    awk 'BEGIN { print "time,speed,heading,lean,wind_angle,wind_speed,setup"; r = atan2(0, -1) / 180
      for (t = 0; t < 6000; t++) { weaves = t < 3000; a = 45 + weaves * 15 * sin(6 * t * r)
        v = weaves ? 4.1 : 4.06; x = 10 * cos(a * r) + v; y = 10 * sin(a * r)
        printf "%.1f,%s,%.2f,0,%.2f,%.2f,%s\n", t / 10, v, -a, atan2(y, x) / r, sqrt(x^2 + y^2),
          weaves ? "joystick" : "tiller" } }' > weave.csv

The joystick really makes 2.85 knots to windward, and the tiller 2.87. With `--made-good`, the joystick
gets 2.90 knots and comes first, by 97.0% to 96.1%. You asked for the cosine of the averaged angle, so I
haven't called it a bug. But it flatters a steering aid that hunts, and README.md mentions weaving only
across a dead run.

**2. Some loggers that README.md allows get a wrong wind from `samples`, with no warning.** The
masthead's swing is worked out from the lean in the lines on either side, which suits only a smooth
lean that's logged several times a second. Should the program allow for these, or README.md warn of
them? The report's averages hide most of it, but not all.
- *Slow logs.* In 6 knots, with a roll of 8° each way every 3.1 seconds, the direction is out by up to
  0.2° at ten samples a second, 16° at one, and 42° at one every 2 seconds. At one every 3 seconds,
  nearly in step with the roll, a boat at 100% of target scored 84.8%.
- *Fast logs.* With lean in whole degrees, it's out by up to 9° at ten samples a second, and 51° at 50.
  The scores were right.
- *A line for each instrument's message,* with the other readings carried over. Here the lean arrives
  10 ms after the rest, and another message follows. A wind of about 12 knots is shown as up to 84:

      awk -F, -v OFS=, 'NR > 2 { t = $1; lean = $4; $4 = last; print; $1 = t ".01"; $4 = lean; print
        $1 = t ".02" } { last = $4; print }' examples/monday.csv > held.csv

One more limit follows from your rule for a tack's cost. A boat that's slow to regain speed has part of
the cost charged to its next leg. With a lag of 15 seconds, tacks that cost 3.7 s were shown as 1.8 s.
