# Reviews

## 2027-01-08, at 010947f
One small bug, and three questions for the owner. The commands below are for `tmp/main report`, with
`--targets examples/targets.csv --mast 6`.

### What I tried
- 2,000 simulated outings, against a separate model written from NOTES.md: each sample's wind and
  stretch, each leg's score and each turn's cost, with `--vane`, with and without `--made-good`. They
  had gaps, stalls, changes of setup, 0.2 to 20 samples a second, and jagged tables with blanks. The
  two differed only where a value lay on a threshold, to within rounding.
- 300 logs with shuffled columns, mixed number formats, and bad or repeated lines, each from a file
  and from a pipe. They gave the same sheets as clean copies.
- Files that were cut short, empty, joined, linked, or saved with a byte order mark or other line
  endings. Odd tables, a full disk, the program's own output as a log, and 28 spellings of `--vane`.
- Logs of up to two million samples, with a gap or a new setup on every line, reversed time, or random
  readings. None crashed, or took over 2 s. A table of 1,801 angles and 399 winds took 3 s.

### Bugs
**1. Writing a Turkish name in capitals splits its setup in two.** This is minor, since both rows show.

    sed '2,200s/bench and tiller/Kırmızı/; 201,$s/bench and tiller/KIRMIZI/' examples/monday.csv > case.csv

- Right: one setup, with 90.4% and 3 tacks, and a vane of 4.2°, as with a single spelling. KIRMIZI is
  Kırmızı in capitals, and rule 9 in NOTES.md says that case changes none of the figures.
- The program ranks KIRMIZI (90.9%, 1 tack) above Kırmızı (89.9%, 1 tack), loses the tack at the
  change, and finds a vane of 4.1°. `ipek` and `İPEK` go the same way. German and Greek names are fine.

### For the owner to decide
**1. `--vane` is also refused for logs that have plenty of steady sailing on both tacks.** The open
question in NOTES.md speaks of logs that lack it, but only the legs just before and after a
close-hauled tack are counted. This boat has a vane 8° out, sails five minutes at 45° on each tack,
and is stuck head to wind for 100 seconds between them:

    awk 'BEGIN { print "time,speed,heading,lean,wind_angle,wind_speed,setup"
      for (t = 0; t < 700; t++) print t "," (t < 300 ? "4,315,0,40.57,13.14" : \
        t < 400 ? "0,0,0,8,10" : "4,45,0,-24.57,13.14") ",bench" }' > irons.csv

With `--vane 8`, the verdict is "not corrected. That takes 2:00 on each tack", above legs of 4:47 and
4:46. Port gets 119.6% and starboard 90.6%, when both are really 97.6%. With a stall of 50 seconds,
it's corrected. The figure is refused too for a sailor who gybes round in place of tacking, who points
at 55° and 67°, or who stops briefly a minute before and after the only tack. You're warned, and
NOTES.md gives the rule, so I haven't called it a bug. But SPEC.md would allow these corrections, and
the ticket asks for them. Should every close-hauled leg count toward your own figure?

**2. Time that wasn't sailing is scored, with no warning.**
- If the wind sensor fails and logs 0 knots, the boat's own speed passes for a wind from dead astern.
  One such leg of four, at 4.1 knots, scored 250%, and took its setup from 100.1% to 117.7%.
- Five minutes on tow across the wind, at 7 knots, took a setup from 97.7% to 124.1%. README.md
  mentions tows only for the vane, where one gave a straight vane an error of 7.1°.

Blanking the setup for that time leaves it out. Should the program reject or flag it by itself?

**3. Should these be refused, or pointed out?**
- The same outing twice, as a copy or joined in one file, counts twice. README.md says so.
- If two logs are joined, the second header is skipped as a bad line, and its samples are read by the
  first. With two columns swapped, a setup scored 305%.
- A log that's cut off inside its last setup name gains a setup, such as "bench and", with no score.

The other limits in README.md that I tried are as it says. A full circle and a tack passed for one
gybe, three quick tacks for one tack, a beat at 62° was left out as reaching, and a table with no
target under 58° gave 121.5% of best.
