# truewind

Recovers the real wind from a moving boat's instruments, shows where speed was lost on each tack,
and compares seats and steering aids across days with different winds.

    stet build -o tmp/truewind
    tmp/truewind report examples/monday.csv examples/tuesday.csv --targets examples/targets.csv --mast 6

`--mast` is the height of the wind sensor above the water, in meters. The example logs are simulated.
Here is part of their report:

    Vane: corrected. It read 4.2° to starboard, if the sailor pointed alike on both tacks.

    Start     Time  Stretch                     Wind  Angle    Speed  Of target  Lost  Where
    10:03:33  1:22  starboard leg       11.7 kn 358°    45°  3.95 kn      92.9%  13 m  [------##-.] worst 80.8% at 10:04:26
    10:04:55  0:23  tack                                                         14 m  4.0 kn down to 0.4, cost 7.2 s
    10:05:18  1:20  port leg            11.6 kn 358°    45°  3.79 kn      88.8%  20 m  [######-###] worst 87.3% at 10:05:36

    == Setups, best first ==
    Setup                Of target   Port  Starboard  Scored  No target  Rejected  Tacks  Each cost
    bucket and joystick      98.0%  97.0%      99.3%    6:03       0:00      0:10      3      2.3 s
    bench and tiller         90.4%  87.1%      93.6%    5:23       0:00      0:10      3      4.6 s

- **Of target** is the distance sailed on legs, as a share of what the targets give for that wind.
- **Where** draws a leg in tenths: `.` is at least 97% of target, `-` at least 90%, and `#` less.
  Then come the ten seconds that lost the most.
- A tack's or gybe's **cost** compares it with carrying on at the mean of the speeds going in and
  coming out.
- A last table compares the setups in like winds and on like courses.

Races are won by ground made toward the mark. Add `--made-good` to score that in place of speed:

    Start     Time  Stretch                     Wind  Angle  Best  Made good  Of best  By speed  By angle  Where
    10:03:33  1:22  starboard leg       11.7 kn 358°    45°   40°    2.78 kn    89.5%       9 m       5 m  [#-----##--] worst 78.7% at 10:04:26
    10:04:55  0:23  tack                                                                                   lost 8 m, cost 5.7 s

    == Upwind made good, best first ==
    Setup                Of best   Port  Starboard  By speed  By angle  Scored  No target  Tacks  Each cost
    bucket and joystick    95.4%  94.2%      96.5%      1.9%      2.8%    5:15       0:00      3      1.4 s
    bench and tiller       87.2%  84.0%      90.4%      9.3%      3.5%    5:23       0:00      3      3.2 s

- Legs under 60° are upwind, and those over 120° are downwind. The two are ranked apart, and reaches
  are left out.
- **Of best** is the ground made good, as a share of the most that the targets make good in that
  wind. **Best** is the angle at which they do.
- The loss **by speed** comes from sailing slower than the target for the wind's averaged angle.
  The rest, which includes weaving, is **by angle**. Either can be negative.
- Only a tack between upwind legs, or a gybe between downwind legs, has a cost.

To get each sample's true wind as CSV, with the leg, turn or rejected stretch that it's in:

    tmp/truewind samples examples/monday.csv --mast 6

If a sailor points higher on one tack, the program may blame the vane and flatter the weak side. So
measure the vane ashore, and give `report` or `samples` your figure with `--vane`:

    tmp/truewind report examples/monday.csv --targets examples/targets.csv --mast 6 --vane 4

    Vane: corrected. It read 4.0° to starboard, as you measured it.
          Steady legs of 2:40 on port and 2:43 on starboard.

- The figure is how many degrees the vane reads to starboard, or to port if it's negative, from -20
  to 20. Give 0 for a straight vane.
- It takes the place of the program's estimate in each log, even one whose tacks disagree or that
  never tacks.
- A log gets it if, so corrected, its legs total two minutes on each tack. Every leg counts, at any
  angle. A log with less is left uncorrected, and you're told. A figure of 0 corrects nothing, so
  every log gets it.

The exit code is 1 for a log or a table that can't be used, and 2 for a wrong option, a log that's
named twice, a file that can't be read or output that can't be written.

## What it reads
A **log** is one outing, as CSV in UTF-8 with a header, and a sample at least every 5 seconds. The
columns can be in any order, and others are ignored. A line that can't be read is skipped, and you're
told. So is one from a dead wind sensor, with a wind speed of exactly 0 and a boat speed of 0.5 knots
or more.

| Column | Holds | Range |
|-|-|-|
| `time` | seconds since the start, since midnight, or in Unix time | 0 to 10¹¹ |
| `speed` | knots through the water | 0 to 100 |
| `heading` | degrees clockwise from north | -180 to 360 |
| `lean` | degrees, positive to starboard | -80 to 80 |
| `wind_angle` | degrees clockwise from the bow at the masthead, so port is -30 or 330 | -180 to 360 |
| `wind_speed` | knots at the masthead | 0 to 100 |
| `setup` | what's on trial, in capitals or not. Without this column, it's the log's path, as you typed it | |

The **targets** are a polar table like [examples/targets.csv](examples/targets.csv), with true wind
speeds across, true wind angles down, and boat speeds in knots. Commas, semicolons or tabs can
separate the cells. A blank or a 0 means that there's no target.

## How it works
1. A SIMD loop takes the boat's speed, its lean, and its masthead's swing out of every sample
   (src/wind.stet). src/plain_wind.stet is the plain version.
2. The samples are divided into legs, turns and rejected stretches (src/divide.stet).
3. The true wind of the legs on either side of each tack (src/leg_wind.stet) shows how crooked the
   vane is (src/vane.stet), and the first two steps run again with that correction. With
   `--vane`, they start with yours instead.
4. The legs are scored (src/losses.stet), and added up by setup (src/setups.stet). For ground made
   good, speeds and targets are converted first (src/made_good.stet and src/bests.stet).

[NOTES.md](NOTES.md) has the thresholds and the assumptions.

## Limits
- An uneven sailor, or a tow between legs, can pass for a crooked vane. Measure it, and use `--vane`.
- Tacks with no leg between them aren't counted, or pass for one if nothing between them was steady.
- A full circle just before a tack may pass with it for one turn.
- The vane's "steady" goes by the uncorrected wind, so with a very crooked vane, three quick tacks
  can count as one toward its correction.
- A copy of a log counts again.
- A tow, or a sensor that sticks above 0, is scored as sailing. Blank the setup for that time.
- Joined logs are read by the first header, and a cut-off name is another setup.
- In waves, the wind needs a smooth, fresh lean on every line, several times a second. Otherwise
  `samples` can be far out, and scores can suffer. A slow log still gets an estimate of the vane, which
  can be a few degrees out if the log is nearly in step with the roll. `--vane` avoids that.
- A boat that's slow to regain speed has part of a tack's cost charged to its next leg.

With `--made-good`:
- Leeway isn't counted.
- A beat at over 60° is left out as reaching.
- A table that lacks the best angles in some wind flatters sailing in that wind.

## Speed
These times are for a season of 60 logs, each of three hours at ten samples a second (370 MB), on four
cores with AVX-512 and with the output discarded. With AVX2 alone, they're about a third longer.

| Command | Time | Memory |
|-|-|-|
| one `report` on them all | 0.2 s | 13 MB |
| the same with `--made-good` | 0.4 s | 13 MB |
| `samples` on each in turn | 0.56 s, or 9 ms a log | 6 MB |

    python3 bench/season.py tmp/season
    python3 bench/measure.py tmp/season 5 tmp/truewind

- Several logs are reviewed side by side, and a lone log is read and divided on all the cores.
- A line that differs from an earlier one only in its digits is read by a few vector instructions
  (src/shapes.stet). Readings with over four decimals, or times with over three, go to the plain
  parser, and the command then takes two or three times as long.
- Readings in hundredths, at even times, take 10 bytes a sample (src/page.stet).
- Sailing that's plainly steady isn't judged a sample at a time (src/screen.stet).
- A leg is searched for drift only if its wind may have swept 30° (src/drift.stet).
- A wind's best angle is looked for only between the few rows that may hold it (src/bests.stet).

## What's proved, and what's tested
The proofs hold for any run that finishes. They start from the times and the setups that the parser
records, and they mostly stop short of the printed text. These are the rules in NOTES.md:

1. **One stretch for each sample.**
   - Proved: the analysis puts each sample in exactly one leg, turn or rejected stretch. The
     report's `Samples:` line counts each one once, under its stretch's kind.
   - Only tested: that `samples` prints each one once, beside its own stretch.
2. **The vane.**
   - Proved: the program's own estimate is used only if the log has two tacks, and two minutes on
     port and two on starboard in legs just before or after a tack. It needs those minutes both before
     the correction and after it. Rule 14 covers your own figure.
   - Only tested: that those legs were close-hauled, that a log with enough of them isn't refused,
     and the size of the estimate.
3. **Fast and plain.**
   - Only tested: they agree within 0.05° in any wind of a knot or more, including across north. The
     built program is also compared with a separate calculation.
4. **The boat's motion.**
   - Proved: the legs' scores, the turns' ground made good and `samples` work out the wind with the
     correction in the vane's verdict, or with none if that was refused.
   - Only tested: that legs and turns are found by that same wind, that the arithmetic gives back
     the real wind of a simulated boat, and the wording of the verdict.
5. **Credit.**
   - Proved: no stretch runs across a gap or a change of setup. Each gets its samples'
     setup and recorded time. Adding a log to the totals gives each setup all of its own legs, tacks,
     gybes and rejected time, once, and no others. With `--made-good`, each course's totals get only
     the legs on that course. A setup's scored time on each tack, and in each kind of conditions,
     adds up to its whole.
   - Only tested: measuring each leg and turn, which tack and conditions a score is filed under,
     adding each log once, and printing the tables.
6. **Wind and targets.**
   - Proved: each sample of a leg gets exactly the target that a lookup gives for its averaged wind,
     and there's none beyond the table. One with no target is given no time and no distance. With
     `--made-good`, it's scored against the best that a lookup gives for its averaged wind speed, and
     there's none beyond the table's winds.
   - Only tested: the lookup's interpolation, adding up a leg's samples, and the ranking. On
     simulated days of 4.5 to 19.5 knots, a setup that's one point better comes first.
7. **Upwind and downwind.**
   - Only tested: no leg holds both, by its averaged wind, on outings that are steered slowly in a
     swinging wind.
8. **One turn at a time.**
   - Proved: the tack changes at most once from the leg before a turn, through the samples in it
     that were judged steady, to the leg after it. That holds for the vane's turns too.
   - Only tested: judging which samples are steady, and that a stall is still one tack.
9. **The case of a name.**
   - Proved: a log and the totals agree on which names are one setup.
   - Only tested: that they ignore case and count I, i, İ and ı as one letter, that respelling a name
     leaves the report and `samples` as they were, and which spelling a heading shows.
10. **More ground ranks higher.**
    - Proved: a leg is upwind just when its angle is under 60°, and reaching just when it's from 60°
      to 120°. No turn has a cost in ground made good but a tack between upwind legs or a gybe
      between downwind legs.
    - Only tested: the ranking. In one simulated wind, a setup that makes a thousandth more ground
      comes first, at any angles and with any table. So does one that weaves up to 20° each way.
      Measuring the ground, splitting the loss and costing the turns are compared with plain versions.
11. **Never over the best.**
    - Only tested: the best agrees with a search of every quarter degree, in jagged tables with
      blanks, and a simulated boat at the table's speed for the angle steered doesn't beat it, whether
      it holds its course or weaves.
12. **Your own figure.**
    - Proved: with `--vane`, a log's correction is your figure or none, and it's the same in `report`
      and `samples`. A figure of 0 is never refused. Without `--vane`, the verdict is the estimate's.
    - Only tested: reading the option, the "Careful:" line and the warning from `samples`. With the
      right figure, both commands give back an uneven simulated sailor's wind.
13. **Rolling.**
    - Only tested: a simulated boat that rolls up to 15° each way, on either tack or both, has its
      vane found to within 0.05°. For an uneven sailor who weaves as well, it's within 0.2°.
14. **Enough sailing for your figure.**
    - Proved: a log gets a nonzero figure just when the legs that are found with it total two minutes
      on each tack. The verdict carries those totals, even if the figure is refused.
    - Only tested: finding the legs, and printing the totals.

Also proved, of the division:
- Every sample of a leg was judged fit for one, and on that leg's tack. A rejected one has the reason
  that it was judged to have, or it was fit and is called settling or too short.
- A leg lasts at least 20 seconds.
- A turn leads from one leg to the next in at most 90 seconds, with no gap or change of setup. The
  tack changes in a tack or a gybe, and not in a course change.

The judging itself is only tested, as are the 10 seconds of settling, the 30° of drift, telling a
tack from a gybe, and that no leg or turn is missed.

Also only tested:
- Reading a line's numbers and its setup, which includes that the fast parser takes only lines that
  name the current setup, and that both parsers skip a dead sensor's lines.
- The fast ways of reading, averaging, judging, scoring and printing give what their plain versions
  do, on generated logs. Averages are added in another order, so they're compared to within 10⁻⁹.
- The vane's error and the losses come out right for a simulated boat. Nothing has been tried on a
  real boat's log yet.
- Damaged lines and odd outings don't crash it. Indexes and sums that aren't proved safe are checked
  as it runs.
