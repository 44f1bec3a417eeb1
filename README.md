# truewind

truewind is a command for coaches of disabled sailors, who want to compare seats and steering aids
fairly across days with different winds. It reads the logs of a boat's instruments and recovers the
real wind from them. It then scores the sailing against the boat's target speeds for that wind,
shows where speed was lost on each tack, and ranks the setups.

## Comparing setups
Build the program once, from this folder:

    stet build -o tmp/truewind

Then give `report` a log for each outing, the boat's targets, and the height of the wind sensor
above the water in meters. The example logs are simulated, and this is their whole report:

    $ tmp/truewind report examples/monday.csv examples/tuesday.csv --targets examples/targets.csv --mast 6
    == examples/monday.csv ==
    Samples: 399 (324 in legs, 65 in turns, 10 rejected)
    Vane: corrected. It read 4.2° to starboard, if the sailor pointed alike on both tacks.
          3 close-hauled tacks, with steady legs of 2:40 on port and 2:43 on starboard.

    Setup: bench and tiller
    Start     Time  Stretch                     Wind  Angle    Speed  Of target  Lost  Where
    10:00:00  0:10  rejected: settling
    10:00:10  1:21  starboard leg       12.3 kn 358°    45°  4.04 kn      94.4%  10 m  [----------] worst 93.4% at 10:00:38
    10:01:31  0:21  tack                                                          8 m  4.0 kn down to 1.6, cost 3.8 s
    10:01:52  1:20  port leg            12.8 kn 358°    45°  3.69 kn      85.3%  26 m  [#########-] worst 71.8% at 10:02:26
    10:03:12  0:21  tack                                                          6 m  3.7 kn down to 1.7, cost 2.9 s
    10:03:33  1:22  starboard leg       11.7 kn 358°    45°  3.95 kn      92.9%  13 m  [------##-.] worst 80.8% at 10:04:26
    10:04:55  0:23  tack                                                         14 m  4.0 kn down to 0.4, cost 7.2 s
    10:05:18  1:20  port leg            11.6 kn 358°    45°  3.79 kn      88.8%  20 m  [######-###] worst 87.3% at 10:05:36

    == examples/tuesday.csv ==
    Samples: 454 (364 in legs, 80 in turns, 10 rejected)
    Vane: corrected. It read 2.9° to port, if the sailor pointed alike on both tacks.
          3 close-hauled tacks, with steady legs of 2:37 on port and 2:38 on starboard.

    Setup: bucket and joystick
    Start     Time  Stretch                    Wind  Angle    Speed  Of target  Lost  Where
    14:00:00  0:10  rejected: settling
    14:00:10  1:20  starboard leg       7.8 kn 225°    45°  3.62 kn      99.8%   0 m  [..........]
    14:01:30  0:19  tack                                                         4 m  3.4 kn down to 1.7, cost 2.5 s
    14:01:49  1:19  port leg            7.9 kn 225°    45°  3.50 kn      95.7%   6 m  [..-#--....] worst 82.4% at 14:02:11
    14:03:08  0:20  tack                                                         4 m  3.6 kn down to 1.7, cost 2.3 s
    14:03:28  1:18  starboard leg       8.6 kn 225°    45°  3.78 kn      98.7%   2 m  [.-...-....] worst 96.6% at 14:04:09
    14:04:46  0:20  tack                                                         4 m  3.8 kn down to 1.9, cost 2.1 s
    14:05:06  1:18  port leg            8.4 kn 225°    45°  3.71 kn      97.9%   3 m  [...--....-] worst 95.9% at 14:05:32
    14:06:24  0:21  course change
    14:06:45  0:48  port leg            7.3 kn 225°   150°  3.25 kn      97.7%   2 m  [....-...-.] worst 96.6% at 14:07:01

    In [brackets], each mark is a tenth of a leg, from its start to its end:
      . 97% of target or more   - 90% or more   # less   ? no target

    == Setups, best first ==
    Setup                Of target   Port  Starboard  Scored  No target  Rejected  Tacks  Each cost
    bucket and joystick      98.0%  97.0%      99.3%    6:03       0:00      0:10      3      2.3 s
    bench and tiller         90.4%  87.1%      93.6%    5:23       0:00      0:10      3      4.6 s

    Like for like         bucket and joystick  bench and tiller
    upwind, under 8 kn          97.8% in 2:39                 -
    upwind, 8 to 14 kn          98.3% in 2:36     90.4% in 5:23
    downwind, under 8 kn        97.7% in 0:48                 -

Each log is divided into stretches. A **leg** is sailed on one course, a **turn** leads from one leg
to the next, and anything else is **rejected** and isn't scored.

- **Vane** says whether the wind vane was crooked, which the program estimates by comparing the legs
  on either side of each tack. If a log couldn't be corrected, a "Careful:" line below the scores
  names it.
- **Of target** is the distance sailed on legs, as a share of what the targets give for that wind.
- **Where** draws a leg in tenths, and then gives the ten seconds that lost the most.
- A tack's or gybe's **cost** compares it with carrying on at the mean of the speeds going in and
  coming out.
- **Like for like** compares the setups in like winds and on like courses.

The exit code is 1 for a log or a table that can't be used. It's 2 for a wrong option, a log that's
named twice by any path or link, a file that can't be read or output that can't be written.

## Scoring ground made good
Races are won by ground made toward the mark. Add `--made-good` to score that in place of speed. The
report then ends like this:

    $ tmp/truewind report examples/monday.csv examples/tuesday.csv --targets examples/targets.csv --mast 6 --made-good | tail -n 15
    == Upwind made good, best first ==
    Setup                Of best   Port  Starboard  By speed  By angle  Scored  No target  Tacks  Each cost
    bucket and joystick    95.4%  94.2%      96.5%      1.9%      2.8%    5:15       0:00      3      1.4 s
    bench and tiller       87.2%  84.0%      90.4%      9.3%      3.5%    5:23       0:00      3      3.2 s

    Like for like       bucket and joystick  bench and tiller
    upwind, under 8 kn        95.2% in 2:39                 -
    upwind, 8 to 14 kn        95.5% in 2:36     87.2% in 5:23

    == Downwind made good, best first ==
    Setup                Of best   Port  Starboard  By speed  By angle  Scored  No target  Gybes  Each cost
    bucket and joystick    94.1%  94.1%          -      2.2%      3.6%    0:48       0:00      0          -

    Like for like         bucket and joystick
    downwind, under 8 kn        94.1% in 0:48

- Legs under 60° are upwind, and those over 120° are downwind. The two are ranked apart, and reaches
  are left out.
- **Of best** is the ground made good, as a share of the most that the targets make good in that
  wind. On each leg's line, **Best** is the angle at which they do.
- The loss **by speed** comes from sailing slower than the target for the wind's averaged angle.
  The rest, which includes weaving, is **by angle**. Either can be negative.
- Only a tack between upwind legs, or a gybe between downwind legs, has a cost.

## Giving your own figure for the vane
If a sailor points higher on one tack, the program may blame the vane and flatter the weak side. So
measure the vane ashore, and give `report` or `samples` your figure with `--vane`:

    $ tmp/truewind report examples/monday.csv --targets examples/targets.csv --mast 6 --vane 4 | head -n 4
    == examples/monday.csv ==
    Samples: 399 (324 in legs, 65 in turns, 10 rejected)
    Vane: corrected. It read 4.0° to starboard, as you measured it.
          Steady legs of 2:40 on port and 2:43 on starboard.

- The figure is how many degrees the vane reads to starboard, or to port if it's negative, from -20
  to 20. Give 0 for a straight vane.
- It takes the place of the program's estimate in each log, even one whose tacks disagree or that
  never tacks.
- A log gets it if, so corrected, its legs total two minutes on each tack. Every leg counts, at any
  angle. A log with less is left uncorrected, and you're told. A figure of 0 corrects nothing, so
  every log gets it.

## Printing each sample's wind
`samples` prints each sample's true wind as CSV, with the number and the kind of its stretch:

    $ tmp/truewind samples examples/monday.csv --mast 6 | head -n 4
    time,true_speed,true_angle,true_direction,stretch,kind
    36000.000,12.02,45.27,358.67,1,rejected: settling
    36001.000,11.75,40.25,352.95,1,rejected: settling
    36002.000,12.10,47.00,0.50,1,rejected: settling

## What it reads
A **log** is one outing, as CSV in UTF-8 with a header, and a sample at least every 5 seconds. The
columns can be in any order, and others are ignored. A line that can't be read is skipped, and
you're told. So is one from a dead wind sensor, with a wind speed of exactly 0 and a boat speed of
0.5 knots or more.

| Column | Holds | Range |
|-|-|-|
| `time` | seconds since the start, since midnight, or in Unix time | 0 to 10¹¹ |
| `speed` | knots through the water | 0 to 100 |
| `heading` | degrees clockwise from north | -180 to 360 |
| `lean` | degrees, positive to starboard | -80 to 80 |
| `wind_angle` | degrees clockwise from the bow at the masthead, so port is -30 or 330 | -180 to 360 |
| `wind_speed` | knots at the masthead | 0 to 100 |
| `setup` | what's on trial, in capitals or not. Without this column, it's the log's path, as you typed it | |

The **targets** are a polar table like [examples/targets.csv](examples/targets.csv), with true wind
speeds across, true wind angles down, and boat speeds in knots. Commas, semicolons or tabs can
separate the cells. A blank or a 0 means that there's no target.

## Limits
- An uneven sailor, or a tow between legs, can pass for a crooked vane. Measure it, and use
  `--vane`.
- Tacks with no leg between them aren't counted, or pass for one if nothing between them was steady.
  A sample is steady if it's fit for a leg, however briefly, and at least 20° off the bow.
- A full circle just before a tack may pass with it for one turn.
- The vane's "steady" goes by the uncorrected wind, so with a very crooked vane, three quick tacks
  can count as one toward its correction.
- A copy of a log counts again.
- A tow, or a sensor that sticks above 0, is scored as sailing. Blank the setup for that time.
- Joined logs are read by the first header, and a cut-off name is another setup.
- In waves, the wind needs a smooth, fresh lean on every line, several times a second. Otherwise
  `samples` can be far out, and scores can suffer. A slow log still gets an estimate of the vane,
  which can be a few degrees out if the log is nearly in step with the roll. `--vane` avoids that.
- A boat that's slow to regain speed has part of a tack's cost charged to its next leg.

With `--made-good`:
- Leeway isn't counted.
- A beat at over 60° is left out as reaching.
- A table that lacks the best angles in some wind flatters sailing in that wind.

## What's proved, and what's only tested
A proof covers every run that finishes. The proofs start from the times and the setups that were
read from a log, and they mostly stop short of the printed text. The tests use simulated boats,
whose real wind is known. Nothing has been tried on a real boat's log yet.

**Stretches.** It's proved that each sample is in exactly one leg, turn or rejected stretch, and
that the report's `Samples:` line counts it once, under that kind. No stretch runs across a gap or a
change of setup. A leg lasts at least 20 seconds, and all its samples were judged fit for a leg on
its tack. A rejected sample has the reason that it was judged to have, or else it was fit and is
called settling or too short. A turn leads from one leg to the next in at most 90 seconds, with no
gap or change of setup. The tack changes in a tack or a gybe and not in a course change, and it
changes at most once through the samples that were judged steady, in the vane's turns too.

The judging itself is only tested. So are the settling before a leg, ending a leg as the wind
drifts, telling a tack from a gybe, and counting a stall as one tack. Only tests show that no leg or
turn is missed, that no leg holds both upwind and downwind sailing, and that `samples` prints each
sample once beside its own stretch.

**The wind.** It's proved that the legs' scores, the turns' ground made good and `samples` all use
the correction in the vane's verdict, or none if that was refused. It's only tested that legs and
turns are found by that same wind, and that the arithmetic gives back the real wind. Tests also show
that the fast and plain calculations agree within 0.05° in any wind of a knot or more, including
across north, and they compare the built program with a separate calculation.

**The estimate of the vane.** It's proved that the estimate is used only if the log has two tacks,
and two minutes on each tack in legs beside a tack, both before the correction and after it. It's
only tested that those legs were close-hauled, that a log with enough of them isn't refused, and
that the estimate is right. For a boat that rolls up to 15° each way, on either tack or both, it
comes within 0.05°, or 0.2° if the sailor is uneven and weaves as well.

**Your own figure.** It's proved that with `--vane` a log gets your figure or no correction, alike
in `report` and `samples`, and that without it the verdict is the estimate's. A figure of 0 is never
refused. A log gets any other just when the legs that are found with it total two minutes on each
tack, and the verdict carries those totals either way. Reading the option, finding those legs, and
printing the verdict and the warnings are only tested. So is that the right figure gives back an
uneven sailor's wind.

**Scores.** It's proved that each sample of a leg is scored against exactly the target that a lookup
gives for its averaged wind, or with `--made-good` the best for its averaged wind speed. There's no
target beyond the table and no best beyond its winds, and a sample with none is given no time and no
distance. In a report of speed, every tack and gybe has a cost. With `--made-good`, a leg is upwind
just when its angle is under 60° and reaching just when it's from 60° to 120°, and no turn has a
cost but a tack between upwind legs or a gybe between downwind legs.

The lookups themselves are only tested, as are adding up a leg, measuring its ground, splitting its
loss and working out a turn's cost. The best agrees with a search of every quarter degree, even in
jagged tables with blanks. A boat at the table's speed for the angle steered doesn't beat it,
whether it holds its course or weaves.

**Setups.** It's proved that each stretch gets its samples' setup and recorded time, and that a log
and the totals agree on which names are one setup. Adding a log to the totals gives each setup all
of its own legs, tacks, gybes and rejected time, once, and no others. With `--made-good`, each
course's totals get only the legs on that course. A setup's scored time on each tack, and in each
kind of conditions, adds up to its whole.

It's only tested that names ignore case, that each log is added once, that a score is filed under
the right tack and conditions, and that the tables are ranked and printed rightly. On days of 4.5 to
19.5 knots, a setup that's one point better comes first. In one wind, so does a setup that makes a
thousandth more ground, at any angles and with any table, or while it weaves up to 20° each way.

**Reading and the fast code** are only tested. That includes reading a line's numbers and its setup,
and skipping a dead sensor's lines. On generated logs, the fast ways of reading, averaging, judging,
scoring and printing give what their plain versions do, with averages compared to within 10⁻⁹.
Damaged lines and odd outings don't crash the program. Indexes and sums that aren't proved safe are
checked as it runs.

## Working on the program
[NOTES.md](NOTES.md) has the rules and the thresholds. A log goes through four steps:

1. A SIMD loop takes the boat's speed, its lean, and its masthead's swing out of every sample
   (src/wind.stet). src/plain_wind.stet is the plain version.
2. Each sample is judged (src/judge.stet), and they're divided into stretches (src/divide.stet).
3. The legs on either side of each tack show how crooked the vane is (src/vane/estimated.stet), and
   the first two steps run again with that correction (src/analysis.stet). With `--vane`, they start
   with the coach's figure instead (src/vane/measured.stet).
4. The legs and turns are measured (src/losses.stet) in speed or in ground made good
   (src/scoring.stet), and added up by setup (src/setups.stet).

These two commands check a change:

    stet prove --thorough
    stet test --thorough --scripts

A module's tests are beside it. The tests of whole commands are in src/commands/, with a file for
each subject, and their helpers are in src/main.tests. The scripts in test/ run the built program,
and one of them checks the examples on this page.

### Speed
These times are for a season of 60 logs, each of three hours at ten samples a second (370 MB), on
four cores with AVX-512 and with the output discarded. With AVX2 alone, they're about a third
longer.

| Command | Time | Memory |
|-|-|-|
| one `report` on them all | 0.2 s | 13 MB |
| the same with `--made-good` | 0.4 s | 13 MB |
| `samples` on each in turn | 0.56 s, or 9 ms a log | 6 MB |

To measure them on your own machine, write such a season and time it:

    python3 bench/season.py tmp/season
    python3 bench/measure.py tmp/season 5 tmp/truewind

- Several logs are reviewed side by side, and a lone log is read and divided on all the cores.
- A line that differs from an earlier one only in its digits is read by a few vector instructions
  (src/shapes.stet). Readings with over four decimals, or times with over three, go to the plain
  parser, and the command then takes two or three times as long.
- Readings in hundredths, at even times, take 10 bytes a sample (src/page.stet).
- Sailing that's plainly fit for a leg isn't judged a sample at a time (src/screen.stet).
- A leg is searched for drift only if its wind may have swept 30° (src/drift.stet).
- A wind's best angle is looked for only between the few rows that may hold it (src/bests.stet).
