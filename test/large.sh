#!/bin/sh
# Runs large logs through the built program, $PROGRAM, whose vector instructions no other test uses.
set -eu
examples=$(dirname "$0")/../examples

# Random readings, with the plain answer beside each in columns that the program ignores. The lean
# and the heading each change at a steady rate, and the heading crosses north again and again.
awk 'BEGIN {
  srand(1)
  radian = atan2(0, -1) / 180
  swing = 6 * radian * 3600 / 1852
  print "time,speed,heading,lean,wind_angle,wind_speed,plain_speed,plain_direction"
  for (i = 0; i < 100003; i++) {
    speed = int(rand() * 80) / 10; angle = int(rand() * 3600) / 10; wind = int(rand() * 300) / 10
    heading = i * 7 % 360; lean = i % 41 * 2 - 40
    time += (lean == -40) ? 10 : 1  # A gap hides the jump in the lean.
    if (wind == 0 && speed >= 0.5) {  # That line is skipped, so another takes its place.
      printf "%d,%s,%d,%d,%s,0,dead,dead\n", time, speed, heading, lean, angle
      wind = 0.1
    }
    ahead = wind * cos(angle * radian) - speed + swing * 7 * sin(lean * radian)
    across = (wind * sin(angle * radian) - swing * 2) / cos(lean * radian)
    printf "%d,%s,%d,%d,%s,%s,%.4f,%.4f\n", time, speed, heading, lean, angle, wind,
      sqrt(ahead ^ 2 + across ^ 2), (heading + atan2(across, ahead) / radian + 360) % 360
  }
}' > random.csv

"$PROGRAM" samples random.csv --mast 6 > fast.csv 2> skipped
grep " and $(($(grep -c dead random.csv) - 1)) more like it: wind_speed is 0 while" skipped
grep -v dead random.csv | paste -d, - fast.csv | awk -F, '
  function abs(x) { return x < 0 ? -x : x }
  NR > 1 {
    apart = abs(($8 - $12 + 540) % 360 - 180)
    if ($1 != $9 || abs($7 - $10) > 0.01 || $12 < 0 || $12 >= 360 || ($7 >= 1 && apart > 0.05)) {
      print "fast and plain disagree: " $0
      exit 1
    }
  }'

# A million samples, which is more than a whole day at ten a second.
awk 'NR == 1 { print; next }
  { rest[n++] = substr($0, index($0, ",")) }
  END { for (i = 0; i < 1000000; i++) print i rest[i % n] }' "$examples/monday.csv" > long.csv

"$PROGRAM" report long.csv --targets "$examples/targets.csv" --mast 6 > report
grep '^Samples: 1000000 ' report
grep '^Vane: corrected' report

"$PROGRAM" samples long.csv --mast 6 > samples.csv
awk -F, 'NR > 1 && $1 != NR - 2 { exit 1 } END { if (NR != 1000001) exit 1 }' samples.csv

# Ten samples a second, which is fast enough to be screened. A file is read in parts and by its
# lines' shapes. A pipe is read in order, and an exponent sends each line to the plain parser.
awk 'NR == 1 { print; next }
  { rest[n++] = substr($0, index($0, ",")) }
  END { for (i = 0; i < 100000; i++) printf "%.1f%s\n", 1780000000 + i / 10, rest[int(i / 10) % n] }
' "$examples/monday.csv" > fast_logger.csv

"$PROGRAM" samples fast_logger.csv --mast 6 > by_shapes.csv
sed '2,$s/,/e0,/' fast_logger.csv | "$PROGRAM" samples /dev/stdin --mast 6 | cmp - by_shapes.csv
grep -q ',port leg$' by_shapes.csv

# Logs that are reviewed side by side get the report that they get on one core.
set -- report fast_logger.csv "$examples"/*day.csv long.csv --targets "$examples/targets.csv" --mast 6
"$PROGRAM" "$@" > on_all_cores
STET_CORES=1 "$PROGRAM" "$@" | cmp - on_all_cores

"$PROGRAM" "$@" --made-good > made_good
grep '^== Upwind made good' made_good
STET_CORES=1 "$PROGRAM" "$@" --made-good | cmp - made_good

# A measured error takes the estimate's place in every log, on whichever core it's reviewed.
"$PROGRAM" "$@" --made-good --vane -2.5 > measured
[ "$(grep -c '^Vane: corrected. It read 2.5° to port, as you measured it.$' measured)" = 4 ]

"$PROGRAM" samples long.csv --mast 6 --vane -2.5 > measured.csv 2> warnings
[ "$(wc -l < measured.csv)" -eq 1000001 ]
[ ! -s warnings ]
