#!/bin/sh
# Runs a boat that rolls, one that weaves and one that stalls through the built program, $PROGRAM.
# Each log is worked out here from a known wind, so the right answer is known too.
set -eu
examples=$(dirname "$0")/../examples

# A straight vane, and an even sailor at the target in 6 knots, who rolls 10° each way on port only.
awk 'BEGIN { print "time,speed,heading,lean,wind_angle,wind_speed,setup"; r = atan2(0, -1) / 180
  for (t = 0; t < 9600; t++) { port = int(t / 1200) % 2; a = port ? -45 : 45; roll = 10 * port
    lean = roll * sin(9 * t * r); swing = 6 * roll * r * 90 * r * cos(9 * t * r) * 3600 / 1852
    x = 6 * cos(a * r) + 3.1; y = 6 * sin(a * r) * cos(lean * r) + swing
    printf "%.1f,3.1,%d,%.2f,%.2f,%.2f,bench\n", t / 10, -a, lean, atan2(y, x) / r,
      sqrt(x^2 + y^2) } }' > roll.csv

"$PROGRAM" report roll.csv --targets "$examples/targets.csv" --mast 6 > rolling
grep '^Vane: corrected. It read 0.0° to .*, if the sailor pointed alike' rolling
grep '^bench  *100.0%  *100.0%  *100.0% ' rolling

# A joystick that swings 15° each way makes 2.85 knots to windward, and a steady tiller 2.87.
awk 'BEGIN { print "time,speed,heading,lean,wind_angle,wind_speed,setup"; r = atan2(0, -1) / 180
  for (t = 0; t < 6000; t++) { weaves = t < 3000; a = 45 + weaves * 15 * sin(6 * t * r)
    v = weaves ? 4.1 : 4.06; x = 10 * cos(a * r) + v; y = 10 * sin(a * r)
    printf "%.1f,%s,%.2f,0,%.2f,%.2f,%s\n", t / 10, v, -a, atan2(y, x) / r, sqrt(x^2 + y^2),
      weaves ? "joystick" : "tiller" } }' > weave.csv

"$PROGRAM" report weave.csv --targets "$examples/targets.csv" --mast 6 --made-good > weaving
grep -A1 '^tiller  *96.1% ' weaving | grep '^joystick  *95.5% '

# A vane that's 8° out, and five minutes on each tack with a stall of 100 seconds between.
awk 'BEGIN { print "time,speed,heading,lean,wind_angle,wind_speed,setup"
  for (t = 0; t < 700; t++) print t "," (t < 300 ? "4,315,0,40.57,13.14" : \
    t < 400 ? "0,0,0,8,10" : "4,45,0,-24.57,13.14") ",bench" }' > irons.csv

"$PROGRAM" report irons.csv --targets "$examples/targets.csv" --mast 6 --vane 8 > stalling
grep '^ *Steady legs of 4:46 on port and 4:47 on starboard.$' stalling
grep '^bench  *97.6%  *97.6%  *97.6% ' stalling
