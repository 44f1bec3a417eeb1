// `report --made-good`: how legs and turns are scored in ground, and how the setups are ranked.
import server/scenarios { run_command, write_file }
import /src/main { expect_printed, filled_in, report_on, stretch_lines, with_tool }
import /src/simulator { Boat, any_outing }

test "only the report takes --made-good" with scenarios {
  with_tool(() => {
    write_file(
      "reach.csv",
      filled_in(1, "0,4.4,292,0,64.58,11.06,sling\n4,4.4,292,0,64.58,11.06,sling"),
    )
    refused = run_command("samples reach.csv --mast 6 --made-good")
    expect refused.exit_code == 2 and refused.stdout == "" and refused.stderr.contains("made-good")
  })
}

test "ground made good changes no stretch, vane correction or warning" (seed: u32) with scenarios {
  with_tool(() => {
    write_file("log", any_outing(seed).log_text() + "1,2\n")
    expect stretch_lines(report_on("log --made-good")) == stretch_lines(report_on("log"))
  })
}

test "a setup that points high outranks a faster one that makes less ground" with scenarios {
  low = filled_in(1, """
    0,4.11,322,0,42.03,12.67,joystick
    60,2.01,341.3,0,32.47,11.64,joystick
    61,2.01,0.7,0,16.13,11.92,joystick
    62,2.01,20,0,0.00,12.01,joystick
    63,2.01,39.3,0,-16.13,11.92,joystick
    64,2.01,58.7,0,-32.47,11.64,joystick
    65,2.01,78,0,-49.24,11.20,joystick
    66,4.11,78,0,-42.03,12.67,joystick
    125,4.11,78,0,-42.03,12.67,joystick
    """)

  high = filled_in(1, """
    0,3.61,337,0,31.98,12.88,tiller
    60,2.01,351.3,0,23.98,11.80,tiller
    61,2.01,5.7,0,11.95,11.96,tiller
    62,2.01,20,0,0.00,12.01,tiller
    63,2.01,34.3,0,-11.95,11.96,tiller
    64,2.01,48.7,0,-23.98,11.80,tiller
    65,2.01,63,0,-36.18,11.55,tiller
    66,3.61,63,0,-31.98,12.88,tiller
    125,3.61,63,0,-31.98,12.88,tiller
    """)

  command = "report low.csv high.csv --targets targets.csv --mast 6 --made-good"
  expect_printed(command, [("low.csv", low), ("high.csv", high)], """
    == low.csv ==
    Samples: 126 (95 in legs, 21 in turns, 10 rejected)
    Vane: not corrected. That takes 2:00 on each tack.
          1 close-hauled tack, with steady legs of 0:47 on port and 0:47 on starboard.

    Setup: joystick
    Start     Time  Stretch                     Wind  Angle  Best  Made good  Of best  By speed  By angle  Where
    00:00:00  0:10  rejected: settling
    00:00:10  0:47  starboard leg       10.0 kn 020°    58°   44°    2.18 kn    77.0%       1 m      15 m  [##########] worst 77.0% at 00:00:10
    00:00:57  0:21  tack                                                                                   lost 2 m, cost 1.4 s
    00:01:18  0:47  port leg            10.0 kn 020°    58°   44°    2.18 kn    77.0%       1 m      15 m  [##########] worst 77.0% at 00:01:18

    == high.csv ==
    Samples: 126 (97 in legs, 19 in turns, 10 rejected)
    Vane: not corrected. That takes 2:00 on each tack.
          1 close-hauled tack, with steady legs of 0:48 on port and 0:48 on starboard.

    Setup: tiller
    Start     Time  Stretch                     Wind  Angle  Best  Made good  Of best  By speed  By angle  Where
    00:00:00  0:10  rejected: settling
    00:00:10  0:48  starboard leg       10.0 kn 020°    43°   44°    2.64 kn    93.3%       4 m       0 m  [----------] worst 93.3% at 00:00:10
    00:00:58  0:19  tack                                                                                   lost 3 m, cost 1.9 s
    00:01:17  0:48  port leg            10.0 kn 020°    43°   44°    2.64 kn    93.3%       5 m       0 m  [----------] worst 93.3% at 00:01:17

    In [brackets], each mark is a tenth of a leg, from its start to its end:
      . 97% of best or more   - 90% or more   # less   ? no target

    == Upwind made good, best first ==
    Setup     Of best   Port  Starboard  By speed  By angle  Scored  No target  Tacks  Each cost
    tiller      93.3%  93.3%      93.3%      6.4%      0.3%    1:36       0:00      1      1.9 s
    joystick    77.0%  77.0%      77.0%      1.2%     21.9%    1:34       0:00      1      1.4 s

    Like for like              tiller       joystick
    upwind, 8 to 14 kn  93.3% in 1:36  77.0% in 1:34

    Careful: these scores include logs whose vane wasn't corrected: low.csv, high.csv

    """)
}

test "a steady tiller outranks a joystick that weaves and makes less ground" with scenarios {
  log = filled_in(1, """
    0,4,334,0,33.31,13.10,joystick
    ,4,321,0,43.13,12.54,joystick
    ,4,321,0,43.13,12.54,joystick
    ,4,334,0,33.31,13.10,joystick
    ,4,347,0,23.73,13.53,joystick
    ,4,347,0,23.73,13.53,joystick
    90,3.97,334,0,33.38,13.07,tiller
    179,3.97,334,0,33.38,13.07,tiller
    """)

  command = "report weave.csv --targets targets.csv --mast 6 --made-good --vane 0"
  expect_printed(command, [("weave.csv", log)], """
    == weave.csv ==
    Samples: 180 (160 in legs, 0 in turns, 20 rejected)
    Vane: straight, as you measured it.
          Steady legs of 0:00 on port and 2:39 on starboard.

    Setup: joystick
    Start     Time  Stretch                     Wind  Angle  Best  Made good  Of best  By speed  By angle  Where
    00:00:00  0:10  rejected: settling
    00:00:10  1:20  starboard leg       10.0 kn 020°    46°   44°    2.75 kn    97.1%       0 m       3 m  [.--.--.--.] worst 92.1% at 00:00:12

    Setup: tiller
    Start     Time  Stretch                     Wind  Angle  Best  Made good  Of best  By speed  By angle  Where
    00:01:30  0:10  rejected: settling
    00:01:40  1:19  starboard leg       10.0 kn 020°    46°   44°    2.76 kn    97.5%       1 m       2 m  [..........]

    In [brackets], each mark is a tenth of a leg, from its start to its end:
      . 97% of best or more   - 90% or more   # less   ? no target

    == Upwind made good, best first ==
    Setup     Of best  Port  Starboard  By speed  By angle  Scored  No target  Tacks  Each cost
    tiller      97.5%     -      97.5%      1.1%      1.5%    1:19       0:00      0          -
    joystick    97.1%     -      97.1%      0.2%      2.7%    1:20       0:00      0          -

    Like for like              tiller       joystick
    upwind, 8 to 14 kn  97.5% in 1:19  97.1% in 1:20

    """)
}

test "running deep outranks a faster reach downwind, and gybes are counted" with scenarios {
  runs = filled_in(1, """
    0,3.9,234,0,128.14,7.11,sling
    60,3,222.7,0,148.25,7.32,sling
    61,3,211.3,0,163.89,7.08,sling
    62,3,200,0,-180.00,7.00,sling
    63,3,188.7,0,-163.89,7.08,sling
    64,3,177.3,0,-148.25,7.32,sling
    65,3,166,0,-133.41,7.70,sling
    66,3.9,166,0,-128.14,7.11,sling
    126,3.6,214,0,158.38,6.56,bench
    186,2.5,207,0,170.68,7.52,bench
    187,2.5,200,0,-180.00,7.50,bench
    188,2.5,193,0,-170.68,7.52,bench
    189,2.5,186,0,-161.43,7.60,bench
    190,3.6,186,0,-158.38,6.56,bench
    249,3.6,186,0,-158.38,6.56,bench
    """)

  command = "report runs.csv --targets targets.csv --mast 6 --made-good"
  expect_printed(command, [("runs.csv", runs)], """
    == runs.csv ==
    Samples: 250 (186 in legs, 35 in turns, 29 rejected)
    Vane: not corrected. That takes 2:00 on each tack.
          0 close-hauled tacks, with steady legs of 0:00 on port and 0:00 on starboard.

    Setup: sling
    Start     Time  Stretch                     Wind  Angle  Best  Made good  Of best  By speed  By angle  Where
    00:00:00  0:10  rejected: settling
    00:00:10  0:48  starboard leg       10.0 kn 020°   146°  171°    3.23 kn    86.4%       3 m      10 m  [##########] worst 86.4% at 00:00:10
    00:00:58  0:19  gybe                                                                                   lost 1 m, cost 0.8 s
    00:01:17  0:45  port leg            10.0 kn 020°   146°  171°    3.23 kn    86.4%       3 m       9 m  [##########] worst 86.4% at 00:01:17
    00:02:02  0:04  rejected: unsteady

    Setup: bench
    Start     Time  Stretch                      Wind  Angle  Best  Made good  Of best  By speed  By angle  Where
    00:02:06  0:04  rejected: unsteady
    00:02:10  0:01  rejected: too short
    00:02:11  0:10  rejected: settling
    00:02:21  0:44  starboard leg        10.0 kn 020°   166°  171°    3.49 kn    93.3%       5 m       0 m  [----------] worst 93.3% at 00:02:21
    00:03:05  0:16  gybe                                                                                    lost 2 m, cost 1.2 s
    00:03:21  0:48  port leg             10.0 kn 020°   166°  171°    3.49 kn    93.3%       6 m       0 m  [----------] worst 93.3% at 00:03:21

    In [brackets], each mark is a tenth of a leg, from its start to its end:
      . 97% of best or more   - 90% or more   # less   ? no target

    == Downwind made good, best first ==
    Setup  Of best   Port  Starboard  By speed  By angle  Scored  No target  Gybes  Each cost
    bench    93.3%  93.3%      93.3%      6.2%      0.5%    1:32       0:00      1      1.2 s
    sling    86.4%  86.4%      86.4%      3.1%     10.6%    1:33       0:00      1      0.8 s

    Like for like                 bench          sling
    downwind, 8 to 14 kn  93.3% in 1:32  86.4% in 1:33

    Careful: these scores include logs whose vane wasn't corrected: runs.csv

    """)
}

test "pinching past the table's closest angle is a loss by angle" with scenarios {
  pinch = filled_in(1, """
    0,3.8,336,0,32.29,13.00,sling
    40,3,337.8,0,32.84,12.39,sling
    41,3,339.6,0,31.41,12.44,sling
    42,3,341.4,0,29.98,12.49,sling
    43,3,343.2,0,28.56,12.53,sling
    44,3,345,0,27.14,12.58,sling
    45,3,346.8,0,25.72,12.62,sling
    46,3,348.6,0,24.31,12.66,sling
    47,3,350.4,0,22.90,12.70,sling
    48,3,352.2,0,21.49,12.73,sling
    49,3,354,0,20.09,12.76,sling
    50,2.2,354,0,21.40,12.02,sling
    80,3,352.2,0,21.49,12.73,sling
    81,3,350.4,0,22.90,12.70,sling
    82,3,348.6,0,24.31,12.66,sling
    83,3,346.8,0,25.72,12.62,sling
    84,3,345,0,27.14,12.58,sling
    85,3,343.2,0,28.56,12.53,sling
    86,3,341.4,0,29.98,12.49,sling
    87,3,339.6,0,31.41,12.44,sling
    88,3,337.8,0,32.84,12.39,sling
    89,3,336,0,34.27,12.34,sling
    90,3.8,336,0,32.29,13.00,sling
    119,3.8,336,0,32.29,13.00,sling
    """)

  table_text = "angle/wind,6,16\n30,2.7,3.7\n70,5.0,6.0\n180,3.1,4.6\n"
  command = "report pinch.csv --targets targets.csv --mast 6 --made-good"
  expect_printed(command, [("pinch.csv", pinch), ("targets.csv", table_text)], """
    == pinch.csv ==
    Samples: 120 (110 in legs, 0 in turns, 10 rejected)
    Vane: not corrected. That takes 2:00 on each tack.
          0 close-hauled tacks, with steady legs of 0:00 on port and 0:00 on starboard.

    Setup: sling
    Start     Time  Stretch                     Wind  Angle  Best  Made good  Of best  By speed  By angle  Where
    00:00:00  0:10  rejected: settling
    00:00:10  1:49  starboard leg       10.0 kn 020°    37°   41°    2.47 kn    87.8%       5 m      14 m  [..-####-..] worst 70.2% at 00:00:50

    In [brackets], each mark is a tenth of a leg, from its start to its end:
      . 97% of best or more   - 90% or more   # less   ? no target

    == Upwind made good, best first ==
    Setup  Of best  Port  Starboard  By speed  By angle  Scored  No target  Tacks  Each cost
    sling    87.8%     -      87.8%      3.3%      8.9%    1:49       0:00      0          -

    Like for like               sling
    upwind, 8 to 14 kn  87.8% in 1:49

    Careful: these scores include logs whose vane wasn't corrected: pinch.csv

    """)
}

test "a course is ranked upwind and downwind apart, with its reaches left out" with scenarios {
  lap = filled_in(1, """
    0,3.91,334,0,33.53,13.02,bench
    60,2.01,349.3,0,25.67,11.77,bench
    61,2.01,4.7,0,12.78,11.95,bench
    62,2.01,20,0,0.00,12.01,bench
    63,2.01,35.3,0,-12.78,11.95,bench
    64,2.01,50.7,0,-25.67,11.77,bench
    65,2.01,66,0,-38.77,11.49,bench
    66,3.71,66,0,-34.02,12.86,bench
    126,2.01,42.7,0,-18.93,11.88,bench
    127,2.01,19.3,0,0.56,12.01,bench
    128,2.01,356,0,20.05,11.86,bench
    129,2.01,332.7,0,39.92,11.46,bench
    130,2.01,309.3,0,60.58,10.83,bench
    131,2.01,286,0,82.50,10.06,bench
    132,4.51,286,0,69.08,10.68,bench
    192,4.01,269.5,0,86.90,9.38,bench
    193,4.01,253,0,104.11,8.23,bench
    194,4.01,236.5,0,124.11,7.18,bench
    195,4.01,220,0,147.59,6.38,bench
    196,3.71,220,0,148.98,6.64,bench
    256,3.01,200.8,0,178.93,6.99,bench
    257,3.01,181.5,0,-153.89,7.21,bench
    258,3.01,162.2,0,-128.66,7.84,bench
    259,3.01,143,0,-106.20,8.73,bench
    260,3.01,123.8,0,-86.27,9.73,bench
    261,3.01,104.5,0,-68.26,10.72,bench
    262,3.01,85.2,0,-51.60,11.59,bench
    263,3.01,66,0,-35.85,12.28,bench
    264,3.81,66,0,-33.77,12.94,bench
    324,4.11,83,0,-45.85,12.42,sling
    373,4.11,83,0,-45.85,12.42,sling
    """)

  command = "report course.csv --targets targets.csv --mast 6 --made-good"
  expect_printed(command, [("course.csv", lap)], """
    == course.csv ==
    Samples: 374 (270 in legs, 84 in turns, 20 rejected)
    Vane: not corrected. That takes 2:00 on each tack.
          1 close-hauled tack, with steady legs of 0:45 on port and 0:47 on starboard.

    Setup: bench
    Start     Time  Stretch                     Wind  Angle  Best  Made good  Of best  By speed  By angle  Where
    00:00:00  0:10  rejected: settling
    00:00:10  0:47  starboard leg       10.0 kn 020°    46°   44°    2.72 kn    96.0%       2 m       1 m  [----------] worst 96.0% at 00:00:10
    00:00:57  0:21  tack                                                                                   lost 3 m, cost 2.2 s
    00:01:18  0:45  port leg            10.0 kn 020°    46°   44°    2.58 kn    91.1%       5 m       1 m  [----------] worst 91.1% at 00:01:18
    00:02:03  0:21  tack
    00:02:24  0:45  starboard leg       10.0 kn 020°    94°     -          -        -         -         -  reaching
    00:03:09  0:19  course change
    00:03:28  0:45  starboard leg       10.0 kn 020°   160°  171°    3.49 kn    93.1%       4 m       2 m  [----------] worst 93.1% at 00:03:28
    00:04:13  0:23  gybe
    00:04:36  0:48  port leg            10.0 kn 020°    46°   44°    2.65 kn    93.5%       4 m       1 m  [----------] worst 93.5% at 00:04:36

    Setup: sling
    Start     Time  Stretch                     Wind  Angle  Best  Made good  Of best  By speed  By angle  Where
    00:05:24  0:10  rejected: settling
    00:05:34  0:39  port leg            10.0 kn 020°    63°     -          -        -         -         -  reaching

    In [brackets], each mark is a tenth of a leg, from its start to its end:
      . 97% of best or more   - 90% or more   # less   ? no target

    == Upwind made good, best first ==
    Setup  Of best   Port  Starboard  By speed  By angle  Scored  No target  Tacks  Each cost
    bench    93.6%  92.4%      96.0%      4.9%      1.6%    2:20       0:00      1      2.2 s

    Like for like               bench
    upwind, 8 to 14 kn  93.6% in 2:20

    == Downwind made good, best first ==
    Setup  Of best  Port  Starboard  By speed  By angle  Scored  No target  Gybes  Each cost
    bench    93.1%     -      93.1%      4.7%      2.1%    0:45       0:00      0          -

    Like for like                 bench
    downwind, 8 to 14 kn  93.1% in 0:45

    Left out as reaching: bench 0:45, sling 0:39

    Careful: these scores include logs whose vane wasn't corrected: course.csv

    """)
}

test "reaching times come in order of first appearance, under each setup's first spelling"
    with scenarios {
  var boat = Boat {}
  for (setup, angle) in [("Sling", 45.0), ("be\u{7}nch", 90.0), ("sling", 90.0), ("bucket", 45.0)] {
    (boat.setup, boat.angle) = (setup, angle)
    boat.hold(61)
    boat.time += 10_000
  }

  with_tool(() => {
    write_file("log", boat.log_text())
    expect report_on("log --made-good")
      .contains("\nLeft out as reaching: Sling 0:50, be\u{fffd}nch 0:50\n")
  })
}

test "reaching alone leaves nothing to compare" with scenarios {
  reach = filled_in(1, """
    0,4.4,292,0,64.58,11.06,sling
    60,2,314,0,56.41,10.97,sling
    61,2,336,0,37.07,11.52,sling
    62,2,358,0,18.38,11.88,sling
    63,2,20,0,0.00,12.00,sling
    64,2,42,0,-18.38,11.88,sling
    65,2,64,0,-37.07,11.52,sling
    66,2,86,0,-56.41,10.97,sling
    67,2,108,0,-76.77,10.27,sling
    68,4.4,108,0,-64.58,11.06,sling
    127,4.4,108,0,-64.58,11.06,sling
    """)

  command = "report reach.csv --targets targets.csv --mast 6 --made-good"
  expect_printed(command, [("reach.csv", reach)], """
    == reach.csv ==
    Samples: 128 (95 in legs, 23 in turns, 10 rejected)
    Vane: not corrected. That takes 2:00 on each tack.
          0 close-hauled tacks, with steady legs of 0:00 on port and 0:00 on starboard.

    Setup: sling
    Start     Time  Stretch                     Wind  Angle  Best  Made good  Of best  By speed  By angle  Where
    00:00:00  0:10  rejected: settling
    00:00:10  0:47  starboard leg       10.0 kn 020°    88°     -          -        -         -         -  reaching
    00:00:57  0:23  tack
    00:01:20  0:47  port leg            10.0 kn 020°    88°     -          -        -         -         -  reaching

    In [brackets], each mark is a tenth of a leg, from its start to its end:
      . 97% of best or more   - 90% or more   # less   ? no target

    Left out as reaching: sling 1:34

    There's nothing to compare: no upwind or downwind leg was in a wind that has a target.

    """)
}

test "ground made good is compared across winds, and a gale beyond the table comes last"
    with scenarios {
  light = filled_in(2, """
    0,3.4,334,0,37.36,9.68,bench
    140,1.5,4.7,0,18.64,8.46,bench
    142,1.5,35.3,0,-6.64,8.46,bench
    144,1.5,66,0,-32.36,8.11,bench
    146,3.2,66,0,-25.99,9.51,bench
    286,1.5,35.3,0,-6.64,8.46,bench
    288,1.5,4.7,0,18.64,8.46,bench
    290,1.5,334,0,44.36,8.11,bench
    292,3.4,334,0,37.36,9.68,bench
    430,3.4,334,0,37.36,9.68,bench
    """)

  fresh = filled_in(2, """
    0,4.4,328,0,40.92,18.05,Bench
    60,4.8,328,0,40.10,18.35,bucket
    118,4.8,328,0,40.10,18.35,bucket
    """)

  gale = filled_in(2, """
    0,4.6,334,0,37.52,22.44,sling
    60,3,4.7,0,13.26,21.91,sling
    62,3,35.3,0,-13.26,21.91,sling
    64,3,66,0,-40.16,21.19,sling
    66,4.6,66,0,-37.52,22.44,sling
    124,4.6,66,0,-37.52,22.44,sling
    """)

  logs = [("light.csv", light), ("fresh.csv", fresh), ("gale.csv", gale)]
  command = "report light.csv fresh.csv gale.csv --targets targets.csv --mast 6 --made-good"
  expect_printed(command, logs, """
    == light.csv ==
    Samples: 216 (193 in legs, 18 in turns, 5 rejected)
    Vane: corrected. It read 6.0° to starboard, if the sailor pointed alike on both tacks.
          2 close-hauled tacks, with steady legs of 2:08 on port and 4:16 on starboard.

    Setup: bench
    Start     Time  Stretch                    Wind  Angle  Best  Made good  Of best  By speed  By angle  Where
    00:00:00  0:10  rejected: settling
    00:00:10  2:08  starboard leg       7.0 kn 020°    46°   45°    2.36 kn    90.3%      14 m       3 m  [----------] worst 90.3% at 00:00:10
    00:02:18  0:18  tack                                                                                  lost 3 m, cost 2.8 s
    00:02:36  2:08  port leg            7.0 kn 020°    46°   45°    2.22 kn    85.0%      23 m       3 m  [##########] worst 85.0% at 00:02:36
    00:04:44  0:18  tack                                                                                  lost 3 m, cost 2.3 s
    00:05:02  2:08  starboard leg       7.0 kn 020°    46°   45°    2.36 kn    90.3%      14 m       2 m  [----------] worst 90.3% at 00:05:02

    == fresh.csv ==
    Samples: 60 (50 in legs, 0 in turns, 10 rejected)
    Vane: not corrected. That takes 2:00 on each tack.
          0 close-hauled tacks, with steady legs of 0:00 on port and 0:00 on starboard.

    Setup: Bench
    Start     Time  Stretch                     Wind  Angle  Best  Made good  Of best  By speed  By angle  Where
    00:00:00  0:10  rejected: settling
    00:00:10  0:50  starboard leg       15.0 kn 020°    52°   42°    2.71 kn    84.8%       3 m       9 m  [##########] worst 84.8% at 00:00:10

    Setup: bucket
    Start     Time  Stretch                     Wind  Angle  Best  Made good  Of best  By speed  By angle  Where
    00:01:00  0:10  rejected: settling
    00:01:10  0:48  starboard leg       15.0 kn 020°    52°   42°    2.96 kn    92.5%      -3 m       9 m  [----------] worst 92.5% at 00:01:10

    == gale.csv ==
    Samples: 63 (49 in legs, 9 in turns, 5 rejected)
    Vane: not corrected. That takes 2:00 on each tack.
          1 close-hauled tack, with steady legs of 0:48 on port and 0:48 on starboard.

    Setup: sling
    Start     Time  Stretch                     Wind  Angle  Best  Made good  Of best  By speed  By angle  Where
    00:00:00  0:10  rejected: settling
    00:00:10  0:48  starboard leg       19.0 kn 020°    46°     -    3.20 kn        -         -         -  [??????????] (0:48 had no target)
    00:00:58  0:18  tack                                                                                   lost 2 m, cost 1.1 s
    00:01:16  0:48  port leg            19.0 kn 020°    46°     -    3.20 kn        -         -         -  [??????????] (0:48 had no target)

    In [brackets], each mark is a tenth of a leg, from its start to its end:
      . 97% of best or more   - 90% or more   # less   ? no target

    == Upwind made good, best first ==
    Setup   Of best   Port  Starboard  By speed  By angle  Scored  No target  Tacks  Each cost
    bucket    92.5%      -      92.5%     -4.0%     11.5%    0:48       0:00      0          -
    bench     88.0%  85.0%      89.2%      9.1%      2.9%    7:14       0:00      2      2.6 s
    sling         -      -          -         -         -    0:00       1:36      1      1.1 s

    Like for like              bucket          bench  sling
    upwind, under 8 kn              -  88.5% in 6:24      -
    upwind, over 14 kn  92.5% in 0:48  84.8% in 0:50      -

    Careful: these scores include logs whose vane wasn't corrected: fresh.csv, gale.csv

    """)
}

test "ground made good in a wind that has no target leaves nothing to compare" with scenarios {
  var boat = Boat { wind_speed: 20.0 }
  boat.hold(61)
  with_tool(() => {
    write_file("log", boat.log_text())
    expect report_on("log --made-good").ends_with("""
      == Upwind made good, best first ==
      Setup  Of best  Port  Starboard  By speed  By angle  Scored  No target  Tacks  Each cost
      seat         -     -          -         -         -    0:00       0:50      0          -

      There's nothing to compare: no upwind or downwind leg was in a wind that has a target.

      """)
  })
}

test "a table that lacks the best angles flatters a beat, and doesn't score a run" with scenarios {
  blanks = filled_in(1, """
    0,3.76,342,0,27.87,13.17,bench
    60,4,323.3,0,41.35,12.65,bench
    61,4,304.7,0,55.97,11.67,bench
    62,4,286,0,71.68,10.51,bench
    63,4,267.3,0,89.09,9.23,bench
    64,4,248.7,0,109.13,7.95,bench
    65,4,230,0,132.99,6.84,bench
    125,4,230,0,132.99,6.84,bench
    """)

  table_text = "angle/wind,6,16\n30,,3.6\n40,3.4,4.4\n52,3.8,4.8\n110,4.2,5.2\n"
  command = "report blanks.csv --targets targets.csv --mast 6 --made-good"
  expect_printed(command, [("blanks.csv", blanks), ("targets.csv", table_text)], """
    == blanks.csv ==
    Samples: 126 (95 in legs, 21 in turns, 10 rejected)
    Vane: not corrected. That takes 2:00 on each tack.
          0 close-hauled tacks, with steady legs of 0:00 on port and 0:00 on starboard.

    Setup: bench
    Start     Time  Stretch                     Wind  Angle  Best  Made good  Of best  By speed  By angle  Where
    00:00:00  0:10  rejected: settling
    00:00:10  0:47  starboard leg       10.0 kn 020°    38°   40°    2.96 kn   101.8%       0 m      -1 m  [..........]
    00:00:57  0:21  course change
    00:01:18  0:47  starboard leg       10.0 kn 020°   150°     -    3.46 kn        -         -         -  [??????????] (0:47 had no target)

    In [brackets], each mark is a tenth of a leg, from its start to its end:
      . 97% of best or more   - 90% or more   # less   ? no target

    == Upwind made good, best first ==
    Setup  Of best  Port  Starboard  By speed  By angle  Scored  No target  Tacks  Each cost
    bench   101.8%     -     101.8%      0.1%     -1.9%    0:47       0:00      0          -

    Like for like                bench
    upwind, 8 to 14 kn  101.8% in 0:47

    == Downwind made good, best first ==
    Setup  Of best  Port  Starboard  By speed  By angle  Scored  No target  Gybes  Each cost
    bench        -     -          -         -         -    0:00       0:47      0          -

    Careful: these scores include logs whose vane wasn't corrected: blanks.csv

    """)
}
