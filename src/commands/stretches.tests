// Which samples make a leg, a turn or a rejected stretch.
import server/scenarios { run_command, write_file }
import /src/main { expect_printed, filled_in, report_on, with_tool }
import /src/simulator { any_outing }

test "the sheet has each sample once, and the report counts the same ones" (seed: u32)
    with scenarios {
  boat = any_outing(seed)
  with_tool(() => {
    write_file("log", boat.log_text())
    printed = run_command("samples log --mast 6").stdout
    lines = printed.lines()[1..]
    expect lines.map(line => line.cut(',').0.replace(".", "").to_int() else -1)
      == boat.poses.map(pose => pose.time)

    legs = lines.count(line => line.ends_with(" leg"))
    turns = lines.count(line => line.cut_last(',').1 is some("tack" | "gybe" | "course change"))
    rejected = lines.count(line => line.contains(",rejected: "))
    expect report_on("log").lines()[1]
      == "Samples: {boat.poses.size} ({legs} in legs, {turns} in turns, {rejected} rejected)"
  })
}

test "what isn't sailing is listed with its reason" with scenarios {
  log = filled_in(2, """
    0,3.8,333,0,34.55,12.89,bench
    50,3.8,333,0,34.55,12.89,
    62,3.8,333,0,34.55,12.89,bench
    102,gap
    200,3.8,333,-46,34.55,12.89,bench
    210,gap
    300,1,333,0,28.47,2.30,bench
    310,gap
    400,2,8,0,10.01,11.96,bench
    410,gap
    500,0.4,333,0,45.37,10.28,bench
    508,0.4,333,0,45.37,10.28,bench
    """)

  command = "report reasons.csv --targets targets.csv --mast 6"
  expect_printed(command, [("reasons.csv", log)], """
    == reasons.csv ==
    Samples: 71 (35 in legs, 0 in turns, 36 rejected)
    Vane: not corrected. That takes 2:00 on each tack.
          0 close-hauled tacks, with steady legs of 0:00 on port and 0:00 on starboard.

    Setup: bench
    Start     Time  Stretch                     Wind  Angle    Speed  Of target  Lost  Where
    00:00:00  0:10  rejected: settling
    00:00:10  0:40  starboard leg       10.0 kn 020°    47°  3.80 kn      94.4%   5 m  [----------] worst 94.4% at 00:00:10

    Setup: (none)
    Start     Time  Stretch                   Wind  Angle  Speed  Of target  Lost  Where
    00:00:50  0:12  rejected: no setup named

    Setup: bench
    Start     Time  Stretch                         Wind  Angle    Speed  Of target  Lost  Where
    00:01:02  0:10  rejected: settling
    00:01:12  0:28  starboard leg           10.0 kn 020°    47°  3.80 kn      94.4%   3 m  [----------] worst 94.4% at 00:01:12
    00:03:20  0:08  rejected: knocked down
    00:05:00  0:08  rejected: calm
    00:06:40  0:08  rejected: head to wind
    00:08:20  0:08  rejected: stopped

    In [brackets], each mark is a tenth of a leg, from its start to its end:
      . 97% of target or more   - 90% or more   # less   ? no target

    == Setups, best first ==
    Setup  Of target  Port  Starboard  Scored  No target  Rejected  Tacks  Each cost
    bench      94.4%     -      94.4%    1:08       0:00      0:52      0          -

    Like for like               bench
    upwind, 8 to 14 kn  94.4% in 1:08

    Careful: these scores include logs whose vane wasn't corrected: reasons.csv

    """)
}

test "a gentle bear-away is a beat, a course change and a run" with scenarios {
  log = filled_in(2, """
    0,3.7,335,0,33.28,12.88,bench
    90,4.1,330.6,0,35.58,13.05,bench
    92,4.1,326.2,0,38.85,12.86,bench
    94,4.1,321.9,0,42.15,12.65,bench
    96,4.1,317.5,0,45.50,12.44,bench
    98,4.1,313.1,0,48.88,12.21,bench
    100,4.1,308.8,0,52.32,11.97,bench
    102,4.1,304.4,0,55.80,11.71,bench
    104,4.1,300,0,59.35,11.45,bench
    106,4.1,295.6,0,62.96,11.17,bench
    108,4.1,291.2,0,66.64,10.89,bench
    110,4.1,286.9,0,70.40,10.60,bench
    112,4.1,282.5,0,74.26,10.30,bench
    114,4.1,278.1,0,78.21,10.00,bench
    116,4.1,273.8,0,82.28,9.69,bench
    118,4.1,269.4,0,86.47,9.38,bench
    120,4.1,265,0,90.80,9.06,bench
    122,4.1,260.6,0,95.28,8.75,bench
    124,4.1,256.2,0,99.93,8.44,bench
    126,4.1,251.9,0,104.77,8.14,bench
    128,4.1,247.5,0,109.81,7.84,bench
    130,4.1,243.1,0,115.08,7.55,bench
    132,4.1,238.8,0,120.58,7.27,bench
    134,4.1,234.4,0,126.34,7.01,bench
    136,4.1,230,0,132.37,6.77,bench
    138,4,230,0,132.99,6.84,bench
    226,4,230,0,132.99,6.84,bench
    """)

  command = "report gentle.csv --targets targets.csv --mast 6"
  expect_printed(command, [("gentle.csv", log)], """
    == gentle.csv ==
    Samples: 114 (92 in legs, 17 in turns, 5 rejected)
    Vane: not corrected. That takes 2:00 on each tack.
          0 close-hauled tacks, with steady legs of 0:00 on port and 0:00 on starboard.

    Setup: bench
    Start     Time  Stretch                     Wind  Angle    Speed  Of target  Lost  Where
    00:00:00  0:10  rejected: settling
    00:00:10  1:32  starboard leg       10.0 kn 020°    47°  3.75 kn      93.2%  13 m  [----------] worst 92.3% at 00:01:20
    00:01:42  0:34  course change
    00:02:16  1:30  starboard leg       10.0 kn 020°   150°  4.00 kn     100.0%   0 m  [..........]

    In [brackets], each mark is a tenth of a leg, from its start to its end:
      . 97% of target or more   - 90% or more   # less   ? no target

    == Setups, best first ==
    Setup  Of target  Port  Starboard  Scored  No target  Rejected  Tacks  Each cost
    bench      96.5%     -      96.5%    3:02       0:00      0:10      0          -

    Like for like                  bench
    upwind, 8 to 14 kn     93.2% in 1:32
    downwind, 8 to 14 kn  100.0% in 1:30

    Careful: these scores include logs whose vane wasn't corrected: gentle.csv

    """)
}

test "samples shows a gentle bear-away on port as a course change" with scenarios {
  log = filled_in(3, """
    0,3.7,65,0,-33.28,12.88,bench
    45,4.1,72,0,-37.53,12.93,bench
    48,4.1,79,0,-42.82,12.61,bench
    51,4.1,86,0,-48.20,12.25,bench
    54,4.1,93,0,-53.70,11.87,bench
    57,4.1,100,0,-59.35,11.45,bench
    60,4.1,107,0,-65.16,11.00,bench
    63,4.1,114,0,-71.17,10.54,bench
    66,4.1,121,0,-77.41,10.06,bench
    69,4.1,128,0,-83.94,9.56,bench
    72,4.1,135,0,-90.80,9.06,bench
    75,4.1,142,0,-98.05,8.56,bench
    78,4.1,149,0,-105.76,8.08,bench
    81,4.1,156,0,-114.00,7.60,bench
    84,4.1,163,0,-122.85,7.16,bench
    87,4.1,170,0,-132.37,6.77,bench
    90,4,170,0,-132.99,6.84,bench
    132,4,170,0,-132.99,6.84,bench
    """)

  expect_printed("samples gentle.csv --mast 6", [("gentle.csv", log)], """
    time,true_speed,true_angle,true_direction,stretch,kind
    0.000,10.00,-45.00,20.00,1,rejected: settling
    3.000,10.00,-45.00,20.00,1,rejected: settling
    6.000,10.00,-45.00,20.00,1,rejected: settling
    9.000,10.00,-45.00,20.00,1,rejected: settling
    12.000,10.00,-45.00,20.00,2,port leg
    15.000,10.00,-45.00,20.00,2,port leg
    18.000,10.00,-45.00,20.00,2,port leg
    21.000,10.00,-45.00,20.00,2,port leg
    24.000,10.00,-45.00,20.00,2,port leg
    27.000,10.00,-45.00,20.00,2,port leg
    30.000,10.00,-45.00,20.00,2,port leg
    33.000,10.00,-45.00,20.00,2,port leg
    36.000,10.00,-45.00,20.00,2,port leg
    39.000,10.00,-45.00,20.00,2,port leg
    42.000,10.00,-45.00,20.00,2,port leg
    45.000,10.00,-52.00,20.00,2,port leg
    48.000,10.00,-59.00,20.00,2,port leg
    51.000,10.00,-66.00,20.00,2,port leg
    54.000,10.00,-72.99,20.01,2,port leg
    57.000,10.00,-80.00,20.00,3,course change
    60.000,10.00,-87.01,19.99,3,course change
    63.000,10.00,-94.00,20.00,3,course change
    66.000,10.00,-100.99,20.01,3,course change
    69.000,10.00,-108.01,19.99,3,course change
    72.000,10.00,-115.01,19.99,3,course change
    75.000,10.00,-122.01,19.99,3,course change
    78.000,10.00,-128.99,20.01,3,course change
    81.000,10.00,-136.01,19.99,3,course change
    84.000,10.00,-143.01,19.99,3,course change
    87.000,10.00,-150.00,20.00,3,course change
    90.000,10.00,-149.99,20.01,3,course change
    93.000,10.00,-149.99,20.01,3,course change
    96.000,10.00,-149.99,20.01,4,port leg
    99.000,10.00,-149.99,20.01,4,port leg
    102.000,10.00,-149.99,20.01,4,port leg
    105.000,10.00,-149.99,20.01,4,port leg
    108.000,10.00,-149.99,20.01,4,port leg
    111.000,10.00,-149.99,20.01,4,port leg
    114.000,10.00,-149.99,20.01,4,port leg
    117.000,10.00,-149.99,20.01,4,port leg
    120.000,10.00,-149.99,20.01,4,port leg
    123.000,10.00,-149.99,20.01,4,port leg
    126.000,10.00,-149.99,20.01,4,port leg
    129.000,10.00,-149.99,20.01,4,port leg
    132.000,10.00,-149.99,20.01,4,port leg

    """)
}

test "a drift of 29 degrees is one leg, and one of 31 is two" with scenarios {
  log = filled_in(2, """
    0,3.7,335,0,33.28,12.88,bench
    50,3.9,332.6,0,34.62,12.96,bench
    52,3.9,330.2,0,36.44,12.87,bench
    54,3.9,327.8,0,38.27,12.77,bench
    56,3.9,325.3,0,40.11,12.66,bench
    58,3.9,322.9,0,41.97,12.55,bench
    60,3.9,320.5,0,43.83,12.44,bench
    62,3.9,318.1,0,45.71,12.33,bench
    64,3.9,315.7,0,47.60,12.21,bench
    66,3.9,313.2,0,49.50,12.08,bench
    68,3.9,310.8,0,51.42,11.96,bench
    70,3.9,308.4,0,53.35,11.83,bench
    72,3.9,306,0,55.30,11.69,bench
    124,3.7,335,0,33.28,12.88,sling
    174,3.9,332.4,0,34.74,12.95,sling
    176,3.9,329.8,0,36.69,12.85,sling
    178,3.9,327.2,0,38.65,12.74,sling
    180,3.9,324.7,0,40.62,12.63,sling
    182,3.9,322.1,0,42.61,12.52,sling
    184,3.9,319.5,0,44.61,12.39,sling
    186,3.9,316.9,0,46.62,12.27,sling
    188,3.9,314.3,0,48.64,12.14,sling
    190,3.9,311.8,0,50.69,12.00,sling
    192,3.9,309.2,0,52.75,11.87,sling
    194,3.9,306.6,0,54.83,11.72,sling
    196,3.9,304,0,56.93,11.58,sling
    246,3.9,304,0,56.93,11.58,sling
    """)

  command = "report drift.csv --targets targets.csv --mast 6"
  expect_printed(command, [("drift.csv", log)], """
    == drift.csv ==
    Samples: 124 (107 in legs, 0 in turns, 17 rejected)
    Vane: not corrected. That takes 2:00 on each tack.
          0 close-hauled tacks, with steady legs of 0:00 on port and 0:00 on starboard.

    Setup: bench
    Start     Time  Stretch                     Wind  Angle    Speed  Of target  Lost  Where
    00:00:00  0:10  rejected: settling
    00:00:10  1:52  starboard leg       10.0 kn 020°    61°  3.83 kn      91.0%  22 m  [-----#####] worst 88.9% at 00:01:16
    00:02:02  0:02  rejected: unsteady

    Setup: sling
    Start     Time  Stretch                     Wind  Angle    Speed  Of target  Lost  Where
    00:02:04  0:02  rejected: unsteady
    00:02:06  0:10  rejected: settling
    00:02:16  1:02  starboard leg       10.0 kn 020°    52°  3.78 kn      92.4%  10 m  [---------#] worst 89.9% at 00:03:08
    00:03:18  0:10  rejected: settling
    00:03:28  0:38  starboard leg       10.0 kn 020°    76°  3.90 kn      88.4%  10 m  [##########] worst 88.4% at 00:03:28

    In [brackets], each mark is a tenth of a leg, from its start to its end:
      . 97% of target or more   - 90% or more   # less   ? no target

    == Setups, best first ==
    Setup  Of target  Port  Starboard  Scored  No target  Rejected  Tacks  Each cost
    bench      91.0%     -      91.0%    1:52       0:00      0:12      0          -
    sling      90.8%     -      90.8%    1:40       0:00      0:22      0          -

    Like for like                 bench          sling
    upwind, 8 to 14 kn                -  92.4% in 1:02
    reaching, 8 to 14 kn  91.0% in 1:52  88.4% in 0:38

    Careful: these scores include logs whose vane wasn't corrected: drift.csv

    """)
}

test "three quick tacks aren't charged as one" with scenarios {
  log = filled_in(2, """
    0,3.8,334,0,33.80,12.93,bench
    60,2,20,0,0.00,12.00,bench
    62,2,66,0,-38.80,11.48,bench
    64,3.8,66,0,-33.80,12.93,bench
    124,2,20,0,0.00,12.00,bench
    126,2,334,0,38.80,11.48,bench
    128,3.8,334,0,33.80,12.93,bench
    148,2,20,0,0.00,12.00,bench
    150,2,66,0,-38.80,11.48,bench
    152,3.8,66,0,-33.80,12.93,bench
    172,2,20,0,0.00,12.00,bench
    174,2,334,0,38.80,11.48,bench
    176,3.8,334,0,33.80,12.93,bench
    234,3.8,334,0,33.80,12.93,bench
    """)

  command = "report quick.csv --targets targets.csv --mast 6"
  expect_printed(command, [("quick.csv", log)], """
    == quick.csv ==
    Samples: 118 (69 in legs, 10 in turns, 39 rejected)
    Vane: not corrected. That takes 2:00 on each tack.
          1 close-hauled tack, with steady legs of 0:44 on port and 0:46 on starboard.

    Setup: bench
    Start     Time  Stretch                      Wind  Angle    Speed  Of target  Lost  Where
    00:00:00  0:10  rejected: settling
    00:00:10  0:46  starboard leg        10.0 kn 020°    46°  3.80 kn      94.7%   5 m  [----------] worst 94.7% at 00:00:10
    00:00:56  0:20  tack                                                           4 m  3.8 kn down to 2.0, cost 1.9 s
    00:01:16  0:44  port leg             10.0 kn 020°    46°  3.80 kn      94.7%   5 m  [----------] worst 94.7% at 00:01:16
    00:02:00  0:10  rejected: unsteady
    00:02:10  0:14  rejected: too short
    00:02:24  0:10  rejected: unsteady
    00:02:34  0:14  rejected: too short
    00:02:48  0:10  rejected: unsteady
    00:02:58  0:10  rejected: settling
    00:03:08  0:46  starboard leg        10.0 kn 020°    46°  3.80 kn      94.7%   5 m  [----------] worst 94.7% at 00:03:08

    In [brackets], each mark is a tenth of a leg, from its start to its end:
      . 97% of target or more   - 90% or more   # less   ? no target

    == Setups, best first ==
    Setup  Of target   Port  Starboard  Scored  No target  Rejected  Tacks  Each cost
    bench      94.7%  94.7%      94.7%    2:16       0:00      1:18      1      1.9 s

    Like for like               bench
    upwind, 8 to 14 kn  94.7% in 2:16

    Careful: these scores include logs whose vane wasn't corrected: quick.csv

    """)
}

test "a tack that stalls with the wind crossing the bow is one tack" with scenarios {
  log = filled_in(2, """
    0,3.8,335,0,33.04,12.97,bench
    60,1.2,353.5,0,23.73,11.09,bench
    62,1.2,12,0,7.14,11.19,bench
    76,1.2,26,0,-5.36,11.19,bench
    90,1.2,14,0,5.36,11.19,bench
    104,1.2,39.5,0,-17.44,11.14,bench
    106,1.2,65,0,-40.53,10.88,bench
    108,3.8,65,0,-33.04,12.97,bench
    166,3.8,65,0,-33.04,12.97,bench
    """)

  command = "report stall.csv --targets targets.csv --mast 6"
  expect_printed(command, [("stall.csv", log)], """
    == stall.csv ==
    Samples: 84 (49 in legs, 30 in turns, 5 rejected)
    Vane: not corrected. That takes 2:00 on each tack.
          1 close-hauled tack, with steady legs of 0:48 on port and 0:48 on starboard.

    Setup: bench
    Start     Time  Stretch                     Wind  Angle    Speed  Of target  Lost  Where
    00:00:00  0:10  rejected: settling
    00:00:10  0:48  starboard leg       10.0 kn 020°    45°  3.80 kn      95.2%   5 m  [---------.] worst 95.0% at 00:00:10
    00:00:58  1:00  tack                                                         64 m  3.8 kn down to 1.2, cost 32.8 s
    00:01:58  0:48  port leg            10.0 kn 020°    45°  3.80 kn      95.0%   5 m  [----------] worst 95.0% at 00:01:58

    In [brackets], each mark is a tenth of a leg, from its start to its end:
      . 97% of target or more   - 90% or more   # less   ? no target

    == Setups, best first ==
    Setup  Of target   Port  Starboard  Scored  No target  Rejected  Tacks  Each cost
    bench      95.1%  95.0%      95.2%    1:36       0:00      0:10      1     32.8 s

    Like for like               bench
    upwind, 8 to 14 kn  95.1% in 1:36

    Careful: these scores include logs whose vane wasn't corrected: stall.csv

    """)
}
