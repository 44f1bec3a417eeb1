// The program's own estimate of the vane: its verdicts, and what must not move it.
import server/scenarios { run_command, write_file }
import /src/main { expect_printed, filled_in, report_on, with_tool }
import /src/simulator { Boat }

const light_wind_table = "angle/wind,4,16\n30,2.2,3.4\n45,3,4.2\n90,3.6,4.8\n180,2.5,4.4\n"

test "the scores and the printed wind are a straight vane's, however crooked it is" with scenarios {
  vane_offset = each(-12.0, 3.0, 9.0)
  var boat = Boat { vane_offset, wind_from: 90.0, speed: 3.6 }
  boat.beat(legs: 3, seconds: 150)
  with_tool(() => {
    write_file("log", boat.log_text())
    write_file("polar", "twa,5,15\n30,1.7,5.1\n60,2.3,6.9")  // Here the angle matters.
    report = report_on("log")
    expect report.contains("Vane: corrected")
    totals = report.lines().first_where(line => line.starts_with("seat ")) else panic("no totals")
    for cell in totals.words().list()[1..4] {
      expect cell.trim_suffix("%").to_float() is some(percent) and percent.is_near(90.0, 0.3)
    }

    for line in run_command("samples log --mast 6").stdout.lines()[1..] {
      expect line.split(',').get(3)?.to_float() is some(degrees) and degrees.is_near(90.0, 0.5)
    }
  })
}

test "samples prints the corrected wind" with scenarios {
  var boat = Boat { vane_offset: -5.0, wind_from: 90.0 }
  boat.beat(legs: 3, seconds: 150)
  with_tool(() => {
    write_file("log", boat.log_text())
    printed = run_command("samples log --mast 6").stdout
    direction = printed.lines()[60].split(',').get(3)?.to_float()
    expect direction is some(degrees) and degrees.is_near(90.0, 0.5)
  })
}

test "the report gives the correction that a steady wind showed, with its side" with scenarios {
  var boat = Boat { angle: 42.0, vane_offset: 5.0 }
  for angle in [42.0, -52.0, 42.0, -52.0, 42.0, -52.0, 42.0] {
    boat.turn_to(angle)
    boat.hold(100)
  }

  with_tool(() => {
    write_file("log", boat.log_text())
    expect report_on("log").lines()[2]
      == "Vane: corrected. It read 5.0° to starboard, by the steady wind, as the sailor pointed unevenly."
  })
}

test "six tacks in a steady wind tell an uneven sailor from the vane" with scenarios {
  log = filled_in(2, """
    0,3.8,338,0,35.79,13.07,bucket
    70,2.5,1.5,0,19.83,12.40,bucket
    72,2.5,25,0,1.00,12.49,bucket
    74,2.5,48.5,0,-17.91,12.26,bucket
    76,2.5,72,0,-37.31,11.71,bucket
    78,3.8,72,0,-33.36,12.70,bucket
    148,2.5,48.5,0,-17.91,12.26,bucket
    150,2.5,25,0,1.00,12.49,bucket
    152,2.5,1.5,0,19.83,12.40,bucket
    154,2.5,338,0,38.97,11.98,bucket
    156,3.8,338,0,35.79,13.07,bucket
    226,2.5,1.5,0,19.83,12.40,bucket
    228,2.5,25,0,1.00,12.49,bucket
    230,2.5,48.5,0,-17.91,12.26,bucket
    232,2.5,72,0,-37.31,11.71,bucket
    234,3.8,72,0,-33.36,12.70,bucket
    304,2.5,48.5,0,-17.91,12.26,bucket
    306,2.5,25,0,1.00,12.49,bucket
    308,2.5,1.5,0,19.83,12.40,bucket
    310,2.5,338,0,38.97,11.98,bucket
    312,3.8,338,0,35.79,13.07,bucket
    382,2.5,1.5,0,19.83,12.40,bucket
    384,2.5,25,0,1.00,12.49,bucket
    386,2.5,48.5,0,-17.91,12.26,bucket
    388,2.5,72,0,-37.31,11.71,bucket
    390,3.8,72,0,-33.36,12.70,bucket
    460,2.5,48.5,0,-17.91,12.26,bucket
    462,2.5,25,0,1.00,12.49,bucket
    464,2.5,1.5,0,19.83,12.40,bucket
    466,2.5,338,0,38.97,11.98,bucket
    468,3.8,338,0,35.79,13.07,bucket
    536,3.8,338,0,35.79,13.07,bucket
    """)

  command = "report uneven.csv --targets targets.csv --mast 6"
  expect_printed(command, [("uneven.csv", log)], """
    == uneven.csv ==
    Samples: 269 (204 in legs, 60 in turns, 5 rejected)
    Vane: corrected. It read 4.9° to starboard, by the steady wind, as the sailor pointed unevenly.
          6 close-hauled tacks, with steady legs of 2:54 on port and 3:52 on starboard.

    Setup: bucket
    Start     Time  Stretch                     Wind  Angle    Speed  Of target  Lost  Where
    00:00:00  0:10  rejected: settling
    00:00:10  0:58  starboard leg       10.0 kn 020°    42°  3.80 kn     100.1%   0 m  [..........]
    00:01:08  0:20  tack                                                          5 m  3.8 kn down to 2.5, cost 2.7 s
    00:01:28  0:58  port leg            10.0 kn 020°    52°  3.80 kn      92.9%   9 m  [----------] worst 92.9% at 00:01:28
    00:02:26  0:20  tack                                                          5 m  3.8 kn down to 2.5, cost 2.7 s
    00:02:46  0:58  starboard leg       10.0 kn 020°    42°  3.80 kn     100.1%   0 m  [..........]
    00:03:44  0:20  tack                                                          5 m  3.8 kn down to 2.5, cost 2.7 s
    00:04:04  0:58  port leg            10.0 kn 020°    52°  3.80 kn      92.9%   9 m  [----------] worst 92.9% at 00:04:04
    00:05:02  0:20  tack                                                          5 m  3.8 kn down to 2.5, cost 2.7 s
    00:05:22  0:58  starboard leg       10.0 kn 020°    42°  3.80 kn     100.1%   0 m  [..........]
    00:06:20  0:20  tack                                                          5 m  3.8 kn down to 2.5, cost 2.7 s
    00:06:40  0:58  port leg            10.0 kn 020°    52°  3.80 kn      92.9%   9 m  [----------] worst 92.9% at 00:06:40
    00:07:38  0:20  tack                                                          5 m  3.8 kn down to 2.5, cost 2.7 s
    00:07:58  0:58  starboard leg       10.0 kn 020°    42°  3.80 kn      99.8%   0 m  [..........]

    In [brackets], each mark is a tenth of a leg, from its start to its end:
      . 97% of target or more   - 90% or more   # less   ? no target

    == Setups, best first ==
    Setup   Of target   Port  Starboard  Scored  No target  Rejected  Tacks  Each cost
    bucket      96.9%  92.9%     100.1%    6:46       0:00      0:10      6      2.7 s

    Like for like              bucket
    upwind, 8 to 14 kn  96.9% in 6:46

    """)
}

test "tacks that disagree, or a single tack, leave a log uncorrected" with scenarios {
  wandering = filled_in(2, """
    0,3.71,312,0,51.20,11.90,sling
    90,2.5,339,0,33.14,12.00,sling
    92,2.5,6,0,11.21,12.44,sling
    94,2.5,33,0,-10.41,12.45,sling
    96,2.5,60,0,-32.32,12.02,sling
    98,3.71,60,0,-29.48,13.06,sling
    188,2.5,40,0,-16.04,12.38,sling
    190,2.5,20,0,0.00,12.50,sling
    192,2.5,0,0,16.04,12.38,sling
    194,2.5,340,0,32.32,12.02,sling
    196,3.71,340,0,29.48,13.06,sling
    286,2.5,7,0,10.41,12.45,sling
    288,2.5,34,0,-11.21,12.44,sling
    290,2.5,61,0,-33.14,12.00,sling
    292,2.5,88,0,-56.03,11.18,sling
    294,3.71,88,0,-51.20,11.90,sling
    382,3.71,88,0,-51.20,11.90,sling
    """)

  one_tack = filled_in(2, """
    0,3.91,333,0,34.28,12.99,bench
    150,2.5,356.5,0,18.86,12.33,bench
    152,2.5,20,0,0.00,12.50,bench
    154,2.5,43.5,0,-18.86,12.33,bench
    156,2.5,67,0,-38.12,11.85,bench
    158,3.91,67,0,-34.28,12.99,bench
    306,3.91,67,0,-34.28,12.99,bench
    """)

  command = "report wandering.csv one-tack.csv --targets targets.csv --mast 6"
  expect_printed(command, [("wandering.csv", wandering), ("one-tack.csv", one_tack)], """
    == wandering.csv ==
    Samples: 192 (157 in legs, 30 in turns, 5 rejected)
    Vane: not corrected. The tacks disagree about it.
          3 close-hauled tacks, with steady legs of 2:36 on port and 2:36 on starboard.

    Setup: sling
    Start     Time  Stretch                     Wind  Angle    Speed  Of target  Lost  Where
    00:00:00  0:10  rejected: settling
    00:00:10  1:18  starboard leg       10.0 kn 020°    68°  3.71 kn      86.2%  24 m  [##########] worst 86.1% at 00:00:10
    00:01:28  0:20  tack                                                          5 m  3.7 kn down to 2.5, cost 2.6 s
    00:01:48  1:18  port leg            10.0 kn 020°    40°  3.71 kn     101.4%  -2 m  [..........]
    00:03:06  0:20  tack                                                          5 m  3.7 kn down to 2.5, cost 2.6 s
    00:03:26  1:18  starboard leg       10.0 kn 020°    40°  3.71 kn     101.4%  -2 m  [..........]
    00:04:44  0:20  tack                                                          5 m  3.7 kn down to 2.5, cost 2.6 s
    00:05:04  1:18  port leg            10.0 kn 020°    68°  3.71 kn      86.1%  24 m  [##########] worst 86.1% at 00:05:04

    == one-tack.csv ==
    Samples: 154 (139 in legs, 10 in turns, 5 rejected)
    Vane: not corrected. That takes 2 tacks.
          1 close-hauled tack, with steady legs of 2:18 on port and 2:18 on starboard.

    Setup: bench
    Start     Time  Stretch                     Wind  Angle    Speed  Of target  Lost  Where
    00:00:00  0:10  rejected: settling
    00:00:10  2:18  starboard leg       10.0 kn 020°    47°  3.91 kn      97.2%   8 m  [..........]
    00:02:28  0:20  tack                                                          6 m  3.9 kn down to 2.5, cost 2.9 s
    00:02:48  2:18  port leg            10.0 kn 020°    47°  3.91 kn      97.1%   8 m  [..........]

    In [brackets], each mark is a tenth of a leg, from its start to its end:
      . 97% of target or more   - 90% or more   # less   ? no target

    == Setups, best first ==
    Setup  Of target   Port  Starboard  Scored  No target  Rejected  Tacks  Each cost
    bench      97.1%  97.1%      97.2%    4:36       0:00      0:10      1      2.9 s
    sling      93.2%  93.1%      93.2%    5:12       0:00      0:10      3      2.6 s

    Like for like                 bench           sling
    upwind, 8 to 14 kn    97.1% in 4:36  101.4% in 2:36
    reaching, 8 to 14 kn              -   86.2% in 2:36

    Careful: these scores include logs whose vane wasn't corrected: wandering.csv, one-tack.csv

    """)
}

test "rolling on port isn't taken for an uneven sailor" with scenarios {
  lap = """
    0,3.1,330,0,37.45,8.34,bench
    60,3.1,70,0,-29.45,8.34,bench
    64,3.1,70,0,-20.51,7.65,bench
    65,3.1,70,14,-28.66,8.26,bench
    ,3.1,70,0,-42.95,10.19,bench
    ,3.1,70,-14,-28.66,8.26,bench
    ,3.1,70,0,-10.09,7.17,bench
    116,3.1,70,0,-20.51,7.65,bench
    117,3.1,70,0,-29.45,8.34,bench
    119,3.1,70,0,-29.45,8.34,bench
    """

  log = filled_in(1, lap, laps: 4)
  command = "report roll.csv --targets targets.csv --mast 6"
  expect_printed(command, [("roll.csv", log), ("targets.csv", light_wind_table)], """
    == roll.csv ==
    Samples: 480 (330 in legs, 140 in turns, 10 rejected)
    Vane: corrected. It read 4.0° to starboard, if the sailor pointed alike on both tacks.
          7 close-hauled tacks, with steady legs of 2:44 on port and 2:45 on starboard.

    Setup: bench
    Start     Time  Stretch                    Wind  Angle    Speed  Of target  Lost  Where
    00:00:00  0:10  rejected: settling
    00:00:10  0:45  starboard leg       6.0 kn 020°    50°  3.10 kn      94.9%   4 m  [----------] worst 94.9% at 00:00:10
    00:00:55  0:20  tack                                                         0 m  3.1 kn down to 3.1, cost 0.0 s
    00:01:15  0:40  port leg            6.0 kn 020°    50°  3.10 kn      94.9%   3 m  [----------] worst 94.9% at 00:01:15
    00:01:55  0:20  tack                                                         0 m  3.1 kn down to 3.1, cost 0.0 s
    00:02:15  0:40  starboard leg       6.0 kn 020°    50°  3.10 kn      94.9%   3 m  [----------] worst 94.9% at 00:02:15
    00:02:55  0:20  tack                                                         0 m  3.1 kn down to 3.1, cost 0.0 s
    00:03:15  0:40  port leg            6.0 kn 020°    50°  3.10 kn      94.9%   3 m  [----------] worst 94.9% at 00:03:15
    00:03:55  0:20  tack                                                         0 m  3.1 kn down to 3.1, cost 0.0 s
    00:04:15  0:40  starboard leg       6.0 kn 020°    50°  3.10 kn      94.9%   3 m  [----------] worst 94.9% at 00:04:15
    00:04:55  0:20  tack                                                         0 m  3.1 kn down to 3.1, cost 0.0 s
    00:05:15  0:40  port leg            6.0 kn 020°    50°  3.10 kn      94.9%   3 m  [----------] worst 94.9% at 00:05:15
    00:05:55  0:20  tack                                                         0 m  3.1 kn down to 3.1, cost 0.0 s
    00:06:15  0:40  starboard leg       6.0 kn 020°    50°  3.10 kn      94.9%   3 m  [----------] worst 94.9% at 00:06:15
    00:06:55  0:20  tack                                                         0 m  3.1 kn down to 3.1, cost 0.0 s
    00:07:15  0:44  port leg            6.0 kn 020°    50°  3.10 kn      94.9%   4 m  [----------] worst 94.9% at 00:07:15

    In [brackets], each mark is a tenth of a leg, from its start to its end:
      . 97% of target or more   - 90% or more   # less   ? no target

    == Setups, best first ==
    Setup  Of target   Port  Starboard  Scored  No target  Rejected  Tacks  Each cost
    bench      94.9%  94.9%      94.9%    5:29       0:00      0:10      7      0.0 s

    Like for like               bench
    upwind, under 8 kn  94.9% in 5:29

    """)
}

test "rolling on port doesn't move the estimate from three tacks" with scenarios {
  lap = """
    0,3.11,330,0,30.41,8.35,bench
    92,3.11,70,0,-36.41,8.35,bench
    96,3.11,70,0,-27.48,7.65,bench
    97,3.11,70,14,-35.63,8.27,bench
    ,3.11,70,0,-49.90,10.20,bench
    ,3.11,70,-14,-35.63,8.27,bench
    ,3.11,70,0,-17.07,7.18,bench
    180,3.11,70,0,-27.48,7.65,bench
    181,3.11,70,0,-36.41,8.35,bench
    183,3.11,70,0,-36.41,8.35,bench
    """

  log = filled_in(1, lap, laps: 2)
  command = "report roll.csv --targets targets.csv --mast 6"
  expect_printed(command, [("roll.csv", log), ("targets.csv", light_wind_table)], """
    == roll.csv ==
    Samples: 368 (298 in legs, 60 in turns, 10 rejected)
    Vane: corrected. It read 3.0° to port, if the sailor pointed alike on both tacks.
          3 close-hauled tacks, with steady legs of 2:28 on port and 2:29 on starboard.

    Setup: bench
    Start     Time  Stretch                    Wind  Angle    Speed  Of target  Lost  Where
    00:00:00  0:10  rejected: settling
    00:00:10  1:17  starboard leg       6.0 kn 020°    50°  3.11 kn      95.2%   6 m  [----------] worst 95.2% at 00:00:10
    00:01:27  0:20  tack                                                         0 m  3.1 kn down to 3.1, cost 0.0 s
    00:01:47  1:12  port leg            6.0 kn 020°    50°  3.11 kn      95.2%   6 m  [----------] worst 95.2% at 00:01:47
    00:02:59  0:20  tack                                                         0 m  3.1 kn down to 3.1, cost 0.0 s
    00:03:19  1:12  starboard leg       6.0 kn 020°    50°  3.11 kn      95.2%   6 m  [----------] worst 95.2% at 00:03:19
    00:04:31  0:20  tack                                                         0 m  3.1 kn down to 3.1, cost 0.0 s
    00:04:51  1:16  port leg            6.0 kn 020°    50°  3.11 kn      95.2%   6 m  [----------] worst 95.2% at 00:04:51

    In [brackets], each mark is a tenth of a leg, from its start to its end:
      . 97% of target or more   - 90% or more   # less   ? no target

    == Setups, best first ==
    Setup  Of target   Port  Starboard  Scored  No target  Rejected  Tacks  Each cost
    bench      95.2%  95.2%      95.2%    4:57       0:00      0:10      3      0.0 s

    Like for like               bench
    upwind, under 8 kn  95.2% in 4:57

    """)
}
