// The report of speed: what a leg scores, what a turn costs, and how the setups compare.
import server/scenarios { write_file }
import /src/main { expect_printed, filled_in, report_on, with_tool }
import /src/simulator { Boat }

test "the report shows the vane, and where speed was lost" with scenarios {
  var boat = Boat { vane_offset: -5.0, time: 36_000_000 }
  boat.beat(legs: 3, seconds: 150)
  for at in 220..230 { boat.poses[at].speed = 3.0 }

  with_tool(() => {
    write_file("log", boat.log_text())
    expect report_on("log").starts_with("""
      == log ==
      Samples: 466 (418 in legs, 38 in turns, 10 rejected)
      Vane: corrected. It read 5.0° to port, if the sailor pointed alike on both tacks.
            2 close-hauled tacks, with steady legs of 2:19 on port and 4:38 on starboard.

      Setup: seat
      Start     Time  Stretch                     Wind  Angle    Speed  Of target  Lost  Where
      10:00:00  0:10  rejected: settling
      10:00:10  2:20  starboard leg       10.0 kn 000°    45°  4.00 kn     100.0%   0 m  [..........]
      10:02:30  0:19  tack                                                          4 m  4.0 kn down to 2.0, cost 2.0 s
      10:02:49  2:19  port leg            10.0 kn 000°    45°  3.93 kn      98.2%   5 m  [...--.....] worst 75.0% at 10:03:40
      10:05:08  0:19  tack                                                          4 m  4.0 kn down to 2.0, cost 2.0 s
      10:05:27  2:18  starboard leg       10.0 kn 000°    45°  4.00 kn     100.0%   0 m  [..........]

      """)
  })
}

test "a slow logger's short leg isn't marked as having no target" with scenarios {
  var boat = Boat { step_ms: 5000 }
  boat.hold(40)
  with_tool(() => {
    write_file("log", boat.log_text())
    expect report_on("log").lines()[8].ends_with("100.0%   0 m  [..........]")
  })
}

test "a weak side doesn't hide what a tack cost" with scenarios {
  log = filled_in(1, """
    0,4,334,0,33.31,13.10,bench
    60,1,349.3,0,27.98,10.87,bench
    61,1,4.7,0,13.95,10.97,bench
    62,1,20,0,0.00,11.00,bench
    63,1,35.3,0,-13.95,10.97,bench
    64,1,50.7,0,-27.98,10.87,bench
    65,1,66,0,-42.15,10.72,bench
    66,3,66,0,-35.87,12.28,bench
    126,1,50.7,0,-27.98,10.87,bench
    127,1,35.3,0,-13.95,10.97,bench
    128,1,20,0,0.00,11.00,bench
    129,1,4.7,0,13.95,10.97,bench
    130,1,349.3,0,27.98,10.87,bench
    131,1,334,0,42.15,10.72,bench
    132,4,334,0,33.31,13.10,bench
    191,4,334,0,33.31,13.10,bench
    """)

  command = "report sides.csv --targets targets.csv --mast 6"
  expect_printed(command, [("sides.csv", log)], """
    == sides.csv ==
    Samples: 192 (140 in legs, 42 in turns, 10 rejected)
    Vane: not corrected. That takes 2:00 on each tack.
          2 close-hauled tacks, with steady legs of 0:45 on port and 1:34 on starboard.

    Setup: bench
    Start     Time  Stretch                     Wind  Angle    Speed  Of target  Lost  Where
    00:00:00  0:10  rejected: settling
    00:00:10  0:47  starboard leg       10.0 kn 020°    46°  4.00 kn      99.8%   0 m  [..........]
    00:00:57  0:21  tack                                                         10 m  4.0 kn down to 1.0, cost 5.6 s
    00:01:18  0:45  port leg            10.0 kn 020°    46°  3.00 kn      74.9%  23 m  [##########] worst 74.7% at 00:01:18
    00:02:03  0:21  tack                                                          5 m  3.0 kn down to 1.0, cost 3.0 s
    00:02:24  0:47  starboard leg       10.0 kn 020°    46°  4.00 kn      99.7%   0 m  [..........]

    In [brackets], each mark is a tenth of a leg, from its start to its end:
      . 97% of target or more   - 90% or more   # less   ? no target

    == Setups, best first ==
    Setup  Of target   Port  Starboard  Scored  No target  Rejected  Tacks  Each cost
    bench      91.7%  74.9%      99.7%    2:19       0:00      0:10      2      4.3 s

    Like for like               bench
    upwind, 8 to 14 kn  91.7% in 2:19

    Careful: these scores include logs whose vane wasn't corrected: sides.csv

    """)
}

test "a gybe onto a weak side isn't charged for that side" with scenarios {
  log = filled_in(1, """
    0,4,230,0,132.99,6.84,bench
    50,2.6,220,0,153.29,7.61,bench
    51,2.6,210,0,166.53,7.45,bench
    52,2.6,200,0,-180.00,7.40,bench
    53,2.6,190,0,-166.53,7.45,bench
    54,2.6,180,0,-153.29,7.61,bench
    55,2.6,170,0,-140.48,7.86,bench
    56,3.2,170,0,-137.52,7.40,bench
    80,3.7,170,0,-134.77,7.04,bench
    120,3.7,170,0,-134.77,7.04,bench
    """)

  command = "report gybe.csv --targets targets.csv --mast 6"
  expect_printed(command, [("gybe.csv", log)], """
    == gybe.csv ==
    Samples: 121 (92 in legs, 19 in turns, 10 rejected)
    Vane: not corrected. That takes 2:00 on each tack.
          0 close-hauled tacks, with steady legs of 0:00 on port and 0:00 on starboard.

    Setup: bench
    Start     Time  Stretch                     Wind  Angle    Speed  Of target  Lost  Where
    00:00:00  0:10  rejected: settling
    00:00:10  0:38  starboard leg       10.0 kn 020°   150°  4.00 kn     100.0%   0 m  [..........]
    00:00:48  0:19  gybe                                                          5 m  4.0 kn down to 2.6, cost 2.8 s
    00:01:07  0:53  port leg            10.0 kn 020°   150°  3.58 kn      89.4%  12 m  [###-------] worst 80.0% at 00:01:07

    In [brackets], each mark is a tenth of a leg, from its start to its end:
      . 97% of target or more   - 90% or more   # less   ? no target

    == Setups, best first ==
    Setup  Of target   Port  Starboard  Scored  No target  Rejected  Tacks  Each cost
    bench      93.9%  89.4%     100.0%    1:31       0:00      0:10      0          -

    Like for like                 bench
    downwind, 8 to 14 kn  93.9% in 1:31

    Careful: these scores include logs whose vane wasn't corrected: gybe.csv

    """)
}

test "a tack that gains ground is shown with its negative cost" with scenarios {
  var boat = Boat { speed: 3.0 }
  boat.hold(60)
  boat.speed = 4.0
  boat.turn_to(-45.0, slowing: 0.3)
  boat.hold(60)
  with_tool(() => {
    write_file("log", boat.log_text())
    expect report_on("log").lines()[9].ends_with("-2 m  3.0 kn down to 2.8, cost -1.3 s")
  })
}

test "a tack can gain on its weak side, and a course change has no cost" with scenarios {
  log = filled_in(2, """
    0,3,333,0,36.68,12.24,bench
    60,4.4,356.5,0,16.37,14.14,bench
    62,4.4,20,0,0.00,14.40,bench
    64,4.4,43.5,0,-16.37,14.14,bench
    66,4.4,67,0,-33.10,13.39,bench
    68,3.9,67,0,-34.30,12.98,bench
    128,4.2,78.2,0,-41.95,12.72,bench
    130,4.2,89.5,0,-50.57,12.13,bench
    132,4.2,100.8,0,-59.53,11.45,bench
    134,4.2,112,0,-68.93,10.71,bench
    136,4.4,112,0,-67.93,10.78,bench
    194,4.4,112,0,-67.93,10.78,bench
    """)

  command = "report gain.csv --targets targets.csv --mast 6"
  expect_printed(command, [("gain.csv", log)], """
    == gain.csv ==
    Samples: 98 (75 in legs, 18 in turns, 5 rejected)
    Vane: not corrected. That takes 2:00 on each tack.
          1 close-hauled tack, with steady legs of 0:50 on port and 0:48 on starboard.

    Setup: bench
    Start     Time  Stretch                     Wind  Angle    Speed  Of target  Lost  Where
    00:00:00  0:10  rejected: settling
    00:00:10  0:48  starboard leg       10.0 kn 020°    47°  3.00 kn      74.7%  25 m  [##########] worst 74.5% at 00:00:10
    00:00:58  0:20  tack                                                         -6 m  3.0 kn down to 3.0, cost -3.2 s
    00:01:18  0:50  port leg            10.0 kn 020°    47°  3.90 kn      96.7%   3 m  [----------] worst 96.3% at 00:01:58
    00:02:08  0:16  course change
    00:02:24  0:50  port leg            10.0 kn 020°    92°  4.40 kn      96.1%   5 m  [----------] worst 96.1% at 00:02:24

    In [brackets], each mark is a tenth of a leg, from its start to its end:
      . 97% of target or more   - 90% or more   # less   ? no target

    == Setups, best first ==
    Setup  Of target   Port  Starboard  Scored  No target  Rejected  Tacks  Each cost
    bench      89.7%  96.4%      74.7%    2:28       0:00      0:10      1     -3.2 s

    Like for like                 bench
    upwind, 8 to 14 kn    85.9% in 1:38
    reaching, 8 to 14 kn  96.1% in 0:50

    Careful: these scores include logs whose vane wasn't corrected: gain.csv

    """)
}

test "the report ends by comparing the setups" with scenarios {
  var windy = Boat { setup: "bench", wind_speed: 12.5, speed: 4.5 }
  var light = Boat { setup: "bucket", wind_speed: 7.5, speed: 2.85 }
  windy.beat(legs: 3, seconds: 150)
  light.hold(71)

  with_tool(() => {
    write_file("mon", windy.log_text())
    write_file("tue", light.log_text())
    expect report_on("mon tue").ends_with("""
      == Setups, best first ==
      Setup   Of target   Port  Starboard  Scored  No target  Rejected  Tacks  Each cost
      bucket      95.0%      -      95.0%    1:00       0:00      0:10      0          -
      bench       90.0%  90.0%      90.0%    6:57       0:00      0:10      2      2.0 s

      Like for like              bucket          bench
      upwind, under 8 kn  95.0% in 1:00              -
      upwind, 8 to 14 kn              -  90.0% in 6:57

      Careful: these scores include logs whose vane wasn't corrected: tue

      """)
  })
}

test "a gale beyond the table isn't scored, and a log with no setup goes by its path"
    with scenarios {
  log = filled_in(2, """
    0,5,333,0,38.81,25.67
    58,5,333,0,38.81,25.67
    """)

  command = "report gale.csv --targets targets.csv --mast 6"
  expect_printed(command, [("gale.csv", log)], """
    == gale.csv ==
    Samples: 30 (25 in legs, 0 in turns, 5 rejected)
    Vane: not corrected. That takes 2:00 on each tack.
          0 close-hauled tacks, with steady legs of 0:00 on port and 0:00 on starboard.

    Setup: gale.csv
    Start     Time  Stretch                     Wind  Angle    Speed  Of target  Lost  Where
    00:00:00  0:10  rejected: settling
    00:00:10  0:48  starboard leg       22.0 kn 020°    47°  5.00 kn          -     -  [??????????] (0:48 had no target)

    In [brackets], each mark is a tenth of a leg, from its start to its end:
      . 97% of target or more   - 90% or more   # less   ? no target

    == Setups, best first ==
    Setup     Of target  Port  Starboard  Scored  No target  Rejected  Tacks  Each cost
    gale.csv          -     -          -    0:00       0:48      0:10      0          -

    There's nothing to compare: no steady sailing was in a wind that has a target.

    """)
}
