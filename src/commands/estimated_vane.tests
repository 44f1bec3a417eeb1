// The program's own estimate of the vane: its verdicts, and what must not move it.
import server/scenarios { run_command, write_file }
import /src/main { expect_printed, filled_in, report_on, with_tool }
import /src/simulator { Boat }

const light_wind_table = "angle/wind,4,16\n30,2.2,3.4\n45,3,4.2\n90,3.6,4.8\n180,2.5,4.4\n"

test "the scores and the printed wind are a straight vane's, however crooked it is" with scenarios {
  vane_offset = each(-12.0, 3.0, 9.0)
  var boat = Boat { vane_offset, wind_from: 90.0, speed: 3.6 }
  boat.beat(legs: 3, seconds: 150)
  with_tool(() => {
    write_file("log", boat.log_text())
    write_file("polar", "twa,5,15\n30,1.7,5.1\n60,2.3,6.9")  // Here the angle matters.
    report = report_on("log")
    expect report.contains("Vane: corrected")
    totals = report.lines().first_where(line => line.starts_with("seat ")) else panic("no totals")
    for cell in totals.words().list()[1..4] {
      expect cell.trim_suffix("%").to_float() is some(percent) and percent.is_near(90.0, 0.3)
    }

    for line in run_command("samples log --mast 6").stdout.lines()[1..] {
      expect line.split(',').get(3)?.to_float() is some(degrees) and degrees.is_near(90.0, 0.5)
    }
  })
}

test "samples prints the corrected wind" with scenarios {
  var boat = Boat { vane_offset: -5.0, wind_from: 90.0 }
  boat.beat(legs: 3, seconds: 150)
  with_tool(() => {
    write_file("log", boat.log_text())
    printed = run_command("samples log --mast 6").stdout
    direction = printed.lines()[60].split(',').get(3)?.to_float()
    expect direction is some(degrees) and degrees.is_near(90.0, 0.5)
  })
}

test "the report gives the correction that a steady wind showed, with its side" with scenarios {
  var boat = Boat { angle: 42.0, vane_offset: 5.0 }
  for angle in [42.0, -52.0, 42.0, -52.0, 42.0, -52.0, 42.0] {
    boat.turn_to(angle)
    boat.hold(100)
  }

  with_tool(() => {
    write_file("log", boat.log_text())
    expect report_on("log").lines()[2]
      == "Vane: corrected. It read 5.0° to starboard, by the steady wind, as the sailor pointed unevenly."
  })
}

test "rolling on port isn't taken for an uneven sailor" with scenarios {
  lap = """
    0,3.1,330,0,37.45,8.34,bench
    60,3.1,70,0,-29.45,8.34,bench
    64,3.1,70,0,-20.51,7.65,bench
    65,3.1,70,14,-28.66,8.26,bench
    ,3.1,70,0,-42.95,10.19,bench
    ,3.1,70,-14,-28.66,8.26,bench
    ,3.1,70,0,-10.09,7.17,bench
    116,3.1,70,0,-20.51,7.65,bench
    117,3.1,70,0,-29.45,8.34,bench
    119,3.1,70,0,-29.45,8.34,bench
    """

  log = filled_in(1, lap, laps: 4)
  command = "report roll.csv --targets targets.csv --mast 6"
  expect_printed(command, [("roll.csv", log), ("targets.csv", light_wind_table)], """
    == roll.csv ==
    Samples: 480 (330 in legs, 140 in turns, 10 rejected)
    Vane: corrected. It read 4.0° to starboard, if the sailor pointed alike on both tacks.
          7 close-hauled tacks, with steady legs of 2:44 on port and 2:45 on starboard.

    Setup: bench
    Start     Time  Stretch                    Wind  Angle    Speed  Of target  Lost  Where
    00:00:00  0:10  rejected: settling
    00:00:10  0:45  starboard leg       6.0 kn 020°    50°  3.10 kn      94.9%   4 m  [----------] worst 94.9% at 00:00:10
    00:00:55  0:20  tack                                                         0 m  3.1 kn down to 3.1, cost 0.0 s
    00:01:15  0:40  port leg            6.0 kn 020°    50°  3.10 kn      94.9%   3 m  [----------] worst 94.9% at 00:01:15
    00:01:55  0:20  tack                                                         0 m  3.1 kn down to 3.1, cost 0.0 s
    00:02:15  0:40  starboard leg       6.0 kn 020°    50°  3.10 kn      94.9%   3 m  [----------] worst 94.9% at 00:02:15
    00:02:55  0:20  tack                                                         0 m  3.1 kn down to 3.1, cost 0.0 s
    00:03:15  0:40  port leg            6.0 kn 020°    50°  3.10 kn      94.9%   3 m  [----------] worst 94.9% at 00:03:15
    00:03:55  0:20  tack                                                         0 m  3.1 kn down to 3.1, cost 0.0 s
    00:04:15  0:40  starboard leg       6.0 kn 020°    50°  3.10 kn      94.9%   3 m  [----------] worst 94.9% at 00:04:15
    00:04:55  0:20  tack                                                         0 m  3.1 kn down to 3.1, cost 0.0 s
    00:05:15  0:40  port leg            6.0 kn 020°    50°  3.10 kn      94.9%   3 m  [----------] worst 94.9% at 00:05:15
    00:05:55  0:20  tack                                                         0 m  3.1 kn down to 3.1, cost 0.0 s
    00:06:15  0:40  starboard leg       6.0 kn 020°    50°  3.10 kn      94.9%   3 m  [----------] worst 94.9% at 00:06:15
    00:06:55  0:20  tack                                                         0 m  3.1 kn down to 3.1, cost 0.0 s
    00:07:15  0:44  port leg            6.0 kn 020°    50°  3.10 kn      94.9%   4 m  [----------] worst 94.9% at 00:07:15

    In [brackets], each mark is a tenth of a leg, from its start to its end:
      . 97% of target or more   - 90% or more   # less   ? no target

    == Setups, best first ==
    Setup  Of target   Port  Starboard  Scored  No target  Rejected  Tacks  Each cost
    bench      94.9%  94.9%      94.9%    5:29       0:00      0:10      7      0.0 s

    Like for like               bench
    upwind, under 8 kn  94.9% in 5:29

    """)
}

test "rolling on port doesn't move the estimate from three tacks" with scenarios {
  lap = """
    0,3.11,330,0,30.41,8.35,bench
    92,3.11,70,0,-36.41,8.35,bench
    96,3.11,70,0,-27.48,7.65,bench
    97,3.11,70,14,-35.63,8.27,bench
    ,3.11,70,0,-49.90,10.20,bench
    ,3.11,70,-14,-35.63,8.27,bench
    ,3.11,70,0,-17.07,7.18,bench
    180,3.11,70,0,-27.48,7.65,bench
    181,3.11,70,0,-36.41,8.35,bench
    183,3.11,70,0,-36.41,8.35,bench
    """

  log = filled_in(1, lap, laps: 2)
  command = "report roll.csv --targets targets.csv --mast 6"
  expect_printed(command, [("roll.csv", log), ("targets.csv", light_wind_table)], """
    == roll.csv ==
    Samples: 368 (298 in legs, 60 in turns, 10 rejected)
    Vane: corrected. It read 3.0° to port, if the sailor pointed alike on both tacks.
          3 close-hauled tacks, with steady legs of 2:28 on port and 2:29 on starboard.

    Setup: bench
    Start     Time  Stretch                    Wind  Angle    Speed  Of target  Lost  Where
    00:00:00  0:10  rejected: settling
    00:00:10  1:17  starboard leg       6.0 kn 020°    50°  3.11 kn      95.2%   6 m  [----------] worst 95.2% at 00:00:10
    00:01:27  0:20  tack                                                         0 m  3.1 kn down to 3.1, cost 0.0 s
    00:01:47  1:12  port leg            6.0 kn 020°    50°  3.11 kn      95.2%   6 m  [----------] worst 95.2% at 00:01:47
    00:02:59  0:20  tack                                                         0 m  3.1 kn down to 3.1, cost 0.0 s
    00:03:19  1:12  starboard leg       6.0 kn 020°    50°  3.11 kn      95.2%   6 m  [----------] worst 95.2% at 00:03:19
    00:04:31  0:20  tack                                                         0 m  3.1 kn down to 3.1, cost 0.0 s
    00:04:51  1:16  port leg            6.0 kn 020°    50°  3.11 kn      95.2%   6 m  [----------] worst 95.2% at 00:04:51

    In [brackets], each mark is a tenth of a leg, from its start to its end:
      . 97% of target or more   - 90% or more   # less   ? no target

    == Setups, best first ==
    Setup  Of target   Port  Starboard  Scored  No target  Rejected  Tacks  Each cost
    bench      95.2%  95.2%      95.2%    4:57       0:00      0:10      3      0.0 s

    Like for like               bench
    upwind, under 8 kn  95.2% in 4:57

    """)
}
