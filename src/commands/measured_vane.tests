// `--vane`: which figures are taken, which logs get one, and what it does to their wind.
import random
import server/scenarios { CommandResult, run_command, write_file }
import /src/main {
  dinghy_table, expect_printed, filled_in, header, report_on, stretch_lines, with_tool,
}
import /src/simulator { Boat }

test "--vane takes a number from -20 to 20, and nothing else" with scenarios {
  command = each("report log --targets polar --mast 6", "samples log --mast 6")
  with_tool(() => {
    write_file("log", header)
    for figure in ["20", "-20", "+6.5", "-.5", "0"] {
      expect run_command("{command} --vane {figure}").exit_code == 0
    }

    for figure in ["", "20.1", "20.0000001", "-20.0000001", "port", "6,5", "nan", "inf", "-inf"] {
      refused = run_command("{command} --vane {figure}")
      expect refused.exit_code == 2 and refused.stdout == "" and refused.stderr.contains("--vane")
    }
  })
}

fn one_tack_log() -> Text {
  filled_in(2, """
    0,3.71,336,0,26.00,12.93,bench
    160,2.5,354.4,0,14.06,12.30,bench
    162,2.5,12.8,0,-0.74,12.48,bench
    164,2.5,31.2,0,-15.47,12.46,bench
    166,2.5,49.6,0,-30.31,12.24,bench
    168,2.5,68,0,-45.46,11.82,bench
    170,3.67,68,0,-42.15,12.75,bench
    328,3.67,68,0,-42.15,12.75,bench
    """)
}

test "a wrong --vane stops a log that could be used" with scenarios {
  command = each(
    "report one-tack.csv --targets polar --mast 6 --vane 20.1",
    "samples one-tack.csv --mast 6 --vane port",
  )
  with_tool(() => {
    write_file("polar", dinghy_table)
    write_file("one-tack.csv", one_tack_log())
    refused = run_command(command)
    expect refused.exit_code == 2 and refused.stdout == "" and refused.stderr.contains("--vane")
  })
}

test "the verdict rounds a measured figure as it was typed, and only zero is straight"
    with scenarios {
  var boat = Boat {}
  boat.beat(legs: 2, seconds: 150)
  with_tool(() => {
    write_file("log", boat.log_text())
    for (figure, verdict) in [
      ("0.35", "corrected. It read 0.4° to starboard"),
      ("-6.25", "corrected. It read 6.3° to port"),
      ("-0.04", "corrected. It read 0.0° to port"),
      ("-0.0", "straight"),
    ] {
      expect report_on("log --vane {figure}").lines()[2] == "Vane: {verdict}, as you measured it."
    }
  })
}

test "a measured error corrects a log with a single tack" with scenarios {
  command = "report one-tack.csv --targets targets.csv --mast 6 --vane -6.5"
  expect_printed(command, [("one-tack.csv", one_tack_log())], """
    == one-tack.csv ==
    Samples: 165 (149 in legs, 11 in turns, 5 rejected)
    Vane: corrected. It read 6.5° to port, as you measured it.
          Steady legs of 2:28 on port and 2:28 on starboard.

    Setup: bench
    Start     Time  Stretch                     Wind  Angle    Speed  Of target  Lost  Where
    00:00:00  0:10  rejected: settling
    00:00:10  2:28  starboard leg       10.0 kn 020°    44°  3.71 kn      94.4%  17 m  [----------] worst 94.3% at 00:00:10
    00:02:38  0:22  tack                                                          6 m  3.7 kn down to 2.5, cost 3.3 s
    00:03:00  2:28  port leg            10.0 kn 020°    48°  3.67 kn      90.8%  28 m  [----------] worst 90.8% at 00:03:00

    In [brackets], each mark is a tenth of a leg, from its start to its end:
      . 97% of target or more   - 90% or more   # less   ? no target

    == Setups, best first ==
    Setup  Of target   Port  Starboard  Scored  No target  Rejected  Tacks  Each cost
    bench      92.6%  90.8%      94.4%    4:56       0:00      0:10      1      3.3 s

    Like for like               bench
    upwind, 8 to 14 kn  92.6% in 4:56

    """)
}

test "a measured error corrects a log whose tacks disagree" with scenarios {
  log = filled_in(2, """
    0,3.51,340,0,32.92,12.89,sling
    90,2.5,359.2,0,19.68,12.37,sling
    92,2.5,18.4,0,4.28,12.50,sling
    94,2.5,37.6,0,-11.11,12.41,sling
    96,2.5,56.8,0,-26.69,12.09,sling
    98,2.5,76,0,-42.69,11.58,sling
    100,3.91,76,0,-38.10,12.61,sling
    190,2.5,53.8,0,-24.23,12.16,sling
    192,2.5,31.6,0,-6.29,12.46,sling
    194,2.5,9.4,0,11.49,12.47,sling
    196,2.5,347.2,0,29.41,12.18,sling
    198,2.5,325,0,47.85,11.62,sling
    200,3.91,325,0,43.34,12.65,sling
    290,2.5,344,0,32.03,12.11,sling
    292,2.5,3,0,16.62,12.41,sling
    294,2.5,22,0,1.40,12.50,sling
    296,2.5,41,0,-13.85,12.37,sling
    298,2.5,60,0,-29.32,12.02,sling
    300,3.51,60,0,-26.92,12.89,sling
    388,3.51,60,0,-26.92,12.89,sling
    """)

  command = "report wandering.csv --targets targets.csv --mast 6 --vane 3"
  expect_printed(command, [("wandering.csv", log)], """
    == wandering.csv ==
    Samples: 195 (157 in legs, 33 in turns, 5 rejected)
    Vane: corrected. It read 3.0° to starboard, as you measured it.
          Steady legs of 2:36 on port and 2:36 on starboard.

    Setup: sling
    Start     Time  Stretch                     Wind  Angle    Speed  Of target  Lost  Where
    00:00:00  0:10  rejected: settling
    00:00:10  1:18  starboard leg       10.0 kn 020°    40°  3.51 kn      95.9%   6 m  [---------.] worst 95.7% at 00:00:10
    00:01:28  0:22  tack                                                          5 m  3.5 kn down to 2.5, cost 2.8 s
    00:01:50  1:18  port leg            10.0 kn 020°    56°  3.91 kn      94.3%   9 m  [----------] worst 94.3% at 00:01:50
    00:03:08  0:22  tack                                                          7 m  3.9 kn down to 2.5, cost 3.6 s
    00:03:30  1:18  starboard leg       10.0 kn 020°    55°  3.91 kn      94.6%   9 m  [----------] worst 94.6% at 00:03:30
    00:04:48  0:22  tack                                                          7 m  3.9 kn down to 2.5, cost 3.7 s
    00:05:10  1:18  port leg            10.0 kn 020°    40°  3.51 kn      95.7%   6 m  [----------] worst 95.7% at 00:05:10

    In [brackets], each mark is a tenth of a leg, from its start to its end:
      . 97% of target or more   - 90% or more   # less   ? no target

    == Setups, best first ==
    Setup  Of target   Port  Starboard  Scored  No target  Rejected  Tacks  Each cost
    sling      95.1%  95.0%      95.2%    5:12       0:00      0:10      3      3.4 s

    Like for like               sling
    upwind, 8 to 14 kn  95.1% in 5:12

    """)
}

test "a measured error corrects a log with a long stall between its tacks" with scenarios {
  log = filled_in(2, """
    0,3.9,332,0,43.06,12.94,bench
    140,0,20,0,8.00,10.00,bench
    240,3.9,68,0,-27.06,12.94,bench
    378,3.9,68,0,-27.06,12.94,bench
    """)

  command = "report irons.csv --targets targets.csv --mast 6 --vane 8"
  expect_printed(command, [("irons.csv", log)], """
    == irons.csv ==
    Samples: 190 (126 in legs, 0 in turns, 64 rejected)
    Vane: corrected. It read 8.0° to starboard, as you measured it.
          Steady legs of 2:04 on port and 2:06 on starboard.

    Setup: bench
    Start     Time  Stretch                     Wind  Angle    Speed  Of target  Lost  Where
    00:00:00  0:10  rejected: settling
    00:00:10  2:06  starboard leg       10.0 kn 020°    48°  3.90 kn      96.5%   9 m  [----------] worst 96.5% at 00:00:10
    00:02:16  0:04  rejected: unsteady
    00:02:20  1:40  rejected: stopped
    00:04:00  0:04  rejected: unsteady
    00:04:04  0:10  rejected: settling
    00:04:14  2:04  port leg            10.0 kn 020°    48°  3.90 kn      96.5%   9 m  [----------] worst 96.5% at 00:04:14

    In [brackets], each mark is a tenth of a leg, from its start to its end:
      . 97% of target or more   - 90% or more   # less   ? no target

    == Setups, best first ==
    Setup  Of target   Port  Starboard  Scored  No target  Rejected  Tacks  Each cost
    bench      96.5%  96.5%      96.5%    4:10       0:00      2:08      0          -

    Like for like               bench
    upwind, 8 to 14 kn  96.5% in 4:10

    """)
}

test "reaches and runs count toward a measured error, and a short beat isn't enough"
    with scenarios {
  round = filled_in(1, """
    0,4.21,280,0,69.90,10.15,sling
    70,3.81,230,0,128.13,6.97,sling
    160,3.71,170,0,-140.71,7.04,sling
    295,3.71,170,0,-140.71,7.04,sling
    """)

  short = filled_in(1, """
    0,3.91,332,0,29.03,12.95,bench
    134,3.91,68,0,-41.03,12.95,bench
    266,3.91,68,0,-41.03,12.95,bench
    """)

  command = "report round.csv short.csv --targets targets.csv --mast 6 --vane -6"
  expect_printed(command, [("round.csv", round), ("short.csv", short)], """
    == round.csv ==
    Samples: 296 (250 in legs, 36 in turns, 10 rejected)
    Vane: corrected. It read 6.0° to port, as you measured it.
          Steady legs of 2:01 on port and 2:08 on starboard.

    Setup: sling
    Start     Time  Stretch                     Wind  Angle    Speed  Of target  Lost  Where
    00:00:00  0:10  rejected: settling
    00:00:10  0:56  starboard leg       10.0 kn 020°   100°  4.21 kn      93.6%   8 m  [----------] worst 93.6% at 00:00:10
    00:01:06  0:18  course change
    00:01:24  1:12  starboard leg       10.0 kn 020°   150°  3.81 kn      95.3%   7 m  [----------] worst 95.2% at 00:01:24
    00:02:36  0:18  gybe                                                          0 m  3.8 kn down to 3.7, cost 0.1 s
    00:02:54  2:01  port leg            10.0 kn 020°   150°  3.71 kn      92.7%  18 m  [----------] worst 92.7% at 00:02:54

    == short.csv ==
    Samples: 267 (237 in legs, 20 in turns, 10 rejected)
    Vane: not corrected. That takes 2:00 on each tack.
          Steady legs of 1:57 on port and 1:59 on starboard.

    Setup: bench
    Start     Time  Stretch                     Wind  Angle    Speed  Of target   Lost  Where
    00:00:00  0:10  rejected: settling
    00:00:10  1:59  starboard leg        9.7 kn 012°    40°  3.91 kn     106.9%  -15 m  [..........]
    00:02:09  0:20  tack                                                           0 m  3.9 kn down to 3.9, cost 0.0 s
    00:02:29  1:57  port leg            10.3 kn 013°    55°  3.91 kn      93.7%   16 m  [----------] worst 93.7% at 00:02:29

    In [brackets], each mark is a tenth of a leg, from its start to its end:
      . 97% of target or more   - 90% or more   # less   ? no target

    == Setups, best first ==
    Setup  Of target   Port  Starboard  Scored  No target  Rejected  Tacks  Each cost
    bench      99.9%  93.7%     106.9%    3:56       0:00      0:10      1      0.0 s
    sling      93.7%  92.7%      94.5%    4:09       0:00      0:10      0          -

    Like for like                 bench          sling
    upwind, 8 to 14 kn    99.9% in 3:56              -
    reaching, 8 to 14 kn              -  93.6% in 0:56
    downwind, 8 to 14 kn              -  93.7% in 3:13

    Careful: these scores include logs whose vane wasn't corrected: short.csv

    """)
}

test "a log with too little sailing for a measured figure is left as it was, and says so"
    with scenarios {
  flag = each("", "--made-good")
  var long = Boat { vane_offset: 5.0 }, short = Boat { vane_offset: 5.0 }
  long.beat(legs: 2, seconds: 150)
  short.beat(legs: 2, seconds: 100)
  with_tool(() => {
    write_file("long", long.log_text())
    write_file("short", short.log_text())
    expect report_on("short {flag} --vane 5")
      == report_on("short {flag}").replace("1 close-hauled tack, with steady legs", "Steady legs")
    expect report_on("long short {flag} --vane 5").ends_with("vane wasn't corrected: short\n")
    expect not report_on("long short {flag} --vane 0").contains("Careful:")
    expect run_command("samples short --mast 6 --vane 5") == CommandResult {
      stdout: run_command("samples short --mast 6").stdout,
      stderr: "truewind: --vane wasn't used, since a tack has too little steady sailing.\n",
    }
  })
}

test "samples warns that a short log didn't get the measured figure" with scenarios {
  log = filled_in(4, """
    0,3.8,333,0,39.55,12.89,bench
    36,3.8,333,0,39.55,12.89,bench
    """)

  with_tool(() => {
    write_file("short.csv", log)
    expect run_command("samples short.csv --mast 6 --vane 5") == CommandResult {
      stdout: """
        time,true_speed,true_angle,true_direction,stretch,kind
        0.000,10.25,53.20,26.20,1,rejected: settling
        4.000,10.25,53.20,26.20,1,rejected: settling
        8.000,10.25,53.20,26.20,1,rejected: settling
        12.000,10.25,53.20,26.20,2,starboard leg
        16.000,10.25,53.20,26.20,2,starboard leg
        20.000,10.25,53.20,26.20,2,starboard leg
        24.000,10.25,53.20,26.20,2,starboard leg
        28.000,10.25,53.20,26.20,2,starboard leg
        32.000,10.25,53.20,26.20,2,starboard leg
        36.000,10.25,53.20,26.20,2,starboard leg

        """,
      stderr: "truewind: --vane wasn't used, since a tack has too little steady sailing.\n",
    }
  })
}

test "report and samples both give a log the measured figure, or both leave it alone" (seed: u32)
    with scenarios {
  var rng = random.new(seed)
  figure = F64(simulator.any_between(edit rng, -20.0, 20.0))

  // It's upright, since samples this far apart can't follow a leaning masthead through a tack.
  var boat = Boat { wind_from: 90.0, vane_offset: figure, lean: 0.0, step_ms: 2000 }
  for leg in 0..1 + rng.below(4) {
    boat.turn_to((35.0 + 25.0 * rng.float()) * if leg % 2 == 0 { 1.0 } else { -1.0 })
    boat.hold(100 + rng.below(100))
  }

  with_tool(() => {
    write_file("log", boat.log_text())
    (report, sheet) =
      (report_on("log --vane {figure}"), run_command("samples log --mast 6 --vane {figure}"))
    is_used = report.lines()[2].ends_with("as you measured it.")
    has_scores = report.contains("Like for like")
    expect is_used == (sheet.stderr == "")
    expect report.contains("Careful:") == (has_scores and not is_used)
    if is_used {
      legs = report.lines().filter(line => line.contains(" leg "))
      expect not legs.is_empty() and legs.all(line => line.contains("10.0 kn 090°"))
      for line in sheet.stdout.lines()[1..] {
        expect line.split(',').get(3)?.to_float() is some(degrees) and degrees.is_near(90.0, 0.15)
      }
    } else {
      expect report.lines()[2] == "Vane: not corrected. That takes 2:00 on each tack."
      expect stretch_lines(report)[4..] == stretch_lines(report_on("log --vane 0"))[4..]
      expect sheet.stdout == run_command("samples log --mast 6 --vane 0").stdout
    }
  })
}

test "the largest measured error corrects every log of a report" with scenarios {
  monday = filled_in(2, """
    0,3.71,313,0,12.45,14.96,bucket
    90,2.5,331.8,0,-0.74,14.33,bucket
    92,2.5,350.6,0,-16.36,14.49,bucket
    94,2.5,9.4,0,-31.93,14.43,bucket
    96,2.5,28.2,0,-47.65,14.16,bucket
    98,2.5,47,0,-63.72,13.68,bucket
    100,3.91,47,0,-59.93,14.73,bucket
    190,2.5,28.2,0,-47.65,14.16,bucket
    192,2.5,9.4,0,-31.93,14.43,bucket
    194,2.5,350.6,0,-16.36,14.49,bucket
    196,2.5,331.8,0,-0.74,14.33,bucket
    198,2.5,313,0,15.12,13.96,bucket
    200,3.71,313,0,12.45,14.96,bucket
    290,2.5,331.8,0,-0.74,14.33,bucket
    292,2.5,350.6,0,-16.36,14.49,bucket
    294,2.5,9.4,0,-31.93,14.43,bucket
    296,2.5,28.2,0,-47.65,14.16,bucket
    298,2.5,47,0,-63.72,13.68,bucket
    300,3.91,47,0,-59.93,14.73,bucket
    388,3.91,47,0,-59.93,14.73,bucket
    """)

  tuesday = filled_in(2, """
    0,3.71,156,0,9.78,10.49,bench
    160,2.5,174.4,0,-0.72,9.81,bench
    162,2.5,192.8,0,-14.60,9.99,bench
    164,2.5,211.2,0,-28.41,9.96,bench
    166,2.5,229.6,0,-42.33,9.75,bench
    168,2.5,248,0,-56.55,9.36,bench
    170,3.67,248,0,-52.68,10.32,bench
    328,3.67,248,0,-52.68,10.32,bench
    """)

  command = "report monday.csv tuesday.csv --targets targets.csv --mast 6 --made-good --vane -20"
  expect_printed(command, [("monday.csv", monday), ("tuesday.csv", tuesday)], """
    == monday.csv ==
    Samples: 195 (157 in legs, 33 in turns, 5 rejected)
    Vane: corrected. It read 20.0° to port, as you measured it.
          Steady legs of 2:36 on port and 2:36 on starboard.

    Setup: bucket
    Start     Time  Stretch                     Wind  Angle  Best  Made good  Of best  By speed  By angle  Where
    00:00:00  0:10  rejected: settling
    00:00:10  1:18  starboard leg       12.0 kn 355°    42°   43°    2.76 kn    92.7%       8 m       0 m  [----------] worst 92.7% at 00:00:10
    00:01:28  0:22  tack                                                                                   lost 3 m, cost 2.1 s
    00:01:50  1:18  port leg            12.0 kn 355°    52°   43°    2.41 kn    80.9%       9 m      13 m  [##########] worst 80.9% at 00:01:50
    00:03:08  0:22  tack                                                                                   lost 1 m, cost 0.8 s
    00:03:30  1:18  starboard leg       12.0 kn 355°    42°   43°    2.76 kn    92.7%       8 m       0 m  [----------] worst 92.7% at 00:03:30
    00:04:48  0:22  tack                                                                                   lost 3 m, cost 2.1 s
    00:05:10  1:18  port leg            12.0 kn 355°    52°   43°    2.41 kn    80.9%       9 m      13 m  [##########] worst 80.9% at 00:05:10

    == tuesday.csv ==
    Samples: 165 (149 in legs, 11 in turns, 5 rejected)
    Vane: corrected. It read 20.0° to port, as you measured it.
          Steady legs of 2:28 on port and 2:28 on starboard.

    Setup: bench
    Start     Time  Stretch                    Wind  Angle  Best  Made good  Of best  By speed  By angle  Where
    00:00:00  0:10  rejected: settling
    00:00:10  2:28  starboard leg       7.5 kn 200°    44°   45°    2.67 kn   100.6%      -2 m       0 m  [..........]
    00:02:38  0:22  tack                                                                                  lost 2 m, cost 1.7 s
    00:03:00  2:28  port leg            7.5 kn 200°    48°   45°    2.46 kn    92.6%       6 m       9 m  [----------] worst 92.6% at 00:03:00

    In [brackets], each mark is a tenth of a leg, from its start to its end:
      . 97% of best or more   - 90% or more   # less   ? no target

    == Upwind made good, best first ==
    Setup   Of best   Port  Starboard  By speed  By angle  Scored  No target  Tacks  Each cost
    bench     96.6%  92.6%     100.6%      1.1%      2.3%    4:56       0:00      1      1.7 s
    bucket    86.8%  80.9%      92.7%      7.5%      5.7%    5:12       0:00      3      1.7 s

    Like for like               bench         bucket
    upwind, under 8 kn  96.6% in 4:56              -
    upwind, 8 to 14 kn              -  86.8% in 5:12

    """)
}

test "a vane that's measured straight shows an uneven sailor's weak side" with scenarios {
  log = filled_in(2, """
    0,3.7,338,0,31.01,12.99,bucket
    90,2.5,356.8,0,18.62,12.34,bucket
    92,2.5,15.6,0,3.52,12.49,bucket
    94,2.5,34.4,0,-11.53,12.44,bucket
    96,2.5,53.2,0,-26.74,12.17,bucket
    98,2.5,72,0,-42.31,11.71,bucket
    100,3.9,72,0,-38.08,12.78,bucket
    190,2.5,53.2,0,-26.74,12.17,bucket
    192,2.5,34.4,0,-11.53,12.44,bucket
    194,2.5,15.6,0,3.52,12.49,bucket
    196,2.5,356.8,0,18.62,12.34,bucket
    198,2.5,338,0,33.97,11.98,bucket
    200,3.7,338,0,31.01,12.99,bucket
    290,2.5,356.8,0,18.62,12.34,bucket
    292,2.5,15.6,0,3.52,12.49,bucket
    294,2.5,34.4,0,-11.53,12.44,bucket
    296,2.5,53.2,0,-26.74,12.17,bucket
    298,2.5,72,0,-42.31,11.71,bucket
    300,3.9,72,0,-38.08,12.78,bucket
    386,3.9,72,0,-38.08,12.78,bucket
    """)

  command = "report uneven.csv --targets targets.csv --mast 6 --made-good --vane 0"
  expect_printed(command, [("uneven.csv", log)], """
    == uneven.csv ==
    Samples: 194 (156 in legs, 33 in turns, 5 rejected)
    Vane: straight, as you measured it.
          Steady legs of 2:34 on port and 2:36 on starboard.

    Setup: bucket
    Start     Time  Stretch                     Wind  Angle  Best  Made good  Of best  By speed  By angle  Where
    00:00:00  0:10  rejected: settling
    00:00:10  1:18  starboard leg       10.0 kn 020°    42°   44°    2.75 kn    97.2%       3 m       0 m  [..........]
    00:01:28  0:22  tack                                                                                   lost 3 m, cost 2.1 s
    00:01:50  1:18  port leg            10.0 kn 020°    52°   44°    2.40 kn    84.9%       5 m      12 m  [##########] worst 84.9% at 00:01:50
    00:03:08  0:22  tack                                                                                   lost 1 m, cost 0.8 s
    00:03:30  1:18  starboard leg       10.0 kn 020°    42°   44°    2.75 kn    97.2%       3 m       0 m  [..........]
    00:04:48  0:22  tack                                                                                   lost 3 m, cost 2.1 s
    00:05:10  1:16  port leg            10.0 kn 020°    52°   44°    2.40 kn    84.9%       5 m      12 m  [##########] worst 84.9% at 00:05:10

    In [brackets], each mark is a tenth of a leg, from its start to its end:
      . 97% of best or more   - 90% or more   # less   ? no target

    == Upwind made good, best first ==
    Setup   Of best   Port  Starboard  By speed  By angle  Scored  No target  Tacks  Each cost
    bucket    91.1%  84.9%      97.2%      3.3%      5.6%    5:10       0:00      3      1.7 s

    Like for like              bucket
    upwind, 8 to 14 kn  91.1% in 5:10

    """)
}

test "a measured error isn't mixed up with a sailor's unevenness" with scenarios {
  log = filled_in(2, """
    0,3.72,338,0,35.97,13.00,bucket
    90,2.5,356.8,0,23.62,12.34,bucket
    92,2.5,15.6,0,8.52,12.49,bucket
    94,2.5,34.4,0,-6.53,12.44,bucket
    96,2.5,53.2,0,-21.74,12.17,bucket
    98,2.5,72,0,-37.31,11.71,bucket
    100,3.92,72,0,-33.03,12.79,bucket
    190,2.5,53.2,0,-21.74,12.17,bucket
    192,2.5,34.4,0,-6.53,12.44,bucket
    194,2.5,15.6,0,8.52,12.49,bucket
    196,2.5,356.8,0,23.62,12.34,bucket
    198,2.5,338,0,38.97,11.98,bucket
    200,3.72,338,0,35.97,13.00,bucket
    290,2.5,356.8,0,23.62,12.34,bucket
    292,2.5,15.6,0,8.52,12.49,bucket
    294,2.5,34.4,0,-6.53,12.44,bucket
    296,2.5,53.2,0,-21.74,12.17,bucket
    298,2.5,72,0,-37.31,11.71,bucket
    300,3.92,72,0,-33.03,12.79,bucket
    388,3.92,72,0,-33.03,12.79,bucket
    """)

  command = "report uneven.csv --targets targets.csv --mast 6 --vane 5"
  expect_printed(command, [("uneven.csv", log)], """
    == uneven.csv ==
    Samples: 195 (157 in legs, 33 in turns, 5 rejected)
    Vane: corrected. It read 5.0° to starboard, as you measured it.
          Steady legs of 2:36 on port and 2:36 on starboard.

    Setup: bucket
    Start     Time  Stretch                     Wind  Angle    Speed  Of target  Lost  Where
    00:00:00  0:10  rejected: settling
    00:00:10  1:18  starboard leg       10.0 kn 020°    42°  3.72 kn      98.1%   3 m  [..........]
    00:01:28  0:22  tack                                                          6 m  3.7 kn down to 2.5, cost 3.2 s
    00:01:50  1:18  port leg            10.0 kn 020°    52°  3.92 kn      95.8%   7 m  [----------] worst 95.8% at 00:01:50
    00:03:08  0:22  tack                                                          7 m  3.9 kn down to 2.5, cost 3.7 s
    00:03:30  1:18  starboard leg       10.0 kn 020°    42°  3.72 kn      98.1%   3 m  [..........]
    00:04:48  0:22  tack                                                          6 m  3.7 kn down to 2.5, cost 3.2 s
    00:05:10  1:18  port leg            10.0 kn 020°    52°  3.92 kn      95.8%   7 m  [----------] worst 95.8% at 00:05:10

    In [brackets], each mark is a tenth of a leg, from its start to its end:
      . 97% of target or more   - 90% or more   # less   ? no target

    == Setups, best first ==
    Setup   Of target   Port  Starboard  Scored  No target  Rejected  Tacks  Each cost
    bucket      96.9%  95.8%      98.1%    5:12       0:00      0:10      3      3.4 s

    Like for like              bucket
    upwind, 8 to 14 kn  96.9% in 5:12

    """)
}

test "samples prints the wind that a measured error gives" with scenarios {
  log = filled_in(5, """
    0,3.7,316.5,0,36.53,12.92,bench
    160,2.5,2.5,0,2.40,12.50,bench
    165,2.5,48.5,0,-34.96,11.82,bench
    170,3.66,48.5,0,-31.68,12.74,bench
    325,3.66,48.5,0,-31.68,12.74,bench
    """)

  command = "samples one-tack.csv --mast 6 --vane 4"
  expect_printed(command, [("one-tack.csv", log)], """
    time,true_speed,true_angle,true_direction,stretch,kind
    0.000,10.00,44.01,0.51,1,rejected: settling
    5.000,10.00,44.01,0.51,1,rejected: settling
    10.000,10.00,44.01,0.51,2,starboard leg
    15.000,10.00,44.01,0.51,2,starboard leg
    20.000,10.00,44.01,0.51,2,starboard leg
    25.000,10.00,44.01,0.51,2,starboard leg
    30.000,10.00,44.01,0.51,2,starboard leg
    35.000,10.00,44.01,0.51,2,starboard leg
    40.000,10.00,44.01,0.51,2,starboard leg
    45.000,10.00,44.01,0.51,2,starboard leg
    50.000,10.00,44.01,0.51,2,starboard leg
    55.000,10.00,44.01,0.51,2,starboard leg
    60.000,10.00,44.01,0.51,2,starboard leg
    65.000,10.00,44.01,0.51,2,starboard leg
    70.000,10.00,44.01,0.51,2,starboard leg
    75.000,10.00,44.01,0.51,2,starboard leg
    80.000,10.00,44.01,0.51,2,starboard leg
    85.000,10.00,44.01,0.51,2,starboard leg
    90.000,10.00,44.01,0.51,2,starboard leg
    95.000,10.00,44.01,0.51,2,starboard leg
    100.000,10.00,44.01,0.51,2,starboard leg
    105.000,10.00,44.01,0.51,2,starboard leg
    110.000,10.00,44.01,0.51,2,starboard leg
    115.000,10.00,44.01,0.51,2,starboard leg
    120.000,10.00,44.01,0.51,2,starboard leg
    125.000,10.00,44.01,0.51,2,starboard leg
    130.000,10.00,44.01,0.51,2,starboard leg
    135.000,10.00,44.01,0.51,2,starboard leg
    140.000,10.00,44.01,0.51,2,starboard leg
    145.000,10.00,44.01,0.51,2,starboard leg
    150.000,10.00,44.01,0.51,2,starboard leg
    155.000,10.00,44.01,0.51,3,tack
    160.000,10.00,-2.00,0.50,3,tack
    165.000,10.00,-48.00,0.50,3,tack
    170.000,10.00,-48.01,0.49,3,tack
    175.000,10.00,-48.01,0.49,3,tack
    180.000,10.00,-48.01,0.49,4,port leg
    185.000,10.00,-48.01,0.49,4,port leg
    190.000,10.00,-48.01,0.49,4,port leg
    195.000,10.00,-48.01,0.49,4,port leg
    200.000,10.00,-48.01,0.49,4,port leg
    205.000,10.00,-48.01,0.49,4,port leg
    210.000,10.00,-48.01,0.49,4,port leg
    215.000,10.00,-48.01,0.49,4,port leg
    220.000,10.00,-48.01,0.49,4,port leg
    225.000,10.00,-48.01,0.49,4,port leg
    230.000,10.00,-48.01,0.49,4,port leg
    235.000,10.00,-48.01,0.49,4,port leg
    240.000,10.00,-48.01,0.49,4,port leg
    245.000,10.00,-48.01,0.49,4,port leg
    250.000,10.00,-48.01,0.49,4,port leg
    255.000,10.00,-48.01,0.49,4,port leg
    260.000,10.00,-48.01,0.49,4,port leg
    265.000,10.00,-48.01,0.49,4,port leg
    270.000,10.00,-48.01,0.49,4,port leg
    275.000,10.00,-48.01,0.49,4,port leg
    280.000,10.00,-48.01,0.49,4,port leg
    285.000,10.00,-48.01,0.49,4,port leg
    290.000,10.00,-48.01,0.49,4,port leg
    295.000,10.00,-48.01,0.49,4,port leg
    300.000,10.00,-48.01,0.49,4,port leg
    305.000,10.00,-48.01,0.49,4,port leg
    310.000,10.00,-48.01,0.49,4,port leg
    315.000,10.00,-48.01,0.49,4,port leg
    320.000,10.00,-48.01,0.49,4,port leg
    325.000,10.00,-48.01,0.49,4,port leg

    """)
}
