// These tests run the real main on a simulated machine.
import server/scenarios { CommandResult, run_command, write_file }
import ./simulator { Boat, any_outing }

const header = "time,speed,heading,lean,wind_angle,wind_speed"

// The target is 0.4 times the wind's speed, at any angle.
const polar_table = "twa,5,15\n30,2,6\n180,2,6\n"

fn with_tool(scene: fn()) {
  scenarios.run(main, autostart: false, files: [("polar", polar_table)], scene)
}

fn report_on(logs: Str) -> Text {
  ran = run_command("report {logs} --targets polar --mast 6")
  expect ran.exit_code == 0 and ran.stderr == ""
  ran.stdout
}

test "samples prints the wind, and warns of skipped lines" with scenarios {
  with_tool(() => {
    write_file("log", "\u{feff}{header}\r\n0.5,3,270,0,53.13,5\r\n1,3\r\n2,3")
    expect run_command("samples log --mast 6") == CommandResult {
      stdout: "time,true_speed,true_angle,true_direction,stretch,kind\n"
        + "0.500,4.00,90.00,0.00,1,rejected: too short\n",
      stderr: "truewind: Skipped line 3 and 1 more like it: its cells don't match the header's.\n",
    }
  })
}

test "a log that can't be used is named" with scenarios {
  with_tool(() => {
    write_file("log", "time,speed\n")
    expect run_command("samples log --mast 6") == CommandResult {
      exit_code: 1,
      stderr: "truewind: log: the header has no column named heading\n",
    }

    expect run_command("samples x --mast 6")
      == CommandResult { exit_code: 2, stderr: "truewind: x: no such file or folder\n" }
  })
}

test "the mast's height is required, and has a range" with scenarios {
  with_tool(() => {
    write_file("log", header)
    for options in ["", " --mast -1", " --mast 101", " --mast nan"] {
      refused = run_command("samples log{options}")
      expect refused.exit_code == 2 and refused.stderr.contains("--mast")
    }
  })
}

test "the report shows the vane, and where speed was lost" with scenarios {
  var boat = Boat { vane_offset: -5.0, time: 36_000_000 }
  boat.beat(legs: 3, seconds: 150)
  for at in 220..230 { boat.poses[at].speed = 3.0 }

  with_tool(() => {
    write_file("log", boat.log_text())
    expect report_on("log").starts_with("""
      == log ==
      Samples: 466 (418 in legs, 38 in turns, 10 rejected)
      Vane: corrected. It read 5.0° to port, if the sailor pointed alike on both tacks.
            2 close-hauled tacks, with steady legs of 2:19 on port and 4:38 on starboard.

      Setup: seat
      Start     Time  Stretch                     Wind  Angle    Speed  Of target  Lost  Where
      10:00:00  0:10  rejected: settling
      10:00:10  2:20  starboard leg       10.0 kn 000°    45°  4.00 kn     100.0%   0 m  [..........]
      10:02:30  0:19  tack                                                          4 m  4.0 kn down to 2.0, cost 2.0 s
      10:02:49  2:19  port leg            10.0 kn 000°    45°  3.93 kn      98.2%   5 m  [...--.....] worst 75.0% at 10:03:40
      10:05:08  0:19  tack                                                          4 m  4.0 kn down to 2.0, cost 2.0 s
      10:05:27  2:18  starboard leg       10.0 kn 000°    45°  4.00 kn     100.0%   0 m  [..........]

      """)
  })
}

test "a tack that gains ground is shown with its negative cost" with scenarios {
  var boat = Boat { speed: 3.0 }
  boat.hold(60)
  boat.speed = 4.0
  boat.turn_to(-45.0, slowing: 0.3)
  boat.hold(60)
  with_tool(() => {
    write_file("log", boat.log_text())
    expect report_on("log").lines()[9].ends_with("-2 m  3.0 kn down to 2.8, cost -1.3 s")
  })
}

test "a slow logger's short leg isn't marked as having no target" with scenarios {
  var boat = Boat { step_ms: 5000 }
  boat.hold(40)
  with_tool(() => {
    write_file("log", boat.log_text())
    expect report_on("log").lines()[8].ends_with("100.0%   0 m  [..........]")
  })
}

test "the report ends by comparing the setups" with scenarios {
  var windy = Boat { setup: "bench", wind_speed: 12.5, speed: 4.5 }
  var light = Boat { setup: "bucket", wind_speed: 7.5, speed: 2.85 }
  windy.beat(legs: 3, seconds: 150)
  light.hold(71)

  with_tool(() => {
    write_file("mon", windy.log_text())
    write_file("tue", light.log_text())
    expect report_on("mon tue").ends_with("""
      == Setups, best first ==
      Setup   Of target   Port  Starboard  Scored  No target  Rejected  Tacks  Each cost
      bucket      95.0%      -      95.0%    1:00       0:00      0:10      0          -
      bench       90.0%  90.0%      90.0%    6:57       0:00      0:10      2      2.0 s

      Like for like              bucket          bench
      upwind, under 8 kn  95.0% in 1:00              -
      upwind, 8 to 14 kn              -  90.0% in 6:57

      Careful: these scores include logs whose vane wasn't corrected: tue

      """)
  })
}

test "a log with no samples says so" with scenarios {
  with_tool(() => {
    write_file("log", "{header}\n10:00:00,4,0,0,30,9\n")
    expect report_on("log").starts_with("""
      == log ==
      Samples: 0 (0 in legs, 0 in turns, 0 rejected)
      Skipped line 2: time isn't a number from 0 to 100000000000.
      Vane: not corrected. That takes 2:00 on each tack.
      """)
    expect report_on("log").contains("There's nothing to compare")
  })
}

test "bad targets stop the report" with scenarios {
  with_tool(() => {
    write_file("log", header)
    write_file("polar", "twa,5,15\n30,2\n")
    expect run_command("report log --targets polar --mast 6") == CommandResult {
      exit_code: 1,
      stderr: "truewind: polar: line 2: expected a cell for each wind speed\n",
    }
  })
}

test "logs that are read side by side are reported in order" with scenarios {
  with_tool(() => {
    names = ["e", "d", "c", "b", "a"]
    for position, name in names {
      var boat = Boat {}
      boat.hold(100 - 20 * position)
      write_file("{name}", boat.log_text())
    }

    titles = report_on(names.join(" ")).lines().filter(line => line.starts_with("== ")).join("")
    expect titles == "== e ==== d ==== c ==== b ==== a ==== Setups, best first =="
  })
}

test "the first bad log stops the report, before anything is printed" with scenarios {
  with_tool(() => {
    write_file("good", header)
    write_file("bad", "")
    write_file("fine", header)
    expect run_command("report good bad missing fine --targets polar --mast 6")
      == CommandResult { exit_code: 1, stderr: "truewind: bad: the log is empty\n" }
  })
}

test "a log that's named twice is refused" with scenarios {
  with_tool(() => {
    write_file("log", header)
    expect run_command("report log log --targets polar --mast 6")
      == CommandResult { exit_code: 2, stderr: "truewind: log: it's the same file as log\n" }
  })
}

data Mention { file: u8, dots: u8 }

test "a report is made just when its logs are different files" (mentions: [Mention; 3])
    with scenarios {
  with_tool(() => {
    for file in 0..5 { write_file("log{file}", header) }
    names = mentions.map(each => "{"./".repeat(each.dots % 3)}log{each.file % 5}")
    ran = run_command("report {names.join(" ")} --targets polar --mast 6")
    if Set.of(mentions.map(each => each.file % 5)).size == 3 {
      expect ran.exit_code == 0
    } else {
      expect ran.exit_code == 2 and ran.stdout == "" and ran.stderr.contains("the same file as")
    }
  })
}

test "the scores and the printed wind are a straight vane's, however crooked it is" with scenarios {
  vane_offset = each(-12.0, 3.0, 9.0)
  var boat = Boat { vane_offset, wind_from: 90.0, speed: 3.6 }
  boat.beat(legs: 3, seconds: 150)
  with_tool(() => {
    write_file("log", boat.log_text())
    write_file("polar", "twa,5,15\n30,1.7,5.1\n60,2.3,6.9")  // Here the angle matters.
    report = report_on("log")
    expect report.contains("Vane: corrected")
    totals = report.lines().first_where(line => line.starts_with("seat ")) else panic("no totals")
    for cell in totals.words().list()[1..4] {
      expect cell.trim_suffix("%").to_float() is some(percent) and percent.is_near(90.0, 0.3)
    }

    for line in run_command("samples log --mast 6").stdout.lines()[1..] {
      expect line.split(',').get(3)?.to_float() is some(degrees) and degrees.is_near(90.0, 0.5)
    }
  })
}

test "samples prints the corrected wind" with scenarios {
  var boat = Boat { vane_offset: -5.0, wind_from: 90.0 }
  boat.beat(legs: 3, seconds: 150)
  with_tool(() => {
    write_file("log", boat.log_text())
    printed = run_command("samples log --mast 6").stdout
    direction = printed.lines()[60].split(',').get(3)?.to_float()
    expect direction is some(degrees) and degrees.is_near(90.0, 0.5)
  })
}

test "the sheet has each sample once, and the report counts the same ones" (seed: u32)
    with scenarios {
  boat = any_outing(seed)
  with_tool(() => {
    write_file("log", boat.log_text())
    printed = run_command("samples log --mast 6").stdout
    lines = printed.lines()[1..]
    expect lines.map(line => line.cut(',').0.replace(".", "").to_int() else -1)
      == boat.poses.map(pose => pose.time)

    legs = lines.count(line => line.ends_with(" leg"))
    turns = lines.count(line => line.cut_last(',').1 is some("tack" | "gybe" | "course change"))
    rejected = lines.count(line => line.contains(",rejected: "))
    expect report_on("log").lines()[1]
      == "Samples: {boat.poses.size} ({legs} in legs, {turns} in turns, {rejected} rejected)"
  })
}

test "the report gives the correction that a steady wind showed, with its side" with scenarios {
  var boat = Boat { angle: 42.0, vane_offset: 5.0 }
  for angle in [42.0, -52.0, 42.0, -52.0, 42.0, -52.0, 42.0] {
    boat.turn_to(angle)
    boat.hold(100)
  }

  with_tool(() => {
    write_file("log", boat.log_text())
    expect report_on("log").lines()[2]
      == "Vane: corrected. It read 5.0° to starboard, by the steady wind, as the sailor pointed unevenly."
  })
}

// A log with a sample every `step` seconds, which repeats each line's readings until the next line.
fn filled_in(step: Int, changes: Str) -> Text {
  var text = "{header},setup\n", time = 0, readings = ""
  for line in changes.lines() {
    (start, some(next)) = line.cut(',') else panic("a line has a time and readings")
    while start.to_int() != time {
      text.add("{time},{readings}\n")
      time += step
    }

    readings = next
  }

  text + "{time},{readings}\n"
}

// `expected` is the whole report but for its legend.
fn expect_report(name: Str, log: Str, expected: Str) {
  with_tool(() => {
    write_file("polar", "angle/wind,6,16\n30,2.6,3.6\n45,3.6,4.6\n90,4.2,5.2\n180,3.1,4.6\n")
    write_file("{name}", log)
    expect report_on(name).replace("{outing_report.legend}\n", "") == expected
  })
}

test "a weak side doesn't hide what a tack cost" with scenarios {
  log = filled_in(1, """
    0,4,334,0,33.31,13.10,bench
    60,1,349.3,0,27.98,10.87,bench
    61,1,4.7,0,13.95,10.97,bench
    62,1,20,0,0.00,11.00,bench
    63,1,35.3,0,-13.95,10.97,bench
    64,1,50.7,0,-27.98,10.87,bench
    65,1,66,0,-42.15,10.72,bench
    66,3,66,0,-35.87,12.28,bench
    126,1,50.7,0,-27.98,10.87,bench
    127,1,35.3,0,-13.95,10.97,bench
    128,1,20,0,0.00,11.00,bench
    129,1,4.7,0,13.95,10.97,bench
    130,1,349.3,0,27.98,10.87,bench
    131,1,334,0,42.15,10.72,bench
    132,4,334,0,33.31,13.10,bench
    191,4,334,0,33.31,13.10,bench
    """)

  expect_report("sides.csv", log, """
    == sides.csv ==
    Samples: 192 (140 in legs, 42 in turns, 10 rejected)
    Vane: not corrected. That takes 2:00 on each tack.
          2 close-hauled tacks, with steady legs of 0:45 on port and 1:34 on starboard.

    Setup: bench
    Start     Time  Stretch                     Wind  Angle    Speed  Of target  Lost  Where
    00:00:00  0:10  rejected: settling
    00:00:10  0:47  starboard leg       10.0 kn 020°    46°  4.00 kn      99.8%   0 m  [..........]
    00:00:57  0:21  tack                                                         10 m  4.0 kn down to 1.0, cost 5.6 s
    00:01:18  0:45  port leg            10.0 kn 020°    46°  3.00 kn      74.9%  23 m  [##########] worst 74.7% at 00:01:18
    00:02:03  0:21  tack                                                          5 m  3.0 kn down to 1.0, cost 3.0 s
    00:02:24  0:47  starboard leg       10.0 kn 020°    46°  4.00 kn      99.7%   0 m  [..........]

    == Setups, best first ==
    Setup  Of target   Port  Starboard  Scored  No target  Rejected  Tacks  Each cost
    bench      91.7%  74.9%      99.7%    2:19       0:00      0:10      2      4.3 s

    Like for like               bench
    upwind, 8 to 14 kn  91.7% in 2:19

    Careful: these scores include logs whose vane wasn't corrected: sides.csv

    """)
}

test "a gybe onto a weak side isn't charged for that side" with scenarios {
  log = filled_in(1, """
    0,4,230,0,132.99,6.84,bench
    50,2.6,220,0,153.29,7.61,bench
    51,2.6,210,0,166.53,7.45,bench
    52,2.6,200,0,-180.00,7.40,bench
    53,2.6,190,0,-166.53,7.45,bench
    54,2.6,180,0,-153.29,7.61,bench
    55,2.6,170,0,-140.48,7.86,bench
    56,3.2,170,0,-137.52,7.40,bench
    80,3.7,170,0,-134.77,7.04,bench
    120,3.7,170,0,-134.77,7.04,bench
    """)

  expect_report("gybe.csv", log, """
    == gybe.csv ==
    Samples: 121 (92 in legs, 19 in turns, 10 rejected)
    Vane: not corrected. That takes 2:00 on each tack.
          0 close-hauled tacks, with steady legs of 0:00 on port and 0:00 on starboard.

    Setup: bench
    Start     Time  Stretch                     Wind  Angle    Speed  Of target  Lost  Where
    00:00:00  0:10  rejected: settling
    00:00:10  0:38  starboard leg       10.0 kn 020°   150°  4.00 kn     100.0%   0 m  [..........]
    00:00:48  0:19  gybe                                                          5 m  4.0 kn down to 2.6, cost 2.8 s
    00:01:07  0:53  port leg            10.0 kn 020°   150°  3.58 kn      89.4%  12 m  [###-------] worst 80.0% at 00:01:07

    == Setups, best first ==
    Setup  Of target   Port  Starboard  Scored  No target  Rejected  Tacks  Each cost
    bench      93.9%  89.4%     100.0%    1:31       0:00      0:10      0          -

    Like for like                 bench
    downwind, 8 to 14 kn  93.9% in 1:31

    Careful: these scores include logs whose vane wasn't corrected: gybe.csv

    """)
}
