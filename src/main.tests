// These tests run the real main on a simulated machine.
import random
import unicode
import server/scenarios { CommandResult, run_command, write_file }
import ./simulator { Boat, any_outing }

pub const header = "time,speed,heading,lean,wind_angle,wind_speed"

// The target is 0.4 times the wind's speed, at any angle.
const polar_table = "twa,5,15\n30,2,6\n180,2,6\n"

pub const dinghy_table = "angle/wind,6,16\n30,2.6,3.6\n45,3.6,4.6\n90,4.2,5.2\n180,3.1,4.6\n"

pub fn with_tool(scene: fn()) {
  scenarios.run(main, autostart: false, files: [("polar", polar_table)], scene)
}

pub fn report_on(logs: Str) -> Text {
  ran = run_command("report {logs} --targets polar --mast 6")
  expect ran.exit_code == 0 and ran.stderr == ""
  ran.stdout
}

// The command has to succeed, and `expected` is all that it prints. The file targets.csv holds
// `dinghy_table`, unless it's one of `files`.
pub fn expect_printed(command: Str, files: [(Str, Text)], expected: Str) {
  with_tool(() => {
    write_file("targets.csv", dinghy_table)
    for (name, text) in files { write_file("{name}", text) }
    expect run_command(command) == CommandResult { stdout: expected }
  })
}

// A log with a sample every `step` seconds, which repeats each line's readings until the next time
// that's given. A line with no time takes turns with those above it. The last line is the last
// sample, unless the whole lap is sailed again.
pub fn filled_in(step: Int, changes: Str, laps: Size = 1) -> Text {
  var samples = List<Text>(), in_turn = List<Text>()
  for line in changes.lines() {
    (time, some(readings)) = line.cut(',') else panic("a line has a time and readings")
    if time.to_int() is some(until) {
      for turn in 0..until.ceil_div(step) - samples.size {
        samples.push(in_turn[turn % in_turn.size])
      }

      in_turn.clear()
    }

    in_turn.push(readings)
  }

  var text = "{header},setup\n"
  for at, readings in (samples + in_turn).repeat(laps) { text.add("{at * step},{readings}\n") }
  text
}

// The words that come before the legend, as far as each table's Angle column.
pub fn stretch_lines(report: Str) -> List<Text> {
  report.cut_text("In [brackets]").0.lines().map(line => {
    words = line.words().list()
    count = if words.get(3) == "leg" {
      8
    } else if words.get(2) is some("tack" | "gybe" | "Stretch") {
      3
    } else {
      words.size
    }

    words[..count].join(" ")
  })
}

test "samples prints the wind, and warns of skipped lines" with scenarios {
  with_tool(() => {
    write_file("log", "\u{feff}{header}\r\n0.5,3,270,0,53.13,5\r\n1,3\r\n2,3")
    expect run_command("samples log --mast 6") == CommandResult {
      stdout: "time,true_speed,true_angle,true_direction,stretch,kind\n"
        + "0.500,4.00,90.00,0.00,1,rejected: too short\n",
      stderr: "truewind: Skipped line 3 and 1 more like it: its cells don't match the header's.\n",
    }
  })
}

test "a log that can't be used is named" with scenarios {
  with_tool(() => {
    write_file("log", "time,speed\n")
    expect run_command("samples log --mast 6") == CommandResult {
      exit_code: 1,
      stderr: "truewind: log: the header has no column named heading\n",
    }

    expect run_command("samples x --mast 6")
      == CommandResult { exit_code: 2, stderr: "truewind: x: no such file or folder\n" }
  })
}

test "the mast's height is required, and has a range" with scenarios {
  with_tool(() => {
    write_file("log", header)
    for options in ["", " --mast -1", " --mast 101", " --mast nan"] {
      refused = run_command("samples log{options}")
      expect refused.exit_code == 2 and refused.stderr.contains("--mast")
    }
  })
}

test "the report shows the vane, and where speed was lost" with scenarios {
  var boat = Boat { vane_offset: -5.0, time: 36_000_000 }
  boat.beat(legs: 3, seconds: 150)
  for at in 220..230 { boat.poses[at].speed = 3.0 }

  with_tool(() => {
    write_file("log", boat.log_text())
    expect report_on("log").starts_with("""
      == log ==
      Samples: 466 (418 in legs, 38 in turns, 10 rejected)
      Vane: corrected. It read 5.0° to port, if the sailor pointed alike on both tacks.
            2 close-hauled tacks, with steady legs of 2:19 on port and 4:38 on starboard.

      Setup: seat
      Start     Time  Stretch                     Wind  Angle    Speed  Of target  Lost  Where
      10:00:00  0:10  rejected: settling
      10:00:10  2:20  starboard leg       10.0 kn 000°    45°  4.00 kn     100.0%   0 m  [..........]
      10:02:30  0:19  tack                                                          4 m  4.0 kn down to 2.0, cost 2.0 s
      10:02:49  2:19  port leg            10.0 kn 000°    45°  3.93 kn      98.2%   5 m  [...--.....] worst 75.0% at 10:03:40
      10:05:08  0:19  tack                                                          4 m  4.0 kn down to 2.0, cost 2.0 s
      10:05:27  2:18  starboard leg       10.0 kn 000°    45°  4.00 kn     100.0%   0 m  [..........]

      """)
  })
}

test "a tack that gains ground is shown with its negative cost" with scenarios {
  var boat = Boat { speed: 3.0 }
  boat.hold(60)
  boat.speed = 4.0
  boat.turn_to(-45.0, slowing: 0.3)
  boat.hold(60)
  with_tool(() => {
    write_file("log", boat.log_text())
    expect report_on("log").lines()[9].ends_with("-2 m  3.0 kn down to 2.8, cost -1.3 s")
  })
}

test "a slow logger's short leg isn't marked as having no target" with scenarios {
  var boat = Boat { step_ms: 5000 }
  boat.hold(40)
  with_tool(() => {
    write_file("log", boat.log_text())
    expect report_on("log").lines()[8].ends_with("100.0%   0 m  [..........]")
  })
}

test "the report ends by comparing the setups" with scenarios {
  var windy = Boat { setup: "bench", wind_speed: 12.5, speed: 4.5 }
  var light = Boat { setup: "bucket", wind_speed: 7.5, speed: 2.85 }
  windy.beat(legs: 3, seconds: 150)
  light.hold(71)

  with_tool(() => {
    write_file("mon", windy.log_text())
    write_file("tue", light.log_text())
    expect report_on("mon tue").ends_with("""
      == Setups, best first ==
      Setup   Of target   Port  Starboard  Scored  No target  Rejected  Tacks  Each cost
      bucket      95.0%      -      95.0%    1:00       0:00      0:10      0          -
      bench       90.0%  90.0%      90.0%    6:57       0:00      0:10      2      2.0 s

      Like for like              bucket          bench
      upwind, under 8 kn  95.0% in 1:00              -
      upwind, 8 to 14 kn              -  90.0% in 6:57

      Careful: these scores include logs whose vane wasn't corrected: tue

      """)
  })
}

test "a log with no samples says so" with scenarios {
  with_tool(() => {
    write_file("log", "{header}\n10:00:00,4,0,0,30,9\n")
    expect report_on("log").starts_with("""
      == log ==
      Samples: 0 (0 in legs, 0 in turns, 0 rejected)
      Skipped line 2: time isn't a number from 0 to 100000000000.
      Vane: not corrected. That takes 2:00 on each tack.
      """)
    expect report_on("log").contains("There's nothing to compare")
  })
}

test "bad targets stop the report" with scenarios {
  with_tool(() => {
    write_file("log", header)
    write_file("polar", "twa,5,15\n30,2\n")
    expect run_command("report log --targets polar --mast 6") == CommandResult {
      exit_code: 1,
      stderr: "truewind: polar: line 2: expected a cell for each wind speed\n",
    }
  })
}

test "logs that are read side by side are reported in order" with scenarios {
  with_tool(() => {
    names = ["e", "d", "c", "b", "a"]
    for position, name in names {
      var boat = Boat {}
      boat.hold(100 - 20 * position)
      write_file("{name}", boat.log_text())
    }

    titles = report_on(names.join(" ")).lines().filter(line => line.starts_with("== ")).join("")
    expect titles == "== e ==== d ==== c ==== b ==== a ==== Setups, best first =="
  })
}

test "the first bad log stops the report, before anything is printed" with scenarios {
  with_tool(() => {
    write_file("good", header)
    write_file("bad", "")
    write_file("fine", header)
    expect run_command("report good bad missing fine --targets polar --mast 6")
      == CommandResult { exit_code: 1, stderr: "truewind: bad: the log is empty\n" }
  })
}

test "a log that's named twice is refused" with scenarios {
  with_tool(() => {
    write_file("log", header)
    expect run_command("report log log --targets polar --mast 6")
      == CommandResult { exit_code: 2, stderr: "truewind: log: it's the same file as log\n" }
  })
}

data Mention { file: u8, dots: u8 }

test "a report is made just when its logs are different files" (mentions: [Mention; 3])
    with scenarios {
  with_tool(() => {
    for file in 0..5 { write_file("log{file}", header) }
    names = mentions.map(each => "{"./".repeat(each.dots % 3)}log{each.file % 5}")
    ran = run_command("report {names.join(" ")} --targets polar --mast 6")
    if Set.of(mentions.map(each => each.file % 5)).size == 3 {
      expect ran.exit_code == 0
    } else {
      expect ran.exit_code == 2 and ran.stdout == "" and ran.stderr.contains("the same file as")
    }
  })
}

test "the scores and the printed wind are a straight vane's, however crooked it is" with scenarios {
  vane_offset = each(-12.0, 3.0, 9.0)
  var boat = Boat { vane_offset, wind_from: 90.0, speed: 3.6 }
  boat.beat(legs: 3, seconds: 150)
  with_tool(() => {
    write_file("log", boat.log_text())
    write_file("polar", "twa,5,15\n30,1.7,5.1\n60,2.3,6.9")  // Here the angle matters.
    report = report_on("log")
    expect report.contains("Vane: corrected")
    totals = report.lines().first_where(line => line.starts_with("seat ")) else panic("no totals")
    for cell in totals.words().list()[1..4] {
      expect cell.trim_suffix("%").to_float() is some(percent) and percent.is_near(90.0, 0.3)
    }

    for line in run_command("samples log --mast 6").stdout.lines()[1..] {
      expect line.split(',').get(3)?.to_float() is some(degrees) and degrees.is_near(90.0, 0.5)
    }
  })
}

test "samples prints the corrected wind" with scenarios {
  var boat = Boat { vane_offset: -5.0, wind_from: 90.0 }
  boat.beat(legs: 3, seconds: 150)
  with_tool(() => {
    write_file("log", boat.log_text())
    printed = run_command("samples log --mast 6").stdout
    direction = printed.lines()[60].split(',').get(3)?.to_float()
    expect direction is some(degrees) and degrees.is_near(90.0, 0.5)
  })
}

test "the sheet has each sample once, and the report counts the same ones" (seed: u32)
    with scenarios {
  boat = any_outing(seed)
  with_tool(() => {
    write_file("log", boat.log_text())
    printed = run_command("samples log --mast 6").stdout
    lines = printed.lines()[1..]
    expect lines.map(line => line.cut(',').0.replace(".", "").to_int() else -1)
      == boat.poses.map(pose => pose.time)

    legs = lines.count(line => line.ends_with(" leg"))
    turns = lines.count(line => line.cut_last(',').1 is some("tack" | "gybe" | "course change"))
    rejected = lines.count(line => line.contains(",rejected: "))
    expect report_on("log").lines()[1]
      == "Samples: {boat.poses.size} ({legs} in legs, {turns} in turns, {rejected} rejected)"
  })
}

test "the report gives the correction that a steady wind showed, with its side" with scenarios {
  var boat = Boat { angle: 42.0, vane_offset: 5.0 }
  for angle in [42.0, -52.0, 42.0, -52.0, 42.0, -52.0, 42.0] {
    boat.turn_to(angle)
    boat.hold(100)
  }

  with_tool(() => {
    write_file("log", boat.log_text())
    expect report_on("log").lines()[2]
      == "Vane: corrected. It read 5.0° to starboard, by the steady wind, as the sailor pointed unevenly."
  })
}

test "changing the case of a setup's name changes no figure and no heading" (seed: u32)
    with scenarios {
  var rng = random.new(seed), boat = any_outing(seed)
  typed = boat.log_text()

  // Each setup begins as it was typed, and is respelled now and then, or on most lines.
  chance = [0.002, 0.05, 0.9][rng.below(3)]
  var setup = "", spelling = ""
  for edit pose in boat.poses {
    if pose.setup != setup {
      (setup, spelling) = (pose.setup, pose.setup)
    } else if rng.chance(chance) {
      spelling = if rng.chance(0.5) { unicode.upper(setup) } else { setup }
    }

    pose.setup = spelling
  }

  with_tool(() => {
    write_file("log", typed)
    (report, sheet) = (report_on("log"), run_command("samples log --mast 6"))
    write_file("log", boat.log_text())
    expect report_on("log") == report and run_command("samples log --mast 6") == sheet
  })
}

test "a heading keeps the spelling that it began with, even across a gap" with scenarios {
  with_tool(() => {
    names = [(0, "Bench"), (1, "bench"), (60, "BENCH"), (61, "sling"), (62, "bEnch"), (63, "Bench")]
    lines = names.map(((time, name)) => "{time},4,0,0,30,9,{name}\n")
    write_file("log", "{header},setup\n{lines.join("")}")
    expect report_on("log").lines().filter(line => line.starts_with("Setup: "))
      == ["Setup: Bench", "Setup: sling", "Setup: bEnch"]
  })
}

test "a weak side doesn't hide what a tack cost" with scenarios {
  log = filled_in(1, """
    0,4,334,0,33.31,13.10,bench
    60,1,349.3,0,27.98,10.87,bench
    61,1,4.7,0,13.95,10.97,bench
    62,1,20,0,0.00,11.00,bench
    63,1,35.3,0,-13.95,10.97,bench
    64,1,50.7,0,-27.98,10.87,bench
    65,1,66,0,-42.15,10.72,bench
    66,3,66,0,-35.87,12.28,bench
    126,1,50.7,0,-27.98,10.87,bench
    127,1,35.3,0,-13.95,10.97,bench
    128,1,20,0,0.00,11.00,bench
    129,1,4.7,0,13.95,10.97,bench
    130,1,349.3,0,27.98,10.87,bench
    131,1,334,0,42.15,10.72,bench
    132,4,334,0,33.31,13.10,bench
    191,4,334,0,33.31,13.10,bench
    """)

  command = "report sides.csv --targets targets.csv --mast 6"
  expect_printed(command, [("sides.csv", log)], """
    == sides.csv ==
    Samples: 192 (140 in legs, 42 in turns, 10 rejected)
    Vane: not corrected. That takes 2:00 on each tack.
          2 close-hauled tacks, with steady legs of 0:45 on port and 1:34 on starboard.

    Setup: bench
    Start     Time  Stretch                     Wind  Angle    Speed  Of target  Lost  Where
    00:00:00  0:10  rejected: settling
    00:00:10  0:47  starboard leg       10.0 kn 020°    46°  4.00 kn      99.8%   0 m  [..........]
    00:00:57  0:21  tack                                                         10 m  4.0 kn down to 1.0, cost 5.6 s
    00:01:18  0:45  port leg            10.0 kn 020°    46°  3.00 kn      74.9%  23 m  [##########] worst 74.7% at 00:01:18
    00:02:03  0:21  tack                                                          5 m  3.0 kn down to 1.0, cost 3.0 s
    00:02:24  0:47  starboard leg       10.0 kn 020°    46°  4.00 kn      99.7%   0 m  [..........]

    In [brackets], each mark is a tenth of a leg, from its start to its end:
      . 97% of target or more   - 90% or more   # less   ? no target

    == Setups, best first ==
    Setup  Of target   Port  Starboard  Scored  No target  Rejected  Tacks  Each cost
    bench      91.7%  74.9%      99.7%    2:19       0:00      0:10      2      4.3 s

    Like for like               bench
    upwind, 8 to 14 kn  91.7% in 2:19

    Careful: these scores include logs whose vane wasn't corrected: sides.csv

    """)
}

test "a gybe onto a weak side isn't charged for that side" with scenarios {
  log = filled_in(1, """
    0,4,230,0,132.99,6.84,bench
    50,2.6,220,0,153.29,7.61,bench
    51,2.6,210,0,166.53,7.45,bench
    52,2.6,200,0,-180.00,7.40,bench
    53,2.6,190,0,-166.53,7.45,bench
    54,2.6,180,0,-153.29,7.61,bench
    55,2.6,170,0,-140.48,7.86,bench
    56,3.2,170,0,-137.52,7.40,bench
    80,3.7,170,0,-134.77,7.04,bench
    120,3.7,170,0,-134.77,7.04,bench
    """)

  command = "report gybe.csv --targets targets.csv --mast 6"
  expect_printed(command, [("gybe.csv", log)], """
    == gybe.csv ==
    Samples: 121 (92 in legs, 19 in turns, 10 rejected)
    Vane: not corrected. That takes 2:00 on each tack.
          0 close-hauled tacks, with steady legs of 0:00 on port and 0:00 on starboard.

    Setup: bench
    Start     Time  Stretch                     Wind  Angle    Speed  Of target  Lost  Where
    00:00:00  0:10  rejected: settling
    00:00:10  0:38  starboard leg       10.0 kn 020°   150°  4.00 kn     100.0%   0 m  [..........]
    00:00:48  0:19  gybe                                                          5 m  4.0 kn down to 2.6, cost 2.8 s
    00:01:07  0:53  port leg            10.0 kn 020°   150°  3.58 kn      89.4%  12 m  [###-------] worst 80.0% at 00:01:07

    In [brackets], each mark is a tenth of a leg, from its start to its end:
      . 97% of target or more   - 90% or more   # less   ? no target

    == Setups, best first ==
    Setup  Of target   Port  Starboard  Scored  No target  Rejected  Tacks  Each cost
    bench      93.9%  89.4%     100.0%    1:31       0:00      0:10      0          -

    Like for like                 bench
    downwind, 8 to 14 kn  93.9% in 1:31

    Careful: these scores include logs whose vane wasn't corrected: gybe.csv

    """)
}

test "a gentle bear-away is a beat, a course change and a run" with scenarios {
  log = filled_in(2, """
    0,3.7,335,0,33.28,12.88,bench
    90,4.1,330.6,0,35.58,13.05,bench
    92,4.1,326.2,0,38.85,12.86,bench
    94,4.1,321.9,0,42.15,12.65,bench
    96,4.1,317.5,0,45.50,12.44,bench
    98,4.1,313.1,0,48.88,12.21,bench
    100,4.1,308.8,0,52.32,11.97,bench
    102,4.1,304.4,0,55.80,11.71,bench
    104,4.1,300,0,59.35,11.45,bench
    106,4.1,295.6,0,62.96,11.17,bench
    108,4.1,291.2,0,66.64,10.89,bench
    110,4.1,286.9,0,70.40,10.60,bench
    112,4.1,282.5,0,74.26,10.30,bench
    114,4.1,278.1,0,78.21,10.00,bench
    116,4.1,273.8,0,82.28,9.69,bench
    118,4.1,269.4,0,86.47,9.38,bench
    120,4.1,265,0,90.80,9.06,bench
    122,4.1,260.6,0,95.28,8.75,bench
    124,4.1,256.2,0,99.93,8.44,bench
    126,4.1,251.9,0,104.77,8.14,bench
    128,4.1,247.5,0,109.81,7.84,bench
    130,4.1,243.1,0,115.08,7.55,bench
    132,4.1,238.8,0,120.58,7.27,bench
    134,4.1,234.4,0,126.34,7.01,bench
    136,4.1,230,0,132.37,6.77,bench
    138,4,230,0,132.99,6.84,bench
    226,4,230,0,132.99,6.84,bench
    """)

  command = "report gentle.csv --targets targets.csv --mast 6"
  expect_printed(command, [("gentle.csv", log)], """
    == gentle.csv ==
    Samples: 114 (92 in legs, 17 in turns, 5 rejected)
    Vane: not corrected. That takes 2:00 on each tack.
          0 close-hauled tacks, with steady legs of 0:00 on port and 0:00 on starboard.

    Setup: bench
    Start     Time  Stretch                     Wind  Angle    Speed  Of target  Lost  Where
    00:00:00  0:10  rejected: settling
    00:00:10  1:32  starboard leg       10.0 kn 020°    47°  3.75 kn      93.2%  13 m  [----------] worst 92.3% at 00:01:20
    00:01:42  0:34  course change
    00:02:16  1:30  starboard leg       10.0 kn 020°   150°  4.00 kn     100.0%   0 m  [..........]

    In [brackets], each mark is a tenth of a leg, from its start to its end:
      . 97% of target or more   - 90% or more   # less   ? no target

    == Setups, best first ==
    Setup  Of target  Port  Starboard  Scored  No target  Rejected  Tacks  Each cost
    bench      96.5%     -      96.5%    3:02       0:00      0:10      0          -

    Like for like                  bench
    upwind, 8 to 14 kn     93.2% in 1:32
    downwind, 8 to 14 kn  100.0% in 1:30

    Careful: these scores include logs whose vane wasn't corrected: gentle.csv

    """)
}

test "a drift of 29 degrees is one leg, and one of 31 is two" with scenarios {
  log = filled_in(2, """
    0,3.7,335,0,33.28,12.88,bench
    50,3.9,332.6,0,34.62,12.96,bench
    52,3.9,330.2,0,36.44,12.87,bench
    54,3.9,327.8,0,38.27,12.77,bench
    56,3.9,325.3,0,40.11,12.66,bench
    58,3.9,322.9,0,41.97,12.55,bench
    60,3.9,320.5,0,43.83,12.44,bench
    62,3.9,318.1,0,45.71,12.33,bench
    64,3.9,315.7,0,47.60,12.21,bench
    66,3.9,313.2,0,49.50,12.08,bench
    68,3.9,310.8,0,51.42,11.96,bench
    70,3.9,308.4,0,53.35,11.83,bench
    72,3.9,306,0,55.30,11.69,bench
    124,3.7,335,0,33.28,12.88,sling
    174,3.9,332.4,0,34.74,12.95,sling
    176,3.9,329.8,0,36.69,12.85,sling
    178,3.9,327.2,0,38.65,12.74,sling
    180,3.9,324.7,0,40.62,12.63,sling
    182,3.9,322.1,0,42.61,12.52,sling
    184,3.9,319.5,0,44.61,12.39,sling
    186,3.9,316.9,0,46.62,12.27,sling
    188,3.9,314.3,0,48.64,12.14,sling
    190,3.9,311.8,0,50.69,12.00,sling
    192,3.9,309.2,0,52.75,11.87,sling
    194,3.9,306.6,0,54.83,11.72,sling
    196,3.9,304,0,56.93,11.58,sling
    246,3.9,304,0,56.93,11.58,sling
    """)

  command = "report drift.csv --targets targets.csv --mast 6"
  expect_printed(command, [("drift.csv", log)], """
    == drift.csv ==
    Samples: 124 (107 in legs, 0 in turns, 17 rejected)
    Vane: not corrected. That takes 2:00 on each tack.
          0 close-hauled tacks, with steady legs of 0:00 on port and 0:00 on starboard.

    Setup: bench
    Start     Time  Stretch                     Wind  Angle    Speed  Of target  Lost  Where
    00:00:00  0:10  rejected: settling
    00:00:10  1:52  starboard leg       10.0 kn 020°    61°  3.83 kn      91.0%  22 m  [-----#####] worst 88.9% at 00:01:16
    00:02:02  0:02  rejected: unsteady

    Setup: sling
    Start     Time  Stretch                     Wind  Angle    Speed  Of target  Lost  Where
    00:02:04  0:02  rejected: unsteady
    00:02:06  0:10  rejected: settling
    00:02:16  1:02  starboard leg       10.0 kn 020°    52°  3.78 kn      92.4%  10 m  [---------#] worst 89.9% at 00:03:08
    00:03:18  0:10  rejected: settling
    00:03:28  0:38  starboard leg       10.0 kn 020°    76°  3.90 kn      88.4%  10 m  [##########] worst 88.4% at 00:03:28

    In [brackets], each mark is a tenth of a leg, from its start to its end:
      . 97% of target or more   - 90% or more   # less   ? no target

    == Setups, best first ==
    Setup  Of target  Port  Starboard  Scored  No target  Rejected  Tacks  Each cost
    bench      91.0%     -      91.0%    1:52       0:00      0:12      0          -
    sling      90.8%     -      90.8%    1:40       0:00      0:22      0          -

    Like for like                 bench          sling
    upwind, 8 to 14 kn                -  92.4% in 1:02
    reaching, 8 to 14 kn  91.0% in 1:52  88.4% in 0:38

    Careful: these scores include logs whose vane wasn't corrected: drift.csv

    """)
}

test "samples shows a gentle bear-away on port as a course change" with scenarios {
  log = filled_in(3, """
    0,3.7,65,0,-33.28,12.88,bench
    45,4.1,72,0,-37.53,12.93,bench
    48,4.1,79,0,-42.82,12.61,bench
    51,4.1,86,0,-48.20,12.25,bench
    54,4.1,93,0,-53.70,11.87,bench
    57,4.1,100,0,-59.35,11.45,bench
    60,4.1,107,0,-65.16,11.00,bench
    63,4.1,114,0,-71.17,10.54,bench
    66,4.1,121,0,-77.41,10.06,bench
    69,4.1,128,0,-83.94,9.56,bench
    72,4.1,135,0,-90.80,9.06,bench
    75,4.1,142,0,-98.05,8.56,bench
    78,4.1,149,0,-105.76,8.08,bench
    81,4.1,156,0,-114.00,7.60,bench
    84,4.1,163,0,-122.85,7.16,bench
    87,4.1,170,0,-132.37,6.77,bench
    90,4,170,0,-132.99,6.84,bench
    132,4,170,0,-132.99,6.84,bench
    """)

  expect_printed("samples gentle.csv --mast 6", [("gentle.csv", log)], """
    time,true_speed,true_angle,true_direction,stretch,kind
    0.000,10.00,-45.00,20.00,1,rejected: settling
    3.000,10.00,-45.00,20.00,1,rejected: settling
    6.000,10.00,-45.00,20.00,1,rejected: settling
    9.000,10.00,-45.00,20.00,1,rejected: settling
    12.000,10.00,-45.00,20.00,2,port leg
    15.000,10.00,-45.00,20.00,2,port leg
    18.000,10.00,-45.00,20.00,2,port leg
    21.000,10.00,-45.00,20.00,2,port leg
    24.000,10.00,-45.00,20.00,2,port leg
    27.000,10.00,-45.00,20.00,2,port leg
    30.000,10.00,-45.00,20.00,2,port leg
    33.000,10.00,-45.00,20.00,2,port leg
    36.000,10.00,-45.00,20.00,2,port leg
    39.000,10.00,-45.00,20.00,2,port leg
    42.000,10.00,-45.00,20.00,2,port leg
    45.000,10.00,-52.00,20.00,2,port leg
    48.000,10.00,-59.00,20.00,2,port leg
    51.000,10.00,-66.00,20.00,2,port leg
    54.000,10.00,-72.99,20.01,2,port leg
    57.000,10.00,-80.00,20.00,3,course change
    60.000,10.00,-87.01,19.99,3,course change
    63.000,10.00,-94.00,20.00,3,course change
    66.000,10.00,-100.99,20.01,3,course change
    69.000,10.00,-108.01,19.99,3,course change
    72.000,10.00,-115.01,19.99,3,course change
    75.000,10.00,-122.01,19.99,3,course change
    78.000,10.00,-128.99,20.01,3,course change
    81.000,10.00,-136.01,19.99,3,course change
    84.000,10.00,-143.01,19.99,3,course change
    87.000,10.00,-150.00,20.00,3,course change
    90.000,10.00,-149.99,20.01,3,course change
    93.000,10.00,-149.99,20.01,3,course change
    96.000,10.00,-149.99,20.01,4,port leg
    99.000,10.00,-149.99,20.01,4,port leg
    102.000,10.00,-149.99,20.01,4,port leg
    105.000,10.00,-149.99,20.01,4,port leg
    108.000,10.00,-149.99,20.01,4,port leg
    111.000,10.00,-149.99,20.01,4,port leg
    114.000,10.00,-149.99,20.01,4,port leg
    117.000,10.00,-149.99,20.01,4,port leg
    120.000,10.00,-149.99,20.01,4,port leg
    123.000,10.00,-149.99,20.01,4,port leg
    126.000,10.00,-149.99,20.01,4,port leg
    129.000,10.00,-149.99,20.01,4,port leg
    132.000,10.00,-149.99,20.01,4,port leg

    """)
}

test "three quick tacks aren't charged as one" with scenarios {
  log = filled_in(2, """
    0,3.8,334,0,33.80,12.93,bench
    60,2,20,0,0.00,12.00,bench
    62,2,66,0,-38.80,11.48,bench
    64,3.8,66,0,-33.80,12.93,bench
    124,2,20,0,0.00,12.00,bench
    126,2,334,0,38.80,11.48,bench
    128,3.8,334,0,33.80,12.93,bench
    148,2,20,0,0.00,12.00,bench
    150,2,66,0,-38.80,11.48,bench
    152,3.8,66,0,-33.80,12.93,bench
    172,2,20,0,0.00,12.00,bench
    174,2,334,0,38.80,11.48,bench
    176,3.8,334,0,33.80,12.93,bench
    234,3.8,334,0,33.80,12.93,bench
    """)

  command = "report quick.csv --targets targets.csv --mast 6"
  expect_printed(command, [("quick.csv", log)], """
    == quick.csv ==
    Samples: 118 (69 in legs, 10 in turns, 39 rejected)
    Vane: not corrected. That takes 2:00 on each tack.
          1 close-hauled tack, with steady legs of 0:44 on port and 0:46 on starboard.

    Setup: bench
    Start     Time  Stretch                      Wind  Angle    Speed  Of target  Lost  Where
    00:00:00  0:10  rejected: settling
    00:00:10  0:46  starboard leg        10.0 kn 020°    46°  3.80 kn      94.7%   5 m  [----------] worst 94.7% at 00:00:10
    00:00:56  0:20  tack                                                           4 m  3.8 kn down to 2.0, cost 1.9 s
    00:01:16  0:44  port leg             10.0 kn 020°    46°  3.80 kn      94.7%   5 m  [----------] worst 94.7% at 00:01:16
    00:02:00  0:10  rejected: unsteady
    00:02:10  0:14  rejected: too short
    00:02:24  0:10  rejected: unsteady
    00:02:34  0:14  rejected: too short
    00:02:48  0:10  rejected: unsteady
    00:02:58  0:10  rejected: settling
    00:03:08  0:46  starboard leg        10.0 kn 020°    46°  3.80 kn      94.7%   5 m  [----------] worst 94.7% at 00:03:08

    In [brackets], each mark is a tenth of a leg, from its start to its end:
      . 97% of target or more   - 90% or more   # less   ? no target

    == Setups, best first ==
    Setup  Of target   Port  Starboard  Scored  No target  Rejected  Tacks  Each cost
    bench      94.7%  94.7%      94.7%    2:16       0:00      1:18      1      1.9 s

    Like for like               bench
    upwind, 8 to 14 kn  94.7% in 2:16

    Careful: these scores include logs whose vane wasn't corrected: quick.csv

    """)
}

test "a tack that stalls with the wind crossing the bow is one tack" with scenarios {
  log = filled_in(2, """
    0,3.8,335,0,33.04,12.97,bench
    60,1.2,353.5,0,23.73,11.09,bench
    62,1.2,12,0,7.14,11.19,bench
    76,1.2,26,0,-5.36,11.19,bench
    90,1.2,14,0,5.36,11.19,bench
    104,1.2,39.5,0,-17.44,11.14,bench
    106,1.2,65,0,-40.53,10.88,bench
    108,3.8,65,0,-33.04,12.97,bench
    166,3.8,65,0,-33.04,12.97,bench
    """)

  command = "report stall.csv --targets targets.csv --mast 6"
  expect_printed(command, [("stall.csv", log)], """
    == stall.csv ==
    Samples: 84 (49 in legs, 30 in turns, 5 rejected)
    Vane: not corrected. That takes 2:00 on each tack.
          1 close-hauled tack, with steady legs of 0:48 on port and 0:48 on starboard.

    Setup: bench
    Start     Time  Stretch                     Wind  Angle    Speed  Of target  Lost  Where
    00:00:00  0:10  rejected: settling
    00:00:10  0:48  starboard leg       10.0 kn 020°    45°  3.80 kn      95.2%   5 m  [---------.] worst 95.0% at 00:00:10
    00:00:58  1:00  tack                                                         64 m  3.8 kn down to 1.2, cost 32.8 s
    00:01:58  0:48  port leg            10.0 kn 020°    45°  3.80 kn      95.0%   5 m  [----------] worst 95.0% at 00:01:58

    In [brackets], each mark is a tenth of a leg, from its start to its end:
      . 97% of target or more   - 90% or more   # less   ? no target

    == Setups, best first ==
    Setup  Of target   Port  Starboard  Scored  No target  Rejected  Tacks  Each cost
    bench      95.1%  95.0%      95.2%    1:36       0:00      0:10      1     32.8 s

    Like for like               bench
    upwind, 8 to 14 kn  95.1% in 1:36

    Careful: these scores include logs whose vane wasn't corrected: stall.csv

    """)
}

test "a capital letter in a setup's name doesn't change the ranking" with scenarios {
  log = filled_in(2, """
    0,3.8,335,0,37.04,12.97,bench
    38,3.8,335,0,37.04,12.97,Bench
    80,2,5,0,16.52,11.94,Bench
    82,2,35,0,-8.52,11.94,BENCH
    84,2,65,0,-33.94,11.50,BENCH
    86,3.7,65,0,-29.28,12.88,BENCH
    198,3.7,65,0,-29.28,12.88,bench
    236,2,35,0,-8.52,11.94,bench
    238,2,5,0,16.52,11.94,bench
    240,2,335,0,41.94,11.50,bench
    242,3.8,335,0,37.04,12.97,bench
    326,3.9,335,0,36.80,13.05,sling
    364,3.9,335,0,36.80,13.05,sling
    """)

  command = "report case.csv --targets targets.csv --mast 6"
  expect_printed(command, [("case.csv", log)], """
    == case.csv ==
    Samples: 183 (155 in legs, 18 in turns, 10 rejected)
    Vane: corrected. It read 4.0° to starboard, if the sailor pointed alike on both tacks.
          2 close-hauled tacks, with steady legs of 2:18 on port and 2:22 on starboard.

    Setup: bench
    Start     Time  Stretch                     Wind  Angle    Speed  Of target  Lost  Where
    00:00:00  0:10  rejected: settling
    00:00:10  1:08  starboard leg       10.0 kn 020°    45°  3.80 kn      95.3%   7 m  [---------.] worst 95.0% at 00:00:10
    00:01:18  0:18  tack                                                          6 m  3.8 kn down to 2.0, cost 2.9 s
    00:01:36  2:18  port leg            10.0 kn 020°    45°  3.70 kn      92.6%  21 m  [----------] worst 92.5% at 00:01:36
    00:03:54  0:18  tack                                                          5 m  3.7 kn down to 2.0, cost 2.7 s
    00:04:12  1:14  starboard leg       10.0 kn 020°    45°  3.80 kn      95.0%   8 m  [----------] worst 95.0% at 00:04:12

    Setup: sling
    Start     Time  Stretch                     Wind  Angle    Speed  Of target  Lost  Where
    00:05:26  0:10  rejected: settling
    00:05:36  0:28  starboard leg       10.0 kn 020°    45°  3.90 kn      97.5%   1 m  [..........]

    In [brackets], each mark is a tenth of a leg, from its start to its end:
      . 97% of target or more   - 90% or more   # less   ? no target

    == Setups, best first ==
    Setup  Of target   Port  Starboard  Scored  No target  Rejected  Tacks  Each cost
    sling      97.5%      -      97.5%    0:28       0:00      0:10      0          -
    bench      93.9%  92.6%      95.1%    4:40       0:00      0:10      2      2.8 s

    Like for like               sling          bench
    upwind, 8 to 14 kn  97.5% in 0:28  93.9% in 4:40

    """)
}

test "--vane takes a number from -20 to 20, and nothing else" with scenarios {
  command = each("report log --targets polar --mast 6", "samples log --mast 6")
  with_tool(() => {
    write_file("log", header)
    for figure in ["20", "-20", "+6.5", "-.5", "0"] {
      expect run_command("{command} --vane {figure}").exit_code == 0
    }

    for figure in ["", "20.1", "20.0000001", "-20.0000001", "port", "6,5", "nan", "inf", "-inf"] {
      refused = run_command("{command} --vane {figure}")
      expect refused.exit_code == 2 and refused.stdout == "" and refused.stderr.contains("--vane")
    }
  })
}

test "the verdict rounds a measured figure as it was typed, and only zero is straight"
    with scenarios {
  var boat = Boat {}
  boat.beat(legs: 2, seconds: 150)
  with_tool(() => {
    write_file("log", boat.log_text())
    for (figure, verdict) in [
      ("0.35", "corrected. It read 0.4° to starboard"),
      ("-6.25", "corrected. It read 6.3° to port"),
      ("-0.04", "corrected. It read 0.0° to port"),
      ("-0.0", "straight"),
    ] {
      expect report_on("log --vane {figure}").lines()[2] == "Vane: {verdict}, as you measured it."
    }
  })
}

test "a log with too little sailing for a measured figure is left as it was, and says so"
    with scenarios {
  flag = each("", "--made-good")
  var long = Boat { vane_offset: 5.0 }, short = Boat { vane_offset: 5.0 }
  long.beat(legs: 2, seconds: 150)
  short.beat(legs: 2, seconds: 100)
  with_tool(() => {
    write_file("long", long.log_text())
    write_file("short", short.log_text())
    expect report_on("short {flag} --vane 5")
      == report_on("short {flag}").replace("1 close-hauled tack, with steady legs", "Steady legs")
    expect report_on("long short {flag} --vane 5").ends_with("vane wasn't corrected: short\n")
    expect not report_on("long short {flag} --vane 0").contains("Careful:")
    expect run_command("samples short --mast 6 --vane 5") == CommandResult {
      stdout: run_command("samples short --mast 6").stdout,
      stderr: "truewind: --vane wasn't used, since a tack has too little steady sailing.\n",
    }
  })
}

test "report and samples both give a log the measured figure, or both leave it alone" (seed: u32)
    with scenarios {
  var rng = random.new(seed)
  figure = F64(simulator.any_between(edit rng, -20.0, 20.0))

  // It's upright, since samples this far apart can't follow a leaning masthead through a tack.
  var boat = Boat { wind_from: 90.0, vane_offset: figure, lean: 0.0, step_ms: 2000 }
  for leg in 0..1 + rng.below(4) {
    boat.turn_to((35.0 + 25.0 * rng.float()) * if leg % 2 == 0 { 1.0 } else { -1.0 })
    boat.hold(100 + rng.below(100))
  }

  with_tool(() => {
    write_file("log", boat.log_text())
    (report, sheet) =
      (report_on("log --vane {figure}"), run_command("samples log --mast 6 --vane {figure}"))
    is_used = report.lines()[2].ends_with("as you measured it.")
    has_scores = report.contains("Like for like")
    expect is_used == (sheet.stderr == "")
    expect report.contains("Careful:") == (has_scores and not is_used)
    if is_used {
      legs = report.lines().filter(line => line.contains(" leg "))
      expect not legs.is_empty() and legs.all(line => line.contains("10.0 kn 090°"))
      for line in sheet.stdout.lines()[1..] {
        expect line.split(',').get(3)?.to_float() is some(degrees) and degrees.is_near(90.0, 0.15)
      }
    } else {
      expect report.lines()[2] == "Vane: not corrected. That takes 2:00 on each tack."
      expect stretch_lines(report)[4..] == stretch_lines(report_on("log --vane 0"))[4..]
      expect sheet.stdout == run_command("samples log --mast 6 --vane 0").stdout
    }
  })
}

test "a vane that's measured straight shows an uneven sailor's weak side" with scenarios {
  log = filled_in(2, """
    0,3.7,338,0,31.01,12.99,bucket
    90,2.5,356.8,0,18.62,12.34,bucket
    92,2.5,15.6,0,3.52,12.49,bucket
    94,2.5,34.4,0,-11.53,12.44,bucket
    96,2.5,53.2,0,-26.74,12.17,bucket
    98,2.5,72,0,-42.31,11.71,bucket
    100,3.9,72,0,-38.08,12.78,bucket
    190,2.5,53.2,0,-26.74,12.17,bucket
    192,2.5,34.4,0,-11.53,12.44,bucket
    194,2.5,15.6,0,3.52,12.49,bucket
    196,2.5,356.8,0,18.62,12.34,bucket
    198,2.5,338,0,33.97,11.98,bucket
    200,3.7,338,0,31.01,12.99,bucket
    290,2.5,356.8,0,18.62,12.34,bucket
    292,2.5,15.6,0,3.52,12.49,bucket
    294,2.5,34.4,0,-11.53,12.44,bucket
    296,2.5,53.2,0,-26.74,12.17,bucket
    298,2.5,72,0,-42.31,11.71,bucket
    300,3.9,72,0,-38.08,12.78,bucket
    386,3.9,72,0,-38.08,12.78,bucket
    """)

  command = "report uneven.csv --targets targets.csv --mast 6 --made-good --vane 0"
  expect_printed(command, [("uneven.csv", log)], """
    == uneven.csv ==
    Samples: 194 (156 in legs, 33 in turns, 5 rejected)
    Vane: straight, as you measured it.
          Steady legs of 2:34 on port and 2:36 on starboard.

    Setup: bucket
    Start     Time  Stretch                     Wind  Angle  Best  Made good  Of best  By speed  By angle  Where
    00:00:00  0:10  rejected: settling
    00:00:10  1:18  starboard leg       10.0 kn 020°    42°   44°    2.75 kn    97.2%       3 m       0 m  [..........]
    00:01:28  0:22  tack                                                                                   lost 3 m, cost 2.1 s
    00:01:50  1:18  port leg            10.0 kn 020°    52°   44°    2.40 kn    84.9%       5 m      12 m  [##########] worst 84.9% at 00:01:50
    00:03:08  0:22  tack                                                                                   lost 1 m, cost 0.8 s
    00:03:30  1:18  starboard leg       10.0 kn 020°    42°   44°    2.75 kn    97.2%       3 m       0 m  [..........]
    00:04:48  0:22  tack                                                                                   lost 3 m, cost 2.1 s
    00:05:10  1:16  port leg            10.0 kn 020°    52°   44°    2.40 kn    84.9%       5 m      12 m  [##########] worst 84.9% at 00:05:10

    In [brackets], each mark is a tenth of a leg, from its start to its end:
      . 97% of best or more   - 90% or more   # less   ? no target

    == Upwind made good, best first ==
    Setup   Of best   Port  Starboard  By speed  By angle  Scored  No target  Tacks  Each cost
    bucket    91.1%  84.9%      97.2%      3.3%      5.6%    5:10       0:00      3      1.7 s

    Like for like              bucket
    upwind, 8 to 14 kn  91.1% in 5:10

    """)
}

test "a measured error isn't mixed up with a sailor's unevenness" with scenarios {
  log = filled_in(2, """
    0,3.72,338,0,35.97,13.00,bucket
    90,2.5,356.8,0,23.62,12.34,bucket
    92,2.5,15.6,0,8.52,12.49,bucket
    94,2.5,34.4,0,-6.53,12.44,bucket
    96,2.5,53.2,0,-21.74,12.17,bucket
    98,2.5,72,0,-37.31,11.71,bucket
    100,3.92,72,0,-33.03,12.79,bucket
    190,2.5,53.2,0,-21.74,12.17,bucket
    192,2.5,34.4,0,-6.53,12.44,bucket
    194,2.5,15.6,0,8.52,12.49,bucket
    196,2.5,356.8,0,23.62,12.34,bucket
    198,2.5,338,0,38.97,11.98,bucket
    200,3.72,338,0,35.97,13.00,bucket
    290,2.5,356.8,0,23.62,12.34,bucket
    292,2.5,15.6,0,8.52,12.49,bucket
    294,2.5,34.4,0,-6.53,12.44,bucket
    296,2.5,53.2,0,-21.74,12.17,bucket
    298,2.5,72,0,-37.31,11.71,bucket
    300,3.92,72,0,-33.03,12.79,bucket
    388,3.92,72,0,-33.03,12.79,bucket
    """)

  command = "report uneven.csv --targets targets.csv --mast 6 --vane 5"
  expect_printed(command, [("uneven.csv", log)], """
    == uneven.csv ==
    Samples: 195 (157 in legs, 33 in turns, 5 rejected)
    Vane: corrected. It read 5.0° to starboard, as you measured it.
          Steady legs of 2:36 on port and 2:36 on starboard.

    Setup: bucket
    Start     Time  Stretch                     Wind  Angle    Speed  Of target  Lost  Where
    00:00:00  0:10  rejected: settling
    00:00:10  1:18  starboard leg       10.0 kn 020°    42°  3.72 kn      98.1%   3 m  [..........]
    00:01:28  0:22  tack                                                          6 m  3.7 kn down to 2.5, cost 3.2 s
    00:01:50  1:18  port leg            10.0 kn 020°    52°  3.92 kn      95.8%   7 m  [----------] worst 95.8% at 00:01:50
    00:03:08  0:22  tack                                                          7 m  3.9 kn down to 2.5, cost 3.7 s
    00:03:30  1:18  starboard leg       10.0 kn 020°    42°  3.72 kn      98.1%   3 m  [..........]
    00:04:48  0:22  tack                                                          6 m  3.7 kn down to 2.5, cost 3.2 s
    00:05:10  1:18  port leg            10.0 kn 020°    52°  3.92 kn      95.8%   7 m  [----------] worst 95.8% at 00:05:10

    In [brackets], each mark is a tenth of a leg, from its start to its end:
      . 97% of target or more   - 90% or more   # less   ? no target

    == Setups, best first ==
    Setup   Of target   Port  Starboard  Scored  No target  Rejected  Tacks  Each cost
    bucket      96.9%  95.8%      98.1%    5:12       0:00      0:10      3      3.4 s

    Like for like              bucket
    upwind, 8 to 14 kn  96.9% in 5:12

    """)
}

fn one_tack_log() -> Text {
  filled_in(2, """
    0,3.71,336,0,26.00,12.93,bench
    160,2.5,354.4,0,14.06,12.30,bench
    162,2.5,12.8,0,-0.74,12.48,bench
    164,2.5,31.2,0,-15.47,12.46,bench
    166,2.5,49.6,0,-30.31,12.24,bench
    168,2.5,68,0,-45.46,11.82,bench
    170,3.67,68,0,-42.15,12.75,bench
    328,3.67,68,0,-42.15,12.75,bench
    """)
}

test "a measured error corrects a log with a single tack" with scenarios {
  command = "report one-tack.csv --targets targets.csv --mast 6 --vane -6.5"
  expect_printed(command, [("one-tack.csv", one_tack_log())], """
    == one-tack.csv ==
    Samples: 165 (149 in legs, 11 in turns, 5 rejected)
    Vane: corrected. It read 6.5° to port, as you measured it.
          Steady legs of 2:28 on port and 2:28 on starboard.

    Setup: bench
    Start     Time  Stretch                     Wind  Angle    Speed  Of target  Lost  Where
    00:00:00  0:10  rejected: settling
    00:00:10  2:28  starboard leg       10.0 kn 020°    44°  3.71 kn      94.4%  17 m  [----------] worst 94.3% at 00:00:10
    00:02:38  0:22  tack                                                          6 m  3.7 kn down to 2.5, cost 3.3 s
    00:03:00  2:28  port leg            10.0 kn 020°    48°  3.67 kn      90.8%  28 m  [----------] worst 90.8% at 00:03:00

    In [brackets], each mark is a tenth of a leg, from its start to its end:
      . 97% of target or more   - 90% or more   # less   ? no target

    == Setups, best first ==
    Setup  Of target   Port  Starboard  Scored  No target  Rejected  Tacks  Each cost
    bench      92.6%  90.8%      94.4%    4:56       0:00      0:10      1      3.3 s

    Like for like               bench
    upwind, 8 to 14 kn  92.6% in 4:56

    """)
}

test "a measured error corrects a log whose tacks disagree" with scenarios {
  log = filled_in(2, """
    0,3.51,340,0,32.92,12.89,sling
    90,2.5,359.2,0,19.68,12.37,sling
    92,2.5,18.4,0,4.28,12.50,sling
    94,2.5,37.6,0,-11.11,12.41,sling
    96,2.5,56.8,0,-26.69,12.09,sling
    98,2.5,76,0,-42.69,11.58,sling
    100,3.91,76,0,-38.10,12.61,sling
    190,2.5,53.8,0,-24.23,12.16,sling
    192,2.5,31.6,0,-6.29,12.46,sling
    194,2.5,9.4,0,11.49,12.47,sling
    196,2.5,347.2,0,29.41,12.18,sling
    198,2.5,325,0,47.85,11.62,sling
    200,3.91,325,0,43.34,12.65,sling
    290,2.5,344,0,32.03,12.11,sling
    292,2.5,3,0,16.62,12.41,sling
    294,2.5,22,0,1.40,12.50,sling
    296,2.5,41,0,-13.85,12.37,sling
    298,2.5,60,0,-29.32,12.02,sling
    300,3.51,60,0,-26.92,12.89,sling
    388,3.51,60,0,-26.92,12.89,sling
    """)

  command = "report wandering.csv --targets targets.csv --mast 6 --vane 3"
  expect_printed(command, [("wandering.csv", log)], """
    == wandering.csv ==
    Samples: 195 (157 in legs, 33 in turns, 5 rejected)
    Vane: corrected. It read 3.0° to starboard, as you measured it.
          Steady legs of 2:36 on port and 2:36 on starboard.

    Setup: sling
    Start     Time  Stretch                     Wind  Angle    Speed  Of target  Lost  Where
    00:00:00  0:10  rejected: settling
    00:00:10  1:18  starboard leg       10.0 kn 020°    40°  3.51 kn      95.9%   6 m  [---------.] worst 95.7% at 00:00:10
    00:01:28  0:22  tack                                                          5 m  3.5 kn down to 2.5, cost 2.8 s
    00:01:50  1:18  port leg            10.0 kn 020°    56°  3.91 kn      94.3%   9 m  [----------] worst 94.3% at 00:01:50
    00:03:08  0:22  tack                                                          7 m  3.9 kn down to 2.5, cost 3.6 s
    00:03:30  1:18  starboard leg       10.0 kn 020°    55°  3.91 kn      94.6%   9 m  [----------] worst 94.6% at 00:03:30
    00:04:48  0:22  tack                                                          7 m  3.9 kn down to 2.5, cost 3.7 s
    00:05:10  1:18  port leg            10.0 kn 020°    40°  3.51 kn      95.7%   6 m  [----------] worst 95.7% at 00:05:10

    In [brackets], each mark is a tenth of a leg, from its start to its end:
      . 97% of target or more   - 90% or more   # less   ? no target

    == Setups, best first ==
    Setup  Of target   Port  Starboard  Scored  No target  Rejected  Tacks  Each cost
    sling      95.1%  95.0%      95.2%    5:12       0:00      0:10      3      3.4 s

    Like for like               sling
    upwind, 8 to 14 kn  95.1% in 5:12

    """)
}

test "the largest measured error corrects every log of a report" with scenarios {
  monday = filled_in(2, """
    0,3.71,313,0,12.45,14.96,bucket
    90,2.5,331.8,0,-0.74,14.33,bucket
    92,2.5,350.6,0,-16.36,14.49,bucket
    94,2.5,9.4,0,-31.93,14.43,bucket
    96,2.5,28.2,0,-47.65,14.16,bucket
    98,2.5,47,0,-63.72,13.68,bucket
    100,3.91,47,0,-59.93,14.73,bucket
    190,2.5,28.2,0,-47.65,14.16,bucket
    192,2.5,9.4,0,-31.93,14.43,bucket
    194,2.5,350.6,0,-16.36,14.49,bucket
    196,2.5,331.8,0,-0.74,14.33,bucket
    198,2.5,313,0,15.12,13.96,bucket
    200,3.71,313,0,12.45,14.96,bucket
    290,2.5,331.8,0,-0.74,14.33,bucket
    292,2.5,350.6,0,-16.36,14.49,bucket
    294,2.5,9.4,0,-31.93,14.43,bucket
    296,2.5,28.2,0,-47.65,14.16,bucket
    298,2.5,47,0,-63.72,13.68,bucket
    300,3.91,47,0,-59.93,14.73,bucket
    388,3.91,47,0,-59.93,14.73,bucket
    """)

  tuesday = filled_in(2, """
    0,3.71,156,0,9.78,10.49,bench
    160,2.5,174.4,0,-0.72,9.81,bench
    162,2.5,192.8,0,-14.60,9.99,bench
    164,2.5,211.2,0,-28.41,9.96,bench
    166,2.5,229.6,0,-42.33,9.75,bench
    168,2.5,248,0,-56.55,9.36,bench
    170,3.67,248,0,-52.68,10.32,bench
    328,3.67,248,0,-52.68,10.32,bench
    """)

  command = "report monday.csv tuesday.csv --targets targets.csv --mast 6 --made-good --vane -20"
  expect_printed(command, [("monday.csv", monday), ("tuesday.csv", tuesday)], """
    == monday.csv ==
    Samples: 195 (157 in legs, 33 in turns, 5 rejected)
    Vane: corrected. It read 20.0° to port, as you measured it.
          Steady legs of 2:36 on port and 2:36 on starboard.

    Setup: bucket
    Start     Time  Stretch                     Wind  Angle  Best  Made good  Of best  By speed  By angle  Where
    00:00:00  0:10  rejected: settling
    00:00:10  1:18  starboard leg       12.0 kn 355°    42°   43°    2.76 kn    92.7%       8 m       0 m  [----------] worst 92.7% at 00:00:10
    00:01:28  0:22  tack                                                                                   lost 3 m, cost 2.1 s
    00:01:50  1:18  port leg            12.0 kn 355°    52°   43°    2.41 kn    80.9%       9 m      13 m  [##########] worst 80.9% at 00:01:50
    00:03:08  0:22  tack                                                                                   lost 1 m, cost 0.8 s
    00:03:30  1:18  starboard leg       12.0 kn 355°    42°   43°    2.76 kn    92.7%       8 m       0 m  [----------] worst 92.7% at 00:03:30
    00:04:48  0:22  tack                                                                                   lost 3 m, cost 2.1 s
    00:05:10  1:18  port leg            12.0 kn 355°    52°   43°    2.41 kn    80.9%       9 m      13 m  [##########] worst 80.9% at 00:05:10

    == tuesday.csv ==
    Samples: 165 (149 in legs, 11 in turns, 5 rejected)
    Vane: corrected. It read 20.0° to port, as you measured it.
          Steady legs of 2:28 on port and 2:28 on starboard.

    Setup: bench
    Start     Time  Stretch                    Wind  Angle  Best  Made good  Of best  By speed  By angle  Where
    00:00:00  0:10  rejected: settling
    00:00:10  2:28  starboard leg       7.5 kn 200°    44°   45°    2.67 kn   100.6%      -2 m       0 m  [..........]
    00:02:38  0:22  tack                                                                                  lost 2 m, cost 1.7 s
    00:03:00  2:28  port leg            7.5 kn 200°    48°   45°    2.46 kn    92.6%       6 m       9 m  [----------] worst 92.6% at 00:03:00

    In [brackets], each mark is a tenth of a leg, from its start to its end:
      . 97% of best or more   - 90% or more   # less   ? no target

    == Upwind made good, best first ==
    Setup   Of best   Port  Starboard  By speed  By angle  Scored  No target  Tacks  Each cost
    bench     96.6%  92.6%     100.6%      1.1%      2.3%    4:56       0:00      1      1.7 s
    bucket    86.8%  80.9%      92.7%      7.5%      5.7%    5:12       0:00      3      1.7 s

    Like for like               bench         bucket
    upwind, under 8 kn  96.6% in 4:56              -
    upwind, 8 to 14 kn              -  86.8% in 5:12

    """)
}

test "samples prints the wind that a measured error gives" with scenarios {
  log = filled_in(5, """
    0,3.7,316.5,0,36.53,12.92,bench
    160,2.5,2.5,0,2.40,12.50,bench
    165,2.5,48.5,0,-34.96,11.82,bench
    170,3.66,48.5,0,-31.68,12.74,bench
    325,3.66,48.5,0,-31.68,12.74,bench
    """)

  command = "samples one-tack.csv --mast 6 --vane 4"
  expect_printed(command, [("one-tack.csv", log)], """
    time,true_speed,true_angle,true_direction,stretch,kind
    0.000,10.00,44.01,0.51,1,rejected: settling
    5.000,10.00,44.01,0.51,1,rejected: settling
    10.000,10.00,44.01,0.51,2,starboard leg
    15.000,10.00,44.01,0.51,2,starboard leg
    20.000,10.00,44.01,0.51,2,starboard leg
    25.000,10.00,44.01,0.51,2,starboard leg
    30.000,10.00,44.01,0.51,2,starboard leg
    35.000,10.00,44.01,0.51,2,starboard leg
    40.000,10.00,44.01,0.51,2,starboard leg
    45.000,10.00,44.01,0.51,2,starboard leg
    50.000,10.00,44.01,0.51,2,starboard leg
    55.000,10.00,44.01,0.51,2,starboard leg
    60.000,10.00,44.01,0.51,2,starboard leg
    65.000,10.00,44.01,0.51,2,starboard leg
    70.000,10.00,44.01,0.51,2,starboard leg
    75.000,10.00,44.01,0.51,2,starboard leg
    80.000,10.00,44.01,0.51,2,starboard leg
    85.000,10.00,44.01,0.51,2,starboard leg
    90.000,10.00,44.01,0.51,2,starboard leg
    95.000,10.00,44.01,0.51,2,starboard leg
    100.000,10.00,44.01,0.51,2,starboard leg
    105.000,10.00,44.01,0.51,2,starboard leg
    110.000,10.00,44.01,0.51,2,starboard leg
    115.000,10.00,44.01,0.51,2,starboard leg
    120.000,10.00,44.01,0.51,2,starboard leg
    125.000,10.00,44.01,0.51,2,starboard leg
    130.000,10.00,44.01,0.51,2,starboard leg
    135.000,10.00,44.01,0.51,2,starboard leg
    140.000,10.00,44.01,0.51,2,starboard leg
    145.000,10.00,44.01,0.51,2,starboard leg
    150.000,10.00,44.01,0.51,2,starboard leg
    155.000,10.00,44.01,0.51,3,tack
    160.000,10.00,-2.00,0.50,3,tack
    165.000,10.00,-48.00,0.50,3,tack
    170.000,10.00,-48.01,0.49,3,tack
    175.000,10.00,-48.01,0.49,3,tack
    180.000,10.00,-48.01,0.49,4,port leg
    185.000,10.00,-48.01,0.49,4,port leg
    190.000,10.00,-48.01,0.49,4,port leg
    195.000,10.00,-48.01,0.49,4,port leg
    200.000,10.00,-48.01,0.49,4,port leg
    205.000,10.00,-48.01,0.49,4,port leg
    210.000,10.00,-48.01,0.49,4,port leg
    215.000,10.00,-48.01,0.49,4,port leg
    220.000,10.00,-48.01,0.49,4,port leg
    225.000,10.00,-48.01,0.49,4,port leg
    230.000,10.00,-48.01,0.49,4,port leg
    235.000,10.00,-48.01,0.49,4,port leg
    240.000,10.00,-48.01,0.49,4,port leg
    245.000,10.00,-48.01,0.49,4,port leg
    250.000,10.00,-48.01,0.49,4,port leg
    255.000,10.00,-48.01,0.49,4,port leg
    260.000,10.00,-48.01,0.49,4,port leg
    265.000,10.00,-48.01,0.49,4,port leg
    270.000,10.00,-48.01,0.49,4,port leg
    275.000,10.00,-48.01,0.49,4,port leg
    280.000,10.00,-48.01,0.49,4,port leg
    285.000,10.00,-48.01,0.49,4,port leg
    290.000,10.00,-48.01,0.49,4,port leg
    295.000,10.00,-48.01,0.49,4,port leg
    300.000,10.00,-48.01,0.49,4,port leg
    305.000,10.00,-48.01,0.49,4,port leg
    310.000,10.00,-48.01,0.49,4,port leg
    315.000,10.00,-48.01,0.49,4,port leg
    320.000,10.00,-48.01,0.49,4,port leg
    325.000,10.00,-48.01,0.49,4,port leg

    """)
}

test "a wrong --vane stops a log that could be used" with scenarios {
  command = each(
    "report one-tack.csv --targets polar --mast 6 --vane 20.1",
    "samples one-tack.csv --mast 6 --vane port",
  )
  with_tool(() => {
    write_file("polar", dinghy_table)
    write_file("one-tack.csv", one_tack_log())
    refused = run_command(command)
    expect refused.exit_code == 2 and refused.stdout == "" and refused.stderr.contains("--vane")
  })
}

const light_wind_table = "angle/wind,4,16\n30,2.2,3.4\n45,3,4.2\n90,3.6,4.8\n180,2.5,4.4\n"

test "rolling on port isn't taken for an uneven sailor" with scenarios {
  lap = """
    0,3.1,330,0,37.45,8.34,bench
    60,3.1,70,0,-29.45,8.34,bench
    64,3.1,70,0,-20.51,7.65,bench
    65,3.1,70,14,-28.66,8.26,bench
    ,3.1,70,0,-42.95,10.19,bench
    ,3.1,70,-14,-28.66,8.26,bench
    ,3.1,70,0,-10.09,7.17,bench
    116,3.1,70,0,-20.51,7.65,bench
    117,3.1,70,0,-29.45,8.34,bench
    119,3.1,70,0,-29.45,8.34,bench
    """

  log = filled_in(1, lap, laps: 4)
  command = "report roll.csv --targets targets.csv --mast 6"
  expect_printed(command, [("roll.csv", log), ("targets.csv", light_wind_table)], """
    == roll.csv ==
    Samples: 480 (330 in legs, 140 in turns, 10 rejected)
    Vane: corrected. It read 4.0° to starboard, if the sailor pointed alike on both tacks.
          7 close-hauled tacks, with steady legs of 2:44 on port and 2:45 on starboard.

    Setup: bench
    Start     Time  Stretch                    Wind  Angle    Speed  Of target  Lost  Where
    00:00:00  0:10  rejected: settling
    00:00:10  0:45  starboard leg       6.0 kn 020°    50°  3.10 kn      94.9%   4 m  [----------] worst 94.9% at 00:00:10
    00:00:55  0:20  tack                                                         0 m  3.1 kn down to 3.1, cost 0.0 s
    00:01:15  0:40  port leg            6.0 kn 020°    50°  3.10 kn      94.9%   3 m  [----------] worst 94.9% at 00:01:15
    00:01:55  0:20  tack                                                         0 m  3.1 kn down to 3.1, cost 0.0 s
    00:02:15  0:40  starboard leg       6.0 kn 020°    50°  3.10 kn      94.9%   3 m  [----------] worst 94.9% at 00:02:15
    00:02:55  0:20  tack                                                         0 m  3.1 kn down to 3.1, cost 0.0 s
    00:03:15  0:40  port leg            6.0 kn 020°    50°  3.10 kn      94.9%   3 m  [----------] worst 94.9% at 00:03:15
    00:03:55  0:20  tack                                                         0 m  3.1 kn down to 3.1, cost 0.0 s
    00:04:15  0:40  starboard leg       6.0 kn 020°    50°  3.10 kn      94.9%   3 m  [----------] worst 94.9% at 00:04:15
    00:04:55  0:20  tack                                                         0 m  3.1 kn down to 3.1, cost 0.0 s
    00:05:15  0:40  port leg            6.0 kn 020°    50°  3.10 kn      94.9%   3 m  [----------] worst 94.9% at 00:05:15
    00:05:55  0:20  tack                                                         0 m  3.1 kn down to 3.1, cost 0.0 s
    00:06:15  0:40  starboard leg       6.0 kn 020°    50°  3.10 kn      94.9%   3 m  [----------] worst 94.9% at 00:06:15
    00:06:55  0:20  tack                                                         0 m  3.1 kn down to 3.1, cost 0.0 s
    00:07:15  0:44  port leg            6.0 kn 020°    50°  3.10 kn      94.9%   4 m  [----------] worst 94.9% at 00:07:15

    In [brackets], each mark is a tenth of a leg, from its start to its end:
      . 97% of target or more   - 90% or more   # less   ? no target

    == Setups, best first ==
    Setup  Of target   Port  Starboard  Scored  No target  Rejected  Tacks  Each cost
    bench      94.9%  94.9%      94.9%    5:29       0:00      0:10      7      0.0 s

    Like for like               bench
    upwind, under 8 kn  94.9% in 5:29

    """)
}

test "rolling on port doesn't move the estimate from three tacks" with scenarios {
  lap = """
    0,3.11,330,0,30.41,8.35,bench
    92,3.11,70,0,-36.41,8.35,bench
    96,3.11,70,0,-27.48,7.65,bench
    97,3.11,70,14,-35.63,8.27,bench
    ,3.11,70,0,-49.90,10.20,bench
    ,3.11,70,-14,-35.63,8.27,bench
    ,3.11,70,0,-17.07,7.18,bench
    180,3.11,70,0,-27.48,7.65,bench
    181,3.11,70,0,-36.41,8.35,bench
    183,3.11,70,0,-36.41,8.35,bench
    """

  log = filled_in(1, lap, laps: 2)
  command = "report roll.csv --targets targets.csv --mast 6"
  expect_printed(command, [("roll.csv", log), ("targets.csv", light_wind_table)], """
    == roll.csv ==
    Samples: 368 (298 in legs, 60 in turns, 10 rejected)
    Vane: corrected. It read 3.0° to port, if the sailor pointed alike on both tacks.
          3 close-hauled tacks, with steady legs of 2:28 on port and 2:29 on starboard.

    Setup: bench
    Start     Time  Stretch                    Wind  Angle    Speed  Of target  Lost  Where
    00:00:00  0:10  rejected: settling
    00:00:10  1:17  starboard leg       6.0 kn 020°    50°  3.11 kn      95.2%   6 m  [----------] worst 95.2% at 00:00:10
    00:01:27  0:20  tack                                                         0 m  3.1 kn down to 3.1, cost 0.0 s
    00:01:47  1:12  port leg            6.0 kn 020°    50°  3.11 kn      95.2%   6 m  [----------] worst 95.2% at 00:01:47
    00:02:59  0:20  tack                                                         0 m  3.1 kn down to 3.1, cost 0.0 s
    00:03:19  1:12  starboard leg       6.0 kn 020°    50°  3.11 kn      95.2%   6 m  [----------] worst 95.2% at 00:03:19
    00:04:31  0:20  tack                                                         0 m  3.1 kn down to 3.1, cost 0.0 s
    00:04:51  1:16  port leg            6.0 kn 020°    50°  3.11 kn      95.2%   6 m  [----------] worst 95.2% at 00:04:51

    In [brackets], each mark is a tenth of a leg, from its start to its end:
      . 97% of target or more   - 90% or more   # less   ? no target

    == Setups, best first ==
    Setup  Of target   Port  Starboard  Scored  No target  Rejected  Tacks  Each cost
    bench      95.2%  95.2%      95.2%    4:57       0:00      0:10      3      0.0 s

    Like for like               bench
    upwind, under 8 kn  95.2% in 4:57

    """)
}

test "a measured error corrects a log with a long stall between its tacks" with scenarios {
  log = filled_in(2, """
    0,3.9,332,0,43.06,12.94,bench
    140,0,20,0,8.00,10.00,bench
    240,3.9,68,0,-27.06,12.94,bench
    378,3.9,68,0,-27.06,12.94,bench
    """)

  command = "report irons.csv --targets targets.csv --mast 6 --vane 8"
  expect_printed(command, [("irons.csv", log)], """
    == irons.csv ==
    Samples: 190 (126 in legs, 0 in turns, 64 rejected)
    Vane: corrected. It read 8.0° to starboard, as you measured it.
          Steady legs of 2:04 on port and 2:06 on starboard.

    Setup: bench
    Start     Time  Stretch                     Wind  Angle    Speed  Of target  Lost  Where
    00:00:00  0:10  rejected: settling
    00:00:10  2:06  starboard leg       10.0 kn 020°    48°  3.90 kn      96.5%   9 m  [----------] worst 96.5% at 00:00:10
    00:02:16  0:04  rejected: unsteady
    00:02:20  1:40  rejected: stopped
    00:04:00  0:04  rejected: unsteady
    00:04:04  0:10  rejected: settling
    00:04:14  2:04  port leg            10.0 kn 020°    48°  3.90 kn      96.5%   9 m  [----------] worst 96.5% at 00:04:14

    In [brackets], each mark is a tenth of a leg, from its start to its end:
      . 97% of target or more   - 90% or more   # less   ? no target

    == Setups, best first ==
    Setup  Of target   Port  Starboard  Scored  No target  Rejected  Tacks  Each cost
    bench      96.5%  96.5%      96.5%    4:10       0:00      2:08      0          -

    Like for like               bench
    upwind, 8 to 14 kn  96.5% in 4:10

    """)
}

test "reaches and runs count toward a measured error, and a short beat isn't enough"
    with scenarios {
  round = filled_in(1, """
    0,4.21,280,0,69.90,10.15,sling
    70,3.81,230,0,128.13,6.97,sling
    160,3.71,170,0,-140.71,7.04,sling
    295,3.71,170,0,-140.71,7.04,sling
    """)

  short = filled_in(1, """
    0,3.91,332,0,29.03,12.95,bench
    134,3.91,68,0,-41.03,12.95,bench
    266,3.91,68,0,-41.03,12.95,bench
    """)

  command = "report round.csv short.csv --targets targets.csv --mast 6 --vane -6"
  expect_printed(command, [("round.csv", round), ("short.csv", short)], """
    == round.csv ==
    Samples: 296 (250 in legs, 36 in turns, 10 rejected)
    Vane: corrected. It read 6.0° to port, as you measured it.
          Steady legs of 2:01 on port and 2:08 on starboard.

    Setup: sling
    Start     Time  Stretch                     Wind  Angle    Speed  Of target  Lost  Where
    00:00:00  0:10  rejected: settling
    00:00:10  0:56  starboard leg       10.0 kn 020°   100°  4.21 kn      93.6%   8 m  [----------] worst 93.6% at 00:00:10
    00:01:06  0:18  course change
    00:01:24  1:12  starboard leg       10.0 kn 020°   150°  3.81 kn      95.3%   7 m  [----------] worst 95.2% at 00:01:24
    00:02:36  0:18  gybe                                                          0 m  3.8 kn down to 3.7, cost 0.1 s
    00:02:54  2:01  port leg            10.0 kn 020°   150°  3.71 kn      92.7%  18 m  [----------] worst 92.7% at 00:02:54

    == short.csv ==
    Samples: 267 (237 in legs, 20 in turns, 10 rejected)
    Vane: not corrected. That takes 2:00 on each tack.
          Steady legs of 1:57 on port and 1:59 on starboard.

    Setup: bench
    Start     Time  Stretch                     Wind  Angle    Speed  Of target   Lost  Where
    00:00:00  0:10  rejected: settling
    00:00:10  1:59  starboard leg        9.7 kn 012°    40°  3.91 kn     106.9%  -15 m  [..........]
    00:02:09  0:20  tack                                                           0 m  3.9 kn down to 3.9, cost 0.0 s
    00:02:29  1:57  port leg            10.3 kn 013°    55°  3.91 kn      93.7%   16 m  [----------] worst 93.7% at 00:02:29

    In [brackets], each mark is a tenth of a leg, from its start to its end:
      . 97% of target or more   - 90% or more   # less   ? no target

    == Setups, best first ==
    Setup  Of target   Port  Starboard  Scored  No target  Rejected  Tacks  Each cost
    bench      99.9%  93.7%     106.9%    3:56       0:00      0:10      1      0.0 s
    sling      93.7%  92.7%      94.5%    4:09       0:00      0:10      0          -

    Like for like                 bench          sling
    upwind, 8 to 14 kn    99.9% in 3:56              -
    reaching, 8 to 14 kn              -  93.6% in 0:56
    downwind, 8 to 14 kn              -  93.7% in 3:13

    Careful: these scores include logs whose vane wasn't corrected: short.csv

    """)
}

test "a dead wind sensor's leg isn't scored" with scenarios {
  log = filled_in(1, """
    0,3.9,332,0,35.06,12.94,bench
    30,3.9,332,0,35.06,0,bench
    31,3.9,332,0,35.06,12.94,bench
    60,3.9,332,0,35.06,0,bench
    110,3.9,332,0,35.06,12.94,bench
    159,3.9,332,0,35.06,12.94,bench
    """)

  command = "report dead.csv --targets targets.csv --mast 6"
  expect_printed(command, [("dead.csv", log)], """
    == dead.csv ==
    Samples: 109 (89 in legs, 0 in turns, 20 rejected)
    Skipped line 32 and 50 more like it: wind_speed is 0 while the boat is moving.
    Vane: not corrected. That takes 2:00 on each tack.
          0 close-hauled tacks, with steady legs of 0:00 on port and 0:00 on starboard.

    Setup: bench
    Start     Time  Stretch                     Wind  Angle    Speed  Of target  Lost  Where
    00:00:00  0:10  rejected: settling
    00:00:10  0:49  starboard leg       10.0 kn 020°    48°  3.90 kn      96.5%   4 m  [----------] worst 96.5% at 00:00:20
    00:01:50  0:10  rejected: settling
    00:02:00  0:39  starboard leg       10.0 kn 020°    48°  3.90 kn      96.5%   3 m  [----------] worst 96.5% at 00:02:00

    In [brackets], each mark is a tenth of a leg, from its start to its end:
      . 97% of target or more   - 90% or more   # less   ? no target

    == Setups, best first ==
    Setup  Of target  Port  Starboard  Scored  No target  Rejected  Tacks  Each cost
    bench      96.5%     -      96.5%    1:28       0:00      0:20      0          -

    Like for like               bench
    upwind, 8 to 14 kn  96.5% in 1:28

    Careful: these scores include logs whose vane wasn't corrected: dead.csv

    """)
}

test "samples skips a wind of exactly 0, unless the boat has stopped" with scenarios {
  with_tool(() => {
    write_file(
      "dead.csv",
      """
        time,speed,heading,lean,wind_angle,wind_speed,setup
        0,3,20,0,90,4,bench
        1,0.5,20,0,90,0,bench
        2,3,20,0,90,0.00,bench
        3,3,20,0,90,4,bench
        10,0.49,20,0,90,0,bench
        20,3,20,0,90,0.1,bench

        """,
    )

    expect run_command("samples dead.csv --mast 6") == CommandResult {
      stdout: """
        time,true_speed,true_angle,true_direction,stretch,kind
        0.000,5.00,126.87,146.87,1,rejected: too short
        3.000,5.00,126.87,146.87,1,rejected: too short
        10.000,0.49,180.00,200.00,2,rejected: stopped
        20.000,3.00,178.09,198.09,3,rejected: too short

        """,
      stderr: "truewind: Skipped line 3 and 1 more like it: wind_speed is 0 while the boat is moving.\n",
    }
  })
}

test "a Turkish name in capitals is the same setup, and keeps its tack" with scenarios {
  log = filled_in(1, """
    0,3.9,332,0,35.06,12.94,Kırmızı
    50,3.62,68,0,-35.78,12.71,KIRMIZI
    100,3.5,68,0,-36.10,12.61,ipek
    140,3.5,68,0,-36.10,12.61,İPEK
    179,3.5,68,0,-36.10,12.61,İPEK
    """)

  command = "report names.csv --targets targets.csv --mast 6"
  expect_printed(command, [("names.csv", log)], """
    == names.csv ==
    Samples: 180 (140 in legs, 20 in turns, 20 rejected)
    Vane: not corrected. That takes 2:00 on each tack.
          1 close-hauled tack, with steady legs of 0:35 on port and 0:35 on starboard.

    Setup: Kırmızı
    Start     Time  Stretch                     Wind  Angle    Speed  Of target  Lost  Where
    00:00:00  0:10  rejected: settling
    00:00:10  0:35  starboard leg       10.0 kn 020°    48°  3.90 kn      96.5%   3 m  [----------] worst 96.5% at 00:00:10
    00:00:45  0:20  tack                                                          1 m  3.9 kn down to 3.6, cost 0.4 s
    00:01:05  0:35  port leg            10.0 kn 020°    48°  3.62 kn      89.6%   8 m  [##########] worst 89.6% at 00:01:05

    Setup: ipek
    Start     Time  Stretch                     Wind  Angle    Speed  Of target  Lost  Where
    00:01:40  0:10  rejected: settling
    00:01:50  1:09  port leg            10.0 kn 020°    48°  3.50 kn      86.6%  19 m  [##########] worst 86.6% at 00:01:50

    In [brackets], each mark is a tenth of a leg, from its start to its end:
      . 97% of target or more   - 90% or more   # less   ? no target

    == Setups, best first ==
    Setup    Of target   Port  Starboard  Scored  No target  Rejected  Tacks  Each cost
    Kırmızı      93.1%  89.6%      96.5%    1:10       0:00      0:10      1      0.4 s
    ipek         86.6%  86.6%          -    1:09       0:00      0:10      0          -

    Like for like             Kırmızı           ipek
    upwind, 8 to 14 kn  93.1% in 1:10  86.6% in 1:09

    Careful: these scores include logs whose vane wasn't corrected: names.csv

    """)
}
