// These tests run the real main on a simulated machine.
import random
import unicode
import server/scenarios { CommandResult, run_command, write_file }
import ./simulator { Boat, any_outing }

pub const header = "time,speed,heading,lean,wind_angle,wind_speed"

// The target is 0.4 times the wind's speed, at any angle.
const polar_table = "twa,5,15\n30,2,6\n180,2,6\n"

pub const dinghy_table = "angle/wind,6,16\n30,2.6,3.6\n45,3.6,4.6\n90,4.2,5.2\n180,3.1,4.6\n"

pub fn with_tool(scene: fn()) {
  scenarios.run(main, autostart: false, files: [("polar", polar_table)], scene)
}

pub fn report_on(logs: Str) -> Text {
  ran = run_command("report {logs} --targets polar --mast 6")
  expect ran.exit_code == 0 and ran.stderr == ""
  ran.stdout
}

// The command has to succeed, and `expected` is all that it prints. The file targets.csv holds
// `dinghy_table`, unless it's one of `files`.
pub fn expect_printed(command: Str, files: [(Str, Text)], expected: Str) {
  with_tool(() => {
    write_file("targets.csv", dinghy_table)
    for (name, text) in files { write_file("{name}", text) }
    expect run_command(command) == CommandResult { stdout: expected }
  })
}

// A log with a sample every `step` seconds, which repeats each line's readings until the next time
// that's given. A line with no time takes turns with those above it. The last line is the last
// sample, unless the whole lap is sailed again.
pub fn filled_in(step: Int, changes: Str, laps: Size = 1) -> Text {
  var samples = List<Text>(), in_turn = List<Text>()
  for line in changes.lines() {
    (time, some(readings)) = line.cut(',') else panic("a line has a time and readings")
    if time.to_int() is some(until) {
      for turn in 0..until.ceil_div(step) - samples.size {
        samples.push(in_turn[turn % in_turn.size])
      }

      in_turn.clear()
    }

    in_turn.push(readings)
  }

  var text = "{header},setup\n"
  for at, readings in (samples + in_turn).repeat(laps) { text.add("{at * step},{readings}\n") }
  text
}

// The words that come before the legend, as far as each table's Angle column.
pub fn stretch_lines(report: Str) -> List<Text> {
  report.cut_text("In [brackets]").0.lines().map(line => {
    words = line.words().list()
    count = if words.get(3) == "leg" {
      8
    } else if words.get(2) is some("tack" | "gybe" | "Stretch") {
      3
    } else {
      words.size
    }

    words[..count].join(" ")
  })
}

test "samples prints the wind, and warns of skipped lines" with scenarios {
  with_tool(() => {
    write_file("log", "\u{feff}{header}\r\n0.5,3,270,0,53.13,5\r\n1,3\r\n2,3")
    expect run_command("samples log --mast 6") == CommandResult {
      stdout: "time,true_speed,true_angle,true_direction,stretch,kind\n"
        + "0.500,4.00,90.00,0.00,1,rejected: too short\n",
      stderr: "truewind: Skipped line 3 and 1 more like it: its cells don't match the header's.\n",
    }
  })
}

test "a log that can't be used is named" with scenarios {
  with_tool(() => {
    write_file("log", "time,speed\n")
    expect run_command("samples log --mast 6") == CommandResult {
      exit_code: 1,
      stderr: "truewind: log: the header has no column named heading\n",
    }

    expect run_command("samples x --mast 6")
      == CommandResult { exit_code: 2, stderr: "truewind: x: no such file or folder\n" }
  })
}

test "the mast's height is required, and has a range" with scenarios {
  with_tool(() => {
    write_file("log", header)
    for options in ["", " --mast -1", " --mast 101", " --mast nan"] {
      refused = run_command("samples log{options}")
      expect refused.exit_code == 2 and refused.stderr.contains("--mast")
    }
  })
}

test "the report shows the vane, and where speed was lost" with scenarios {
  var boat = Boat { vane_offset: -5.0, time: 36_000_000 }
  boat.beat(legs: 3, seconds: 150)
  for at in 220..230 { boat.poses[at].speed = 3.0 }

  with_tool(() => {
    write_file("log", boat.log_text())
    expect report_on("log").starts_with("""
      == log ==
      Samples: 466 (418 in legs, 38 in turns, 10 rejected)
      Vane: corrected. It read 5.0° to port, if the sailor pointed alike on both tacks.
            2 close-hauled tacks, with steady legs of 2:19 on port and 4:38 on starboard.

      Setup: seat
      Start     Time  Stretch                     Wind  Angle    Speed  Of target  Lost  Where
      10:00:00  0:10  rejected: settling
      10:00:10  2:20  starboard leg       10.0 kn 000°    45°  4.00 kn     100.0%   0 m  [..........]
      10:02:30  0:19  tack                                                          4 m  4.0 kn down to 2.0, cost 2.0 s
      10:02:49  2:19  port leg            10.0 kn 000°    45°  3.93 kn      98.2%   5 m  [...--.....] worst 75.0% at 10:03:40
      10:05:08  0:19  tack                                                          4 m  4.0 kn down to 2.0, cost 2.0 s
      10:05:27  2:18  starboard leg       10.0 kn 000°    45°  4.00 kn     100.0%   0 m  [..........]

      """)
  })
}

test "a tack that gains ground is shown with its negative cost" with scenarios {
  var boat = Boat { speed: 3.0 }
  boat.hold(60)
  boat.speed = 4.0
  boat.turn_to(-45.0, slowing: 0.3)
  boat.hold(60)
  with_tool(() => {
    write_file("log", boat.log_text())
    expect report_on("log").lines()[9].ends_with("-2 m  3.0 kn down to 2.8, cost -1.3 s")
  })
}

test "a slow logger's short leg isn't marked as having no target" with scenarios {
  var boat = Boat { step_ms: 5000 }
  boat.hold(40)
  with_tool(() => {
    write_file("log", boat.log_text())
    expect report_on("log").lines()[8].ends_with("100.0%   0 m  [..........]")
  })
}

test "the report ends by comparing the setups" with scenarios {
  var windy = Boat { setup: "bench", wind_speed: 12.5, speed: 4.5 }
  var light = Boat { setup: "bucket", wind_speed: 7.5, speed: 2.85 }
  windy.beat(legs: 3, seconds: 150)
  light.hold(71)

  with_tool(() => {
    write_file("mon", windy.log_text())
    write_file("tue", light.log_text())
    expect report_on("mon tue").ends_with("""
      == Setups, best first ==
      Setup   Of target   Port  Starboard  Scored  No target  Rejected  Tacks  Each cost
      bucket      95.0%      -      95.0%    1:00       0:00      0:10      0          -
      bench       90.0%  90.0%      90.0%    6:57       0:00      0:10      2      2.0 s

      Like for like              bucket          bench
      upwind, under 8 kn  95.0% in 1:00              -
      upwind, 8 to 14 kn              -  90.0% in 6:57

      Careful: these scores include logs whose vane wasn't corrected: tue

      """)
  })
}

test "a log with no samples says so" with scenarios {
  with_tool(() => {
    write_file("log", "{header}\n10:00:00,4,0,0,30,9\n")
    expect report_on("log").starts_with("""
      == log ==
      Samples: 0 (0 in legs, 0 in turns, 0 rejected)
      Skipped line 2: time isn't a number from 0 to 100000000000.
      Vane: not corrected. That takes 2:00 on each tack.
      """)
    expect report_on("log").contains("There's nothing to compare")
  })
}

test "bad targets stop the report" with scenarios {
  with_tool(() => {
    write_file("log", header)
    write_file("polar", "twa,5,15\n30,2\n")
    expect run_command("report log --targets polar --mast 6") == CommandResult {
      exit_code: 1,
      stderr: "truewind: polar: line 2: expected a cell for each wind speed\n",
    }
  })
}

test "logs that are read side by side are reported in order" with scenarios {
  with_tool(() => {
    names = ["e", "d", "c", "b", "a"]
    for position, name in names {
      var boat = Boat {}
      boat.hold(100 - 20 * position)
      write_file("{name}", boat.log_text())
    }

    titles = report_on(names.join(" ")).lines().filter(line => line.starts_with("== ")).join("")
    expect titles == "== e ==== d ==== c ==== b ==== a ==== Setups, best first =="
  })
}

test "the first bad log stops the report, before anything is printed" with scenarios {
  with_tool(() => {
    write_file("good", header)
    write_file("bad", "")
    write_file("fine", header)
    expect run_command("report good bad missing fine --targets polar --mast 6")
      == CommandResult { exit_code: 1, stderr: "truewind: bad: the log is empty\n" }
  })
}

test "a log that's named twice is refused" with scenarios {
  with_tool(() => {
    write_file("log", header)
    expect run_command("report log log --targets polar --mast 6")
      == CommandResult { exit_code: 2, stderr: "truewind: log: it's the same file as log\n" }
  })
}

data Mention { file: u8, dots: u8 }

test "a report is made just when its logs are different files" (mentions: [Mention; 3])
    with scenarios {
  with_tool(() => {
    for file in 0..5 { write_file("log{file}", header) }
    names = mentions.map(each => "{"./".repeat(each.dots % 3)}log{each.file % 5}")
    ran = run_command("report {names.join(" ")} --targets polar --mast 6")
    if Set.of(mentions.map(each => each.file % 5)).size == 3 {
      expect ran.exit_code == 0
    } else {
      expect ran.exit_code == 2 and ran.stdout == "" and ran.stderr.contains("the same file as")
    }
  })
}

test "the sheet has each sample once, and the report counts the same ones" (seed: u32)
    with scenarios {
  boat = any_outing(seed)
  with_tool(() => {
    write_file("log", boat.log_text())
    printed = run_command("samples log --mast 6").stdout
    lines = printed.lines()[1..]
    expect lines.map(line => line.cut(',').0.replace(".", "").to_int() else -1)
      == boat.poses.map(pose => pose.time)

    legs = lines.count(line => line.ends_with(" leg"))
    turns = lines.count(line => line.cut_last(',').1 is some("tack" | "gybe" | "course change"))
    rejected = lines.count(line => line.contains(",rejected: "))
    expect report_on("log").lines()[1]
      == "Samples: {boat.poses.size} ({legs} in legs, {turns} in turns, {rejected} rejected)"
  })
}

test "changing the case of a setup's name changes no figure and no heading" (seed: u32)
    with scenarios {
  var rng = random.new(seed), boat = any_outing(seed)
  typed = boat.log_text()

  // Each setup begins as it was typed, and is respelled now and then, or on most lines.
  chance = [0.002, 0.05, 0.9][rng.below(3)]
  var setup = "", spelling = ""
  for edit pose in boat.poses {
    if pose.setup != setup {
      (setup, spelling) = (pose.setup, pose.setup)
    } else if rng.chance(chance) {
      spelling = if rng.chance(0.5) { unicode.upper(setup) } else { setup }
    }

    pose.setup = spelling
  }

  with_tool(() => {
    write_file("log", typed)
    (report, sheet) = (report_on("log"), run_command("samples log --mast 6"))
    write_file("log", boat.log_text())
    expect report_on("log") == report and run_command("samples log --mast 6") == sheet
  })
}

test "a heading keeps the spelling that it began with, even across a gap" with scenarios {
  with_tool(() => {
    names = [(0, "Bench"), (1, "bench"), (60, "BENCH"), (61, "sling"), (62, "bEnch"), (63, "Bench")]
    lines = names.map(((time, name)) => "{time},4,0,0,30,9,{name}\n")
    write_file("log", "{header},setup\n{lines.join("")}")
    expect report_on("log").lines().filter(line => line.starts_with("Setup: "))
      == ["Setup: Bench", "Setup: sling", "Setup: bEnch"]
  })
}

test "a weak side doesn't hide what a tack cost" with scenarios {
  log = filled_in(1, """
    0,4,334,0,33.31,13.10,bench
    60,1,349.3,0,27.98,10.87,bench
    61,1,4.7,0,13.95,10.97,bench
    62,1,20,0,0.00,11.00,bench
    63,1,35.3,0,-13.95,10.97,bench
    64,1,50.7,0,-27.98,10.87,bench
    65,1,66,0,-42.15,10.72,bench
    66,3,66,0,-35.87,12.28,bench
    126,1,50.7,0,-27.98,10.87,bench
    127,1,35.3,0,-13.95,10.97,bench
    128,1,20,0,0.00,11.00,bench
    129,1,4.7,0,13.95,10.97,bench
    130,1,349.3,0,27.98,10.87,bench
    131,1,334,0,42.15,10.72,bench
    132,4,334,0,33.31,13.10,bench
    191,4,334,0,33.31,13.10,bench
    """)

  command = "report sides.csv --targets targets.csv --mast 6"
  expect_printed(command, [("sides.csv", log)], """
    == sides.csv ==
    Samples: 192 (140 in legs, 42 in turns, 10 rejected)
    Vane: not corrected. That takes 2:00 on each tack.
          2 close-hauled tacks, with steady legs of 0:45 on port and 1:34 on starboard.

    Setup: bench
    Start     Time  Stretch                     Wind  Angle    Speed  Of target  Lost  Where
    00:00:00  0:10  rejected: settling
    00:00:10  0:47  starboard leg       10.0 kn 020°    46°  4.00 kn      99.8%   0 m  [..........]
    00:00:57  0:21  tack                                                         10 m  4.0 kn down to 1.0, cost 5.6 s
    00:01:18  0:45  port leg            10.0 kn 020°    46°  3.00 kn      74.9%  23 m  [##########] worst 74.7% at 00:01:18
    00:02:03  0:21  tack                                                          5 m  3.0 kn down to 1.0, cost 3.0 s
    00:02:24  0:47  starboard leg       10.0 kn 020°    46°  4.00 kn      99.7%   0 m  [..........]

    In [brackets], each mark is a tenth of a leg, from its start to its end:
      . 97% of target or more   - 90% or more   # less   ? no target

    == Setups, best first ==
    Setup  Of target   Port  Starboard  Scored  No target  Rejected  Tacks  Each cost
    bench      91.7%  74.9%      99.7%    2:19       0:00      0:10      2      4.3 s

    Like for like               bench
    upwind, 8 to 14 kn  91.7% in 2:19

    Careful: these scores include logs whose vane wasn't corrected: sides.csv

    """)
}

test "a gybe onto a weak side isn't charged for that side" with scenarios {
  log = filled_in(1, """
    0,4,230,0,132.99,6.84,bench
    50,2.6,220,0,153.29,7.61,bench
    51,2.6,210,0,166.53,7.45,bench
    52,2.6,200,0,-180.00,7.40,bench
    53,2.6,190,0,-166.53,7.45,bench
    54,2.6,180,0,-153.29,7.61,bench
    55,2.6,170,0,-140.48,7.86,bench
    56,3.2,170,0,-137.52,7.40,bench
    80,3.7,170,0,-134.77,7.04,bench
    120,3.7,170,0,-134.77,7.04,bench
    """)

  command = "report gybe.csv --targets targets.csv --mast 6"
  expect_printed(command, [("gybe.csv", log)], """
    == gybe.csv ==
    Samples: 121 (92 in legs, 19 in turns, 10 rejected)
    Vane: not corrected. That takes 2:00 on each tack.
          0 close-hauled tacks, with steady legs of 0:00 on port and 0:00 on starboard.

    Setup: bench
    Start     Time  Stretch                     Wind  Angle    Speed  Of target  Lost  Where
    00:00:00  0:10  rejected: settling
    00:00:10  0:38  starboard leg       10.0 kn 020°   150°  4.00 kn     100.0%   0 m  [..........]
    00:00:48  0:19  gybe                                                          5 m  4.0 kn down to 2.6, cost 2.8 s
    00:01:07  0:53  port leg            10.0 kn 020°   150°  3.58 kn      89.4%  12 m  [###-------] worst 80.0% at 00:01:07

    In [brackets], each mark is a tenth of a leg, from its start to its end:
      . 97% of target or more   - 90% or more   # less   ? no target

    == Setups, best first ==
    Setup  Of target   Port  Starboard  Scored  No target  Rejected  Tacks  Each cost
    bench      93.9%  89.4%     100.0%    1:31       0:00      0:10      0          -

    Like for like                 bench
    downwind, 8 to 14 kn  93.9% in 1:31

    Careful: these scores include logs whose vane wasn't corrected: gybe.csv

    """)
}

test "a gentle bear-away is a beat, a course change and a run" with scenarios {
  log = filled_in(2, """
    0,3.7,335,0,33.28,12.88,bench
    90,4.1,330.6,0,35.58,13.05,bench
    92,4.1,326.2,0,38.85,12.86,bench
    94,4.1,321.9,0,42.15,12.65,bench
    96,4.1,317.5,0,45.50,12.44,bench
    98,4.1,313.1,0,48.88,12.21,bench
    100,4.1,308.8,0,52.32,11.97,bench
    102,4.1,304.4,0,55.80,11.71,bench
    104,4.1,300,0,59.35,11.45,bench
    106,4.1,295.6,0,62.96,11.17,bench
    108,4.1,291.2,0,66.64,10.89,bench
    110,4.1,286.9,0,70.40,10.60,bench
    112,4.1,282.5,0,74.26,10.30,bench
    114,4.1,278.1,0,78.21,10.00,bench
    116,4.1,273.8,0,82.28,9.69,bench
    118,4.1,269.4,0,86.47,9.38,bench
    120,4.1,265,0,90.80,9.06,bench
    122,4.1,260.6,0,95.28,8.75,bench
    124,4.1,256.2,0,99.93,8.44,bench
    126,4.1,251.9,0,104.77,8.14,bench
    128,4.1,247.5,0,109.81,7.84,bench
    130,4.1,243.1,0,115.08,7.55,bench
    132,4.1,238.8,0,120.58,7.27,bench
    134,4.1,234.4,0,126.34,7.01,bench
    136,4.1,230,0,132.37,6.77,bench
    138,4,230,0,132.99,6.84,bench
    226,4,230,0,132.99,6.84,bench
    """)

  command = "report gentle.csv --targets targets.csv --mast 6"
  expect_printed(command, [("gentle.csv", log)], """
    == gentle.csv ==
    Samples: 114 (92 in legs, 17 in turns, 5 rejected)
    Vane: not corrected. That takes 2:00 on each tack.
          0 close-hauled tacks, with steady legs of 0:00 on port and 0:00 on starboard.

    Setup: bench
    Start     Time  Stretch                     Wind  Angle    Speed  Of target  Lost  Where
    00:00:00  0:10  rejected: settling
    00:00:10  1:32  starboard leg       10.0 kn 020°    47°  3.75 kn      93.2%  13 m  [----------] worst 92.3% at 00:01:20
    00:01:42  0:34  course change
    00:02:16  1:30  starboard leg       10.0 kn 020°   150°  4.00 kn     100.0%   0 m  [..........]

    In [brackets], each mark is a tenth of a leg, from its start to its end:
      . 97% of target or more   - 90% or more   # less   ? no target

    == Setups, best first ==
    Setup  Of target  Port  Starboard  Scored  No target  Rejected  Tacks  Each cost
    bench      96.5%     -      96.5%    3:02       0:00      0:10      0          -

    Like for like                  bench
    upwind, 8 to 14 kn     93.2% in 1:32
    downwind, 8 to 14 kn  100.0% in 1:30

    Careful: these scores include logs whose vane wasn't corrected: gentle.csv

    """)
}

test "a drift of 29 degrees is one leg, and one of 31 is two" with scenarios {
  log = filled_in(2, """
    0,3.7,335,0,33.28,12.88,bench
    50,3.9,332.6,0,34.62,12.96,bench
    52,3.9,330.2,0,36.44,12.87,bench
    54,3.9,327.8,0,38.27,12.77,bench
    56,3.9,325.3,0,40.11,12.66,bench
    58,3.9,322.9,0,41.97,12.55,bench
    60,3.9,320.5,0,43.83,12.44,bench
    62,3.9,318.1,0,45.71,12.33,bench
    64,3.9,315.7,0,47.60,12.21,bench
    66,3.9,313.2,0,49.50,12.08,bench
    68,3.9,310.8,0,51.42,11.96,bench
    70,3.9,308.4,0,53.35,11.83,bench
    72,3.9,306,0,55.30,11.69,bench
    124,3.7,335,0,33.28,12.88,sling
    174,3.9,332.4,0,34.74,12.95,sling
    176,3.9,329.8,0,36.69,12.85,sling
    178,3.9,327.2,0,38.65,12.74,sling
    180,3.9,324.7,0,40.62,12.63,sling
    182,3.9,322.1,0,42.61,12.52,sling
    184,3.9,319.5,0,44.61,12.39,sling
    186,3.9,316.9,0,46.62,12.27,sling
    188,3.9,314.3,0,48.64,12.14,sling
    190,3.9,311.8,0,50.69,12.00,sling
    192,3.9,309.2,0,52.75,11.87,sling
    194,3.9,306.6,0,54.83,11.72,sling
    196,3.9,304,0,56.93,11.58,sling
    246,3.9,304,0,56.93,11.58,sling
    """)

  command = "report drift.csv --targets targets.csv --mast 6"
  expect_printed(command, [("drift.csv", log)], """
    == drift.csv ==
    Samples: 124 (107 in legs, 0 in turns, 17 rejected)
    Vane: not corrected. That takes 2:00 on each tack.
          0 close-hauled tacks, with steady legs of 0:00 on port and 0:00 on starboard.

    Setup: bench
    Start     Time  Stretch                     Wind  Angle    Speed  Of target  Lost  Where
    00:00:00  0:10  rejected: settling
    00:00:10  1:52  starboard leg       10.0 kn 020°    61°  3.83 kn      91.0%  22 m  [-----#####] worst 88.9% at 00:01:16
    00:02:02  0:02  rejected: unsteady

    Setup: sling
    Start     Time  Stretch                     Wind  Angle    Speed  Of target  Lost  Where
    00:02:04  0:02  rejected: unsteady
    00:02:06  0:10  rejected: settling
    00:02:16  1:02  starboard leg       10.0 kn 020°    52°  3.78 kn      92.4%  10 m  [---------#] worst 89.9% at 00:03:08
    00:03:18  0:10  rejected: settling
    00:03:28  0:38  starboard leg       10.0 kn 020°    76°  3.90 kn      88.4%  10 m  [##########] worst 88.4% at 00:03:28

    In [brackets], each mark is a tenth of a leg, from its start to its end:
      . 97% of target or more   - 90% or more   # less   ? no target

    == Setups, best first ==
    Setup  Of target  Port  Starboard  Scored  No target  Rejected  Tacks  Each cost
    bench      91.0%     -      91.0%    1:52       0:00      0:12      0          -
    sling      90.8%     -      90.8%    1:40       0:00      0:22      0          -

    Like for like                 bench          sling
    upwind, 8 to 14 kn                -  92.4% in 1:02
    reaching, 8 to 14 kn  91.0% in 1:52  88.4% in 0:38

    Careful: these scores include logs whose vane wasn't corrected: drift.csv

    """)
}

test "samples shows a gentle bear-away on port as a course change" with scenarios {
  log = filled_in(3, """
    0,3.7,65,0,-33.28,12.88,bench
    45,4.1,72,0,-37.53,12.93,bench
    48,4.1,79,0,-42.82,12.61,bench
    51,4.1,86,0,-48.20,12.25,bench
    54,4.1,93,0,-53.70,11.87,bench
    57,4.1,100,0,-59.35,11.45,bench
    60,4.1,107,0,-65.16,11.00,bench
    63,4.1,114,0,-71.17,10.54,bench
    66,4.1,121,0,-77.41,10.06,bench
    69,4.1,128,0,-83.94,9.56,bench
    72,4.1,135,0,-90.80,9.06,bench
    75,4.1,142,0,-98.05,8.56,bench
    78,4.1,149,0,-105.76,8.08,bench
    81,4.1,156,0,-114.00,7.60,bench
    84,4.1,163,0,-122.85,7.16,bench
    87,4.1,170,0,-132.37,6.77,bench
    90,4,170,0,-132.99,6.84,bench
    132,4,170,0,-132.99,6.84,bench
    """)

  expect_printed("samples gentle.csv --mast 6", [("gentle.csv", log)], """
    time,true_speed,true_angle,true_direction,stretch,kind
    0.000,10.00,-45.00,20.00,1,rejected: settling
    3.000,10.00,-45.00,20.00,1,rejected: settling
    6.000,10.00,-45.00,20.00,1,rejected: settling
    9.000,10.00,-45.00,20.00,1,rejected: settling
    12.000,10.00,-45.00,20.00,2,port leg
    15.000,10.00,-45.00,20.00,2,port leg
    18.000,10.00,-45.00,20.00,2,port leg
    21.000,10.00,-45.00,20.00,2,port leg
    24.000,10.00,-45.00,20.00,2,port leg
    27.000,10.00,-45.00,20.00,2,port leg
    30.000,10.00,-45.00,20.00,2,port leg
    33.000,10.00,-45.00,20.00,2,port leg
    36.000,10.00,-45.00,20.00,2,port leg
    39.000,10.00,-45.00,20.00,2,port leg
    42.000,10.00,-45.00,20.00,2,port leg
    45.000,10.00,-52.00,20.00,2,port leg
    48.000,10.00,-59.00,20.00,2,port leg
    51.000,10.00,-66.00,20.00,2,port leg
    54.000,10.00,-72.99,20.01,2,port leg
    57.000,10.00,-80.00,20.00,3,course change
    60.000,10.00,-87.01,19.99,3,course change
    63.000,10.00,-94.00,20.00,3,course change
    66.000,10.00,-100.99,20.01,3,course change
    69.000,10.00,-108.01,19.99,3,course change
    72.000,10.00,-115.01,19.99,3,course change
    75.000,10.00,-122.01,19.99,3,course change
    78.000,10.00,-128.99,20.01,3,course change
    81.000,10.00,-136.01,19.99,3,course change
    84.000,10.00,-143.01,19.99,3,course change
    87.000,10.00,-150.00,20.00,3,course change
    90.000,10.00,-149.99,20.01,3,course change
    93.000,10.00,-149.99,20.01,3,course change
    96.000,10.00,-149.99,20.01,4,port leg
    99.000,10.00,-149.99,20.01,4,port leg
    102.000,10.00,-149.99,20.01,4,port leg
    105.000,10.00,-149.99,20.01,4,port leg
    108.000,10.00,-149.99,20.01,4,port leg
    111.000,10.00,-149.99,20.01,4,port leg
    114.000,10.00,-149.99,20.01,4,port leg
    117.000,10.00,-149.99,20.01,4,port leg
    120.000,10.00,-149.99,20.01,4,port leg
    123.000,10.00,-149.99,20.01,4,port leg
    126.000,10.00,-149.99,20.01,4,port leg
    129.000,10.00,-149.99,20.01,4,port leg
    132.000,10.00,-149.99,20.01,4,port leg

    """)
}

test "three quick tacks aren't charged as one" with scenarios {
  log = filled_in(2, """
    0,3.8,334,0,33.80,12.93,bench
    60,2,20,0,0.00,12.00,bench
    62,2,66,0,-38.80,11.48,bench
    64,3.8,66,0,-33.80,12.93,bench
    124,2,20,0,0.00,12.00,bench
    126,2,334,0,38.80,11.48,bench
    128,3.8,334,0,33.80,12.93,bench
    148,2,20,0,0.00,12.00,bench
    150,2,66,0,-38.80,11.48,bench
    152,3.8,66,0,-33.80,12.93,bench
    172,2,20,0,0.00,12.00,bench
    174,2,334,0,38.80,11.48,bench
    176,3.8,334,0,33.80,12.93,bench
    234,3.8,334,0,33.80,12.93,bench
    """)

  command = "report quick.csv --targets targets.csv --mast 6"
  expect_printed(command, [("quick.csv", log)], """
    == quick.csv ==
    Samples: 118 (69 in legs, 10 in turns, 39 rejected)
    Vane: not corrected. That takes 2:00 on each tack.
          1 close-hauled tack, with steady legs of 0:44 on port and 0:46 on starboard.

    Setup: bench
    Start     Time  Stretch                      Wind  Angle    Speed  Of target  Lost  Where
    00:00:00  0:10  rejected: settling
    00:00:10  0:46  starboard leg        10.0 kn 020°    46°  3.80 kn      94.7%   5 m  [----------] worst 94.7% at 00:00:10
    00:00:56  0:20  tack                                                           4 m  3.8 kn down to 2.0, cost 1.9 s
    00:01:16  0:44  port leg             10.0 kn 020°    46°  3.80 kn      94.7%   5 m  [----------] worst 94.7% at 00:01:16
    00:02:00  0:10  rejected: unsteady
    00:02:10  0:14  rejected: too short
    00:02:24  0:10  rejected: unsteady
    00:02:34  0:14  rejected: too short
    00:02:48  0:10  rejected: unsteady
    00:02:58  0:10  rejected: settling
    00:03:08  0:46  starboard leg        10.0 kn 020°    46°  3.80 kn      94.7%   5 m  [----------] worst 94.7% at 00:03:08

    In [brackets], each mark is a tenth of a leg, from its start to its end:
      . 97% of target or more   - 90% or more   # less   ? no target

    == Setups, best first ==
    Setup  Of target   Port  Starboard  Scored  No target  Rejected  Tacks  Each cost
    bench      94.7%  94.7%      94.7%    2:16       0:00      1:18      1      1.9 s

    Like for like               bench
    upwind, 8 to 14 kn  94.7% in 2:16

    Careful: these scores include logs whose vane wasn't corrected: quick.csv

    """)
}

test "a tack that stalls with the wind crossing the bow is one tack" with scenarios {
  log = filled_in(2, """
    0,3.8,335,0,33.04,12.97,bench
    60,1.2,353.5,0,23.73,11.09,bench
    62,1.2,12,0,7.14,11.19,bench
    76,1.2,26,0,-5.36,11.19,bench
    90,1.2,14,0,5.36,11.19,bench
    104,1.2,39.5,0,-17.44,11.14,bench
    106,1.2,65,0,-40.53,10.88,bench
    108,3.8,65,0,-33.04,12.97,bench
    166,3.8,65,0,-33.04,12.97,bench
    """)

  command = "report stall.csv --targets targets.csv --mast 6"
  expect_printed(command, [("stall.csv", log)], """
    == stall.csv ==
    Samples: 84 (49 in legs, 30 in turns, 5 rejected)
    Vane: not corrected. That takes 2:00 on each tack.
          1 close-hauled tack, with steady legs of 0:48 on port and 0:48 on starboard.

    Setup: bench
    Start     Time  Stretch                     Wind  Angle    Speed  Of target  Lost  Where
    00:00:00  0:10  rejected: settling
    00:00:10  0:48  starboard leg       10.0 kn 020°    45°  3.80 kn      95.2%   5 m  [---------.] worst 95.0% at 00:00:10
    00:00:58  1:00  tack                                                         64 m  3.8 kn down to 1.2, cost 32.8 s
    00:01:58  0:48  port leg            10.0 kn 020°    45°  3.80 kn      95.0%   5 m  [----------] worst 95.0% at 00:01:58

    In [brackets], each mark is a tenth of a leg, from its start to its end:
      . 97% of target or more   - 90% or more   # less   ? no target

    == Setups, best first ==
    Setup  Of target   Port  Starboard  Scored  No target  Rejected  Tacks  Each cost
    bench      95.1%  95.0%      95.2%    1:36       0:00      0:10      1     32.8 s

    Like for like               bench
    upwind, 8 to 14 kn  95.1% in 1:36

    Careful: these scores include logs whose vane wasn't corrected: stall.csv

    """)
}

test "a capital letter in a setup's name doesn't change the ranking" with scenarios {
  log = filled_in(2, """
    0,3.8,335,0,37.04,12.97,bench
    38,3.8,335,0,37.04,12.97,Bench
    80,2,5,0,16.52,11.94,Bench
    82,2,35,0,-8.52,11.94,BENCH
    84,2,65,0,-33.94,11.50,BENCH
    86,3.7,65,0,-29.28,12.88,BENCH
    198,3.7,65,0,-29.28,12.88,bench
    236,2,35,0,-8.52,11.94,bench
    238,2,5,0,16.52,11.94,bench
    240,2,335,0,41.94,11.50,bench
    242,3.8,335,0,37.04,12.97,bench
    326,3.9,335,0,36.80,13.05,sling
    364,3.9,335,0,36.80,13.05,sling
    """)

  command = "report case.csv --targets targets.csv --mast 6"
  expect_printed(command, [("case.csv", log)], """
    == case.csv ==
    Samples: 183 (155 in legs, 18 in turns, 10 rejected)
    Vane: corrected. It read 4.0° to starboard, if the sailor pointed alike on both tacks.
          2 close-hauled tacks, with steady legs of 2:18 on port and 2:22 on starboard.

    Setup: bench
    Start     Time  Stretch                     Wind  Angle    Speed  Of target  Lost  Where
    00:00:00  0:10  rejected: settling
    00:00:10  1:08  starboard leg       10.0 kn 020°    45°  3.80 kn      95.3%   7 m  [---------.] worst 95.0% at 00:00:10
    00:01:18  0:18  tack                                                          6 m  3.8 kn down to 2.0, cost 2.9 s
    00:01:36  2:18  port leg            10.0 kn 020°    45°  3.70 kn      92.6%  21 m  [----------] worst 92.5% at 00:01:36
    00:03:54  0:18  tack                                                          5 m  3.7 kn down to 2.0, cost 2.7 s
    00:04:12  1:14  starboard leg       10.0 kn 020°    45°  3.80 kn      95.0%   8 m  [----------] worst 95.0% at 00:04:12

    Setup: sling
    Start     Time  Stretch                     Wind  Angle    Speed  Of target  Lost  Where
    00:05:26  0:10  rejected: settling
    00:05:36  0:28  starboard leg       10.0 kn 020°    45°  3.90 kn      97.5%   1 m  [..........]

    In [brackets], each mark is a tenth of a leg, from its start to its end:
      . 97% of target or more   - 90% or more   # less   ? no target

    == Setups, best first ==
    Setup  Of target   Port  Starboard  Scored  No target  Rejected  Tacks  Each cost
    sling      97.5%      -      97.5%    0:28       0:00      0:10      0          -
    bench      93.9%  92.6%      95.1%    4:40       0:00      0:10      2      2.8 s

    Like for like               sling          bench
    upwind, 8 to 14 kn  97.5% in 0:28  93.9% in 4:40

    """)
}

test "a dead wind sensor's leg isn't scored" with scenarios {
  log = filled_in(1, """
    0,3.9,332,0,35.06,12.94,bench
    30,3.9,332,0,35.06,0,bench
    31,3.9,332,0,35.06,12.94,bench
    60,3.9,332,0,35.06,0,bench
    110,3.9,332,0,35.06,12.94,bench
    159,3.9,332,0,35.06,12.94,bench
    """)

  command = "report dead.csv --targets targets.csv --mast 6"
  expect_printed(command, [("dead.csv", log)], """
    == dead.csv ==
    Samples: 109 (89 in legs, 0 in turns, 20 rejected)
    Skipped line 32 and 50 more like it: wind_speed is 0 while the boat is moving.
    Vane: not corrected. That takes 2:00 on each tack.
          0 close-hauled tacks, with steady legs of 0:00 on port and 0:00 on starboard.

    Setup: bench
    Start     Time  Stretch                     Wind  Angle    Speed  Of target  Lost  Where
    00:00:00  0:10  rejected: settling
    00:00:10  0:49  starboard leg       10.0 kn 020°    48°  3.90 kn      96.5%   4 m  [----------] worst 96.5% at 00:00:20
    00:01:50  0:10  rejected: settling
    00:02:00  0:39  starboard leg       10.0 kn 020°    48°  3.90 kn      96.5%   3 m  [----------] worst 96.5% at 00:02:00

    In [brackets], each mark is a tenth of a leg, from its start to its end:
      . 97% of target or more   - 90% or more   # less   ? no target

    == Setups, best first ==
    Setup  Of target  Port  Starboard  Scored  No target  Rejected  Tacks  Each cost
    bench      96.5%     -      96.5%    1:28       0:00      0:20      0          -

    Like for like               bench
    upwind, 8 to 14 kn  96.5% in 1:28

    Careful: these scores include logs whose vane wasn't corrected: dead.csv

    """)
}

test "samples skips a wind of exactly 0, unless the boat has stopped" with scenarios {
  with_tool(() => {
    write_file(
      "dead.csv",
      """
        time,speed,heading,lean,wind_angle,wind_speed,setup
        0,3,20,0,90,4,bench
        1,0.5,20,0,90,0,bench
        2,3,20,0,90,0.00,bench
        3,3,20,0,90,4,bench
        10,0.49,20,0,90,0,bench
        20,3,20,0,90,0.1,bench

        """,
    )

    expect run_command("samples dead.csv --mast 6") == CommandResult {
      stdout: """
        time,true_speed,true_angle,true_direction,stretch,kind
        0.000,5.00,126.87,146.87,1,rejected: too short
        3.000,5.00,126.87,146.87,1,rejected: too short
        10.000,0.49,180.00,200.00,2,rejected: stopped
        20.000,3.00,178.09,198.09,3,rejected: too short

        """,
      stderr: "truewind: Skipped line 3 and 1 more like it: wind_speed is 0 while the boat is moving.\n",
    }
  })
}

test "a Turkish name in capitals is the same setup, and keeps its tack" with scenarios {
  log = filled_in(1, """
    0,3.9,332,0,35.06,12.94,Kırmızı
    50,3.62,68,0,-35.78,12.71,KIRMIZI
    100,3.5,68,0,-36.10,12.61,ipek
    140,3.5,68,0,-36.10,12.61,İPEK
    179,3.5,68,0,-36.10,12.61,İPEK
    """)

  command = "report names.csv --targets targets.csv --mast 6"
  expect_printed(command, [("names.csv", log)], """
    == names.csv ==
    Samples: 180 (140 in legs, 20 in turns, 20 rejected)
    Vane: not corrected. That takes 2:00 on each tack.
          1 close-hauled tack, with steady legs of 0:35 on port and 0:35 on starboard.

    Setup: Kırmızı
    Start     Time  Stretch                     Wind  Angle    Speed  Of target  Lost  Where
    00:00:00  0:10  rejected: settling
    00:00:10  0:35  starboard leg       10.0 kn 020°    48°  3.90 kn      96.5%   3 m  [----------] worst 96.5% at 00:00:10
    00:00:45  0:20  tack                                                          1 m  3.9 kn down to 3.6, cost 0.4 s
    00:01:05  0:35  port leg            10.0 kn 020°    48°  3.62 kn      89.6%   8 m  [##########] worst 89.6% at 00:01:05

    Setup: ipek
    Start     Time  Stretch                     Wind  Angle    Speed  Of target  Lost  Where
    00:01:40  0:10  rejected: settling
    00:01:50  1:09  port leg            10.0 kn 020°    48°  3.50 kn      86.6%  19 m  [##########] worst 86.6% at 00:01:50

    In [brackets], each mark is a tenth of a leg, from its start to its end:
      . 97% of target or more   - 90% or more   # less   ? no target

    == Setups, best first ==
    Setup    Of target   Port  Starboard  Scored  No target  Rejected  Tacks  Each cost
    Kırmızı      93.1%  89.6%      96.5%    1:10       0:00      0:10      1      0.4 s
    ipek         86.6%  86.6%          -    1:09       0:00      0:10      0          -

    Like for like             Kırmızı           ipek
    upwind, 8 to 14 kn  93.1% in 1:10  86.6% in 1:09

    Careful: these scores include logs whose vane wasn't corrected: names.csv

    """)
}
