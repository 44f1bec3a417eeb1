// These tests run the real main on a simulated machine.
import random
import unicode
import server/scenarios { CommandResult, run_command, write_file }
import ./simulator { Boat, any_outing }

pub const header = "time,speed,heading,lean,wind_angle,wind_speed"

// The target is 0.4 times the wind's speed, at any angle.
const polar_table = "twa,5,15\n30,2,6\n180,2,6\n"

pub const dinghy_table = "angle/wind,6,16\n30,2.6,3.6\n45,3.6,4.6\n90,4.2,5.2\n180,3.1,4.6\n"

pub fn with_tool(scene: fn()) {
  scenarios.run(main, autostart: false, files: [("polar", polar_table)], scene)
}

pub fn report_on(logs: Str) -> Text {
  ran = run_command("report {logs} --targets polar --mast 6")
  expect ran.exit_code == 0 and ran.stderr == ""
  ran.stdout
}

// The command has to succeed, and `expected` is all that it prints. The file targets.csv holds
// `dinghy_table`, unless it's one of `files`.
pub fn expect_printed(command: Str, files: [(Str, Text)], expected: Str) {
  with_tool(() => {
    write_file("targets.csv", dinghy_table)
    for (name, text) in files { write_file("{name}", text) }
    expect run_command(command) == CommandResult { stdout: expected }
  })
}

// A log with a sample every `step` seconds, which repeats each line's readings until the next time
// that's given. A line with no time takes turns with those above it. The last line is the last
// sample, unless the whole lap is sailed again.
pub fn filled_in(step: Int, changes: Str, laps: Size = 1) -> Text {
  var samples = List<Text>(), in_turn = List<Text>()
  for line in changes.lines() {
    (time, some(readings)) = line.cut(',') else panic("a line has a time and readings")
    if time.to_int() is some(until) {
      for turn in 0..until.ceil_div(step) - samples.size {
        samples.push(in_turn[turn % in_turn.size])
      }

      in_turn.clear()
    }

    in_turn.push(readings)
  }

  var text = "{header},setup\n"
  for at, readings in (samples + in_turn).repeat(laps) { text.add("{at * step},{readings}\n") }
  text
}

// The words that come before the legend, as far as each table's Angle column.
pub fn stretch_lines(report: Str) -> List<Text> {
  report.cut_text("In [brackets]").0.lines().map(line => {
    words = line.words().list()
    count = if words.get(3) == "leg" {
      8
    } else if words.get(2) is some("tack" | "gybe" | "Stretch") {
      3
    } else {
      words.size
    }

    words[..count].join(" ")
  })
}

test "samples prints the wind, and warns of skipped lines" with scenarios {
  with_tool(() => {
    write_file("log", "\u{feff}{header}\r\n0.5,3,270,0,53.13,5\r\n1,3\r\n2,3")
    expect run_command("samples log --mast 6") == CommandResult {
      stdout: "time,true_speed,true_angle,true_direction,stretch,kind\n"
        + "0.500,4.00,90.00,0.00,1,rejected: too short\n",
      stderr: "truewind: Skipped line 3 and 1 more like it: its cells don't match the header's.\n",
    }
  })
}

test "a log that can't be used is named" with scenarios {
  with_tool(() => {
    write_file("log", "time,speed\n")
    expect run_command("samples log --mast 6") == CommandResult {
      exit_code: 1,
      stderr: "truewind: log: the header has no column named heading\n",
    }

    expect run_command("samples x --mast 6")
      == CommandResult { exit_code: 2, stderr: "truewind: x: no such file or folder\n" }
  })
}

test "the mast's height is required, and has a range" with scenarios {
  with_tool(() => {
    write_file("log", header)
    for options in ["", " --mast -1", " --mast 101", " --mast nan"] {
      refused = run_command("samples log{options}")
      expect refused.exit_code == 2 and refused.stderr.contains("--mast")
    }
  })
}

test "a log with no samples says so" with scenarios {
  with_tool(() => {
    write_file("log", "{header}\n10:00:00,4,0,0,30,9\n")
    expect report_on("log").starts_with("""
      == log ==
      Samples: 0 (0 in legs, 0 in turns, 0 rejected)
      Skipped line 2: time isn't a number from 0 to 100000000000.
      Vane: not corrected. That takes 2:00 on each tack.
      """)
    expect report_on("log").contains("There's nothing to compare")
  })
}

test "bad targets stop the report" with scenarios {
  with_tool(() => {
    write_file("log", header)
    write_file("polar", "twa,5,15\n30,2\n")
    expect run_command("report log --targets polar --mast 6") == CommandResult {
      exit_code: 1,
      stderr: "truewind: polar: line 2: expected a cell for each wind speed\n",
    }
  })
}

test "logs that are read side by side are reported in order" with scenarios {
  with_tool(() => {
    names = ["e", "d", "c", "b", "a"]
    for position, name in names {
      var boat = Boat {}
      boat.hold(100 - 20 * position)
      write_file("{name}", boat.log_text())
    }

    titles = report_on(names.join(" ")).lines().filter(line => line.starts_with("== ")).join("")
    expect titles == "== e ==== d ==== c ==== b ==== a ==== Setups, best first =="
  })
}

test "the first bad log stops the report, before anything is printed" with scenarios {
  with_tool(() => {
    write_file("good", header)
    write_file("bad", "")
    write_file("fine", header)
    expect run_command("report good bad missing fine --targets polar --mast 6")
      == CommandResult { exit_code: 1, stderr: "truewind: bad: the log is empty\n" }
  })
}

test "a log that's named twice is refused" with scenarios {
  with_tool(() => {
    write_file("log", header)
    expect run_command("report log log --targets polar --mast 6")
      == CommandResult { exit_code: 2, stderr: "truewind: log: it's the same file as log\n" }
  })
}

data Mention { file: u8, dots: u8 }

test "a report is made just when its logs are different files" (mentions: [Mention; 3])
    with scenarios {
  with_tool(() => {
    for file in 0..5 { write_file("log{file}", header) }
    names = mentions.map(each => "{"./".repeat(each.dots % 3)}log{each.file % 5}")
    ran = run_command("report {names.join(" ")} --targets polar --mast 6")
    if Set.of(mentions.map(each => each.file % 5)).size == 3 {
      expect ran.exit_code == 0
    } else {
      expect ran.exit_code == 2 and ran.stdout == "" and ran.stderr.contains("the same file as")
    }
  })
}

test "changing the case of a setup's name changes no figure and no heading" (seed: u32)
    with scenarios {
  var rng = random.new(seed), boat = any_outing(seed)
  typed = boat.log_text()

  // Each setup begins as it was typed, and is respelled now and then, or on most lines.
  chance = [0.002, 0.05, 0.9][rng.below(3)]
  var setup = "", spelling = ""
  for edit pose in boat.poses {
    if pose.setup != setup {
      (setup, spelling) = (pose.setup, pose.setup)
    } else if rng.chance(chance) {
      spelling = if rng.chance(0.5) { unicode.upper(setup) } else { setup }
    }

    pose.setup = spelling
  }

  with_tool(() => {
    write_file("log", typed)
    (report, sheet) = (report_on("log"), run_command("samples log --mast 6"))
    write_file("log", boat.log_text())
    expect report_on("log") == report and run_command("samples log --mast 6") == sheet
  })
}

test "a heading keeps the spelling that it began with, even across a gap" with scenarios {
  with_tool(() => {
    names = [(0, "Bench"), (1, "bench"), (60, "BENCH"), (61, "sling"), (62, "bEnch"), (63, "Bench")]
    lines = names.map(((time, name)) => "{time},4,0,0,30,9,{name}\n")
    write_file("log", "{header},setup\n{lines.join("")}")
    expect report_on("log").lines().filter(line => line.starts_with("Setup: "))
      == ["Setup: Bench", "Setup: sling", "Setup: bEnch"]
  })
}

test "a capital letter in a setup's name doesn't change the ranking" with scenarios {
  log = filled_in(2, """
    0,3.8,335,0,37.04,12.97,bench
    38,3.8,335,0,37.04,12.97,Bench
    80,2,5,0,16.52,11.94,Bench
    82,2,35,0,-8.52,11.94,BENCH
    84,2,65,0,-33.94,11.50,BENCH
    86,3.7,65,0,-29.28,12.88,BENCH
    198,3.7,65,0,-29.28,12.88,bench
    236,2,35,0,-8.52,11.94,bench
    238,2,5,0,16.52,11.94,bench
    240,2,335,0,41.94,11.50,bench
    242,3.8,335,0,37.04,12.97,bench
    326,3.9,335,0,36.80,13.05,sling
    364,3.9,335,0,36.80,13.05,sling
    """)

  command = "report case.csv --targets targets.csv --mast 6"
  expect_printed(command, [("case.csv", log)], """
    == case.csv ==
    Samples: 183 (155 in legs, 18 in turns, 10 rejected)
    Vane: corrected. It read 4.0° to starboard, if the sailor pointed alike on both tacks.
          2 close-hauled tacks, with steady legs of 2:18 on port and 2:22 on starboard.

    Setup: bench
    Start     Time  Stretch                     Wind  Angle    Speed  Of target  Lost  Where
    00:00:00  0:10  rejected: settling
    00:00:10  1:08  starboard leg       10.0 kn 020°    45°  3.80 kn      95.3%   7 m  [---------.] worst 95.0% at 00:00:10
    00:01:18  0:18  tack                                                          6 m  3.8 kn down to 2.0, cost 2.9 s
    00:01:36  2:18  port leg            10.0 kn 020°    45°  3.70 kn      92.6%  21 m  [----------] worst 92.5% at 00:01:36
    00:03:54  0:18  tack                                                          5 m  3.7 kn down to 2.0, cost 2.7 s
    00:04:12  1:14  starboard leg       10.0 kn 020°    45°  3.80 kn      95.0%   8 m  [----------] worst 95.0% at 00:04:12

    Setup: sling
    Start     Time  Stretch                     Wind  Angle    Speed  Of target  Lost  Where
    00:05:26  0:10  rejected: settling
    00:05:36  0:28  starboard leg       10.0 kn 020°    45°  3.90 kn      97.5%   1 m  [..........]

    In [brackets], each mark is a tenth of a leg, from its start to its end:
      . 97% of target or more   - 90% or more   # less   ? no target

    == Setups, best first ==
    Setup  Of target   Port  Starboard  Scored  No target  Rejected  Tacks  Each cost
    sling      97.5%      -      97.5%    0:28       0:00      0:10      0          -
    bench      93.9%  92.6%      95.1%    4:40       0:00      0:10      2      2.8 s

    Like for like               sling          bench
    upwind, 8 to 14 kn  97.5% in 0:28  93.9% in 4:40

    """)
}

test "a dead wind sensor's leg isn't scored" with scenarios {
  log = filled_in(1, """
    0,3.9,332,0,35.06,12.94,bench
    30,3.9,332,0,35.06,0,bench
    31,3.9,332,0,35.06,12.94,bench
    60,3.9,332,0,35.06,0,bench
    110,3.9,332,0,35.06,12.94,bench
    159,3.9,332,0,35.06,12.94,bench
    """)

  command = "report dead.csv --targets targets.csv --mast 6"
  expect_printed(command, [("dead.csv", log)], """
    == dead.csv ==
    Samples: 109 (89 in legs, 0 in turns, 20 rejected)
    Skipped line 32 and 50 more like it: wind_speed is 0 while the boat is moving.
    Vane: not corrected. That takes 2:00 on each tack.
          0 close-hauled tacks, with steady legs of 0:00 on port and 0:00 on starboard.

    Setup: bench
    Start     Time  Stretch                     Wind  Angle    Speed  Of target  Lost  Where
    00:00:00  0:10  rejected: settling
    00:00:10  0:49  starboard leg       10.0 kn 020°    48°  3.90 kn      96.5%   4 m  [----------] worst 96.5% at 00:00:20
    00:01:50  0:10  rejected: settling
    00:02:00  0:39  starboard leg       10.0 kn 020°    48°  3.90 kn      96.5%   3 m  [----------] worst 96.5% at 00:02:00

    In [brackets], each mark is a tenth of a leg, from its start to its end:
      . 97% of target or more   - 90% or more   # less   ? no target

    == Setups, best first ==
    Setup  Of target  Port  Starboard  Scored  No target  Rejected  Tacks  Each cost
    bench      96.5%     -      96.5%    1:28       0:00      0:20      0          -

    Like for like               bench
    upwind, 8 to 14 kn  96.5% in 1:28

    Careful: these scores include logs whose vane wasn't corrected: dead.csv

    """)
}

test "samples skips a wind of exactly 0, unless the boat has stopped" with scenarios {
  with_tool(() => {
    write_file(
      "dead.csv",
      """
        time,speed,heading,lean,wind_angle,wind_speed,setup
        0,3,20,0,90,4,bench
        1,0.5,20,0,90,0,bench
        2,3,20,0,90,0.00,bench
        3,3,20,0,90,4,bench
        10,0.49,20,0,90,0,bench
        20,3,20,0,90,0.1,bench

        """,
    )

    expect run_command("samples dead.csv --mast 6") == CommandResult {
      stdout: """
        time,true_speed,true_angle,true_direction,stretch,kind
        0.000,5.00,126.87,146.87,1,rejected: too short
        3.000,5.00,126.87,146.87,1,rejected: too short
        10.000,0.49,180.00,200.00,2,rejected: stopped
        20.000,3.00,178.09,198.09,3,rejected: too short

        """,
      stderr: "truewind: Skipped line 3 and 1 more like it: wind_speed is 0 while the boat is moving.\n",
    }
  })
}

test "a Turkish name in capitals is the same setup, and keeps its tack" with scenarios {
  log = filled_in(1, """
    0,3.9,332,0,35.06,12.94,Kırmızı
    50,3.62,68,0,-35.78,12.71,KIRMIZI
    100,3.5,68,0,-36.10,12.61,ipek
    140,3.5,68,0,-36.10,12.61,İPEK
    179,3.5,68,0,-36.10,12.61,İPEK
    """)

  command = "report names.csv --targets targets.csv --mast 6"
  expect_printed(command, [("names.csv", log)], """
    == names.csv ==
    Samples: 180 (140 in legs, 20 in turns, 20 rejected)
    Vane: not corrected. That takes 2:00 on each tack.
          1 close-hauled tack, with steady legs of 0:35 on port and 0:35 on starboard.

    Setup: Kırmızı
    Start     Time  Stretch                     Wind  Angle    Speed  Of target  Lost  Where
    00:00:00  0:10  rejected: settling
    00:00:10  0:35  starboard leg       10.0 kn 020°    48°  3.90 kn      96.5%   3 m  [----------] worst 96.5% at 00:00:10
    00:00:45  0:20  tack                                                          1 m  3.9 kn down to 3.6, cost 0.4 s
    00:01:05  0:35  port leg            10.0 kn 020°    48°  3.62 kn      89.6%   8 m  [##########] worst 89.6% at 00:01:05

    Setup: ipek
    Start     Time  Stretch                     Wind  Angle    Speed  Of target  Lost  Where
    00:01:40  0:10  rejected: settling
    00:01:50  1:09  port leg            10.0 kn 020°    48°  3.50 kn      86.6%  19 m  [##########] worst 86.6% at 00:01:50

    In [brackets], each mark is a tenth of a leg, from its start to its end:
      . 97% of target or more   - 90% or more   # less   ? no target

    == Setups, best first ==
    Setup    Of target   Port  Starboard  Scored  No target  Rejected  Tacks  Each cost
    Kırmızı      93.1%  89.6%      96.5%    1:10       0:00      0:10      1      0.4 s
    ipek         86.6%  86.6%          -    1:09       0:00      0:10      0          -

    Like for like             Kırmızı           ipek
    upwind, 8 to 14 kn  93.1% in 1:10  86.6% in 1:09

    Careful: these scores include logs whose vane wasn't corrected: names.csv

    """)
}
