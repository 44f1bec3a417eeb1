// These tests run the real main on a simulated machine. This file has the helpers for that, and the
// tests of options and files that can't be used. Each other subject has a file in commands/.
import server/scenarios { CommandResult, run_command, write_file }
import ./simulator { Boat, flat_table }

pub const header = "time,speed,heading,lean,wind_angle,wind_speed"

pub const dinghy_table = "angle/wind,6,16\n30,2.6,3.6\n45,3.6,4.6\n90,4.2,5.2\n180,3.1,4.6\n"

pub fn with_tool(scene: fn()) {
  scenarios.run(main, autostart: false, files: [("polar", flat_table)], scene)
}

pub fn report_on(logs: Str) -> Text {
  ran = run_command("report {logs} --targets polar --mast 6")
  expect ran.exit_code == 0 and ran.stderr == ""
  ran.stdout
}

// The command has to succeed, and `expected` is all that it prints. The file targets.csv holds
// `dinghy_table`, unless it's one of `files`.
pub fn expect_printed(command: Str, files: [(Str, Text)], expected: Str) {
  with_tool(() => {
    write_file("targets.csv", dinghy_table)
    for (name, text) in files { write_file("{name}", text) }
    expect run_command(command) == CommandResult { stdout: expected }
  })
}

// A log with a sample every `step` seconds, which repeats each line's readings until the next time
// that's given. A line with no time takes turns with those above it, and nothing is logged in a
// "gap". The last line is the last sample, unless the whole lap is sailed again.
pub fn filled_in(step: Int, changes: Str, laps: Size = 1) -> Text {
  var samples = List<Text>(), in_turn = List<Text>()
  for line in changes.lines() {
    (time, some(readings)) = line.cut(',') else panic("a line has a time and readings")
    if time.to_int() is some(until) {
      for turn in 0..until.ceil_div(step) - samples.size {
        samples.push(in_turn[turn % in_turn.size])
      }

      in_turn.clear()
    }

    in_turn.push(readings)
  }

  has_setup = samples[0].count(",") == header.count(",")
  var text = if has_setup { "{header},setup\n" } else { "{header}\n" }
  for at, readings in (samples + in_turn).repeat(laps) {
    if readings != "gap" { text.add("{at * step},{readings}\n") }
  }

  text
}

// The words that come before the legend, as far as each table's Angle column.
pub fn stretch_lines(report: Str) -> List<Text> {
  report.cut_text("In [brackets]").0.lines().map(line => {
    words = line.words().list()
    count = if words.get(3) == "leg" {
      8
    } else if words.get(2) is some("tack" | "gybe" | "Stretch") {
      3
    } else {
      words.size
    }

    words[..count].join(" ")
  })
}

test "a log that can't be used is named" with scenarios {
  with_tool(() => {
    write_file("log", "time,speed\n")
    expect run_command("samples log --mast 6") == CommandResult {
      exit_code: 1,
      stderr: "truewind: log: the header has no column named heading\n",
    }

    expect run_command("samples x --mast 6")
      == CommandResult { exit_code: 2, stderr: "truewind: x: no such file or folder\n" }
  })
}

test "the mast's height is required, and has a range" with scenarios {
  with_tool(() => {
    write_file("log", header)
    for options in ["", " --mast -1", " --mast 101", " --mast nan"] {
      refused = run_command("samples log{options}")
      expect refused.exit_code == 2 and refused.stderr.contains("--mast")
    }
  })
}

test "bad targets stop the report" with scenarios {
  with_tool(() => {
    write_file("log", header)
    write_file("polar", "twa,5,15\n30,2\n")
    expect run_command("report log --targets polar --mast 6") == CommandResult {
      exit_code: 1,
      stderr: "truewind: polar: line 2: expected a cell for each wind speed\n",
    }
  })
}

test "targets whose angles don't rise stop a report of ground made good" with scenarios {
  day = filled_in(2, "0,3.8,333,0,34.55,12.89,bench\n8,3.8,333,0,34.55,12.89,bench")
  with_tool(() => {
    write_file("day.csv", day)
    write_file("targets.csv", "angle/wind,6,16\n45,3.6,4.6\n30,2.6,3.6\n")
    refused = run_command("report day.csv --targets targets.csv --mast 6 --made-good")
    expect refused.exit_code == 1 and refused.stdout == ""
    expect refused.stderr.contains("targets.csv: line 3")
  })
}

test "logs that are read side by side are reported in order" with scenarios {
  with_tool(() => {
    names = ["e", "d", "c", "b", "a"]
    for position, name in names {
      var boat = Boat {}
      boat.hold(100 - 20 * position)
      write_file("{name}", boat.log_text())
    }

    titles = report_on(names.join(" ")).lines().filter(line => line.starts_with("== ")).join("")
    expect titles == "== e ==== d ==== c ==== b ==== a ==== Setups, best first =="
  })
}

test "the first bad log stops the report, before anything is printed" with scenarios {
  with_tool(() => {
    write_file("good", header)
    write_file("bad", "")
    write_file("fine", header)
    expect run_command("report good bad missing fine --targets polar --mast 6")
      == CommandResult { exit_code: 1, stderr: "truewind: bad: the log is empty\n" }
  })
}

test "a log that's named twice is refused" with scenarios {
  with_tool(() => {
    write_file("log", header)
    expect run_command("report log log --targets polar --mast 6")
      == CommandResult { exit_code: 2, stderr: "truewind: log: it's the same file as log\n" }
  })
}

test "a log that's named again by another path is refused" with scenarios {
  day = filled_in(2, "0,3.8,333,0,34.55,12.89,bench\n8,3.8,333,0,34.55,12.89,bench")
  with_tool(() => {
    write_file("day.csv", day)
    write_file("targets.csv", dinghy_table)
    expect run_command("report day.csv ./day.csv --targets targets.csv --mast 6") == CommandResult {
      exit_code: 2,
      stderr: "truewind: ./day.csv: it's the same file as day.csv\n",
    }
  })
}

data Mention { file: u8, dots: u8 }

test "a report is made just when its logs are different files" (mentions: [Mention; 3])
    with scenarios {
  with_tool(() => {
    for file in 0..5 { write_file("log{file}", header) }
    names = mentions.map(each => "{"./".repeat(each.dots % 3)}log{each.file % 5}")
    ran = run_command("report {names.join(" ")} --targets polar --mast 6")
    if Set.of(mentions.map(each => each.file % 5)).size == 3 {
      expect ran.exit_code == 0
    } else {
      expect ran.exit_code == 2 and ran.stdout == "" and ran.stderr.contains("the same file as")
    }
  })
}
