import random
import ./log_file { LogFile, Parser }
import ./plain_analysis { columns }
import ./recorder { Recorder }
import ./track { Reading }

const header = "time,speed,heading,lean,wind_angle,wind_speed"

// Bits tell -0 from 0.
fn bits_of(log: LogFile) -> List<u32> {
  columns(log.track).readings.flat_map(each => {
    [each.speed, each.heading, each.lean, each.wind_angle, each.wind_speed].map(F32.bits)
  })
}

// Reads `text` in pieces, and also a line at a time with the plain parser alone.
fn expect_plain_log(text: Str, piece_size: Size) {
  var by_line = Parser.new("log"), by_piece = Parser.new("log"), at = 0
  for line in text.lines() { by_line.add_line(line) }
  for end in 0..text.size by piece_size { at += by_piece.add_lines(text.bytes[at..end], false) }
  expect at + by_piece.add_lines(text.bytes[at..], true) == text.size

  (plain, fast) = (by_line.finish(), by_piece.finish())
  expect columns(fast.track) == columns(plain.track) and bits_of(fast) == bits_of(plain)
  expect fast.track.breaks == plain.track.breaks and fast.warnings() == plain.warnings()
}

const odd_cells = [
  "", "-", ".", "1e1", "+7.", " .5 ", "\"3.25\"", "\"4", "4\"", "-0.0", "-0.01", "00012", "1.2.3",
  "1.23456", "80.01", "100.1", "180.0", "-180.1", "360.0", "360.1", "9999", "a,b", "é", "1\r2",
]

fn any_cell(edit rng: random.Rng, name: Str, places: Int) -> Text {
  if rng.chance(0.01) { return odd_cells[rng.below(odd_cells.size)] }
  if name == "note" { return "note {rng.below(10)}".repeat(1 + 3 * places) }

  // Numbers stay near the ends of their ranges, so that shapes repeat and some are out of range.
  column = Column.from_name(name) else panic("it's a column")
  edge = if column.low < 0.0 and rng.chance(0.5) { column.low } else { column.high }
  (edge * (1.001 - 0.09 * rng.float())).to_fixed(places)
}

test "any log reads as it does a line at a time" (seed: u32, piece_size: u8) {
  var rng = random.new(seed), names = "{header},note,setup".split(',').map(name => "{name}")
  names.truncate(6 + rng.below(3))
  rng.shuffle(edit names)
  (places, ending) = (rng.below(6), ["\n", "\r\n"][rng.below(2)])
  var text = names.join(","), setup = "seat 1"
  var ms = [0, 99_995_000, 1_780_000_000_000, 99_999_999_990_000][rng.below(4)]
  for _ in 0..150 {
    ms += if rng.chance(0.05) { [0, 1, 5000, 5001, -300][rng.below(5)] } else { 100 }
    if rng.chance(0.02) {
      setup = ["seat 1", "seat 2", " seat 2", "", "\"a, 3\""][rng.below(5)]
    }

    cells = names.map(name => match name {
      "time" => (F64(ms) / 1000.0).to_fixed(places + 1)
      "setup" => "{setup}"
      else => any_cell(edit rng, name, places)
    })

    text.add(ending + cells.join(","))
  }

  expect_plain_log(text, 8000 - 31 * Int(piece_size))
}

test "just the lines with no wind on a moving boat are skipped, however they're read" (seed: u32) {
  var rng = random.new(seed), text = "{header}\n", kept = List<Int>(), dead_lines = List<Int>()
  zeros = ["0.0", "0", "-0.0", "0.00000", "0e3", "\" 0\""]
  others = ["9.0", "0.1", "0.0001", "1e-60"]
  moving = ["4.0", "0.5", "0.5000", "100", "5e-1"]
  stopped = ["0.4", "0.0", "0.4999", "0.4999999999"]

  // With few spellings, a dead line often has the shape of a good one.
  (variety, share) = (1 + rng.below(6), [0.02, 0.3, 0.9][rng.below(3)])
  for second in 0..200 {
    (is_zero, is_moving) = (rng.chance(share), rng.chance(0.8))
    (winds, speeds) = (
      if is_zero { zeros[..] } else { others[..] },
      if is_moving { moving[..] } else { stopped[..] },
    )
    (wind, speed) =
      (winds[rng.below(variety) % winds.size], speeds[rng.below(variety) % speeds.size])
    text.add("{second},{speed},0,0,30,{wind}\n")
    if is_zero and is_moving { dead_lines.push(second + 2) } else { kept.push(1000 * second) }
  }

  var parser = Parser.new("log")
  _ = parser.add_lines(text, is_end: true)
  log = parser.finish()
  expect columns(log.track).times == kept
  expect log.skipped.values().map(lines => (lines.first_line, lines.count))
    == dead_lines.first_items(1).map(first => (first, dead_lines.size))
  expect_plain_log(text, 1000)
}

test "a line like an odd one before it reads as it does plainly" {
  (cell, place) = (odd_cells[each(0..odd_cells.size)], each(1..6))
  lines = List.filled_by(9, second => {
    List.filled_by(6, at => if at == place { "{cell}" } else { "{second}.0" }).join(",")
  })

  expect_plain_log("{header}\n{lines.join("\n")}\n", 1000)
}

test "angles that nearly cancel a whole turn are rounded as they are plainly" {
  lines = List.filled_by(10_000, k => "{k},4,-179.{k.zero_pad(4)},0,359.{k.zero_pad(4)},9")
  expect_plain_log("{header}\n{lines.join("\n")}", 65_536)
}

test "ordinary, quoted, padded and long lines are all read by their shapes" {
  rest = each(
    "4.5,7,-3,30,9,x\n",
    "\"4.5\", 7,-3,30,9.000000,\"a, b\"\r\n",
    "{" ".repeat(70)}4,7,3,30,9,\n",
  )
  var recorder = Recorder.new(), roles = Column.all.map(column => Role.number(column))
  roles.push(:ignored)
  text = List.filled_by(9, second => "{second},{rest}").join("") + "\n".repeat(block_size)
  recorder.push(
    0,
    Reading { speed: 0.0, heading: 0.0, lean: 0.0, wind_angle: 0.0, wind_speed: 0.0 },
    "",
  )
  recorder.learn_line(text, roles)
  expect recorder.push_known_lines(text.bytes[2 + rest.size..]) == (8, 8 * (2 + rest.size))
}

// The fast parser checks a row of lines at once, so the odd line is tried at each place in a row.
test "a gap or a new setup ends a stretch wherever it comes, and five seconds isn't a gap" {
  (step, setup, is_break) = each(
    (5000, "seat 1", false),
    (5001, "seat 1", true),
    (-1, "seat 1", true),
    (100, "seat 2", true),
  )
  for odd in 1..40 {
    lines = List.filled_by(45, at => {
      ms = 100_000 + 100 * at + if at < odd { 0 } else { step - 100 }
      "{(F64(ms) / 1000.0).to_fixed(3)},4,0,0,30,9,{if at < odd { "seat 1" } else { setup }}\n"
    })

    var parser = Parser.new("log")
    _ = parser.add_lines("{header},setup\n{lines.join("")}", is_end: true)
    track = parser.finish().track
    expect track.size() == 45 and track.setup_at(odd) == setup
    expect track.unbroken_end(0) == if is_break { odd } else { 45 }
    expect track.unbroken_end(odd) == 45
  }
}

test "an odd time, setup or ignored cell reads as it does plainly, line after line" {
  (time, rest) = each(
    ("-0.000", "seat,x"),
    ("", "\"a \"\"b\"\" 1\",x"),
    ("", "seat,\"1\"\",2\""),
    ("", "seat 1\",x"),
    ("", "seat,x\r"),
    ("", "seat,\"1\r2\""),
  )
  lines = List.filled_by(30, at => "{time}{at % 10},4,0,0,30,9,{rest}")
  expect_plain_log("{header},setup,note\n{lines.join("\n")}\n", 1000)
}

test "a log with more shapes than can be kept reads as it does plainly" {
  lines = List.filled_by(20 * (max_shapes + 40), at => {
    shape = at / 20 % (max_shapes + 20)
    "{10_000 + at},{" ".repeat(shape % 20)}{at % 10},{" ".repeat(shape / 20)}7,0,30,9"
  })

  expect_plain_log("{header}\n{lines.join("\n")}", 65_536)
}
