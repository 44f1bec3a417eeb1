import random
import ./simulator { Boat, any_track, fast_wind, mast_height }

// Writes a line at a time, with the library's formatting.
fn expect_plain_sheet(track: Track, piece_size: Size) {
  found = analyze(track, mast_height)
  solved = fast_wind(track, found.rig)
  var plain = ""
  for position, stretch in found.stretches {
    for at in stretch.span.start..stretch.span.end {
      plain.add(
        plain_cells(track.time_at(at), solved.speeds[at], solved.angles[at], solved.directions[at])
      )
      plain.add("{position + 1},{stretch.kind.label()}\n")
    }
  }

  var sheet = List<u8>()
  write(track, found, text => sheet.extend(text), piece_size)
  expect sheet.cut('\n').1 == plain.bytes
}

test "the sheet is the plain one across pieces, stretches and eras" {
  var boat = Boat { noise: 1.0, step_ms: 101, time: each(0, 950_000, 1_780_000_950_000) }
  boat.beat(legs: 2, seconds: 60)
  expect_plain_sheet(boat.track(), each(70, lines_per_piece))
}

test "the sheet is the plain one for anything that a log can hold" (seed: u32, size: u8) {
  var rng = random.new(seed)
  expect_plain_sheet(any_track(edit rng, size % 64), piece_size: 5)
}

test "numbers at and beside a tie are rounded as the library rounds them" {
  number: F32 = each(0.0, 0.005, 0.125, 2.675, 9.995, 99.995, 179.875, 359.995)
  var samples = Window { size: 6 }, true_wind = Wind {}, numbers = Cells.new(), plain = ""
  for at in 0..6 {
    near = [number.nextafter(0.0), number, number.nextafter(360.0)][at / 2]
    angle = if at % 2 == 0 { near } else { -near }
    (true_wind.speeds[at], true_wind.angles[at], true_wind.directions[at]) = (near, angle, near)
    samples.times[at + 1] = 99_999_999_999_999.0
    plain.add(plain_cells(99_999_999_999_999, near, angle, near) + "\n")
  }

  var out = List<u8>()
  expect numbers.spell(samples, true_wind)
  numbers.add_lines(0, 6, 99_999_999, "\n", edit out)
  expect out == plain.bytes
}
