import random
import system { FakeDisk, FakeStdin }
import ./plain_analysis { columns }

with Fs, Disk, FileInfo, FileControl = FakeDisk.new(), Stdin = FakeStdin.new("")

const header = "time,speed,heading,lean,wind_angle,wind_speed,setup"

fn expect_plain_log(text: Str, part_size: Size?) {
  Fs.files["log"] = copy text.bytes
  var parser = Parser.new("log")
  io.reader("log").each_line(line => { parser.add_line(line) })

  (plain, fast) = (parser.finish(), read("log", "log", part_size))
  expect columns(fast.track) == columns(plain.track) and fast.track.breaks == plain.track.breaks
  expect fast.warnings() == plain.warnings()
  for at in 0..plain.track.size() { expect fast.track.course_at(at) == plain.track.course_at(at) }
}

test "a log that's read in parts is the same as one read a line at a time" (seed: u32, size: u8) {
  var rng = random.new(seed), text = "\u{feff}\n{header}", second = 1000, setup = 0
  for _ in 0..60 {
    second += [0, 0, 1, 1, 1, 1, 6, -2][rng.below(8)]
    if rng.chance(0.1) { setup = rng.below(3) }
    text.add(["\n", "\r\n", "\n\n", "\n1,2\n", "\n\u{feff}"][max(rng.below(20) - 15, 0)])
    text.add("{second},4,{100 + rng.below(260)},0,30,{[9, 9, 9, 0][rng.below(4)]},")
    text.add("{["seat", "Seat"][rng.below(2)]} {setup}")
  }

  expect_plain_log(text + ["", "\n", "\r"][rng.below(3)], 20 + 3 * Int(size))
}

test "a line may be longer than a part, or than all that's read at once" {
  long = "x".repeat(70_000)
  expect_plain_log("{header}\n0,4,0,0,30,9,{long}\n1,4,0,0,30,9,{long}\n", each(none, some(30_000)))
}
