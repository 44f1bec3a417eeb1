// Writes each sample's true wind as CSV, with the stretch that it belongs to.
import ./cells { Cells, era_end, era_ms }
import ./stretch { Stretch }
import ./track { Span, Track }
import ./wind { Rig, Wind }
import ./window { Count, Window }

pub const header = "time,true_speed,true_angle,true_direction,stretch,kind\n"

const page_size = 1024  // in lines

// The sheet is written in pages, which don't depend on each other.
pub fn pages(track: Track) -> List<Span> { track.spans(page_size) }

pub fn page_text(track: Track, rig: Rig, stretches: [Stretch], page: Span) -> List<u8> {
  var out = List<u8>(), samples = Window {}, true_wind = Wind {}, numbers = Cells.new()
  var start = page.start, position = stretches.partition_point(each => each.span.end <= page.start)
  out.reserve((page.end - page.start) * 64)
  while start < page.end {
    samples.load(track, Span { start, end: page.end })
    true_wind.solve(samples, rig)
    all_fit = numbers.spell(samples, true_wind)

    // Each pass writes the lines that share a stretch and an era.
    var from: Count = 0
    while from < samples.size {
      if stretches[position].span.end == start + from { position += 1 }
      era = time_of(samples, from) / era_ms
      to: Count = min(era_end(samples, era), stretches[position].span.end - start)

      ending = "{position + 1},{stretches[position].kind.label()}\n"
      if all_fit {
        numbers.add_lines(from, to, era, ending, edit out)
      } else {
        for at in from..to {
          (speed, angle) = (true_wind.speeds[at], true_wind.angles[at])
          out.extend(plain_cells(time_of(samples, at), speed, angle, true_wind.directions[at]))
          out.extend(ending)
        }
      }

      from = to
    }

    start += samples.size
  }

  out
}

fn time_of(samples: Window, at: Size) -> Int {
  samples.times[at + 1].to_int() else panic("a time is a whole number")
}

fn plain_cells(time: Int, speed: F32, angle: F32, direction: F32) -> Text {
  "{time / 1000}.{(time % 1000).zero_pad(3)},{speed.to_fixed(2)},"
    + "{angle.round_to(2).to_fixed(2)},{direction_text(direction)},"
}

// A direction just short of north would otherwise round to 360.
fn direction_text(degrees: F64) -> Text { degrees.round_to(2).floor_mod(360.0).to_fixed(2) }

expect direction_text(359.999) == "0.00"
