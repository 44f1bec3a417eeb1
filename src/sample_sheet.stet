// Writes each sample's true wind as CSV, with the stretch that it belongs to.
import parallel
import ./analysis { Analysis, analyze }
import ./cells { Cells, era_end, era_ms }
import ./plain_wind
import ./track { Span, Track }
import ./wind { Wind }
import ./window { Count, Window }

const lines_per_piece = 1024
const pieces_per_batch = 6

// This core passes on one batch of pieces while the others write the next.
pub fn write<E>(
  track: Track,
  found: Analysis,
  add: nonblocking fn([u8]) fails E,
  piece_size: Size = lines_per_piece,
) {
  // A proof can't follow calls onto other cores. But `found` is the only Analysis to be had here,
  // and only `write_piece` works out a wind.
  claim never uses analyze except [add]
  claim never uses Wind.remove_motion except [write_piece, add]
  claim never uses plain_wind.true_wind except [add]

  add("time,true_speed,true_angle,true_direction,stretch,kind\n")
  spans = track.spans(piece_size)
  var ready = List<List<u8>>(), next = List<List<u8>>()
  for batch in spans.chunks(pieces_per_batch) {
    next.grow_to(batch.size, [])
    next.truncate(batch.size)
    if ready.is_empty() {
      write_batch(track, found, batch, edit next)  // A small log starts no threads.
    } else {
      _ = parallel.both_complete(
        () => {
          for piece in ready { add(piece) }
        },
        () => write_batch(track, found, batch, edit next),
      )
    }

    swap(edit ready, edit next)
  }

  for piece in ready { add(piece) }
}

fn write_batch(track: Track, found: Analysis, spans: [Span], edit pieces: [List<u8>]) {
  pieces.parallel_each((at, edit piece) => write_piece(track, found, spans[at], edit piece))
}

fn write_piece(track: Track, found: Analysis, span: Span, edit out: List<u8>) {
  claim before Wind.remove_motion(_, _, rig, _) { identical(rig, found.rig) }

  stretches = found.stretches
  out.clear()
  var samples = Window {}, true_wind = Wind {}, numbers = Cells.new()
  var start = span.start, position = stretches.partition_point(each => each.span.end <= span.start)
  out.reserve((span.end - span.start) * 64)
  while start < span.end {
    samples.load(track, Span { start, end: span.end })
    true_wind.solve(samples, found.rig, track.upcoming(start))
    all_fit = numbers.spell(samples, true_wind)

    // Each pass writes the lines that share a stretch and an era.
    var from: Count = 0
    while from < samples.size {
      if stretches[position].span.end == start + from { position += 1 }
      era = time_of(samples, from) / era_ms
      to: Count = min(era_end(samples, era), stretches[position].span.end - start)

      ending = "{position + 1},{stretches[position].kind.label()}\n"
      if all_fit {
        numbers.add_lines(from, to, era, ending, edit out)
      } else {
        for at in from..to {
          (speed, angle) = (true_wind.speeds[at], true_wind.angles[at])
          out.extend(plain_cells(time_of(samples, at), speed, angle, true_wind.directions[at]))
          out.extend(ending)
        }
      }

      from = to
    }

    start += samples.size
  }
}

fn time_of(samples: Window, at: Size) -> Int {
  samples.times[at + 1].to_int() else panic("a time is a whole number")
}

fn plain_cells(time: Int, speed: F32, angle: F32, direction: F32) -> Text {
  "{time / 1000}.{(time % 1000).zero_pad(3)},{speed.to_fixed(2)},"
    + "{angle.round_to(2).to_fixed(2)},{direction_text(direction)},"
}

// A direction just short of north would otherwise round to 360.
fn direction_text(degrees: F64) -> Text { degrees.round_to(2).floor_mod(360.0).to_fixed(2) }

expect direction_text(359.999) == "0.00"
