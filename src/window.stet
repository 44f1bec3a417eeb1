// A few hundred samples with no gap among them, laid out for vector loops. Working on one window
// after another keeps everything in the processor's first cache.
import ./rows { lanes }
import ./track { Span, Track }

pub const window_size = 256
pub type Count = Int where 0 <= it <= window_size

// There's room for a neighbor at each end, and for the spare lanes of a last row.
const column_size = window_size + 2 * lanes
pub type Readings = [F32; column_size]
pub const no_readings: Readings = [0.0; column_size]

// The samples are items 1 to `size` of each column, between their two neighbors. An end stands in
// for a neighbor that's beyond a gap.
pub data Window {
  size: Count = 0,
  times: [F64; column_size] = [0.0; column_size],  // in milliseconds
  speeds: Readings = no_readings,
  headings: Readings = no_readings,
  leans: Readings = no_readings,
  wind_angles: Readings = no_readings,
  wind_speeds: Readings = no_readings,
  // The degrees turned to starboard from each item to the next, by the shorter way round.
  turns: [F64; column_size] = [0.0; column_size],
}

// Loads as many of the span's first samples as will fit, and stops at a gap.
pub fn Window.load(edit self, track: Track, span: Span) {
  recording = track.recording_at(span.start)
  end = min(min(span.end, recording.end), span.start + window_size)
  (has_before, has_after) = (span.start > recording.start, end < recording.end)
  @size = end - span.start

  wanted = Span { start: span.start - Int(has_before), end: end + Int(has_after) }
  track.unpack(wanted, edit self, Int(not has_before))
  if not has_before { @repeat(1, 0) }
  if not has_after { @repeat(@size, @size + 1) }
  @find_turns()
}

// Only the time, the heading and the lean of a neighbor are used.
fn Window.repeat(edit self, from: Size, to: Size) {
  (@times[to], @headings[to], @leans[to]) = (@times[from], @headings[from], @leans[from])
}

simd fn Window.find_turns(edit self) {
  rows.fill(edit @turns, @size + 1, at => {
    change = F64(@headings[at + 1]) - F64(@headings[at])
    if change > 180.0 { change - 360.0 } else if change < -180.0 { change + 360.0 } else { change }
  })
}
