// Decides whether each sample is fit for a leg, and which side the wind is on.
import masks
import ./smoothing { Breeze, Smoother }
import ./stretch { Reason, Tack }
import ./track { Span, Track }
import ./wind { Rig }
import ./window { Count, Readings, no_readings, window_size }

const max_lean = 45.0
const min_boat_speed = 0.5
const min_wind_speed = 2.0
const dead_run_degrees = 170.0   // Past this, the wind is on neither side.
const max_steady_degrees = 15.0  // of change in the course

// What was decided for one sample. Its reason and its tack hold until the next mark.
pub data Mark {
  at: Size,
  reason: Reason?,  // none if it's fit for a leg
  tack: Tack?,      // none if the boat stays on the tack that it had
  has_crossed_bow: Bool,
  continues: Bool,  // as `Track.continues` says
}

// Judges a span a window at a time, and passes on each window with its breeze and its marks.
// `closest_angle` is how near the wind a leg may point.
pub fn each_window(
  track: Track,
  rig: Rig,
  closest_angle: F64,
  span: Span,
  visit: fn(Span, Breeze, [Mark]),
) {
  var judge = Judge { closest_angle, smoother: Smoother.new(rig) }, start = span.start
  if track.continues(start) { judge.advance(track, Span { start: start - 1, end: start }) }
  while start < span.end {
    part = Span { start, end: min(min(span.end, start + window_size), track.unbroken_end(start)) }
    judge.advance(track, part)
    visit(part, judge.smoother.breeze, judge.marks)
    start = part.end
  }
}

type Judge {
  closest_angle: F64,
  smoother: Smoother,
  speeds: Readings = no_readings,
  leans: Readings = no_readings,
  last_angle: F64 = 0.0,  // at the end of the window before
  marks: List<Mark> = [],
}

fn Judge.advance(edit self, track: Track, span: Span) {
  @smoother.advance(track, span)
  track.unpack_readings(:speed, span, edit @speeds)
  track.unpack_readings(:lean, span, edit @leans)

  size: Count = span.end - span.start
  has_setup = not track.setup_at(span.start).is_empty()
  @marks.clear()
  for block in 0..(size + 63) / 64 {
    var changes = @changes(64 * block)
    while changes != 0 {
      item = 64 * block + masks.first_set_bit(changes)
      if item >= size { break }
      changes = masks.clear_first_set_bit(changes)

      mark = @mark(track, span.start, item, has_setup)
      is_repeat = @marks.last() is some(last) and mark == Mark { ..last, at: mark.at }
      if mark.has_crossed_bow or not is_repeat { @marks.push(mark) }
    }
  }

  @last_angle = @smoother.breeze.angles[size - 1]
}

fn Judge.mark(self, track: Track, start: Size, item: Size, has_setup: Bool) -> Mark {
  breeze = @smoother.breeze
  angle = breeze.angles[item]
  reason: Reason? = if not has_setup {
    :no_setup
  } else if @leans[item].abs() > max_lean {
    :knocked_down
  } else if @speeds[item] < min_boat_speed {
    :stopped
  } else if breeze.speeds[item] < min_wind_speed {
    :calm
  } else if breeze.course_changes[item] > max_steady_degrees {
    :unsteady
  } else if angle.abs() < @closest_angle {
    :head_to_wind
  } else {
    none
  }

  has_side = angle.abs() < dead_run_degrees or (item == 0 and track.follows_gap(start))
  continues = item > 0 or track.continues(start)
  from = if item == 0 { @last_angle } else { breeze.angles[item - 1] }
  Mark {
    at: start + item,
    reason,
    tack: if not has_side { none } else if angle < 0.0 { :port } else { :starboard },
    has_crossed_bow: continues and (from < 0.0) != (angle < 0.0) and (angle - from).abs() < 180.0,
    continues,
  }
}

// Of 64 samples, finds the first and those where one of the tests in `mark` changes its answer.
// Only they need to be judged.
simd fn Judge.changes(self, at: Size) -> u64 {
  require at + 64 <= window_size

  breeze = @smoother.breeze
  1
    | edges(k => @leans[at + k].abs() > max_lean)
    | edges(k => @speeds[at + k] < min_boat_speed)
    | edges(k => breeze.speeds[at + k] < min_wind_speed)
    | edges(k => breeze.course_changes[at + k] > max_steady_degrees)
    | edges(k => breeze.angles[at + k].abs() < @closest_angle)
    | edges(k => breeze.angles[at + k].abs() < dead_run_degrees)
    | edges(k => breeze.angles[at + k] < 0.0)
}

inline fn edges(holds: fn(masks.Lane64) -> Bool) -> u64 {
  mask = masks.bitmask_x64(holds)
  mask ^ (mask <<% 1)
}
