// Decides whether each sample is fit for a leg, and which side the wind is on.
import masks
import ./screen
import ./smoothing { Smoother }
import ./stretch { Reason, Tack }
import ./track { Span, Track }
import ./wind { Rig }
import ./window { Count, Readings, no_readings, window_size }

pub const max_lean = 45.0
pub const min_boat_speed = 0.5
pub const min_wind_speed = 2.0
pub const dead_run_degrees = 170.0   // Past this, the wind is on neither side.
pub const max_steady_degrees = 15.0  // of change in the course

// What was decided for one sample. Its reason and its tack hold until the next mark.
pub data Mark {
  at: Size,
  reason: Reason?,  // none if it's fit for a leg
  tack: Tack?,      // none if the boat stays on the tack that it had
  has_crossed_bow: Bool,
  continues: Bool,  // as `Track.continues` says
}

// `closest_angle` is how near the wind a leg may point.
pub fn marks_in(track: Track, rig: Rig, closest_angle: F64, span: Span) -> List<Mark> {
  var judge = Judge { closest_angle, smoother: Smoother.new(rig) }, start = span.start
  while start < span.end {
    end = min(span.end, track.unbroken_end(start))
    for steady in screen.steady_spans(track, rig, closest_angle, Span { start, end }) {
      judge.look_closely(track, start, steady.span.start)
      at = steady.span.start
      judge.marks.push(Mark {
        at,
        reason: none,
        tack: steady.tack,
        has_crossed_bow: false,
        continues: true,
      })

      start = steady.span.end
    }

    judge.look_closely(track, start, end)
    start = end
  }

  take judge.marks
}

type Judge {
  closest_angle: F64,
  smoother: Smoother,
  speeds: Readings = no_readings,
  leans: Readings = no_readings,
  marks: List<Mark> = [],
}

// Judges samples that have no gap or change of setup among them.
fn Judge.look_closely(edit self, track: Track, start: Size, end: Size) {
  for from in start..end by window_size - 1 {
    // Starting a sample early shows whether the wind crossed the bow just before `from`.
    lead = Int(track.continues(from))
    @advance(track, Span { start: from - lead, end: min(from + window_size - 1, end) }, lead)
  }
}

// Marks a window's samples, except for the first `lead` of them.
fn Judge.advance(edit self, track: Track, span: Span, lead: Size) {
  @smoother.advance(track, span)
  track.unpack_readings(:speed, span, edit @speeds)
  track.unpack_readings(:lean, span, edit @leans)

  size: Count = span.end - span.start
  has_setup = not track.setup_at(span.start).is_empty()
  for block in 0..(size + 63) / 64 {
    var changes = @changes(64 * block)
    if block == 0 { changes = ((changes >> lead) | 1) << lead }
    while changes != 0 {
      item = 64 * block + masks.first_set_bit(changes)
      if item >= size { break }
      changes = masks.clear_first_set_bit(changes)

      mark = @mark(track, span.start, item, has_setup)
      is_repeat = @marks.last() is some(last) and mark == Mark { ..last, at: mark.at }
      if mark.has_crossed_bow or not mark.continues or not is_repeat { @marks.push(mark) }
    }
  }
}

fn Judge.mark(self, track: Track, start: Size, item: Size, has_setup: Bool) -> Mark {
  breeze = @smoother.breeze
  angle = breeze.angles[item]
  reason: Reason? = if not has_setup {
    :no_setup
  } else if @leans[item].abs() > max_lean {
    :knocked_down
  } else if @speeds[item] < min_boat_speed {
    :stopped
  } else if breeze.speeds[item] < min_wind_speed {
    :calm
  } else if breeze.course_changes[item] > max_steady_degrees {
    :unsteady
  } else if angle.abs() < @closest_angle {
    :head_to_wind
  } else {
    none
  }

  has_side = angle.abs() < dead_run_degrees or (item == 0 and track.follows_gap(start))
  continues = item > 0
  from = breeze.angles[max(item - 1, 0)]
  Mark {
    at: start + item,
    reason,
    tack: if not has_side { none } else if angle < 0.0 { :port } else { :starboard },
    has_crossed_bow: (from < 0.0) != (angle < 0.0) and (angle - from).abs() < 180.0,
    continues,
  }
}

// Of 64 samples, finds the first and those where one of the tests in `mark` changes its answer.
// Only they need to be judged.
simd fn Judge.changes(self, at: Size) -> u64 {
  require at + 64 <= window_size

  breeze = @smoother.breeze
  1
    | edges(k => @leans[at + k].abs() > max_lean)
    | edges(k => @speeds[at + k] < min_boat_speed)
    | edges(k => breeze.speeds[at + k] < min_wind_speed)
    | edges(k => breeze.course_changes[at + k] > max_steady_degrees)
    | edges(k => breeze.angles[at + k].abs() < @closest_angle)
    | edges(k => breeze.angles[at + k].abs() < dead_run_degrees)
    | edges(k => breeze.angles[at + k] < 0.0)
}

inline fn edges(holds: fn(masks.Lane64) -> Bool) -> u64 {
  mask = masks.bitmask_x64(holds)
  mask ^ (mask <<% 1)
}
