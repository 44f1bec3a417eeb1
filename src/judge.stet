// Decides whether each sample is fit for a leg, and which side the wind is on.
//
// A sample is "fit" if there's no reason to reject it. It's "steady" if it's fit and also at least
// 20° off the bow, and the code uses that word for no other rule about samples or legs. The
// report's "steady legs" are just legs, and its "unsteady" is `:swerving`.
import masks
import ./drift { Sweep }
import ./screen
import ./smoothing { Smoother }
import ./stretch { Kind, Reason, Tack }
import ./track { Span, Track }
import ./wind { Rig }
import ./window { Count, Readings, no_readings, window_size }

pub const max_lean = 45.0
pub const min_boat_speed = 0.5
pub const min_wind_speed = 2.0
pub const no_go_degrees = 20.0       // No boat sails closer to the wind than this.
pub const dead_run_degrees = 170.0   // Past this, the wind is on neither side.
pub const max_swerve_degrees = 15.0  // of change in the course

// A log is divided once to estimate its vane, and again for the stretches that are reported. Until
// it's corrected, a crooked vane can make one tack look head to wind, so the vane's pass lets a leg
// point at any angle.
pub table Pass | closest_angle: F64 {
  for_vane     | 0.0
  for_report   | no_go_degrees
}

// What was decided for one sample. All but the crossing holds until the next mark.
pub data Mark {
  at: Size,
  reason: Reason?,  // none if it's fit for a leg
  tack: Tack?,      // none if the boat stays on the tack that it had
  is_steady: Bool,  // fit for a leg, and at least `no_go_degrees` off the bow
  has_crossed_bow: Bool,
  sweep: Sweep,  // of the samples up to the next mark, if they're fit for a leg
}

// The marks are on samples from `start` up to `end`, and each is later than the one before.
pub spec fn are_in_order(marks: [Mark], start: Int, end: Int) -> Bool {
  (every mark in marks { start <= mark.at < end }) and every later in 0..marks.size {
    every earlier in 0..later { marks[earlier].at < marks[later].at }
  }
}

// What the marks say of one sample: that it's fit for a leg on some tack, or why it isn't.
pub spec fn judged_kind(marks: [Mark], at: Int) -> Kind {
  last = marks.last() else return :rejected(:swerving)
  if at < last.at { return judged_kind(marks[..marks.size - 1], at) }
  if last.reason is some(why) { :rejected(why) } else { :leg(last_tack(marks)) }
}

// The kind of a leg on a steady sample's tack, or none if the sample isn't steady.
pub spec fn steady_kind(marks: [Mark], at: Int) -> Kind? {
  last = marks.last() else return none
  if at < last.at { return steady_kind(marks[..marks.size - 1], at) }
  if last.is_steady { :leg(last_tack(marks)) } else { none }
}

pub spec fn last_tack(marks: [Mark]) -> Tack {
  last = marks.last() else return :starboard
  last.tack else last_tack(marks[..marks.size - 1])
}

pub fn marks_in(track: Track, rig: Rig, pass: Pass, span: Span) -> List<Mark> {
  claim are_in_order(result, span.start, span.end)

  var judge = Judge { closest_angle: pass.closest_angle, smoother: Smoother.new(rig) }
  var start = span.start
  while start < span.end {
    end = min(span.end, track.unbroken_end(start))

    // In either pass, only steady samples are vouched for.
    for vouched in screen.vouched_spans(track, rig, no_go_degrees, Span { start, end }) {
      invariant span.start <= start <= end and are_in_order(judge.marks, span.start, start)

      judge.look_closely(track, start, vouched.span.start)
      (at, tack, sweep) = (vouched.span.start, vouched.tack, vouched.sweep)
      judge.marks.push(Mark {
        at,
        reason: none,
        tack,
        is_steady: true,
        has_crossed_bow: false,
        sweep,
      })

      start = vouched.span.end
    }

    judge.look_closely(track, start, end)
    start = end
  }

  take judge.marks
}

type Judge {
  closest_angle: F64,  // how near the wind a leg may point
  smoother: Smoother,
  speeds: Readings = no_readings,
  leans: Readings = no_readings,
  marks: List<Mark> = [],
}

// Any marks that follow the `earlier` ones are on samples from `start` up to `end`.
spec fn carries_on(marks: [Mark], earlier: [Mark], start: Int, end: Int) -> Bool {
  earlier.is_prefix_of(marks)
    and are_in_order(marks, 0, end)
    and every number in earlier.size..marks.size { start <= marks[number].at }
}

// Judges samples that have no gap or change of setup among them.
fn Judge.look_closely(edit self, track: Track, start: Size, end: Size) {
  proved require are_in_order(@marks, 0, start) and start <= end
  claim carries_on(@marks, old @marks, start, end)

  for from in start..end by window_size - 1 {
    // Starting a sample early shows whether the wind crossed the bow just before `from`.
    lead = Int(track.continues(from))
    @advance(track, Span { start: from - lead, end: min(from + window_size - 1, end) }, lead)
  }
}

// Marks a window's samples, except for the first `lead` of them.
fn Judge.advance(edit self, track: Track, span: Span, lead: Size) {
  proved require lead <= 1 and are_in_order(@marks, 0, span.start + lead)
  claim carries_on(@marks, old @marks, span.start + lead, span.end)

  @smoother.advance(track, span)
  track.unpack_readings(:speed, span, edit @speeds)
  track.unpack_readings(:lean, span, edit @leans)

  size: Count = span.end - span.start
  has_setup = not track.setup_at(span.start).is_empty()
  for block in 0..(size + 63) / 64 {
    invariant carries_on(
      @marks,
      old @marks,
      span.start + lead,
      min(span.start + max(64 * block, lead), span.end),
    )

    var changes = @changes(64 * block)
    if block == 0 { changes = ((changes >> lead) | 1) << lead }
    spec var next = max(64 * block, lead)
    while changes != 0 {
      invariant max(64 * block, lead) <= next <= min(64 * block + 64, size)
      invariant every k in 0..next - 64 * block { not has_bit(changes, k) }
      invariant carries_on(@marks, old @marks, span.start + lead, span.start + next)

      item = 64 * block + masks.first_set_bit(changes)
      if item >= size { break }
      changes = masks.clear_first_set_bit(changes)
      spec next = item + 1

      alike = min(64 * block + masks.first_set_bit(changes), size)
      mark = @mark(track, span.start, item, alike, has_setup)
      is_repeat = @marks.last() is some(last) and mark == Mark { ..last, at: mark.at }
      if mark.has_crossed_bow or not is_repeat { @marks.push(mark) }
    }
  }
}

// The samples from `item` up to `alike` are judged the same.
fn Judge.mark(self, track: Track, start: Size, item: Size, alike: Size, has_setup: Bool) -> Mark {
  breeze = @smoother.breeze
  angle = breeze.angles[item]
  reason: Reason? = if not has_setup {
    :no_setup
  } else if @leans[item].abs() > max_lean {
    :knocked_down
  } else if @speeds[item] < min_boat_speed {
    :stopped
  } else if breeze.speeds[item] < min_wind_speed {
    :calm
  } else if breeze.course_changes[item] > max_swerve_degrees {
    :swerving
  } else if angle.abs() < @closest_angle {
    :head_to_wind
  } else {
    none
  }

  has_side = angle.abs() < dead_run_degrees or (item == 0 and track.follows_gap(start))
  from = breeze.angles[max(item - 1, 0)]
  Mark {
    at: start + item,
    reason,
    tack: if not has_side { none } else if angle < 0.0 { :port } else { :starboard },
    is_steady: reason is none and angle.abs() >= no_go_degrees,
    has_crossed_bow: (from < 0.0) != (angle < 0.0) and (angle - from).abs() < 180.0,
    sweep: if reason is none { Sweep.of(breeze.angles[item..alike]) } else { Sweep {} },
  }
}

// Of 64 samples, finds the first and those where one of the tests in `mark` changes its answer.
// Only they need to be judged.
simd fn Judge.changes(self, at: Size) -> u64 {
  require at + 64 <= window_size

  breeze = @smoother.breeze
  1
    | edges(k => @leans[at + k].abs() > max_lean)
    | edges(k => @speeds[at + k] < min_boat_speed)
    | edges(k => breeze.speeds[at + k] < min_wind_speed)
    | edges(k => breeze.course_changes[at + k] > max_swerve_degrees)
    | edges(k => breeze.angles[at + k].abs() < @closest_angle)
    | edges(k => breeze.angles[at + k].abs() >= no_go_degrees)
    | edges(k => breeze.angles[at + k].abs() < dead_run_degrees)
    | edges(k => breeze.angles[at + k] < 0.0)
}

inline fn edges(holds: fn(masks.Lane64) -> Bool) -> u64 {
  mask = masks.bitmask_x64(holds)
  mask ^ (mask <<% 1)
}
