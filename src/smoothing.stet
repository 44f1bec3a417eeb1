// Averages over a few seconds, which take out the waves and the instruments' jitter.
// plain_analysis.tests has the plain version.
import ./fast_trig
import ./rows { lanes, row_count }
import ./track { Span, Track }
import ./wind { Rig, Wind }
import ./window { Count, Window, window_size }

pub const reach_ms = 5000  // how far an average looks each way

// The true wind that the boat has time to respond to, in the same units as a Wind. It's averaged as
// a vector over the water. Jitter then cancels, where a mean of speeds would add it to the wind.
pub data Breeze {
  speeds: [F64; window_size] = [0.0; window_size],
  angles: [F64; window_size] = [0.0; window_size],  // from the mean course
  // Where it blows from, but from -180 to 180.
  directions: [F32; window_size] = [0.0; window_size],
  // The degrees between the course just before each sample and the course just after.
  course_changes: [F64; window_size] = [0.0; window_size],
}

// Running totals over the samples from `start` to `end`. Item i of a total is the sum of the first
// i values, so any mean takes one subtraction. The lists have spare items after those.
data Totals {
  start: Size = 0,
  end: Size = 0,
  times: List<F64> = [],
  north: List<F64> = [0.0],
  east: List<F64> = [0.0],
  courses: List<F64> = [0.0],
  next_course: F64 = 0.0,  // of the sample at `end`
}

type Column = [F32; window_size]

// What's been averaged around each sample of a window, on the way to its Breeze.
data Means {
  north: Column = [0.0; window_size],  // the wind's part from the north, in knots
  east: Column = [0.0; window_size],
  courses: [F64; window_size] = [0.0; window_size],
}

// Moves forward through one track with one rig, and solves each sample once.
pub type Smoother {
  pub readonly rig: Rig,
  totals: Totals = Totals {},
  samples: Window = Window {},
  true_wind: Wind = Wind {},
  means: Means = Means {},
  pub readonly breeze: Breeze = Breeze {},
}
  // So the totals that it keeps are never those of another rig.
  claim every method { identical(@rig, old @rig) }

pub fn Smoother.new(rig: Rig) -> Smoother { Smoother { rig } }

// Works out the breeze for a span that has no gap, and that fits in a window.
pub fn Smoother.advance(edit self, track: Track, span: Span) {
  // No mean reaches across a gap.
  recording = track.recording_at(span.start)
  start = track.first_from(recording, track.time_at(span.start) - reach_ms)
  end = track.first_from(recording, track.time_at(span.end - 1) + reach_ms + 1)
  if @totals.start <= start < @totals.end {
    @totals.forget_before(start)
  } else {
    @totals.restart(start, track.course_at(start))
  }

  while @totals.end < end {
    @samples.load(track, Span { start: @totals.end, end })
    @true_wind.solve(@samples, @rig, track.upcoming(@totals.end))
    @totals.add(@samples, @true_wind, opens_recording: @totals.end == recording.start)
  }

  (first, size) = (span.start - @totals.start, span.end - span.start)
  @totals.average(first, size, edit @means, edit @breeze)
  @breeze.turn_to_bow(size, @means)
}

fn Totals.restart(edit self, start: Size, course: F64) {
  (@start, @end, @next_course) = (start, start, course)
}

// This keeps the totals small, so that they stay in the cache and their sums stay exact.
simd fn Totals.forget_before(edit self, start: Size) {
  (dropped, kept) = (start - @start, @end - start)
  if dropped < kept { return }

  @times.copy_items(dropped, 0, kept)
  shift(edit @north, dropped, kept)
  shift(edit @east, dropped, kept)
  shift(edit @courses, dropped, kept)
  @start = start
}

inline fn shift(edit totals: [F64], dropped: Size, kept: Size) {
  base = totals[dropped]
  totals.copy_items(dropped, 0, kept + 1)
  for edit total in totals[..kept + 1] { total -= base }
}

simd fn Totals.add(edit self, samples: Window, true_wind: Wind, opens_recording: Bool) {
  (known, size) = (@end - @start, samples.size)
  var from_north: Column = [0.0; window_size], from_east: Column = [0.0; window_size]
  for at in 0..row_count(size) * lanes {
    speed = true_wind.speeds[at]
    (sin, cos) = fast_trig.sin_cos(true_wind.directions[at])
    (from_north[at], from_east[at]) = (speed * cos, speed * sin)
  }

  room = known + size + 2 * lanes
  @times.grow_to(room, 0.0)
  @north.grow_to(room, 0.0)
  @east.grow_to(room, 0.0)
  @courses.grow_to(room, 0.0)
  @times[known..known + size].copy_from(samples.times[1..size + 1])

  // Starting from -0 keeps the sign of a zero, which picks the tack on a dead run to the north.
  (north, east) = if opens_recording { (-0.0, -0.0) } else { (@north[known], @east[known]) }
  rows.accumulate(edit @north[known + 1..], size, north, at => F64(from_north[at]))
  rows.accumulate(edit @east[known + 1..], size, east, at => F64(from_east[at]))

  var courses = [0.0; window_size + 1]
  courses[0] = @next_course
  rows.accumulate(edit courses[1..], size, @next_course, at => samples.turns[at + 1])
  rows.accumulate(edit @courses[known + 1..], size, @courses[known], at => courses[at])
  (@end, @next_course) = (@end + size, courses[size])
}

// Averages around `size` samples, from item `first`. That also gives the breeze its speeds and its
// changes of course.
fn Totals.average(self, first: Size, size: Count, edit means: Means, edit breeze: Breeze) {
  if even_reach(@times[..@end - @start], first, size) is some(reach) {
    @average_evenly(first - reach, reach, size, edit means, edit breeze)
  } else {
    @average_unevenly(first, size, edit means, edit breeze)
  }
}

// How many samples each mean takes in on either side, if that's the same for all of them.
simd fn even_reach(times: [F64], first: Size, size: Count) -> Size? {
  if size < lanes { return none }
  step = times[first + 1] - times[first]
  reach: Size = reach_ms / (step.to_int(1, reach_ms) else panic("there's no gap"))
  around = try times.slice(first - reach, first + size + reach)

  // A shorter step at either end could bring one more sample within reach.
  (earliest, latest) = (times[first] - F64(reach_ms), times[first + size - 1] + F64(reach_ms))
  if times.get(first - reach - 1) is some(earlier) and earlier >= earliest { return none }
  if times.get(first + size + reach) is some(later) and later <= latest { return none }

  var uneven = 0
  for at in 1..around.size { uneven += Int(around[at] - around[at - 1] != step) }
  if uneven == 0 { reach } else { none }
}

simd fn Totals.average_evenly(
  self,
  start: Size,
  reach: Size,
  size: Count,
  edit means: Means,
  edit breeze: Breeze,
) {
  (whole, half) = (Divisor.of(F64(2 * reach + 1)), Divisor.of(F64(reach + 1)))
  padded = row_count(size) * lanes
  end = start + padded + 2 * reach + 1
  (norths, easts, courses) = (@north[start..end], @east[start..end], @courses[start..end])
  for at in 0..padded {
    past = at + 2 * reach + 1
    from_north = whole.divide(norths[past] - norths[at])
    from_east = whole.divide(easts[past] - easts[at])
    (means.north[at], means.east[at]) = (F32(from_north), F32(from_east))
    breeze.speeds[at] = (from_north * from_north + from_east * from_east).sqrt()
    means.courses[at] = whole.divide(courses[past] - courses[at])
  }

  rows.fill(edit breeze.course_changes, size, at => {
    before = half.divide(courses[at + reach + 1] - courses[at])
    (half.divide(courses[at + 2 * reach + 1] - courses[at + reach]) - before).abs()
  })
}

simd fn Totals.average_unevenly(
  self,
  first: Size,
  size: Count,
  edit means: Means,
  edit breeze: Breeze,
) {
  times = @times[..@end - @start]
  var start: Size = 0, end: Size = first + 1
  for item in 0..size {
    at = first + item
    while times[start] < times[at] - F64(reach_ms) { start += 1 }
    while end < times.size and times[end] <= times[at] + F64(reach_ms) { end += 1 }

    count = F64(end - start)
    from_north = (@north[end] - @north[start]) / count
    from_east = (@east[end] - @east[start]) / count
    before = (@courses[at + 1] - @courses[start]) / F64(at + 1 - start)
    (means.north[item], means.east[item]) = (F32(from_north), F32(from_east))
    breeze.speeds[item] = (from_north * from_north + from_east * from_east).sqrt()
    means.courses[item] = (@courses[end] - @courses[start]) / count
    breeze.course_changes[item] = ((@courses[end] - @courses[at]) / F64(end - at) - before).abs()
  }
}

// Finds the wind's direction, and its angle from the mean course.
simd fn Breeze.turn_to_bow(edit self, size: Count, means: Means) {
  circle = Divisor.of(360.0)
  for row in 0..row_count(size) {
    at = row * lanes
    var directions = [F32(0); lanes], angles = [0.0; lanes]
    for k in 0..lanes {
      directions[k] = fast_trig.atan2(means.east[at + k], means.north[at + k])
    }

    for k in 0..lanes {
      degrees = F64(directions[k]) - means.courses[at + k]
      angles[k] = degrees - 360.0 * circle.divide(degrees).round_half_even()
    }

    for k in 0..lanes { @angles[at + k] = angles[k] }
    for k in 0..lanes { @directions[at + k] = directions[k] }
  }
}

// A small whole number to divide by.
data Divisor { value: F64, inverse: F64 }

inline fn Divisor.of(value: F64) -> Divisor { Divisor { value, inverse: 1.0 / value } }

// Multiplying, and then correcting by the exact excess, rounds just as the much slower `/` does.
inline fn Divisor.divide(self, number: F64) -> F64 {
  guess = number * @inverse
  guess.mul_add(@value, -number).mul_add(-@inverse, guess)
}
