// Averages over a few seconds, which take out the waves and the instruments' jitter.
import ./fast_trig
import ./track { Span, Track }
import ./units { signed_angle }
import ./wind { Rig, Wind }
import ./window { Window }

const reach_ms = 5000  // how far an average looks each way

// The true wind that the boat has time to respond to, in the same units as a Wind.
pub data Breeze { speeds: List<F64>, angles: List<F64> }

// The wind is averaged as a vector over the water. Jitter then cancels, where a mean of speeds
// would add it to the wind.
pub fn breeze(track: Track, rig: Rig) -> Breeze {
  var (north, east) = components(track, rig)
  north = moving_means(track, north, reach_ms, reach_ms)
  east = moving_means(track, east, reach_ms, reach_ms)
  seen_from_boat(north, east, moving_means(track, unwrapped(track.headings), reach_ms, reach_ms))
}

fn components(track: Track, rig: Rig) -> (List<F64>, List<F64>) {
  var north = List<F64>(), east = List<F64>(), samples = Window {}, true_wind = Wind {}
  while north.size < track.size() {
    samples.load(track, Span { start: north.size, end: track.size() })
    true_wind.solve(samples, rig)
    for at, speed in true_wind.speeds[..samples.size] {
      (sin, cos) = fast_trig.sin_cos(true_wind.directions[at])
      north.push(F64(speed * cos))
      east.push(F64(speed * sin))
    }
  }

  (north, east)
}

simd fn seen_from_boat(north: [F64], east: [F64], headings: [F64]) -> Breeze {
  require north.size == east.size == headings.size

  var speeds = List.filled(headings.size, 0.0), angles = List.filled(headings.size, 0.0)
  for at, heading in headings {
    speeds[at] = (north[at] * north[at] + east[at] * east[at]).sqrt()
    angles[at] = signed_angle(F64(fast_trig.atan2(F32(east[at]), F32(north[at]))) - heading)
  }

  Breeze { speeds, angles }
}

// For each sample, the degrees between the course just before it and the course just after.
pub fn course_changes(track: Track) -> List<F64> {
  headings = unwrapped(track.headings)
  before = moving_means(track, headings, reach_ms, 0)
  var changes = moving_means(track, headings, 0, reach_ms)
  for at in 0..changes.size { changes[at] = (changes[at] - before[at]).abs() }
  changes
}

// Adds whole turns so that no angle jumps. 359 and 1 become 359 and 361, whose mean isn't south.
fn unwrapped(angles: [F32]) -> List<F64> {
  var continuous = angles.map(angle => F64(angle))
  for at in 1..angles.size {
    continuous[at] = continuous[at - 1] + signed_angle(F64(angles[at]) - F64(angles[at - 1]))
  }

  continuous
}

// No mean reaches across a gap.
fn moving_means(track: Track, values: [F64], back_ms: Size, ahead_ms: Size) -> List<F64> {
  var means = List.filled(values.size, 0.0)
  var start = 0, end = 0, total = 0.0  // `total` is the sum of values[start..end].
  for at, time in track.times {
    if track.follows_gap(at) { (start, end, total) = (at, at + 1, values[at]) }

    while not track.follows_gap(end) and track.times[end] <= time + ahead_ms {
      total += values[end]
      end += 1
    }

    while track.times[start] < time - back_ms {
      total -= values[start]
      start += 1
    }

    means[at] = total / F64(end - start)
  }

  means
}
