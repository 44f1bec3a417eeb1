// The true wind: what the masthead would have felt if the boat had been still and upright.
// This is the fast version of plain_wind.stet, which explains the geometry.
import math { pi }
import ./fast_trig
import ./track { Track }
import ./units { knot, signed_angle }

// The height of the wind sensor above the water, in meters.
pub type MastHeight = F64 where 0.0 <= it <= 100.0, "has to be from 0 to 100 meters"

pub data Rig {
  mast_height: MastHeight,
  vane_offset: F32 = 0.0,  // how many degrees too far to starboard the vane reads
}

// Each column has an item for each sample.
pub data Wind {
  speeds: List<F32> = [],      // in knots
  angles: List<F32> = [],      // off the bow, from -180 to 180, and positive from starboard
  directions: List<F32> = [],  // where it blows from, at least 0 and less than 360
}

pub fn solve(track: Track, rig: Rig) -> Wind {
  var wind = Wind {
    speeds: List.filled(track.size(), F32(0)),
    angles: List.filled(track.size(), F32(0)),
    directions: List.filled(track.size(), F32(0)),
  }

  solve_into(track, rig, edit wind.speeds, edit wind.angles, edit wind.directions)
  wind
}

simd fn solve_into(
  track: Track,
  rig: Rig,
  edit speeds: [F32],
  edit angles: [F32],
  edit directions: [F32],
) {
  require speeds.size == angles.size == directions.size == track.steps.size
  require speeds.size == track.speeds.size == track.headings.size == track.leans.size
  require speeds.size == track.wind_angles.size == track.wind_speeds.size

  if speeds.is_empty() { return }

  // Each end stands in for the neighbor that it lacks.
  last = speeds.size - 1
  for at in [0, last] {
    (speeds[at], angles[at], directions[at]) =
      solve_sample(track, rig, max(at - 1, 0), at, min(at + 1, last))
  }

  for at in 1..last {
    (speeds[at], angles[at], directions[at]) = solve_sample(track, rig, at - 1, at, at + 1)
  }
}

// One lane's work, which returns the speed, the angle and the direction. Every `if` here has to
// choose between values, and not skip work, or the loop above won't be vectorized.
inline fn solve_sample(
  track: Track,
  rig: Rig,
  before: Size,
  at: Size,
  after: Size,
) -> (F32, F32, F32) {
  (roll, yaw) = rotation(track, before, at, after)
  (vane_sin, vane_cos) = fast_trig.sin_cos(track.wind_angles[at] - rig.vane_offset)
  (lean_sin, lean_cos) = fast_trig.sin_cos(track.leans[at])
  swing = F32(rig.mast_height * (pi / 180.0 / knot))  // knots for each degree a second

  from_ahead = track.wind_speeds[at] * vane_cos - track.speeds[at] + swing * lean_sin * yaw
  from_starboard = (track.wind_speeds[at] * vane_sin - swing * roll) / lean_cos
  speed = (from_ahead * from_ahead + from_starboard * from_starboard).sqrt()
  angle = fast_trig.atan2(from_starboard, from_ahead)
  (speed, angle, on_compass(track.headings[at] + angle))
}

// Returns the roll and the yaw, in degrees a second. The turns are added in double precision,
// since those across north or around a spike nearly cancel, and a short step magnifies what's left.
inline fn rotation(track: Track, before: Size, at: Size, after: Size) -> (F32, F32) {
  ms_before = if before < at { F32(track.steps[before]) } else { 0.0 }
  ms_after = F32(track.steps[at])
  per_second: F32 = if ms_before + ms_after > 0.0 { 1000.0 / (ms_before + ms_after) } else { 0.0 }

  // The sample stands in for a neighbor that's beyond a gap.
  (lean, heading) = (track.leans[at], track.headings[at])
  lean_before = if ms_before > 0.0 { track.leans[before] } else { lean }
  lean_after = if ms_after > 0.0 { track.leans[after] } else { lean }
  heading_before = if ms_before > 0.0 { track.headings[before] } else { heading }
  heading_after = if ms_after > 0.0 { track.headings[after] } else { heading }

  turned = signed_angle(F64(heading) - F64(heading_before))
    + signed_angle(F64(heading_after) - F64(heading))
  ((lean_after - lean_before) * per_second, F32(turned) * per_second)
}

// The order matters, because adding 360 to a tiny negative angle rounds to 360 itself.
inline fn on_compass(degrees: F32) -> F32 {
  positive = if degrees < 0.0 { degrees + 360.0 } else { degrees }
  if positive >= 360.0 { positive - 360.0 } else { positive }
}
