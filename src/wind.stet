// The true wind: what the masthead would have felt if the boat had been still and upright.
// This is the fast version of plain_wind.stet, which explains the geometry.
import math { pi }
import ./fast_trig
import ./rows { lanes, row_count }
import ./units { knot }
import ./window { Window, window_size }

// The height of the wind sensor above the water, in meters.
pub type MastHeight = F64 where 0.0 <= it <= 100.0, "has to be from 0 to 100 meters"

pub data Rig {
  mast_height: MastHeight,
  vane_offset: F32 = 0.0,  // how many degrees too far to starboard the vane reads
}

// Each column has an item for each sample in a window.
pub data Wind {
  from_ahead: [F32; window_size] = [0.0; window_size],
  from_starboard: [F32; window_size] = [0.0; window_size],
  speeds: [F32; window_size] = [0.0; window_size],  // in knots
  // Off the bow, from -180 to 180, and positive from starboard.
  angles: [F32; window_size] = [0.0; window_size],
  // Where it blows from, at least 0 and less than 360.
  directions: [F32; window_size] = [0.0; window_size],
}

// `upcoming` is fetched into the cache a little at a time, while the arithmetic goes on.
pub simd fn Wind.solve(edit self, samples: Window, rig: Rig, upcoming: [u16] = []) {
  @remove_motion(samples, rig, upcoming)
  rows.fill(edit @angles, samples.size, at => fast_trig.atan2(@from_starboard[at], @from_ahead[at]))
  for at in 0..row_count(samples.size) * lanes {
    (ahead, starboard) = (@from_ahead[at], @from_starboard[at])
    @speeds[at] = (ahead * ahead + starboard * starboard).sqrt()
    @directions[at] = on_compass(samples.headings[at + 1] + @angles[at])
  }
}

// Finds only the wind from ahead and from starboard. Short loops are faster than one long one,
// since the processor can overlap their rows.
pub simd fn Wind.remove_motion(edit self, samples: Window, rig: Rig, upcoming: [u16]) {
  // Each column starts with the rotation that swings the masthead in its direction.
  swing = F32(rig.mast_height * (pi / 180.0 / knot))  // knots for each degree a second
  for row in 0..row_count(samples.size) {
    at = row * lanes
    var rolls = [F32(0); lanes], yaws = [F32(0); lanes]
    for k in 0..lanes { (rolls[k], yaws[k]) = rotation(samples, at + k + 1) }
    for k in 0..lanes {
      (@from_starboard[at + k], @from_ahead[at + k]) = (rolls[k], yaws[k])
    }
  }

  for row in 0..row_count(samples.size) {
    for line in 0..3 { upcoming.prefetch((3 * row + line) * 32) }
    var ahead = [F32(0); lanes], starboard = [F32(0); lanes]
    for k in 0..lanes {
      at = row * lanes + k
      (roll, yaw, felt) = (@from_starboard[at], @from_ahead[at], samples.wind_speeds[at + 1])
      (vane_sin, vane_cos) = fast_trig.sin_cos(samples.wind_angles[at + 1] - rig.vane_offset)
      (lean_sin, lean_cos) = fast_trig.acute_sin_cos(samples.leans[at + 1])
      ahead[k] = felt * vane_cos - samples.speeds[at + 1] + swing * lean_sin * yaw
      starboard[k] = (felt * vane_sin - swing * roll) / lean_cos
    }

    for k in 0..lanes { @from_ahead[row * lanes + k] = ahead[k] }
    for k in 0..lanes { @from_starboard[row * lanes + k] = starboard[k] }
  }
}

// Returns the roll and the yaw, in degrees a second. The turns are added in double precision,
// since those across north or around a spike nearly cancel, and a short step magnifies what's left.
inline fn rotation(samples: Window, at: Size) -> (F32, F32) {
  ms = F32(samples.times[at + 1] - samples.times[at - 1])
  per_second: F32 = if ms > 0.0 { 1000.0 / ms } else { 0.0 }
  turned = samples.turns[at - 1] + samples.turns[at]
  ((samples.leans[at + 1] - samples.leans[at - 1]) * per_second, F32(turned) * per_second)
}

// The order matters, because adding 360 to a tiny negative angle rounds to 360 itself.
inline fn on_compass(degrees: F32) -> F32 {
  positive = if degrees < 0.0 { degrees + 360.0 } else { degrees }
  if positive >= 360.0 { positive - 360.0 } else { positive }
}
