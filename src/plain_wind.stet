// Works out the true wind a sample at a time, in double precision, with the library's trigonometry.
import ./track { Reading, Track }
import ./units { knot, signed_angle }
import ./wind { Rig }

// How fast the boat is rolling and turning to starboard, in degrees a second.
pub data Rotation { roll: F64 = 0.0, yaw: F64 = 0.0 }

// The columns of a Wind, for a whole log.
pub data LogWind { speeds: List<F32> = [], angles: List<F32> = [], directions: List<F32> = [] }

pub fn solve(track: Track, rig: Rig) -> LogWind {
  var wind = LogWind {}
  for at in 0..track.size() {
    (speed, angle) = true_wind(track.reading_at(at), rig, rotation_at(track, at))
    wind.speeds.push(F32(speed))
    wind.angles.push(F32(angle))
    wind.directions.push(F32(F64(track.reading_at(at).heading) + angle).floor_mod(360.0))
  }

  wind
}

// Returns the wind's speed, and its angle off the bow.
pub fn true_wind(reading: Reading, rig: Rig, rotation: Rotation) -> (F64, F64) {
  angle = (F64(reading.wind_angle) - F64(rig.vane_offset)).to_radians()
  lean = F64(reading.lean).to_radians()

  // Rolling swings the masthead sideways. It also hangs out beside a leaning boat, so turning
  // swings it forward or back.
  swing_sideways = rig.mast_height * rotation.roll.to_radians() / knot
  swing_forward = -rig.mast_height * lean.sin() * rotation.yaw.to_radians() / knot

  // A leaning vane feels only part of the wind that blows across the boat.
  from_ahead = F64(reading.wind_speed) * angle.cos() - F64(reading.speed) - swing_forward
  from_starboard = (F64(reading.wind_speed) * angle.sin() - swing_sideways) / lean.cos()
  (from_ahead.hypot(from_starboard), from_starboard.atan2(from_ahead).to_degrees())
}

// Compares the samples on either side, leaving out one that's beyond a gap.
fn rotation_at(track: Track, at: Size) -> Rotation {
  before = if track.follows_gap(at) { at } else { at - 1 }
  after = if track.follows_gap(at + 1) { at } else { at + 1 }
  if before == after { return Rotation {} }

  seconds = F64(track.time_at(after) - track.time_at(before)) / 1000.0
  rolled = F64(track.reading_at(after).lean) - F64(track.reading_at(before).lean)
  turned = signed_angle(F64(track.reading_at(at).heading) - F64(track.reading_at(before).heading))
    + signed_angle(F64(track.reading_at(after).heading) - F64(track.reading_at(at).heading))
  Rotation { roll: rolled / seconds, yaw: turned / seconds }
}
