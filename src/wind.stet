// The true wind: what the masthead would have felt if the boat had been still and upright.

// The height of the wind sensor above the water, in meters.
pub type MastHeight = F64 where 0.0 <= it <= 100.0, "has to be from 0 to 100 meters"

pub data Rig {
  mast_height: MastHeight,
  vane_offset: F32 = 0.0,  // how many degrees too far to starboard the vane reads
}

// Each column has an item for each sample.
pub data Wind {
  speeds: List<F32> = [],      // in knots
  angles: List<F32> = [],      // off the bow, from -180 to 180, and positive from starboard
  directions: List<F32> = [],  // where it blows from, at least 0 and less than 360
}
