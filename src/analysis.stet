// Takes one log from its instruments' readings to a corrected wind and its stretches.
import ./divide { divide }
import ./stretch { Stretch, are_unbroken, is_partition }
import ./track { Track }
import ./vane { Vane }
import ./wind { MastHeight, Rig }

pub data Analysis { vane: Vane, rig: Rig, stretches: List<Stretch> }

pub fn analyze(track: Track, mast_height: MastHeight) -> Analysis {
  claim is_partition(result.stretches, track.size())
  claim are_unbroken(result.stretches, track)

  // The wind gets the correction that's reported, and no other.
  claim identical(result.rig, Rig { mast_height, vane_offset: result.vane.offset() })
  claim result.stretches == divide(track, result.rig)

  checked_vane = check_vane(track, mast_height)
  rig = Rig { mast_height, vane_offset: checked_vane.offset() }
  Analysis { vane: checked_vane, rig, stretches: divide(track, rig) }
}

// Until it's corrected, a crooked vane can make one tack look head to wind, so any angle will do.
fn check_vane(track: Track, mast_height: MastHeight) -> Vane {
  vane.estimate(track, mast_height, divide(track, Rig { mast_height }, closest_angle: 0.0))
}
