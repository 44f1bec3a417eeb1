// Takes one log from its instruments' readings to a corrected wind and its stretches.
import ./divide { divide }
import ./smoothing { Breeze }
import ./stretch { Stretch, are_unbroken, is_partition }
import ./track { Track }
import ./vane { Vane }
import ./wind { MastHeight, Rig }

pub data Analysis { vane: Vane, rig: Rig, breeze: Breeze, stretches: List<Stretch> }

pub fn analyze(track: Track, mast_height: MastHeight) -> Analysis {
  claim is_partition(result.stretches, track.size())
  claim are_unbroken(result.stretches, track)

  // The wind gets the correction that's reported, and no other.
  claim identical(result.rig, Rig { mast_height, vane_offset: result.vane.offset() })
  claim identical(result.breeze, smoothing.breeze(track, result.rig))

  checked_vane = check_vane(track, mast_height)
  rig = Rig { mast_height, vane_offset: checked_vane.offset() }
  breeze = smoothing.breeze(track, rig)
  stretches = divide(track, breeze)
  Analysis { vane: checked_vane, rig, breeze, stretches }
}

// Until it's corrected, a crooked vane can make one tack look head to wind, so any angle will do.
fn check_vane(track: Track, mast_height: MastHeight) -> Vane {
  uncorrected = smoothing.breeze(track, Rig { mast_height })
  vane.estimate(track, mast_height, divide(track, uncorrected, closest_angle: 0.0))
}
