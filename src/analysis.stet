// Takes one log from its instruments' readings to a corrected wind and its stretches.
import ./divide { divide }
import ./stretch {
  Stretch, Tack, are_in_sequence, are_unbroken, have_long_legs, have_turns_between_legs,
  is_partition,
}
import ./track { Track }
import ./vane { MeasuredOffset, Vane, time_beside_tacks, time_in_legs }
import ./wind { MastHeight, Rig }

// Other modules can't make one, so whatever is handed an Analysis has its vane's own correction.
pub type Analysis {
  pub readonly vane: Vane,
  pub readonly rig: Rig,
  pub readonly stretches: List<Stretch>,
}
  claim identical(@rig.vane_offset, @vane.offset())

pub fn analyze(
  track: Track,
  mast_height: MastHeight,
  measured: MeasuredOffset? = none,
) -> Analysis {
  claim is_partition(result.stretches, track.size())
    and are_in_sequence(result.stretches, track.size())
  claim are_unbroken(result.stretches, track)
  claim have_long_legs(result.stretches, track) and have_turns_between_legs(result.stretches, track)

  // The vane is judged by this log's own legs, and is corrected only if they're enough.
  spec estimated = vane.estimate(track, mast_height, divide_uncorrected(track, mast_height))
  spec chosen = estimated.overruled_by(measured)
  spec tried = divide(track, Rig { mast_height, vane_offset: chosen.offset() })
  spec is_corrected = result.vane.verdict is :corrected(_, _) | :corrected_as_measured(_)
  claim identical(result.vane, chosen.confirmed_by(track, tried))
  claim if is_corrected or result.rig.vane_offset != 0.0 {
    every tack: Tack {
      time_beside_tacks(track, divide_uncorrected(track, mast_height), tack) >= 120_000
    }
  }

  // The legs that are listed beside a correction are enough too.
  claim if is_corrected {
    every tack: Tack { time_beside_tacks(track, result.stretches, tack) >= 120_000 }
  }

  // The coach's figure is the only one that's used, and is refused only for too little sailing.
  claim match (measured, result.vane.verdict) {
    (some(figure), :corrected_as_measured(offset)) => figure != 0.0 and identical(offset, figure)
    (some(figure), :straight_as_measured) => figure == 0.0
    (some(figure), :too_little_sailing) => figure != 0.0
    (some(_), _) => false
    (none, verdict) => verdict is not :corrected_as_measured(_) | :straight_as_measured
  }

  // A log gets a nonzero figure just when, so corrected, it has two minutes of legs on each tack.
  claim if measured is some(figure) and figure != 0.0 {
    (result.vane.verdict is :corrected_as_measured(_)) == every tack: Tack {
      time_in_legs(track, divide(track, Rig { mast_height, vane_offset: F32(figure) }), tack)
        >= 120_000
    }
  }

  claim if measured is some(figure) {
    result.rig.vane_offset == 0.0 or identical(result.rig.vane_offset, F32(figure))
  }

  // The wind gets the correction that's reported, and no other.
  claim identical(result.rig, Rig { mast_height, vane_offset: result.vane.offset() })
  claim result.stretches == divide(track, result.rig)

  proposed =
    vane.estimate(track, mast_height, divide_uncorrected(track, mast_height)).overruled_by(measured)
  trial = analyze_with(track, mast_height, proposed)
  confirmed = proposed.confirmed_by(track, trial.stretches)
  is_withdrawn = proposed.is_corrected() and confirmed.verdict is :too_little_sailing
  if is_withdrawn { analyze_with(track, mast_height, confirmed) } else { trial }
}

fn analyze_with(track: Track, mast_height: MastHeight, checked_vane: Vane) -> Analysis {
  rig = Rig { mast_height, vane_offset: checked_vane.offset() }
  Analysis { vane: checked_vane, rig, stretches: divide(track, rig) }
}

// Until it's corrected, a crooked vane can make one tack look head to wind, so any angle will do.
fn divide_uncorrected(track: Track, mast_height: MastHeight) -> List<Stretch> {
  claim result == divide(track, Rig { mast_height }, closest_angle: 0.0)

  divide(track, Rig { mast_height }, closest_angle: 0.0)
}
