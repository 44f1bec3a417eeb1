// Takes one log from its instruments' readings to a corrected wind and its stretches.
import ./divide { divide }
import ./stretch {
  Stretch, Tack, are_in_sequence, are_unbroken, have_long_legs, have_turns_between_legs,
  is_partition,
}
import ./track { Track }
import ./vane { MeasuredOffset, Vane, time_beside_tacks, time_in_legs }
import ./wind { MastHeight, Rig }

// Other modules can't make one, so whatever is handed an Analysis has its vane's own correction.
pub type Analysis {
  pub readonly vane: Vane,
  pub readonly rig: Rig,
  pub readonly stretches: List<Stretch>,
}
  claim identical(@rig.vane_offset, @vane.offset())

pub fn analyze(
  track: Track,
  mast_height: MastHeight,
  measured: MeasuredOffset? = none,
) -> Analysis {
  claim is_partition(result.stretches, track.size())
    and are_in_sequence(result.stretches, track.size())
  claim are_unbroken(result.stretches, track)
  claim have_long_legs(result.stretches, track) and have_turns_between_legs(result.stretches, track)

  // An estimate comes from this log's own legs, and is used only if those beside tacks are enough.
  spec estimated = vane.estimate(track, mast_height, divide_uncorrected(track, mast_height))
  spec tried = divide(track, Rig { mast_height, vane_offset: estimated.offset() })
  claim if measured is none { identical(result.vane, estimated.confirmed_by(track, tried)) }
  claim if measured is none
      and (result.vane.verdict is :corrected(_, _) or result.rig.vane_offset != 0.0) {
    every tack: Tack {
      time_beside_tacks(track, divide_uncorrected(track, mast_height), tack) >= 120_000
    }
  }

  // The legs that are listed beside a correction are enough too.
  claim if result.vane.verdict is :corrected(_, _) {
    every tack: Tack { time_beside_tacks(track, result.stretches, tack) >= 120_000 }
  }

  // The coach's figure is the only one that's used, and is refused only for too little sailing.
  claim match (measured, result.vane.verdict) {
    (some(figure), :corrected_as_measured(offset)) => figure != 0.0 and identical(offset, figure)
    (some(figure), :straight_as_measured) => figure == 0.0
    (some(figure), :too_little_sailing) => figure != 0.0
    (some(_), _) => false
    (none, verdict) => verdict is not :corrected_as_measured(_) | :straight_as_measured
  }

  // A log gets a nonzero figure just when, so corrected, it has two minutes of legs on each tack.
  claim if measured is some(figure) and figure != 0.0 {
    (result.vane.verdict is :corrected_as_measured(_)) == every tack: Tack {
      time_in_legs(track, divide(track, Rig { mast_height, vane_offset: F32(figure) }), tack)
        >= 120_000
    }
  }

  // Those legs' totals are the ones that are reported, even if the figure is refused.
  claim if measured is some(figure) {
    legs = divide(track, rig_as_measured(mast_height, figure))
    result.vane.port_ms == time_in_legs(track, legs, :port)
      and result.vane.starboard_ms == time_in_legs(track, legs, :starboard)
  }

  claim if measured is some(figure) {
    result.rig.vane_offset == 0.0 or identical(result.rig.vane_offset, F32(figure))
  }

  // The wind gets the correction that's reported, and no other.
  claim identical(result.rig, Rig { mast_height, vane_offset: result.vane.offset() })
  claim result.stretches == divide(track, result.rig)

  if measured is some(figure) {
    rig = rig_as_measured(mast_height, figure)
    stretches = divide(track, rig)
    judged = vane.as_measured(figure, track, stretches)
    if not judged.is_known() { return analyze_with(track, mast_height, judged) }
    return Analysis { vane: judged, rig, stretches }
  }

  proposed = vane.estimate(track, mast_height, divide_uncorrected(track, mast_height))
  trial = analyze_with(track, mast_height, proposed)
  confirmed = proposed.confirmed_by(track, trial.stretches)
  is_withdrawn = proposed.is_known() and not confirmed.is_known()
  if is_withdrawn { analyze_with(track, mast_height, confirmed) } else { trial }
}

// A figure of -0 is a straight vane too.
fn rig_as_measured(mast_height: MastHeight, figure: MeasuredOffset) -> Rig {
  Rig { mast_height, vane_offset: if figure == 0.0 { 0.0 } else { F32(figure) } }
}

fn analyze_with(track: Track, mast_height: MastHeight, checked_vane: Vane) -> Analysis {
  rig = Rig { mast_height, vane_offset: checked_vane.offset() }
  Analysis { vane: checked_vane, rig, stretches: divide(track, rig) }
}

// Until it's corrected, a crooked vane can make one tack look head to wind, so any angle will do.
fn divide_uncorrected(track: Track, mast_height: MastHeight) -> List<Stretch> {
  claim result == divide(track, Rig { mast_height }, closest_angle: 0.0)

  divide(track, Rig { mast_height }, closest_angle: 0.0)
}
