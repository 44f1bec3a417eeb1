// Takes one log from its instruments' readings to a corrected wind and its stretches.
import ./divide { divide }
import ./stretch {
  Stretch, Tack, are_in_sequence, are_unbroken, have_long_legs, have_turns_between_legs,
  is_partition,
}
import ./track { Track }
import ./vane { MeasuredOffset, Vane, Verdict, time_beside_tacks, time_in_legs }
import ./wind { MastHeight, Rig }

// Other modules can't make one, so whatever is handed an Analysis has its vane's own correction.
pub type Analysis {
  pub readonly vane: Vane,
  pub readonly rig: Rig,
  pub readonly stretches: List<Stretch>,
}
  claim identical(@rig.vane_offset, @vane.verdict.offset())

pub fn analyze(
  track: Track,
  mast_height: MastHeight,
  measured: MeasuredOffset? = none,
) -> Analysis {
  claim is_partition(result.stretches, track.size())
    and are_in_sequence(result.stretches, track.size())
  claim are_unbroken(result.stretches, track)
  claim have_long_legs(result.stretches, track) and have_turns_between_legs(result.stretches, track)

  // The wind gets the correction that's reported, and no other.
  claim identical(result.rig, Rig { mast_height, vane_offset: result.vane.verdict.offset() })
  claim result.stretches == divide(track, result.rig)

  // So the claims of the route that was asked for hold here too.
  claim match measured {
    some(figure) => identical(result, with_figure(track, mast_height, figure))
    none => identical(result, with_estimate(track, mast_height))
  }

  match measured {
    some(figure) => with_figure(track, mast_height, figure)
    none => with_estimate(track, mast_height)
  }
}

fn with_estimate(track: Track, mast_height: MastHeight) -> Analysis {
  // An estimate comes from this log's own legs, and is used only if those beside tacks are enough.
  spec estimated = vane.estimate(track, mast_height, divide_uncorrected(track, mast_height))
  spec tried = divide(track, Rig { mast_height, vane_offset: estimated.verdict.offset() })
  claim identical(result.vane, estimated.confirmed_by(track, tried))
  claim result.vane.verdict is not :corrected_as_measured(_) | :straight_as_measured
  claim if result.vane.verdict is :corrected(_, _) or result.rig.vane_offset != 0.0 {
    every tack: Tack {
      time_beside_tacks(track, divide_uncorrected(track, mast_height), tack) >= 120_000
    }
  }

  // The legs that are listed beside a correction are enough too.
  claim if result.vane.verdict is :corrected(_, _) {
    every tack: Tack { time_beside_tacks(track, result.stretches, tack) >= 120_000 }
  }

  proposed = vane.estimate(track, mast_height, divide_uncorrected(track, mast_height))
  trial = Trial(track, mast_height, proposed.verdict)
  checked = proposed.confirmed_by(track, trial.stretches)
  trial.conclude(track, checked)
}

fn with_figure(track: Track, mast_height: MastHeight, figure: MeasuredOffset) -> Analysis {
  // The coach's figure is the only one that's used, and is refused only for too little sailing.
  claim match result.vane.verdict {
    :corrected_as_measured(offset) => figure != 0.0 and identical(offset, figure)
    :straight_as_measured => figure == 0.0
    :too_little_sailing => figure != 0.0
    else => false
  }

  // A log gets a nonzero figure just when, so corrected, it has two minutes of legs on each tack.
  spec vane_offset = if figure == 0.0 { F32(0) } else { F32(figure) }
  spec tried = divide(track, Rig { mast_height, vane_offset })
  claim if figure != 0.0 {
    (result.vane.verdict is :corrected_as_measured(_))
      == every tack: Tack { time_in_legs(track, tried, tack) >= 120_000 }
  }

  // Those legs' totals are the ones that are reported, even if the figure is refused.
  claim result.vane.port_ms == time_in_legs(track, tried, :port)
    and result.vane.starboard_ms == time_in_legs(track, tried, :starboard)

  trial = Trial(track, mast_height, vane.proposed_by(figure))
  checked = vane.as_measured(figure, track, trial.stretches)
  trial.conclude(track, checked)
}

// The log as it would be divided if a verdict stood. Both routes try one, and then check it against
// the legs that it gave.
data Trial { verdict: Verdict, rig: Rig, stretches: List<Stretch> }

fn Trial.new(track: Track, mast_height: MastHeight, verdict: Verdict) -> Trial {
  rig = Rig { mast_height, vane_offset: verdict.offset() }
  Trial { verdict, rig, stretches: divide(track, rig) }
}

// The trial stands unless the check refused it, and then the log is divided again, uncorrected.
fn Trial.conclude(take self, track: Track, checked: Vane) -> Analysis {
  proved require identical(@rig.vane_offset, @verdict.offset())
  proved require identical(checked.verdict, @verdict) or not checked.verdict.is_known()

  is_refused = @verdict.is_known() and not checked.verdict.is_known()
  kept = if is_refused { Trial(track, @rig.mast_height, checked.verdict) } else { take self }
  Analysis { vane: checked, rig: kept.rig, stretches: take kept.stretches }
}

fn divide_uncorrected(track: Track, mast_height: MastHeight) -> List<Stretch> {
  claim result == divide(track, Rig { mast_height }, :for_vane)

  divide(track, Rig { mast_height }, :for_vane)
}
