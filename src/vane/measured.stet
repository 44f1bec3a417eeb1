// Takes the coach's own figure for the vane, if the log has the sailing for it.
part of vane

// The recorded time in all the legs on one tack.
pub spec fn time_in_legs(track: Track, stretches: [Stretch], tack: Tack) -> Int {
  stretches.sum(each => if each.kind == :leg(tack) {
    track.recorded_ms(each.span.start, each.span.end)
  } else {
    0
  })
}

// The verdict that the figure asks for. Zero corrects nothing, and nor does -0.
pub fn proposed_by(figure: MeasuredOffset) -> Verdict {
  if figure == 0.0 { :straight_as_measured } else { :corrected_as_measured(figure) }
}

// The stretches are those that were found with the coach's figure. Any correction takes enough
// sailing on each tack, and a straight vane takes none.
pub fn as_measured(figure: MeasuredOffset, track: Track, stretches: [Stretch]) -> Vane {
  proved require are_unbroken(stretches, track)
  claim result.port_ms == time_in_legs(track, stretches, :port)
    and result.starboard_ms == time_in_legs(track, stretches, :starboard)
  claim result.source is :measured
  claim match result.verdict {
    :corrected_as_measured(offset) => figure != 0.0 and identical(offset, figure)
    :straight_as_measured => figure == 0.0
    :too_little_sailing => figure != 0.0
    else => false
  }

  is_counted = List.filled(stretches.size, true)
  port_ms = leg_ms(track, stretches, is_counted, :port)
  starboard_ms = leg_ms(track, stretches, is_counted, :starboard)
  proposed = proposed_by(figure)
  is_refused =
    proposed is :corrected_as_measured(_) and min(port_ms, starboard_ms) < min_ms_on_each_tack
  verdict = if is_refused { :too_little_sailing } else { proposed }
  Vane { verdict, source: :measured, port_ms, starboard_ms }
}
