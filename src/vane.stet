// The verdict on how crooked the wind vane is. Each route to one has a part of its own: the
// program's estimate, and the figure that the coach measured.
part vane/estimated, vane/measured, proofs/vane

import parallel
import ./judge { no_go_degrees }
import ./leg_wind { LegWind }
import ./stretch { Stretch, Tack, are_unbroken, have_turns_between_legs }
import ./track { Track }
import ./wind { MastHeight }

pub const min_ms_on_each_tack = 120_000  // in legs
pub const min_tacks = 2

// :symmetry supposes that the sailor points equally high on both tacks. :steady_wind supposes only
// that the wind's speed doesn't change when the boat tacks.
pub type Method = symmetry | steady_wind

// How far the vane reads to starboard, as the coach measured it ashore.
pub type MeasuredOffset = F64 where -20.0 <= it <= 20.0, "has to be from -20 to 20 degrees"

pub type Verdict =
  | corrected(offset: F32, method: Method)
  | corrected_as_measured(offset: MeasuredOffset)
  | straight_as_measured
  | too_little_sailing
  | too_few_tacks
  | tacks_disagree

// Whether the wind can be trusted, since the vane was corrected or is known to be straight.
pub fn Verdict.is_known(self) -> Bool {
  self is :corrected(_, _) | :corrected_as_measured(_) | :straight_as_measured
}

// The degrees to take off each of the vane's readings.
pub fn Verdict.offset(self) -> F32 {
  claim match self {
    :corrected(offset, _) => identical(result, offset)
    :corrected_as_measured(offset) => identical(result, F32(offset))
    else => identical(result, 0.0)
  }

  match self {
    :corrected(offset, _) => offset
    :corrected_as_measured(offset) => F32(offset)
    :straight_as_measured | :too_little_sailing | :too_few_tacks | :tacks_disagree => 0.0
  }
}

// Where a verdict came from, which decides the legs that count toward it.
pub type Source =
  | estimated(tack_count: Size)  // the legs beside that many close-hauled tacks
  | measured                     // every leg that's found with the coach's figure

// The verdict, and the time on each tack in the legs that count toward it.
pub type Vane {
  pub readonly verdict: Verdict,
  pub readonly source: Source,
  pub readonly port_ms: Int,
  pub readonly starboard_ms: Int,
}
  claim if @verdict is :corrected(_, _) | :corrected_as_measured(_) {
    @port_ms >= 120_000 and @starboard_ms >= 120_000
  }
  claim if @verdict is :corrected(_, _) { @source is :estimated(count) and count >= 2 }
  claim if @verdict is not :straight_as_measured {
    (@verdict is :too_little_sailing) == (@port_ms < 120_000 or @starboard_ms < 120_000)
  }

// The time in the legs on one tack, leaving out those that aren't counted.
fn leg_ms(track: Track, stretches: [Stretch], is_counted: [Bool], tack: Tack) -> Int {
  proved require are_unbroken(stretches, track)
  claim result
    == range_list(0, stretches.size).sum(at => counted_time(track, stretches, is_counted, at, tack))

  var total = 0
  for at, each in stretches {
    if is_counted[at] and each.kind == :leg(tack) { total += track.duration_ms(each.span) }
  }

  total
}

spec fn counted_time(
  track: Track,
  stretches: [Stretch],
  is_counted: [Bool],
  at: Int,
  tack: Tack,
) -> Int {
  leg = stretches.get(at) else return 0
  if is_counted.get(at) == true and leg.kind == :leg(tack) {
    track.recorded_ms(leg.span.start, leg.span.end)
  } else {
    0
  }
}
