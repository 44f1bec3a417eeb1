// Estimates how crooked the vane is, by comparing the legs on either side of each tack.
part of vane

// Two legs that are closer together weren't both sailed, and two that are further apart weren't
// both close-hauled.
const min_tacking_degrees = 2.0 * no_go_degrees
const max_tacking_degrees = 120.0

const symmetry_tolerance = 3.0

// A gust of one knot moves an estimate by the wind some ten degrees, so it takes more tacks, in
// closer agreement, to rule out luck.
const min_wind_tacks = 6
const wind_tolerance = 1.0
const max_lopsided_degrees = 10.0  // If the methods differ by more, some other instrument is wrong.

// The vane's offset according to one tack, by each method.
data Estimate { by_symmetry: F64, by_wind: F64 }

// The recorded time in the legs on one tack that lead into a tack or out of one.
pub spec fn time_beside_tacks(track: Track, stretches: [Stretch], tack: Tack) -> Int {
  range_list(0, stretches.size).sum(at => time_beside_tack(track, stretches, at, tack))
}

spec fn time_beside_tack(track: Track, stretches: [Stretch], at: Int, tack: Tack) -> Int {
  claim result >= 0

  leg = stretches.get(at) else return 0
  if leg.kind == :leg(tack) and adjoins_tack(stretches, at) {
    track.recorded_ms(leg.span.start, leg.span.end)
  } else {
    0
  }
}

spec fn adjoins_tack(stretches: [Stretch], at: Int) -> Bool {
  stretches.get(at - 1)?.kind == :turn(:tack) or stretches.get(at + 1)?.kind == :turn(:tack)
}

pub fn estimate(track: Track, mast_height: MastHeight, stretches: [Stretch]) -> Vane {
  proved require are_unbroken(stretches, track) and have_turns_between_legs(stretches, track)

  // A tack is credited only with time in its own legs.
  claim result.port_ms <= time_beside_tacks(track, stretches, :port)
  claim result.starboard_ms <= time_beside_tacks(track, stretches, :starboard)
  claim result.source is :estimated(count)
    and count <= stretches.count(each => each.kind == :turn(:tack))
  claim result.verdict is not :corrected_as_measured(_) | :straight_as_measured

  winds = parallel.filled_by(stretches.size, at => {
    if is_beside_tack(stretches, at) {
      some(LegWind(track, mast_height, stretches[at].span))
    } else {
      none
    }
  })

  var estimates = List<Estimate>(), is_compared = List.filled(stretches.size, false)
  for at in 1..stretches.size - 1 {
    invariant estimates.size
      <= stretches[..min(at, stretches.size)].count(each => each.kind == :turn(:tack))

    if stretches[at].kind is not :turn(:tack) { continue }
    (some(before), some(after)) = (winds[at - 1], winds[at + 1]) else panic("they're beside a tack")
    estimates.push(compare_legs(before, after) else continue)
    (is_compared[at - 1], is_compared[at + 1]) = (true, true)
  }

  port_ms = leg_ms(track, stretches, is_compared, :port)
  starboard_ms = leg_ms(track, stretches, is_compared, :starboard)

  // Only legs beside tacks were compared, so neither total is more than the time in those.
  proof counts_only_beside_tacks(track, stretches, is_compared, :port)
  proof counts_only_beside_tacks(track, stretches, is_compared, :starboard)  // likewise

  has_enough = port_ms >= min_ms_on_each_tack and starboard_ms >= min_ms_on_each_tack
  verdict = if has_enough { weigh(estimates) } else { :too_little_sailing }
  Vane { verdict, source: :estimated(estimates.size), port_ms, starboard_ms }
}

// An estimate may show that the legs that it came from weren't legs after all, and then
// it's withdrawn. The stretches are those that were found with it.
pub fn Vane.confirmed_by(self, track: Track, stretches: [Stretch]) -> Vane {
  proved require are_unbroken(stretches, track)
  spec is_enough = time_beside_tacks(track, stretches, :port) >= 120_000
    and time_beside_tacks(track, stretches, :starboard) >= 120_000
  claim if @verdict is :corrected(_, _) and not is_enough {
    result.verdict is :too_little_sailing
  } else {
    identical(result, self)
  }

  if @verdict is not :corrected(_, _) { return self }
  is_counted = List.filled_by(stretches.size, at => is_beside_tack(stretches, at))
  port_ms = min(@port_ms, leg_ms(track, stretches, is_counted, :port))
  starboard_ms = min(@starboard_ms, leg_ms(track, stretches, is_counted, :starboard))
  if min(port_ms, starboard_ms) >= min_ms_on_each_tack { return self }
  Vane { verdict: :too_little_sailing, source: @source, port_ms, starboard_ms }
}

fn is_beside_tack(stretches: [Stretch], at: Size) -> Bool {
  [at - 1, at + 1].any(other => stretches.get(other)?.kind == :turn(:tack))
}

// Returns none unless the legs were close-hauled.
fn compare_legs(before: LegWind, after: LegWind) -> Estimate? {
  // The true angles are at least as far apart as the masthead's.
  if (before.masthead_angle() - after.masthead_angle()).abs() > max_tacking_degrees { return none }

  by_symmetry = balancing_offset(before, after)
  tacking_degrees = before.angle(by_symmetry).abs() + after.angle(by_symmetry).abs()
  if not (min_tacking_degrees <= tacking_degrees <= max_tacking_degrees) { return none }

  // A crooked vane also makes the wind seem stronger on one tack. That jump is nearly proportional
  // to the error, so two trials show where it would vanish.
  jump = after.speed(by_symmetry) - before.speed(by_symmetry)
  jump_per_degree = after.speed(by_symmetry + 1.0) - before.speed(by_symmetry + 1.0) - jump
  Estimate { by_symmetry, by_wind: by_symmetry - jump / jump_per_degree }
}

// The offset that makes the legs' true wind angles equal and opposite. The masthead's own angles
// needn't be, since they change with the boat's speed and lean. It lies between the two readings,
// and twenty halvings find it to within a thousandth of a degree.
fn balancing_offset(before: LegWind, after: LegWind) -> F64 {
  // So no trial passes the stern.
  require (before.masthead_angle() - after.masthead_angle()).abs() < 180.0

  var low = min(before.masthead_angle(), after.masthead_angle())
  var high = max(before.masthead_angle(), after.masthead_angle())
  for _ in 0..20 {
    offset = (low + high) / 2.0
    if before.angle(offset) + after.angle(offset) > 0.0 { low = offset } else { high = offset }
  }

  (low + high) / 2.0
}

// Symmetry isn't upset by gusts, but it blames the vane when a sailor is stronger on one side. So
// the wind overrules it on a day that's steady enough to show the difference.
fn weigh(estimates: [Estimate]) -> Verdict {
  claim result is not :too_little_sailing and (estimates.size >= 2 or result is :too_few_tacks)
  claim result is not :corrected_as_measured(_) | :straight_as_measured

  if estimates.size < min_tacks { return :too_few_tacks }
  by_symmetry = consensus(estimates.map(each => each.by_symmetry), symmetry_tolerance)
    else return :tacks_disagree

  if estimates.size >= min_wind_tacks
      and consensus(estimates.map(each => each.by_wind), wind_tolerance) is some(by_wind)
      and wind_tolerance < (by_wind - by_symmetry).abs() <= max_lopsided_degrees {
    return :corrected(F32(by_wind), :steady_wind)
  }

  :corrected(F32(by_symmetry), :symmetry)
}

// Returns the median, if more than two thirds of the values are within `tolerance` of it.
fn consensus(values: [F64], tolerance: F64) -> F64? {
  require not values.is_empty()

  sorted = values.sorted_by(value => value)
  median = (sorted[(sorted.size - 1) / 2] + sorted[sorted.size / 2]) / 2.0
  agreeing = values.count(value => (value - median).abs() <= tolerance)
  if agreeing * 3 > values.size * 2 { median } else { none }
}
