// Measures where speed was lost: on a leg against the targets, and in a turn against the speeds
// on either side of it. Either can be measured in speed made good instead.
import ./course { Course }
import ./excerpt { Excerpt }
import ./leg_breeze { LegBreeze, breeze_along }
import ./made_good
import ./rows
import ./scoring { Scoring }
import ./smoothing { Smoother }
import ./stretch { Turn }
import ./track { Span, TimeMs, Track }
import ./units { knot }
import ./wind { Rig, Wind }

const worst_spell_ms = 10_000
const margin_meters = 0.001    // keeps rounding from choosing among equal spells
const beside_turn_ms = 15_000  // how much of each leg gives a turn's speed going in or coming out
const part_count = 10
const direction_error = 0.0005  // in degrees, which is several times what single precision can cost

// Totals over the samples that have a target.
pub data Score { ms: Int = 0, meters: F64 = 0.0, target_meters: F64 = 0.0 }

pub fn Score.add(edit self, other: Score) {
  @ms += other.ms
  @meters += other.meters
  @target_meters += other.target_meters
}

pub fn Score.lost_meters(self) -> F64 { @target_meters - @meters }

pub fn Score.percent(self) -> F64? { @percent_of_target(@meters) }

pub fn Score.percent_of_target(self, meters: F64) -> F64? {
  if @ms == 0 { none } else { 100.0 * meters / @target_meters }
}

// The ten seconds of a leg in which most was lost.
pub data Spell { time: TimeMs, score: Score }

// The angle is from 0 to 180 on either tack.
pub data MeanWind { speed: F64, angle: F64 }

// How a leg did against its targets.
pub data Scorecard {
  score: Score,
  wind: MeanWind,              // of the samples that have a target, or of them all if none has
  parts: [Score; part_count],  // of equal length, from the start of the leg to its end
  worst: Spell?,               // none if the boat never fell behind its target
}

pub data Leg {
  wind: MeanWind,
  wind_direction: F64,  // within `direction_error`, and rounds to the right whole degree
  course: Course,       // the one on which it's compared with other legs
  speed: F64,           // the mean of the whole leg, through the water or made good as it's scored
  best_angle: F64?,     // the mean over the samples that were scored against a best, if any were
  lost_by_speed: F64,   // in meters. The rest of the leg's loss is by angle.
  card: Scorecard,
}

pub simd fn measure_leg(
  track: Track,
  edit smoother: Smoother,
  scoring: Scoring,
  span: Span,
) -> Leg {
  proved require track.is_unbroken(span.start, span.end)
  claim before Wind.remove_motion(_, _, rig, _) { identical(rig, old smoother.rig) }
  claim identical(smoother.rig, old smoother.rig)

  // Ground made good is measured just when it's asked for, on the course of the leg's own angle.
  claim if scoring is :made_good(_, _) {
    made_good.speeds_along called
      and (result.course is :upwind) == (result.wind.angle < 60.0)
      and (result.course is :reaching) == (60.0 <= result.wind.angle <= 120.0)
  } else {
    made_good.speeds_along never called and result.best_angle is none
  }

  // Each sample is scored against the table's target for its own breeze, or else against the best
  // for its own wind speed on the leg's course.
  claim before score_samples(_, _, given, _) {
    last breeze_along(_, _, span) returned breeze
      and given.size >= span.end - span.start
      and match scoring {
        :speed(targets) => every at, target in given {
          targets.gives(breeze.speeds[at], breeze.angles[at], target)
        }
        :made_good(_, bests) => last Course.at(_) returned leg_course
          and every at, target in given { bests.gives(leg_course, breeze.speeds[at], target) }
      }
  }

  breeze = breeze_along(track, edit smoother, span)
  leg = Excerpt.new(track, span)
  speeds = leg.readings(:speed)
  (wind_speed, wind_angle, speed) =
    leg.means(at => (breeze.speeds[at], breeze.angles[at].abs(), F64(speeds[at])))
  wind = MeanWind { speed: wind_speed, angle: wind_angle }
  wind_direction = mean_direction(leg, leg.readings(:heading), breeze.angles).floor_mod(360.0)
  match scoring {
    :speed(targets) => {
      target_speeds = targets.speeds_along(breeze.speeds, breeze.angles)
      card = score_leg(track, leg, wind, breeze, speeds, target_speeds)
      Leg {
        wind,
        wind_direction,
        course: Course.at(card.wind.angle),
        speed,
        best_angle: none,
        lost_by_speed: card.score.lost_meters(),
        card,
      }
    }
    :made_good(targets, bests) => {
      course = Course.at(wind.angle)
      target_speeds = targets.speeds_along(breeze.speeds, breeze.angles)
      best = made_good.bests_along(leg, course, bests, breeze, speeds, target_speeds)
      made = made_good.speeds_along(leg, course, breeze, speeds)
      Leg {
        wind,
        wind_direction,
        course,
        speed: leg.mean(at => made[at]),
        best_angle: best.mean_angle,
        lost_by_speed: best.lost_by_speed,
        card: score_leg(track, leg, wind, breeze, made, take best.knots),
      }
    }
  }
}

// Scores the knots that each sample made against those that it aimed for, where 0 means no target.
inline fn score_leg(
  track: Track,
  leg: Excerpt,
  whole_wind: MeanWind,
  take breeze: LegBreeze,
  made: [F32],
  take aims: List<F64>,
) -> Scorecard {
  wind = if aims.has(0.0) {
    mean_scored_wind(leg, breeze, aims) else whole_wind
  } else {
    whole_wind
  }

  LegBreeze { speeds, angles, .. } = take breeze
  scores = score_samples(leg.steps, made, aims, spare: (speeds, angles))
  Scorecard {
    score: scores.total(Span { start: 0, end: leg.size }),
    wind,
    parts: split_by_time(leg, scores),
    worst: worst_spell(leg.times[..leg.size], scores.lost_meters).map(spell => Spell {
      time: track.time_at(leg.span.start + spell.start),
      score: scores.total(spell),
    }),
  }
}

fn mean_scored_wind(leg: Excerpt, breeze: LegBreeze, targets: [F64]) -> MeanWind? {
  (speed, angle, share) = leg.means(at => if targets[at] > 0.0 {
    (breeze.speeds[at], breeze.angles[at].abs(), 1.0)
  } else {
    (0.0, 0.0, 0.0)
  })

  if share == 0.0 { none } else { MeanWind { speed: speed / share, angle: angle / share } }
}

simd fn mean_direction(leg: Excerpt, headings: [F32], angles: [F64]) -> F64 {
  require angles.size == headings.size == leg.steps.size

  var directions = copy headings
  for at, angle in angles { directions[at] += F32(angle) }
  estimate = leg.estimate_angle(directions)
  if estimate is some(degrees) and (degrees - degrees.round()).abs() < 0.5 - direction_error {
    return degrees
  }

  leg.mean_angle(at => F64(headings[at]) + angles[at])
}

// Each sample's Score, as columns. A sample that has no target has a 0 in each.
data Scores { ms: List<F64>, meters: List<F64>, target_meters: List<F64>, lost_meters: List<F64> }
  where ms.size == meters.size == target_meters.size

// `spare` is two lists to overwrite, which are already in the cache.
simd fn score_samples(
  steps: [F64],
  speeds: [F32],
  take targets: List<F64>,
  take spare: (List<F64>, List<F64>),
) -> Scores {
  require steps.size == speeds.size == targets.size == spare.0.size == spare.1.size

  // A sample that has no target adds no time and no distance.
  claim every at, target in old targets {
    if target > 0.0 {
      identical(result.ms[at], steps[at])
    } else {
      result.ms[at] == 0.0
        and not (result.meters[at].abs() > 0.0)
        and not (result.target_meters[at].abs() > 0.0)
    }
  }

  var ms = take spare.0, meters = take spare.1, lost_meters = List.filled(steps.size, 0.0)
  rows.fill(edit ms, steps.size, at => if targets[at] > 0.0 { steps[at] } else { 0.0 })
  var target_meters = take targets  // The loop turns each target's knots into meters.
  for at in 0..steps.size {
    meters_per_knot = ms[at] * (knot / 1000.0)
    meters[at] = F64(speeds[at]) * meters_per_knot
    target_meters[at] *= meters_per_knot
    lost_meters[at] = target_meters[at] - meters[at]
  }

  Scores { ms, meters, target_meters, lost_meters }
}

fn Scores.total(self, span: Span) -> Score { @added_to(Score {}, span.start, span.end) }

fn Scores.added_to(self, earlier: Score, start: Size, end: Size) -> Score {
  require end <= @ms.size

  var ms = F64(earlier.ms), meters = earlier.meters, target_meters = earlier.target_meters
  for at in start..end {
    ms += @ms[at]
    meters += @meters[at]
    target_meters += @target_meters[at]
  }

  Score { ms: whole_ms(ms), meters, target_meters }
}

fn whole_ms(ms: F64) -> Int { ms.to_int() else panic("times are whole milliseconds") }

// The score from one of the leg's moments until a later one. The sample at each end may have only
// some of its time between them.
fn Scores.between(self, leg: Excerpt, from: F64, until: F64) -> Score {
  first: Size = leg.times.partition_point(time => time <= from) - 1
  last: Size = leg.times.partition_point(time => time < until) - 1
  var score = @added_to(@share_of(leg, first, from, until), first + 1, last)
  if last > first { score.add(@share_of(leg, last, from, until)) }
  score
}

fn Scores.share_of(self, leg: Excerpt, at: Size, from: F64, until: F64) -> Score {
  inside = min(leg.times[at + 1], until) - max(leg.times[at], from)
  share = inside / leg.steps[at]
  Score {
    ms: whole_ms(min(inside, @ms[at])),
    meters: share * @meters[at],
    target_meters: share * @target_meters[at],
  }
}

fn split_by_time(leg: Excerpt, scores: Scores) -> [Score; part_count] {
  var parts = [Score {}; part_count], from = leg.times[0]
  for part in 0..part_count {
    until = leg.times[0] + (leg.ms * F64(part + 1) / F64(part_count)).floor()
    parts[part] = scores.between(leg, from, until)
    from = until
  }

  parts
}

fn worst_spell(times: [F64], losses: [F64]) -> Span? {
  require times.size <= losses.size

  var worst: Span? = none, to_beat = margin_meters
  var end: Size = 0, lost = 0.0  // `lost` is the sum of losses[start..end].
  for start, time in times {
    until = time + F64(worst_spell_ms)
    while end < times.size and times[end] < until {
      lost += losses[end]
      end += 1
    }

    if lost > to_beat {
      (worst, to_beat) = (Span { start, end }, lost + margin_meters)
    }

    if end == times.size { break }
    lost -= losses[start]
  }

  worst
}

pub data TurnLoss { entry_speed: F64, lowest_speed: F64, lost_meters: F64, lost_seconds: F64 }

// A turn, and the legs on either side of it.
pub data Maneuver {
  turn: Turn,
  span: Span,
  leg_before: Span,
  leg_after: Span,
  courses: (Course, Course),  // of those two legs
}

// Returns none for a turn that has no cost. A course change never has one, since the boat's speed
// is meant to change with its course.
pub fn measure_turn(track: Track, rig: Rig, scoring: Scoring, maneuver: Maneuver) -> TurnLoss? {
  proved require is_between_legs(maneuver, track)
  claim before Wind.remove_motion(_, _, used, _) { identical(used, rig) }

  match (scoring, maneuver.turn, maneuver.courses) {
    (:speed(_), :tack | :gybe, _) =>
      turn_loss(track, maneuver, sailing => sailing.readings(:speed)) else panic("a leg has way on")
    (:made_good(_, _), :tack, (:upwind, :upwind)) => ground_loss(track, rig, :upwind, maneuver)
    (:made_good(_, _), :gybe, (:downwind, :downwind)) =>
      ground_loss(track, rig, :downwind, maneuver)
    else => none
  }
}

// So the speeds going in and coming out are the same setup's, from just before and just after.
pub spec fn is_between_legs(maneuver: Maneuver, track: Track) -> Bool {
  maneuver.leg_before.end == maneuver.span.start
    and maneuver.span.end == maneuver.leg_after.start
    and track.is_unbroken(maneuver.leg_before.start, maneuver.leg_after.end)
}

fn ground_loss(track: Track, rig: Rig, course: Course, maneuver: Maneuver) -> TurnLoss? {
  turn_loss(
    track,
    maneuver,
    sailing => made_good.unaveraged_speeds(track, rig, course, sailing.span),
  )
}

// The loss is against the mean of both sides' speeds, so that a weak side doesn't hide it. Returns
// none unless that mean is above zero.
fn turn_loss(track: Track, maneuver: Maneuver, speeds_of: fn(Excerpt) -> List<F32>) -> TurnLoss? {
  Maneuver { span, leg_before, leg_after, .. } = maneuver
  entry_speed = mean_speed(track, track.closing(leg_before, beside_turn_ms), speeds_of)
  exit_speed = mean_speed(track, track.opening(leg_after, beside_turn_ms), speeds_of)
  usual_speed = (entry_speed + exit_speed) / 2.0
  if usual_speed <= 0.0 { return none }

  turn = Excerpt.new(track, span)
  speeds = speeds_of(turn)
  lost_knots = usual_speed - turn.mean(at => speeds[at])
  TurnLoss {
    entry_speed,
    lowest_speed: speeds[..turn.size].min() else panic("a span is never empty"),
    lost_meters: track.seconds(span) * lost_knots * knot,
    lost_seconds: track.seconds(span) * lost_knots / usual_speed,
  }
}

fn mean_speed(track: Track, span: Span, speeds_of: fn(Excerpt) -> List<F32>) -> F64 {
  sailing = Excerpt.new(track, span)
  speeds = speeds_of(sailing)
  sailing.mean(at => speeds[at])
}
