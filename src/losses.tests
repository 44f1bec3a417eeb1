import random
import ./analysis { analyze }
import ./bests { Bests }
import ./outing
import ./plain_analysis
import ./simulator { Boat, flat_table, mast_height }
import ./targets
import ./units { degrees_apart }

fn whole_leg(boat: Boat, scoring: Scoring = :speed(targets.parse(flat_table))) -> Leg {
  track = boat.track()
  var smoother = Smoother.new(analyze(track, mast_height).rig)
  measure_leg(track, edit smoother, scoring, Span { start: 0, end: track.size() })
}

// To within a hundredth.
fn is_about(actual: F64?, expected: F64) -> Bool {
  actual is some(x) and (x - expected).abs() < 0.01
}

test "equally good sailing scores the same in any wind" {
  wind_speed = each(6.0, 10.0, 14.0)
  var boat = Boat { wind_speed, speed: 0.36 * wind_speed, angle: each(45.0, -150.0) }
  boat.hold(60)
  leg = whole_leg(boat)
  expect is_about(leg.card.score.percent(), 90.0) and is_about(leg.speed, boat.speed)
  expect is_about(leg.wind.speed, wind_speed) and is_about(leg.wind.angle, boat.angle.abs())
  expect degrees_apart(leg.wind_direction, 0.0) < 0.01
}

test "a slow patch is found where it happened" {
  start = each(0, 60, 90)
  var boat = Boat {}
  boat.hold(101)
  for at in start..start + 10 { boat.poses[at].speed = 3.0 }

  leg = whole_leg(boat)
  expect is_about(leg.card.score.lost_meters(), 5.144)  // A knot for ten seconds.
  expect leg.card.worst is some(spell)
    and spell.time == start * 1000
    and is_about(spell.score.percent(), 75.0)
  expect leg.card.parts.find_max_by(part => part.lost_meters()) == start / 10
}

test "each part has a tenth of a leg's time, and they add up to it, on any logger" (seed: u32) {
  var rng = random.new(seed), boat = Boat {}
  for _ in 0..3 {
    (boat.step_ms, boat.speed) = (100 + rng.below(4901), 2.0 + 3.0 * rng.float())
    boat.hold(15 + rng.below(20))
  }

  leg = whole_leg(boat)
  expect leg.card.score.ms == boat.poses[boat.poses.size - 1].time
  expect leg.card.parts.all(part => (10 * part.ms - leg.card.score.ms).abs() < 10)

  sum = plain_total(leg.card.parts)
  expect sum.ms == leg.card.score.ms and sum.meters.is_near(leg.card.score.meters, 1e-9)
  expect sum.target_meters.is_near(leg.card.score.target_meters, 1e-9)
}

test "a boat that beats its target has no worst spell" {
  var boat = Boat { speed: 4.4 }
  boat.hold(60)
  expect is_about(whole_leg(boat).card.score.percent(), 110.0)
    and whole_leg(boat).card.worst is none
}

test "wind beyond the table isn't scored" {
  var boat = Boat { wind_speed: 20.0, speed: 7.0 }
  boat.hold(60)
  expect whole_leg(boat).card.score == Score {} and whole_leg(boat).card.worst is none
}

test "a spell of faster logging carries no more weight" {
  var boat = Boat {}
  boat.hold(30)
  (boat.speed, boat.step_ms) = (2.0, 200)
  boat.hold(31)
  boat.poses.truncate(181)
  expect is_about(whole_leg(boat).card.score.percent(), 75.0)
}

test "a tack that's a quarter slower for eight seconds costs two" {
  var boat = Boat { speed: 3.0 }
  boat.hold(20)
  boat.speed = 4.0
  boat.beat(legs: 2, seconds: 20)
  tack = Maneuver {
    turn: :tack,
    span: Span { start: 38, end: 60 },
    leg_before: Span { start: 0, end: 38 },
    leg_after: Span { start: 60, end: 68 },
    courses: (:upwind, :upwind),
  }

  loss = measure_turn(boat.track(), Rig { mast_height }, :speed(targets.parse(flat_table)), tack)
    else panic("a tack has a cost")
  expect loss.entry_speed == 4.0 and loss.lowest_speed == 2.0
  expect is_about(loss.lost_seconds, 2.0) and is_about(loss.lost_meters, 4.116)
}

test "a turn is charged against both sides alike, and only their nearest 15 seconds" (seed: u32) {
  var rng = random.new(seed)
  var boat = Boat { angle: [45.0, 150.0][rng.below(2)], step_ms: [250, 1000, 3000][rng.below(3)] }
  boat.hold(60)
  boat.turn_to(if boat.angle < 90.0 { -45.0 } else { 210.0 })
  boat.hold(60)
  turn = analyze(boat.track(), mast_height).stretches[2].span
  (start, end) = (boat.poses[turn.start].time, boat.poses[turn.end].time)

  [earlier, going_in, during, coming_out, later] =
    List.filled_by(5, _ => 1.0 + 5.0 * rng.float()) else panic("there are five")

  for edit pose in boat.poses {
    pose.speed = if pose.time < start {
      if pose.time < start - 15_000 { earlier } else { going_in }
    } else if pose.time >= end {
      if pose.time >= end + 15_000 { later } else { coming_out }
    } else {
      during
    }
  }

  :turn(loss) = outing.review(
    "log",
    boat.log(),
    mast_height,
    :speed(targets.parse(flat_table)),
  ).entries[2].measure else panic("the speeds don't move the turn")

  // The boat falls behind one that held the middle speed, which takes this long to cover the gap.
  (middle, seconds) = ((going_in + coming_out) / 2.0, F64(end - start) / 1000.0)
  expect is_about(loss.lost_meters, (middle - during) * knot * seconds)
  expect is_about(loss.lost_seconds, loss.lost_meters / (middle * knot))
  expect is_about(loss.entry_speed, going_in) and is_about(loss.lowest_speed, during)
}

fn plain_total(scores: [Score]) -> Score {
  var sum = Score {}
  for score in scores { sum.add(score) }
  sum
}

// The leg lasts for `ms`.
fn plain_parts(times: [TimeMs], ms: Int, scores: [Score]) -> [Score; part_count] {
  var parts = [Score {}; part_count]
  for at, score in scores {
    start = times[at] - times[0]
    for part in 0..10 {
      inside = min(start + score.ms, ms * (part + 1) / 10) - max(start, ms * part / 10)
      if inside <= 0 { continue }
      share = F64(inside) / F64(score.ms)
      parts[part].add(Score {
        ms: inside,
        meters: share * score.meters,
        target_meters: share * score.target_meters,
      })
    }
  }

  parts
}

fn plain_worst(times: [TimeMs], scores: [Score]) -> Spell? {
  var worst: Span? = none, most_lost = 0.0
  var end: Size = 0, lost = 0.0  // `lost` is the loss in scores[start..end].
  for start, time in times {
    while end < times.size and times[end] - time < 10_000 {
      lost += scores[end].lost_meters()
      end += 1
    }

    // A millimeter's margin keeps rounding from choosing among equal spells.
    if lost > most_lost + 0.001 { (worst, most_lost) = (Span { start, end }, lost) }
    if end == times.size { break }
    lost -= scores[start].lost_meters()
  }

  worst.map(span => Spell {
    time: times[span.start],
    score: plain_total(scores[span.start..span.end]),
  })
}

fn plain_score(speed: F64, target: F64?, ms: Int) -> Score {
  known = target else return Score {}
  meters_per_knot = F64(ms) * (knot / 1000.0)
  Score { ms, meters: speed * meters_per_knot, target_meters: known * meters_per_knot }
}

test "every leg is measured as it would be a sample at a time" (seed: u32) {
  track = simulator.any_outing(seed).track()
  (found, log) = (analyze(track, mast_height), plain_analysis.columns(track))
  patchy = targets.parse("twa,6,10,14\n40,3,4,0\n60,4,6,7\n180,2,4,5")
  var smoother = Smoother.new(found.rig)
  for stretch in found.stretches.filter(each => each.kind is :leg(_)) {
    (span, start) = (stretch.span, stretch.span.start)
    LegBreeze { speeds: winds, angles, .. } = breeze_along(track, edit smoother, span)
    times = List.filled_by(span.end - start, i => track.time_at(start + i))
    scores = List.filled_by(times.size, i => {
      target = patchy.speed(winds[i], angles[i])
      plain_score(log.readings[start + i].speed, target, log.step_at(start + i))
    })

    leg = measure_leg(track, edit smoother, :speed(patchy), span)
    direction = log.mean_angle(span, at => F64(log.headings[at]) + angles[at - start])
    expect degrees_apart(leg.wind_direction, direction) < direction_error / 2.0

    // Each sample weighs in the scored wind as it does in the score.
    var speed_error = 0.0, angle_error = 0.0
    for i, score in scores {
      speed_error += (winds[i] - leg.card.wind.speed) * F64(score.ms)
      angle_error += (angles[i].abs() - leg.card.wind.angle) * F64(score.ms)
    }

    expect max(speed_error.abs(), angle_error.abs()) <= 1e-9 * F64(leg.card.score.ms)
    expect leg == Leg {
      wind: MeanWind {
        speed: log.mean(span, at => winds[at - start]),
        angle: log.mean(span, at => angles[at - start].abs()),
      },
      wind_direction: leg.wind_direction,
      course: Course.at(leg.card.wind.angle),
      speed: log.mean(span, at => log.readings[at].speed),
      best_angle: none,
      lost_by_speed: plain_total(scores).lost_meters(),
      card: Scorecard {
        score: plain_total(scores),
        wind: leg.card.wind,
        parts: plain_parts(times, track.duration_ms(span), scores),
        worst: plain_worst(times, scores),
      },
    }
  }
}

test "a direction that's halfway between two degrees is rounded as the plain mean is" {
  var boat = Boat {}
  boat.hold(32)
  leg = Excerpt.new(boat.track(), Span { start: 0, end: 32 })
  angle = each(0.5, 10.5, 100.5)
  expect mean_direction(leg, [0.0; 32], [angle; 32]) == leg.mean_angle(_ => angle)
}

fn made_good_leg(boat: Boat, table_text: Str) -> Leg {
  whole_leg(boat, Scoring.of_ground(targets.parse(table_text)))
}

test "a loss is split between speed and angle, and it's all by angle where there's no target" {
  // The best is 4 knots at 40 degrees from the mark, for 100 seconds.
  (angle, by_speed) = each((50.0, 33.07), (-130.0, 33.07), (35.0, 0.0), (-145.0, 0.0))
  var boat = Boat { angle, speed: 3.0 }
  boat.hold(101)
  leg = made_good_leg(boat, "twa,5,15\n40,4,4\n140,4,4")
  knots = 3.0 * angle.to_radians().cos().abs()
  expect is_about(leg.speed, knots) and is_about(leg.lost_by_speed, by_speed)
  expect is_about(leg.card.score.lost_meters(), (3.0642 - knots) * knot * 100.0)
  expect is_about(leg.best_angle, if angle.abs() < 90.0 { 40.0 } else { 140.0 })
}

test "a reach isn't scored in ground made good" {
  var boat = Boat { angle: each(60.1, -90.0, 119.9) }
  boat.hold(60)
  leg = made_good_leg(boat, flat_table)
  expect leg.course == :reaching and leg.card.score == Score {} and leg.card.worst is none
}

test "every leg's ground made good is measured as it would be a sample at a time" (seed: u32) {
  var rng = random.new(seed)
  boat = if rng.chance(0.5) { simulator.any_outing(seed) } else { simulator.any_cruise(seed) }
  (track, table) = (boat.track(), simulator.any_polar(edit rng))
  (found, log, bests) = (analyze(track, mast_height), plain_analysis.columns(track), Bests(table))
  var smoother = Smoother.new(found.rig)
  for stretch in found.stretches.filter(each => each.kind is :leg(_)) {
    (span, start) = (stretch.span, stretch.span.start)
    LegBreeze { speeds: winds, angles, directions } = breeze_along(track, edit smoother, span)
    leg = measure_leg(track, edit smoother, :made_good(table, bests), span)
    angle = log.mean(span, at => angles[at - start].abs())
    expect (leg.course == :upwind) == (angle < 60.0)
    expect (leg.course == :downwind) == (angle > 120.0)
    if leg.course == :reaching { continue }

    var scores = List<Score>(), knots = List<F64>(), best_angles = 0.0, wind = 0.0, by_speed = 0.0
    for i in 0..span.end - start {
      (speed, ms) = (F64(log.readings[start + i].speed), log.step_at(start + i))
      way = if angle < 60.0 { 1.0 } else { -1.0 }
      steered = F64(directions[i]) - F64(log.headings[start + i])
      (ground, cosine) =
        (speed * steered.to_radians().cos() * way, angles[i].to_radians().cos() * way)
      best = bests.at(leg.course, winds[i])
      knots.push(ground)
      scores.push(plain_score(ground, best?.knots, ms))
      known = best else continue
      best_angles += known.angle * F64(ms)
      wind += winds[i] * F64(ms)
      if table.speed(winds[i], angles[i]) is some(target) {
        by_speed += (target - speed) * cosine * knot * F64(ms) / 1000.0
      }
    }

    total = plain_total(scores)
    times = log.times[start..span.end].map(time => TimeMs(time))
    expect leg.speed.is_near(log.mean(span, at => knots[at - start]), 1e-6)
    expect leg.lost_by_speed.is_near(by_speed, 1e-6) and is_alike(leg.card.score, total)
    expect (leg.best_angle is none) == (total.ms == 0)
    if total.ms > 0 {
      expect is_about(leg.best_angle, best_angles / F64(total.ms))
      expect is_about(leg.card.wind.speed, wind / F64(total.ms))
    }

    for part, score in plain_parts(times, track.duration_ms(span), scores) {
      expect is_alike(leg.card.parts[part], score)
    }

    // Spells that are within two millimeters may come out either way.
    (worst, plain) =
      (leg.card.worst?.score else Score {}, plain_worst(times, scores)?.score else Score {})
    expect worst.lost_meters().is_near(plain.lost_meters(), 0.002)
  }
}

// A speed made good has the single precision of the speed that it came from.
fn is_alike(score: Score, plain: Score) -> Bool {
  score.ms == plain.ms
    and score.meters.is_near(plain.meters, 1e-4)
    and score.target_meters.is_near(plain.target_meters, 1e-9)
}
