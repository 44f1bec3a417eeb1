import ./plain_analysis
import ./simulator { Boat, mast_height }
import ./targets
import ./track { Span }
import ./units { knot }

// No wind that these tests sail in has a target, which a turn doesn't need.
const polar = "twa,90,100\n30,2,6\n180,2,6"

fn made_good_entries(boat: Boat) -> List<Entry> {
  review("log", boat.log(), mast_height, Scoring.of_ground(targets.parse(polar))).entries
}

test "only a tack between upwind legs or a gybe between downwind legs costs ground" {
  (from, to, kind, has_cost) = each(
    (45.0, -59.0, "tack", true),
    (45.0, -61.0, "tack", false),
    (61.0, -45.0, "tack", false),
    (150.0, -150.0, "tack", false),
    (150.0, 239.0, "gybe", true),
    (150.0, 241.0, "gybe", false),
    (45.0, 315.0, "gybe", false),
    (125.0, 165.0, "course change", false),
  )
  var boat = Boat { angle: from }
  boat.hold(60)
  boat.turn_to(to)
  boat.hold(60)
  turn = made_good_entries(boat)[2]
  expect turn.kind.label() == kind and (turn.measure is :turn(_)) == has_cost
}

test "a tack has no cost if the ground made good beside it doesn't average above zero" {
  var boat = Boat { speed: 1.0, lean: 0.0, angle: 55.0 }
  boat.beat(legs: 2, seconds: 200)

  // The boat is only fast at moments when a light puff comes from astern.
  for at in 170..240 by 2 {
    edit pose = boat.poses[at]
    (pose.speed, pose.wind_speed, pose.wind_from) = (3.0, 0.1, pose.heading + 180.0)
  }

  entries = made_good_entries(boat)
  expect entries[2].kind == :turn(:tack) and entries[2].measure is :unmeasured
  expect entries[1].course() == :upwind and entries[3].course() == :upwind
}

test "every turn's ground made good is costed as it would be a sample at a time" (seed: u32) {
  boat = simulator.any_outing(seed)
  track = boat.track()
  (found, log) = (analyze(track, mast_height), plain_analysis.columns(track))
  angles = plain_wind.solve(track, found.rig).angles
  entries = made_good_entries(boat)
  for at, stretch in found.stretches {
    if stretch.kind is not :turn(:tack | :gybe) { continue }
    (course, way) = if stretch.kind == :turn(:tack) {
      (Course.upwind, 1.0)
    } else {
      (Course.downwind, -1.0)
    }

    if entries[at - 1].course() != course or entries[at + 1].course() != course {
      expect entries[at].measure is :unmeasured
      continue
    }

    turn = stretch.span
    var first = turn.start - 1, end = turn.end
    while log.times[turn.start - 1] - log.times[first - 1] < 15_000 { first -= 1 }
    while log.times[end] - log.times[turn.end] < 15_000 { end += 1 }

    spans = [Span { start: first, end: turn.start }, turn, Span { start: turn.end, end }]
    knots = spans.map(span => log.mean(span, sample => {
      way * F64(log.readings[sample].speed) * F64(angles[sample]).to_radians().cos()
    }))

    usual = (knots[0] + knots[2]) / 2.0
    meters = (usual - knots[1]) * knot * F64(log.times[turn.end] - log.times[turn.start]) / 1000.0
    expect entries[at].measure is :turn(loss)
      and loss.lost_meters.is_near(meters, 0.001)
      and loss.lost_seconds.is_near(meters / (usual * knot), 0.001)
  }
}
