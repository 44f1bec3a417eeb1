import ./analysis { analyze }
import ./outing
import ./simulator { Boat, mast_height }
import ./units { degrees_apart }

// The target is 0.4 times the wind's speed, at any angle.
const polar = "twa,5,15\n30,2,6\n180,2,6"

fn whole_leg(boat: Boat) -> Leg {
  track = boat.track()
  rig = analyze(track, mast_height).rig
  outing.measure_leg(track, rig, targets.parse(polar), Span { start: 0, end: track.size() })
}

fn is_near(actual: F64?, expected: F64) -> Bool {
  actual is some(x) and (x - expected).abs() < 0.01
}

test "equally good sailing scores the same in any wind" {
  wind_speed = each(6.0, 10.0, 14.0)
  var boat = Boat { wind_speed, speed: 0.36 * wind_speed, angle: each(45.0, -150.0) }
  boat.hold(60)
  leg = whole_leg(boat)
  expect is_near(leg.score.percent(), 90.0) and is_near(leg.speed, boat.speed)
  expect is_near(leg.wind_speed, wind_speed) and is_near(leg.wind_angle, boat.angle.abs())
  expect degrees_apart(leg.wind_direction, 0.0) < 0.01
}

test "a slow patch is found where it happened" {
  start = each(0, 60, 90)
  var boat = Boat {}
  boat.hold(101)
  for at in start..start + 10 { boat.poses[at].speed = 3.0 }

  leg = whole_leg(boat)
  expect is_near(leg.score.lost_meters(), 5.144)  // A knot for ten seconds.
  expect leg.worst is some(spell)
    and spell.time == start * 1000
    and is_near(spell.score.percent(), 75.0)
  expect leg.parts.find_max_by(part => part.lost_meters()) == start / 10
}

test "a boat that beats its target has no worst spell" {
  var boat = Boat { speed: 4.4 }
  boat.hold(60)
  expect is_near(whole_leg(boat).score.percent(), 110.0) and whole_leg(boat).worst is none
}

test "wind beyond the table isn't scored" {
  var boat = Boat { wind_speed: 20.0, speed: 7.0 }
  boat.hold(60)
  expect whole_leg(boat).score == Score {} and whole_leg(boat).worst is none
}

test "a spell of faster logging carries no more weight" {
  var boat = Boat {}
  boat.hold(30)
  (boat.speed, boat.step_ms) = (2.0, 200)
  boat.hold(31)
  boat.poses.truncate(181)
  expect is_near(whole_leg(boat).score.percent(), 75.0)
}

test "a tack that's a quarter slower for eight seconds costs two" {
  var boat = Boat { speed: 3.0 }
  boat.hold(20)
  boat.speed = 4.0
  boat.beat(legs: 2, seconds: 20)
  loss = measure_turn(boat.track(), Span { start: 0, end: 38 }, Span { start: 38, end: 60 })
  expect loss.entry_speed == 4.0 and loss.lowest_speed == 2.0
  expect is_near(loss.lost_seconds, 2.0) and is_near(loss.lost_meters, 4.116)
}
