import ./recorder { Recorder }
import ./simulator { Boat, mast_height }
import ./units { degrees_apart }

test "a boat at 3 knots across a 4-knot wind feels 5" {
  reading = Reading { speed: 3.0, heading: 0.0, lean: 0.0, wind_angle: -53.1301, wind_speed: 5.0 }
  (speed, angle) = true_wind(reading, Rig { mast_height }, Rotation {})
  expect (speed - 4.0).abs() < 0.001 and degrees_apart(angle, -90.0) < 0.001
}

test "the real wind is recovered while the boat rolls, tacks and gybes" {
  wind_from = each(0.0, 137.0, 359.9)
  var boat = Boat { wind_from, roll: 8.0, vane_offset: 5.0, step_ms: 50 }
  boat.turn_to(-140.0)
  boat.turn_to(-220.0)
  wind = solve(boat.track(), Rig { mast_height, vane_offset: 5.0 })
  expect wind.speeds.size == 320 and wind.speeds.all(speed => (speed - 10.0).abs() < 0.01)
  expect wind.directions.all(direction => degrees_apart(direction, wind_from) < 0.05)
}

test "a change of lean across a gap isn't a roll" {
  var recorder = Recorder.new()
  reading = Reading { speed: 0.0, heading: 90.0, lean: 30.0, wind_angle: 0.0, wind_speed: 8.0 }
  recorder.push(10_000, reading, "seat")
  recorder.push(each(9000, 16_000), Reading { ..reading, lean: -30.0 }, "seat")
  expect solve(recorder.finish(), Rig { mast_height }).directions == [90.0, 90.0]
}
