import ./simulator { Boat, mast_height }
import ./track { Reading }
import ./wind { Rig }

expect unwrapped([359.0, 1.0, 358.0]) == [359.0, 361.0, 358.0]

test "a mean goes by time, and stops at a gap" {
  var track = Track.new()
  reading = Reading { speed: 4.0, heading: 0.0, lean: 0.0, wind_angle: 30.0, wind_speed: 9.0 }
  for time in [0, 1000, 2000, 4000, 3000, 3500] { track.push(time, reading, "seat") }

  values = [1.0, 3.0, 8.0, 50.0, 100.0, 200.0]
  expect moving_means(track, values, 1000, 1000) == [2.0, 4.0, 5.5, 50.0, 150.0, 150.0]
  expect moving_means(track, values, 0, 2000) == [4.0, 5.5, 29.0, 50.0, 150.0, 200.0]
}

// At 100 samples a second, a little jitter in the lean looks like a violent roll.
test "a fast logger's jitter doesn't make the wind stronger" {
  var boat = Boat { wind_speed: 6.0, speed: 3.0, noise: 1.0, step_ms: 10 }
  boat.hold(10)
  track = boat.track()
  smooth = breeze(track, Rig { mast_height })
  expect (smooth.speeds[500] - 6.0).abs() < 0.05
  expect (smooth.angles[500] - 45.0).abs() < 0.5
}
