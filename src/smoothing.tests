import ./track { Reading }

expect unwrapped([359.0, 1.0, 358.0]) == [359.0, 361.0, 358.0]

test "a mean goes by time, and stops at a gap" {
  var track = Track.new()
  reading = Reading { speed: 4.0, heading: 0.0, lean: 0.0, wind_angle: 30.0, wind_speed: 9.0 }
  for time in [0, 1000, 2000, 4000, 3000, 3500] { track.push(time, reading, "seat") }

  values = [1.0, 3.0, 8.0, 50.0, 100.0, 200.0]
  expect moving_means(track, values, 1000, 1000) == [2.0, 4.0, 5.5, 50.0, 150.0, 150.0]
  expect moving_means(track, values, 0, 2000) == [4.0, 5.5, 29.0, 50.0, 150.0, 200.0]
}
