import ./track { Reading }

test "a stretch ends at a new kind, a gap or a new setup" {
  var track = Track.new()
  reading = Reading { speed: 4.0, heading: 0.0, lean: 0.0, wind_angle: 30.0, wind_speed: 9.0 }
  for second in [0, 1, 2, 3, 60, 61, 62] {
    track.push(second * 1000, reading, if second < 62 { "seat" } else { "sling" })
  }

  kinds = List.filled(2, Kind.leg(:port)) + List.filled(5, Kind.leg(:starboard))
  expect group(track, kinds).map(each => each.span.end) == [2, 4, 6, 7]
}
