import ./recorder { Recorder }
import ./track { Reading }

test "a stretch ends at a new kind, a gap or a new setup" {
  var recorder = Recorder.new()
  reading = Reading { speed: 4.0, heading: 0.0, lean: 0.0, wind_angle: 30.0, wind_speed: 9.0 }
  for second in [0, 1, 2, 3, 60, 61, 62] {
    recorder.push(second * 1000, reading, if second < 62 { "seat" } else { "sling" })
  }

  track = recorder.finish()
  (left, right) = (Kind.leg(:port), Kind.leg(:starboard))
  changes = [(0, left), (2, right), (3, right)].map(((at, kind)) => Change { at, kind })
  expect group(track, changes).map(each => each.span.end) == [2, 4, 6, 7]
  expect group(track, changes).map(each => each.kind) == [left, right, right, right]
}
