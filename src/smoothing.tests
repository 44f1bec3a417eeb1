import random
import ./plain_analysis { columns, moving_means, unwrapped }
import ./simulator { Boat, any_outing, mast_height }
import ./recorder { Recorder }
import ./track { Reading }
import ./units { degrees_apart }

expect unwrapped([359.0, 1.0, 358.0]) == [359.0, 361.0, 358.0]

test "a mean goes by time, and stops at a gap" {
  var recorder = Recorder.new()
  reading = Reading { speed: 4.0, heading: 0.0, lean: 0.0, wind_angle: 30.0, wind_speed: 9.0 }
  for time in [0, 1000, 2000, 4000, 3000, 3500] { recorder.push(time, reading, "seat") }

  track = recorder.finish()
  values = [1.0, 3.0, 8.0, 50.0, 100.0, 200.0]
  expect moving_means(columns(track), values, 1000, 1000) == [2.0, 4.0, 5.5, 50.0, 150.0, 150.0]
  expect moving_means(columns(track), values, 0, 2000) == [4.0, 5.5, 29.0, 50.0, 150.0, 200.0]
}

// At 100 samples a second, a little jitter in the lean looks like a violent roll.
test "a fast logger's jitter doesn't make the wind stronger" {
  var boat = Boat { wind_speed: 6.0, speed: 3.0, noise: 1.0, step_ms: 10 }
  boat.hold(10)
  track = boat.track()
  var smoother = Smoother.new(Rig { mast_height })
  smoother.advance(track, Span { start: 500, end: 501 })
  smooth = smoother.breeze
  expect (smooth.speeds[0] - 6.0).abs() < 0.05
  expect (smooth.angles[0] - 45.0).abs() < 0.5
}

// The two add in different orders, which only shows when a sum has too many bits to be exact.
fn expect_plain_breeze(track: Track, size: Size) {
  rig = Rig { mast_height, vane_offset: 3.0 }
  plain = plain_analysis.breeze_of(track, rig)
  changes = plain_analysis.course_changes(columns(track))
  var smoother = Smoother.new(rig), start = 0
  while start < track.size() {
    end = min(start + size, track.recording_at(start).end)
    smoother.advance(track, Span { start, end })
    for at in start..end {
      expect smoother.breeze.speeds[at - start].is_near(plain.speeds[at], 1e-9)
      expect degrees_apart(smoother.breeze.angles[at - start], plain.angles[at]) <= 1e-9
      expect degrees_apart(smoother.breeze.directions[at - start], plain.directions[at]) <= 1e-9
      expect smoother.breeze.course_changes[at - start].is_near(changes[at], 1e-9)
    }

    start = end
  }
}

test "the breeze is the plain one on any outing, in windows of any size" (seed: u32, size: u8) {
  expect_plain_breeze(any_outing(seed).track(), window_size - Int(size))
}

test "a mean takes in a sample that's just beyond a run of even steps" {
  var boat = Boat { step_ms: 3000, noise: 1.0 }
  boat.hold(3 * 33)
  boat.time -= 2000
  boat.hold(30)
  expect_plain_breeze(boat.track(), 16)
}

test "the breeze is the plain one however the logger's rate changes" (seed: u32) {
  var rng = random.new(seed), boat = Boat { noise: 1.0 }
  for _ in 0..20 {
    boat.step_ms = 200 + rng.below(4801)
    boat.hold(((1 + rng.below(50)) * boat.step_ms).ceil_div(1000))
  }

  expect_plain_breeze(boat.track(), 16 + rng.below(8))
}

test "a Divisor rounds as division does" (bits: i32, low_bits: u32, count: u16) {
  (number, value) = (F64(bits) + F64(low_bits) / 4e9, F64(count) + 1.0)
  expect Divisor.of(value).divide(number) == number / value
}

expect Divisor.of(3.0).divide(-0.0).bits() == (-0.0).bits()
