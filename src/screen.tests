import random
import ./plain_analysis
import ./recorder { Recorder }
import ./simulator { Boat, mast_height }
import ./track { Reading }

// Returns how many samples were vouched for.
fn expect_rightly_vouched(track: Track, closest_angle: F64) -> Int {
  rig = Rig { mast_height }
  log = plain_analysis.columns(track)
  kinds = plain_analysis.judge_samples(log, plain_analysis.breeze_of(track, rig), closest_angle)
  angles = plain_analysis.breeze_of(track, rig).angles
  found = vouched_spans(track, rig, closest_angle, Span { start: 0, end: track.size() })
  for vouched in found {
    for at in vouched.span.start - 1..vouched.span.end {
      expect kinds[at] is :leg(tack)
        and vouched.tack == if angles[at].abs() < 170.0 { some(tack) } else { none }
      expect F64(vouched.sweep.least) <= angles[at].abs() <= F64(vouched.sweep.most)
    }
  }

  found.sum(vouched => vouched.span.end - vouched.span.start)
}

test "most of a beat or a dead run is vouched for, even across north" {
  angle = each(45.0, 180.0)
  var boat = Boat { angle, wind_from: angle, noise: 1.0, roll: 1.0, step_ms: 100 }
  boat.beat(legs: 2, seconds: 50)
  expect expect_rightly_vouched(boat.track(), 20.0) > 600
}

// The readings jump about near the limits, and the logger's rate changes, to find a loose bound.
test "whatever is vouched for is judged the same a sample at a time" (seed: u32) {
  var rng = random.new(seed), recorder = Recorder.new(), time = 0, step = 100
  (limit, knots) = ([0.0, 20.0, -20.0, 170.0, -170.0][rng.below(5)], [2.3, 3.0, 10.0][rng.below(3)])
  (middle, wildness) = (limit + 16.0 * rng.float() - 8.0, rng.float().powi(2))
  var angle = middle, heading = 0.0, gust = 1.0
  for _ in 0..600 {
    if rng.chance(0.005) { step = [20, 50, 100, 250][rng.below(4)] }
    if rng.chance(0.05) {
      angle = middle + 10.0 * wildness * rng.normal()
      (heading, gust) = (10.0 * wildness * rng.normal(), 1.0 + 0.2 * wildness * rng.normal())
    }

    time += if rng.chance(0.002) { 4000 } else { step }
    ahead = knots * gust * angle.to_radians().cos() + 1.0
    across = knots * gust * angle.to_radians().sin()
    reading = Reading {
      speed: if rng.chance(0.001) { 0.4 } else { 1.0 },
      heading: F32(heading.floor_mod(360.0)),
      lean: if rng.chance(0.001) { 46.0 } else { 0.0 },
      wind_angle: F32(across.atan2(ahead).to_degrees()),
      wind_speed: F32(across.hypot(ahead)),
    }

    recorder.push(time, reading, "seat")
  }

  _ = expect_rightly_vouched(recorder.finish(), if limit == 0.0 { 0.0 } else { 20.0 })
}
