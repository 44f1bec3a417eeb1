import random
import ./plain_wind
import ./simulator { Boat, any_between, any_track, fast_wind, mast_height }
import ./recorder { Recorder }
import ./track { Reading, Track }
import ./units { degrees_apart }

const tolerance_degrees = 0.05

fn expect_agreement(track: Track, rig: Rig) {
  (fast, plain) = (fast_wind(track, rig), plain_wind.solve(track, rig))
  expect fast.directions.size == track.size()
  for at, speed in plain.speeds {
    expect 0.0 <= fast.directions[at] < 360.0
    expect (fast.speeds[at] - speed).abs() <= 0.001 + speed * 1e-5
    if speed >= 1.0 {
      expect degrees_apart(fast.directions[at], plain.directions[at]) <= tolerance_degrees
      expect degrees_apart(fast.angles[at], plain.angles[at]) <= tolerance_degrees
    }
  }
}

fn expect_agreement_at_random(seed: u32, size: u8) {
  var rng = random.new(seed)
  track = any_track(edit rng, size)
  vane_offset = any_between(edit rng, -90.0, 90.0)
  expect_agreement(track, Rig { mast_height: F64(any_between(edit rng, 0.0, 100.0)), vane_offset })
}

test "fast and plain agree on anything that a log can hold" (seed: u32, size: u8) {
  expect_agreement_at_random(seed, size)
}

test "they agree on a spike whose rise and fall nearly cancel" {
  expect_agreement_at_random(seed: 514_444_301, size: 23)
}

test "they agree while both the wind and the bow cross north" {
  var boat = Boat { wind_from: each(359.99, 0.0, 0.01), roll: 5.0, noise: 0.01, step_ms: 100 }
  boat.beat(legs: 3, seconds: 5)
  directions = fast_wind(boat.track(), Rig { mast_height }).directions
  expect directions.any(degrees => degrees < 1.0) and directions.any(degrees => degrees > 359.0)
  expect directions.all(degrees => degrees < 1.0 or degrees > 359.0)
  expect_agreement(boat.track(), Rig { mast_height })
}

test "they agree where rounding matters most: a light wind on a fast boat that's on its side" {
  var recorder = Recorder.new()
  for at in 0..200 {
    wind_angle = F32(at - 100) / 1000.0
    reading = Reading { speed: 98.99, heading: 0.0, lean: 80.0, wind_angle, wind_speed: 100.0 }
    recorder.push(at, reading, "seat")
  }

  expect_agreement(recorder.finish(), Rig { mast_height: 100.0 })
}

// Readings that are drawn freely almost never cancel, so these are worked back from the wind.
test "they agree on a wind of a knot, under any motion that nearly hides it" (seed: u32) {
  var rng = random.new(seed), recorder = Recorder.new()
  rig = Rig { mast_height: 100.0, vane_offset: any_between(edit rng, -90.0, 90.0) }
  swing = rig.mast_height / units.knot
  for trial in 0..30 {
    (speed, lean) = (any_between(edit rng, 0.0, 45.0), any_between(edit rng, -79.0, 79.0))
    (roll, yaw) = (any_between(edit rng, -20.0, 20.0), any_between(edit rng, -7.0, 7.0))
    (heading, angle) = (any_between(edit rng, 0.0, 360.0), (360.0 * rng.float()).to_radians())
    tilt = F64(lean).to_radians()
    ahead = 1.05 * angle.cos() + F64(speed) - swing * tilt.sin() * F64(yaw).to_radians()
    across = 1.05 * angle.sin() * tilt.cos() + swing * F64(roll).to_radians()
    for step in 0..3 {
      seconds = F32(step - 1) / 20.0
      reading = Reading {
        speed,
        heading: (heading + yaw * seconds).floor_mod(360.0),
        lean: lean + roll * seconds,
        wind_angle: F32(
          units.signed_angle(across.atan2(ahead).to_degrees() + F64(rig.vane_offset))
        ),
        wind_speed: F32(across.hypot(ahead)),
      }

      recorder.push(10_000 * trial + 50 * step, reading, "seat")
    }
  }

  track = recorder.finish()
  expect plain_wind.solve(track, rig).speeds.count(knots => 1.0 <= knots <= 1.1) >= 30
  expect_agreement(track, rig)
}

test "the fast wind is the real one, however the boat moves through it" (seed: u32) {
  var rng = random.new(seed)
  vane_offset = any_between(edit rng, -20.0, 20.0)
  var boat = Boat {
    wind_from: F64(any_between(edit rng, 0.0, 360.0)),
    wind_speed: F64(any_between(edit rng, 2.0, 30.0)),
    roll: F64(any_between(edit rng, 0.0, 15.0)),
    vane_offset: F64(vane_offset),
    step_ms: 20,
  }

  for _ in 0..3 {
    boat.speed = F64(any_between(edit rng, 0.0, 15.0))
    boat.turn_to(boat.angle + F64(any_between(edit rng, -120.0, 120.0)), 4, slowing: rng.float())
  }

  // The first and the last sample see their roll from one side only.
  found = fast_wind(boat.track(), Rig { mast_height, vane_offset })
  for at in 1..boat.poses.size - 1 {
    expect (F64(found.speeds[at]) - boat.wind_speed).abs() < 0.01
    expect degrees_apart(found.directions[at], boat.wind_from) < 0.1
  }
}

test "a wind just west of north isn't 360" { expect on_compass(-1e-6) == 0.0 }
