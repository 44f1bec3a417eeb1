// Sails a boat through a known wind, and records what its instruments would show. It follows the
// masthead through space, so it shares no formula with the code that recovers the wind.
import math { pi, tau }
import random
import ./log_file { LogFile }
import ./plain_wind { LogWind }
import ./recorder { Recorder }
import ./targets { Targets }
import ./track { Reading, Span, Track }
import ./wind { Rig, Wind }
import ./window { Window }

pub const mast_height = 6.0

// From 5 to 15 knots, the target is 0.4 times the wind's speed, at any angle of 30° or more.
pub const flat_table = "twa,5,15\n30,2,6\n180,2,6"

// The boat and the real wind at one moment.
pub data Pose {
  time: Int,
  speed: F64,
  heading: F64,
  lean: F64,
  wind_from: F64,
  wind_speed: F64,
  setup: Text,
}

pub data Boat {
  wind_from: F64 = 0.0,
  wind_speed: F64 = 10.0,
  angle: F64 = 45.0,  // of the real wind off the bow
  speed: F64 = 4.0,
  setup: Text = "seat",
  vane_offset: F64 = 0.0,
  lean: F64 = 20.0,  // in degrees, with the wind abeam
  roll: F64 = 0.0,   // how many degrees the waves rock the boat each way
  noise: F64 = 0.0,  // 1 is about as much as real instruments have
  step_ms: Int = 1000,
  time: Int = 0,
  poses: List<Pose> = [],
}

pub fn Boat.hold(edit self, seconds: Int) { @turn_to(@angle, seconds, slowing: 0.0) }

// Steers until the wind is at `angle`, which goes past 180 for a gybe. Halfway round, the boat has
// lost the share `slowing` of its speed.
pub fn Boat.turn_to(edit self, angle: F64, seconds: Int = 8, slowing: F64 = 0.5) {
  count = seconds * 1000 / @step_ms
  for step in 0..count {
    phase = pi * F64(step) / F64(count)
    now = @angle + (angle - @angle) * (1.0 - phase.cos()) / 2.0
    @poses.push(Pose {
      time: @time,
      speed: @speed * (1.0 - slowing * phase.sin().powi(2)),
      heading: (@wind_from - now).floor_mod(360.0),
      lean: -@lean * now.to_radians().sin() + @roll * (tau * F64(@time) / 4000.0).sin(),
      wind_from: @wind_from,
      wind_speed: @wind_speed,
      setup: @setup,
    })

    @time += @step_ms
  }

  @angle = angle
}

// Holds a course on average, while the lean and the heading each swing by so many degrees each way,
// every three to seven seconds.
pub fn Boat.sway(edit self, edit rng: random.Rng, seconds: Int, roll: F64, weave: F64) {
  start = @poses.size
  @hold(seconds)
  (rolls, weaves) = (seconds / (3 + rng.below(5)), seconds / (3 + rng.below(5)))
  count = @poses.size - start
  for step, edit pose in @poses[start..] {
    phase = tau * F64(step) / F64(count)
    pose.lean += roll * (F64(rolls) * phase).sin()
    pose.heading = (pose.heading + weave * (F64(weaves) * phase).sin()).floor_mod(360.0)
  }
}

// Sails `legs` legs with a tack between each two.
pub fn Boat.beat(edit self, legs: Int, seconds: Int) {
  for leg in 0..legs {
    if leg > 0 { @turn_to(-@angle) }
    @hold(seconds)
  }
}

pub fn Boat.track(self) -> Track {
  var recorded = Recorder.new(), rng = random.new(1)
  for at, pose in @poses {
    (angle, speed) = @masthead_wind(at)
    shown_angle = angle + @vane_offset + 2.0 * @noise * rng.normal()
    reading = Reading {
      speed: F32((pose.speed + 0.05 * @noise * rng.normal()).abs()),
      heading: F32((pose.heading + @noise * rng.normal()).floor_mod(360.0)),
      lean: F32(pose.lean + 0.2 * @noise * rng.normal()),
      wind_angle: F32((shown_angle + 180.0).floor_mod(360.0) - 180.0),
      wind_speed: F32((speed + 0.3 * @noise * rng.normal()).abs()),
    }

    recorded.push(pose.time, reading, pose.setup)
  }

  recorded.finish()
}

pub fn Boat.log(self) -> LogFile { LogFile { track: @track(), skipped: Map() } }

pub fn Boat.log_text(self) -> Text {
  recorded = @track()
  var text = "time,speed,heading,lean,wind_angle,wind_speed,setup\n"
  for at, pose in @poses {
    Reading { speed, heading, lean, wind_angle, wind_speed } = recorded.reading_at(at)
    text.add("{F64(pose.time) / 1000.0},{speed.to_fixed(2)},{heading.to_fixed(1)},")
    felt = max(wind_speed, 0.01)  // A line with no wind at all would be skipped.
    text.add("{lean.to_fixed(1)},{wind_angle.to_fixed(1)},{felt.to_fixed(2)},{pose.setup}\n")
  }

  text
}

// North, east and up.
type Vector = [F64; 3]

fn Pose.forward(self) -> Vector {
  [@heading.to_radians().cos(), @heading.to_radians().sin(), 0.0]
}

// The direction that's `degrees` to starboard of straight up.
fn Pose.tilted(self, degrees: F64) -> Vector {
  [north, east, _] = @forward()
  sideways = degrees.to_radians().sin()
  [-east * sideways, north * sideways, degrees.to_radians().cos()]
}

// Returns the angle and the speed that a perfect sensor would feel.
fn Boat.masthead_wind(self, at: Int) -> (F64, F64) {
  pose = @poses[at]
  before = @poses[max(at - 1, 0)]
  after = @poses[min(at + 1, @poses.size - 1)]
  hours = F64(after.time - before.time) / 3_600_000.0
  (mast_before, mast_after) = (before.tilted(before.lean), after.tilted(after.lean))
  (forward, sideways) = (pose.forward(), pose.tilted(pose.lean + 90.0))
  upwind = [pose.wind_from.to_radians().cos(), pose.wind_from.to_radians().sin(), 0.0]

  var ahead = 0.0, across = 0.0
  for axis in 0..3 {
    swing = (mast_after[axis] - mast_before[axis]) * mast_height / 1852.0 / hours
    felt = pose.wind_speed * upwind[axis] + pose.speed * forward[axis] + swing
    ahead += felt * forward[axis]
    across += felt * sideways[axis]
  }

  (across.atan2(ahead).to_degrees(), ahead.hypot(across))
}

// Gathers the SIMD solver's answers for a whole log.
pub fn fast_wind(track: Track, rig: Rig) -> LogWind {
  var whole = LogWind {}, samples = Window {}, part = Wind {}
  while whole.speeds.size < track.size() {
    samples.load(track, Span { start: whole.speeds.size, end: track.size() })
    part.solve(samples, rig)
    whole.speeds.extend(part.speeds[..samples.size])
    whole.angles.extend(part.angles[..samples.size])
    whole.directions.extend(part.directions[..samples.size])
  }

  whole
}

// Favors the ends and the middle of the range.
pub fn any_between(edit rng: random.Rng, low: F64, high: F64) -> F32 {
  share = if rng.chance(0.3) { F64(rng.below(3)) / 2.0 } else { rng.float() }
  F32(low + (high - low) * share)
}

// Any readings at all, with any steps between them.
pub fn any_track(edit rng: random.Rng, size: Size) -> Track {
  var recorder = Recorder.new(), time = 1_000_000
  for _ in 0..size {
    time += [1, 100, 1000, 5000, 5001, -200][rng.below(6)]
    reading = Reading {
      speed: any_between(edit rng, 0.0, 100.0),
      heading: any_between(edit rng, 0.0, 360.0),
      lean: any_between(edit rng, -80.0, 80.0),
      wind_angle: any_between(edit rng, -180.0, 180.0),
      wind_speed: any_between(edit rng, 0.0, 100.0),
    }

    recorder.push(time, reading, "seat")
  }

  recorder.finish()
}

// A few minutes of every sort of sailing, from a logger whose clock may jitter, stall or jump.
pub fn any_outing(seed: u32) -> Boat {
  var rng = random.new(seed)
  var boat = Boat {
    wind_from: 360.0 * rng.float(),
    vane_offset: 4.0 * rng.normal(),
    roll: 3.0,
    noise: 1.0,
    step_ms: [100, 200, 1000, 1700][rng.below(4)],
    time: [100_000, 900_000, 1_780_000_000_000][rng.below(3)],
  }

  for _ in 0..6 {
    boat.hold(25 + rng.below(50))
    (boat.speed, boat.wind_speed) = (3.0 + 2.0 * rng.float(), 4.0 + 13.0 * rng.float())
    match rng.below(20) {
      0 => boat.time += 6000
      1 => boat.time -= 9001
      2 => boat.setup = ["", "seat 2", "siège"][rng.below(3)]
      3 => boat.speed = 0.5
      4 => boat.wind_speed = 2.0
      5 => boat.poses[boat.poses.size - 9].lean = 50.0
      6..=9 => boat.turn_to([20.0, 100.0, 170.0, 180.0, 210.0][rng.below(5)])
      else => boat.turn_to(-boat.angle)
    }
  }

  if rng.chance(0.3) {
    for edit pose in boat.poses { pose.time += rng.below(20) }
  }

  boat
}

// A few minutes of slow steering on one tack, in a wind that swings slowly too.
pub fn any_cruise(seed: u32) -> Boat {
  var rng = random.new(seed)
  (side, swing) = ([1.0, -1.0][rng.below(2)], 25.0 * rng.float().powi(2))
  var boat = Boat {
    angle: 45.0 * side,
    wind_from: 360.0 * rng.float(),
    noise: rng.float(),
    step_ms: [200, 1000, 3000][rng.below(3)],
  }

  for _ in 0..3 {
    boat.hold(rng.below(60))
    angle = side * (10.0 + 180.0 * rng.float())
    seconds = (angle - boat.angle).abs() / (0.8 + 1.2 * rng.float())
    boat.turn_to(angle, seconds.to_int_clamped(0, 300), slowing: 0.0)
  }

  for edit pose in boat.poses { pose.wind_from += swing * (F64(pose.time) / 20_000.0).sin() }

  boat
}

// Two legs with a minute or so of spells between them, on any course, and some with no way
// on.
pub fn any_flurry(seed: u32) -> Boat {
  var rng = random.new(seed)
  angles = [45.0, -45.0, 22.0, -22.0, 18.0, -18.0, 5.0, -5.0, 150.0, 175.0, 185.0, 210.0]
  (ends, step_ms) = ([45.0, -45.0, 15.0, 150.0, 210.0], [100, 1000, 2000][rng.below(3)])
  var boat = Boat { angle: ends[rng.below(5)], noise: rng.float(), step_ms }
  boat.hold(45)
  spells = 1 + rng.below(4)
  for _ in 0..spells {
    boat.speed = if rng.chance(0.2) { 0.2 } else { 4.0 }
    boat.turn_to(angles[rng.below(angles.size)], seconds: 4)
    boat.hold(rng.below(80 / spells))
  }

  boat.speed = 4.0
  boat.turn_to(ends[rng.below(5)], seconds: 4)
  boat.hold(45)
  boat
}

// A table for 4 to 18 knots, with rows at any whole degrees. It may be smooth or jagged, and have
// blanks.
pub fn any_polar(edit rng: random.Rng) -> Targets {
  (spacing, blanks) = ([3, 20, 60, 170][rng.below(4)], [0.0, 0.1, 0.4][rng.below(3)])
  roughness = [0.0, 0.1, 0.99][rng.below(3)]
  var text = "twa,4,8,10,18\n", angle = rng.below(70), rows = 0
  while angle <= 180 or rows < 2 {
    text.add("{min(angle, 180)}")
    for wind_speed in [4.0, 8.0, 10.0, 18.0] {
      smooth =
        wind_speed.sqrt() * (0.5 + (F64(angle) * (0.7 + 2.0 / wind_speed)).to_radians().sin().abs())
      speed = smooth * (1.0 + roughness * (2.0 * rng.float() - 1.0))
      text.add(if rng.chance(blanks) { "," } else { ",{speed.to_fixed(2)}" })
    }

    text.add("\n")
    (angle, rows) = (angle + 1 + rng.below(spacing), rows + 1)
  }

  targets.parse(text)
}
