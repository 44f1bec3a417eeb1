import random
import ./analysis { analyze }
import ./plain_analysis
import ./simulator { Boat }
import ./track { Span }
import ./units { degrees_apart }
import ./wind { Rig }

fn vane_of(boat: Boat, measured: MeasuredOffset? = none) -> Vane {
  analyze(boat.track(), simulator.mast_height, measured).vane
}

// Sails a leg of 100 seconds at each angle.
fn sail(angles: [F64], vane_offset: F64) -> Boat {
  var boat = Boat { angle: angles[0], vane_offset }
  for angle in angles {
    boat.turn_to(angle)
    boat.hold(100)
  }

  boat
}

test "a crooked vane is found through waves and noise" {
  vane_offset = each(-20.0, 0.0, 6.0)
  var boat = Boat { vane_offset, roll: 4.0, noise: 1.0 }
  boat.beat(legs: 4, seconds: 90)
  expect vane_of(boat).verdict is :corrected(offset, :symmetry)
    and degrees_apart(offset, vane_offset) < 0.5
}

test "the correction gives back the real wind" {
  track = sail([45.0, -45.0, 45.0, -45.0], 7.0).track()
  found = simulator.fast_wind(track, analyze(track, simulator.mast_height).rig)
  expect found.directions.all(direction => degrees_apart(direction, 0.0) < 0.5)
  expect found.speeds.all(speed => (speed - 10.0).abs() < 0.1)
}

test "two minutes on each tack is enough, and a second less isn't" {
  (seconds, is_enough) = each((119, false), (120, true))
  (angle, outer, middle) =
    each((45.0, Tack.starboard, Tack.port), (-45.0, Tack.port, Tack.starboard))
  var boat = Boat { angle, vane_offset: 6.0 }
  boat.beat(legs: 3, seconds: 150)
  stretches = [
    Stretch { span: Span { start: 0, end: 140 }, kind: :leg(outer) },
    Stretch { span: Span { start: 140, end: 170 }, kind: :turn(:tack) },
    Stretch { span: Span { start: 170, end: 170 + seconds }, kind: :leg(middle) },
    Stretch { span: Span { start: 170 + seconds, end: 330 }, kind: :turn(:tack) },
    Stretch { span: Span { start: 330, end: 466 }, kind: :leg(outer) },
  ]

  found = estimate(boat.track(), simulator.mast_height, stretches)
  expect min(found.port_ms, found.starboard_ms) == if is_enough { 120_000 } else { 119_000 }
  expect (found.verdict is :too_little_sailing) == not is_enough
  expect found.verdict.offset().round() == if is_enough { 6.0 } else { 0.0 }
  expect as_measured(-2.5, boat.track(), stretches).verdict.offset()
    == if is_enough { -2.5 } else { 0.0 }
}

test "short legs add up to enough, but not with a pause or a leg that's beside no tack" {
  (legs, is_enough) = each((6, false), (8, true))
  var boat = Boat { vane_offset: 6.0 }
  boat.beat(legs, seconds: 45)
  for angle in [45.0, -45.0] {
    (boat.time, boat.angle) = (boat.time + 600_000, angle)
    boat.hold(200)
  }

  found = vane_of(boat)
  expect found.source == :estimated(legs - 1)
    and max(found.port_ms, found.starboard_ms) < legs * 18_000
  expect (found.verdict is :corrected(_, _)) == is_enough
}

test "one tack alone, reaches and gybes say nothing about the vane" {
  angles = each([45.0; 4], [90.0, -90.0, 90.0, -90.0], [150.0, 210.0, 150.0, 210.0])
  expect vane_of(sail(angles, 6.0)).verdict == :too_little_sailing
}

// The wind comes over each bow in turn, but too near it to sail by.
fn Boat.tow(edit self, angles: [F64]) {
  for angle in angles {
    @turn_to(angle, slowing: 0.0)
    @hold(100)
  }
}

test "a tow into the wind corrects nothing" {
  var boat = Boat { angle: 12.0 }
  boat.tow([12.0, -3.0, 12.0, -3.0])
  expect vane_of(boat).verdict == :too_little_sailing
}

test "only a day's beat counts toward its vane, whatever else the boat did" (seed: u32) {
  var rng = random.new(seed)
  var boat = Boat { angle: 25.0 + 30.0 * rng.float(), vane_offset: 16.0 * rng.float() - 8.0 }
  boat.beat(legs: 3, seconds: 150)
  alone = vane_of(boat)
  expect alone.verdict is :corrected(_, _)

  // A tow, reaches or runs.
  (least, most) = [(0.0, 19.0), (65.0, 120.0), (120.0, 170.0)][rng.below(3)]
  (boat.time, boat.angle) = (boat.time + 60_000, least)
  for side in [1.0, -1.0, 1.0, -1.0] {
    boat.turn_to(side * (least + (most - least) * rng.float()))
    boat.hold(50)
  }

  expect vane_of(boat) == alone
}

fn luffing_on_port() -> Boat {
  var boat = Boat { angle: 35.0 }
  for _ in 0..2 {
    boat.turn_to(35.0)
    boat.hold(150)
    boat.turn_to(-35.0)
    for angle in [-10.0, -35.0].repeat(4) { boat.turn_to(angle, seconds: 18, slowing: 0.0) }
  }

  boat
}

test "a sailor who keeps luffing on port has no steady sailing there, and gets no correction" {
  found = analyze(luffing_on_port().track(), simulator.mast_height)
  expect found.stretches.all(each => each.kind != :leg(:port))
  expect found.vane.verdict == :too_little_sailing and found.vane.port_ms == 0
}

test "a beat counts toward the vane, though it ends by bearing away gently" {
  var boat = Boat { vane_offset: 6.0 }
  boat.beat(legs: 3, seconds: 150)
  boat.turn_to(150.0, seconds: 80, slowing: 0.0)
  boat.hold(300)
  found = vane_of(boat)
  expect found.source == :estimated(2) and found.starboard_ms < 330_000
  expect found.verdict is :corrected(offset, :symmetry) and degrees_apart(offset, 6.0) < 0.5
}

test "a tack that hangs head to wind for as long as a leg is one tack" {
  var boat = Boat { vane_offset: 3.0 }
  boat.beat(legs: 2, seconds: 150)
  boat.speed = 1.2
  boat.turn_to(each(-8.0, 8.0))
  boat.hold(45)
  boat.speed = 4.0
  boat.turn_to(45.0)
  boat.hold(150)
  found = vane_of(boat)
  expect found.source == :estimated(2)
  expect found.verdict is :corrected(offset, :symmetry) and degrees_apart(offset, 3.0) < 0.1
}

test "a single tack has nothing to be checked against" {
  var boat = Boat { vane_offset: 6.0 }
  boat.beat(legs: 2, seconds: 200)
  expect vane_of(boat).verdict == :too_few_tacks
}

test "tacks that disagree correct nothing, but one odd tack is outvoted" {
  expect vane_of(sail([70.0, -40.0, 40.0, -70.0], 0.0)).verdict == :tacks_disagree
  expect (vane_of(sail([45.0, -45.0, 45.0, -45.0, 70.0], 3.0)).verdict.offset() - 3.0).abs() < 0.1
}

test "a sailor who points lower on one side isn't taken for a crooked vane in a steady wind" {
  vane_offset = each(0.0, 5.0)
  boat = sail([42.0, -52.0, 42.0, -52.0, 42.0, -52.0, 42.0], vane_offset)
  expect vane_of(boat).verdict is :corrected(offset, :steady_wind)
    and degrees_apart(offset, vane_offset) < 0.2
}

test "a boat that's slower or leans more on port isn't taken for a crooked vane" {
  (speed, lean) = each((2.2, 14.0), (3.1, 42.0))
  var boat = Boat { wind_speed: 6.0 }
  for angle in [45.0, -45.0, 45.0, -45.0] {
    boat.turn_to(angle)
    (boat.speed, boat.lean) = if angle < 0.0 { (speed, lean) } else { (3.1, 14.0) }
    boat.hold(100)
  }

  expect vane_of(boat).verdict is :corrected(offset, :symmetry) and offset.abs() < 0.05
}

test "the vane of a sailor who points alike is found, however each leg is sailed" (seed: u32) {
  var rng = random.new(seed)
  var boat = Boat { angle: 35.0 + 20.0 * rng.float(), vane_offset: 20.0 * rng.float() - 10.0 }
  for _ in 0..4 {
    (boat.wind_speed, boat.wind_from) = (4.0 + 16.0 * rng.float(), 10.0 * rng.float())
    (boat.speed, boat.lean) = (boat.wind_speed * (0.2 + 0.5 * rng.float()), 45.0 * rng.float())
    boat.hold(90)
    boat.angle = -boat.angle
  }

  expect vane_of(boat).verdict is :corrected(offset, :symmetry)
    and degrees_apart(offset, boat.vane_offset) < 0.01
}

// Sails in a steady wind. Each tack has its own angle, and sways by its own amount or not at all.
fn swaying_beat(edit rng: random.Rng, legs: Int, angles: [F64; 2], most_weave: F64) -> Boat {
  var boat = Boat {
    angle: angles[0],
    wind_from: 360.0 * rng.float(),
    wind_speed: 5.0 + 10.0 * rng.float(),
    speed: 3.0,
    vane_offset: 16.0 * rng.float() - 8.0,
    step_ms: 200,
  }

  rolls = List.filled_by(2, _ => F64(simulator.any_between(edit rng, 0.0, 15.0)))
  weaves = List.filled_by(2, _ => F64(simulator.any_between(edit rng, 0.0, most_weave)))
  for leg in 0..legs {
    boat.turn_to(angles[leg % 2])
    boat.sway(edit rng, 85, roll: rolls[leg % 2], weave: weaves[leg % 2])
  }

  boat
}

test "rolling on either tack or both doesn't move the estimate" (seed: u32) {
  var rng = random.new(seed)
  (legs, angle) = ([4, 7][rng.below(2)], 35.0 + 20.0 * rng.float())
  boat = swaying_beat(edit rng, legs, [angle, -angle], most_weave: 0.0)
  expect vane_of(boat).verdict is :corrected(offset, :symmetry)
    and degrees_apart(offset, boat.vane_offset) < 0.05
}

test "a steady wind shows an uneven sailor's vane, however the boat rolls and weaves" (seed: u32) {
  var rng = random.new(seed)
  boat = swaying_beat(edit rng, 7, [42.0, -52.0], most_weave: 15.0)
  expect vane_of(boat).verdict is :corrected(offset, :steady_wind)
    and degrees_apart(offset, boat.vane_offset) < 0.2
}

test "gusts and shifts aren't taken for a crooked vane" {
  var boat = Boat {}
  for knots in [10.0, 12.0, 9.0, 11.5, 10.5, 13.0, 9.5, 10.0] {
    (boat.wind_speed, boat.wind_from) = (knots, knots * 3.0)
    boat.turn_to(-boat.angle)
    boat.hold(60)
  }

  expect vane_of(boat).verdict is :corrected(offset, :symmetry) and offset.abs() < 1.0
}

test "a measured figure overrules the estimate, tacks that disagree and a single tack" {
  var single = Boat { vane_offset: 6.0 }
  single.beat(legs: 2, seconds: 200)
  boat = each(sail([42.0, -52.0, 42.0, -52.0], 0.0), sail([70.0, -40.0, 40.0, -70.0], 0.0), single)
  expect vane_of(boat, -1.5).verdict == :corrected_as_measured(-1.5)
  expect vane_of(boat, 0.0).verdict == :straight_as_measured
}

test "a measured figure corrects nothing without enough sailing, and zero needs none" {
  boat = sail(each([45.0; 4], [90.0, -90.0, 90.0, 90.0], [150.0, 210.0, 150.0, 150.0]), 6.0)
  expect vane_of(boat, 6.0).verdict == :too_little_sailing
  expect vane_of(boat, each(0.0, -0.0)).verdict == :straight_as_measured
}

test "reaches and runs are enough for a measured figure" {
  boat = sail(each([90.0, -90.0, 90.0, -90.0], [150.0, 210.0, 150.0, 210.0]), 6.0)
  expect vane_of(boat, 6.0).verdict == :corrected_as_measured(6.0)
}

test "a measured figure that leaves too little sailing is refused, and no estimate stands in" {
  boat = sail([30.0, -30.0, 30.0, -30.0], 2.0)
  expect vane_of(boat).verdict is :corrected(_, _)

  // This puts starboard too near the wind to be sailing.
  found = analyze(boat.track(), simulator.mast_height, 15.0)
  expect found.vane.verdict == :too_little_sailing and found.vane.starboard_ms == 0
  expect found.stretches == analyze(boat.track(), simulator.mast_height, 0.0).stretches
}

test "a measured figure is used where the estimate would have been withdrawn" {
  boat = luffing_on_port()
  expect vane_of(boat).verdict == :too_little_sailing
  expect vane_of(boat, 10.0).verdict == :corrected_as_measured(10.0)
}

test "a log gets a figure just when, so corrected, it has two minutes on each tack" (seed: u32) {
  var rng = random.new(seed)
  figure = [-1.0, 1.0][rng.below(2)] * (0.1 + 19.9 * rng.float())
  var boat = Boat { vane_offset: if rng.chance(0.5) { figure } else { 0.0 }, step_ms: 2000 }
  for side in [1.0, -1.0, 1.0, -1.0] {
    boat.turn_to(side * [25.0, 45.0, 65.0, 100.0, 160.0][rng.below(5)])
    boat.hold(40 + rng.below(100))
    match rng.below(4) {
      0 => boat.time += 60_000
      1 => boat.setup = "seat {rng.below(3)}"
      2 => {
        boat.speed = 0.0
        boat.hold(100)
        boat.speed = 4.0
      }
      else => {}
    }
  }

  track = boat.track()
  rig = Rig { mast_height: simulator.mast_height, vane_offset: F32(figure) }
  legs = plain_analysis.divide(plain_analysis.columns(track), plain_analysis.breeze_of(track, rig))
  totals = Tack.all.map(tack => {
    legs.filter(each => each.kind == :leg(tack)).sum(leg => track.duration_ms(leg.span))
  })

  found = vane_of(boat, figure)
  expect found.verdict.offset() == if totals.all(ms => ms >= 120_000) { F32(figure) } else { 0.0 }
  expect [found.port_ms, found.starboard_ms] == totals
}
