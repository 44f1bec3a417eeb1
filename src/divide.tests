import random
import ./plain_analysis
import ./simulator { Boat, any_cruise, any_flurry, any_outing, mast_height }
import ./stretch { Reason }
import ./units { signed_angle }
import ./recorder { Recorder }
import ./track { Reading }

fn stretches_of(track: Track) -> List<Stretch> { divide(track, Rig { mast_height }) }

fn kinds_of(boat: Boat) -> List<Kind> { stretches_of(boat.track()).map(each => each.kind) }

test "a lap has each kind of turn, whichever way the wind blows" {
  var boat = Boat {
    wind_from: each(0.0, 45.0, 200.0),
    roll: 4.0,
    noise: 1.0,
    step_ms: each(250, 2000),
  }

  boat.beat(legs: 2, seconds: 60)
  for angle in [-150.0, -210.0] {
    boat.turn_to(angle)
    boat.hold(60)
  }

  expect kinds_of(boat) == [
    :rejected(:settling),
    :leg(:starboard),
    :turn(:tack),
    :leg(:port),
    :turn(:course_change),
    :leg(:port),
    :turn(:gybe),
    :leg(:starboard),
  ]
}

test "a slow tack that stops the boat is still one tack" {
  var boat = Boat {}
  boat.hold(60)
  boat.turn_to(-45.0, seconds: each(20, 60), slowing: 1.0)
  boat.hold(60)
  expect kinds_of(boat) == [:rejected(:settling), :leg(:starboard), :turn(:tack), :leg(:port)]
}

test "a stall that's sailed gently into or out of is one tack for the vane" {
  var boat = Boat { angle: 40.0 }
  boat.hold(45)
  boat.turn_to(each(15.0, -15.0), seconds: each(4, 16))
  boat.hold(50)
  boat.turn_to(-40.0, seconds: 16)
  boat.hold(40)
  expect divide(boat.track(), Rig { mast_height }, :for_vane).map(each => each.kind)
    == [:rejected(:settling), :leg(:starboard), :turn(:tack), :leg(:port)]
}

test "a pause, a change of setup or a long rest between two legs isn't a turn" {
  var boat = Boat {}
  boat.hold(60)
  match each(0..3) {
    0 => boat.time += 6000
    1 => boat.setup = "sling"
    else => {
      boat.turn_to(0.0)
      boat.hold(100)
    }
  }

  boat.turn_to(-45.0)
  boat.hold(60)
  expect kinds_of(boat).filter(kind => kind is not :rejected(_)) == [:leg(:starboard), :leg(:port)]
}

test "a leg that drifts within 20 seconds is too short, and the next one settles afresh" {
  var boat = Boat {}
  boat.hold(100)
  (shift_at, is_leg) = each((27, false), (28, true))
  for edit pose in boat.poses[shift_at..] { pose.wind_from = 40.0 }

  // The averaged wind has gone 30° round three seconds after the shift.
  (drifted, settled) = (shift_at + 3, shift_at + 13)
  stretches = stretches_of(boat.track())
  expect stretches.last_items(2) == [
    Stretch { span: Span { start: drifted, end: settled }, kind: :rejected(:settling) },
    Stretch { span: Span { start: settled, end: 100 }, kind: :leg(:starboard) },
  ]

  kinds = stretches[..stretches.size - 2].map(each => each.kind)
  expect if is_leg {
    kinds == [:rejected(:settling), :leg(:starboard)]
  } else {
    kinds == [:rejected(:too_short)]
  }
}

test "a dead run is one leg, though the vane swings from side to side" {
  var boat = Boat { angle: 180.0, noise: 1.0 }
  boat.hold(200)
  expect kinds_of(boat) is [:rejected(:settling), :leg(_)]
}

test "what isn't sailing is rejected, with its reason" {
  (start, seconds, reason) = each(
    (Boat { setup: "" }, 60, Reason.no_setup),
    (Boat { speed: 0.2 }, 60, Reason.stopped),
    (Boat { wind_speed: 1.0 }, 60, Reason.calm),
    (Boat { angle: 5.0 }, 60, Reason.head_to_wind),
    (Boat {}, 30, Reason.too_short),
  )
  var boat = copy start
  boat.hold(seconds)
  expect kinds_of(boat) == [:rejected(reason)]
}

test "a knockdown or a swerve is cut out of a leg" {
  var boat = Boat {}
  boat.hold(200)
  boat.poses[60].lean = -60.0
  for at in 130..135 { boat.poses[at].heading += 40.0 }

  stretches = stretches_of(boat.track())
  expect stretches.has(Stretch {
    span: Span { start: 60, end: 61 },
    kind: :rejected(:knocked_down),
  })

  expect stretches.first_where(each => each.span.end > 130)?.kind == :rejected(:swerving)
  expect kinds_of(boat).filter(kind => kind is not :rejected(_)) == [Kind.leg(:starboard); 3]
}

expect stretches_of(Track.new()) == []

type Move = hold(seconds: u8) | turn(degrees: i8) | pause | change_setup

test "whatever is sailed, each turn lies between two legs of one setup" (moves: [Move; 8]) {
  var boat = Boat { noise: 1.0, step_ms: 2000 }
  boat.hold(60)
  for move in moves {
    match move {
      :hold(seconds) => boat.hold(seconds)
      :turn(degrees) => boat.turn_to(boat.angle + F64(degrees))
      :pause => boat.time += 4000
      :change_setup => boat.setup += "+"
    }
  }

  track = boat.track()
  stretches = stretches_of(track)
  for at, each in stretches {
    if each.kind is :leg(_) { expect track.seconds(each.span) >= 20.0 }
    if each.kind is :turn(_) {
      expect stretches[at - 1].kind is :leg(_) and stretches[at + 1].kind is :leg(_)
      expect track.continues(each.span.start) and track.continues(each.span.end)
    }
  }
}

// The proofs stop at the judge's marks. This goes by the readings and by the simulator's own wind.
test "no leg has a sample that's unfit or on the other tack, or starts unsettled" (seed: u32) {
  var boat = any_outing(seed)
  boat.vane_offset = 0.0
  track = boat.track()
  for stretch in stretches_of(track) {
    :leg(tack) = stretch.kind else continue
    var start = stretch.span.start
    while track.time_at(stretch.span.start) - track.time_at(start) < 10_000 {
      expect track.continues(start)
      start -= 1
    }

    for at in start..stretch.span.end {
      (pose, reading) = (boat.poses[at], track.reading_at(at))
      expect pose.setup != "" and reading.speed >= 0.5 and reading.lean.abs() <= 45.0
      angle = signed_angle(pose.wind_from - pose.heading)
      expect angle.abs() > 160.0 or (angle < 0.0) == (tack == :port)
    }
  }
}

test "no leg holds both upwind and downwind sailing" (seed: u32, pass: Pass) {
  (track, rig) = (any_cruise(seed).track(), Rig { mast_height })
  breeze = plain_analysis.breeze_of(track, rig)
  for stretch in divide(track, rig, pass) {
    if stretch.kind is not :leg(_) { continue }
    angles = breeze.angles[stretch.span.start..stretch.span.end]
    expect angles.all(angle => angle.abs() >= 60.0) or angles.all(angle => angle.abs() <= 120.0)
  }
}

test "a tack or a gybe is never charged for another that was sailed steadily out of" (
  seed: u32,
  pass: Pass,
) {
  var rng = random.new(seed), boat = Boat { angle: [45.0, -45.0, 150.0, -150.0][rng.below(4)] }
  boat.hold(50)
  count = 1 + rng.below(4)
  for number in 0..count {
    if number > 0 { boat.hold(11 + rng.below(8)) }
    if boat.angle.abs() < 90.0 {
      boat.turn_to(-boat.angle.sign() * (25.0 + 60.0 * rng.float()), seconds: 4)
    } else {
      boat.turn_to(boat.angle.sign() * (200.0 + 60.0 * rng.float()), seconds: 4)
      boat.angle = signed_angle(boat.angle)
    }
  }

  boat.hold(50)
  stretches = divide(boat.track(), Rig { mast_height }, pass)
  expect stretches.count(each => each.kind is :leg(_)) == 2
  expect stretches.count(each => each.kind is :turn(_)) == Int(count == 1)
}

test "a stalled tack is one tack, however often the wind crosses the bow" (seed: u32, pass: Pass) {
  var rng = random.new(seed), boat = Boat { step_ms: [100, 1000][rng.below(2)] }
  boat.hold(50)
  swings = 1 + rng.below(6)
  for _ in 0..swings {
    boat.turn_to(38.0 * rng.float() - 19.0, seconds: 4)
    boat.hold(rng.below(66 / swings - 4))
  }

  boat.turn_to(-45.0, seconds: 4)
  boat.hold(60)
  stretches = divide(boat.track(), Rig { mast_height }, pass)
  expect stretches.map(each => each.kind)
    == [:rejected(:settling), :leg(:starboard), :turn(:tack), :leg(:port)]
}

fn expect_plain_stretches(track: Track, pass: Pass, job_size: Size) {
  closest_angle = if pass is :for_vane { 0.0 } else { 20.0 }
  rig = Rig { mast_height }
  breeze = plain_analysis.breeze_of(track, rig)
  expect divide(track, rig, pass, job_size)
    == plain_analysis.divide(plain_analysis.columns(track), breeze, closest_angle)
}

test "any outing gets the plain stretches, in jobs of any size" (seed: u32, size: u8, pass: Pass) {
  expect_plain_stretches(any_outing(seed).track(), pass, 1030 - 4 * Int(size))
}

test "any slow steering gets the plain stretches" (seed: u32, size: u8, pass: Pass) {
  expect_plain_stretches(any_cruise(seed).track(), pass, 1030 - 4 * Int(size))
}

test "any flurry of turns gets the plain stretches" (seed: u32, size: u8, pass: Pass) {
  expect_plain_stretches(any_flurry(seed).track(), pass, 1030 - 4 * Int(size))
}

test "a tack is found when each sample is a job of its own" {
  var boat = Boat {}
  boat.beat(legs: 2, seconds: 40)
  expect_plain_stretches(boat.track(), :for_report, job_size: 1)
}

test "readings that lie exactly on a limit get the plain stretches" {
  (wind_angle, swerve) = (each(F32(180), F32(-180), F32(0)), each(F32(0), F32(18), F32(342)))
  var recorder = Recorder.new()
  for second in 0..100 {
    heading = if second < 50 { 0.0 } else { swerve }
    recorder.push(
      second * 1000,
      Reading { speed: 0.5, heading, lean: 45.0, wind_angle, wind_speed: 2.5 },
      "seat",
    )
  }

  expect_plain_stretches(recorder.finish(), :for_vane, each(7, 100))
}
