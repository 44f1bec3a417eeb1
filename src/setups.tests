import ./log_file { LogFile }
import ./simulator { Boat, mast_height }
import ./targets

// The target is 0.4 times the wind's speed at 45 degrees, and rises as the boat bears away.
const polar = "twa,5,15\n30,1.7,5.1\n60,2.3,6.9"

fn ranking(boats: [Boat]) -> List<Setup> {
  var season = Season.new()
  for boat in boats {
    log = LogFile { track: boat.track(), skipped: Map() }
    season.add(outing.review("log", log, mast_height, targets.parse(polar)))
  }

  season.ranking()
}

fn is_near(score: Score, percent: F64) -> Bool {
  score.percent() is some(actual) and (actual - percent).abs() < 0.5
}

test "the better setup wins, though the other had more wind and a crooked vane" {
  var windy = Boat {
    setup: "bench",
    wind_speed: 13.0,
    speed: 0.85 * 5.2,
    vane_offset: 6.0,
    noise: 1.0,
  }

  var light = Boat { setup: "bucket", wind_speed: 7.0, speed: 0.95 * 2.8, noise: 1.0 }
  windy.beat(legs: 3, seconds: 150)
  light.beat(legs: 3, seconds: 150)

  [first, second] = ranking([windy, light]) else panic("there are two setups")
  expect first.name == "bucket" and is_near(first.score, 95.0)
  expect second.name == "bench" and is_near(second.score, 85.0)
  expect first.by_conditions.keys() == [Conditions { course: :upwind, strength: :light }]
  expect second.by_conditions.keys() == [Conditions { course: :upwind, strength: :medium }]
}

test "a setup gets its own sailing, however its name is typed, and none of a pause" {
  var boat = Boat {}
  for (setup, speed) in [("Sling", 4.0), ("bench", 3.2), ("", 2.0), ("sling", 4.0)] {
    (boat.setup, boat.speed) = (setup, speed)
    boat.hold(60)
  }

  boat.time += 600_000
  boat.hold(61)

  [sling, bench] = ranking([boat]) else panic("there are two setups")
  expect sling.name == "Sling" and is_near(sling.score, 100.0) and sling.score.ms == 149_000
  expect is_near(bench.score, 80.0) and bench.score.ms == 50_000 and bench.rejected_ms == 10_000
}

test "a slow side shows on its own tack" {
  var boat = Boat {}
  boat.hold(60)
  boat.turn_to(-45.0)
  boat.speed = 3.6
  boat.hold(60)

  setup = ranking([boat])[0]
  expect is_near(setup.by_tack[:starboard], 100.0) and is_near(setup.by_tack[:port], 90.0)
  expect setup.tack_count == 1
}

test "a setup that only sailed beyond the table comes last, with no score" {
  var gale = Boat { setup: "gale", wind_speed: 25.0, speed: 9.0 }, slow = Boat { speed: 1.0 }
  gale.hold(61)
  slow.hold(61)

  last = ranking([gale, slow])[1]
  expect last.name == "gale" and last.score.percent() is none and last.leg_ms == 50_000
}
