import random
import unicode
import ./bests { Bests }
import ./scoring { Scoring }
import ./simulator { Boat, flat_table, mast_height }
import ./targets
import ./units { degrees_apart }

// The target is 0.4 times the wind's speed at 45 degrees, and rises as the boat bears away.
const polar = "twa,5,15\n30,1.7,5.1\n60,2.3,6.9"

fn ranking(boats: [Boat], table_text: Str = polar) -> List<Setup> {
  var season = Season.new()
  for boat in boats {
    season.add(outing.review("log", boat.log(), mast_height, :speed(targets.parse(table_text))))
  }

  season.ranking()
}

// To within half a point.
fn has_percent(score: Score, percent: F64) -> Bool {
  score.percent() is some(actual) and (actual - percent).abs() < 0.5
}

test "the better setup wins, though the other had more wind and a crooked vane" {
  var windy = Boat {
    setup: "bench",
    wind_speed: 13.0,
    speed: 0.85 * 5.2,
    vane_offset: 6.0,
    noise: 1.0,
  }

  var light = Boat { setup: "bucket", wind_speed: 7.0, speed: 0.95 * 2.8, noise: 1.0 }
  windy.beat(legs: 3, seconds: 150)
  light.beat(legs: 3, seconds: 150)

  [first, second] = ranking([windy, light]) else panic("there are two setups")
  expect first.name == "bucket" and has_percent(first.score, 95.0)
  expect second.name == "bench" and has_percent(second.score, 85.0)
  expect first.by_conditions.keys() == [Conditions { course: :upwind, strength: :light }]
  expect second.by_conditions.keys() == [Conditions { course: :upwind, strength: :medium }]
}

test "a setup gets its own sailing, however its name is typed, and none of a pause" {
  var boat = Boat {}
  for (setup, speed) in [("Sling", 4.0), ("bench", 3.2), ("", 2.0), ("sling", 4.0)] {
    (boat.setup, boat.speed) = (setup, speed)
    boat.hold(60)
  }

  boat.time += 600_000
  boat.hold(61)

  [sling, bench] = ranking([boat]) else panic("there are two setups")
  expect sling.name == "Sling" and has_percent(sling.score, 100.0) and sling.score.ms == 149_000
  expect has_percent(bench.score, 80.0) and bench.score.ms == 50_000 and bench.rejected_ms == 10_000
}

// The ways to write one letter, in either case and with any accent joined to it or apart.
const spellings = [
  "i I İ ı i\u{307} I\u{307}",
  "í Í ı\u{301} İ\u{301} i\u{307}\u{301}",
  "ị Ị ı\u{323} İ\u{323}",
  "î Î ı\u{302}",
  "j J",
  "z Z",
  "ż Ż z\u{307}",
  "ş Ş S\u{327}",
  "ß SS ẞ",
  "σ ς Σ",
]

fn any_spelling(edit rng: random.Rng, letters: [Int]) -> Text {
  var name = ""
  for letter in letters {
    ways = spellings[letter].words().list()
    name.add(ways[rng.below(ways.size)])
  }

  name
}

// Checks that a log and the totals agree.
fn are_one_setup(name: Str, other: Str) -> Bool {
  var first = Boat { setup: name }, second = Boat { setup: other }
  first.hold(2)
  second.hold(2)
  is_one = ranking([first, second]).size == 1

  first.setup = other
  first.hold(2)
  expect first.track().continues(2) == is_one
  is_one
}

test "two names are one setup just when they have the same letters" (seed: u32) {
  var rng = random.new(seed)
  letters = List.filled_by(1 + rng.below(4), _ => Int(rng.below(spellings.size)))
  name = any_spelling(edit rng, letters)
  expect are_one_setup(name, any_spelling(edit rng, letters))

  var others = copy letters
  others[rng.below(others.size)] = rng.below(spellings.size)
  expect are_one_setup(name, any_spelling(edit rng, others)) == (others == letters)
}

test "names that differ only in case by Unicode's default rules are one setup" (typed: Text) {
  name = "a{typed}a"
  expect are_one_setup(name, unicode.name_key(name))
}

test "any name is one setup with its capitals, in Turkish or not" (typed: Text) {
  name = "ı{typed}i"
  expect are_one_setup(name, unicode.upper(unicode.nfd(name)))
  expect are_one_setup(name, unicode.upper(unicode.nfd(name).replace("i", "İ")))
}

test "a slow side shows on its own tack" {
  var boat = Boat {}
  boat.hold(60)
  boat.turn_to(-45.0)
  boat.speed = 3.6
  boat.hold(60)

  setup = ranking([boat])[0]
  expect has_percent(setup.by_tack[:starboard], 100.0) and has_percent(setup.by_tack[:port], 90.0)
  expect setup.tack_count == 1
}

test "a setup that only sailed beyond the table comes last, with no score" {
  var gale = Boat { setup: "gale", wind_speed: 25.0, speed: 9.0 }, slow = Boat { speed: 1.0 }
  gale.hold(61)
  slow.hold(61)

  last = ranking([gale, slow])[1]
  expect last.name == "gale" and last.score.percent() is none and last.leg_ms == 50_000
}

test "a leg that's scored only in a light wind isn't filed under the gale that followed" {
  var boat = Boat { wind_speed: 6.0, speed: 2.4 }
  boat.hold(200)
  boat.wind_speed = 30.0
  boat.hold(200)
  expect ranking([boat])[0].by_conditions.keys()
    == [Conditions { course: :upwind, strength: :light }]
}

test "no score is filed under conditions that the table has no targets for" (seed: u32) {
  var rng = random.new(seed), boat = Boat { angle: 90.0, wind_speed: 11.0 }
  boat.hold(40)
  for _ in 0..2 {
    boat.wind_speed = 3.0 + 27.0 * rng.float()
    boat.turn_to(25.0 + 140.0 * rng.float(), seconds: 80, slowing: 0.0)
    boat.hold(rng.below(200))
  }

  setup = ranking([boat], "twa,8.1,13.9\n61,4,5\n119,4,5")[0]
  expect setup.score.ms > 0
  expect setup.by_conditions.get(Conditions { course: :reaching, strength: :medium }) == setup.score
}

// Real targets level off as the wind rises, so speed over wind speed would be no fair measure.
const curved_polar = "twa,4,8,12,20\n30,1.5,2.7,3.2,3.3\n60,2.5,4.1,4.6,4.9"

// Reads that table without the code that's being tested.
fn curved_target(knots: F64, angle: F64) -> F64 {
  (close, free) = if knots < 8.0 {
    (1.5 + 0.3 * (knots - 4.0), 2.5 + 0.4 * (knots - 4.0))
  } else if knots < 12.0 {
    (2.7 + 0.125 * (knots - 8.0), 4.1 + 0.125 * (knots - 8.0))
  } else {
    (3.2 + 0.0125 * (knots - 12.0), 4.6 + 0.0375 * (knots - 12.0))
  }

  close + (free - close) * (angle.abs() - 30.0) / 30.0
}

// Beats at a share of the target, on a day that has its own wind, waves, vane and logger.
fn any_day(edit rng: random.Rng, setup: Str, share: F64) -> Boat {
  (wind_speed, angle) = (4.5 + 15.0 * rng.float(), 38.0 + 15.0 * rng.float())
  var boat = Boat {
    setup,
    wind_speed,
    angle,
    speed: share * curved_target(wind_speed, angle),
    wind_from: 360.0 * rng.float(),
    vane_offset: 16.0 * rng.float() - 8.0,
    roll: wind_speed / 4.0,
    step_ms: [500, 1000][rng.below(2)],
  }

  boat.beat(legs: 3, seconds: 145)
  boat
}

test "a setup that's a little better wins, whichever had the windier day" (seed: u32) {
  var rng = random.new(seed)
  share = 0.7 + 0.4 * rng.float()
  var days = [any_day(edit rng, "worse", share), any_day(edit rng, "better", share + 0.01)]
  rng.shuffle(edit days)

  [first, second] = ranking(days, curved_polar) else panic("there are two setups")
  expect first.name == "better" and has_percent(first.score, 100.0 * share + 1.0)
  expect second.name == "worse" and has_percent(second.score, 100.0 * share)
}

test "a fast run in a gale that's beyond the table leaves a setup's score as it was" (seed: u32) {
  var rng = random.new(seed)
  day = any_day(edit rng, "seat", 0.9)
  var gale = Boat { wind_speed: 20.1 + 20.0 * rng.float(), speed: 5.0 + 10.0 * rng.float() }
  gale.hold(61)

  (alone, both) = (ranking([day], curved_polar)[0], ranking([day, gale], curved_polar)[0])
  expect both.score == alone.score and both.leg_ms == alone.leg_ms + 50_000
}

// Each setup always sails at its own share of the target, so any of another's sailing would show.
table Seat | written: Str | key: Str | share: F64 {
  bench    | "bench"      | "bench"  | 0.6
  shouted  | "BENCH"      | "bench"  | 0.6
  sling    | "sling"      | "sling"  | 1.0
  unnamed  | ""           | ""       | 1.5
}

type Event = carry_on | tack | pause | clock_back | next_log
data Spell { event: Event, seat: Seat, seconds: u8 }

test "however setups take turns, each has its own score and only its own time" (
  spells: [Spell; 8],
) {
  var boats = [Boat { time: 1_000_000 }].list()
  for spell in spells {
    if spell.event is :next_log { boats.push(Boat { time: 1_000_000 }) }
    edit boat = boats[boats.size - 1]
    (boat.setup, boat.speed) = (spell.seat.written, 4.0 * spell.seat.share)
    match spell.event {
      :tack => boat.turn_to(-boat.angle, slowing: 0.0)
      :pause => boat.time += 4001 + 1000 * Int(spell.seconds)
      :clock_back => boat.time -= 20_500
      :carry_on | :next_log => {}
    }

    boat.hold(1 + (Int(spell.seconds) + 45) % 70)
  }

  ranked = ranking(boats, "twa,5,15\n20,2,6\n180,2,6")
  expect ranked.size
    == Set.of(spells.map(spell => "{spell.seat.key}").filter(key => key != "")).size
  for setup in ranked {
    seat = Seat.all.first_where(each => each.written == setup.name) else panic("it was sailed")
    expect setup.score.ms == 0
      or setup.score.percent() is some(percent) and percent.is_near(100.0 * seat.share, 0.05)
    expect setup.leg_ms + setup.rejected_ms + turning_ms(boats, seat)
      == boats.sum(boat => logged_ms(boat, seat))
    expect setup.score.ms == setup.leg_ms
  }
}

// From each of the seat's samples to the next, where the logger kept running.
fn logged_ms(boat: Boat, seat: Seat) -> Int {
  var total = 0
  for at in 1..boat.poses.size {
    step = boat.poses[at].time - boat.poses[at - 1].time
    if boat.poses[at - 1].setup.lower_ascii() == seat.key and 0 < step <= 5000 { total += step }
  }

  total
}

// The totals leave out the time in turns.
fn turning_ms(boats: [Boat], seat: Seat) -> Int {
  boats.sum(boat => {
    outing.review("log", boat.log(), mast_height, :speed(targets.parse(polar))).entries
      .filter(entry => entry.kind is :turn(_) and entry.setup.lower_ascii() == seat.key)
      .sum(entry => entry.ms)
  })
}

fn standings(boats: [Boat], table: targets.Targets) -> Standings {
  var totals = Standings.new()
  for boat in boats {
    totals.add(outing.review("log", boat.log(), mast_height, Scoring.of_ground(table)))
  }

  totals
}

fn names(ranked: [Setup]) -> List<Text> { ranked.map(setup => setup.name) }

// An angle that's within 59 degrees of the mark, and isn't head to wind.
fn any_angle(edit rng: random.Rng, course: Course) -> F64 {
  angle = if course == :upwind { 21.0 + 38.0 * rng.float() } else { 121.0 + 59.0 * rng.float() }
  if rng.chance(0.5) { angle } else { -angle }
}

test "in one wind, more ground a minute ranks higher, however a setup points" (seed: u32) {
  var rng = random.new(seed), boats = List<Boat>()
  (table, wind_speed) = (simulator.any_polar(edit rng), 4.1 + 13.8 * rng.float())
  (course, other) = if rng.chance(0.5) {
    (Course.upwind, Course.downwind)
  } else {
    (Course.downwind, Course.upwind)
  }

  // Each makes a thousandth more ground than the last, and does anything on the other course.
  var knots = 0.6 + 3.0 * rng.float()
  for setup in ["third", "second", "first"] {
    var boat = Boat { setup, wind_speed, step_ms: [500, 1000, 3000][rng.below(3)] }
    for way in [course, other, course] {
      boat.angle = any_angle(edit rng, way)
      boat.speed = if way == course {
        knots / boat.angle.to_radians().cos().abs()
      } else {
        1.0 + 9.0 * rng.float()
      }

      boat.lean = 0.0
      boat.hold(40 + rng.below(60))
      boat.time += 10_000
    }

    boats.push(boat)
    knots *= 1.001
  }

  rng.shuffle(edit boats)
  expected = if Bests(table).at(course, wind_speed) is none {
    boats.map(boat => boat.setup)
  } else {
    ["first", "second", "third"].map(name => "{name}")
  }

  expect names(standings(boats, table).ranking(course)) == expected
}

test "sailing at the table's speeds never beats the best, at any angle" (seed: u32) {
  var rng = random.new(seed), boats = List<Boat>()
  table = simulator.any_polar(edit rng)
  for number in 0..8 {
    (course, wind_speed) = ([Course.upwind, Course.downwind][number % 2], 4.1 + 13.8 * rng.float())
    var angle = any_angle(edit rng, course)
    if number < 4 and Bests(table).at(course, wind_speed) is some(best) { angle = best.angle }
    speed = table.speed(wind_speed, angle) else continue
    var boat = Boat { setup: "{number}", wind_speed, angle, speed }
    boat.hold(40)
    boats.push(boat)
  }

  totals = standings(boats, table)
  for setup in totals.ranking(:upwind) + totals.ranking(:downwind) {
    expect (setup.score.percent() else 0.0) < 100.001  // The readings have single precision.
  }
}

// An upright minute with the wind at about `angle`. `speed_at` is given the real angle at each
// moment.
fn weaving_boat(
  edit rng: random.Rng,
  take boat: Boat,
  weave: F64,
  speed_at: fn(F64) -> F64,
) -> Boat {
  var sailed = Boat { ..boat, wind_from: 360.0 * rng.float(), lean: 0.0, step_ms: 500 }
  sailed.sway(edit rng, 60, roll: 0.0, weave)
  for edit pose in sailed.poses {
    pose.speed = speed_at(degrees_apart(pose.wind_from, pose.heading))
  }

  sailed
}

test "in one wind, more ground ranks higher, however a setup weaves" (seed: u32) {
  var rng = random.new(seed), boats = List<Boat>()
  course = [Course.upwind, Course.downwind][rng.below(2)]

  // Each makes a thousandth more ground than the last.
  var knots = 0.6 + 3.0 * rng.float()
  for setup in ["third", "second", "first"] {
    angle = if course == :upwind { 30.0 + 25.0 * rng.float() } else { 125.0 + 55.0 * rng.float() }
    boat = Boat { setup, angle: if rng.chance(0.5) { angle } else { -angle } }
    weave = simulator.any_between(edit rng, 0.0, 20.0)
    boats.push(weaving_boat(edit rng, boat, weave, now => knots / now.to_radians().cos().abs()))
    knots *= 1.001
  }

  rng.shuffle(edit boats)
  expect names(standings(boats, targets.parse(flat_table)).ranking(course))
    == ["first", "second", "third"]
}

test "weaving at the table's speed for the angle steered never beats the best" (seed: u32) {
  var rng = random.new(seed), boats = List<Boat>()
  table = if rng.chance(0.5) {
    simulator.any_polar(edit rng)
  } else {
    targets.parse("twa,4,18\n20,2,6\n150,2.2,6.6\n180,2,6")
  }

  for number in 0..6 {
    (course, wind_speed) = ([Course.upwind, Course.downwind][number % 2], 4.1 + 13.8 * rng.float())
    best = Bests(table).at(course, wind_speed) else continue
    angle = [best.angle, 180.0, any_angle(edit rng, course)][number / 2]
    boat = Boat { setup: "{number}", wind_speed, angle }
    weave = simulator.any_between(edit rng, 0.0, 20.0)
    boats.push(weaving_boat(edit rng, boat, weave, now => table.speed(wind_speed, now) else 0.0))
  }

  totals = standings(boats, table)
  for setup in totals.ranking(:upwind) + totals.ranking(:downwind) {
    expect (setup.score.percent() else 0.0) < 100.001
  }
}

test "setups that make the same ground stay in order of first appearance, with unscored ones last" {
  var boats = [Boat { setup: "gale", wind_speed: 25.0 }].list()
  boats[0].hold(60)
  for number, seconds in [300, 47, 1000, 61, 133, 500] {
    var boat = Boat { setup: "{number}", speed: 3.7 }
    boat.hold(seconds)
    boats.push(boat)
  }

  expect names(standings(boats, targets.parse(polar)).ranking(:upwind)).join(" ")
    == "0 1 2 3 4 5 gale"
}

test "a difference in the last digits ranks a setup higher in speed, and is a tie in ground" {
  var season = Season.new()
  for (name, meters) in [("earlier", 90.0), ("later", 90.0 + 1e-10)] {
    score = Score { ms: 1000, meters, target_meters: 100.0 }
    season.by_name[name] = Setup {
      name,
      score,
      by_tack: Map.of_pairs([(Tack.port, score)]),
      by_conditions: Map.of_pairs([(Conditions { course: :upwind, strength: :light }, score)]),
      leg_ms: 1000,
    }
  }

  expect names(season.ranking()) == ["later", "earlier"]
  expect names(Standings { seasons: [season, season, season] }.ranking(:upwind))
    == ["earlier", "later"]
}

test "a beat that's scored only while it's wide is still filed as upwind" {
  var boat = Boat { wind_speed: 30.0 }
  boat.hold(300)
  boat.turn_to(70.0, seconds: 40, slowing: 0.0)
  boat.wind_speed = 6.0
  boat.hold(40)
  totals = standings([boat], targets.parse(polar))
  expect totals.ranking(:upwind)[0].by_conditions.keys()
    == [Conditions { course: :upwind, strength: :light }]
  expect totals.ranking(:reaching).is_empty() and totals.ranking(:downwind).is_empty()
}
