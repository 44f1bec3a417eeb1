// Adds up each setup's sailing across all the logs.
part proofs/setups

import ./course { Course }
import ./losses { Leg, Score }
import ./outing { Entry, Outing }
import ./scoring { Scoring }
import ./setup_name { setup_key }
import ./stretch { Tack }

const tie_places = 7  // of a percentage

pub table Strength | label: Str {
  light            | "under 8 kn"
  medium           | "8 to 14 kn"
  fresh            | "over 14 kn"
}

// Targets are often easier in some winds than others, so like is also compared with like.
pub data Conditions { course: Course, strength: Strength }

fn conditions_of(leg: Leg) -> Conditions {
  knots = leg.card.wind.speed
  Conditions {
    course: leg.course,
    strength: if knots < 8.0 { :light } else if knots <= 14.0 { :medium } else { :fresh },
  }
}

pub data Setup {
  name: Text,
  score: Score = Score {},
  by_tack: Map<Tack, Score> = Map(),
  by_conditions: Map<Conditions, Score> = Map(),
  leg_ms: Int = 0,  // whether or not it had a target
  rejected_ms: Int = 0,
  tack_count: Int = 0,
  seconds_lost_tacking: F64 = 0.0,
  gybe_count: Int = 0,
  seconds_lost_gybing: F64 = 0.0,
  lost_by_speed: F64 = 0.0,  // in meters
}

// The totals so far, so that no outing has to be kept once it's been added.
pub type Season { by_name: Map<Text, Setup> = Map() }
  claim every _, setup in @by_name { setup.adds_up() }

// The time that's scored on each tack, and in each kind of conditions, makes up the whole.
spec fn Setup.adds_up(self) -> Bool {
  @by_tack.values().sum(score => score.ms) == @score.ms
    and @by_conditions.values().sum(score => score.ms) == @score.ms
}

// All that a setup is ranked by, and the times and the counts beside that.
spec data Credit {
  scored_ms: Int = 0,
  meters: F64 = 0.0,
  target_meters: F64 = 0.0,
  leg_ms: Int = 0,
  rejected_ms: Int = 0,
  tack_count: Int = 0,
  seconds_lost_tacking: F64 = 0.0,
  gybe_count: Int = 0,
  seconds_lost_gybing: F64 = 0.0,
  lost_by_speed: F64 = 0.0,
}

spec fn credit_of(setup: Setup?) -> Credit {
  known = setup else return Credit {}
  Credit {
    scored_ms: known.score.ms,
    meters: known.score.meters,
    target_meters: known.score.target_meters,
    leg_ms: known.leg_ms,
    rejected_ms: known.rejected_ms,
    tack_count: known.tack_count,
    seconds_lost_tacking: known.seconds_lost_tacking,
    gybe_count: known.gybe_count,
    seconds_lost_gybing: known.seconds_lost_gybing,
    lost_by_speed: known.lost_by_speed,
  }
}

spec fn Credit.plus(self, entry: Entry) -> Credit {
  match (entry.kind, entry.measure) {
    (:leg(_), :leg(leg)) => Credit {
      ..self,
      scored_ms: @scored_ms + leg.card.score.ms,
      meters: @meters + leg.card.score.meters,
      target_meters: @target_meters + leg.card.score.target_meters,
      leg_ms: @leg_ms + entry.ms,
      lost_by_speed: @lost_by_speed + leg.lost_by_speed,
    }
    (:turn(:tack), :turn(loss)) => Credit {
      ..self,
      tack_count: @tack_count + 1,
      seconds_lost_tacking: @seconds_lost_tacking + loss.lost_seconds,
    }
    (:turn(:gybe), :turn(loss)) => Credit {
      ..self,
      gybe_count: @gybe_count + 1,
      seconds_lost_gybing: @seconds_lost_gybing + loss.lost_seconds,
    }
    (:rejected(_), _) => Credit { ..self, rejected_ms: @rejected_ms + entry.ms }
    else => self
  }
}

// Adds just the entries that were sailed with the setup that has this key.
spec fn Credit.plus_own(self, entries: [Entry], key: Text) -> Credit {
  last = entries.last() else return self
  earlier = @plus_own(entries[..entries.size - 1], key)
  if key_of(last.setup) == key { earlier.plus(last) } else { earlier }
}

// The key that a name's sailing is due under, or none if no setup was named. Only claims call this.
// It shares `setup_key` with the code, so only the tests show that the right names are one setup.
fn key_of(name: Str) -> Text? {
  if name.is_empty() { none } else { setup_key(name) }
}

pub fn Season.new() -> Season { Season {} }

pub fn Season.add(edit self, outing: Outing) {
  // Each setup gets all of its own sailing, once, and nobody else's.
  claim every key: Text {
    identical(
      credit_of(@by_name.get(key)),
      credit_of((old @by_name).get(key)).plus_own(outing.entries, key),
    )
  }

  // One that wasn't sailed is left exactly as it was.
  claim every key: Text {
    outing.entries.any(entry => key_of(entry.setup) == key)
      or identical(@by_name.get(key), (old @by_name).get(key))
  }

  trials = outing.entries.chunks_by(entry => entry.setup[..])
  spec var done = 0
  prove identical(trials.flat_map(trial => trial), outing.entries)
  for number, trial in trials {
    invariant done == trials[..number].flat_map(each => each).size <= outing.entries.size
    invariant every key: Text {
      identical(
        credit_of(@by_name.get(key)),
        credit_of((old @by_name).get(key)).plus_own(outing.entries[..done], key),
      )
    }

    prove identical(
      outing.entries,
      trials[..number].flat_map(each => each) + trial + trials[number + 1..].flat_map(each => each),
    )
    prove every key: Text {
      identical(
        credit_of((old @by_name).get(key)).plus_own(outing.entries[..done + trial.size], key),
        credit_of(@by_name.get(key)).plus_own(trial, key),
      )
    } by {
      adds_in_turn(credit_of((old @by_name).get(key)), outing.entries, done, done + trial.size, key)
    }

    add_trial(edit @by_name, trial)
    spec done += trial.size
  }
}

// The entries all name one setup.
fn add_trial(edit by_name: Map<Text, Setup>, trial: [Entry]) {
  proved require every entry in trial { entry.setup == trial[0].setup }
  proved require every _, setup in by_name { setup.adds_up() }
  claim every _, setup in by_name { setup.adds_up() }
  claim every key: Text {
    identical(credit_of(by_name.get(key)), credit_of((old by_name).get(key)).plus_own(trial, key))
  }

  claim every key: Text {
    key_of(trial[0].setup) == key or identical(by_name.get(key), (old by_name).get(key))
  }

  name = trial[0].setup
  prove every other: Text {
    key_of(name) == other
      or identical(
        credit_of(by_name.get(other)).plus_own(trial, other),
        credit_of(by_name.get(other)),
      )
  } by {
    others_add_nothing(credit_of(by_name.get(other)), trial, other)
  }

  if name.is_empty() { return }
  key = setup_key(name)
  prove key_of(name) == key
  edit setup = by_name.get_or_insert(key, Setup { name })
  for at, entry in trial {
    invariant setup.adds_up()
      and identical(credit_of(setup), credit_of((old by_name).get(key)).plus_own(trial[..at], key))

    setup.add(entry)
  }
}

// Speed is ranked by the percentages just as they come out. It has no rule for ties, so two setups
// that sailed alike may come in either order, and rounding here would reorder existing reports.
pub fn Season.ranking(self) -> List<Setup> { best_first(@by_name.values(), percent => percent) }

// Those with no score come last. Setups whose figures are equal stay in order of first appearance.
fn best_first(setups: [Setup], figure_of: fn(F64) -> F64) -> List<Setup> {
  setups.sorted_by(setup => (setup.score.ms == 0, -figure_of(setup.score.percent() else 0.0)))
}

fn Setup.add(edit self, entry: Entry) {
  claim identical(credit_of(self), credit_of(old self).plus(entry))
  claim if (old self).adds_up() { @adds_up() }

  match (entry.kind, entry.measure) {
    (:leg(tack), :leg(leg)) => {
      @leg_ms += entry.ms
      @score.add(leg.card.score)
      @lost_by_speed += leg.lost_by_speed
      @by_tack.get_or_insert(tack, Score {}).add(leg.card.score)
      @by_conditions.get_or_insert(conditions_of(leg), Score {}).add(leg.card.score)
    }
    (:turn(:tack), :turn(loss)) => {
      @tack_count += 1
      @seconds_lost_tacking += loss.lost_seconds
    }
    (:turn(:gybe), :turn(loss)) => {
      @gybe_count += 1
      @seconds_lost_gybing += loss.lost_seconds
    }
    (:rejected(_), _) => @rejected_ms += entry.ms
    else => {}
  }
}

// Ground made good has totals for each course, so that running can't hide poor pointing. Each has
// every setup and every turn, but only its own legs.
pub type Standings { seasons: [Season; 3] = [Season.new(), Season.new(), Season.new()] }

pub fn Standings.new() -> Standings { Standings {} }

fn Standings.on(self, course: Course) -> read Season { @seasons[Int(course)] }

pub fn Standings.add(edit self, outing: Outing) {
  // On each course, each setup gets all of its own legs there, once, and no others.
  claim every course: Course, key: Text {
    identical(
      credit_of(@on(course).by_name.get(key)),
      credit_of((old self).on(course).by_name.get(key))
        .plus_own(outing.with_legs_on(course).entries, key),
    )
  }

  for course in Course.all { @seasons[Int(course)].add(outing.with_legs_on(course)) }
}

// Ranks the setups that have a leg on this course. Ground made good promises that ties stay in
// order of first appearance. Sums of different lengths differ in their last digits even when two
// setups sailed alike, so those digits are rounded away.
pub fn Standings.ranking(self, course: Course) -> List<Setup> {
  sailed = @on(course).by_name.values().filter(setup => setup.leg_ms > 0)
  best_first(sailed, percent => percent.round_to(tie_places))
}

// Speed is ranked over all of a setup's sailing, and ground made good a course at a time.
pub type Totals = overall(Season) | by_course(Standings)

// All that the end of the report needs from the logs.
pub type Comparison { pub readonly totals: Totals, pub readonly uncorrected_logs: List<Text> = [] }

pub fn Comparison.new(scoring: Scoring) -> Comparison {
  match scoring {
    :speed(_) => Comparison { totals: :overall(Season.new()) }
    :made_good(_, _) => Comparison { totals: :by_course(Standings.new()) }
  }
}

pub fn Comparison.add(edit self, outing: Outing) {
  if not outing.vane.verdict.is_known() { @uncorrected_logs.push(outing.name) }
  match edit @totals {
    :overall(season) => season.add(outing)
    :by_course(standings) => standings.add(outing)
  }
}
