// Adds up each setup's sailing across all the logs.
import unicode
import ./losses { Leg, Score }
import ./outing { Entry, Outing }
import ./stretch { Tack }

pub table Strength | label: Str {
  light            | "under 8 kn"
  medium           | "8 to 14 kn"
  fresh            | "over 14 kn"
}

pub type Course = upwind | reaching | downwind

// Targets are often easier in some winds than others, so like is also compared with like.
pub data Conditions { course: Course, strength: Strength }

fn conditions_of(leg: Leg) -> Conditions {
  (angle, knots) = (leg.wind_angle, leg.wind_speed)
  Conditions {
    course: if angle < 60.0 { :upwind } else if angle <= 120.0 { :reaching } else { :downwind },
    strength: if knots < 8.0 { :light } else if knots <= 14.0 { :medium } else { :fresh },
  }
}

pub data Setup {
  name: Text,
  score: Score = Score {},
  by_tack: Map<Tack, Score> = Map(),
  by_conditions: Map<Conditions, Score> = Map(),
  leg_ms: Int = 0,  // whether or not it had a target
  rejected_ms: Int = 0,
  tack_count: Int = 0,
  seconds_lost_tacking: F64 = 0.0,
}

// The totals so far, so that no outing has to be kept once it's been added.
pub type Season {
  by_name: Map<Text, Setup> = Map(),
  pub readonly uncorrected_logs: List<Text> = [],
}

pub fn Season.new() -> Season { Season {} }

pub fn Season.add(edit self, outing: Outing) {
  if outing.vane.verdict is not :corrected(_, _) { @uncorrected_logs.push(outing.name) }
  for trial in outing.entries.chunks_by(entry => entry.setup[..]) {
    name = trial[0].setup
    if name.is_empty() { continue }
    edit setup = @by_name.get_or_insert(unicode.name_key(name), Setup { name })
    for entry in trial { setup.add(entry) }
  }
}

// The best setup comes first, and those with no score come last.
pub fn Season.ranking(self) -> List<Setup> {
  @by_name.values().sorted_by(setup => (setup.score.ms == 0, -(setup.score.percent() else 0.0)))
}

fn Setup.add(edit self, entry: Entry) {
  match (entry.kind, entry.measure) {
    (:leg(tack), :leg(leg)) => {
      @leg_ms += entry.ms
      @score.add(leg.score)
      @by_tack.get_or_insert(tack, Score {}).add(leg.score)
      @by_conditions.get_or_insert(conditions_of(leg), Score {}).add(leg.score)
    }
    (:turn(:tack), :turn(loss)) => {
      @tack_count += 1
      @seconds_lost_tacking += loss.lost_seconds
    }
    (:rejected(_), _) => @rejected_ms += entry.ms
    else => {}
  }
}
