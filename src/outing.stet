// All that the report needs from one log, so that its samples needn't be kept.
import ./analysis { Analysis, analyze }
import ./course { Course }
import ./log_file { LogFile }
import ./losses { Leg, Maneuver, TurnLoss }
import ./plain_wind
import ./scoring { Scoring }
import ./setup_name { setup_key }
import ./smoothing { Smoother }
import ./stretch { Kind, Stretch, are_in_sequence, are_unbroken, have_turns_between_legs }
import ./track { TimeMs, Track }
import ./vane { MeasuredOffset, Vane }
import ./wind { MastHeight, Wind }

// A rejected stretch is unmeasured, and so is a turn that has no cost.
pub type Measure = leg(Box<Leg>) | turn(TurnLoss) | unmeasured

pub data Entry { kind: Kind, setup: Text, time: TimeMs, ms: Int, samples: Int, measure: Measure }

// A leg's course, or none for any other stretch.
pub fn Entry.course(self) -> Course? {
  if @measure is :leg(leg) { leg.course } else { none }
}

pub data Outing { name: Text, warnings: List<Text>, vane: Vane, entries: List<Entry> }

// The same outing, with its legs on any other course left unmeasured.
pub fn Outing.with_legs_on(self, course: Course) -> Outing {
  claim result.entries.size == @entries.size and every at, entry in @entries {
    if entry.measure is :leg(leg) and leg.course != course {
      identical(result.entries[at], Entry { ..entry, measure: :unmeasured })
    } else {
      identical(result.entries[at], entry)
    }
  }

  var kept = self
  for edit entry in kept.entries {
    if entry.measure is :leg(_) and entry.course() != course { entry.measure = :unmeasured }
  }

  kept
}

// The entry has the setup of every one of the stretch's samples, and only the time that they
// recorded.
spec fn describes(entry: Entry, stretch: Stretch, track: Track) -> Bool {
  span = stretch.span
  entry.kind == stretch.kind
    and (entry.measure is :leg(_)) == (stretch.kind is :leg(_))
    and entry.samples == span.end - span.start
    and entry.ms == track.recorded_ms(span.start, span.end)
    and span.end <= track.size()
    and entry.time == track.times[span.start]
    and every at in span.start..span.end { track.setups[at] == setup_key(entry.setup) }
}

spec fn describe_all(entries: [Entry], stretches: [Stretch], track: Track) -> Bool {
  entries.size == stretches.size
    and every at, entry in entries { describes(entry, stretches[at], track) }
}

// Every tack and gybe has a cost, and nothing else has.
spec fn are_all_costed(entries: [Entry]) -> Bool {
  every entry in entries {
    (entry.measure is :turn(_)) == (entry.kind is :turn(:tack | :gybe))
  }
}

// Only a tack between upwind legs or a gybe between downwind legs has a cost.
spec fn are_costed_on_course(entries: [Entry]) -> Bool {
  every at, entry in entries {
    if entry.measure is :turn(_) {
      0 < at < entries.size - 1
        and (entry.kind, entries[at - 1].course(), entries[at + 1].course()) is (
          :turn(:tack),
          some(:upwind),
          some(:upwind),
        ) | (:turn(:gybe), some(:downwind), some(:downwind))
    }
  }
}

spec fn are_costed_for(entries: [Entry], scoring: Scoring) -> Bool {
  match scoring {
    :speed(_) => are_all_costed(entries)
    :made_good(_, _) => are_costed_on_course(entries)
  }
}

pub fn review(
  name: Str,
  log: LogFile,
  mast_height: MastHeight,
  scoring: Scoring,
  measured: MeasuredOffset? = none,
) -> Outing {
  claim describe_all(result.entries, analyze(log.track, mast_height, measured).stretches, log.track)
  claim result.entries.sum(entry => entry.samples) == log.track.size()
  claim are_costed_for(result.entries, scoring)

  // The legs and turns are measured with the correction that's reported, and no other.
  claim identical(result.vane, analyze(log.track, mast_height, measured).vane)
  claim before losses.measure_leg(_, smoother, _, _) {
    identical(smoother.rig, analyze(log.track, mast_height, measured).rig)
  }

  claim before losses.measure_turn(_, rig, _, _) {
    identical(rig, analyze(log.track, mast_height, measured).rig)
  }

  claim never uses Wind.remove_motion except [analyze, losses.measure_leg, losses.measure_turn]
  claim never uses plain_wind.true_wind

  found = analyze(log.track, mast_height, measured)
  var entries = measure_legs(log.track, found, scoring)
  cost_turns(edit entries, log.track, found, scoring)
  Outing { name, warnings: log.warnings(), vane: found.vane, entries }
}

// Gives each stretch its entry, but leaves the turns unmeasured.
fn measure_legs(track: Track, found: Analysis, scoring: Scoring) -> List<Entry> {
  proved require are_in_sequence(found.stretches, track.size())
    and are_unbroken(found.stretches, track)
  claim describe_all(result, found.stretches, track)
  claim every entry in result { entry.measure is not :turn(_) }
  claim result.sum(entry => entry.samples) == track.size()

  var entries = List<Entry>(), smoother = Smoother.new(found.rig)
  entries.reserve_exact(found.stretches.size)
  for at, stretch in found.stretches {
    invariant identical(smoother.rig, found.rig)
    invariant describe_all(entries, found.stretches[..at], track)
    invariant every entry in entries { entry.measure is not :turn(_) }
    invariant entries.sum(entry => entry.samples)
      == if at == 0 { 0 } else { found.stretches[at - 1].span.end }

    span = stretch.span
    measure: Measure = match stretch.kind {
      :leg(_) => :leg(Box.of(losses.measure_leg(track, edit smoother, scoring, span)))
      :turn(_) | :rejected(_) => :unmeasured
    }

    prove every sample in span.start..span.end { track.setups[sample] == track.setups[span.start] }
    entries.push(Entry {
      kind: stretch.kind,
      setup: track.setup_at(span.start),
      time: track.time_at(span.start),
      ms: track.duration_ms(span),
      samples: span.end - span.start,
      measure,
    })
  }

  entries
}

// This waits until the legs are measured, since a cost may depend on the course on both sides.
fn cost_turns(edit entries: [Entry], track: Track, found: Analysis, scoring: Scoring) {
  proved require are_in_sequence(found.stretches, track.size())
    and are_unbroken(found.stretches, track)
    and have_turns_between_legs(found.stretches, track)
  proved require describe_all(entries, found.stretches, track)
  proved require every entry in entries { entry.measure is not :turn(_) }
  claim describe_all(entries, found.stretches, track) and are_costed_for(entries, scoring)
  claim entries.sum(entry => entry.samples) == (old entries).sum(entry => entry.samples)

  for at, stretch in found.stretches {
    invariant describe_all(entries, found.stretches, track)
    invariant every later in at..entries.size { entries[later].measure is not :turn(_) }
    invariant match scoring {
      :speed(_) => are_all_costed(entries[..at])
      :made_good(_, _) => are_costed_on_course(entries)
    }

    :turn(turn) = stretch.kind else continue
    (some(from), some(to)) =
      (entries[at - 1].course(), entries[at + 1].course()) else panic("a turn is between legs")
    maneuver = Maneuver {
      turn,
      span: stretch.span,
      leg_before: found.stretches[at - 1].span,
      leg_after: found.stretches[at + 1].span,
      courses: (from, to),
    }

    if losses.measure_turn(track, found.rig, scoring, maneuver) is some(loss) {
      entries[at].measure = :turn(loss)
    }
  }
}
