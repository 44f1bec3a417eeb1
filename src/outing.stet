// All that the report needs from one log, so that its samples needn't be kept.
import unicode
import ./analysis { analyze }
import ./log_file { LogFile }
import ./losses { Leg, TurnLoss }
import ./plain_wind
import ./smoothing { Smoother }
import ./stretch { Kind, Stretch }
import ./targets { Targets }
import ./track { TimeMs, Track }
import ./vane { Vane }
import ./wind { MastHeight, Wind }

// A course change isn't measured, since the boat's speed is meant to change with its course.
pub type Measure = leg(Box<Leg>) | turn(TurnLoss) | unmeasured

pub data Entry { kind: Kind, setup: Text, time: TimeMs, ms: Int, samples: Int, measure: Measure }

pub data Outing { name: Text, warnings: List<Text>, vane: Vane, entries: List<Entry> }

// The entry has the setup of every one of the stretch's samples, and only the time that they
// recorded.
spec fn describes(entry: Entry, stretch: Stretch, track: Track) -> Bool {
  span = stretch.span
  entry.kind == stretch.kind
    and (entry.measure is :leg(_)) == (stretch.kind is :leg(_))
    and (entry.measure is :turn(_)) == (stretch.kind is :turn(:tack | :gybe))
    and entry.samples == span.end - span.start
    and entry.ms == track.recorded_ms(span.start, span.end)
    and span.end <= track.size()
    and entry.time == track.times[span.start]
    and every at in span.start..span.end { track.setups[at] == unicode.name_key(entry.setup) }
}

spec fn describe_all(entries: [Entry], stretches: [Stretch], track: Track) -> Bool {
  entries.size == stretches.size
    and every at, entry in entries { describes(entry, stretches[at], track) }
}

pub fn review(name: Str, log: LogFile, mast_height: MastHeight, targets: Targets) -> Outing {
  claim describe_all(result.entries, analyze(log.track, mast_height).stretches, log.track)
  claim result.entries.sum(entry => entry.samples) == log.track.size()

  // The legs are scored with the correction that's reported, and no other.
  claim identical(result.vane, analyze(log.track, mast_height).vane)
  claim before losses.measure_leg(_, smoother, _, _) {
    identical(smoother.rig, analyze(log.track, mast_height).rig)
  }

  claim never uses Wind.remove_motion except [analyze, losses.measure_leg]
  claim never uses plain_wind.true_wind except [analyze]

  track = log.track
  found = analyze(track, mast_height)
  var entries = List<Entry>(), smoother = Smoother.new(found.rig)
  entries.reserve_exact(found.stretches.size)
  for at, stretch in found.stretches {
    invariant identical(smoother.rig, found.rig)
    invariant describe_all(entries, found.stretches[..at], track)
    invariant entries.sum(entry => entry.samples)
      == if at == 0 { 0 } else { found.stretches[at - 1].span.end }

    span = stretch.span
    measure: Measure = match stretch.kind {
      :leg(_) => :leg(Box.of(losses.measure_leg(track, edit smoother, targets, span)))
      :turn(:tack | :gybe) => {
        (before, after) = (found.stretches[at - 1].span, found.stretches[at + 1].span)
        :turn(losses.measure_turn(track, before, span, after))
      }
      :turn(:course_change) | :rejected(_) => :unmeasured
    }

    prove every sample in span.start..span.end { track.setups[sample] == track.setups[span.start] }
    entries.push(Entry {
      kind: stretch.kind,
      setup: track.setup_at(span.start),
      time: track.time_at(span.start),
      ms: track.duration_ms(span),
      samples: span.end - span.start,
      measure,
    })
  }

  Outing { name, warnings: log.warnings(), vane: found.vane, entries }
}
