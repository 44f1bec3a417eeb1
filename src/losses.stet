// Measures where speed was lost: on a leg against the targets, and in a turn against the speed
// that the boat went in with.
import ./excerpt { Excerpt }
import ./fast_trig
import ./targets { Targets }
import ./track { Span, TimeMs, Track }
import ./units { knot }

const worst_spell_ms = 10_000
const entry_ms = 15_000
const part_count = 10
const direction_error = 0.0005  // in degrees, which is several times what single precision can cost

// Totals over the samples that have a target.
pub data Score { ms: Int = 0, meters: F64 = 0.0, target_meters: F64 = 0.0 }

pub fn Score.add(edit self, other: Score) {
  @ms += other.ms
  @meters += other.meters
  @target_meters += other.target_meters
}

pub fn Score.lost_meters(self) -> F64 { @target_meters - @meters }

pub fn Score.percent(self) -> F64? {
  if @ms == 0 { none } else { 100.0 * @meters / @target_meters }
}

// The ten seconds of a leg in which most was lost.
pub data Spell { time: TimeMs, score: Score }

pub data Leg {
  wind_speed: F64,
  wind_angle: F64,      // from 0 to 180 on either tack
  wind_direction: F64,  // within `direction_error`, and rounds to the right whole degree
  speed: F64,
  score: Score,
  parts: [Score; part_count],  // of equal length, from the start of the leg to its end
  worst: Spell?,               // none if the boat never fell behind its target
}

// The averaged wind at each of a leg's samples.
pub data LegBreeze { speeds: [F64], angles: [F64] }

pub fn measure_leg(track: Track, breeze: LegBreeze, targets: Targets, span: Span) -> Leg {
  scores =
    List.filled_by(span.end - span.start, i => score_sample(track, breeze, targets, span.start, i))
  times = track.times[span.start..span.end]
  leg = Excerpt.new(track, span)
  speeds = leg.readings(:speed)
  (wind_speed, wind_angle, speed) =
    leg.means(at => (breeze.speeds[at], breeze.angles[at].abs(), F64(speeds[at])))
  Leg {
    wind_speed,
    wind_angle,
    wind_direction: mean_direction(leg, leg.readings(:heading), breeze.angles).floor_mod(360.0),
    speed,
    score: total(scores),
    parts: split_by_time(times, scores),
    worst: worst_spell(times, scores),
  }
}

simd fn mean_direction(leg: Excerpt, headings: [F32], angles: [F64]) -> F64 {
  require angles.size <= headings.size == leg.steps.size

  var directions = copy headings
  for at, angle in angles { directions[at] += F32(angle) }
  estimate = leg.estimate_angle(at => {
    (sin, cos) = fast_trig.sin_cos(directions[at])
    (F64(sin), F64(cos))
  })

  if estimate is some(degrees) and (degrees - degrees.round()).abs() < 0.5 - direction_error {
    return degrees
  }

  leg.mean_angle(at => F64(headings[at]) + angles[at])
}

fn score_sample(track: Track, breeze: LegBreeze, targets: Targets, start: Size, i: Size) -> Score {
  at = start + i
  target = targets.speed(breeze.speeds[i], breeze.angles[i]) else return Score {}
  ms = track.steps[at]
  meters_per_knot = F64(ms) * (knot / 1000.0)
  Score {
    ms,
    meters: F64(track.speeds[at]) * meters_per_knot,
    target_meters: target * meters_per_knot,
  }
}

fn total(scores: [Score]) -> Score {
  var sum = Score {}
  for score in scores { sum.add(score) }
  sum
}

fn split_by_time(times: [TimeMs], scores: [Score]) -> [Score; part_count] {
  var parts = [Score {}; part_count]
  length = times[times.size - 1] - times[0] + 1
  for at, score in scores {
    parts[(times[at] - times[0]) * part_count / length].add(score)
  }

  parts
}

fn worst_spell(times: [TimeMs], scores: [Score]) -> Spell? {
  var worst: Span? = none, most_lost = 0.0
  var end: Size = 0, lost = 0.0  // `lost` is the loss in scores[start..end].
  for start, time in times {
    while end < times.size and times[end] - time < worst_spell_ms {
      lost += scores[end].lost_meters()
      end += 1
    }

    // A millimeter's margin keeps rounding from choosing among equal spells.
    if lost > most_lost + 0.001 { (worst, most_lost) = (Span { start, end }, lost) }
    if end == times.size { break }
    lost -= scores[start].lost_meters()
  }

  worst.map(span => Spell { time: times[span.start], score: total(scores[span.start..span.end]) })
}

pub data TurnLoss { entry_speed: F64, lowest_speed: F64, lost_meters: F64, lost_seconds: F64 }

pub fn measure_turn(track: Track, leg_before: Span, span: Span) -> TurnLoss {
  (entry, turn) =
    (Excerpt.new(track, track.closing(leg_before, entry_ms)), Excerpt.new(track, span))
  (entry_speeds, speeds) = (entry.readings(:speed), turn.readings(:speed))
  entry_speed = entry.mean(at => entry_speeds[at])
  lost_knots = entry_speed - turn.mean(at => speeds[at])
  TurnLoss {
    entry_speed,
    lowest_speed: speeds[..turn.size].min() else panic("a span is never empty"),
    lost_meters: track.seconds(span) * lost_knots * knot,
    lost_seconds: track.seconds(span) * lost_knots / entry_speed,
  }
}
