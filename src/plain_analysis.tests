// The plain version of smoothing.stet, judge.stet and divide.stet. It works a sample at a time on
// whole columns, and the tests compare the fast code with it.
import ./fast_trig
import ./simulator { fast_wind }
import ./stretch { Kind, Reason, Stretch, Tack, Turn }
import ./track { Reading, Span, Track }
import ./units { degrees_apart, signed_angle }
import ./wind { Rig }

const reach_ms = 5000
const max_lean = 45.0
const min_boat_speed = 0.5
const min_wind_speed = 2.0
const no_go_degrees = 20.0       // No boat sails closer to the wind than this.
const dead_run_degrees = 170.0   // Past this, the wind is on neither side.
const max_swerve_degrees = 15.0  // of change in the course
const min_course_change_degrees = 30.0
const max_drift_degrees = 30.0

const settling_ms = 10_000
const min_leg_ms = 20_000
const max_turn_ms = 90_000

pub data Columns {
  times: List<Int>,
  readings: List<Reading>,
  headings: List<F32>,
  setups: List<Text>,
}

pub fn columns(track: Track) -> Columns {
  readings = List.filled_by(track.size(), at => track.reading_at(at))
  Columns {
    times: List.filled_by(track.size(), at => Int(track.time_at(at))),
    headings: readings.map(reading => reading.heading),
    readings,
    setups: List.filled_by(track.size(), at => "{track.setup_at(at)}"),
  }
}

fn Columns.size(self) -> Size { @times.size }

fn Columns.follows_gap(self, at: Size) -> Bool {
  at == 0 or at == @size() or not (0 < @times[at] - @times[at - 1] <= 5000)
}

pub fn Columns.continues(self, at: Size) -> Bool {
  not @follows_gap(at) and @setups[at] == @setups[at - 1]
}

pub fn Columns.step_at(self, at: Size) -> Int {
  if @follows_gap(at + 1) { 0 } else { @times[at + 1] - @times[at] }
}

pub fn Columns.mean(self, span: Span, value_at: fn(Size) -> F64) -> F64 {
  var total = 0.0, ms = 0
  for at in span.start..span.end {
    total += value_at(at) * F64(@step_at(at))
    ms += @step_at(at)
  }

  total / F64(ms)
}

pub fn Columns.mean_angle(self, span: Span, degrees_at: fn(Size) -> F64) -> F64 {
  along = @mean(span, at => degrees_at(at).to_radians().cos())
  across = @mean(span, at => degrees_at(at).to_radians().sin())
  across.atan2(along).to_degrees()
}

pub data Breeze { speeds: List<F64> = [], angles: List<F64> = [], directions: List<F64> = [] }

pub fn breeze_of(track: Track, rig: Rig) -> Breeze {
  (log, solved) = (columns(track), fast_wind(track, rig))
  var north = List<F64>(), east = List<F64>(), mean = Breeze {}
  for at, speed in solved.speeds {
    (sin, cos) = fast_trig.sin_cos(solved.directions[at])
    north.push(F64(speed * cos))
    east.push(F64(speed * sin))
  }

  north = moving_means(log, north, reach_ms, reach_ms)
  east = moving_means(log, east, reach_ms, reach_ms)
  for at, heading in moving_means(log, unwrapped(log.headings), reach_ms, reach_ms) {
    mean.speeds.push((north[at] * north[at] + east[at] * east[at]).sqrt())
    mean.directions.push(fast_trig.atan2(F32(east[at]), F32(north[at])))
    mean.angles.push(signed_angle(mean.directions[at] - heading))
  }

  mean
}

// For each sample, the degrees between the course just before it and the course just after.
pub fn course_changes(track: Columns) -> List<F64> {
  headings = unwrapped(track.headings)
  before = moving_means(track, headings, reach_ms, 0)
  var changes = moving_means(track, headings, 0, reach_ms)
  for at in 0..changes.size { changes[at] = (changes[at] - before[at]).abs() }
  changes
}

// Adds whole turns so that no angle jumps. 359 and 1 become 359 and 361, whose mean isn't south.
pub fn unwrapped(angles: [F32]) -> List<F64> {
  var continuous = angles.map(angle => F64(angle))
  for at in 1..angles.size {
    continuous[at] = continuous[at - 1] + signed_angle(F64(angles[at]) - F64(angles[at - 1]))
  }

  continuous
}

// No mean reaches across a gap.
pub fn moving_means(track: Columns, values: [F64], back_ms: Size, ahead_ms: Size) -> List<F64> {
  var means = List.filled(values.size, 0.0)
  var start = 0, end = 0, total = 0.0  // `total` is the sum of values[start..end].
  for at, time in track.times {
    if track.follows_gap(at) { (start, end, total) = (at, at + 1, values[at]) }

    while not track.follows_gap(end) and track.times[end] <= time + ahead_ms {
      total += values[end]
      end += 1
    }

    while track.times[start] < time - back_ms {
      total -= values[start]
      start += 1
    }

    means[at] = total / F64(end - start)
  }

  means
}

// `closest_angle` is how near the wind a leg may point.
pub fn divide(track: Columns, breeze: Breeze, closest_angle: F64 = no_go_degrees) -> List<Stretch> {
  var kinds = judge_samples(track, breeze, closest_angle)
  steady = List.filled_by(kinds.size, at => {
    if kinds[at] is :leg(tack) and breeze.angles[at].abs() >= no_go_degrees {
      some(tack)
    } else {
      none
    }
  })

  legs = settle_legs(track, breeze, edit kinds)

  // A turn takes all that's between two legs, so a tack that stalls still counts as a tack. It
  // also takes any legs that are mostly head to wind.
  for at in 1..legs.size {
    var before = legs[at - 1]
    if legs[..at].last_where(leg => is_mostly_steady(steady, leg.span)) is some(earlier)
        and turn_between(track, breeze, steady, earlier, legs[at]) == :tack {
      before = earlier
    }

    if turn_between(track, breeze, steady, before, legs[at]) is some(turn) {
      kinds[before.span.end..legs[at].span.start].fill(:turn(turn))
    }
  }

  group(track, kinds)
}

// Marks each sample as rejected, or as fit for a leg.
pub fn judge_samples(track: Columns, breeze: Breeze, closest_angle: F64) -> List<Kind> {
  course_changes = course_changes(track)
  var kinds = List<Kind>(), tack = Tack.starboard
  for at in 0..track.size() {
    angle = breeze.angles[at]
    if angle.abs() < dead_run_degrees or track.follows_gap(at) {
      tack = if angle < 0.0 { :port } else { :starboard }
    }

    reason: Reason? = if track.setups[at].is_empty() {
      :no_setup
    } else if track.readings[at].lean.abs() > max_lean {
      :knocked_down
    } else if track.readings[at].speed < min_boat_speed {
      :stopped
    } else if breeze.speeds[at] < min_wind_speed {
      :calm
    } else if course_changes[at] > max_swerve_degrees {
      :swerving
    } else if angle.abs() < closest_angle {
      :head_to_wind
    } else {
      none
    }

    kinds.push(if reason is some(why) { :rejected(why) } else { :leg(tack) })
  }

  kinds
}

// Rejects the start of each run of fit samples, while the boat gets back up to speed, and all of a
// run that leaves too little for a leg. A run starts afresh where the wind has drifted. Returns the
// legs.
fn settle_legs(track: Columns, breeze: Breeze, edit kinds: [Kind]) -> List<Stretch> {
  runs = group(track, kinds).filter(run => run.kind is :leg(_))
  var legs = List<Stretch>()
  for run in runs {
    var start = run.span.start
    while start < run.span.end {
      var settled: Size = start + 1
      while settled < run.span.end and track.times[settled] - track.times[start] < settling_ms {
        settled += 1
      }

      var end = settled
      while end < run.span.end
          and (breeze.angles[end].abs() - breeze.angles[settled].abs()).abs() <= max_drift_degrees {
        end += 1
      }

      if settled < end and track.times[end - 1] - track.times[settled] >= min_leg_ms {
        kinds[start..settled].fill(:rejected(:settling))
        legs.push(Stretch { span: Span { start: settled, end }, kind: run.kind })
      } else {
        kinds[start..end].fill(:rejected(:too_short))
      }

      start = end
    }
  }

  legs
}

fn is_mostly_steady(steady: [Tack?], span: Span) -> Bool {
  samples = steady[span.start..span.end]
  samples.count(tack => tack is not none) > samples.count(tack => tack is none)
}

// Follows the tack from one leg, through any steady samples, to the next.
fn tack_changes(before: Stretch, steady: [Tack?], after: Stretch) -> Int {
  var path: List<Kind> = [before.kind]
  for sample in steady[before.span.end..after.span.start] {
    if sample is some(tack) { path.push(:leg(tack)) }
  }

  path.push(after.kind)
  path.dedup()
  path.size - 1
}

fn turn_between(
  track: Columns,
  breeze: Breeze,
  steady: [Tack?],
  before: Stretch,
  after: Stretch,
) -> Turn? {
  (entry, exit) = (before.span.end - 1, after.span.start)
  if track.times[exit] - track.times[entry] > max_turn_ms { return none }
  if tack_changes(before, steady, after) > 1 { return none }

  var has_crossed_bow = false
  for at in entry + 1..=exit {
    if not track.continues(at) { return none }
    (from, to) = (breeze.angles[at - 1], breeze.angles[at])
    if (from < 0.0) != (to < 0.0) and (to - from).abs() < 180.0 {
      has_crossed_bow = not has_crossed_bow
    }
  }

  if before.kind != after.kind {
    return if has_crossed_bow { :tack } else { :gybe }
  }

  turned = degrees_apart(track.headings[entry], track.headings[exit])
  if turned >= min_course_change_degrees { :course_change } else { none }
}

// Joins neighboring samples of one kind into stretches.
fn group(track: Columns, kinds: [Kind]) -> List<Stretch> {
  var stretches = List<Stretch>(), start: Size = 0
  while start < kinds.size {
    end = run_end(track, kinds, start)
    stretches.push(Stretch { span: Span { start, end }, kind: kinds[start] })
    start = end
  }

  stretches
}

fn run_end(track: Columns, kinds: [Kind], start: Size) -> Size {
  for at in start + 1..kinds.size {
    if kinds[at] != kinds[start] or not track.continues(at) { return at }
  }

  kinds.size
}
