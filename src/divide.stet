// Decides which samples are legs, which are turns and which are rejected.
import ./smoothing { Breeze }
import ./stretch { Kind, Reason, Stretch, Tack, Turn, are_unbroken, group, is_partition }
import ./track { Span, Track }
import ./units { degrees_apart }

const max_lean = 45.0
const min_boat_speed = 0.5
const min_wind_speed = 2.0
const no_go_degrees = 20.0       // No boat sails closer to the wind than this.
const dead_run_degrees = 170.0   // Past this, the wind is on neither side.
const max_steady_degrees = 15.0  // of change in the course
const min_course_change_degrees = 30.0

const settling_ms = 10_000
const min_leg_ms = 20_000
const max_turn_ms = 90_000

// `closest_angle` is how near the wind a leg may point.
pub fn divide(track: Track, breeze: Breeze, closest_angle: F64 = no_go_degrees) -> List<Stretch> {
  claim is_partition(result, track.size())
  claim are_unbroken(result, track)

  var kinds = judge_samples(track, breeze, closest_angle)
  legs = settle_legs(track, edit kinds)

  // A turn takes all that's between two legs, so a tack that stalls still counts as a tack.
  for at in 1..legs.size {
    if turn_between(track, breeze, legs[at - 1], legs[at]) is some(turn) {
      kinds[legs[at - 1].span.end..legs[at].span.start].fill(:turn(turn))
    }
  }

  group(track, kinds)
}

// Marks each sample as rejected, or as fit for a leg.
fn judge_samples(track: Track, breeze: Breeze, closest_angle: F64) -> List<Kind> {
  course_changes = smoothing.course_changes(track)
  var kinds = List<Kind>(), tack = Tack.starboard
  for at in 0..track.size() {
    angle = breeze.angles[at]
    if angle.abs() < dead_run_degrees or track.follows_gap(at) {
      tack = if angle < 0.0 { :port } else { :starboard }
    }

    reason: Reason? = if track.setup_at(at).is_empty() {
      :no_setup
    } else if track.leans[at].abs() > max_lean {
      :knocked_down
    } else if track.speeds[at] < min_boat_speed {
      :stopped
    } else if breeze.speeds[at] < min_wind_speed {
      :calm
    } else if course_changes[at] > max_steady_degrees {
      :unsteady
    } else if angle.abs() < closest_angle {
      :head_to_wind
    } else {
      none
    }

    kinds.push(if reason is some(why) { :rejected(why) } else { :leg(tack) })
  }

  kinds
}

// Rejects the start of each steady run, while the boat gets back up to speed, and all of a run that
// leaves too little for a leg. Returns the legs.
fn settle_legs(track: Track, edit kinds: [Kind]) -> List<Stretch> {
  runs = group(track, kinds).filter(run => run.kind is :leg(_))
  var legs = List<Stretch>()
  for run in runs {
    settled = track.opening(run.span, settling_ms).end
    if settled < run.span.end
        and track.times[run.span.end - 1] - track.times[settled] >= min_leg_ms {
      kinds[run.span.start..settled].fill(:rejected(:settling))
      legs.push(Stretch { span: Span { start: settled, end: run.span.end }, kind: run.kind })
    } else {
      kinds[run.span.start..run.span.end].fill(:rejected(:too_short))
    }
  }

  legs
}

fn turn_between(track: Track, breeze: Breeze, before: Stretch, after: Stretch) -> Turn? {
  (entry, exit) = (before.span.end - 1, after.span.start)
  if track.times[exit] - track.times[entry] > max_turn_ms { return none }

  var has_crossed_bow = false
  for at in entry + 1..=exit {
    if not track.continues(at) { return none }
    (from, to) = (breeze.angles[at - 1], breeze.angles[at])
    if (from < 0.0) != (to < 0.0) and (to - from).abs() < 180.0 {
      has_crossed_bow = not has_crossed_bow
    }
  }

  if before.kind != after.kind {
    return if has_crossed_bow { :tack } else { :gybe }
  }

  turned = degrees_apart(track.headings[entry], track.headings[exit])
  if turned >= min_course_change_degrees { :course_change } else { none }
}
