// Decides which samples are legs, which are turns and which are rejected.
part proofs/divide

import parallel
import ./drift { Sweep, drift_end }
import ./judge { Mark, Pass, are_in_order, judged_kind, last_tack }
import ./smoothing { Smoother }
import ./stretch {
  Change, Kind, Stretch, Tack, Turn, are_in_sequence, are_unbroken, are_whole, change_end,
  change_for, covers, group, have_given_kinds, have_long_legs, have_turns_between_legs,
  is_partition, is_prompt, kind_at, kind_lasts, lasts, leads_from,
}
import ./tacking {
  are_apart, change_once, hold_steady_samples, is_one_turn, changes_tack_twice, is_mostly_steady,
  steady_stretches,
}
import ./track { Span, Track }
import ./units { degrees_apart }
import ./wind { Rig }

const min_course_change_degrees = 30.0

const settling_ms = 10_000
const min_leg_ms = 20_000
const max_turn_ms = 90_000

const samples_per_job = 8192

// Every sample of a leg was judged fit for one, and on that leg's tack. A rejected one has the
// reason that it was given, or else it was fit for too short a time.
pub spec fn follow_marks(stretches: [Stretch], marks: [Mark]) -> Bool {
  every stretch in stretches {
    every at in stretch.span.start..stretch.span.end {
      can_become(judged_kind(marks, at), stretch.kind)
    }
  }
}

// No turn holds a second change of tack that was sailed steadily out of.
pub spec fn have_single_turns(stretches: [Stretch], marks: [Mark]) -> Bool {
  every number in 1..stretches.size - 1 {
    if stretches[number].kind is :turn(_) {
      is_one_turn(
        marks,
        stretches[number].span,
        stretches[number - 1].kind,
        stretches[number + 1].kind,
      )
    }
  }
}

spec fn can_become(judged: Kind, kind: Kind?) -> Bool {
  kind == judged
    or kind is some(:turn(_))
    or (judged is :leg(_) and kind is some(:rejected(:settling | :too_short)))
}

pub fn divide(
  track: Track,
  rig: Rig,
  pass: Pass = :for_report,
  job_size: Size = samples_per_job,
) -> List<Stretch> {
  claim is_partition(result, track.size()) and are_in_sequence(result, track.size())
  claim are_unbroken(result, track)
  claim have_long_legs(result, track) and have_turns_between_legs(result, track)
  claim follow_marks(result, judge_track(track, rig, pass, job_size))
  claim have_single_turns(result, judge_track(track, rig, pass, job_size))

  marks = judge_track(track, rig, pass, job_size)
  var divider = Divider {
    pass,
    smoother: Smoother.new(rig),
    steady: steady_stretches(marks, track.size()),
  }

  for number, mark in marks {
    invariant divider.has_reached(track, divider.run_start)
      and divider.has_followed(marks[..number], track.size())
    invariant divider.run_start <= if number == 0 { 0 } else { marks[number - 1].at }

    divider.add(track, mark, proof_only(marks[..number]))
    prove marks[..number + 1] == marks[..number] + [mark]
  }

  divider.end_run(track, track.size())
  stretches = group(track, divider.changes)
  proof soundness_carries_over(stretches, divider.changes, track)
  proof turns_stay_single(stretches, divider.changes, track, divider.steady, marks)
  stretches
}

fn judge_track(track: Track, rig: Rig, pass: Pass, job_size: Size) -> List<Mark> {
  claim are_in_order(result, 0, track.size())

  spans = track.spans(job_size)
  jobs = parallel.map(spans, span => judge.marks_in(track, rig, pass, span))
  var marks = List<Mark>()
  marks.reserve_exact(jobs.sum(job => job.size))
  for number, job in jobs {
    invariant are_in_order(marks, 0, min(number * job_size, track.size()))

    marks.extend(job)
  }

  marks
}

// Takes the marks in order. A run is the samples that were all judged alike.
type Divider {
  pass: Pass,
  smoother: Smoother,
  steady: List<Stretch>,
  run_start: Size = 0,
  run_kind: Kind = :rejected(:swerving),  // No sample is fit for a leg until a mark says so.
  run_sweep: Sweep = Sweep {},
  tack: Tack = :starboard,
  crossings: List<Size> = [],  // the samples at which the wind crossed the bow
  changes: List<Change> = [],
  last_leg: FoundLeg? = none,
  last_sailed_leg: FoundLeg? = none,  // the last that can't have been a stall
}

// A leg, and the position of the change that starts it.
data FoundLeg { leg: Stretch, number: Size }

fn Divider.add(edit self, track: Track, mark: Mark, earlier: ProofOnly<List<Mark>>) {
  proved require @has_reached(track, @run_start) and @run_start <= mark.at < track.size()
  proved require @has_followed(earlier, track.size())
  claim @has_reached(track, @run_start) and @run_start <= mark.at
  claim @has_followed(earlier + [mark], track.size())

  if mark.has_crossed_bow { @crossings.push(mark.at) }
  @tack = mark.tack else @tack
  kind: Kind = if mark.reason is some(why) { :rejected(why) } else { :leg(@tack) }
  if kind != @run_kind {
    @end_run(track, mark.at)
    (@run_start, @run_kind, @run_sweep) = (mark.at, kind, Sweep {})
  }

  @run_sweep.add(mark.sweep)
}

fn Divider.end_run(edit self, track: Track, end: Size) {
  proved require @has_reached(track, @run_start) and @run_start <= end and @run_kind is not :turn(_)
  claim @has_reached(track, end) and adds_run(self, old self, @run_start, end)

  if end == @run_start { return }
  if @run_kind is not :leg(_) {
    @changes.push(Change { at: @run_start, kind: @run_kind })
    return
  }

  var start = @run_start
  while start < end {
    unbroken = Span { start, end: min(end, track.unbroken_end(start)) }
    start = @settle(track, unbroken)
  }
}

// Rejects the start of some fit samples, while the boat gets back up to speed, or all of them if
// that leaves too little for a leg. It stops where the wind has drifted, and returns how far it
// got.
fn Divider.settle(edit self, track: Track, fit: Span) -> Size {
  proved require @has_reached(track, fit.start) and track.is_unbroken(fit.start, fit.end)
  proved require @run_kind is :leg(_)
  claim fit.start < result <= fit.end
  claim @has_reached(track, result) and adds_run(self, old self, fit.start, result)

  settled = track.opening(fit, settling_ms).end
  end = if settled < fit.end and @run_sweep.allows_drift() {
    drift_end(track, edit @smoother, Span { start: settled, end: fit.end })
  } else {
    fit.end
  }

  if settled < end and track.time_at(end - 1) - track.time_at(settled) >= min_leg_ms {
    @changes.push(Change { at: fit.start, kind: :rejected(:settling) })
    @add_leg(track, Stretch { span: Span { start: settled, end }, kind: @run_kind })
  } else {
    @changes.push(Change { at: fit.start, kind: :rejected(:too_short) })
  }

  end
}

// A turn takes all that's between two legs, so a tack that stalls still counts as a tack.
fn Divider.add_leg(edit self, track: Track, leg: Stretch) {
  proved require @has_reached(track, leg.span.start)
    and @changes.last()?.kind == :rejected(:settling)
  proved require leg.kind is :leg(_)
    and leg.kind == @run_kind
    and track.is_unbroken(leg.span.start, leg.span.end)
  proved require lasts(track, leg.span.start, leg.span.end - 1, 20_000)
  claim @has_reached(track, leg.span.end) and adds_run(self, old self, leg.span.start, leg.span.end)

  if @leg_before(track, leg) is some(before)
      and @turn_between(track, before.leg, leg) is some(turn) {
    @changes.truncate(before.number + 1)
    proof later_changes_dont_matter(old @changes, @changes.size, before.leg.span.end)
    @changes.push(Change { at: before.leg.span.end, kind: :turn(turn) })
  }

  @last_leg = FoundLeg { leg, number: @changes.size }
  if not @may_be_stall(leg) { @last_sailed_leg = @last_leg }
  @changes.push(Change { at: leg.span.start, kind: leg.kind })
}

// Only the vane's pass lets a leg point head to wind, where a boat that stalls in a tack can make
// one.
fn Divider.may_be_stall(self, leg: Stretch) -> Bool {
  @pass is :for_vane and not is_mostly_steady(@steady, leg.span)
}

// The leg that a turn into this one would lead from. A tack leads past any stalls, and takes them
// in.
fn Divider.leg_before(self, track: Track, leg: Stretch) -> FoundLeg? {
  proved require are_apart(@steady)

  is_tack = @last_sailed_leg is some(sailed) and @turn_between(track, sailed.leg, leg) == :tack
  if is_tack { @last_sailed_leg } else { @last_leg }
}

fn Divider.turn_between(self, track: Track, before: Stretch, after: Stretch) -> Turn? {
  proved require are_apart(@steady)
  claim if result is some(turn) and before.span.end <= after.span.start {
    is_prompt(track, before.span.end - 1, after.span.start)
      and (before.kind == after.kind) == (turn is :course_change)
      and change_once(@steady, before.span.end, after.span.start, before.kind, after.kind)
  }

  (entry, exit) = (before.span.end - 1, after.span.start)
  if track.unbroken_end(entry) <= exit { return none }
  if track.time_at(exit) - track.time_at(entry) > max_turn_ms { return none }
  if changes_tack_twice(@steady, before, after) { return none }

  if before.kind != after.kind {
    crossed =
      @crossings.partition_point(at => at <= exit) - @crossings.partition_point(at => at <= entry)
    return if crossed % 2 == 1 { :tack } else { :gybe }
  }

  turned = degrees_apart(track.reading_at(entry).heading, track.reading_at(exit).heading)
  if turned >= min_course_change_degrees { :course_change } else { none }
}
