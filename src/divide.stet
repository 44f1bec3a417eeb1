// Decides which samples are legs, which are turns and which are rejected.
import parallel
import ./judge { Mark, are_in_order }
import ./stretch { Change, Kind, Stretch, Tack, Turn, are_unbroken, covers, group, is_partition }
import ./track { Span, Track }
import ./units { degrees_apart }
import ./wind { Rig }

const no_go_degrees = 20.0  // No boat sails closer to the wind than this.
const min_course_change_degrees = 30.0

const settling_ms = 10_000
const min_leg_ms = 20_000
const max_turn_ms = 90_000

const samples_per_job = 8192

// `closest_angle` is how near the wind a leg may point.
pub fn divide(
  track: Track,
  rig: Rig,
  closest_angle: F64 = no_go_degrees,
  job_size: Size = samples_per_job,
) -> List<Stretch> {
  claim is_partition(result, track.size())
  claim are_unbroken(result, track)

  var divider = Divider {}
  marks = judge_track(track, rig, closest_angle, job_size)
  for number, mark in marks {
    invariant divider.has_reached(divider.run_start)
    invariant divider.run_start <= if number == 0 { 0 } else { marks[number - 1].at }

    divider.add(track, mark)
  }

  divider.end_run(track, track.size())
  group(track, divider.changes)
}

fn judge_track(track: Track, rig: Rig, closest_angle: F64, job_size: Size) -> List<Mark> {
  claim are_in_order(result, 0, track.size())

  spans = track.spans(job_size)
  jobs = parallel.map(spans, span => judge.marks_in(track, rig, closest_angle, span))
  var marks = List<Mark>()
  marks.reserve_exact(jobs.sum(job => job.size))
  for number, job in jobs {
    invariant are_in_order(marks, 0, min(number * job_size, track.size()))

    marks.extend(job)
  }

  marks
}

// Takes the marks in order. A run is the samples that were all judged alike.
type Divider {
  run_start: Size = 0,
  run_kind: Kind = :rejected(:unsteady),  // No sample is fit for a leg until a mark says so.
  tack: Tack = :starboard,
  crossings: List<Size> = [],  // the samples at which the wind crossed the bow
  legs: List<Stretch> = [],
  changes: List<Change> = [],
}

// The samples before `end` have been given their kinds.
spec fn Divider.has_reached(self, end: Int) -> Bool {
  covers(@changes, end) and if @legs.last() is some(leg) { leg.span.end <= end }
}

fn Divider.add(edit self, track: Track, mark: Mark) {
  proved require @has_reached(@run_start) and @run_start <= mark.at
  claim @has_reached(@run_start) and @run_start <= mark.at

  if mark.has_crossed_bow { @crossings.push(mark.at) }
  @tack = mark.tack else @tack
  kind: Kind = if mark.reason is some(why) { :rejected(why) } else { :leg(@tack) }
  if kind != @run_kind {
    @end_run(track, mark.at)
    (@run_start, @run_kind) = (mark.at, kind)
  }
}

fn Divider.end_run(edit self, track: Track, end: Size) {
  proved require @has_reached(@run_start) and @run_start <= end
  claim @has_reached(end)

  if end == @run_start { return }
  if @run_kind is not :leg(_) {
    @changes.push(Change { at: @run_start, kind: @run_kind })
    return
  }

  var start = @run_start
  while start < end {
    invariant @has_reached(start) and start <= end

    unbroken = Span { start, end: min(end, track.unbroken_end(start)) }
    @settle(track, unbroken)
    start = unbroken.end
  }
}

// Rejects the start of some steady sailing, while the boat gets back up to speed, or all of it if
// that leaves too little for a leg.
fn Divider.settle(edit self, track: Track, steady: Span) {
  proved require @has_reached(steady.start)
  claim @has_reached(steady.end)

  (settled, end) = (track.opening(steady, settling_ms).end, steady.end)
  if settled < end and track.time_at(end - 1) - track.time_at(settled) >= min_leg_ms {
    @changes.push(Change { at: steady.start, kind: :rejected(:settling) })
    @add_leg(track, Stretch { span: Span { start: settled, end }, kind: @run_kind })
  } else {
    @changes.push(Change { at: steady.start, kind: :rejected(:too_short) })
  }
}

// A turn takes all that's between two legs, so a tack that stalls still counts as a tack.
fn Divider.add_leg(edit self, track: Track, leg: Stretch) {
  proved require @has_reached(leg.span.start) and @legs.last()?.span.end != leg.span.start
  claim @has_reached(leg.span.end)

  if @legs.last() is some(before) and @turn_between(track, before, leg) is some(turn) {
    @changes.truncate(@changes.partition_point(change => change.at < before.span.end))
    @changes.push(Change { at: before.span.end, kind: :turn(turn) })
  }

  @changes.push(Change { at: leg.span.start, kind: leg.kind })
  @legs.push(leg)
}

fn Divider.turn_between(self, track: Track, before: Stretch, after: Stretch) -> Turn? {
  (entry, exit) = (before.span.end - 1, after.span.start)
  if track.unbroken_end(entry) <= exit { return none }
  if track.time_at(exit) - track.time_at(entry) > max_turn_ms { return none }

  if before.kind != after.kind {
    crossed =
      @crossings.partition_point(at => at <= exit) - @crossings.partition_point(at => at <= entry)
    return if crossed % 2 == 1 { :tack } else { :gybe }
  }

  turned = degrees_apart(track.reading_at(entry).heading, track.reading_at(exit).heading)
  if turned >= min_course_change_degrees { :course_change } else { none }
}
