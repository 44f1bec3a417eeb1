// The legs, turns and rejected stretches that a log is divided into.
part proofs/stretch

import ./track { Span, Track }

// The side that the wind comes over.
pub type Tack = port | starboard

pub table Turn  | label: Str {
  tack          | "tack"
  gybe          | "gybe"
  course_change | "course change"
}

pub table Reason | label: Str {
  no_setup       | "no setup named"
  knocked_down   | "knocked down"
  stopped        | "stopped"
  calm           | "calm"
  head_to_wind   | "head to wind"
  swerving       | "unsteady"
  settling       | "settling"
  too_short      | "too short"
}

pub type Kind = leg(Tack) | turn(Turn) | rejected(Reason)

pub fn Kind.label(self) -> Text {
  match self {
    :leg(tack) => "{tack.name} leg"
    :turn(turn) => turn.label
    :rejected(reason) => "rejected: {reason.label}"
  }
}

pub data Stretch { span: Span, kind: Kind }

// Each of the first `size` samples is in exactly one stretch, and no stretch goes past them.
pub spec fn is_partition(stretches: [Stretch], size: Int) -> Bool {
  (every stretch in stretches { stretch.span.end <= size }) and every at in 0..size {
    stretches.count(each => each.span.start <= at < each.span.end) == 1
  }
}

// No stretch has a gap or a change of setup inside it.
pub spec fn are_unbroken(stretches: [Stretch], track: Track) -> Bool {
  every stretch in stretches { track.is_unbroken(stretch.span.start, stretch.span.end) }
}

// Each leg lasts 20 seconds or more, from its first sample to its last.
pub spec fn have_long_legs(stretches: [Stretch], track: Track) -> Bool {
  every stretch in stretches {
    if stretch.kind is :leg(_) {
      lasts(track, stretch.span.start, stretch.span.end - 1, 20_000)
    }
  }
}

pub spec fn lasts(track: Track, first: Int, last: Int, ms: Int) -> Bool {
  0 <= first <= last < track.size() and track.times[last] - track.times[first] >= ms
}

// Each turn leads from one leg to the next in at most 90 seconds, with no gap or change of setup.
pub spec fn have_turns_between_legs(stretches: [Stretch], track: Track) -> Bool {
  every number, stretch in stretches {
    if stretch.kind is :turn(turn) {
      0 < number < stretches.size - 1
        and leads_from(turn, stretches[number - 1].kind, stretches[number + 1].kind)
        and is_prompt(track, stretch.span.start - 1, stretch.span.end)
    }
  }
}

// A tack or a gybe changes the side that the wind is on, and a course change doesn't.
pub spec fn leads_from(turn: Turn, before: Kind, after: Kind) -> Bool {
  before is :leg(_) and after is :leg(_) and (before == after) == (turn is :course_change)
}

pub spec fn is_prompt(track: Track, entry: Int, exit: Int) -> Bool {
  0 <= entry <= exit < track.size()
    and track.is_unbroken(entry, exit + 1)
    and track.times[exit] - track.times[entry] <= 90_000
}

// The samples are of this kind from `at` until the next change.
pub data Change { at: Size, kind: Kind }

// The changes give a kind to each of the first `size` samples, in order.
pub spec fn covers(changes: [Change], size: Int) -> Bool {
  (if changes.is_empty() { size == 0 } else { changes[0].at == 0 })
    and (every change in changes { change.at < size })
    and every later in 0..changes.size {
      every earlier in 0..later { changes[earlier].at < changes[later].at }
    }
}

// The kind that a sample was given, by the last change at or before it.
pub spec fn kind_at(changes: [Change], at: Int) -> Kind? {
  last = changes.last() else return none
  if last.at <= at { last.kind } else { kind_at(changes[..changes.size - 1], at) }
}

// Each stretch starts where the one before it ends.
pub spec fn are_in_sequence(stretches: [Stretch], size: Int) -> Bool {
  (stretches.last()?.span.end else 0) == size and every number, stretch in stretches {
    stretch.span.start == if number == 0 { 0 } else { stretches[number - 1].span.end }
  }
}

pub spec fn have_given_kinds(stretches: [Stretch], changes: [Change]) -> Bool {
  every stretch in stretches {
    every at in stretch.span.start..stretch.span.end { kind_at(changes, at) == stretch.kind }
  }
}

// Only a gap or a change of setup parts two stretches of one kind.
pub spec fn are_whole(stretches: [Stretch], track: Track) -> Bool {
  every number in 1..stretches.size {
    stretches[number - 1].kind != stretches[number].kind
      or track.breaks_at(stretches[number].span.start)
  }
}

// Joins neighboring samples of one kind into stretches.
pub fn group(track: Track, changes: [Change]) -> List<Stretch> {
  proved require covers(changes, track.size())
  claim is_partition(result, track.size()) and are_in_sequence(result, track.size())
  claim are_unbroken(result, track) and are_whole(result, track)
  claim have_given_kinds(result, changes)

  var distinct = copy changes
  distinct.dedup_by(change => change.kind)
  proof repeats_add_nothing(changes, track.size())

  var stretches = List<Stretch>(), start: Size = 0, next: Size = 0
  while start < track.size() {
    invariant next <= distinct.size and (next == 0) == (start == 0) and start <= track.size()
    invariant next == 0
      or distinct[next - 1].at < start and stretches.last()?.kind == distinct[next - 1].kind
    invariant start == track.size() or track.breaks_at(start) or distinct.get(next)?.at == start
    invariant is_partition(stretches, start) and are_in_sequence(stretches, start)

    if distinct.get(next)?.at == start { next += 1 }
    end = min(track.unbroken_end(start), distinct.get(next)?.at else track.size())
    proof kind_lasts(distinct, track.size(), next - 1)
    stretches.push(Stretch { span: Span { start, end }, kind: distinct[next - 1].kind })
    start = end
  }

  stretches
}
