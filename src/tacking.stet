// Follows the tack through the steady samples, which are those that are fit for a leg, however
// briefly, and at least 20° off the bow.
part proofs/tacking

import ./judge { Mark, are_in_order, last_tack, steady_kind }
import ./stretch { Kind, Stretch, Tack }
import ./track { Span }

// Once a steady sample in the span is off the tack of the leg before, it and every later one are on
// the tack of the leg after.
pub spec fn is_one_turn(marks: [Mark], span: Span, before: Kind, after: Kind) -> Bool {
  every later in span.start..span.end {
    every earlier in span.start..=later {
      (steady_kind(marks, earlier) else before) == before
        or (steady_kind(marks, later) else after) == after
    }
  }
}

// Each stretch has the kind of a leg on its samples' tack. The track has `size` samples.
pub fn steady_stretches(marks: [Mark], size: Size) -> List<Stretch> {
  proved require are_in_order(marks, 0, size)
  claim are_apart(result) and hold_steady_samples(result, marks, size)

  var steady = List<Stretch>(), tack = Tack.starboard
  for number, mark in marks {
    invariant tack == last_tack(marks[..number]) and are_apart(steady)
    invariant every each in steady { each.span.end <= (marks.get(number)?.at else size) }
    invariant hold_steady_samples(steady, marks, marks.get(number)?.at else size)

    tack = mark.tack else tack
    if not mark.is_steady { continue }
    span = Span { start: mark.at, end: marks.get(number + 1)?.at else size }
    steady.push(Stretch { span, kind: :leg(tack) })
  }

  steady
}

// Whether the tack changes more than once on the way from one leg to a later one.
pub fn changes_tack_twice(steady: [Stretch], before: Stretch, after: Stretch) -> Bool {
  proved require are_apart(steady)
  claim result != change_once(steady, before.span.end, after.span.start, before.kind, after.kind)

  between = overlapping(steady, before.span.end, after.span.start)
  changed = between.find_where(each => each.kind != before.kind) else return false
  between[changed..].any(each => each.kind != after.kind)
}

pub fn is_mostly_steady(steady: [Stretch], span: Span) -> Bool {
  samples = overlapping(steady, span.start, span.end)
    .sum(each => min(each.span.end, span.end) - max(each.span.start, span.start))
  2 * samples > span.end - span.start
}

fn overlapping(steady: [Stretch], start: Size, end: Size) -> [Stretch] {
  first = steady.partition_point(each => each.span.end <= start)
  past = steady.partition_point(each => each.span.start < end)
  steady[first..past]
}
