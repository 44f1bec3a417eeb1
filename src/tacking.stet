// Follows the tack through the steady samples, which are those that are fit for a leg, however
// briefly, and at least 20° off the bow.
import ./judge { Mark }
import ./stretch { Stretch, Tack }
import ./track { Span }

// Each stretch has the kind of a leg on its samples' tack. The track has `size` samples.
pub fn steady_stretches(marks: [Mark], size: Size) -> List<Stretch> {
  var steady = List<Stretch>(), tack = Tack.starboard
  for number, mark in marks {
    tack = mark.tack else tack
    if not mark.is_steady { continue }
    span = Span { start: mark.at, end: marks.get(number + 1)?.at else size }
    steady.push(Stretch { span, kind: :leg(tack) })
  }

  steady
}

// Whether the tack changes more than once on the way from one leg to a later one.
pub fn changes_tack_twice(steady: [Stretch], before: Stretch, after: Stretch) -> Bool {
  between = overlapping(steady, before.span.end, after.span.start)
  changed = between.find_where(each => each.kind != before.kind) else return false
  between[changed..].any(each => each.kind != after.kind)
}

pub fn is_mostly_steady(steady: [Stretch], span: Span) -> Bool {
  samples = overlapping(steady, span.start, span.end)
    .sum(each => min(each.span.end, span.end) - max(each.span.start, span.start))
  2 * samples > span.end - span.start
}

fn overlapping(steady: [Stretch], start: Size, end: Size) -> [Stretch] {
  first = steady.partition_point(each => each.span.end <= start)
  past = steady.partition_point(each => each.span.start < end)
  steady[first..past]
}
