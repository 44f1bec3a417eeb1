// Follows the tack through the steady samples, which are those that are fit for a leg, however
// briefly, and at least 20° off the bow.
import ./judge { Mark }
import ./stretch { Stretch, Tack }
import ./track { Span }

// Each stretch has the kind of a leg on its samples' tack. The track has `size` samples.
pub fn steady_stretches(marks: [Mark], size: Size) -> List<Stretch> {
  var steady = List<Stretch>(), tack = Tack.starboard
  for number, mark in marks {
    tack = mark.tack else tack
    if not mark.is_steady { continue }
    span = Span { start: mark.at, end: marks.get(number + 1)?.at else size }
    steady.push(Stretch { span, kind: :leg(tack) })
  }

  steady
}

// Whether the tack changes more than once on the way from one leg to a later one.
pub fn changes_tack_twice(steady: [Stretch], before: Stretch, after: Stretch) -> Bool {
  first = steady.partition_point(each => each.span.end <= before.span.end)
  past = steady.partition_point(each => each.span.start < after.span.start)
  between = steady[first..past]
  changed = between.find_where(each => each.kind != before.kind) else return false
  between[changed..].any(each => each.kind != after.kind)
}
