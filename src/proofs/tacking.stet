// How the steady stretches stand for the marks that they came from.
part of tacking

pub spec fn are_apart(steady: [Stretch]) -> Bool {
  every later in 0..steady.size {
    every earlier in 0..later { steady[earlier].span.end <= steady[later].span.start }
  }
}

// Each steady sample before `end` is in a stretch that has its tack.
pub spec fn hold_steady_samples(steady: [Stretch], marks: [Mark], end: Int) -> Bool {
  every at in 0..end {
    if steady_kind(marks, at) is some(kind) {
      any each in steady { each.span.start <= at < each.span.end and each.kind == kind }
    }
  }
}

// `is_one_turn`, of whole stretches.
pub spec fn change_once(
  steady: [Stretch],
  start: Int,
  end: Int,
  before: Kind,
  after: Kind,
) -> Bool {
  every later in 0..steady.size {
    every earlier in 0..=later {
      if start < steady[earlier].span.end and steady[later].span.start < end {
        steady[earlier].kind == before or steady[later].kind == after
      }
    }
  }
}

proof fn mark_lasts(marks: [Mark], size: Int, number: Int) {
  require are_in_order(marks, 0, size), 0 <= number < marks.size
  claim every at in marks[number].at..(marks.get(number + 1)?.at else size) {
    steady_kind(marks, at)
      == if marks[number].is_steady { some(Kind.leg(last_tack(marks[..number + 1]))) } else { none }
  }

  if number < marks.size - 1 {
    mark_lasts(marks[..marks.size - 1], marks[marks.size - 1].at, number)
  }
}

proof fn none_before_the_marks(marks: [Mark], size: Int) {
  require are_in_order(marks, 0, size)
  claim every at in 0..(marks.first()?.at else size) { steady_kind(marks, at) is none }

  if marks.last() is some(last) { none_before_the_marks(marks[..marks.size - 1], last.at) }
}
