// How the steady stretches stand for the marks that they came from.
part of tacking

pub spec fn are_apart(steady: [Stretch]) -> Bool {
  every later in 0..steady.size {
    every earlier in 0..later { steady[earlier].span.end <= steady[later].span.start }
  }
}

// Each steady sample before `end` is in a stretch that has its tack.
pub spec fn hold_steady_samples(steady: [Stretch], marks: [Mark], end: Int) -> Bool {
  every at in 0..end {
    if steady_kind(marks, at) is some(kind) {
      any each in steady { each.span.start <= at < each.span.end and each.kind == kind }
    }
  }
}

// `is_one_turn`, of whole stretches.
pub spec fn change_once(
  steady: [Stretch],
  start: Int,
  end: Int,
  before: Kind,
  after: Kind,
) -> Bool {
  every later in 0..steady.size {
    every earlier in 0..=later {
      if start < steady[earlier].span.end and steady[later].span.start < end {
        steady[earlier].kind == before or steady[later].kind == after
      }
    }
  }
}
