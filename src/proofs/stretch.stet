// Lemmas about a list of changes.
part of stretch

// Where the samples that get this change's kind end.
pub spec fn change_end(changes: [Change], number: Int, size: Int) -> Int {
  changes.get(number + 1)?.at else size
}

pub proof fn kind_lasts(changes: [Change], size: Int, number: Int) {
  require covers(changes, size), 0 <= number < changes.size
  claim every at in changes[number].at..change_end(changes, number, size) {
    kind_at(changes, at) == changes[number].kind
  }

  if number < changes.size - 1 {
    kind_lasts(changes[..changes.size - 1], changes[changes.size - 1].at, number)
  }
}

spec fn without_repeats(changes: [Change]) -> [Change] { changes.deduped_by(change => change.kind) }

proof fn repeats_add_nothing(changes: [Change], size: Int) {
  require covers(changes, size)
  claim covers(without_repeats(changes), size)
  claim without_repeats(changes).last()?.kind == changes.last()?.kind
  claim every number in 1..without_repeats(changes).size {
    without_repeats(changes)[number - 1].kind != without_repeats(changes)[number].kind
  }

  claim every at in 0..size {
    kind_at(without_repeats(changes), at) == kind_at(changes, at)
  }

  if changes.last() is some(last) { repeats_add_nothing(changes[..changes.size - 1], last.at) }
}

// The number of the change that gives this sample its kind.
pub spec fn change_for(changes: [Change], at: Int) -> Int {
  claim -1 <= result < changes.size
  claim result == -1 or changes[result].at <= at
  claim every later in result + 1..changes.size { at < changes[later].at }

  last = changes.last() else return -1
  if last.at <= at { changes.size - 1 } else { change_for(changes[..changes.size - 1], at) }
}
