// What's true of the divider's changes, and how `group` carries that over to the stretches.
part of divide

// The changes give kinds to the samples before `end`, and their legs and turns are as they should
// be.
spec fn are_sound(changes: [Change], track: Track, end: Int) -> Bool {
  covers(changes, end) and every number in 0..changes.size { is_sound(changes, track, end, number) }
}

spec fn is_sound(changes: [Change], track: Track, end: Int, number: Int) -> Bool {
  change = changes.get(number) else return false
  past = change_end(changes, number, end)
  match change.kind {
    :leg(_) => number > 0
      and changes[number - 1].kind is not :leg(_)
      and track.is_unbroken(change.at, past)
      and lasts(track, change.at, past - 1, 20_000)
    :turn(turn) => 0 < number < changes.size - 1
      and leads_from(turn, changes[number - 1].kind, changes[number + 1].kind)
      and is_prompt(track, change.at - 1, past)
    :rejected(_) => true
  }
}

spec fn turn_once(changes: [Change], steady: [Stretch]) -> Bool {
  every number in 1..changes.size - 1 {
    (before, turn, after) = (changes[number - 1], changes[number], changes[number + 1])
    if turn.kind is :turn(_) {
      change_once(steady, turn.at, after.at, before.kind, after.kind)
    }
  }
}

// The leg is still among the changes.
spec fn has_leg(changes: [Change], end: Int, found: FoundLeg) -> Bool {
  (leg, number) = (found.leg, found.number)
  number < changes.size
    and changes[number].at == leg.span.start
    and changes[number].kind == leg.kind
    and leg.kind is :leg(_)
    and change_end(changes, number, end) == leg.span.end
}

// The samples before `end` have been given their kinds.
spec fn Divider.has_reached(self, track: Track, end: Int) -> Bool {
  are_sound(@changes, track, end)
    and are_apart(@steady)
    and turn_once(@changes, @steady)
    and (if @last_leg is some(last) { has_leg(@changes, end, last) })
    and if @last_sailed_leg is some(sailed) {
      has_leg(@changes, end, sailed) and @last_leg is some(last) and sailed.number <= last.number
    }
}

// The kinds so far, and the run that's still open, agree with the marks.
spec fn Divider.has_followed(self, marks: [Mark], size: Int) -> Bool {
  @tack == last_tack(marks)
    and @run_kind is not :turn(_)
    and (every at in 0..@run_start { can_become(judged_kind(marks, at), kind_at(@changes, at)) })
    and every at in @run_start..size { judged_kind(marks, at) == @run_kind }
}

// The samples from `start` up to `end` got kinds that suit the run. An earlier one has kept its
// kind, unless a turn took it.
spec fn adds_run(now: Divider, was: Divider, start: Int, end: Int) -> Bool {
  now.run_start == was.run_start
    and now.run_kind == was.run_kind
    and now.tack == was.tack
    and now.steady == was.steady
    and (every at in 0..start {
      kind_at(now.changes, at) == kind_at(was.changes, at)
        or kind_at(now.changes, at) is some(:turn(_))
    })
    and every at in start..end { can_become(was.run_kind, kind_at(now.changes, at)) }
}

proof fn later_changes_dont_matter(changes: [Change], kept: Int, end: Int) {
  require 0 <= kept <= changes.size, every later in kept..changes.size { end <= changes[later].at }
  claim every at in 0..end { kind_at(changes[..kept], at) == kind_at(changes, at) }

  if kept < changes.size {
    later_changes_dont_matter(changes[..changes.size - 1], kept, end)
  }
}

spec fn are_grouped(stretches: [Stretch], changes: [Change], track: Track) -> Bool {
  are_in_sequence(stretches, track.size())
    and is_partition(stretches, track.size())
    and are_whole(stretches, track)
    and have_given_kinds(stretches, changes)
}

// A leg or a turn is neither split nor joined to another.
proof fn stays_as_it_is(
  stretches: [Stretch],
  changes: [Change],
  track: Track,
  position: Int,
  number: Int,
) {
  require are_sound(changes, track, track.size()), are_grouped(stretches, changes, track)
  require 0 <= position < stretches.size,
    number == change_for(changes, stretches[position].span.start)
  claim number >= 0 and stretches[position].kind == changes[number].kind
  claim if stretches[position].kind is not :rejected(_) {
    stretches[position].span.start == changes[number].at
      and stretches[position].span.end == change_end(changes, number, track.size())
  }

  (span, kind) = (stretches[position].span, stretches[position].kind)
  past = change_end(changes, number, track.size())
  kind_lasts(changes, track.size(), number)
  prove kind_at(changes, span.start) == kind
  if kind is :rejected(_) { return }

  // It has no break inside, so nothing could have split it, and its neighbors are of other kinds.
  prove track.is_unbroken(changes[number].at, past)
  if position > 0 {
    prove kind_at(changes, span.start - 1) == stretches[position - 1].kind
  }

  if position + 1 < stretches.size {
    prove kind_at(changes, span.end) == stretches[position + 1].kind
  }

  if number + 1 < changes.size {
    kind_lasts(changes, track.size(), number + 1)
    prove kind_at(changes, past) != kind
  }
}

proof fn soundness_carries_over(stretches: [Stretch], changes: [Change], track: Track) {
  require are_sound(changes, track, track.size()), are_grouped(stretches, changes, track)
  claim have_long_legs(stretches, track) and have_turns_between_legs(stretches, track)

  prove every position, stretch in stretches {
    match stretch.kind {
      :leg(_) => lasts(track, stretch.span.start, stretch.span.end - 1, 20_000)
      :turn(turn) => 0 < position < stretches.size - 1
        and leads_from(turn, stretches[position - 1].kind, stretches[position + 1].kind)
        and is_prompt(track, stretch.span.start - 1, stretch.span.end)
      :rejected(_) => true
    }
  } by {
    spec number = change_for(changes, stretch.span.start)
    stays_as_it_is(stretches, changes, track, position, number)
    if stretch.kind is :turn(_) {
      kind_lasts(changes, track.size(), number - 1)
      prove kind_at(changes, stretch.span.start - 1) == stretches[position - 1].kind
      prove kind_at(changes, stretch.span.end) == stretches[position + 1].kind
    }
  }
}

proof fn turns_stay_single(
  stretches: [Stretch],
  changes: [Change],
  track: Track,
  steady: [Stretch],
  marks: [Mark],
) {
  require are_sound(changes, track, track.size()), are_grouped(stretches, changes, track)
  require turn_once(changes, steady),
    are_apart(steady),
    hold_steady_samples(steady, marks, track.size())
  claim have_single_turns(stretches, marks)

  prove every position in 1..stretches.size - 1 {
    if stretches[position].kind is :turn(_) {
      is_one_turn(
        marks,
        stretches[position].span,
        stretches[position - 1].kind,
        stretches[position + 1].kind,
      )
    }
  } by {
    spec span = stretches[position].span
    spec number = change_for(changes, span.start)
    stays_as_it_is(stretches, changes, track, position, number)
    if stretches[position].kind is :turn(_) {
      kind_lasts(changes, track.size(), number - 1)
      kind_lasts(changes, track.size(), number + 1)
      prove kind_at(changes, span.start - 1) == stretches[position - 1].kind
      prove kind_at(changes, span.end) == stretches[position + 1].kind
    }
  }
}
