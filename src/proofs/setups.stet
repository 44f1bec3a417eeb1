// Lemmas about adding up a setup's entries.
part of setups

proof fn adds_in_turn(credit: Credit, entries: [Entry], middle: Int, end: Int, key: Text) {
  require 0 <= middle <= end <= entries.size
  claim identical(
    credit.plus_own(entries[..end], key),
    credit.plus_own(entries[..middle], key).plus_own(entries[middle..end], key),
  )

  if middle < end { adds_in_turn(credit, entries, middle, end - 1, key) }
}

proof fn others_add_nothing(credit: Credit, entries: [Entry], key: Text) {
  claim entries.any(entry => key_of(entry.setup) == key)
    or identical(credit.plus_own(entries, key), credit)
}
