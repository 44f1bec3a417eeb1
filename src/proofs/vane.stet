// A lemma about the legs that count toward an estimate.
part of vane

proof fn counts_only_beside_tacks(
  track: Track,
  stretches: [Stretch],
  is_counted: [Bool],
  tack: Tack,
) {
  require every leg, is_used in is_counted { not is_used or adjoins_tack(stretches, leg) }
  claim range_list(0, stretches.size)
      .sum(at => counted_time(track, stretches, is_counted, at, tack))
    <= time_beside_tacks(track, stretches, tack)
}
