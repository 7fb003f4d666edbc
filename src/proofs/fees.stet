// A lemma for the claims of fees.waive_free_nights.
part of fees

proof fn waiving_leaves_the_nights_slept(before: [Entry], after: [Entry]) {
  require before.size == after.size,
    every at in 0..before.size { is_same_or_waived(before[at], after[at]) }
  claim rules.nights_slept(after) == rules.nights_slept(before)

  sum_same(
    range_list(0, before.size),
    at => rules.nights_added(after, at),
    at => rules.nights_added(before, at),
  )
}
