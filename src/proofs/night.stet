// A lemma for the claims of night.settle.
part of night

proof fn balanced_rooms_cost_nothing(pairs: [Pair], marks: [Bool], entries: [Entry]) {
  require entries.size == pairs.size and swaps.marked_surplus(pairs, marks) == 0
  require every at, entry in entries {
    rules.paid_above_booking(entry) <= swaps.surplus_if_marked(pairs, marks, at)
  }

  claim entries.sum(entry => rules.paid_above_booking(entry)) <= 0

  prove entries.sum(entry => rules.paid_above_booking(entry))
    == range_list(0, entries.size).sum(at => rules.paid_above_booking(entries[at]))
}
