// Lemmas for the claims of swaps.cost_neutral_rooms.
part of swaps

proof fn all_marked(pairs: [Pair], marks: [Bool]) {
  require marks.size == pairs.size
  require every at, pair in pairs { marks[at] == (rules.surplus(pair.charge, pair.booking) != 0) }
  claim marked_surplus(pairs, marks) == pairs.sum(pair => rules.surplus(pair.charge, pair.booking))
}

proof fn marking_one(pairs: [Pair], marks: [Bool], at: Int) {
  require marks.size == pairs.size and 0 <= at < pairs.size and not marks[at]
  claim marked_surplus(pairs, marks.with_item_at(at, true))
    == marked_surplus(pairs, marks) + rules.surplus(pairs[at].charge, pairs[at].booking)
}
