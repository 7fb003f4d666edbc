// Lemmas for the claims of pairing.pair.
part of pairing

proof fn held_bookings_are_distinct(pairs: [Pair], holders: [Int?], bookings: [Booking]) {
  require holders.size == bookings.size
  require every row in 0..pairs.size {
    if pairs[row].booking is some(booking) {
      any column in 0..bookings.size { holders[column] == row and bookings[column] == booking }
    }
  }

  claim if bookings.all_distinct(booking => booking.room) { has_distinct_bookings(pairs) }
}

proof fn all_are_held(
  pairs: [Pair],
  holders: [Int?],
  bookings: [Booking],
  regrouped: [Frozen<Regrouping>?],
  booked: [Booking],
) {
  require holders.size == bookings.size
    and regrouped.size == pairs.size
    and are_holders(holders, pairs.size)
  require every booking in booked { bookings.has(booking) or is_set_aside(booking, regrouped) }
  require every row in 0..pairs.size {
    pairs[row].regrouping == regrouped[row]
      and (regrouped[row] is none or rules.is_occupied(pairs[row].charge))
  }

  require every column, holder in holders {
    if holder is some(row) { pairs[row].booking == bookings[column] }
  }

  claim if every holder in holders {
    holder is some(row) and rules.is_occupied(pairs[row].charge)
  } {
    are_all_slept_in(booked, pairs)
  }
}
