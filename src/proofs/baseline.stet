// Lemmas for the claims of Baseline.
part of baseline

spec fn is_housed(pair: Pair) -> Bool {
  rules.is_occupied(pair.charge) and pair.booking is not none
}

spec fn rate_if_housed(pair: Pair) -> Int {
  if rules.is_occupied(pair.charge) and pair.booking is some(booking) {
    booking.rate.units
  } else {
    0
  }
}

spec fn amount_if_occupied(charge: Charge) -> Int {
  if rules.is_occupied(charge) { charge.amount.units } else { 0 }
}

// There are as many rooms as bookings, so none can be left out. Then they have all the bookings
// between them, so their prices differ from those by nothing in all.
proof fn booked_rooms_fill_the_bookings(pairs: [Pair], charges: [Charge], bookings: [Booking]) {
  require pairs.size == charges.size,
    every at in 0..charges.size { pairs[at].charge == charges[at] }
  require bookings.all_distinct(booking => booking.room)
  require pairing.has_distinct_bookings(pairs), pairing.leaves_no_room_out(pairs, charges, bookings)
  require every pair in pairs {
    pair.regrouping is none and if pair.booking is some(booking) { bookings.has(booking) }
  }

  claim if rules.has_the_booked_rooms(charges, bookings) { pairing.costs_as_booked(pairs) }

  if not rules.has_the_booked_rooms(charges, bookings) { return }
  same_rooms(charges, bookings)
  all_are_housed(pairs, charges, bookings)
  rates_add_up(pairs, bookings)

  surpluses_add_up(pairs)

  // A room at another rate than its booking's is of another type, so the bill shows a move.
  prove every pair in pairs {
    if rules.surplus(pair.charge, pair.booking) != 0 {
      rules.shows_a_move(pair.charge, pair.booking)
    }
  }
}

proof fn same_rooms(charges: [Charge], bookings: [Booking]) {
  require rules.has_the_booked_rooms(charges, bookings)
  claim charges.count(charge => rules.is_occupied(charge)) == bookings.size
  claim charges.sum(charge => amount_if_occupied(charge))
    == bookings.sum(booking => booking.rate.units)
  claim every room in charges {
    if rules.is_occupied(room) {
      any booking in bookings {
        booking.room_type == room.room_type and booking.rate == room.amount
      }
    }
  }

  billed = charges
    .filter(charge => rules.is_occupied(charge))
    .map(room => (room.room_type, room.amount.units))
  booked = bookings.map(booking => (booking.room_type, booking.rate.units))
  permutation_sum(billed, booked, kind => kind.1)
}

proof fn booked_rooms_have_types(charges: [Charge], bookings: [Booking]) {
  claim if rules.has_the_booked_rooms(charges, bookings) {
    every room in charges { not rules.is_occupied(room) or room.room_type != "" }
  }

  if rules.has_the_booked_rooms(charges, bookings) { same_rooms(charges, bookings) }
}

proof fn all_are_housed(pairs: [Pair], charges: [Charge], bookings: [Booking]) {
  require bookings.all_distinct(booking => booking.room)
  require pairing.leaves_no_room_out(pairs, charges, bookings)
  require pairs.count(pair => rules.is_occupied(pair.charge)) == bookings.size
  require every pair in pairs {
    pair.regrouping is none
      and if rules.is_occupied(pair.charge) {
        rules.has_a_booked_player(pair.charge, charges, bookings)
      }
  }

  claim every pair in pairs { is_housed(pair) == rules.is_occupied(pair.charge) }

  if pairs.find_where(pair => rules.is_occupied(pair.charge) and pair.booking is none) is some(at) {
    others = pairs.without(at).filter(pair => rules.is_occupied(pair.charge))
    prove every booking in bookings {
      any other in pairs.without(at) {
        rules.is_occupied(other.charge) and other.booking == booking
      }
    }

    pigeonhole(bookings, booking => some(booking), others.map(other => other.booking))
  }
}

proof fn rates_add_up(pairs: [Pair], bookings: [Booking]) {
  require pairing.has_distinct_bookings(pairs)
  require every pair in pairs {
    if pair.booking is some(booking) { bookings.has(booking) }
  }

  decreases pairs.size
  claim pairs.count(pair => is_housed(pair)) <= bookings.size
  claim if pairs.count(pair => is_housed(pair)) == bookings.size {
    pairs.sum(pair => rate_if_housed(pair)) == bookings.sum(booking => booking.rate.units)
  }

  last = pairs.last() else return
  rest = pairs[..pairs.size - 1]
  if is_housed(last) and last.booking is some(booking) and bookings.find(booking) is some(at) {
    rates_add_up(rest, bookings.without(at))
  } else {
    rates_add_up(rest, bookings)
  }
}

proof fn surpluses_add_up(pairs: [Pair]) {
  require every pair in pairs {
    rules.surplus(pair.charge, pair.booking)
      == amount_if_occupied(pair.charge) - rate_if_housed(pair)
  }

  decreases pairs.size
  claim pairs.sum(pair => rules.surplus(pair.charge, pair.booking))
    == pairs.sum(pair => amount_if_occupied(pair.charge)) - pairs.sum(pair => rate_if_housed(pair))

  if not pairs.is_empty() { surpluses_add_up(pairs[..pairs.size - 1]) }
}
