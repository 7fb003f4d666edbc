// Pairs a night one to one, and keeps the players who only traded beds to each other's bookings.
// Moves are weighed against that.
part proofs/baseline

import ./bare_rooms { Pins }
import ./bill { Charge }
import ./pairing { are_pairs_of }
import ./pairs { Pair, labels_by_number }
import ./parties { Party }
import ./regrouping { Regrouping }
import ./rooming { Booking }
import ./rules
import ./tonight { Tonight }
import ./trades { Trades }

pub type Baseline {
  pub readonly tonight: read Tonight,
  pub readonly charges: [Charge],
  pub readonly pairs: List<Pair>,
  pub readonly parties: List<Party>,  // There are none if the bill has just the booked rooms.
  pub readonly trades: Trades,
  pins: read Pins,
}
  claim are_pairs_of(@pairs, @charges, @tonight.bookings)
  claim divide(@parties, @tonight.bookings)
  claim if rules.has_the_booked_rooms(@charges, @tonight.bookings) { @parties.is_empty() }

// The parties have only these bookings, and none of them twice.
pub spec fn divide(linked: [Party], bookings: [Booking]) -> Bool {
  parties.are_apart(linked) and every party in linked {
    every booking in party.bookings { bookings.has(booking) }
  }
}

// Takes some of the night's charges.
pub fn Baseline.new(tonight: Tonight, charges: [Charge], pins: Pins) -> Baseline {
  claim result.tonight.bookings == tonight.bookings and result.charges == charges

  var pairs = pairing.pair(tonight, charges, tonight.last_night.preferred, pins)
  proof booked_rooms_fill_the_bookings(pairs, charges, tonight.bookings)
  var linked = List<Party>(), traded = Trades {}
  if not fills_the_bookings(pairs, charges, tonight.bookings, pins) {
    linked = parties.find(tonight.bookings, charges)
    traded = trades.find(linked, pairs, tonight.terms)
    if not traded.are_kept_by(pairs) {
      pairs = pairing.pair(tonight, charges, tonight.last_night.preferred, pins, traded)
    }
  }

  Baseline { tonight, charges, pairs, parties: linked, trades: traded, pins }
}

// Pairs the night again with some regroupings set aside. In a tie, a room keeps the booking it had.
// Around a spread that's last night's, if any, since the extra room may have pushed it out tonight.
pub fn Baseline.pair_around(self, regroupings: [Frozen<Regrouping>]) -> List<Pair> {
  claim if regroupings.is_empty() {
    result == @pairs
  } else {
    pairing.is_pairing_of(result, @tonight.bookings, @charges, regroupings)
  }

  if regroupings.is_empty() { return @pairs }
  var preferred = labels_by_number(@pairs)
  if regroupings.any(one => one.is_spread()) {
    for number, label in @tonight.last_night.preferred { preferred[number] = label }
  }

  pairing.pair(@tonight, @charges, preferred, @pins, @trades, regroupings)
}

// The bill has just the rooms that were booked, so at most the players have traded them.
fn fills_the_bookings(pairs: [Pair], charges: [Charge], bookings: [Booking], pins: Pins) -> Bool {
  claim if rules.has_the_booked_rooms(charges, bookings) and pairing.costs_as_booked(pairs) {
    result
  }

  billed = types_and_prices(charges, pins)
  booked = bookings.map(booking => (booking.room_type, booking.rate.units))
  proof booked_rooms_have_types(charges, bookings)
  have_same_items(billed, booked)
    and pairs.all(pair => pair.booking is not none or not pair.charge.is_occupied_room())
}

fn types_and_prices(charges: [Charge], pins: Pins) -> List<(Text, Int)> {
  spec rooms = charges.filter(charge => rules.is_occupied(charge))
  claim if every room in rooms { room.room_type != "" } {
    identical(result, rooms.map(room => (room.room_type, room.amount.units)))
  }

  charges
    .filter(charge => charge.is_occupied_room())
    .map(room => (bare_rooms.type_of(room, pins.get(room.id)), room.amount.units))
}

fn have_same_items(one: [(Text, Int)], other: [(Text, Int)]) -> Bool {
  claim if is_permutation(one, other) { result }

  one.sorted() == other.sorted()
}
