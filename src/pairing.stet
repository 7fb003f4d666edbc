// Pairs a night's charges with its bookings, one to one. It takes the assignment with the highest
// total score (scores.stet), and mends what the scores can't express (repairs.stet).
part proofs/pairing

import graph
import ./bare_rooms { Pins }
import ./bill { Charge, ChargeId }
import ./pairs { Labels, Pair }
import ./regrouping { Regrouping }
import ./repairs
import ./rooming { Booking, Player }
import ./rules
import ./scores { Standing }
import ./tonight { Tonight }
import ./trades { Trades }

pub spec fn has_distinct_bookings(pairs: [Pair]) -> Bool {
  every later in 0..pairs.size {
    every earlier in 0..later {
      if pairs[earlier].booking is some(first) and pairs[later].booking is some(second) {
        first.room != second.room
      }
    }
  }
}

// A regrouping's bookings aren't any charge's own, and aren't in another regrouping.
pub spec fn keeps_regroupings_apart(pairs: [Pair]) -> Bool {
  every first in pairs {
    every second in pairs {
      if first.regrouping is some(one) { rules.is_apart(one, second.booking, second.regrouping) }
    }
  }
}

pub spec fn are_apart(regroupings: [Frozen<Regrouping>]) -> Bool {
  every one in regroupings {
    every other in regroupings { rules.is_apart(one, none, other) }
  }
}

// A room with a booked player is only left out if other rooms have all the bookings.
pub spec fn leaves_no_room_out(pairs: [Pair], charges: [Charge], booked: [Booking]) -> Bool {
  every room in pairs {
    if room.booking is none
        and room.regrouping is none
        and rules.has_a_booked_player(room.charge, charges, booked) {
      are_all_slept_in(booked, pairs)
    }
  }
}

pub spec fn are_all_slept_in(booked: [Booking], pairs: [Pair]) -> Bool {
  every booking in booked {
    any room in pairs {
      rules.is_occupied(room.charge) and rules.stands_for(room.booking, room.regrouping, booking)
    }
  }
}

// Every room has a booking, and costs its rate or is part of an even swap.
pub spec fn costs_as_booked(pairs: [Pair]) -> Bool {
  every room in pairs {
    if rules.is_occupied(room.charge) {
      room.booking is some(booking)
        and (room.charge.amount == booking.rate or rules.is_even_swap(pairs))
    }
  }
}

// There's a pair for each charge, in the same order, which stands for what was booked or regrouped.
pub spec fn is_pairing_of(
  pairs: [Pair],
  booked: [Booking],
  charges: [Charge],
  regroupings: [Frozen<Regrouping>],
) -> Bool {
  pairs.size == charges.size
    and (every at in 0..charges.size { pairs[at].charge == charges[at] })
    and (if booked.all_distinct(booking => booking.room) { has_distinct_bookings(pairs) })
    and (if are_apart(regroupings) { keeps_regroupings_apart(pairs) })
    and (every one in pairs {
      (if one.booking is some(booking) { booked.has(booking) })
        and if one.regrouping is some(found) { regroupings.has(found) }
    })
    and leaves_no_room_out(pairs, charges, booked)
}

// What holds of a night's pairs, whichever moves are followed.
pub spec fn are_pairs_of(pairs: [Pair], charges: [Charge], bookings: [Booking]) -> Bool {
  pairs.size == charges.size
    and (every at in 0..charges.size { pairs[at].charge == charges[at] })
    and has_distinct_bookings(pairs)
    and keeps_regroupings_apart(pairs)
    and leaves_no_room_out(pairs, charges, bookings)
    and (every pair in pairs {
      (if pair.booking is some(booking) { bookings.has(booking) })
        and if pair.regrouping is some(one) {
          every booking in one.bookings { bookings.has(booking) }
        }
    })
    and if rules.has_the_booked_rooms(charges, bookings) { costs_as_booked(pairs) }
}

// Takes some of the night's charges, and returns a pair for each charge, in the same order.
// The trades' rooms and bookings are kept to each other, and the regroupings' are set aside. In a
// tie, a room gets the booking that's preferred for its number.
pub fn pair(
  tonight: Tonight,
  charges: [Charge],
  preferred: Labels,
  pins: Pins = Pins(),
  trades: Trades = Trades {},
  regroupings: [Frozen<Regrouping>] = [],
) -> List<Pair> {
  claim is_pairing_of(result, tonight.bookings, charges, regroupings)

  pair_by(tonight, charges, regroupings, (bookings, standings) => {
    costs = scores.costs_of(tonight, charges, standings, bookings, preferred, pins, trades)
    var proposed = graph.min_cost_assignment(charges.size, bookings.size, costs.cells)
    repairs.favor_the_cheaper(edit proposed, costs, charges, standings)
    repairs.return_upgrades(edit proposed, costs, charges, bookings, standings)
    List.filled_by(charges.size, row => {
      if proposed[row] is some(column) and costs.allows(row, column) { Int(column) } else { none }
    })
  })
}

// The same, where the bookings are already chosen. `labels` has each charge's.
pub fn pair_as(
  tonight: Tonight,
  charges: [Charge],
  labels: Map<ChargeId, Text>,
  regroupings: [Frozen<Regrouping>],
) -> List<Pair> {
  claim is_pairing_of(result, tonight.bookings, charges, regroupings)

  pair_by(tonight, charges, regroupings, (bookings, _) => charges.map(charge => {
    label = try labels.get(charge.id)
    bookings.find_where(booking => booking.room == label)
  }))
}

// `propose` gets the bookings that aren't set aside, and returns the position of each charge's.
fn pair_by(
  tonight: Tonight,
  charges: [Charge],
  regroupings: [Frozen<Regrouping>],
  propose: fn([Booking], [Standing]) -> List<Int?>,
) -> List<Pair> {
  claim is_pairing_of(result, tonight.bookings, charges, regroupings)

  by_room = regrouping.by_room(regroupings)
  regrouped =
    charges.map(charge => if charge.is_occupied_room() { by_room.get(charge) } else { none })
  bookings = outside(tonight.bookings, regrouped)
  standings = scores.standings_of(tonight, charges, regrouped)
  var holders = holders_of(propose(bookings, standings), charges.size, bookings.size)
  repairs.house_the_present(edit holders, charges, standings)
  pairs = List.filled_by(charges.size, row => {
    Pair(charges[row], booking_of(row, holders, bookings), regrouped[row])
  })

  prove every row in 0..charges.size {
    (pairs[row].booking is none) == not holders.has(row)
      and if pairs[row].booking is some(booking) {
        any column in 0..bookings.size { holders[column] == row and bookings[column] == booking }
      }
  }

  prove every row in 0..charges.size {
    if regrouped[row] is some(one) { regroupings.has(one) and rules.is_occupied(charges[row]) }
  }

  proof held_bookings_are_distinct(pairs, holders, bookings)
  proof all_are_held(pairs, holders, bookings, regrouped, tonight.bookings)
  pairs
}

fn booking_of(row: Int, holders: [Int?], bookings: [Booking]) -> Booking? {
  holders.find(row).map(column => bookings[column])
}

// For each booking, the row of its charge. A charge has one booking at most.
pub spec fn are_holders(holders: [Int?], rows: Int) -> Bool {
  every column, holder in holders {
    if holder is some(row) {
      0 <= row < rows
        and every other in 0..holders.size { other == column or holders[other] != row }
    }
  }
}

// A booking has a place for one charge only, so it can't stand for two, whatever is proposed.
fn holders_of(proposed: [Int?], rows: Size, columns: Size) -> List<Int?> {
  claim result.size == columns and are_holders(result, rows)

  var holders = List<Int?>()
  holders.grow_to(columns, none)
  for row in 0..rows {
    if proposed[row] is some(column) { holders[column] = row }
  }

  holders
}

// The bookings that aren't in any of these regroupings.
fn outside(booked: [Booking], regrouped: [Frozen<Regrouping>?]) -> List<Booking> {
  claim if booked.all_distinct(booking => booking.room) {
    result.all_distinct(booking => booking.room)
  }

  claim every booking in result { booked.has(booking) and not is_set_aside(booking, regrouped) }
  claim every booking in booked { result.has(booking) or is_set_aside(booking, regrouped) }

  var set_aside = Set<Text>()
  for found in regrouped {
    if found is some(one) { set_aside.extend(one.bookings.map(booking => booking.room)) }
  }

  booked.filter(booking => not set_aside.has(booking.room))
}

spec fn is_set_aside(booking: Booking, regrouped: [Frozen<Regrouping>?]) -> Bool {
  any found in regrouped {
    found is some(one) and any own in one.bookings { own.room == booking.room }
  }
}
