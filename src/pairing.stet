// Pairs a night's charges with its bookings, one to one. It takes the assignment with the highest
// total score (scores.stet), and mends what the scores can't express (repairs.stet).
part proofs/pairing

import graph
import ./bill { Charge }
import ./pairs { Pair }
import ./regrouping { Regrouping }
import ./rooming { Booking, Player }
import ./rules
import ./scores { Costs, Standing }
import ./terms { Terms }
import ./trades { Trades }

pub spec fn has_distinct_bookings(pairs: [Pair]) -> Bool {
  every later in 0..pairs.size {
    every earlier in 0..later {
      if pairs[earlier].booking is some(first) and pairs[later].booking is some(second) {
        first.room != second.room
      }
    }
  }
}

// A regrouping's bookings aren't any charge's own, and aren't in another regrouping.
pub spec fn keeps_regroupings_apart(pairs: [Pair]) -> Bool {
  every first in pairs {
    every second in pairs {
      if first.regrouping is some(one) { rules.is_apart(one, second.booking, second.regrouping) }
    }
  }
}

pub spec fn are_apart(regroupings: [Frozen<Regrouping>]) -> Bool {
  every one in regroupings {
    every other in regroupings { rules.is_apart(one, none, other) }
  }
}

// A room with a booked player is only left out if other rooms have all the bookings.
pub spec fn leaves_no_room_out(pairs: [Pair], charges: [Charge], booked: [Booking]) -> Bool {
  every room in pairs {
    if room.booking is none
        and room.regrouping is none
        and rules.has_a_booked_player(room.charge, charges, booked) {
      are_all_slept_in(booked, pairs)
    }
  }
}

pub spec fn are_all_slept_in(booked: [Booking], pairs: [Pair]) -> Bool {
  every booking in booked {
    any room in pairs {
      rules.is_occupied(room.charge) and rules.stands_for(room.booking, room.regrouping, booking)
    }
  }
}

// Every room has a booking, and costs its rate or is part of an even swap.
pub spec fn costs_as_booked(pairs: [Pair]) -> Bool {
  every room in pairs {
    if rules.is_occupied(room.charge) {
      room.booking is some(booking)
        and (room.charge.amount == booking.rate or rules.is_even_swap(pairs))
    }
  }
}

// There's a pair for each charge, in the same order, which stands for what was booked or regrouped.
pub spec fn is_pairing_of(
  pairs: [Pair],
  booked: [Booking],
  charges: [Charge],
  regroupings: [Frozen<Regrouping>],
) -> Bool {
  pairs.size == charges.size
    and (every at in 0..charges.size { pairs[at].charge == charges[at] })
    and (if booked.all_distinct(booking => booking.room) { has_distinct_bookings(pairs) })
    and (if are_apart(regroupings) { keeps_regroupings_apart(pairs) })
    and (every one in pairs {
      (if one.booking is some(booking) { booked.has(booking) })
        and if one.regrouping is some(found) { regroupings.has(found) }
    })
    and leaves_no_room_out(pairs, charges, booked)
}

// Takes one night's bookings and charges, and returns a pair for each charge, in the same order.
// The trades' rooms and bookings are kept to each other, and the regroupings' are set aside.
pub fn pair(
  booked: [Booking],
  charges: [Charge],
  earlier_pairs: [Pair],
  terms: Terms,
  trades: Trades = Trades {},
  regroupings: [Frozen<Regrouping>] = [],
) -> List<Pair> {
  claim is_pairing_of(result, booked, charges, regroupings)

  pair_by(booked, charges, regroupings, (bookings, standings) => {
    costs = scores.costs_of(charges, standings, bookings, booked, earlier_pairs, terms, trades)
    var proposed = graph.min_cost_assignment(charges.size, bookings.size, costs.cells)
    favor_the_cheaper(edit proposed, costs, charges, standings)
    return_upgrades(edit proposed, costs, charges, bookings, standings)
    List.filled_by(charges.size, row => {
      if proposed[row] is some(column) and costs.allows(row, column) { Int(column) } else { none }
    })
  })
}

// The same, where the bookings are already chosen. `labels` has them by each charge's lines.
pub fn pair_as(
  labels: Map<List<Int>, Text>,
  booked: [Booking],
  charges: [Charge],
  regroupings: [Frozen<Regrouping>],
) -> List<Pair> {
  claim is_pairing_of(result, booked, charges, regroupings)

  pair_by(booked, charges, regroupings, (bookings, _) => charges.map(charge => {
    label = try labels.get(charge.lines)
    bookings.find_where(booking => booking.room == label)
  }))
}

// `propose` gets the bookings that aren't set aside, and returns the position of each charge's.
fn pair_by(
  booked: [Booking],
  charges: [Charge],
  regroupings: [Frozen<Regrouping>],
  propose: fn([Booking], [Standing]) -> List<Int?>,
) -> List<Pair> {
  claim is_pairing_of(result, booked, charges, regroupings)

  by_room = regrouping.by_room(regroupings)
  regrouped =
    charges.map(charge => if charge.is_occupied_room() { by_room.get(charge) } else { none })
  bookings = outside(booked, regrouped)
  standings = scores.standings_of(charges, regrouped, booked)
  var holders = holders_of(propose(bookings, standings), charges.size, bookings.size)
  house_the_present(edit holders, charges, standings)
  pairs = List.filled_by(charges.size, row => {
    Pair(charges[row], booking_of(row, holders, bookings), regrouped[row])
  })

  prove every row in 0..charges.size {
    (pairs[row].booking is none) == not holders.has(row)
      and if pairs[row].booking is some(booking) {
        any column in 0..bookings.size { holders[column] == row and bookings[column] == booking }
      }
  }

  prove every row in 0..charges.size {
    if regrouped[row] is some(one) { regroupings.has(one) and rules.is_occupied(charges[row]) }
  }

  proof held_bookings_are_distinct(pairs, holders, bookings)
  proof all_are_held(pairs, holders, bookings, regrouped, booked)
  pairs
}

fn booking_of(row: Int, holders: [Int?], bookings: [Booking]) -> Booking? {
  holders.find(row).map(column => bookings[column])
}

// For each booking, the row of its charge. A charge has one booking at most.
spec fn are_holders(holders: [Int?], rows: Int) -> Bool {
  every column, holder in holders {
    if holder is some(row) {
      0 <= row < rows
        and every other in 0..holders.size { other == column or holders[other] != row }
    }
  }
}

// A booking has a place for one charge only, so it can't stand for two, whatever is proposed.
fn holders_of(proposed: [Int?], rows: Size, columns: Size) -> List<Int?> {
  claim result.size == columns and are_holders(result, rows)

  var holders = List<Int?>()
  holders.grow_to(columns, none)
  for row in 0..rows {
    if proposed[row] is some(column) { holders[column] = row }
  }

  holders
}

// Takes each charge's column. Where two charges may be one that was billed twice, and could change
// places for the same total score, the cheaper gets the better place, or at equal prices the first.
fn favor_the_cheaper(
  edit proposed: [u32?],
  costs: Costs,
  charges: [Charge],
  standings: [Standing],
) {
  rows = List
    .filled_by(charges.size, row => row)
    .filter(row => standings[row] is not :present | :excluded)
    .sorted_by(row => charges[row].amount)
  loop {
    var is_settled = true
    for rank, dear in rows {
      for cheap in rows[..rank] {
        if standings[cheap] != standings[dear] { continue }
        gain = costs.of(cheap, proposed[cheap]) - costs.of(cheap, proposed[dear])
        loss = costs.of(dear, proposed[cheap]) - costs.of(dear, proposed[dear])
        if gain <= 0 or gain != loss { continue }

        // Of two absent players' rooms, the one that's left out is an extension and not a double.
        if standings[dear] == :off_list and charges[cheap].players != charges[dear].players {
          continue
        }

        proposed.swap(cheap, dear)
        is_settled = false
      }
    }

    if is_settled { return }
  }
}

// A room that's one too many for its own booking may take an upgraded player's by its type, and
// push that player onto a dearer one, of which the orchestra would pay more. The two change places.
fn return_upgrades(
  edit proposed: [u32?],
  costs: Costs,
  charges: [Charge],
  bookings: [Booking],
  standings: [Standing],
) {
  for row, room in charges {
    column = proposed[row] else continue
    had = bookings[column]
    if standings[row] != :present or room.amount == had.rate { continue }
    if not scores.has_nothing_in_common(room, had) { continue }

    taker = proposed.find_where(place => {
      place is some(own)
        and room.names_a_player_of(bookings[own])
        and bookings[own].rate < min(room.amount, had.rate)
    }) else continue

    own = proposed[taker] else panic("it was found by its booking")
    if charges[taker].names_a_player_of(bookings[own]) { continue }
    if costs.allows(row, own) and costs.allows(taker, column) { proposed.swap(row, taker) }
  }
}

// A player who's present gets any booking that no room has. The scores already see to that, but
// nothing proves that the assignment is the best one, or that a change to the scores keeps it so.
fn house_the_present(edit holders: List<Int?>, charges: [Charge], standings: [Standing]) {
  proved require are_holders(holders, charges.size) and standings.size == charges.size
  claim holders.size == (old holders).size and are_holders(holders, charges.size)
  claim (every row, charge in charges {
    not rules.is_occupied(charge) or standings[row] != :present or holders.has(row)
  }) or every holder in holders { holder is some(row) and rules.is_occupied(charges[row]) }

  for row, standing in standings {
    if standing != :present or holders.has(row) { continue }
    column = holders.find_where(
      holder => not (holder is some(at) and charges[at].is_occupied_room())
    ) else return
    holders[column] = row
  }
}

// The bookings that aren't in any of these regroupings.
fn outside(booked: [Booking], regrouped: [Frozen<Regrouping>?]) -> List<Booking> {
  claim if booked.all_distinct(booking => booking.room) {
    result.all_distinct(booking => booking.room)
  }

  claim every booking in result { booked.has(booking) and not is_set_aside(booking, regrouped) }
  claim every booking in booked { result.has(booking) or is_set_aside(booking, regrouped) }

  var set_aside = Set<Text>()
  for found in regrouped {
    if found is some(one) { set_aside.extend(one.bookings.map(booking => booking.room)) }
  }

  booked.filter(booking => not set_aside.has(booking.room))
}

spec fn is_set_aside(booking: Booking, regrouped: [Frozen<Regrouping>?]) -> Bool {
  any found in regrouped {
    found is some(one) and any own in one.bookings { own.room == booking.room }
  }
}

// Takes a night as it's paired with no regard to trades, and pairs it again if that splits one up.
pub fn keep_trades(
  trades: Trades,
  bookings: [Booking],
  charges: [Charge],
  take pairs: List<Pair>,
  last_night: [Pair],
  terms: Terms,
) -> List<Pair> {
  are_kept = pairs.all(one => match one.booking {
    some(booking) => trades.allows(one.charge, booking)
    none => not trades.has_room(one.charge)
  })

  if are_kept { pairs } else { pair(bookings, charges, last_night, terms, trades) }
}

// Pairs a night again with some regroupings set aside. In a tie, a room keeps the booking it had.
// Around a spread that's last night's, if any, since the extra room may have pushed it out tonight.
pub fn pair_around(
  regroupings: [Frozen<Regrouping>],
  bookings: [Booking],
  charges: [Charge],
  one_to_one: [Pair],
  last_night: [Pair],
  terms: Terms,
  trades: Trades,
) -> List<Pair> {
  if regroupings.is_empty() { return copy one_to_one }
  var earlier_pairs = copy one_to_one
  if regroupings.any(one => one.is_spread()) { earlier_pairs.extend(last_night) }
  pair(bookings, charges, earlier_pairs, terms, trades, regroupings)
}
