// Three changes to a night's best assignment, in the order in which pairing.stet makes them.
import ./bill { Charge }
import ./pairing { are_holders }
import ./rooming { Booking }
import ./rules
import ./scores { Costs, Standing }

// Takes each charge's column. Where two charges may be one that was billed twice, and could change
// places for the same total score, the cheaper gets the better place, or at equal prices the first.
//
// That settles a doubled fee, or a doubled room with no name. It doesn't settle which of a player's
// rooms is the second, since second_rooms.stet takes that one out before the night is paired. There
// it's only one of the signs, from a trial with all the rooms in.
pub fn favor_the_cheaper(
  edit proposed: [u32?],
  costs: Costs,
  charges: [Charge],
  standings: [Standing],
) {
  rows = List
    .filled_by(charges.size, row => row)
    .filter(row => standings[row] is not :present | :excluded)
    .sorted_by(row => charges[row].amount)
  loop {
    var is_settled = true
    for rank, dear in rows {
      for cheap in rows[..rank] {
        if standings[cheap] != standings[dear] { continue }
        gain = costs.of(cheap, proposed[cheap]) - costs.of(cheap, proposed[dear])
        loss = costs.of(dear, proposed[cheap]) - costs.of(dear, proposed[dear])
        if gain <= 0 or gain != loss { continue }

        // Of two absent players' rooms, the one that's left out is an extension and not a double.
        if standings[dear] == :off_list and charges[cheap].players != charges[dear].players {
          continue
        }

        proposed.swap(cheap, dear)
        is_settled = false
      }
    }

    if is_settled { return }
  }
}

// A room that's one too many for its own booking may take an upgraded player's by its type, and
// push that player onto a dearer one, of which the orchestra would pay more. The two change places.
pub fn return_upgrades(
  edit proposed: [u32?],
  costs: Costs,
  charges: [Charge],
  bookings: [Booking],
  standings: [Standing],
) {
  for row, room in charges {
    column = proposed[row] else continue
    had = bookings[column]
    if standings[row] != :present or room.amount == had.rate { continue }
    if not scores.has_nothing_in_common(room, had) { continue }

    taker = proposed.find_where(place => {
      place is some(own)
        and room.names_a_player_of(bookings[own])
        and bookings[own].rate < min(room.amount, had.rate)
    }) else continue

    own = proposed[taker] else panic("it was found by its booking")
    if charges[taker].names_a_player_of(bookings[own]) { continue }
    if costs.allows(row, own) and costs.allows(taker, column) { proposed.swap(row, taker) }
  }
}

// A player who's present gets any booking that no room has. The scores already see to that, but
// nothing proves that the assignment is the best one, or that a change to the scores keeps it so.
pub fn house_the_present(edit holders: List<Int?>, charges: [Charge], standings: [Standing]) {
  proved require are_holders(holders, charges.size) and standings.size == charges.size
  claim holders.size == (old holders).size and are_holders(holders, charges.size)
  claim (every row, charge in charges {
    not rules.is_occupied(charge) or standings[row] != :present or holders.has(row)
  }) or every holder in holders { holder is some(row) and rules.is_occupied(charges[row]) }

  for row, standing in standings {
    if standing != :present or holders.has(row) { continue }
    column = holders.find_where(
      holder => not (holder is some(at) and charges[at].is_occupied_room())
    ) else return
    holders[column] = row
  }
}
