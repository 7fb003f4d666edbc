// Finds the rooms whose prices differ from their bookings only because players changed places, as
// when two twins become a triple and a single, or a hotel lets each player's rate follow them.
import ./money { Money }
import ./pairing { Pair }
import ./rooms
import ./rules

// A room that's charged at more or less than its booking's rate.
data Change { room: Text, difference: Money, is_moved: Bool }

// Takes one night's pairs, and returns the numbers of the rooms whose differences cancel exactly.
pub fn cost_neutral_rooms(pairs: [Pair]) -> Set<Text> {
  claim if rules.is_even_swap(pairs) {
    every pair in pairs {
      if rules.surplus(pair.charge, pair.booking) != 0 { result.has(pair.charge.room) }
    }
  }

  changes = pairs.filter_map(pair => change_in(pair))
  prove changes.sum(change => change.difference.units)
    == pairs.sum(pair => rules.surplus(pair.charge, pair.booking))
  prove every pair in pairs {
    if rules.surplus(pair.charge, pair.booking) != 0 {
      any change in changes {
        change.room == pair.charge.room
          and (change.is_moved or not rules.shows_a_move(pair.charge, pair.booking))
      }
    }
  }

  if changes.any(change => change.is_moved) and changes.sum(change => change.difference) == 0 {
    return Set.of(changes.map(change => change.room))
  }

  // Something else happened that night too, so look for two rooms at a time. A moved room has the
  // first call on a saving, since any other room that costs more is likelier to be overcharged.
  var neutral = Set<Text>(), savings = changes.filter(change => change.difference < 0)
  rises = changes.filter(change => change.difference > 0)
  for rise in rises.sorted_by(change => not change.is_moved) {
    at = savings.find_where(saving => cancels(saving, rise)) else continue
    neutral.add(rise.room)
    neutral.add(savings.remove(at).room)
  }

  neutral
}

fn change_in(pair: Pair) -> Change? {
  claim (result is none) == (rules.surplus(pair.charge, pair.booking) == 0)
  claim if result is some(change) {
    change.room == pair.charge.room
      and change.difference.units == rules.surplus(pair.charge, pair.booking)
      and change.is_moved == rules.shows_a_move(pair.charge, pair.booking)
  }

  charge = pair.charge
  booking = try pair.booking

  // A room that's billed at nothing is one of the free rooms, and not a saving from a swap.
  if not charge.is_occupied_room() or charge.amount == 0 or charge.amount == booking.rate {
    return none
  }

  difference = charge.amount - booking.rate
  Change { room: charge.room, difference, is_moved: rooms.is_moved(charge, booking) }
}

fn cancels(saving: Change, rise: Change) -> Bool {
  saving.difference + rise.difference == 0 and (saving.is_moved or rise.is_moved)
}
