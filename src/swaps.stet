// Finds the rooms whose prices differ from their bookings only because players changed places, as
// when two twins become a triple and a single, or a hotel lets each player's rate follow them.
part proofs/swaps

import ./money { Money }
import ./pairs { Pair }
import ./rooms
import ./rules

// How much more or less a room is charged than its booking's rate. It's 0 for any other charge.
data Change { difference: Money = 0, is_moved: Bool = false, has_other_type: Bool = false }

// Takes one night's pairs, and says of each whether it's a room whose difference others cancel.
pub fn cost_neutral_rooms(pairs: [Pair]) -> List<Bool> {
  claim result.size == pairs.size and marked_surplus(pairs, result) == 0
  claim every at, pair in pairs {
    if result[at] { rules.surplus(pair.charge, pair.booking) != 0 }
  }

  claim if rules.is_even_swap(pairs) {
    every at, pair in pairs {
      if rules.surplus(pair.charge, pair.booking) != 0 { result[at] }
    }
  }

  changes = pairs.map(pair => change_in(pair))
  prove changes.sum(change => change.difference.units)
    == pairs.sum(pair => rules.surplus(pair.charge, pair.booking))
  if changes.any(change => change.difference != 0 and change.is_moved)
      and changes.sum(change => change.difference) == 0 {
    all = changes.map(change => change.difference != 0)
    proof all_marked(pairs, all)
    return all
  }

  // Something else happened that night too. A room of the booked type that costs more or less is
  // likelier to be wrongly billed, so the rooms of other types may still cancel among themselves.
  var neutral = balanced_types(changes)

  // For the rest, look for two rooms at a time. The plainest moves have the first call on a saving.
  places = List.filled_by(pairs.size, at => at)
  savings = places.filter(at => changes[at].difference < 0)
  rises = places
    .filter(at => changes[at].difference > 0 and not neutral[at])
    .sorted_by(at => (not changes[at].has_other_type, not changes[at].is_moved))
  for done, rise in rises {
    invariant neutral.size == pairs.size and marked_surplus(pairs, neutral) == 0
    invariant every at in 0..pairs.size {
      if neutral[at] { changes[at].difference != 0 }
    }

    invariant every later in done..rises.size { not neutral[rises[later]] }

    saving = savings.first_where(at => not neutral[at] and cancels(changes[at], changes[rise]))
      else continue
    proof marking_one(pairs, neutral, rise)
    neutral[rise] = true
    proof marking_one(pairs, neutral, saving)
    neutral[saving] = true
  }

  neutral
}

// Marks all the rooms whose type changed their price if those differences cancel, and else none.
fn balanced_types(changes: [Change]) -> List<Bool> {
  claim result.size == changes.size
  claim every at, change in changes { not result[at] or change.difference != 0 }
  claim range_list(0, changes.size)
      .sum(at => if result[at] { changes[at].difference.units } else { 0 })
    == 0

  total = changes.filter(change => change.has_other_type).sum(change => change.difference)
  changes.map(change => total == 0 and change.has_other_type and change.difference != 0)
}

// How much more the marked rooms cost than their bookings.
pub spec fn marked_surplus(pairs: [Pair], marks: [Bool]) -> Int {
  range_list(0, pairs.size).sum(at => surplus_if_marked(pairs, marks, at))
}

pub spec fn surplus_if_marked(pairs: [Pair], marks: [Bool], at: Int) -> Int {
  if pairs.get(at) is some(pair) and marks.get(at) == true {
    rules.surplus(pair.charge, pair.booking)
  } else {
    0
  }
}

fn change_in(pair: Pair) -> Change {
  claim result.difference.units == rules.surplus(pair.charge, pair.booking)
  claim result.difference == 0 or result.is_moved == rules.shows_a_move(pair.charge, pair.booking)

  charge = pair.charge
  booking = pair.booking else return Change {}

  // A room that's billed at nothing is one of the free rooms, and not a saving from a swap.
  if not charge.is_occupied_room() or charge.amount == 0 { return Change {} }
  Change {
    difference: charge.amount - booking.rate,
    is_moved: rooms.is_moved(charge, booking),
    has_other_type: rooms.has_other_type(charge, booking),
  }
}

fn cancels(saving: Change, rise: Change) -> Bool {
  saving.difference + rise.difference == 0 and (saving.is_moved or rise.is_moved)
}
