// Pairs a night without its second rooms first. In one pairing with the rest, such a room could
// take a booking by pushing its room onto another, and so oust a fee or a kept room.
import ./bill { Charge }
import ./moves { Paired }
import ./pairing { Pair }
import ./presence { Presence }
import ./rooming { Booking, RoomingList }
import ./second_rooms
import ./terms { Terms }
import ./regrouping

// What it takes to pair any of one night's charges.
data Setting {
  bookings: [Booking],
  last_night: [Pair],     // The pairs that settle ties.
  waived: read Set<Int>,  // The first lines of the fees that are known to be waived.
  list: read RoomingList,
  presence: read Presence,
  terms: read Terms,
}

// Takes one night's bookings and charges, and returns a pair for each charge, in the same order. It
// leaves the pairs that settle tomorrow's ties in `last_night`.
pub fn pair_night(
  bookings: [Booking],
  charges: [Charge],
  edit last_night: List<Pair>,
  waived: Set<Int>,
  list: RoomingList,
  presence: Presence,
  terms: Terms,
) -> List<Pair> {
  proved require bookings.all_distinct(booking => booking.room)
  claim moves.are_pairs_of(result, charges, bookings)

  setting = Setting { bookings, last_night, waived, list, presence, terms }
  (seconds, paired) = setting.without_second_rooms(charges)
  if seconds.is_empty() {
    last_night = paired.ties
    return paired.pairs
  }

  var labels = second_rooms.house(seconds, paired.pairs, bookings, last_night)
  for pair in paired.pairs {
    if pair.booking is some(booking) { labels[pair.charge.lines] = booking.room }
  }

  pairs = pairing.pair_as(labels, bookings, charges, paired.followed)
  last_night = paired.ties + pairs.filter(pair => seconds.has(pair.charge))
  pairs
}

// Returns the second rooms, and the night as it's paired without them.
fn Setting.without_second_rooms(self, charges: [Charge]) -> (List<Charge>, Paired) {
  whole = @pair(charges)
  likeliest = second_rooms.find(whole.pairs, @bookings, @last_night)
  if likeliest.is_empty() { return ([], whole) }
  counted = without(likeliest, charges)
  best = @pair(counted)

  // The bill may not show which room is the second, so the other is tried unless it's in a move.
  moved = regrouping.by_room(best.followed)
  unmoved = counted.filter(charge => charge.is_occupied_room() and not moved.has(charge))
  others = second_rooms.find(whole.pairs, @bookings, @last_night, passed_over: unmoved)
  if others == likeliest { return (likeliest, best) }
  other = @pair(without(others, charges))
  if other.extent() > best.extent() { (others, other) } else { (likeliest, best) }
}

fn Setting.pair(self, charges: [Charge]) -> Paired {
  moves.pair_night(@bookings, charges, @last_night, @waived, @list, @presence, @terms)
}

// A fee under the number of one of the rooms is left out with it, since that room was slept in.
fn without(rooms: [Charge], charges: [Charge]) -> List<Charge> {
  numbers = Set.of(rooms.map(room => room.room))
  charges.filter(charge => not numbers.has(charge.room))
}
