// Finds the rooms too many, where players are billed for several in a night. They may be double
// charges, so they have no say in which moves are followed.
import ./bill { Charge }
import ./pairing { Pair }
import ./rooming { Booking, Player }
import ./rules

// Takes one night's charges, and leaves out rooms for as long as other rooms name all their
// players. The first to go are those that the list doesn't bear out, then any like those in
// `passed_over`, those that are new tonight, the dearer and the later.
pub fn leave_out(
  charges: [Charge],
  bookings: [Booking],
  last_night: [Pair],
  passed_over: [Charge] = [],
) -> List<Charge> {
  claim if rules.has_the_booked_rooms(charges, bookings) { result == charges }

  var counts = pairing.times_named(charges)
  doubled = charges.filter(charge => is_spare(charge, counts))
  prove if rules.has_the_booked_rooms(charges, bookings) {
    every charge in charges { not is_spare(charge, counts) }
  }

  if doubled.is_empty() { return copy charges }

  ranked = doubled.sorted_by(
    room => (
      not is_as_listed(room, bookings, counts),
      passed_over.any(other => is_like(room, other)),
      not last_night.any(pair => continues(room, pair)),
      room.amount,
    )
  )
  var seconds = Set<Charge>()
  for room in reverse ranked {
    if not is_spare(room, counts) { continue }
    seconds.add(room)
    for player in room.players { counts[player] -= 1 }
  }

  charges.filter(charge => not seconds.has(charge))
}

fn is_spare(room: Charge, counts: Map<Player, Int>) -> Bool {
  room.is_occupied_room()
    and not room.players.is_empty()
    and room.players.all(player => (counts.get(player) else 0) > 1)
}

// It has its players' booked type, and the bill names none of their roommates in another room.
fn is_as_listed(room: Charge, bookings: [Booking], counts: Map<Player, Int>) -> Bool {
  bookings.any(booking => {
    booking.room_type == room.room_type
      and room.players.all(player => booking.players.has(player))
      and booking.players.all(player => room.players.has(player) or not counts.has(player))
  })
}

fn is_like(room: Charge, other: Charge) -> Bool {
  room.players == other.players
    and room.room_type == other.room_type
    and room.amount == other.amount
}

fn continues(room: Charge, earlier: Pair) -> Bool {
  earlier.charge.room == room.room
    and earlier.charge.players == room.players
    and earlier.charge.is_occupied_room()
    and not earlier.is_left_out()
}
