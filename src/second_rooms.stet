// Finds the rooms too many, where players are billed for several in a night. They may be double
// charges, so they have no say in how the rest of the night is paired.
//
// This module decides which of a player's rooms is the second, and whether that gets a booking. A
// fee, or a room with no name, is never a second room, so repairs.favor_the_cheaper chooses between
// two of those. Of two rooms that are both left without a booking, extensions.stet says which is an
// absent player's private night.
import ./bill { Charge, ChargeId }
import ./pairs { Pair, labels_of }
import ./rooming { Booking, Player }
import ./scores
import ./tonight { Tonight }

// Takes one night's charges, and picks out rooms for as long as other rooms name all their players.
// The first to go are those that the list doesn't bear out, then any like those in `passed_over`,
// those that are new tonight, the dearer and the later.
pub fn find(tonight: Tonight, charges: [Charge], passed_over: [Pair] = []) -> List<Charge> {
  var counts = bill.times_named(charges)
  doubled = charges.filter(charge => is_spare(charge, counts))
  ranked = doubled.sorted_by(
    room => (
      not is_as_listed(room, tonight.bookings, counts),
      passed_over.any(other => is_like(room, other.charge)),
      not tonight.last_night.has(room),
      room.amount,
    )
  )
  var seconds = Set<ChargeId>()
  for room in reverse ranked {
    if not is_spare(room, counts) { continue }
    seconds.add(room.id)
    for player in room.players { counts[player] -= 1 }
  }

  doubled.filter(room => seconds.has(room.id))
}

// Gives the second rooms any bookings of their types that the other pairs leave empty, and returns
// their labels. Last night's rooms come first, and then the cheaper.
pub fn house(tonight: Tonight, seconds: [Charge], others: [Pair]) -> Map<ChargeId, Text> {
  taken = labels_of(others)
  var empty = tonight.bookings.filter(booking => not taken.has(booking.room))
  var labels = Map<ChargeId, Text>()
  for room in seconds.sorted_by(room => (not tonight.last_night.has(room), room.amount)) {
    // A name that's off the list can only stand for a booking that has lost a roommate.
    is_listed = room.players.any(player => tonight.listed.has(player))
    fitting = empty.filter(booking => {
      scores.has_type(room, booking, booking.rate)
        and (is_listed or not booking.absent_roommates.is_empty())
    })

    booking = fitting.min_by(booking => not room.names_a_player_of(booking)) else continue
    labels[room.id] = booking.room
    empty.retain(other => other.room != booking.room)
  }

  labels
}

fn is_spare(room: Charge, counts: Map<Player, Int>) -> Bool {
  room.is_occupied_room()
    and not room.players.is_empty()
    and room.players.all(player => (counts.get(player) else 0) > 1)
}

// It has its players' booked type, and the bill names none of their roommates in another room. They
// may be absent, since a room can be kept in their name.
fn is_as_listed(room: Charge, bookings: [Booking], counts: Map<Player, Int>) -> Bool {
  bookings.any(booking => {
    booking.room_type == room.room_type
      and (room.players.all(player => booking.players.has(player))
        or room.players.all(
          player => booking.absent_roommates.has(player)
            and not bookings.any(own => own.players.has(player))
        ))
      and booking.players.all(player => room.players.has(player) or not counts.has(player))
  })
}

fn is_like(room: Charge, other: Charge) -> Bool {
  room.players == other.players
    and room.room_type == other.room_type
    and room.amount == other.amount
}
