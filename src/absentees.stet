// A room in the name of players who aren't on the list tonight is a private night, or else a booked
// room that's kept in their name. It's private if the night is accounted for without it.
import ./bill { Charge }
import ./knock_on
import ./pairing
import ./pairs { Pair, labels_of }
import ./rooming { Booking }
import ./tonight { Tonight }

pub fn rooms_in(tonight: Tonight, charges: [Charge]) -> List<Charge> {
  charges.filter(room => {
    room.is_occupied_room()
      and not room.players.is_empty()
      and not room.players.any(player => tonight.listed.has(player))
  })
}

// Takes the night as it's paired with such rooms and without them. Returns the ones that it needs
// most. That's empty if they're all private, and none if none of them would account for the night.
pub fn needed(
  tonight: Tonight,
  rooms: [Charge],
  whole: [Pair],
  without: [Pair],
  bookings: [Booking],
) -> List<Charge>? {
  slept_in = labels_of(without.filter(pair => pair.charge.kind == :room))
  paid_for = labels_of(without.filter(pair => is_paid_fee(tonight, pair)))
  roomless = bookings.filter(booking => not slept_in.has(booking.room))
  unaccounted = roomless.map(booking => booking.room).filter(label => not paid_for.has(label))

  // First come the rooms that are the only sign of where a booking's players slept.
  counts = bill.times_named(whole.map(pair => pair.charge))
  kept = knock_on.takers(unaccounted + taken_by_splits(whole, without), whole, without)
    .filter(pair => {
      rooms.has(pair.charge)
        and pair.booking is some(own)
        and not own.players.any(player => counts.has(player))
    })

  if not kept.is_empty() { return kept.map(pair => pair.charge) }

  // A player's shared booking needs a room, even if it has a fee.
  absent = Set.of(roomless.flat_map(booking => booking.absent_roommates))
  sharing = rooms.filter(room => room.players.any(player => absent.has(player)))
  if not sharing.is_empty() or unaccounted.is_empty() { return sharing }

  others = knock_on.takers(unaccounted, whole, without).filter(pair => rooms.has(pair.charge))
  if others.is_empty() { none } else { others.map(pair => pair.charge) }
}

fn is_paid_fee(tonight: Tonight, pair: Pair) -> Bool {
  fee = pair.charge
  booking = pair.booking else return false
  fee.kind == :unused
    and min(fee.amount, tonight.terms.unused_fee(booking.rate)) > 0
    and not tonight.waived.has(fee.id)
}

// A split's extra room takes any booking that's left to it, which doesn't account for that booking.
fn taken_by_splits(whole: [Pair], without: [Pair]) -> List<Text> {
  splits = whole.filter(pair => pair.regrouping is some(one) and one.extra_rooms() > 0)
  ids = Set.of(splits.map(pair => pair.charge.id))
  labels_of(without.filter(pair => ids.has(pair.charge.id))).difference(labels_of(splits)).keys()
}
