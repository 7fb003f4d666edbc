// A bare room, which has no name or type, keeps the booking that its number had the night before.
import ./absentees
import ./bill { Charge, ChargeId }
import ./knock_on
import ./pairs { Pair, labels_of }
import ./rooming { Booking }
import ./tonight { Tonight }

// The bookings that some bare rooms are to keep. Each is paired with that booking or with none.
pub type Pins = Map<ChargeId, Booking>

// A bare room counts as the type of the booking that it has, or is pinned to.
pub fn type_of(room: Charge, booking: Booking?) -> Text {
  if room.is_bare_room() and booking is some(own) { own.room_type } else { room.room_type }
}

// Pins each bare room to the booking that its number had the night before.
pub fn pin(tonight: Tonight, charges: [Charge]) -> Pins {
  var pins = Pins()
  for room in charges {
    if not room.is_bare_room() { continue }
    label = tonight.last_night.label_of(room) else continue
    if tonight.bookings.first_where(booking => booking.room == label) is some(booking) {
      pins[room.id] = booking
    }
  }

  pins
}

// Takes the night as it's paired without the pinned rooms. Leaves out the bookings that another
// room has there, if the bill names one of their players, and so shows that they've moved.
pub fn not_taken(pins: Pins, without: [Pair]) -> Pins {
  rooms = without.filter(pair => pair.charge.is_occupied_room())
  (taken, named) = (labels_of(rooms), Set.of(rooms.flat_map(pair => pair.charge.players)))
  var open = copy pins
  open.retain((_, booking) => {
    not (taken.has(booking.room) and booking.players.any(player => named.has(player)))
  })

  open
}

// The pinned rooms that didn't get their bookings, or that leave another room with none. An absent
// player's room doesn't count, since it's then a private night.
pub fn giving_way(tonight: Tonight, pins: Pins, whole: [Pair], without: [Pair]) -> List<ChargeId> {
  left_out = whole.filter(pair => pair.is_left_out()).map(pair => pair.charge)
  ousted = Set.of(left_out).difference(Set.of(absentees.rooms_in(tonight, left_out)))
  labels = labels_of(without.filter(pair => ousted.has(pair.charge))).keys()
  takers = knock_on.takers(labels, whole, without).map(pair => pair.charge)
  (left_out + takers).map(room => room.id).filter(id => pins.has(id))
}
