// A room with no name or type keeps the booking that its number had the night before.
import ./absentees
import ./bill { Charge, ChargeId }
import ./knock_on
import ./pairs { Pair, labels_of }
import ./rooming { Booking }
import ./tonight { Tonight }

// Returns tonight's booking for each such room whose number had it the night before.
pub fn find(tonight: Tonight, charges: [Charge]) -> Map<ChargeId, Booking> {
  var wanted = Map<ChargeId, Booking>()
  for room in charges {
    if not room.is_bare_room() { continue }
    label = tonight.last_night.label_of(room) else continue
    if tonight.bookings.first_where(booking => booking.room == label) is some(booking) {
      wanted[room.id] = booking
    }
  }

  wanted
}

// Takes the night as it's paired without those rooms. Leaves out the bookings that another room has
// there, if the bill names one of their players, and so shows that they've moved.
pub fn not_taken(wanted: Map<ChargeId, Booking>, without: [Pair]) -> Map<ChargeId, Booking> {
  rooms = without.filter(pair => pair.charge.is_occupied_room())
  (taken, named) = (labels_of(rooms), Set.of(rooms.flat_map(pair => pair.charge.players)))
  var open = copy wanted
  open.retain((_, booking) => {
    not (taken.has(booking.room) and booking.players.any(player => named.has(player)))
  })

  open
}

// The charges as they're paired, with those rooms' bookings and types filled in.
pub fn filled_in(charges: [Charge], wanted: Map<ChargeId, Booking>) -> List<Charge> {
  charges.map(charge => {
    if wanted.get(charge.id) is some(booking) {
      Charge { ..charge, room_type: booking.room_type, keeps: booking.room }
    } else {
      copy charge
    }
  })
}

// Those rooms that didn't get their bookings, or that leave another room with none.
// An absent player's room doesn't count, since it's then a private night.
pub fn giving_way(tonight: Tonight, whole: [Pair], without: [Pair]) -> List<ChargeId> {
  left_out = whole.filter(pair => pair.is_left_out()).map(pair => pair.charge)
  ousted = Set.of(left_out).difference(Set.of(absentees.rooms_in(tonight, left_out)))
  labels = labels_of(without.filter(pair => ousted.has(pair.charge))).keys()
  takers = knock_on.takers(labels, whole, without).map(pair => pair.charge)
  (left_out + takers).filter(room => room.keeps is not none).map(room => room.id)
}
