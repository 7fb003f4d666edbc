// Finds the moves that the bill's names show, in which rooms don't each stand for one booking.
import ./bill { Charge }
import ./money { Money }
import ./parties { Party }
import ./rooming { Booking }
import ./terms { Terms }

// Rooms that together stand for some of a night's bookings. They name only those bookings' players,
// and no other room does. The bookings are in the list's order.
pub type Regrouping { pub readonly rooms: List<Charge>, pub readonly bookings: List<Booking> }
  // Only a shared room or a split can cost more than was booked, since players pay for the upgrade.
  claim @rooms.size == 1
    or @rooms.sum(room => room.amount) <= @bookings.sum(booking => booking.rate)
    or (@bookings is [booking] and @rooms.count(room => room.room_type == booking.room_type) <= 1)

pub fn Regrouping.cost(self) -> Money { @rooms.sum(room => room.amount) }

pub fn Regrouping.rate(self) -> Money { @bookings.sum(booking => booking.rate) }

pub fn Regrouping.extra_rooms(self) -> Int { @rooms.size - @bookings.size }

pub fn Regrouping.is_even(self) -> Bool { @cost() == @rate() }

pub fn Regrouping.is_dearer_split(self) -> Bool { @rooms.size > 1 and @cost() > @rate() }

pub fn Regrouping.keeps_a_booked_type(self) -> Bool {
  @rooms.any(room => @bookings.any(booking => booking.room_type == room.room_type))
}

// A spread is a move into more rooms. None may be billed at 0, since that may be a free room.
pub fn Regrouping.is_spread(self) -> Bool {
  @extra_rooms() > 0 and @rooms.all(room => room.amount != 0)
}

// Each of the regroupings is one of the parties.
pub spec fn are_among(regroupings: [Frozen<Regrouping>], parties: [Party]) -> Bool {
  every one in regroupings {
    any party in parties { one.rooms == party.rooms and one.bookings == party.bookings }
  }
}

pub fn find(parties: [Party], terms: Terms) -> List<Frozen<Regrouping>> {
  claim are_among(result, parties)

  parties.filter_map(party => regrouping_of(party, terms))
}

fn regrouping_of(party: Party, terms: Terms) -> Frozen<Regrouping>? {
  claim if result is some(one) { one.rooms == party.rooms and one.bookings == party.bookings }

  (rooms, bookings) = (party.rooms, party.bookings)
  if rooms.size + bookings.size < 3 { return none }
  (listed, named) = (party.listed(), party.named())
  if rooms.any(room => room.has_stranger) or not named.all(player => listed.has(player)) {
    return none
  }

  if Set.of(named).size < named.size { return none }
  cost = rooms.sum(room => room.amount)
  rate = bookings.sum(booking => booking.rate)
  names_everyone = named.size == listed.size
  is_allowed = match (bookings.size, rooms.size) {
    (1, 2..) => cost <= rate or can_be_an_upgrade(rooms, bookings[0], terms)  // A split.
    (2.., 1) => names_everyone                                                // A shared room.
    (2.., 2..) => names_everyone and cost == rate
    else => false
  }

  // In an ordinary trade, a room that's billed at nothing is a free room and not a saving.
  has_free_room = rooms.size == bookings.size and rooms.any(room => room.amount == 0)
  if not is_allowed or has_free_room { return none }
  Frozen.of(Regrouping { rooms, bookings })
}

// With two rooms of the booked type, the bill doesn't show who moved out.
fn can_be_an_upgrade(rooms: [Charge], booking: Booking, terms: Terms) -> Bool {
  rooms.all(room => terms.rates.has(room.room_type))
    and rooms.count(room => room.room_type == booking.room_type) <= 1
}

pub fn by_room(regroupings: [Frozen<Regrouping>]) -> Map<Charge, Frozen<Regrouping>> {
  claim every room, one in result { regroupings.has(one) and one.rooms.has(room) }

  var owners = Map<Charge, Frozen<Regrouping>>()
  for one in regroupings {
    for room in one.rooms { owners[room] = one }
  }

  owners
}
