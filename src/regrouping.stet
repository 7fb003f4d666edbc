// Finds the moves that the bill's names show, in which rooms don't each stand for one booking.
import graph { Graph }
import ./bill { Charge }
import ./money { Money }
import ./rooming { Booking, Player }

// Rooms that together stand for some of a night's bookings. They name only those bookings' players,
// and no other room does. The bookings are in the list's order.
pub type Regrouping { pub readonly rooms: List<Charge>, pub readonly bookings: List<Booking> }
  // Only a shared room can cost more than was booked, since its players pay for the upgrade.
  claim @rooms.size == 1
    or @rooms.sum(room => room.amount) <= @bookings.sum(booking => booking.rate)

pub fn Regrouping.cost(self) -> Money { @rooms.sum(room => room.amount) }

pub fn Regrouping.rate(self) -> Money { @bookings.sum(booking => booking.rate) }

pub fn Regrouping.extra_rooms(self) -> Int { @rooms.size - @bookings.size }

pub fn Regrouping.is_even(self) -> Bool { @cost() == @rate() }

// A spread is a move into more rooms. None may be billed at 0, since that may be a free room.
pub fn Regrouping.is_spread(self) -> Bool {
  @extra_rooms() > 0 and @rooms.all(room => room.amount != 0)
}

// Takes one night's bookings and charges. No room or booking is in two of the results.
pub fn find(bookings: [Booking], charges: [Charge]) -> List<Frozen<Regrouping>> {
  rooms = charges.filter(charge => charge.is_occupied_room())
  var booking_of = Map<Player, Int>()
  for at, booking in bookings {
    for player in booking.players { booking_of[player] = at }
  }

  // The nodes are the bookings and then the rooms, and each name links a room to a booking.
  var links = List<(Int, Int)>()
  for at, room in rooms {
    for player in room.players {
      if booking_of.get(player) is some(booking) { links.push((booking, bookings.size + at)) }
    }
  }

  linked = Graph.from_edges(bookings.size + rooms.size, links) else panic("a link joins two nodes")
  linked.connected_components().to_lists().filter_map(nodes => {
    count = nodes.count(node => node < bookings.size)
    if count == 0 or nodes.size < 3 { return none }
    regrouping_of(
      nodes[count..].map(node => rooms[node - bookings.size]),
      nodes[..count].map(node => bookings[node]),
    )
  })
}

fn regrouping_of(take rooms: List<Charge>, take bookings: List<Booking>) -> Frozen<Regrouping>? {
  listed = Set.of(bookings.flat_map(booking => booking.players))
  named = rooms.flat_map(room => room.players)
  if rooms.any(room => room.has_stranger) or not named.all(player => listed.has(player)) {
    return none
  }

  if Set.of(named).size < named.size { return none }
  cost = rooms.sum(room => room.amount)
  rate = bookings.sum(booking => booking.rate)
  names_everyone = named.size == listed.size
  is_allowed = match (bookings.size, rooms.size) {
    (1, 2..) => cost <= rate    // A split.
    (2.., 1) => names_everyone  // A shared room.
    (2.., 2..) => names_everyone and cost == rate
    else => false
  }

  // In an ordinary trade, a room that's billed at nothing is a free room and not a saving.
  has_free_room = rooms.size == bookings.size and rooms.any(room => room.amount == 0)
  if not is_allowed or has_free_room { return none }
  Frozen.of(Regrouping { rooms, bookings })
}

// By the labels of their bookings.
pub fn by_booking(regroupings: [Frozen<Regrouping>]) -> Map<Text, Frozen<Regrouping>> {
  claim every one in regroupings {
    every booking in one.bookings { result.get(booking.room) == one }
  }

  var owners = Map<Text, Frozen<Regrouping>>()
  for at, one in regroupings {
    for next, booking in one.bookings {
      invariant every done in regroupings[..at] {
        every earlier in done.bookings { owners.get(earlier.room) == done }
      }

      invariant every earlier in one.bookings[..next] { owners.get(earlier.room) == one }

      if owners.has(booking.room) { panic("no booking is in two regroupings") }
      owners[booking.room] = one
    }
  }

  owners
}

pub fn by_room(regroupings: [Frozen<Regrouping>]) -> Map<Charge, Frozen<Regrouping>> {
  claim every room, one in result { regroupings.has(one) and one.rooms.has(room) }

  var owners = Map<Charge, Frozen<Regrouping>>()
  for one in regroupings {
    for room in one.rooms { owners[room] = one }
  }

  owners
}
