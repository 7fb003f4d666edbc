// Divides a night by the names on the bill. Each name links a room to that player's booking.
import graph { Graph }
import ./bill { Charge }
import ./rooming { Booking, Player }

// The rooms and bookings that names link, in the bill's order and the list's. A booking whose
// players aren't named is a party by itself, and so is a room that names nobody who's booked.
pub data Party { rooms: List<Charge> = [], bookings: List<Booking> = [] }

pub fn Party.named(self) -> List<Player> { @rooms.flat_map(room => room.players) }

pub fn Party.listed(self) -> Set<Player> { Set.of(@bookings.flat_map(booking => booking.players)) }

// Takes one night's bookings and charges.
pub fn find(bookings: [Booking], charges: [Charge]) -> List<Party> {
  rooms = charges.filter(charge => charge.is_occupied_room())
  linked = links(bookings, rooms).connected_components()
  var parties = List.filled(linked.count, Party {})
  for at, booking in bookings { parties[linked.labels[at]].bookings.push(booking) }
  for at, room in rooms { parties[linked.labels[bookings.size + at]].rooms.push(room) }
  parties
}

// The nodes are the bookings and then the rooms.
fn links(bookings: [Booking], rooms: [Charge]) -> Graph {
  var booking_of = Map<Player, Int>()
  for at, booking in bookings {
    for player in booking.players { booking_of[player] = at }
  }

  var edges = List<(Int, Int)>()
  for at, room in rooms {
    for player in room.players {
      if booking_of.get(player) is some(booking) { edges.push((booking, bookings.size + at)) }
    }
  }

  Graph.from_edges(bookings.size + rooms.size, edges) else panic("a link joins two nodes")
}
