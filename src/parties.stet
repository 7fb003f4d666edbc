// Divides a night by the names on the bill. Each name links a room to that player's booking.
import graph { Graph }
import ./bill { Charge }
import ./rooming { Booking, Player }

// The rooms and bookings that names link, in the bill's order and the list's. A booking whose
// players aren't named is a party by itself, and so is a room that names nobody who's booked.
pub data Party { rooms: List<Charge> = [], bookings: List<Booking> = [] }

pub fn Party.named(self) -> List<Player> { @rooms.flat_map(room => room.players) }

pub fn Party.listed(self) -> Set<Player> { Set.of(@bookings.flat_map(booking => booking.players)) }

// No booking is in two of the parties.
pub spec fn are_apart(parties: [Party]) -> Bool {
  every first in parties {
    every second in parties {
      first == second or every booking in first.bookings { not second.bookings.has(booking) }
    }
  }
}

// Takes one night's bookings and charges.
pub fn find(bookings: [Booking], charges: [Charge]) -> List<Party> {
  claim every party in result {
    every booking in party.bookings { bookings.has(booking) }
  }

  claim if bookings.all_distinct(booking => booking.room) { are_apart(result) }

  rooms = charges.filter(charge => charge.is_occupied_room())
  linked = links(bookings, rooms).connected_components()
  var parties = List.filled(linked.count, Party {})
  for at, room in rooms {
    invariant every party in parties { party.bookings.is_empty() }

    parties[linked.labels[bookings.size + at]].rooms.push(room)
  }

  for at, booking in bookings {
    invariant every label, party in parties {
      every own in party.bookings {
        any done in 0..at { bookings[done] == own and linked.labels[done] == label }
      }
    }

    parties[linked.labels[at]].bookings.push(booking)
  }

  parties
}

// The nodes are the bookings and then the rooms.
fn links(bookings: [Booking], rooms: [Charge]) -> Graph {
  var booking_of = Map<Player, Int>()
  for at, booking in bookings {
    for player in booking.players { booking_of[player] = at }
  }

  var edges = List<(Int, Int)>()
  for at, room in rooms {
    for player in room.players {
      if booking_of.get(player) is some(booking) { edges.push((booking, bookings.size + at)) }
    }
  }

  Graph.from_edges(bookings.size + rooms.size, edges) else panic("a link joins two nodes")
}
