// The rooming list: who was meant to sleep where, and so which rooms were booked on each night.
import csv
import time { Date }
import unicode
import ./input { invalid }
import ./money { Rate }
import ./terms { Terms }

// A player's name, as the list first spells it.
pub type Player = Text

// One row of the list, or several that follow on. Players share a room by having the same label in
// `room`, which needn't be the hotel's room number.
pub data Stay {
  line: Int,
  room: Text,
  room_type: Text,
  rate: Rate,
  player: Player,
  arrive: Date,
  depart: Date,
}

// One room for one night, which is named by the date of its evening.
pub data Booking {
  night: Date,
  room: Text,
  room_type: Text,
  rate: Rate,
  players: List<Player>,
  absent_roommates: List<Player>,  // They share this room with those players on other nights.
}

pub type RoomingList { pub readonly stays: List<Stay> }

data Row { room: Text, room_type: Text, name: Text, arrive: Date, depart: Date }
Row is csv.Csv { room_type as "type" }

pub fn Stay.covers(self, night: Date) -> Bool { @arrive <= night < @depart }

fn Stay.overlaps(self, other: Stay) -> Bool { @arrive < other.depart and other.arrive < @depart }

pub fn parse(text: Str, terms: Terms) -> RoomingList {
  var stays = List<Stay>(), spellings = Map<Text, Player>()
  for (line, row) in input.read_rows<Row>(text) {
    room = input.normalize_room(row.room)
    room_type = input.normalize(row.room_type)
    name = unicode.words(row.name).list().join(" ")
    if room.is_empty() or name.is_empty() { fail invalid(line, "a stay needs a room and a name") }
    if row.depart <= row.arrive {
      fail invalid(line, "the departure must be after the arrival")
    }

    rate = terms.rates.get(room_type)
      else fail invalid(line, "the terms have no rate for \"{room_type}\"")

    player = spellings.get_or_insert(unicode.name_key(name), name)
    stay = Stay { line, room, room_type, rate, player, arrive: row.arrive, depart: row.depart }
    for earlier in stays { check_compatible(stay, earlier) }
    stays.push(stay)
  }

  RoomingList { stays: joined(stays) }
}

// A player's rows that follow on, with the same label and type, are one stay. It has the place of
// the one that's listed first.
fn joined(rows: [Stay]) -> List<Stay> {
  var stays = List<Stay>()
  for row in rows.sorted_by(row => (row.player[..], row.arrive)) {
    if edit stays.last() is some(stay) and row.follows_on(stay) {
      stay.depart = row.depart
      stay.line = min(stay.line, row.line)
    } else {
      stays.push(row)
    }
  }

  stays.sorted_by(stay => stay.line)
}

fn Stay.follows_on(self, earlier: Stay) -> Bool {
  @player == earlier.player
    and @room == earlier.room
    and @room_type == earlier.room_type
    and @arrive == earlier.depart
}

fn check_compatible(stay: Stay, earlier: Stay) {
  if not stay.overlaps(earlier) { return }
  if stay.player == earlier.player {
    fail invalid(stay.line, "{stay.player} already has a bed on line {earlier.line}")
  }

  if stay.room == earlier.room and stay.room_type != earlier.room_type {
    fail invalid(stay.line, "room {stay.room} has another type on line {earlier.line}")
  }
}

pub fn RoomingList.players(self) -> List<Player> { Set.of(@stays.map(stay => stay.player)).keys() }

pub fn RoomingList.has(self, player: Player, night: Date) -> Bool {
  @stays.any(stay => stay.player == player and stay.covers(night))
}

pub fn RoomingList.departs(self, player: Player, date: Date) -> Bool {
  @stays.any(stay => stay.player == player and stay.depart == date)
}

// The players who are in the hotel during that stay, any of whom may have shared its player's room.
pub fn RoomingList.companions(self, stay: Stay) -> Set<Player> {
  Set.of(@stays.filter(other => other.overlaps(stay)).map(other => other.player))
}

spec fn is_booked_for(booking: Booking, stay: Stay) -> Bool {
  booking.room == stay.room and booking.room_type == stay.room_type and booking.rate == stay.rate
}

pub fn RoomingList.bookings_on(self, night: Date) -> List<Booking> {
  claim result.all_distinct(booking => booking.room)
  claim every booking in result {
    any stay in @stays {
      is_booked_for(booking, stay) and stay.arrive <= night < stay.depart
    }
  }

  claim every stay in @stays {
    if stay.arrive <= night < stay.depart {
      any booking in result {
        booking.room == stay.room and booking.players.has(stay.player)
      }
    }
  }

  var bookings = List<Booking>()
  rooms = @stays.group_by(stay => stay.room).entry_list()
  for at, room in rooms {
    invariant every booking in bookings {
      any done in 0..at { rooms[done].key == booking.room }
    }

    invariant every booking in bookings {
      any stay in @stays {
        is_booked_for(booking, stay) and stay.arrive <= night < stay.depart
      }
    }

    invariant every done in 0..at {
      every stay in rooms[done].value {
        if stay.arrive <= night < stay.depart {
          any booking in bookings {
            booking.room == stay.room and booking.players.has(stay.player)
          }
        }
      }
    }

    if booking_on(night, room.value) is some(booking) { bookings.push(booking) }
  }

  bookings
}

// Takes all the stays in one room.
fn booking_on(night: Date, stays: [Stay]) -> Booking? {
  claim if result is some(booking) {
    any stay in stays {
      is_booked_for(booking, stay) and stay.arrive <= night < stay.depart
    }
  }

  claim every stay in stays {
    if stay.arrive <= night < stay.depart {
      result is some(booking) and booking.players.has(stay.player)
    }
  }

  tonight = stays.filter(stay => stay.covers(night))
  first = try tonight.first()
  players = tonight.map(stay => stay.player)
  absent_roommates = stays
    .filter(other => not players.has(other.player) and tonight.any(stay => stay.overlaps(other)))
    .map(other => other.player)
  Booking {
    night,
    room: first.room,
    room_type: first.room_type,
    rate: first.rate,
    players,
    absent_roommates,
  }
}

// How many room nights were booked in all.
pub fn RoomingList.room_nights(self) -> Int {
  @stays.group_by(stay => stay.room).values().sum(stays => nights_covered(stays))
}

fn nights_covered(stays: [Stay]) -> Int {
  var count = 0, counted_until = Int.min_value()
  for stay in stays.sorted_by(stay => stay.arrive) {
    start = max(counted_until, stay.arrive.day_number())
    counted_until = max(counted_until, stay.depart.day_number())
    count += counted_until - start
  }

  count
}
