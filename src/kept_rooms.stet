// A hotel keeps a shared room under one name, even while that player isn't there. What it charges
// in that name is then for the roommates who are.
import time { Date, DayNumber }
import ./bill { Charge }
import ./pairs { Pair }
import ./presence { Presence }
import ./rooming { Player, RoomingList }

pub type KeptRooms { by_night: Map<DayNumber, List<Kept>> = Map() }

// One night in such a room. It has at least one of the roommates.
data Kept { night: Date, room: Text, names: List<Player>, roommates: List<Player> }

pub fn KeptRooms.new() -> KeptRooms { KeptRooms {} }

// Takes the pairs of every night, since a private night may lead up to a booked one.
pub fn find(nights: [List<Pair>], list: RoomingList, presence: Presence) -> KeptRooms {
  booked = nights.flat_map(pairs => pairs.filter_map(pair => booked_night(pair, list, presence)))
  var unbooked = Map<(Date, Text), Charge>()
  for pairs in nights {
    for pair in pairs {
      if pair.is_left_out() {
        unbooked[(pair.charge.night, pair.charge.room)] = pair.charge
      }
    }
  }

  var all = copy booked
  for step in [1, -1] {
    for start in booked {
      all.append(private_nights(start, step, edit unbooked, list, presence))
    }
  }

  KeptRooms { by_night: all.group_by(kept => kept.night.day_number()) }
}

fn booked_night(pair: Pair, list: RoomingList, presence: Presence) -> Kept? {
  (charge, booking) = (pair.charge, try pair.booking)
  if charge.kind != :room or not is_only_for(booking.absent_roommates, charge, list) { return none }
  roommates = booking.players.filter(player => not presence.is_named(player, charge.night))
  if roommates.is_empty() { return none }
  Kept { night: charge.night, room: charge.room, names: charge.players, roommates }
}

// The room names some of these players and nobody else, and they aren't on the list that night.
fn is_only_for(absent: [Player], room: Charge, list: RoomingList) -> Bool {
  not room.has_stranger
    and not room.players.is_empty()
    and room.players.all(player => absent.has(player) and not list.has(player, room.night))
}

// Takes out of `unbooked` the nights that follow this one, or with a step of -1 that lead up to it.
fn private_nights(
  start: Kept,
  step: Int,
  edit unbooked: Map<(Date, Text), Charge>,
  list: RoomingList,
  presence: Presence,
) -> List<Kept> {
  var nights = List<Kept>(), kept = copy start
  while kept.night.plus_days(step) is some(night) {
    charge = unbooked.get((night, kept.room)) else break
    kept.roommates.retain(
      player => not list.has(player, night) and not presence.is_named(player, night)
    )
    if kept.roommates.is_empty() or not is_only_for(kept.names, charge, list) { break }
    _ = unbooked.swap_remove((night, kept.room))
    kept.night = night
    nights.push(kept)
  }

  nights
}

// Who had the room: the players whom it names, unless it's only kept in their name.
pub fn KeptRooms.sleepers(self, room: Charge) -> List<Player> {
  @on(room.night.day_number()).first_where(kept => kept.room == room.room)?.roommates
    else room.players
}

// Who pays for an extra that's in this player's name.
pub fn KeptRooms.payers(
  self,
  player: Player,
  extra: Charge,
  list: RoomingList,
  presence: Presence,
) -> List<Player> {
  date = extra.night
  tonight = @on(date.day_number()).filter(kept => kept.names.has(player))
  given_up = @on(date.day_number() - 1).filter(kept => {
    kept.names.has(player) and not presence.named_in(kept.room, date).any(holder => {
      holder == player or (kept.roommates.has(holder) and list.has(player, date))
    })
  })

  rooms = tonight + given_up
  if rooms.is_empty() or list.departs(player, date) { return [player] }
  if rooms.first_where(kept => kept.room == extra.room) is some(kept) { return kept.roommates }

  // A player who's staying in another room may well have bought something that's posted elsewhere.
  is_staying = list.has(player, date) or presence.times_named(player, date) > tonight.size
  if is_staying { [player] } else { rooms[0].roommates }
}

fn KeptRooms.on(self, day: Int) -> [Kept] {
  if @by_night.get(day) is some(rooms) { rooms } else { [] }
}
