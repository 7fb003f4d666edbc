// What the whole bill says about who was in the hotel when.
import time { Date, DayNumber }
import ./bill { Charge }
import ./rooming { Player }

pub type Presence {
  named: Map<(DayNumber, Player), Int> = Map(),
  rooms: Map<(DayNumber, Text), Guests> = Map(),
}

data Guests { players: List<Player>, is_unnamed: Bool }

pub fn Presence.new(charges: [Charge]) -> Presence {
  var presence = Presence {}
  for charge in charges.filter(charge => charge.is_occupied_room()) {
    day = charge.night.day_number()
    presence.rooms[(day, charge.room)] = Guests {
      players: charge.players,
      is_unnamed: charge.guests.is_empty(),
    }

    for player in charge.players { presence.named.increment((day, player)) }
  }

  presence
}

pub fn Presence.is_named(self, player: Player, night: Date) -> Bool {
  @named.has((night.day_number(), player))
}

// How many rooms are billed in the player's name that night.
pub fn Presence.times_named(self, player: Player, night: Date) -> Int {
  @named.get((night.day_number(), player)) else 0
}

pub fn Presence.named_in(self, room: Str, night: Date) -> List<Player> {
  @rooms.get((night.day_number(), room))?.players else []
}

// A night counts if the bill has the player's name, or has the room under a companion's or none.
pub fn Presence.is_billed_throughout(
  self,
  player: Player,
  companions: Set<Player>,
  room: Str,
  first: Date,
  end: Date,
) -> Bool {
  for day in first.day_number()..end.day_number() {
    if @named.has((day, player)) { continue }
    guests = @rooms.get((day, room)) else return false
    if not guests.is_unnamed and not guests.players.any(guest => companions.has(guest)) {
      return false
    }
  }

  true
}

// The players in whose names the room is billed that night, or else on the night before, since a
// charge may be posted on the morning that they leave.
pub fn Presence.holders(self, room: Str, date: Date) -> List<Player> {
  if @rooms.get((date.day_number(), room)) is some(guests) { return guests.players }
  day_before = date.plus_days(-1) else return []
  @named_in(room, day_before)
}
