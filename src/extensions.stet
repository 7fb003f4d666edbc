// Private extensions: nights that a player adds before or after the stay that the orchestra booked.
import time { Date, DayNumber }
import ./bill { Charge }
import ./entry { Entry, share_evenly }
import ./money { Rate }
import ./pairing { Pair }
import ./rooming { Player, RoomingList, Stay }
import ./terms { Terms }

// What the list and the whole bill say about who was in the hotel when.
pub type Presence {
  stays: Map<Player, List<Stay>>,
  named: Set<(DayNumber, Player)>,
  occupied: Set<(DayNumber, Text)>,
}

pub data Extension { players: List<Player>, booked_rate: Rate }

pub fn Presence.new(list: RoomingList, charges: [Charge]) -> Presence {
  var presence = Presence {
    stays: list.stays.group_by(stay => stay.player),
    named: Set(),
    occupied: Set(),
  }

  for charge in charges.filter(charge => charge.is_occupied_room()) {
    day = charge.night.day_number()
    presence.occupied.add((day, charge.room))
    for player in charge.players { presence.named.add((day, player)) }
  }

  presence
}

// Takes one night's pairs, and returns its extensions by room number. A player pays for one room at
// most, since a second is likelier to be a double charge.
pub fn Presence.extensions(self, pairs: [Pair]) -> Map<Text, Extension> {
  var by_room = Map<Text, Extension>(), housed = Set<Player>()
  for pair in pairs.filter(pair => pair.charge.is_occupied_room() and pair.booking is none) {
    for player in pair.charge.players {
      stay = @extended_stay(player, pair.charge) else continue
      if not housed.add(player) { continue }
      by_room.get_or_insert(pair.charge.room, Extension {
        players: [],
        booked_rate: stay.rate,
      }).players.push(player)
    }
  }

  by_room
}

// The listed stay that this night is joined to by an unbroken run of billed nights. Without one,
// the charge may just have the wrong date or name.
fn Presence.extended_stay(self, player: Player, charge: Charge) -> Stay? {
  stays = try @stays.get(player)
  if stays.any(stay => stay.covers(charge.night)) { return none }
  stays.first_where(stay => if charge.night < stay.arrive {
    @is_billed_throughout(player, charge.room, charge.night, stay.arrive)
  } else {
    @is_billed_throughout(player, charge.room, stay.depart, charge.night)
  })
}

// A night counts if the bill has the player's name, or has the room under a roommate's.
fn Presence.is_billed_throughout(self, player: Player, room: Str, first: Date, end: Date) -> Bool {
  for day in first.day_number()..end.day_number() {
    if not @named.has((day, player)) and not @occupied.has((day, room)) { return false }
  }

  true
}

// The players pay up to the agreed rate. A type with no agreed rate is held to the booked one.
pub fn settle(pair: Pair, extension: Extension, terms: Terms) -> Entry {
  rate = terms.rates.get(pair.charge.room_type) else extension.booked_rate
  Entry(pair, :extension, shares: share_evenly(min(pair.charge.amount, rate), extension.players))
}
