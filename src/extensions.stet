// Private extensions: nights that a player adds before or after the stay that the orchestra booked.
import ./bill { Charge, ChargeId }
import ./entry { Entry, share_evenly }
import ./kept_rooms { KeptRooms }
import ./money { Rate }
import ./pairs { Pair }
import ./presence { Presence }
import ./rooming { Player, RoomingList, Stay }
import ./terms { Terms }

pub data Extension { players: List<Player>, booked_rate: Rate }

// Takes one night's pairs, and returns its extensions. A player pays for one room at
// most, and that's the cheapest, since a second is likelier to be a double charge.
pub fn find(
  pairs: [Pair],
  kept: KeptRooms,
  list: RoomingList,
  presence: Presence,
) -> Map<ChargeId, Extension> {
  var by_room = Map<ChargeId, Extension>(), housed = Set<Player>()
  unbooked = pairs.filter(pair => pair.charge.is_occupied_room() and pair.booking is none)
  for pair in unbooked.sorted_by(pair => pair.charge.amount) {
    for player in kept.sleepers(pair.charge) {
      stay = extended_stay(player, pair.charge, list, presence) else continue
      if not housed.add(player) { continue }
      by_room.get_or_insert(pair.charge.id, Extension {
        players: [],
        booked_rate: stay.rate,
      }).players.push(player)
    }
  }

  by_room
}

// The listed stay that this night is joined to by an unbroken run of billed nights. Without one,
// the charge may just have the wrong date or name.
fn extended_stay(player: Player, charge: Charge, list: RoomingList, presence: Presence) -> Stay? {
  stays = list.stays.filter(stay => stay.player == player)
  if stays.any(stay => stay.covers(charge.night)) { return none }
  stays.first_where(stay => {
    (first, end) = if charge.night < stay.arrive {
      (charge.night, stay.arrive)
    } else {
      (stay.depart, charge.night)
    }

    presence.is_billed_throughout(player, list.companions(stay), charge.room, first, end)
  })
}

// The players pay up to the agreed rate. A type with no agreed rate is held to the booked one.
pub fn settle(pair: Pair, extension: Extension, terms: Terms) -> Entry {
  rate = terms.rates.get(pair.charge.room_type) else extension.booked_rate
  Entry(pair, :extension, shares: share_evenly(min(pair.charge.amount, rate), extension.players))
}
