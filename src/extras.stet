// Personal purchases, which the terms don't price and the orchestra never pays for.
import ./entry { Entry, Share, share_evenly }
import ./kept_rooms { KeptRooms }
import ./money { Money }
import ./pairing { Pair }
import ./presence { Presence }
import ./rooming { Player, RoomingList }

pub fn settle(pair: Pair, kept: KeptRooms, list: RoomingList, presence: Presence) -> Entry {
  charge = pair.charge
  names = if charge.guests.is_empty() {
    presence.holders(charge.room, charge.night)
  } else {
    charge.players
  }

  if names.is_empty() { return Entry(pair, :stranger) }
  var owed = Map<Player, Money>()
  for named in share_evenly(charge.amount, names) {
    for share in share_evenly(named.amount, kept.payers(named.player, charge, list, presence)) {
      owed.get_or_insert(share.player, 0) += share.amount
    }
  }

  Entry(pair, :extra, shares: owed.entry_list()
    .map(one => Share { player: one.key, amount: one.value }))
}
