// Personal purchases, which the terms don't price and the orchestra never pays for.
import ./entry { Entry, Share, share_evenly, total_of }
import ./kept_rooms { KeptRooms }
import ./pairs { Pair }
import ./presence { Presence }
import ./rooming { RoomingList }
import ./rules

pub fn settle(pair: Pair, kept: KeptRooms, list: RoomingList, presence: Presence) -> Entry {
  claim result.orchestra == 0
    and result.written_off == 0
    and result.transfers.is_empty()
    and rules.stays_within_its_charge(result)

  charge = pair.charge
  names = if charge.guests.is_empty() {
    presence.holders(charge.room, charge.night)
  } else {
    charge.players
  }

  if names.is_empty() { return Entry(pair, :stranger) }

  // Each name's share goes to those who pay for it, so a player may get parts of several.
  var shares = List<Share>()
  by_name = share_evenly(charge.amount, names)
  for at, named in by_name {
    invariant if charge.amount >= 0 { 0 <= total_of(shares) <= total_of(by_name[..at]) }

    payers = kept.payers(named.player, charge, list, presence)
    add_shares(edit shares, share_evenly(named.amount, payers))
  }

  Entry(pair, :extra, shares: shares)
}

fn add_shares(edit shares: List<Share>, more: [Share]) {
  claim total_of(shares) == total_of(old shares) + total_of(more)

  for share in more {
    match shares.find_where(other => other.player == share.player) {
      some(place) => shares[place].amount += share.amount
      none => shares.push(share)
    }
  }
}
