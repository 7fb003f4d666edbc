// Personal purchases, which the terms don't price and the orchestra never pays for.
import ./entry { Entry, share_evenly }
import ./pairing { Pair }
import ./presence { Presence }

pub fn settle(pair: Pair, presence: Presence) -> Entry {
  charge = pair.charge
  payers = if charge.guests.is_empty() {
    presence.holders(charge.room, charge.night)
  } else {
    charge.players
  }

  if payers.is_empty() { return Entry(pair, :stranger) }
  Entry(pair, :extra, shares: share_evenly(charge.amount, payers))
}
