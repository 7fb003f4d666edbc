// Reconciles a whole bill, and adds up who owes what.
import ./bill { Line }
import ./entry { Entry }
import ./fees
import ./free_rooms { Account }
import ./money { Money }
import ./night
import ./pairing { Pair }
import ./presence { Presence }
import ./rooming { Player, RoomingList }
import ./terms { Terms }

// The entries are in order of their dates.
pub data Statement { entries: List<Entry>, free_rooms: Account }

pub fn reconcile(terms: Terms, list: RoomingList, lines: [Line]) -> Statement {
  charges = bill.gather(lines).sorted_by(charge => charge.night)
  presence = Presence(charges)
  var entries = List<Entry>(), pairs = List<Pair>()
  for date, tonight in charges.group_by(charge => charge.night) {
    pairs = pairing.pair(list.bookings_on(date), tonight, night_before: pairs, terms: terms)
    entries.append(night.settle(pairs, list, presence, terms))
  }

  fees.waive_free_nights(edit entries, list.room_nights(), terms.unused.free_nights)
  account = free_rooms.account(entries, terms.free_rooms)
  Statement { entries, free_rooms: account }
}

pub fn Statement.billed(self) -> Money { @entries.sum(entry => entry.charge.amount) }

pub fn Statement.orchestra(self) -> Money {
  @entries.sum(entry => entry.orchestra) - @free_rooms.shortfall()
}

pub fn Statement.disputed(self) -> Money {
  @entries.sum(entry => entry.disputed) + @free_rooms.shortfall()
}

pub fn Statement.players(self) -> Map<Player, Money> {
  var owed = Map<Player, Money>()
  for entry in @entries {
    for share in entry.shares { owed.get_or_insert(share.player, 0) += share.amount }
  }

  owed
}
