// Reconciles a whole bill, and adds up who owes what.
import ./bill { Line }
import ./entry { Entry }
import ./money { Money }
import ./pairing { Pair }
import ./rooming { Player, RoomingList }
import ./rooms { Sightings }
import ./terms { Terms }

pub data Statement { entries: List<Entry> }

pub fn reconcile(terms: Terms, list: RoomingList, lines: [Line]) -> Statement {
  charges = bill.gather(lines)
  pairs = pairing.pair(list, charges)
  seen = rooms.sightings(charges)
  Statement { entries: pairs.map(pair => settle(pair, seen, terms)) }
}

fn settle(pair: Pair, seen: Sightings, terms: Terms) -> Entry {
  if pair.charge.is_reversed { return Entry(pair, :reversed) }
  booking = pair.booking else return rooms.settle_unbooked(pair)
  rooms.settle_booked(pair, booking, rooms.occupants(pair, seen), terms)
}

pub fn Statement.billed(self) -> Money { @entries.sum(entry => entry.charge.amount) }

pub fn Statement.orchestra(self) -> Money { @entries.sum(entry => entry.orchestra) }

pub fn Statement.disputed(self) -> Money { @entries.sum(entry => entry.disputed) }

pub fn Statement.players(self) -> Map<Player, Money> {
  var owed = Map<Player, Money>()
  for entry in @entries {
    for share in entry.shares { owed.get_or_insert(share.player, 0) += share.amount }
  }

  owed
}
