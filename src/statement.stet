// Reconciles a whole bill, and adds up who owes what.
import ./bill { Charge, Line }
import ./entry { Entry, cents_moved, cents_moved_to_players }
import ./free_rooms { Account }
import ./money { Money }
import ./rooming { Player, RoomingList }
import ./rules
import ./stages
import ./terms { Terms }

// The entries are in order of their dates.
pub data Statement { entries: List<Entry>, free_rooms: Account }

pub fn reconcile(terms: Terms, list: RoomingList, lines: [Line]) -> Statement {
  // Every cent of every line is in the statement.
  claim if succeeds { result.billed() == lines.sum(line => line.amount) }
  claim if succeeds { rules.no_room_is_both(result.entries) }
  claim if succeeds { rules.no_booking_is_shared(result.entries) }
  claim if succeeds { rules.no_regrouped_booking_is_shared(result.entries) }
  claim if succeeds {
    every entry in result.entries { rules.accepts_booked_price(entry) }
  }

  claim if succeeds {
    every entry in result.entries { rules.keeps_to_terms(entry, terms) }
  }

  claim if succeeds {
    every entry in result.entries { rules.stands_for_whats_booked(entry, list) }
  }

  claim if succeeds and charges_in(lines, list) returns charges {
    rules.keeps_each_nights_rules(result.entries, charges, list)
  }

  claim if succeeds {
    free_rooms.is_account_of(result.free_rooms, result.entries, terms.free_rooms)
  }

  claim if succeeds {
    every entry in result.entries { rules.pays_whats_due(entry, terms) }
  }

  claim if succeeds {
    rules.gives_the_free_nights(result.entries, list.room_nights(), terms)
  }

  entries = stages.settle_bill(charges_in(lines, list), list, terms)
  account = free_rooms.account(entries, terms.free_rooms)
  Statement { entries, free_rooms: account }
}

fn charges_in(lines: [Line], list: RoomingList) -> List<Charge> {
  bill.gather(lines, list).sorted_by(charge => charge.night)
}

pub fn Statement.billed(self) -> Money { @entries.sum(entry => entry.charge.amount) }

pub fn Statement.orchestra(self) -> Money {
  @entries.sum(entry => entry.orchestra + entry.written_off + entry.transferred_to(:orchestra))
    - @free_rooms.shortfall()
}

pub fn Statement.disputed(self) -> Money {
  @entries.sum(entry => entry.disputed + entry.transferred_to(:disputed)) + @free_rooms.shortfall()
}

pub fn Statement.written_off(self) -> Money { @entries.sum(entry => entry.written_off) }

pub fn Statement.players(self) -> Map<Player, Money> {
  claim result.values().sum().units == @entries.sum(entry => owed_by_players(entry))

  var owed = Map<Player, Money>()
  for entry in @entries {
    for share in entry.shares { owed.get_or_insert(share.player, 0) += share.amount }
    for moved in entry.transfers {
      if moved.to is :player(player) { owed.get_or_insert(player, 0) += moved.amount }
    }
  }

  owed
}

pub spec fn owed_by_players(entry: Entry) -> Int {
  entry.shares.sum(share => share.amount.units) + cents_moved_to_players(entry.transfers)
}

// What the orchestra owes, what the players owe and what's disputed add up to the bill.
pub proof fn totals_add_up(statement: Statement) {
  claim statement.orchestra() + statement.players().values().sum() + statement.disputed()
    == statement.billed()
}

// Free rooms move just what the hotel hasn't credited, from the orchestra's total to the disputes.
pub proof fn free_rooms_move_the_shortfall(statement: Statement) {
  spec owed = max(statement.free_rooms.billed.units - statement.free_rooms.credited.units, 0)
  claim statement.orchestra().units
    == statement.entries.sum(
      entry => entry.orchestra.units
        + entry.written_off.units
        + cents_moved(entry.transfers, :orchestra)
    ) - owed
  claim statement.disputed().units
    == statement.entries.sum(
      entry => entry.disputed.units + cents_moved(entry.transfers, :disputed)
    ) + owed
}
