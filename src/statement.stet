// Reconciles a whole bill, and adds up who owes what.
part proofs/statement

import time { Date }
import ./bill { Charge, ChargeId, Line }
import ./doubtful_rooms
import ./entry { Entry, cents_moved, cents_moved_to_players }
import ./fees
import ./free_rooms { Account }
import ./kept_rooms { KeptRooms }
import ./last_night { LastNight }
import ./money { Money }
import ./night
import ./pairing
import ./pairs { Pair }
import ./presence { Presence }
import ./rooming { Booking, Player, RoomingList }
import ./rules
import ./terms { Terms }
import ./tonight { Tonight }

// The entries are in order of their dates.
pub data Statement { entries: List<Entry>, free_rooms: Account }

pub fn reconcile(terms: Terms, list: RoomingList, lines: [Line]) -> Statement {
  // Every cent of every line is in the statement.
  claim if succeeds { result.billed() == lines.sum(line => line.amount) }
  claim if succeeds { rules.no_room_is_both(result.entries) }
  claim if succeeds { rules.no_booking_is_shared(result.entries) }
  claim if succeeds { rules.no_regrouped_booking_is_shared(result.entries) }
  claim if succeeds {
    every entry in result.entries { rules.accepts_booked_price(entry) }
  }

  claim if succeeds {
    every entry in result.entries { rules.keeps_to_terms(entry, terms) }
  }

  claim if succeeds {
    every entry in result.entries { rules.stands_for_whats_booked(entry, list) }
  }

  claim if succeeds and charges_in(lines, list) returns charges {
    rules.keeps_each_nights_rules(result.entries, charges, list)
  }

  claim if succeeds {
    free_rooms.is_account_of(result.free_rooms, result.entries, terms.free_rooms)
  }

  claim if succeeds {
    every entry in result.entries { rules.pays_whats_due(entry, terms) }
  }

  claim if succeeds {
    rules.gives_the_free_nights(result.entries, list.room_nights(), terms)
  }

  charges = charges_in(lines, list)
  presence = Presence(charges)
  var entries = settle_stay(charges, Set(), list, presence, terms)

  // Only the whole stay shows which fees are waived, and those mustn't hold back a move, or make a
  // night private.
  private = Set.of(
    entries
      .filter(entry => entry.finding is :extension | :unbooked)
      .map(entry => entry.charge.night)
  )
  waived = entries.filter(entry => {
    entry.finding == :waived
      and (may_hold_back_a_move(entry, presence) or private.has(entry.charge.night))
  })

  if not waived.is_empty() {
    // Fees that begin with the same credit, which was spread over them, count as waived together.
    starts = Set.of(waived.map(fee => fee.charge.first_line()))
    ids = charges.filter(charge => starts.has(charge.first_line())).map(charge => charge.id)
    entries = settle_stay(charges, Set.of(ids), list, presence, terms)
  }

  account = free_rooms.account(entries, terms.free_rooms)
  Statement { entries, free_rooms: account }
}

fn charges_in(lines: [Line], list: RoomingList) -> List<Charge> {
  bill.gather(lines, list).sorted_by(charge => charge.night)
}

fn may_hold_back_a_move(fee: Entry, presence: Presence) -> Bool {
  fee.booking is some(booking)
    and booking.players.any(player => presence.is_named(player, booking.night))
}

// Takes any fees that are already known to be waived.
fn settle_stay(
  charges: [Charge],
  waived: Set<ChargeId>,
  list: RoomingList,
  presence: Presence,
  terms: Terms,
) -> List<Entry> {
  claim result.sum(entry => entry.charge.amount) == charges.sum(charge => charge.amount)
  claim rules.no_room_is_both(result) and rules.no_booking_is_shared(result)
  claim rules.no_regrouped_booking_is_shared(result)
  claim every entry in result { rules.accepts_booked_price(entry) }
  claim every entry in result { rules.keeps_to_terms(entry, terms) }
  claim every entry in result { rules.stands_for_whats_booked(entry, list) }
  claim rules.keeps_each_nights_rules(result, charges, list)
  claim every entry in result { rules.pays_whats_due(entry, terms) }
  claim rules.gives_the_free_nights(result, list.room_nights(), terms)

  nights = charges.group_by(charge => charge.night)
  paired = pair_nights(nights.entry_list(), waived, list, presence, terms)
  kept = kept_rooms.find(paired, list, presence)

  var entries = List<Entry>()
  proof sum_by_groups(charges, charge => charge.night, nights, charge => charge.amount.units)
  for at, group in nights.entry_list() {
    invariant entries.sum(entry => entry.charge.amount)
      == nights.entry_list()[..at].sum(done => done.value.sum(charge => charge.amount))

    invariant every entry in entries {
      any done in 0..at { nights.entry_list()[done].key == entry.charge.night }
    }

    invariant rules.no_room_is_both(entries) and rules.no_booking_is_shared(entries)
    invariant rules.no_regrouped_booking_is_shared(entries)
    invariant every entry in entries { rules.keeps_to_terms(entry, terms) }
    invariant every entry in entries { rules.stands_for_whats_booked(entry, list) }

    date = group.key
    settled = settle_night(date, group.value, paired[at], kept, list, presence, terms)
    proof adding_a_night(entries, settled, date, charges, list)
    entries.append(settled)
  }

  spec unwaived = entries
  fees.waive_free_nights(edit entries, list.room_nights(), terms)
  proof waiving_leaves_rooms(unwaived, entries)
  entries
}

fn pair_nights(
  nights: [MapEntry<Date, List<Charge>>],
  waived: Set<ChargeId>,
  list: RoomingList,
  presence: Presence,
  terms: Terms,
) -> List<List<Pair>> {
  claim result.size == nights.size
  claim every at in 0..nights.size {
    is_paired(nights[at].key, nights[at].value, result[at], list)
  }

  var paired = List<List<Pair>>(), last_night = LastNight.empty()
  for group in nights {
    bookings = list.bookings_on(group.key)
    tonight = Tonight(bookings, last_night, waived, list, presence, terms)
    found = doubtful_rooms.pair_night(tonight, group.value)
    last_night = LastNight(group.key, found.pairs, found.precedent)
    paired.push(found.pairs)
  }

  paired
}

spec fn is_paired(date: Date, charges: [Charge], pairs: [Pair], list: RoomingList) -> Bool {
  list.bookings_on(date) returns _
    and if list.bookings_on(date) returns bookings {
      pairing.are_pairs_of(pairs, charges, bookings)
    }
}

fn settle_night(
  date: Date,
  charges: [Charge],
  pairs: [Pair],
  kept: KeptRooms,
  list: RoomingList,
  presence: Presence,
  terms: Terms,
) -> List<Entry> {
  proved require every charge in charges { charge.night == date }
  proved require is_paired(date, charges, pairs, list)
  claim result.sum(entry => entry.charge.amount) == charges.sum(charge => charge.amount)
  claim every entry in result { entry.charge.night == date }
  claim rules.no_room_is_both(result) and rules.no_booking_is_shared(result)
  claim rules.no_regrouped_booking_is_shared(result)
  claim every entry in result {
    rules.accepts_booked_price(entry) and rules.keeps_to_terms(entry, terms)
  }

  claim every entry in result { rules.stands_for_whats_booked(entry, list) }
  claim every entry in result {
    rules.pays_whats_due(entry, terms) and entry.finding != :waived
  }

  claim if list.bookings_on(date) returns booked {
    rules.keeps_night_rules(rules.rooms_on(result, date), charges, booked)
  }

  spec bookings = list.bookings_on(date)
  entries = night.settle(pairs, kept, list, presence, terms)
  proof no_room_is_left_out(pairs, entries, charges, bookings, date)
  proof even_swap_is_accepted(pairs, entries, date)
  prove rules.rooms_on(entries, date).sum(room => rules.paid_above_booking(room))
    == entries.sum(entry => rules.paid_above_booking(entry))
  prove if pairing.costs_as_booked(pairs) {
    every entry in entries {
      if rules.is_slept_in(entry) { rules.is_all_the_orchestras(entry) }
    }
  }

  prove rules.accepts_booked_rooms(rules.rooms_on(entries, date), charges, bookings)
  entries
}

pub fn Statement.billed(self) -> Money { @entries.sum(entry => entry.charge.amount) }

pub fn Statement.orchestra(self) -> Money {
  @entries.sum(entry => entry.orchestra + entry.written_off + entry.transferred_to(:orchestra))
    - @free_rooms.shortfall()
}

pub fn Statement.disputed(self) -> Money {
  @entries.sum(entry => entry.disputed + entry.transferred_to(:disputed)) + @free_rooms.shortfall()
}

pub fn Statement.written_off(self) -> Money { @entries.sum(entry => entry.written_off) }

pub fn Statement.players(self) -> Map<Player, Money> {
  claim result.values().sum().units == @entries.sum(entry => owed_by_players(entry))

  var owed = Map<Player, Money>()
  for entry in @entries {
    for share in entry.shares { owed.get_or_insert(share.player, 0) += share.amount }
    for moved in entry.transfers {
      if moved.to is :player(player) { owed.get_or_insert(player, 0) += moved.amount }
    }
  }

  owed
}

pub spec fn owed_by_players(entry: Entry) -> Int {
  entry.shares.sum(share => share.amount.units) + cents_moved_to_players(entry.transfers)
}

// What the orchestra owes, what the players owe and what's disputed add up to the bill.
pub proof fn totals_add_up(statement: Statement) {
  claim statement.orchestra() + statement.players().values().sum() + statement.disputed()
    == statement.billed()
}

// Free rooms move just what the hotel hasn't credited, from the orchestra's total to the disputes.
pub proof fn free_rooms_move_the_shortfall(statement: Statement) {
  spec owed = max(statement.free_rooms.billed.units - statement.free_rooms.credited.units, 0)
  claim statement.orchestra().units
    == statement.entries.sum(
      entry => entry.orchestra.units
        + entry.written_off.units
        + cents_moved(entry.transfers, :orchestra)
    ) - owed
  claim statement.disputed().units
    == statement.entries.sum(
      entry => entry.disputed.units + cents_moved(entry.transfers, :disputed)
    ) + owed
}
