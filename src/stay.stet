// Settles the charges of the whole stay, once every night is paired.
part proofs/stay

import time { Date }
import ./bill { Charge }
import ./entry { Entry }
import ./fees
import ./kept_rooms { KeptRooms }
import ./night
import ./pairing
import ./pairs { Pair }
import ./presence { Presence }
import ./rooming { Booking, RoomingList }
import ./rules
import ./terms { Terms }

pub type Nights = Map<Date, List<Charge>>

// The entries divide the charges by all the rules.
pub spec fn is_settlement_of(
  entries: [Entry],
  charges: [Charge],
  list: RoomingList,
  terms: Terms,
) -> Bool {
  entries.sum(entry => entry.charge.amount) == charges.sum(charge => charge.amount)
    and rules.no_room_is_both(entries)
    and rules.no_booking_is_shared(entries)
    and rules.no_regrouped_booking_is_shared(entries)
    and (every entry in entries { rules.accepts_booked_price(entry) })
    and (every entry in entries { rules.keeps_to_terms(entry, terms) })
    and (every entry in entries { rules.stands_for_whats_booked(entry, list) })
    and rules.keeps_each_nights_rules(entries, charges, list)
    and (every entry in entries { rules.pays_whats_due(entry, terms) })
    and rules.gives_the_free_nights(entries, list.room_nights(), terms)
}

pub spec fn are_paired(nights: Nights, paired: [List<Pair>], list: RoomingList) -> Bool {
  paired.size == nights.size and every at, group in nights.entry_list() {
    is_paired(group.key, group.value, paired[at], list)
  }
}

spec fn is_paired(date: Date, charges: [Charge], pairs: [Pair], list: RoomingList) -> Bool {
  list.bookings_on(date) returns _
    and if list.bookings_on(date) returns bookings {
      pairing.are_pairs_of(pairs, charges, bookings)
    }
}

// Takes the bill's charges, the same by night, and each night's pairs.
pub fn settle(
  charges: [Charge],
  nights: Nights,
  paired: [List<Pair>],
  list: RoomingList,
  presence: Presence,
  terms: Terms,
) -> List<Entry> {
  proved require every charge in charges { nights.has(charge.night) }
  proved require every date, group in nights { identical(group, rules.on_night(charges, date)) }
  proved require are_paired(nights, paired, list)
  claim is_settlement_of(result, charges, list, terms)

  kept = kept_rooms.find(paired, list, presence)

  var entries = List<Entry>()
  proof sum_by_groups(charges, charge => charge.night, nights, charge => charge.amount.units)
  for at, group in nights.entry_list() {
    invariant entries.sum(entry => entry.charge.amount)
      == nights.entry_list()[..at].sum(done => done.value.sum(charge => charge.amount))

    invariant every entry in entries {
      any done in 0..at { nights.entry_list()[done].key == entry.charge.night }
    }

    invariant rules.no_room_is_both(entries) and rules.no_booking_is_shared(entries)
    invariant rules.no_regrouped_booking_is_shared(entries)
    invariant every entry in entries { rules.keeps_to_terms(entry, terms) }
    invariant every entry in entries { rules.stands_for_whats_booked(entry, list) }

    date = group.key
    settled = settle_night(date, group.value, paired[at], kept, list, presence, terms)
    proof adding_a_night(entries, settled, date, charges, list)
    entries.append(settled)
  }

  spec unwaived = entries
  fees.waive_free_nights(edit entries, list.room_nights(), terms)
  proof waiving_leaves_rooms(unwaived, entries)
  entries
}

fn settle_night(
  date: Date,
  charges: [Charge],
  pairs: [Pair],
  kept: KeptRooms,
  list: RoomingList,
  presence: Presence,
  terms: Terms,
) -> List<Entry> {
  proved require every charge in charges { charge.night == date }
  proved require is_paired(date, charges, pairs, list)
  claim result.sum(entry => entry.charge.amount) == charges.sum(charge => charge.amount)
  claim every entry in result { entry.charge.night == date }
  claim rules.no_room_is_both(result) and rules.no_booking_is_shared(result)
  claim rules.no_regrouped_booking_is_shared(result)
  claim every entry in result {
    rules.accepts_booked_price(entry) and rules.keeps_to_terms(entry, terms)
  }

  claim every entry in result { rules.stands_for_whats_booked(entry, list) }
  claim every entry in result {
    rules.pays_whats_due(entry, terms) and entry.finding != :waived
  }

  claim if list.bookings_on(date) returns booked {
    rules.keeps_night_rules(rules.rooms_on(result, date), charges, booked)
  }

  spec bookings = list.bookings_on(date)
  entries = night.settle(pairs, kept, list, presence, terms)
  proof no_room_is_left_out(pairs, entries, charges, bookings, date)
  proof even_swap_is_accepted(pairs, entries, date)
  prove rules.rooms_on(entries, date).sum(room => rules.paid_above_booking(room))
    == entries.sum(entry => rules.paid_above_booking(entry))
  prove if pairing.costs_as_booked(pairs) {
    every entry in entries {
      if rules.is_slept_in(entry) { rules.is_all_the_orchestras(entry) }
    }
  }

  prove rules.accepts_booked_rooms(rules.rooms_on(entries, date), charges, bookings)
  entries
}
