// Lemmas that carry the rules from a night's pairs to the whole stay.
part of stay

spec fn are_settled(pairs: [Pair], entries: [Entry], date: Date) -> Bool {
  entries.size == pairs.size and every at in 0..pairs.size {
    entries[at].charge == pairs[at].charge
      and entries[at].booking == pairs[at].booking
      and entries[at].regrouping == pairs[at].regrouping
      and entries[at].charge.night == date
  }
}

proof fn no_room_is_left_out(
  pairs: [Pair],
  entries: [Entry],
  charges: [Charge],
  bookings: [Booking],
  date: Date,
) {
  require are_settled(pairs, entries, date), pairing.leaves_no_room_out(pairs, charges, bookings)
  claim rules.leaves_no_room_out(rules.rooms_on(entries, date), charges, bookings)
}

proof fn adding_a_night(
  earlier: [Entry],
  added: [Entry],
  date: Date,
  charges: [Charge],
  list: RoomingList,
) {
  require every entry in earlier { entry.charge.night != date }
  require every entry in added { entry.charge.night == date }
  require rules.keeps_each_nights_rules(earlier, charges, list)
  require if list.bookings_on(date) returns bookings {
    rules.keeps_night_rules(rules.rooms_on(added, date), rules.on_night(charges, date), bookings)
  }

  claim rules.keeps_each_nights_rules(earlier + added, charges, list)

  prove every day: Date {
    identical(
      rules.rooms_on(earlier + added, day),
      rules.rooms_on(if day == date { added } else { earlier }, day),
    )
  }
}

proof fn waiving_leaves_rooms(before: [Entry], after: [Entry]) {
  require before.size == after.size
  require every at in 0..before.size {
    after[at] == before[at]
      or (not rules.is_slept_in(before[at]) and not rules.is_slept_in(after[at]))
  }

  claim every day: Date { rules.rooms_on(after, day) == rules.rooms_on(before, day) }
}

proof fn even_swap_is_accepted(pairs: [Pair], entries: [Entry], date: Date) {
  require are_settled(pairs, entries, date)
  require if rules.is_even_swap(pairs) {
    every entry in entries {
      if rules.is_slept_in(entry) and entry.booking is not none {
        rules.is_all_the_orchestras(entry)
      }
    }
  }

  claim rules.accepts_even_swap(rules.rooms_on(entries, date))

  prove entries.sum(entry => rules.surplus(entry.charge, entry.booking))
    == pairs.sum(pair => rules.surplus(pair.charge, pair.booking))
}
