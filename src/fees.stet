// Fees for bookings that nobody slept in.
import ./entry { Entry, used_nights }
import ./pairing { Pair }
import ./rooming { Player }
import ./terms { Terms }

// Takes the numbers of the rooms that were slept in that night, and the players named in them.
pub fn settle(pair: Pair, occupied: Set<Text>, named: Set<Player>, terms: Terms) -> Entry {
  charge = pair.charge
  if occupied.has(charge.room) { return Entry(pair, :slept_in) }
  booking = pair.booking else {
    is_in_house = charge.players.any(player => named.has(player))
    return Entry(pair, if is_in_house { :slept_in } else { :none_empty })
  }

  Entry(pair, :unused, orchestra: min(charge.amount, terms.unused_fee(booking.rate)))
}

// Disputes the fees that fall within the allowance of free unused nights. Empty bookings that the
// hotel didn't charge for use it up first, and then the cheapest fees do.
pub fn waive_free_nights(edit entries: List<Entry>, booked_nights: Int, free_nights: Int) {
  claim entries.sum(entry => entry.charge.amount) == (old entries).sum(entry => entry.charge.amount)
  claim entries.size == (old entries).size
  claim every at in 0..entries.size { is_same_or_waived((old entries)[at], entries[at]) }

  unused_nights = booked_nights - used_nights(entries).size
  chargeable = max(unused_nights - free_nights, 0)
  fees = List.filled_by(entries.size, at => at).filter(at => entries[at].finding == :unused)
  cheapest_first = fees.sorted_by(at => entries[at].orchestra)
  for at in cheapest_first.first_items(max(fees.size - chargeable, 0)) { entries[at].waive() }
}

pub spec fn is_same_or_waived(before: Entry, after: Entry) -> Bool {
  after == before
    or (before.finding == :unused
      and after.finding == :waived
      and after.charge == before.charge
      and after.booking == before.booking
      and after.regrouping == before.regrouping
      and after.shares == before.shares
      and after.orchestra == 0)
}
