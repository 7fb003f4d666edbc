// Fees for bookings that nobody slept in.
part proofs/fees

import ./entry { Entry, used_nights }
import ./pairs { Pair }
import ./rooming { Player }
import ./terms { Terms }
import ./rules

// Takes the numbers of the rooms that were slept in that night, and the players named in them.
pub fn settle(pair: Pair, occupied: Set<Text>, named: Set<Player>, terms: Terms) -> Entry {
  charge = pair.charge
  if occupied.has(charge.room) { return Entry(pair, :slept_in) }
  booking = pair.booking else {
    is_in_house = charge.players.any(player => named.has(player))
    return Entry(pair, if is_in_house { :slept_in } else { :none_empty })
  }

  agreed = terms.unused_fee(booking.rate)
  is_posted_twice = charge.duplicate_amount > 0 and charge.duplicate_amount >= agreed
  Entry(pair, :unused, orchestra: min(charge.amount, agreed), is_posted_twice: is_posted_twice)
}

// Disputes the fees that fall within the allowance of free unused nights. Empty bookings that the
// hotel didn't charge for use it up first, and then the cheapest fees do.
pub fn waive_free_nights(edit entries: List<Entry>, booked_nights: Int, terms: Terms) {
  proved require every entry in entries {
    rules.pays_whats_due(entry, terms) and entry.finding != :waived
  }

  claim entries.sum(entry => entry.charge.amount) == (old entries).sum(entry => entry.charge.amount)
  claim entries.size == (old entries).size
  claim every at in 0..entries.size { is_same_or_waived((old entries)[at], entries[at]) }
  claim rules.gives_the_free_nights(entries, booked_nights, terms)

  unused_nights = booked_nights - used_nights(entries).size
  chargeable = max(unused_nights - terms.unused.free_nights, 0)
  fees = cheapest_first(entries)
  count = max(fees.size - chargeable, 0)
  for done, at in fees[..count] {
    invariant every other in 0..entries.size {
      is_same_or_waived((old entries)[other], entries[other])
    }

    invariant every other in 0..entries.size {
      (entries[other].finding == :waived) == any early in 0..done { fees[early] == other }
    }

    invariant entries.count(entry => entry.finding == :waived) == done
    invariant entries.count(entry => entry.finding == :unused) == fees.size - done

    entries[at].waive()
  }

  proof waiving_leaves_the_nights_slept(old entries, entries)
}

// The positions of the fees for empty bookings.
fn cheapest_first(entries: [Entry]) -> List<Int> {
  claim result.size == entries.count(entry => entry.finding == :unused)
  claim every at in result { 0 <= at < entries.size and entries[at].finding == :unused }
  claim every at, entry in entries { entry.finding != :unused or result.has(at) }
  claim every later in 0..result.size {
    every earlier in 0..later {
      result[earlier] != result[later]
        and entries[result[earlier]].orchestra <= entries[result[later]].orchestra
    }
  }

  fees = List.filled_by(entries.size, at => at).filter(at => entries[at].finding == :unused)
  fees.sorted_by(at => entries[at].orchestra)
}

pub spec fn is_same_or_waived(before: Entry, after: Entry) -> Bool {
  after == before
    or (before.finding == :unused
      and after.finding == :waived
      and after.charge == before.charge
      and after.booking == before.booking
      and after.regrouping == before.regrouping
      and after.shares == before.shares
      and after.written_off == before.written_off
      and after.transfers == before.transfers
      and after.is_posted_twice == before.is_posted_twice
      and after.orchestra == 0)
}
