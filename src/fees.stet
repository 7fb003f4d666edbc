// Fees for bookings that nobody slept in.
import ./entry { Entry }
import ./pairing { Pair }
import ./rooming { Player }
import ./terms { Terms }

// Takes the numbers of the rooms that were slept in that night, and the players named in them.
pub fn settle(pair: Pair, occupied: Set<Text>, named: Set<Player>, terms: Terms) -> Entry {
  charge = pair.charge
  if occupied.has(charge.room) { return Entry(pair, :slept_in) }
  booking = pair.booking else {
    is_in_house = charge.players.any(player => named.has(player))
    return Entry(pair, if is_in_house { :slept_in } else { :none_empty })
  }

  Entry(pair, :unused, orchestra: min(charge.amount, terms.unused_fee(booking.rate)))
}
