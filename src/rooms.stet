// Who pays for a room that was slept in.
import ./bill { Charge }
import ./entry { Entry, Finding, share_evenly }
import ./money { Money }
import ./pairs { Pair }
import ./regrouping { Regrouping }
import ./rooming { Booking, Player }
import ./splits
import ./terms { Terms }

// Who slept in the room. If the bill names just one of the listed roommates, the others are taken
// to be there too, unless it names them in another room.
pub fn occupants(pair: Pair, named_tonight: Set<Player>) -> List<Player> {
  charge = pair.charge
  booking = pair.booking else return charge.players
  names_several = charge.players.size > 1 or charge.has_stranger
  if names_several or not has_listed_players(charge, booking) { return charge.players }
  named = charge.players.filter(player => booking.players.has(player))
  named + booking.players.filter(player => not named_tonight.has(player))
}

fn has_listed_players(charge: Charge, booking: Booking) -> Bool {
  charge.players.all(player => booking.players.has(player) or booking.absent_roommates.has(player))
}

pub fn has_other_type(charge: Charge, booking: Booking) -> Bool {
  not charge.room_type.is_empty() and charge.room_type != booking.room_type
}

pub fn is_moved(charge: Charge, booking: Booking) -> Bool {
  has_other_type(charge, booking) or not has_listed_players(charge, booking)
}

pub fn settle_booked(pair: Pair, booking: Booking, occupants: [Player], terms: Terms) -> Entry {
  finding: Finding = if is_moved(pair.charge, booking) { :swap } else { :as_listed }
  settle_at(booking.rate, pair, finding, occupants, terms)
}

// The orchestra pays up to the rate that it booked, and the occupants pay the rest of the agreed
// rate for the room that they had. A type with no agreed rate is held to the booked one.
fn settle_at(
  booked: Money,
  pair: Pair,
  finding: Finding,
  occupants: [Player],
  terms: Terms,
) -> Entry {
  charge = pair.charge
  if charge.amount == booked { return Entry(pair, finding, orchestra: charge.amount) }

  accepted = min(charge.amount, terms.rates.get(charge.room_type) else booked)
  if accepted <= booked { return Entry(pair, finding, orchestra: accepted) }
  Entry(pair, :upgrade, booked, share_evenly(accepted - booked, occupants))
}

// A shared room's bookings count as one. Several rooms that together cost less than was booked are
// each held to their type's rate, if it has one.
pub fn settle_regrouped(pair: Pair, regrouping: Regrouping, terms: Terms) -> Entry {
  charge = pair.charge
  if regrouping.rooms.size == 1 {
    return settle_at(regrouping.rate(), pair, :swap, charge.players, terms)
  }

  if regrouping.is_dearer_split() {
    return splits.settle(pair, regrouping.rooms, regrouping.bookings[0], terms)
  }

  if regrouping.is_even() { return Entry(pair, :balanced, charge.amount) }
  Entry(pair, :balanced, min(charge.amount, terms.rates.get(charge.room_type) else charge.amount))
}

pub fn settle_unbooked(pair: Pair) -> Entry {
  is_stranger = pair.charge.players.is_empty() and not pair.charge.guests.is_empty()
  Entry(pair, if is_stranger { :stranger } else { :unbooked })
}
