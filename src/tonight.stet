// What every stage of pairing knows about a night, whichever of its charges it's given.
import ./bill { ChargeId }
import ./last_night { LastNight }
import ./presence { Presence }
import ./rooming { Booking, Player, RoomingList }
import ./terms { Terms }

pub type Tonight {
  pub readonly bookings: [Booking],
  pub readonly listed: Set<Player>,  // The players of those bookings.
  pub readonly last_night: read LastNight,
  pub readonly waived: read Set<ChargeId>,  // The fees that are known to fall on free nights.
  pub readonly list: read RoomingList,
  pub readonly presence: read Presence,
  pub readonly terms: read Terms,
}
  claim @bookings.all_distinct(booking => booking.room)
  claim every booking in @bookings {
    every player in booking.players { @listed.has(player) }
  }

pub fn Tonight.new(
  bookings: [Booking],
  last_night: LastNight,
  waived: Set<ChargeId>,
  list: RoomingList,
  presence: Presence,
  terms: Terms,
) -> Tonight {
  proved require bookings.all_distinct(booking => booking.room)
  claim result.bookings == bookings

  listed = Set.of(bookings.flat_map(booking => booking.players))
  Tonight { bookings, listed, last_night, waived, list, presence, terms }
}
