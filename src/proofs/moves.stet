// A lemma for the claims of moves.follow.
part of moves

proof fn parties_are_apart(followed: [Frozen<Regrouping>], linked: [Party], bookings: [Booking]) {
  require regrouping.are_among(followed, linked), parties.are_apart(linked)
  require bookings.all_distinct(booking => booking.room)
  require every party in linked {
    every booking in party.bookings { bookings.has(booking) }
  }

  claim pairing.are_apart(followed)
  claim every one in followed {
    every booking in one.bookings { bookings.has(booking) }
  }
}
