// Follows a chain of displaced bookings, between two pairings of one night.
import graph
import ./pairs { Pair }

// Takes the labels of some bookings that are wanted. A charge that has one of them in `now` has to
// make way, so the bookings that it has in `instead` are wanted too, and so on. Returns them all.
// Without `through_moves`, the chain ends at a booking that a regrouping has.
pub fn chain(wanted: [Text], now: [Pair], instead: [Pair], through_moves: Bool) -> Set<Text> {
  if wanted.is_empty() { return Set() }
  places = Map.of_pairs(List.filled_by(instead.size, at => (instead[at].charge.id, at)))
  var fallbacks = Map<Text, List<Text>>()
  for pair in now {
    if pair.regrouping is not none and not through_moves { continue }
    at = places.get(pair.charge.id) else continue
    for label in pair.labels() {
      fallbacks.get_or_insert(label, []).append(instead[at].labels())
    }
  }

  graph.reachable(wanted, label => fallbacks.get(label) else [])
}

// Takes a night as it's paired with some of its rooms and without them. Returns the pairs of the
// whole night that have these bookings, or others along the chain.
pub fn takers(labels: [Text], whole: [Pair], without: [Pair]) -> List<Pair> {
  reached = chain(labels, whole, without, through_moves: true)
  whole.filter(pair => pair.booking is some(booking) and reached.has(booking.room))
}
