// Compares a night as it's paired with some of its rooms and without them.
import graph
import ./pairs { Pair }

// The pairs of the whole night that have these bookings, or those that such a charge has given up,
// and so on.
pub fn takers(labels: [Text], whole: [Pair], without: [Pair]) -> List<Pair> {
  had = Map.of(without, pair => (pair.charge.id, pair.labels()))
  var given_up = Map<Text, List<Text>>()
  for pair in whole {
    for label in pair.labels() {
      given_up.get_or_insert(label, []).extend(had.get(pair.charge.id) else [])
    }
  }

  reached = graph.reachable(labels, label => given_up.get(label) else [])
  whole.filter(pair => pair.booking is some(booking) and reached.has(booking.room))
}
