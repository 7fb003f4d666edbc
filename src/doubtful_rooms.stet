// Pairs a night whose bill has second rooms, private nights or rooms with no name or type. In one
// pairing with the rest, such a room could take a booking by pushing its room onto another, and so
// oust a fee or a kept room. So the night is also paired without them, to see what they may have.
import ./absentees
import ./bare_rooms { Pins }
import ./baseline { Baseline }
import ./bill { Charge, ChargeId }
import ./moves { Paired }
import ./pairing
import ./pairs { Pair }
import ./rooming { Booking, Player }
import ./rules
import ./second_rooms
import ./tonight { Tonight }

// Takes all of the night's charges.
pub fn pair_night(tonight: Tonight, charges: [Charge]) -> Paired {
  claim pairing.are_pairs_of(result.pairs, charges, tonight.bookings)

  if not has_doubtful_rooms(tonight, charges) { return pair_with(tonight, charges) }
  (seconds, counted) = without_second_rooms(tonight, charges)
  housed = second_rooms.house(tonight, seconds, counted.pairs)
  paired = without_private_nights(tonight, without(seconds, charges), counted, housed.values())
    else counted
  pairs = with_the_rest(tonight, charges, seconds, paired)
  precedent = paired.precedent + pairs.filter(pair => seconds.has(pair.charge))
  Paired { pairs, followed: paired.followed, precedent }
}

// Some room names no booked player whom the bill names only there.
fn has_doubtful_rooms(tonight: Tonight, charges: [Charge]) -> Bool {
  claim if rules.has_the_booked_rooms(charges, tonight.bookings) { not result }

  counts = bill.times_named(charges)
  prove every room in charges {
    if rules.has_a_booked_player(room, charges, tonight.bookings) {
      is_sure(room, tonight.listed, counts)
    }
  }

  charges.any(room => room.is_occupied_room() and not is_sure(room, tonight.listed, counts))
}

fn is_sure(room: Charge, listed: Set<Player>, counts: Map<Player, Int>) -> Bool {
  claim if any player in room.players { listed.has(player) and counts.get(player) == 1 } { result }

  room.players.any(player => listed.has(player) and counts.get(player) == 1)
}

// Returns the second rooms, and the night as it's paired without them.
fn without_second_rooms(tonight: Tonight, charges: [Charge]) -> (List<Charge>, Paired) {
  claim moves.are_moves_among(result.1.followed, tonight.bookings)

  var seconds = second_rooms.find(tonight, charges)
  if seconds.is_empty() { return ([], pair_some(tonight, charges)) }
  var best = pair_some(tonight, without(seconds, charges))

  // The bill may not show which room is the second, so the other is tried unless it's in a move.
  unmoved = best.pairs.filter(pair => pair.charge.is_occupied_room() and pair.regrouping is none)
  others = second_rooms.find(tonight, charges, passed_over: unmoved)
  if others != seconds {
    other = pair_some(tonight, without(others, charges))
    if other.extent() > best.extent() { (seconds, best) = (others, other) }
  }

  // If no move decides, it's a room that gets no booking when they're all paired.
  whole = pairing.pair(tonight, charges, tonight.last_night.preferred, regroupings: best.followed)
  left_out = whole.filter(pair => pair.is_left_out())
  unfitting = second_rooms.find(tonight, charges, passed_over: left_out)
  if unfitting == seconds { return (seconds, best) }
  fitting = pair_some(tonight, without(unfitting, charges))
  if fitting.extent() >= best.extent() { (unfitting, fitting) } else { (seconds, best) }
}

// Leaves out as many absent players' rooms as it can, if every booking is then accounted for. The
// bookings in `housed` already are, by second rooms.
fn without_private_nights(
  tonight: Tonight,
  charges: [Charge],
  whole: Paired,
  housed: [Text],
) -> Paired? {
  claim if result is some(paired) { moves.are_moves_among(paired.followed, tonight.bookings) }

  open = tonight.bookings.filter(booking => not housed.has(booking.room))
  var private = absentees.rooms_in(tonight, charges)
  while not private.is_empty() {
    trial = pair_some(tonight, without(private, charges))
    needed = try absentees.needed(tonight, private, whole.pairs, trial.pairs, open)
    if needed.is_empty() { return trial }
    private.retain(room => not needed.has(room))
  }

  none
}

// Returns a pair for each charge as it's billed. Of those that were left out, only a second room
// may get a booking.
fn with_the_rest(
  tonight: Tonight,
  charges: [Charge],
  seconds: [Charge],
  paired: Paired,
) -> List<Pair> {
  claim pairing.is_pairing_of(result, tonight.bookings, charges, paired.followed)

  var labels = second_rooms.house(tonight, seconds, paired.pairs)
  for pair in paired.pairs {
    if pair.booking is some(booking) { labels[pair.charge.id] = booking.room }
  }

  pairing.pair_as(tonight, charges, labels, paired.followed)
}

// A bare room that can't keep its booking is paired like any room with no name.
fn pair_some(tonight: Tonight, charges: [Charge]) -> Paired {
  claim moves.are_moves_among(result.followed, tonight.bookings)

  wanted = bare_rooms.pin(tonight, charges)
  if wanted.is_empty() { return pair_with(tonight, charges) }
  bare = charges.filter(room => wanted.has(room.id))
  others = pair_with(tonight, without(bare, charges)).pairs
  var pins = bare_rooms.not_taken(wanted, others)
  loop {
    paired = pair_with(tonight, charges, pins)
    yielding = bare_rooms.giving_way(tonight, pins, paired.pairs, others)
    if yielding.is_empty() { return paired }
    for id in yielding { _ = pins.swap_remove(id) }
  }
}

fn pair_with(tonight: Tonight, charges: [Charge], pins: Pins = Pins()) -> Paired {
  moves.follow(Baseline(tonight, charges, pins))
}

// The rooms were slept in all the same. So the charges under their numbers are left out with them,
// and so are the fees that name a player who's billed only there.
fn without(rooms: [Charge], charges: [Charge]) -> List<Charge> {
  numbers = Set.of(rooms.map(room => room.room))
  rest = charges.filter(charge => not numbers.has(charge.room))
  counts = bill.times_named(rest)
  gone = Set.of(rooms.flat_map(room => room.players).filter(player => not counts.has(player)))
  rest.filter(
    charge => charge.kind != :unused or not charge.players.any(player => gone.has(player))
  )
}
