// Pairs a night whose bill has second rooms, private nights or rooms with no name or type. In one
// pairing with the rest, such a room could take a booking by pushing its room onto another, and so
// oust a fee or a kept room. So the night is also paired without them, to see what they may have.
import ./absentees
import ./bare_rooms
import ./bill { Charge, ChargeId }
import ./moves { Paired }
import ./pairing
import ./pairs { Pair }
import ./presence { Presence }
import ./rooming { Booking, Player, RoomingList }
import ./rules
import ./second_rooms
import ./terms { Terms }

// What it takes to pair any of one night's charges.
type Setting {
  bookings: [Booking],
  wanted: Map<ChargeId, Booking>,  // The bookings that bare rooms had last night.
  last_night: [Pair],              // The pairs that settle ties.
  waived: read Set<ChargeId>,      // The fees that are known to be waived.
  list: read RoomingList,
  presence: read Presence,
  terms: read Terms,
}
  claim @bookings.all_distinct(booking => booking.room)

// Takes one night's bookings and charges, and returns a pair for each charge, in the same order.
// `latest` is what it returned for the bill's previous date. It leaves the pairs that settle
// tomorrow's ties in `last_night`.
pub fn pair_night(
  bookings: [Booking],
  charges: [Charge],
  latest: [Pair],
  edit last_night: List<Pair>,
  waived: Set<ChargeId>,
  list: RoomingList,
  presence: Presence,
  terms: Terms,
) -> List<Pair> {
  proved require bookings.all_distinct(booking => booking.room)
  claim moves.are_pairs_of(result, charges, bookings)

  wanted = bare_rooms.find(charges, bookings, latest)
  setting = Setting { bookings, wanted, last_night, waived, list, presence, terms }
  if not has_doubtful_rooms(charges, bookings) {
    plain = setting.follow_moves(charges)
    last_night = plain.ties
    return plain.pairs
  }

  (seconds, counted) = setting.without_second_rooms(charges)
  housed = second_rooms.house(seconds, counted.pairs, bookings, last_night)
  paired =
    setting.without_private_nights(without(seconds, charges), counted, housed.values()) else counted
  pairs = setting.with_the_rest(charges, seconds, paired)
  last_night = paired.ties + pairs.filter(pair => seconds.has(pair.charge))
  pairs
}

// Some room names no booked player whom the bill names only there.
fn has_doubtful_rooms(charges: [Charge], bookings: [Booking]) -> Bool {
  claim if rules.has_the_booked_rooms(charges, bookings) { not result }

  listed = Set.of(bookings.flat_map(booking => booking.players))
  counts = bill.times_named(charges)
  prove every room in charges {
    if rules.has_a_booked_player(room, charges, bookings) { is_sure(room, listed, counts) }
  }

  charges.any(room => room.is_occupied_room() and not is_sure(room, listed, counts))
}

fn is_sure(room: Charge, listed: Set<Player>, counts: Map<Player, Int>) -> Bool {
  claim if any player in room.players { listed.has(player) and counts.get(player) == 1 } { result }

  room.players.any(player => listed.has(player) and counts.get(player) == 1)
}

// Returns the second rooms, and the night as it's paired without them.
fn Setting.without_second_rooms(self, charges: [Charge]) -> (List<Charge>, Paired) {
  claim moves.are_moves_among(result.1.followed, @bookings)

  var seconds = second_rooms.find(charges, @bookings, @last_night)
  if seconds.is_empty() { return ([], @pair(charges)) }
  var best = @pair(without(seconds, charges))

  // The bill may not show which room is the second, so the other is tried unless it's in a move.
  unmoved = best.pairs.filter(pair => pair.charge.is_occupied_room() and pair.regrouping is none)
  others = second_rooms.find(charges, @bookings, @last_night, passed_over: unmoved)
  if others != seconds {
    other = @pair(without(others, charges))
    if other.extent() > best.extent() { (seconds, best) = (others, other) }
  }

  // If no move decides, it's a room that gets no booking when they're all paired.
  whole = pairing.pair(@bookings, charges, @last_night, @terms, regroupings: best.followed)
  left_out = whole.filter(pair => pair.is_left_out())
  unfitting = second_rooms.find(charges, @bookings, @last_night, passed_over: left_out)
  if unfitting == seconds { return (seconds, best) }
  fitting = @pair(without(unfitting, charges))
  if fitting.extent() >= best.extent() { (unfitting, fitting) } else { (seconds, best) }
}

// Leaves out as many absent players' rooms as it can, if every booking is then accounted for. The
// bookings in `housed` already are, by second rooms.
fn Setting.without_private_nights(
  self,
  charges: [Charge],
  whole: Paired,
  housed: [Text],
) -> Paired? {
  claim if result is some(paired) { moves.are_moves_among(paired.followed, @bookings) }

  open = @bookings.filter(booking => not housed.has(booking.room))
  var private = absentees.rooms_in(charges, @bookings)
  while not private.is_empty() {
    trial = @pair(without(private, charges))
    needed = try absentees.needed(private, whole.pairs, trial.pairs, open, @waived, @terms)
    if needed.is_empty() { return trial }
    private.retain(room => not needed.has(room))
  }

  none
}

// Returns a pair for each charge as it's billed. Of those that were left out, only a second room
// may get a booking.
fn Setting.with_the_rest(self, charges: [Charge], seconds: [Charge], paired: Paired) -> List<Pair> {
  claim pairing.is_pairing_of(result, @bookings, charges, paired.followed)

  var labels = second_rooms.house(seconds, paired.pairs, @bookings, @last_night)
  for pair in paired.pairs {
    if pair.booking is some(booking) { labels[pair.charge.id] = booking.room }
  }

  pairing.pair_as(labels, @bookings, charges, paired.followed)
}

// A bare room that can't keep its booking is paired like any room with no name.
fn Setting.pair(self, charges: [Charge]) -> Paired {
  claim moves.are_moves_among(result.followed, @bookings)

  if @wanted.is_empty() { return @follow_moves(charges) }
  bare = charges.filter(charge => @wanted.has(charge.id))
  others = @follow_moves(without(bare, charges)).pairs
  var wanted = bare_rooms.not_taken(@wanted, others)
  loop {
    paired = @follow_moves(bare_rooms.filled_in(charges, wanted))
    yielding = bare_rooms.giving_way(paired.pairs, others, @bookings)
    if yielding.is_empty() { return paired }
    for id in yielding { _ = wanted.swap_remove(id) }
  }
}

fn Setting.follow_moves(self, charges: [Charge]) -> Paired {
  moves.pair_night(@bookings, charges, @last_night, @waived, @list, @presence, @terms)
}

// The rooms were slept in all the same. So the charges under their numbers are left out with them,
// and so are the fees that name a player who's billed only there.
fn without(rooms: [Charge], charges: [Charge]) -> List<Charge> {
  numbers = Set.of(rooms.map(room => room.room))
  rest = charges.filter(charge => not numbers.has(charge.room))
  counts = bill.times_named(rest)
  gone = Set.of(rooms.flat_map(room => room.players).filter(player => not counts.has(player)))
  rest.filter(
    charge => charge.kind != :unused or not charge.players.any(player => gone.has(player))
  )
}
