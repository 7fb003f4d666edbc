// The stages in which a bill's charges are paired with bookings. The nights go through the first
// six one after another, since each night tells the next a little (last_night.stet).
//
// 1. Second rooms in a player's name are left out (second_rooms.stet).
// 2. Bare rooms, with no name or type, are pinned to last night's bookings (bare_rooms.stet).
// 3. The charges are paired one to one (baseline.stet), and trades are kept together (trades.stet).
// 4. Splits, shared rooms and other regroupings are followed (moves.stet).
// 5. Private nights are left out, if the night is accounted for without them (absentees.stet).
// 6. What was left out comes back, and second rooms get any bookings that are still empty.
// 7. The whole stay is settled (stay.stet), which shows the fees that are waived. If one of those
//    may have had a say in stage 4 or 5, there's a second pass, in which it has none.
//
// Second rooms, bare rooms and private nights are the doubtful rooms. In one pairing with the rest,
// such a room could take a booking by pushing its room onto another, and so oust a fee or a kept
// room. So stages 1 and 5 run stages 2 to 4 as a trial for each set of rooms that they might leave
// out, and stage 2 does the same with stages 3 and 4.
import ./absentees
import ./bare_rooms { Pins }
import ./baseline { Baseline }
import ./bill { Charge, ChargeId }
import ./entry { Entry }
import ./last_night { LastNight }
import ./moves { Paired }
import ./pairing
import ./pairs { Pair }
import ./presence { Presence }
import ./rooming { Player, RoomingList }
import ./rules
import ./second_rooms
import ./stay { Nights }
import ./terms { Terms }
import ./tonight { Tonight }

// Takes the charges in order of their dates.
pub fn settle_bill(charges: [Charge], list: RoomingList, terms: Terms) -> List<Entry> {
  claim stay.is_settlement_of(result, charges, list, terms)

  nights = charges.group_by(charge => charge.night)
  presence = Presence(charges)
  first_pass = pair_nights(nights, Set(), list, presence, terms)
  entries = stay.settle(charges, nights, first_pass, list, presence, terms)
  waived = waived_fees_with_a_say(entries, presence)
  if waived.is_empty() { return entries }
  second_pass = pair_nights(nights, waived, list, presence, terms)
  stay.settle(charges, nights, second_pass, list, presence, terms)
}

fn pair_nights(
  nights: Nights,
  waived: Set<ChargeId>,
  list: RoomingList,
  presence: Presence,
  terms: Terms,
) -> List<List<Pair>> {
  claim stay.are_paired(nights, result, list)

  var paired = List<List<Pair>>(), last_night = LastNight.empty()
  for group in nights.entry_list() {
    bookings = list.bookings_on(group.key)
    tonight = Tonight(bookings, last_night, waived, list, presence, terms)
    found = pair_night(tonight, group.value)
    last_night = LastNight(group.key, found.pairs, found.precedent)
    paired.push(found.pairs)
  }

  paired
}

// Stages 1 to 6, for all of a night's charges. With no doubtful rooms, only 3 and 4 have any work.
fn pair_night(tonight: Tonight, charges: [Charge]) -> Paired {
  claim pairing.are_pairs_of(result.pairs, charges, tonight.bookings)

  if not has_doubtful_rooms(tonight, charges) { return pair_with_moves(tonight, charges) }
  (seconds, counted) = without_second_rooms(tonight, charges)
  housed = second_rooms.house(tonight, seconds, counted.pairs)
  paired = without_private_nights(tonight, without(seconds, charges), counted, housed.values())
    else counted
  pairs = with_the_rest(tonight, charges, seconds, paired)
  precedent = paired.precedent + pairs.filter(pair => seconds.has(pair.charge))
  Paired { pairs, followed: paired.followed, precedent }
}

// Some room names no booked player whom the bill names only there.
fn has_doubtful_rooms(tonight: Tonight, charges: [Charge]) -> Bool {
  claim if rules.has_the_booked_rooms(charges, tonight.bookings) { not result }

  counts = bill.times_named(charges)
  prove every room in charges {
    if rules.has_a_booked_player(room, charges, tonight.bookings) {
      is_sure(room, tonight.listed, counts)
    }
  }

  charges.any(room => room.is_occupied_room() and not is_sure(room, tonight.listed, counts))
}

fn is_sure(room: Charge, listed: Set<Player>, counts: Map<Player, Int>) -> Bool {
  claim if any player in room.players { listed.has(player) and counts.get(player) == 1 } { result }

  room.players.any(player => listed.has(player) and counts.get(player) == 1)
}

// Stage 1. Returns the second rooms, and the night as it's paired without them.
fn without_second_rooms(tonight: Tonight, charges: [Charge]) -> (List<Charge>, Paired) {
  claim moves.are_moves_among(result.1.followed, tonight.bookings)

  var seconds = second_rooms.find(tonight, charges)
  if seconds.is_empty() { return ([], pair_with_bare_rooms(tonight, charges)) }
  var best = pair_with_bare_rooms(tonight, without(seconds, charges))

  // The bill may not show which room is the second, so the other is tried unless it's in a move.
  unmoved = best.pairs.filter(pair => pair.charge.is_occupied_room() and pair.regrouping is none)
  others = second_rooms.find(tonight, charges, passed_over: unmoved)
  if others != seconds {
    other = pair_with_bare_rooms(tonight, without(others, charges))
    if other.extent() > best.extent() { (seconds, best) = (others, other) }
  }

  // If no move decides, it's a room that gets no booking when they're all paired.
  whole = pairing.pair(tonight, charges, tonight.last_night.preferred, regroupings: best.followed)
  left_out = whole.filter(pair => pair.is_left_out())
  unfitting = second_rooms.find(tonight, charges, passed_over: left_out)
  if unfitting == seconds { return (seconds, best) }
  fitting = pair_with_bare_rooms(tonight, without(unfitting, charges))
  if fitting.extent() >= best.extent() { (unfitting, fitting) } else { (seconds, best) }
}

// Stages 2 to 4. A bare room that can't keep its booking is paired like any room with no name.
fn pair_with_bare_rooms(tonight: Tonight, charges: [Charge]) -> Paired {
  claim moves.are_moves_among(result.followed, tonight.bookings)

  wanted = bare_rooms.pin(tonight, charges)
  if wanted.is_empty() { return pair_with_moves(tonight, charges) }
  bare = charges.filter(room => wanted.has(room.id))
  others = pair_with_moves(tonight, without(bare, charges)).pairs
  var pins = bare_rooms.not_taken(wanted, others)
  loop {
    paired = pair_with_moves(tonight, charges, pins)
    yielding = bare_rooms.giving_way(tonight, pins, paired.pairs, others)
    if yielding.is_empty() { return paired }
    for id in yielding { _ = pins.swap_remove(id) }
  }
}

// Stages 3 and 4.
fn pair_with_moves(tonight: Tonight, charges: [Charge], pins: Pins = Pins()) -> Paired {
  moves.follow(Baseline(tonight, charges, pins))
}

// Stage 5. Leaves out as many absent players' rooms as it can, if every booking is then accounted
// for. The bookings in `housed` already are, by second rooms.
fn without_private_nights(
  tonight: Tonight,
  charges: [Charge],
  whole: Paired,
  housed: [Text],
) -> Paired? {
  claim if result is some(paired) { moves.are_moves_among(paired.followed, tonight.bookings) }

  open = tonight.bookings.filter(booking => not housed.has(booking.room))
  var private = absentees.rooms_in(tonight, charges)
  while not private.is_empty() {
    trial = pair_with_bare_rooms(tonight, without(private, charges))
    needed = try absentees.needed(tonight, private, whole.pairs, trial.pairs, open)
    if needed.is_empty() { return trial }
    private.retain(room => not needed.has(room))
  }

  none
}

// Stage 6. Returns a pair for each charge. Of those that were left out, only a second room may get
// a booking.
fn with_the_rest(
  tonight: Tonight,
  charges: [Charge],
  seconds: [Charge],
  paired: Paired,
) -> List<Pair> {
  claim pairing.is_pairing_of(result, tonight.bookings, charges, paired.followed)

  var labels = second_rooms.house(tonight, seconds, paired.pairs)
  for pair in paired.pairs {
    if pair.booking is some(booking) { labels[pair.charge.id] = booking.room }
  }

  pairing.pair_as(tonight, charges, labels, paired.followed)
}

// Stage 7. A fee that's waived mustn't hold back a move, or account for a booking and so make an
// absent player's night private. Returns those that may have done either in the first pass.
fn waived_fees_with_a_say(entries: [Entry], presence: Presence) -> Set<ChargeId> {
  // A room that stage 5 leaves out is an extension if it's joined to its player's stay, and
  // unbooked if it isn't. Either may get a booking once the fee has no say.
  left_out = entries.filter(entry => entry.finding is :extension | :unbooked)
  dates = Set.of(left_out.map(room => room.charge.night))
  fees = entries.filter(entry => {
    entry.finding == :waived
      and (may_hold_back_a_move(entry, presence) or dates.has(entry.charge.night))
  })

  // Fees that begin with the same credit, which was spread over them, count as waived together.
  starts = Set.of(fees.map(fee => fee.charge.first_line()))
  Set.of(entries.filter(entry => starts.has(entry.charge.first_line())).map(fee => fee.charge.id))
}

// The bill has one of the booking's players in a room, which may be part of a move.
fn may_hold_back_a_move(fee: Entry, presence: Presence) -> Bool {
  fee.booking is some(booking)
    and booking.players.any(player => presence.is_named(player, booking.night))
}

// The rooms were slept in all the same. So the charges under their numbers are left out with them,
// and so are the fees that name a player who's billed only there.
fn without(rooms: [Charge], charges: [Charge]) -> List<Charge> {
  numbers = Set.of(rooms.map(room => room.room))
  rest = charges.filter(charge => not numbers.has(charge.room))
  counts = bill.times_named(rest)
  gone = Set.of(rooms.flat_map(room => room.players).filter(player => not counts.has(player)))
  rest.filter(
    charge => charge.kind != :unused or not charge.players.any(player => gone.has(player))
  )
}
