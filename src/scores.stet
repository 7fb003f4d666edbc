// How well each of a night's charges fits each of its bookings. Room numbers change at the front
// desk, players swap beds, and a bill may name only one occupant, so no one sign decides.
import ./bare_rooms { Pins }
import ./bill { Charge }
import ./money { Money }
import ./pairs { Labels }
import ./regrouping { Regrouping }
import ./rooming { Booking, Player }
import ./rules
import ./terms { Terms }
import ./tonight { Tonight }
import ./trades { Trades }

// What a charge and a booking have in common.
type Evidence = name_and_type | name_and_price | type_only | name_only | nothing

// How far a charge's names can be relied on.
pub type Standing =
  | present      // A room with a player who's on the list tonight, and is billed in no other room.
  | unnamed      // A room with no guest's name.
  | named_twice  // A room whose players are also billed elsewhere, so it may be a double charge.
  | off_list     // A room whose players aren't on the list tonight. It may be a private extension.
  | fee          // An unused booking fee.
  | doubted_fee  // One that names a player who's billed in a room, though perhaps not in their own.
  | excluded     // It can't stand for any booking.

// A score of 0 forbids the pair. The gaps between the scores matter:
// - A player who's present gets a booking before anything else is weighed.
// - Type beats name, so that two players who trade rooms aren't an upgrade and a downgrade.
// - Name and price beat type only narrowly, so that rates may follow players who trade rooms, but
//   an overcharge in one of those rooms doesn't become an upgrade in the other.
// - Having nothing in common costs so much that two upgrades aren't mistaken for a trade.
// - A fee never takes a booking from a room that's surely occupied, but does from a doubtful one.
// - A fee's type outweighs a room's, so that an upgrade doesn't take a booking that was left empty.
table score(standing: Standing, evidence: Evidence) -> u32 {
  :present or :unnamed | :name_and_type                => 1_000_000
  :present or :unnamed | :name_and_price               => 999_850
  :present or :unnamed | :type_only                    => 999_800
  :present or :unnamed | :name_only                    => 999_700
  :present             | :nothing                      => 990_000
  :named_twice         | :name_and_type                => 320
  :named_twice         | :type_only                    => 120
  :named_twice         | :name_and_price or :name_only => 20
  :off_list            | :name_and_type                => 220
  :off_list            | :type_only                    => 70
  :off_list            | :name_and_price or :name_only => 20
  :fee                 | :name_and_type                => 150
  :fee                 | :type_only                    => 130
  :fee                 | :name_and_price or :name_only => 100
  :fee                 | :nothing                      => 10
  :doubted_fee         | :name_and_type                => 40
  :doubted_fee         | :name_and_price or :name_only => 30
  _                    | _                             => 0
}

const top_score: u32 = 1_000_003

// How far each pair's score is below the top. There's a row for each charge, and a column for each
// booking that isn't set aside.
pub data Costs { cells: List<u32>, columns: Size }

// Having no booking costs as much as a pair that's forbidden.
pub fn Costs.of(self, row: Int, column: u32?) -> Int {
  if column is some(at) { @cells[row * @columns + at] } else { top_score }
}

pub fn Costs.allows(self, row: Int, column: u32) -> Bool { @of(row, column) != top_score }

pub fn standings_of(
  tonight: Tonight,
  charges: [Charge],
  regrouped: [Frozen<Regrouping>?],
) -> List<Standing> {
  proved require regrouped.size == charges.size
  claim result.size == charges.size
  claim every row, charge in charges {
    if regrouped[row] is none and rules.has_a_booked_player(charge, charges, tonight.bookings) {
      result[row] == :present
    }
  }

  rooms = charges.filter(charge => charge.is_occupied_room())
  occupied = Set.of(rooms.map(room => room.room))
  room_counts = bill.times_named(charges)
  List.filled_by(charges.size, row => match charges[row].kind {
    _ if charges[row].is_reversed => Standing.excluded
    :room if regrouped[row] is not none => :excluded
    :room => room_standing(charges[row], tonight.listed, room_counts)
    :unused => fee_standing(charges[row], occupied, room_counts)
    :free | :extra | :group => :excluded
  })
}

fn room_standing(charge: Charge, listed: Set<Player>, room_counts: Map<Player, Int>) -> Standing {
  claim if any player in charge.players { listed.has(player) and room_counts.get(player) == 1 } {
    result == :present
  }

  if charge.players.is_empty() {
    return if charge.guests.is_empty() { :unnamed } else { :excluded }
  }

  on_list = charge.players.filter(player => listed.has(player))
  if on_list.is_empty() { return :off_list }
  if on_list.any(player => room_counts.get(player) == 1) { :present } else { :named_twice }
}

fn fee_standing(charge: Charge, occupied: Set<Text>, room_counts: Map<Player, Int>) -> Standing {
  if occupied.has(charge.room) { return :excluded }
  if charge.players.any(player => room_counts.has(player)) { :doubted_fee } else { :fee }
}

// Takes those of the night's bookings that aren't set aside.
pub fn costs_of(
  tonight: Tonight,
  charges: [Charge],
  standings: [Standing],
  bookings: [Booking],
  preferred: Labels,
  pins: Pins,
  trades: Trades,
) -> Costs {
  terms = tonight.terms
  var cells = List<u32>()
  for row, charge in charges {
    if standings[row] == :excluded {
      cells.grow_by(bookings.size, top_score)
      continue
    }

    preferred_label = preferred.get(charge.room)
    pin = pins.get(charge.id)
    fee_type = type_of_fee(charge, tonight.bookings, terms)
    for booking in bookings {
      is_allowed = trades.allows(charge, booking)
        and (pin is not some(own) or own.room == booking.room)
        and not (fee_type is some(meant) and is_for_another_type(charge, meant, booking, terms))
      standing = if is_allowed { standings[row] } else { :excluded }
      is_preferred = preferred_label == booking.room
      cells.push(
        top_score
          - score_pair(charge, standing, booking, terms, is_preferred, is_pinned: pin is not none)
      )
    }
  }

  Costs { cells, columns: bookings.size }
}

// The type of room that a fee says it's for, or else that was booked for a player whom it names.
fn type_of_fee(charge: Charge, booked: [Booking], terms: Terms) -> Text? {
  if charge.kind != :unused { return none }
  if terms.rates.has(charge.room_type) { return charge.room_type }
  own = try booked.first_where(booking => charge.names_a_player_of(booking))
  own.room_type
}

// A fee can't have such a booking even if it's empty, or any false fee would find one to be paid
// for.
fn is_for_another_type(fee: Charge, fee_type: Str, booking: Booking, terms: Terms) -> Bool {
  fee_type != booking.room_type
    and evidence_for(fee, booking, booking.players, terms.unused_fee(booking.rate)) == :nothing
}

fn score_pair(
  charge: Charge,
  standing: Standing,
  booking: Booking,
  terms: Terms,
  is_preferred: Bool = false,
  is_pinned: Bool = false,
) -> u32 {
  // A hotel keeps a room under one name after that guest has left and a roommate has stayed on.
  // That's the only way for a name that's off the list to stand for a booking.
  if standing == :off_list and booking.absent_roommates.is_empty() { return 0 }
  names = if standing == :off_list { booking.absent_roommates[..] } else { booking.players[..] }
  price: Money = if charge.kind == :unused { terms.unused_fee(booking.rate) } else { booking.rate }
  base = score(standing, evidence_for(charge, booking, names, price, is_pinned))
  if base == 0 { return 0 }

  // Of two pairs that are otherwise equal, the better is the one whose price covers the charge, and
  // then the one with the booking that's preferred for the room.
  base + (if charge.amount <= price { 2 } else { 0 }) + (if is_preferred { 1 } else { 0 })
}

// The higher this is, the likelier it is that the fee is for that booking.
pub fn fee_fit(fee: Charge, booking: Booking, terms: Terms) -> u32 {
  score_pair(fee, :fee, booking, terms)
}

pub fn has_nothing_in_common(room: Charge, booking: Booking) -> Bool {
  evidence_for(room, booking, booking.players, booking.rate) == :nothing
}

// A bare room has the type of the booking that it's pinned to.
fn evidence_for(
  charge: Charge,
  booking: Booking,
  names: [Player],
  price: Money,
  is_pinned: Bool = false,
) -> Evidence {
  has_name = if charge.players.is_empty() {
    charge.room == booking.room
  } else {
    charge.players.any(player => names.has(player))
  }

  match (has_name, is_pinned or has_type(charge, booking, price)) {
    (true, true) => :name_and_type
    (false, true) => :type_only
    (true, false) => if charge.amount == price { :name_and_price } else { :name_only }
    (false, false) => :nothing
  }
}

// The price stands in for the type if the bill gives none.
pub fn has_type(charge: Charge, booking: Booking, price: Money) -> Bool {
  if charge.room_type.is_empty() {
    charge.amount == price
  } else {
    charge.room_type == booking.room_type
  }
}
