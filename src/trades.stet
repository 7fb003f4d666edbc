// Finds the players who only traded beds: between them, they have the very rooms that were booked
// for them. Those rooms and bookings are kept to each other. Otherwise a traded room could take any
// booking of its type, and so change what someone else owes.
import ./bill { Charge, ChargeId }
import ./money { Money }
import ./pairs { Pair }
import ./parties { Party }
import ./rooming { Booking, Player }
import ./terms { Terms }

// The bookings are known by their labels.
pub data Trades { rooms: Set<ChargeId> = Set(), bookings: Set<Text> = Set() }

pub fn Trades.has_room(self, charge: Charge) -> Bool { @rooms.has(charge.id) }

pub fn Trades.has(self, party: Party) -> Bool { party.rooms.any(room => @has_room(room)) }

pub fn Trades.allows(self, charge: Charge, booking: Booking) -> Bool {
  if not @bookings.has(booking.room) { return not @has_room(charge) }
  @has_room(charge) and charge.amount == booking.rate
}

pub fn Trades.are_kept_by(self, pairs: [Pair]) -> Bool {
  pairs.all(pair => match pair.booking {
    some(booking) => @allows(pair.charge, booking)
    none => not @has_room(pair.charge)
  })
}

// What a room has to have in common with a booking. Those that also sleep as many players are the
// surer trades, since a player who's alone in a twin has likelier upgraded.
type Likeness = price_and_players | price

data Shape { price: Money, players: Int? }

// A party, and how many more rooms than bookings it has of each shape. None of the numbers is 0.
data Mover { party: read Party, excess: Map<Shape, Int> }

// Takes one night's parties, and its charges as they're paired with no regard to trades.
pub fn find(parties: [Party], pairs: [Pair], terms: Terms) -> Trades {
  moved = parties.filter(party => not is_as_booked(party) and not is_a_strangers(party))
  var open = moved.filter(party => may_have_traded(party, terms))
  if open.is_empty() { return Trades {} }

  fees = pairs.filter(pair => pair.charge.kind == :unused and not pair.charge.is_reversed)
  named_in_fees = Set.of(fees.flat_map(fee => fee.charge.players))
  unmatched = Set.of(pairs.filter(pair => is_unmatched(pair)).map(pair => pair.charge.id))

  // If either of two parties could have traded, the first to be left out is one with a fee, then a
  // shared room, which can stand by itself, and then one that the pairing takes for an upgrade.
  open.sort_by(
    party => (
      not has_fee(party, named_in_fees),
      not is_shared_room(party),
      not party.rooms.any(room => unmatched.has(room.id)),
    )
  )
  hides_a_player = moved.any(party => {
    party.named().size < party.listed().size and not has_fee(party, named_in_fees)
  })

  if not hides_a_player { return trades_among(open) }

  open.retain(party => not has_fee(party, named_in_fees))
  uncontested_trades(open, moved)
}

// A player whom the bill doesn't name may be in anyone's room, and have made that the traded one.
// So a party doesn't count if one that's left out has gained a room at the same price.
fn uncontested_trades(take candidates: List<Party>, moved: [Party]) -> Trades {
  var open = candidates
  loop {
    trades = trades_among(open)
    rivals = moved.filter(party => not trades.has(party))
    contested = Set.of(rivals.flat_map(party => prices_gained(party)))
    size = open.size
    open.retain(party => not prices_gained(party).any(price => contested.has(price)))
    if open.size == size { return trades }
  }
}

fn trades_among(parties: [Party]) -> Trades {
  var trades = Trades {}
  for likeness in Likeness.all {
    rest = parties.filter(party => not trades.has(party))
    for mover in balanced(rest.map(party => Mover { party, excess: excess_of(party, likeness) })) {
      trades.rooms.extend(mover.party.rooms.map(room => room.id))
      trades.bookings.extend(mover.party.bookings.map(booking => booking.room))
    }
  }

  trades
}

fn is_unmatched(pair: Pair) -> Bool {
  pair.charge.is_occupied_room() and pair.booking?.rate != pair.charge.amount
}

fn has_fee(party: Party, named_in_fees: Set<Player>) -> Bool {
  party.listed().any(player => named_in_fees.has(player))
}

fn is_shared_room(party: Party) -> Bool { party.rooms.size == 1 and party.bookings.size > 1 }

fn is_as_booked(party: Party) -> Bool {
  party.rooms is [room] and party.bookings is [booking] and room.amount == booking.rate
}

fn is_a_strangers(party: Party) -> Bool {
  party.rooms is [room] and room.has_stranger and room.players.is_empty()
}

// The rooms name only the party's players, none of them twice, and are at their agreed rates.
fn may_have_traded(party: Party, terms: Terms) -> Bool {
  if party.rooms.is_empty() or party.bookings.is_empty() { return false }
  (listed, named) = (party.listed(), party.named())
  Set.of(named).size == named.size
    and named.all(player => listed.has(player))
    and party.rooms.all(room => is_at_its_rate(room, terms))
}

// A room that's billed at nothing is one of the free rooms.
fn is_at_its_rate(room: Charge, terms: Terms) -> Bool {
  room.amount != 0 and (room.room_type.is_empty() or terms.rates.get(room.room_type) == room.amount)
}

fn excess_of(party: Party, likeness: Likeness) -> Map<Shape, Int> {
  var excess = Map<Shape, Int>()
  for room in party.rooms {
    excess.get_or_insert(shape_of(room.amount, room.players.size, likeness), 0) += 1
  }

  for booking in party.bookings {
    excess.get_or_insert(shape_of(booking.rate, booking.players.size, likeness), 0) -= 1
  }

  excess.retain((_, count) => count != 0)
  excess
}

fn prices_gained(party: Party) -> List<Money> {
  excess_of(party, :price).filter_map((shape, count) => if count > 0 { shape.price } else { none })
}

fn shape_of(price: Money, players: Int, likeness: Likeness) -> Shape {
  Shape { price, players: if likeness == :price { none } else { players } }
}

// Leaves out movers until the excesses of the rest cancel. Trying every subset would take too long,
// so each time it's the first of those whose excess fits best within the total.
fn balanced(movers: [Mover]) -> List<Mover> {
  var kept = movers.filter(mover => not mover.excess.is_empty())
  loop {
    drop_unanswered(edit kept)
    total = total_excess(kept)
    if total.all((_, count) => count == 0) { break }
    at = kept.find_min_by(mover => overshoot(mover, total)) else panic("an excess is some mover's")
    _ = kept.remove(at)
  }

  movers.filter(mover => mover.excess.is_empty()) + kept
}

// How much of the mover's excess isn't part of the total's.
fn overshoot(mover: Mover, total: Map<Shape, Int>) -> Int {
  mover.excess
    .map((shape, count) => {
      (count - count.clamp(min(total[shape], 0), max(total[shape], 0))).abs()
    })
    .sum()
}

// Leaves out those with a room that no other mover gave up, or a booking that no other took.
fn drop_unanswered(edit movers: List<Mover>) {
  loop {
    signs = Set.of(movers.flat_map(mover => mover.excess.map((shape, n) => (shape, n.sign()))))
    size = movers.size
    movers.retain(mover => mover.excess.all((shape, n) => signs.has((shape, -n.sign()))))
    if movers.size == size { return }
  }
}

fn total_excess(movers: [Mover]) -> Map<Shape, Int> {
  var total = Map<Shape, Int>()
  for mover in movers {
    for shape, count in mover.excess { total.get_or_insert(shape, 0) += count }
  }

  total
}
