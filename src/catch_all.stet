// A hotel may post the fees of many bookings under one number, such as its catch-all account's.
// They're divided by the names on the lines, or a false fee would pass for part of a fair one.
import time { Date }
import ./bill { Charge, Line }
import ./corrections { Corrected }
import ./money { Money }
import ./names
import ./rooming { Player, RoomingList }

// Whose fee a name makes it. A guest is someone with no booking that night who's billed as staying.
type Owner = booking(Text) | guest(Text) | nobody_booked

// `staying` has the players who are billed in a room each night, and the keys of the other guests.
pub type Owners { list: read RoomingList, staying: Set<(Date, Text)> }

pub fn Owners.new(list: RoomingList, charges: [Charge]) -> Owners {
  from list

  var staying = Set<(Date, Text)>()
  for room in charges {
    if not room.is_occupied_room() { continue }
    for player in room.players { staying.add((room.night, player)) }
    if not room.has_stranger { continue }
    for guest in room.guests { staying.add((room.night, names.loose_key(guest))) }
  }

  Owners { list, staying }
}

// There are none if the line names no player, and no other guest who's staying.
fn Owners.of(self, line: Line) -> Set<Owner> {
  if not line.players.is_empty() {
    return Set.of(line.players.map(player => @of_player(player, line.night)))
  }

  keys = line.guests.map(guest => names.loose_key(guest))
  Set.of(keys.filter(key => @staying.has((line.night, key))).map(key => Owner.guest(key)))
}

fn Owners.of_player(self, player: Player, night: Date) -> Owner {
  if @list.stays.first_where(stay => stay.player == player and stay.covers(night)) is some(stay) {
    return :booking(stay.room)
  }

  if @staying.has((night, player)) { return :guest(player) }
  bookings = @list.bookings_on(night)
  shared =
    bookings.first_where(booking => booking.absent_roommates.has(player)) else return :nobody_booked
  :booking(shared.room)
}

// Takes one night's fee lines under one number, which add up to 0 or more, and returns each fee's.
pub fn divide(lines: [Line], corrected: Corrected, owners: Owners) -> List<List<Line>> {
  claim total_of(result) == lines.sum(line => line.amount.units)

  (places, count) = places_of(lines, corrected, owners)
  var fees = List.filled(count, List<Line>())
  discounts = Set.of(corrected.discounts.map(line => line.number))
  for at, line in lines {
    invariant total_of(fees)
      == lines[..at].sum(done => if discounts.has(done.number) { 0 } else { done.amount.units })

    if not discounts.has(line.number) { fees[places[line.number]].push(line) }
  }

  for at, line in lines {
    invariant total_of(fees)
        + lines[at..].sum(left => if discounts.has(left.number) { left.amount.units } else { 0 })
      == lines.sum(one => one.amount.units)

    if discounts.has(line.number) { take_off(edit fees, line, places[line.number]) }
  }

  fees
}

pub spec fn total_of(fees: [List<Line>]) -> Int {
  fees.sum(fee => fee.sum(line => line.amount.units))
}

// The position of each line's fee by the line's number, and how many fees there are. A line with
// no fee of its own joins the first that stands.
fn places_of(lines: [Line], corrected: Corrected, owners: Owners) -> (Map<Int, Int>, Int) {
  var places = Map.of(lines, line => (line.number, 0)), fees = List<Set<Owner>>()
  for together in corrected.standing.map(line => List.filled(1, line)) + corrected.cancelled {
    postings = together.filter(line => line.amount >= 0)
    own = postings.map(line => owners.of(line)).first_where(one => not one.is_empty()) else continue
    fees.push_unique(own)
    for line in together {
      places[line.number] = fees.find(own) else panic("it was just added")
    }
  }

  for credit in corrected.discounts { places[credit.number] = fees.find(owners.of(credit)) else 0 }

  (places, max(fees.size, 1))
}

// Lowers the fee in that place by the credit. What's more than that fee comes off the others.
fn take_off(edit fees: List<List<Line>>, credit: Line, place: Int) {
  claim total_of(fees) == total_of(old fees) + credit.amount.units

  var left: Money = credit.amount
  for at in [place] + List.filled_by(fees.size, at => at) {
    part = max(left, -fees[at].sum(line => line.amount))
    if part >= 0 { continue }
    fees[at].push(Line { ..credit, amount: part })
    left -= part
  }

  if left != 0 {
    panic("the bill is refused if more is credited than was charged")
  }
}
