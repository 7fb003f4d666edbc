// The hotel's bill. A hotel may split one room night between roommates, post it twice, or reverse
// it and post it again, so the lines for one room night are gathered into a single charge.
import csv
import time { Date }
import unicode
import ./catch_all { Owners }
import ./corrections
import ./decisions { Decisions }
import ./input { invalid }
import ./money { Amount, Money }
import ./names { Roster }
import ./rooming { Booking, Player, RoomingList }
import ./rules

pub type Kind =
  | room    // A night in a room, or part of its price.
  | unused  // A fee for one booking that went unused for one night.
  | free    // A credit for free rooms.
  | extra   // Something personal, such as the minibar.
  | group   // Something of the orchestra's own, such as a rehearsal room or a deposit.

fn Kind.is_nightly(self) -> Bool { self is :room | :unused }

pub data Line {
  number: Int,
  kind: Kind,
  night: Date,
  room: Text,
  room_type: Text,
  guests: List<Text>,
  players: List<Player>,  // Those of the guests who are on the rooming list.
  has_stranger: Bool,     // One of the guests isn't.
  amount: Amount,
}

// It tells a charge from all the others on the bill. It's the number of the charge's first line
// that isn't a credit, if there is one, since one credit can be spread over several fees.
pub type ChargeId = Int

pub data Charge {
  id: ChargeId,
  lines: List<Int>,
  kind: Kind,
  night: Date,
  room: Text,
  room_type: Text,  // This is empty if the bill doesn't say.
  guests: List<Text>,
  players: List<Player>,
  has_stranger: Bool,
  amount: Money,
  // The most that two equal lines each charge if neither is credited, or else 0.
  duplicate_amount: Money,
  is_reversed: Bool,  // Credits cancel it, so it's as if it had never been posted.
}

// Where it begins on the bill.
pub fn Charge.first_line(self) -> Int { @lines[0] }

pub fn Charge.is_occupied_room(self) -> Bool { @kind == :room and not @is_reversed }

// The bill gives it neither a name nor a type.
pub fn Charge.is_bare_room(self) -> Bool {
  @is_occupied_room() and @guests.is_empty() and @room_type.is_empty()
}

pub fn Charge.names_a_player_of(self, booking: Booking) -> Bool {
  @players.any(player => booking.players.has(player))
}

// Takes one night's charges, and returns in how many rooms the bill names each player.
pub fn times_named(charges: [Charge]) -> Map<Player, Int> {
  claim every player: Player {
    (result.get(player) else 0) == rules.named_in_rooms(charges).count_of(player)
  }

  named = charges.filter(charge => charge.is_occupied_room()).flat_map(room => room.players)
  var counts = Map<Player, Int>()
  for at, player in named {
    invariant every other: Player { (counts.get(other) else 0) == named[..at].count_of(other) }

    counts.increment(player)
  }

  counts
}

data Row { date: Date, room: Text, room_type: Text, guest: Text, charge: Text, amount: Text }
Row is csv.Csv { room_type as "type" }

const guest_separators = ascii_set(";&+")

pub fn parse(text: Str, roster: Roster, decided: Decisions) -> List<Line> {
  input.read_rows<Row>(text).map(((number, row)) => parse_line(number, row, roster, decided))
}

pub fn parse_kind(number: Int, cell: Str) -> Kind {
  kinds = Kind.all.map(kind => kind.name).join(", ")
  Kind.from_name(input.normalize(cell))
    else fail invalid(number, "\"{cell}\" isn't a kind of charge. Use one of: {kinds}")
}

fn parse_line(number: Int, row: Row, roster: Roster, decided: Decisions) -> Line {
  kind = parse_kind(number, row.charge)
  amount = money.parse_amount(row.amount)
    else fail invalid(number, "\"{row.amount}\" isn't an amount such as 1400.00 or -25,50")
  room = input.normalize_room(row.room)
  if kind == :room and room.is_empty() { fail invalid(number, "a room night needs a room number") }

  guests = row.guest.split_in(guest_separators)
    .map(guest => unicode.words(guest).list().join(" "))
    .filter(guest => not guest.is_empty())
  var players = List<Player>(), has_stranger = false
  for guest in guests {
    if decided.namings_of(guest, kind, row.date, room) is [naming, ..] {
      players.push_unique(naming.player)
      continue
    }

    candidates = roster.candidates(guest)
    if candidates.size > 1 {
      fail invalid(number, "\"{guest}\" could be {candidates.join(" or ")}. Write the name in full")
    }

    if candidates.is_empty() { has_stranger = true }
    for player in candidates { players.push_unique(player) }
  }

  room_type = input.normalize(row.room_type)
  Line { number, kind, night: row.date, room, room_type, guests, players, has_stranger, amount }
}

// The charges are in the order of their first lines.
pub fn gather(lines: [Line], list: RoomingList) -> List<Charge> {
  claim if succeeds {
    result.sum(charge => charge.amount) == lines.sum(line => line.amount)
  }

  groups = lines.group_by(line => (line.kind, line.night, subject_of(line)))
  proof sum_by_groups(
    lines,
    line => (line.kind, line.night, subject_of(line)),
    groups,
    line => line.amount.units,
  )
  var charges = List<Charge>(), undivided = List<List<Line>>()
  for at, group in groups.values() {
    invariant charges.sum(charge => charge.amount.units) + catch_all.total_of(undivided)
      == catch_all.total_of(groups.values()[..at])

    refuse_excess_credit(group)
    if may_be_several_fees(group) {
      undivided.push(group)
    } else {
      charges.push(merge(group, standing_lines(group)))
    }
  }

  // Only the rooms show who was staying, so the fees that share a number are divided afterwards.
  owners = Owners(list, charges)
  for at, group in undivided {
    invariant charges.sum(charge => charge.amount.units) + catch_all.total_of(undivided[at..])
      == lines.sum(line => line.amount.units)

    charges.append(fees_in(group, owners))
  }

  charges.sorted_by(charge => charge.first_line())
}

fn refuse_excess_credit(lines: [Line]) {
  if lines[0].kind.is_nightly() and lines.sum(line => line.amount) < 0 {
    fail invalid(
      lines[0].number,
      "more is credited than was charged. Give a credit the night and room of what it corrects",
    )
  }
}

fn may_be_several_fees(lines: [Line]) -> Bool {
  lines.size > 1 and lines[0].kind == :unused and not lines[0].room.is_empty()
}

fn standing_lines(lines: [Line]) -> List<Line> {
  if lines[0].kind.is_nightly() { corrections.apply(lines).standing } else { copy lines }
}

fn fees_in(lines: [Line], owners: Owners) -> List<Charge> {
  claim result.sum(fee => fee.amount) == lines.sum(line => line.amount)

  corrected = corrections.apply(lines)
  standing = Set.of(corrected.standing.map(line => line.number))
  divided = catch_all.divide(lines, corrected, owners)
  var fees = List<Charge>()
  for at, fee in divided {
    invariant fees.sum(done => done.amount.units) == catch_all.total_of(divided[..at])

    in_order = fee.sorted_by(line => line.number)
    fees.push(merge(in_order, in_order.filter(line => standing.has(line.number))))
  }

  fees
}

// Lines of the same kind and night are one charge if they have the same subject.
type Subject = room(Text) | players(List<Player>) | line(Int)

fn subject_of(line: Line) -> Subject {
  if not line.kind.is_nightly() { return :line(line.number) }
  if not line.room.is_empty() { return :room(line.room) }
  if line.players.is_empty() { :line(line.number) } else { :players(line.players.sorted()) }
}

fn merge(lines: [Line], standing: [Line]) -> Charge {
  claim result.amount == lines.sum(line => line.amount)

  first = lines[0]
  amount = lines.sum(line => line.amount)
  Charge {
    id: lines.first_where(line => line.amount >= 0)?.number else first.number,
    lines: lines.map(line => line.number),
    kind: first.kind,
    night: first.night,
    room: first.room,
    room_type: standing.last_where(line => not line.room_type.is_empty())?.room_type else "",
    guests: Set.of(standing.flat_map(line => line.guests)).keys(),
    players: Set.of(standing.flat_map(line => line.players)).keys(),
    has_stranger: standing.any(line => line.has_stranger),
    amount,
    duplicate_amount: largest_duplicate(standing),
    is_reversed: amount == 0 and lines.all(line => line.amount != 0),
  }
}

fn largest_duplicate(lines: [Line]) -> Money {
  claim every later, line in lines {
    every other in lines[..later] { other.amount != line.amount or line.amount <= result }
  }

  claim result == 0 or lines.count(line => line.amount == result) >= 2

  var seen = Set<Money>(), largest: Money = 0
  for at, line in lines {
    invariant largest == 0 or lines[..at].count(done => done.amount == largest) >= 2
    invariant every amount: Money {
      seen.has(amount) == (lines[..at].count(done => done.amount == amount) >= 1)
    }

    if not seen.add(line.amount) { largest = max(largest, line.amount) }
  }

  largest
}
