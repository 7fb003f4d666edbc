// The statement as the travel manager reads it.
import csv
import unicode { Align }
import ./bare_rooms
import ./entry { Destination, Entry, Transfer, cents_moved, cents_moved_to_players }
import ./free_rooms { Account }
import ./input
import ./money { Money }
import ./rooming { Booking, Player }
import ./statement { Statement, owed_by_players }

pub fn text(statement: Statement) -> Text {
  claim if total_rows(statement) returns rows and summary(rows) returns totals {
    result.starts_with(totals)
  }

  entries = statement.entries
  sections = [
    players(entries, statement.players()),
    disputes(entries, statement.free_rooms),
    write_offs(entries, statement.written_off()),
    swaps(entries),
    decisions(entries),
  ]
  summary(total_rows(statement))
    + sections.filter(section => not section.is_empty()).map(section => "\n{section}").join("")
}

fn summary(rows: [List<Text>]) -> Text { unicode.format_table(rows, [:left, :right]) }

fn total_rows(statement: Statement) -> List<List<Text>> {
  // Each total is printed beside its own label, and the first three add up to the bill.
  spec orchestra = statement.orchestra()
  spec owed = statement.players().values().sum()
  spec disputed = statement.disputed()
  claim result.size == 4
    and is_total(result[0], "The orchestra owes", orchestra)
    and is_total(result[1], "Players owe", owed)
    and is_total(result[2], "To dispute", disputed)
    and is_total(result[3], "The bill's total", statement.billed())
    and orchestra + owed + disputed == statement.billed()

  [
    ["The orchestra owes", shown(statement.orchestra())],
    ["Players owe", shown(statement.players().values().sum())],
    ["To dispute", shown(statement.disputed())],
    ["The bill's total", shown(statement.billed())],
  ]
}

spec fn is_total(row: [Text], label: Str, amount: Money) -> Bool {
  row.size == 2 and row[0] == label and row[1] == amount.text().with_commas()
}

fn players(entries: [Entry], owed: Map<Player, Money>) -> Text {
  var items = Map<Player, List<List<Text>>>()
  for entry in entries {
    for share in entry.shares {
      items.get_or_insert(share.player, []).push(item_row(entry, share.amount, describe(entry)))
    }

    for moved in entry.transfers {
      :player(player) = moved.to else continue
      items.get_or_insert(player, []).push(item_row(entry, moved.amount, moved.note))
    }
  }

  var rows = List<List<Text>>()
  for player in owed.keys().sorted_by(player => input.normalize(player)) {
    rows.push([player, shown(owed[player])])
    rows.append(items[player])
  }

  section(
    "What each player owes (the others owe nothing)",
    ["Player", "Owes", "Date", "Room", "Amount", "For"],
    [:left, :right, :left, :left, :right],
    rows,
  )
}

fn item_row(entry: Entry, amount: Money, purpose: Str) -> List<Text> {
  ["", "", "{entry.charge.night}", entry.charge.room, shown(amount), purpose]
}

fn disputes(entries: [Entry], account: Account) -> Text {
  var rows = List<List<Text>>()
  for entry in entries {
    if entry.disputed != 0 {
      rows.push(dispute_row(entry, entry.disputed, dispute_reason(entry)))
    }

    for moved in entry.transfers {
      if moved.to == :disputed { rows.push(dispute_row(entry, moved.amount, moved.note)) }
    }
  }

  if account.shortfall() != 0 {
    rows.push(["", "", "", "", "", shown(account.shortfall()), shortfall_reason(account)])
  }

  dispute_section("Charges to dispute", "Disputed", rows)
}

fn write_offs(entries: [Entry], total: Money) -> Text {
  rows = entries
    .filter(entry => entry.written_off != 0)
    .map(entry => dispute_row(entry, entry.written_off, dispute_reason(entry)))
  dispute_section("Written off ({shown(total)} in all)", "Amount", rows)
}

fn dispute_section(title: Str, amount_heading: Str, rows: [List<Text>]) -> Text {
  section(
    title,
    ["Date", "Room", "Guest", "Lines", "Billed", amount_heading, "Why"],
    [:left, :left, :left, :left, :right, :right],
    rows,
  )
}

fn dispute_row(entry: Entry, amount: Money, reason: Str) -> List<Text> {
  identify(entry) + [shown(entry.charge.amount), shown(amount), reason]
}

fn swaps(entries: [Entry]) -> Text {
  rows = entries
    .filter(entry => entry.finding is :swap | :balanced)
    .map(entry => identify(entry) + [describe(entry)])
  section("Room swaps", ["Date", "Room", "Guest", "Lines", "Change"], [], rows)
}

fn decisions(entries: [Entry]) -> Text {
  rows = entries.flat_map(entry => entry.transfers.map(moved => {
    identify(entry) + [shown(moved.amount), moved.from.name, name_of(moved.to), moved.note]
  }))

  section(
    "Decisions",
    ["Date", "Room", "Guest", "Lines", "Amount", "From", "To", "Note"],
    [:left, :left, :left, :left, :right],
    rows,
  )
}

table name_of(destination: Destination) -> Text {
  :player(player) => player
  :orchestra      => "orchestra"
  :disputed       => "disputed"
}

pub fn spreadsheet(statement: Statement) -> Text {
  claim if spreadsheet_rows(statement) returns rows { result == as_csv(rows) }

  as_csv(spreadsheet_rows(statement))
}

fn as_csv(rows: [List<Text>]) -> Text {
  var sheet = csv.Writer.for_people(',', line_ending: :lf)
  sheet.write_row([
    "date", "room", "guest", "lines", "finding", "party", "player", "amount", "note",
  ])
  for row in rows { sheet.write_row(row) }
  sheet.take_text()
}

// The cents that a row's cell for the amount reads as.
spec fn cents_in(row: [Text]) -> Int {
  cell = row.get(7) else return 0
  if Money.read(cell) is some(amount) { amount.units } else { 0 }
}

spec fn cents_for(party: Str, rows: [List<Text>]) -> Int {
  rows.sum(row => if row.get(5) is some(cell) and cell == party { cents_in(row) } else { 0 })
}

// Every charge, night by night, with a row for each party to it.
fn spreadsheet_rows(statement: Statement) -> List<List<Text>> {
  // The amounts add up to the bill, and each party's to its total.
  claim result.sum(row => cents_in(row)) == statement.billed().units
  claim cents_for("orchestra", result) == statement.orchestra().units
  claim cents_for("player", result) == statement.players().values().sum().units
  claim cents_for("disputed", result) == statement.disputed().units

  var rows = List<List<Text>>()
  for at, entry in statement.entries {
    invariant rows.sum(row => cents_in(row))
      == statement.entries[..at].sum(done => done.charge.amount.units)
    invariant cents_for("orchestra", rows) == statement.entries[..at].sum(
      done => done.orchestra.units
        + done.written_off.units
        + cents_moved(done.transfers, :orchestra)
    )
    invariant cents_for("player", rows)
      == statement.entries[..at].sum(done => owed_by_players(done))
    invariant cents_for("disputed", rows) == statement.entries[..at].sum(
      done => done.disputed.units + cents_moved(done.transfers, :disputed)
    )

    rows.append(rows_for(entry))
  }

  shortfall = statement.free_rooms.shortfall()
  if shortfall != 0 {
    reason = shortfall_reason(statement.free_rooms)
    rows.push(spreadsheet_row(["", "", "", "", "free"], "orchestra", "", -shortfall, reason))
    rows.push(spreadsheet_row(["", "", "", "", "free"], "disputed", "", shortfall, reason))
  }

  rows
}

fn rows_for(entry: Entry) -> List<List<Text>> {
  claim result.sum(row => cents_in(row)) == entry.charge.amount.units
  claim cents_for("orchestra", result)
    == entry.orchestra.units + entry.written_off.units + cents_moved(entry.transfers, :orchestra)
  claim cents_for("player", result) == owed_by_players(entry)
  claim cents_for("disputed", result)
    == entry.disputed.units + cents_moved(entry.transfers, :disputed)

  var rows = List<List<Text>>()
  charge = identify(entry) + [Text(entry.finding.name)]

  // A charge of nothing gets a row too, so that every line of the bill appears.
  if entry.orchestra != 0 or entry.charge.amount == 0 {
    rows.push(spreadsheet_row(charge, "orchestra", "", entry.orchestra, describe(entry)))
  }

  for at, share in entry.shares {
    spec shared = entry.shares[..at].sum(done => done.amount.units)

    invariant rows.sum(row => cents_in(row)) == entry.orchestra.units + shared
    invariant cents_for("orchestra", rows) == entry.orchestra.units
    invariant cents_for("player", rows) == shared and cents_for("disputed", rows) == 0

    rows.push(spreadsheet_row(charge, "player", share.player, share.amount, describe(entry)))
  }

  if entry.disputed != 0 {
    rows.push(spreadsheet_row(charge, "disputed", "", entry.disputed, dispute_reason(entry)))
  }

  if entry.written_off != 0 {
    small = identify(entry) + ["written_off"]
    rows.push(spreadsheet_row(small, "orchestra", "", entry.written_off, dispute_reason(entry)))
  }

  rows + transfer_rows(entry)
}

fn transfer_rows(entry: Entry) -> List<List<Text>> {
  claim result.sum(row => cents_in(row)) == entry.transfers.sum(moved => moved.amount.units)
  claim cents_for("orchestra", result) == cents_moved(entry.transfers, :orchestra)
  claim cents_for("player", result) == cents_moved_to_players(entry.transfers)
  claim cents_for("disputed", result) == cents_moved(entry.transfers, :disputed)

  entry.transfers.map(moved => transfer_row(entry, moved))
}

fn transfer_row(entry: Entry, moved: Transfer) -> List<Text> {
  charge = identify(entry) + ["decided"]
  match moved.to {
    :player(player) => spreadsheet_row(charge, "player", player, moved.amount, moved.note)
    :orchestra => spreadsheet_row(charge, "orchestra", "", moved.amount, moved.note)
    :disputed => spreadsheet_row(charge, "disputed", "", moved.amount, moved.note)
  }
}

fn spreadsheet_row(
  charge: [Text],
  party: Str,
  player: Str,
  amount: Money,
  note: Str,
) -> List<Text> {
  proved require charge.size == 5
  claim result.size == 9 and result[5] == party and cents_in(result) == amount.units

  cell = amount.text()
  copy charge + [Text(party), player, cell, note]
}

// The cells that let the hotel find a charge on its bill.
fn identify(entry: Entry) -> List<Text> {
  claim result.size == 4

  charge = entry.charge
  ["{charge.night}", charge.room, charge.guests.join(" & "), charge.lines.map(n => "{n}").join(" ")]
}

fn describe(entry: Entry) -> Text {
  room_type = type_of_room(entry)
  booked = describe_bookings(entry)
  match entry.finding {
    :as_listed => booked
    :swap => "{room_type} in place of {booked}"
    :balanced => "{room_type} for {booked}, at a price that another room balances"
    :upgrade => "upgrade to {room_type} from {booked}"
    :extension => "private night ({room_type})"
    :stranger => "it isn't for anyone on the rooming list"
    :unbooked => "no booking is left for this room"
    :unused => "fee for unused {booked}"
    :waived => "one of the unused nights that carry no fee"
    :slept_in => "unused fee for a room or guest billed as staying"
    :none_empty => "unused fee with no empty booking left for it"
    :free => "credit for free rooms"
    :extra => "extra on line {entry.charge.first_line()}"
    :group => "the orchestra's own charge"
    :reversed => "reversed by the hotel"
  }
}

fn type_of_room(entry: Entry) -> Text {
  room_type = bare_rooms.type_of(entry.charge, entry.booking)
  if room_type.is_empty() { "room" } else { room_type }
}

// A room in a regrouping is shown with the bookings of the players whom it names.
fn describe_bookings(entry: Entry) -> Text {
  if entry.booking is some(booking) { return describe_booking(booking) }
  regrouping = entry.regrouping else return "no booking"
  regrouping.bookings
    .filter(booking => entry.charge.names_a_player_of(booking))
    .map(booking => describe_booking(booking))
    .join(" and ")
}

fn describe_booking(booking: Booking) -> Text {
  "booking {booking.room} ({booking.room_type}, {booking.players.join(" & ")})"
}

fn dispute_reason(entry: Entry) -> Text {
  agreed = shown(entry.charge.amount - entry.disputed - entry.written_off)
  match entry.finding {
    :as_listed | :swap | :balanced | :upgrade | :extension => "the agreed rate is {agreed}"
    :unused => "the agreed fee is {agreed}"
    :stranger | :unbooked | :waived | :slept_in | :none_empty | :free | :extra | :group
      | :reversed => describe(entry)
  }
}

fn shortfall_reason(account: Account) -> Text {
  earned = account.earned.with_noun("free room night")
  "{earned} earned, billed at {shown(account.billed)} with {shown(account.credited)} credited"
}

// A section with no rows is left out.
fn section(title: Str, take headings: List<Text>, alignments: [Align], rows: [List<Text>]) -> Text {
  if rows.is_empty() { return "" }
  var lines: List<List<Text>> = [headings]
  lines.extend(rows)
  "{title}\n{unicode.format_table(lines, alignments)}"
}

fn shown(amount: Money) -> Text { amount.text().with_commas() }
