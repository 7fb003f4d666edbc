// The statement as the travel manager reads it.
import csv
import unicode { Align }
import ./entry { Entry }
import ./free_rooms { Account }
import ./input
import ./money { Money }
import ./rooming { Booking, Player }
import ./statement { Statement }

pub fn text(statement: Statement) -> Text {
  entries = statement.entries
  owed = statement.players()
  sections = [
    summary(statement, owed),
    players(entries, owed),
    disputes(entries, statement.free_rooms),
    swaps(entries),
  ]
  sections.filter(section => not section.is_empty()).join("\n")
}

fn summary(statement: Statement, owed: Map<Player, Money>) -> Text {
  rows: List<List<Text>> = [
    ["The orchestra owes", shown(statement.orchestra())],
    ["Players owe", shown(owed.values().sum())],
    ["To dispute", shown(statement.disputed())],
    ["The bill's total", shown(statement.billed())],
  ]
  unicode.format_table(rows, [:left, :right])
}

fn players(entries: [Entry], owed: Map<Player, Money>) -> Text {
  var items = Map<Player, List<List<Text>>>()
  for entry in entries {
    for share in entry.shares {
      items.get_or_insert(share.player, []).push([
        "",
        "",
        "{entry.charge.night}",
        entry.charge.room,
        shown(share.amount),
        describe(entry),
      ])
    }
  }

  var rows = List<List<Text>>()
  for player in owed.keys().sorted_by(player => input.normalize(player)) {
    rows.push([player, shown(owed[player])])
    rows.append(items[player])
  }

  section(
    "What each player owes (the others owe nothing)",
    ["Player", "Owes", "Date", "Room", "Amount", "For"],
    [:left, :right, :left, :left, :right],
    rows,
  )
}

fn disputes(entries: [Entry], account: Account) -> Text {
  var rows = entries.filter(entry => entry.disputed != 0).map(entry => {
    identify(entry) + [shown(entry.charge.amount), shown(entry.disputed), dispute_reason(entry)]
  })

  if account.shortfall() != 0 {
    rows.push(["", "", "", "", "", shown(account.shortfall()), shortfall_reason(account)])
  }

  section(
    "Charges to dispute",
    ["Date", "Room", "Guest", "Lines", "Billed", "Disputed", "Why"],
    [:left, :left, :left, :left, :right, :right],
    rows,
  )
}

fn swaps(entries: [Entry]) -> Text {
  rows = entries
    .filter(entry => entry.finding is :swap | :balanced)
    .map(entry => identify(entry) + [describe(entry)])
  section("Room swaps", ["Date", "Room", "Guest", "Lines", "Change"], [], rows)
}

// Every charge, night by night, with a row for each party to it. The amounts add up to the bill.
pub fn spreadsheet(statement: Statement) -> Text {
  var sheet = csv.Writer.for_people(',', line_ending: :lf)
  sheet.write_row([
    "date", "room", "guest", "lines", "finding", "party", "player", "amount", "note",
  ])
  for entry in statement.entries {
    // A charge of nothing gets a row too, so that every line of the bill appears.
    if entry.orchestra != 0 or entry.charge.amount == 0 {
      sheet.write_row(spreadsheet_row(entry, "orchestra", "", entry.orchestra, describe(entry)))
    }

    for share in entry.shares {
      sheet.write_row(spreadsheet_row(entry, "player", share.player, share.amount, describe(entry)))
    }

    if entry.disputed != 0 {
      sheet.write_row(spreadsheet_row(entry, "disputed", "", entry.disputed, dispute_reason(entry)))
    }
  }

  shortfall = statement.free_rooms.shortfall()
  if shortfall != 0 {
    reason = shortfall_reason(statement.free_rooms)
    sheet.write_row(["", "", "", "", "free", "orchestra", "", (-shortfall).text(), reason])
    sheet.write_row(["", "", "", "", "free", "disputed", "", shortfall.text(), reason])
  }

  sheet.take_text()
}

fn spreadsheet_row(entry: Entry, party: Str, player: Str, amount: Money, note: Str) -> List<Text> {
  identify(entry) + [Text(entry.finding.name), party, player, amount.text(), note]
}

// The cells that let the hotel find a charge on its bill.
fn identify(entry: Entry) -> List<Text> {
  charge = entry.charge
  ["{charge.night}", charge.room, charge.guests.join(" & "), charge.lines.map(n => "{n}").join(" ")]
}

fn describe(entry: Entry) -> Text {
  room_type = if entry.charge.room_type.is_empty() { "room" } else { entry.charge.room_type }
  booked = describe_bookings(entry)
  match entry.finding {
    :as_listed => booked
    :swap => "{room_type} in place of {booked}"
    :balanced => "{room_type} for {booked}, at a price that another room balances"
    :upgrade => "upgrade to {room_type} from {booked}"
    :extension => "private night ({room_type})"
    :stranger => "it isn't for anyone on the rooming list"
    :unbooked => "no booking is left for this room"
    :unused => "fee for unused {booked}"
    :waived => "one of the unused nights that carry no fee"
    :slept_in => "unused fee for a room or guest billed as staying"
    :none_empty => "unused fee with no empty booking left for it"
    :free => "credit for free rooms"
    :extra => "extra on line {entry.charge.lines[0]}"
    :group => "the orchestra's own charge"
    :reversed => "reversed by the hotel"
  }
}

// A room in a regrouping is shown with the bookings of the players whom it names.
fn describe_bookings(entry: Entry) -> Text {
  if entry.booking is some(booking) { return describe_booking(booking) }
  regrouping = entry.regrouping else return "no booking"
  regrouping.bookings
    .filter(booking => booking.players.any(player => entry.charge.players.has(player)))
    .map(booking => describe_booking(booking))
    .join(" and ")
}

fn describe_booking(booking: Booking) -> Text {
  "booking {booking.room} ({booking.room_type}, {booking.players.join(" & ")})"
}

fn dispute_reason(entry: Entry) -> Text {
  agreed = shown(entry.charge.amount - entry.disputed)
  match entry.finding {
    :as_listed | :swap | :balanced | :upgrade | :extension => "the agreed rate is {agreed}"
    :unused => "the agreed fee is {agreed}"
    :stranger | :unbooked | :waived | :slept_in | :none_empty | :free | :extra | :group
      | :reversed => describe(entry)
  }
}

fn shortfall_reason(account: Account) -> Text {
  earned = account.earned.with_noun("free room night")
  "{earned} earned, billed at {shown(account.billed)} with {shown(account.credited)} credited"
}

// A section with no rows is left out.
fn section(title: Str, take headings: List<Text>, alignments: [Align], rows: [List<Text>]) -> Text {
  if rows.is_empty() { return "" }
  var lines: List<List<Text>> = [headings]
  lines.extend(rows)
  "{title}\n{unicode.format_table(lines, alignments)}"
}

fn shown(amount: Money) -> Text { amount.text().with_commas() }
