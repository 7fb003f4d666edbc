// Inputs that the tests of several modules share.
import csv
import random
import time { Date }
import ./bill { Charge, ChargeId, Line }
import ./decisions { Decisions }
import ./input { Invalid }
import ./last_night { LastNight }
import ./money { Money }
import ./names { Roster }
import ./presence { Presence }
import ./report
import ./rooming { RoomingList }
import ./statement { Statement }
import ./terms { Terms }
import ./tonight { Tonight }
import ./transfers

const rates = `"rates": {"single": 100, "twin": 140, "triple": 180, "suite": 250}`

// `more_terms` is JSON members to go beside the rates.
pub fn terms_with(more_terms: Str) -> Text {
  if more_terms.is_empty() { "\{{rates}}" } else { "\{{rates}, {more_terms}}" }
}

pub fn plain_terms() -> Terms { terms.parse(terms_with("")) }

// These three are terms to go beside the rates. An unused booking costs half its rate.
pub const half_fees = `"unused": {"fee_percent": 50}`

pub fn with_free_nights(count: Int) -> Text {
  "\"unused\": \{\"fee_percent\": 50, \"free_nights\": {count}}"
}

pub fn with_allowances(free_nights: Int, one_per: Int) -> Text {
  "{with_free_nights(free_nights)}, \"free_rooms\": \{\"one_per\": {one_per}}"
}

// A day in March 2027.
pub fn march(day: Int) -> Date { Date.of(2027, 3, day) else panic("March has no such day") }

// Each row is room,type,name,arrive,depart, where 3/1 is short for 2027-03-01.
pub fn list_of(rows: [Str]) -> RoomingList {
  rooming.parse(sheet("room,type,name,arrive,depart", rows), plain_terms())
}

// Each row is date,room,type,guest,charge,amount.
pub fn bill_of(list: RoomingList, rows: [Str], decided: Decisions = Decisions {}) -> List<Line> {
  bill.parse(sheet("date,room,type,guest,charge,amount", rows), Roster(list.players()), decided)
}

// Each row is decision,from,to,room,charge,guest,player,note.
pub fn decisions_of(list: RoomingList, rows: [Str]) -> Decisions {
  decisions.parse(sheet("decision,from,to,room,charge,guest,player,note", rows), list.players())
}

// Gives the work the 1st of March and the bill's charges, which are all for that night.
pub fn on_the_first<T: Owned>(
  list_rows: [Str],
  bill_rows: [Str],
  work: fn(Tonight, [Charge]) -> T,
) -> T {
  list = list_of(list_rows)
  charges = bill.gather(bill_of(list, bill_rows), list)
  (bookings, presence, agreed) = (list.bookings_on(march(1)), Presence(charges), plain_terms())
  (last_night, waived) = (LastNight.empty(), Set<ChargeId>())
  work(Tonight(bookings, last_night, waived, list, presence, agreed), charges)
}

// The message of the mistake that the work finds in its input, or nothing if there's none.
pub fn refusal_of<T: Owned>(work: fn() -> T fails Invalid) -> Text {
  _ = work() catch e { return e.message }
  ""
}

pub fn statement_of(list_rows: [Str], bill_rows: [Str], more_terms: Str = "") -> Statement {
  list = list_of(list_rows)
  statement.reconcile(terms.parse(terms_with(more_terms)), list, bill_of(list, bill_rows))
}

// Who owes what, as in "orchestra 100, Ann 40, disputed 5". Those who owe nothing are left out.
pub fn outcome(list_rows: [Str], bill_rows: [Str], more_terms: Str = "") -> Text {
  totals_of(statement_of(list_rows, bill_rows, more_terms))
}

pub fn totals_of(result: Statement) -> Text {
  var owed = Map.of_pairs([(Text("orchestra"), result.orchestra())])
  for player, amount in result.players() { owed[player] = amount }
  owed["disputed"] = result.disputed()
  owed.retain((_, amount) => amount != 0)
  owed.map((who, amount) => "{who} {amount.text().without_trailing_zeros()}").join(", ")
}

// The cells that --csv prints.
pub fn sheet_of(statement: Statement) -> List<List<Text>> {
  csv.rows(report.spreadsheet(statement), ',')
}

pub fn sheet(headings: Str, rows: [Str]) -> Text {
  "{headings}\n{rows.join("\n")}\n".replace("3/", "2027-03-0")
}

pub const crowd: List<Str> = [
  "A,twin,Ann,3/1,3/2",
  "A,twin,Bo,3/1,3/3",
  "B,single,Cy,3/1,3/3",
  "C,suite,Di,3/2,3/3",
]

// The rows of any bill at all and their amounts, from a few values so that they often collide.
pub fn any_rows(size: u8, seed: u64) -> (List<Text>, List<Money>) {
  var rng = random.new(seed), rows = List<Text>(), amounts = List<Money>()
  for _ in 0..size % 24 {
    kind = ["room", "room", "room", "unused", "unused", "extra"][rng.below(6)]
    room = if kind == "room" { 1 + rng.below(4) } else { rng.below(5) }
    room_type = ["single", "twin", "suite", "loft", ""][rng.below(5)]
    guest = ["Ann", "Bo", "Cy", "Di", "Ann & Cy", "Zed", ""][rng.below(7)]
    amount = Money.units([0, 5000, 7001, 10000, 14000, 18000, 25000][rng.below(7)])
    rows.push(
      "3/{1 + rng.below(3)},{if room == 0 { "" } else { "{room}" }},{room_type},{guest},{kind},{amount}"
    )
    amounts.push(amount)
  }

  (rows, amounts)
}

// Also returns the total of the lines that it drew.
pub fn any_statement(size: u8, seed: u64, more_rows: [Str] = []) -> (Statement, Money) {
  (rows, amounts) = any_rows(size, seed)
  agreed = with_allowances(free_nights: 1, one_per: 3)
  (statement_of(crowd, rows + more_rows, agreed), amounts.sum())
}

// The fees of that statement that are posted twice, by their cells for the lines. None is credited.
pub fn fees_posted_twice(size: u8, seed: u64) -> Set<Text> {
  (_, amounts) = any_rows(size, seed)
  fees = any_statement(size, seed).0.entries.filter(fee => {
    booking = fee.booking else return false
    posted = fee.charge.lines.map(line => amounts[line - 2])
    fee.charge.kind == :unused
      and posted.any(one => one * 2 >= booking.rate and posted.count(other => other == one) > 1)
  })

  Set.of(fees.map(fee => fee.charge.lines.map(line => "{line}").join(" ")))
}

// Of each kind of charge, all the dues and all the disputed parts may move, unless that's refused.
// Also returns the bill's total.
pub fn any_decided_statement(size: u8, seed: u64) -> (Statement, Money) {
  (undecided, total) = any_statement(size, seed, ["3/2,,,,group,300"])
  var rng = random.new(seed), statement = copy undecided, rows = List<Text>()
  for kind in ["room", "unused", "extra", "group"] {
    player = ["", "Ann", "Di"][rng.below(3)]
    due = if rng.below(2) == 0 { "pay,,,,{kind},,{player},why" } else { "dispute,,,,{kind},,,why" }
    for row in [due, "accept,,,,{kind},,{player},why"] {
      if rng.below(4) == 0 { continue }
      tried = rows + [row]
      rulings = decisions_of(list_of(crowd), tried).rulings
      statement = transfers.apply(undecided, rulings) catch _ { continue }
      rows = tried
    }
  }

  (statement, total + 300)
}

// An amount for --write-off. It's one of the disputed amounts, a cent less, or more than them all.
pub fn any_limit(statement: Statement, seed: u64) -> Money {
  var rng = random.new(seed), limits: List<Money> = [10_000]
  for entry in statement.entries {
    if entry.disputed > 0 { limits.extend([entry.disputed, entry.disputed - 0.01]) }
  }

  limits[rng.below(limits.size)]
}
