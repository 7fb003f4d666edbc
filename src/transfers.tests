import random
import ./bill { Charge }
import ./money { Money }
import ./samples {
  any_statement, crowd, decisions_of, fees_posted_twice, half_fees, list_of, sheet_of, statement_of,
  totals_of, with_free_nights,
}

const stays: List<Str> = ["A,twin,Ann,3/1,3/3", "A,twin,Bo,3/1,3/3", "B,single,Cy,3/1,3/3"]
const nothing_found = "no charge that this row covers has an amount to decide"

// Who owes what after the decisions, or else why they're refused.
fn decided(lines: [Str], rows: [Str], more_terms: Str = half_fees, list: [Str] = stays) -> Text {
  statement = statement_of(list, lines, more_terms)
  rulings = decisions_of(list_of(list), rows).rulings
  totals_of(apply(statement, rulings)) catch e { e.message }
}

test "a room's due is what the players owe, and never the orchestra's part" {
  upgrade = ["3/1,305,suite,Ann,room,260"]
  expect decided(upgrade, ["pay,,,,room,,Cy,why"]) == "orchestra 140, Cy 110, disputed 10"
  expect decided(upgrade, ["pay,,,,room,,,why"]) == "orchestra 250, disputed 10"
  expect decided(upgrade, ["dispute,,,,room,,,why"]) == "orchestra 140, disputed 120"
  expect decided(["3/1,101,twin,Ann,room,150"], ["{each("pay", "dispute")},,,,room,,,why"])
    == "line 2: {nothing_found}"
}

test "a credit is moved like any other amount" {
  lines = ["3/1,,,Ann,extra,-5", "3/1,,,,group,-300"]
  expect decided(lines, ["pay,,,,extra,,Bo,why", "dispute,,,,group,,,why"])
    == "Bo -5, disputed -300"
}

test "a due may move to whoever already owes it" {
  expect decided(["3/1,,,,group,300"], ["pay,,,,group,,,why"]) == "orchestra 300"
  expect decided(["3/1,,,Cy,extra,5"], ["pay,,,,extra,,Cy,why"]) == "Cy 5"
}

test "a guest is any name that the report shows for the charge" {
  lines = [
    "3/1,305,suite,ANN & Dr Bo,room,250",
    "3/1,305,suite,Cy,room,9",
    "3/1,305,suite,Cy,room,-9",
    "3/1,305,,,extra,5",
  ]
  expect decided(lines, ["pay,,,,room,dr bo,,why"]) == "orchestra 250, Ann 2.5, Bo 2.5"
  expect decided(lines, ["pay,,,,{each("room,Bo", "room,Cy", "extra,ANN")},,why"])
    == "line 2: {nothing_found}"
}

test "two rows may cover a charge that has no due" {
  lines = ["3/1,305,suite,Ann,room,250", "3/2,305,twin,Ann,room,140", "3/2,306,suite,Cy,room,250"]
  expect decided(lines, ["pay,,,305,room,,Bo,why", "dispute,3/2,,,room,,,why"])
    == "orchestra 380, Bo 110, disputed 150"
}

test "a decision changes no free room or free unused night" {
  rooms = ["3/1,101,twin,Ann,room,140", "3/1,305,suite,Cy,room,250"]
  expect decided(rooms, ["pay,,,,room,,,why"], `"free_rooms": {"one_per": 1}`)
    == "orchestra 290, disputed 100"
  fees = ["3/1,,twin,Ann,unused,70", "3/1,,single,Cy,unused,50"]
  expect decided(fees, ["pay,,,,unused,,Ann,why"], with_free_nights(3)) == "Ann 70, disputed 50"
}

test "an amount that one row has moved isn't moved again by another" {
  rows: List<Str> = ["dispute,,,,room,,,why", "accept,,,,room,,Cy,why"]
  expect decided(["3/1,305,suite,Ann,room,260"], each(copy rows, rows.reversed()))
    == "orchestra 140, Cy 10, disputed 110"
  expect decided(["3/1,305,suite,Ann,room,250"], rows) == "line 3: {nothing_found}"
}

test "a fee for no empty booking can't be accepted, by the orchestra or by a player" {
  fee = each("3/1,101,,,unused,70", "3/1,,twin,Ann,unused,70", "3/4,,,,unused,70")
  lines = ["3/1,101,twin,Ann,room,140", fee, "3/2,,single,Cy,unused,60"]
  expect decided(lines, ["accept,,,,unused,,{each("", "Bo")},why"])
    .starts_with("line 2: the charge on line 3 of the bill can't be accepted")
  expect decided(lines, ["accept,3/2,3/2,,unused,,,why"]) == "orchestra 200, disputed 70"
}

test "a fee under the number of a room that's itself disputed can't be accepted" {
  lines = ["3/1,101,single,Zed,room,100", "3/1,101,single,Cy,unused,50"]
  expect decided(lines, ["accept,,,,room,,,why"]) == "orchestra 100, disputed 50"
  expect decided(lines, ["accept,,,,unused,,,why"]).contains("can't be accepted")
}

test "a false fee of 0 doesn't stop the others from being accepted" {
  lines = ["3/1,101,twin,Ann,room,140", "3/1,101,,,unused,0", "3/1,,single,Cy,unused,60"]
  expect decided(lines, ["accept,,,,unused,,,why"]) == "orchestra 200"
}

test "a fee on a free unused night can be accepted, and no other becomes free" {
  fees = ["3/1,,twin,Ann,unused,70", "3/1,,single,Cy,unused,50"]
  expect decided(fees, ["accept,,,,unused,,,why"], with_free_nights(3)) == "orchestra 120"
}

test "free rooms that weren't given can't be accepted" {
  rooms = ["3/1,101,twin,Ann,room,140", "3/1,102,single,Cy,room,100"]
  expect decided(rooms, ["accept,,,,room,,,why"], `"free_rooms": {"one_per": 1}`)
    == "line 2: {nothing_found}"
}

// These are among README.md's limits. Each has the answer without decisions, and then with them.
test "a decision puts right an upgrade for roommates in two rooms of the booked type" {
  lines = ["3/1,101,twin,Ann,room,140", "3/1,102,twin,Bo,room,140"]
  expect decided(lines, []) == "orchestra 240, Bo 40"
  expect decided(lines, ["dispute,,,102,room,,,why"]) == "orchestra 240, disputed 40"
}

test "a decision puts right what sharers pay when a split has taken one of their bookings" {
  list = stays + ["C,single,Di,3/1,3/2"]
  lines = [
    "3/1,101,twin,Ann,room,140",
    "3/1,102,single,Bo,room,100",
    "3/1,103,twin,Cy & Di,room,140",
  ]
  expect decided(lines, [], list: list) == "orchestra 340, Cy 20, Di 20"
  expect decided(lines, ["pay,,,103,room,,Bo,why"], list: list) == "orchestra 340, Bo 40"
}

test "a decision puts right an extra in a departed player's name, after a swap" {
  list = ["A,twin,Ann,3/1,3/2", "A,twin,Bo,3/1,3/4", "B,twin,Cy,3/1,3/4", "B,twin,Di,3/1,3/4"]
  lines = ["3/3,101,twin,Ann,room,140", "3/3,102,twin,Bo & Di,room,140", "3/3,101,,Ann,extra,9"]
  expect decided(lines, [], list: list) == "orchestra 280, Ann 9"
  expect decided(lines, ["pay,3/3,,,extra,Ann,Cy,why"], list: list) == "orchestra 280, Cy 9"
}

// A row of a decisions file. Its charge and note are never blank.
data Drawn {
  decision: Text,
  from: Text,
  to: Text,
  room: Text,
  charge: Text,
  guest: Text,
  player: Text,
  note: Text,
}

// The row is for this charge, unless a date is off by a day. Its blanks may cover others too.
fn draw_row(charge: Charge, number: Int, edit rng: random.Rng) -> Drawn {
  decision = ["pay", "dispute", "accept"][rng.below(3)]
  dates = ["", "{charge.night}", "{charge.night}", "2027-03-02"]
  guests = charge.guests.map(guest => guest.upper_ascii()) + [Text("")]
  Drawn {
    decision,
    from: dates[rng.below(4)],
    to: dates[rng.below(4)],
    room: if rng.below(3) == 0 { "" } else { charge.room },
    charge: charge.kind.name,
    guest: guests[rng.below(guests.size)],
    player: if decision == "dispute" { "" } else { ["", "Ann", "Di"][rng.below(3)] },
    note: "note {number}",
  }
}

// The model edits the spreadsheet that's printed without decisions, as the travel manager used to.
// It returns none if the rows have to be refused.
fn by_hand(
  sheet: [List<Text>],
  kinds: Map<Text, Text>,
  posted_twice: Set<Text>,
  rows: [Drawn],
) -> List<List<Text>>? {
  var edited = List<List<Text>>(), used = Set<Text>()
  for lines, old_rows in sheet.group_by(cells => copy cells[3]) {
    kind = kinds.get(lines) else "free"
    first = old_rows[0]
    var kept = copy old_rows, moved = List<List<Text>>()
    owner = if kind == "room" or kind == "extra" { "player" } else { "orchestra" }
    for party in [owner, "disputed"] {
      amount = old_rows
        .filter(cells => cells[5] == party)
        .sum(cells => Money.read(cells[7]) else panic("not an amount"))
      deciding = rows.filter(row => {
        amount != 0
          and (row.decision == "accept") == (party == "disputed")
          and fits(row, first, kind)
      })

      if deciding.size > 1 { return none }
      [row] = deciding else continue
      if first[4] == "slept_in" or first[4] == "none_empty" { return none }
      if party == "disputed" and posted_twice.has(lines) { return none }
      used.add(row.note)
      to = if row.decision == "dispute" {
        "disputed"
      } else if row.player == "" {
        "orchestra"
      } else {
        "player"
      }

      kept.retain(cells => cells[5] != party)
      moved.push(copy first[..4] + [Text("decided"), to, row.player, amount.text(), row.note])
    }

    edited.append(kept + moved)
  }

  if used.size == rows.size { edited } else { none }
}

fn fits(row: Drawn, cells: [Text], kind: Str) -> Bool {
  row.charge == kind
    and row.from <= cells[0]
    and (row.to == "" or cells[0] <= row.to)
    and (row.room == "" or row.room == cells[1])
    and (row.guest == "" or cells[2].upper_ascii().split_text(" & ").has(row.guest))
}

// Returns none if the rows are refused.
fn with_rows(statement: Statement, rows: [Drawn]) -> Statement? {
  lines = rows.map(row => {
    "{row.decision},{row.from},{row.to},{row.room},{row.charge},{row.guest},{row.player},{row.note}"
  })

  apply(statement, decisions_of(list_of(crowd), lines).rulings) catch _ { none }
}

// Rows are added one at a time, in any place, and those that are refused are taken out again.
test "decisions change the spreadsheet as they would by hand, in any order" (size: u8, seed: u64) {
  others = ["3/2,,,,group,300", "3/3,1,,Cy,group,-80", "3/2,2,,Ann & Bo,extra,-0.03"]
  (statement, _) = any_statement(size, seed, others)
  charges = statement.entries.map(entry => copy entry.charge)
  kinds = Map.of(charges, one => (one.lines.map(line => "{line}").join(" "), Text(one.kind.name)))
  twice = fees_posted_twice(size, seed)
  var rng = random.new(seed), rows = List<Drawn>()
  for number in 0..12 {
    var tried = rows + [draw_row(charges[rng.below(charges.size)], number, edit rng)]
    expected = by_hand(sheet_of(statement), kinds, twice, tried)
    rng.shuffle(edit tried)
    expect with_rows(statement, tried).map(result => sheet_of(result)) == expected
    if expected is not none { rows = tried }
  }
}
