import random
import ./transfers
import ./samples {
  any_decided_statement, any_limit, any_statement, fees_posted_twice, half_fees, sheet_of,
  statement_of, totals_of, with_free_nights,
}

const stays: List<Str> = ["A,twin,Ann,3/1,3/2", "A,twin,Bo,3/1,3/2", "B,single,Cy,3/1,3/2"]

// Who owes what once the small disputes are written off.
fn owed(lines: [Str], limit: Money, more_terms: Str = half_fees) -> Text {
  totals_of(apply(statement_of(stays, lines, more_terms), limit))
}

test "a small fee for a room, a guest or a booking that was slept in stays disputed" {
  fee = each("101,,", ",twin,Ann", ",twin,Bo", ",twin,")
  lines = ["3/1,101,twin,Ann,room,141", "3/1,102,single,Cy,room,100", "3/1,{fee},unused,3"]
  expect owed(lines, 5) == "orchestra 241, disputed 3"
}

test "a small fee stays disputed on a night with no bookings, or for a room that's written off" {
  expect owed(["3/4,,,,unused,3"], 5) == "disputed 3"
  expect owed(["3/1,101,single,Zed,room,4", "3/1,101,single,Cy,unused,3"], 5)
    == "orchestra 4, disputed 3"
}

test "a fee for an empty booking is written off, even if the terms allow none" {
  expect owed(["3/1,,single,Cy,unused,3"], 5, "") == "orchestra 3"
}

test "a fee on a free unused night is written off, and no other night becomes free" {
  fees = ["3/1,,twin,Ann,unused,70", "3/1,,single,Cy,unused,50"]
  expect owed(fees, 49.99, with_free_nights(1)) == "orchestra 70, disputed 50"
  expect owed(fees, 70, with_free_nights(1)) == "orchestra 120"
}

test "a room that's written off earns no free room" {
  lines = ["3/1,102,single,Cy,room,100", "3/1,103,single,Zed,room,4"]
  expect owed(lines, 5, `"free_rooms": {"one_per": 1}`) == "orchestra 104"
}

test "a room with no booking is written off beside a paid fee in its guest's name" {
  lines = ["3/1,102,single,Sy,room,100", "3/1,,single,Sy,unused,50"]
  expect owed(lines, 99) == "orchestra 50, disputed 100"
  expect owed(lines, 100) == "orchestra 150"
}

fn owed_after(lines: [Str], decision: Str) -> Text {
  rulings = samples.decisions_of(samples.list_of(stays), [decision]).rulings
  totals_of(apply(transfers.apply(statement_of(stays, lines), rulings), 5))
}

test "a credit holds an extra back only if it's disputed once the decisions are made" {
  lines = ["3/1,,,Zed,extra,3", "3/2,,,Zed,extra,-2"]
  expect owed(lines, 5) == "disputed 1"
  expect owed_after(lines, "accept,3/2,,,extra,,,why") == "orchestra 1"

  // With no name, the credit is Cy's while he has the room.
  nameless = ["3/1,102,single,Cy,room,100", "3/1,102,,,extra,-2", "3/4,102,,,extra,3"]
  expect owed(nameless, 5) == "orchestra 103, Cy -2"
  expect owed_after(nameless, "dispute,,,,extra,,,why") == "orchestra 100, disputed 1"
}

// A line of an extra, whose guest is one of three strangers or nobody.
data Extra { room: Int, guest: Int, amount: Int }

const spellings: List<List<Str>> = [
  ["SMITH/JO", "Jo Smith", "Dr Jo Smith"],
  ["SMITH/SAM"],
  ["Zoë Lee", "LEE/ZOE"],
  [""],
]

test "an extra is written off unless its room and name have a credit, on any date" (seed: u64) {
  var rng = random.new(seed), rows = List<Text>()
  extras = List.filled_by(1 + rng.below(8), _ => {
    Extra { room: rng.below(3), guest: rng.below(4), amount: [3, 4, 9, -3, -1][rng.below(5)] }
  })

  for extra in extras {
    room = ["", "900", "901"][extra.room]
    name = spellings[extra.guest][rng.below(spellings[extra.guest].size)]
    rows.push("3/{1 + rng.below(3)},{room},,{name},extra,{extra.amount}")
  }

  small = extras.filter(extra => {
    0 < extra.amount <= 5
      and not extras.any(
        one => one.amount < 0 and (one.room, one.guest) == (extra.room, extra.guest)
      )
  })

  result = apply(statement_of(stays, rows), 5)
  expect result.orchestra().units == 100 * small.sum(extra => extra.amount)
}

// The model edits a row of the spreadsheet that's printed without the option.
fn by_hand(cells: [Text], limit: Money, held_back: Set<Text>) -> List<Text> {
  var edited = copy cells
  kept: List<Str> = ["decided", "free", "slept_in", "none_empty"]
  if cells[5] != "disputed" or kept.has(cells[4]) or held_back.has(cells[3]) { return edited }
  amount = Money.read(cells[7]) else panic("not an amount")
  if amount <= 0 or amount > limit { return edited }
  edited[4] = "written_off"
  edited[5] = "orchestra"
  edited
}

test "write-offs change the spreadsheet as they would by hand" (size: u8, seed: u64) {
  (undecided, _) = any_statement(size, seed, ["3/2,,,Zed,extra,-2"])
  (decided, _) = any_decided_statement(size, seed)
  for statement in [undecided, decided] {
    sheet = sheet_of(statement)
    extras = statement.entries
      .filter(entry => entry.charge.kind == :extra)
      .map(entry => "{entry.charge.lines[0]}")
    disputed = sheet.filter(row => row[5] == "disputed" and extras.has(row[3]))
    credits = disputed.filter(row => row[7].starts_with("-"))
    credited = disputed.filter(row => credits.any(credit => credit[1..3] == row[1..3]))
    held_back = fees_posted_twice(size, seed).union(Set.of(credited.map(row => row[3])))
    limit = any_limit(statement, seed)
    expect sheet_of(apply(statement, limit)) == sheet.map(row => by_hand(row, limit, held_back))
  }
}
