import ./samples { bill_of, list_of, march, plain_terms, statement_of }

const stays: List<Str> = [
  "A,twin,Ann,3/1,3/2",
  "A,twin,Bo,3/1,3/2",
  "B,twin,Cy,3/1,3/2",
  "B,twin,Di,3/1,3/2",
  "C,single,Ed,3/1,3/2",
]

// The label of each charge's booking, or - if it has none.
fn paired(list_rows: [Str], bill_rows: [Str]) -> Text {
  list = list_of(list_rows)
  pairs = pair(list.bookings_on(march(1)), bill.gather(bill_of(list, bill_rows)), [], plain_terms())
  pairs.map(pair => Text(pair.booking?.room else "-")).join(" ")
}

test "one occupant's name finds the booking" {
  expect paired(stays, ["3/1,101,twin,Di,room,140", "3/1,102,twin,Ann,room,140"]) == "B A"
}

test "roommates who turn up in two rooms have swapped with someone" {
  expect paired(stays, ["3/1,101,twin,Ann,room,140", "3/1,102,twin,Bo,room,140"]) is "A B" | "B A"
}

test "players who trade rooms take over each other's bookings" {
  rows = ["3/1,101,twin,Ed,room,140", "3/1,102,twin,Cy,room,140", "3/1,103,single,Bo,room,100"]
  expect paired(stays, rows) == "A B C"
}

test "two upgrades aren't a trade" {
  rows = ["3/1,101,twin,Ed,room,140", "3/1,102,twin,Cy,room,140", "3/1,103,suite,Bo,room,250"]
  expect paired(stays, rows) == "C B A"
}

test "a room with no name or no type is found by what the bill does say" {
  expect paired(stays, ["3/1,101,single,,room,100", "3/1,B,twin,,room,140"]) == "C B"
  expect paired(stays, ["3/1,101,,Bo,room,100", "3/1,102,suite,,room,250"]) == "C -"
}

test "a stranger and a reversed room get no booking" {
  rows = ["3/1,101,twin,Zed,room,140", "3/1,102,twin,Cy,room,140", "3/1,102,,,room,-140"]
  expect paired(stays, rows) == "- -"
}

test "a player who's billed for two rooms gets the one that was booked" {
  expect paired(stays, ["3/1,101,suite,Ed,room,250", "3/1,102,single,Ed,room,100"]) == "- C"
}

test "when the names can't decide, a room keeps the booking that it had" {
  list = stays[..4].map(row => row.replace("3/2", "3/3"))
  (first, second) = each(("Ann", "Bo"), ("Bo", "Ann"))
  rows = [
    "3/2,102,twin,{second},room,140",
    "3/2,101,twin,{first},room,140",
    "3/1,101,twin,Ann,room,140",
    "3/1,102,twin,Cy,room,140",
  ]
  entries = statement_of(list.map(row => row[..]), rows.map(row => row[..])).entries
  expect entries.map(entry => "{entry.charge.room}{entry.booking?.room else ""}")
    == ["101A", "102B", "102B", "101A"]
}

test "a player who's present gets a booking that the assignment left empty, or gave to a fee" {
  rows = ["3/1,,single,,unused,50", "3/1,101,twin,Ann,room,140", "3/1,102,twin,Cy,room,140"]
  charges = bill.gather(bill_of(list_of(stays), rows))
  var holders: List<Int?> = [2, each(none, some(0))]
  house_the_present(edit holders, charges, [:fee, :present, :present])
  expect holders == [2, 1]
}

// The line numbers of the charges that are disputed.
fn disputed_lines(list_rows: [Str], bill_rows: [Str]) -> List<Int> {
  entries = statement_of(list_rows, bill_rows, `"unused": {"fee_percent": 50}`).entries
  entries.filter(entry => entry.disputed != 0).map(entry => entry.charge.lines[0])
}

test "of a double charge, the dearer room is disputed, and at equal prices the later line" {
  list = ["A,single,Ann,3/1,3/2"]
  (cheaper, dearer) = ("3/1,101,single,Ann,room,90", "3/1,102,single,Ann,room,100")
  expect disputed_lines(list, [cheaper, dearer]) == [3]
  expect disputed_lines(list, [dearer, cheaper]) == [2]
  expect disputed_lines(list, [dearer, "3/1,101,single,Ann,room,100"]) == [3]
}
