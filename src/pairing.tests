import random
import ./samples { bill_of, half_fees, list_of, on_the_first, statement_of }

const stays: List<Str> = [
  "A,twin,Ann,3/1,3/2",
  "A,twin,Bo,3/1,3/2",
  "B,twin,Cy,3/1,3/2",
  "B,twin,Di,3/1,3/2",
  "C,single,Ed,3/1,3/2",
]

// The label of each charge's booking, or - if it has none.
fn paired(list_rows: [Str], bill_rows: [Str]) -> Text {
  pairs = on_the_first(list_rows, bill_rows, (tonight, charges) => pair(tonight, charges, Map()))
  pairs.map(pair => Text(pair.booking?.room else "-")).join(" ")
}

test "one occupant's name finds the booking" {
  expect paired(stays, ["3/1,101,twin,Di,room,140", "3/1,102,twin,Ann,room,140"]) == "B A"
}

test "roommates who turn up in two rooms have swapped with someone" {
  expect paired(stays, ["3/1,101,twin,Ann,room,140", "3/1,102,twin,Bo,room,140"]) is "A B" | "B A"
}

test "players who trade rooms take over each other's bookings" {
  rows = ["3/1,101,twin,Ed,room,140", "3/1,102,twin,Cy,room,140", "3/1,103,single,Bo,room,100"]
  expect paired(stays, rows) == "A B C"
}

test "two upgrades aren't a trade" {
  rows = ["3/1,101,twin,Ed,room,140", "3/1,102,twin,Cy,room,140", "3/1,103,suite,Bo,room,250"]
  expect paired(stays, rows) == "C B A"
}

test "a room with no name or no type is found by what the bill does say" {
  expect paired(stays, ["3/1,101,single,,room,100", "3/1,B,twin,,room,140"]) == "C B"
  expect paired(stays, ["3/1,101,,Bo,room,100", "3/1,102,suite,,room,250"]) == "C -"
}

test "a stranger and a reversed room get no booking" {
  rows = ["3/1,101,twin,Zed,room,140", "3/1,102,twin,Cy,room,140", "3/1,102,,,room,-140"]
  expect paired(stays, rows) == "- -"
}

test "a player who's billed for two rooms gets the one that was booked" {
  expect paired(stays, ["3/1,101,suite,Ed,room,250", "3/1,102,single,Ed,room,100"]) == "- C"
}

test "when the names can't decide, a room keeps the booking that it had" {
  list = stays[..4].map(row => row.replace("3/2", "3/3"))
  (first, second) = each(("Ann", "Bo"), ("Bo", "Ann"))
  rows = [
    "3/2,102,twin,{second},room,140",
    "3/2,101,twin,{first},room,140",
    "3/1,101,twin,Ann,room,140",
    "3/1,102,twin,Cy,room,140",
  ]
  entries = statement_of(list, rows).entries
  expect entries.map(entry => "{entry.charge.room}{entry.booking?.room else ""}")
    == ["101A", "102B", "102B", "101A"]
}

test "a player who's present gets a booking that the assignment left empty, or gave to a fee" {
  rows = ["3/1,,single,,unused,50", "3/1,101,twin,Ann,room,140", "3/1,102,twin,Cy,room,140"]
  charges = bill.gather(bill_of(list_of(stays), rows), list_of(stays))
  var holders: List<Int?> = [2, each(none, some(0))]
  repairs.house_the_present(edit holders, charges, [:fee, :present, :present])
  expect holders == [2, 1]
}

// The line numbers of the charges that are disputed.
fn disputed_lines(list_rows: [Str], bill_rows: [Str]) -> List<Int> {
  entries = statement_of(list_rows, bill_rows, half_fees).entries
  entries.filter(entry => entry.disputed != 0).map(entry => entry.charge.lines[0])
}

test "of a double charge, the dearer room is disputed, and at equal prices the later line" {
  list = ["A,single,Ann,3/1,3/2"]
  (cheaper, dearer) = ("3/1,101,single,Ann,room,90", "3/1,102,single,Ann,room,100")
  expect disputed_lines(list, [cheaper, dearer]) == [3]
  expect disputed_lines(list, [dearer, cheaper]) == [2]
  expect disputed_lines(list, [dearer, "3/1,101,single,Ann,room,100"]) == [3]
}

// What the hotel bills more than once on the 2nd. None is billed as a type that another has booked
// that night. The kept room is in the name of a player who comes later, and isn't joined to their
// stay, since a second room would then be their private night.
table Doubled   | booked: Str | dates: Str | billed: Str | kind: Str | least: Int {
  booked_room   | "single"    | "3/1,3/3"  | "single"    | "room"    | 70
  other_type    | "triple"    | "3/1,3/3"  | "loft"      | "room"    | 150
  kept_room     | "twin"      | "3/4,3/5"  | "twin"      | "room"    | 70
  private_night | "single"    | "3/1,3/2"  | "single"    | "room"    | 70
  fee           | "suite"     | "3/1,3/3"  | "suite"     | "unused"  | 70
}

// A bill line, and the lines with the same subject that compete with it.
data Posting { row: Text, subject: Int, price: Int }

// Each subject has its own player and one booking, which all its lines fit equally well.
test "whatever is billed more than once, only the cheapest is paid, or the first of those" (
  subjects: List<Doubled>,
  seed: u64,
) {
  var rng = random.new(seed), list = List<Text>(), postings = List<Posting>()
  for subject, doubled in subjects.first_items(6) {
    list.push("L{subject},{doubled.booked},P{subject},{doubled.dates}")
    if doubled == :kept_room { list.push("L{subject},twin,Q{subject},3/1,3/5") }
    for _ in 0..2 + rng.below(2) {
      price = doubled.least + 10 * rng.below(3)
      row = "3/2,{100 + postings.size},{doubled.billed},P{subject},{doubled.kind},{price}"
      postings.push(Posting { row, subject, price })
    }
  }

  rng.shuffle(edit postings)
  too_many = List.filled_by(postings.size, at => at).filter(at => {
    rivals = postings.filter(other => other.subject == postings[at].subject)
    rivals.sorted_by(other => other.price)[0] != postings[at]
  })

  expect disputed_lines(list, postings.map(posting => posting.row[..]))
    == too_many.map(at => at + 2)
}

test "of two rooms or fees that name nobody, the dearer is disputed, or else the later" {
  start = each("single,,room", "single,,unused")
  prices = [each(40, 50), each(40, 50)]
  rows = [0, 1].map(at => "3/1,{101 + at},{start},{prices[at]}")
  expect disputed_lines(["A,single,Ann,3/1,3/2"], rows)
    == [if prices[0] > prices[1] { 2 } else { 3 }]
}

test "if an empty booking can take one of several second rooms, the dearest is still disputed" {
  list = ["A,single,Ann,3/1,3/2", "B,single,Bo,3/1,3/2", "C,single,Cy,3/1,3/2"]
  var left = [("Ann", 90), ("Ann", 100), ("Bo", 95), ("Bo", 98)].map(room => room)
  rooms = List.filled_by(4, _ => left.remove(each(0..left.size)))
  rows = rooms.map(((guest, price)) => "3/1,{price},single,{guest},room,{price}")
  expect statement_of(list, rows).disputed() == 100
}

test "two rooms that were both paid last night are still told apart by their prices" {
  list = ["A,single,Ann,3/1,3/3", "B,single,Bo,3/1,3/2"]
  prices = each([90, 100], [100, 90])
  rows = [1, 2].flat_map(day => prices.map(price => "3/{day},{price},single,Ann,room,{price}"))
  expect statement_of(list, rows).disputed() == 100
}
