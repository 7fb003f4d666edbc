import random
import ./samples { bill_of, list_of, refusal_of }

fn charges(rows: [Str]) -> List<Charge> {
  list = list_of(["1,twin,Ann Lee,3/1,3/3", "1,twin,Bo Lee,3/1,3/3"])
  gather(bill_of(list, rows), list)
}

fn only_charge(rows: [Str]) -> Charge {
  [charge] = charges(rows) else panic("expected one charge")
  charge
}

test "a line may name several guests, not all of them players" {
  charge = only_charge([`3/1,101,TWIN,"LEE, ANN & Sam Fox",Room,140`])
  expect charge.guests == ["LEE, ANN", "Sam Fox"] and charge.players == ["Ann Lee"]
}

test "halves of a room and its tax are one charge" {
  charge = only_charge(["3/1,101,twin,Ann,room,65", "3/1,101,twin,Bo,room,65", "3/1,101,,,room,10"])
  expect charge.amount == 140 and charge.lines == [2, 3, 4] and charge.room_type == "twin"
  expect charge.players == ["Ann Lee", "Bo Lee"]
}

test "other nights and other rooms are other charges" {
  rows = ["3/1,101,twin,Ann,room,140", "3/2,101,twin,Ann,room,140", "3/1,102,twin,Bo,room,140"]
  expect charges(rows).size == 3
}

test "a reversed line doesn't say who was in the room" {
  charge =
    only_charge(["3/1,101,twin,Bo,room,140", "3/1,101,suite,Ann,room,250", "3/1,101,,,room,-250"])
  expect charge.amount == 140 and charge.room_type == "twin" and charge.players == ["Bo Lee"]
  expect not charge.is_reversed
}

test "a room that's billed at nothing was slept in, and one that's reversed wasn't" {
  expect not only_charge(["3/1,101,twin,Ann,room,0"]).is_reversed
  expect only_charge(["3/1,101,twin,Ann,room,140", "3/1,101,twin,Ann,room,-140"]).is_reversed
}

test "a line that would take a guess is refused" {
  (row, message) = each(
    ("3/1,101,twin,Lee,room,140", `"Lee" could be Ann Lee or Bo Lee`),
    ("3/1,101,twin,Ann,room,1.400", `"1.400" isn't an amount`),
    ("3/1,101,twin,Ann,rom,140", `"rom" isn't a kind of charge`),
    ("3/1,,twin,Ann,room,140", "a room night needs a room number"),
    ("3/1,101,twin,Ann,room,-140", "more is credited than was charged"),
  )
  expect refusal_of(() => charges([row])).starts_with("line 2: {message}")
}

test "of two credits that are too large, the one whose charge begins first is refused" {
  fee: List<Str> = ["3/1,999,,Ann,unused,5", "3/1,999,,Ann,unused,-9"]
  room: List<Str> = ["3/1,101,,Ann,room,-5"]
  expect refusal_of(() => charges(each(fee + room, room + fee)))
    .starts_with("line 2: more is credited")
}

test "a credit takes back its own player's line, however it spells the name" {
  rows = ["3/1,101,twin,Bo,room,140", "3/1,101,twin,Ann,room,140", "3/1,101,twin,LEE/ANN,room,-140"]
  expect only_charge(rows).players == ["Bo Lee"]
}

test "one credit may take back a room and its tax, though the new line has the same amount" {
  wrong: List<Str> = ["3/1,101,suite,Ann,room,130", "3/1,101,suite,Ann,room,10"]
  credit = "3/1,101,{each("suite,Ann", ",Ann", ",")},room,-140"
  charge = only_charge(wrong + [credit, "3/1,101,twin,Bo,room,140"])
  expect charge.players == ["Bo Lee"] and charge.room_type == "twin"
}

test "several credits may take back one line" {
  charge = only_charge([
    "3/1,101,twin,Bo,room,140",
    "3/1,101,suite,Ann,room,250",
    "3/1,101,suite,Ann,room,-25",
    "3/1,101,suite,Ann,room,-225",
  ])
  expect charge.players == ["Bo Lee"] and charge.room_type == "twin"
}

test "a credit doesn't take back a line of another type just because the amounts are equal" {
  charge = only_charge([
    "3/1,101,single,Ann,room,100",
    "3/1,101,twin,Ann,room,40",
    "3/1,101,single,Ann,room,40",
    "3/1,101,single,Ann,room,-40",
  ])
  expect charge.room_type == "twin"
}

// Returns one to three amounts, in tens, that add up to the total.
fn parts_of(total: Int, edit rng: random.Rng) -> List<Int> {
  var parts = List.filled(1 + rng.below(3), 10)
  for _ in 0..(total - parts.sum()) / 10 { parts[rng.below(parts.size)] += 10 }
  parts
}

// A label is a line's type and guest.
fn rows_for(label: Str, amounts: [Int]) -> List<Text> {
  amounts.map(amount => "3/1,101,{label},room,{amount}")
}

test "a posting that's credited in full leaves the charge as if it had never been made" (
  seed: u64,
) {
  var rng = random.new(seed)
  right = rows_for("twin,Bo", parts_of(140, edit rng))
  label = ["suite,Ann", "twin,Ann", "suite,Bo", "suite,Zed"][rng.below(4)]
  total = [100, 140, 250][rng.below(3)]
  wrong = rows_for(label, parts_of(total, edit rng))
  credited = parts_of(total, edit rng).map(amount => -amount)
  credits = rows_for(label, credited)
  rows = match rng.below(5) {
    0 => right + wrong + credits
    1 => wrong + right + credits
    2 => wrong + credits + right
    3 => right + credits + wrong
    // A credit needn't say what it's for if there's nothing else yet.
    else => wrong + rows_for(",", credited) + right
  }

  charge = only_charge(rows)
  expect (charge.room_type, charge.guests, charge.amount) == ("twin", ["Bo"], 140)
  expect charge.players == ["Bo Lee"] and not charge.has_stranger
}

test "a credit that only lowers a price takes nobody out of the room" {
  halves: List<Str> = ["3/1,101,suite,Ann,room,125", "3/1,101,suite,Bo,room,100"]
  credit = each("3/1,101,suite,Ann,room,-100", "3/1,101,,,room,-150")
  expect only_charge(halves + [credit]).players == ["Ann Lee", "Bo Lee"]
}

test "a credit with the wrong name or type still takes back the line that it fits" {
  credit = "3/1,101,{each("twin,Ann", "twin,Bo", ",Correction")},room,-250"
  charge = only_charge(["3/1,101,twin,Bo,room,140", "3/1,101,suite,Ann,room,250", credit])
  expect charge.players == ["Bo Lee"] and charge.room_type == "twin"
}

// The credits come first, and may be spread over several of the fees under one number.
test "no two charges have the same id" (seed: u64) {
  var rng = random.new(seed), postings = List<Text>()
  list = list_of(["1,single,Ann,3/1,3/2", "2,single,Bo,3/1,3/2", "3,single,Cy,3/1,3/2"])
  for guest in ["Ann", "Bo", "Cy", "Ann", "Zed", ""] {
    postings.push("3/1,999,,{guest},unused,{[20, 50][rng.below(2)]}")
    postings.push("3/1,{101 + rng.below(3)},,{guest},{["room,100", "extra,-3"][rng.below(2)]}")
  }

  rng.shuffle(edit postings)
  credits = List.filled_by(rng.below(3), _ => "3/1,999,,,unused,{-1 - rng.below(60)}")
  ids = gather(bill_of(list, credits + postings), list).map(charge => charge.id)
  expect Set.of(ids).size == ids.size
}
