import random
import ./drawing { PlainRoom, Room }
import ./money { Money }
import ./samples {
  decisions_of, half_fees, list_of, outcome, refusal_of, statement_of, totals_of, with_free_nights,
}
import ./transfers
import ./write_offs

const singles: List<Str> = ["A,single,Ann,3/1,3/2", "B,single,Bo,3/1,3/2"]
const single_and_twin: List<Str> = ["A,single,Ann,3/1,3/2", "B,twin,Bo,3/1,3/2"]
const ann_stays = "3/1,101,single,Ann,room,100"

test "an empty booking costs the agreed fee and no more" {
  expect outcome(singles, ["3/1,,single,Bo,unused,50"], half_fees) == "orchestra 50"
  expect outcome(singles, ["3/1,,single,Bo,unused,100"], half_fees) == "orchestra 50, disputed 50"
  expect outcome(singles, ["3/1,,single,Bo,unused,50"]) == "disputed 50"
}

test "each empty booking has one fee at most" {
  fee = "3/1,,,Orchestra,unused,50"
  expect outcome(singles, [fee, fee, fee], half_fees) == "orchestra 100, disputed 50"
  named = "3/1,,single,Bo,unused,50"
  expect outcome(singles, [named, named], half_fees) == "orchestra 50, disputed 50"
}

test "a fee for a room or a player that's billed as staying is disputed, though another is empty" {
  fee = each("3/1,101,single,,unused,50", "3/1,0101,single,Bo,unused,50", "3/1,,,Ann,unused,50")
  expect outcome(singles, [fee, ann_stays], half_fees) == "orchestra 100, disputed 50"
  expect statement_of(singles, [fee, ann_stays], half_fees).entries[0].finding == :slept_in
}

test "a fee for the room that a player was upgraded from is disputed" {
  rows = ["3/1,305,suite,Ann,room,250", "3/1,101,single,Ann,unused,50"]
  expect outcome(singles, rows, half_fees) == "orchestra 100, Ann 150, disputed 50"
}

test "a room isn't unused because one roommate is missing" {
  twin = ["A,twin,Ann,3/1,3/2", "A,twin,Bo,3/1,3/2"]
  expect outcome(twin, ["3/1,101,twin,Ann,room,140", "3/1,,twin,Bo,unused,70"], half_fees)
    == "orchestra 140, disputed 70"
}

test "a player who moves in with another leaves a booking that is empty" {
  rows = ["3/1,102,twin,Ann,room,140", "3/1,101,single,Ann,unused,50"]
  expect outcome(single_and_twin, rows, half_fees) == "orchestra 190"
}

test "an upgrade doesn't take a booking that the hotel says was empty" {
  fee = each("3/1,,twin,Bo,unused,70", "3/1,,,,unused,70")
  expect outcome(single_and_twin, ["3/1,102,twin,Ann,room,140", fee], half_fees)
    == "orchestra 170, Ann 40"
}

test "a double charge doesn't take a booking that the hotel says was empty" {
  rows = [ann_stays, "3/1,102,single,Ann,room,100", "3/1,,single,,unused,50"]
  expect outcome(singles, rows, half_fees) == "orchestra 150, disputed 100"
}

test "a room night that's reversed can be charged as unused" {
  rows = [ann_stays, "3/1,101,single,Ann,room,-100", "3/1,101,single,Ann,unused,50"]
  expect outcome(singles, rows, half_fees) == "orchestra 50"
}

test "the cheapest unused nights are the free ones" {
  rows = ["3/1,,twin,Bo,unused,70", "3/1,,single,Ann,unused,50"]
  expect outcome(single_and_twin, rows, with_free_nights(1)) == "orchestra 70, disputed 50"
  expect outcome(single_and_twin, rows, with_free_nights(each(2, 3))) == "disputed 120"
}

test "an empty booking that wasn't charged for uses up a free night, whichever night it's on" {
  list = ["A,single,Ann,3/1,3/4"]
  rows = [ann_stays, "3/2,,single,Ann,unused,50"]
  expect outcome(list, rows, with_free_nights(1)) == "orchestra 150"
  expect outcome(list, rows, with_free_nights(2)) == "orchestra 100, disputed 50"
}

const twin_and_suite: List<Str> = ["A,twin,Ann,3/1,3/2", "A,twin,Bo,3/1,3/2", "B,suite,Cy,3/1,3/2"]

test "a fee for a roommate whom the bill doesn't name isn't paid for another type of booking" {
  rows = ["3/1,101,twin,Ann,room,140", "3/1,,{each("twin", "")},Bo,unused,70"]
  expect outcome(twin_and_suite, rows, half_fees) == "orchestra 140, disputed 70"
}

test "a fee that's charged to each roommate isn't paid again for another type of booking" {
  rows = ["3/1,,twin,Ann,unused,70", "3/1,,twin,Bo,unused,70"]
  expect outcome(twin_and_suite, rows, half_fees) == "orchestra 70, disputed 70"
}

// The hotel charges up to two fees for each booking, whether or not it was slept in. Rooms and
// fees each name any one of the booking's players, and a fee may leave out its type or its name.
test "fees are paid for no more bookings of a type than were empty, and for all that were due" (
  bookings: List<(PlainRoom, Bool)>,
  seed: u64,
) {
  var rng = random.new(seed), list = List<Text>(), bill = List<Text>()
  var fee_types = Map<Int, Room>(), empty = List<Room>(), due = List<Room>()
  for label, (room, is_slept_in) in bookings.first_items(12) {
    for bed in 0..room.beds { list.push("L{label},{room.name},P{label}x{bed},3/1,3/2") }
    fee_count = rng.below(3)
    if is_slept_in {
      bill.push("3/1,{label},{room.name},P{label}x{rng.below(room.beds)},room,{room.rate}")
    } else {
      empty.push(room)
      if fee_count > 0 { due.push(room) }
    }

    for _ in 0..fee_count {
      guest = "P{label}x{rng.below(room.beds)}"
      details = ["{room.name},{guest}", ",{guest}", "{room.name},"][rng.below(3)]
      bill.push("3/1,F{bill.size},{details},unused,{room.half_rate()}")
      fee_types[bill.size + 1] = room
    }
  }

  result = statement_of(list, bill, half_fees)
  paid = result.entries
    .filter(entry => entry.charge.kind == :unused and entry.orchestra != 0)
    .map(fee => fee_types[fee.charge.lines[0]])
  for room in Room.all {
    expect due.count(one => one == room) <= paid.count(one => one == room)
    expect paid.count(one => one == room) <= empty.count(one => one == room)
  }
}

test "a fee that doesn't say what it's for may be for any empty booking" {
  rows = [
    "3/1,101,twin,Ann,room,140",
    "3/1,,{each("no show", "")},{each("Orchestra", "")},unused,250",
  ]
  expect outcome(twin_and_suite, rows, half_fees) == "orchestra 265, disputed 125"
}

// Whom a booking's fees name on the 2nd. A player who has left has no booking that night.
type Guest = no_show | stays | upgrades | stays_on_privately | stranger_who_stays

// The totals as they are, and with everything written off that may be.
fn totals_of_rows(list: [Text], bill: [Text], more_terms: Str) -> (Text, Text) {
  result = statement_of(list, bill, more_terms)
  (totals_of(result), totals_of(write_offs.apply(result, 10_000)))
}

// A booking has a fee at any price, in one line or in its roommates' parts. A line may be credited
// in part or in full.
test "fees under a catch-all number are paid as if each booking's had a number of its own" (
  bookings: List<(PlainRoom, Guest)>,
  seed: u64,
) {
  var rng = random.new(seed), list = List<Text>(), rows = List<Text>()
  for label, (room, guest) in bookings.first_items(8) {
    players = List.filled_by(room.beds, bed => "P{label}x{bed}")
    dates = if guest == :stays_on_privately { "3/1,3/2" } else { "3/2,3/3" }
    for player in players { list.push("L{label},{room.name},{player},{dates}") }

    sleeper = if guest == :stranger_who_stays { "Zed{label}" } else { players[0] }
    billed = if guest == :upgrades { "suite" } else { room.name }
    if guest != :no_show { rows.push("3/2,{label},{billed},{sleeper},room,{room.rate}") }
    named = if guest is :no_show | :stays { players } else { [sleeper] }
    for name in named.first_items(1 + rng.below(3)) {
      start = "3/2,F{label},{[room.name, ""][rng.below(2)]},{name},unused"

      // A credit doesn't tell strangers apart, so no two of them have the same price.
      prices = [6_001 + label, room.rate.units / 2, room.rate.units / 4]
      cents = prices[if guest == :stranger_who_stays { 0 } else { rng.below(3) }]
      rows.push("{start},{Money.units(cents)}")
      if rng.below(4) == 0 {
        rows.push("{start},{Money.units([-cents, -3][rng.below(2)])}")
      }
    }
  }

  var shared = copy rows
  for label in 0..8 {
    shared = shared.map(row => row.replace(",F{label},", ",999,"))
  }

  agreed = with_free_nights(rng.below(2))
  expect totals_of_rows(list, shared, agreed) == totals_of_rows(list, rows, agreed)
}

// An empty twin's fee is 70. It's posted in any lines, some of which are credited, and may fall on
// a free night.
test "a fee's disputed part can be paid unless it's posted twice" (seed: u64) {
  var rng = random.new(seed), rows = List<Text>(), standing = List<Money>()
  number = ["", "999"][rng.below(2)]
  for _ in 0..1 + rng.below(4) {
    guest = if number.is_empty() { "Ann" } else { ["Ann", "Bo", ""][rng.below(3)] }
    start = "3/1,{number},twin,{guest},unused"
    amount = Money.units([3500, 6999, 7000, 7001][rng.below(4)])
    rows.push("{start},{amount}")
    if rng.below(4) == 0 { rows.push("{start},{-amount}") } else { standing.push(amount) }
  }

  list = twin_and_suite[..2]
  result = statement_of(list, rows, with_free_nights(rng.below(2)))
  if result.disputed() == 0 { return }
  is_twice = standing.any(amount => amount >= 70 and standing.count(other => other == amount) > 1)
  expect write_offs.apply(result, 10_000).disputed() == if is_twice { result.disputed() } else { 0 }
  accept = decisions_of(list_of(list), ["accept,,,,unused,,,why"]).rulings
  expect refusal_of(() => transfers.apply(result, accept)).contains("can't be accepted") == is_twice
}
