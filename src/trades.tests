import random
import ./drawing { Amounts, PlainRoom, Room, amounts_of, book, room_row }
import ./rooming { Player }
import ./samples {
  bill_of, half_fees, list_of, march, on_the_first, outcome, statement_of, with_allowances,
}
import ./pairing

const ann_and_bo: List<Str> = ["A,twin,Ann,3/1,3/2", "A,twin,Bo,3/1,3/2"]
const cy_and_di: List<Str> = ["C,single,Cy,3/1,3/2", "D,single,Di,3/1,3/2"]
const ed_and_flo: List<Str> = ["E,single,Ed,3/1,3/2", "F,single,Flo,3/1,3/2"]
const six: List<Str> = ann_and_bo + cy_and_di + ed_and_flo

const two_singles: List<Str> = ["3/1,101,single,Ann,room,100", "3/1,102,single,Bo,room,100"]
const traded: List<Str> = two_singles + ["3/1,103,twin,Cy & Di,room,140"]
const ed_and_flos_twin = "3/1,104,twin,Ed & Flo,room,140"

// The test runs once for each order.
fn in_each_order(rows: [Str]) -> List<Str> {
  var left = copy rows
  List.filled_by(rows.size, _ => left.remove(each(0..left.size)))
}

test "a trade leaves a shared suite's upgrade as it is" {
  rows = in_each_order(traded + ["3/1,104,suite,Ed & Flo,room,250"])
  expect outcome(six, rows) == "orchestra 540, Ed 25, Flo 25"
}

test "two singles who trade with the roommates in a suite haven't upgraded" {
  list = ["A,suite,Ann,3/1,3/2", "A,suite,Bo,3/1,3/2"] + cy_and_di
  rows = two_singles + ["3/1,103,suite,Cy & Di,room,250"]
  expect outcome(list, in_each_order(rows)) == "orchestra 450"
  expect outcome(list + ed_and_flo, rows + [ed_and_flos_twin]) == "orchestra 590"
}

test "a player who's alone in a twin can't take the one that was traded" {
  rows = in_each_order(traded + ["3/1,104,twin,Ed,room,140"])
  expect outcome(six[..5], rows) == "orchestra 440, Ed 40"
}

test "a trade doesn't take the booking of a player who has a fee" {
  rows = traded + [ed_and_flos_twin, "3/1,,single,Flo,unused,50"]
  expect outcome(six, in_each_order(rows), half_fees) == "orchestra 490, Ed 20, Flo 20"
}

test "a traded booking isn't empty, whatever fee names its player" {
  rows = traded + ["3/1,104,suite,Ed & Flo,room,250", "3/1,,single,Di,unused,50"]
  expect outcome(six, in_each_order(rows), half_fees) == "orchestra 540, Ed 25, Flo 25, disputed 50"
}

test "a shared room doesn't take the place of a trade that names only one occupant" {
  rows = two_singles + ["3/1,103,twin,Cy,room,140", ed_and_flos_twin]
  expect outcome(six, in_each_order(rows)) == "orchestra 480"
}

test "if either of two players could have traded, the one who upgraded last night still has" {
  list = ["A,suite,Ann,3/1,3/3", "B,single,Bo,3/1,3/3", "C,single,Cy,3/1,3/3"]
  first: List<Str> = [
    "3/1,101,suite,Ann,room,250", "3/1,102,single,Bo,room,100", "3/1,103,suite,Cy,room,250",
  ]
  second: List<Str> = [
    "3/2,101,suite,Bo,room,250", "3/2,102,single,Ann,room,100", "3/2,103,suite,Cy,room,250",
  ]
  expect outcome(list, first + in_each_order(second)) == "orchestra 900, Cy 300"
}

test "a shared room, which can stand by itself, leaves the twin to a trade that can't" {
  list = six + ["G,suite,Gus,3/1,3/2", "G,suite,Hal,3/1,3/2"]
  rows = ["3/1,103,twin,Cy & Gus,room,140", "3/1,105,suite,Di & Hal,room,250", ed_and_flos_twin]
  expect outcome(list, in_each_order(two_singles + rows)) == "orchestra 730"
}

test "a fee is believed if a player whom the bill doesn't name leaves the trade in doubt" {
  rows = traded + ["3/1,,single,Di,unused,50"]
  expect outcome(six[..5], in_each_order(rows), half_fees) == "orchestra 390"
}

// The numbers of the rooms that are found to be traded.
fn traded_rooms(list_rows: [Str], bill_rows: [Str]) -> Text {
  on_the_first(list_rows, bill_rows, (tonight, charges) => {
    pairs = pairing.pair(tonight, charges, Map())
    found = find(parties.find(tonight.bookings, charges), pairs, tonight.terms)
    charges.filter(charge => found.has_room(charge)).map(room => room.room).join(" ")
  })
}

test "traded rooms needn't sleep as many players as they were booked for" {
  rows = ["3/1,101,suite,Ann & Bo,room,250", "3/1,102,twin,Cy,room,140"]
  expect traded_rooms(ann_and_bo + ["C,suite,Cy,3/1,3/2"], rows) == "101 102"
}

test "a player who's billed twice hasn't traded" {
  rows = [two_singles[0], "3/1,102,single,Ann,room,100", traded[2]]
  expect traded_rooms(six[..4], rows) == ""
}

test "a stranger's room can't be the traded one, so it leaves no doubt" {
  expect traded_rooms(six, traded + ["3/1,104,single,Zed,room,100"]) == "101 102 103"
  expect traded_rooms(six, traded + ["3/1,104,single,,room,100"]) == ""
}

test "a traded room can only have a traded booking at its own price" {
  list = list_of(six[..5])
  twin = bill.gather(bill_of(list, traded), list)[2]
  trades = Trades { rooms: Set.of([twin.id]), bookings: Set.of([Text("A"), "C", "D"]) }
  expect list.bookings_on(march(1)).map(booking => trades.allows(twin, booking))
    == [true, false, false, false]
}

// A room with no name could be anyone's, so these trades aren't sure, and are left to the pairing.
const gus = "G,single,Gus,3/1,3/2"
const unnamed_single = "3/1,105,single,,room,100"

test "a trade that isn't sure doesn't hold back someone else's shared room" {
  rows = in_each_order(traded + ["3/1,104,suite,Ed & Flo,room,250", unnamed_single])
  expect outcome(six + [gus], rows) == "orchestra 640, Ed 25, Flo 25"
}

test "a trade that isn't sure isn't taken for a split and a shared room's upgrade" {
  list = ["A,suite,Ann,3/1,3/2", "A,suite,Bo,3/1,3/2", gus] + cy_and_di
  rows = in_each_order(two_singles + ["3/1,103,suite,Cy & Di,room,250", unnamed_single])
  expect outcome(list, rows) == "orchestra 550"
}

test "a trade that isn't sure doesn't push an upgrade into a dearer booking that's empty" {
  list = six + [gus, "H,twin,Hal,3/1,3/2", "H,twin,Ida,3/1,3/2"]
  rows = in_each_order(traded + [ed_and_flos_twin, "3/1,105,suite,Gus,room,250"])
  expect outcome(list, rows) == "orchestra 580, Gus 150"
}

// What happens to other players that night. None could be mistaken for a part of the swap.
type Neighbor =
  | stays
  | overcharged
  | undercharged
  | is_given_free
  | upgrades
  | no_show
  | has_a_false_fee
  | is_billed_twice
  | shares_a_suite
  | shares_a_twin
  | is_alone_in_a_twin
  | splits_evenly

// One night's list, and the lines of its bill that aren't the swap's.
type Night { list: List<Text> = [], others: List<Text> = [] }

// Fills the rooms' beds with the players, in order.
fn rows_for(rooms: [Room], take players: List<Player>) -> List<Text> {
  rooms.reversed().map(room => {
    room_row(room.name, players.split_off(players.size - room.beds), room.rate)
  })
}

fn Night.add_neighbor(edit self, room: Room, neighbor: Neighbor) {
  guests = match neighbor {
    :shares_a_suite | :shares_a_twin => book(edit @list, :single) + book(edit @list, :single)
    :is_alone_in_a_twin => book(edit @list, :single)
    :splits_evenly => book(edit @list, :twin)
    else => book(edit @list, room)
  }

  own_room = room_row(room.name, guests, room.rate)
  fee = "3/1,,{room.name},{guests[0]},unused,{room.half_rate()}"
  @others.append(match neighbor {
    :stays => [own_room]
    :overcharged => [room_row(room.name, guests, room.rate + 7)]
    :undercharged => [room_row(room.name, guests, room.rate - 9)]
    :is_given_free => [room_row(room.name, guests, 0)]
    :upgrades | :shares_a_suite => [room_row("suite", guests, 250)]
    :no_show => [fee]
    :has_a_false_fee => [own_room, fee]
    :is_billed_twice => [own_room, own_room]
    :shares_a_twin | :is_alone_in_a_twin => [room_row("twin", guests, 140)]
    :splits_evenly => guests.map(guest => room_row("single", [guest], 70))
  })
}

fn Night.amounts(self, take rows: List<Text>, seed: u64) -> Amounts {
  var rng = random.new(seed)
  agreed = with_allowances(free_nights: rng.below(3), one_per: 1 + rng.below(12))
  rows.extend(@others)
  rng.shuffle(edit rows)
  amounts_of(statement_of(@list, rows, agreed))
}

// A shuffle seldom has two roommates trade with two singles, so a few such trades are added.
fn expect_same_amounts(shuffled: [Room], neighbors: [(PlainRoom, Neighbor)], seed: u64) {
  var night = Night {}, rng = random.new(seed), rooms = copy shuffled.first_items(12)
  var listed = rooms.flat_map(room => book(edit night.list, room)), moved = copy listed
  rng.shuffle(edit moved)
  for _ in 0..rng.below(3) {
    rooms.extend([:twin, :single, :single])
    four =
      book(edit night.list, :twin) + book(edit night.list, :single) + book(edit night.list, :single)
    listed.extend(four)
    moved.append(four.reversed())
  }

  // Those who take a twin could have traded into a split's booking, and which of them did can be an
  // exact tie with no swap at all. So a night has one or the other.
  has_splits = rng.below(2) == 0
  for (room, neighbor) in neighbors.first_items(12) {
    clashes = if has_splits {
      neighbor is :shares_a_twin | :is_alone_in_a_twin
    } else {
      neighbor == :splits_evenly
    }

    if not clashes { night.add_neighbor(room, neighbor) }
  }

  rng.shuffle(edit night.list)
  expect night.amounts(rows_for(rooms, moved), seed) == night.amounts(rows_for(rooms, listed), seed)
}

test "a swap that changes no cost leaves every amount as if its players had slept as listed" (
  shuffled: List<PlainRoom>,
  neighbors: List<(PlainRoom, Neighbor)>,
  seed: u64,
) {
  expect_same_amounts(shuffled, neighbors, seed)
}

test "two shared twins aren't kept in a swap in place of a party that has gained two twins" {
  shuffled: List<Room> = [
    :single,
    :single,
    :single,
    :triple,
    :single,
    :single,
    :single,
    :twin,
    :single,
    :twin,
    :single,
  ]
  expect_same_amounts(shuffled, [(:triple, :shares_a_twin), (:triple, :shares_a_twin)], 10)
}

// What other players do around an upgrade. None of them has a suite, booked or billed.
type Bystander = takes_two_singles | takes_a_twin | stays(PlainRoom) | never_comes(PlainRoom)

test "the orchestra pays just its own booking for an upgrade, whatever the others do" (
  bystanders: List<Bystander>,
  seed: u64,
) {
  var night = Night {}, rng = random.new(seed), rows = List<Text>()
  upgraders = List.filled_by(1 + rng.below(2), _ => book(edit night.list, :single)[0])
  for player in upgraders { rows.push(room_row("suite", [player], 250)) }
  for bystander in bystanders.first_items(1 + rng.below(8)) {
    match bystander {
      :takes_two_singles => rows.append(rows_for([:single, :single], book(edit night.list, :twin)))
      :takes_a_twin => rows.append(
        rows_for([:twin], book(edit night.list, :single) + book(edit night.list, :single))
      )
      :stays(room) => rows.append(rows_for([room], book(edit night.list, room)))
      :never_comes(room) => _ = book(edit night.list, room)
    }
  }

  rng.shuffle(edit night.list)
  rng.shuffle(edit rows)
  result = statement_of(night.list, rows)
  for suite in result.entries.filter(entry => entry.charge.room_type == "suite") {
    expect (suite.orchestra, suite.disputed) == (100, 0)
  }
}
