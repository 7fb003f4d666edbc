// Players who are billed for more than one room in a night.
import random
import ./drawing { Room, book, charge_room }
import ./money { Money }
import ./report
import ./rooming { Player }
import ./samples { half_fees, outcome, statement_of }
import ./statement { Statement }

const singles: List<Str> = ["A,single,Ann,3/1,3/2", "B,single,Bo,3/1,3/2", "C,single,Cy,3/1,3/2"]
const anns_two: List<Str> = ["3/1,101,single,Ann,room,100", "3/1,102,single,Ann,room,100"]
const shared_twin = "3/1,103,twin,Bo & Cy,room,140"

test "a second room doesn't take a booking from two players who share a twin" {
  expect report.text(statement_of(singles, anns_two + [shared_twin])) == """
    The orchestra owes  240.00
    Players owe           0.00
    To dispute          100.00
    The bill's total    340.00

    Charges to dispute
    Date        Room  Guest  Lines  Billed  Disputed  Why
    2027-03-01  102   Ann    3      100.00    100.00  no booking is left for this room

    Room swaps
    Date        Room  Guest    Lines  Change
    2027-03-01  103   Bo & Cy  4      twin in place of booking B (single, Bo) and booking C (single, Cy)

    """
}

test "a second room in the name of a player who shares a twin doesn't take either one's booking" {
  rows = [anns_two[0], "3/1,102,single,Bo,room,100", shared_twin]
  expect outcome(singles, rows) == "orchestra 240, disputed 100"
}

test "a second room is paid if a booking of its type is empty" {
  expect outcome(singles + ["D,single,Di,3/1,3/2"], anns_two + [shared_twin]) == "orchestra 340"
}

test "a second room isn't paid if players who share a room have swapped into the empty booking" {
  list = ["A,twin,Ann,3/1,3/2", "D,twin,Di,3/1,3/2"] + singles[1..]
  rows = ["3/1,101,twin,Ann,room,140", "3/1,102,twin,Ann,room,140", shared_twin]
  expect outcome(list, rows) == "orchestra 280, disputed 140"
}

const twin: List<Str> = ["D,twin,Di,3/1,3/2", "D,twin,Ed,3/1,3/2"]
const two_singles: List<Str> = ["3/1,104,single,Di,room,100", "3/1,105,single,Ed,room,100"]

test "a dearer split is followed beside a double charge, but not for its sake" {
  expect outcome(singles[..1] + twin, anns_two + two_singles)
    == "orchestra 240, Di 30, Ed 30, disputed 100"
  expect outcome(singles[..2] + twin, anns_two + two_singles) == "orchestra 300, disputed 100"
}

test "of a splitting player's two rooms, the dearer is disputed unless only it makes a split" {
  expect outcome(twin, ["3/1,106,twin,Di,room,140"] + two_singles)
    == "orchestra 140, Di 30, Ed 30, disputed 140"
  expect outcome(twin, ["3/1,106,loft,Di,room,90"] + two_singles)
    == "orchestra 140, Di 30, Ed 30, disputed 90"
}

test "the room that makes an even split counts, though the other would get a booking" {
  list = singles + twin + ["F,twin,Flo,3/1,3/2", "F,twin,Gus,3/1,3/2"]
  rows = [
    "3/1,101,single,Di,room,70",
    "3/1,102,single,Ed,room,70",
    shared_twin,
    "3/1,104,single,Flo,room,70",
    "3/1,105,single,Gus,room,70",
    "3/1,106,suite,Ann,room,250",
  ]
  expect outcome(list, rows) == "orchestra 520, Ann 150"
  expect outcome(list, rows + ["3/1,107,twin,Flo,room,150"])
    == "orchestra 520, Ann 150, disputed 150"
}

test "a split keeps the rooms that it had the night before" {
  list = twin.map(row => row.replace("3/2", "3/3"))
  rows = ["3/2,106,single,Di,room,90", "3/2,104,single,Di,room,100", "3/2,105,single,Ed,room,100"]
  expect outcome(list, two_singles + rows) == "orchestra 280, Di 60, Ed 60, disputed 90"
}

test "players who are all billed as listed haven't moved" {
  expect outcome(twin, two_singles + ["3/1,106,twin,Di & Ed,room,140"])
    == "orchestra 140, disputed 200"
  rows = ["3/1,101,single,Bo,room,100", "3/1,102,single,Cy,room,100", shared_twin]
  expect outcome(singles, rows) == "orchestra 200, disputed 140"
}

test "a second room holds back no split even if the bill then has just the booked rooms" {
  list = ["D,suite,Di,3/1,3/2", "D,suite,Ed,3/1,3/2", "F,suite,Flo,3/1,3/2"] + singles[..2]
  flos = ["3/1,106,suite,Flo,room,250", "3/1,107,suite,Flo,room,250"]
  expect outcome(list, two_singles + flos) == "orchestra 450, disputed 250"
}

test "a second room doesn't undo the trade that holds back a split" {
  rows = ["3/1,101,twin,Ann,room,140", "3/1,102,twin,Ann,room,140"]
  expect outcome(singles[..1] + twin, two_singles + rows[..1]) == "orchestra 240, disputed 100"
  expect outcome(singles[..1] + twin, two_singles + rows) == "orchestra 240, disputed 240"
}

test "of two upgraded rooms one is paid, and a fee in that name isn't" {
  rows = ["3/1,305,suite,Ann,room,250", "3/1,306,suite,Ann,room,250", "3/1,,single,Ann,unused,50"]
  expect outcome(singles[..1], rows, half_fees) == "orchestra 100, Ann 150, disputed 300"
}

test "a booking that has a fee isn't empty for a second room, unless the fee has its number" {
  expect outcome(singles[..2], anns_two + ["3/1,,,Bo,unused,60"], half_fees)
    == "orchestra 150, disputed 110"
  expect outcome(singles[..2], anns_two + ["3/1,102,single,Bo,unused,50"], half_fees)
    == "orchestra 200, disputed 50"
}

test "the room that a player has traded into counts, though the other is cheaper" {
  list = singles[..1] + ["B,suite,Bo,3/1,3/2"]
  rows = ["3/1,101,loft,Ann,room,90", "3/1,102,suite,Ann,room,250", "3/1,103,single,Bo,room,100"]
  expect outcome(list, rows) == "orchestra 350, disputed 90"
  split: List<Str> = ["3/1,104,single,Di,room,70", "3/1,105,single,Ed,room,70"]
  expect outcome(list + twin, rows + split) == "orchestra 490, disputed 90"
}

test "a kept room is the one that counts, beside its player's private night and a split" {
  list = twin + ["A,twin,Ann,2027-02-28,3/1", "A,twin,Bo,2027-02-28,3/2"]
  rows = ["3/1,101,twin,Ann,room,140", "3/1,102,single,Ann,room,100"]
  expect outcome(list, rows + two_singles) == "orchestra 280, Ann 100, Di 30, Ed 30"
}

test "the room as listed is the one that counts, even if two moves are then just a trade" {
  list = singles + twin
  rows = [
    "3/1,101,suite,Ann,room,250",
    "3/1,102,single,Ann,room,100",
    shared_twin,
    "3/1,104,single,Di,room,70",
    "3/1,105,single,Ed,room,70",
  ]
  expect outcome(list, rows) == "orchestra 380, disputed 250"
}

type Story =
  | stays(Room)
  | no_show(Room)
  | upgrades
  | splits_evenly
  | splits_for_less
  | splits_for_more
  | shares(is_suite: Bool)
  | regroups

// One night's list and bill, and the players whom the bill names in a room.
type Night { list: List<Text> = [], bill: List<Text> = [], named: List<Player> = [] }

fn Night.charge(edit self, room: Room, guests: [Player], amount: Money) {
  charge_room(edit @bill, room.name, guests, amount)
  @named.extend(guests)
}

fn Night.add(edit self, story: Story) {
  match story {
    :stays(room) => @charge(room, book(edit @list, room), room.rate)
    :no_show(room) => @bill.push("3/1,,{room.name},{book(edit @list, room)[0]},unused,20")
    :upgrades => @charge(:suite, book(edit @list, :single), 249)
    :splits_evenly => for player in book(edit @list, :twin) { @charge(:single, [player], 70) }
    :splits_for_less => for player in book(edit @list, :suite) { @charge(:single, [player], 100) }
    :splits_for_more => for player in book(edit @list, :twin) { @charge(:single, [player], 100) }
    :shares(is_suite) => {
      room: Room = if is_suite { :suite } else { :twin }
      @charge(room, book(edit @list, :single) + book(edit @list, :single), room.rate)
    }
    :regroups => {
      players = book(edit @list, :triple) + book(edit @list, :triple)
      for at in 0..6 by 2 { @charge(:twin, players[at..at + 2], 120) }
    }
  }
}

// The bookings that are in a split, a shared room or another regrouping.
fn Night.moved(self) -> Set<Text> {
  moves = @reconciled().entries.filter_map(entry => entry.regrouping)
  Set.of(moves.flat_map(one => one.bookings.map(booking => booking.room)))
}

fn Night.move_count(self) -> Int {
  Set.of(@reconciled().entries.filter_map(entry => entry.regrouping?.rooms[0].room)).size
}

// The second room is of any type and price, anywhere on the bill, and may name one of the movers.
test "a second room in one player's name holds back no move" (stories: List<Story>, seed: u64) {
  var rng = random.new(seed), night = Night {}
  for story in stories.first_items(1 + rng.below(5)) { night.add(story) }
  player = copy (rng.choice(night.named) else return)
  rng.shuffle(edit night.bill)
  (without, count) = (night.moved(), night.move_count())

  room = Room.all[rng.below(4)]
  amount = room.rate + Money.units([0, 0, -1000, 1000][rng.below(4)])
  added = "3/1,99,{room.name},{player},room,{amount}"
  night.bill.insert(rng.below(night.bill.size + 1), added)
  moved = night.moved()
  if moved.has_all(without) { return }

  // The player's other room may be the second one. Where two moves tie, that can change which wins.
  // It surely is if it's an upgrade beside the booked single, and without it moves may be a trade.
  is_as_listed = room == :single and night.bill.any(row => row.ends_with(",{player},room,249.00"))
  has_as_many = night.move_count() >= count
  night.bill.retain(row => row == added or not row.contains(",{player},room"))
  expect moved.has_all(night.moved()) and (is_as_listed or has_as_many)
}

// What else may happen that night, where one room could push another off its booking.
type Neighbor =
  | story(Story)
  | takes_another_type(Room, Room)
  | goes_unbilled(Room)
  | has_a_false_fee(Room, Room)
  | loses_a_roommate

fn Night.add_neighbor(edit self, neighbor: Neighbor) {
  match neighbor {
    :story(story) => @add(story)
    :takes_another_type(booked, billed) =>
      @charge(billed, book(edit @list, booked)[..1], billed.rate)
    :goes_unbilled(room) => _ = book(edit @list, room)
    :has_a_false_fee(booked, billed) => {
      players = book(edit @list, booked)
      @charge(billed, players, billed.rate)
      @bill.push("3/1,,{booked.name},{players[0]},unused,50")
    }
    :loses_a_roommate => {
      players = book(edit @list, :twin, "2027-02-28,3/2", first_dates: "2027-02-28,3/1")
      charge_room(edit @bill, "twin", players[..1], 140)
    }
  }
}

fn Night.reconciled(self) -> Statement { statement_of(@list, @bill, half_fees) }

// The second room is one of the night's rooms again, on the last line and with another number.
test "a second room is paid just if a booking of its type is empty, and changes nothing else" (
  neighbors: List<Neighbor>,
  seed: u64,
) {
  var rng = random.new(seed), night = Night {}
  for neighbor in neighbors.first_items(1 + rng.below(8)) { night.add_neighbor(neighbor) }
  rng.shuffle(edit night.bill)
  without = night.reconciled().entries
  rooms = without.filter(one => one.charge.kind == :room and night.named.has(one.charge.players[0]))
  room = (rng.choice(rooms) else return).charge
  night.bill.push("3/1,99,{room.room_type},{room.guests.join("&")},room,{room.amount}")
  entries = night.reconciled().entries

  bookings = samples.list_of(night.list).bookings_on(samples.march(1))
  is_one_empty = bookings.any(booking => {
    booking.room_type == room.room_type and without.all(one => {
      one.booking != booking and not (one.regrouping is some(move) and move.bookings.has(booking))
    })
  })

  expect entries[without.size].disputed == if is_one_empty { 0 } else { room.amount }

  // Once that booking has a room, an absent player's night may be private.
  if is_one_empty and entries.any(one => one.finding == :extension) { return }
  expect entries[..without.size].map(one => one.booking) == without.map(one => one.booking)

  // If it's paid below its booking's rate, the saving may pay for an upgrade, like any other.
  if entries[without.size].finding == :balanced { return }
  expect entries[..without.size] == without
}
