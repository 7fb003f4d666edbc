// Splits that cost more than their booking.
import random
import ./drawing { Room, book, charge_room }
import ./money { Money }
import ./report
import ./rooming { Player }
import ./samples { half_fees, outcome, statement_of, with_free_nights }

const twin: List<Str> = ["A,twin,Ann,3/1,3/2", "A,twin,Bo,3/1,3/2"]
const triple: List<Str> = ["A,triple,Ann,3/1,3/2", "A,triple,Bo,3/1,3/2", "A,triple,Cy,3/1,3/2"]
const two_singles: List<Str> = ["3/1,101,single,Ann,room,100", "3/1,102,single,Bo,room,100"]
const twin_and_single: List<Str> = ["3/1,101,twin,Ann,room,140", two_singles[1]]

test "roommates who take two singles share what they cost beyond the twin" {
  expect outcome(twin, two_singles) == "orchestra 140, Ann 30, Bo 30"
}

test "each room is held to its rate, and the orchestra pays in proportion to those prices" {
  rows = ["3/1,101,twin,Ann & Bo,room,140", "3/1,102,single,Cy,room,115"]
  expect report.text(statement_of(triple, rows)) == """
    The orchestra owes  180.00
    Players owe          60.00
    To dispute           15.00
    The bill's total    255.00

    What each player owes (the others owe nothing)
    Player   Owes  Date        Room  Amount  For
    Ann     17.50
                   2027-03-01  101    17.50  upgrade to twin from booking A (triple, Ann & Bo & Cy)
    Bo      17.50
                   2027-03-01  101    17.50  upgrade to twin from booking A (triple, Ann & Bo & Cy)
    Cy      25.00
                   2027-03-01  102    25.00  upgrade to single from booking A (triple, Ann & Bo & Cy)

    Charges to dispute
    Date        Room  Guest  Lines  Billed  Disputed  Why
    2027-03-01  102   Cy     3      115.00     15.00  the agreed rate is 100.00

    """
}

test "the roommate who moves out pays, and the one who keeps the twin doesn't" {
  expect report.text(statement_of(twin, twin_and_single)) == """
    The orchestra owes  140.00
    Players owe         100.00
    To dispute            0.00
    The bill's total    240.00

    What each player owes (the others owe nothing)
    Player    Owes  Date        Room  Amount  For
    Bo      100.00
                    2027-03-01  102   100.00  upgrade to single from booking A (twin, Ann & Bo)

    """
}

test "what the room of the booked type leaves of its rate goes to the others" {
  expect outcome(twin, [two_singles[1], "3/1,101,twin,Ann,room,110"]) == "orchestra 140, Bo 70"
  expect outcome(twin, [two_singles[1], "3/1,101,twin,Ann,room,150"])
    == "orchestra 140, Bo 100, disputed 10"
}

test "players owe nothing if only an overcharge made the split dearer" {
  expect outcome(twin, ["3/1,101,single,Ann,room,130", "3/1,102,single,Bo,room,30"])
    == "orchestra 130, disputed 30"
}

test "an odd cent goes to the earlier line, unless that room costs nothing" {
  (single, suite) = ("3/1,101,single,Ann,room,100", "3/1,102,suite,Bo,room,250")
  expect outcome(triple, [single, suite]) == "orchestra 180, Ann 48.57, Bo 121.43"
  expect outcome(triple, [suite, single]) == "orchestra 180, Bo 121.42, Ann 48.58"
  expect outcome(triple, ["3/1,103,single,Cy,room,0", suite, single])
    == "orchestra 180, Bo 121.42, Ann 48.58"
}

test "a split with an unpriced room, or two of the booked type, has a room too many" {
  expect outcome(twin, [twin_and_single[0], "3/1,102,{each("loft", "")},Bo,room,100"])
    == "orchestra 140, disputed 100"
  list = twin.map(row => row.replace("3/2", "3/3"))
  rows = [twin_and_single[0], "3/2,101,twin,Ann,room,140", "3/2,102,twin,Bo,room,140"]
  result = statement_of(list, rows)
  expect result.entries.map(entry => entry.finding) == [:as_listed, :as_listed, :unbooked]
}

const with_cy: List<Str> = twin + ["C,single,Cy,3/1,3/2"]

test "a dearer split's extra room takes an empty booking if there is one" {
  expect outcome(with_cy, two_singles) == "orchestra 200"
  expect outcome(with_cy, twin_and_single) == "orchestra 240"
}

test "a dearer split's extra room doesn't take a booking that another room needs" {
  expect outcome(with_cy, two_singles + ["3/1,103,suite,Cy,room,250"])
    == "orchestra 240, Ann 30, Bo 30, Cy 150"
  list = twin + ["C,twin,Cy,2027-02-28,3/2", "C,twin,Di,2027-02-28,3/1"]
  expect outcome(list, two_singles + ["3/1,103,twin,Di,room,140"]) == "orchestra 280, Ann 30, Bo 30"
}

test "roommates who trade with two singles owe nothing" {
  list = with_cy + ["D,single,Di,3/1,3/2"]
  expect outcome(list, two_singles + ["3/1,103,twin,Cy & Di,room,140"]) == "orchestra 340"
}

test "a split isn't followed if another room has traded into its booking" {
  expect outcome(with_cy, two_singles + ["3/1,103,twin,Cy,room,140"])
    == "orchestra 240, disputed 100"
}

test "if either of two splits could have an empty booking, it's the one that kept its twin" {
  list = with_cy + ["D,twin,Di,3/1,3/2", "D,twin,Ed,3/1,3/2"]
  others: List<Str> = ["3/1,103,single,Di,room,100", "3/1,104,single,Ed,room,100"]
  expect outcome(list, each(twin_and_single + others, others + twin_and_single))
    == "orchestra 380, Di 30, Ed 30"
}

test "a cheaper split gets back the booking that a dearer one's room had taken" {
  list = triple + ["D,twin,Di,3/1,3/2", "D,twin,Ed,3/1,3/2"]
  rows = [
    "3/1,101,twin,Ann & Bo,room,140",
    "3/1,102,single,Cy,room,100",
    "3/1,103,single,Di,room,70",
    "3/1,104,single,Ed,room,70",
  ]
  expect outcome(list, rows) == "orchestra 320, Ann 17.5, Bo 17.5, Cy 25"
}

test "for free rooms, the split is one night at what the orchestra pays" {
  list = twin + ["C,suite,Cy,3/1,3/2"]
  rows = two_singles + ["3/1,103,suite,Cy,room,250"]
  expect outcome(list, rows, `"free_rooms": {"one_per": 1}`)
    == "orchestra 250, Ann 30, Bo 30, disputed 140"
  expect outcome(list, rows, `"free_rooms": {"one_per": 2}`) == "orchestra 390, Ann 30, Bo 30"
}

const cys_fee = "3/1,,single,Cy,unused,50"

test "two singles leave a no-show's booking to its fee" {
  terms = half_fees + `, "free_rooms": {"one_per": 1}`
  expect outcome(with_cy, two_singles + [cys_fee], terms) == "orchestra 190, Ann 30, Bo 30"
}

test "two singles leave a no-show's booking to its fee even if the fee isn't due" {
  terms = each("", with_free_nights(1))
  expect outcome(with_cy, two_singles + [cys_fee], terms)
    == "orchestra 140, Ann 30, Bo 30, disputed 50"
}

test "a fee makes no difference if it keeps its booking, or a room has the booked type" {
  list = with_cy + ["D,single,Di,3/1,3/2"]
  expect outcome(list, two_singles + [cys_fee], half_fees) == "orchestra 250"
  expect outcome(with_cy, twin_and_single + [cys_fee], half_fees) == "orchestra 240, disputed 50"
}

test "a fee for the split's own booking doesn't make players pay" {
  expect outcome(with_cy, two_singles + ["3/1,,twin,Ann,unused,70"], half_fees)
    == "orchestra 200, disputed 70"
}

test "a shared room that has traded into the booking doesn't cost a room or a fee its own" {
  list = triple + ["D,single,Di,3/1,3/2", "E,single,Ed,3/1,3/2"]
  rows = two_singles + ["3/1,103,single,Cy,room,100", "3/1,104,triple,Di & Ed,room,180"]
  expect outcome(list, rows) == "orchestra 360, Ann 40, Bo 40, Cy 40"
  with_flo = list + ["F,twin,Flo,3/1,3/2"]
  expect outcome(with_flo, rows + ["3/1,,twin,Flo,unused,70"], half_fees)
    == "orchestra 430, Ann 40, Bo 40, Cy 40"
  expect outcome(with_flo, rows) == "orchestra 480"
}

test "if the bill has just the rooms that were booked, players pay nothing, whatever the fee" {
  list = triple + ["D,single,Di,3/1,3/2", "E,single,Ed,3/1,3/2", "F,single,Flo,3/1,3/2"]
  rows = two_singles + ["3/1,103,single,Cy,room,100", "3/1,104,triple,Di & Ed,room,180"]
  expect outcome(list, rows + ["3/1,,single,Flo,unused,50"], half_fees)
    == "orchestra 480, disputed 50"
}

// One night as it really happened: the two files, and the cents that each party should come to.
type Model {
  rng: random.Rng,
  list: List<Text> = [],
  bill: List<Text> = [],
  orchestra: Int = 0,
  owed: Map<Player, Int> = Map(),
  disputed: Int = 0,
}

// Returns the room's held price.
fn Model.charge(edit self, room: Room, guest: Player, cents: Int) -> Int {
  charge_room(edit @bill, room.name, [guest], Money.units(cents))
  @disputed += max(cents - room.rate.units, 0)
  min(cents, room.rate.units)
}

// Each player takes a room of another type, except that one may keep the booked type.
fn Model.split(edit self, booked: Room, one_stays: Bool) {
  players = book(edit @list, booked)
  others = Room.all.filter(room => room != booked)
  var rooms = players.map(_ => others[@rng.below(3)])
  if one_stays { rooms[@rng.below(rooms.size)] = booked }
  if rooms.sum(room => room.rate.units - 333) <= booked.rate.units { rooms[0] = :triple }

  var held = List<Int>()
  for at, room in rooms {
    held.push(@charge(room, players[at], room.rate.units + [0, 0, -333, 777][@rng.below(4)]))
  }

  // A room of the booked type is paid first, and the others in proportion, a cent at a time.
  first = List.filled_by(rooms.size, at => if rooms[at] == booked { held[at] } else { 0 })
  (left, weight) = (booked.rate.units - first.sum(), held.sum() - first.sum())
  var paid = List.filled_by(rooms.size, at => first[at] + left * (held[at] - first[at]) / weight)
  for at, player in players {
    if paid.sum() < booked.rate.units and rooms[at] != booked { paid[at] += 1 }
    if paid[at] < held[at] { @owed[player] = held[at] - paid[at] }
  }

  @orchestra += booked.rate.units
}

type Story = splits | stays | overcharged | no_show

// No booking is left empty without a fee. Fees hold their own against a split only if it keeps no
// room of the booked type, so a night has fees or such splits.
test "dearer splits are divided in proportion to their held prices, whatever else happens" (
  stories: List<(Room, Story)>,
  has_fees: Bool,
  seed: u64,
) {
  var model = Model { rng: random.new(seed) }
  for (room, story) in stories.first_items(12) {
    match story {
      :splits if room.beds > 1 => model.split(room, not has_fees and model.rng.below(2) == 0)
      :no_show if has_fees => {
        model.bill.push(
          "3/1,,{room.name},{book(edit model.list, room)[0]},unused,{room.half_rate()}"
        )
        model.orchestra += room.rate.units / 2
      }
      else => {
        cents = room.rate.units + if story == :overcharged { 1 } else { 0 }
        model.orchestra += model.charge(room, book(edit model.list, room)[0], cents)
      }
    }
  }

  model.rng.shuffle(edit model.list)
  result = statement_of(model.list, model.bill, half_fees)
  expect (result.orchestra().units, result.disputed().units) == (model.orchestra, model.disputed)
  expect Map.of_pairs(result.players().map((player, owes) => (player, owes.units))) == model.owed
}
