// Moves that change the number of rooms.
import random
import ./money { Money }
import ./report
import ./rooming { Player }
import ./samples { statement_of }

const ann_and_bo: List<Str> = ["A,twin,Ann Lee,3/1,3/2", "A,twin,Bo Kim,3/1,3/2"]
const even_split: List<Str> = ["3/1,101,single,Ann Lee,room,70", "3/1,102,single,Bo Kim,room,70"]

test "a split that costs nothing is the orchestra's" {
  expect report.text(statement_of(ann_and_bo, even_split)) == """
    The orchestra owes  140.00
    Players owe           0.00
    To dispute            0.00
    The bill's total    140.00

    Room swaps
    Date        Room  Guest    Lines  Change
    2027-03-01  101   Ann Lee  2      single for booking A (twin, Ann Lee & Bo Kim), at a price that another room balances
    2027-03-01  102   Bo Kim   3      single for booking A (twin, Ann Lee & Bo Kim), at a price that another room balances

    """
}

table Room | beds: Int | rate: Money {
  single   | 1         | 100
  twin     | 2         | 140
  triple   | 3         | 180
}

// One night as it really happened: the two files, and what should come of them.
type Model {
  rng: random.Rng,
  list: List<Text> = [],
  bill: List<Text> = [],
  orchestra: Money = 0,
  owed: Map<Player, Money> = Map(),
  disputed: Money = 0,
}

// Returns the players.
fn Model.book(edit self, room: Room) -> List<Player> {
  label = "L{@list.size}"
  players = List.filled_by(room.beds, bed => "{label}x{bed}")
  for player in players { @list.push("{label},{room.name},{player},3/1,3/2") }
  players
}

fn Model.charge(edit self, room_type: Str, guests: [Player], amount: Money) {
  @bill.push("3/1,{100 + @bill.size},{room_type},{guests.join("&")},room,{amount}")
}

// Spreads the players over rooms of any type, whose prices are in tens and add up to the total.
fn Model.regroup(edit self, take players: List<Player>, room_count: Int, total: Money) {
  @rng.shuffle(edit players)
  var rooms = List.filled_by(room_count, at => List.filled(1, players[at]))
  for player in players[room_count..] { rooms[@rng.below(room_count)].push(player) }
  var prices = List.filled(room_count, Money.units(0))
  for _ in 0..total.units / 1000 { prices[@rng.below(room_count)] += 10 }
  for at, guests in rooms {
    @charge(["single", "twin", "triple", "suite", "loft", ""][@rng.below(6)], guests, prices[at])
  }

  @orchestra += total
}

type Story = trades(Room) | overcharged(Room) | upgrades | splits(is_triple: Bool)

// The odd cents keep an overcharge or an upgrade from being balanced by chance.
test "a move that changes no cost is the orchestra's, whatever else happens that night" (
  stories: List<Story>,
  seed: u64,
) {
  var model = Model { rng: random.new(seed) }, traded = List<Room>(), traders = List<Player>()
  for story in stories.first_items(20) {
    match story {
      :trades(room) => {
        traded.push(room)
        traders.append(model.book(room))
        model.orchestra += room.rate
      }
      :overcharged(room) => {
        model.charge(room.name, model.book(room)[..1], room.rate + 0.01)
        model.orchestra += room.rate
        model.disputed += 0.01
      }
      :upgrades => {
        players = model.book(:single)
        model.charge("suite", players, 249.03)
        model.orchestra += 100
        model.owed[players[0]] = 149.03
      }
      :splits(is_triple) => {
        room: Room = if is_triple { :triple } else { :twin }
        model.regroup(model.book(room), 2 + model.rng.below(room.beds - 1), room.rate)
      }
    }
  }

  model.rng.shuffle(edit traders)
  for room in traded {
    model.charge(room.name, traders.split_off(traders.size - room.beds)[..1], room.rate)
  }

  model.rng.shuffle(edit model.bill)
  result = statement_of(model.list.map(row => row[..]), model.bill.map(row => row[..]))
  expect (result.orchestra(), result.players(), result.disputed())
    == (model.orchestra, model.owed, model.disputed)
}
