// Players who are billed for more than one room in a night.
import random
import ./money { Money }
import ./report
import ./rooming { Player }
import ./samples { statement_of }

const singles: List<Str> = ["A,single,Ann,3/1,3/2", "B,single,Bo,3/1,3/2", "C,single,Cy,3/1,3/2"]
const anns_two: List<Str> = ["3/1,101,single,Ann,room,100", "3/1,102,single,Ann,room,100"]
const shared_twin = "3/1,103,twin,Bo & Cy,room,140"

test "a second room doesn't take a booking from two players who share a twin" {
  expect report.text(statement_of(singles, anns_two + [shared_twin])) == """
    The orchestra owes  240.00
    Players owe           0.00
    To dispute          100.00
    The bill's total    340.00

    Charges to dispute
    Date        Room  Guest  Lines  Billed  Disputed  Why
    2027-03-01  102   Ann    3      100.00    100.00  no booking is left for this room

    Room swaps
    Date        Room  Guest    Lines  Change
    2027-03-01  103   Bo & Cy  4      twin in place of booking B (single, Bo) and booking C (single, Cy)

    """
}

table Room | beds: Int | rate: Money {
  single   | 1         | 100
  twin     | 2         | 140
  triple   | 3         | 180
  suite    | 2         | 250
}

type Story =
  | stays(Room)
  | no_show(Room)
  | upgrades
  | splits_evenly
  | splits_for_less
  | splits_for_more
  | shares(is_suite: Bool)
  | regroups

// One night's list and bill, and the players whom the bill names in a room.
type Night { list: List<Text> = [], bill: List<Text> = [], named: List<Player> = [] }

// Returns the players.
fn Night.book(edit self, room: Room) -> List<Player> {
  label = "L{@list.size}"
  players = List.filled_by(room.beds, bed => "{label}x{bed}")
  for player in players { @list.push("{label},{room.name},{player},3/1,3/2") }
  players
}

fn Night.charge(edit self, room: Room, guests: [Player], amount: Money) {
  @bill.push("3/1,{100 + @bill.size},{room.name},{guests.join("&")},room,{amount}")
  @named.extend(guests)
}

fn Night.add(edit self, story: Story) {
  match story {
    :stays(room) => @charge(room, @book(room), room.rate)
    :no_show(room) => @bill.push("3/1,,{room.name},{@book(room)[0]},unused,20")
    :upgrades => @charge(:suite, @book(:single), 249)
    :splits_evenly => for player in @book(:twin) { @charge(:single, [player], 70) }
    :splits_for_less => for player in @book(:suite) { @charge(:single, [player], 100) }
    :splits_for_more => for player in @book(:twin) { @charge(:single, [player], 100) }
    :shares(is_suite) => {
      room: Room = if is_suite { :suite } else { :twin }
      @charge(room, @book(:single) + @book(:single), room.rate)
    }
    :regroups => {
      players = @book(:triple) + @book(:triple)
      for at in 0..6 by 2 { @charge(:twin, players[at..at + 2], 120) }
    }
  }
}

// The bookings that are in a split, a shared room or another regrouping.
fn Night.moved(self) -> Set<Text> {
  terms = `"unused": {"fee_percent": 50}`
  entries = statement_of(@list.map(row => row[..]), @bill.map(row => row[..]), terms).entries
  moves = entries.filter_map(entry => entry.regrouping)
  Set.of(moves.flat_map(one => one.bookings.map(booking => booking.room)))
}

// The second room is of any type and price, anywhere on the bill, and may name one of the movers.
test "a second room in one player's name holds back no move" (stories: List<Story>, seed: u64) {
  var rng = random.new(seed), night = Night {}
  for story in stories.first_items(1 + rng.below(5)) { night.add(story) }
  player = copy (rng.choice(night.named) else return)
  rng.shuffle(edit night.bill)
  without = night.moved()

  room = Room.all[rng.below(4)]
  amount = room.rate + Money.units([0, 0, -1000, 1000][rng.below(4)])
  night.bill.insert(rng.below(night.bill.size + 1), "3/1,99,{room.name},{player},room,{amount}")
  expect without.difference(night.moved()).keys() == []
}
