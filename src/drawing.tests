// What the tests that draw a list and a bill build them from.
import ./money { Money }
import ./rooming { Player }
import ./statement { Statement }

// The rates are those of samples.tests.
pub table Room | beds: Int | rate: Money {
  single       | 1         | 100
  twin         | 2         | 140
  triple       | 3         | 180
  suite        | 2         | 250
}

// Some tests keep suites for upgrades, so that nobody can have swapped into one.
pub type PlainRoom = Room where it != :suite

pub fn Room.half_rate(self) -> Money { @rate.div(2, :down) }

// Adds a full room to the list, and returns its players. The first may have dates of their own.
pub fn book(
  edit list: List<Text>,
  room: Room,
  dates: Str = "3/1,3/2",
  first_dates: Str? = none,
) -> List<Player> {
  label = "L{list.size}"
  players = List.filled_by(room.beds, bed => "{label}x{bed}")
  for bed, player in players {
    list.push(
      "{label},{room.name},{player},{if bed == 0 { first_dates else dates } else { dates }}"
    )
  }

  players
}

// The room has its first guest's name for a number.
pub fn room_row(room_type: Str, guests: [Player], amount: Money, day: Int = 1) -> Text {
  "3/{day},{guests[0]},{room_type},{guests.join("&")},room,{amount}"
}

// Adds a room on the 1st to the bill, under a new number.
pub fn charge_room(edit bill: List<Text>, room_type: Str, guests: [Player], amount: Money) {
  bill.push("3/1,{100 + bill.size},{room_type},{guests.join("&")},room,{amount}")
}

// What the orchestra owes, what each player owes, and what's disputed.
pub type Amounts = (Money, Map<Player, Money>, Money)

pub fn amounts_of(result: Statement) -> Amounts {
  (result.orchestra(), result.players(), result.disputed())
}
