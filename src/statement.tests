// Whole tours, checked against what really happened and against the rules in NOTES.md.
import random
import ./drawing { Room, amounts_of }
import ./money { Money }
import ./samples { any_statement, half_fees, outcome, statement_of }

// An upgrade from one of these to a suite divides evenly among its players.
type SmallRoom = Room where it is :single | :twin

// What happens to one booked room for the nights of the 2nd and the 3rd.
type Story = stays | no_show | upgrades | extends | overcharged | posted_twice | false_fee

// The model knows each room's story, and the program has only the bill. Each night, the players who
// have ordinary stays trade beds, and the bill names one occupant of each room.
test "a tour is divided as its stories say" (tour: List<(SmallRoom, Story)>, seed: u64) {
  var rng = random.new(seed), list = List<Text>(), bill = List<Text>(), traders = List<Text>()
  var orchestra: Money = 0, disputed: Money = 0, owed = Map<Player, Money>()
  for label, (room, story) in tour {
    for bed in 0..room.beds {
      list.push("L{label},{room.name},P{label}x{bed},3/2,3/4")
      if story == :stays { traders.push("P{label}x{bed}") }
    }
  }

  for day in 2..4 {
    var waiting = copy traders
    rng.shuffle(edit waiting)
    for label, (room, story) in tour {
      guest = if story == :stays {
        waiting.split_off(waiting.size - room.beds)[0]
      } else {
        "P{label}x0"
      }

      start = "3/{day},{label},{room.name},{guest}"
      fee = room.half_rate()
      orchestra += if story == :no_show { fee } else { room.rate }
      match story {
        :stays => bill.push("{start},room,{room.rate}")
        :no_show => bill.push("3/{day},,{room.name},{guest},unused,{fee}")
        :upgrades => {
          bill.push("3/{day},{label},suite,{guest},room,250")
          for bed in 0..room.beds {
            owed.get_or_insert("P{label}x{bed}", 0) += (250 - room.rate).div(room.beds, :down)
          }
        }
        :extends => {
          bill.push("{start},room,{room.rate}")
          bill.push("3/{day + 2},{label},{room.name},{guest},room,{room.rate}")
          owed.get_or_insert(guest, 0) += room.rate
        }
        :overcharged => {
          bill.push("{start},room,{room.rate + 7}")
          disputed += 7
        }
        :posted_twice => {
          bill.append(["{start},room,{room.rate}", "{start},room,{room.rate}"])
          disputed += room.rate
        }
        :false_fee => {
          bill.append(["{start},room,{room.rate}", "3/{day},,{room.name},{guest},unused,{fee}"])
          disputed += fee
        }
      }
    }
  }

  rng.shuffle(edit bill)
  result = statement_of(list, bill, half_fees)
  expect amounts_of(result) == (orchestra, owed, disputed)
}

test "no bill breaks the rules" (size: u8, seed: u64) {
  (result, total) = any_statement(size, seed)
  expect result.orchestra() + result.players().values().sum() + result.disputed() == total
  expect result.orchestra() >= 0
  expect result.entries.count(entry => entry.finding == :waived) <= 1

  // The list books 100 + 140 for the first night, and 100 + 140 + 250 for the second.
  expect result.orchestra() <= 730
  for entry in result.entries {
    expect entry.orchestra >= 0 and entry.disputed >= 0
    expect entry.shares.all(share => share.amount >= 0)
    if entry.charge.kind != :unused or entry.orchestra == 0 { continue }
    for other in result.entries.filter(other => other.charge.night == entry.charge.night) {
      if other.charge.kind != :room { continue }
      expect other.charge.room != entry.charge.room and other.booking != entry.booking
    }
  }
}

// Each name is spelled in a way that's drawn afresh.
fn spelled(guests: [Str], edit rng: random.Rng) -> Text {
  guests.map(guest => [Text(guest), guest.upper_ascii(), "Dr {guest}"][rng.below(3)]).join("&")
}

// Several lines fall on each room night, and some of them are credited.
test "how each line spells its names changes nothing that anyone owes" (seed: u64) {
  list = ["A,twin,Ann,3/1,3/2", "A,twin,Bo,3/1,3/2", "B,single,Cy,3/1,3/3"]
  parties: List<List<Str>> = [["Ann"], ["Bo"], ["Cy"], ["Ann", "Bo"], ["Cy", "Zed"], ["Zed"], []]
  var rng = random.new(seed), plain = List<Text>(), varied = List<Text>()
  for _ in 0..1 + rng.below(8) {
    start = "3/{1 + rng.below(2)},{1 + rng.below(2)},{["twin", "suite", ""][rng.below(3)]}"
    guests = parties[rng.below(parties.size)]
    kind = ["room", "room", "room", "unused", "extra"][rng.below(5)]
    amount = [20, 125, 230][rng.below(3)]
    for sign in ["", "", "-"][..1 + rng.below(3)] {
      plain.push("{start},{guests.join("&")},{kind},{sign}{amount}")
      varied.push("{start},{spelled(guests, edit rng)},{kind},{sign}{amount}")
    }
  }

  expect outcome(list, varied, half_fees) == outcome(list, plain, half_fees)
}
