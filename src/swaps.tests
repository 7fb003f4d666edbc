import random
import ./drawing { Room }
import ./samples { outcome, statement_of }

const two_twins: List<Str> = [
  "A,twin,Ann,3/1,3/2",
  "A,twin,Bo,3/1,3/2",
  "B,twin,Cy,3/1,3/2",
  "B,twin,Di,3/1,3/2",
]

const regrouped: List<Str> = ["3/1,101,single,Ann,room,100", "3/1,102,triple,Cy,room,180"]

test "two twins become a single and a triple" {
  expect outcome(two_twins, regrouped) == "orchestra 280"
  expect statement_of(two_twins, regrouped).entries.all(entry => entry.finding == :balanced)
}

test "an upgrade or an overcharge beside a swap is still found" {
  list = two_twins + ["C,single,Ed,3/1,3/2"]
  expect outcome(list, ["3/1,103,suite,Ed,room,250"] + regrouped) == "orchestra 380, Ed 150"
  expect outcome(list, ["3/1,103,single,Ed,room,140"] + regrouped) == "orchestra 380, disputed 40"
}

test "an undercharge doesn't excuse an overcharge when nobody moved" {
  expect outcome(two_twins, ["3/1,101,twin,Ann,room,160", "3/1,102,twin,Cy,room,120"])
    == "orchestra 260, disputed 20"
}

test "a free room doesn't pay for an upgrade" {
  list = ["A,twin,Ann,3/1,3/2", "B,single,Bo,3/1,3/2"]
  expect outcome(list, ["3/1,101,suite,Ann,room,240", "3/1,102,single,Bo,room,0"])
    == "orchestra 140, Ann 100"
}

test "rates that follow the players around three rooms change nothing" {
  list = ["A,single,Ann,3/1,3/2", "B,twin,Bo,3/1,3/2", "C,suite,Cy,3/1,3/2"]
  rows = ["3/1,101,twin,Ann,room,100", "3/1,102,suite,Bo,room,140", "3/1,103,single,Cy,room,250"]
  expect outcome(list, rows) == "orchestra 490"
}

test "a rate may follow the roommate whom the bill doesn't name" {
  list = two_twins[..2] + ["C,suite,Ed,3/1,3/2"]
  expect outcome(list, ["3/1,101,twin,Ann,room,250", "3/1,102,suite,Bo,room,140"])
    == "orchestra 390"
}

// Here a suite is for one player, so that a single's may trade into it alone.
fn sleepers(room: Room) -> Int {
  if room == :suite { 1 } else { room.beds }
}

type Naming = one_occupant | every_occupant | nobody

// Books these rooms, and then shuffles the players among the beds.
test "however the players trade beds, the orchestra pays what it booked" (
  booked: List<Room>,
  naming: Naming,
  shows_types: Bool,
  seed: u64,
) {
  if booked.is_empty() { return }
  var rng = random.new(seed), list = List<Text>(), players = List<Text>()
  for label, room in booked {
    for bed in 0..sleepers(room) {
      players.push("P{label}x{bed}")
      list.push("L{label},{room.name},P{label}x{bed},3/1,3/2")
    }
  }

  var bill = List<Text>()
  rng.shuffle(edit players)
  for number, room in booked {
    occupants = players.split_off(players.size - sleepers(room))
    guest = match naming {
      :one_occupant => occupants[0]
      :every_occupant => occupants.join("&")
      :nobody => ""
    }

    shown_type = if shows_types { room.name } else { "" }
    bill.push("3/1,{number},{shown_type},{guest},room,{room.rate}")
  }

  rng.shuffle(edit bill)
  expect outcome(list, bill) == "orchestra {booked.sum(room => room.rate.units) / 100}"
}

test "an overcharge in a traded room doesn't become the other player's upgrade" {
  list = ["A,twin,Ann,3/1,3/2", "B,single,Bo,3/1,3/2"]
  expect outcome(list, ["3/1,101,single,Ann,room,140", "3/1,102,twin,Bo,room,140"])
    == "orchestra 240, disputed 40"
}

test "a swap among three rooms isn't spoiled by someone else's overcharge" {
  list = two_twins + ["C,twin,Ed,3/1,3/2", "C,twin,Flo,3/1,3/2", "D,single,Gus,3/1,3/2"]
  rows = [
    "3/1,101,{each("family", "suite")},Ann,room,220",
    "3/1,102,single,Ed,room,100",
    "3/1,103,single,Flo,room,100",
    "3/1,104,single,Gus,room,105",
  ]
  expect outcome(list, rows) == "orchestra 520, disputed 5"
}

test "an overcharge in a room whose players traded beds doesn't take another swap's saving" {
  list = two_twins + [
    "C,twin,Ed,3/1,3/2", "C,twin,Flo,3/1,3/2", "D,twin,Hal,3/1,3/2", "D,twin,Ida,3/1,3/2",
    "E,single,Gus,3/1,3/2",
  ]
  traded: List<Str> = ["3/1,103,twin,Ed & Hal,room,180", "3/1,104,twin,Flo & Ida,room,140"]
  expect outcome(list[..8], traded + regrouped) == "orchestra 560, disputed 40"
  expect outcome(list, traded + regrouped + ["3/1,105,suite,Gus,room,250"])
    == "orchestra 660, Gus 150, disputed 40"
}

// Some twins become larger rooms, and each extra bed leaves one more player in a single. The bill
// names one occupant of each room. Other twins trade beds, and some of those are overcharged.
test "a swap that changes types but not the cost leaves just the overcharges in dispute" (
  seed: u64,
) {
  var rng = random.new(seed), rooms = List<(Text, Int, Int)>(), overcharged = 0
  for _ in 0..1 + rng.below(3) {
    extra_beds = 1 + rng.below(3)
    rooms.push(
      (["triple", "family", "suite"][extra_beds - 1], 2 + extra_beds, 140 + 40 * extra_beds)
    )
    for _ in 0..extra_beds { rooms.push(("single", 1, 100)) }
  }

  for _ in 0..rng.below(5) {
    excess = [0, 5, 40, 80][rng.below(4)]
    rooms.push(("twin", 2, 140 + excess))
    overcharged += excess
  }

  var players = List.filled_by(2 * rooms.size, at => "P{at}"), list = List<Text>()
  for at, player in players { list.push("L{at / 2},twin,{player},3/1,3/2") }

  var bill = List<Text>()
  rng.shuffle(edit players)
  for number, (room_type, beds, amount) in rooms {
    guest = players.split_off(players.size - beds)[0]
    bill.push("3/1,{number},{room_type},{guest},room,{amount}")
  }

  rng.shuffle(edit bill)
  result = statement_of(list, bill)
  expect result.players().is_empty()
  expect (result.orchestra().units, result.disputed().units)
    == (14_000 * rooms.size, 100 * overcharged)
}
