// Rooms that the hotel keeps in the name of a roommate who isn't there.
import random
import ./money { Money }
import ./rooming { Player }
import ./samples { outcome, statement_of }

const ann_leaves: List<Str> = ["A,twin,Ann,3/1,3/2", "A,twin,Bo,3/1,3/4"]

// Room 101 in Ann's name, from one night through another.
fn anns_twin(first: Int, last: Int) -> List<Text> {
  List.filled_by(last - first + 1, at => "3/{first + at},101,twin,Ann,room,140")
}

test "the roommate who stays pays for extras and private nights after the other has left" {
  extras: List<Text> = ["3/2,101,,Ann,extra,8", "3/3,101,,Ann,extra,12", "3/5,101,,Ann,extra,5"]
  expect outcome(ann_leaves, anns_twin(1, 4) + extras) == "orchestra 420, Ann 8, Bo 157"
}

test "the roommate who comes first pays for extras and private nights before the other arrives" {
  list = ["A,twin,Ann,3/3,3/4", "A,twin,Bo,3/2,3/4"]
  extras: List<Text> = ["3/2,101,,Ann,extra,12", "3/3,101,,Ann,extra,8"]
  expect outcome(list, anns_twin(1, 3) + extras) == "orchestra 280, Bo 152, Ann 8"
}

data Visit { player: Player, arrive: Int, depart: Int }

// Three roommates are all there on the 4th, and come and go as they like. Their room is in the
// first one's name, for any private nights too, and has an extra on each day and the last morning.
test "only those who have the room pay for it, whoever's name it's in" (seed: u64) {
  var rng = random.new(seed)
  visits = ["Ann", "Bo", "Cy"].map(player => {
    Visit { player, arrive: 3 + rng.below(2), depart: 5 + rng.below(3) }
  })

  first_booked = visits.map(visit => visit.arrive).min() else panic("there are three")
  last_booked = (visits.map(visit => visit.depart).max() else panic("there are three")) - 1
  (first, last) = (first_booked - rng.below(3), last_booked + rng.below(3))
  var rows = List<Text>(), owed = Map<Player, Money>()
  for day in first..=last + 1 {
    // The players of the nearest booked night have the room.
    nearest = day.clamp(first_booked, last_booked)
    there = visits.filter(visit => visit.arrive <= nearest < visit.depart).map(one => one.player)
    payers: List<Player> = if there.has("Ann") { ["Ann"] } else { there }
    if day <= last { rows.push("3/{day},101,triple,Ann,room,180") }
    if day <= last and day != nearest { add_shares(edit owed, 180, payers) }

    rows.push("3/{day},{["101,,Ann", ",,Ann", "101,,"][rng.below(3)]},extra,{2 << day}")
    add_shares(edit owed, 2 << day, if day == visits[0].depart { ["Ann"] } else { payers })
  }

  rng.shuffle(edit rows)
  list = visits.map(visit => "A,triple,{visit.player},3/{visit.arrive},3/{visit.depart}")
  result = statement_of(list, rows)
  expect (result.players(), result.disputed()) == (owed, 0)
}

fn add_shares(edit owed: Map<Player, Money>, amount: Int, payers: [Player]) {
  for payer in payers {
    owed.get_or_insert(payer, 0) += Money.units(100 * amount / payers.size)
  }
}

test "an extra in both names is the roommate's, and one in the roommate's name stays so" {
  extra = "3/3,101,,{each("Ann & Bo", "Bo")},extra,12"
  expect outcome(ann_leaves, anns_twin(1, 3) + [extra]) == "orchestra 420, Bo 12"
}

test "a private night is the roommate's though the bill has a gap since the other left" {
  expect outcome(ann_leaves, anns_twin(3, 4)) == "orchestra 140, Bo 140"
}

test "an absent player pays for a night in another room, or if the roommate has a room elsewhere" {
  own: List<Text> = ["3/3,102,single,Ann,room,100", "3/3,{each("102", "")},,Ann,extra,7"]
  expect outcome(ann_leaves, anns_twin(1, 3) + own + ["3/3,101,,Ann,extra,12"])
    == "orchestra 420, Ann 107, Bo 12"
  expect outcome(ann_leaves, anns_twin(1, 4) + ["3/4,102,single,Bo,room,100"])
    == "orchestra 420, Ann 140, Bo 100"
}

test "the roommate pays for extras on the morning that a kept room changes names, but no later" {
  next = "3/3,101,twin,{each("Bo", "")},room,140"
  extras: List<Text> = ["3/3,101,,Ann,extra,12", "3/4,101,,Ann,extra,5"]
  expect outcome(ann_leaves, anns_twin(1, 2) + extras + [next]) == "orchestra 420, Bo 12, Ann 5"
}

test "on the day that a player arrives, only the extras of a room that's given up are the roommate's" {
  list = ["A,twin,Ann,3/2,3/3", "A,twin,Bo,3/1,3/3"]
  extras: List<Text> = ["3/2,101,,Ann,extra,12", "3/2,,,Ann,extra,5"]
  expect outcome(list, anns_twin(1, 1) + extras + ["3/2,101,twin,Bo,room,140"])
    == "orchestra 280, Ann 17"
  expect outcome(list, anns_twin(1, 1) + extras + ["3/2,102,twin,Bo,room,140"])
    == "orchestra 280, Bo 12, Ann 5"
}

test "a player who has only moved to another booking hasn't left" {
  list = ann_leaves + ["B,twin,Ann,3/2,3/4", "B,twin,Cy,3/2,3/4"]
  more: List<Text> = ["3/3,102,twin,Cy,room,140", "3/3,101,,Ann,extra,12"]
  expect outcome(list, anns_twin(3, 3) + more) == "orchestra 280, Ann 12"
}

test "someone who shares an extra with an absent player pays no more or less for that absence" {
  list = [
    "A,triple,Ann,3/1,3/2", "A,triple,Bo,3/1,3/4", "A,triple,Cy,3/1,3/4", "B,single,Di,3/3,3/4",
  ]
  rows = ["3/3,101,triple,Ann,room,180", "3/3,,,Ann & Di,extra,12.02"]
  expect outcome(list, rows) == "orchestra 180, Bo 3.01, Cy 3, Di 6.01"
}
