import random
import ./drawing { Room }
import ./samples { half_fees, outcome, statement_of, with_free_nights }

const single: List<Str> = ["A,single,Ann,3/3,3/4"]
const twin: List<Str> = ["A,twin,Ann,3/3,3/4", "A,twin,Bo,3/3,3/4"]

test "a player pays for nights before and after the listed stay, in any order on the bill" {
  rows = [5, 1, 3, 2, 4].map(day => "3/{day},101,single,Ann,room,100")
  expect outcome(single, rows) == "orchestra 100, Ann 400"
}

test "a night that isn't joined to the stay is disputed" {
  expect outcome(single, ["3/{each(1, 5)},101,single,Ann,room,100"]) == "disputed 100"
  expect outcome(single, ["9999-12-31,101,single,Ann,room,100"]) == "disputed 100"
}

test "a private night is held to the agreed rate" {
  expect outcome(single, ["3/4,101,twin,Ann,room,150"]) == "Ann 140, disputed 10"
  expect outcome(single, ["3/4,101,loft,Ann,room,150"]) == "Ann 100, disputed 50"
}

test "only the players whom the bill names pay for a private night" {
  expect outcome(twin, ["3/4,101,twin,Bo,room,140"]) == "Bo 140"
  expect outcome(twin, ["3/4,101,twin,Ann & Bo,room,140"]) == "Ann 70, Bo 70"
}

test "a room may pass from one roommate's name to the other's" {
  expect outcome(twin, ["3/4,101,twin,Ann,room,140", "3/5,101,twin,Bo,room,140"])
    == "Ann 140, Bo 140"
}

test "a player pays for one room a night" {
  expect outcome(single, ["3/4,101,single,Ann,room,100", "3/4,102,single,Ann,room,100"])
    == "Ann 100, disputed 100"
}

test "a private night doesn't take a booking that someone else left empty" {
  expect outcome(single + ["B,single,Bo,3/3,3/5"], ["3/4,101,single,Ann,room,100"]) == "Ann 100"
}

const bo_stays_on: List<Str> = ["A,twin,Ann,3/3,3/4", "A,twin,Bo,3/3,3/5"]

test "a room that's still under the name of a roommate who has left isn't an extension" {
  expect outcome(bo_stays_on, ["3/4,101,twin,Ann,room,140"]) == "orchestra 140"
  expect outcome(bo_stays_on, ["3/4,101,suite,Ann,room,250"]) == "orchestra 140, Bo 110"
}

test "a departed player's room isn't an extension if the one who stayed on had swapped into it" {
  others: List<Str> = ["B,twin,Cy,3/3,3/4", "B,twin,Di,3/3,3/4"]
  expect outcome(bo_stays_on + others, ["3/4,101,twin,Cy,room,140"]) == "orchestra 140"
}

test "a departed player's room is an extension if the one who stayed on has a room of their own" {
  expect outcome(bo_stays_on, ["3/4,101,twin,Ann,room,140", "3/4,102,twin,Bo,room,140"])
    == "orchestra 140, Ann 140"
}

test "the next player to have a room isn't a roommate" {
  expect outcome(single + ["A,single,Bo,3/4,3/5"], ["3/4,101,single,Ann,room,100"]) == "Ann 100"
}

test "a night isn't joined to the stay by someone who had the room after the player left" {
  list = single + ["B,single,Bo,3/4,3/5"]
  late = "3/5,101,single,Ann,room,100"
  expect outcome(list, ["3/4,101,single,Bo,room,100", late]) == "orchestra 100, disputed 100"
  expect outcome(list, ["3/4,101,single,Zed,room,100", late]) == "disputed 200"
}

// Whose name the bill has on a room for one night, and whether Ann may have slept there.
table Holder | guest: Str? | may_have_ann: Bool {
  ann        | "Ann"       | true
  roommate   | "Bo"        | true
  colleague  | "Cy"        | true
  no_name    | ""          | true
  deputy     | "Di"        | false
  stranger   | "Zed"       | false
  not_billed | none        | false
}

// Ann and Cy may have traded beds. Di is only there while Ann isn't.
test "a player pays for a night only if they may have been there on every night between" {
  list = [
    "A,twin,Ann,3/5,3/6", "A,twin,Bo,3/5,3/6", "B,twin,Cy,3/5,3/6", "C,twin,Di,3/3,3/5",
    "C,twin,Di,3/6,3/8",
  ]
  days = each([4, 3, 2], [6, 7, 8])
  between = [each(Holder.all), each(Holder.all)]
  var rows: List<Text> = ["3/{days[2]},101,twin,Ann,room,140"]
  for at, holder in between {
    if holder.guest is some(guest) { rows.push("3/{days[at]},101,twin,{guest},room,140") }
  }

  entries = statement_of(list, rows).entries
  night = entries.first_where(entry => entry.charge.lines == [2]) else panic("it's on the bill")
  expect night.disputed == if between.all(holder => holder.may_have_ann) { 0 } else { 140 }
}

const bo_has_moved: List<Str> = [
  "3/4,101,twin,Ann,room,140", "3/4,102,single,Bo,room,100", "3/4,,single,Cy,unused,50",
]

const with_cy: List<Str> = bo_stays_on + ["B,single,Cy,3/4,3/5"]

test "an absent player's room is kept if another booking has neither a room nor a paid fee" {
  expect outcome(with_cy, bo_has_moved, half_fees) == "orchestra 150, Ann 140"
  expect outcome(with_cy, bo_has_moved[..2], half_fees) == "orchestra 240"
  unpaid = each("", with_free_nights(2))
  expect outcome(with_cy, bo_has_moved, unpaid) == "orchestra 240, disputed 50"
}

test "a waived fee doesn't leave a kept room disputed, where the bill has a gap before it" {
  list = ["A,twin,Ann,3/1,3/2", "A,twin,Bo,3/1,3/5", "B,single,Cy,3/4,3/5"]
  expect outcome(list, bo_has_moved, half_fees) == "orchestra 150, disputed 140"
  expect outcome(list, bo_has_moved, with_free_nights(9)) == "orchestra 240, disputed 50"
}

test "a second room can account for a booking, and so make an absent player's night private" {
  list = with_cy + ["C,suite,Di,3/4,3/5", "D,suite,Ed,3/4,3/5"]
  suites: List<Str> = ["3/4,103,suite,Di,room,250", "3/4,104,suite,Di,room,250"]
  expect outcome(list, bo_has_moved + suites, half_fees) == "orchestra 650, Ann 140"
}

test "a fee in the private night's name or number isn't paid, and accounts for no booking" {
  fee = each("3/4,,single,Ann,unused,50", "3/4,101,single,Cy,unused,50")
  expect outcome(with_cy, bo_has_moved[..2] + [fee], half_fees) == "orchestra 240, disputed 50"
}

test "of two absent players' rooms, only the one that an empty booking needs is the orchestra's" {
  list = with_cy + ["C,twin,Di,3/3,3/4", "C,twin,Ed,3/3,3/5", "D,suite,Flo,3/4,3/5"]
  rows = bo_has_moved + ["3/4,103,twin,Di,room,140", "3/4,104,suite,Ed,room,250"]
  expect outcome(list, rows, half_fees) == "orchestra 540, Ann 140"
}

// What becomes of a booking or two on the 2nd. Each leaves them with a room or a fee.
type Story =
  | stays(Room)
  | no_show(Room)
  | shares_a_twin
  | has_a_kept_room
  | roommate_takes(Room)  // The other roommate isn't on the list that night.
  | has_no_booking(Room)  // Nor is this player.

// The players who aren't on the list have left that morning, or arrive the next day.
test "private nights change nothing else, if every booking has a room or a paid fee without them" (
  stories: List<Story>,
  seed: u64,
) {
  var rng = random.new(seed), list = List<Text>(), bill = List<Text>(), private = List<Text>()
  for at, story in stories.first_items(1 + rng.below(8)) {
    away = ["3/1,3/2", "3/3,3/4"][rng.below(2)]
    if story is :has_a_kept_room | :roommate_takes(_) {
      list.extend(["L{at},twin,P{at},3/1,3/4", "L{at},twin,Q{at},{away}"])
    }

    match story {
      :stays(room) | :no_show(room) => list.push("L{at},{room.name},P{at},3/2,3/3")
      :shares_a_twin => list.extend(["L{at},single,P{at},3/2,3/3", "M{at},single,Q{at},3/2,3/3"])
      :has_no_booking(room) => list.push("L{at},{room.name},Q{at},{away}")
      :has_a_kept_room | :roommate_takes(_) => {}
    }

    match story {
      :stays(room) | :roommate_takes(room) =>
        bill.push("3/2,{at},{room.name},P{at},room,{room.rate}")
      :no_show(room) => bill.push("3/2,,{room.name},P{at},unused,{room.half_rate()}")
      :shares_a_twin => bill.push("3/2,{at},twin,P{at} & Q{at},room,140")
      :has_a_kept_room => bill.push("3/2,{at},twin,Q{at},room,140")
      :has_no_booking(_) => {}
    }

    if story is :roommate_takes(_) | :has_no_booking(_) {
      room = Room.all[rng.below(4)]
      private.push("3/2,X{at},{room.name},Q{at},room,{room.rate}")
    }
  }

  without = statement_of(list, bill, half_fees).entries

  // The bill can also be read so that a booking has neither, as when two sharers take a twin's.
  booked = samples.list_of(list).bookings_on(samples.march(2)).size
  if without.sum(
    entry => entry.regrouping?.bookings.size else if entry.booking is none { 0 } else { 1 }
  ) < booked {
    return
  }

  entries = statement_of(list, bill + private, half_fees).entries
  expect entries[..without.size] == without
  expect entries[without.size..].all(entry => entry.finding == :extension and entry.disputed == 0)
}
