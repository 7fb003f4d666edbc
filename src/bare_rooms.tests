// Bare rooms, to which the bill gives no name or type.
import random
import ./drawing { Room }
import ./money { Money }
import ./report
import ./samples { outcome, statement_of, with_allowances }

const ann: List<Str> = ["A,single,Ann,3/1,3/4"]
const first_night: List<Str> = ["3/1,101,single,Ann,room,100"]
const at_90 = "3/2,101,,,room,90"

test "a bare room needs its number's booking of the very night before, and that booking tonight" {
  expect outcome(ann, first_night + [at_90]) == "orchestra 190"
  other = each("3/2,102,,,room,90", "3/3,101,,,room,90")
  expect outcome(ann, first_night + [other]) == "orchestra 100, disputed 90"
  list = ["A,single,Ann,3/1,3/2", "B,single,Bo,3/2,3/3"]
  expect outcome(list, first_night + [at_90]) == "orchestra 100, disputed 90"
}

test "a bare room doesn't take the booking from its player's new room, even if another is empty" {
  rows = first_night + [at_90, "3/2,102,single,Ann,room,100"]
  expect outcome(ann + ["B,single,Bo,3/2,3/3"], rows) == "orchestra 200, disputed 90"
}

test "a bare room doesn't take the booking from a shared room, or a room that would have none" {
  rows = first_night + [at_90, "3/2,102,twin,Ann & Bo,room,140"]
  expect outcome(ann + ["B,single,Bo,3/2,3/3"], rows) == "orchestra 240, disputed 90"
  expect outcome(ann, first_night + [at_90, "3/2,102,single,,room,100"])
    == "orchestra 200, disputed 90"
}

test "a bare room that can't keep its booking is paired by its price" {
  rows = first_night + ["3/2,101,,,room,140", "3/2,102,single,{each("Ann", "")},room,100"]
  expect outcome(ann + ["B,twin,Bo,3/2,3/3"], rows) == "orchestra 340"
}

test "a bare room keeps its booking if its player has swapped into another" {
  rows = first_night + [at_90, "3/2,102,twin,Ann,room,140"]
  expect outcome(ann + ["B,twin,Bo,3/2,3/3"], rows) == "orchestra 330"
}

test "a second room, a private night or a dearer split doesn't take a bare room's booking" {
  rows = first_night + [at_90, "3/2,102,single,Bo,room,100"]
  expect outcome(ann + ["B,single,Bo,3/2,3/3"], rows + ["3/2,103,single,Bo,room,100"])
    == "orchestra 290, disputed 100"
  twin: List<Str> = ["B,twin,Bo,3/2,3/3", "B,twin,Cy,3/2,3/3"]
  expect outcome(ann + twin, rows + ["3/2,103,single,Cy,room,100"]) == "orchestra 330, Bo 30, Cy 30"
  expect outcome(ann + ["A,single,Bo,3/1,3/2"], rows) == "orchestra 190, Bo 100"
}

test "a split that costs nothing changes nothing, though it could take a bare room's booking" {
  list = ann + ["B,twin,Bo,3/2,3/3", "B,twin,Cy,3/2,3/3", "C,single,Di,3/2,3/3"]
  split: List<Str> = ["3/2,102,single,Bo,room,70", "3/2,103,single,Cy,room,70"]
  expect outcome(list, first_night + [at_90, "3/2,104,twin,Di,room,140"] + split)
    == "orchestra 430, Di 40"
}

test "a bare room is reported with its booking's type" {
  list = ann + ["B,twin,Bo,3/2,3/3"]
  rows = first_night + ["3/2,101,,,room,140", "3/2,102,single,Bo,room,100"]
  expect report.text(statement_of(list, rows)).contains("single for booking A (single, Ann), at a")
}

// What happens to a booking on each of three nights.
type Story = goes_bare | has_a_false_fee | stays | takes(Room) | no_show | splits

// Which of two players has swapped into an empty booking can be a tie, so theirs is one total.
fn totals(list: [Text], bill: [Text], more_terms: Str) -> (Money, Money, Money) {
  result = statement_of(list, bill, more_terms)
  (result.orchestra(), result.players().values().sum(), result.disputed())
}

// After the first night, some rooms lose their names and types, and may be at any price.
test "a room that keeps its number is paid as if it still gave its type" (
  bookings: List<(Room, Story)>,
  seed: u64,
) {
  var rng = random.new(seed), list = List<Text>(), typed = List<Text>(), bare = List<Text>()
  has_splits = rng.below(2) == 0
  for at, (booked, story) in bookings.first_items(1 + rng.below(6)) {
    // A split and a swap into its booking can fill a bare room's, so a tour has one or the other.
    if story == :splits and not has_splits { continue }
    if story is :takes(_) and has_splits { continue }
    room: Room = if story == :splits { :twin } else { booked }
    list.push("L{at},{room.name},P{at},3/1,3/4")
    if story == :splits { list.push("L{at},twin,Q{at},3/1,3/4") }
    for day in 1..=3 {
      start = "3/{day},{100 + at}"
      fee = "3/{day},,{room.name},P{at},unused,{room.half_rate()}"
      if day > 1 and story is :goes_bare | :has_a_false_fee {
        prices: List<Money> = [0, 100, 140, room.rate - 1, room.rate + 1]
        price = prices[rng.below(prices.size)]
        typed.push("{start},{room.name},,room,{price}")
        bare.push("{start},,,room,{price}")
        if story == :has_a_false_fee {
          typed.push(fee)
          bare.push(fee)
        }

        continue
      }

      rows: List<Text> = match story {
        :no_show => [fee]
        :splits => ["{start},single,P{at},room,70", "{start}b,single,Q{at},room,70"]
        :takes(other) => ["{start},{other.name},P{at},room,{other.rate}"]
        else => ["{start},{room.name},P{at},room,{room.rate}"]
      }

      typed.extend(rows)
      bare.extend(rows)
    }
  }

  agreed = with_allowances(free_nights: rng.below(2), one_per: 1 + rng.below(4))
  expect totals(list, bare, agreed) == totals(list, typed, agreed)
}
