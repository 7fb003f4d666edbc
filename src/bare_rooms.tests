// Rooms with no name or type.
import random
import ./money { Money }
import ./samples { outcome }

table Room | rate: Money {
  single   | 100
  twin     | 140
  suite    | 250
}

// What happens to a booking on each of three nights.
type Story = goes_bare | has_a_false_fee | stays | takes(Room) | no_show | splits

fn outcome_of(list: [Text], bill: [Text], more_terms: Str) -> Text {
  outcome(list.map(row => row[..]), bill.map(row => row[..]), more_terms)
}

// After the first night, some rooms lose their names and types, and may be at any price.
test "a room that keeps its number is paid as if it still gave its type" (
  bookings: List<(Room, Story)>,
  seed: u64,
) {
  var rng = random.new(seed), list = List<Text>(), typed = List<Text>(), bare = List<Text>()
  for at, (booked, story) in bookings.first_items(1 + rng.below(6)) {
    room: Room = if story == :splits { :twin } else { booked }
    list.push("L{at},{room.name},P{at},3/1,3/4")
    if story == :splits { list.push("L{at},twin,Q{at},3/1,3/4") }
    for day in 1..=3 {
      start = "3/{day},{100 + at}"
      fee = "3/{day},,{room.name},P{at},unused,{room.rate.div(2, :down)}"
      if day > 1 and story is :goes_bare | :has_a_false_fee {
        prices: List<Money> = [0, 100, 140, room.rate - 1, room.rate + 1]
        price = prices[rng.below(prices.size)]
        typed.push("{start},{room.name},,room,{price}")
        bare.push("{start},,,room,{price}")
        if story == :has_a_false_fee {
          typed.push(fee)
          bare.push(fee)
        }

        continue
      }

      rows: List<Text> = match story {
        :no_show => [fee]
        :splits => ["{start},single,P{at},room,70", "{start}b,single,Q{at},room,70"]
        :takes(other) => ["{start},{other.name},P{at},room,{other.rate}"]
        else => ["{start},{room.name},P{at},room,{room.rate}"]
      }

      typed.extend(rows)
      bare.extend(rows)
    }
  }

  unused = "\"unused\": \{\"fee_percent\": 50, \"free_nights\": {rng.below(2)}}"
  agreed = "{unused}, \"free_rooms\": \{\"one_per\": {1 + rng.below(4)}}"
  expect outcome_of(list, bare, agreed) == outcome_of(list, typed, agreed)
}
