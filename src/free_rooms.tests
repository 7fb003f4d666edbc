import ./samples { outcome }

const one_per_two = `"free_rooms": {"one_per": 2}`
const list: List<Str> = ["A,single,Ann,3/1,3/4", "B,twin,Bo,3/1,3/4"]
const first_night: List<Str> = ["3/1,101,single,Ann,room,100", "3/1,102,twin,Bo,room,140"]
const three_rooms: List<Str> = first_night + ["3/2,102,twin,Bo,room,140"]

test "a free room that wasn't given is disputed, at the cheapest room's price" {
  expect outcome(list, first_night, one_per_two) == "orchestra 240"
  expect outcome(list, three_rooms, one_per_two) == "orchestra 280, disputed 100"
}

test "a free room may be given as a credit, or billed at nothing" {
  expect outcome(list, three_rooms + ["3/3,,,,free,-100"], one_per_two) == "orchestra 280"
  expect outcome(list, first_night + ["3/2,102,twin,Bo,room,0"], one_per_two) == "orchestra 240"
}

test "a credit that's too small is disputed, and one that's too large is kept" {
  expect outcome(list, three_rooms + ["3/3,,,,free,-60"], one_per_two)
    == "orchestra 280, disputed 40"
  expect outcome(list, three_rooms + ["3/3,,,,free,-140"], one_per_two) == "orchestra 240"
}

test "rooms that are counted by the night don't add up across nights" {
  expect outcome(list, three_rooms, `"free_rooms": {"one_per": 2, "counted": "night"}`)
    == "orchestra 380"
  expect outcome(list, three_rooms, `"free_rooms": {"one_per": 1, "counted": "night"}`)
    == "orchestra 280, disputed 100"
}

test "private nights, disputed rooms and empty bookings earn nothing" {
  more = ["3/4,101,single,Ann,room,100", "3/2,103,twin,Zed,room,140", "3/2,,twin,Bo,unused,0"]
  expect outcome(list, first_night + more, one_per_two) == "orchestra 240, Ann 100, disputed 140"
}

test "a player still pays for the upgrade of a free room" {
  rows = ["3/1,101,suite,Ann,room,250"] + three_rooms[1..]
  expect outcome(list, rows, one_per_two) == "orchestra 280, Ann 150, disputed 100"
}

test "a ratio that's never reached earns nothing" {
  expect outcome(list, first_night, `"free_rooms": {"one_per": 9223372036854775807}`)
    == "orchestra 240"
}
