import ./samples { outcome }

const single: List<Str> = ["A,single,Ann,3/3,3/4"]
const twin: List<Str> = ["A,twin,Ann,3/3,3/4", "A,twin,Bo,3/3,3/4"]

test "a player pays for nights before and after the listed stay, in any order on the bill" {
  rows = [5, 1, 3, 2, 4].map(day => "3/{day},101,single,Ann,room,100")
  expect outcome(single, rows.map(row => row[..])) == "orchestra 100, Ann 400"
}

test "a night that isn't joined to the stay is disputed" {
  expect outcome(single, ["3/{each(1, 5)},101,single,Ann,room,100"]) == "disputed 100"
  expect outcome(single, ["9999-12-31,101,single,Ann,room,100"]) == "disputed 100"
}

test "a private night is held to the agreed rate" {
  expect outcome(single, ["3/4,101,twin,Ann,room,150"]) == "Ann 140, disputed 10"
  expect outcome(single, ["3/4,101,loft,Ann,room,150"]) == "Ann 100, disputed 50"
}

test "only the players whom the bill names pay for a private night" {
  expect outcome(twin, ["3/4,101,twin,Bo,room,140"]) == "Bo 140"
  expect outcome(twin, ["3/4,101,twin,Ann & Bo,room,140"]) == "Ann 70, Bo 70"
}

test "a room may pass from one roommate's name to the other's" {
  expect outcome(twin, ["3/4,101,twin,Ann,room,140", "3/5,101,twin,Bo,room,140"])
    == "Ann 140, Bo 140"
}

test "a player pays for one room a night" {
  expect outcome(single, ["3/4,101,single,Ann,room,100", "3/4,102,single,Ann,room,100"])
    == "Ann 100, disputed 100"
}

test "a private night doesn't take a booking that someone else left empty" {
  expect outcome(single + ["B,single,Bo,3/3,3/5"], ["3/4,101,single,Ann,room,100"]) == "Ann 100"
}
