import ./samples { outcome, statement_of }

const single: List<Str> = ["A,single,Ann,3/1,3/2"]
const twin: List<Str> = ["A,twin,Ann,3/1,3/2", "A,twin,Bo,3/1,3/2"]

test "the orchestra pays for a room up to its agreed rate" {
  expect outcome(twin, ["3/1,101,twin,Bo,room,140"]) == "orchestra 140"
  expect outcome(twin, ["3/1,101,twin,Bo,room,125"]) == "orchestra 125"
  expect outcome(twin, ["3/1,101,twin,Bo,room,140.01"]) == "orchestra 140, disputed 0.01"
}

test "a room that's charged in full to each roommate is paid for once" {
  rows = ["3/1,101,twin,Ann,room,140", "3/1,101,twin,Bo,room,140"]
  expect outcome(twin, rows) == "orchestra 140, disputed 140"
}

test "a player pays for an upgrade, up to its agreed rate" {
  expect outcome(single, ["3/1,101,suite,Ann,room,250"]) == "orchestra 100, Ann 150"
  expect outcome(single, ["3/1,101,suite,Ann,room,270"]) == "orchestra 100, Ann 150, disputed 20"
  expect outcome(single, ["3/1,101,single,Ann,room,100", "3/1,101,suite,,room,60"])
    == "orchestra 100, Ann 60"
}

test "roommates share an upgrade though the bill names only one" {
  expect outcome(twin, ["3/1,101,suite,Bo,room,249.99"]) == "orchestra 140, Bo 55, Ann 54.99"
}

test "a roommate who's known to be elsewhere doesn't share an upgrade" {
  expect outcome(twin, ["3/1,101,suite,Bo & Sam Fox,room,250"]) == "orchestra 140, Bo 110"
  rows = ["3/1,101,suite,Bo,room,250", "3/1,102,single,Ann,room,100"]
  expect outcome(twin + ["B,single,Cy,3/1,3/2"], rows) == "orchestra 240, Bo 110"
}

test "another type of room at the booked rate changes nothing" {
  expect outcome(single, ["3/1,101,suite,Ann,room,100"]) == "orchestra 100"
  expect outcome(twin, ["3/1,101,single,Ann,room,140"]) == "orchestra 140"
}

test "a cheaper room at any other price is held to its own rate" {
  expect outcome(twin, ["3/1,101,single,Ann,room,120"]) == "orchestra 100, disputed 20"
}

test "a type with no agreed rate is held to the booked one" {
  expect outcome(single, ["3/1,101,loft,Ann,room,300"]) == "orchestra 100, disputed 200"
}

test "an empty booking at a higher rate doesn't hide an overcharge" {
  expect outcome(twin + ["B,single,Cy,3/1,3/2"], ["3/1,101,single,Cy,room,140"])
    == "orchestra 100, disputed 40"
}

test "a stranger's room and a room too many are disputed" {
  rows = ["3/1,101,twin,Ann,room,140", "3/1,102,loft,Bo,room,100", "3/1,103,twin,Zed,room,140"]
  expect outcome(twin, rows) == "orchestra 140, disputed 240"
  expect statement_of(twin, rows).entries.map(entry => entry.finding)
    == [:as_listed, :unbooked, :stranger]
}

test "a booking doesn't cover another night" {
  expect outcome(single, ["3/4,101,single,Ann,room,100"]) == "disputed 100"
}

test "a roommate whose name is spelled in two ways is still only one of them" {
  rows = ["3/1,101,suite,Ann,room,230", "3/1,101,,ANN,room,20"]
  expect outcome(twin, rows) == "orchestra 140, Ann 55, Bo 55"
}
