import ./samples { outcome }

const twin: List<Str> = ["A,twin,Ann,3/1,3/2", "A,twin,Bo,3/1,3/2"]
const room = "3/1,101,twin,Ann,room,140"

test "an extra and its refund belong to the players it names" {
  expect outcome(twin, [room, "3/1,101,,Bo,extra,12.50"]) == "orchestra 140, Bo 12.5"
  expect outcome(twin, ["3/1,,,Ann & Bo,extra,0.05", "3/2,,,Ann & Bo,extra,-0.05"]) == ""
}

test "an extra with no name goes to the room's holder, even on the morning after" {
  expect outcome(twin, [room, "3/{each(1, 2)},101,,,extra,9"]) == "orchestra 140, Ann 9"
}

test "an extra that can't be traced to a player is disputed" {
  extra = each("3/3,101,,,extra,9", "3/1,102,,,extra,9", "3/1,101,,Zed,extra,9")
  expect outcome(twin, [room, extra]) == "orchestra 140, disputed 9"
}

test "the orchestra's own charges and deposits are taken as billed" {
  expect outcome(twin, [room, "3/1,,,,group,300", "3/1,,,,group,-500"]) == "orchestra -60"
}
