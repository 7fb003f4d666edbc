import ./samples { decisions_of, list_of, statement_of, totals_of }

const stays: List<Str> = ["A,twin,Ann,3/1,3/3", "A,twin,Bo,3/1,3/3", "B,single,Cy,3/1,3/3"]
const half = `"unused": {"fee_percent": 50}`
const nothing_found = "no charge that this row covers has an amount to decide"

// Who owes what after the decisions, or else why they're refused.
fn decided(lines: [Str], rows: [Str], more_terms: Str = half) -> Text {
  statement = statement_of(stays, lines, more_terms)
  rulings = decisions_of(list_of(stays), rows).rulings
  totals_of(apply(statement, rulings)) catch e { e.message }
}

test "a room's due is what the players owe, and never the orchestra's part" {
  upgrade = ["3/1,305,suite,Ann,room,260"]
  expect decided(upgrade, ["pay,,,,room,,Cy,why"]) == "orchestra 140, Cy 110, disputed 10"
  expect decided(upgrade, ["pay,,,,room,,,why"]) == "orchestra 250, disputed 10"
  expect decided(upgrade, ["dispute,,,,room,,,why"]) == "orchestra 140, disputed 120"
  expect decided(["3/1,101,twin,Ann,room,150"], ["{each("pay", "dispute")},,,,room,,,why"])
    == "line 2: {nothing_found}"
}

test "a credit is moved like any other amount" {
  lines = ["3/1,,,Ann,extra,-5", "3/1,,,,group,-300"]
  expect decided(lines, ["pay,,,,extra,,Bo,why", "dispute,,,,group,,,why"])
    == "Bo -5, disputed -300"
}

test "a due may move to whoever already owes it" {
  expect decided(["3/1,,,,group,300"], ["pay,,,,group,,,why"]) == "orchestra 300"
  expect decided(["3/1,,,Cy,extra,5"], ["pay,,,,extra,,Cy,why"]) == "Cy 5"
}

test "a guest is any name that the report shows for the charge" {
  lines = [
    "3/1,305,suite,ANN & Dr Bo,room,250",
    "3/1,305,suite,Cy,room,9",
    "3/1,305,suite,Cy,room,-9",
    "3/1,305,,,extra,5",
  ]
  expect decided(lines, ["pay,,,,room,dr bo,,why"]) == "orchestra 250, Ann 2.5, Bo 2.5"
  expect decided(lines, ["pay,,,,{each("room,Bo", "room,Cy", "extra,ANN")},,why"])
    == "line 2: {nothing_found}"
}

test "two rows may cover a charge that has no due" {
  lines = ["3/1,305,suite,Ann,room,250", "3/2,305,twin,Ann,room,140", "3/2,306,suite,Cy,room,250"]
  expect decided(lines, ["pay,,,305,room,,Bo,why", "dispute,3/2,,,room,,,why"])
    == "orchestra 380, Bo 110, disputed 150"
}

test "a decision changes no free room or free unused night" {
  rooms = ["3/1,101,twin,Ann,room,140", "3/1,305,suite,Cy,room,250"]
  expect decided(rooms, ["pay,,,,room,,,why"], `"free_rooms": {"one_per": 1}`)
    == "orchestra 290, disputed 100"
  fees = ["3/1,,twin,Ann,unused,70", "3/1,,single,Cy,unused,50"]
  three_free = `"unused": {"fee_percent": 50, "free_nights": 3}`
  expect decided(fees, ["pay,,,,unused,,Ann,why"], three_free) == "Ann 70, disputed 50"
}
