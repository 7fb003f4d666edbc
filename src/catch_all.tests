import ./samples { half_fees, outcome, statement_of, with_free_nights }

const stays: List<Str> = [
  "A,single,Ann,3/2,3/3", "B,single,Bo,3/2,3/3", "C,twin,Cy,3/2,3/3", "C,twin,Di,3/2,3/3",
  "D,twin,Ed,3/1,3/2", "D,twin,Flo,3/1,3/3", "E,single,Gus,3/1,3/2",
]

// Takes each line's guest and amount. Returns each fee's guests, line numbers and amount.
fn fees(lines: [(Str, Int)]) -> List<Text> {
  rows = lines.map(((guest, amount)) => "3/2,999,,{guest},unused,{amount}")
  statement_of(stays, rows, half_fees).entries.map(fee => {
    "{fee.charge.guests.join("&")} {fee.charge.lines} {fee.charge.amount.units / 100}"
  })
}

test "each booking has a fee of its own, in which its roommates' halves add up" {
  expect fees([("Cy", 35), ("Ann", 50), ("Di", 35)]) == ["Cy&Di [2, 4] 70", "Ann [3] 50"]
  expect fees([("Ed", 35), ("Gus", 50), ("Flo", 35)]) == ["Ed&Flo [2, 4] 70", "Gus [3] 50"]
  expect fees([("Ann & Bo", 50), ("Ann", 20)]) == ["Ann&Bo [2] 50", "Ann [3] 20"]
}

test "a line that names no player joins the first fee that stands" {
  expect fees([("", 5), ("Ann", 45), ("Bo", 50), ("Tax", 1)])
    == ["Ann&Tax [2, 3, 5] 51", "Bo [4] 50"]
  expect fees([("Ann", 50), ("Bo", 45), ("", 5), ("Ann", -50)]) == [" [2, 5] 0", "Bo [3, 4] 50"]
  expect fees([("", 50), ("Zed", 20)]) == ["Zed [2, 3] 70"]
}

test "a credit goes with the lines that it takes back, whatever name it has" {
  credit = each("", "Bo", "Correction", "Cy")
  expect fees([("Ann", 50), ("Bo", 60), (credit, -60)]) == ["Ann [2] 50", " [3, 4] 0"]
  expect fees([("Ann", 50), ("Bo", 60), ("", -110), ("Cy", 70)]) == [" [2, 3, 4] 0", "Cy [5] 70"]
}

test "a credit that only lowers a price lowers its player's fee or else the first, and then the rest" {
  expect fees([("Ann", 50), ("Bo", 60), ("Bo", -10)]) == ["Ann [2] 50", "Bo [3, 4] 50"]
  expect fees([("Ann", 50), ("Bo", 60), (each("", "Cy"), -10)]) == ["Ann [2, 4] 40", "Bo [3] 60"]
  expect fees([("Ann", 50), ("Bo", 60), ("", -70)]) == ["Ann [2, 4] 0", "Bo [3, 4] 40"]
}

test "fees that begin with one credit, which is spread over them, each get their own booking" {
  rows = [
    "3/2,999,,,unused,-30", "3/2,999,,Ann,unused,20", "3/2,999,,Ann,unused,0",
    "3/2,999,,Bo,unused,60", "3/2,101,twin,Cy,room,140", "3/2,102,loft,Cy,room,90",
  ]
  [anns, bos, ..] = statement_of(stays, rows, half_fees).entries else panic("expected two fees")
  expect anns.charge.lines == [2, 3, 4] and bos.charge.lines == [2, 5]
  expect anns.booking?.room == "A" and bos.booking?.room == "B"
}

// This is among README.md's limits. Cy's fee comes to 0 and falls on a free night, and Bo's is 40.
test "a fee holds back no move if it begins with the same credit as one that's waived" {
  list = [
    "A,single,Ann,3/2,3/3", "B,single,Bo,3/2,3/3", "C,suite,Cy,3/2,3/3", "D,single,Di,3/1,3/2",
  ]
  rows: List<Str> = [
    "3/2,101,twin,Ann & Bo,room,140",
    "3/2,102,single,Di,room,100",
    "3/2,999,,Cy,unused,50",
    "3/2,999,,Cy,unused,0",
    "3/2,999,,Bo,unused,60",
  ]
  credit: List<Str> = ["3/2,999,,,unused,-70"]
  expect outcome(list, credit + rows, with_free_nights(2)) == "orchestra 140, Di 100, disputed 40"
  expect outcome(list, rows + credit, with_free_nights(2)) == "orchestra 140, Ann 20, Bo 20, Di 100"
}

test "fees keep their places among the night's other charges" {
  rows = ["3/2,999,,Ann,unused,50", "3/2,101,,Cy,room,140", "3/2,999,,Bo,unused,50"]
  expect statement_of(stays, rows, half_fees).entries.map(entry => entry.charge.lines[0])
    == [2, 3, 4]
}

test "no fee is paid under the number of a room that was slept in" {
  rows = ["3/2,101,,Cy,room,140", "3/2,101,,Ann,unused,50", "3/2,101,,Bo,unused,50"]
  expect outcome(stays, rows, half_fees) == "orchestra 140, disputed 100"
}
