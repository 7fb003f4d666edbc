import random
import ./rooming { RoomingList }
import ./samples { bill_of, decisions_of, list_of, refusal_of }

fn smiths() -> RoomingList {
  list_of(["1,twin,Ann Smith,3/1,3/4", "1,twin,Bo Smith,3/1,3/4", "2,single,Zoë Roth,3/1,3/4"])
}

fn named_lines(bill_rows: [Str], decision_rows: [Str]) -> List<Line> {
  decided = decisions_of(smiths(), decision_rows)
  lines = bill_of(smiths(), bill_rows, decided)
  decided.check_names(lines)
  lines
}

fn players_on(bill_rows: [Str], decision_rows: [Str]) -> List<Text> {
  named_lines(bill_rows, decision_rows).map(line => line.players.join(" & "))
}

test "a name decision comes before the usual matching" {
  guest = each("SMYTHE", "SMITH", "Roth")
  expect players_on(["3/1,101,,{guest},room,140"], ["name,,,,,{guest},Bo Smith,"]) == ["Bo Smith"]
}

test "a name decision covers only the lines that fit its dates, room and charge" {
  rows = [
    "3/1,101,,X,room,1", "3/2,101,,X,room,1", "3/3,101,,X,room,1", "3/4,101,,X,room,1",
    "3/2,102,,X,room,1", "3/2,101,,X,extra,1", "3/2,101,,Y,room,1",
  ]
  expect players_on(rows, ["Name,3/2,3/3,0101,ROOM,x,bo  smith,"])
    == ["", "Bo Smith", "Bo Smith", "", "", "", ""]
}

test "each name on a line is decided by itself, and the line keeps its spelling" {
  rows = ["name,,,,,Smith/B,Bo Smith,", "name,,,,,smyth,Ann Smith,"]
  [line] = named_lines(["3/1,101,,SMYTH & Roth & SMITH/B & Smyth,room,140"], rows)
    else panic("expected one line")
  expect line.players == ["Ann Smith", "Zoë Roth", "Bo Smith"] and not line.has_stranger
  expect line.guests == ["SMYTH", "Roth", "SMITH/B", "Smyth"]
}

test "a name that could be two players is still refused where no row covers it" {
  rows = ["3/1,101,,SMITH,room,140", "3/1,102,,SMITH,room,140"]
  expect refusal_of(() => named_lines(rows, ["name,,,101,,SMITH,Bo Smith,"]))
    .starts_with(`line 3: "SMITH" could be`)
}

test "a malformed row is refused" {
  (row, message) = each(
    ("rename,,,,,X,Bo Smith,", `"rename" isn't a decision`),
    (",,,,,X,Bo Smith,", `"" isn't a decision`),
    ("name,,,,,,Bo Smith,", `"name" needs a guest and a player`),
    ("name,,,,,X,,", `"name" needs a guest and a player`),
    ("name,,,,,X,Roth,", `"Roth" isn't on the rooming list`),
    ("name,,,,,X,Zoe Roth,", `"Zoe Roth" isn't on the rooming list`),
    ("name,,,,rom,X,Bo Smith,", `"rom" isn't a kind of charge`),
    ("name,3/2,3/1,,,X,Bo Smith,", `"to" can't be before "from"`),
    ("pay,,,,room,,,", "this decision needs a note"),
    ("dispute,,,,room,,, ", "this decision needs a note"),
    ("accept,,,,room,,,", "this decision needs a note"),
    ("accept,,,,free,,,why", "this decision needs a charge of"),
    ("pay,,,,,,,why", "this decision needs a charge of"),
    ("dispute,,,,free,,,why", "this decision needs a charge of"),
    ("dispute,,,,room,,Bo Smith,why", `"dispute" can't have a player`),
    ("pay,,,,room,,Zed,why", `"Zed" isn't on the rooming list`),
  )
  expect refusal_of(() => decisions_of(smiths(), [row])).starts_with("line 2: {message}")
}

test "a row with a wrong date, or the wrong number of cells, is refused" {
  row = each("name,2027-02-30,,,,X,Bo Smith,", "name,,,,,X", "name,,,,,X,Bo Smith,a,b")
  expect refusal_of(() => decisions_of(smiths(), [row])).contains("line 2")
}

test "a row that finds no name is refused" {
  row = each("name,,,,,ZOE,Bo Smith,", "name,,,,,Zoë & X,Bo Smith,", "name,3/2,,,,Zoë,Bo Smith,")
  expect refusal_of(() => named_lines(["3/1,101,,ZOË & X,room,1"], ["name,,,,,X,Bo Smith,", row]))
    == "line 3: no line of the bill that this row covers has that guest"
}

test "two rows can't decide the same name on one line, even if they agree" {
  rows: List<Text> = ["name,,,,,X,Bo Smith,", "name,,,102,,x,{each("Ann", "Bo")} Smith,"]
  expect refusal_of(() => {
    named_lines(["3/1,101,,X,room,1", "3/1,102,,X,room,1"], rows)
  }) == `line 3: line 2 already decides "X" on line 3 of the bill`
}

// Nothing after the reading of the bill looks at how a name is spelled, except to print it.
test "lines are read as if the bill had named the players who were decided" (seed: u64) {
  var rng = random.new(seed), right = List<Text>(), wrong = List<Text>(), rows = Set<Text>()
  spellings = ["SMITH", "ROTH", "X"]
  for day in 1..4 {
    for room in 1..4 {
      var meant = smiths().players()
      rng.shuffle(edit meant)
      for _ in 0..rng.below(3) {
        guests = List.filled_by(1 + rng.below(2), _ => rng.below(3))
        rest = "{["room", "unused", "extra"][rng.below(3)]},100"
        right.push("3/{day},{room},,{guests.map(at => copy meant[at]).join("&")},{rest}")
        wrong.push("3/{day},{room},,{guests.map(at => spellings[at]).join("&")},{rest}")
        for at in guests {
          rows.add("name,3/{day},3/{day},{room},,{spellings[at]},{meant[at]},")
        }
      }
    }
  }

  decided = named_lines(wrong, rows.keys())
  expect decided.map(line => Line { ..line, guests: [] })
    == bill_of(smiths(), right).map(line => Line { ..line, guests: [] })
}
