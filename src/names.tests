fn candidates(name: Str) -> List<Player> {
  players: List<Player> = ["Anna Müller", "Jun Kim", "Sora Kim", "Li Wei", "Wei Li", "Sean O'Neil"]
  Roster(players).candidates(name)
}

test "a player is found however the hotel writes the name" {
  name = each(
    "anna müller",
    "MULLER, ANNA",
    "MUELLER/ANNA MRS",
    "Müller",
    "A. Müller",
    "Dr Anna Maria Müller",
  )
  expect candidates(name) == ["Anna Müller"]
}

test "an apostrophe is ignored" { expect candidates("ONEIL/SEAN") == ["Sean O'Neil"] }

test "an initial tells two players apart, and a shared surname doesn't" {
  expect candidates("Kim, S.") == ["Sora Kim"]
  expect candidates("Kim") == ["Jun Kim", "Sora Kim"]
}

test "the list's own spelling beats a reordering" { expect candidates("WEI LI") == ["Wei Li"] }

test "someone else with a player's surname is a stranger" {
  expect candidates(each("Peter Müller", "P. Müller", "M. Müller", "A. M.", "Mr", "-")).is_empty()
}

test "an e only stands for an umlaut that the other name has" {
  both: List<Player> = ["Yu Wang", "Yue Wang"]
  expect Roster(both).candidates("WANG/YU") == ["Yu Wang"]
  expect Roster(both).candidates("WANG/YUE") == ["Yue Wang"]
  expect Roster(both[..1]).candidates("Yue Wang").is_empty()
}
