import random

fn candidates(name: Str) -> List<Player> {
  players: List<Player> = ["Anna Müller", "Jun Kim", "Sora Kim", "Li Wei", "Wei Li", "Sean O'Neil"]
  Roster(players).candidates(name)
}

test "a player is found however the hotel writes the name" {
  name = each(
    "anna müller",
    "MULLER, ANNA",
    "MUELLER/ANNA MRS",
    "Müller",
    "A. Müller",
    "Dr Anna Maria Müller",
  )
  expect candidates(name) == ["Anna Müller"]
}

test "an apostrophe is ignored" { expect candidates("ONEIL/SEAN") == ["Sean O'Neil"] }

test "a word processor's hyphen counts as a hyphen" {
  expect Roster([Player("Ann Lee\u{2010}Fox")]).candidates("LEE FOX/ANN").size == 1
}

test "an initial tells two players apart, and a shared surname doesn't" {
  expect candidates("Kim, S.") == ["Sora Kim"]
  expect candidates("Kim") == ["Jun Kim", "Sora Kim"]
}

test "the list's own spelling beats a reordering" { expect candidates("WEI LI") == ["Wei Li"] }

test "someone else with a player's surname is a stranger" {
  expect candidates(each("Peter Müller", "P. Müller", "M. Müller", "A. M.", "Mr", "-")).is_empty()
}

test "an e only stands for an umlaut that the other name has" {
  both: List<Player> = ["Yu Wang", "Yue Wang"]
  expect Roster(both).candidates("WANG/YU") == ["Yu Wang"]
  expect Roster(both).candidates("WANG/YUE") == ["Yue Wang"]
  expect Roster(both[..1]).candidates("Yue Wang").is_empty()
}

// Each letter as the list has it, with its accent dropped, and as a booking system spells it out.
const letters: List<(Str, Str, Str)> = [
  ("a", "A", "A"),
  ("e", "E", "E"),
  ("o", "O", "O"),
  ("u", "U", "U"),
  ("é", "E", "E"),
  ("ä", "A", "AE"),
  ("ö", "O", "OE"),
  ("ü", "U", "UE"),
  ("u\u{308}", "U", "UE"),
  ("ø", "O", "OE"),
  ("å", "A", "AA"),
]

test "a name finds the players whose names can be written that way, and nobody else" (seed: u64) {
  var rng = random.new(seed), spellings = Map<Player, List<Text>>()
  for _ in 0..8 {
    vowels = List.filled_by(1 + rng.below(2), _ => letters[rng.below(letters.size)])
    spellings["Y{vowels.map(vowel => vowel.0).join("")} Wang"] = [
      "WANG/Y{vowels.map(vowel => vowel.1).join("")}",
      "WANG/Y{vowels.map(vowel => vowel.2).join("")}",
    ]
  }

  // The others aren't on the list.
  listed = spellings.keys().first_items(5).map(player => Text(player))
  for written in spellings.values().flat_map(ways => ways) {
    expect Roster(listed).candidates(written)
      == listed.filter(player => spellings[player].has(written))
  }
}
