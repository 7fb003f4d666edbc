// Finds the player behind a name on the bill. Hotels seldom write one as the rooming list does.
import text_search
import unicode
import ./rooming { Player }

pub type Roster { members: List<Name> }

type Name { written: Text, key: Text, words: List<Text> }

// From the surest to the loosest. A looser one is only tried if a surer one finds nobody.
type Likeness = same_name | same_words | shortened

const word_breaks = ascii_set(" \t\r\n,./-()")
const titles: List<Text> = ["mr", "mrs", "ms", "miss", "mx", "dr", "prof"]

pub fn Roster.new(players: [Player]) -> Roster { Roster { members: players.map(p => Name(p)) } }

// Returns every player whom the name could mean: none for a stranger, and several if it's
// ambiguous.
pub fn Roster.candidates(self, written: Str) -> List<Player> {
  name = Name(written)
  for likeness in Likeness.all {
    found = @members.filter(member => name.resembles(member, likeness))
    if not found.is_empty() { return found.map(member => member.written) }
  }

  []
}

fn Name.new(written: Str) -> Name {
  // Booking systems write Müller as MULLER or MUELLER, and O'Neil as ONEIL.
  var plain = text_search.fold(written)
  for (long, short) in [("ae", "a"), ("oe", "o"), ("ue", "u"), ("'", ""), ("’", "")] {
    plain = plain.replace(long, short)
  }

  words = plain.split_in(word_breaks)
    .map(word => Text(word))
    .filter(word => not word.is_empty() and not titles.has(word))
  Name { written, key: unicode.name_key(written), words: words.sorted() }
}

fn Name.resembles(self, listed: Name, likeness: Likeness) -> Bool {
  match likeness {
    :same_name => @key == listed.key
    :same_words => not @words.is_empty() and @words == listed.words
    // The bill may also add a middle name. But a lone word on the list would match too many guests.
    :shortened => is_short_for(@words, listed.words)
      or (listed.words.size >= 2 and is_short_for(listed.words, @words))
  }
}

// True if each word is a different word of the full name, or its initial, and not all are initials.
fn is_short_for(words: [Text], full_name: [Text]) -> Bool {
  if not words.any(word => word.char_count() > 1 and full_name.has(word)) { return false }

  // Whole words go first, so that an initial can't use up a word that's written out.
  var unmatched = copy full_name
  for word in words.sorted_by(word => -word.char_count()) {
    is_initial = word.char_count() == 1
    at = unmatched.find_where(full => full == word or (is_initial and full.starts_with(word)))
      else return false
    _ = unmatched.remove(at)
  }

  true
}
