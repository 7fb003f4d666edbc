// Finds the player behind a name on the bill. Hotels seldom write one as the rooming list does.
import text_search
import unicode
import ./rooming { Player }

pub type Roster { members: List<Name> }

type Name { written: Text, key: Text, words: List<Word> }

// Booking systems write Müller as MULLER or MUELLER. The second form only differs where there's
// such an accent, so that Yue isn't Yu.
type Word { plain: Text, spelled_out: Text }

// From the surest to the loosest. A looser one is only tried if a surer one finds nobody.
type Likeness = same_name | same_words | shortened

const word_breaks = ascii_set(" \t\r\n,./-()")
const titles: List<Text> = ["mr", "mrs", "ms", "miss", "mx", "dr", "prof"]

pub fn Roster.new(players: [Player]) -> Roster { Roster { members: players.map(p => Name(p)) } }

// Returns every player whom the name could mean: none for a stranger, and several if it's
// ambiguous.
pub fn Roster.candidates(self, written: Str) -> List<Player> {
  name = Name(written)
  for likeness in Likeness.all {
    found = @members.filter(member => name.resembles(member, likeness))
    if not found.is_empty() { return found.map(member => member.written) }
  }

  []
}

// It's the same for a guest's name whatever its case, accents, titles or word order.
pub fn loose_key(written: Str) -> Text {
  Name(written).words.map(word => word.plain).sorted().join(" ")
}

expect loose_key("MÜLLER/ANNA") == loose_key("Dr Anna Muller")

fn Name.new(written: Str) -> Name {
  key = unicode.name_key(written)
  composed = unicode.nfc(key)
  var spelled_out = copy composed
  for (letter, letters) in [("ä", "ae"), ("ö", "oe"), ("ü", "ue"), ("ø", "oe"), ("å", "aa")] {
    spelled_out = spelled_out.replace(letter, letters)
  }

  (plain, long) = (words_of(composed), words_of(spelled_out))
  words = List
    .filled_by(plain.size, at => Word { plain: plain[at], spelled_out: long[at] })
    .filter(word => not word.plain.is_empty() and not titles.has(word.plain))
  Name { written, key, words }
}

// These have no accents or apostrophes, since O'Neil is written as ONEIL. Some may be empty.
fn words_of(name: Str) -> List<Text> {
  plain = text_search.fold(name).replace("'", "").replace("’", "")
  plain.split_in(word_breaks).map(word => Text(word))
}

fn Word.matches(self, other: Word) -> Bool {
  @plain == other.plain or @spelled_out == other.spelled_out
}

fn Word.is_initial(self) -> Bool { @plain.char_count() == 1 }

fn Name.resembles(self, listed: Name, likeness: Likeness) -> Bool {
  match likeness {
    :same_name => @key == listed.key
    :same_words => not @words.is_empty()
      and @words.size == listed.words.size
      and are_among(@words, listed.words, (word, full) => word.matches(full))
    // The bill may also add a middle name. But a lone word on the list would match too many guests.
    :shortened => is_short_for(@words, listed.words)
      or (listed.words.size >= 2 and is_short_for(listed.words, @words))
  }
}

// True if each word is a different word of the full name, or its initial, and not all are initials.
fn is_short_for(words: [Word], full_name: [Word]) -> Bool {
  if not words.any(word => full_name.any(full => word.matches(full)) and not word.is_initial()) {
    return false
  }

  // Whole words go first, so that an initial can't use up a word that's written out.
  are_among(words.sorted_by(word => word.is_initial()), full_name, (word, full) => {
    word.matches(full) or (word.is_initial() and full.plain.starts_with(word.plain))
  })
}

// True if each word in turn fits a word of the full name that no other has taken.
fn are_among(words: [Word], full_name: [Word], fits: fn(Word, Word) -> Bool) -> Bool {
  // Nearly every name fails this, which saves copying its words.
  if not words.all(word => full_name.any(full => fits(word, full))) { return false }

  var unmatched = copy full_name
  for word in words {
    at = unmatched.find_where(full => fits(word, full)) else return false
    _ = unmatched.remove(at)
  }

  true
}
