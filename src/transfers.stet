// Moves the amounts that the travel manager has decided, once the statement has been worked out
// without them.
import ./decisions { Ruling }
import ./entry { Entry, Part }
import ./input { invalid }
import ./statement { Statement }

// Fails if two rows decide the same amount, if a row decides none, or if one accepts a false fee.
pub fn apply(take statement: Statement, rulings: [Ruling]) -> Statement {
  if rulings.is_empty() { return statement }
  var entries = List<Entry>(), used = Set<Int>()
  for entry in statement.entries {
    found = rulings_on(entry, rulings)
    for ruling in found { used.add(ruling.line) }
    entries.push(decide(entry, found))
  }

  if rulings.first_where(ruling => not used.has(ruling.line)) is some(idle) {
    fail invalid(idle.line, "no charge that this row covers has an amount to decide")
  }

  Statement { entries, free_rooms: statement.free_rooms }
}

// The rows that cover the entry's charge, and find an amount in it.
fn rulings_on(entry: Entry, rulings: [Ruling]) -> List<Ruling> {
  parts = Part.all.filter(part => entry.amount_of(part) != 0)
  if parts.is_empty() { return [] }
  charge = entry.charge
  keys = charge.guests.map(guest => decisions.key_of(guest))
  rulings.filter(ruling => {
    ruling.scope.covers(charge.kind, charge.night, charge.room, keys) and parts.has(ruling.part)
  })
}

// Takes the rows that were found for it.
fn decide(entry: Entry, found: [Ruling]) -> Entry {
  var decided = copy entry
  for part in Part.all {
    if only_ruling(entry, part, found) is some(ruling) {
      decided.transfer(part, ruling.to, ruling.note)
    }
  }

  decided
}

fn only_ruling(entry: Entry, part: Part, found: [Ruling]) -> Ruling? {
  on_part = found.filter(ruling => ruling.part == part)
  ruling = try on_part.first()
  charge = "the charge on line {entry.charge.lines[0]} of the bill"
  if on_part.get(1) is some(second) {
    fail invalid(second.line, "line {ruling.line} already decides that amount of {charge}")
  }

  if part == :disputed and entry.finding is :slept_in | :none_empty {
    fail invalid(ruling.line, "{charge} can't be accepted, since it's a fee for no empty booking")
  }

  ruling
}
