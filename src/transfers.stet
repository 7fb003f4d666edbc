// Moves the amounts that the travel manager has decided, once the statement has been worked out
// without them.
import ./decisions { Ruling }
import ./entry { Entry }
import ./input { invalid }
import ./statement { Statement }

// Fails if two rows decide the same amount, or if a row decides none.
pub fn apply(take statement: Statement, rulings: [Ruling]) -> Statement {
  if rulings.is_empty() { return statement }
  var entries = List<Entry>(), used = Set<Int>()
  for entry in statement.entries {
    found = rulings_on(entry, rulings)
    for ruling in found { used.add(ruling.line) }
    entries.push(decide(entry, found))
  }

  if rulings.first_where(ruling => not used.has(ruling.line)) is some(idle) {
    fail invalid(idle.line, "no charge that this row covers has an amount to decide")
  }

  Statement { entries, free_rooms: statement.free_rooms }
}

// The rows that cover the entry's charge, and find an amount in it.
fn rulings_on(entry: Entry, rulings: [Ruling]) -> List<Ruling> {
  if entry.due() == 0 { return [] }
  charge = entry.charge
  keys = charge.guests.map(guest => decisions.key_of(guest))
  rulings.filter(ruling => ruling.scope.covers(charge.kind, charge.night, charge.room, keys))
}

// Takes the rows that were found for it.
fn decide(entry: Entry, found: [Ruling]) -> Entry {
  if found is [first, second, ..] {
    fail invalid(
      second.line,
      "line {first.line} already decides this amount, from line {entry.charge.lines[0]} of the bill",
    )
  }

  var decided = copy entry
  if found is [ruling] { decided.transfer_due(ruling.to, ruling.note) }
  decided
}
