// Moves the amounts that the travel manager has decided, once the statement has been worked out
// without them.
import ./decisions { Ruling }
import ./entry { Entry, Part }
import ./input { invalid }
import ./rules
import ./statement { Statement }

// Fails if two rows decide the same amount, if a row decides none, or if one accepts a fee that's
// false or posted twice.
pub fn apply(take statement: Statement, rulings: [Ruling]) -> Statement {
  proved require every entry in statement.entries { entry.transfers.is_empty() }
  proved require rules.no_room_is_both(statement.entries)
  spec before = (old statement).entries
  claim if succeeds {
    result.entries.size == before.size and every at, entry in before {
      rules.moves_whats_decided(entry, result.entries[at], rulings)
    }
  }

  claim if rulings.is_empty() { succeeds and result.entries == before }
  claim if succeeds { result.free_rooms == (old statement).free_rooms }
  claim if succeeds { result.billed() == (old statement).billed() }

  // Whatever the rows say, these harms can't come of them.
  claim if succeeds { rules.no_room_is_both(result.entries) }
  claim if succeeds {
    every at, entry in before {
      (entry.charge.kind != :room or result.entries[at].orchestra == entry.orchestra)
        and (rules.is_acceptable_fee(entry) or not rules.is_accepted_fee(result.entries[at]))
        and (not entry.is_posted_twice or result.entries[at].disputed == entry.disputed)
    }
  }

  if rulings.is_empty() { return statement }
  var entries = List<Entry>(), used = Set<Int>()
  for at, entry in statement.entries {
    invariant entries.size == at
    invariant entries.sum(done => done.charge.amount)
      == statement.entries[..at].sum(done => done.charge.amount)
    invariant every done in 0..at {
      rules.moves_whats_decided(statement.entries[done], entries[done], rulings)
        and (rules.is_acceptable_fee(statement.entries[done])
          or not rules.is_acceptable_fee(entries[done]))
        and (not statement.entries[done].is_posted_twice
          or entries[done].disputed == statement.entries[done].disputed)
    }

    found = rulings_on(entry, rulings)
    for ruling in found { used.add(ruling.line) }
    entries.push(decide(entry, found))
  }

  if rulings.first_where(ruling => not used.has(ruling.line)) is some(idle) {
    fail invalid(idle.line, "no charge that this row covers has an amount to decide")
  }

  Statement { entries, free_rooms: statement.free_rooms }
}

// The rows that cover the entry's charge, and find an amount in it.
fn rulings_on(entry: Entry, rulings: [Ruling]) -> List<Ruling> {
  claim every ruling in result { rulings.has(ruling) and rules.decides(ruling, entry) }
  claim every ruling in rulings { result.has(ruling) or not rules.decides(ruling, entry) }

  parts = Part.all.filter(part => entry.amount_of(part) != 0)
  if parts.is_empty() { return [] }
  charge = entry.charge
  keys = charge.guests.map(guest => decisions.key_of(guest))
  rulings.filter(ruling => {
    ruling.scope.covers(charge.kind, charge.night, charge.room, keys) and parts.has(ruling.part)
  })
}

// Takes the rows that were found for it.
fn decide(entry: Entry, found: [Ruling]) -> Entry {
  proved require entry.transfers.is_empty()
    and every ruling in found { rules.decides(ruling, entry) }
  claim if succeeds { rules.moves_whats_decided(entry, result, found) }
  claim if succeeds and rules.is_acceptable_fee(result) { rules.is_acceptable_fee(entry) }
  claim if succeeds and entry.is_posted_twice { result.disputed == entry.disputed }

  var decided = copy entry
  for part in Part.all {
    if only_ruling(entry, part, found) is some(ruling) {
      decided.transfer(part, ruling.to, ruling.note)
    }
  }

  decided
}

fn only_ruling(entry: Entry, part: Part, found: [Ruling]) -> Ruling? {
  on_part = found.filter(ruling => ruling.part == part)
  ruling = try on_part.first()
  charge = "the charge on line {entry.charge.first_line()} of the bill"
  if on_part.get(1) is some(second) {
    fail invalid(second.line, "line {ruling.line} already decides that amount of {charge}")
  }

  if part == :disputed and entry.is_false_fee() {
    fail invalid(ruling.line, "{charge} can't be accepted, since it's a fee for no empty booking")
  }

  if part == :disputed and entry.is_posted_twice {
    fail invalid(ruling.line, "{charge} can't be accepted, since it's a fee that's posted twice")
  }

  ruling
}

// What `apply` claims leaves just one answer, however the rows are ordered.
pub proof fn the_order_of_rows_is_ignored(
  before: Entry,
  rulings: [Ruling],
  reordered: [Ruling],
  one: Entry,
  other: Entry,
) {
  require is_permutation(rulings, reordered)
  require rules.moves_whats_decided(before, one, rulings)
  require rules.moves_whats_decided(before, other, reordered)
  claim one == other
}
