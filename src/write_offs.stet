// Has the orchestra pay the disputes that aren't worth a letter, once the decisions have moved
// theirs.
import ./bill { Charge }
import ./entry { Entry }
import ./money { Money }
import ./names
import ./rules
import ./statement { Statement }

// A false fee stays disputed however small it is, or a night could be paid for as both slept in and
// unused. So does one that's posted twice, and an extra that the hotel may have taken back.
pub fn apply(take statement: Statement, limit: Money) -> Statement {
  proved require every entry in statement.entries { entry.written_off == 0 }
  proved require rules.no_room_is_both(statement.entries)
  spec before = old statement
  claim result.entries.size == before.entries.size and every at, entry in before.entries {
    rules.writes_off_whats_small(entry, result.entries[at], limit, before.entries)
  }

  claim if limit == 0 { result.entries == before.entries }
  claim result.free_rooms == before.free_rooms
  claim result.billed() == before.billed()
  claim result.orchestra() == before.orchestra() + result.written_off()
  claim result.disputed() == before.disputed() - result.written_off()

  // Whatever the limit, these harms can't come of it.
  claim every entry in result.entries { entry.written_off == 0 or 0 < entry.written_off <= limit }
  claim rules.no_room_is_both(result.entries)
  claim every at, entry in before.entries {
    rules.is_acceptable_fee(entry) or not rules.is_accepted_fee(result.entries[at])
  }

  credited = Set.of(
    statement.entries
      .filter(entry => is_disputed_credit(entry))
      .map(entry => account_of(entry.charge))
  )
  for edit entry in statement.entries {
    if entry.is_false_fee() or entry.is_posted_twice { continue }
    if entry.disputed <= 0 or entry.disputed > limit { continue }
    if entry.charge.kind == :extra and credited.has(account_of(entry.charge)) { continue }
    entry.write_off()
  }

  statement
}

fn is_disputed_credit(entry: Entry) -> Bool {
  entry.charge.kind == :extra
    and (entry.disputed < 0
      or entry.transfers.any(moved => moved.to == :disputed and moved.amount < 0))
}

// The room and the name that an extra is posted to.
pub fn account_of(extra: Charge) -> (Text, Text) {
  (extra.room, names.loose_key(extra.guests.join(" ")))
}
