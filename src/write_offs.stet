// Has the orchestra pay the disputes that aren't worth a letter, once the decisions have moved
// theirs.
import ./money { Money }
import ./statement { Statement }

// A false fee stays disputed however small it is, or a night could be paid for as both slept in and
// unused.
pub fn apply(take statement: Statement, limit: Money) -> Statement {
  for edit entry in statement.entries {
    if 0 < entry.disputed <= limit and not entry.is_false_fee() { entry.write_off() }
  }

  statement
}
