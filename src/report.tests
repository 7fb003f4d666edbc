// These read the output back, as a person or a spreadsheet would.
import ./samples { any_decided_statement, any_limit, any_statement, statement_of }
import ./write_offs

fn amount_of(cell: Str) -> Money {
  Money.read(cell.replace(",", "")) else panic("not an amount")
}

// The amounts under a heading of the section with this title. They line up with its right edge.
fn column(report: Str, title: Str, heading: Str) -> List<Money> {
  section = report.split_text("\n\n").first_where(part => part.starts_with(title)) else return []
  lines = section.lines()
  end = (lines[1].find_bytes(heading) else panic("there's no such heading")) + heading.size
  lines[2..]
    .filter(line => line.size >= end and line[end - 1] != ' ')
    .map(line => amount_of(line[..end].words().last() else ""))
}

fn expect_output_adds_up(statement: Statement, total: Money) {
  report = text(statement)
  totals = report.lines()[..4].map(line => amount_of(line.words().last() else ""))
  expect totals[..3].sum() == total and totals[3] == total
  expect column(report, "What each player owes", "Owes").sum() == totals[1]
  expect column(report, "What each player owes", "Amount").sum() == totals[1]
  expect column(report, "Charges to dispute", "Disputed").sum() == totals[2]

  rows = csv.rows(spreadsheet(statement), ',')
  expect rows[0][5] == "party" and rows[0][6] == "player" and rows[0][7] == "amount"
  expect rows[1..].sum(row => amount_of(row[7])) == total
  for at, party in ["orchestra", "player", "disputed"] {
    expect rows.filter(row => row[5] == party).sum(row => amount_of(row[7])) == totals[at]
  }

  for player, owed in statement.players() {
    expect rows.filter(row => row[6] == player).sum(row => amount_of(row[7])) == owed
    expect report.lines().any(line => line.words().list() == [player[..], shown(owed)])
  }
}

test "the report's sections and the spreadsheet's rows add up to the bill" (size: u8, seed: u64) {
  (statement, total) = any_statement(size, seed)
  expect_output_adds_up(statement, total)
}

test "the output adds up with credits, and with amounts in the millions" {
  rows = [
    "3/1,101,single,Ann,room,1234567.89", "3/1,,,Ann,extra,-1012.50", "3/1,,,Zed,extra,-3",
    "3/1,,,,group,-20000", "3/1,,,,free,-60", "3/1,,,,free,100",
  ]
  expect_output_adds_up(statement_of(["A,single,Ann,3/1,3/2"], rows), 1_213_592.39)
}

test "the output adds up once decisions have moved amounts" (size: u8, seed: u64) {
  (statement, total) = any_decided_statement(size, seed)
  expect_output_adds_up(statement, total)
  moved = csv.rows(spreadsheet(statement), ',').filter(row => row[4] == "decided")
  expect column(text(statement), "Decisions", "Amount") == moved.map(row => amount_of(row[7]))
}

// The rows under the section's headings, without their padding.
fn rows_of(report: Str, title: Str) -> List<Text> {
  section = report.split_text("\n\n").first_where(part => part.starts_with(title)) else return []
  section.lines()[2..].map(line => line.words().list().join(" "))
}

test "write-offs move rows and their sum out of the disputes" (size: u8, seed: u64) {
  (statement, total) = any_decided_statement(size, seed)
  written = write_offs.apply(statement, any_limit(statement, seed))
  expect_output_adds_up(written, total)

  before = text(statement)
  after = text(written)
  sum = column(after, "Written off", "Amount").sum()
  expect after.contains("\nWritten off ({shown(sum)} in all)\n") == (sum != 0)
  expect written.orchestra() == statement.orchestra() + sum
  expect written.disputed() == statement.disputed() - sum

  disputed = rows_of(before, "Charges to dispute")
  small = rows_of(after, "Written off")
  expect small == disputed.filter(row => small.has(row))
  expect rows_of(after, "Charges to dispute") == disputed.filter(row => not small.has(row))
  for title in ["What each player owes", "Room swaps", "Decisions"] {
    expect rows_of(after, title) == rows_of(before, title)
  }
}
