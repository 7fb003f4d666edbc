// The command: reads the files, reconciles them and prints the result.
import cli
import io
import system
import ./bill
import ./decisions { Decisions }
import ./input { Invalid }
import ./money { Money }
import ./names { Roster }
import ./report
import ./rooming
import ./statement { Statement }
import ./terms
import ./transfers
import ./write_offs

// Reconciles a rooming list with a hotel's bill, and prints what the orchestra owes, what each
// player owes and which charges to dispute.
data Options {
  list: cli.File,   // CSV with the columns room, type, name, arrive and depart
  bill: cli.File,   // CSV with the columns date, room, type, guest, charge and amount
  terms: cli.File,  // JSON with the agreed terms
  csv: Bool,        // print every charge and who pays it, as CSV
  // CSV with the columns decision, from, to, room, charge, guest, player and note
  decisions: cli.File?,
  // have the orchestra pay each disputed amount of at most AMOUNT
  write_off: Text?,
}

Options is cli.Cli {
  list as "LIST",
  bill as "BILL",
  terms as "TERMS",
  decisions as "--decisions FILE",
  write_off as "--write-off AMOUNT"
}

fn write_off_limit(options: Options) -> Money {
  text = options.write_off else return 0
  if money.parse_amount(text) is some(limit) and limit >= 0 { return limit }
  fail Invalid { message: "--write-off needs an amount of 0 or more, such as 5 or 2.50" }
}

// Adds the file's name to any mistake that the work finds.
fn in_file<T: Owned>(file: cli.File, work: fn() -> T fails Invalid) -> T {
  work() catch e { fail Invalid { message: "{file.text()}: {e.message}" } }
}

fn read_file<T: Owned>(file: cli.File, parse: fn(Str) -> T fails Invalid) -> T {
  text = io.read_text(file.path()) catch e { fail Invalid { message: "{e.unquoted()}" } }
  in_file(file, () => parse(text))
}

fn reconcile_files(options: Options) -> Statement {
  limit = write_off_limit(options)
  agreed = read_file(options.terms, text => terms.parse(text))
  list = read_file(options.list, text => rooming.parse(text, agreed))
  decided = match options.decisions {
    some(file) => read_file(file, text => decisions.parse(text, list.players()))
    none => Decisions {}
  }

  lines = read_file(options.bill, text => bill.parse(text, Roster(list.players()), decided))
  if options.decisions is some(file) { in_file(file, () => decided.check_names(lines)) }
  var reconciled = in_file(options.bill, () => statement.reconcile(agreed, list, lines))
  if options.decisions is some(file) {
    reconciled = in_file(file, () => transfers.apply(reconciled, decided.rulings))
  }

  write_offs.apply(reconciled, limit)
}

fn main() -> u8 {
  options = cli.read<Options>("rooming") catch e { return cli.report(e) }
  result = reconcile_files(options) catch e {
    return io.report(2, "rooming: {system.unquoted_line(e.message)}")
  }

  output = if options.csv { report.spreadsheet(result) } else { report.text(result) }
  io.with_stdout(print => print(output)) catch e {
    return io.report(3, "rooming: the output is incomplete: {e}")
  }

  0
}
