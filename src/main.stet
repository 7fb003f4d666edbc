// The command: reads the three files, reconciles them and prints the result.
import cli
import io
import system
import ./bill
import ./input { Invalid }
import ./names { Roster }
import ./report
import ./rooming
import ./statement { Statement }
import ./terms

// Reconciles a rooming list with a hotel's bill, and prints what the orchestra owes, what each
// player owes and which charges to dispute.
data Options {
  list: cli.File,   // CSV with the columns room, type, name, arrive and depart
  bill: cli.File,   // CSV with the columns date, room, type, guest, charge and amount
  terms: cli.File,  // JSON with the agreed terms
  csv: Bool,        // print every charge and who pays it, as CSV
}

Options is cli.Cli { list as "LIST", bill as "BILL", terms as "TERMS" }

fn read_file<T: Owned>(file: cli.File, parse: fn(Str) -> T fails Invalid) -> T {
  text = io.read_text(file.path()) catch e { fail Invalid { message: "{e.unquoted()}" } }
  parse(text) catch e { fail Invalid { message: "{file.text()}: {e.message}" } }
}

fn reconcile_files(options: Options) -> Statement {
  agreed = read_file(options.terms, text => terms.parse(text))
  list = read_file(options.list, text => rooming.parse(text, agreed))
  read_file(options.bill, text => {
    statement.reconcile(agreed, list, bill.parse(text, Roster(list.players())))
  })
}

fn main() -> u8 {
  options = cli.read<Options>("rooming") catch e { return cli.report(e) }
  result = reconcile_files(options) catch e {
    return io.report(2, "rooming: {system.unquoted_line(e.message)}")
  }

  output = if options.csv { report.spreadsheet(result) } else { report.text(result) }
  io.with_stdout(print => print(output)) catch e {
    return io.report(3, "rooming: the output is incomplete: {e}")
  }

  0
}
