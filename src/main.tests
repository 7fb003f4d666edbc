// These tests run the real main on a simulated machine.
import server/scenarios { CommandResult, run_command, write_file }

const example_list: [u8] = embed "../example/list.csv"
const example_bill: [u8] = embed "../example/bill.csv"
const example_terms: [u8] = embed "../example/terms.json"
const example_report: [u8] = embed "../example/report.txt"

const headings = "date,room,type,guest,charge,amount\n"

fn with_example(scene: fn()) {
  scenarios.run(main, autostart: false, () => {
    write_file("list.csv", example_list)
    write_file("bill.csv", example_bill)
    write_file("terms.json", example_terms)
    scene()
  })
}

fn reconcile() -> CommandResult { run_command("list.csv bill.csv terms.json") }

fn refusal(message: Str) -> CommandResult {
  CommandResult { exit_code: 2, stderr: "rooming: {message}\n" }
}

test "the example gives its report" with scenarios {
  with_example(() => {
    expect reconcile() == CommandResult { stdout: example_report.utf8_lossy() }
  })
}

test "a bill with no lines has only the totals" with scenarios {
  with_example(() => {
    write_file("bill.csv", headings)
    expect reconcile().stdout == """
      The orchestra owes  0.00
      Players owe         0.00
      To dispute          0.00
      The bill's total    0.00

      """
  })
}

test "a mistake in a file names the file, and nothing is printed" with scenarios {
  with_example(() => {
    write_file("bill.csv", headings + "2027-03-01,,twin,Costa,room,140\n")
    expect reconcile() == refusal("bill.csv: line 2: a room night needs a room number")
    expect run_command("list.csv x terms.json") == refusal("x: no such file or folder")
    expect run_command("bill.csv list.csv terms.json")
      == refusal(`bill.csv: there's no column "name"`)
    expect run_command("list.csv").exit_code == 2
  })
}

test "a name on the bill can't send control codes to the terminal" with scenarios {
  with_example(() => {
    write_file("bill.csv", headings + "2027-03-01,1,twin,Zed\u{1b}[2J,room,140\n")
    expect reconcile().stdout.contains("Zed\u{fffd}[2J")
  })
}
