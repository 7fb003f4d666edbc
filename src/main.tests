// These tests run the real main on a simulated machine.
import server/scenarios { CommandResult, run_command, write_file }
import ./samples { half_fees, sheet, terms_with, with_free_nights }

const example_list: [u8] = embed "../example/list.csv"
const example_bill: [u8] = embed "../example/bill.csv"
const example_terms: [u8] = embed "../example/terms.json"
const example_report: [u8] = embed "../example/report.txt"
const example_decisions: [u8] = embed "../example/decisions.csv"
const example_decided: [u8] = embed "../example/decided.txt"

const headings = "date,room,type,guest,charge,amount\n"

fn with_example(scene: fn()) {
  scenarios.run(main, autostart: false, () => {
    write_file("list.csv", example_list)
    write_file("bill.csv", example_bill)
    write_file("terms.json", example_terms)
    scene()
  })
}

fn reconcile() -> CommandResult { run_command("list.csv bill.csv terms.json") }

// The rows are written as in samples.tests.
fn run_with_files(
  stays: [Str],
  lines: [Str],
  rows: [Str],
  flags: Str,
  more_terms: Str,
) -> CommandResult {
  var result = CommandResult {}
  scenarios.run(main, autostart: false, () => {
    write_file("list.csv", sheet("room,type,name,arrive,depart", stays))
    write_file("bill.csv", sheet("date,room,type,guest,charge,amount", lines))
    write_file("terms.json", terms_with(more_terms))
    write_file("decisions.csv", sheet("decision,from,to,room,charge,guest,player,note", rows))
    result = run_command("list.csv bill.csv terms.json {flags}")
  })

  result
}

fn run_with_decisions(
  stays: [Str],
  lines: [Str],
  rows: [Str],
  flags: Str = "",
  more_terms: Str = half_fees,
) -> CommandResult {
  run_with_files(stays, lines, rows, "{flags} --decisions decisions.csv", more_terms)
}

fn printed(output: Str) -> CommandResult { CommandResult { stdout: output } }

fn refusal(message: Str) -> CommandResult {
  CommandResult { exit_code: 2, stderr: "rooming: {message}\n" }
}

// ---- The example and the two outputs ----

test "the example gives its report" with scenarios {
  with_example(() => {
    expect reconcile() == CommandResult { stdout: example_report.utf8_lossy() }
  })
}

test "the example's decisions give theirs, and a file with no rows changes nothing" with scenarios {
  with_example(() => {
    command = "list.csv bill.csv terms.json --decisions decisions.csv"
    expect run_command(command) == refusal("decisions.csv: no such file or folder")
    write_file("decisions.csv", example_decisions)
    expect run_command(command) == printed(example_decided.utf8_lossy())
    write_file("decisions.csv", "decision,from,to,room,charge,guest,player,note\n")
    expect run_command(command) == printed(example_report.utf8_lossy())
  })
}

test "a bill with no lines has only the totals" with scenarios {
  with_example(() => {
    write_file("bill.csv", headings)
    expect reconcile().stdout == """
      The orchestra owes  0.00
      Players owe         0.00
      To dispute          0.00
      The bill's total    0.00

      """
  })
}

test "--csv has a row for each party to each charge" with scenarios {
  with_example(() => {
    write_file(
      "terms.json",
      `{"rates": {"single": 100, "twin": 140}, "free_rooms": {"one_per": 1}}`,
    )
    write_file(
      "bill.csv",
      headings + """
        2027-03-01,201,twin,Costa,room,140
        2027-03-01,202,twin,Novak,room,150
        2027-03-01,203,single,Novak,room,100
        2027-03-01,203,single,Novak,room,-100
        2027-03-01,204,twin,Roth,room,140
        2027-03-01,,,=A1,extra,5
        """,
    )
    expect run_command("--csv list.csv bill.csv terms.json").stdout == """
      date,room,guest,lines,finding,party,player,amount,note
      2027-03-01,201,Costa,2,as_listed,orchestra,,140.00,"booking 1 (twin, Anna Müller & Bea Costa)"
      2027-03-01,202,Novak,3,upgrade,orchestra,,100.00,"upgrade to twin from booking 3 (single, Emil Novak)"
      2027-03-01,202,Novak,3,upgrade,player,Emil Novak,40.00,"upgrade to twin from booking 3 (single, Emil Novak)"
      2027-03-01,202,Novak,3,upgrade,disputed,,10.00,the agreed rate is 140.00
      2027-03-01,203,,4 5,reversed,orchestra,,0.00,reversed by the hotel
      2027-03-01,204,Roth,6,as_listed,orchestra,,140.00,"booking 2 (twin, Chloe Park & Dana Roth)"
      "2027-03-01","","'=A1","7","stranger","disputed","","5.00","it isn't for anyone on the rooming list"
      "","","","","free","orchestra","","-100.00","1 free room night earned, billed at 100.00 with 0.00 credited"
      ,,,,free,disputed,,100.00,"1 free room night earned, billed at 100.00 with 0.00 credited"

      """
  })
}

test "a name on the bill can't send control codes to the terminal" with scenarios {
  with_example(() => {
    write_file("bill.csv", headings + "2027-03-01,1,twin,Zed\u{1b}[2J,room,140\n")
    expect reconcile().stdout.contains("Zed\u{fffd}[2J")
  })
}

// ---- Mistakes in the input ----

test "a mistake in a file names the file, and nothing is printed" with scenarios {
  with_example(() => {
    write_file("bill.csv", headings + "2027-03-01,,twin,Costa,room,140\n")
    expect reconcile() == refusal("bill.csv: line 2: a room night needs a room number")
    expect run_command("list.csv x terms.json") == refusal("x: no such file or folder")
    expect run_command("bill.csv list.csv terms.json")
      == refusal(`bill.csv: there's no column "name"`)
    expect run_command("list.csv").exit_code == 2
  })
}

test "a mistake is blamed on the file that has it" with scenarios {
  stays = ["1,single,Ann,3/1,3/2"]
  expect run_with_decisions(stays, ["3/1,101,,X,room,100"], ["name,,,,,X,Bo,"])
    == refusal(`decisions.csv: line 2: "Bo" isn't on the rooming list`)
  expect run_with_decisions(stays, ["3/1,101,,Ann,room,100"], ["name,,,,,X,Ann,"])
    == refusal("decisions.csv: line 2: no line of the bill that this row covers has that guest")
  expect run_with_decisions(stays, ["3/1,101,,X,room,-100"], ["name,,,,,X,Ann,"]).stderr
    .starts_with("rooming: bill.csv: line 2: more is credited")
}

test "--write-off refuses what's negative or isn't an amount" with scenarios {
  amount = each("2.505", "-5", "-0.01", "1,400", "1e3", "five", "", "10000000000.01")
  expect run_quartet(small_disputes, "--write-off={amount}")
    == refusal("--write-off needs an amount of 0 or more, such as 5 or 2.50")
}

test "a name that could be two players is refused" with scenarios {
  stays = ["1,single,Ann Smith,3/1,3/2", "2,single,Bo Smith,3/1,3/2"]
  lines = ["3/1,201,single,SMITH,room,100"]
  expect run_with_files(stays, lines, [], "", half_fees)
    == refusal(`bill.csv: line 2: "SMITH" could be Ann Smith or Bo Smith. Write the name in full`)
}

// ---- Corrections, fees and free rooms ----

test "a room's lines are added up, and those that were taken back name nobody" with scenarios {
  stays = ["1,twin,Anna Müller,3/1,3/2", "1,twin,Bea Costa,3/1,3/2"]
  lines = [
    "3/1,201,suite,SMITH/JO,room,250", "3/1,201,,,room,-250", "3/1,201,twin,MUELLER/ANNA,room,65",
    "3/1,201,twin,COSTA/B,room,65", "3/1,201,,,room,12", "3/1,202,single,COSTA/B,room,100",
    "3/1,202,single,COSTA/B,room,-100",
  ]
  expect run_with_files(stays, lines, [], "--csv", half_fees) == printed("""
    date,room,guest,lines,finding,party,player,amount,note
    2027-03-01,201,MUELLER/ANNA & COSTA/B,2 3 4 5 6,as_listed,orchestra,,140.00,"booking 1 (twin, Anna Müller & Bea Costa)"
    2027-03-01,201,MUELLER/ANNA & COSTA/B,2 3 4 5 6,as_listed,disputed,,2.00,the agreed rate is 140.00
    2027-03-01,202,,7 8,reversed,orchestra,,0.00,reversed by the hotel

    """)
}

test "fees under one number are gathered by booking, and the cheaper falls on the free night"
    with scenarios {
  stays = ["1,twin,Anna Müller,3/1,3/2", "1,twin,Bea Costa,3/1,3/2", "2,single,Emil Novak,3/1,3/2"]
  lines = [
    "3/1,999,twin,Anna Müller,unused,40",
    "3/1,999,single,Emil Novak,unused,50",
    "3/1,999,twin,Bea Costa,unused,40",
    "3/1,999,twin,Bea Costa,unused,-10",
  ]
  expect run_with_files(stays, lines, [], "", with_free_nights(1)) == printed("""
    The orchestra owes   70.00
    Players owe           0.00
    To dispute           50.00
    The bill's total    120.00

    Charges to dispute
    Date        Room  Guest       Lines  Billed  Disputed  Why
    2027-03-01  999   Emil Novak  3       50.00     50.00  one of the unused nights that carry no fee

    """)
}

test "free rooms that are counted by the night are set against the hotel's credit" with scenarios {
  stays = [
    "1,single,Emil Novak,3/1,3/2",
    "2,twin,Anna Müller,3/1,3/3",
    "2,twin,Bea Costa,3/1,3/3",
    "3,suite,Femi Ade,3/1,3/3",
  ]
  lines = [
    "3/1,201,single,Emil Novak,room,100",
    "3/1,202,twin,Anna Müller,room,140",
    "3/1,301,suite,Femi Ade,room,250",
    "3/2,202,twin,Anna Müller,room,140",
    "3/2,301,suite,Femi Ade,room,250",
    "3/3,,,,free,-60",
  ]
  expect run_with_files(
    stays,
    lines,
    [],
    "",
    half_fees + `, "free_rooms": {"one_per": 2, "counted": "night"}`,
  )
    == printed("""
      The orchestra owes  780.00
      Players owe           0.00
      To dispute           40.00
      The bill's total    820.00

      Charges to dispute
      Date  Room  Guest  Lines  Billed  Disputed  Why
                                           40.00  1 free room night earned, billed at 100.00 with 60.00 credited

      """)
}

// ---- Swaps ----

test "two twins become a single and a triple, beside an overcharge" with scenarios {
  stays = [
    "1,twin,Anna Müller,3/1,3/2",
    "1,twin,Bea Costa,3/1,3/2",
    "2,twin,Carl Berg,3/1,3/2",
    "2,twin,Dana Roth,3/1,3/2",
    "3,single,Emil Novak,3/1,3/2",
  ]
  lines = [
    "3/1,201,single,Anna Müller,room,100",
    "3/1,202,triple,Carl Berg,room,180",
    "3/1,203,single,Emil Novak,room,105",
  ]
  expect run_with_files(stays, lines, [], "", half_fees) == printed("""
    The orchestra owes  380.00
    Players owe           0.00
    To dispute            5.00
    The bill's total    385.00

    Charges to dispute
    Date        Room  Guest       Lines  Billed  Disputed  Why
    2027-03-01  203   Emil Novak  4      105.00      5.00  the agreed rate is 100.00

    Room swaps
    Date        Room  Guest        Lines  Change
    2027-03-01  201   Anna Müller  2      single for booking 1 (twin, Anna Müller & Bea Costa), at a price that another room balances
    2027-03-01  202   Carl Berg    3      triple for booking 2 (twin, Carl Berg & Dana Roth), at a price that another room balances

    """)
}

// ---- Second rooms ----

test "of two upgraded rooms and a fee in one name, one room is paid" with scenarios {
  stays = ["1,single,Emil Novak,3/1,3/2"]
  lines = [
    "3/1,305,suite,Emil Novak,room,250",
    "3/1,306,suite,Emil Novak,room,250",
    "3/1,,single,Emil Novak,unused,50",
  ]
  expect run_with_files(stays, lines, [], "", half_fees) == printed("""
    The orchestra owes  100.00
    Players owe         150.00
    To dispute          300.00
    The bill's total    550.00

    What each player owes (the others owe nothing)
    Player        Owes  Date        Room  Amount  For
    Emil Novak  150.00
                        2027-03-01  305   150.00  upgrade to suite from booking 1 (single, Emil Novak)

    Charges to dispute
    Date        Room  Guest       Lines  Billed  Disputed  Why
    2027-03-01  306   Emil Novak  3      250.00    250.00  no booking is left for this room
    2027-03-01        Emil Novak  4       50.00     50.00  unused fee for a room or guest billed as staying

    """)
}

test "beside an upgrade, a double charge is disputed and a fair fee is paid" with scenarios {
  stays = [
    "1,single,Emil Novak,3/1,3/2",
    "2,single,Femi Ade,3/1,3/2",
    "3,twin,Anna Müller,3/1,3/2",
    "3,twin,Bea Costa,3/1,3/2",
  ]
  lines = [
    "3/1,201,twin,Emil Novak,room,140",
    "3/1,202,single,Femi Ade,room,100",
    "3/1,203,single,Femi Ade,room,100",
    "3/1,,twin,Anna Müller & Bea Costa,unused,70",
  ]
  expect run_with_files(stays, lines, [], "", half_fees) == printed("""
    The orchestra owes  270.00
    Players owe          40.00
    To dispute          100.00
    The bill's total    410.00

    What each player owes (the others owe nothing)
    Player       Owes  Date        Room  Amount  For
    Emil Novak  40.00
                       2027-03-01  201    40.00  upgrade to twin from booking 1 (single, Emil Novak)

    Charges to dispute
    Date        Room  Guest     Lines  Billed  Disputed  Why
    2027-03-01  203   Femi Ade  4      100.00    100.00  no booking is left for this room

    """)
}

test "a double charge doesn't take the booking of a room that's kept in an absent player's name"
    with scenarios {
  stays = [
    "1,single,Emil Novak,3/2,3/3",
    "2,single,Femi Ade,3/2,3/3",
    "3,twin,Anna Müller,3/1,3/2",
    "3,twin,Bea Costa,3/1,3/3",
  ]
  lines = [
    "3/1,204,twin,Anna Müller,room,140",
    "3/2,201,twin,Emil Novak,room,140",
    "3/2,202,single,Femi Ade,room,100",
    "3/2,203,single,Femi Ade,room,100",
    "3/2,204,twin,Anna Müller,room,140",
  ]
  expect run_with_files(stays, lines, [], "", half_fees) == printed("""
    The orchestra owes  480.00
    Players owe          40.00
    To dispute          100.00
    The bill's total    620.00

    What each player owes (the others owe nothing)
    Player       Owes  Date        Room  Amount  For
    Emil Novak  40.00
                       2027-03-02  201    40.00  upgrade to twin from booking 1 (single, Emil Novak)

    Charges to dispute
    Date        Room  Guest     Lines  Billed  Disputed  Why
    2027-03-02  203   Femi Ade  5      100.00    100.00  no booking is left for this room

    """)
}

// ---- Rooms with no name or type ----

test "a room with no name or type keeps its booking, at any price" with scenarios {
  stays = ["1,single,Emil Novak,3/1,3/5"]
  lines = [
    "3/1,201,single,Emil Novak,room,100",
    "3/2,201,single,Emil Novak,room,100",
    "3/3,201,,,room,101",
    "3/4,201,,,room,0",
  ]
  expect run_with_files(stays, lines, [], "", half_fees + `, "free_rooms": {"one_per": 2}`)
    == printed("""
      The orchestra owes  300.00
      Players owe           0.00
      To dispute            1.00
      The bill's total    301.00

      Charges to dispute
      Date        Room  Guest  Lines  Billed  Disputed  Why
      2027-03-03  201          4      101.00      1.00  the agreed rate is 100.00

      """)
}

test "a room with no name or type gives its booking up to its player's new room" with scenarios {
  stays = ["1,single,Emil Novak,3/1,3/3", "2,single,Femi Ade,3/2,3/3"]
  lines = [
    "3/1,201,single,Emil Novak,room,100",
    "3/2,201,,,room,90",
    "3/2,202,single,Emil Novak,room,100",
  ]
  expect run_with_files(stays, lines, [], "", half_fees) == printed("""
    The orchestra owes  200.00
    Players owe           0.00
    To dispute           90.00
    The bill's total    290.00

    Charges to dispute
    Date        Room  Guest  Lines  Billed  Disputed  Why
    2027-03-02  201          3       90.00     90.00  no booking is left for this room

    """)
}

// ---- Private nights and kept rooms ----

test "a night before the stay is private, and one after a gap is disputed" with scenarios {
  stays = ["1,single,Emil Novak,3/2,3/3"]
  lines = [
    "3/1,201,single,Emil Novak,room,110",
    "3/2,201,single,Emil Novak,room,100",
    "3/4,201,single,Emil Novak,room,100",
    "3/3,201,,,extra,9",
  ]
  expect run_with_files(stays, lines, [], "", half_fees) == printed("""
    The orchestra owes  100.00
    Players owe         109.00
    To dispute          110.00
    The bill's total    319.00

    What each player owes (the others owe nothing)
    Player        Owes  Date        Room  Amount  For
    Emil Novak  109.00
                        2027-03-01  201   100.00  private night (single)
                        2027-03-03  201     9.00  extra on line 5

    Charges to dispute
    Date        Room  Guest       Lines  Billed  Disputed  Why
    2027-03-01  201   Emil Novak  2      110.00     10.00  the agreed rate is 100.00
    2027-03-04  201   Emil Novak  4      100.00    100.00  no booking is left for this room

    """)
}

test "a private night is the player's, though her roommate has moved to a single" with scenarios {
  stays = ["1,twin,Anna Müller,3/1,3/2", "1,twin,Bea Costa,3/1,3/3", "2,single,Emil Novak,3/2,3/3"]
  lines = [
    "3/1,201,twin,Anna Müller & Bea Costa,room,140",
    "3/2,201,twin,Anna Müller,room,140",
    "3/2,202,single,Bea Costa,room,100",
    "3/2,,single,Emil Novak,unused,50",
  ]
  expect run_with_files(stays, lines, [], "", half_fees) == printed("""
    The orchestra owes  290.00
    Players owe         140.00
    To dispute            0.00
    The bill's total    430.00

    What each player owes (the others owe nothing)
    Player         Owes  Date        Room  Amount  For
    Anna Müller  140.00
                         2027-03-02  201   140.00  private night (twin)

    Room swaps
    Date        Room  Guest      Lines  Change
    2027-03-02  202   Bea Costa  4      single in place of booking 1 (twin, Bea Costa)

    """)
}

test "a player who has left owes nothing, though her roommate has a row for each night"
    with scenarios {
  stays = [
    "1,twin,Anna Müller,3/1,3/2",
    "1,twin,Bea Costa,3/1,3/2",
    "1,twin,Bea Costa,3/2,3/3",
    "1,twin,Bea Costa,3/3,3/4",
  ]
  lines = [
    "3/1,201,twin,Anna Müller,room,140",
    "3/2,201,twin,Anna Müller,room,140",
    "3/3,201,twin,Anna Müller,room,140",
    "3/2,,twin,Bea Costa,unused,70",
    "3/3,201,,Anna Müller,extra,12",
  ]
  expect run_with_files(stays, lines, [], "", half_fees) == printed("""
    The orchestra owes  420.00
    Players owe          12.00
    To dispute           70.00
    The bill's total    502.00

    What each player owes (the others owe nothing)
    Player      Owes  Date        Room  Amount  For
    Bea Costa  12.00
                      2027-03-03  201    12.00  extra on line 6

    Charges to dispute
    Date        Room  Guest      Lines  Billed  Disputed  Why
    2027-03-02        Bea Costa  5       70.00     70.00  unused fee with no empty booking left for it

    """)
}

// ---- Decisions ----

test "name decisions settle a misspelling and a name that could be two players" with scenarios {
  stays = ["1,single,Ji-woo Kim,3/1,3/2", "2,single,Ann Smith,3/1,3/2", "3,single,Bo Smith,3/1,3/2"]
  lines = [
    "3/1,101,single,KIM/JIWOO,room,110.00", "3/1,102,single,SMITH,room,100.00",
    "3/1,103,suite,SMITH,room,250.00", "3/1,101,,KIM/JIWOO,extra,12.50",
  ]
  rows = [
    "name,,,,,Kim/Jiwoo,Ji-woo Kim,",
    "name,,,102,,SMITH,Ann Smith,",
    "name,,,103,,SMITH,Bo Smith,",
  ]
  expect run_with_decisions(stays, lines, rows) == printed("""
    The orchestra owes  300.00
    Players owe         162.50
    To dispute           10.00
    The bill's total    472.50

    What each player owes (the others owe nothing)
    Player        Owes  Date        Room  Amount  For
    Bo Smith    150.00
                        2027-03-01  103   150.00  upgrade to suite from booking 3 (single, Bo Smith)
    Ji-woo Kim   12.50
                        2027-03-01  101    12.50  extra on line 5

    Charges to dispute
    Date        Room  Guest      Lines  Billed  Disputed  Why
    2027-03-01  101   KIM/JIWOO  2      110.00     10.00  the agreed rate is 100.00

    """)
}

test "an upgrade that the hotel chose is disputed, after the room's own dispute" with scenarios {
  stays = ["1,twin,Ann Ash,3/1,3/4", "1,twin,Bo Birch,3/1,3/4"]
  lines = [
    "3/1,305,suite,Ann Ash,room,250.00",
    "3/2,305,suite,Ann Ash,room,260.00",
    "3/3,305,suite,Ann Ash,room,250.00",
  ]
  rows = ["dispute,3/1,3/2,305,room,,,the hotel had no twin left"]
  expect run_with_decisions(stays, lines, rows) == printed("""
    The orchestra owes  420.00
    Players owe         110.00
    To dispute          230.00
    The bill's total    760.00

    What each player owes (the others owe nothing)
    Player     Owes  Date        Room  Amount  For
    Ann Ash   55.00
                     2027-03-03  305    55.00  upgrade to suite from booking 1 (twin, Ann Ash & Bo Birch)
    Bo Birch  55.00
                     2027-03-03  305    55.00  upgrade to suite from booking 1 (twin, Ann Ash & Bo Birch)

    Charges to dispute
    Date        Room  Guest    Lines  Billed  Disputed  Why
    2027-03-01  305   Ann Ash  2      250.00    110.00  the hotel had no twin left
    2027-03-02  305   Ann Ash  3      260.00     10.00  the agreed rate is 250.00
    2027-03-02  305   Ann Ash  3      260.00    110.00  the hotel had no twin left

    Decisions
    Date        Room  Guest    Lines  Amount  From     To        Note
    2027-03-01  305   Ann Ash  2      110.00  players  disputed  the hotel had no twin left
    2027-03-02  305   Ann Ash  3      110.00  players  disputed  the hotel had no twin left

    """)
}

test "dues move to the orchestra and to one player, in the order of their charges" with scenarios {
  stays = ["1,twin,Ann Ash,3/1,3/2", "1,twin,Bo Birch,3/1,3/2", "2,single,Cy Cole,3/1,3/2"]
  lines = [
    "3/1,101,single,ASH/ANN,room,100.00", "3/1,102,single,BIRCH/BO,room,100.00",
    "3/1,103,single,COLE/CY,room,100.00", "3/1,103,,COLE/CY,extra,18.00",
    "3/1,101,,ASH/ANN,extra,6.00", "3/2,103,,COLE/CY,extra,24.00",
  ]
  rows = [
    "pay,,,,extra,Cole/Cy,,the conductor's contract",
    "pay,,,102,room,,Bo Birch,Bo asked for his own room",
    "pay,,,101,room,,Bo Birch,Bo asked for his own room",
  ]
  expect run_with_decisions(stays, lines, rows) == printed("""
    The orchestra owes  282.00
    Players owe          66.00
    To dispute            0.00
    The bill's total    348.00

    What each player owes (the others owe nothing)
    Player     Owes  Date        Room  Amount  For
    Ann Ash    6.00
                     2027-03-01  101     6.00  extra on line 6
    Bo Birch  60.00
                     2027-03-01  101    30.00  Bo asked for his own room
                     2027-03-01  102    30.00  Bo asked for his own room

    Decisions
    Date        Room  Guest     Lines  Amount  From     To         Note
    2027-03-01  101   ASH/ANN   2       30.00  players  Bo Birch   Bo asked for his own room
    2027-03-01  102   BIRCH/BO  3       30.00  players  Bo Birch   Bo asked for his own room
    2027-03-01  103   COLE/CY   5       18.00  players  orchestra  the conductor's contract
    2027-03-02  103   COLE/CY   7       24.00  players  orchestra  the conductor's contract

    """)
}

test "a fee's due and its disputed part both move, the due first" with scenarios {
  stays = ["1,single,Ann Ash,3/1,3/2", "2,single,Cy Cole,3/1,3/2"]
  lines = [
    "3/1,101,single,Ann Ash,room,100.00",
    "3/1,,single,Cy Cole,unused,60.00",
    "3/1,,,,group,300.00",
    "3/2,,,,group,80.00",
  ]
  rows = [
    "accept,,,,unused,Cy Cole,,not worth a letter",
    "dispute,,3/1,,group,,,the rehearsal room was cancelled",
    "pay,,,,unused,Cy Cole,Cy Cole,stayed with friends and told nobody",
  ]
  expect run_with_decisions(stays, lines, rows) == printed("""
    The orchestra owes  190.00
    Players owe          50.00
    To dispute          300.00
    The bill's total    540.00

    What each player owes (the others owe nothing)
    Player    Owes  Date        Room  Amount  For
    Cy Cole  50.00
                    2027-03-01         50.00  stayed with friends and told nobody

    Charges to dispute
    Date        Room  Guest  Lines  Billed  Disputed  Why
    2027-03-01               4      300.00    300.00  the rehearsal room was cancelled

    Decisions
    Date        Room  Guest    Lines  Amount  From       To         Note
    2027-03-01        Cy Cole  3       50.00  orchestra  Cy Cole    stayed with friends and told nobody
    2027-03-01        Cy Cole  3       10.00  disputed   orchestra  not worth a letter
    2027-03-01                 4      300.00  orchestra  disputed   the rehearsal room was cancelled

    """)
}

test "with --csv, moved amounts follow their charge's other rows" with scenarios {
  stays = ["1,single,Ann Ash,3/1,3/3", "2,single,Bo Birch,3/1,3/3", "3,single,Cy Cole,3/1,3/2"]
  lines = [
    "3/1,305,suite,Ann Ash,room,260.00",
    "3/1,102,single,Bo Birch,room,100.00",
    "3/1,103,single,Cy Cole,room,0.00",
    "3/2,305,suite,Ann Ash,room,250.00",
    "3/2,102,single,Bo Birch,room,100.00",
    "3/2,104,single,Zed Young,room,100.00",
  ]
  rows = [
    "accept,,,305,room,,Ann Ash,she asked for the lake side",
    "accept,,,104,room,,,our lorry driver",
    "pay,3/1,3/1,305,room,,,her recital night",
  ]
  expect run_with_decisions(
    stays,
    lines,
    rows,
    flags: "--csv",
    more_terms: half_fees + `, "free_rooms": {"one_per": 2}`,
  )
    == printed("""
      date,room,guest,lines,finding,party,player,amount,note
      2027-03-01,305,Ann Ash,2,upgrade,orchestra,,100.00,"upgrade to suite from booking 1 (single, Ann Ash)"
      2027-03-01,305,Ann Ash,2,decided,orchestra,,150.00,her recital night
      2027-03-01,305,Ann Ash,2,decided,player,Ann Ash,10.00,she asked for the lake side
      2027-03-01,102,Bo Birch,3,as_listed,orchestra,,100.00,"booking 2 (single, Bo Birch)"
      2027-03-01,103,Cy Cole,4,as_listed,orchestra,,0.00,"booking 3 (single, Cy Cole)"
      2027-03-02,305,Ann Ash,5,upgrade,orchestra,,100.00,"upgrade to suite from booking 1 (single, Ann Ash)"
      2027-03-02,305,Ann Ash,5,upgrade,player,Ann Ash,150.00,"upgrade to suite from booking 1 (single, Ann Ash)"
      2027-03-02,102,Bo Birch,6,as_listed,orchestra,,100.00,"booking 2 (single, Bo Birch)"
      2027-03-02,104,Zed Young,7,decided,orchestra,,100.00,our lorry driver

      """)
}

// ---- Decisions that are refused ----

test "two rows can't decide the same amount" with scenarios {
  stays = ["1,twin,Ann Ash,3/1,3/3", "1,twin,Bo Birch,3/1,3/3"]
  lines = ["3/1,305,suite,Ann Ash,room,250.00", "3/2,305,suite,Ann Ash,room,250.00"]
  rows = [
    "pay,,,305,room,,Ann Ash,she asked for it",
    "dispute,3/2,,,room,Ann Ash,,the hotel had no twin left",
  ]
  expect run_with_decisions(stays, lines, rows) == refusal(
    "decisions.csv: line 3: line 2 already decides that amount of the charge on line 3 of the bill"
  )
}

test "a row is refused once the hotel has corrected its bill" with scenarios {
  stays = ["1,twin,Ann Ash,3/1,3/2", "1,twin,Bo Birch,3/1,3/2"]
  lines = ["3/1,305,suite,Ann Ash,room,250.00", "3/1,305,suite,Ann Ash,room,-110.00"]
  rows = ["dispute,,,305,room,,,the hotel had no twin left"]
  expect run_with_decisions(stays, lines, rows)
    == refusal("decisions.csv: line 2: no charge that this row covers has an amount to decide")
}

test "a fee for a room that was slept in can't be accepted" with scenarios {
  stays = ["1,single,Ann Ash,3/1,3/2", "2,single,Cy Cole,3/1,3/2"]
  lines = [
    "3/1,101,single,Ann Ash,room,100.00",
    "3/1,101,single,Ann Ash,unused,50.00",
    "3/1,,single,Cy Cole,unused,60.00",
  ]
  rows = ["accept,,,,unused,,,the hotel insists"]
  expect run_with_decisions(stays, lines, rows) == refusal(
    "decisions.csv: line 2: the charge on line 3 of the bill can't be accepted, since it's a fee for no empty booking"
  )
}

test "a false fee can't be accepted along with a fair one under its number" with scenarios {
  stays = ["1,single,Emil Novak,3/1,3/2", "2,single,Femi Ade,3/1,3/2"]
  lines = [
    "3/1,202,single,Emil Novak,room,100",
    "3/1,999,single,Emil Novak,unused,50",
    "3/1,999,single,Femi Ade,unused,50",
  ]
  rows = ["accept,,,999,unused,,,agreed with the front desk"]
  expect run_with_decisions(stays, lines, rows) == refusal(
    "decisions.csv: line 2: the charge on line 3 of the bill can't be accepted, since it's a fee for no empty booking"
  )
}

// ---- Write-offs ----

const quartet: List<Str> = [
  "A,single,Ana Kim,3/1,3/2",
  "B,single,Ben Ott,3/1,3/2",
  "C,twin,Cy Lee,3/1,3/2",
  "C,twin,Di Dunn,3/1,3/2",
]

const small_disputes: List<Str> = [
  "3/1,301,suite,KIM/ANA,room,252.00",
  "3/1,102,single,OTT/BEN,unused,51.25",
  "3/1,103,twin,LEE/CY & DUNN/DI,room,140.00",
  "3/1,410,,WEISS/UTE,extra,2.50",
  "3/1,103,,LEE/CY,extra,1.80",
]

fn run_quartet(lines: [Str], flags: Str, more_terms: Str = "") -> CommandResult {
  run_with_files(quartet, lines, [], flags, more_terms)
}

test "disputes up to the amount are written off, and one a cent above it isn't" with scenarios {
  lines = [
    "3/1,101,single,KIM/ANA,room,100.40",
    "3/1,102,single,OTT/BEN,room,105.00",
    "3/1,103,twin,LEE/CY,room,145.01",
  ]
  expect run_quartet(lines, "--write-off 5") == printed("""
    The orchestra owes  345.40
    Players owe           0.00
    To dispute            5.01
    The bill's total    350.41

    Charges to dispute
    Date        Room  Guest   Lines  Billed  Disputed  Why
    2027-03-01  103   LEE/CY  4      145.01      5.01  the agreed rate is 140.00

    Written off (5.40 in all)
    Date        Room  Guest    Lines  Billed  Amount  Why
    2027-03-01  101   KIM/ANA  2      100.40    0.40  the agreed rate is 100.00
    2027-03-01  102   OTT/BEN  3      105.00    5.00  the agreed rate is 100.00

    """)
  expect run_quartet(lines, "--write-off 0") == run_quartet(lines, "")
  expect run_quartet(lines, "--write-off 5,00") == run_quartet(lines, "--write-off 5")
}

test "rooms, fees and extras are written off, and players owe the same" with scenarios {
  expect run_quartet(small_disputes, "--write-off 2.50", half_fees) == printed("""
    The orchestra owes  295.75
    Players owe         151.80
    To dispute            0.00
    The bill's total    447.55

    What each player owes (the others owe nothing)
    Player     Owes  Date        Room  Amount  For
    Ana Kim  150.00
                     2027-03-01  301   150.00  upgrade to suite from booking A (single, Ana Kim)
    Cy Lee     1.80
                     2027-03-01  103     1.80  extra on line 6

    Written off (5.75 in all)
    Date        Room  Guest      Lines  Billed  Amount  Why
    2027-03-01  301   KIM/ANA    2      252.00    2.00  the agreed rate is 250.00
    2027-03-01  102   OTT/BEN    3       51.25    1.25  the agreed fee is 50.00
    2027-03-01  410   WEISS/UTE  5        2.50    2.50  it isn't for anyone on the rooming list

    """)
}

test "with --csv, a row that's written off keeps its place and its note" with scenarios {
  rows = ["dispute,,,301,room,,,the hotel had no single left"]
  expect run_with_decisions(quartet, small_disputes, rows, "--write-off 2.50 --csv") == printed("""
    date,room,guest,lines,finding,party,player,amount,note
    2027-03-01,301,KIM/ANA,2,upgrade,orchestra,,100.00,"upgrade to suite from booking A (single, Ana Kim)"
    2027-03-01,301,KIM/ANA,2,written_off,orchestra,,2.00,the agreed rate is 250.00
    2027-03-01,301,KIM/ANA,2,decided,disputed,,150.00,the hotel had no single left
    2027-03-01,102,OTT/BEN,3,unused,orchestra,,50.00,"fee for unused booking B (single, Ben Ott)"
    2027-03-01,102,OTT/BEN,3,written_off,orchestra,,1.25,the agreed fee is 50.00
    2027-03-01,103,LEE/CY & DUNN/DI,4,as_listed,orchestra,,140.00,"booking C (twin, Cy Lee & Di Dunn)"
    2027-03-01,410,WEISS/UTE,5,written_off,orchestra,,2.50,it isn't for anyone on the rooming list
    2027-03-01,103,LEE/CY,6,extra,player,Cy Lee,1.80,extra on line 6

    """)
}

// ---- What isn't written off ----

test "small lines that add up to more than the amount aren't written off" with scenarios {
  lines = [
    "3/1,101,single,KIM/ANA,room,100.00",
    "3/1,101,single,KIM/ANA,room,3.00",
    "3/1,101,single,KIM/ANA,room,3.00",
    "3/1,102,single,OTT/BEN,room,100.00",
    "3/1,103,twin,LEE/CY,room,140.00",
  ]
  expect run_quartet(lines, "--write-off 5") == printed("""
    The orchestra owes  340.00
    Players owe           0.00
    To dispute            6.00
    The bill's total    346.00

    Charges to dispute
    Date        Room  Guest    Lines  Billed  Disputed  Why
    2027-03-01  101   KIM/ANA  2 3 4  106.00      6.00  the agreed rate is 100.00

    """)
}

test "an amount that a decision moves isn't written off" with scenarios {
  lines = [
    "3/1,101,single,KIM/ANA,room,103.00",
    "3/1,102,single,LEE/CY,room,100.00",
    "3/1,103,twin,OTT/BEN & DUNN/DI,room,141.00",
    "3/1,101,,KIM/ANA,extra,2.00",
  ]
  rows = [
    "accept,,,101,room,,Ana Kim,asked for a balcony",
    "dispute,,,101,extra,,,the water was free",
  ]
  expect run_with_decisions(quartet, lines, rows, "--write-off 5") == printed("""
    The orchestra owes  341.00
    Players owe           3.00
    To dispute            2.00
    The bill's total    346.00

    What each player owes (the others owe nothing)
    Player   Owes  Date        Room  Amount  For
    Ana Kim  3.00
                   2027-03-01  101     3.00  asked for a balcony

    Charges to dispute
    Date        Room  Guest    Lines  Billed  Disputed  Why
    2027-03-01  101   KIM/ANA  5        2.00      2.00  the water was free

    Written off (1.00 in all)
    Date        Room  Guest              Lines  Billed  Amount  Why
    2027-03-01  103   OTT/BEN & DUNN/DI  4      141.00    1.00  the agreed rate is 140.00

    Room swaps
    Date        Room  Guest              Lines  Change
    2027-03-01  102   LEE/CY             3      single in place of booking B (single, Ben Ott)
    2027-03-01  103   OTT/BEN & DUNN/DI  4      twin in place of booking C (twin, Cy Lee & Di Dunn)

    Decisions
    Date        Room  Guest    Lines  Amount  From      To        Note
    2027-03-01  101   KIM/ANA  2        3.00  disputed  Ana Kim   asked for a balcony
    2027-03-01  101   KIM/ANA  5        2.00  players   disputed  the water was free

    """)
}

test "neither a credit nor free rooms that weren't given are written off" with scenarios {
  lines = [
    "3/1,101,single,KIM/ANA,room,101.00",
    "3/1,102,single,OTT/BEN,room,101.00",
    "3/1,103,twin,LEE/CY,room,140.00",
    "3/1,,,,free,-97.00",
    "3/1,410,,WEISS/UTE,extra,-2.00",
  ]
  expect run_quartet(lines, "--write-off 5", `"free_rooms": {"one_per": 2}`) == printed("""
    The orchestra owes  242.00
    Players owe           0.00
    To dispute            1.00
    The bill's total    243.00

    Charges to dispute
    Date        Room  Guest      Lines  Billed  Disputed  Why
    2027-03-01  410   WEISS/UTE  6       -2.00     -2.00  it isn't for anyone on the rooming list
                                                    3.00  1 free room night earned, billed at 100.00 with 97.00 credited

    Written off (2.00 in all)
    Date        Room  Guest    Lines  Billed  Amount  Why
    2027-03-01  101   KIM/ANA  2      101.00    1.00  the agreed rate is 100.00
    2027-03-01  102   OTT/BEN  3      101.00    1.00  the agreed rate is 100.00

    """)
}

test "neither a false fee nor one that's posted twice is written off" with scenarios {
  stays = [
    "1,single,Emil Novak,3/1,3/2",
    "2,single,Femi Ade,3/1,3/2",
    "3,single,Carl Berg,3/1,3/2",
    "4,single,Dana Roth,3/1,3/2",
  ]
  lines = [
    "3/1,202,single,Emil Novak,room,100",
    "3/1,999,single,Emil Novak,unused,50",
    "3/1,999,single,Femi Ade,unused,50",
    "3/1,999,single,Carl Berg,unused,50",
    "3/1,,single,Dana Roth,unused,50",
    "3/1,,single,Dana Roth,unused,50",
  ]
  expect run_with_files(stays, lines, [], "--write-off 100", half_fees) == printed("""
    The orchestra owes  250.00
    Players owe           0.00
    To dispute          100.00
    The bill's total    350.00

    Charges to dispute
    Date        Room  Guest       Lines  Billed  Disputed  Why
    2027-03-01  999   Emil Novak  3       50.00     50.00  unused fee for a room or guest billed as staying
    2027-03-01        Dana Roth   6 7    100.00     50.00  the agreed fee is 50.00

    """)
}

test "an extra that the hotel took back isn't written off" with scenarios {
  stays = ["1,single,Emil Novak,3/1,3/2"]
  lines = [
    "3/1,201,single,Emil Novak,room,100",
    "3/1,900,,SMITH/JO,extra,3",
    "3/1,900,,LEE/SAM,extra,4",
    "3/2,900,,SMITH/JO,extra,-3",
  ]
  expect run_with_files(stays, lines, [], "--write-off 5", half_fees) == printed("""
    The orchestra owes  104.00
    Players owe           0.00
    To dispute            0.00
    The bill's total    104.00

    Charges to dispute
    Date        Room  Guest     Lines  Billed  Disputed  Why
    2027-03-01  900   SMITH/JO  3        3.00      3.00  it isn't for anyone on the rooming list
    2027-03-02  900   SMITH/JO  5       -3.00     -3.00  it isn't for anyone on the rooming list

    Written off (4.00 in all)
    Date        Room  Guest    Lines  Billed  Amount  Why
    2027-03-01  900   LEE/SAM  4        4.00    4.00  it isn't for anyone on the rooming list

    """)
}
