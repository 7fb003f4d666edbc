// Moves that change the number of rooms.
import ./report
import ./samples { statement_of }

const ann_and_bo: List<Str> = ["A,twin,Ann Lee,3/1,3/2", "A,twin,Bo Kim,3/1,3/2"]
const even_split: List<Str> = ["3/1,101,single,Ann Lee,room,70", "3/1,102,single,Bo Kim,room,70"]

test "a split that costs nothing is the orchestra's" {
  expect report.text(statement_of(ann_and_bo, even_split)) == """
    The orchestra owes  140.00
    Players owe           0.00
    To dispute            0.00
    The bill's total    140.00

    Room swaps
    Date        Room  Guest    Lines  Change
    2027-03-01  101   Ann Lee  2      single for booking A (twin, Ann Lee & Bo Kim), at a price that another room balances
    2027-03-01  102   Bo Kim   3      single for booking A (twin, Ann Lee & Bo Kim), at a price that another room balances

    """
}
