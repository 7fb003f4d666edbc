// Players who are billed for more than one room in a night.
import ./report
import ./samples { statement_of }

const singles: List<Str> = ["A,single,Ann,3/1,3/2", "B,single,Bo,3/1,3/2", "C,single,Cy,3/1,3/2"]
const anns_two: List<Str> = ["3/1,101,single,Ann,room,100", "3/1,102,single,Ann,room,100"]
const shared_twin = "3/1,103,twin,Bo & Cy,room,140"

test "a second room doesn't take a booking from two players who share a twin" {
  expect report.text(statement_of(singles, anns_two + [shared_twin])) == """
    The orchestra owes  240.00
    Players owe           0.00
    To dispute          100.00
    The bill's total    340.00

    Charges to dispute
    Date        Room  Guest  Lines  Billed  Disputed  Why
    2027-03-01  102   Ann    3      100.00    100.00  no booking is left for this room

    Room swaps
    Date        Room  Guest    Lines  Change
    2027-03-01  103   Bo & Cy  4      twin in place of booking B (single, Bo) and booking C (single, Cy)

    """
}
