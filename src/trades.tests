import ./samples { outcome, statement_of }

const ann_and_bo: List<Str> = ["A,twin,Ann,3/1,3/2", "A,twin,Bo,3/1,3/2"]
const cy_and_di: List<Str> = ["C,single,Cy,3/1,3/2", "D,single,Di,3/1,3/2"]
const ed_and_flo: List<Str> = ["E,single,Ed,3/1,3/2", "F,single,Flo,3/1,3/2"]
const six: List<Str> = ann_and_bo + cy_and_di + ed_and_flo

const two_singles: List<Str> = ["3/1,101,single,Ann,room,100", "3/1,102,single,Bo,room,100"]
const traded: List<Str> = two_singles + ["3/1,103,twin,Cy & Di,room,140"]
const ed_and_flos_twin = "3/1,104,twin,Ed & Flo,room,140"
const half = `"unused": {"fee_percent": 50}`

// The test runs once for each order.
fn in_each_order(rows: [Str]) -> List<Str> {
  var left = copy rows
  List.filled_by(rows.size, _ => left.remove(each(0..left.size)))
}

test "a trade leaves a shared suite's upgrade as it is" {
  rows = in_each_order(traded + ["3/1,104,suite,Ed & Flo,room,250"])
  expect outcome(six, rows) == "orchestra 540, Ed 25, Flo 25"
}

test "two singles who trade with the roommates in a suite haven't upgraded" {
  list = ["A,suite,Ann,3/1,3/2", "A,suite,Bo,3/1,3/2"] + cy_and_di
  rows = two_singles + ["3/1,103,suite,Cy & Di,room,250"]
  expect outcome(list, in_each_order(rows)) == "orchestra 450"
  expect outcome(list + ed_and_flo, rows + [ed_and_flos_twin]) == "orchestra 590"
}

test "a player who's alone in a twin can't take the one that was traded" {
  rows = in_each_order(traded + ["3/1,104,twin,Ed,room,140"])
  expect outcome(six[..5], rows) == "orchestra 440, Ed 40"
}

test "a trade doesn't take the booking of a player who has a fee" {
  rows = traded + [ed_and_flos_twin, "3/1,,single,Flo,unused,50"]
  expect outcome(six, in_each_order(rows), half) == "orchestra 490, Ed 20, Flo 20"
}

test "a traded booking isn't empty, whatever fee names its player" {
  rows = traded + ["3/1,104,suite,Ed & Flo,room,250", "3/1,,single,Di,unused,50"]
  expect outcome(six, in_each_order(rows), half) == "orchestra 540, Ed 25, Flo 25, disputed 50"
}

test "a shared room doesn't take the place of a trade that names only one occupant" {
  rows = two_singles + ["3/1,103,twin,Cy,room,140", ed_and_flos_twin]
  expect outcome(six, in_each_order(rows)) == "orchestra 480"
}

test "if either of two players could have traded, the one who upgraded last night still has" {
  list = ["A,suite,Ann,3/1,3/3", "B,single,Bo,3/1,3/3", "C,single,Cy,3/1,3/3"]
  first: List<Str> = [
    "3/1,101,suite,Ann,room,250", "3/1,102,single,Bo,room,100", "3/1,103,suite,Cy,room,250",
  ]
  second: List<Str> = [
    "3/2,101,suite,Bo,room,250", "3/2,102,single,Ann,room,100", "3/2,103,suite,Cy,room,250",
  ]
  expect outcome(list, first + in_each_order(second)) == "orchestra 900, Cy 300"
}

test "a shared room, which can stand by itself, leaves the twin to a trade that can't" {
  list = six + ["G,suite,Gus,3/1,3/2", "G,suite,Hal,3/1,3/2"]
  rows = ["3/1,103,twin,Cy & Gus,room,140", "3/1,105,suite,Di & Hal,room,250", ed_and_flos_twin]
  expect outcome(list, in_each_order(two_singles + rows)) == "orchestra 730"
}

test "a fee is believed if a player whom the bill doesn't name leaves the trade in doubt" {
  rows = traded + ["3/1,,single,Di,unused,50"]
  expect outcome(six[..5], in_each_order(rows), half) == "orchestra 390"
}

// A room with no name could be anyone's, so these trades aren't sure, and are left to the pairing.
const gus = "G,single,Gus,3/1,3/2"
const unnamed_single = "3/1,105,single,,room,100"

test "a trade that isn't sure doesn't hold back someone else's shared room" {
  rows = in_each_order(traded + ["3/1,104,suite,Ed & Flo,room,250", unnamed_single])
  expect outcome(six + [gus], rows) == "orchestra 640, Ed 25, Flo 25"
}

test "nor is it taken for a split and a shared room's upgrade" {
  list = ["A,suite,Ann,3/1,3/2", "A,suite,Bo,3/1,3/2", gus] + cy_and_di
  rows = in_each_order(two_singles + ["3/1,103,suite,Cy & Di,room,250", unnamed_single])
  expect outcome(list, rows) == "orchestra 550"
}
