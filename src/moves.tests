// Splits, shared rooms and other regroupings. What a dearer split costs is in splits.tests.
import random
import ./drawing { Amounts, PlainRoom, Room, amounts_of, book, charge_room, room_row }
import ./money { Money }
import ./report
import ./rooming { Player }
import ./samples {
  bill_of, half_fees, outcome, sheet, statement_of, with_allowances, with_free_nights,
}
import ./statement
import ./terms

const ann_and_bo: List<Str> = ["A,twin,Ann Lee,3/1,3/2", "A,twin,Bo Kim,3/1,3/2"]
const with_cy: List<Str> = ann_and_bo + ["C,single,Cy Fox,3/1,3/2"]
const with_cy_and_di: List<Str> = with_cy + ["D,single,Di Orr,3/1,3/2"]
const even_split: List<Str> = ["3/1,101,single,Ann Lee,room,70", "3/1,102,single,Bo Kim,room,70"]
const cys_fee = "3/1,,single,Cy Fox,unused,50"
const anns_fee = "3/1,,twin,Ann Lee,unused,70"

// ---- What a split is, and what it costs ----

test "a split that costs nothing is the orchestra's" {
  expect report.text(statement_of(ann_and_bo, even_split)) == """
    The orchestra owes  140.00
    Players owe           0.00
    To dispute            0.00
    The bill's total    140.00

    Room swaps
    Date        Room  Guest    Lines  Change
    2027-03-01  101   Ann Lee  2      single for booking A (twin, Ann Lee & Bo Kim), at a price that another room balances
    2027-03-01  102   Bo Kim   3      single for booking A (twin, Ann Lee & Bo Kim), at a price that another room balances

    """
}

test "a split that costs less holds each room to its type's rate, if it has one" {
  bo = "3/1,102,single,Bo Kim,room,20"
  expect outcome(ann_and_bo, ["3/1,101,single,Ann Lee,room,120", bo]) == "orchestra 140"
  expect outcome(ann_and_bo, ["3/1,101,single,Ann Lee,room,110", bo])
    == "orchestra 120, disputed 10"
  expect outcome(ann_and_bo, ["3/1,101,{each("loft", "")},Ann Lee,room,110", bo]) == "orchestra 130"
}

test "a split that costs more is an upgrade" {
  rows = ["3/1,101,twin,Ann Lee,room,140", "3/1,102,single,Bo Kim,room,100"]
  expect outcome(ann_and_bo, rows) == "orchestra 140, Bo Kim 100"
  expect statement_of(ann_and_bo, rows).entries.map(entry => entry.finding) == [:upgrade, :upgrade]
  expect outcome(ann_and_bo, ["3/1,101,twin,Ann Lee,room,70.01", even_split[1]])
    == "orchestra 140, Bo Kim 0.01"
}

test "a split's saving doesn't excuse an overcharge" {
  expect outcome(with_cy, even_split + ["3/1,103,single,Cy Fox,room,170"])
    == "orchestra 240, disputed 70"
}

test "a split needn't name every roommate, and may spell one in two ways" {
  expect outcome(ann_and_bo + ["A,twin,Cy Fox,3/1,3/2"], even_split) == "orchestra 140"
  expect outcome(ann_and_bo, even_split + ["3/1,101,,LEE/ANN,room,0"]) == "orchestra 140"
}

test "a player who's billed twice hasn't split up" {
  rows = ["3/1,101,twin,Ann Lee,room,70", "3/1,102,single,Ann Lee,room,70"]
  expect report.text(statement_of(ann_and_bo, rows)) == """
    The orchestra owes   70.00
    Players owe           0.00
    To dispute           70.00
    The bill's total    140.00

    Charges to dispute
    Date        Room  Guest    Lines  Billed  Disputed  Why
    2027-03-01  102   Ann Lee  3       70.00     70.00  no booking is left for this room

    """
}

test "rooms that name a player twice, nobody or anyone else aren't a split" {
  list = ann_and_bo + ["B,single,Cy Fox,3/5,3/6"]
  guest = each("Ann Lee", "Ann Lee & Bo Kim", "", "Bo Kim & Zed", "Bo Kim & Cy Fox")
  result = statement_of(list, ["3/1,101,twin,Ann Lee,room,70", "3/1,102,single,{guest},room,70"])
  expect (result.orchestra(), result.disputed()) == (70, 70)
  expect result.entries.count(entry => entry.finding == :unbooked) == 1
}

// ---- A split leaves other players' bookings to them ----

test "a split is followed though there's an empty booking, whatever else is disputed" {
  entries = statement_of(with_cy, even_split + ["3/1,103,twin,Zed,room,140"]).entries
  expect entries.map(entry => entry.finding) == [:balanced, :balanced, :stranger]
}

test "a split gives back a booking that it had taken from another player" {
  expect outcome(with_cy, even_split + ["3/1,103,suite,Cy Fox,room,250"])
    == "orchestra 240, Cy Fox 150"
  expect outcome(with_cy, even_split + ["3/1,103,twin,Cy Fox,room,140"])
    == "orchestra 240, Cy Fox 40"
}

test "a split leaves a no-show's booking to its fee" {
  expect report.text(statement_of(with_cy, even_split + [cys_fee], half_fees)) == """
    The orchestra owes  190.00
    Players owe           0.00
    To dispute            0.00
    The bill's total    190.00

    Room swaps
    Date        Room  Guest    Lines  Change
    2027-03-01  101   Ann Lee  2      single for booking A (twin, Ann Lee & Bo Kim), at a price that another room balances
    2027-03-01  102   Bo Kim   3      single for booking A (twin, Ann Lee & Bo Kim), at a price that another room balances

    """
}

test "a fee that's disputed or waived doesn't keep a split in other players' bookings" {
  result = statement_of(with_cy_and_di, even_split + [anns_fee], each("", with_free_nights(1)))
  expect result.entries.map(entry => entry.finding) == [:balanced, :balanced, :slept_in]
}

test "a trade with a shared room doesn't keep a split in a no-show's booking" {
  list = singles + [
    "C,single,Cy Fox,3/1,3/2",
    "D,triple,Di,3/1,3/2",
    "D,triple,Ed,3/1,3/2",
    "D,triple,Flo,3/1,3/2",
  ]
  rows = [
    "3/1,101,single,Di,room,60",
    "3/1,102,single,Ed,room,60",
    "3/1,103,single,Flo,room,60",
    "3/1,104,triple,Ann & Bo,room,180",
    cys_fee,
  ]
  expect outcome(list, rows, half_fees) == "orchestra 410"
}

test "a split doesn't charge a player who has left for the room that's kept in their name" {
  list = [
    "A,twin,Ann Lee,3/2,3/3",
    "A,twin,Bo Kim,3/2,3/3",
    "C,twin,Cy Fox,3/1,3/2",
    "C,twin,Di Orr,3/1,3/3",
  ]
  rows = [
    "3/1,103,twin,Cy Fox,room,140",
    "3/2,103,twin,Cy Fox,room,140",
    "3/2,101,single,Ann Lee,room,70",
    "3/2,102,single,Bo Kim,room,70",
  ]
  expect report.text(statement_of(list, rows, half_fees)) == """
    The orchestra owes  420.00
    Players owe           0.00
    To dispute            0.00
    The bill's total    420.00

    Room swaps
    Date        Room  Guest    Lines  Change
    2027-03-02  101   Ann Lee  4      single for booking A (twin, Ann Lee & Bo Kim), at a price that another room balances
    2027-03-02  102   Bo Kim   5      single for booking A (twin, Ann Lee & Bo Kim), at a price that another room balances

    """
}

test "a split doesn't change which room of a double charge is disputed" {
  list = ["A,twin,Ann,3/2,3/3", "A,twin,Bo,3/2,3/3", "C,single,Cy,3/1,3/4"]
  split: List<Str> = ["3/2,101,single,Ann,room,70", "3/2,102,single,Bo,room,70"]
  own = [1, 2, 3].map(day => "3/{day},103,single,Cy,room,100")
  doubled = [2, 3].map(day => "3/{day},104,single,Cy,room,90")
  rows = each(own + doubled, doubled + own)
  expect outcome(list, split + rows) == "orchestra 440, disputed 180"
}

// ---- What holds a split back ----

test "a split isn't followed if another room needs its booking" {
  expect outcome(ann_and_bo, even_split + ["3/1,103,twin,,room,140"])
    == "orchestra 140, disputed 140"
}

test "a split takes empty bookings if a fee is accepted for its own" {
  result = statement_of(with_cy_and_di, even_split + [anns_fee], half_fees)
  expect result.entries.map(entry => entry.finding) == [:swap, :swap, :unused]
  expect result.orchestra() == 210
}

test "a split takes other bookings if another room has traded into its own" {
  agreed = terms.parse(`{"rates": {"single": 100, "twin": 140, "double": 120}}`)
  list = rooming.parse(
    sheet("room,type,name,arrive,depart", with_cy + ["D,double,Di Orr,3/1,3/2"]),
    agreed,
  )
  rows = [
    "3/1,101,single,Ann Lee,room,60",
    "3/1,102,double,Bo Kim,room,60",
    "3/1,103,twin,Cy Fox,room,140",
  ]
  expect report.text(statement.reconcile(agreed, list, bill_of(list, rows))) == """
    The orchestra owes  260.00
    Players owe           0.00
    To dispute            0.00
    The bill's total    260.00

    Room swaps
    Date        Room  Guest    Lines  Change
    2027-03-01  101   Ann Lee  2      single in place of booking C (single, Cy Fox)
    2027-03-01  102   Bo Kim   3      double in place of booking D (double, Di Orr)
    2027-03-01  103   Cy Fox   4      twin in place of booking A (twin, Ann Lee & Bo Kim)

    """
}

test "roommates who take two singles have traded with two who share their twin" {
  entries = statement_of(with_cy_and_di, even_split + ["3/1,103,twin,Cy & Di,room,140"]).entries
  expect entries.map(entry => entry.finding) == [:swap, :swap, :swap]
  expect entries[2].booking?.room == "A"
}

test "a trade that looks like a split stays a trade, though a double charge wants a booking" {
  list = [
    "A,suite,Ann,3/1,3/2", "A,suite,Bo,3/1,3/2", "C,single,Cy,3/1,3/2", "D,single,Di,3/1,3/2",
    "E,single,Ed,3/1,3/2",
  ]
  rows = [
    "3/1,101,single,Ann,room,100", "3/1,102,single,Bo,room,100", "3/1,103,suite,Cy,room,250",
    "3/1,104,single,Ed,room,100", "3/1,105,single,Ed,room,100",
  ]
  expect outcome(list, rows) == "orchestra 550, disputed 100"
}

test "a trade holds back only its own split" {
  list = with_cy_and_di + ["E,triple,Ed,3/1,3/2", "E,triple,Flo,3/1,3/2", "F,suite,Gus,3/1,3/2"]
  rows = even_split + [
    "3/1,103,twin,Cy,room,140", "3/1,104,triple,Ed,room,90", "3/1,105,suite,Flo,room,90",
    "3/1,,suite,Gus,unused,125",
  ]
  expect statement_of(list, rows, half_fees).entries.map(entry => entry.finding)
    == [:swap, :swap, :swap, :balanced, :balanced, :unused]
}

test "a split that costs more than its booking may take an empty one" {
  rows = ["3/1,101,twin,Ann Lee,room,140", "3/1,102,single,Bo Kim,room,100", cys_fee]
  expect report.text(statement_of(with_cy, rows, half_fees)) == """
    The orchestra owes  240.00
    Players owe           0.00
    To dispute           50.00
    The bill's total    290.00

    Charges to dispute
    Date        Room  Guest   Lines  Billed  Disputed  Why
    2027-03-01        Cy Fox  4       50.00     50.00  unused fee with no empty booking left for it

    Room swaps
    Date        Room  Guest   Lines  Change
    2027-03-01  102   Bo Kim  3      single in place of booking C (single, Cy Fox)

    """
}

test "a split with a room at 0 takes an empty booking, since that may be a free room" {
  rows = ["3/1,101,twin,Ann Lee,room,140", "3/1,102,single,Bo Kim,room,0"]
  expect report.text(statement_of(with_cy, rows, half_fees + `, "free_rooms": {"one_per": 1}`))
    == """
      The orchestra owes  140.00
      Players owe           0.00
      To dispute            0.00
      The bill's total    140.00

      Room swaps
      Date        Room  Guest   Lines  Change
      2027-03-01  102   Bo Kim  3      single in place of booking C (single, Cy Fox)

      """
}

// ---- What a shared room is, and what it costs ----

const singles: List<Str> = ["A,single,Ann Lee,3/1,3/2", "B,single,Bo Kim,3/1,3/2"]
const shared_twin = "3/1,101,twin,Ann Lee & Bo Kim,room,140"
const bos_fee = "3/1,,single,Bo Kim,unused,50"

fn upgraded(orchestra: Int) -> Text { "orchestra {orchestra}, Ann Lee 20, Bo Kim 20" }

test "players who share a room for less than was booked owe nothing" {
  expect report.text(statement_of(singles, [shared_twin])) == """
    The orchestra owes  140.00
    Players owe           0.00
    To dispute            0.00
    The bill's total    140.00

    Room swaps
    Date        Room  Guest             Lines  Change
    2027-03-01  101   Ann Lee & Bo Kim  2      twin in place of booking A (single, Ann Lee) and booking B (single, Bo Kim)

    """
}

test "a shared room is an upgrade only above the sum of its bookings" {
  expect report.text(statement_of(singles, ["3/1,101,suite,Ann Lee & Bo Kim,room,250"])) == """
    The orchestra owes  200.00
    Players owe          50.00
    To dispute            0.00
    The bill's total    250.00

    What each player owes (the others owe nothing)
    Player    Owes  Date        Room  Amount  For
    Ann Lee  25.00
                    2027-03-01  101    25.00  upgrade to suite from booking A (single, Ann Lee) and booking B (single, Bo Kim)
    Bo Kim   25.00
                    2027-03-01  101    25.00  upgrade to suite from booking A (single, Ann Lee) and booking B (single, Bo Kim)

    """
}

test "a shared room is held to its agreed rate, unless it costs just what was booked" {
  expect outcome(singles, ["3/1,101,twin,Bo Kim & Ann Lee,room,150"])
    == "orchestra 140, disputed 10"
  expect outcome(singles, ["3/1,101,suite,Bo Kim & Ann Lee,room,260"])
    == "orchestra 200, Bo Kim 25, Ann Lee 25, disputed 10"
  room_type = each("single", "twin", "loft", "")
  expect outcome(singles, ["3/1,101,{room_type},Bo Kim & Ann Lee,room,200"]) == "orchestra 200"
}

test "a room that doesn't name all who share it, or names a stranger, stays an upgrade" {
  expect outcome(singles, ["3/1,101,twin,Ann Lee,room,140"]) == "orchestra 100, Ann Lee 40"
  expect outcome(singles, ["3/1,101,twin,Ann Lee & Bo Kim & Zed,room,140"]) == upgraded(100)
  two_twins = ann_and_bo + ["C,twin,Cy Fox,3/1,3/2"]
  expect outcome(two_twins, ["3/1,101,triple,Ann Lee & Cy Fox,room,180"])
    == "orchestra 140, Ann Lee 20, Cy Fox 20"
}

// ---- What holds a shared room back ----

test "a shared room stays an upgrade if another room needs one of its bookings" {
  expect outcome(singles, [shared_twin, "3/1,102,single,,room,100"]) == upgraded(200)
}

test "a shared room stays an upgrade if a fee is accepted for one of its bookings" {
  expect report.text(statement_of(singles, [shared_twin, bos_fee], half_fees)) == """
    The orchestra owes  150.00
    Players owe          40.00
    To dispute            0.00
    The bill's total    190.00

    What each player owes (the others owe nothing)
    Player    Owes  Date        Room  Amount  For
    Ann Lee  20.00
                    2027-03-01  101    20.00  upgrade to twin from booking A (single, Ann Lee)
    Bo Kim   20.00
                    2027-03-01  101    20.00  upgrade to twin from booking A (single, Ann Lee)

    """
  list = singles + ["C,suite,Cy Fox,3/1,3/2"]
  expect outcome(list, [shared_twin, "3/1,,single,,unused,50"], half_fees) == upgraded(150)
}

test "a fee that's disputed, or that another empty booking explains, holds back no shared room" {
  expect outcome(singles, [shared_twin, bos_fee]) == "orchestra 140, disputed 50"
  expect outcome(singles, [shared_twin, "3/1,101,single,,unused,50"], half_fees)
    == "orchestra 140, disputed 50"
  cy: List<Str> = ["C,single,Cy Fox,3/1,3/2"]
  expect outcome(
    each(singles + cy, cy + singles),
    [shared_twin, "3/1,,single,,unused,50"],
    half_fees,
  ) == "orchestra 190"
}

test "a fee that falls on a free unused night holds back no shared room" {
  expect outcome(singles, [shared_twin, bos_fee], with_free_nights(1))
    == "orchestra 140, disputed 50"

  // The empty booking still uses up the free night, so the next fee is due.
  rows = [shared_twin, bos_fee, "3/2,,suite,Cy Fox,unused,125"]
  expect outcome(singles + ["C,suite,Cy Fox,3/2,3/3"], rows, with_free_nights(1))
    == "orchestra 265, disputed 50"

  // An empty booking that wasn't charged for takes the free night, so this fee is accepted.
  expect outcome(singles + ["C,suite,Cy Fox,3/2,3/3"], rows[..2], with_free_nights(1))
    == upgraded(150)
}

test "a fee holds back only its own move, even if a split had taken its booking" {
  list = singles + ["C,triple,Cy,3/1,3/2", "C,triple,Di,3/1,3/2", "C,triple,Ed,3/1,3/2"]
  rows = [shared_twin, bos_fee, "3/1,102,,Cy,room,60", "3/1,103,,Di,room,60", "3/1,104,,Ed,room,60"]
  expect outcome(list, rows, half_fees) == upgraded(330)
}

test "a shared room is followed though a split seemed to balance its price" {
  list = singles + ["C,triple,Cy,3/1,3/2", "C,triple,Di,3/1,3/2"]
  rows = [shared_twin, "3/1,102,triple,Cy,room,140", "3/1,103,triple,Di,room,40"]
  expect outcome(list, rows) == "orchestra 320"
}

test "a shared room is followed though a split that had no need to be would take its booking" {
  list = [
    "A,triple,Ann,3/1,3/2", "B,single,Bo,3/1,3/2", "C,twin,Cy,3/1,3/2",
    "D,twin,Di,3/1,3/2", "D,twin,Ed,3/1,3/2", "E,twin,Flo,3/1,3/2", "E,twin,Gus,3/1,3/2",
    "F,twin,Hal,3/1,3/2", "F,twin,Ida,3/1,3/2", "G,triple,Jo,3/1,3/2",
    "H,triple,Kit,3/1,3/2", "I,single,Lu,3/1,3/2",
  ]
  rows = [
    "3/1,101,suite,Ed,room,70",
    "3/1,107,triple,Kit & Lu,room,180",
    "3/1,102,triple,Di,room,70",
    "3/1,104,twin,Gus,room,90",
    "3/1,108,triple,Jo,room,180",
    "3/1,100,triple,Ann & Bo & Cy,room,420",
    "3/1,106,,Ida,room,40",
    "3/1,105,triple,Hal,room,100",
    "3/1,103,suite,Flo,room,50",
  ]
  expect outcome(list, rows) == "orchestra 1200"
}

// ---- Other regroupings ----

const triples: List<Str> = [
  "A,triple,Ann Lee,3/1,3/2",
  "A,triple,Bo Kim,3/1,3/2",
  "A,triple,Cy Fox,3/1,3/2",
  "B,triple,Di Orr,3/1,3/2",
  "B,triple,Ed Roy,3/1,3/2",
  "B,triple,Flo Day,3/1,3/2",
]

const three_twins: List<Str> = [
  "3/1,101,twin,Ann Lee & Bo Kim,room,120",
  "3/1,102,twin,Di Orr & Cy Fox,room,120",
  "3/1,103,twin,Ed Roy & Flo Day,room,120",
]

test "two triples become three twins at the same cost" {
  expect report.text(statement_of(triples, three_twins)) == """
    The orchestra owes  360.00
    Players owe           0.00
    To dispute            0.00
    The bill's total    360.00

    Room swaps
    Date        Room  Guest             Lines  Change
    2027-03-01  101   Ann Lee & Bo Kim  2      twin for booking A (triple, Ann Lee & Bo Kim & Cy Fox), at a price that another room balances
    2027-03-01  102   Di Orr & Cy Fox   3      twin for booking A (triple, Ann Lee & Bo Kim & Cy Fox) and booking B (triple, Di Orr & Ed Roy & Flo Day), at a price that another room balances
    2027-03-01  103   Ed Roy & Flo Day  4      twin for booking B (triple, Di Orr & Ed Roy & Flo Day), at a price that another room balances

    """
}

test "a regrouping isn't followed at another cost, or with a player left unnamed" {
  last = each(
    "3/1,103,twin,Ed Roy & Flo Day,room,119.99",
    "3/1,103,twin,Ed Roy & Flo Day,room,120.01",
    "3/1,103,twin,Ed Roy,room,120",
  )
  findings = statement_of(triples, three_twins[..2] + [last]).entries.map(entry => entry.finding)
  expect findings.has(:unbooked) and not findings.has(:balanced)
}

test "two triples in three twins leave a no-show's booking to its fee" {
  list = triples + ["C,twin,Gus Ito,3/1,3/2", "C,twin,Hal Poe,3/1,3/2"]
  rows = [
    three_twins[0],
    "3/1,102,twin,Cy Fox & Di Orr,room,120",
    three_twins[2],
    "3/1,,twin,Gus Ito,unused,70",
  ]
  expect report.text(statement_of(list, rows, half_fees)) == """
    The orchestra owes  430.00
    Players owe           0.00
    To dispute            0.00
    The bill's total    430.00

    Room swaps
    Date        Room  Guest             Lines  Change
    2027-03-01  101   Ann Lee & Bo Kim  2      twin for booking A (triple, Ann Lee & Bo Kim & Cy Fox), at a price that another room balances
    2027-03-01  102   Cy Fox & Di Orr   3      twin for booking A (triple, Ann Lee & Bo Kim & Cy Fox) and booking B (triple, Di Orr & Ed Roy & Flo Day), at a price that another room balances
    2027-03-01  103   Ed Roy & Flo Day  4      twin for booking B (triple, Di Orr & Ed Roy & Flo Day), at a price that another room balances

    """
}

const six_in_twins: List<Str> = ann_and_bo + [
  "B,twin,Cy,3/1,3/2", "B,twin,Di,3/1,3/2", "C,twin,Ed,3/1,3/2", "C,twin,Flo,3/1,3/2",
  "D,single,Gus,3/1,3/2",
]

const overcharge = "3/1,104,single,Gus,room,115"

test "a move that keeps the number of rooms and the cost isn't spoiled by the rest of the night" {
  rows = [
    "3/1,101,suite,Ann & Bo & Cy & Ed,room,220",
    "3/1,102,single,Di,room,100",
    "3/1,103,single,Flo,room,100",
  ]
  expect outcome(six_in_twins[..6], rows) == "orchestra 420"
  expect outcome(six_in_twins, rows + [overcharge]) == "orchestra 520, disputed 15"
  expect outcome(six_in_twins, rows) == "orchestra 420"
}

test "a move that keeps the number of rooms and the cost makes no upgrade of someone else's trade" {
  list = ann_and_bo + ["B,single,Cy,3/1,3/2", "C,single,Di,3/1,3/2", "D,triple,Ed,3/1,3/2"]
  regrouped: List<Str> = ["3/1,101,triple,Bo & Cy,room,140", "3/1,102,twin,Ann,room,100"]
  traded: List<Str> = ["3/1,103,triple,Di,room,180", "3/1,104,single,Ed,room,100"]
  gus = "3/1,105,single,Gus,room,115"
  expect outcome(
    list + ["E,single,Gus,3/1,3/2"],
    each(regrouped + traded, traded + regrouped) + [gus],
  ) == "orchestra 620, disputed 15"
}

test "an ordinary trade is reported as one, and a free room in it pays for nothing" {
  rows = ["3/1,101,twin,Ann & Cy,room,140", "3/1,102,twin,Bo & Di,room,140"]
  findings = statement_of(six_in_twins, rows + [overcharge]).entries.map(entry => entry.finding)
  expect findings == [:swap, :swap, :as_listed]
  expect outcome(six_in_twins, ["3/1,101,twin,Ann & Cy,room,280", "3/1,102,twin,Bo & Di,room,0"])
    == "orchestra 140, disputed 140"
}

// ---- How moves count towards free rooms and free unused nights ----

test "a split counts as one room towards free rooms, and other disputes make no difference" {
  list = with_cy + ["D,single,Di Orr,3/1,3/2"]
  rows = even_split + ["3/1,103,single,Cy Fox,room,115", "3/1,104,single,Di Orr,room,100"]
  expect report.text(statement_of(list, rows, `"free_rooms": {"one_per": 2}`)) == """
    The orchestra owes  240.00
    Players owe           0.00
    To dispute          115.00
    The bill's total    355.00

    Charges to dispute
    Date        Room  Guest   Lines  Billed  Disputed  Why
    2027-03-01  103   Cy Fox  4      115.00     15.00  the agreed rate is 100.00
                                               100.00  1 free room night earned, billed at 100.00 with 0.00 credited

    Room swaps
    Date        Room  Guest    Lines  Change
    2027-03-01  101   Ann Lee  2      single for booking A (twin, Ann Lee & Bo Kim), at a price that another room balances
    2027-03-01  102   Bo Kim   3      single for booking A (twin, Ann Lee & Bo Kim), at a price that another room balances

    """
  expect outcome(list, rows, `"free_rooms": {"one_per": 3}`) == "orchestra 340, disputed 15"
}

test "a split counts once on each night, at the price of all its rooms" {
  list = ["A,twin,Ann Lee,3/1,3/3", "A,twin,Bo Kim,3/1,3/3"]
  rows = even_split + ["3/2,101,single,Ann Lee,room,70", "3/2,102,single,Bo Kim,room,60"]
  expect outcome(list, rows, `"free_rooms": {"one_per": 1}`) == "orchestra 140, disputed 130"
  expect outcome(list, rows, `"free_rooms": {"one_per": 1, "counted": "night"}`) == "orchestra 270"
}

test "a split counts as one room towards free unused nights" {
  list = ann_and_bo + ["C,single,Cy Fox,3/2,3/4"]
  rows = even_split + ["3/2,,single,Cy Fox,unused,50", "3/3,,single,Cy Fox,unused,50"]
  expect outcome(list, rows, with_free_nights(1)) == "orchestra 190, disputed 50"
}

test "a cheaper split leaves a booking empty, and that uses up a free unused night" {
  rows = [
    "3/1,101,single,Ann Lee,room,60",
    "3/1,102,single,Bo Kim,room,60",
    "3/1,,single,Di Orr,unused,50",
  ]
  expect report.text(statement_of(with_cy_and_di, rows, with_free_nights(1))) == """
    The orchestra owes  170.00
    Players owe           0.00
    To dispute            0.00
    The bill's total    170.00

    Room swaps
    Date        Room  Guest    Lines  Change
    2027-03-01  101   Ann Lee  2      single for booking A (twin, Ann Lee & Bo Kim), at a price that another room balances
    2027-03-01  102   Bo Kim   3      single for booking A (twin, Ann Lee & Bo Kim), at a price that another room balances

    """
}

test "a shared room is one room slept in, and leaves its other booking empty" {
  list = singles + ["C,suite,Cy Fox,3/1,3/2"]
  rows = [shared_twin, "3/1,102,suite,Cy Fox,room,250"]
  expect outcome(list, rows, `"free_rooms": {"one_per": 1}`) == "orchestra 250, disputed 140"
  expect outcome(list, rows, `"free_rooms": {"one_per": 2}`) == "orchestra 390"
  fee = [shared_twin, "3/1,,suite,Cy Fox,unused,125"]
  expect outcome(list, fee, with_free_nights(1)) == "orchestra 265"
  expect outcome(list, fee, with_free_nights(2)) == "orchestra 140, disputed 125"
}

test "a regrouping counts for its rooms or its bookings, whichever are fewer, at an even price" {
  one_per_one = `"free_rooms": {"one_per": 1}`
  expect outcome(triples, three_twins, one_per_one) == "orchestra 180, disputed 180"

  list = ann_and_bo + ["B,twin,Cy,3/1,3/2", "B,twin,Di,3/1,3/2", "C,twin,Ed,3/1,3/2"]
  rows = ["3/1,101,suite,Ann & Bo & Cy,room,249.99", "3/1,102,triple,Di & Ed,room,170.01"]
  expect outcome(list, rows) == "orchestra 420"
  expect outcome(list, rows, one_per_one) == "orchestra 210, disputed 210"
  expect outcome(list, rows, `"free_rooms": {"one_per": 2}`) == "orchestra 420"
}

// ---- Drawn nights ----

// One night as it really happened: the two files, and what should come of them.
type Model {
  rng: random.Rng,
  list: List<Text> = [],
  bill: List<Text> = [],
  orchestra: Money = 0,
  owed: Map<Player, Money> = Map(),
  disputed: Money = 0,
}

// Books this many rooms of any type, and returns the players of each and their total rate.
fn Model.book_several(edit self, count: Int) -> (List<List<Player>>, Money) {
  rooms = List.filled_by(count, _ => Room.all[@rng.below(3)])
  (rooms.map(room => book(edit @list, room)), rooms.sum(room => room.rate))
}

// Spreads the players over rooms of any type, whose prices are in tens and add up to the total. A
// booking's first player joins the last one of the booking before, so that it's all one move.
fn Model.regroup(edit self, bookings: [List<Player>], total: Money, max_rooms: Int) {
  var parties = List<List<Player>>()
  for players in bookings {
    for bed, player in players {
      if bed > 0 or parties.is_empty() { parties.push([]) }
      parties[parties.size - 1].push(player)
    }
  }

  @rng.shuffle(edit parties)
  var rooms = List.filled_by(min(parties.size, max_rooms), at => copy parties[at])
  for party in parties[rooms.size..] { rooms[@rng.below(rooms.size)].extend(party) }

  // Among as many rooms as were booked, one at 0 would be a free room and not part of the price.
  least: Money = if rooms.size == bookings.size { 10 } else { 0 }
  var prices = List.filled(rooms.size, least)
  for _ in 0..(total - prices.sum()).units / 1000 { prices[@rng.below(rooms.size)] += 10 }
  for at, guests in rooms {
    charge_room(
      edit @bill,
      ["single", "twin", "triple", "suite", "loft", ""][@rng.below(6)],
      guests,
      prices[at],
    )
  }

  @orchestra += total
}

type Story =
  | trades(PlainRoom)
  | overcharged(PlainRoom)
  | upgrades
  | splits(is_triple: Bool)
  | shares_at_booked_cost
  | shares_for_less
  | regroups

// The odd cents keep an overcharge or an upgrade from being balanced by chance.
test "a move that adds no cost is the orchestra's, whatever else happens that night" (
  stories: List<Story>,
  seed: u64,
) {
  var model = Model { rng: random.new(seed) }, traded = List<Room>(), traders = List<Player>()
  for story in stories.first_items(20) {
    match story {
      :trades(room) => {
        traded.push(room)
        traders.append(book(edit model.list, room))
        model.orchestra += room.rate
      }
      :overcharged(room) => {
        charge_room(edit model.bill, room.name, book(edit model.list, room)[..1], room.rate + 0.01)
        model.orchestra += room.rate
        model.disputed += 0.01
      }
      :upgrades => {
        players = book(edit model.list, :single)
        charge_room(edit model.bill, "suite", players, 249.03)
        model.orchestra += 100
        model.owed[players[0]] = 149.03
      }
      :splits(is_triple) => {
        room: Room = if is_triple { :triple } else { :twin }
        model.regroup([book(edit model.list, room)], room.rate, max_rooms: 2 + model.rng.below(2))
      }
      :shares_at_booked_cost => {
        (bookings, rate) = model.book_several(2 + model.rng.below(2))
        model.regroup(bookings, rate, max_rooms: 1)
      }
      :shares_for_less => {
        room = Room.all[model.rng.below(3)]
        (bookings, _) = model.book_several(2 + model.rng.below(2))
        charge_room(edit model.bill, room.name, bookings.flat_map(players => players), room.rate)
        model.orchestra += room.rate
      }
      :regroups => {
        (bookings, rate) = model.book_several(2 + model.rng.below(3))
        model.regroup(bookings, rate, max_rooms: 2 + model.rng.below(4))
      }
    }
  }

  model.rng.shuffle(edit traders)
  for room in traded {
    charge_room(
      edit model.bill,
      room.name,
      traders.split_off(traders.size - room.beds)[..1],
      room.rate,
    )
  }

  model.rng.shuffle(edit model.bill)
  expect amounts_of(statement_of(model.list, model.bill))
    == (model.orchestra, model.owed, model.disputed)
}

// Moves at any price, with fees and unnamed rooms that compete for their bookings.
test "however the players regroup, no booking is paid for twice" (seed: u64) {
  var model = Model { rng: random.new(seed) }
  (bookings, booked) = model.book_several(2 + model.rng.below(4))
  var waiting = bookings.flat_map(players => players), total: Money = 0
  while not waiting.is_empty() {
    guests = waiting.split_off(max(waiting.size - 1 - model.rng.below(4), 0))
    room = Room.all[model.rng.below(3)]
    price = [room.rate, room.rate, 70, 40][model.rng.below(4)]
    charge_room(
      edit model.bill,
      room.name,
      if model.rng.below(8) == 0 { [] } else { guests },
      price,
    )
    total += price
    if model.rng.below(3) == 0 {
      model.bill.push("3/1,,,{[guests[0][..], ""][model.rng.below(2)]},unused,100")
      total += 100
    }
  }

  terms = "\"unused\": \{\"fee_percent\": 100, \"free_nights\": {model.rng.below(2)}}"
  result = statement_of(model.list, model.bill, terms)
  expect result.orchestra() + result.players().values().sum() + result.disputed() == total
  expect 0 <= result.orchestra() <= booked
  for entry in result.entries {
    expect entry.disputed >= 0
    regrouping = entry.regrouping else continue
    expect result.entries.all(other => regrouping.bookings.all(booking => booking != other.booking))
  }
}

// What happens to one booking on the night of the 2nd.
type Neighbor = stays | overcharged | upgrades | goes_unbilled | no_show | loses_a_roommate

// The players of one or two bookings, who take more rooms that night at the booked cost.
data Spread { is_triple: Bool, has_two_bookings: Bool }

// A stay with two bills. One has the spreads, and the other has their players as listed.
type TwoBills {
  rng: random.Rng,
  list: List<Text> = [],
  common: List<Text> = [],
  spread: List<Text> = [],
  as_listed: List<Text> = [],
}

fn TwoBills.add_neighbor(edit self, room: Room, neighbor: Neighbor) {
  players = if neighbor == :loses_a_roommate {
    book(edit @list, room, "3/1,3/3", first_dates: "3/1,3/2")
  } else {
    book(edit @list, room, "3/2,3/3")
  }

  guest = players[..1]
  @common.append(match neighbor {
    :stays => [room_row(room.name, guest, room.rate, day: 2)]
    :overcharged => [room_row(room.name, guest, room.rate + 30, day: 2)]
    :upgrades => [room_row("suite", guest, 250, day: 2)]
    :goes_unbilled => []
    :no_show => ["3/2,,{room.name},{guest[0]},unused,{room.half_rate()}"]
    :loses_a_roommate => [1, 2].map(day => room_row(room.name, guest, room.rate, day: day))
  })
}

// A player keeps a suite for three nights, and from the 2nd is billed for a cheaper one too. Only
// the night before shows which of the two is theirs.
fn TwoBills.add_double_charge(edit self) {
  label = "L{@list.size}"
  @list.push("{label},suite,{label}x0,3/1,3/4")
  for day in 1..=3 {
    @common.push(room_row("suite", ["{label}x0"], 250, day: day))
  }

  for day in 2..=3 { @common.push("3/{day},{label}y,suite,{label}x0,room,240") }
}

// Everyone has a room alone, except that two players share one to join two bookings in one move.
fn TwoBills.add_spread(edit self, spread: Spread) {
  room: Room = if spread.is_triple { :triple } else { :twin }
  var parties = List<List<Player>>(), total: Money = 0
  for _ in 0..if spread.has_two_bookings { 2 } else { 1 } {
    players = book(edit @list, room, "3/2,3/3")
    @as_listed.push(room_row(room.name, players, room.rate, day: 2))
    total += room.rate
    for bed, player in players {
      if bed > 0 or parties.is_empty() { parties.push([]) }
      parties[parties.size - 1].push(player)
    }
  }

  var prices = List.filled(parties.size, Money.units(1000))
  for _ in 0..(total - prices.sum()).units / 1000 { prices[@rng.below(parties.size)] += 10 }
  for at, guests in parties {
    room_type = ["single", "twin", "triple", "suite", "loft", ""][@rng.below(6)]
    @spread.push(room_row(room_type, guests, prices[at], day: 2))
  }
}

fn TwoBills.amounts(edit self, take rows: List<Text>, agreed: Str) -> Amounts {
  rows.extend(@common)
  @rng.shuffle(edit rows)
  amounts_of(statement_of(@list, rows, agreed))
}

test "spreading out at the booked cost leaves every amount as if the players had slept as listed" (
  first: Spread,
  more: List<Spread>,
  neighbors: List<(PlainRoom, Neighbor)>,
  seed: u64,
) {
  var stay = TwoBills { rng: random.new(seed) }
  stay.add_spread(first)
  for (room, neighbor) in neighbors.first_items(12) { stay.add_neighbor(room, neighbor) }
  for _ in 0..stay.rng.below(3) { stay.add_double_charge() }
  for spread in more.first_items(3) { stay.add_spread(spread) }
  stay.rng.shuffle(edit stay.list)
  agreed = with_allowances(free_nights: stay.rng.below(4), one_per: 1 + stay.rng.below(8))
  expect stay.amounts(stay.spread, agreed) == stay.amounts(stay.as_listed, agreed)
}
