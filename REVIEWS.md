# Reviews

## 2027-01-09, after `--write-off`
Three bugs were found. The totals added up to the bill in each, but the wrong party paid.

**What was tried,** all through the built program:

- 38 two-night stories with known answers (upgrades, swaps, splits, no-shows, extensions, kept rooms,
  double charges), alone and in twos and threes, with every occupant named or just one. That found
  bugs 1 and 2.
- 15,000 random messy bills, with and without `--write-off`. None panicked, and each write-off
  changed just the CSV rows that it should.
- Odd files and text: other separators, a BOM, a quote cut short, repeated columns, the bill twice,
  a pipe, a full disk, formulas, names in many spellings, odd AMOUNTs, and the years 1 and 9999.
- Four weeks with a story in every room: 0.3 s for a list of 85 rows, 8 s for 370 and 44 s for 793.

Every example has these terms, and leaves out the headings that README.md gives:

    {"rates": {"single": 100, "twin": 140, "suite": 250}, "unused": {"fee_percent": 50}}

### Bug 1: beside an upgrade, a double charge is paid, and someone else loses their booking
Emil upgrades to a twin, Femi is billed twice, and Anna and Bea don't come.

    1,single,Emil Novak,2027-03-01,2027-03-02
    2,single,Femi Ade,2027-03-01,2027-03-02
    3,twin,Anna Müller,2027-03-01,2027-03-02
    3,twin,Bea Costa,2027-03-01,2027-03-02

    2027-03-01,201,twin,Emil Novak,room,140
    2027-03-01,202,single,Femi Ade,room,100
    2027-03-01,203,single,Femi Ade,room,100
    2027-03-01,,twin,Anna Müller & Bea Costa,unused,70

- **Right:** the orchestra owes 270, Emil owes 40, and room 203's 100 is disputed. NOTES.md says of a
  player in a booked type of room: "If the hotel charges a fee for that booking, it's an upgrade."
  A second room is only paid if a booking of its type is otherwise empty, and no single is: without
  room 203, the program gives 270 and 40.
- **It did:** the orchestra owes 340, Emil nothing, and the fair fee of 70 is disputed, in any order
  of the lines. Room 203 is shown as a swap. `accept` refuses the fee, and `dispute` refuses the room.

It can also charge a player who has left. Here Bea stays on in a twin that's kept in Anna's name:

    1,single,Emil Novak,2027-03-02,2027-03-03
    2,single,Femi Ade,2027-03-02,2027-03-03
    3,twin,Anna Müller,2027-03-01,2027-03-02
    3,twin,Bea Costa,2027-03-01,2027-03-03

    2027-03-01,204,twin,Anna Müller,room,140
    2027-03-02,201,twin,Emil Novak,room,140
    2027-03-02,202,single,Femi Ade,room,100
    2027-03-02,203,single,Femi Ade,room,100
    2027-03-02,204,twin,Anna Müller,room,140

- **Right:** the orchestra owes 480, Emil owes 40, and 100 is disputed. Without room 203, the program
  gives 480 and 40. By rule 6, a player doesn't pay for a room as the orchestra booked it.
- **It did:** the orchestra owes 480, **Anna owes 140** for a private night, and nothing is disputed.

### Bug 2: the orchestra pays for a private night, if the roommate has moved to a single
Anna stays on privately in the twin, Bea moves to a single, and Emil doesn't come.

    1,twin,Anna Müller,2027-03-01,2027-03-02
    1,twin,Bea Costa,2027-03-01,2027-03-03
    2,single,Emil Novak,2027-03-02,2027-03-03

    2027-03-01,201,twin,Anna Müller & Bea Costa,room,140
    2027-03-02,201,twin,Anna Müller,room,140
    2027-03-02,202,single,Bea Costa,room,100
    2027-03-02,,single,Emil Novak,unused,50

- **Right:** the orchestra owes 290, Anna owes 140, and nothing is disputed (rule 6). A departed
  player's room is only the orchestra's if the shared room is otherwise unaccounted for. Here the
  bill accounts for both bookings: without Anna's second night, the program gives 290 and no dispute.
- **It did:** the orchestra owes 380, Anna nothing, and Emil's fair fee of 50 is disputed, in any
  order of the lines. No decision can move Anna's night, since it's the orchestra's part of a room.

The same happens if the private night is someone else's, in another twin. And if Emil doesn't miss
the night, but shares a twin at 140 with another single's player, the orchestra again pays for
Anna's night, and the two sharers are charged 20 each for a move that saved 60.

### Bug 3: an extra with no name is disputed, though the night before names the room's player

    1,single,Emil Novak,2027-03-01,2027-03-03

    2027-03-01,201,single,Emil Novak,room,100
    2027-03-02,201,single,,room,100
    2027-03-02,201,,,extra,12

- **Right:** Emil owes 12. By NOTES.md, it "goes to the players named on that room's night, or else
  on the night before". He does owe it if the second night isn't billed at all.
- **It did:** 12 is disputed, as "it isn't for anyone on the rooming list".

### For the owner to decide
Each of these was seen. They follow from README.md or NOTES.md, or neither rules them out, but they
could cost someone money.

- **A write-off can pay for one guest's room and no-show fee.** The bill has room 202 at 100 and a
  fee of 50 with no room number, both for NOWAK/EMIL, who is Novak on the list. The fee is paid and
  the room disputed, and `--write-off 100` then pays both. NOTES.md has this as an open question, but
  it reads as just what SPEC.md forbids. It takes an AMOUNT as large as the room's price.
- **A fee in a stranger's name is paid with no mention,** if a booking of its type is empty. A room
  or an extra in that name would be disputed.
- **A write-off can pay for an extra that the hotel took back.** With a stranger's 3.00 and -3.00 and
  `--write-off 5`, the orchestra owes 3.00 of a bill of 0.00.
- **A fee that's billed in halves is half disputed.** With 35 for each roommate of an empty twin and
  no room number, the second half has "no empty booking left", and neither `accept` nor a write-off
  can pay it. Two fair fees under one catch-all room number are half disputed too.
- **A booked player's only room can be disputed in full.** Two singles' players take a suite and a
  twin, while a twin's roommates split into singles at 70 each. The suite's 250 is disputed, and
  neither upgrade is charged. A suite is also disputed in full if a single with no name takes its
  player's booking. README.md's limits mention neither.
- **An extra with no name, on a day when a room changes hands, goes to the player who arrives.** It's
  likelier to be the minibar of the one who left.
- **Repeated `extra` and `group` lines are paid twice with no mention,** as when a page of the bill
  is pasted twice. Repeated rooms and fees are disputed.
- **A bill for part of the stay can pay a fee that should be free,** with no warning, since the
  nights that it doesn't cover use up the free unused nights.
- **If `--decisions` is given twice, the first file is ignored** with no warning.
- **These limits in README.md act as it says,** and the report flags none as doubtful: a false fee
  for a roommate whom no room names is paid, so is a second room if a booking is empty, a fair fee is
  disputed when a dearer split takes its booking, an unrelated discount pays for an upgrade, a tie
  charges one of two players, and a swap of types on a bill with no names or types is disputed.
