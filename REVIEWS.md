# Reviews
Bugs 1, 2, 4 and 5 have since been fixed. So have two of the gaps: fees that share a number or are
posted twice, and a write-off of an extra that the hotel took back. The rest is as it was found.

## 2027-01-09, after `--write-off`
Three bugs were found. The totals added up to the bill in each, but the wrong party paid.

**What was tried,** all through the built program:

- 38 two-night stories with known answers (upgrades, swaps, splits, no-shows, extensions, kept rooms,
  double charges), alone and in twos and threes, with every occupant named or just one. That found
  bugs 1 and 2.
- 15,000 random messy bills, with and without `--write-off`. None panicked, and each write-off
  changed just the CSV rows that it should.
- Odd files and text: other separators, a BOM, a quote cut short, repeated columns, the bill twice,
  a pipe, a full disk, formulas, names in many spellings, odd AMOUNTs, and the years 1 and 9999.
- Four weeks with a story in every room: 0.3 s for a list of 85 rows, 8 s for 370 and 44 s for 793.

Every example has these terms, and leaves out the headings that README.md gives:

    {"rates": {"single": 100, "twin": 140, "suite": 250}, "unused": {"fee_percent": 50}}

### Bug 1: beside an upgrade, a double charge is paid, and someone else loses their booking
Emil upgrades to a twin, Femi is billed twice, and Anna and Bea don't come.

    1,single,Emil Novak,2027-03-01,2027-03-02
    2,single,Femi Ade,2027-03-01,2027-03-02
    3,twin,Anna Müller,2027-03-01,2027-03-02
    3,twin,Bea Costa,2027-03-01,2027-03-02

    2027-03-01,201,twin,Emil Novak,room,140
    2027-03-01,202,single,Femi Ade,room,100
    2027-03-01,203,single,Femi Ade,room,100
    2027-03-01,,twin,Anna Müller & Bea Costa,unused,70

- **Right:** the orchestra owes 270, Emil owes 40, and room 203's 100 is disputed. NOTES.md says of a
  player in a booked type of room: "If the hotel charges a fee for that booking, it's an upgrade."
  A second room is only paid if a booking of its type is otherwise empty, and no single is: without
  room 203, the program gives 270 and 40.
- **It did:** the orchestra owes 340, Emil nothing, and the fair fee of 70 is disputed, in any order
  of the lines. Room 203 is shown as a swap. `accept` refuses the fee, and `dispute` refuses the room.

It can also charge a player who has left. Here Bea stays on in a twin that's kept in Anna's name:

    1,single,Emil Novak,2027-03-02,2027-03-03
    2,single,Femi Ade,2027-03-02,2027-03-03
    3,twin,Anna Müller,2027-03-01,2027-03-02
    3,twin,Bea Costa,2027-03-01,2027-03-03

    2027-03-01,204,twin,Anna Müller,room,140
    2027-03-02,201,twin,Emil Novak,room,140
    2027-03-02,202,single,Femi Ade,room,100
    2027-03-02,203,single,Femi Ade,room,100
    2027-03-02,204,twin,Anna Müller,room,140

- **Right:** the orchestra owes 480, Emil owes 40, and 100 is disputed. Without room 203, the program
  gives 480 and 40. By rule 6, a player doesn't pay for a room as the orchestra booked it.
- **It did:** the orchestra owes 480, **Anna owes 140** for a private night, and nothing is disputed.

### Bug 2: the orchestra pays for a private night, if the roommate has moved to a single
Anna stays on privately in the twin, Bea moves to a single, and Emil doesn't come.

    1,twin,Anna Müller,2027-03-01,2027-03-02
    1,twin,Bea Costa,2027-03-01,2027-03-03
    2,single,Emil Novak,2027-03-02,2027-03-03

    2027-03-01,201,twin,Anna Müller & Bea Costa,room,140
    2027-03-02,201,twin,Anna Müller,room,140
    2027-03-02,202,single,Bea Costa,room,100
    2027-03-02,,single,Emil Novak,unused,50

- **Right:** the orchestra owes 290, Anna owes 140, and nothing is disputed (rule 6). A departed
  player's room is only the orchestra's if the shared room is otherwise unaccounted for. Here the
  bill accounts for both bookings: without Anna's second night, the program gives 290 and no dispute.
- **It did:** the orchestra owes 380, Anna nothing, and Emil's fair fee of 50 is disputed, in any
  order of the lines. No decision can move Anna's night, since it's the orchestra's part of a room.

The same happens if the private night is someone else's, in another twin. And if Emil doesn't miss
the night, but shares a twin at 140 with another single's player, the orchestra again pays for
Anna's night, and the two sharers are charged 20 each for a move that saved 60.

### Bug 3: an extra with no name is disputed, though the night before names the room's player

    1,single,Emil Novak,2027-03-01,2027-03-03

    2027-03-01,201,single,Emil Novak,room,100
    2027-03-02,201,single,,room,100
    2027-03-02,201,,,extra,12

- **Right:** Emil owes 12. By NOTES.md, it "goes to the players named on that room's night, or else
  on the night before". He does owe it if the second night isn't billed at all.
- **It did:** 12 is disputed, as "it isn't for anyone on the rooming list".

### For the owner to decide
Each of these was seen. They follow from README.md or NOTES.md, or neither rules them out, but they
could cost someone money.

- **A write-off can pay for one guest's room and no-show fee.** The bill has room 202 at 100 and a
  fee of 50 with no room number, both for NOWAK/EMIL, who is Novak on the list. The fee is paid and
  the room disputed, and `--write-off 100` then pays both. NOTES.md has this as an open question, but
  it reads as just what SPEC.md forbids. It takes an AMOUNT as large as the room's price.
- **A fee in a stranger's name is paid with no mention,** if a booking of its type is empty. A room
  or an extra in that name would be disputed.
- **A write-off can pay for an extra that the hotel took back.** With a stranger's 3.00 and -3.00 and
  `--write-off 5`, the orchestra owes 3.00 of a bill of 0.00.
- **A fee that's billed in halves is half disputed.** With 35 for each roommate of an empty twin and
  no room number, the second half has "no empty booking left", and neither `accept` nor a write-off
  can pay it. Two fair fees under one catch-all room number are half disputed too.
- **A booked player's only room can be disputed in full.** Two singles' players take a suite and a
  twin, while a twin's roommates split into singles at 70 each. The suite's 250 is disputed, and
  neither upgrade is charged. A suite is also disputed in full if a single with no name takes its
  player's booking. README.md's limits mention neither.
- **An extra with no name, on a day when a room changes hands, goes to the player who arrives.** It's
  likelier to be the minibar of the one who left.
- **Repeated `extra` and `group` lines are paid twice with no mention,** as when a page of the bill
  is pasted twice. Repeated rooms and fees are disputed.
- **A bill for part of the stay can pay a fee that should be free,** with no warning, since the
  nights that it doesn't cover use up the free unused nights.
- **If `--decisions` is given twice, the first file is ignored** with no warning.
- **These limits in README.md act as it says,** and the report flags none as doubtful: a false fee
  for a roommate whom no room names is paid, so is a second room if a booking is empty, a fair fee is
  disputed when a dearer split takes its booking, an unrelated discount pays for an upgrade, a tie
  charges one of two players, and a swap of types on a bill with no names or types is disputed.

## 2027-01-09, a second look
Three more bugs were found, numbered on from those above. The totals added up to the bill in each.

**What was tried,** all through the built program, and where the review above didn't look:

- Players with several rows on the list, bills with no types, free rooms and free unused nights,
  credits and supplements, `name` decisions, and odd terms files. That found the three bugs.
- 20,000 drawn two-night tours with known answers, mixing arrivals, departures, swaps, kept rooms,
  upgrades, fees and double charges. 485 got another answer. The smallest of each kind was read, and
  each was a limit in README.md or a bill that could fairly be read both ways.
- 5,000 such tours with free rooms, each rewritten in ways that should change nothing. Tax on its own
  line, and a wrong posting with its credit, never did. Listing each night as a row changed 602
  (bug 4). A stray fee of 0 with a reversed room changed 51 (see the gaps), and reversing the list
  changed one, a tie.
- Four weeks for 90 players with up to 10,000 extras, or with 5,000 on the last day: at most 0.3 s.

The examples have the same terms as above, unless they say otherwise.

### Bug 4: a player who has left pays for the booked room, if her roommate's stay is in two rows
Anna leaves, and the hotel keeps the twin in her name. Bea's second night has a row of its own.

    1,twin,Anna Müller,2027-03-01,2027-03-02
    1,twin,Bea Costa,2027-03-01,2027-03-02
    1,twin,Bea Costa,2027-03-02,2027-03-03

    2027-03-01,201,twin,Anna Müller,room,140
    2027-03-02,201,twin,Anna Müller,room,140

- **Right:** the orchestra owes 280, and Anna nothing. By NOTES.md, a room in the name of a player
  who has left is the orchestra's if her shared room is otherwise unaccounted for (also rule 6). The
  program gives that if Bea's two rows are written as one, which books just the same beds.
- **It did:** the orchestra owes 140, and **Anna owes 140** for a private night, with no warning.

Anna pays for every further night too, and for Bea's extras in that name. A false fee of 70 for
Bea's second night is then paid, though she slept there, and with one row it's disputed. The same
happens before a late arrival, so a list with a row for each night meets this at every kept room.

### Bug 5: a free room that was given is claimed again, if its line has no name or type
README.md says that `type` and `guest` may be blank, and that a free room may be a `room` at 0.
The terms also have `"free_rooms": {"one_per": 2}`.

    1,single,Emil Novak,2027-03-01,2027-03-05

    2027-03-01,201,single,Emil Novak,room,100
    2027-03-02,201,single,Emil Novak,room,100
    2027-03-03,201,single,Emil Novak,room,100
    2027-03-04,201,,,room,0

- **Right:** the orchestra owes 300, and nothing is disputed. One free night was earned, and one was
  given, in the room that Emil had all along. The program gives that if the line has either cell.
- **It did:** the orchestra owes 200, and 100 is disputed as "1 free room night earned, billed at
  100.00 with 0.00 credited". The report doesn't show the line at 0, and no decision moves the 100.

That night also counts as empty. With `"free_nights": 1` in place of the free rooms, another player's
only no-show fee of 50 is paid, though it should be free. And such a line at any price but the exact
rate, as at 90 or 101, is disputed in full as "no booking is left for this room", while Emil's
booking is left. At 100 it's paid. README.md's limits only warn of swaps on such a bill.

### Bug 6: a private night with no type is held to the rate of whichever stay is listed first
Emil has a single and then a suite, and stays on privately in the suite. The bill gives no types.

    1,single,Emil Novak,2027-03-01,2027-03-02
    2,suite,Emil Novak,2027-03-02,2027-03-03

    2027-03-01,201,,Emil Novak,room,100
    2027-03-02,305,,Emil Novak,room,250
    2027-03-03,305,,Emil Novak,room,250

- **Right:** the orchestra owes 350, Emil owes 250, and nothing is disputed. He pays "up to the agreed
  rate" (NOTES.md), and the same room was accepted as his suite the night before. The program gives
  that if the list's two rows change places.
- **It did:** Emil owes 100, and 150 is disputed as "the agreed rate is 100.00".

It can also overcharge him. After a twin and then a single, a private night in the single that's
billed at 140 is all his, and the 40 isn't disputed.

### For the owner to decide
Each of these was seen, and isn't in the list above. They follow from README.md or NOTES.md, or
neither plainly rules them out, but they could cost someone money.

- **A write-off or an `accept` can pay a false fee that's gathered with a fair one.** Emil sleeps in
  202, Femi doesn't come, and each has a fee of 50 under room 999. Emil's is disputed as "the agreed
  fee is 50.00", so `--write-off 50` pays it as well as his room, which SPEC.md forbids. NOTES.md does
  say to leave out such a number. But with none, a fee that's posted twice in one name is written
  off too, though NOTES.md says that a second fee for one empty booking stays disputed.
- **A refund can go to another player than the charge did.** In a kept room, an extra of 30 in Anna's
  name on her day of departure is hers, and its credit the next day is Bea's. Anna owes 30, Bea -30.
- **A free room is claimed twice if it's in a split, or is billed to a name such as COMP.** A twin's
  roommates take singles at 100 and 0. They owe nothing, and another free room of 100 is disputed.
  With the same gift as a `free` credit, they owe 30 each, and nothing is disputed.
- **On a free night, an upgrade's supplement is disputed and not charged.** A single's player has a
  twin at 0 with a supplement of 40. The 40 is reported as a free room that wasn't given.
- **A supplement only counts as an upgrade if its line is the last with a type.** A suite's 150 and
  then a single's 100 for one room night leave the 150 disputed, and the player owing nothing.
- **The orchestra pays for a private night if the roommate is a no-show.** Anna stays on in another
  twin, and Bea's fee of 70 has their old room's number. The fee is disputed, and Anna owes nothing.
- **An absent player can pay for a kept room that's beside something else.** If it's billed twice,
  the second is her private night, and isn't disputed. If it's upgraded to a suite while someone else
  has a private twin, she owes 250, and the orchestra pays for the twin. And after a swap, with one
  name for each room, a stray fee can take its booking, even a fee of 0, so that she owes 140.
- **A label on the list is taken for the hotel's number if a room has no name.** A nameless suite in
  room 3 is charged as an upgrade to the no-show whose label is 3, and his fair fee is disputed. As
  room 303, the suite is disputed and the fee paid. README.md says that a label needn't be the number.
- **A deputy's night uses up a free unused night even if it's accepted,** so a fee that should be
  free is paid. A `name` decision avoids that.
