# rooming

This command checks a hotel's bill for a touring orchestra. Ninety musicians rarely sleep exactly
where the rooming list put them: they swap beds, take better rooms, stay on for a night or don't
come. The travel manager gives the command the list, the bill and the agreed terms. It works out
night by night what happened, even where the bill names only one occupant of a room, and prints what
the orchestra owes, what each player owes and which charges to dispute.

## Checking a bill
Build the command, and run it on the three files in [example/](example):

    stet build
    tmp/main example/list.csv example/bill.csv example/terms.json

The report begins with the totals. Then it gives each player's items, each dispute with its lines on
the bill and its reason, and the swaps:

    The orchestra owes    810.00
    Players owe           452.50
    To dispute            165.00
    The bill's total    1,427.50

    What each player owes (the others owe nothing)
    Player         Owes  Date        Room  Amount  For
    Anna Müller  140.00
                         2027-03-03  201   140.00  private night (twin)
    Dana Roth     12.50
                         2027-03-02  202    12.50  extra on line 11
    Emil Novak   300.00
                         2027-03-01  305   150.00  upgrade to suite from booking 3 (single, Emil Novak)
                         2027-03-02  305   150.00  upgrade to suite from booking 3 (single, Emil Novak)

    Charges to dispute
    Date        Room  Guest       Lines  Billed  Disputed  Why
    2027-03-01  203   NOVAK/EMIL  6       50.00     50.00  unused fee for a room or guest billed as staying
    2027-03-02  204   ADE/FEMI    10     115.00     15.00  the agreed rate is 100.00
                                                   100.00  1 free room night earned, billed at 100.00 with 0.00 credited

    Room swaps
    Date        Room  Guest      Lines  Change
    2027-03-02  202   COSTA/BEA  8      twin in place of booking 2 (twin, Chloe Park & Dana Roth)

With `--csv` it prints every charge and who pays it, for a spreadsheet. It exits with 0 when it has
reconciled the bill, with or without disputes, with 2 for a mistake in the input, and with 3 if the
output couldn't be written.

The report and this page use a few words in a fixed sense:

- A **booking** is one room on the list for one night. A twin for three nights is three bookings.
- A **charge** is one item on the bill, such as one room for one night, with its lines added up. The
  command **pairs** each room with the booking that it stands for, if there is one.
- A **fee** is what the hotel charges for a booking that stayed empty.
- A room is **held to** a rate if nobody pays more than that for it. The rest is disputed.
- A **swap** or a **trade** puts players in other booked rooms or beds than the list gave them.
- An **upgrade** is a dearer type of room than was booked, and its players pay the difference.
- A **private night** is one that a player adds before or after their listed stay, and pays for.
- A **kept room** is one that the hotel keeps in the name of a roommate who has left or hasn't yet
  arrived.

## The three files
The list and the bill are UTF-8 CSV, with columns in any order, and other columns are ignored. Dates
look like 2027-03-01, and a night has the date of its evening. Amounts are in one currency, with up
to two decimals and no thousands separators.

**The list** has a row for each player's stay: `room,type,name,arrive,depart`. Roommates have the
same `room`, which is any label and needn't be the hotel's number. A player's rows that follow
on, with the same `room` and `type`, count as one row.

**The bill** has the columns `date,room,type,guest,charge,amount`. `guest` may name several people,
joined by `&`, `+` or `;`. `type` and `guest` may be blank. A credit is negative. `charge` is one
of:

| Charge | What it is | Who pays |
|-|-|-|
| `room` | One night in one room. Lines for the same room and night, such as halves, tax, supplements and corrections, are added up. | The orchestra, up to the booked rate. Players pay for upgrades and private nights. |
| `unused` | The fee for one empty booking on one night. Lines under one room number are added up for each booking whose players they name, so the hotel may use a catch-all number. | The orchestra, up to the agreed fee. |
| `free` | A credit for free rooms. They may also be billed as a `room` at 0. | It's the orchestra's credit. |
| `extra` | Something personal, such as the minibar. | The player. |
| `group` | The orchestra's own, such as a rehearsal room or a deposit. | The orchestra, as billed. |

**The terms** are JSON, of which only `rates` is required:

    {
      "rates": { "single": 100.00, "twin": 140.00, "suite": 250.00 },
      "free_rooms": { "one_per": 20, "counted": "stay" },
      "unused": { "fee_percent": 50, "free_nights": 2 }
    }

- `rates` are for one room for one night, including any tax that's billed as `room`.
- `free_rooms` gives one room night free for every 20 that are paid for. They're `counted` over the
  whole `stay`, or for each `night` by itself.
- `unused` lets 2 room nights go unused for nothing, and the rest cost 50% of their rate. Without
  it, every such fee is disputed.

## Decisions
The first report is never the last word. Keep what you decide in a fourth file, and give it again
with each reissued bill:

    tmp/main example/list.csv example/bill.csv example/terms.json --decisions example/decisions.csv

It's a CSV like the others:

    decision,from,to,room,charge,guest,player,note
    dispute,,2027-03-01,305,room,,,the hotel had no single left
    accept,,,204,room,,Femi Ade,asked for the lake side
    pay,,,,extra,ROTH/DANA,,copies of the parts

The report ([example/decided.txt](example/decided.txt)) then has each of those amounts in its new
place, with its note, and ends with a list of them. With `--csv`, they have the finding `decided`.

    The orchestra owes    822.50
    Players owe           305.00
    To dispute            300.00
    The bill's total    1,427.50
    …
    Decisions
    Date        Room  Guest       Lines  Amount  From      To         Note
    2027-03-01  305   NOVAK/EMIL  4      150.00  players   disputed   the hotel had no single left
    2027-03-02  204   ADE/FEMI    10      15.00  disputed  Femi Ade   asked for the lake side
    2027-03-02  202   ROTH/DANA   11      12.50  players   orchestra  copies of the parts

A row covers the charges that fit all of `from` and `to` (both included), `room` (the bill's),
`charge` and `guest` (one of the charge's names as the bill spells it, in any case). A blank fits
anything. `player` is a name as on the list. A charge's *due* is what players owe for a room or an
extra, or what the orchestra owes for an unused fee or a group charge.

| Decision | What it does | What it needs |
|-|-|-|
| `name` | On the bill lines covered, `guest` means `player`, as in `name,,,,,KIM/JIWOO,Ji-woo Kim,`. It also settles a name that could be two players. The output keeps the bill's spelling. | `guest` and `player` |
| `pay` | The whole due moves to `player`, or to the orchestra if that's blank. | `charge` and `note` |
| `dispute` | The whole due is disputed. | `charge` and `note`, and no `player` |
| `accept` | The disputed part moves to `player`, or to the orchestra if that's blank. | `charge` and `note` |

The last three move the amounts as they're worked out without them, so the order of the rows doesn't
matter, and one charge may have both its due and its disputed part moved. Their `charge` can't be
`free`. They change no pairing, free room or free unused night, and never move the orchestra's part
of a room. The rules above on who pays for what hold for every amount that they don't move.

These are refused as mistakes in the input, with the line:

- A malformed row, an unknown decision, or a player who isn't on the list.
- A row that finds no name or amount to decide, as after the hotel has corrected its bill.
- Two rows that decide the same amount, or the same name on one bill line.
- An `accept` that covers a fee that's disputed because its room or guest was staying, or because no
  empty booking was left.
- An `accept` that covers a fee that's posted twice. That's one with two equal lines, not credited,
  that each reach the agreed fee.

## Write-offs
Some disputes aren't worth a letter. With `--write-off AMOUNT`, the orchestra pays each charge's
disputed part if it's above 0 and at most AMOUNT. That goes by the charge, with its lines added up,
and it's written off whole or not at all.

    tmp/main example/list.csv example/bill.csv example/terms.json --write-off 20

If anything was written off, the report lists it between the disputes and the swaps. With `--csv`,
each such row keeps its place and its note, with the finding `written_off` and the party
`orchestra`.

    The orchestra owes    825.00
    Players owe           452.50
    To dispute            150.00
    The bill's total    1,427.50
    …
    Written off (15.00 in all)
    Date        Room  Guest     Lines  Billed  Amount  Why
    2027-03-02  204   ADE/FEMI  10     115.00   15.00  the agreed rate is 100.00

These are never written off, however small:

- An amount that a decision moves, even by `dispute`. Decisions come first.
- Free rooms that weren't given.
- A fee that's disputed because its room or guest was staying, or because no empty booking was left.
  `accept` refuses those too, so that no night is paid for as both slept in and unused.
- A fee that's posted twice, which `accept` also refuses.
- An extra, if a credit for an extra with the same room and name is disputed, on any date. Both stay
  among the disputes.

A write-off changes no pairing, free room or free unused night, and nothing that a player owes. The
rules above on rates and on who pays for what don't hold for an amount that's written off.

AMOUNT is written as on the bill, and 0 writes off nothing. One that's negative or isn't an amount
is a mistake in the input.

## When players change rooms
Players may trade beds and rooms, even if the bill names only one occupant of each. Where the names
show who traded with whom, those rooms keep to those bookings, so that the trade doesn't change what
anyone else owes. If the bill would look the same had someone else traded, the wrong players can
still be charged for an upgrade. A swap into other types of room, such as two twins for a triple and
a single, can be missed unless the bill gives the types and names every occupant.

There are three more kinds of move, in which the rooms don't each stand for one booking. A move is
**followed** when the command takes its rooms together to stand for its bookings on that night. If
it isn't followed, each room needs a booking of its own.

| Move | What the bill has to name | Who pays |
|-|-|-|
| A split | One booking's roommates, in several rooms. | The orchestra, if together they cost exactly the booking's rate. If they cost less, it pays each up to its type's agreed rate, if there is one. If they cost more, it's an upgrade, as below. |
| A shared room | All the players of several bookings, in one room. | The bookings count as one, at the sum of their rates, under the usual rules for overcharges and upgrades. |
| Any other regrouping | All the players of several bookings, in several rooms. | The orchestra, if the rooms cost exactly what the bookings do. Otherwise the move isn't followed. |

The rooms may name only the players of those bookings. A move isn't followed if a fee is accepted
for one of its bookings, or another room needs one, such as a room that has traded into it.

Otherwise a split that costs no more than its booking, or a regrouping into more rooms at exactly
the booked cost, is followed even if its extra room could take another booking. That booking stays
free for its own room or fee, or else counts as empty. The remaining moves, and any with a room
billed at 0, which may be a free room, are followed only where a room would otherwise have no
booking or be an upgrade, or where a move that changes no cost would otherwise be disputed.

A **dearer split,** which costs more than its booking, has rules of its own. All its rooms need
priced types, and at most one may have the booked type. It's followed where a room would otherwise
have no booking, and if none has the booked type, also where a fee would lose its booking. Each room
is then held to its type's rate. The orchestra pays up to the booked rate, first towards a room of
the booked type, and the players in each room share the rest. So if two roommates leave a twin at
140 for singles at 100, they owe 30 each. In any other dearer split, the extra room takes an empty
booking, or else is disputed.

**If the bill names only one of those who share a room, it can't show that the other came, so that
stays an upgrade.** Ask the hotel for every occupant's name.

For free rooms and free unused nights, a move counts for its rooms or its bookings, whichever are
fewer. Those share evenly what the orchestra pays, and any other bookings count as empty.

## Second rooms, rooms with no name, and kept rooms
A second room in a player's name is paid only if a booking of its type would be empty without that
room. Otherwise it's disputed, and the rest of the night is as it is without it.

A room with no name or type takes the booking that its number had the night before, if no other room
has it. It's then treated as if it gave that booking's type.

A kept room's extras and private nights go to the roommates who are there, apart from extras on the
named player's day of departure. But a room in an absent player's name is that player's private
night if, without it, their shared booking has a room and every other booking has a room or a paid
fee. The rest of the night is then as it is without it.

[NOTES.md](NOTES.md) has the finer rules, such as how names are matched.

## Limits
A bill doesn't show everything, and the report doesn't flag what's doubtful, so check these by hand
where they matter. Some say what a decision can put right. It can only move a whole due or a whole
disputed part, and to one payer.

### Swaps and upgrades
- **Ties aren't flagged.** If either of two groups could have traded, upgraded or split up, the
  order of the rows can decide who pays. A double charge is the exception: where nothing else
  decides, the dearer is disputed, and at equal prices the later line. `pay` gives an upgrade to the
  right player, but nothing disputes a room that the orchestra pays for.
- **Players pay for an upgrade even if the hotel chose it.** `dispute` or `pay` puts that right.
- **A swap into other types of room can be disputed or charged to players** if the bill has no
  names, no types, or one name for each room. `accept` and `pay` put that right.
- **An unrelated discount can pay for an upgrade or an overcharge,** if they cancel to the cent, and
  no decision undoes that. But one split's saving doesn't count against another's extra cost, which
  `pay` can give to the orchestra.
- **A move that saves money can cost its players.** Two twins at 140 that become a single at 100 and
  a triple at 170 cost the triple's players 30, though the move saves 10.
- **A booked player's only room can be disputed in full,** if other rooms take every booking. A
  split's rooms can do that when someone has moved into its type of room, and so can a room with no
  name.
- **A supplement is only an upgrade if its line is the last with a type.** A suite's 150 and then a
  single's 100, for one room and night, leave the 150 disputed.

### Splits and second rooms
- **Roommates who take two rooms of the booked type can be charged for an upgrade,** if a cheaper
  booking is empty. On a first night, or if the old room is overcharged, it may be the one who
  stayed who pays. `pay` or `dispute` moves the upgrade, but the orchestra still pays for both
  bookings.
- **A dearer split is followed if its room takes a booking that someone else's room needs,** so its
  players pay the difference, and that other room isn't disputed. `pay` or `dispute` moves what the
  players owe, but not what the orchestra pays for the other room.
- **If a dearer split's room takes a booking that a shared room gave up, neither move is followed.**
  The split costs its players nothing, and the sharers may pay for an upgrade. `pay` moves that
  upgrade, but nothing charges the split's own rooms to its players.
- **A night's splits are weighed together,** so one may be followed that a trade or a fee would have
  held back by itself. Decisions can move what its players owe, but not change the pairing.
- **A second room in a player's name is paid** if a booking of its type is otherwise empty. No
  decision disputes it, though `name` can give it to the colleague who had it.

### Rooms with no name or type
- **A room with no name or type can be disputed in full** if its number had no booking the night
  before, as on a first night or after a change of rooms, or if another room has that booking. It
  then usually needs an empty booking at exactly its price, so one at 0 doesn't count as a free room
  that was given. `accept` pays for it, but no decision changes the free rooms.
- **A label on the list is taken for the hotel's number if a room has no name.** So a nameless suite
  in room 3 can be charged as an upgrade to the no-show whose label is 3, and their fee disputed.
- **A private night with no type is held to the rate of the player's first stay on the list,** among
  those that it's joined to. After a single and then a suite, a private night in the suite is held
  to the single's rate. After a dearer room, an overcharge can go to the player.

### Private nights and kept rooms
- **The orchestra can pay for a private night if the roommate has left the shared room.** If the
  roommate takes a single whose player shares a twin with another single's, the two sharers also pay
  20 each. If the roommate is a no-show, the fee for that is disputed.
- **A kept room can be charged to the absent player** if someone else has moved into its type of
  room, and a fee is paid for the booking that they left. `pay` and `dispute` put that right.
- **An absent player can also pay for a kept room** if it's billed twice, if it's upgraded while
  someone else has a private night in the booked type, or if a stray fee takes its booking after a
  swap, even a fee of 0.

### Extras
- **A departed player pays for extras in their name** if the one who stayed on wasn't their roommate
  on the list. `pay` puts that right.
- **An extra with no name is disputed if its room is billed with no name that night,** even if the
  night before names the player. `accept` puts that right. On a day when the room changes hands, it
  goes to the player who arrives, and `pay` puts that right.
- **A refund can go to another player than the charge did.** In a kept room, an extra on the named
  player's day of departure is theirs, and its credit the next day is the roommate's.
- **Repeated `extra` and `group` lines are all paid,** as when a page of the bill is pasted twice.

### Unused fees
- **A false fee can be paid** if it names a roommate whom no room names, and a booking of that type
  was empty. `dispute` puts that right.
- **A fee in a stranger's name is paid** if a booking of its type is empty.
- **A fair fee can be disputed** if it names a player who has traded, or if a split's extra room has
  taken its booking. That happens when another room has traded into the split's booking, or a dearer
  split keeps a room of the booked type. No decision accepts that fee. Such a trade can also leave a
  room charged to a player who has left, which `pay` puts right.
- **A fee that's billed in halves with no room number is half disputed.** Neither `accept` nor a
  write-off pays the second half.
- **A fee that should be free can be paid** if the bill covers only part of the stay, since the other
  nights use up the free ones. So does a deputy's night, even if it's accepted, unless a `name`
  decision gives it to a player.
- **A fee can be mistaken for one that's free, and so be disputed,** if a credit that comes first
  under their room number lowers both.

### Free rooms
- **The free nights are the cheapest,** both for free rooms and for unused bookings. No decision
  changes which they are, though `accept` pays a fee that falls on one.
- **A room that's credited in full but has a line at 0,** such as its tax, counts as a free room
  that was given, and a fee for it is disputed. No decision changes either.
- **A free room that was given is claimed again** if it's part of a split, or is billed to a name
  such as COMP.
- **An upgrade's supplement on a free night is disputed** as a free room that wasn't given, and isn't
  charged to the player.
- **A `free` line with a positive amount is disputed** as free rooms that weren't given.

### Decisions and write-offs
- **`accept` or a write-off can pay for a disputed room beside a fee in its guest's name,** as when
  both are misspelled. A write-off only does if AMOUNT covers the room's whole price. `name` puts
  that right.
- **If `--decisions` is given twice, the first file is ignored.**

## What's proved, and what isn't
The rules below are proved for every bill that gets a report. They all share three gaps:

- **Which booking a room or a fee stands for is mostly only tested.** The proofs say who pays once
  that's chosen, and not that the choice is right. After a wrong one, the orchestra may pay for a
  double charge, an upgrade or a private night, or a player for a booked room. See the limits above.
- **"Slept in" goes by room numbers and bookings, and not by guests' names.** So it isn't proved that
  a guest's room and an unused fee in their name are never both paid. A decision or a write-off can
  pay for such a room.
- **Reading the files, and laying out and printing the answer, are only tested.** So are matching
  names, joining a player's rows, and gathering the bill's lines into charges, though that's proved
  to lose no cent.

The totals hold whatever is decided or written off. The rules from "Swaps and moves" on are about the
amounts before any decision or write-off. The claims are on `statement.reconcile`, `transfers.apply`
and `write_offs.apply` and in [src/report.stet](src/report.stet), and most are worded in
[src/rules.stet](src/rules.stet).

**Totals**

- The orchestra's, the players' and the disputed amounts add up to the bill's lines, to the cent.
- The report begins with those totals, each beside its label. The CSV's amounts add up to the bill,
  and each party's rows to its total.

**Decisions**

- `pay`, `dispute` and `accept` move each amount that they cover, whole and with their note, to where
  they say. No other amount moves. Comparing a `guest`'s spelling is only tested.
- If two orders of the same rows both get a report, each charge is divided the same way in both.
  Which rows are refused is only tested, apart from the fees below.
- Every charge keeps its booking and its finding, the free rooms stay as they were, and the
  orchestra keeps its part of every room.
- No decision gets a fee accepted for a room number that's billed as slept in that night, or for no
  booking, or for one that a room stands for. None moves the disputed part of a fee that's posted
  twice. Which lines make up a fee, and which of them are credited, is only tested.

**Write-offs**

- A charge's disputed part is written off whole if it's above 0 and at most AMOUNT, unless a decision
  has moved it, it's a fee that was found to be for no empty booking or to be posted twice, or it's
  an extra with a disputed credit for the same room and name. Nothing else is written off. Reading
  AMOUNT, and comparing those rooms and names, are only tested.
- The orchestra's total rises, and the disputes fall, by just the sum that's written off. That the
  section's title and rows show it is only tested.
- Every charge keeps its booking, what each player owes for it and what decisions have moved, and
  the free rooms and free unused nights stay as they were.
- No fee is written off for a room number that's billed as slept in that night, or for no booking.

**Swaps and moves**

- If a night's rooms are those that were booked, type for type and at their rates, they're all the
  orchestra's, however the players have traded them. Each has to name a player who's booked that
  night and is named in no other room, and no rate may be 0.
- On any night, a room that names such a player gets a booking or is part of a move, unless other
  rooms that were slept in have taken all of that night's bookings, even the player's own.
- A room that's paired with a booking and charged at its rate is the orchestra's in full, whoever
  slept in it. So are all of a night's rooms that are paired one to one, if the bill shows a move
  that changed their prices but not their total (leaving aside rooms billed at 0).
- Once a split, a shared room or another regrouping is followed, its rooms are the orchestra's in
  full if they cost what its bookings do. If it has several rooms that cost less, players pay
  nothing towards them, and the orchestra pays each up to its type's rate.
- Only a split may have several rooms that cost more. Once it's followed, each is held to its type's
  rate, and the orchestra pays each a part. The parts add up to the booked rate, or to the held
  prices if those are less. Players pay the rest, and nothing towards a room of the booked type.

Free rooms that the hotel failed to give are worked out after all of these, and disputed separately.

**Bookings and prices**

- The orchestra and the players together never pay more of a charge than the hotel asked (leaving
  aside credits).
- Whatever a charge stands for is on the list for that night, and no booking stands for two charges,
  unless they're rooms of the same move. So no booking is counted twice, or as both slept in and
  unused.
- No unused booking fee is accepted for a room number that's billed as slept in that night.
- For a room with a booking of its own, the orchestra pays no more than the booked rate, and players
  pay nothing unless it costs more than that. Together they pay no more than the booked rate or the
  agreed rate for the room's type, whichever is higher. The same goes for a shared room, whose booked
  rate is the sum of its bookings'.
- The exception is a swap whose prices balance, where the orchestra pays for each room in full. Even
  then, a night's rooms that have bookings of their own cost it no more in all than those bookings.
- Players pay no more for a private night than its type's agreed rate. If the bill gives no type, or
  the terms don't price it, the limit is only tested.
- The orchestra pays no more than the agreed fee for an unused booking, and nothing for an extra, or
  for a room or a fee that stands for no booking.

**Free rooms and free unused nights**

- Of the booked room nights that were slept in, one is free for every `one_per` that are paid for,
  over the stay or night by night, and those are the cheapest. Just what they cost beyond the
  hotel's credit moves from the orchestra's total to the disputes. For a split, a shared room or
  another regrouping, the number of nights and their total price are proved, but the date and price
  of each are only tested.
- A fee that's found to be for an empty booking is either paid, up to the agreed amount, or waived
  in full. As many are paid as there are empty nights beyond the free ones, or all if the hotel
  charged for fewer, and those that are waived are the cheapest. Counting the list's room nights is
  only tested.

**Also only tested**

- `name` decisions, and which lines a credit takes back.
- That a fee is paid no more easily for sharing its number, and that dividing a stay into rows
  changes nothing.
- Which booking a room with no name or type keeps.
- Finding trades, splits, shared rooms and other regroupings, and choosing which to follow.
- Which swaps count as balanced on a night with other differences.
- Which of a double charge is disputed, when a second room is paid, and that a disputed one
  changes nothing else.
- That a room at another price than was booked is paid up to the limits above, and no more of it is
  disputed. That includes how much of an upgrade players pay.
- How the booked rate is spread over a dearer split's other rooms.
- Which nights are private extensions.
- Which players pay, whether for an upgrade, a private night, an extra or a room that's kept in an
  absent roommate's name.
- Everything in the report after the totals.

The tests generate tours with shuffled beds, nights with every kind of move, and fees, corrections,
double charges, spellings, decisions and write-offs, and compare the answers with models that know
what really happened. They also read the outputs back and add them up, and run four-week stays for
900 players.

That a swap or a split at the booked cost changes nothing that anyone else owes is also only tested,
by comparing generated stays with the same stays as listed. For swaps, those bills name every
occupant.

## Working on it
`stet test` runs the tests. A change has to pass `stet prove --thorough`, and then
`stet test --thorough --scripts`.

[src/main.stet](src/main.stet) reads the files, reconciles them, applies the decisions and
write-offs, and prints the answer. The hard part is pairing, and [src/stages.stet](src/stages.stet)
gives its stages in order, with the module for each. The tests share the inputs in
[src/samples.tests](src/samples.tests), and those that draw a bill build it with
[src/drawing.tests](src/drawing.tests).
