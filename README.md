# rooming

Reconciles a touring orchestra's rooming list with a hotel's bill, night by night. It follows
roommate swaps, upgrades and private extensions, even when the bill names only one occupant, and
prints what the orchestra owes, what each player owes and which charges to dispute.

    stet build
    tmp/main example/list.csv example/bill.csv example/terms.json

The report ([example/report.txt](example/report.txt)) begins with the totals, and then gives each
player's items, each dispute with its bill lines and its reason, and the swaps:

    The orchestra owes    810.00
    Players owe           452.50
    To dispute            165.00
    The bill's total    1,427.50

With `--csv` it prints every charge and who pays it, for a spreadsheet. It exits with 0 when it has
reconciled the bill, with or without disputes, with 2 for a mistake in the input, and with 3 if the
output couldn't be written.

## The three files
The list and the bill are UTF-8 CSV, with columns in any order, and other columns are ignored. Dates
look like 2027-03-01, and a night has the date of its evening. Amounts are in one currency, with up
to two decimals and no thousands separators.

**The list** has a row for each player's stay: `room,type,name,arrive,depart`. Roommates have the
same `room`, which is any label and needn't be the hotel's number.

**The bill** has the columns `date,room,type,guest,charge,amount`. `guest` may name several people,
joined by `&`, `+` or `;`. `type` and `guest` may be blank. A credit is negative. `charge` is one of:

| Charge | What it is | Who pays |
|-|-|-|
| `room` | One night in one room. Lines for the same room and night, such as halves, tax, supplements and corrections, are added up. | The orchestra, up to the booked rate. Players pay for upgrades and private nights. |
| `unused` | The fee for one empty booking on one night. | The orchestra, up to the agreed fee. |
| `free` | A credit for free rooms. They may also be billed as a `room` at 0. | It's the orchestra's credit. |
| `extra` | Something personal, such as the minibar. | The player. |
| `group` | The orchestra's own, such as a rehearsal room or a deposit. | The orchestra, as billed. |

**The terms** are JSON, of which only `rates` is required:

    {
      "rates": { "single": 100.00, "twin": 140.00, "suite": 250.00 },
      "free_rooms": { "one_per": 20, "counted": "stay" },
      "unused": { "fee_percent": 50, "free_nights": 2 }
    }

- `rates` are for one room for one night, including any tax that's billed as `room`.
- `free_rooms` gives one room night free for every 20 that are paid for. They're `counted` over the
  whole `stay`, or for each `night` by itself.
- `unused` lets 2 room nights go unused for nothing, and the rest cost 50% of their rate. Without
  it, every such fee is disputed.

## Which moves are followed
Players may trade beds and rooms, even if the bill names only one occupant of each. Three more kinds
of move are followed, night by night:

| Move | What the bill has to name | Who pays |
|-|-|-|
| A split | One booking's roommates, in several rooms. | The orchestra, if together they cost exactly the booking's rate. If they cost less, it pays each up to its type's agreed rate, if there is one. If they cost more, the extra room may take an empty booking, or else is disputed. |
| A shared room | All the players of several bookings, in one room. | The bookings count as one, at the sum of their rates, under the usual rules for overcharges and upgrades. |
| Any other regrouping | All the players of several bookings, in several rooms. | The orchestra, if the rooms cost exactly what the bookings do. Otherwise the move isn't followed. |

The rooms may name only the players of those bookings, and none of them twice. A move isn't followed
if a fee is accepted for one of its bookings, or another room needs one, such as a room that has
traded into it.

Otherwise a split that costs no more than its booking, or a regrouping into more rooms at exactly
the booked cost, is followed even if its extra room could take another booking. That booking stays
free for its own room or fee, or else counts as empty. The remaining moves, and any with a room
billed at 0, which may be a free room, are followed only where a room would otherwise have no
booking or be an upgrade, or where a move that changes no cost would otherwise be disputed.

**If the bill names only one of those who share a room, it can't show that the other came, so that
stays an upgrade.** Ask the hotel for every occupant's name.

For free rooms and free unused nights, a move counts for its rooms or its bookings, whichever are
fewer. Those share evenly what the orchestra pays, and any other bookings count as empty.

[NOTES.md](NOTES.md) has the finer rules.

## What's proved, and what isn't
Proved, for every bill that gets a report (see [src/rules.stet](src/rules.stet) and the claims of
`statement.reconcile` and `night.settle`):

- The orchestra's, the players' and the disputed amounts add up to the bill's lines, to the cent.
- A room that's paired with a booking and charged at its rate is the orchestra's in full, whoever
  slept in it. So are all of a night's rooms that are paired one to one, if the bill shows a move
  that changed their prices but not their total (leaving aside rooms billed at 0). Free rooms that
  the hotel failed to give are worked out afterwards, and disputed separately.
- Once a split, a shared room or another regrouping is followed, its rooms are the orchestra's in
  full if they cost what its bookings do. If it has several rooms, they cost no more than its
  bookings, and players pay nothing towards them.
- No unused booking fee is accepted for a room number that's billed as slept in that night.
- Apart from swaps in which prices balance, the orchestra pays no more for a room than its booking's
  rate, and players pay nothing towards a room that costs no more than that. Together they pay no
  more than the booked rate or the agreed rate for the room's type, whichever is higher. A shared
  room's booked rate is the sum of its bookings'.
- The orchestra pays no more than the agreed fee for an unused booking, and nothing for an extra, or
  for a room or a fee that stands for no booking.

Checked on every run: no booking stands for two charges, unless they're rooms of the same move. So
none is paid for twice, or is both slept in and unused.

Only tested: reading the files, matching names, finding the right booking for each charge (and so
that a swapped room gets one at all), finding splits, shared rooms and other regroupings and
deciding which to follow, holding a cheaper split's rooms to their rates, which swaps count as
balanced on a night with other differences, which players share a cost, private extensions, free
rooms, free unused nights, and the printed report. The tests include generated tours with shuffled
beds and generated nights with every kind of move, compared with models that know what really
happened, and four-week stays for 900 players. That a split at the booked cost changes nothing that
anyone owes is also only tested, by comparing generated stays with the same stays as listed.
