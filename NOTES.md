# Notes

## Open questions
SPEC.md and the tickets leave these open.

- **Should a player who's billed for two upgraded rooms and a fee have one room paid?** Today one is, and the fee and the other room are disputed, since the rest of a night is as without a second room. The owner had settled that the fee is paid and both rooms are disputed, but the later ticket on extra rooms makes no such exception.
- **Is an absent player's room private if only a split's extra room would have its booking?** Today it isn't, where no room names that booking's players, since rule 6 comes first. Read to the letter, that ticket would charge the absent player, and let the split cost its players nothing.

## Rules that must always hold
Rules 1, 3, 15 and 16 hold whatever is decided or written off. Rules 2 and 4 to 10 hold for every amount that no decision moves and that isn't written off.

1. What the orchestra owes, what the players owe and what's disputed add up to the bill, to the cent.
2. A room swap that changes no cost is never disputed. A move that the bill's names show, and that changes no cost, is neither disputed nor charged to a player, whatever the number of rooms, unless an accepted fee or another room needs one of its bookings.
3. A room night or a booking is never accepted as both slept in and unused.
4. No booking is paid for twice.
5. Nobody pays more for a room than an agreed rate, unless a swap or a move saves as much on other rooms or bookings, or more for an unused booking than the agreed fee.
6. The orchestra doesn't pay for a player's upgrade, private night or extras, and a player doesn't pay for a room as the orchestra booked it.
7. A split that costs exactly its booking leaves what the orchestra owes, what each player owes and what's disputed as if its players had slept as listed, unless one of its rooms is billed at 0, or an accepted fee or another room needs its booking.
8. A swap that changes no cost leaves what the orchestra owes, what each player owes and what's disputed as if its players had slept as listed, unless the bill leaves it open who traded.
9. A split never costs the orchestra more than the bookings that it uses.
10. Nobody pays towards a room of the type that was booked for them because a roommate moved out, unless the roommates take two rooms of that type while a cheaper booking is empty.
11. `pay`, `dispute` and `accept` move only the amounts that they cover, whatever the order of the rows. They change no pairing, free room or free unused night, and with no decisions nothing moves.
12. They never move the orchestra's part of a room.
13. `--write-off` takes a charge's disputed part whole or not at all, and never one above its amount, one that a decision has moved, or free rooms that weren't given. Without it, nothing is written off.
14. It raises the orchestra's total, and lowers the disputes, by just the sum in its section's title. It changes nothing that a player owes, and no pairing, free room or free unused night.
15. A fee in the name of a guest who's billed as staying gets paid no more easily because it shares its number with other fees.
16. Dividing a player's stay in one room into several rows changes no amount.

## Other rules

### Settled by the owner
README.md gives the limits that follow from these.

- The players in a room pay for its upgrade, even if the hotel moved them unasked.
- The cheapest nights are the free ones, both for free rooms and for unused bookings that carry no fee.
- A room in the name of a player who has left is the orchestra's, if a shared room that has lost a roommate is otherwise unaccounted for that night, and is theirs or of the same type.
- A move that changes no cost is followed if any of it would otherwise be disputed, as when two singles share an unpriced room at 200. That includes a move into as many rooms as were booked.
- Roommates who take two singles whose players share their twin have made an ordinary trade, unless the orchestra would pay more of one of their rooms, or of a charge whose booking they took, if both moves were followed.
- A room that trades into a split's booking holds the split back, even if the split's extra room takes a third booking.
- A night's splits are weighed together, on the bill as it is. So all may be followed, though a trade or a fee would have held one back if it were the only one.
- If two pairings fit equally well and no rule here decides, one is taken arbitrarily, and the report doesn't flag it. The order of the rows can change which, and so can a split, so rule 7 holds only up to that choice. The same goes for who traded, if two groups could have.
- A fee that names a player who has traded is disputed if the bill shows where everyone slept, since the trade then fills that booking.
- One move can't pay for another, so a split that costs 20 more isn't balanced by one that costs 20 less.
- A swap that changes room types isn't always accepted if the bill hardly shows it, since overcharges and upgrades look the same. That's an exception to rule 2.
- Someone else's saving pays for an upgrade or an overcharge, if they cancel to the cent and the bill shows a move.
- A second room in a player's name is paid if a booking of its type is otherwise empty, since a hotel may put a colleague's room under that name.
- A fee that names a roommate whom no room names is paid if a booking of that type was empty.
- A room that's credited in full and also has a line at 0 was slept in, as a free room.
- If roommates take two rooms of the booked type while a cheaper booking is empty, one of the rooms is an upgrade from it. That's usually the room that's new that night, but on a first night, or if the old room is overcharged, it may be the one who stayed who pays.
- A dearer split's room has no booking if it takes one that someone else's room needs, so the split is followed.
- It does have one if it takes a booking that a shared room has given up, so neither move is followed. The split costs its players nothing, and the shared room may be an upgrade from just one of its bookings.
- Extras in a departed player's name stay theirs if the one who stayed on wasn't their roommate on the list, though the orchestra pays for the room.
- `accept` may pay for a disputed room while a fee in its guest's name is paid too, since the travel manager has decided that amount.
- `--write-off` never pays a fee for no empty booking, however small. That includes a second fee for one empty booking, and a fee on a night with no bookings.
- `--write-off` may pay for a disputed room while a fee in its guest's name is paid too, if the room's whole price is small. The room has another number and stands for no booking, so rule 3 is met.

### Decisions
- `player` is the whole name on the list, in any case. Initials and surnames don't do. In both `player` and `guest`, accents count and extra spaces don't.
- `name` goes by the bill's lines, even those that were credited. The other decisions go by the names that the report shows for a charge, so a `guest` doesn't cover an extra with no name.
- An amount of 0 is nothing to decide. So two rows may both cover a charge that has no such amount, and an `accept` may cover a false fee of 0. A credit is moved like any other amount.
- `pay` may name whoever already owes the due, even the orchestra. It's listed as moved.
- Free rooms that weren't given aren't a charge, so no decision moves them.
- A row whose `to` is before its `from` is refused as malformed.

### Write-offs
- A small fee that falls on a free unused night is written off, and no other night becomes free.
- A disputed credit of any size holds back every extra with its room and name. The name may differ in case, accents, titles and word order, and a blank room or name matches only a blank. A credit counts if `dispute` has moved it, and not if `accept` has.

### Names
- A name on the bill matches whatever its case, accents or word order, and may use initials or only a surname. It may spell out ä, ö, ü, ø and å, as in MUELLER. Misspellings don't match, and nor does MINJUN for Min-jun.
- Mr, Mrs, Ms, Miss, Mx, Dr and Prof are ignored. Any other title, such as Herr, only matches beside the full name.
- A name that could be two players is refused as a mistake in the input, unless a `name` decision settles it. Two players with the same name need different spellings on the list.
- A room or an extra that names only people who aren't on the list is disputed. So a deputy has to be added to the list, or their charges accepted by a decision.

### Corrections
- A credit for a room or a fee needs the night and room of what it corrects, or for a fee with no room, the player. One that's larger than those charges is refused as a mistake in the input.
- A room that's credited in full counts as not slept in, and not as a free room, unless it also has a line at 0.
- Lines that are credited in full don't say who was in the room. One credit may take back several lines in a row, and several credits one line. A credit is for earlier lines with its own name and type if there are any, and one that gives neither is for the first that it fits.
- If a room night's lines give several types, the last one that wasn't reversed counts.

### Rooms
- A player in a type of room that the orchestra had booked, and that's otherwise unaccounted for, has swapped and not upgraded. If the hotel charges a fee for that booking, it's an upgrade.
- An upgrade keeps its player's own booking, rather than give it to someone's extra room and take a dearer one of another type that's empty. The extra room takes the empty one.
- Another type of room at exactly the booked rate is accepted. At any other price it's held to its own agreed rate, or to the booked rate if the terms don't price it.
- Among rooms that are paired one to one, a higher price is balanced by lower ones only if they cancel to the cent, across the whole night, across all its rooms of another type than was booked, or between two rooms, and the bill shows a move in one of them.
- Roommates share an upgrade evenly. If the bill names only one, the listed roommates count too, unless it names them in another room. Odd cents go to those named first.
- A private extension has to be joined to the player's listed stay by an unbroken run of billed nights, or it's disputed. A night counts if the bill names the player, or has that room with no name or in the name of anyone whose listed stay overlaps theirs. The players whom the bill names pay for it, unless the room is only kept in their name, up to the agreed rate, and for one room a night.
- A night before a player's stay is private on the same terms as a departed player's. A fee doesn't count as paid for this if it falls on a free unused night, or has that player's name or that room's number.
- If either of two absent players' rooms could be the private one, a room that's the only sign of where a booking's players slept is the orchestra's.
- If a room, a private night or a fee is billed twice, and neither the names, the types nor the night before decide, the dearer is disputed, and at equal prices the later line.
- Only booked rooms that were slept in earn free rooms. Free rooms that weren't given come off the orchestra's total and are disputed. A credit beyond the terms is kept.

### Rooms with no name or type
- The booking that such a room's number had is the one with the same label on the list. A number that had only a fee, or was part of a split or another move, had none.
- Another room has that booking if it would have none without it, or has it where the bill names one of the booking's players in a room. A room that has merely swapped into it, a second room and a private night give way.

### Second rooms
- The rest of a night is paired as it is without a player's second room, even if that player is in a move. But a fee under that room's number is disputed (rule 3), and a second room that's paid accounts for its booking, which can make an absent player's night private.
- A booking isn't empty for a second room if a fee or a move has it, or a room has swapped into it. If there are too few empty ones, last night's rooms have them first, and then the cheaper.
- The room that counts is one that's as listed, or else the one with which more moves are followed, one that gets a booking if all the rooms are paired, last night's, the cheaper or the earlier. Players who are all billed as listed haven't moved, whatever other rooms name them.

### Rooms kept in an absent roommate's name
- If a booked room is billed only in the name of a roommate who has left or hasn't yet arrived, that day's extras in that name go evenly to the roommates who are there. So do private nights in that room and name that run on from such a night or lead up to one, with their extras, and the extras of the morning when the room is given up or leaves that name.
- Extras dated on the named player's own day of departure stay theirs. So do those that aren't posted to that room, on a day when the player is on the list or is billed for another room.
- Only roommates on the list count, and one whom the bill names in another room isn't there. With none there, the named player pays.

### Trades
- Players have traded if their rooms are at the agreed rates, name nobody else on the list and none of them twice, and match their bookings one to one in price. Those rooms and bookings then stand for nothing else, even if a fee names one of the players.
- If either of two groups could have been in a trade, the one whose rooms sleep as many players as were booked was. After that it's the one with no fee in a player's name, the one that isn't a shared room, and the one that wasn't an upgrade the night before.
- The search for trades doesn't try every combination of groups, so among many other moves it can miss one. Its rooms are then paired like any others.
- If the bill doesn't show where some player slept, a trade isn't taken as sure when another room at the same price could be the traded one, or a fee names one of its players. Its rooms are then paired like any others.

### Splits, shared rooms and other regroupings
- A move that README.md follows only where a room would have no booking or be an upgrade is also followed if one of its rooms has taken a booking, and so left someone else's room without one or an upgrade.
- Another room needs a booking if it would have none without it. It also does if it had swapped into that booking and would cost its players or be disputed on another, but that doesn't stop a move that changes no cost from being paid.
- A fee holds back a move only if the orchestra pays some of it, and no other empty booking fits it as well. A fee that falls on a free unused night doesn't, and is disputed.
- Once a move is followed, its prices don't balance any other room's.
- A move into as many rooms as were booked isn't followed if one is billed at 0, since that's a free room and not a saving.
- Each room of a move is reported with the bookings of the players whom it names, in the list's order. Several rooms are `balanced`, and one shared room is a `swap` or an `upgrade`.

### Splits that cost more than their booking
- Such a split is an upgrade if all its rooms have priced types, and at most one has the booked type. It's followed where one of its rooms would otherwise have no booking. If none has the booked type, it's also followed where a fee would otherwise lose its booking.
- Each room is held to its type's agreed rate. The orchestra pays up to the booked rate: first towards a room of the booked type, and then towards the others in proportion to their held prices, with odd cents to the earlier lines. The players whom each room names share the rest of it evenly.
- All its rooms are reported as `upgrade`, even one that the orchestra pays for in full.
- A shared room that has traded into the booking doesn't hold such a split back, if both can be followed. But none is followed on a night whose rooms are just those that were booked, since rule 2 comes first.
- A fee can lose its booking even if it isn't due. If either of two splits could have an empty booking, one with a room of the booked type has it.
- For free rooms, the split is one night at what the orchestra pays.

### Unused bookings
- A fee needs a booking that was empty that night. If it names a player who's billed in a room, that has to be the player's own booking.
- A fee for one type of room isn't paid for an empty booking of another, unless it names one of that booking's players. If the terms don't price its type, it's for the type that its player had booked. One with no type may also be for any booking whose agreed fee it equals.
- Fee lines with the same room number and night are one fee for each booking whose players they name. A line that names players of several bookings isn't part of any one's fee. A line that names no player joins the first fee that isn't credited in full.
- Under such a number, someone with no booking that night has a fee of their own if they're billed as staying, even if they aren't on the list. Otherwise a player who has left or hasn't arrived counts with their roommates' booking, and those with no such booking share one fee.
- A credit under such a number goes with the lines that it takes back. One that only lowers a price comes off its player's fee, or else the first. What's more than that fee comes off the others in turn.
- Empty bookings that the hotel didn't charge for use up the free nights first. So the bill should cover the whole stay.
- A fee is posted twice whatever names its two equal lines have, and even if a credit lowers their price or it falls on a free unused night. Lines of 0 don't count. If the terms allow no fee, any other two equal lines do.
- A fee is rounded to the nearest cent, and half a cent goes up.

### Extras
- An extra with no name goes to the players named on that room's night, or else on the night before. If there are none, it's disputed.
