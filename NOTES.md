# Notes

## Open questions
SPEC.md and the tickets leave these open. Each says what the program does today.

- **Who asked for an upgrade?** A bill doesn't say. The players in the room pay the difference between the agreed rates, even if the hotel moved them unasked.
- **Who pays when roommates split up and their rooms cost more than was booked?** Nobody agreed to the extra room, and the bill can't show whose idea it was, so it's disputed, unless it can take an empty booking.
- **Which nights are the free ones?** The cheapest, both for free rooms and for unused bookings that carry no fee. That's the reading that a hotel can't argue with.
- **Is a room in the name of a player who has left their own extension?** Not if a shared room that has lost a roommate is otherwise unaccounted for that night, and is theirs or of the same type. Hotels keep a room under one name, so the orchestra pays.
- **What if a move changes no cost, but no room of it is unbooked or an upgrade?** If any of it would be disputed, as when two singles share an unpriced room at 200, it's followed anyway, since rule 2 comes first. The same goes for a move into as many rooms as were booked.
- **Has a shared room traded into a split's booking?** Yes, as when roommates take two singles whose players share their twin. That stays an ordinary trade, unless the orchestra would pay more of one of their rooms, or of a charge whose booking they took, if both moves were followed.
- **What if one room trades into a split's booking, and the split's extra room takes a third one?** The trade holds the split back, so that booking's fee can still be disputed, or its room charged to a player who has left.
- **With several splits in a night, whose booking is needed?** They're weighed together, on the bill as it is. So all may be followed, though a trade or a fee would have held one back if it were the only one.
- **What if two pairings fit equally well, and the night before doesn't decide?** One is taken arbitrarily, as when a player is billed for two rooms from the first night. The order of the rows can change which, and so can a split, so rule 7 holds only up to that choice.
- **Who traded, if two groups could have?** If Ann leaves a suite for a single, and Bo and Cy each leave a single for a suite, the bill can't show which of them upgraded. "Trades" below says what decides, and after that it's arbitrary. So a swap can still move an upgrade to another player, most of all when the bill names one occupant of each room.
- **Is a fee believed if it names a player who has traded?** Not if the bill shows where everyone slept, since the trade then fills that booking. The fee is disputed, though another booking may have been empty.
- **Can one move pay for another?** No. A move is the rooms and bookings that names link, so a split that costs 20 more isn't balanced by another that costs 20 less.
- **Is a swap that changes room types accepted if the bill hardly shows it?** Not always, though SPEC.md says that it's never disputed. If two twins become a triple and a single, a bill with no names has both rooms disputed, and one with no types and one name in each has the triple's extra 40 disputed. With one name in each, the swap is also read as an upgrade if someone else's single is empty with no fee, or if it spans three rooms on a night with another upgrade. Accepting these would accept overcharges and upgrades that look the same.
- **Can someone else's saving pay for an upgrade or an overcharge?** Yes, if they cancel to the cent and the bill shows a move. A twin that's discounted by 40 pays for another player's move from a single to a twin, since a swap could look the same.
- **Is a second room in a player's name a double charge?** Not if a booking of its type is otherwise empty, since a hotel may put a colleague's room under that name. The orchestra pays for both, even if that booking's players are named elsewhere, and they may then owe an upgrade. The other reading is to dispute every second room.
- **What if a player is billed for two upgraded rooms and an unused fee?** The fee is paid and both rooms are disputed. The other reading is to accept one room and dispute the fee.
- **Is a fee believed if it names a roommate whom no room names?** Yes, if a booking of that type was empty, since the players may have swapped. So a false fee can be paid in place of one that the hotel didn't charge.
- **Who pays for extras and private nights in a room that's kept in the name of a player who has left?** That player, since the bill names them, though an upgrade of that room goes to the roommate who stayed. The other reading is to charge the roommate for all three.
- **Was a room slept in if it's credited in full and also has a line at 0?** Yes, as a free room, since a hotel corrects one that way. If the line is only a tax of 0, the room wrongly counts as a free one that was given, and a fee for it is disputed.

## Rules that must always hold
1. What the orchestra owes, what the players owe and what's disputed add up to the bill, to the cent.
2. A room swap that changes no cost is never disputed. A move that the bill's names show, and that changes no cost, is neither disputed nor charged to a player, whatever the number of rooms, unless an accepted fee or another room needs one of its bookings.
3. A room night or a booking is never accepted as both slept in and unused.
4. No booking is paid for twice.
5. Nobody pays more for a room than an agreed rate, unless a swap or a move saves as much on other rooms or bookings, or more for an unused booking than the agreed fee.
6. The orchestra doesn't pay for a player's upgrade, private night or extras, and a player doesn't pay for a room as the orchestra booked it.
7. A split that costs exactly its booking leaves what the orchestra owes, what each player owes and what's disputed as if its players had slept as listed, unless one of its rooms is billed at 0, or an accepted fee or another room needs its booking.
8. A swap that changes no cost leaves what the orchestra owes, what each player owes and what's disputed as if its players had slept as listed, unless the bill leaves it open who traded.

## Other rules

### Names
- A name on the bill matches whatever its case, accents or word order, and may use initials or only a surname. It may spell out ä, ö, ü, ø and å, as in MUELLER. Misspellings don't match, and nor does MINJUN for Min-jun.
- Mr, Mrs, Ms, Miss, Mx, Dr and Prof are ignored. Any other title, such as Herr, only matches beside the full name.
- A name that could be two players is refused as a mistake in the input. Two players with the same name need different spellings on the list.
- A room or an extra that names only people who aren't on the list is disputed. So a deputy has to be added to the list.

### Corrections
- A credit for a room or a fee needs the night and room of what it corrects, or for a fee with no room, the player. One that's larger than those charges is refused as a mistake in the input.
- A room that's credited in full counts as not slept in, and not as a free room, unless it also has a line at 0.
- Lines that are credited in full don't say who was in the room. One credit may take back several lines in a row, and several credits one line. A credit is for earlier lines with its own name and type if there are any, and one that gives neither is for the first that it fits.
- If a room night's lines give several types, the last one that wasn't reversed counts.

### Rooms
- A player in a type of room that the orchestra had booked, and that's otherwise unaccounted for, has swapped and not upgraded. If the hotel charges a fee for that booking, it's an upgrade.
- Another type of room at exactly the booked rate is accepted. At any other price it's held to its own agreed rate, or to the booked rate if the terms don't price it.
- Among rooms that are paired one to one, a higher price is balanced by lower ones only if they cancel to the cent, across the whole night, across all its rooms of another type than was booked, or between two rooms, and the bill shows a move in one of them.
- Roommates share an upgrade evenly. If the bill names only one, the listed roommates count too, unless it names them in another room. Odd cents go to those named first.
- A private extension has to be joined to the player's listed stay by an unbroken run of billed nights, or it's disputed. A night counts if the bill names the player, or has that room with no name or in the name of anyone whose listed stay overlaps theirs. The players whom the bill names pay for it, up to the agreed rate, and for one room a night.
- Only booked rooms that were slept in earn free rooms. Free rooms that weren't given come off the orchestra's total and are disputed. A credit beyond the terms is kept.

### Trades
- Players have traded if their rooms are at the agreed rates, name nobody else on the list and none of them twice, and match their bookings one to one in price. Those rooms and bookings then stand for nothing else, even if a fee names one of the players.
- If either of two groups could have been in a trade, the one whose rooms sleep as many players as were booked was. After that it's the one with no fee in a player's name, the one that isn't a shared room, and the one that wasn't an upgrade the night before.
- The search for trades doesn't try every combination of groups, so among many other moves it can miss one. Its rooms are then paired like any others.
- If the bill doesn't show where some player slept, a trade isn't taken as sure when another room at the same price could be the traded one, or a fee names one of its players. Its rooms are then paired like any others.

### Splits, shared rooms and other regroupings
- A move that README.md follows only where a room would have no booking or be an upgrade is also followed if one of its rooms has taken a booking, and so left someone else's room without one or an upgrade.
- Another room needs a booking if it would have none without it. It also does if it had swapped into that booking and would cost its players or be disputed on another, but that doesn't stop a move that changes no cost from being paid.
- A fee holds back a move only if the orchestra pays some of it, and no other empty booking fits it as well. A fee that falls on a free unused night doesn't, and is disputed.
- Once a move is followed, its prices don't balance any other room's.
- A move into as many rooms as were booked isn't followed if one is billed at 0, since that's a free room and not a saving.
- Each room of a move is reported with the bookings of the players whom it names, in the list's order. Several rooms are `balanced`, and one shared room is a `swap` or an `upgrade`.

### Unused bookings
- A fee needs a booking that was empty that night. If it names a player who's billed in a room, that has to be the player's own booking.
- A fee for one type of room isn't paid for an empty booking of another, unless it names one of that booking's players. If the terms don't price its type, it's for the type that its player had booked. One with no type may also be for any booking whose agreed fee it equals.
- Fees with the same room number and night are one fee, so leave out the number of a hotel's catch-all account.
- Empty bookings that the hotel didn't charge for use up the free nights first. So the bill should cover the whole stay.
- A fee is rounded to the nearest cent, and half a cent goes up.

### Extras
- An extra with no name goes to the players named on that room's night, or else on the night before. If there are none, it's disputed.
