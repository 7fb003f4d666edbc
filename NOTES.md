# Notes
These are the rules that must always hold, and the finer ones that neither SPEC.md nor README.md
gives. README.md explains the words that they use.

## Rules that must always hold
Rules 1, 3, 8 and 9 hold whatever is decided or written off. Rules 2 and 4 to 7 hold for every amount that no decision moves and that isn't written off.

1. What the orchestra owes, what the players owe and what's disputed add up to the bill, to the cent.
2. A room swap that changes no cost is never disputed, unless it changes room types and the bill hardly shows it. A move that the bill's names show, and that changes no cost, is neither disputed nor charged to a player, whatever the number of rooms, unless an accepted fee or another room needs one of its bookings.
3. A room night or a booking is never accepted as both slept in and unused.
4. No booking is paid for twice, and a split never costs the orchestra more than the bookings that it uses.
5. Nobody pays more for a room than an agreed rate, unless a swap or a move saves as much on other rooms or bookings, or more for an unused booking than the agreed fee.
6. The orchestra doesn't pay for a player's upgrade, private night or extras, and a player doesn't pay for a room as the orchestra booked it. So nobody pays towards a room of their booked type because a roommate moved out, unless the roommates take two rooms of that type while a cheaper booking is empty.
7. A swap or a split that changes no cost leaves what the orchestra owes, what each player owes and what's disputed as if its players had slept as listed. The exceptions are a bill that leaves it open who traded, a tie between two pairings, which a split may settle the other way, and a split that has a room billed at 0 or whose booking an accepted fee or another room needs.
8. A fee in the name of a guest who's billed as staying gets paid no more easily because it shares its number with other fees.
9. Dividing a player's stay in one room into several rows changes no amount.
10. `pay`, `dispute` and `accept` move only the amounts that they cover, whatever the order of the rows, and never the orchestra's part of a room. They change no pairing, free room or free unused night, and with no decisions nothing moves.
11. `--write-off` takes a charge's disputed part whole or not at all, and never one above its amount, one that a decision has moved, or free rooms that weren't given. It raises the orchestra's total, and lowers the disputes, by just the sum in its section's title. It changes nothing that a player owes, and no pairing, free room or free unused night. Without it, nothing is written off.

## Other rules

### Names
- A name on the bill matches whatever its case, accents or word order, and may use initials or only a surname. It may spell out ä, ö, ü, ø and å, as in MUELLER. Misspellings don't match, and nor does MINJUN for Min-jun.
- Mr, Mrs, Ms, Miss, Mx, Dr and Prof are ignored. Any other title, such as Herr, only matches beside the full name.
- A name that could be two players is refused as a mistake in the input, unless a `name` decision settles it. Two players with the same name need different spellings on the list.
- A room or an extra that names only people who aren't on the list is disputed. So a deputy has to be added to the list, or their charges accepted by a decision.

### Corrections
- A credit for a room or a fee needs the night and room of what it corrects, or for a fee with no room, the player. One that's larger than those charges is refused as a mistake in the input.
- A room that's credited in full counts as not slept in, and not as a free room, unless it also has a line at 0.
- Lines that are credited in full don't say who was in the room. One credit may take back several lines in a row, and several credits one line. A credit is for earlier lines with its own name and type if there are any, and one that gives neither is for the first that it fits.
- If a room night's lines give several types, the last one that wasn't reversed counts.

### Swaps and upgrades
- A player in a type of room that the orchestra had booked, and that's otherwise unaccounted for, has swapped and not upgraded. If the hotel charges a fee for that booking, it's an upgrade.
- An upgrade keeps its player's own booking, rather than give it to someone's extra room and take a dearer one of another type that's empty. The extra room takes the empty one.
- Another type of room at exactly the booked rate is accepted. At any other price it's held to its own agreed rate, or to the booked rate if the terms don't price it.
- Among rooms that are paired one to one, a higher price is balanced by lower ones only if they cancel to the cent, across the whole night, across all its rooms of another type than was booked, or between two rooms, and the bill shows a move in one of them. The prices of a move that's followed balance no other room's or move's.
- Roommates share an upgrade evenly. If the bill names only one, the listed roommates count too, unless it names them in another room. Odd cents go to those named first.
- If roommates take two rooms of the booked type and one is an upgrade from a cheaper empty booking, that's usually the room that's new that night.

### Trades
- Players have traded if their rooms are at the agreed rates, name nobody else on the list and none of them twice, and match their bookings one to one in price. Those rooms and bookings then stand for nothing else, so a fee that names one of the players is disputed.
- Roommates who take two singles whose players share their twin have made an ordinary trade, unless the orchestra would pay more of one of their rooms, or of a charge whose booking they took, if both moves were followed.
- If either of two groups could have been in a trade, the one whose rooms sleep as many players as were booked was. After that it's the one with no fee in a player's name, the one that isn't a shared room, and the one that wasn't an upgrade the night before.
- If the bill doesn't show where some player slept, a trade isn't taken as sure when another room at the same price could be the traded one, or a fee names one of its players. Among many other moves a trade can also be missed, since the search doesn't try every combination of groups. In both cases its rooms are paired like any others.

### Splits, shared rooms and other regroupings
- A move that README.md follows only where a room would have no booking or be an upgrade is also followed if one of its rooms has taken a booking, and so left someone else's room without one or an upgrade.
- Another room needs a booking if it would have none without it. It also does if it had swapped into that booking and would cost its players or be disputed on another, but that doesn't stop a move that changes no cost from being paid. A room that has traded into a split's booking holds the split back even if the split's extra room takes a third booking.
- A fee holds back a move only if the orchestra pays some of it, and no other empty booking fits it as well. A fee that falls on a free unused night doesn't, and is disputed.
- A move into as many rooms as were booked isn't followed if one is billed at 0, since that's a free room and not a saving.
- Each room of a move is reported with the bookings of the players whom it names, in the list's order. Several rooms are `balanced`, and one shared room is a `swap` or an `upgrade`. All the rooms of a dearer split are `upgrade`, even one that the orchestra pays for in full.

### Dearer splits
- What a room of the booked type leaves of the booked rate goes to the other rooms in proportion to their held prices, with odd cents to the earlier lines. The players whom each room names share the rest of it evenly.
- A shared room that has traded into the booking doesn't hold such a split back, if both can be followed. But none is followed on a night whose rooms are just those that were booked, since rule 2 comes first.
- A fee can lose its booking even if it isn't due. If either of two splits could have an empty booking, one with a room of the booked type has it.

### Second rooms
- The rest of a night is paired as it is without a player's second room, even if that player is in a move. But a fee under that room's number is disputed (rule 3), and a second room that's paid accounts for its booking, which can make an absent player's night private.
- Of two upgraded rooms and a fee in one name, one room is paid, and the other room and the fee are disputed.
- A booking isn't empty for a second room if a fee or a move has it, or a room has swapped into it. If there are too few empty ones, last night's rooms have them first, and then the cheaper.
- The room that counts is one that's as listed, or else the one with which more moves are followed, one that gets a booking if all the rooms are paired, last night's, the cheaper or the earlier. Players who are all billed as listed haven't moved, whatever other rooms name them.
- If a private night, a fee or a room with no name is billed twice, the names, the types and the night before decide which is disputed, ahead of the price.

### Rooms with no name or type
- The booking that such a room's number had is the one with the same label on the list. A number that had only a fee, or was part of a split or another move, had none.
- Another room has that booking if it would have none without it, or has it where the bill names one of the booking's players in a room. A room that has merely swapped into it, a second room and a private night give way.

### Private nights
- A private night has to be joined to the player's listed stay by an unbroken run of billed nights, or it's disputed. A night counts if the bill names the player, or has that room with no name or in the name of anyone whose listed stay overlaps theirs. The players whom the bill names pay for it, unless the room is only kept in their name, up to the agreed rate, and for one room a night.
- An absent player's room is the orchestra's if a shared booking that has lost a roommate is otherwise unaccounted for that night, and is theirs or of the same type. That goes for nights before their stay as for those after it.
- In deciding whether a night is private, a fee doesn't count as paid if it falls on a free unused night, or has the absent player's name or that room's number.
- A kept room that's the only sign of where a booking's players slept stays the orchestra's if another absent player's room could be the private one, or if only a split's extra room would have its booking (rule 6).

### Extras, and who pays in a kept room
- An extra with no name goes to the players named in its room that night, or on the night before if the room isn't billed that night. If there are none, it's disputed.
- If a booked room is billed only in the name of a roommate who has left or hasn't yet arrived, that day's extras in that name go evenly to the roommates who are there. So do private nights in that room and name that run on from such a night or lead up to one, with their extras, and the extras of the morning when the room is given up or leaves that name.
- Extras that aren't posted to that room stay the named player's, on a day when the player is on the list or is billed for another room.
- Only roommates on the list count, and one whom the bill names in another room isn't there. With none there, the named player pays.

### Unused bookings
- A fee needs a booking that was empty that night. If it names a player who's billed in a room, that has to be the player's own booking.
- A fee for one type of room isn't paid for an empty booking of another, unless it names one of that booking's players. If the terms don't price its type, it's for the type that its player had booked. One with no type may also be for any booking whose agreed fee it equals.
- Under one room number, a line that names players of several bookings isn't part of any one's fee. A line that names no player joins the first fee that isn't credited in full.
- Under such a number, someone with no booking that night has a fee of their own if they're billed as staying, even if they aren't on the list. Otherwise a player who has left or hasn't arrived counts with their roommates' booking, and those with no such booking share one fee.
- A credit under such a number goes with the lines that it takes back. One that only lowers a price comes off its player's fee, or else the first. What's more than that fee comes off the others in turn.
- Empty bookings that the hotel didn't charge for use up the free nights first.
- A fee is posted twice whatever names its two equal lines have, and even if a credit lowers their price or it falls on a free unused night. Lines of 0 don't count. If the terms allow no fee, any other two equal lines do.
- A fee is rounded to the nearest cent, and half a cent goes up.

### Free rooms
- Only booked rooms that were slept in earn free rooms. Free rooms that weren't given come off the orchestra's total and are disputed. A credit beyond the terms is kept.

### Decisions and write-offs
- `player` is the whole name on the list, in any case. Initials and surnames don't do. In both `player` and `guest`, accents count and extra spaces don't.
- `name` goes by the bill's lines, even those that were credited. The other decisions go by the names that the report shows for a charge, so a `guest` doesn't cover an extra with no name.
- An amount of 0 is nothing to decide. So two rows may both cover a charge that has no such amount, and an `accept` may cover a false fee of 0. A credit is moved like any other amount.
- `pay` may name whoever already owes the due, even the orchestra. It's listed as moved.
- A row whose `to` is before its `from` is refused as malformed.
- A disputed credit of any size keeps every extra with its room and name from being written off. The name may differ in case, accents, titles and word order, and a blank room or name matches only a blank. A credit counts if `dispute` has moved it, and not if `accept` has.
