# Notes

## Open questions
SPEC.md leaves these open. Each says what the program does today.

- **Who asked for an upgrade?** A bill doesn't say. The players in the room pay the difference between the agreed rates, even if the hotel moved them unasked.
- **Who pays when roommates split up and take one more room than was booked?** Nobody agreed to that room, and the bill can't show whose idea it was, so it's disputed.
- **Which nights are the free ones?** The cheapest, both for free rooms and for unused bookings that carry no fee. That's the reading that a hotel can't argue with.

## Rules that must always hold
1. What the orchestra owes, what the players owe and what's disputed add up to the bill, to the cent.
2. A room swap that changes no cost is never disputed.
3. A room night is never accepted as both slept in and unused.
4. No booking is paid for twice.
5. Nobody pays more for a room than an agreed rate, or more for an unused booking than the agreed fee.
6. The orchestra doesn't pay for a player's upgrade, private night or extras, and a player doesn't pay for a room as the orchestra booked it.
