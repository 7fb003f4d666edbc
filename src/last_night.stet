// What the pairing of a night tells that of the bill's next date. It's two things:
//
// - The bookings that its rooms ended up with. A bare room keeps that booking, but only on the very
//   next night.
// - Its precedent, which only settles ties. That's the night as it's paired one to one, or as it
//   ends up if a spread is followed (moves.stet), along with its second rooms.
import time { Date }
import ./bill { Charge }
import ./pairs { Labels, Pair, labels_by_number }
import ./rooming { Player }

pub type LastNight {
  next_date: Date? = none,
  ended_with: Labels = Map(),
  pub readonly preferred: Labels = Map(),   // The bookings that rooms have in the precedent.
  housed: Map<Text, List<Player>> = Map(),  // Who's in its rooms that aren't left out, by number.
}

// There's none before the bill's first date.
pub fn LastNight.empty() -> LastNight { LastNight {} }

pub fn LastNight.new(date: Date, pairs: [Pair], precedent: [Pair]) -> LastNight {
  var housed = Map<Text, List<Player>>()
  for pair in precedent {
    if pair.charge.is_occupied_room() and not pair.is_left_out() {
      housed[pair.charge.room] = pair.charge.players
    }
  }

  LastNight {
    next_date: date.plus_days(1),
    ended_with: labels_by_number(pairs),
    preferred: labels_by_number(precedent),
    housed,
  }
}

// The label of the booking that this room's number ended up with on the very night before.
pub fn LastNight.label_of(self, room: Charge) -> read Text? {
  if @next_date == room.night { @ended_with.get(room.room) } else { none }
}

// The precedent has a booking or a move for the same players in the same room.
pub fn LastNight.has(self, room: Charge) -> Bool { @housed.get(room.room) == room.players }
