// A charge, and the bookings that it stands for.
import ./bill { Charge }
import ./regrouping { Regrouping }
import ./rooming { Booking }

// A room that's part of a regrouping has no booking of its own.
pub type Pair {
  pub readonly charge: Charge,
  pub readonly booking: Booking?,
  pub readonly regrouping: Frozen<Regrouping>?,
}
  claim if @regrouping is some(one) { one.rooms.has(@charge) }

pub fn Pair.new(charge: Charge, take booking: Booking?, regrouping: Frozen<Regrouping>?) -> Pair {
  proved require if regrouping is some(one) { one.rooms.has(charge) }

  Pair { charge, booking, regrouping }
}

// It's a room that was slept in, and stands for no booking.
pub fn Pair.is_left_out(self) -> Bool {
  @charge.is_occupied_room() and @booking is none and @regrouping is none
}

// The labels of the bookings that it stands for.
pub fn Pair.labels(self) -> List<Text> {
  if @booking is some(booking) { return [booking.room] }
  one = @regrouping else return []
  one.bookings.map(booking => booking.room)
}

pub fn labels_of(pairs: [Pair]) -> Set<Text> { Set.of(pairs.flat_map(pair => pair.labels())) }

// The label of a booking for each of some room numbers.
pub type Labels = Map<Text, Text>

// It has the rooms that were slept in, and have a booking of their own.
pub fn labels_by_number(pairs: [Pair]) -> Labels {
  var labels = Labels()
  for pair in pairs {
    if pair.charge.is_occupied_room() and pair.booking is some(booking) {
      labels[pair.charge.room] = booking.room
    }
  }

  labels
}
