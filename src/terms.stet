// The terms that the orchestra and the hotel agreed.
import json { Json }
import ./input { Invalid }
import ./money { Money, Rate }

pub data Terms {
  rates: Map<Text, Rate>,  // For one room for one night, by normalized room type.
  free_rooms: FreeRooms? = none,
  unused: UnusedBookings = UnusedBookings {},
}

// For every `one_per` room nights that the orchestra pays for, one more is free.
pub data FreeRooms { one_per: Positive, counted: Period = :stay }

pub type Period = stay | night
pub type Positive = Int where it >= 1

pub data UnusedBookings {
  fee_percent: Percent = 0,  // Of the booking's rate.
  free_nights: Size = 0,     // How many room nights of the whole stay may go unused with no fee.
}

type Hundredths = Decimal(2)
pub type Percent = Hundredths where 0 <= it <= 100

Terms is Json

pub fn parse(text: Str) -> Terms {
  written = json.decode_strict<Terms>(text) catch e { fail Invalid { message: "{e}" } }
  var rates = Map<Text, Rate>()
  for label, rate in written.rates {
    room_type = input.normalize(label)
    if room_type.is_empty() { fail Invalid { message: "a rate has no room type" } }
    if rates.has(room_type) {
      fail Invalid { message: "there are two rates for \"{room_type}\"" }
    }

    rates[room_type] = rate
  }

  Terms { ..written, rates }
}

pub fn Terms.unused_fee(self, rate: Money) -> Money {
  rate.mul_div(@unused.fee_percent.units, 10_000, :half_up) else panic("a fee is at most the rate")
}
