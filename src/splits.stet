// Who pays for a split that costs more than its booking. That's an upgrade, in several rooms.
import ./bill { Charge }
import ./entry { Entry, share_evenly }
import ./money { Money }
import ./pairing { Pair }
import ./rooming { Booking }
import ./terms { Terms }

// Takes one of the split's rooms, and then all of them in the bill's order.
pub fn settle(pair: Pair, rooms: [Charge], booking: Booking, terms: Terms) -> Entry {
  charge = pair.charge
  at = rooms.find(charge) else panic("a regrouping has the rooms that are paired with it")
  orchestra = orchestras_parts(rooms, booking, terms)[at]
  rest = held_price(charge, booking, terms) - orchestra
  Entry(pair, :upgrade, orchestra, share_evenly(rest, charge.players))
}

// The booked rate goes first to a room of the booked type, and what's left is spread over the rest.
pub fn orchestras_parts(rooms: [Charge], booking: Booking, terms: Terms) -> List<Money> {
  var prices = rooms.map(room => held_price(room, booking, terms))
  kept = rooms.find_where(room => room.room_type == booking.room_type)
    else return in_proportion(booking.rate, prices)
  kept_price = replace(edit prices[kept], 0)
  var parts = in_proportion(booking.rate - kept_price, prices)
  parts[kept] = kept_price
  parts
}

fn held_price(room: Charge, booking: Booking, terms: Terms) -> Money {
  if room.room_type == booking.room_type { return min(room.amount, booking.rate) }
  min(room.amount, terms.rates.get(room.room_type) else panic("a dearer split's types are priced"))
}

// Pays as much of each price as the budget allows. The earlier prices get any odd cents.
fn in_proportion(budget: Money, prices: [Money]) -> List<Money> {
  total = prices.sum()
  if total <= budget { return copy prices }
  var parts = prices.map(price => {
    price.mul_div(budget.units, total.units, :down) else panic("a part is less than its price")
  })

  var odd = budget - parts.sum()
  for at, price in prices {
    if odd > 0 and price > 0 {
      parts[at] += 0.01
      odd -= 0.01
    }
  }

  parts
}
