// Who pays for a split that costs more than its booking. That's an upgrade, in several rooms.
import ./bill { Charge }
import ./entry { Entry, share_evenly }
import ./money { Money }
import ./pairs { Pair }
import ./rooming { Booking }
import ./rules
import ./terms { Terms }

// Takes one of the split's rooms, and then all of them in the bill's order.
pub fn settle(pair: Pair, rooms: [Charge], booking: Booking, terms: Terms) -> Entry {
  proved require rooms.count(room => room.room_type == booking.room_type) <= 1
  claim result.charge == pair.charge
    and result.booking == pair.booking
    and result.regrouping == pair.regrouping
  claim result.finding == :upgrade and rules.stays_within_its_charge(result)
  claim result.written_off == 0 and result.transfers.is_empty()
  claim rules.split_room_keeps_to_terms(result, rooms, booking, terms)

  charge = pair.charge
  at = rooms.find(charge) else panic("a regrouping has the rooms that are paired with it")
  orchestra = orchestras_parts(rooms, booking, terms)[at]
  rest = held_price(charge, booking, terms) - orchestra
  Entry(pair, :upgrade, orchestra, share_evenly(rest, charge.players))
}

// The booked rate goes first to a room of the booked type, and what's left is spread over the rest.
pub fn orchestras_parts(rooms: [Charge], booking: Booking, terms: Terms) -> List<Money> {
  claim rules.are_parts_of(result, rooms, booking, terms)
  claim if rooms.find_where(room => room.room_type == booking.room_type) is some(at) {
    result[at].units == rules.held_price(rooms[at], booking, terms)
  }

  var prices = rooms.map(room => held_price(room, booking, terms))
  kept = rooms.find_where(room => room.room_type == booking.room_type)
    else return in_proportion(booking.rate, prices)
  kept_price = replace(edit prices[kept], 0)
  var parts = in_proportion(booking.rate - kept_price, prices)
  parts[kept] = kept_price
  parts
}

fn held_price(room: Charge, booking: Booking, terms: Terms) -> Money {
  claim result >= 0 and result.units == rules.held_price(room, booking, terms)

  if room.amount < 0 {
    panic("the bill is refused if a room's lines add up to a credit")
  }

  if room.room_type == booking.room_type { return min(room.amount, booking.rate) }
  min(room.amount, terms.rates.get(room.room_type) else panic("a dearer split's types are priced"))
}

// Pays as much of each price as the budget allows. The earlier prices get any odd cents.
fn in_proportion(budget: Money, prices: [Money]) -> List<Money> {
  proved require budget >= 0 and every price in prices { price >= 0 }
  claim result.size == prices.size
  claim result.sum(part => part.units) == min(budget.units, prices.sum(price => price.units))
  claim every at, price in prices { 0 <= result[at] <= price }

  total = prices.sum()
  if total <= budget { return copy prices }
  var parts = rounded_down(budget, prices, total)
  var odd = budget - parts.sum()
  for at, price in prices {
    invariant parts.sum(part => part.units) + odd.units == budget.units
    invariant 0 <= odd.units <= prices[at..].count(later => later > 0)

    if odd > 0 and price > 0 {
      parts[at] += 0.01
      odd -= 0.01
    }
  }

  parts
}

// Each price's part of the budget, to the cent below.
fn rounded_down(budget: Money, prices: [Money], total: Money) -> List<Money> {
  proved require 0 <= budget < total and total.units == prices.sum(price => price.units)
  proved require every price in prices { price >= 0 }
  claim result.size == prices.size
  claim 0 <= budget.units - result.sum(part => part.units) <= prices.count(price => price > 0)
  claim every at, price in prices {
    0 <= result[at] <= price and (price == 0 or result[at] < price)
  }

  var parts = List<Money>()
  for at, price in prices {
    spec lost = budget.units * prices[..at].sum(done => done.units)
      - total.units * parts.sum(part => part.units)

    invariant parts.size == at
    invariant 0 <= lost <= total.units * prices[..at].count(done => done > 0)
    invariant every done in 0..at {
      0 <= parts[done] <= prices[done] and (prices[done] == 0 or parts[done] < prices[done])
    }

    parts.push(
      price.mul_div(budget.units, total.units, :down) else panic("a part is less than its price")
    )
  }

  parts
}
