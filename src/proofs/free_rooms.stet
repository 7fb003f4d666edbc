// A lemma for the limit on what free rooms are worth.
part of free_rooms

proof fn the_cheapest_are_below_average(prices: [Int], free: Int, one_per: Int) {
  require 0 <= free <= prices.size and one_per >= 1 and free * one_per <= prices.size - free
  require every price in prices { price >= 0 }
  require every later in 0..prices.size {
    every earlier in 0..later { prices[earlier] <= prices[later] }
  }

  claim 0 <= prices[..free].sum() * (one_per + 1) <= prices.sum()

  if free == 0 { return }
  dearest = prices[free - 1]
  prove 0 <= prices[..free].sum() <= free * dearest
  prove prices[free..].sum() >= (prices.size - free) * dearest
}
