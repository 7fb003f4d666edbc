// One charge, what it turned out to be, and who pays it.
import time { Date }
import ./bill { Charge, ChargeId }
import ./money { Money }
import ./pairs { Pair }
import ./regrouping { Regrouping }
import ./rooming { Booking, Player }
import ./rules

pub type Finding =
  | as_listed   // The room that the list gave these players.
  | swap        // Another room than the list gave them, with no more to pay.
  | balanced    // Part of a move whose prices differ from the bookings', but add up to no more.
  | upgrade     // A dearer type of room than was booked.
  | extension   // A private night, before or after a player's listed stay.
  | stranger    // It can't be traced to anyone on the list.
  | unbooked    // A room that no booking was left for.
  | unused      // A fee for a booking that stayed empty.
  | waived      // The same, but one of the nights that may go unused for free.
  | slept_in    // A fee for a room or a player that's also billed as staying.
  | none_empty  // A fee that no empty booking was left for.
  | free        // A credit for free rooms.
  | extra       // A player's own purchase.
  | group       // The orchestra's own purchase.
  | reversed    // The hotel took it back.

pub data Share { player: Player, amount: Money }

pub spec fn total_of(shares: [Share]) -> Money { shares.sum(share => share.amount) }

// The amounts of a charge that a decision may move, in the order in which they're reported.
pub type Part = due | disputed

pub type Source = players | orchestra | disputed
pub type Destination = player(Player) | orchestra | disputed

// An amount that a decision has moved.
pub data Transfer { amount: Money, from: Source, to: Destination, note: Text }

pub spec fn cents_moved(transfers: [Transfer], to: Destination) -> Int {
  transfers.sum(moved => if moved.to == to { moved.amount.units } else { 0 })
}

pub spec fn cents_moved_to_players(transfers: [Transfer]) -> Int {
  transfers.sum(moved => if moved.to is :player(_) { moved.amount.units } else { 0 })
}

// An amount that's written off, or is among the transfers, has left its old place.
pub type Entry {
  pub readonly charge: Charge,
  pub readonly booking: Booking?,
  pub readonly regrouping: Frozen<Regrouping>?,
  pub readonly finding: Finding,
  pub readonly orchestra: Money,
  pub readonly shares: List<Share>,
  pub readonly disputed: Money,
  pub readonly written_off: Money = 0,  // The orchestra pays this too, rather than dispute it.
  pub readonly transfers: List<Transfer> = [],
  pub readonly is_posted_twice: Bool,  // Two equal lines of this fee each reach the agreed one.
}
  claim @orchestra
      + total_of(@shares)
      + @disputed
      + @written_off
      + @transfers.sum(moved => moved.amount)
    == @charge.amount

// Whatever isn't given to the orchestra or to a player is disputed.
pub fn Entry.new(
  pair: Pair,
  finding: Finding,
  orchestra: Money = 0,
  take shares: List<Share> = [],
  is_posted_twice: Bool = false,
) -> Entry {
  var disputed = pair.charge.amount - orchestra
  for share in shares { disputed -= share.amount }

  Entry {
    charge: pair.charge,
    booking: pair.booking,
    regrouping: pair.regrouping,
    finding,
    orchestra,
    shares,
    disputed,
    is_posted_twice,
  }
}

pub fn Entry.waive(edit self) {
  @finding = :waived
  @disputed += @orchestra
  @orchestra = 0
}

pub fn Entry.write_off(edit self) {
  @written_off += @disputed
  @disputed = 0
}

// Its room or its guest was staying, or no empty booking was left for it.
pub fn Entry.is_false_fee(self) -> Bool {
  @charge.kind == :unused and @finding is not :unused | :waived
}

// The due is never the orchestra's part of a room.
pub fn Entry.amount_of(self, part: Part) -> Money {
  match (part, @charge.kind) {
    (:due, :room | :extra) => @shares.sum(share => share.amount)
    (:due, :unused | :group) => @orchestra
    (:due, :free) => 0
    (:disputed, _) => @disputed
  }
}

pub fn Entry.transfer(edit self, part: Part, to: Destination, note: Str) {
  amount = @amount_of(part)
  from: Source = match (part, @charge.kind) {
    (:due, :room | :extra) => :players
    (:due, :unused | :group | :free) => :orchestra
    (:disputed, _) => :disputed
  }

  match from {
    :players => @shares.clear()
    :orchestra => @orchestra -= amount
    :disputed => @disputed = 0
  }

  @transfers.push(Transfer { amount, from, to, note })
}

pub fn Entry.transferred_to(self, destination: Destination) -> Money {
  claim result.units == cents_moved(@transfers, destination)

  @transfers.sum(moved => if moved.to == destination { moved.amount } else { 0 })
}

// A booked room night that was slept in, and what the orchestra pays for it.
pub data UsedNight { night: Date, price: Money }

// A regrouping counts for its rooms or its bookings, whichever are fewer, at an even price.
pub fn used_nights(entries: [Entry]) -> List<UsedNight> {
  claim result.size == rules.nights_slept(entries)
  claim nights_of_their_own(entries).is_prefix_of(result)
  claim result.sum(room => room.price.units) == entries.sum(entry => rules.paid_for_a_night(entry))

  var used = List<UsedNight>(), regrouped = Map<(Date, ChargeId, Int), Money>()
  for at, entry in entries {
    invariant used == nights_of_their_own(entries[..at])
    invariant every key: (Date, ChargeId, Int) {
      regrouped.has(key) == any done in 0..at { is_key_of(entries[done], key) }
    }

    invariant used.size + regrouped.entry_list().sum(move => move.key.2)
      == range_list(0, at).sum(done => rules.nights_added(entries, done))
    invariant used.sum(room => room.price.units)
        + regrouped.entry_list().sum(move => move.value.units)
      == entries[..at].sum(done => rules.paid_for_a_night(done))

    night = entry.charge.night
    if entry.regrouping is some(one) {
      count = min(one.rooms.size, one.bookings.size)
      regrouped.get_or_insert((night, one.rooms[0].id, count), 0) += entry.orchestra
    } else if entry.charge.kind == :room and entry.booking is not none {
      used.push(UsedNight { night, price: entry.orchestra })
    }
  }

  spec alone = used
  moves = regrouped.entry_list()
  for at, move in moves {
    invariant alone.is_prefix_of(used)
    invariant used.size == alone.size + moves[..at].sum(done => done.key.2)
    invariant used.sum(room => room.price.units)
      == alone.sum(room => room.price.units) + moves[..at].sum(done => done.value.units)

    (night, _, count) = move.key
    paid = move.value
    prices = paid.split_by_weights(List.filled(count, 1))
      else panic("a regrouping has a room and a booking")
    used.append(prices.map(price => UsedNight { night, price }))
  }

  used
}

// Those of the rooms that are paired one to one.
spec fn nights_of_their_own(entries: [Entry]) -> [UsedNight] {
  entries
    .filter(
      entry => entry.regrouping is none and entry.charge.kind == :room and entry.booking is not none
    )
    .map(entry => UsedNight { night: entry.charge.night, price: entry.orchestra })
}

spec fn is_key_of(entry: Entry, key: (Date, ChargeId, Int)) -> Bool {
  entry.regrouping is some(one)
    and entry.charge.night == key.0
    and one.rooms.first()?.id == key.1
    and min(one.rooms.size, one.bookings.size) == key.2
}

// The first players get any odd cents. With no players, there are no shares.
pub fn share_evenly(amount: Money, players: [Player]) -> List<Share> {
  claim result.is_empty() or total_of(result) == amount
  claim every share in result { amount < 0 or share.amount >= 0 }

  if amount == 0 { return [] }
  parts = amount.split_by_weights(List.filled(players.size, 1)) else return []
  List.filled_by(players.size, at => Share { player: players[at], amount: parts[at] })
}

expect share_evenly(1, ["a", "b", "c"]).map(share => share.amount) == [0.34, 0.33, 0.33]
