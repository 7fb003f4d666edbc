// The rules that every statement is proved to keep. They're worded apart from the code, and never
// run.
import time { Date }
import ./bill { Charge }
import ./decisions { Ruling }
import ./entry { Entry, Part, Transfer, total_of }
import ./money { Money }
import ./pairs { Pair }
import ./regrouping { Regrouping }
import ./rooming { Booking, Player, RoomingList }
import ./splits
import ./terms { Terms }
import ./write_offs

pub spec fn is_slept_in(entry: Entry) -> Bool { is_occupied(entry.charge) }

// To be safe, any fee that a decision has touched counts.
pub spec fn is_accepted_fee(entry: Entry) -> Bool {
  entry.charge.kind == :unused
    and (entry.orchestra != 0
      or entry.written_off != 0
      or not entry.shares.is_empty()
      or not entry.transfers.is_empty())
}

// Someone pays for it, or a decision or a write-off could have them pay.
pub spec fn is_acceptable_fee(entry: Entry) -> Bool {
  is_accepted_fee(entry) or (entry.charge.kind == :unused and entry.finding is :unused | :waived)
}

// No fee is or can be accepted for a room that the bill has someone sleeping in that night.
pub spec fn no_room_is_both(entries: [Entry]) -> Bool {
  every fee in entries {
    every room in entries {
      if is_acceptable_fee(fee) and is_slept_in(room) and fee.charge.night == room.charge.night {
        fee.charge.room != room.charge.room
      }
    }
  }
}

// No two charges of a night have the same booking, whether they're rooms, fees or one of each.
pub spec fn no_booking_is_shared(entries: [Entry]) -> Bool {
  every later in 0..entries.size {
    every earlier in 0..later {
      if entries[earlier].charge.night == entries[later].charge.night
          and entries[earlier].booking is some(first)
          and entries[later].booking is some(second) {
        first.room != second.room
      }
    }
  }
}

// Nor does a booking that's in a regrouping stand for any charge but that regrouping's rooms.
pub spec fn no_regrouped_booking_is_shared(entries: [Entry]) -> Bool {
  every first in entries {
    every second in entries {
      if first.charge.night == second.charge.night and first.regrouping is some(one) {
        one.rooms.has(first.charge) and is_apart(one, second.booking, second.regrouping)
      }
    }
  }
}

pub spec fn is_apart(
  one: Frozen<Regrouping>,
  booking: Booking?,
  regrouping: Frozen<Regrouping>?,
) -> Bool {
  every own in one.bookings {
    (if booking is some(other) { other.room != own.room })
      and if regrouping is some(another) and another != one {
        every other in another.bookings { other.room != own.room }
      }
  }
}

pub spec fn stands_for(own: Booking?, regrouping: Frozen<Regrouping>?, booking: Booking) -> Bool {
  own == booking
    or (regrouping is some(one) and any other in one.bookings { other.room == booking.room })
}

// Whatever a charge stands for was booked for its night.
pub spec fn stands_for_whats_booked(entry: Entry, list: RoomingList) -> Bool {
  if list.bookings_on(entry.charge.night) returns bookings {
    (if entry.booking is some(booking) { bookings.has(booking) })
      and if entry.regrouping is some(one) {
        every booking in one.bookings { bookings.has(booking) }
      }
  }
}

pub spec fn is_occupied(charge: Charge) -> Bool { charge.kind == :room and not charge.is_reversed }

pub spec fn on_night(charges: [Charge], night: Date) -> [Charge] {
  charges.filter(charge => charge.night == night)
}

pub spec fn named_in_rooms(night: [Charge]) -> [Player] {
  night.filter(charge => is_occupied(charge)).flat_map(charge => charge.players)
}

// The room names a player who's booked that night, and whom the night's rooms name only once.
pub spec fn has_a_booked_player(room: Charge, night: [Charge], bookings: [Booking]) -> Bool {
  named = named_in_rooms(night)
  is_occupied(room) and any player in room.players {
    named.count_of(player) == 1 and any booking in bookings { booking.players.has(player) }
  }
}

pub spec fn rooms_on(entries: [Entry], night: Date) -> [Entry] {
  entries.filter(entry => is_slept_in(entry) and entry.charge.night == night)
}

// However the players swapped, such a room is only left without a booking if the night's other
// rooms have them all.
pub spec fn leaves_no_room_out(rooms: [Entry], night: [Charge], bookings: [Booking]) -> Bool {
  every room in rooms {
    if room.booking is none
        and room.regrouping is none
        and has_a_booked_player(room.charge, night, bookings) {
      every booking in bookings {
        any other in rooms { stands_for(other.booking, other.regrouping, booking) }
      }
    }
  }
}

// The rules for one night's rooms that were slept in, given all its charges and its bookings.
pub spec fn keeps_night_rules(rooms: [Entry], night: [Charge], bookings: [Booking]) -> Bool {
  opaque
  leaves_no_room_out(rooms, night, bookings)
    and accepts_even_swap(rooms)
    and costs_no_more_than_booked(rooms)
    and accepts_booked_rooms(rooms, night, bookings)
}

pub spec fn keeps_each_nights_rules(
  entries: [Entry],
  charges: [Charge],
  list: RoomingList,
) -> Bool {
  every night: Date {
    if list.bookings_on(night) returns bookings {
      keeps_night_rules(rooms_on(entries, night), on_night(charges, night), bookings)
    }
  }
}

pub spec fn is_all_the_orchestras(entry: Entry) -> Bool {
  entry.orchestra == entry.charge.amount and entry.shares.is_empty() and entry.disputed == 0
}

// Whoever slept in it, a room that costs what its booking does is the orchestra's. So are the rooms
// of a regrouping that cost what its bookings do.
pub spec fn accepts_booked_price(entry: Entry) -> Bool {
  if is_slept_in(entry) and costs_what_was_booked(entry) { is_all_the_orchestras(entry) }
}

spec fn costs_what_was_booked(entry: Entry) -> Bool {
  if entry.booking is some(booking) { return entry.charge.amount == booking.rate }
  one = entry.regrouping else return false
  one.rooms.sum(room => room.amount) == one.bookings.sum(booking => booking.rate)
}

// How much more a room costs than its booking. A free room doesn't count.
pub spec fn surplus(charge: Charge, booking: Booking?) -> Int {
  own = booking else return 0
  if not is_occupied(charge) or charge.amount == 0 { return 0 }
  charge.amount.units - own.rate.units
}

pub spec fn shows_a_move(charge: Charge, booking: Booking?) -> Bool {
  own = booking else return false
  (charge.room_type != "" and charge.room_type != own.room_type) or any player in charge.players {
    not own.players.has(player) and not own.absent_roommates.has(player)
  }
}

// A move changed some of the night's prices, but not their total.
pub spec fn is_even_swap(night: [Pair]) -> Bool {
  night.sum(pair => surplus(pair.charge, pair.booking)) == 0 and any pair in night {
    surplus(pair.charge, pair.booking) != 0 and shows_a_move(pair.charge, pair.booking)
  }
}

// After such a move, all the night's rooms that have a booking are the orchestra's.
pub spec fn accepts_even_swap(rooms: [Entry]) -> Bool {
  if rooms.sum(room => surplus(room.charge, room.booking)) == 0 and any room in rooms {
    surplus(room.charge, room.booking) != 0 and shows_a_move(room.charge, room.booking)
  } {
    every room in rooms {
      if room.booking is not none { is_all_the_orchestras(room) }
    }
  }
}

pub spec fn paid_above_booking(entry: Entry) -> Int {
  if is_slept_in(entry) and entry.booking is some(booking) {
    entry.orchestra.units - booking.rate.units
  } else {
    0
  }
}

// Whichever prices are said to balance, the rooms cost the orchestra no more than their bookings.
pub spec fn costs_no_more_than_booked(rooms: [Entry]) -> Bool {
  rooms.sum(room => paid_above_booking(room)) <= 0
}

// The night's rooms are those that were booked, type for type and at the same rates, and each names
// a booked player. This says nothing of who's in which, or of how they're paired.
pub spec fn has_the_booked_rooms(night: [Charge], bookings: [Booking]) -> Bool {
  rooms = night.filter(charge => is_occupied(charge))
  is_permutation(
    rooms.map(room => (room.room_type, room.amount.units)),
    bookings.map(booking => (booking.room_type, booking.rate.units)),
  )
    and (every room in rooms { has_a_booked_player(room, night, bookings) })
    and has_a_rate_for_each_type(bookings)
}

pub spec fn has_a_rate_for_each_type(bookings: [Booking]) -> Bool {
  every one in bookings {
    one.room_type != "" and one.rate != 0 and every other in bookings {
      if other.room_type == one.room_type { other.rate == one.rate }
    }
  }
}

// However the players have traded those rooms and beds, none is disputed or charged to a player.
pub spec fn accepts_booked_rooms(rooms: [Entry], night: [Charge], bookings: [Booking]) -> Bool {
  if has_the_booked_rooms(night, bookings) {
    every room in rooms { is_all_the_orchestras(room) }
  }
}

// The most that the orchestra and the players can be asked to pay for each kind of charge.
pub spec fn keeps_to_terms(entry: Entry, terms: Terms) -> Bool {
  charge = entry.charge
  entry.transfers.is_empty()
    and entry.written_off == 0
    and stays_within_its_charge(entry)
    and match (charge.kind, entry.booking) {
      (:room, some(booking)) => (entry.finding == :balanced and is_all_the_orchestras(entry))
        or (entry.orchestra <= booking.rate
          and charge.amount - entry.disputed
            <= max(booking.rate, terms.rates.get(charge.room_type) else 0)
          and (charge.amount > booking.rate or entry.shares.is_empty()))
      (:room, none) if entry.regrouping is some(one) and not charge.is_reversed =>
        regrouped_room_keeps_to_terms(entry, one, terms)
      (:room, none) => entry.orchestra == 0
        and if terms.rates.get(charge.room_type) is some(rate) { total_of(entry.shares) <= rate }

      // The fee is rounded to the nearest cent, and the percentage is in hundredths.
      (:unused, some(booking)) => entry.shares.is_empty()
        and entry.orchestra.units * 10_000
          <= booking.rate.units * terms.unused.fee_percent.units + 5_000
      (:unused, none) => not is_acceptable_fee(entry)
      (:extra, _) => entry.orchestra == 0
      (:free | :group, _) =>
        entry.shares.is_empty() and (charge.is_reversed or entry.orchestra == charge.amount)
    }
}

// Unless it's a credit, no part of a charge is negative. So nobody pays more than the hotel asked.
pub spec fn stays_within_its_charge(entry: Entry) -> Bool {
  if entry.charge.amount >= 0 {
    entry.orchestra >= 0 and total_of(entry.shares) >= 0 and entry.disputed >= 0
  }
}

// A shared room is held to the sum of its bookings, as any other room is to its one. Several rooms
// cost players nothing, unless they're a split that costs more than was booked. If they cost less
// than that, the orchestra pays for each up to its type's rate, if there is one.
spec fn regrouped_room_keeps_to_terms(entry: Entry, one: Frozen<Regrouping>, terms: Terms) -> Bool {
  charge = entry.charge
  booked = one.bookings.sum(booking => booking.rate)
  if one.rooms.size == 1 {
    entry.orchestra <= booked
      and charge.amount - entry.disputed <= max(booked, terms.rates.get(charge.room_type) else 0)
      and (charge.amount > booked or entry.shares.is_empty())
  } else if one.rooms.sum(room => room.amount) > booked {
    one.bookings is [booking] and split_room_keeps_to_terms(entry, one.rooms, booking, terms)
  } else {
    entry.shares.is_empty()
      and entry.orchestra <= charge.amount
      and if one.rooms.sum(room => room.amount) < booked {
        entry.orchestra == min(charge.amount, terms.rates.get(charge.room_type) else charge.amount)
      }
  }
}

// The orchestra pays the room's part of the booked rate, and the players the rest of its held
// price. They pay nothing towards a room of the type that was booked for them.
pub spec fn split_room_keeps_to_terms(
  entry: Entry,
  rooms: [Charge],
  booking: Booking,
  terms: Terms,
) -> Bool {
  charge = entry.charge
  paid = entry.orchestra.units + total_of(entry.shares).units
  paid <= held_price(charge, booking, terms)
    and (charge.players.is_empty() or paid == held_price(charge, booking, terms))
    and (charge.room_type != booking.room_type or entry.shares.is_empty())
    and if splits.orchestras_parts(rooms, booking, terms) returns parts {
      are_parts_of(parts, rooms, booking, terms)
        and any at, room in rooms { room == charge and parts.get(at) == entry.orchestra }
    }
}

// Between them, a split's rooms cost the orchestra their booking's rate, or less if they're held to
// less.
pub spec fn are_parts_of(parts: [Money], rooms: [Charge], booking: Booking, terms: Terms) -> Bool {
  parts.size == rooms.size
    and parts.sum(part => part.units)
      == min(booking.rate.units, rooms.sum(room => held_price(room, booking, terms)))
    and every at, room in rooms { 0 <= parts[at].units <= held_price(room, booking, terms) }
}

// What a split's room costs, up to the agreed rate for its type.
pub spec fn held_price(room: Charge, booking: Booking, terms: Terms) -> Int {
  if room.room_type == booking.room_type { return min(room.amount.units, booking.rate.units) }
  min(room.amount.units, terms.rates.get(room.room_type)?.units else 0)
}

// How many of the booked room nights were slept in.
pub spec fn nights_slept(entries: [Entry]) -> Int {
  range_list(0, entries.size).sum(at => nights_added(entries, at))
}

// A room with a booking is one. A regrouping is counted once, where its first entry is.
pub spec fn nights_added(entries: [Entry], at: Int) -> Int {
  entry = entries.get(at) else return 0
  one = entry.regrouping else {
    return if entry.charge.kind == :room and entry.booking is not none { 1 } else { 0 }
  }

  if any earlier in 0..at { is_same_move(entries[earlier], entry) } { 0 } else { nights_in(one) }
}

spec fn nights_in(one: Frozen<Regrouping>) -> Int { min(one.rooms.size, one.bookings.size) }

// A night's regroupings are told apart by their first rooms.
spec fn is_same_move(first: Entry, second: Entry) -> Bool {
  first.regrouping is some(one)
    and second.regrouping is some(other)
    and first.charge.night == second.charge.night
    and one.rooms.first()?.id == other.rooms.first()?.id
    and nights_in(one) == nights_in(other)
}

// What the orchestra pays for a room that stands for any of its bookings.
pub spec fn paid_for_a_night(entry: Entry) -> Int {
  is_booked =
    entry.regrouping is not none or (entry.charge.kind == :room and entry.booking is not none)
  if is_booked { entry.orchestra.units } else { 0 }
}

// The agreed part of the booking's rate, to the nearest cent.
spec fn agreed_fee(booking: Booking, terms: Terms) -> Int {
  (booking.rate.units * terms.unused.fee_percent.units + 5_000) / 10_000
}

// What a fee comes to if it isn't waived: the agreed fee, or less if the hotel asks less.
pub spec fn fee_due(entry: Entry, terms: Terms) -> Int {
  booking = entry.booking else return 0
  min(entry.charge.amount.units, agreed_fee(booking, terms))
}

// Two equal lines that aren't credited each reach the agreed fee for its booking.
pub spec fn is_posted_twice(entry: Entry, terms: Terms) -> Bool {
  booking = entry.booking else return false
  entry.charge.duplicate_amount > 0
    and entry.charge.duplicate_amount.units >= agreed_fee(booking, terms)
}

// A fee for an empty booking is paid in full, or else waived in full, and is marked if it's posted
// twice.
pub spec fn pays_whats_due(entry: Entry, terms: Terms) -> Bool {
  if entry.finding is :unused | :waived {
    entry.charge.kind == :unused
      and entry.orchestra.units == if entry.finding == :waived { 0 } else { fee_due(entry, terms) }
      and entry.is_posted_twice == is_posted_twice(entry, terms)
  }
}

// The orchestra pays as many fees as there are empty nights beyond the free ones, or all that the
// hotel charged if that's fewer. Those that it doesn't pay are the cheapest.
pub spec fn gives_the_free_nights(entries: [Entry], booked_nights: Int, terms: Terms) -> Bool {
  paid = entries.count(entry => entry.finding == :unused)
  waived = entries.count(entry => entry.finding == :waived)
  empty = booked_nights - nights_slept(entries)
  paid == min(paid + waived, max(empty - terms.unused.free_nights, 0)) and every free in entries {
    every fee in entries {
      if free.finding == :waived and fee.finding == :unused {
        fee_due(free, terms) <= fee_due(fee, terms)
      }
    }
  }
}

pub spec fn covers(ruling: Ruling, charge: Charge) -> Bool {
  scope = ruling.scope
  (if scope.from is some(first) { first <= charge.night })
    and (if scope.to is some(last) { charge.night <= last })
    and (if scope.room is some(room) { room == charge.room })
    and (if scope.kind is some(kind) { kind == charge.kind })
    and if scope.guest_key is some(key) {
      any guest in charge.guests { decisions.key_of(guest) == key }
    }
}

// In cents. The due is what players owe for a room or an extra, or what the orchestra owes for a
// fee or a group charge.
pub spec fn cents_of(entry: Entry, part: Part) -> Int {
  if part == :disputed { return entry.disputed.units }
  if entry.charge.kind is :room | :extra { return entry.shares.sum(share => share.amount.units) }
  if entry.charge.kind is :unused | :group { entry.orchestra.units } else { 0 }
}

pub spec fn decides(ruling: Ruling, entry: Entry) -> Bool {
  covers(ruling, entry.charge) and cents_of(entry, ruling.part) != 0
}

pub spec fn is_decided(entry: Entry, part: Part, rulings: [Ruling]) -> Bool {
  any ruling in rulings { ruling.part == part and decides(ruling, entry) }
}

spec fn carries_out(moved: Transfer, ruling: Ruling, before: Entry) -> Bool {
  moved.amount.units == cents_of(before, ruling.part)
    and moved.to == ruling.to
    and moved.note == ruling.note
    and moved.from
      == if ruling.part == :disputed {
        :disputed
      } else if before.charge.kind is :room | :extra {
        :players
      } else {
        :orchestra
      }
}

// Each amount that a row decides has left its place for where that row says, the due first, and
// nothing else has changed. This doesn't depend on the order of the rows.
pub spec fn moves_whats_decided(before: Entry, after: Entry, rulings: [Ruling]) -> Bool {
  dues = if is_decided(before, :due, rulings) { 1 } else { 0 }
  disputes = if is_decided(before, :disputed, rulings) { 1 } else { 0 }
  is_the_players = before.charge.kind is :room | :extra
  is_paired_alike(before, after)
    and (if dues == 1 and is_the_players {
      after.shares.is_empty()
    } else {
      after.shares == before.shares
    })
    and after.orchestra == (if dues == 1 and not is_the_players { 0 } else { before.orchestra })
    and after.disputed == (if disputes == 1 { 0 } else { before.disputed })
    and after.written_off == before.written_off
    and after.transfers.size == dues + disputes
    and every ruling in rulings {
      if decides(ruling, before) {
        after.transfers.get(if ruling.part == :due { 0 } else { dues }) is some(moved)
          and carries_out(moved, ruling, before)
      }
    }
}

// It's an extra, and a credit for one with the same room and name is disputed, on any date.
pub spec fn is_credited(extra: Charge, entries: [Entry]) -> Bool {
  extra.kind == :extra and any credit in entries {
    credit.charge.kind == :extra
      and (credit.disputed < 0
        or any moved in credit.transfers { moved.to == :disputed and moved.amount < 0 })
      and write_offs.account_of(credit.charge) == write_offs.account_of(extra)
  }
}

// A small disputed part is written off whole, unless it's a fee for no empty booking, one that's
// posted twice or a credited extra. Nothing else changes, including what players owe and what
// decisions have moved.
pub spec fn writes_off_whats_small(
  before: Entry,
  after: Entry,
  limit: Money,
  all: [Entry],
) -> Bool {
  is_small = before.disputed > 0 and before.disputed <= limit
  is_payable = before.charge.kind != :unused or before.finding is :unused | :waived
  is_paired_alike(before, after)
    and after.orchestra == before.orchestra
    and after.shares == before.shares
    and after.transfers == before.transfers
    and if is_small
        and is_payable
        and not before.is_posted_twice
        and not is_credited(before.charge, all) {
          after.written_off == before.disputed and after.disputed == 0
        } else {
          after.written_off == 0 and after.disputed == before.disputed
        }
}

pub spec fn is_paired_alike(before: Entry, after: Entry) -> Bool {
  after.charge == before.charge
    and after.booking == before.booking
    and after.regrouping == before.regrouping
    and after.finding == before.finding
    and after.is_posted_twice == before.is_posted_twice
}
