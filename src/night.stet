// Settles the charges of one night.
part proofs/night

import ./bill { ChargeId }
import ./entry { Entry }
import ./extensions { Extension }
import ./extras
import ./fees
import ./kept_rooms { KeptRooms }
import ./pairs { Pair }
import ./presence { Presence }
import ./rooming { Player, RoomingList }
import ./rooms
import ./rules
import ./swaps
import ./terms { Terms }

// What the night as a whole says about each of its charges.
type Night {
  occupied: Set<Text>,  // The numbers of the rooms that were slept in.
  named: Set<Player>,   // The players whom the bill names in a room.
  extensions: Map<ChargeId, Extension>,
  kept: read KeptRooms,
  list: read RoomingList,
}

// Returns an entry for each pair, in the same order.
pub fn settle(
  pairs: [Pair],
  kept: KeptRooms,
  list: RoomingList,
  presence: Presence,
  terms: Terms,
) -> List<Entry> {
  claim result.size == pairs.size
  claim every at in 0..pairs.size {
    result[at].charge == pairs[at].charge
      and result[at].booking == pairs[at].booking
      and result[at].regrouping == pairs[at].regrouping
  }

  claim rules.no_room_is_both(result)
  claim every entry in result { rules.accepts_booked_price(entry) }
  claim every entry in result { rules.keeps_to_terms(entry, terms) }
  claim every entry in result {
    rules.pays_whats_due(entry, terms) and entry.finding != :waived
  }

  claim if rules.is_even_swap(pairs) {
    every entry in result {
      if rules.is_slept_in(entry) and entry.booking is not none {
        rules.is_all_the_orchestras(entry)
      }
    }
  }

  claim result.sum(entry => rules.paid_above_booking(entry)) <= 0

  occupied = pairs.filter(pair => pair.charge.is_occupied_room())
  night = Night {
    occupied: Set.of(occupied.map(pair => pair.charge.room)),
    named: Set.of(occupied.flat_map(pair => pair.charge.players)),
    extensions: extensions.find(pairs, kept, list, presence),
    kept,
    list,
  }

  cost_neutral = swaps.cost_neutral_rooms(pairs)
  entries =
    List.filled_by(pairs.size, at => night.settle(pairs[at], cost_neutral[at], presence, terms))
  proof balanced_rooms_cost_nothing(pairs, cost_neutral, entries)
  prove every at in 0..pairs.size {
    if rules.is_even_swap(pairs)
        and rules.is_slept_in(entries[at])
        and pairs[at].booking is not none {
      rules.is_all_the_orchestras(entries[at])
    }
  }

  entries
}

fn Night.settle(
  self,
  pair: Pair,
  is_cost_neutral: Bool,
  presence: Presence,
  terms: Terms,
) -> Entry {
  claim result.charge == pair.charge
    and result.booking == pair.booking
    and result.regrouping == pair.regrouping
  claim rules.accepts_booked_price(result) and rules.keeps_to_terms(result, terms)
  claim rules.pays_whats_due(result, terms) and result.finding != :waived
  claim if rules.is_acceptable_fee(result) { not @occupied.has(pair.charge.room) }
  claim if rules.is_slept_in(result)
      and pair.booking is not none
      and (rules.surplus(pair.charge, pair.booking) == 0 or is_cost_neutral) {
    rules.is_all_the_orchestras(result)
  }

  claim if not is_cost_neutral { rules.paid_above_booking(result) <= 0 }
  claim if is_cost_neutral and rules.surplus(pair.charge, pair.booking) != 0 {
    rules.paid_above_booking(result) == rules.surplus(pair.charge, pair.booking)
  }

  if pair.charge.is_reversed { return Entry(pair, :reversed) }
  match pair.charge.kind {
    :room => @settle_room(pair, is_cost_neutral, terms)
    :unused => fees.settle(pair, @occupied, @named, terms)
    :free => Entry(pair, :free, orchestra: pair.charge.amount)
    :extra => extras.settle(pair, @kept, @list, presence)
    :group => Entry(pair, :group, orchestra: pair.charge.amount)
  }
}

fn Night.settle_room(self, pair: Pair, is_cost_neutral: Bool, terms: Terms) -> Entry {
  booking = pair.booking else {
    if pair.regrouping is some(one) { return rooms.settle_regrouped(pair, one, terms) }
    extension = @extensions.get(pair.charge.id) else return rooms.settle_unbooked(pair)
    return extensions.settle(pair, extension, terms)
  }

  if is_cost_neutral { return Entry(pair, :balanced, pair.charge.amount) }
  rooms.settle_booked(pair, booking, rooms.occupants(pair, @named), terms)
}
