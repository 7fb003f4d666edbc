// The free rooms that the orchestra earned, set against what the hotel gave.
import ./entry { Entry, UsedNight, used_nights }
import ./money { Money }
import ./terms { FreeRooms }

pub data Account {
  earned: Int,    // In room nights.
  billed: Money,  // What the bill charges the orchestra for those nights.
  credited: Money,
}

// What the hotel still owes, which comes off the orchestra's total and is disputed.
pub fn Account.shortfall(self) -> Money { max(@billed - @credited, 0) }

pub fn account(entries: [Entry], terms: FreeRooms?) -> Account {
  credited = -entries.filter(entry => entry.charge.kind == :free).sum(entry => entry.orchestra)
  agreed = terms else return Account { earned: 0, billed: 0, credited }
  used = used_nights(entries)
  free = match agreed.counted {
    :stay => free_prices(used, agreed)
    :night =>
      used.group_by(room => room.night).values().flat_map(night => free_prices(night, agreed))
  }

  Account { earned: free.size, billed: free.sum(), credited }
}

// The free rooms are the cheapest. So a room that's billed at nothing counts as one that was given.
fn free_prices(used: [UsedNight], agreed: FreeRooms) -> List<Money> {
  if used.size <= agreed.one_per { return [] }
  earned = used.size / (agreed.one_per + 1)
  copy used.map(room => room.price).sorted()[..earned]
}
