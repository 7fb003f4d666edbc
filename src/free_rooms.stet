// The free rooms that the orchestra earned, set against what the hotel gave.
part proofs/free_rooms

import ./entry { Entry, UsedNight, used_nights }
import ./money { Money }
import ./terms { FreeRooms, Period }

pub data Account {
  earned: Int,    // In room nights.
  billed: Money,  // What the bill charges the orchestra for those nights.
  credited: Money,
}

// What the hotel still owes, which comes off the orchestra's total and is disputed.
pub fn Account.shortfall(self) -> Money { max(@billed - @credited, 0) }

pub fn account(entries: [Entry], terms: FreeRooms?) -> Account {
  claim is_account_of(result, entries, terms)

  credited = -entries.filter(entry => entry.charge.kind == :free).sum(entry => entry.orchestra)
  agreed = terms else return Account { earned: 0, billed: 0, credited }
  periods = periods_of(used_nights(entries), agreed.counted)
  var account = Account { earned: 0, billed: 0, credited }
  for at, period in periods {
    invariant account.credited == credited
    invariant account.earned == periods[..at].sum(done => count_earned(done, agreed))
    invariant account.billed.units == periods[..at].sum(done => worth_earned(done, agreed))

    free = free_prices(period, agreed)
    account.earned += free.size
    account.billed += free.sum()
  }

  account
}

// The room nights that count together.
fn periods_of(used: [UsedNight], counted: Period) -> List<List<UsedNight>> {
  claim if counted == :stay { result.size == 1 and result[0] == used }
  claim if counted == :night {
    (every period in result {
      period.first() is some(first) and period == used.filter(room => room.night == first.night)
    })
      and result.all_distinct(period => period.first()?.night)
      and every room in used {
        any period in result { period.has(room) }
      }
  }

  match counted {
    :stay => [copy used]
    :night => used.group_by(room => room.night).values()
  }
}

// The free rooms are the cheapest. So a room that's billed at nothing counts as one that was given.
fn free_prices(used: [UsedNight], agreed: FreeRooms) -> List<Money> {
  claim result.size == count_earned(used, agreed)
  claim result.sum(price => price.units) == worth_earned(used, agreed)

  if used.size <= agreed.one_per { return [] }
  earned = used.size / (agreed.one_per + 1)
  used.map(room => room.price.units).sorted()[..earned].map(units => Money.units(units))
}

// The account has the credits that the bill gives, and the free rooms that the terms do.
pub spec fn is_account_of(account: Account, entries: [Entry], terms: FreeRooms?) -> Bool {
  credits = entries.sum(entry => if entry.charge.kind == :free { entry.orchestra.units } else { 0 })
  account.credited.units == -credits and match terms {
    none => account.earned == 0 and account.billed == 0
    some(agreed) => if used_nights(entries) returns used
        and periods_of(used, agreed.counted) returns periods {
      account.earned == periods.sum(period => count_earned(period, agreed))
        and account.billed.units == periods.sum(period => worth_earned(period, agreed))
    }
  }
}

spec fn count_earned(used: [UsedNight], agreed: FreeRooms) -> Int {
  // Enough are left to be paid for, and with one more free they wouldn't be.
  claim result * agreed.one_per <= used.size - result
  claim (result + 1) * agreed.one_per > used.size - (result + 1)
  claim 0 <= result <= used.size

  used.size / (agreed.one_per + 1)
}

spec fn worth_earned(used: [UsedNight], agreed: FreeRooms) -> Int {
  used.map(room => room.price.units).sorted()[..count_earned(used, agreed)].sum()
}

// With one free room for every 20, those of a period never take more than a 21st off its rooms.
pub proof fn free_rooms_take_only_their_share(used: [UsedNight], agreed: FreeRooms) {
  require every room in used { room.price >= 0 }
  claim 0 <= worth_earned(used, agreed) * (agreed.one_per + 1) <= used.sum(room => room.price.units)

  prices = used.map(room => room.price.units).sorted()
  the_cheapest_are_below_average(prices, count_earned(used, agreed), agreed.one_per)
}
