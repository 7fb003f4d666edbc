// The rules that every statement is proved to keep. They're worded apart from the code, and never
// run.
import ./entry { Entry }

pub spec fn is_slept_in(entry: Entry) -> Bool {
  entry.charge.kind == :room and not entry.charge.is_reversed
}

pub spec fn is_accepted_fee(entry: Entry) -> Bool {
  entry.charge.kind == :unused and (entry.orchestra != 0 or not entry.shares.is_empty())
}

// No fee is accepted for a room that the bill has someone sleeping in that night.
pub spec fn no_room_is_both(entries: [Entry]) -> Bool {
  every fee in entries {
    every room in entries {
      if is_accepted_fee(fee) and is_slept_in(room) and fee.charge.night == room.charge.night {
        fee.charge.room != room.charge.room
      }
    }
  }
}

// No two charges of a night have the same booking, whether they're rooms, fees or one of each.
pub spec fn no_booking_is_shared(entries: [Entry]) -> Bool {
  every later in 0..entries.size {
    every earlier in 0..later {
      if entries[earlier].charge.night == entries[later].charge.night
          and entries[earlier].booking is some(first)
          and entries[later].booking is some(second) {
        first.room != second.room
      }
    }
  }
}
