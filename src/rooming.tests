import random
import ./input { Invalid }
import ./report
import ./samples { any_rows, list_of, march, plain_terms, statement_of, with_allowances }

fn rooms_on(list: RoomingList, day: Int) -> List<Text> {
  list.bookings_on(march(day)).map(booking => "{booking.room} {booking.players.join("+")}")
}

test "a room is booked while any of its players is there, but not on the day they leave" {
  list = list_of(["1,twin,Ann,3/1,3/3", "2,single,Cy,3/2,3/3", "1,Twin,Bo,3/2,3/4"])
  expect rooms_on(list, 1) == ["1 Ann"]
  expect rooms_on(list, 2) == ["1 Ann+Bo", "2 Cy"]
  expect rooms_on(list, 3) == ["1 Bo"]
  expect rooms_on(list, 4).is_empty()
}

test "a player who changes rooms is one player" {
  list = list_of(["1,twin,Ann Lee,3/1,3/2", "2,single,ANN  LEE,3/2,3/3"])
  expect list.players() == ["Ann Lee"]
}

test "rows are separate stays after a gap, or with another label or type" {
  next =
    each("1,twin,Ann,3/3,3/4", "2,twin,Ann,3/2,3/3", "1,suite,Ann,3/2,3/3", "1,twin,Bo,3/2,3/3")
  expect list_of(["1,twin,Ann,3/1,3/2", next]).stays.size == 2
}

test "a spreadsheet's export is read as it comes" {
  text = "\u{feff}Name;Section;Room;Type;Arrive;Depart\r\n;;;;;\r\n"
    + "Ann ;Viola;007;Single;2027-03-01;2027-03-02\r\n"
  expect rooms_on(parse(text, plain_terms()), 1) == ["7 Ann"]
}

test "a list that can't be right is refused, with its line" {
  (row, message) = each(
    ("2,single,Ann,3/2,3/4", "line 3: Ann already has a bed on line 2"),
    ("1,single,Bo,3/1,3/3", "line 3: room 1 has another type on line 2"),
    ("2,loft,Bo,3/1,3/3", `line 3: the terms have no rate for "loft"`),
    ("2,twin,Bo,3/3,3/3", "line 3: the departure must be after the arrival"),
    ("2,twin,,3/1,3/3", "line 3: a stay needs a room and a name"),
    (",twin,Bo,3/1,3/3", "line 3: a stay needs a room and a name"),
  )
  expect list_of(["1,twin,Ann,3/1,3/3", row]) fails Invalid { message }
}

test "a missing column or a bad date is refused" {
  expect parse("room,type,name,arrive\n", plain_terms()) fails Invalid {
    message: `there's no column "depart"`,
  }

  expect list_of(["1,twin,Ann,2027-02-30,3/3"]) fails Invalid { .. }
}

type Day = Int where 1 <= it <= 4

test "the room nights are the bookings of every night" (stays: List<(Bool, Day, Day)>) {
  var rows = List<Text>()
  for player, (room, arrive, nights) in stays {
    rows.push("{room},twin,P{player},3/{arrive},3/{arrive + nights}")
  }

  list = list_of(rows)
  expect list.room_nights() == march(1).through(march(9)).sum(night => list.bookings_on(night).size)
}

fn spreadsheet_of(list: [Text], bill: [Text]) -> Text {
  report.spreadsheet(statement_of(list, bill, with_allowances(free_nights: 1, one_per: 3)))
}

// One of a stay's rows has its place on the list, and the others come later, in any order.
test "dividing stays into several rows changes nothing, whatever the bill" (size: u8, seed: u64) {
  var rng = random.new(seed), whole = List<Text>(), divided = List<Text>(), later = List<Text>()
  for player in ["Ann", "Bo", "Cy", "Di"] {
    start = "{["A,twin", "A,twin", "B,twin", "C,single"][rng.below(4)]},{player}"
    arrive = 1 + rng.below(3)
    depart = arrive + 1 + rng.below(4 - arrive)
    whole.push("{start},3/{arrive},3/{depart}")

    var rows = List<Text>(), from = arrive
    for day in arrive + 1..=depart {
      if day < depart and rng.below(4) == 0 { continue }
      rows.push("{start},3/{from},3/{day}")
      from = day
    }

    divided.push(rows.remove(rng.below(rows.size)))
    later.append(rows)
  }

  rng.shuffle(edit later)
  (bill, _) = any_rows(size, seed)
  expect spreadsheet_of(divided + later, bill) == spreadsheet_of(whole, bill)
}
