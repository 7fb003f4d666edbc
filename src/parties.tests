import ./samples { bill_of, list_of, march }

test "names link rooms and bookings, and whatever they don't link stands alone" {
  list = list_of([
    "A,twin,Ann,3/1,3/2", "A,twin,Bo,3/1,3/2", "C,single,Cy,3/1,3/2", "D,single,Di,3/1,3/2",
  ])
  rows = [
    "3/1,101,twin,Zed,room,140",
    "3/1,102,twin,Di & Bo,room,140",
    "3/1,103,single,Ann,room,100",
    "3/1,104,single,Cy,unused,50",
  ]
  found = find(list.bookings_on(march(1)), bill.gather(bill_of(list, rows), list))
  expect found.map(party => party.bookings.map(booking => booking.room).join(" "))
    == ["A D", "C", ""]
  expect found.map(party => party.rooms.map(room => room.room).join(" ")) == ["102 103", "", "101"]
}
