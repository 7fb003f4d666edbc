// Rooms that the hotel keeps in the name of a roommate who isn't there.
import ./samples { outcome }

const ann_leaves: List<Str> = ["A,twin,Ann,3/1,3/2", "A,twin,Bo,3/1,3/4"]

// Room 101 in Ann's name, from one night through another.
fn anns_twin(first: Int, last: Int) -> List<Text> {
  List.filled_by(last - first + 1, at => "3/{first + at},101,twin,Ann,room,140")
}

fn outcome_of(list: [Str], rooms: [Text], more: [Str]) -> Text {
  outcome(list, rooms.map(row => row[..]) + copy more)
}

test "the roommate who stays pays for extras and private nights after the other has left" {
  extras = ["3/2,101,,Ann,extra,8", "3/3,101,,Ann,extra,12", "3/5,101,,Ann,extra,5"]
  expect outcome_of(ann_leaves, anns_twin(1, 4), extras) == "orchestra 420, Ann 8, Bo 157"
}

test "and for those before the other arrives" {
  list = ["A,twin,Ann,3/3,3/4", "A,twin,Bo,3/2,3/4"]
  extras = ["3/2,101,,Ann,extra,12", "3/3,101,,Ann,extra,8"]
  expect outcome_of(list, anns_twin(1, 3), extras) == "orchestra 280, Bo 152, Ann 8"
}
