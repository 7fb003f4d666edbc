// Works out which of a room night's lines the hotel took back. A credit needn't mirror one line: it
// may cover a room and its tax, or be one of several for the same line.
import ./bill { Line }
import ./money { Money }

pub data Corrected {
  // The postings that no credits take back in full. Only these say who was in the room.
  standing: List<Line>,
  discounts: List<Line>,        // The credits that only lower a price.
  cancelled: List<List<Line>>,  // Each has some postings, and the credits that take them back.
}

pub fn apply(lines: [Line]) -> Corrected {
  // This also holds the credits that have taken nothing back yet, since a later one may do the
  // rest.
  var open = lines.filter(line => line.amount >= 0), cancelled = List<List<Line>>()
  for credit in lines.filter(line => line.amount < 0) {
    taken = taken_back(credit, open.filter(line => line.amount != 0)) else {
      open.push(credit)
      continue
    }

    open.retain(line => not taken.any(other => other.number == line.number))
    cancelled.push(taken + [credit])
  }

  Corrected {
    standing: open.filter(line => line.amount >= 0),
    discounts: open.filter(line => line.amount < 0),
    cancelled,
  }
}

// The lines that the credit cancels. There are none if it only lowers a price.
fn taken_back(credit: Line, open: [Line]) -> List<Line>? {
  agreeing = open.filter(line => agrees(line, credit))
  earlier = agreeing.filter(line => line.number < credit.number)
  alike =
    earlier.filter(line => line.room_type == credit.room_type and names_the_same(line, credit))

  // What it may be for, from the likeliest to the least likely.
  amount = -credit.amount
  choices = [alike, earlier, agreeing, copy open].filter(lines => total(lines) >= amount)
  if choices.first_where(lines => total(lines) == amount) is some(lines) { return lines }
  shortest_run(try choices.first(), amount)
}

// The fewest lines in a row that add up to the amount. In a tie, it's the first such run.
fn shortest_run(lines: [Line], amount: Money) -> List<Line>? {
  var runs = List<(Int, Int)>(), start_after = Map<Money, Int>(), so_far: Money = 0
  for at, line in lines {
    start_after[so_far] = at
    so_far += line.amount
    if start_after.get(so_far - amount) is some(start) { runs.push((start, at + 1)) }
  }

  (start, end) = try runs.min_by(((start, end)) => end - start)
  copy lines[start..end]
}

fn total(lines: [Line]) -> Money { lines.sum(line => line.amount) }

// A blank name or type agrees with any.
fn agrees(one: Line, other: Line) -> Bool {
  types_agree =
    one.room_type.is_empty() or other.room_type.is_empty() or one.room_type == other.room_type
  names_agree = one.guests.is_empty()
    or other.guests.is_empty()
    or names_the_same(one, other)
    or one.players.any(player => other.players.has(player))
  types_agree and names_agree
}

fn names_the_same(one: Line, other: Line) -> Bool {
  one.players.sorted() == other.players.sorted() and one.has_stranger == other.has_stranger
}
