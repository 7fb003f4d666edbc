// Decides which of a night's regroupings to follow. Pairing one to one comes first, so that
// ordinary trades stay as they are. A spread is then followed unless another charge needs its
// bookings, and any other regrouping only mends what's still wrong. Splits that cost more than was
// booked come last, since players pay for them.
//
// A room too many doesn't always show where the move was, since it may take another player's
// booking and leave that player without. So the night is paired again around the regroupings, as a
// trial, and the two pairings are compared.
part proofs/moves

import ./baseline { Baseline }
import ./entry { Entry }
import ./kept_rooms { KeptRooms }
import ./knock_on
import ./night
import ./pairing
import ./pairs { Pair }
import ./parties { Party }
import ./regrouping { Regrouping }
import ./rooming { Booking }
import ./rules
import ./scores
import ./tonight { Tonight }

pub data Paired {
  pairs: List<Pair>,  // There's one for each charge, in the same order.
  followed: List<Frozen<Regrouping>>,
  precedent: List<Pair>,  // The pairs that settle tomorrow's ties (last_night.stet).
}

// The night with some regroupings followed. Each charge has a pair and an entry, in the same order.
data Reading { followed: List<Frozen<Regrouping>>, pairs: List<Pair>, entries: List<Entry> }

// The positions of the charges that meet the test.
fn Reading.charges_where(self, is_met: fn(Int) -> Bool) -> List<Int> {
  List.filled_by(@pairs.size, at => at).filter(at => is_met(at))
}

fn Reading.labels_at(self, positions: [Int]) -> List<Text> {
  positions.flat_map(at => @pairs[at].labels())
}

// The bookings that these charges have in this reading, and those of the charges that would have to
// make way for them in the other.
fn Reading.bookings_for(self, positions: [Int], other: Reading) -> Set<Text> {
  knock_on.chain(@labels_at(positions), other.pairs, @pairs, through_moves: false)
}

// The regroupings that no other charge prevents, and the night if they were all followed. With no
// such regroupings, that reading is empty.
data Trial { unopposed: List<Frozen<Regrouping>>, reading: Reading }

spec fn are_from(chosen: [Frozen<Regrouping>], all: [Frozen<Regrouping>]) -> Bool {
  every one in chosen { all.has(one) }
}

// The regroupings have only these bookings, and none of them twice.
pub spec fn are_moves_among(followed: [Frozen<Regrouping>], bookings: [Booking]) -> Bool {
  pairing.are_apart(followed) and every one in followed {
    every booking in one.bookings { bookings.has(booking) }
  }
}

pub fn follow(baseline: Baseline) -> Paired {
  spec bookings = baseline.tonight.bookings
  claim pairing.are_pairs_of(result.pairs, baseline.charges, bookings)
  claim are_moves_among(result.followed, bookings)

  followed = regroupings_to_follow(baseline)
  proof parties_are_apart(followed, baseline.parties, bookings)
  prove if rules.has_the_booked_rooms(baseline.charges, bookings) { followed.is_empty() }
  pairs = baseline.pair_around(followed)

  // A room that a spread's extra room seemed to push out has to keep its booking tomorrow too.
  precedent = if followed.any(one => one.is_spread()) { pairs } else { baseline.pairs }
  Paired { pairs, followed, precedent }
}

// How many moves are followed, with dearer splits counting last.
pub fn Paired.extent(self) -> (Int, Int) {
  (@followed.count(one => not one.is_dearer_split()), @followed.size)
}

fn regroupings_to_follow(baseline: Baseline) -> List<Frozen<Regrouping>> {
  claim regrouping.are_among(result, baseline.parties)

  found = regrouping.find(
    baseline.parties.filter(party => not baseline.trades.has(party)),
    baseline.tonight.terms,
  )
  if found.is_empty() { return [] }
  dearer = found.filter(one => one.is_dearer_split())
  others = found.filter(one => not one.is_dearer_split())

  // A dearer split gives back the booking that its extra room took, so the rest is weighed afresh.
  var sure = List<Frozen<Regrouping>>()
  loop {
    invariant regrouping.are_among(sure, baseline.parties)

    reading = weigh(baseline, others, sure)

    // A split that keeps a room of the booked type has the first call on an empty booking.
    var more = dearer_splits_to_follow(
      baseline,
      reading,
      dearer.filter(one => not one.keeps_a_booked_type()),
    )
    if more.is_empty() and dearer.any(one => one.keeps_a_booked_type()) {
      more = dearer_splits_to_follow(baseline, reading, dearer)
    }

    // A shared room that has traded into a split's booking may be able to stand by itself.
    if more.is_empty()
        and not dearer.is_empty()
        and others.any(one => not reading.followed.has(one)) {
      more = dearer_splits_to_follow(baseline, reading, found)
    }

    if more.is_empty() { return reading.followed }
    sure.append(more)
  }
}

// Tries out the candidates, and returns the dearer splits with a room that has no booking, or that
// has left someone else's room without one. If no room has the booked type, it's enough to have
// taken a fee's booking.
fn dearer_splits_to_follow(
  baseline: Baseline,
  before: Reading,
  candidates: [Frozen<Regrouping>],
) -> List<Frozen<Regrouping>> {
  claim are_from(result, candidates)

  trial = try_out(baseline, before, candidates)
  if trial.unopposed.is_empty() { return [] }
  after = trial.reading
  left_out = after.charges_where(at => before.pairs[at].is_left_out())
  fees = after.charges_where(
    at => is_fee_worse_off(baseline.tonight, before.entries[at], than: after.entries[at])
  )
  for_rooms = after.bookings_for(left_out, before)
  for_fees = after.bookings_for(fees, before)
  trial.unopposed.filter(one => {
    one.is_dearer_split()
      and (uses_any(one, for_rooms) or (uses_any(one, for_fees) and not one.keeps_a_booked_type()))
  })
}

// Follows the sure regroupings and some of those that were found, which aren't dearer splits.
fn weigh(baseline: Baseline, found: [Frozen<Regrouping>], sure: [Frozen<Regrouping>]) -> Reading {
  claim are_from(result.followed, sure + found)

  resized = found.filter(one => one.extra_rooms() != 0)

  // Once some spreads have given back the bookings that they took, the rest is weighed afresh.
  var reading = read_with(baseline, copy sure), trial = try_out(baseline, reading, resized)
  loop {
    invariant are_from(reading.followed, sure + found) and are_from(trial.unopposed, found)

    spreads = spreads_to_follow(reading, trial)
    if spreads.is_empty() { break }
    reading = read_with(baseline, reading.followed + spreads)
    trial = try_out(baseline, reading, resized)
  }

  spread_count = reading.followed.size
  reading = mend(baseline, reading, trial)

  // A room too many may have kept a fee from a booking that a shared room left empty. So the other
  // moves are weighed again, once those into more rooms have given their bookings back.
  larger = reading.followed.filter(one => one.extra_rooms() > 0 or sure.has(one))
  if spread_count < larger.size < reading.followed.size {
    reading = read_with(baseline, larger)
    reading = mend(baseline, reading, try_out(baseline, reading, resized))
  }

  // A trial of several moves can blame the wrong one for a room that it leaves out, since a traded
  // room has any booking of its type. So those with a room that's still short get a trial apart.
  short = Set.of(reading.entries.filter(entry => is_short(entry)).map(entry => entry.charge.id))
  wanting = resized.filter(one => one.rooms.any(room => short.has(room.id)))
  if wanting.size < resized.size {
    reading = mend(baseline, reading, try_out(baseline, reading, wanting))
  }

  // Moves into as many rooms come last, since they're ordinary trades unless a room is still short.
  if resized.size < found.size and reading.entries.any(entry => is_short(entry)) {
    reading = mend(baseline, reading, try_out(baseline, reading, found))
  }

  reading
}

// Weighs those of the candidates that aren't followed yet.
fn try_out(baseline: Baseline, before: Reading, candidates: [Frozen<Regrouping>]) -> Trial {
  claim are_from(result.unopposed, candidates)

  var open = candidates.filter(one => not before.followed.has(one))
  while not open.is_empty() {
    reading = read_with(baseline, copy before.followed + copy open)
    unopposed = without_needed(baseline, open, before, reading)
    if unopposed.size == open.size { return Trial { unopposed, reading } }
    open = unopposed
  }

  Trial { unopposed: [], reading: Reading { followed: [], pairs: [], entries: [] } }
}

// Players who moved into fewer rooms may have traded into a spread's booking. Such spreads wait for
// the others, and stay trades unless the orchestra would then pay more of some charge.
fn spreads_to_follow(before: Reading, trial: Trial) -> List<Frozen<Regrouping>> {
  claim are_from(result, trial.unopposed)

  spreads = trial.unopposed.filter(one => one.is_spread())
  if spreads.is_empty() { return [] }
  after = trial.reading
  merged =
    after.charges_where(at => after.pairs[at].regrouping is some(one) and one.extra_rooms() < 0)
  traded = Set.of(before.labels_at(merged))
  untraded = spreads.filter(one => not uses_any(one, traded))
  if not untraded.is_empty() { return untraded }

  changed = after.charges_where(at => after.entries[at].orchestra > before.entries[at].orchestra)
  wanted = after.bookings_for(changed, before)
  spreads.filter(one => uses_any(one, wanted))
}

// Also follows those of the trial's regroupings that a room calls for.
fn mend(baseline: Baseline, take before: Reading, trial: Trial) -> Reading {
  claim every one in result.followed { (old before).followed.has(one) or trial.unopposed.has(one) }

  after = trial.reading

  // Following one move can show up another, such as one whose higher price it seemed to balance.
  var reading = before, open = copy trial.unopposed
  loop {
    invariant are_from(open, trial.unopposed)

    wronged = after.charges_where(at => is_wronged(reading.entries[at], after.entries[at]))
    wanted = after.bookings_for(wronged, reading)
    more = open.filter(one => uses_any(one, wanted))
    if more.is_empty() { return reading }
    open.retain(one => not uses_any(one, wanted))
    reading = read_with(baseline, reading.followed + more)
  }
}

fn read_with(baseline: Baseline, take followed: List<Frozen<Regrouping>>) -> Reading {
  claim result.followed == old followed

  pairs = baseline.pair_around(followed)

  // Kept rooms aren't known until every night is paired, and only say which players pay.
  tonight = baseline.tonight
  entries = night.settle(pairs, KeptRooms(), tonight.list, tonight.presence, tonight.terms)
  Reading { followed, pairs, entries }
}

// Whether a room calls for a regrouping, given what it would be in the trial.
fn is_wronged(entry: Entry, trial: Entry) -> Bool {
  entry.finding is :unbooked | :upgrade or loses_even_move(entry, trial)
}

// The room is short, though it's part of a move that changes no cost.
fn loses_even_move(entry: Entry, trial: Entry) -> Bool {
  is_short(entry) and trial.regrouping is some(one) and one.is_even()
}

// The orchestra doesn't pay for all of this room.
fn is_short(entry: Entry) -> Bool {
  entry.charge.kind == :room and entry.orchestra != entry.charge.amount
}

// Leaves out the regroupings whose bookings another charge needs. A room that could fall back on
// another booking doesn't stand in the way of a move that changes no cost.
fn without_needed(
  baseline: Baseline,
  regroupings: [Frozen<Regrouping>],
  before: Reading,
  after: Reading,
) -> List<Frozen<Regrouping>> {
  claim are_from(result, regroupings)

  others = after.charges_where(at => after.pairs[at].regrouping is none)
  ousted = others.filter(at => is_ousted(baseline.tonight, before.entries[at], after.entries[at]))
  traded = others.filter(at => loses_trade(before.entries[at], after.entries[at]))
  shortchanged = after.charges_where(at => loses_even_move(before.entries[at], after.entries[at]))
  needed = before.bookings_for(ousted, after)
  yielded = before.bookings_for(traded, after).difference(Set.of(after.labels_at(shortchanged)))
  regroupings.filter(one => not uses_any(one, needed) and not uses_any(one, yielded))
}

// A room is left with no booking, or an accepted fee with none that fits it as well.
fn is_ousted(tonight: Tonight, before: Entry, trial: Entry) -> Bool {
  if before.charge.kind == :room { return before.booking is not none and trial.booking is none }
  if before.orchestra == 0 or tonight.waived.has(before.charge.id) { return false }
  is_fee_worse_off(tonight, trial, than: before)
}

// Takes one charge's entries in two pairings.
fn is_fee_worse_off(tonight: Tonight, entry: Entry, than: Entry) -> Bool {
  if entry.charge.kind != :unused { return false }
  had = than.booking else return false
  has = entry.booking else return true
  scores.fee_fit(entry.charge, has, tonight.terms)
    < scores.fee_fit(entry.charge, had, tonight.terms)
}

// A room that was no upgrade gets another booking, which covers less of it.
fn loses_trade(before: Entry, trial: Entry) -> Bool {
  before.charge.kind == :room
    and before.finding != :upgrade
    and trial.booking != before.booking
    and trial.orchestra < before.orchestra
}

fn uses_any(one: Regrouping, booking_labels: Set<Text>) -> Bool {
  one.bookings.any(booking => booking_labels.has(booking.room))
}
