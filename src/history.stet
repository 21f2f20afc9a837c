// What a box's history means, for claims. Each function is about its first `end` events.
import time { Date }
import ./game_box { Counts, GameBox, Table, Weighing, follows_last_count }
import ./weights { Grams, Tolerance, Weight }

// What the box should weigh, by the latest count.
pub spec fn expected_at(box: GameBox, end: Int) -> Weight {
  decreases end

  if end <= 0 or end > box.history.size { return box.expected }
  if box.history[end - 1] is :counted(count) { count.expected } else { expected_at(box, end - 1) }
}

// How many of a piece the box is recorded as holding, by that piece's latest count.
pub spec fn recorded_at(box: GameBox, end: Int, piece: Str) -> Int {
  decreases end

  if end <= 0 or end > box.history.size { return 0 }
  if box.history[end - 1] is :counted(count) and count.counts.get(piece) is some(number) {
    number
  } else {
    recorded_at(box, end - 1, piece)
  }
}

pub spec fn are_contents_before(box: GameBox, end: Int, contents: Counts) -> Bool {
  every piece: Text { (contents.get(piece) else 0) == recorded_at(box, end, piece) }
}

// What the scale last showed.
pub spec fn last_weight_at(box: GameBox, end: Int) -> Weight? {
  decreases end

  if end <= 0 or end > box.history.size { return none }
  match box.history[end - 1] {
    :weighed(weighing) => weighing.grams
    :counted(count) => if count.is_fresh_weight {
      count.expected
    } else {
      last_weight_at(box, end - 1)
    }
  }
}

pub type Balance = right | light | heavy

pub spec fn balance_of(grams: Weight, expected: Weight, tolerance: Tolerance) -> Balance {
  gap = grams.units - expected.units
  if gap < -tolerance.units { :light } else if gap > tolerance.units { :heavy } else { :right }
}

// The box was counted again before it was next weighed. A fresh weight is a weighing just after its
// count.
spec fn is_recounted(box: GameBox, at: Int) -> Bool {
  is_bare_count(box, at) and box.history.get(at + 1) is some(:counted(_))
}

spec fn is_bare_count(box: GameBox, at: Int) -> Bool {
  box.history.get(at) is some(:counted(count)) and not count.is_fresh_weight
}

// A box is as its latest weighing found it, unless the last count before its next weighing accounts
// for that weight.
pub spec fn balance_at(box: GameBox, end: Int, tolerance: Tolerance) -> Balance {
  decreases end

  if end <= 0 or end > box.history.size { return :right }
  if is_recounted(box, end - 1) { return balance_at(box, end - 1, tolerance) }
  grams = last_weight_at(box, end) else return :right
  balance = balance_of(grams, expected_at(box, end), tolerance)
  if box.history[end - 1] is :weighed(_) or balance is :right { return balance }
  balance_at(box, end - 1, tolerance)
}

pub spec fn is_off(box: GameBox, tolerance: Tolerance) -> Bool {
  balance_at(box, box.history.size, tolerance) is not :right
}

// The box has just been weighed, and is off the same way as it was before that. If it was counted
// in between, it also weighs what it did before the count.
pub spec fn has_lasting_change(box: GameBox, tolerance: Tolerance) -> Bool {
  at = box.history.size - 1
  box.history.last() is some(:weighed(latest))
    and is_off(box, tolerance)
    and balance_at(box, at + 1, tolerance) == balance_at(box, at, tolerance)
    and (box.history.get(at - 1) is some(:weighed(_))
      or (last_weight_at(box, at) is some(earlier)
        and balance_of(latest.grams, earlier, tolerance) is :right))
}

// What the box weighed as it went out: what the scale last showed, or what it should weigh if it
// has been restocked since. Any other count that disagrees with the scale leaves that unknown.
pub spec fn weight_out_at(box: GameBox, end: Int, tolerance: Tolerance) -> Weight? {
  grams = try last_weight_at(box, end)
  if box.history.get(end - 1) is some(:weighed(_)) { return grams }
  if balance_at(box, end, tolerance) is not :right { return none }
  match balance_of(grams, expected_at(box, end), tolerance) {
    :right => grams
    :light => expected_at(box, end)
    :heavy => none
  }
}

// The weighing that an off box came back with, unless it has been counted since.
pub spec fn came_back_with(box: GameBox, end: Int, tolerance: Tolerance) -> Weighing? {
  decreases end

  if end <= 0 or end > box.history.size { return none }
  :weighed(latest) = box.history[end - 1] else return none
  if balance_at(box, end, tolerance) is :right { return none }
  if came_back_with(box, end - 1, tolerance) is some(back) and repeats(latest, back) {
    back
  } else {
    latest
  }
}

spec fn repeats(again: Weighing, back: Weighing) -> Bool {
  again.night == back.night and (again.table is none or again.table == back.table)
}

pub spec fn is_correction(box: GameBox, at: Int, tolerance: Tolerance) -> Bool {
  box.history.get(at) is some(:weighed(again))
    and came_back_with(box, at, tolerance) is some(back)
    and repeats(again, back)
}

// The events in `start..end` are a return from that table on that night, and corrections of it.
pub spec fn is_return(
  box: GameBox,
  start: Int,
  end: Int,
  night: Date,
  table: Table?,
  tolerance: Tolerance,
) -> Bool {
  0 <= start < end <= box.history.size
    and box.history[start] is :weighed(back)
    and (back.night, back.table) == (night, table)
    and not is_correction(box, start, tolerance)
    and every at in start + 1..end { is_correction(box, at, tolerance) }
}

// At `start`, the box came back from that table on that night, and the scale had moved by `change`.
pub spec fn made_trip(
  box: GameBox,
  start: Int,
  night: Date,
  table: Table?,
  change: Grams,
  tolerance: Tolerance,
) -> Bool {
  change.units.abs() > tolerance.units and any end in start + 1..=box.history.size {
    is_return(box, start, end, night, table, tolerance)
      and not is_correction(box, end, tolerance)
      and weight_out_at(box, start, tolerance) is some(went_out)
      and last_weight_at(box, end) is some(came_back)
      and change.units == came_back.units - went_out.units
  }
}

// A trip has just one night, table and change in weight.
pub proof fn trip_is_unique(
  box: GameBox,
  start: Int,
  a: (Date, Table, Grams),
  b: (Date, Table, Grams),
  tolerance: Tolerance,
) {
  claim if made_trip(box, start, a.0, a.1, a.2, tolerance)
      and made_trip(box, start, b.0, b.1, b.2, tolerance) {
    a == b
  }
}

// Two weighings in a row that are both light or both heavy are always a lasting change.
pub proof fn two_weighings_last(box: GameBox, tolerance: Tolerance) {
  require follows_last_count(box)
  claim if box.history.last() is some(:weighed(latest))
      and box.history.get(box.history.size - 2) is some(:weighed(earlier)) {
    balance = balance_of(latest.grams, box.expected, tolerance)
    has_lasting_change(box, tolerance)
      == (balance is not :right and balance == balance_of(earlier.grams, box.expected, tolerance))
  }
}

// One odd weighing is never a lasting change. The one before it was off too, and either the box
// hasn't been opened since, or the scale shows the same again.
pub proof fn one_weighing_never_lasts(box: GameBox, tolerance: Tolerance) {
  claim if has_lasting_change(box, tolerance) {
    any at in 0..box.history.size - 1 {
      was_last_weighed_off(box, at, box.history.size - 1, tolerance)
        and box.history[at] is :weighed(earlier)
        and box.history.last() is some(:weighed(latest))
        and (at == box.history.size - 2
          or (latest.grams.units - earlier.grams.units).abs() <= tolerance.units)
    }
  }

  off_by_weighing(box, box.history.size - 1, tolerance)
}

// The weighing at `at` was off, and there was no other before `end`.
pub spec fn was_last_weighed_off(box: GameBox, at: Int, end: Int, tolerance: Tolerance) -> Bool {
  0 <= at < end <= box.history.size
    and box.history[at] is :weighed(weighing)
    and balance_of(weighing.grams, expected_at(box, at), tolerance) is not :right
    and every later in at + 1..end { box.history[later] is :counted(_) }
}

proof fn off_by_weighing(box: GameBox, end: Int, tolerance: Tolerance) {
  claim if balance_at(box, end, tolerance) is not :right {
    any at in 0..end {
      was_last_weighed_off(box, at, end, tolerance)
        and box.history[at] is :weighed(weighing)
        and last_weight_at(box, end) == weighing.grams
    }
  }

  decreases end

  if end > 0 { off_by_weighing(box, end - 1, tolerance) }
}

// However often a box has been counted since it was weighed, the earlier numbers don't matter. It's
// off just if that weighing was, and still disagrees with what the box should now weigh.
pub proof fn no_slip_hides_a_loss(box: GameBox, at: Int, tolerance: Tolerance) {
  claim if box.history.get(at) is some(:weighed(weighing))
      and every later in at + 1..box.history.size { is_bare_count(box, later) } {
    is_off(box, tolerance)
      == (balance_of(weighing.grams, expected_at(box, at), tolerance) is not :right
        and balance_of(weighing.grams, expected_at(box, box.history.size), tolerance) is not :right)
  }
}
