// What a box's history means, for claims. Each function is about its first `end` events.
import ./game_box { GameBox, follows_last_count }
import ./weights { Grams, Tolerance, Weight }

// What the box should weigh, by the latest count.
pub spec fn expected_at(box: GameBox, end: Int) -> Weight {
  decreases end

  if end <= 0 or end > box.history.size { return box.expected }
  if box.history[end - 1] is :counted(count) { count.expected } else { expected_at(box, end - 1) }
}

// What the scale last showed.
pub spec fn last_weight_at(box: GameBox, end: Int) -> Weight? {
  decreases end

  if end <= 0 or end > box.history.size { return none }
  match box.history[end - 1] {
    :weighed(weighing) => weighing.grams
    :counted(count) => if count.is_fresh_weight {
      count.expected
    } else {
      last_weight_at(box, end - 1)
    }
  }
}

pub type Balance = right | light | heavy

pub spec fn balance_of(grams: Weight, expected: Weight, tolerance: Tolerance) -> Balance {
  gap = grams.units - expected.units
  if gap < -tolerance.units { :light } else if gap > tolerance.units { :heavy } else { :right }
}

// A box is as its latest weighing found it, until a count accounts for that weight.
pub spec fn balance_at(box: GameBox, end: Int, tolerance: Tolerance) -> Balance {
  decreases end

  if end <= 0 or end > box.history.size { return :right }
  grams = last_weight_at(box, end) else return :right
  balance = balance_of(grams, expected_at(box, end), tolerance)
  if box.history[end - 1] is :weighed(_) or balance is :right { return balance }
  balance_at(box, end - 1, tolerance)
}

pub spec fn is_off(box: GameBox, tolerance: Tolerance) -> Bool {
  balance_at(box, box.history.size, tolerance) is not :right
}

// The box has just been weighed, and is off the same way as it was before that.
pub spec fn has_lasting_change(box: GameBox, tolerance: Tolerance) -> Bool {
  box.history.last() is some(:weighed(_))
    and is_off(box, tolerance)
    and balance_at(box, box.history.size, tolerance)
      == balance_at(box, box.history.size - 1, tolerance)
}

// Two weighings in a row that are both light or both heavy are always a lasting change.
pub proof fn two_weighings_last(box: GameBox, tolerance: Tolerance) {
  require follows_last_count(box)
  claim if box.history.last() is some(:weighed(latest))
      and box.history.get(box.history.size - 2) is some(:weighed(earlier)) {
    balance = balance_of(latest.grams, box.expected, tolerance)
    has_lasting_change(box, tolerance)
      == (balance is not :right and balance == balance_of(earlier.grams, box.expected, tolerance))
  }

  if box.history.last() is some(:weighed(_)) {
    expected_is_latest(box, box.history.size)
    expected_is_latest(box, box.history.size - 1)
  }
}

// One odd weighing is never a lasting change.
pub proof fn one_weighing_never_lasts(box: GameBox, tolerance: Tolerance) {
  claim if has_lasting_change(box, tolerance) {
    any at in 0..box.history.size - 1 {
      was_last_weighed_off(box, at, box.history.size - 1, tolerance)
    }
  }

  off_by_weighing(box, box.history.size - 1, tolerance)
}

// The weighing at `at` was off, and there was no other before `end`.
pub spec fn was_last_weighed_off(box: GameBox, at: Int, end: Int, tolerance: Tolerance) -> Bool {
  0 <= at < end <= box.history.size
    and box.history[at] is :weighed(weighing)
    and balance_of(weighing.grams, expected_at(box, at), tolerance) is not :right
    and every later in at + 1..end { box.history[later] is :counted(_) }
}

proof fn off_by_weighing(box: GameBox, end: Int, tolerance: Tolerance) {
  claim if balance_at(box, end, tolerance) is not :right {
    any at in 0..end { was_last_weighed_off(box, at, end, tolerance) }
  }

  decreases end

  if end > 0 {
    off_by_weighing(box, end - 1, tolerance)
    prove if end <= box.history.size
        and box.history[end - 1] is :weighed(_)
        and balance_at(box, end, tolerance) is not :right {
      was_last_weighed_off(box, end - 1, end, tolerance)
    }
  }
}

proof fn expected_is_latest(box: GameBox, end: Int) {
  require follows_last_count(box), 0 <= end <= box.history.size
  require every at in end..box.history.size { box.history[at] is :weighed(_) }
  claim expected_at(box, end) == box.expected
  decreases end

  if end > 0 and box.history[end - 1] is :weighed(_) { expected_is_latest(box, end - 1) }
}
