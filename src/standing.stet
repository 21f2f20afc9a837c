// How a box's weight compares with its record, as its history is read in order.
import ./game_box { GameBox, HandCount, Weighing }
import ./history { Balance, balance_at, expected_at, last_weight_at, weight_out_at }
import ./weights { Grams, Tolerance, Weight }

pub data OffWeighing {
  at: Size,  // where it is in the box's history
  weighing: Weighing,
  change: Grams,  // from what the box should have weighed then
}

pub type Standing {
  pub readonly expected: Weight,
  last_weight: Weight? = none,
  pub readonly going_out: Weight? = none,  // what the box weighs now, if that's known
  // The weighings since the box last weighed right, or since a count accounted for its weight.
  pub readonly off_weighings: List<OffWeighing> = [],
}

pub fn Standing.new(box: GameBox) -> Standing { Standing { expected: box.expected } }

pub fn Standing.is_settled(self) -> Bool { @off_weighings.is_empty() }

// Returns how far an off box's latest weighing is from what it should now weigh.
pub fn Standing.off_by(self) -> Grams {
  (@off_weighings.last()?.weighing.grams else @expected) - @expected
}

pub fn Standing.add_weighing(edit self, at: Size, weighing: Weighing, tolerance: Tolerance) {
  @last_weight = weighing.grams
  @going_out = weighing.grams
  change = weighing.grams - @expected
  if change.abs() <= tolerance {
    @off_weighings.clear()
  } else {
    @off_weighings.push(OffWeighing { at, weighing, change })
  }
}

// A count that has a recount after it may be a slip, so it can't settle the box.
pub fn Standing.add_count(edit self, count: HandCount, has_recount: Bool, tolerance: Tolerance) {
  @expected = count.expected
  is_accounted_for = not has_recount and @off_by().abs() <= tolerance
  if count.is_fresh_weight or is_accounted_for { @off_weighings.clear() }
  if count.is_fresh_weight { @last_weight = @expected }
  @going_out = if @is_settled() { @weight_after_count(tolerance) } else { none }
}

// Returns what a settled box weighs once it has been counted. Extra pieces were put in by hand. But
// if the count finds fewer than the scale has shown, something else may be making up their weight.
fn Standing.weight_after_count(self, tolerance: Tolerance) -> Weight? {
  weighed = try @last_weight
  if weighed - @expected > tolerance { return none }
  if @expected - weighed > tolerance { @expected } else { weighed }
}

// The standing agrees with the first `end` events of the box's history.
pub spec fn stands_at(standing: Standing, box: GameBox, end: Int, tolerance: Tolerance) -> Bool {
  off = standing.off_weighings
  is_just_weighed = box.history.get(end - 1) is some(:weighed(_))
  standing.expected == expected_at(box, end)
    and standing.last_weight == last_weight_at(box, end)
    and standing.going_out == weight_out_at(box, end, tolerance)
    and shows_balance(off, off.size, box, end, tolerance)
    // Whether a change lasts also depends on how the box stood before its latest weighing.
    and if is_just_weighed and off.size > 0 {
      shows_balance(off, off.size - 1, box, end - 1, tolerance)
    }
}

// After `end` events, the box was as the first `size` off weighings show: right if there are none,
// and otherwise as the last of them found it.
spec fn shows_balance(
  off: [OffWeighing],
  size: Int,
  box: GameBox,
  end: Int,
  tolerance: Tolerance,
) -> Bool {
  balance = balance_at(box, end, tolerance)
  latest = off.get(size - 1) else return balance is :right
  way: Balance = if latest.change < 0 { :light } else { :heavy }
  balance == way and last_weight_at(box, end) == latest.weighing.grams
}
