// Reads a box's history, to tell a lasting change from one odd weighing.
import ./game_box { GameBox, Weighing }
import ./history {
  Balance, balance_at, expected_at, has_lasting_change, is_off, last_weight_at, weight_out_at,
}
import ./trips { Trip, TripLog, are_trips_of, has_logged }
import ./weights { Grams, Tolerance, Weight }

pub data Reading {
  weighing: Weighing,
  change: Grams,  // from what the box should have weighed then
}

pub type Status = settled | weigh_again | lasting(change: Grams)

pub data Trend {
  status: Status,
  // The weighings since the box last weighed right, or since a count accounted for its weight.
  unsettled: List<Reading>,
  // The pieces that have been counted since the first of those, and couldn't have been lost since.
  counted: Set<Text>,
  // Every trip that changed the box's weight and left it off, oldest first.
  trips: List<Trip>,
  // A count can leave the box's weight unknown, and then its next trip can't be measured.
  is_weight_known: Bool,
}

pub fn trend_of(box: GameBox, tolerance: Tolerance) -> Trend {
  // A change is measured from the last hand count, and never from an earlier weighing.
  claim if result.status is :lasting(change) { is_latest_change(box, change) }
  claim (result.status is :lasting(_)) == has_lasting_change(box, tolerance)
  claim (result.status is :settled) == not is_off(box, tolerance)
  claim are_trips_of(box, result.trips, tolerance)
  claim result.is_weight_known == (weight_out_at(box, box.history.size, tolerance) is not none)

  var unsettled = List<Reading>(), log = TripLog.new(box, tolerance)
  var counted = Map<Text, Weight>()  // what the box last weighed before each piece's latest count
  var expected = box.expected, last_weight: Weight? = none, going_out: Weight? = none
  for at, event in box.history {
    invariant expected == expected_at(box, at) and last_weight == last_weight_at(box, at)
    invariant if unsettled.last() is some(latest) { last_weight == latest.weighing.grams }
    invariant balance_after(unsettled, unsettled.size) == balance_at(box, at, tolerance)
    invariant if at > 0 and box.history[at - 1] is :weighed(_) and not unsettled.is_empty() {
      balance_after(unsettled, unsettled.size - 1) == balance_at(box, at - 1, tolerance)
        and if unsettled.get(unsettled.size - 2) is some(earlier) {
          last_weight_at(box, at - 1) == earlier.weighing.grams
        }
    }

    invariant going_out == weight_out_at(box, at, tolerance)
    invariant has_logged(log, box, at, tolerance)

    match event {
      :counted(count) => {
        expected = count.expected
        if unsettled.last() is some(latest) {
          for piece, _ in count.counts { counted[piece] = latest.weighing.grams }
        }

        log.end_current()
        is_accounted_for = not box.has_recount_after(at)
          and unsettled.last() is some(latest)
          and (latest.weighing.grams - expected).abs() <= tolerance
        if count.is_fresh_weight or is_accounted_for { unsettled.clear() }
        if count.is_fresh_weight { last_weight = expected }
        going_out = if unsettled.is_empty() {
          weight_after_count(last_weight, expected, tolerance)
        } else {
          none
        }
      }
      :weighed(weighing) => {
        reading = Reading { weighing, change: weighing.grams - expected }
        was_off_by = (unsettled.last()?.weighing.grams else expected) - expected
        log.add_weighing(at, weighing, going_out, was_off_by, reading.change)
        going_out = weighing.grams
        last_weight = weighing.grams
        if reading.change.abs() <= tolerance { unsettled.clear() } else { unsettled.push(reading) }
      }
    }

    if unsettled.is_empty() {
      counted.clear()
      log.settle(at)
    }
  }

  Trend {
    status: status_of(box, unsettled, tolerance),
    counted: still_counted(box, counted, unsettled, tolerance),
    unsettled,
    trips: log.finish(),
    is_weight_known: going_out is not none,
  }
}

spec fn balance_after(unsettled: [Reading], end: Int) -> Balance {
  latest = unsettled.get(end - 1) else return :right
  if latest.change < 0 { :light } else { :heavy }
}

pub spec fn is_latest_change(box: GameBox, change: Grams) -> Bool {
  box.history.last() is some(:weighed(latest))
    and change.units == latest.grams.units - box.expected.units
}

fn status_of(box: GameBox, unsettled: [Reading], tolerance: Tolerance) -> Status {
  if unsettled.is_empty() { return :settled }

  // A box that has been opened since its last weighing may have been put right.
  some(:weighed(latest)) = box.history.last() else return :weigh_again
  earlier = unsettled.get(unsettled.size - 2) else return :weigh_again
  is_same_way = (unsettled[unsettled.size - 1].change < 0) == (earlier.change < 0)
  if not is_same_way { return :weigh_again }

  // So a weighing from before a count only backs this one up if the scale shows the same again.
  follows_count = box.history.get(box.history.size - 2) is some(:counted(_))
  has_moved = (latest.grams - earlier.weighing.grams).abs() > tolerance
  if follows_count and has_moved { :weigh_again } else { :lasting(latest.grams - box.expected) }
}

// A count says nothing about a piece once a light box has dropped by enough to have lost one.
fn still_counted(
  box: GameBox,
  counted: Map<Text, Weight>,
  unsettled: [Reading],
  tolerance: Tolerance,
) -> Set<Text> {
  latest = unsettled.last() else return Set()
  var names = Set<Text>()
  for piece in box.pieces {
    drop = (counted.get(piece.name) else continue) - latest.weighing.grams
    may_be_lost = latest.change < 0 and drop > tolerance and drop >= piece.grams - tolerance
    if not may_be_lost { names.add(piece.name) }
  }

  names
}

// Returns what a settled box weighs once it has been counted. Extra pieces were put in by hand. But
// if the count finds fewer than the scale has shown, something else may be making up their weight.
fn weight_after_count(last_weight: Weight?, expected: Weight, tolerance: Tolerance) -> Weight? {
  weighed = try last_weight
  if weighed - expected > tolerance { return none }
  if expected - weighed > tolerance { expected } else { weighed }
}
