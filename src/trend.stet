// Reads a box's history, to tell a lasting change from one odd weighing.
import time { Date }
import ./game_box { GameBox, Table, Weighing }
import ./history {
  Balance, balance_at, came_back_with, expected_at, has_lasting_change, is_correction, is_off,
  is_return, last_weight_at, made_trip, weight_out_at,
}
import ./weights { Grams, Tolerance, Weight }

pub data Reading {
  weighing: Weighing,
  change: Grams,  // from what the box should have weighed then
}

// The weight that a box lost or gained on one trip to a table.
pub data Shift {
  start: Size,  // where the trip is in the box's history
  night: Date,
  table: Table?,
  step: Grams,  // how far it has moved, compared with its record
  measured: Grams?,  // from what it weighed going out, if that's known and the scale has moved
  settled_at: Size? = none,  // the next weighing that was right, or count that settled the box
}

pub fn Shift.is_unsettled(self) -> Bool { @settled_at is none }

pub type Status = settled | weigh_again | lasting(change: Grams)

pub data Trend {
  status: Status,
  // The weighings since the box last weighed right, or since a count accounted for its weight.
  unsettled: List<Reading>,
  // The pieces that have been counted since the first of those, and couldn't have been lost since.
  counted: Set<Text>,
  // Every trip that changed the box's weight and left it off, oldest first.
  shifts: List<Shift>,
  // A count can leave the box's weight unknown, and then its next trip can't be measured.
  is_weight_known: Bool,
}

pub fn trend_of(box: GameBox, tolerance: Tolerance) -> Trend {
  // A change is measured from the last hand count, and never from an earlier weighing.
  claim if result.status is :lasting(change) { is_latest_change(box, change) }
  claim (result.status is :lasting(_)) == has_lasting_change(box, tolerance)
  claim (result.status is :settled) == not is_off(box, tolerance)
  claim are_real(result.shifts, box, tolerance)
  claim result.is_weight_known == (weight_out_at(box, box.history.size, tolerance) is not none)

  var unsettled = List<Reading>(), trips = Trips { tolerance }
  var counted = Map<Text, Weight>()  // what the box last weighed before each piece's latest count
  var expected = box.expected, last_weight: Weight? = none
  for at, event in box.history {
    invariant expected == expected_at(box, at) and last_weight == last_weight_at(box, at)
    invariant if unsettled.last() is some(latest) { last_weight == latest.weighing.grams }
    invariant balance_after(unsettled, unsettled.size) == balance_at(box, at, tolerance)
    invariant if at > 0 and box.history[at - 1] is :weighed(_) and not unsettled.is_empty() {
      balance_after(unsettled, unsettled.size - 1) == balance_at(box, at - 1, tolerance)
        and if unsettled.get(unsettled.size - 2) is some(earlier) {
          last_weight_at(box, at - 1) == earlier.weighing.grams
        }
    }

    invariant trips.tolerance == tolerance and trips.going_out == weight_out_at(box, at, tolerance)
    invariant are_real(trips.shifts, box, tolerance)
    invariant (trips.current is none) == (came_back_with(box, at, tolerance) is none)
    invariant if trips.current is some(trip) {
      is_return(box, trip.start, at, trip.night, trip.table, tolerance)
        and came_back_with(box, at, tolerance) is some(back)
        and (back.night, back.table) == (trip.night, trip.table)
        and trip.went_out == weight_out_at(box, trip.start, tolerance)
        and last_weight == trip.came_back.weighing.grams
    }

    match event {
      :counted(count) => {
        expected = count.expected
        if unsettled.last() is some(latest) {
          for piece, _ in count.counts { counted[piece] = latest.weighing.grams }
        }

        trips.end_current()
        is_accounted_for = not box.has_recount_after(at)
          and unsettled.last() is some(latest)
          and (latest.weighing.grams - expected).abs() <= tolerance
        if count.is_fresh_weight or is_accounted_for { unsettled.clear() }
        if count.is_fresh_weight { last_weight = expected }
        trips.going_out = if unsettled.is_empty() {
          weight_after_count(last_weight, expected, tolerance)
        } else {
          none
        }
      }
      :weighed(weighing) => {
        reading = Reading { weighing, change: weighing.grams - expected }
        was_off_by = (unsettled.last()?.weighing.grams else expected) - expected
        trips.add(at, reading, was_off_by)
        last_weight = weighing.grams
        if reading.change.abs() <= tolerance { unsettled.clear() } else { unsettled.push(reading) }
      }
    }

    if unsettled.is_empty() {
      counted.clear()
      trips.settle(at)
    }
  }

  trips.end_current()
  Trend {
    status: status_of(box, unsettled, tolerance),
    counted: still_counted(box, counted, unsettled, tolerance),
    unsettled,
    shifts: trips.shifts,
    is_weight_known: trips.going_out is not none,
  }
}

pub spec fn is_real(shift: Shift, box: GameBox, tolerance: Tolerance) -> Bool {
  if shift.measured is some(step) {
    made_trip(box, shift.start, shift.night, shift.table, step, tolerance)
  }
}

pub spec fn are_real(shifts: [Shift], box: GameBox, tolerance: Tolerance) -> Bool {
  every shift in shifts { is_real(shift, box, tolerance) }
}

spec fn balance_after(unsettled: [Reading], end: Int) -> Balance {
  latest = unsettled.get(end - 1) else return :right
  if latest.change < 0 { :light } else { :heavy }
}

pub spec fn is_latest_change(box: GameBox, change: Grams) -> Bool {
  box.history.last() is some(:weighed(latest))
    and change.units == latest.grams.units - box.expected.units
}

fn status_of(box: GameBox, unsettled: [Reading], tolerance: Tolerance) -> Status {
  if unsettled.is_empty() { return :settled }

  // A box that has been opened since its last weighing may have been put right.
  some(:weighed(latest)) = box.history.last() else return :weigh_again
  earlier = unsettled.get(unsettled.size - 2) else return :weigh_again
  is_same_way = (unsettled[unsettled.size - 1].change < 0) == (earlier.change < 0)
  if not is_same_way { return :weigh_again }

  // So a weighing from before a count only backs this one up if the scale shows the same again.
  follows_count = box.history.get(box.history.size - 2) is some(:counted(_))
  has_moved = (latest.grams - earlier.weighing.grams).abs() > tolerance
  if follows_count and has_moved { :weigh_again } else { :lasting(latest.grams - box.expected) }
}

// A count says nothing about a piece once a light box has dropped by enough to have lost one.
fn still_counted(
  box: GameBox,
  counted: Map<Text, Weight>,
  unsettled: [Reading],
  tolerance: Tolerance,
) -> Set<Text> {
  latest = unsettled.last() else return Set()
  var names = Set<Text>()
  for piece in box.pieces {
    drop = (counted.get(piece.name) else continue) - latest.weighing.grams
    may_be_lost = latest.change < 0 and drop > tolerance and drop >= piece.grams - tolerance
    if not may_be_lost { names.add(piece.name) }
  }

  names
}

// Returns what a settled box weighs once it has been counted. Extra pieces were put in by hand. But
// if the count finds fewer than the scale has shown, something else may be making up their weight.
fn weight_after_count(last_weight: Weight?, expected: Weight, tolerance: Tolerance) -> Weight? {
  weighed = try last_weight
  if weighed - expected > tolerance { return none }
  if expected - weighed > tolerance { expected } else { weighed }
}

data Trip {
  start: Size,
  night: Date,
  table: Table?,
  before: Grams,  // how far the box was from its record
  went_out: Weight?,
  came_back: Reading,
}

// Turns a box's readings into shifts.
data Trips {
  tolerance: Tolerance,
  going_out: Weight? = none,  // what the box weighs before its next trip, if that's known
  current: Trip? = none,
  shifts: List<Shift> = [],
}

fn Trips.add(edit self, at: Size, reading: Reading, was_off_by: Grams) {
  Weighing { night, table, grams } = reading.weighing
  went_out = replace(edit @going_out, grams)

  // Weighing a box again that night corrects the reading that it came back with, unless it has been
  // to another table.
  if edit @current is some(trip)
      and night == trip.night
      and (table is none or table == trip.table) {
    trip.came_back = reading
    return
  }

  // A box may have been put right as it was counted, and gone off again at its next table.
  before: Grams = if @current is none and table is not none { 0 } else { was_off_by }
  @end_current()
  @current = Trip { start: at, night, table, before, went_out, came_back: reading }
}

fn Trips.end_current(edit self) {
  trip = @current.take() else return
  after = trip.came_back.change
  step = after - trip.before
  if step.abs() > @tolerance and after.abs() > @tolerance {
    measured = trip.measured(@tolerance)
    @shifts.push(Shift { start: trip.start, night: trip.night, table: trip.table, step, measured })
  }
}

fn Trip.measured(self, tolerance: Tolerance) -> Grams? {
  step = @came_back.weighing.grams - try @went_out
  if step.abs() > tolerance { step } else { none }
}

fn Trips.settle(edit self, at: Size) {
  @end_current()
  for edit shift in reverse @shifts {
    if not shift.is_unsettled() { break }
    shift.settled_at = at
  }
}
