// A trip is one visit to a table, and what it did to the box's weight.
import time { Date }
import ./game_box { GameBox, Table, Weighing }
import ./history { came_back_with, is_return, last_weight_at, made_trip, weight_out_at }
import ./standing { Standing }
import ./weights { Grams, Tolerance }

pub data Trip {
  box: read GameBox,
  start: Size,  // where the weighing that it came back with is in the box's history
  night: Date,
  table: Table?,
  // How far the box moved, compared with what it should weigh. Finds go by this, so that a box
  // that's still light after a count may have dropped a piece at its next table.
  change_from_record: Grams,
  // How far the scale moved from what the box weighed going out, if that's known and it did move.
  // Strays and heavy boxes go by this, since it's compared with another box's weighings.
  measured_change: Grams?,
  settled_at: Size? = none,  // the next weighing that was right, or count that settled the box
}

pub fn Trip.is_unsettled(self) -> Bool { @settled_at is none }

// The box's history shows the change that the trip says was measured.
pub spec fn is_real(trip: Trip, tolerance: Tolerance) -> Bool {
  if trip.measured_change is some(change) {
    made_trip(trip.box, trip.start, trip.night, trip.table, change, tolerance)
  }
}

pub spec fn are_trips_of(box: GameBox, trips: [Trip], tolerance: Tolerance) -> Bool {
  every trip in trips { identical(trip.box, box) and is_real(trip, tolerance) }
}

// Gathers the trips that changed a box's weight and left it off, as its history is read in order.
pub type TripLog {
  box: read GameBox,
  tolerance: Tolerance,
  current: Trip? = none,  // the latest trip, for as long as another weighing could correct it
  ended: List<Trip> = [],
}

pub fn TripLog.new(box: GameBox, tolerance: Tolerance) -> TripLog { TripLog { box, tolerance } }

// The log agrees with the first `end` events of the box's history.
pub spec fn has_logged(log: TripLog, box: GameBox, end: Int, tolerance: Tolerance) -> Bool {
  identical(log.box, box)
    and log.tolerance == tolerance
    and are_trips_of(box, log.ended, tolerance)
    and match log.current {
      some(trip) => identical(trip.box, box) and is_under_way(trip, end, tolerance)
      none => came_back_with(box, end, tolerance) is none
    }
}

// The box came back off from this trip, and all that has happened since are corrections.
spec fn is_under_way(trip: Trip, end: Int, tolerance: Tolerance) -> Bool {
  is_return(trip.box, trip.start, end, trip.night, trip.table, tolerance)
    and came_back_with(trip.box, end, tolerance) is some(back)
    and (back.night, back.table) == (trip.night, trip.table)
    and if trip.measured_change is some(change) {
      weight_out_at(trip.box, trip.start, tolerance) is some(went_out)
        and last_weight_at(trip.box, end) is some(came_back)
        and change.units == came_back.units - went_out.units
    }
}

// `before` is how the box stood just before this weighing.
pub fn TripLog.add_weighing(edit self, at: Size, weighing: Weighing, before: Standing) {
  off_by = weighing.grams - before.expected
  moved = off_by - before.off_by()
  if edit @current is some(trip) and trip.is_corrected_by(weighing) {
    trip.change_from_record += moved
    trip.measured_change = trip.measured_change.map(change => change + moved)
  } else {
    // A box may have been put right as it was counted, and gone off again at its next table.
    may_have_been_right = @current is none and weighing.table is not none
    @end_current()
    @current = Trip {
      box: @box,
      start: at,
      night: weighing.night,
      table: weighing.table,
      change_from_record: if may_have_been_right { off_by } else { moved },
      measured_change: before.going_out.map(grams => weighing.grams - grams),
    }
  }

  if off_by.abs() <= @tolerance { @current = none }
}

// Weighing a box again that night corrects the weight that it came back with, unless it has been to
// another table.
fn Trip.is_corrected_by(self, weighing: Weighing) -> Bool {
  weighing.night == @night and (weighing.table is none or weighing.table == @table)
}

// A change that's within the tolerance is no change.
pub fn TripLog.end_current(edit self) {
  var trip = @current.take() else return
  if trip.change_from_record.abs() <= @tolerance { return }
  if trip.measured_change is some(change) and change.abs() <= @tolerance {
    trip.measured_change = none
  }

  @ended.push(trip)
}

pub fn TripLog.settle(edit self, at: Size) {
  for edit trip in reverse @ended {
    if not trip.is_unsettled() { break }
    trip.settled_at = at
  }
}

// Returns the trips, oldest first.
pub fn TripLog.finish(take self) -> List<Trip> {
  @end_current()
  @ended
}
