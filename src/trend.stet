// Reads a box's history, to tell a lasting change from one odd weighing.
import ./game_box { GameBox }
import ./history { has_lasting_change, is_off, weight_out_at }
import ./standing { OffWeighing, Standing, stands_at }
import ./trips { Trip, TripLog, are_trips_of, has_logged }
import ./weights { Grams, Tolerance, Weight }

pub type Status = settled | weigh_again | lasting(change: Grams)

pub data Trend {
  status: Status,
  // The weighings since the box last weighed right, or since a count accounted for its weight.
  off_weighings: List<OffWeighing>,
  // The pieces that have been counted since the first of those, and couldn't have been lost since.
  counted: Set<Text>,
  // Every trip that changed the box's weight and left it off, oldest first.
  trips: List<Trip>,
  // A count can leave the box's weight unknown, and then its next trip can't be measured.
  is_weight_known: Bool,
}

pub fn trend_of(box: GameBox, tolerance: Tolerance) -> Trend {
  // A change is measured from the last hand count, and never from an earlier weighing.
  claim if result.status is :lasting(change) { is_latest_change(box, change) }
  claim (result.status is :lasting(_)) == has_lasting_change(box, tolerance)
  claim (result.status is :settled) == not is_off(box, tolerance)
  claim are_trips_of(box, result.trips, tolerance)
  claim result.is_weight_known == (weight_out_at(box, box.history.size, tolerance) is not none)

  var standing = Standing.new(box), log = TripLog.new(box, tolerance)
  for at, event in box.history {
    // Both are up to date with the events before this one.
    invariant stands_at(standing, box, at, tolerance) and has_logged(log, box, at, tolerance)

    match event {
      :counted(count) => {
        log.end_current()
        standing.add_count(count, box.has_recount_after(at), tolerance)
      }
      :weighed(weighing) => {
        log.add_weighing(at, weighing, standing)
        standing.add_weighing(at, weighing, tolerance)
      }
    }

    if standing.is_settled() { log.settle(at) }
  }

  Trend {
    status: status_of(box, standing.off_weighings, tolerance),
    off_weighings: standing.off_weighings,
    counted: still_counted(box, standing.off_weighings, tolerance),
    trips: log.finish(),
    is_weight_known: standing.going_out is not none,
  }
}

pub spec fn is_latest_change(box: GameBox, change: Grams) -> Bool {
  box.history.last() is some(:weighed(latest))
    and change.units == latest.grams.units - box.expected.units
}

fn status_of(box: GameBox, off: [OffWeighing], tolerance: Tolerance) -> Status {
  if off.is_empty() { return :settled }

  // A box that has been opened since its last weighing may have been put right.
  some(:weighed(latest)) = box.history.last() else return :weigh_again
  earlier = off.get(off.size - 2) else return :weigh_again
  is_same_way = (off[off.size - 1].change < 0) == (earlier.change < 0)
  if not is_same_way { return :weigh_again }

  // So a weighing from before a count only backs this one up if the scale shows the same again.
  follows_count = box.history.get(box.history.size - 2) is some(:counted(_))
  has_moved = (latest.grams - earlier.weighing.grams).abs() > tolerance
  if follows_count and has_moved { :weigh_again } else { :lasting(latest.grams - box.expected) }
}

// Returns the pieces that have been counted since the box went off. A count says nothing about a
// piece once a light box has dropped by enough to have lost one.
fn still_counted(box: GameBox, off: [OffWeighing], tolerance: Tolerance) -> Set<Text> {
  latest = off.last() else return Set()
  weights = weights_when_counted(box, off[0])
  var names = Set<Text>()
  for piece in box.pieces {
    drop = (weights.get(piece.name) else continue) - latest.weighing.grams
    may_be_lost = latest.change < 0 and drop > tolerance and drop >= piece.grams - tolerance
    if not may_be_lost { names.add(piece.name) }
  }

  names
}

// Returns what the box last weighed before each piece's latest count, if that was after `since`.
fn weights_when_counted(box: GameBox, since: OffWeighing) -> Map<Text, Weight> {
  var weights = Map<Text, Weight>(), last_weight = since.weighing.grams
  for event in box.history[since.at..] {
    match event {
      :weighed(weighing) => last_weight = weighing.grams
      :counted(count) => for piece, _ in count.counts { weights[piece] = last_weight }
    }
  }

  weights
}
