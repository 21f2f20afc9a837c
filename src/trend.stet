// Reads a box's history, to tell a lasting change from one odd weighing.
import ./game_box { GameBox, Weighing }
import ./weights { Grams, Tolerance }

pub data Reading {
  weighing: Weighing,
  change: Grams,  // from what the box should have weighed then
}

pub type Status = settled | weigh_again | lasting(change: Grams)

pub data Trend {
  status: Status,
  // The weighings since the box last weighed right, or since a count accounted for its weight.
  unsettled: List<Reading>,
  // The pieces that have been counted since the first of those.
  counted: Set<Text>,
}

pub fn trend_of(box: GameBox, tolerance: Tolerance) -> Trend {
  // A change is measured from the last hand count, and never from an earlier weighing.
  claim if result.status is :lasting(change) { is_latest_change(box, change) }

  var unsettled = List<Reading>(), counted = Set<Text>(), expected = box.expected
  for event in box.history {
    match event {
      :counted(count) => {
        expected = count.expected
        counted.extend(count.counts.keys())
        is_accounted_for =
          unsettled.last() is some(latest) and (latest.weighing.grams - expected).abs() <= tolerance
        if count.is_fresh_weight or is_accounted_for { unsettled.clear() }
      }
      :weighed(weighing) => {
        reading = Reading { weighing, change: weighing.grams - expected }
        if reading.change.abs() <= tolerance { unsettled.clear() } else { unsettled.push(reading) }
      }
    }

    if unsettled.is_empty() { counted.clear() }
  }

  Trend { status: status_of(box, unsettled), unsettled, counted }
}

pub spec fn is_latest_change(box: GameBox, change: Grams) -> Bool {
  box.history.last() is some(:weighed(latest))
    and change.units == latest.grams.units - box.expected.units
}

fn status_of(box: GameBox, unsettled: [Reading]) -> Status {
  if unsettled.is_empty() { return :settled }

  // A box that has been opened since its last weighing may have been put right.
  some(:weighed(latest)) = box.history.last() else return :weigh_again
  earlier = unsettled.get(unsettled.size - 2) else return :weigh_again
  change = latest.grams - box.expected
  if (change < 0) == (earlier.change < 0) { :lasting(change) } else { :weigh_again }
}
