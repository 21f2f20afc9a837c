// A lead is a set of parts with evidence of where they are.
import time { Date }
import ./finds { Find }
import ./game_box { GameBox, Table }
import ./parts { Fate, Part, Visit, fits }
import ./search { Goal, Stock, best_sets }
import ./trend { Shift }
import ./weights { Grams, Tolerance }

pub data BoxShift { box: read GameBox, shift: Shift }

// Every box's shifts, by night.
pub type Shifts = Map<Date, List<BoxShift>>

fn are_neighbors(a: Table, b: Table) -> Bool { (a - b).abs() <= 1 }

// Returns the box's pieces that may be among the finds.
pub fn dropped(
  box: GameBox,
  shifts: [Shift],
  finds: [Find],
  tolerance: Tolerance,
) -> List<List<Part>> {
  held = box.pieces.filter(piece => box.recorded(piece) > 0)
  var leads = List<List<Part>>()
  for find in finds {
    if not shifts.any(shift => could_have_dropped(shift, find)) { continue }
    for piece in find.matches(held, tolerance) {
      leads.push([Part { piece: piece.name, grams: piece.grams, fate: :on_floor(find) }])
    }
  }

  leads
}

// A piece can lie under a table for days. A table that wasn't noted could be any.
fn could_have_dropped(shift: Shift, find: Find) -> Bool {
  is_near = match (shift.table, find.table) {
    (some(played), some(found)) => are_neighbors(played, found)
    else => true
  }

  shift.is_unsettled and shift.step < 0 and shift.night <= find.night and is_near
}

// Returns the pieces that may have gone home in the wrong box, whether that's this one or another.
pub fn strays(
  box: GameBox,
  shifts: [Shift],
  all: Shifts,
  tolerance: Tolerance,
) -> List<List<Part>> {
  var leads = List<List<Part>>()
  for shift in shifts {
    if not shift.is_unsettled { continue }
    for other in all.get(shift.night) else continue {
      leads.append(strays_between(BoxShift { box, shift }, other, tolerance))
    }
  }

  leads
}

fn strays_between(own: BoxShift, other: BoxShift, tolerance: Tolerance) -> List<List<Part>> {
  // What one box lost, the other gained, on the same night and at the same table or the next.
  claim every lead in result {
    own.shift.measured is some(own_step)
      and other.shift.measured is some(other_step)
      and fits(lead, own_step, tolerance)
      and fits(lead, -other_step, tolerance)
      and own.box.name != other.box.name
      and own.shift.night == other.shift.night
      and own.shift.table is some(here)
      and other.shift.table is some(there)
      and here - 1 <= there <= here + 1
  }

  if own.box.name == other.box.name or own.shift.night != other.shift.night { return [] }
  (some(here), some(there)) = (own.shift.table, other.shift.table) else return []
  if not are_neighbors(here, there) { return [] }
  (some(own_step), some(other_step)) = (own.shift.measured, other.shift.measured) else return []
  goal = goal_for_both(own_step, -other_step, tolerance) else return []

  // A box that has weighed right since no longer holds the stray. But the box that lost it may
  // have been counted or restocked while the stray is still in the wrong box.
  is_loser = own_step < 0
  if is_loser and not other.shift.is_unsettled { return [] }

  visit = Visit { box: other.box.name, night: other.shift.night, table: there, step: other_step }

  stock = if is_loser {
    stock_of(own.box, :went_to(visit))
  } else {
    stock_of(other.box, :came_from(visit))
  }

  best_sets(stock, goal, 3)
}

// Returns a goal that's only met by sets that fit both changes, or none if they're too far apart.
fn goal_for_both(a: Grams, b: Grams, tolerance: Tolerance) -> Goal? {
  middle = (a + b).div(2, :down)
  slack = tolerance - max((a - middle).abs(), (b - middle).abs())
  Goal { change: middle, tolerance: try Tolerance.of(slack) }
}

// A stray that came from a box may have been counted out of it since.
fn stock_of(owner: GameBox, fate: Fate) -> List<Stock> {
  owner.pieces.map(piece => Stock {
    part: Part { piece: piece.name, grams: piece.grams, fate },
    available: if fate is :came_from(_) {
      max(piece.full, owner.recorded(piece))
    } else {
      owner.recorded(piece)
    },
  })
}
