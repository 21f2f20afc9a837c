// Finds the small sets of pieces that add up to a change in weight.
import ./parts { Part, fits, how_many }
import ./weights { Grams, Tolerance }

// A part that a set may use, up to `available` times. It's less likely if its piece has been
// counted since the box went off.
pub data Stock { part: Part, available: Int, was_counted: Bool = false }

pub data Goal {
  change: Grams,
  tolerance: Tolerance,
  other_change: Grams? = none,  // for a stray, the same change as the other box's weighings show it
}

// With two changes this is the larger error, which is least at their mean.
fn Goal.error(self, effect: Grams) -> Grams {
  max((@change - effect).abs(), ((@other_change else @change) - effect).abs())
}

pub spec fn meets(set: [Part], goal: Goal) -> Bool {
  fits(set, goal.change, goal.tolerance)
    and if goal.other_change is some(other) { fits(set, other, goal.tolerance) }
}

pub type SetSize = Int where 2 <= it <= 3

const max_sets = 3

data Found { parts: List<Part>, was_counted: Bool, error: Grams }

// Returns the best few sets that meet the goal: those with no piece that was counted, then those
// with the fewest pieces, and of those, the ones that come closest.
pub fn best_sets(stock: [Stock], goal: Goal, max_pieces: SetSize) -> List<List<Part>> {
  claim every set in result { meets(set, goal) and is_from(stock, set) }

  var best = List<Found>()
  for i in 0..stock.size { consider(edit best, stock, [i], goal) }

  if has_room(best) {
    for i in 0..stock.size {
      for j in i..stock.size { consider(edit best, stock, [i, j], goal) }
    }
  }

  if has_room(best) and max_pieces == 3 {
    for i in 0..stock.size {
      invariant all_fit(best, stock, goal)

      for j in i..stock.size {
        for k in j..stock.size { consider(edit best, stock, [i, j, k], goal) }
      }
    }
  }

  best.map(found => found.parts)
}

// Says whether a set with more pieces could still be among the best.
fn has_room(best: [Found]) -> Bool { best.count(found => not found.was_counted) < max_sets }

pub spec fn is_from(stock: [Stock], set: [Part]) -> Bool {
  set.size > 0 and every part in set {
    any item in stock { item.part == part and how_many(set, part) <= item.available }
  }
}

spec fn all_fit(best: [Found], stock: [Stock], goal: Goal) -> Bool {
  every found in best { meets(found.parts, goal) and is_from(stock, found.parts) }
}

// Puts the set of these positions in `stock` among the best, if it belongs there.
fn consider(edit best: List<Found>, stock: [Stock], picks: [Int], goal: Goal) {
  claim if all_fit(old best, stock, goal) and picks.size > 0 { all_fit(best, stock, goal) }

  error = goal.error(picks.sum(at => stock[at].part.effect()))
  if error > goal.tolerance { return }

  was_counted = picks.any(at => stock[at].was_counted)
  place = best.count(
    found => (found.was_counted, found.parts.size, found.error) <= (was_counted, picks.size, error)
  )
  if place == max_sets { return }

  parts = picks.map(at => stock[at].part)
  for at in picks {
    item = stock[at]
    used = parts.sum(part => if part.piece == item.part.piece { part.count } else { 0 })
    if used > item.available { return }
  }

  best.insert(place, Found { parts, was_counted, error })
  best.truncate(max_sets)
}
