// Finds the small sets of pieces, and the handfuls, that add up to a change in weight.
import ./parts { Part, fits, how_many, min_handful }
import ./pieces { Count }
import ./ranking { Rank, Score, handful_size, max_suggestions, piece_size }
import ./weights { Grams, Tolerance, Weight }

// A part that a set may use, up to `available` times.
pub data Stock {
  part: Part,
  available: Int,
  was_counted: Bool = false,  // It's less likely if it has been counted since the box went off.
  is_spilled: Bool = false,   // Some were found, so any number more may be the rest of that spill.
}

pub data Goal {
  change: Grams,
  tolerance: Tolerance,
  other_change: Grams? = none,  // for a stray, the same change as the other box's weighings show it
}

fn Goal.is_near(self, effect: Grams) -> Bool { (@change - effect).abs() <= @tolerance }

// With two changes this is the larger error, which is least at their mean.
fn Goal.error(self, effect: Grams) -> Grams {
  max((@change - effect).abs(), ((@other_change else @change) - effect).abs())
}

pub spec fn meets(set: [Part], goal: Goal) -> Bool {
  fits(set, goal.change, goal.tolerance)
    and if goal.other_change is some(other) { fits(set, other, goal.tolerance) }
}

// The most pieces that a small set has by itself, and beside a lead.
pub const max_small_set = min_handful - 1
pub const max_beside_lead = 2

pub type SetSize = Int where max_beside_lead <= it <= max_small_set

const max_sets = 3

// Every hint that's shown may come from one search, so keeping fewer sets could lose one.
claim max_sets >= max_suggestions

// Sets are in the order of the hints that they'd make. A hint comes last whether one of its pieces
// was counted or several, so beside a lead that was counted, a set's own pieces only break a tie.
// Stray sets have no lead beside them, and are compared with each other in the same way.
data Merit { rank: Rank, adds_counted: Bool }

Merit is Ordered

fn Merit.new(lead: Score, size: Int, error: Grams, adds_counted: Bool) -> Merit {
  Merit { rank: lead.rank_with_guess(size, error, adds_counted), adds_counted }
}

data Candidate { parts: List<Part>, merit: Merit }

// Returns the best few small sets that meet the goal. `lead` is the score of the rest of the hint.
pub fn best_sets(
  stock: [Stock],
  goal: Goal,
  max_pieces: SetSize = max_small_set,
  lead: Score = Score {},
) -> List<List<Part>> {
  claim every set in result { meets(set, goal) and is_from(stock, set) }

  var best = List<Candidate>()
  for i, item in stock {
    if item.is_spilled {
      consider_rest(edit best, item, goal, lead)
    } else {
      consider(edit best, stock, [i], goal, lead)
    }
  }

  // Few sets come near the goal, so these loops rule out the others by weight alone.
  effects = stock.map(item => item.part.effect())
  if has_room(best, lead, pieces: 2) {
    for i in 0..stock.size {
      for j in i..stock.size {
        if goal.is_near(effects[i] + effects[j]) { consider(edit best, stock, [i, j], goal, lead) }
      }
    }
  }

  if max_pieces == max_small_set and has_room(best, lead, pieces: 3) {
    for i in 0..stock.size {
      invariant all_fit(best, stock, goal)

      for j in i..stock.size {
        for k in j..stock.size {
          if goal.is_near(effects[i] + effects[j] + effects[k]) {
            consider(edit best, stock, [i, j, k], goal, lead)
          }
        }
      }
    }
  }

  best.map(each => each.parts)
}

// Returns each kind's closest handful, unless three or fewer of that kind would do. They're in the
// same order as small sets.
pub fn handfuls(stock: [Stock], goal: Goal, lead: Score = Score {}) -> List<List<Part>> {
  claim every set in result { meets(set, goal) and is_from(stock, set) }
  claim every set in result { is_needed_handful(set, goal) }

  var all = List<Candidate>()
  for item in stock {
    invariant all_fit(all, stock, goal)
    invariant every candidate in all { is_needed_handful(candidate.parts, goal) }

    each = item.part.effect_of_one()
    if item.is_spilled or goal.error(each * max_small_set) <= goal.tolerance { continue }
    count = closest_count(each, item.available, goal) else continue
    if count < min_handful { continue }
    merit = Merit(lead, handful_size, goal.error(each * count), item.was_counted)
    all.push(Candidate { parts: [Part { ..item.part, count }], merit })
  }

  all.sort_by(candidate => candidate.merit)
  all.map(candidate => candidate.parts)
}

spec fn is_needed_handful(set: [Part], goal: Goal) -> Bool {
  set is [part]
    and part.count >= 4
    and every fewer in 1..=3 { not fits_both(fewer * part.effect_of_one().units, goal) }
}

// Says whether one or more of a piece, up to `most`, weigh `grams` within the tolerance.
pub fn could_weigh(each: Weight, most: Int, grams: Grams, tolerance: Tolerance) -> Bool {
  claim result == any count in 1..=most { weigh_about(count, each, grams, tolerance) }

  closest = closest_count(each, most, Goal { change: grams, tolerance })
  prove if closest is some(count) { weigh_about(count, each, grams, tolerance) }
  closest is not none
}

pub spec fn weigh_about(count: Int, each: Weight, grams: Grams, tolerance: Tolerance) -> Bool {
  (count * each.units - grams.units).abs() <= tolerance.units
}

// Returns how many of a piece come closest to the goal, the smaller number on a tie, if any meets
// it. There may be a million, so this only tries the number on each side of the mean.
fn closest_count(each: Grams, available: Int, goal: Goal) -> Count? {
  claim if result is some(count) {
    1 <= count <= available and fits_both(count * each.units, goal)
  }

  claim every other in 1..=available {
    if fits_both(other * each.units, goal) {
      result is some(count)
        and (from_mean(count * each.units, goal), count)
          <= (from_mean(other * each.units, goal), other)
    }
  }

  if available < 1 { return none }
  twice_mean = goal.change + (goal.other_change else goal.change)
  below = (twice_mean.units / (2 * each.units)).clamp(1, available)
  above = min(below + 1, available)
  count = if goal.error(each * above) < goal.error(each * below) { above } else { below }
  if goal.error(each * count) <= goal.tolerance { Count(count) } else { none }
}

spec fn fits_both(milligrams: Int, goal: Goal) -> Bool {
  (goal.change.units - milligrams).abs() <= goal.tolerance.units
    and if goal.other_change is some(other) {
      (other.units - milligrams).abs() <= goal.tolerance.units
    }
}

// In half milligrams.
spec fn from_mean(milligrams: Int, goal: Goal) -> Int {
  (goal.change.units + (goal.other_change else goal.change).units - 2 * milligrams).abs()
}

// Says whether a set with that many pieces could still be among the best.
fn has_room(best: [Candidate], lead: Score, pieces: Int) -> Bool {
  place_among(best, Merit(lead, pieces * piece_size, error: 0, adds_counted: false)) < max_sets
}

pub spec fn is_from(stock: [Stock], set: [Part]) -> Bool {
  set.size > 0 and every part in set {
    any item in stock {
      identical(Part { ..item.part, count: part.count }, part)
        and how_many(set, part) <= item.available
    }
  }
}

spec fn all_fit(best: [Candidate], stock: [Stock], goal: Goal) -> Bool {
  every each in best { meets(each.parts, goal) and is_from(stock, each.parts) }
}

// Puts the set of these positions in `stock` among the best, if it belongs there.
fn consider(edit best: List<Candidate>, stock: [Stock], picks: [Int], goal: Goal, lead: Score) {
  claim if all_fit(old best, stock, goal) and picks.size > 0 { all_fit(best, stock, goal) }

  error = goal.error(picks.sum(at => stock[at].part.effect()))
  if error > goal.tolerance or picks.all(at => stock[at].is_spilled) { return }

  merit = Merit(lead, picks.size * piece_size, error, picks.any(at => stock[at].was_counted))
  place = place_among(best, merit)
  if place == max_sets { return }

  parts = picks.map(at => stock[at].part)
  for at in picks {
    item = stock[at]
    used = parts.sum(part => if part.piece == item.part.piece { part.count } else { 0 })
    if used > item.available { return }
  }

  best.insert(place, Candidate { parts, merit })
  best.truncate(max_sets)
}

// The rest of a spill is the only set of just that kind, and ranks as one piece. It's more of the
// lead's own kind, so it adds no counted piece to the hint.
fn consider_rest(edit best: List<Candidate>, item: Stock, goal: Goal, lead: Score) {
  count = closest_count(item.part.effect_of_one(), item.available, goal) else return
  rest = Part { ..item.part, count }
  merit = Merit(lead, piece_size, goal.error(rest.effect()), adds_counted: false)
  best.insert(place_among(best, merit), Candidate { parts: [rest], merit })
  best.truncate(max_sets)
}

fn place_among(best: [Candidate], merit: Merit) -> Size { best.count(each => each.merit <= merit) }
