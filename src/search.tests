fn stock_of(piece: Str, grams: Weight, available: Int) -> Stock {
  Stock { part: Part { piece, grams, fate: :missing }, available }
}

fn names(change: Grams, tolerance: Tolerance, max_pieces: SetSize = max_small_set) -> List<Text> {
  stock = [stock_of("die", 4, 2), stock_of("road", 1.5, 60), stock_of("robber", 9, 1)]
  best_sets(stock, Goal { change, tolerance }, max_pieces)
    .map(set => set.map(part => part.piece).join(" "))
}

expect names(-4, 1) == ["die", "road road", "road road road"]
expect names(-4, 1, max_pieces: max_beside_lead) == ["die", "road road"]
expect names(-4.2, 0.2) == ["die"]
expect names(-4.201, 0.2).is_empty()
expect names(-18, 0).is_empty()  // There's only one robber.
expect names(4, 1).is_empty()

type Small = Int where 0 <= it <= 3
type Whole = Int where 1 <= it <= 12

// The model tries every number of each of four pieces, and ranks sets by size and then error.
test "the search finds the best of all the sets that fit" (
  kinds: [(Whole, Small); 4],
  loss: Whole,
  slack: Small,
) {
  var ranks = List<(Int, Grams)>()
  for code in 1..256 {
    taken = [code % 4, code / 4 % 4, code / 16 % 4, code / 64]
    var error: Int = loss, is_possible = taken.sum() <= 3
    for at, (grams, available) in kinds {
      error -= grams * taken[at]
      if taken[at] > available { is_possible = false }
    }

    if is_possible and error.abs() <= slack { ranks.push((taken.sum(), Grams(error.abs()))) }
  }

  ranks.sort()
  ranks.truncate(3)

  stock = List.filled_by(4, at => stock_of("piece {at}", Weight(kinds[at].0), kinds[at].1))
  sets = best_sets(stock, Goal { change: -Grams(loss), tolerance: Tolerance(slack) })
  expect sets.map(set => (set.size, (set.sum(part => part.grams) - Grams(loss)).abs())) == ranks
}

// Returns the size of the handful that's offered, for pieces of 2 g.
fn handful_of(available: Int, change: Grams, tolerance: Tolerance, other: Grams? = none) -> Int? {
  goal = Goal { change, tolerance, other_change: other }
  set = try handfuls([stock_of("stone", 2, available)], goal).first()
  set[0].count
}

expect handful_of(361, -21, 1) == 10
expect handful_of(361, -21.001, 1) == 11
expect handful_of(10, -21.001, 1.001) == 10
expect handful_of(10, -21.001, 1) is none
expect handful_of(361, -7.5, 1.5) is none  // Four are closer, but three fit.
expect handful_of(361, -7.5, 1.499) == 4
expect handful_of(361, 21, 1) is none
expect handful_of(1_000_000, -1_999_999.5, 1_000) == 1_000_000

// A stray's is the closest to the mean, to half a milligram, and has to fit both changes.
expect handful_of(361, -20, 3, other: -22) == 10
expect handful_of(361, -20, 3, other: -22.001) == 11
expect handful_of(361, -20, 1.5, other: -22) is none

type Dozens = Int where 0 <= it <= 40

test "a handful is the closest of all the numbers that fit, unless a small one does" (
  grams: Whole,
  available: Dozens,
  loss: Dozens,
  more_gained: Small,
  slack: Small,
) {
  losses = [slack + 1 + loss, slack + 1 + loss + more_gained]
  var fitting = List<Int>()
  for count in 1..=available {
    if losses.all(each => (each - count * grams).abs() <= slack) { fitting.push(count) }
  }

  closest = fitting.min_by(count => ((losses.sum() - 2 * count * grams).abs(), count))
  goal = Goal {
    change: Grams.units(-losses[0]),
    tolerance: Tolerance(Grams.units(slack)),
    other_change: Grams.units(-losses[1]),
  }

  sets = handfuls([stock_of("bead", Weight(Grams.units(grams)), available)], goal)
  expect sets.first().map(set => Int(set[0].count))
    == if fitting.any(count => count <= 3) { none } else { closest }
}
