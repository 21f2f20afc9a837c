import ./weights { Weight }

fn stock_of(piece: Str, grams: Weight, available: Int) -> Stock {
  Stock { part: Part { piece, grams, fate: :missing }, available }
}

fn names(change: Grams, tolerance: Tolerance, max_pieces: SetSize = 3) -> List<Text> {
  stock = [stock_of("die", 4, 2), stock_of("road", 1.5, 60), stock_of("robber", 9, 1)]
  best_sets(stock, Goal { change, tolerance }, max_pieces)
    .map(set => set.map(part => part.piece).join(" "))
}

expect names(-4, 1) == ["die", "road road", "road road road"]
expect names(-4, 1, max_pieces: 2) == ["die", "road road"]
expect names(-4.2, 0.2) == ["die"]
expect names(-4.201, 0.2).is_empty()
expect names(-18, 0).is_empty()  // There's only one robber.
expect names(4, 1).is_empty()

type Small = Int where 0 <= it <= 3
type Whole = Int where 1 <= it <= 12

// The model tries every number of each of four pieces, and ranks sets by size and then error.
test "the search finds the best of all the sets that fit" (
  kinds: [(Whole, Small); 4],
  loss: Whole,
  slack: Small,
) {
  var ranks = List<(Int, Grams)>()
  for code in 1..256 {
    taken = [code % 4, code / 4 % 4, code / 16 % 4, code / 64]
    var error: Int = loss, is_possible = taken.sum() <= 3
    for at, (grams, available) in kinds {
      error -= grams * taken[at]
      if taken[at] > available { is_possible = false }
    }

    if is_possible and error.abs() <= slack { ranks.push((taken.sum(), Grams(error.abs()))) }
  }

  ranks.sort()
  ranks.truncate(3)

  stock = List.filled_by(4, at => stock_of("piece {at}", Weight(kinds[at].0), kinds[at].1))
  sets = best_sets(stock, Goal { change: -Grams(loss), tolerance: Tolerance(slack) }, 3)
  expect sets.map(set => (set.size, (set.sum(part => part.grams) - Grams(loss)).abs())) == ranks
}
