// Works out what to look for in a box whose weight has changed.
import ./game_box { GameBox }
import ./parts { Part, fits, total_effect }
import ./search { Goal, Stock, best_sets }
import ./trend { Trend }
import ./weights { Grams }

const max_suggestions = 3

// Returns the likeliest explanations, best first.
pub fn explanations(box: GameBox, trend: Trend, goal: Goal) -> List<List<Part>> {
  claim every parts in result { fits(parts, goal.change, goal.tolerance) }

  // Pieces that were counted lately are searched last, so that they can't crowd out the others.
  stock = own_stock(box, goal.change)
  uncounted = stock.filter(item => not trend.counted.has(item.part.piece))
  var candidates = best_sets(uncounted, goal, 3)
  if uncounted.size < stock.size { candidates.append(best_sets(stock, goal, 3)) }

  candidates.sort_by(parts => rank(parts, trend, goal))

  var chosen = List<List<Part>>()
  for parts in candidates {
    if chosen.size < max_suggestions and not chosen.has(parts) { chosen.push(parts) }
  }

  chosen
}

// A light box can have lost what it's recorded as holding, and a heavy one can have regained what
// it's recorded as lacking.
fn own_stock(box: GameBox, change: Grams) -> List<Stock> {
  box.pieces
    .map(piece => Stock {
      part: Part {
        piece: piece.name,
        grams: piece.grams,
        fate: if change < 0 { :missing } else { :back },
      },
      available: if change < 0 { box.recorded(piece) } else { piece.full - box.recorded(piece) },
    })
    .filter(item => item.available > 0)
}

// Lower is likelier.
fn rank(parts: [Part], trend: Trend, goal: Goal) -> (Bool, Int, Grams) {
  was_counted = parts.any(part => trend.counted.has(part.piece))
  (was_counted, parts.size, (goal.change - total_effect(parts)).abs())
}
