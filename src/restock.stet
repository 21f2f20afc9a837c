// Points a game that's off the shelf to the heavy boxes that may hold its pieces.
import unicode
import ./cafe { Cafe }
import ./game_box { Counts, GameBox }
import ./leads { BoxShift, Shifts, are_neighbors, contents_before }
import ./pieces { Piece }
import ./search { could_weigh }
import ./trend { Shift, Trend }
import ./weights { Grams, Tolerance }

// `excess` is how far its latest weighing is above what it should weigh.
pub data HeavyBox { name: Text, excess: Grams }

pub data Shortage { piece: Piece, heavy_boxes: List<HeavyBox> }

pub data Restock { box: read GameBox, shortages: List<Shortage> }

// What a heavy box gained on one trip.
data Gain { heavy: HeavyBox, grams: Grams }

pub fn tips_for(cafe: Cafe, game: GameBox, trend: Trend, all: Shifts) -> Restock {
  from game

  var shortages = game.short_pieces().map(piece => Shortage { piece, heavy_boxes: [] })
  for shift in trend.shifts {
    step = shift.measured else continue
    if step >= 0 { continue }
    gains = gains_beside(game, shift, all.get(shift.night) else continue, cafe.tolerance)
    if gains.is_empty() { continue }

    held = could_still_be_out(game, shift)
    for edit shortage in shortages {
      piece = shortage.piece
      lacking = piece.full - game.recorded(piece)

      // The game may have lost other pieces on that trip too.
      most_lost =
        min(held.get(piece.name) else 0, (cafe.tolerance - step).units / piece.grams.units)
      for gain in gains {
        if could_weigh(piece.grams, lacking, gain.heavy.excess, cafe.tolerance)
            and could_weigh(piece.grams, most_lost, gain.grams, cafe.tolerance) {
          shortage.heavy_boxes.push(gain.heavy)
        }
      }
    }
  }

  for edit shortage in shortages {
    shortage.heavy_boxes.sort_by(heavy => unicode.name_key(heavy.name))
    shortage.heavy_boxes.dedup_by(heavy => heavy.name)
  }

  Restock { box: game, shortages }
}

// Returns what the game went out with on that trip, except for any piece of which it has had as
// many since it was settled. A loss that was put right is no evidence for a later one.
fn could_still_be_out(game: GameBox, loss: Shift) -> Counts {
  var held = contents_before(game, loss.start)
  end = (loss.settled_at else return held) + 1
  drop_restored(edit held, contents_before(game, end))
  for event in game.history[end..] {
    if event is :counted(count) { drop_restored(edit held, count.counts) }
  }

  held
}

fn drop_restored(edit held: Counts, later: Counts) {
  held.retain((piece, had) => not (later.get(piece) is some(has) and has >= had))
}

// Returns what the other heavy boxes gained at that trip's table or the next, and may still hold.
fn gains_beside(
  game: GameBox,
  loss: Shift,
  that_night: [BoxShift],
  tolerance: Tolerance,
) -> List<Gain> {
  here = loss.table else return []
  var gains = List<Gain>()
  for BoxShift { box, shift } in that_night {
    (some(there), some(grams)) = (shift.table, shift.measured) else continue
    if grams <= 0 or not shift.is_unsettled() or not are_neighbors(here, there) { continue }
    if box.name == game.name { continue }
    excess = excess_of(box, tolerance) else continue
    gains.push(Gain { heavy: HeavyBox { name: box.name, excess }, grams })
  }

  gains
}

// A box that has been counted since its latest weighing may have been put right.
fn excess_of(box: GameBox, tolerance: Tolerance) -> Grams? {
  some(:weighed(latest)) = box.history.last() else return none
  excess = latest.grams - box.expected
  if excess > tolerance { excess } else { none }
}
