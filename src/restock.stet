// Points a game that's off the shelf to the finds and the heavy boxes that may have its pieces.
import time { Date }
import unicode
import ./cafe { Cafe }
import ./finds { Find }
import ./game_box { Counts, GameBox, Table, are_neighbors }
import ./history { made_trip, recorded_at }
import ./nights { TripsByNight, are_from }
import ./pieces { Piece }
import ./search { could_weigh, weigh_about }
import ./trend { Trend, is_latest_change }
import ./trips { Trip, are_trips_of }
import ./weights { Grams, Tolerance }

// `excess` is how far its latest weighing is above what it should weigh.
pub data HeavyBox { name: Text, excess: Grams }

pub data Shortage { piece: Piece, finds: List<read Find> = [], heavy_boxes: List<HeavyBox> = [] }

pub data Restock { box: read GameBox, shortages: List<Shortage> }

// What a heavy box gained on one trip.
data Gain { heavy: HeavyBox, grams: Grams }

// The box hasn't been counted since its latest weighing, which was that much too heavy.
spec fn is_heavy_by(box: GameBox, excess: Grams, tolerance: Tolerance) -> Bool {
  is_latest_change(box, excess) and excess > tolerance
}

spec fn weighs_as_lacking(game: GameBox, piece: Piece, grams: Grams, tolerance: Tolerance) -> Bool {
  any count in 1..=piece.full - (game.contents.get(piece.name) else 0) {
    weigh_about(count, piece.grams, grams, tolerance)
  }
}

spec fn gained_beside(
  box: GameBox,
  night: Date,
  table: Table,
  gain: Grams,
  tolerance: Tolerance,
) -> Bool {
  gain > 0 and any there: Table {
    table - 1 <= there <= table + 1
      and any start in 0..box.history.size { made_trip(box, start, night, there, gain, tolerance) }
  }
}

// The game went out with some of that piece and lost at least their weight. On the same night, at
// the same table or the next, the other box gained their weight.
spec fn may_have_taken(other: GameBox, game: GameBox, piece: Piece, tolerance: Tolerance) -> Bool {
  any start in 0..game.history.size {
    any night: Date {
      any table: Table {
        any change: Grams {
          made_trip(game, start, night, table, change, tolerance)
            and change < 0
            and any gain: Grams {
              gained_beside(other, night, table, gain, tolerance)
                and any count in 1..=recorded_at(game, start, piece.name) {
                  weigh_about(count, piece.grams, gain, tolerance)
                    and count * piece.grams.units <= tolerance.units - change.units
                }
            }
        }
      }
    }
  }
}

spec fn is_worth_trying(cafe: Cafe, game: GameBox, piece: Piece, heavy: HeavyBox) -> Bool {
  heavy.name != game.name
    and weighs_as_lacking(game, piece, heavy.excess, cafe.tolerance)
    and any _, other in cafe.boxes {
      other.name == heavy.name
        and is_heavy_by(other, heavy.excess, cafe.tolerance)
        and may_have_taken(other, game, piece, cafe.tolerance)
    }
}

pub spec fn are_sound(cafe: Cafe, game: GameBox, shortages: [Shortage]) -> Bool {
  every shortage in shortages {
    game.pieces.has(shortage.piece)
      and every heavy in shortage.heavy_boxes { is_worth_trying(cafe, game, shortage.piece, heavy) }
  }
}

pub fn tips_for(cafe: Cafe, game: GameBox, trend: Trend, all: TripsByNight) -> Restock {
  from cafe, game
  proved require are_trips_of(game, trend.trips, cafe.tolerance), are_from(cafe, all)
  claim identical(result.box, game) and are_sound(cafe, game, result.shortages)

  var shortages = shortages_with_finds(cafe, game)
  for trip in trend.trips {
    invariant are_sound(cafe, game, shortages)

    change = trip.measured_change else continue
    if change >= 0 { continue }
    gains = gains_beside(cafe, trip, all)
    if gains.is_empty() { continue }

    held = could_still_be_out(trip)
    for edit shortage in shortages {
      invariant are_sound(cafe, game, shortages)

      piece = shortage.piece
      lacking = piece.full - game.recorded(piece)

      // The game may have lost other pieces on that trip too.
      most_lost =
        min(held.get(piece.name) else 0, (cafe.tolerance - change).units / piece.grams.units)
      for gain in gains {
        invariant shortage.piece == piece
        invariant every heavy in shortage.heavy_boxes { is_worth_trying(cafe, game, piece, heavy) }

        if could_weigh(piece.grams, lacking, gain.heavy.excess, cafe.tolerance)
            and could_weigh(piece.grams, most_lost, gain.grams, cafe.tolerance) {
          prove is_worth_trying(cafe, game, piece, gain.heavy)
          shortage.heavy_boxes.push(gain.heavy)
        }
      }
    }
  }

  for edit shortage in shortages {
    invariant are_sound(cafe, game, shortages)

    shortage.heavy_boxes.sort_by(heavy => unicode.name_key(heavy.name))
    shortage.heavy_boxes.dedup_by(heavy => heavy.name)
  }

  Restock { box: game, shortages }
}

// A find is offered for any short piece that it matches, wherever and whenever it turned up.
fn shortages_with_finds(cafe: Cafe, game: GameBox) -> List<Shortage> {
  claim every shortage in result {
    game.pieces.has(shortage.piece) and shortage.heavy_boxes.is_empty()
  }

  var shortages = game.short_pieces().map(piece => Shortage { piece })
  for find in cafe.finds {
    alike = find.matches(game, cafe.tolerance)
    for edit shortage in shortages {
      if alike.has(shortage.piece) { shortage.finds.push(find) }
    }
  }

  shortages
}

// Returns what the game went out with on that trip, except for any piece of which it has had as
// many since it was settled. A loss that was put right is no evidence for a later one.
fn could_still_be_out(loss: Trip) -> Counts {
  claim every piece: Text {
    (result.get(piece) else 0) <= recorded_at(loss.box, loss.start, piece)
  }

  game = loss.box
  var held = game.contents_before(loss.start)
  settled_at = loss.settled_at else return held
  var latest = game.contents_before(settled_at)  // the numbers that haven't been compared yet
  for at in settled_at..game.history.size {
    if game.history[at] is :counted(count) {
      for piece, number in count.counts { latest[piece] = number }
    }

    if latest.is_empty() or game.has_recount_after(at) { continue }
    held.retain((piece, had) => not (latest.get(piece) is some(has) and has >= had))
    latest.clear()
  }

  held
}

spec fn is_gain_beside(cafe: Cafe, loss: Trip, gain: Gain) -> Bool {
  gain.heavy.name != loss.box.name and loss.table is some(table) and any _, other in cafe.boxes {
    other.name == gain.heavy.name
      and is_heavy_by(other, gain.heavy.excess, cafe.tolerance)
      and gained_beside(other, loss.night, table, gain.grams, cafe.tolerance)
  }
}

// Returns what the other heavy boxes gained at that trip's table or the next, and may still hold.
fn gains_beside(cafe: Cafe, loss: Trip, all: TripsByNight) -> List<Gain> {
  proved require are_from(cafe, all)
  claim every gain in result { is_gain_beside(cafe, loss, gain) }

  here = loss.table else return []
  var gains = List<Gain>()
  for trip in all.get(loss.night) else return [] {
    (some(there), some(grams)) = (trip.table, trip.measured_change) else continue
    if grams <= 0 or not trip.is_unsettled() or not are_neighbors(here, there) { continue }
    if trip.box.name == loss.box.name or trip.night != loss.night { continue }
    excess = excess_of(trip.box, cafe.tolerance) else continue
    gains.push(Gain { heavy: HeavyBox { name: trip.box.name, excess }, grams })
  }

  gains
}

// A box that has been counted since its latest weighing may have been put right.
fn excess_of(box: GameBox, tolerance: Tolerance) -> Grams? {
  some(:weighed(latest)) = box.history.last() else return none
  excess = latest.grams - box.expected
  if excess > tolerance { excess } else { none }
}
