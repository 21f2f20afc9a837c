// Traces a box's pieces to the finds on the floor, by themselves or in piles.
import ./cafe { Cafe }
import ./finds { Find, weighs_as }
import ./game_box { GameBox, are_neighbors }
import ./leads { are_borne_out, are_in_order }
import ./parts { Part }
import ./pieces { Count, Piece }
import ./trend { Trend }
import ./trips { Trip }
import ./weights { Grams }

// A find by itself is offered as at most this many kinds of piece.
const max_kinds_per_find = 3

// A find that may have come from a box, and the pieces of that box that it could be.
data Clue { find: read Find, pieces: List<Piece> }

spec fn are_clues(cafe: Cafe, box: GameBox, clues: [Clue]) -> Bool {
  every clue in clues {
    cafe.finds.has(clue.find) and every piece in clue.pieces {
      box.pieces.has(piece)
        and clue.find.pieces <= box.recorded(piece)
        and weighs_as(clue.find, piece.grams, cafe.tolerance)
    }
  }
}

// Returns the box's pieces that may be among the finds.
pub fn leads_for(cafe: Cafe, box: GameBox, trend: Trend) -> List<List<Part>> {
  claim are_borne_out(cafe, box, result)

  var clues = List<Clue>()
  for find in cafe.finds {
    invariant are_clues(cafe, box, clues)

    if not trend.trips.any(trip => could_have_dropped(trip, find)) { continue }
    held = find.matches(box, cafe.tolerance)
      .filter(piece => box.recorded(piece) >= find.pieces)
      .sorted_by(piece => trend.counted.has(piece.name))
    clues.push(Clue { find, pieces: held })
  }

  clues.sort_by(clue => clue.find.number)

  var leads = List<List<Part>>()
  if trend.status is :lasting(change) and change < 0 {
    for piece in box.pieces {
      invariant are_clues(cafe, box, clues) and are_borne_out(cafe, box, leads)

      pile = gather(clues, piece, box.recorded(piece), cafe.tolerance - change)
      if pile.size < 2 { continue }
      leads.push(lead_of(piece, pile))
      for edit clue in clues {
        if pile.has(clue.find) { clue.pieces.retain(other => other != piece) }
      }
    }
  }

  for clue in clues {
    invariant are_borne_out(cafe, box, leads)

    for piece in clue.pieces.first_items(max_kinds_per_find) {
      invariant are_borne_out(cafe, box, leads)

      leads.push(lead_of(piece, [clue.find]))
    }
  }

  // A hint with two leads names them in this order.
  leads.sort_by(lead => lead[0].finds()[0].number)
  leads
}

// Returns the finds that could be this piece, skipping any that would make too many or too much.
fn gather(clues: [Clue], piece: Piece, max_count: Count, max_grams: Grams) -> List<Find> {
  claim every find in result {
    any clue in clues { clue.find == find and clue.pieces.has(piece) }
  }

  claim are_in_order(result) and result.sum(find => find.pieces) <= max_count

  var pile = List<Find>(), count = 0
  for clue in clues {
    invariant count == pile.sum(find => find.pieces) and count <= max_count and are_in_order(pile)

    if not clue.pieces.has(piece) { continue }

    // Records that were edited by hand could list a find twice.
    if pile.last() is some(last) and last.number >= clue.find.number { continue }
    total = count + clue.find.pieces
    if total > max_count or piece.grams * total > max_grams { continue }
    pile.push(clue.find)
    count = total
  }

  pile
}

fn lead_of(piece: Piece, finds: [Find]) -> List<Part> {
  count = Count(finds.sum(find => find.pieces))
  [Part { piece: piece.name, grams: piece.grams, fate: :on_floor(finds), count }]
}

// A piece can lie under a table for days. A table that wasn't noted could be any.
fn could_have_dropped(trip: Trip, find: Find) -> Bool {
  is_near = match (trip.table, find.table) {
    (some(played), some(found)) => are_neighbors(played, found)
    else => true
  }

  trip.is_unsettled() and trip.change_from_record < 0 and trip.night <= find.night and is_near
}
