// Things that were found on the floor.
import time { Date }
import unicode
import ./game_box { Table }
import ./pieces { Piece }
import ./weights { Tolerance, Weight }

// `table` is the one that it was found nearest to, if that's known.
pub data Find { number: Int, what: Text, grams: Weight, table: Table?, night: Date }

const max_matches = 3

// Returns the pieces that a find could be, closest in weight first. If its description names some
// of those, the rest are left out.
pub fn Find.matches(self, candidates: [Piece], tolerance: Tolerance) -> List<Piece> {
  claim every piece in result {
    candidates.has(piece) and (piece.grams.units - @grams.units).abs() <= tolerance.units
  }

  var alike = candidates.filter(piece => (piece.grams - @grams).abs() <= tolerance)
  if alike.any(piece => @names(piece)) { alike.retain(piece => @names(piece)) }
  alike.sort_by(piece => (piece.grams - @grams).abs())
  alike.truncate(max_matches)
  alike
}

fn Find.names(self, piece: Piece) -> Bool {
  " {unicode.name_key(@what)} ".contains(" {unicode.name_key(piece.name)} ")
}
