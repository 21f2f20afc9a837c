// Things that were found on the floor.
import time { Date }
import unicode
import ./game_box { GameBox, Table }
import ./pieces { Piece }
import ./weights { Tolerance, Weight }

// `table` is the one that it was found nearest to, if that's known.
pub data Find { number: Int, what: Text, grams: Weight, table: Table?, night: Date }

// Returns the game's pieces that a find could be, closest in weight first. If its description names
// some of those, the rest are left out.
pub fn Find.matches(self, box: GameBox, tolerance: Tolerance) -> List<Piece> {
  claim every piece in result {
    box.pieces.has(piece) and (piece.grams.units - @grams.units).abs() <= tolerance.units
  }

  var alike = box.pieces.filter(piece => (piece.grams - @grams).abs() <= tolerance)
  if alike.any(piece => @names(piece)) { alike.retain(piece => @names(piece)) }
  alike.sort_by(piece => (piece.grams - @grams).abs())
  alike
}

fn Find.names(self, piece: Piece) -> Bool {
  " {unicode.name_key(@what)} ".contains(" {unicode.name_key(piece.name)} ")
}
