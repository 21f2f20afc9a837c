// Things that were found on the floor.
import time { Date }
import unicode
import ./game_box { GameBox, Table }
import ./pieces { Piece }
import ./weights { Grams, Tolerance, Weight }

pub type FindSize = Int where 1 <= it <= 1_000_000

pub data Find {
  number: Int,
  what: Text,
  grams: Weight,  // of all its pieces together
  table: Table?,  // the one that it was found nearest to, if that's known
  night: Date,
  pieces: FindSize = 1,
}

// The find weighs what its number of pieces would, at `each` apiece.
pub spec fn weighs_as(find: Find, each: Weight, tolerance: Tolerance) -> Bool {
  (each.units * find.pieces - find.grams.units).abs() <= tolerance.units
}

// Returns the game's pieces that a find could be, closest in weight first. If its description names
// some of those, the rest are left out.
pub fn Find.matches(self, box: GameBox, tolerance: Tolerance) -> List<Piece> {
  claim every piece in result {
    box.pieces.has(piece) and weighs_as(self, piece.grams, tolerance)
  }

  var alike = box.pieces.filter(piece => @error_as(piece) <= tolerance)
  if alike.any(piece => @names(piece)) { alike.retain(piece => @names(piece)) }
  alike.sort_by(piece => @error_as(piece))
  alike
}

fn Find.error_as(self, piece: Piece) -> Grams { (piece.grams * @pieces - @grams).abs() }

fn Find.names(self, piece: Piece) -> Bool {
  what = unicode.name_key(@what)
  name = unicode.name_key(piece.name)
  has_word(what, name) or has_word(what, "{name}s")
}

// Says whether the word is somewhere in the text with no letter or digit touching it.
fn has_word(text: Str, word: Str) -> Bool {
  var searched = 0
  while searched < text.size and text.bytes[searched..].find_bytes(word) is some(offset) {
    start = searched + offset
    if not is_in_word(text, start - 1) and not is_in_word(text, start + word.size) { return true }
    searched = start + 1
  }

  false
}

// Says whether that byte is part of a letter or a digit, or of an accent on one.
fn is_in_word(text: Str, at: Int) -> Bool {
  at >= 0
    and text.bytes.decode_char(unicode.grapheme_start(text, at)) is some((base, _))
    and (unicode.is_letter(base) or unicode.is_digit(base))
}
