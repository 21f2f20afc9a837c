// A game's list of pieces, and how it's read from a CSV file.
import csv
import unicode
import ./refusal { Refusal }
import ./weights { Weight }

// The upper limit is far above any board game, and keeps the arithmetic from overflowing.
pub type Count = Int where 0 <= it <= 1_000_000

// One kind of piece. `grams` is what one of them weighs, `full` is how many a complete game has,
// and `minimum` is how many it takes to play.
pub data Piece { name: Text, grams: Weight, full: Count, minimum: Count }

Piece is csv.Csv { name as "piece" }

// Returns a name for a box, a piece or a find, without the spaces around it.
pub fn checked_name(typed: Str) -> Text {
  name = unicode.trim(typed)
  if name.is_empty() { fail Refusal { message: "a name can't be blank" } }
  if name.chars.any(character => character.is_unsafe_to_print() or character is '\t' | '\n') {
    fail Refusal { message: "a name can't have control characters" }
  }

  name
}

pub fn find_named(pieces: [Piece], typed: Str) -> read Piece? {
  key = unicode.name_key(typed)
  pieces.first_where(piece => unicode.name_key(piece.name) == key)
}

pub fn parse_list(text: Str) -> List<Piece> {
  rows = csv.decode<Piece>(text, ',', csv.RecordOptions { trim_cells: true }) catch e {
    fail Refusal { message: "the piece list can't be read: {e}" }
  }

  if rows.is_empty() { fail Refusal { message: "the piece list has no pieces" } }

  var pieces = List<Piece>(), keys = Set<Text>()
  for row in rows {
    name = checked_name(row.name)
    if not keys.add(unicode.name_key(name)) {
      fail Refusal { message: "the piece list has {name} twice" }
    }

    if row.minimum > row.full {
      fail Refusal { message: "the minimum for {name} is more than a full game has" }
    }

    pieces.push(Piece { ..row, name })
  }

  pieces
}
