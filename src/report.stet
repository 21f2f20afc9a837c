// The words that the program prints.
import ./cafe { Cafe }
import ./game_box { GameBox }
import ./weights { shown }

fn lines(items: [Text]) -> Text { items.map(item => "{item}\n").join("") }

// Says what an unplayable box is short of.
fn shortage(box: GameBox) -> Text {
  box.pieces
    .filter(piece => box.recorded(piece) < piece.minimum)
    .map(piece => "{box.recorded(piece)} × {piece.name}, needs {piece.minimum}")
    .join("; ")
}

pub fn counted(box: GameBox) -> Text {
  place = if box.is_playable() { "on the shelf" } else { "off the shelf ({shortage(box)})" }
  "{box.name} should weigh {shown(box.expected)}, and is {place}.\n"
}

pub fn shelf(cafe: Cafe) -> Text { lines(cafe.shelf()) }
