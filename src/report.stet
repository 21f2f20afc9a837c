// The words that the program prints.
import ./cafe { Cafe }
import ./game_box { GameBox, Weighing }
import ./trend { trend_of }
import ./weights { Grams, Tolerance, shown }

fn lines(items: [Text]) -> Text { items.map(item => "{item}\n").join("") }

// Says what an unplayable box is short of.
fn shortage(box: GameBox) -> Text {
  box.pieces
    .filter(piece => box.recorded(piece) < piece.minimum)
    .map(piece => "{box.recorded(piece)} × {piece.name}, needs {piece.minimum}")
    .join("; ")
}

fn light_or_heavy(change: Grams) -> Text {
  if change < 0 { "{shown(-change)} light" } else { "{shown(change)} heavy" }
}

fn next_step(box: GameBox, tolerance: Tolerance) -> Str {
  match trend_of(box, tolerance).status {
    :settled => ""
    :weigh_again => " Weigh it again to be sure."
    :lasting(_) => " That's a lasting change."
  }
}

pub fn weighed(box: GameBox, weighing: Weighing, tolerance: Tolerance) -> Text {
  change = weighing.grams - box.expected
  verdict: Text = if change.abs() <= tolerance {
    "weighs right"
  } else {
    "is {light_or_heavy(change)}"
  }

  warning: Text = if box.is_playable() { "" } else { " Keep it off the shelf ({shortage(box)})." }
  "{box.name} {verdict}.{next_step(box, tolerance)}{warning}\n"
}

pub fn scale(cafe: Cafe) -> Text { "The scale's tolerance is {shown(cafe.tolerance)}.\n" }

pub fn counted(box: GameBox, tolerance: Tolerance) -> Text {
  place = if box.is_playable() { "on the shelf" } else { "off the shelf ({shortage(box)})" }
  "{box.name} should weigh {shown(box.expected)}, and is {place}.{next_step(box, tolerance)}\n"
}

pub fn shelf(cafe: Cafe) -> Text { lines(cafe.shelf()) }
