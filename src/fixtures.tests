// The games, dates and steps that the tests share.
import time { Date }
import ./cafe { Cafe, Tally }
import ./game_box { GameBox, Table, Weighing }
import ./pieces { Count, Piece }
import ./weights { Weight }

// Returns a night in January 2027.
pub fn night(day: Int) -> Date { Date.of(2027, 1, day) else panic("January has that day") }

pub fn catan() -> GameBox {
  list = [
    Piece { name: "die", grams: 4, full: 2, minimum: 2 },
    Piece { name: "road", grams: 1.5, full: 60, minimum: 56 },
    Piece { name: "robber", grams: 9, full: 1, minimum: 0 },
  ]

  GameBox.new("Catan", list, Map(), 1200, night(1))
}

// Catan weighs 1200 g, and the others 900 g.
pub fn new_cafe() -> Cafe {
  var cafe = Cafe.new()
  cafe.set_tolerance(0.2)
  cafe.add("Catan", catan().pieces, [], 1200, night(1))
  for name in ["Azul", "Sagrada"] {
    cafe.add(name, [Piece { name: "tile", grams: 3.3, full: 100, minimum: 90 }], [], 900, night(1))
  }

  cafe
}

pub fn weigh_once(edit cafe: Cafe, name: Str, day: Int, table: Table?, grams: Weight) {
  cafe.weigh(name, Weighing { night: night(day), table, grams })
}

// Weighs a box as it comes back and again at once, so that any change is a lasting one.
pub fn weigh_twice(edit cafe: Cafe, name: Str, day: Int, table: Table?, grams: Weight) {
  weigh_once(edit cafe, name, day, table, grams)
  weigh_once(edit cafe, name, day, none, grams)
}

pub fn count_piece(edit cafe: Cafe, name: Str, day: Int, piece: Str, count: Count) {
  cafe.count(name, [Tally { piece, count }], none, night(day))
}
