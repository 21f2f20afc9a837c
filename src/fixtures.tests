// Games and dates that the tests share.
import time { Date }
import ./game_box { GameBox }
import ./pieces { Piece }

// Returns a night in January 2027.
pub fn night(day: Int) -> Date { Date.of(2027, 1, day) else panic("January has that day") }

pub fn catan() -> GameBox {
  list = [
    Piece { name: "die", grams: 4, full: 2, minimum: 2 },
    Piece { name: "road", grams: 1.5, full: 60, minimum: 56 },
    Piece { name: "robber", grams: 9, full: 1, minimum: 0 },
  ]

  GameBox.new("Catan", list, Map(), 1200, night(1))
}
