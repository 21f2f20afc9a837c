// The games, dates and steps that the tests share.
import time { Date }
import ./cafe { Cafe, Tally }
import ./game_box { GameBox, Table, Weighing }
import ./pieces { Count, Piece }
import ./weights { Weight }

// Generated values come from small ranges, so that weights and tables often match.
pub type Offset = Int where -12 <= it <= 12  // grams from what a box should weigh
pub type Few = Int where 0 <= it <= 2
pub type Seat = Int where 1 <= it <= 6  // a table's number

// Returns a night in January 2027.
pub fn night(day: Int) -> Date { Date.of(2027, 1, day) else panic("January has that day") }

// Most tests use this Catan, whose three round weights let a reader work out every hint by hand.
// The one in examples/ has six kinds of piece and a 4.1 g die. It's for the cases that README.md or
// a ticket gave, and for those that need many sets of pieces to weigh about the same.
pub const simple_catan_csv = "piece,grams,full,minimum\ndie,4,2,2\nroad,1.5,60,56\nrobber,9,1,0\n"

const simple_catan_pieces: List<Piece> = pieces.parse_list(simple_catan_csv)

pub fn simple_catan() -> GameBox {
  GameBox.new("Catan", simple_catan_pieces, Map(), 1200, night(1))
}

// Catan weighs 1200 g, and the others 900 g.
pub fn new_cafe() -> Cafe {
  var cafe = Cafe.new()
  cafe.set_tolerance(0.2)
  cafe.add("Catan", simple_catan_pieces, [], 1200, night(1))
  for name in ["Azul", "Sagrada"] {
    cafe.add(name, [Piece { name: "tile", grams: 3.3, full: 100, minimum: 90 }], [], 900, night(1))
  }

  cafe
}

pub fn weigh_once(edit cafe: Cafe, name: Str, day: Int, table: Table?, grams: Weight) {
  cafe.weigh(name, Weighing { night: night(day), table, grams })
}

// Weighs a box as it comes back and again at once, so that any change is a lasting one.
pub fn weigh_twice(edit cafe: Cafe, name: Str, day: Int, table: Table?, grams: Weight) {
  weigh_once(edit cafe, name, day, table, grams)
  weigh_once(edit cafe, name, day, none, grams)
}

pub fn count_piece(edit cafe: Cafe, name: Str, day: Int, piece: Str, count: Count) {
  cafe.count(name, [Tally { piece, count }], none, night(day))
}
