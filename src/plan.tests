import ./fixtures { count_piece, new_cafe, weigh_twice }
import ./pieces { Count }
import ./weights { Weight }

test "a game that may have just become unplayable is first, and then the largest change" {
  // A road has gone. Catan needs 56, so with 55 it was already off the shelf.
  (roads, is_first) = each((Count(57), false), (Count(56), true), (Count(55), false))
  var cafe = new_cafe()
  count_piece(edit cafe, "Catan", 2, "road", roads)
  weigh_twice(edit cafe, "Catan", 2, 1, Weight(cafe.box("Catan").expected - 1.5))
  weigh_twice(edit cafe, "Azul", 2, 5, 896.7)
  weigh_twice(edit cafe, "Sagrada", 2, 9, 893.4)
  order = plan_for(cafe).suspects.map(suspect => suspect.box.name).join(" ")
  expect order == if is_first { "Catan Sagrada Azul" } else { "Sagrada Azul Catan" }
}
