// Which strays are traced between two boxes.
import ./fixtures { Offset, count_piece, new_cafe, night, simple_catan, weigh_twice }
import ./game_box { Table }
import ./pieces { Count }
import ./shorthand { evidence, hints }
import ./weights { Grams, Weight }

test "a gain only matches on the same night, at the same table or the next" {
  table: Table? = each(none, 1, 2, 3, 4, 5)
  day = each(1, 2, 3)
  var cafe = new_cafe()
  weigh_twice(edit cafe, "Catan", 2, 3, 1196)
  weigh_twice(edit cafe, "Azul", day, table, 904)
  if day == 2 and table is some(2..=4) {
    expect hints(cafe, "Catan") == ["die>Azul"] and hints(cafe, "Azul") == ["die<Catan"]
  } else {
    expect hints(cafe, "Catan") == ["-die"] and hints(cafe, "Azul").is_empty()
  }
}

test "a stray has to fit both boxes' changes" {
  (grams, hint) =
    each((Weight(904.2), "die>Azul"), (Weight(904.202), "-die"), (Weight(896), "-die"))
  var cafe = new_cafe()
  weigh_twice(edit cafe, "Catan", 2, 3, 1196.2)
  weigh_twice(edit cafe, "Azul", 2, 3, grams)
  expect hints(cafe, "Catan") == [hint]
}

test "a stray is traced at the very edge of the tolerance, though the mean is half a milligram" {
  (loss, gain) = each((Grams(3.8), Grams(4.199)), (Grams(3.801), Grams(4.2)))
  var cafe = new_cafe()
  weigh_twice(edit cafe, "Catan", 2, 3, Weight(-loss + 1200))
  weigh_twice(edit cafe, "Azul", 2, 3, Weight(gain + 900))
  expect hints(cafe, "Catan") == ["die>Azul"] and hints(cafe, "Azul") == ["die<Catan"]
}

test "nobody is sent to a box that has weighed right since" {
  var cafe = new_cafe()
  weigh_twice(edit cafe, "Catan", 2, 3, 1196)
  weigh_twice(edit cafe, "Azul", 2, 3, 904)
  weigh_twice(edit cafe, "Azul", 3, 7, 900)
  expect hints(cafe, "Catan") == ["-die"]
}

test "a stray is found on top of earlier losses in both boxes" {
  var cafe = new_cafe()
  weigh_twice(edit cafe, "Catan", 2, 1, 1198.5)
  weigh_twice(edit cafe, "Azul", 2, 8, 896.7)
  weigh_twice(edit cafe, "Catan", 3, 3, 1189.5)
  weigh_twice(edit cafe, "Azul", 3, 4, 905.7)
  expect hints(cafe, "Catan") == ["robber>Azul -road", "6×road>Azul -road"]
  expect hints(cafe, "Azul") == ["robber<Catan -tile", "6×road<Catan -tile"]
}

test "a stray is found in a box that's still light" {
  var cafe = new_cafe()
  weigh_twice(edit cafe, "Azul", 2, 8, 893.4)
  weigh_twice(edit cafe, "Catan", 3, 3, 1196)
  weigh_twice(edit cafe, "Azul", 3, 4, 897.4)
  expect hints(cafe, "Catan") == ["die>Azul"]
  expect hints(cafe, "Azul") == ["die<Catan -tile -tile"]
}

test "a stray or a find is traced to a box that's still heavy" {
  var cafe = new_cafe()
  weigh_twice(edit cafe, "Catan", 2, 8, 1191)
  weigh_twice(edit cafe, "Azul", 2, 8, 909)
  weigh_twice(edit cafe, "Azul", 3, 3, 905.7)
  weigh_twice(edit cafe, "Sagrada", 3, 4, 903.3)
  expect hints(cafe, "Sagrada") == ["tile<Azul"]
  _ = cafe.add_find("tile", 3.3, 3, night(3))
  expect hints(cafe, "Azul")
    == ["robber<Catan tile>Sagrada", "robber<Catan tile#1", "6×road<Catan tile>Sagrada"]
}

test "however far off two boxes have been, a piece that leaves one is traced" (
  past: List<(Offset, Offset)>,
) {
  piece = each(simple_catan().pieces)
  var cafe = new_cafe()
  for (catan_offset, azul_offset) in past {
    weigh_twice(edit cafe, "Catan", 2, 10, Weight(1200 + catan_offset))
    weigh_twice(edit cafe, "Azul", 2, 20, Weight(900 + azul_offset))
  }

  (catan_offset, azul_offset) = past.last() else (0, 0)
  catan_grams = Weight(Weight(1200 + catan_offset) - piece.grams)
  azul_grams = Weight(Weight(900 + azul_offset) + piece.grams)
  weigh_twice(edit cafe, "Catan", 3, 3, catan_grams)
  weigh_twice(edit cafe, "Azul", 3, 4, azul_grams)
  _ = cafe.add_find("cube", piece.grams, 3, night(3))

  // A box that now weighs right is taken to have been put right.
  expect evidence(cafe, "Catan").has("{piece.name}#1") == (catan_grams != 1200)
  are_off = catan_grams != 1200 and azul_grams != 900
  expect evidence(cafe, "Catan").has("{piece.name}>Azul") == are_off
  expect evidence(cafe, "Azul").has("{piece.name}<Catan") == are_off
}

test "a stray handful is no more than the box went out with" {
  (roads, is_traced) = each((Count(7), true), (Count(6), false))
  var cafe = new_cafe()
  count_piece(edit cafe, "Catan", 2, "road", roads)
  weigh_twice(edit cafe, "Catan", 2, 9, cafe.box("Catan").expected)
  weigh_twice(edit cafe, "Catan", 3, 3, Weight(cafe.box("Catan").expected - 10.5))
  weigh_twice(edit cafe, "Azul", 3, 4, 910.5)
  expect hints(cafe, "Catan").has("7×road>Azul") == is_traced
  expect hints(cafe, "Azul").has("7×road<Catan") == is_traced
}

test "a stray is still named once its own box has been counted without it" {
  var cafe = new_cafe()
  weigh_twice(edit cafe, "Catan", 2, 3, 1191)
  weigh_twice(edit cafe, "Azul", 2, 3, 909)
  count_piece(edit cafe, "Catan", 2, "robber", 0)
  expect hints(cafe, "Azul") == ["robber<Catan", "6×road<Catan"]
}

test "a box can't have lost a piece that it went out without" {
  var cafe = new_cafe()
  count_piece(edit cafe, "Catan", 2, "robber", 0)
  weigh_twice(edit cafe, "Catan", 2, 9, 1191)
  weigh_twice(edit cafe, "Catan", 3, 3, 1182)
  weigh_twice(edit cafe, "Azul", 3, 4, 909)
  expect hints(cafe, "Azul") == ["6×road<Catan"]

  // Nor can it have lost the one that it's given afterward.
  count_piece(edit cafe, "Catan", 3, "robber", 1)
  weigh_twice(edit cafe, "Catan", 3, none, 1191)
  expect hints(cafe, "Catan") == ["6×road>Azul", "-robber"]
}
