// How leads and guesses are put together in one hint.
import ./cafe { Cafe }
import ./fixtures { Seat, count_piece, new_cafe, night, simple_catan, weigh_twice }
import ./game_box { Table }
import ./pieces { Count }
import ./report
import ./shorthand { evidence, hints }
import ./weights { Weight }

test "a piece that's recorded as gone can't go missing again" {
  var cafe = new_cafe()
  count_piece(edit cafe, "Catan", 1, "robber", 0)
  weigh_twice(edit cafe, "Catan", 2, 3, 1182)
  weigh_twice(edit cafe, "Azul", 2, 3, 909)
  expect hints(cafe, "Catan") == ["-6×road"]  // They weigh the same as the robber.
}

test "a handful can be missing beside a stray or a find, and be a stray beside other pieces" {
  var cafe = new_cafe()
  weigh_twice(edit cafe, "Catan", 2, 3, 1196)
  weigh_twice(edit cafe, "Azul", 2, 4, 904)
  _ = cafe.add_find("cube", 4, 3, night(2))
  weigh_twice(edit cafe, "Catan", 3, 9, 1185.5)
  expect hints(cafe, "Catan")
    == ["die>Azul -road -robber", "die#1 -road -robber", "die>Azul -7×road"]

  weigh_twice(edit cafe, "Sagrada", 3, 10, 910.5)
  expect evidence(cafe, "Catan").has("7×road>Sagrada")
  expect hints(cafe, "Sagrada") == ["road<Catan robber<Catan", "7×road<Catan"]
}

test "a stray and a find can rest on the same trip" {
  var cafe = new_cafe()
  weigh_twice(edit cafe, "Catan", 2, 3, 1196)
  weigh_twice(edit cafe, "Azul", 2, 4, 904)
  _ = cafe.add_find("cube", 4, 3, night(2))
  weigh_twice(edit cafe, "Catan", 2, 9, 1192)
  expect hints(cafe, "Catan") == ["die>Azul die#1"]
}

test "a box can hold strays from two games" {
  var cafe = new_cafe()
  weigh_twice(edit cafe, "Catan", 2, 3, 1196)
  weigh_twice(edit cafe, "Azul", 2, 3, 904)
  weigh_twice(edit cafe, "Sagrada", 3, 5, 896.7)
  weigh_twice(edit cafe, "Azul", 3, 6, 907.3)
  expect hints(cafe, "Azul") == ["die<Catan tile<Sagrada"]
}

test "two games' pieces of one name aren't added together" {
  var cafe = new_cafe()
  cafe.add("Copy", simple_catan().pieces, [], 1200, night(1))
  for day, name in ["Catan", "Copy"] {
    weigh_twice(edit cafe, name, day + 2, 3, 1191)
    weigh_twice(edit cafe, "Azul", day + 2, 4, Weight(909 + 9 * day))
  }

  expect hints(cafe, "Azul")[0] == "robber<Catan robber<Copy"
}

test "two handfuls from one game are no more than it went out with on one of the trips" {
  first = each(Count(13), Count(14))
  second = each(Count(13), Count(14))
  var cafe = new_cafe()
  for day, roads in [first, second] {
    count_piece(edit cafe, "Catan", 2, "road", roads)
    going_out = cafe.box("Catan").expected
    weigh_twice(edit cafe, "Catan", day + 2, 9, going_out)
    weigh_twice(edit cafe, "Catan", day + 2, 3, Weight(going_out - 10.5))
    weigh_twice(edit cafe, "Azul", day + 2, 4, if day == 0 { 910.5 } else { 921 })
  }

  expect hints(cafe, "Azul").has("7×road<Catan 7×road<Catan") == (max(first, second) == 14)
}

test "one gain isn't put down to both of the boxes beside it" {
  var cafe = new_cafe()
  weigh_twice(edit cafe, "Catan", 2, 3, 1203.3)
  weigh_twice(edit cafe, "Azul", 2, 2, 896.7)
  weigh_twice(edit cafe, "Sagrada", 2, 4, 896.7)
  weigh_twice(edit cafe, "Catan", 2, 9, 1206.6)
  expect hints(cafe, "Catan").is_empty()
}

test "a gain beside two of a box's trips is used once, in one hint" {
  var cafe = new_cafe()
  weigh_twice(edit cafe, "Catan", 2, 3, 1196)
  weigh_twice(edit cafe, "Catan", 2, 5, 1192)
  weigh_twice(edit cafe, "Azul", 2, 4, 904)
  expect hints(cafe, "Catan") == ["die>Azul -die"]
}

test "two strays share a hint just if the box passed each of them on a different trip" (
  first: Seat,
  second: Seat,
  azul_table: Seat,
  sagrada_table: Seat,
  is_heavy: Bool,
) {
  step: Grams = if is_heavy { 3.3 } else { -4 }
  var cafe = new_cafe()
  weigh_twice(edit cafe, "Catan", 2, first, Weight(step + 1200))
  weigh_twice(edit cafe, "Catan", 2, second, Weight(step + step + 1200))
  weigh_twice(edit cafe, "Azul", 2, azul_table, Weight(-step + 900))
  weigh_twice(edit cafe, "Sagrada", 2, sagrada_table, Weight(-step + 900))

  passed_both = first != second
    and [(first, second), (second, first)].any(
      ((one, other)) => (one - azul_table).abs() <= 1 and (other - sagrada_table).abs() <= 1
    )

  naming_both =
    hints(cafe, "Catan").count(hint => hint.contains("Azul") and hint.contains("Sagrada"))
  expect naming_both == if passed_both { 1 } else { 0 }
}

// Catan is beside Azul at table 3, goes away, and is beside it again at that table.
fn met_twice(first: Int, second: Int, table: Table) -> Cafe {
  var cafe = new_cafe()
  cafe.set_tolerance(0.5)
  weigh_twice(edit cafe, "Catan", 2, 3, Weight(1200 - first))
  weigh_twice(edit cafe, "Azul", 2, 3, Weight(900 + first))
  weigh_twice(edit cafe, "Catan", 2, 9, Weight(1200 - first))
  weigh_twice(edit cafe, "Catan", 2, table, Weight(1200 - first - second))
  weigh_twice(edit cafe, "Azul", 2, 4, Weight(900 + first + second))
  cafe
}

test "two meetings at one table give the same best hint as at two tables, and repeat none" {
  first = each(-13..=13)
  second = each(-13..=13)
  if first + second == 0 { return }
  cafe = met_twice(first, second, 3)
  expect hints(cafe, "Azul").first() == hints(met_twice(first, second, 4), "Azul").first()
  lines = report.tonight(cafe, 5).lines().filter(line => line.contains("Catan (which"))
  expect Set.of(lines).size == lines.size
}

test "two trips that look alike are more evidence than one of them" {
  var cafe = new_cafe()
  weigh_twice(edit cafe, "Azul", 2, 3, 896.7)
  weigh_twice(edit cafe, "Catan", 2, 3, 1203.3)
  weigh_twice(edit cafe, "Sagrada", 2, 2, 903.3)
  weigh_twice(edit cafe, "Catan", 2, 9, 1203.3)
  weigh_twice(edit cafe, "Azul", 2, 4, 893.4)
  weigh_twice(edit cafe, "Catan", 2, 3, 1206.6)
  expect hints(cafe, "Azul").sorted() == ["tile>Catan tile>Catan", "tile>Sagrada tile>Catan"]
}
