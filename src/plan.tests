import ./fixtures { Few, Offset, Seat, count_piece, new_cafe, night, weigh_once, weigh_twice }
import ./game_box { Table }
import ./pieces { Count }
import ./report
import ./shorthand { evidence, hints }
import ./weights { Weight }

test "a gain from before a count isn't blamed on the next trip" {
  var cafe = new_cafe()
  weigh_twice(edit cafe, "Azul", 2, 9, 904)
  count_piece(edit cafe, "Azul", 2, "tile", 100)
  weigh_twice(edit cafe, "Azul", 3, 4, 904)
  weigh_twice(edit cafe, "Catan", 3, 3, 1196)
  expect hints(cafe, "Catan") == ["-die"] and hints(cafe, "Azul").is_empty()
}

test "a loss from before a count isn't blamed on the next trip" {
  var cafe = new_cafe()
  weigh_twice(edit cafe, "Catan", 2, 9, 1196)
  count_piece(edit cafe, "Catan", 2, "robber", 1)
  weigh_twice(edit cafe, "Catan", 3, 3, 1196)
  weigh_twice(edit cafe, "Azul", 3, 4, 904)
  expect hints(cafe, "Catan") == ["-die"] and hints(cafe, "Azul").is_empty()

  // It's still light, so a find still counts.
  _ = cafe.add_find("cube", 4, 3, night(3))
  expect hints(cafe, "Catan") == ["die#1"]
}

test "a count that lowers a box's record isn't a gain" {
  var cafe = new_cafe()
  count_piece(edit cafe, "Catan", 2, "die", 1)
  count_piece(edit cafe, "Catan", 2, "road", 58)
  count_piece(edit cafe, "Catan", 2, "die", 2)
  weigh_twice(edit cafe, "Catan", 3, 3, 1200.1)
  weigh_twice(edit cafe, "Azul", 3, 4, 896.8)
  expect hints(cafe, "Azul") == ["-tile"]
}

test "a gain that was already there, within the tolerance, isn't part of a stray" {
  var cafe = new_cafe()
  cafe.set_tolerance(1)
  weigh_twice(edit cafe, "Azul", 2, 9, 901)
  weigh_twice(edit cafe, "Azul", 3, 4, 901.1)
  weigh_twice(edit cafe, "Catan", 3, 3, 1198.5)
  expect hints(cafe, "Catan") == ["-road"]
}

test "strays are traced again once a counted box has been weighed" {
  var cafe = new_cafe()
  weigh_twice(edit cafe, "Azul", 2, 9, 909)
  count_piece(edit cafe, "Azul", 2, "tile", 100)
  weigh_twice(edit cafe, "Azul", 2, none, 909)
  weigh_twice(edit cafe, "Azul", 3, 4, 913)
  weigh_twice(edit cafe, "Catan", 3, 3, 1196)
  expect hints(cafe, "Catan") == ["die>Azul"]
}

test "strays are traced straight after a count that settles a box, or a restock" {
  var cafe = new_cafe()
  weigh_twice(edit cafe, "Azul", 2, 9, 896.7)
  count_piece(edit cafe, "Azul", 2, "tile", 99)
  was_light = each(false, true)
  if was_light { weigh_twice(edit cafe, "Catan", 2, 1, 1196) }
  count_piece(edit cafe, "Catan", 2, "die", 1)

  // Or the next count is a correction.
  if was_light { weigh_twice(edit cafe, "Catan", 2, none, 1196) }
  count_piece(edit cafe, "Catan", 2, "die", 2)
  weigh_twice(edit cafe, "Azul", 3, 4, 900.7)
  weigh_twice(edit cafe, "Catan", 3, 3, 1196)
  expect hints(cafe, "Catan") == ["die>Azul"]
}

test "a loss that was put right is no evidence for a later one" {
  var cafe = new_cafe()
  weigh_twice(edit cafe, "Catan", 2, 3, 1196)
  weigh_twice(edit cafe, "Azul", 2, 3, 904)
  _ = cafe.add_find("cube", 4, 3, night(2))
  weigh_twice(edit cafe, "Catan", 3, 9, 1200)
  weigh_twice(edit cafe, "Catan", 4, 9, 1196)
  expect hints(cafe, "Catan") == ["-die"]
  expect plan_for(cafe).suspects[0].since == night(4)
}

test "a game that may have just become unplayable is first, and then the largest change" {
  // A road has gone. Catan needs 56, so with 55 it was already off the shelf.
  (roads, is_first) = each((Count(57), false), (Count(56), true), (Count(55), false))
  var cafe = new_cafe()
  count_piece(edit cafe, "Catan", 2, "road", roads)
  weigh_twice(edit cafe, "Catan", 2, 1, Weight(cafe.box("Catan").expected - 1.5))
  weigh_twice(edit cafe, "Azul", 2, 5, 896.7)
  weigh_twice(edit cafe, "Sagrada", 2, 9, 893.4)
  order = plan_for(cafe).suspects.map(suspect => suspect.box.name).join(" ")
  expect order == if is_first { "Catan Sagrada Azul" } else { "Sagrada Azul Catan" }
}

// On each of these trips, Azul gains what Catan loses. Either may be misread a few times first.
data Outing { is_next_night: Bool, table: Seat, slips: List<Offset>, offset: Offset }

// Weighs a box as it comes back, and again after each slip that shows it as off.
fn Cafe.returned_from(edit self, name: Str, day: Int, outing: Outing, repeats_table: Bool) {
  var table: Table? = outing.table
  for offset in outing.slips.filter(slip => slip != 0) + [outing.offset] {
    grams = if name == "Catan" { 1200 - offset } else { 900 + offset }
    weigh_once(edit self, name, day, table, Weight(grams))
    if not repeats_table { table = none }
  }
}

test "weighing an off box again gives the same advice whether or not its table is repeated" (
  outings: List<Outing>,
  catan_repeats: Bool,
  azul_repeats: Bool,
) {
  var plain = new_cafe(), repeating = new_cafe(), day = 2
  for outing in outings {
    if outing.is_next_night { day = min(day + 1, 31) }
    for name in ["Catan", "Azul"] { plain.returned_from(name, day, outing, false) }
    repeating.returned_from("Catan", day, outing, catan_repeats)
    repeating.returned_from("Azul", day, outing, azul_repeats)
    expect report.tonight(repeating, 5) == report.tonight(plain, 5)
  }
}

type Entry = weighs(Offset) | has_dice(Few) | lacks_roads(Few)

test "whatever came before, a count asks for a weighing just if a stray would go untraced" (
  entries: List<Entry>,
) {
  var cafe = new_cafe()
  weigh_twice(edit cafe, "Azul", 3, 4, 909)
  for entry in entries {
    match entry {
      :weighs(offset) => {
        weigh_twice(edit cafe, "Catan", 2, 9, Weight(1200 + offset))
        continue
      }
      :has_dice(dice) => count_piece(edit cafe, "Catan", 2, "die", dice)
      :lacks_roads(roads) => count_piece(edit cafe, "Catan", 2, "road", 60 - roads)
    }

    box = cafe.box("Catan")
    asks = report.box_line(box, cafe.tolerance).ends_with(" Weigh it again to be sure.\n")
    var next_night = copy cafe
    weigh_twice(edit next_night, "Catan", 3, 3, Weight(box.expected - 9))
    expect asks == not evidence(next_night, "Catan").has("robber>Azul")
  }
}
