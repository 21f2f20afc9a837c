// Which finds are evidence for a box's pieces, and how they make piles and spills.
import ./cafe { Tally }
import ./finds { FindSize }
import ./fixtures { Few, Seat, count_piece, new_cafe, night, simple_catan, weigh_twice }
import ./game_box { Table }
import ./plan { plan_for }
import ./report
import ./shorthand { evidence, hints }
import ./weights { Weight }

// Catan has come back weighing that, and each find is that many of a piece.
fn after_finding(grams: Weight, piece: Str, sizes: [Int]) -> Cafe {
  var cafe = new_cafe()
  weigh_twice(edit cafe, "Catan", 2, 3, grams)
  listed = simple_catan().pieces.first_where(each => each.name == piece) else panic("Catan has it")
  for size in sizes {
    _ = cafe.add_find(piece, Weight(listed.grams * size), 3, night(2), FindSize(size))
  }

  cafe
}

test "a find only counts if it was near the table, and turned up after the loss" {
  table: Table? = each(none, 1, 2, 3, 4, 5)
  day = each(1, 2, 20)
  var cafe = new_cafe()
  weigh_twice(edit cafe, "Catan", 2, 3, 1196)
  _ = cafe.add_find("cube", 4.1, table, night(day))
  is_lead = day >= 2 and table is none | some(2..=4)
  expect hints(cafe, "Catan") == [if is_lead { "die#1" } else { "-die" }]
}

test "nothing was dropped on a trip that made the box heavier" {
  var cafe = new_cafe()
  weigh_twice(edit cafe, "Catan", 2, 3, 1209)
  weigh_twice(edit cafe, "Catan", 3, 9, 1196)
  _ = cafe.add_find("cube", 4, 3, night(3))
  expect hints(cafe, "Catan") == ["-die"]
  expect plan_for(cafe).suspects[0].since == night(2)
}

test "weighing a box again after a count doesn't make a distant find evidence" {
  var cafe = new_cafe()
  weigh_twice(edit cafe, "Catan", 2, 3, 1196)
  _ = cafe.add_find("cube", 4, 20, night(2))
  count_piece(edit cafe, "Catan", 2, "robber", 1)
  weigh_twice(edit cafe, "Catan", 2, none, 1196)
  expect hints(cafe, "Catan") == ["-die"]
}

type Check = count_robber | count_roads | weigh_again | next_night
type Day = Int where 1 <= it <= 9

test "counts and weighings that show nothing new don't change the evidence" (
  finds: List<(Day, Seat?)>,
  checks: List<Check>,
) {
  var cafe = new_cafe(), day = 2
  weigh_twice(edit cafe, "Catan", day, 3, 1196)
  for (found_on, table) in finds { _ = cafe.add_find("cube", 4, table, night(found_on)) }
  at_first = evidence(cafe, "Catan")
  for check in checks {
    match check {
      :count_robber => count_piece(edit cafe, "Catan", 2, "robber", 1)
      :count_roads => count_piece(edit cafe, "Catan", 2, "road", 60)
      :weigh_again => weigh_twice(edit cafe, "Catan", day, none, 1196)
      :next_night => day = min(day + 1, 31)
    }

    expect evidence(cafe, "Catan") == at_first
  }
}

test "whatever a box holds, a find is only ever the piece that it's named as" (held: [Few; 5]) {
  names = ["a", "b", "c", "d", "e"]
  named = each(0..5)
  var cafe = new_cafe()
  list = names.map(name => Piece { name, grams: 4, full: 2, minimum: 2 })
  tallies = List.filled_by(5, at => Tally { piece: names[at], count: held[at] })
  cafe.add("Dice", list, tallies, 90, night(1))
  weigh_twice(edit cafe, "Dice", 2, 3, 86)
  _ = cafe.add_find("red {names[named]}", 4, 3, night(2))

  printed = report.tonight(cafe, 5)
  for at, name in names {
    expect printed.contains("1 × {name} dropped") == (at == named and held[at] > 0)
    expect printed.contains("for its {name},") == (at == named and held[at] < 2)
  }
}

test "a find of several pieces is used whole or not at all" {
  (grams, hint) = each((Weight(1197), "2×road#1"), (Weight(1198.5), "-road"))
  var cafe = new_cafe()
  weigh_twice(edit cafe, "Catan", 2, 3, grams)
  _ = cafe.add_find("roads", 3, 3, night(2), size: 2)
  expect hints(cafe, "Catan") == [hint]
}

test "a find can't be more of a piece than the box is recorded as holding" {
  var cafe = new_cafe()
  weigh_twice(edit cafe, "Catan", 2, 3, 1188)
  _ = cafe.add_find("dice", 12, 3, night(2), size: 3)
  expect evidence(cafe, "Catan").is_empty()
}

test "a find may be just part of the loss, until another joins it" {
  var cafe = new_cafe()
  weigh_twice(edit cafe, "Catan", 2, 3, 1192)
  _ = cafe.add_find("die", 4, 3, night(2))
  expect hints(cafe, "Catan") == ["die#1 -die"]
  _ = cafe.add_find("die", 4, 3, night(2))
  expect hints(cafe, "Catan")[0] == "2×die#1#2"
}

test "a pile skips a find that would make it heavier than the loss, and goes on" {
  expect evidence(after_finding(1192.7, "road", [2, 4, 3]), "Catan") == ["5×road#1#3", "4×road#2"]
  expect evidence(after_finding(1192.701, "road", [2, 4, 3]), "Catan")
    == ["2×road#1", "4×road#2", "3×road#3"]
}

test "a pile skips a find that would make more pieces than the box holds" {
  expect evidence(after_finding(1188, "die", [1, 2, 1, 1]), "Catan")
    == ["2×die#1#3", "2×die#2", "die#4"]
}

test "a heavy box has no piles" {
  var cafe = after_finding(1197, "road", [1, 1])
  weigh_twice(edit cafe, "Catan", 3, 9, 1206)
  expect evidence(cafe, "Catan") == ["road#1", "road#2"]
}

test "a find in a pile can still be another piece, but not in the same hint" {
  var cafe = new_cafe()
  list = [("a", Count(2)), ("b", Count(1))].map(((name, full)) => Piece {
    name,
    grams: 4,
    full,
    minimum: 0,
  })

  cafe.add("Dice", list, [], 90, night(1))
  weigh_twice(edit cafe, "Dice", 2, 3, 78)
  for _ in 0..2 { _ = cafe.add_find("cube", 4, 3, night(2)) }
  expect evidence(cafe, "Dice") == ["2×a#1#2", "b#1", "b#2"]
  expect hints(cafe, "Dice") == ["2×a#1#2 -b", "b#1 -a -a", "b#2 -a -a"]
  _ = cafe.add_find("b", 4, 3, night(2))
  expect hints(cafe, "Dice")[0] == "2×a#1#2 b#3"
}

test "a pile takes in a find however many other pieces that could be" {
  var cafe = new_cafe()
  dice = ["a", "b", "c", "d"].map(name => Piece { name, grams: 4, full: 2, minimum: 0 })
  cafe.add("Dice", dice, [], 90, night(1))
  weigh_twice(edit cafe, "Dice", 2, 3, 82)
  for what in ["cube", "d"] { _ = cafe.add_find(what, 4, 3, night(2)) }
  expect evidence(cafe, "Dice") == ["2×d#1#2", "a#1", "b#1", "c#1"]
}

test "the rest of a spill is the closest number that fits, the smaller on a tie" {
  (grams, rest) = each(
    (Weight(1196.25), "-road"),
    (Weight(1196.249), "-2×road"),
    (Weight(1194), "-3×road"),
    (Weight(1110), "-59×road"),
    (Weight(1109), "-59×road"),
  )

  var cafe = after_finding(grams, "road", [1])
  cafe.set_tolerance(1)
  of_roads =
    hints(cafe, "Catan").filter(hint => hint.starts_with("road#1") and not hint.contains("die"))
  expect of_roads == ["road#1 {rest}"]
}

test "the rest of a spill counts as one piece, however many it is" {
  expect hints(after_finding(1189.5, "road", [1]), "Catan") == ["road#1 -6×road", "road#1 -robber"]
  expect hints(after_finding(1188, "road", [1]), "Catan")
    == ["road#1 -7×road", "road#1 -road -robber"]
}
