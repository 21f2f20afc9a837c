// Where a trip starts and ends, and what it's measured from.
import ./cafe { Cafe }
import ./fixtures {
  Few, Offset, Seat, count_piece, new_cafe, night, simple_catan, weigh_once, weigh_twice,
}
import ./plan { plan_for }
import ./report
import ./shorthand { evidence, hints }
import ./trend { trend_of }
import ./weights { Weight }

test "each trip's change is measured from the trip before" {
  var box = simple_catan()
  box.weigh(Weighing { night: night(2), table: 1, grams: 1191 })
  box.weigh(Weighing { night: night(2), table: 2, grams: 1200 })
  box.weigh(Weighing { night: night(3), table: 3, grams: 1198.5 })
  box.weigh(Weighing { night: night(3), table: 4, grams: 1198 })
  box.weigh(Weighing { night: night(4), table: 5, grams: 1194 })
  expect trend_of(box, 1).trips == [
    Trip {
      box,
      start: 1,
      night: night(2),
      table: 1,
      change_from_record: -9,
      measured_change: -9,
      settled_at: 2,
    },
    Trip {
      box,
      start: 3,
      night: night(3),
      table: 3,
      change_from_record: -1.5,
      measured_change: -1.5,
    },
    Trip { box, start: 5, night: night(4), table: 5, change_from_record: -4, measured_change: -4 },
  ]
}

test "weighing again that night corrects a mistyped weight" {
  var box = simple_catan()
  box.weigh(Weighing { night: night(2), table: 3, grams: 196 })
  box.weigh(Weighing { night: night(2), table: none, grams: 1200 })
  expect trend_of(box, 1).trips.is_empty()
  box.weigh(Weighing { night: night(2), table: 4, grams: 196 })
  box.weigh(Weighing { night: night(2), table: none, grams: 1196 })
  expect trend_of(box, 1).trips == [
    Trip { box, start: 3, night: night(2), table: 4, change_from_record: -4, measured_change: -4 },
  ]
}

test "another table, another night, a count or a right weight ends a trip" {
  (first, is_counted, day, table, starts) = each(
    (Weight(1196), false, 2, 3, "1"),
    (Weight(1196), false, 2, 4, "1 2"),
    (Weight(1196), false, 3, 3, "1 2"),
    (Weight(1196), true, 2, 3, "1 3"),
    (Weight(1200), false, 2, 3, "2"),
  )

  var box = simple_catan()
  box.weigh(Weighing { night: night(2), table: 3, grams: first })
  if is_counted { box.count(Map.of_pairs([("robber", 1)]), none, night(2)) }
  box.weigh(Weighing { night: night(day), table: Table(table), grams: 1192 })
  expect trend_of(box, 1).trips.map(trip => "{trip.start}").join(" ") == starts
}

// On each of these trips, Azul gains what Catan loses. Either may be misread a few times first.
data Outing { is_next_night: Bool, table: Seat, slips: List<Offset>, offset: Offset }

// Weighs a box as it comes back, and again after each slip that shows it as off.
fn weigh_with_slips(edit cafe: Cafe, name: Str, day: Int, outing: Outing, repeats_table: Bool) {
  var table: Table? = outing.table
  for offset in outing.slips.filter(slip => slip != 0) + [outing.offset] {
    grams = if name == "Catan" { 1200 - offset } else { 900 + offset }
    weigh_once(edit cafe, name, day, table, Weight(grams))
    if not repeats_table { table = none }
  }
}

test "weighing an off box again gives the same advice whether or not its table is repeated" (
  outings: List<Outing>,
  catan_repeats: Bool,
  azul_repeats: Bool,
) {
  var plain = new_cafe(), repeating = new_cafe(), day = 2
  for outing in outings {
    if outing.is_next_night { day = min(day + 1, 31) }
    for name in ["Catan", "Azul"] { weigh_with_slips(edit plain, name, day, outing, false) }
    weigh_with_slips(edit repeating, "Catan", day, outing, catan_repeats)
    weigh_with_slips(edit repeating, "Azul", day, outing, azul_repeats)
    expect report.tonight(repeating, 5) == report.tonight(plain, 5)
  }
}

test "a gain that was already there, within the tolerance, isn't part of a stray" {
  var cafe = new_cafe()
  cafe.set_tolerance(1)
  weigh_twice(edit cafe, "Azul", 2, 9, 901)
  weigh_twice(edit cafe, "Azul", 3, 4, 901.1)
  weigh_twice(edit cafe, "Catan", 3, 3, 1198.5)
  expect hints(cafe, "Catan") == ["-road"]
}

test "a loss that was put right is no evidence for a later one" {
  var cafe = new_cafe()
  weigh_twice(edit cafe, "Catan", 2, 3, 1196)
  weigh_twice(edit cafe, "Azul", 2, 3, 904)
  _ = cafe.add_find("cube", 4, 3, night(2))
  weigh_twice(edit cafe, "Catan", 3, 9, 1200)
  weigh_twice(edit cafe, "Catan", 4, 9, 1196)
  expect hints(cafe, "Catan") == ["-die"]
  expect plan_for(cafe).suspects[0].since == night(4)
}

test "a gain from before a count isn't blamed on the next trip" {
  var cafe = new_cafe()
  weigh_twice(edit cafe, "Azul", 2, 9, 904)
  count_piece(edit cafe, "Azul", 2, "tile", 100)
  weigh_twice(edit cafe, "Azul", 3, 4, 904)
  weigh_twice(edit cafe, "Catan", 3, 3, 1196)
  expect hints(cafe, "Catan") == ["-die"] and hints(cafe, "Azul").is_empty()
}

test "a loss from before a count isn't blamed on the next trip" {
  var cafe = new_cafe()
  weigh_twice(edit cafe, "Catan", 2, 9, 1196)
  count_piece(edit cafe, "Catan", 2, "robber", 1)
  weigh_twice(edit cafe, "Catan", 3, 3, 1196)
  weigh_twice(edit cafe, "Azul", 3, 4, 904)
  expect hints(cafe, "Catan") == ["-die"] and hints(cafe, "Azul").is_empty()

  // It's still light, so a find still counts.
  _ = cafe.add_find("cube", 4, 3, night(3))
  expect hints(cafe, "Catan") == ["die#1"]
}

test "a count that lowers a box's record isn't a gain" {
  var cafe = new_cafe()
  count_piece(edit cafe, "Catan", 2, "die", 1)
  count_piece(edit cafe, "Catan", 2, "road", 58)
  count_piece(edit cafe, "Catan", 2, "die", 2)
  weigh_twice(edit cafe, "Catan", 3, 3, 1200.1)
  weigh_twice(edit cafe, "Azul", 3, 4, 896.8)
  expect hints(cafe, "Azul") == ["-tile"]
}

test "strays are traced again once a counted box has been weighed" {
  var cafe = new_cafe()
  weigh_twice(edit cafe, "Azul", 2, 9, 909)
  count_piece(edit cafe, "Azul", 2, "tile", 100)
  weigh_twice(edit cafe, "Azul", 2, none, 909)
  weigh_twice(edit cafe, "Azul", 3, 4, 913)
  weigh_twice(edit cafe, "Catan", 3, 3, 1196)
  expect hints(cafe, "Catan") == ["die>Azul"]
}

test "strays are traced straight after a count that settles a box, or a restock" {
  var cafe = new_cafe()
  weigh_twice(edit cafe, "Azul", 2, 9, 896.7)
  count_piece(edit cafe, "Azul", 2, "tile", 99)
  was_light = each(false, true)
  if was_light { weigh_twice(edit cafe, "Catan", 2, 1, 1196) }
  count_piece(edit cafe, "Catan", 2, "die", 1)

  // Or the next count is a correction.
  if was_light { weigh_twice(edit cafe, "Catan", 2, none, 1196) }
  count_piece(edit cafe, "Catan", 2, "die", 2)
  weigh_twice(edit cafe, "Azul", 3, 4, 900.7)
  weigh_twice(edit cafe, "Catan", 3, 3, 1196)
  expect hints(cafe, "Catan") == ["die>Azul"]
}

type Entry = weighs(Offset) | has_dice(Few) | lacks_roads(Few)

test "whatever came before, a count asks for a weighing just if a stray would go untraced" (
  entries: List<Entry>,
) {
  var cafe = new_cafe()
  weigh_twice(edit cafe, "Azul", 3, 4, 909)
  for entry in entries {
    match entry {
      :weighs(offset) => {
        weigh_twice(edit cafe, "Catan", 2, 9, Weight(1200 + offset))
        continue
      }
      :has_dice(dice) => count_piece(edit cafe, "Catan", 2, "die", dice)
      :lacks_roads(roads) => count_piece(edit cafe, "Catan", 2, "road", 60 - roads)
    }

    box = cafe.box("Catan")
    asks = report.box_line(box, cafe.tolerance).ends_with(" Weigh it again to be sure.\n")
    var next_night = copy cafe
    weigh_twice(edit next_night, "Catan", 3, 3, Weight(box.expected - 9))
    expect asks == not evidence(next_night, "Catan").has("robber>Azul")
  }
}
