// How counted pieces change the order of hints. models/hints.tests checks the whole order.
import random
import ./cafe { Tally }
import ./fixtures { Few, count_piece, new_cafe, night, weigh_twice }
import ./pieces { Piece }
import ./shorthand { hints }
import ./weights { Tolerance, Weight }

test "pieces that were just counted don't crowd out the others" {
  var cafe = new_cafe()
  dice = ["a", "b", "c"].map(name => Piece { name, grams: 4, full: 1, minimum: 1 })
  cafe.add("Dice", dice + [Piece { name: "chip", grams: 2, full: 9, minimum: 1 }], [], 90, night(1))
  weigh_twice(edit cafe, "Dice", 2, 3, 86)
  for die in dice { count_piece(edit cafe, "Dice", 2, die.name, 1) }
  weigh_twice(edit cafe, "Dice", 2, none, 86)
  expect hints(cafe, "Dice") == ["-chip -chip", "-a", "-b"]
}

test "pieces that were just counted don't crowd out the evidence for the others" {
  var cafe = new_cafe()
  dice = ["a", "b", "c", "d"].map(name => Piece { name, grams: 4, full: 1, minimum: 1 })
  cafe.add("Dice", dice, [], 90, night(1))
  weigh_twice(edit cafe, "Dice", 2, 3, 86)
  weigh_twice(edit cafe, "Azul", 2, 4, 904)
  _ = cafe.add_find("cube", 4, 3, night(2))
  for name in ["a", "b", "c"] { count_piece(edit cafe, "Dice", 2, name, 1) }
  weigh_twice(edit cafe, "Dice", 2, none, 86)
  expect hints(cafe, "Dice") == ["d>Azul", "d#1", "a>Azul"]
}

test "a handful of a piece that was just counted comes last" {
  var cafe = new_cafe()
  list = [("a", 1), ("b", 2), ("c", 3), ("d", 4)].map(((name, grams)) => Piece {
    name,
    grams: Weight(grams),
    full: 30,
    minimum: 0,
  })

  cafe.add("Dice", list, [], 900, night(1))
  weigh_twice(edit cafe, "Dice", 2, 3, 876)
  expect hints(cafe, "Dice") == ["-24×a", "-12×b", "-8×c"]
  count_piece(edit cafe, "Dice", 2, "a", 30)
  weigh_twice(edit cafe, "Dice", 2, none, 876)
  expect hints(cafe, "Dice") == ["-12×b", "-8×c", "-6×d"]
}

test "the rest of a spill isn't crowded out once its kind has been counted" {
  var cafe = new_cafe()
  others = ["b", "c", "d"].map(name => Piece { name, grams: 3, full: 2, minimum: 0 })
  cafe.add("Dice", [Piece { name: "a", grams: 1, full: 9, minimum: 0 }] + others, [], 90, night(1))
  weigh_twice(edit cafe, "Dice", 2, 3, 83)
  _ = cafe.add_find("a", 1, 3, night(2))
  count_piece(edit cafe, "Dice", 2, "a", 9)
  weigh_twice(edit cafe, "Dice", 2, none, 83)
  expect hints(cafe, "Dice") == ["a#1 -6×a", "a#1 -b -b", "a#1 -b -c"]
}

// A game has lost its tower to Azul, and then 12 g more. Its tower and its "a" are counted.
fn beside_counted_stray(weights: [Int]) -> List<Text> {
  var cafe = new_cafe(), list = List<Piece>()
  list.push(Piece { name: "tower", grams: 400.5, full: 1, minimum: 0 })
  for at, name in ["a", "b", "c", "d"] {
    list.push(Piece { name, grams: Weight(Grams.units(weights[at])), full: 9, minimum: 0 })
  }

  cafe.add("Keep", list, [], 900, night(1))
  weigh_twice(edit cafe, "Keep", 2, 3, 499.5)
  weigh_twice(edit cafe, "Azul", 2, 4, 1300.5)
  weigh_twice(edit cafe, "Keep", 2, 9, 487.5)
  cafe.count(
    "Keep",
    [Tally { piece: "tower", count: 1 }, Tally { piece: "a", count: 9 }],
    none,
    night(2),
  )
  weigh_twice(edit cafe, "Keep", 2, none, 487.5)
  hints(cafe, "Keep").map(hint => "{hint.trim_prefix("tower>Azul ")}")
}

test "beside a counted stray, a piece or a handful isn't held back for being counted too" {
  expect beside_counted_stray([12_000, 12_050, 12_100, 12_150]) == ["-a", "-b", "-c"]
  expect beside_counted_stray([3000, 3010, 3020, 3030]) == ["-4×a", "-4×b", "-4×c"]

  // All else being equal, it's still the less likely.
  expect beside_counted_stray([12_000, 12_000, 12_000, 12_100]) == ["-b", "-c", "-a"]
  expect beside_counted_stray([3000, 3000, 3000, 3030]) == ["-4×b", "-4×c", "-4×a"]
}

type Light = Int where 1 <= it <= 4

// Returns the hints for a game that loses weight twice, to nowhere and then perhaps to Azul.
fn hints_after_counting(list: [Piece], counted: [Piece], first: Few, second: Light) -> List<Text> {
  var cafe = new_cafe()
  grams = Weight(90 - first - second)
  cafe.add("Dice", list, [], 90, night(1))
  weigh_twice(edit cafe, "Dice", 1, 9, Weight(90 - first))
  weigh_twice(edit cafe, "Dice", 2, 3, grams)
  weigh_twice(edit cafe, "Azul", 2, 4, Weight(900 + second))
  _ = cafe.add_find("cube", 2, 3, night(2))
  for piece in counted { count_piece(edit cafe, "Dice", 2, piece.name, 2) }
  weigh_twice(edit cafe, "Dice", 2, none, grams)
  hints(cafe, "Dice")
}

test "once pieces are counted, the first hints are those of a game without them" (
  kinds: [(Light, Bool); 8],
  first: Few,
  second: Light,
) {
  var list = List<Piece>(), counted = List<Piece>()
  for at, (grams, is_counted) in kinds {
    piece = Piece { name: "p{at}", grams: Weight(grams), full: 2, minimum: 0 }
    list.push(piece)
    if is_counted { counted.push(piece) }
  }

  wanted = hints_after_counting(list.filter(piece => not counted.has(piece)), [], first, second)
  expect hints_after_counting(list, counted, first, second).first_items(wanted.size) == wanted
}

// A game comes back off by that much, and then one of its pieces may be counted, with no surprise.
data Return { offset: Int, counted: Int? }

// Returns the pieces whose latest count still tells against them, by the words of the rule.
fn still_counted(list: [Piece], returns: [Return], tolerance: Int) -> List<Piece> {
  latest = returns[returns.size - 1].offset
  off_since = (returns.find_last_where(each => each.offset.abs() <= tolerance) else -1) + 1
  var pieces = List<Piece>()
  for at, piece in list {
    before = returns[off_since..].last_where(each => each.counted == at) else continue
    drop = before.offset - latest
    is_lost_since = latest < 0 and drop > tolerance and Grams(drop + tolerance) >= piece.grams
    if not is_lost_since { pieces.push(piece) }
  }

  pieces
}

// The board is counted wherever a piece isn't, so that the trips are the same either way.
fn hints_after(
  list: [Piece],
  returns: [Return],
  at_the_end: [Piece],
  tolerance: Int,
) -> List<Text> {
  var cafe = new_cafe(), offset = 0
  cafe.set_tolerance(Tolerance(tolerance))
  board = Piece { name: "board", grams: 500, full: 1, minimum: 0 }
  held = list.map(piece => Tally { piece: piece.name, count: 2 })
  cafe.add("Dice", list + [board], held, 900, night(1))
  for day, each in returns {
    weigh_twice(edit cafe, "Dice", day + 1, 3, Weight(900 + each.offset))
    weigh_twice(edit cafe, "Azul", day + 1, 4, Weight(900 - each.offset))
    count_piece(edit cafe, "Dice", 2, "board", 1)
    if each.counted is some(at) { count_piece(edit cafe, "Dice", 2, list[at].name, 2) }
    weigh_twice(edit cafe, "Dice", day + 1, none, Weight(900 + each.offset))
    offset = each.offset
  }

  for piece in at_the_end { count_piece(edit cafe, "Dice", 2, piece.name, 2) }
  weigh_twice(edit cafe, "Dice", 9, none, Weight(900 + offset))
  _ = cafe.add_find("cube", 3, 3, night(9))
  hints(cafe, "Dice")
}

test "an old count is as good as a new one, or as none if the piece could have been lost since" {
  set_time_limit(120s)
  var rng = random.new(1)
  for _ in 0..1500 {
    tolerance = rng.below(3)
    list = List.filled_by(5, at => Piece {
      name: "p{at}",
      grams: Weight(1 + rng.below(6)),
      full: 4,
      minimum: 0,
    })

    returns = List.filled_by(2 + rng.below(3), _ => Return {
      offset: rng.below(22) - 13,
      counted: if rng.below(5) == 0 { none } else { rng.below(list.size) },
    })

    if returns[returns.size - 1].offset.abs() <= tolerance { continue }
    standing = still_counted(list, returns, tolerance)
    uncounted = returns.map(each => Return { ..each, counted: none })
    expect hints_after(list, returns, [], tolerance)
      == hints_after(list, uncounted, standing, tolerance)
  }
}
