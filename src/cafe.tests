import ./fixtures { night, simple_catan }

fn cafe_with(names: [Str]) -> Cafe {
  var cafe = Cafe.new()
  for name in names { cafe.add(name, simple_catan().pieces, [], 1200, night(1)) }
  cafe
}

test "a game is off the shelf from a short count until it's restocked" {
  var cafe = cafe_with(["Seafarers", "catan", "Cities"])
  expect cafe.shelf() == ["catan", "Cities", "Seafarers"]
  cafe.count("CITIES", [Tally { piece: "Die", count: 1 }], none, night(2))
  expect cafe.shelf() == ["catan", "Seafarers"]
  cafe.count("Cities", [Tally { piece: "die", count: 2 }], none, night(3))
  expect cafe.shelf() == ["catan", "Cities", "Seafarers"]
}

test "a box's name can't be used twice" {
  expect cafe_with(["Catan", " catan"]) fails Refusal {
    message: "there's already a box called catan",
  }
}

test "a count has to name a box, and each piece once" {
  var cafe = cafe_with(["Catan"])
  die = Tally { piece: "die", count: 1 }
  expect cafe.count("Azul", [die], none, night(2)) fails Refusal {
    message: "there's no box called Azul",
  }

  expect cafe.count("Catan", [die, die], none, night(2)) fails Refusal {
    message: "die is counted twice",
  }

  expect cafe.count(
    "Catan",
    [die, Tally { piece: "dice", count: 1 }],
    none,
    night(2),
  ) fails Refusal { message: "there's no piece called dice. This game has: die, road, robber" }

  expect cafe.shelf() == ["Catan"]
}
