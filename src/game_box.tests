import ./fixtures { catan, night }

test "a new box is complete, apart from the exceptions" {
  box = GameBox.new("Spare", catan().pieces, Map.of_pairs([("road", 57)]), 1195, night(1))
  expect box.pieces.map(piece => box.recorded(piece)) == [2, 57, 1]
  expect box.expected == 1195
}

test "a count moves the expected weight by the pieces that it changed" {
  var box = catan()
  box.count(Map.of_pairs([("road", 57)]), none, night(2))
  expect box.expected == 1195.5
  box.count(Map.of_pairs([("die", 3), ("road", 57)]), none, night(3))
  expect box.expected == 1199.5
  expect box.pieces.map(piece => box.recorded(piece)) == [3, 57, 1]
}

test "a game is playable at its minimum, and not below it" {
  var box = catan()
  box.count(Map.of_pairs([("road", 56), ("robber", 0)]), none, night(2))
  expect box.is_playable()
  box.count(Map.of_pairs([("road", 55)]), none, night(2))
  expect not box.is_playable()
  box.count(Map.of_pairs([("die", 2), ("robber", 1)]), none, night(2))
  expect not box.is_playable()
}

test "only a count of every piece can set a fresh weight" {
  var box = catan()
  expect box.count(Map.of_pairs([("die", 2), ("road", 60)]), 1190, night(2)) fails Refusal {
    message: "a fresh weight needs a count of every piece, and robber is left out",
  }

  box.count(Map.of_pairs([("die", 2), ("road", 60), ("robber", 1)]), 1190, night(2))
  expect box.expected == 1190
}

test "impossible weights are refused" {
  var box = catan()
  expect GameBox.new("Light", box.pieces, Map(), 106.999, night(1)) fails Refusal {
    message: "those pieces would weigh more than the whole box",
  }

  expect GameBox.new("Bare", box.pieces, Map(), 107, night(1)).expected == 107
  expect box.count(Map.of_pairs([("robber", 1_000_000)]), none, night(2)) fails Refusal {
    message: "no box could weigh what that count adds up to",
  }
}
