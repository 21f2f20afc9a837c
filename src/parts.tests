test "a part weighs what all of its pieces do" {
  roads = Part { piece: "road", grams: 1.5, fate: :missing, count: 7 }
  parts = [roads, Part { piece: "die", grams: 4, fate: :back }, Part { ..roads, count: 1 }]
  expect total_effect(parts) == -8
  expect piece_totals(parts) == Map.of_pairs([("road", 8), ("die", 1)])
}
