import ./fixtures { catan, night }

fn matches_of(what: Str, grams: Weight, tolerance: Tolerance) -> List<Text> {
  find = Find { number: 1, what, grams, table: none, night: night(1) }
  find.matches(catan(), tolerance).map(piece => piece.name)
}

expect matches_of("blue thing", 2.6, 1.4) == ["road", "die"]
expect matches_of("blue thing", 2.6, 1.399) == ["road"]
expect matches_of("Red Die", 2.6, 1.4) == ["die"]
expect matches_of("soldier", 2.6, 1.4) == ["road", "die"]
expect matches_of("red die", 20, 1).is_empty()
