import ./fixtures { catan, night }

fn matches_of(what: Str, grams: Weight, tolerance: Tolerance, pieces: FindSize = 1) -> List<Text> {
  find = Find { number: 1, what, grams, table: none, night: night(1), pieces }
  find.matches(catan(), tolerance).map(piece => piece.name)
}

expect matches_of("blue thing", 2.6, 1.4) == ["road", "die"]
expect matches_of("blue thing", 2.6, 1.399) == ["road"]
expect matches_of("Red Die", 2.6, 1.4) == ["die"]
expect matches_of("soldier", 2.6, 1.4) == ["road", "die"]
expect matches_of("red die", 20, 1).is_empty()

// Several pieces are allowed one tolerance between them.
expect matches_of("bits", 9, 0.2, pieces: 6) == ["road"]
expect matches_of("bits", 9.2, 0.2, pieces: 6) == ["road"]
expect matches_of("bits", 9.201, 0.2, pieces: 6).is_empty()
expect matches_of("bits", 6, 3, pieces: 2) == ["die", "road"]

expect matches_of("red ROADS", 6, 3, pieces: 2) == ["road"]
expect matches_of("roads", 3, 1.5) == ["road"]
expect matches_of("crossroads", 6, 3, pieces: 2) == ["die", "road"]
expect matches_of("roadsides", 6, 3, pieces: 2) == ["die", "road"]
