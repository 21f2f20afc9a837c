import ./fixtures { night, simple_catan }

fn matches_of(what: Str, grams: Weight, tolerance: Tolerance, pieces: FindSize = 1) -> List<Text> {
  find = Find { number: 1, what, grams, table: none, night: night(1), pieces }
  find.matches(simple_catan(), tolerance).map(piece => piece.name)
}

expect matches_of("blue thing", 2.6, 1.4) == ["road", "die"]
expect matches_of("blue thing", 2.6, 1.399) == ["road"]
expect matches_of("Red Die", 2.6, 1.4) == ["die"]
expect matches_of("soldier", 2.6, 1.4) == ["road", "die"]
expect matches_of("red die", 20, 1).is_empty()

// Several pieces are allowed one tolerance between them.
expect matches_of("bits", 9, 0.2, pieces: 6) == ["road"]
expect matches_of("bits", 9.2, 0.2, pieces: 6) == ["road"]
expect matches_of("bits", 9.201, 0.2, pieces: 6).is_empty()
expect matches_of("bits", 6, 3, pieces: 2) == ["die", "road"]

expect matches_of("red ROADS", 6, 3, pieces: 2) == ["road"]
expect matches_of("roads", 3, 1.5) == ["road"]
expect matches_of("crossroads", 6, 3, pieces: 2) == ["die", "road"]
expect matches_of("roadsides", 6, 3, pieces: 2) == ["die", "road"]

// An accent belongs to its letter, even where Unicode has no one character for the two.
expect matches_of("die\u{301}", 2.6, 1.4) == ["road", "die"]
expect matches_of("die\u{331}", 2.6, 1.4) == ["road", "die"]

// What a description is made of. `letters` is empty for anything that's no letter or digit.
table Scrap   | typed: Str  | letters: Str {
  name        | "die"       | "die"
  capitals    | "DIE"       | "die"
  plural      | "S"         | "s"
  letter      | "l"         | "l"
  accented    | "É"         | "é"
  with_mark   | "q\u{301}"  | "q"
  cyrillic    | "ж"         | "ж"
  digit       | "2"         | "2"
  other_digit | "٣"         | "3"
  space       | " "         | ""
  comma       | ","         | ""
  underscore  | "_"         | ""
  quote       | "’"         | ""
  emoji       | "❤\u{fe0f}" | ""
}

test "a description names a piece just if one of its words is the name or its plural" {
  scraps = Scrap.all
  for code in 0..scraps.size.pow(4) {
    picked = [0, 1, 2, 3].map(place => scraps[code / scraps.size.pow(place) % scraps.size])
    words = picked
      .split_where(scrap => scrap.letters.is_empty())
      .map(word => word.map(scrap => scrap.letters).join(""))
    what = picked.map(scrap => scrap.typed).join("")
    is_named = words.any(word => word == "die" or word == "dies")
    expect (what, matches_of(what, 2.6, 1.4) == ["die"]) == (what, is_named)
  }
}

test "a piece's name may have spaces or punctuation of its own" {
  (name, what, is_named) = each(
    ("resource card", "Resource Cards, torn", true),
    ("resource card", "resource cardboard", false),
    ("go go", "ago go go!", true),
    ("-1 token", "(-1 token)", true),
    ("-1 token", "2-1 token", false),
    ("dé", "DE\u{301}S.", true),
  )

  find = Find { number: 1, what, grams: 1, table: none, night: night(1) }
  expect find.names(Piece { name, grams: 1, full: 1, minimum: 1 }) == is_named
}
