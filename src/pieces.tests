const header = "piece,grams,full,minimum\n"

fn refusal_of(rows: Str) -> Text {
  _ = parse_list(header + rows) catch e { return e.message }
  "accepted"
}

test "a piece list is read, with its cells trimmed" {
  expect parse_list(header + "die, 4.1, 2, 2\r\n\"road, red\",0.625,15,0\n") == [
    Piece { name: "die", grams: 4.1, full: 2, minimum: 2 },
    Piece { name: "road, red", grams: 0.625, full: 15, minimum: 0 },
  ]
}

test "a list that makes no sense is refused" {
  expect refusal_of("") == "the piece list has no pieces"
  expect refusal_of("die,4,2,2\nDie,5,1,1\n") == "the piece list has Die twice"
  expect refusal_of("die,4,2,3\n") == "the minimum for die is more than a full game has"
  expect refusal_of("\u{a0},4,2,2\n") == "a name can't be blank"
  expect refusal_of("\"a\nb\",4,2,2\n") == "a name can't have control characters"
  expect refusal_of("a\u{1b}b,4,2,2\n") == "a name can't have control characters"
}

test "a bad cell is refused, with its line" {
  row = each("die,0,2,2", "die,-1,2,2", "die,4.0001,2,2", "die,4,-2,0", "die,4,2", "die,1e99,2,2")
  message = refusal_of("{row}\n")
  expect message.starts_with("the piece list can't be read: ") and message.contains("line 2")
}

test "a piece is found whatever its case" {
  pieces = parse_list(header + "Épée,4,2,2\n")
  expect find_named(pieces, " éPÉE")?.name == "Épée"
  expect find_named(pieces, "epee") is none
}
