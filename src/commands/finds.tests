// Things that were found on the floor.
import server/scenarios { read_file, run_command, write_file }
import ../main {
  expect_tonight, output_of, refused, run_all, with_example_cafe, with_no_records, with_simple_cafe,
}

with scenarios

fn add_ludo() {
  write_file("ludo.csv", "piece,grams,full,minimum\ndie,4.1,2,2\npawn,4,4,4\n")
  run_all(["add Ludo ludo.csv --grams 400"])
}

test "a find is suggested until it's cleared, and restocks nothing by itself" {
  with_simple_cafe(() => {
    run_all(["weigh Catan 1196 -t 3", "weigh Catan 1196"])
    expect output_of("found 'red die' 4.1 -t 2")
      == "Find 1: red die, 4.1 g, found by table 2 on 2027-03-01.\n"
    expect output_of("tonight")
      .contains("unplayable.\n    - 1 × die dropped on the floor (find 1, red die)\n    - 2 × road")
    run_all(["count Catan die=1"])
    expect output_of("tonight").ends_with("needs 2\n    - for its die, try find 1 (red die)\n")
    expect output_of("clear 1") == "Find 1 (red die) is off the list.\n"
    expect output_of("tonight").ends_with("needs 2\n")
    expect output_of("shelf") == "Azul\n"
    expect run_command("clear 1") == refused("there's no find 1 on the list")
    run_all(["found card 2"])
    expect output_of("finds") == "Find 2: card, 2 g, found on 2027-03-01\n"
  })
}

test "a find is from one piece to a million" {
  with_simple_cafe(() => {
    for bad in ["0", "-1", "1000001", "1.5", "six", "''", ""] {
      result = run_command("found tiles 19.2 --pieces {bad}")
      expect (result.exit_code, result.stdout) == (2, "") and result.stderr.contains("pieces")
    }

    expect output_of("found beads 1000 --pieces 1000000")
      == "Find 1: beads, 1000000 pieces, 1000 g, found on 2027-03-01.\n"
  })
}

test "pieces that were weighed together are one find" {
  with_example_cafe(() => {
    run_all(["weigh Azul 880.8 -t 4", "weigh Azul 880.8"])
    expect output_of("found tiles 19.5 -t 4 --pieces 6")
      == "Find 1: tiles, 6 pieces, 19.5 g, found by table 4 on 2027-03-01.\n"
    run_all(["found tiles 19.6 -t 4 --pieces 6", "found key 19.2 -t 4 --pieces 1"])
    expect_tonight("""
      Open tonight:
        Azul is 19.2 g light, and has been off since 2027-03-01. It may be unplayable.
          - 6 × tile dropped on the floor (find 1, tiles)
      """)

    expect output_of("finds") == """
      Find 1: tiles, 6 pieces, 19.5 g, found by table 4 on 2027-03-01
      Find 2: tiles, 6 pieces, 19.6 g, found by table 4 on 2027-03-01
      Find 3: key, 19.2 g, found by table 4 on 2027-03-01

      """

    // It's offered for a short piece even if it's more than the game lacks.
    run_all(["count Azul tile=95"])
    expect output_of("tonight").ends_with("needs 96\n    - for its tile, try find 1 (tiles)\n")
  })
}

test "a find that's named as one piece isn't offered as another" {
  with_simple_cafe(() => {
    run_all(["scale 2", "count Catan die=1", "found road 2.5"])
    expect_tonight("No boxes to open.\nOff the shelf until restocked:\n  Catan: 1 × die, needs 2")
  })
}

test "punctuation doesn't stop a find from naming a short piece" {
  with_no_records(() => {
    add_ludo()
    run_all(["count Ludo die=1 pawn=3"])
    for what in ["die, red", "(pawns)", "blue/PAWN?", "soldier", "die2"] {
      run_all(["found '{what}' 4"])
    }

    expect_tonight("""
      No boxes to open.
      Off the shelf until restocked:
        Ludo: 1 × die, needs 2; 3 × pawn, needs 4
          - for its die, try find 1 (die, red), 4 (soldier), 5 (die2)
          - for its pawn, try find 2 ((pawns)), 3 (blue/PAWN?), 4 (soldier), 5 (die2)
      """)
  })
}

test "punctuation doesn't stop a find from naming a piece in a hint or a pile" {
  with_no_records(() => {
    add_ludo()
    run_all(["weigh Ludo 392 -t 3", "weigh Ludo 392", "found 'die, red' 4 -t 3"])
    expect not output_of("tonight").contains("pawn dropped")
    run_all(["found 'die, blue' 4 -t 3"])
    expect output_of("tonight").lines()[2] == "    - 2 × die dropped on the floor (finds 1, 2)"
    expect not output_of("tonight").contains("pawn dropped")
  })
}

test "cards that were logged singly are offered together" {
  with_example_cafe(() => {
    run_all(["weigh Catan 1194.9 -t 3", "weigh Catan 1194.9"])
    for _ in 0..3 { run_all(["found 'resource card' 1.7 -t 3"]) }
    expect_tonight("""
      Open tonight:
        Catan is 5.1 g light, and has been off since 2027-03-01. It may be unplayable.
          - 3 × resource card dropped on the floor (finds 1, 2, 3)
          - 1 × die + 1 × settlement missing
          - 8 × road missing
      """)
  })
}

test "the rest of a spill may be missing beside a pile or a skipped find" {
  with_example_cafe(() => {
    run_all([
      "weigh Catan 1188.1 -t 3",
      "weigh Catan 1188.1",
      "weigh Azul 884 -t 20",
      "weigh Azul 884",
    ])
    run_all(["found cards 3.4 -t 3 --pieces 2", "found card 1.7 -t 9", "found card 1.7 -t 4"])
    run_all(["found tiles 6.4 -t 20 --pieces 2", "found tiles 12.8 -t 20 --pieces 4"])
    run_all(["found tiles 9.6 -t 21 --pieces 3"])
    expect_tonight("""
      Open tonight:
        Azul is 16 g light, and has been off since 2027-03-01. It may be unplayable.
          - 5 × tile dropped on the floor (finds 4, 6)
          - 4 × tile dropped on the floor (find 5, tiles), and 1 × tile missing
          - 1 × tile + 1 × factory + 1 × score marker missing
        Catan is 11.9 g light, and has been off since 2027-03-01. It may be unplayable.
          - 3 × resource card dropped on the floor (finds 1, 3), and 4 × resource card missing
          - 20 × road missing
          - 11 × settlement missing
      """)
  })
}

test "a pile is in order of number, even if the records were edited by hand" {
  with_simple_cafe(() => {
    run_all(["scale 0.1", "weigh Azul 893.6 -t 3", "weigh Azul 893.6"])
    list = [3, 1, 1, 2]
      .map(number => `{"what":"tile","grams":3.2,"night":"2027-03-01","number":` + "{number}}")
      .join(",")
    saved = read_file("boxes.json") else panic("it has been saved")
    write_file("boxes.json", saved.replace(`"finds":[]`, `"finds":[` + list + "]"))
    expect output_of("tonight").lines()[2] == "    - 2 × tile dropped on the floor (finds 1, 2)"
  })
}
