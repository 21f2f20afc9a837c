// The order of a box's hints, with handfuls and counted pieces.
import server/scenarios { write_file }
import ../main { expect_tonight, output_of, run_all, with_example_cafe, with_simple_cafe }

with scenarios

test "a handful is suggested before three odd pieces" {
  with_example_cafe(() => {
    run_all(["weigh Catan 1188.1 -t 3", "weigh Catan 1188.1"])
    expect_tonight("""
      Open tonight:
        Catan is 11.9 g light, and has been off since 2027-03-01. It may be unplayable.
          - 7 × resource card missing
          - 20 × road missing
          - 11 × settlement missing
      """)
  })
}

test "each kind offers its closest handful, within what the box holds or lacks" {
  with_example_cafe(() => {
    write_file("go.csv", "piece,grams,full,minimum\nstone,2,361,300\n")
    run_all(["scale 1", "weigh Azul 887.2 -t 1", "weigh Azul 887.2"])
    for (name, stones, table, grams) in [
      ("Go", 361, 4, 1479),
      ("Pente", 361, 7, 1493),
      ("Gomoku", 355, 10, 1512),
      ("Renju", 355, 13, 1516),
    ] {
      weigh = "weigh {name} {grams}"
      run_all(["add {name} go.csv stone={stones} --grams 1500", "{weigh} -t {table}", weigh])
    }

    expect_tonight("""
      Open tonight:
        Azul is 12.8 g light, and has been off since 2027-03-01. It may be unplayable.
          - 1 × factory missing
          - 1 × factory + 1 × score marker missing
          - 4 × tile missing
        Go is 21 g light, and has been off since 2027-03-01.
          - 10 × stone missing
        Renju is 16 g heavy, and has been off since 2027-03-01.
          No small set of pieces fits. Look for what doesn't belong.
        Gomoku is 12 g heavy, and has been off since 2027-03-01.
          - 6 × stone back in the box
        Pente is 7 g light, and has been off since 2027-03-01.
          - 3 × stone missing
      """)
  })
}

test "pieces that were just counted are suggested last" {
  with_simple_cafe(() => {
    run_all(["weigh Catan 1196", "weigh Catan 1196", "count Catan die=2"])
    expect_tonight("No boxes to open.\nWeigh again: Catan")
    run_all(["weigh Catan 1196"])
    expect output_of("tonight")
      .ends_with("    - 2 × road missing\n    - 3 × road missing\n    - 1 × die missing\n")
  })
}

test "a count doesn't hide a piece that was lost afterwards" {
  with_example_cafe(() => {
    run_all(["weigh Catan 1197.7 -t 1", "weigh Catan 1197.7", "count Catan die=2"])
    run_all(["weigh Catan 1197.7", "weigh Catan 1193.6 -t 5", "found 'red die' 4.1 -t 5"])

    // This box has lost weight since its count too, but less than a die's.
    rows = "die,4.1,2,2\ncoin,2.3,4,2\nmarker,2.4,4,2\nstone,0.85,2,0\n"
    write_file("dice.csv", "piece,grams,full,minimum\n{rows}")
    run_all(["add Dice dice.csv --grams 300", "weigh Dice 296.75 -t 20", "weigh Dice 296.75"])
    run_all(["count Dice die=2", "weigh Dice 295.9 -t 22", "weigh Dice 295.9"])
    expect_tonight("""
      Open tonight:
        Catan is 6.4 g light, and has been off since 2027-03-01. It may be unplayable.
          - 1 × die dropped on the floor (find 1, red die), and 1 × city missing
          - 1 × die dropped on the floor (find 1, red die), and 1 × road + 1 × resource card missing
          - 1 × die dropped on the floor (find 1, red die), and 2 × settlement missing
        Dice is 4.1 g light, and has been off since 2027-03-01. It may be unplayable.
          - 1 × marker + 2 × stone missing
          - 1 × coin + 2 × stone missing
          - 1 × die missing
      """)
  })
}

test "the best hint is shown even if its find and its missing piece were both counted" {
  with_example_cafe(() => {
    rows = "tower,40,1,0\ndie,4.1,2,2\ncoin,2.05,10,5\ncard,2,10,5\n"
    write_file("keep.csv", "piece,grams,full,minimum\n{rows}")
    run_all(["add Keep keep.csv --grams 500", "weigh Keep 455.9 -t 3", "count Keep tower=1 die=2"])
    run_all(["weigh Keep 455.9", "found tower 40 -t 3"])
    expect_tonight("""
      Open tonight:
        Keep is 44.1 g light, and has been off since 2027-03-01. It may be unplayable.
          - 1 × tower dropped on the floor (find 1, tower), and 1 × die missing
          - 1 × tower dropped on the floor (find 1, tower), and 2 × coin missing
          - 1 × tower dropped on the floor (find 1, tower), and 1 × coin + 1 × card missing
      """)
  })
}

test "of two hints that tie beside a counted find, the uncounted piece comes first" {
  with_example_cafe(() => {
    write_file("keep.csv", "piece,grams,full,minimum\ntower,40,1,0\ndie,4,2,0\npawn,4,2,0\n")
    run_all(["add Keep keep.csv --grams 500", "weigh Keep 456 -t 3", "count Keep tower=1 die=2"])
    run_all(["weigh Keep 456", "found tower 40 -t 3"])
    expect_tonight("""
      Open tonight:
        Keep is 44 g light, and has been off since 2027-03-01.
          - 1 × tower dropped on the floor (find 1, tower), and 1 × pawn missing
          - 1 × tower dropped on the floor (find 1, tower), and 1 × die missing
      """)
  })
}
