// What a count settles, and how one is corrected.
import server/scenarios { move_clock }
import ../main { expect_tonight, output_of, run_all, with_example_cafe, with_simple_cafe }

with scenarios

const die_in_azul: [Str] = [
  "weigh Catan 1195.9 -t 3",
  "weigh Catan 1195.9",
  "weigh Azul 904.1 -t 4",
]

test "one odd weighing doesn't reopen a box that was put right and counted" {
  with_example_cafe(() => {
    run_all(["weigh Catan 1195.9 -t 3", "weigh Catan 1195.9", "count Catan die=2"])
    move_clock(24h)
    expect output_of("weigh Catan 1199.4") == "Catan is 0.6 g light. Weigh it again to be sure.\n"
    expect_tonight("No boxes to open.\nWeigh again: Catan")
    expect output_of("weigh Catan 1199.4") == "Catan is 0.6 g light. That's a lasting change.\n"
    expect output_of("tonight").contains("0.6 g light, and has been off since 2027-03-01.")
  })
}

test "a box is reopened at once if it weighs what it did before the count" {
  (grams, verdict) = each(
    ("1195.599", "4.401 g light. Weigh it again to be sure."),
    ("1195.6", "4.4 g light. That's a lasting change."),
    ("1196.2", "3.8 g light. That's a lasting change."),
    ("1196.201", "3.799 g light. Weigh it again to be sure."),
  )

  with_example_cafe(() => {
    run_all(["weigh Catan 1195.9 -t 3", "weigh Catan 1195.9", "count Catan die=2"])
    expect output_of("weigh Catan {grams}") == "Catan is {verdict}\n"
  })
}

test "a count that leaves a box's weight unknown asks for it, so strays are traced" {
  with_example_cafe(() => {
    line = "Catan should weigh 1198.2 g, and is on the shelf."
    for command in ["count Catan road=57", "show Catan", "revise Catan catan.csv"] {
      expect output_of(command).lines()[0] == "{line} Weigh it again to be sure."
    }

    expect_tonight("No boxes to open.")
    expect output_of("weigh Catan 1198.2") == "Catan weighs right.\n"
    for command in ["show Catan", "revise Catan catan.csv", "count Catan road=57"] {
      expect output_of(command).lines()[0] == line
    }

    run_all(["weigh Catan 1194.1 -t 3", "weigh Catan 1194.1", "weigh Azul 904.1 -t 4"])
    expect output_of("tonight").contains("    - 1 × die in Azul")
  })
}

test "a restock, a fresh weight or a count that agrees with the scale needs no weighing" {
  with_simple_cafe(() => {
    known = "Catan should weigh 1200 g, and is on the shelf.\n"
    run_all(["weigh Catan 1197 -t 3"])
    expect output_of("count Catan road=58") == "Catan should weigh 1197 g, and is on the shelf.\n"
    run_all(["weigh Catan 1197"])  // Or the next count is a correction.
    expect output_of("count Catan road=60") == known
    run_all(["weigh Catan 1200", "count Catan road=57"])
    expect output_of("count Catan road=60") == known
    run_all(["weigh Catan 1210", "count Catan road=57"])
    expect output_of("count Catan die=2 road=57 robber=1 --grams 1200") == known
  })
}

test "correcting a count doesn't hide a lasting loss" {
  (slip, right) = each(("road=53", "road=60"), ("die=1", "die=2"))
  with_example_cafe(() => {
    run_all(die_in_azul)
    run_all(["count Catan {slip}"])
    expect output_of("count Catan {right}")
      == "Catan should weigh 1200 g, and is on the shelf. Weigh it again to be sure.\n"
    expect_tonight("No boxes to open.\nWeigh again: Azul, Catan")
    expect output_of("show Catan").contains("counted {slip}; should weigh 1195.")
  })
}

test "a box that still weighs light after a corrected count is opened" {
  with_example_cafe(() => {
    run_all(die_in_azul)
    run_all(["count Catan road=53", "count Catan road=60", "weigh Catan 1195.9"])
    expect_tonight("""
      Open tonight:
        Catan is 4.1 g light, and has been off since 2027-03-01. It may be unplayable.
          - 1 × die in Azul (which gained 4.1 g at table 4 on 2027-03-01)
          - 1 × city + 1 × resource card in Azul (which gained 4.1 g at table 4 on 2027-03-01)
          - 4 × settlement in Azul (which gained 4.1 g at table 4 on 2027-03-01)
      Weigh again: Azul
      """)
  })
}

test "a count that's corrected doesn't end the search for a short piece" {
  between = each("shelf", "weigh Catan 1195.9")
  with_example_cafe(() => {
    run_all(die_in_azul)
    run_all(["count Catan die=1", between, "count Catan die=11"])
    expect output_of("shelf") == "Azul\nCatan\n"
    run_all(["count Catan die=1"])
    expect_tonight("""
      No boxes to open.
      Weigh again: Azul
      Off the shelf until restocked:
        Catan: 1 × die, needs 2
          - for its die, try Azul (4.1 g heavy)
      """)
  })
}

test "a fresh weight is a weighing just after its count" {
  others = "robber=1 road=60 settlement=20 city=16 'resource card'=95"
  with_example_cafe(() => {
    run_all(die_in_azul)
    run_all(["count Catan die=1", "count Catan die=2", "count Catan die=1 {others} --grams 1195.9"])
    expect output_of("tonight").contains("for its die, try Azul")

    // So this count is a restock, and no correction.
    expect output_of("count Catan die=2") == "Catan should weigh 1200 g, and is on the shelf.\n"
    run_all(["count Catan die=2 {others} --grams 1200", "count Catan die=1"])
    expect not output_of("tonight").contains("try Azul")
  })
}
