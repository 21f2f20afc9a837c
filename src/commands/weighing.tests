// What a weighing says, and which boxes it sends staff to open.
import server/scenarios { run_command }
import ../main { expect_tonight, output_of, run_all, with_example_cafe, with_simple_cafe }
import ../pieces { Count }

with scenarios

test "each weighing says how the box compares with its record" {
  with_simple_cafe(() => {
    expect output_of("weigh catan 1199 -t 3") == "Catan weighs right.\n"
    expect output_of("weigh catan 1195.9 -t 3")
      == "Catan is 4.1 g light. Weigh it again to be sure.\n"
    expect output_of("weigh catan 1196") == "Catan is 4 g light. That's a lasting change.\n"
    expect output_of("shelf") == "Azul\nCatan\n"

    // The die turns up, but only a count can put the game back on the shelf.
    run_all(["count catan die=1"])
    expect output_of("weigh catan 1200")
      == "Catan is 4 g heavy. Weigh it again to be sure. Keep it off the shelf (1 × die, needs 2).\n"
    expect output_of("shelf") == "Azul\n"
  })
}

test "the tolerance can be set" {
  with_simple_cafe(() => {
    expect output_of("scale") == "The scale's tolerance is 1 g.\n"
    expect output_of("scale 0.2") == "The scale's tolerance is 0.2 g.\n"
    expect output_of("weigh azul 899.3") == "Azul is 0.7 g light. Weigh it again to be sure.\n"
    expect run_command("scale -1").exit_code == 2
  })
}

test "a box is opened only once its change lasts, and until it's counted" {
  with_simple_cafe(() => {
    expect_tonight("No boxes to open.")
    run_all(["weigh Catan 1196 -t 3"])
    expect_tonight("No boxes to open.\nWeigh again: Catan")
    run_all(["weigh Catan 1196"])
    expect_tonight("""
      Open tonight:
        Catan is 4 g light, and has been off since 2027-03-01. It may be unplayable.
          - 1 × die missing
          - 2 × road missing
          - 3 × road missing
      """)

    run_all(["count Catan die=1"])
    expect_tonight("""
      No boxes to open.
      Off the shelf until restocked:
        Catan: 1 × die, needs 2
      """)

    run_all(["weigh Catan 1200", "weigh Catan 1200"])
    expect output_of("tonight").contains("    - 1 × die back in the box\nOff the shelf")
  })
}

test "a change that nothing fits is still reported, and the urgent box is first" {
  with_simple_cafe(() => {
    run_all(["weigh Catan 1300", "weigh Catan 1300", "weigh Azul 870", "weigh Azul 870"])
    expect_tonight("""
      Open tonight:
        Azul is 30 g light, and has been off since 2027-03-01. It may be unplayable.
          No small set of pieces fits. Count everything.
        Catan is 100 g heavy, and has been off since 2027-03-01.
          No small set of pieces fits. Look for what doesn't belong.
      """)

    expect output_of("tonight --top 1").ends_with("Count everything.\nFor another night: Catan\n")
  })
}

test "five boxes are opened, and every other box that's off is named" {
  with_simple_cafe(() => {
    for number in 1..=6 {
      weigh = "weigh {number} {910 - number}"
      run_all(["add {number} azul.csv --grams 900", weigh, weigh])
    }

    run_all(["add Alhambra azul.csv --grams 900"])
    run_all(["weigh Catan 1196", "weigh Azul 904", "weigh Alhambra 904"])
    expect output_of("tonight")
      .ends_with("For another night: 6\nWeigh again: Alhambra, Azul, Catan\n")
  })
}

test "a mistyped weight can be corrected by repeating the whole command" {
  again = each("", "--table 3")
  with_example_cafe(() => {
    run_all(["weigh Catan 1159.9 --table 3", "weigh Catan 1195.9 {again}"])
    run_all(["weigh Azul 904.1 --table 4"])
    expect_tonight("""
      Open tonight:
        Catan is 4.1 g light, and has been off since 2027-03-01. It may be unplayable.
          - 1 × die in Azul (which gained 4.1 g at table 4 on 2027-03-01)
          - 1 × city + 1 × resource card in Azul (which gained 4.1 g at table 4 on 2027-03-01)
          - 7 × road in Azul (which gained 4.1 g at table 4 on 2027-03-01)
      Weigh again: Azul
      """)

    expect output_of("show Catan")
      .contains("weighed 1159.9 g after table 3 (40.1 g light)\n2027-03-01  weighed 1195.9 g")
  })
}
