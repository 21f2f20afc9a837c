// Changing a piece list.
import server/scenarios { run_command, write_file }
import ../fixtures { simple_catan_csv }
import ../main {
  example_catan_csv, output_of, refused, run_all, with_example_cafe, with_simple_cafe,
}

with scenarios

test "a revised piece list doesn't change the record" {
  with_simple_cafe(() => {
    write_file("new.csv", simple_catan_csv.replace("die,4,", "die,6,") + "ship,2,15,10\n")
    expect output_of("revise Catan new.csv")
      == "Catan should weigh 1200 g, and is off the shelf (0 × ship, needs 10).\n"
    expect output_of("count Catan ship=15 die=3")
      == "Catan should weigh 1236 g, and is on the shelf.\n"
    expect run_command("revise Catan catan.csv")
      == refused("the list leaves out ship, which is recorded as in the box")
  })
}

test "a piece's weight can be corrected between two counts of it" {
  with_simple_cafe(() => {
    write_file("wrong.csv", simple_catan_csv.replace("die,4,", "die,5.5,"))
    run_all(["revise Catan wrong.csv", "count Catan die=1", "revise Catan catan.csv"])
    expect output_of("count Catan die=2") == "Catan should weigh 1200 g, and is on the shelf.\n"
    expect output_of("weigh Catan 1198.5") == "Catan is 1.5 g light. Weigh it again to be sure.\n"
  })
}

test "a list whose pieces outweigh the box is refused, so a short count still works" {
  with_simple_cafe(() => {
    write_file("wrong.csv", simple_catan_csv.replace("die,4,", "die,4000,"))
    too_heavy = refused("those pieces would weigh more than the whole box")
    expect run_command("add Spare wrong.csv --grams 1200") == too_heavy
    expect run_command("revise Catan wrong.csv") == too_heavy
    run_all(["count Catan die=1"])
    expect output_of("shelf") == "Azul\n"
  })
}

test "lowering a minimum is no way back onto the shelf" {
  with_simple_cafe(() => {
    run_all(["count Catan die=1"])
    write_file("new.csv", simple_catan_csv.replace("die,4,2,2", "die,4,2,1"))
    expect run_command("revise Catan new.csv")
      == refused("that would let Catan back on the shelf without restocking its die")
    expect output_of("shelf") == "Azul\n"
  })
}

test "a minimum can't be lowered for a piece that was short from the start" {
  with_example_cafe(() => {
    expect output_of("add 'Old Catan' catan.csv die=1 --grams 1195.9")
      == "Old Catan should weigh 1195.9 g, and is off the shelf (1 × die, needs 2).\n"
    write_file("easy.csv", example_catan_csv.replace("die,4.1,2,2", "die,4.1,2,1"))
    expect run_command("revise 'old catan' easy.csv")
      == refused("that would let Old Catan back on the shelf without restocking its die")
  })
}

test "another shortage is no cover for lowering a minimum or dropping a piece" {
  (dice, die_row) = each((1, "die,4,2,1\n"), (0, "die,4,2,0\n"), (0, ""), (0, "Die,4,2,2\n"))
  with_simple_cafe(() => {
    run_all(["count Catan die={dice} road=50"])
    write_file("new.csv", simple_catan_csv.replace("die,4,2,2\n", die_row))
    expect run_command("revise Catan new.csv")
      == refused("that would let Catan back on the shelf without restocking its die")
    run_all(["count Catan road=60"])
    expect output_of("shelf") == "Azul\n"
  })
}

test "a mistake in a revised list can be taken back" {
  mistake = each(simple_catan_csv.replace("60,56", "60,60"), simple_catan_csv + "ship,2,15,10\n")
  with_simple_cafe(() => {
    write_file("wrong.csv", mistake)
    run_all(["count Catan road=58", "revise Catan wrong.csv"])
    expect output_of("shelf") == "Azul\n"
    run_all(["revise Catan catan.csv"])
    expect output_of("shelf") == "Azul\nCatan\n"
  })
}

test "a short game's list can still be corrected" {
  with_simple_cafe(() => {
    write_file("typo.csv", simple_catan_csv.replace("60,56", "60,52") + "shp,2,15,10\n")
    write_file("new.csv", simple_catan_csv.replace("60,56", "60,52") + "ship,2,15,10\n")
    run_all(["count Catan road=50", "revise Catan typo.csv", "revise Catan new.csv"])
    run_all(["count Catan road=52 ship=15"])
    expect output_of("shelf") == "Azul\nCatan\n"
  })
}
