// Which games are on the shelf list.
import server/scenarios { run_command }
import ../main { output_of, refused, run_all, with_example_cafe, with_no_records, with_simple_cafe }

with scenarios

test "a short count takes a game off the shelf until it's restocked" {
  with_simple_cafe(() => {
    expect output_of("shelf") == "Azul\nCatan\n"
    expect output_of("count catan die=1 road=55")
      == "Catan should weigh 1188.5 g, and is off the shelf (1 × die, needs 2; 55 × road, needs 56). Weigh it again to be sure.\n"
    run_all(["count catan die=2"])
    expect output_of("shelf") == "Azul\n"
    expect output_of("count catan road=56")
      == "Catan should weigh 1194 g, and is on the shelf. Weigh it again to be sure.\n"
    expect output_of("shelf") == "Azul\nCatan\n"
  })
}

test "a box can be short from the start" {
  with_no_records(() => {
    expect output_of("add 'Old Catan' catan.csv die=0 --grams 1192")
      == "Old Catan should weigh 1192 g, and is off the shelf (0 × die, needs 2).\n"
    expect output_of("shelf") == ""
  })
}

test "the shelf is in alphabetical order whatever the case, with accented names last" {
  with_example_cafe(() => {
    for name in ["Évolution", "Zombicide", "go"] { run_all(["add {name} azul.csv --grams 900"]) }
    run_all(["count Azul tile=95"])
    expect output_of("shelf") == "Catan\ngo\nZombicide\nÉvolution\n"
  })
}

test "a box can be removed" {
  with_simple_cafe(() => {
    expect output_of("remove catan") == "Catan is removed.\n"
    expect output_of("shelf") == "Azul\n"
    expect run_command("remove catan") == refused("there's no box called catan")
  })
}
