// The records file: where it is, what it holds, and that nothing in it is lost.
import server/scenarios {
  check_all_or_nothing, check_concurrent, read_file, run_command, write_file,
}
import ../fixtures { simple_catan_csv }
import ../main { output_of, refused, run_all, with_no_records, with_simple_cafe }

with scenarios

test "the records can be kept elsewhere" {
  with_simple_cafe(() => {
    run_all(["BOXES_DATA=other.json add Spare catan.csv --grams 1200"])
    expect output_of("--data other.json shelf") == "Spare\n"
    expect output_of("BOXES_DATA=other.json --data boxes.json shelf") == "Azul\nCatan\n"
  })
}

test "records that are missing or damaged are never replaced" {
  with_no_records(() => {
    missing =
      refused("there are no records in boxes.json. Add a box first, or name the file with --data")
    expect run_command("shelf") == missing
    expect run_command("count Catan die=1") == missing
    write_file("boxes.json", `{"boxes":`)
    result = run_command("add Catan catan.csv --grams 1200")
    expect result.exit_code == 1
    expect result.stderr.starts_with("boxes: the records in boxes.json can't be read: ")
    expect read_file("boxes.json") == `{"boxes":`
  })
}

const saved_records: [u8] = embed "saved_records.json"

test "records that an earlier version saved still open" {
  with_no_records(() => {
    write_file("boxes.json", saved_records)
    expect output_of("tonight --top 1") == """
      Open tonight:
        Catan is 4.1 g light, and has been off since 2026-03-14. It may be unplayable.
          - 1 × die missing
          - 1 × city + 1 × resource card missing
          - 7 × road missing
      For another night: Azul

      """

    expect output_of("clear 1") == "Find 1 (red die) is off the list.\n"
  })
}

test "a find's number of pieces is saved, and is one in older records" {
  with_no_records(() => {
    find = `{"number":1,"what":"key","grams":19.2,"night":"2026-03-14"}`
    write_file("boxes.json", `{"tolerance":1,"boxes":{},"finds_ever":1,"finds":[` + find + "]}")
    run_all(["found tiles 19.2 --pieces 6"])
    expect read_file("boxes.json") is some(saved) and saved.contains(`"pieces":6`)
    expect output_of("finds").starts_with("Find 1: key, 19.2 g, found on 2026-03-14\n")
  })
}

table Concurrent | arguments: Str {
  add_box        | "add Spare catan.csv --grams 1200"
  count_dice     | "count Catan die=1"
  count_tiles    | "count Azul tile=90"
  weigh_box      | "weigh Catan 1196 -t 3"
  add_find       | "found die 4"
  clear_find     | "clear 1"
  revise_list    | "revise Catan easy.csv"
  remove_box     | "remove Catan"
  set_scale      | "scale 0.2"
  list_shelf     | "shelf"
}

// Sets up a café in which each of those commands has something to do.
fn with_busy_cafe(scene: fn()) {
  with_simple_cafe(() => {
    write_file("easy.csv", simple_catan_csv.replace("die,4,2,2", "die,4,2,1"))
    run_all(["found card 2"])
    scene()
  })
}

test "two commands at once act as if one ran after the other" (
  first: Concurrent,
  second: Concurrent,
) {
  set_time_limit(120s)
  with_busy_cafe(() => check_concurrent(first.arguments, second.arguments))
}

test "two people can each add the first box at once" {
  with_no_records(
    () => check_concurrent("add Catan catan.csv --grams 1200", "add Azul azul.csv --grams 900")
  )
}

test "whatever fails, a count is saved whole or not at all" {
  with_simple_cafe(() => check_all_or_nothing("count Catan die=1", reads: ["show Catan"]))
}

test "whatever fails, a change by any command but count is saved whole or not at all" {
  command =
    each(Concurrent.all.filter(each => each is not :count_dice | :count_tiles | :list_shelf))
  with_busy_cafe(() => check_all_or_nothing(command.arguments))
}

test "whatever fails, the first box is saved whole or not at all" {
  with_no_records(() => check_all_or_nothing("add Catan catan.csv --grams 1200", reads: ["shelf"]))
}
