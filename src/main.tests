// Runs the real main on a simulated machine. The tests in commands/ share these helpers.
import server/scenarios { CommandResult, read_file, run_command, write_file }
import ./fixtures { simple_catan_csv }

const simple_azul_csv = "piece,grams,full,minimum\ntile,3.2,100,98\nmarker,0.7,4,2\n"

pub fn with_no_records(scene: fn()) {
  files: [(Str, [u8])] = [("catan.csv", simple_catan_csv), ("azul.csv", simple_azul_csv)]
  scenarios.run(main, autostart: false, files: files, scene)
}

// Sets up the simple Catan and Azul, with the tolerance left at 1 g.
pub fn with_simple_cafe(scene: fn()) {
  with_no_records(() => {
    run_all(["add Catan catan.csv --grams 1200", "add Azul azul.csv --grams 900"])
    scene()
  })
}

pub const example_catan_csv: [u8] = embed "../examples/catan.csv"
const example_azul_csv: [u8] = embed "../examples/azul.csv"

// Sets up the café in README.md, with the lists in examples/ and a tolerance of 0.3 g.
pub fn with_example_cafe(scene: fn()) {
  with_no_records(() => {
    write_file("catan.csv", example_catan_csv)
    write_file("azul.csv", example_azul_csv)
    run_all(["add Catan catan.csv --grams 1200", "add Azul azul.csv --grams 900", "scale 0.3"])
    scene()
  })
}

// Runs a command that has to succeed.
pub fn output_of(command: Str) -> Text {
  result = run_command(command)
  expect (result.exit_code, result.stderr) == (0, "")
  result.stdout
}

pub fn run_all(commands: [Str]) {
  for command in commands { _ = output_of(command) }
}

pub fn expect_tonight(expected: Str) { expect output_of("tonight") == "{expected}\n" }

pub fn refused(message: Str) -> CommandResult {
  CommandResult { exit_code: 1, stderr: "boxes: {message}\n" }
}

test "a command that has a mistake changes nothing" with scenarios {
  with_simple_cafe(() => {
    before = read_file("boxes.json")
    for command in ["count Uno die=1", "weigh Uno 900", "revise Uno azul.csv", "show Uno"] {
      expect run_command(command) == refused("there's no box called Uno")
    }

    expect run_command("add Uno uno.csv --grams 5")
      == refused("\"uno.csv\": no such file or folder")
    for bad in ["", "die", "die=-1", "die=1000001", "die=1 --grams 0"] {
      expect run_command("count Catan {bad}").exit_code == 2
    }

    expect read_file("boxes.json") == before
  })
}
