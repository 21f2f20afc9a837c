// Runs the real main on a simulated machine. The tests in commands/ share these helpers.
import server/scenarios { CommandResult, read_file, run_command, write_file }
import ./fixtures { simple_catan_csv }

const simple_azul_csv = "piece,grams,full,minimum\ntile,3.2,100,98\nmarker,0.7,4,2\n"

pub fn with_no_records(scene: fn()) {
  files: [(Str, [u8])] = [("catan.csv", simple_catan_csv), ("azul.csv", simple_azul_csv)]
  scenarios.run(main, autostart: false, files: files, scene)
}

// Sets up the simple Catan and Azul, with the tolerance left at 1 g.
pub fn with_simple_cafe(scene: fn()) {
  with_no_records(() => {
    run_all(["add Catan catan.csv --grams 1200", "add Azul azul.csv --grams 900"])
    scene()
  })
}

pub const example_catan_csv: [u8] = embed "../examples/catan.csv"
const example_azul_csv: [u8] = embed "../examples/azul.csv"

// Sets up the café in README.md, with the lists in examples/ and a tolerance of 0.3 g.
pub fn with_example_cafe(scene: fn()) {
  with_no_records(() => {
    write_file("catan.csv", example_catan_csv)
    write_file("azul.csv", example_azul_csv)
    run_all(["add Catan catan.csv --grams 1200", "add Azul azul.csv --grams 900", "scale 0.3"])
    scene()
  })
}

// Runs a command that has to succeed.
pub fn output_of(command: Str) -> Text {
  result = run_command(command)
  expect (result.exit_code, result.stderr) == (0, "")
  result.stdout
}

pub fn run_all(commands: [Str]) {
  for command in commands { _ = output_of(command) }
}

pub fn expect_tonight(expected: Str) { expect output_of("tonight") == "{expected}\n" }

pub fn refused(message: Str) -> CommandResult {
  CommandResult { exit_code: 1, stderr: "boxes: {message}\n" }
}

test "a find is suggested until it's cleared, and restocks nothing by itself" with scenarios {
  with_simple_cafe(() => {
    run_all(["weigh Catan 1196 -t 3", "weigh Catan 1196"])
    expect output_of("found 'red die' 4.1 -t 2")
      == "Find 1: red die, 4.1 g, found by table 2 on 2027-03-01.\n"
    expect output_of("tonight")
      .contains("unplayable.\n    - 1 × die dropped on the floor (find 1, red die)\n    - 2 × road")
    run_all(["count Catan die=1"])
    expect output_of("tonight").ends_with("needs 2\n    - for its die, try find 1 (red die)\n")
    expect output_of("clear 1") == "Find 1 (red die) is off the list.\n"
    expect output_of("tonight").ends_with("needs 2\n")
    expect output_of("shelf") == "Azul\n"
    expect run_command("clear 1") == refused("there's no find 1 on the list")
    run_all(["found card 2"])
    expect output_of("finds") == "Find 2: card, 2 g, found on 2027-03-01\n"
  })
}

test "a find that's named as one piece isn't offered as another" with scenarios {
  with_simple_cafe(() => {
    run_all(["scale 2", "count Catan die=1", "found road 2.5"])
    expect_tonight("No boxes to open.\nOff the shelf until restocked:\n  Catan: 1 × die, needs 2")
  })
}

fn add_ludo() {
  write_file("ludo.csv", "piece,grams,full,minimum\ndie,4.1,2,2\npawn,4,4,4\n")
  run_all(["add Ludo ludo.csv --grams 400"])
}

test "punctuation doesn't stop a find from naming a short piece" with scenarios {
  with_no_records(() => {
    add_ludo()
    run_all(["count Ludo die=1 pawn=3"])
    for what in ["die, red", "(pawns)", "blue/PAWN?", "soldier", "die2"] {
      run_all(["found '{what}' 4"])
    }

    expect_tonight("""
      No boxes to open.
      Off the shelf until restocked:
        Ludo: 1 × die, needs 2; 3 × pawn, needs 4
          - for its die, try find 1 (die, red), 4 (soldier), 5 (die2)
          - for its pawn, try find 2 ((pawns)), 3 (blue/PAWN?), 4 (soldier), 5 (die2)
      """)
  })
}

test "nor from naming a piece in a hint or a pile" with scenarios {
  with_no_records(() => {
    add_ludo()
    run_all(["weigh Ludo 392 -t 3", "weigh Ludo 392", "found 'die, red' 4 -t 3"])
    expect not output_of("tonight").contains("pawn dropped")
    run_all(["found 'die, blue' 4 -t 3"])
    expect output_of("tonight").lines()[2] == "    - 2 × die dropped on the floor (finds 1, 2)"
    expect not output_of("tonight").contains("pawn dropped")
  })
}

const catan_without_a_die: [Str] = [
  "weigh Catan 1195.9 -t 3",
  "weigh Catan 1195.9",
  "count Catan die=1",
]

fn add_dixit() {
  write_file("dixit.csv", "piece,grams,full,minimum\ncard,5,84,70\n")
  run_all(["add Dixit dixit.csv --grams 800"])
}

test "a game that's off the shelf is pointed to a heavy box until that weighs right"
    with scenarios {
  with_example_cafe(() => {
    run_all(catan_without_a_die)
    run_all(["weigh Azul 904.1 -t 4", "found 'red die' 4.1 -t 3"])
    expect_tonight("""
      No boxes to open.
      Weigh again: Azul
      Off the shelf until restocked:
        Catan: 1 × die, needs 2
          - for its die, try find 1 (red die)
          - for its die, try Azul (4.1 g heavy)
      """)

    expect output_of("weigh Azul 900") == "Azul weighs right.\n"
    expect_tonight("""
      No boxes to open.
      Off the shelf until restocked:
        Catan: 1 × die, needs 2
          - for its die, try find 1 (red die)
      """)
  })
}

test "the heavy boxes are within the tolerance, and in alphabetical order" with scenarios {
  with_example_cafe(() => {
    write_file("hive.csv", "piece,grams,full,minimum\nbug,15,22,22\n")
    write_file("go.csv", "piece,grams,full,minimum\nstone,2,361,300\n")
    run_all(["add Hive hive.csv --grams 600", "add go go.csv --grams 1500"])
    add_dixit()
    run_all(catan_without_a_die)
    run_all(["weigh Hive 604.4 -t 2", "weigh go 1503.8 -t 3"])
    run_all(["weigh Dixit 804.401 -t 4", "weigh Azul 904.2 -t 4"])
    expect_tonight("""
      No boxes to open.
      Weigh again: Azul, Dixit, go, Hive
      Off the shelf until restocked:
        Catan: 1 × die, needs 2
          - for its die, try Azul (4.2 g heavy), go (3.8 g heavy), Hive (4.4 g heavy)
      """)
  })
}

test "a box may be heavy by several pieces, but no more than the game lacks" with scenarios {
  with_example_cafe(() => {
    add_dixit()
    run_all(["weigh Catan 1219.2 -t 3", "weigh Catan 1219.2", "weigh Dixit 822.4 -t 5"])
    run_all(["weigh Azul 880.8 -t 4", "weigh Azul 880.8", "count Azul tile=94"])
    expect_tonight("""
      Open tonight:
        Catan is 19.2 g heavy, and has been off since 2027-03-01.
          - 6 × tile from Azul (which lost 19.2 g at table 4 on 2027-03-01)
      Weigh again: Dixit
      Off the shelf until restocked:
        Azul: 94 × tile, needs 96
          - for its tile, try Catan (19.2 g heavy)
      """)
  })
}

test "a box may be heavy by fewer pieces than the game lacks" with scenarios {
  with_example_cafe(() => {
    run_all(["remove Azul", "add Azul azul.csv tile=97 --grams 900", "weigh Catan 1206.5 -t 5"])
    run_all(["weigh Azul 893.6 -t 4", "weigh Azul 893.6", "count Azul tile=95"])
    expect_tonight("""
      No boxes to open.
      Weigh again: Catan
      Off the shelf until restocked:
        Azul: 95 × tile, needs 96
          - for its tile, try Catan (6.5 g heavy)
      """)
  })
}

test "each short piece has its own heavy boxes, after its own finds" with scenarios {
  with_example_cafe(() => {
    add_dixit()
    run_all(["weigh Catan 1195.9 -t 3", "weigh Catan 1186.9 -t 7", "count Catan die=1 robber=0"])
    run_all(["weigh Azul 909 -t 8", "weigh Dixit 804.1 -t 4", "found robber 9 -t 7"])
    expect_tonight("""
      No boxes to open.
      Weigh again: Azul, Dixit
      Off the shelf until restocked:
        Catan: 1 × die, needs 2; 0 × robber, needs 1
          - for its die, try Dixit (4.1 g heavy)
          - for its robber, try find 1 (robber)
          - for its robber, try Azul (9 g heavy)
      """)
  })
}

test "a box that's light, or has been counted since it was heavy, isn't named" with scenarios {
  with_example_cafe(() => {
    add_dixit()
    run_all(catan_without_a_die)
    run_all(["weigh Azul 904.1 -t 4", "count Azul tile=100", "weigh Dixit 795.9 -t 2"])
    expect_tonight("""
      No boxes to open.
      Weigh again: Azul, Dixit
      Off the shelf until restocked:
        Catan: 1 × die, needs 2
      """)
  })
}

test "pieces that were weighed together are one find" with scenarios {
  with_example_cafe(() => {
    run_all(["weigh Azul 880.8 -t 4", "weigh Azul 880.8"])
    expect output_of("found tiles 19.5 -t 4 --pieces 6")
      == "Find 1: tiles, 6 pieces, 19.5 g, found by table 4 on 2027-03-01.\n"
    run_all(["found tiles 19.6 -t 4 --pieces 6", "found key 19.2 -t 4 --pieces 1"])
    expect_tonight("""
      Open tonight:
        Azul is 19.2 g light, and has been off since 2027-03-01. It may be unplayable.
          - 6 × tile dropped on the floor (find 1, tiles)
      """)

    expect output_of("finds") == """
      Find 1: tiles, 6 pieces, 19.5 g, found by table 4 on 2027-03-01
      Find 2: tiles, 6 pieces, 19.6 g, found by table 4 on 2027-03-01
      Find 3: key, 19.2 g, found by table 4 on 2027-03-01

      """

    // It's offered for a short piece even if it's more than the game lacks.
    run_all(["count Azul tile=95"])
    expect output_of("tonight").ends_with("needs 96\n    - for its tile, try find 1 (tiles)\n")
  })
}

test "cards that were logged singly are offered together" with scenarios {
  with_example_cafe(() => {
    run_all(["weigh Catan 1194.9 -t 3", "weigh Catan 1194.9"])
    for _ in 0..3 { run_all(["found 'resource card' 1.7 -t 3"]) }
    expect_tonight("""
      Open tonight:
        Catan is 5.1 g light, and has been off since 2027-03-01. It may be unplayable.
          - 3 × resource card dropped on the floor (finds 1, 2, 3)
          - 1 × die + 1 × settlement missing
          - 8 × road missing
      """)
  })
}

test "the rest of a spill may be missing beside a pile or a skipped find" with scenarios {
  with_example_cafe(() => {
    run_all([
      "weigh Catan 1188.1 -t 3",
      "weigh Catan 1188.1",
      "weigh Azul 884 -t 20",
      "weigh Azul 884",
    ])
    run_all(["found cards 3.4 -t 3 --pieces 2", "found card 1.7 -t 9", "found card 1.7 -t 4"])
    run_all(["found tiles 6.4 -t 20 --pieces 2", "found tiles 12.8 -t 20 --pieces 4"])
    run_all(["found tiles 9.6 -t 21 --pieces 3"])
    expect_tonight("""
      Open tonight:
        Azul is 16 g light, and has been off since 2027-03-01. It may be unplayable.
          - 5 × tile dropped on the floor (finds 4, 6)
          - 4 × tile dropped on the floor (find 5, tiles), and 1 × tile missing
          - 1 × tile + 1 × factory + 1 × score marker missing
        Catan is 11.9 g light, and has been off since 2027-03-01. It may be unplayable.
          - 3 × resource card dropped on the floor (finds 1, 3), and 4 × resource card missing
          - 20 × road missing
          - 11 × settlement missing
      """)
  })
}

test "a pile is in order of number, even if the records were edited by hand" with scenarios {
  with_simple_cafe(() => {
    run_all(["scale 0.1", "weigh Azul 893.6 -t 3", "weigh Azul 893.6"])
    list = [3, 1, 1, 2]
      .map(number => `{"what":"tile","grams":3.2,"night":"2027-03-01","number":` + "{number}}")
      .join(",")
    saved = read_file("boxes.json") else panic("it has been saved")
    write_file("boxes.json", saved.replace(`"finds":[]`, `"finds":[` + list + "]"))
    expect output_of("tonight").lines()[2] == "    - 2 × tile dropped on the floor (finds 1, 2)"
  })
}

test "a find is from one piece to a million" with scenarios {
  with_simple_cafe(() => {
    for bad in ["0", "-1", "1000001", "1.5", "six", "''", ""] {
      result = run_command("found tiles 19.2 --pieces {bad}")
      expect (result.exit_code, result.stdout) == (2, "") and result.stderr.contains("pieces")
    }

    expect output_of("found beads 1000 --pieces 1000000")
      == "Find 1: beads, 1000000 pieces, 1000 g, found on 2027-03-01.\n"
  })
}

test "a mistake changes nothing" with scenarios {
  with_simple_cafe(() => {
    before = read_file("boxes.json")
    for command in ["count Uno die=1", "weigh Uno 900", "revise Uno azul.csv", "show Uno"] {
      expect run_command(command) == refused("there's no box called Uno")
    }

    expect run_command("add Uno uno.csv --grams 5")
      == refused("\"uno.csv\": no such file or folder")
    for bad in ["", "die", "die=-1", "die=1000001", "die=1 --grams 0"] {
      expect run_command("count Catan {bad}").exit_code == 2
    }

    expect read_file("boxes.json") == before
  })
}
