// The heavy boxes under "Off the shelf".
import server/scenarios { write_file }
import ../main { expect_tonight, output_of, run_all, with_example_cafe }

with scenarios

const catan_without_a_die: [Str] = [
  "weigh Catan 1195.9 -t 3",
  "weigh Catan 1195.9",
  "count Catan die=1",
]

fn add_dixit() {
  write_file("dixit.csv", "piece,grams,full,minimum\ncard,5,84,70\n")
  run_all(["add Dixit dixit.csv --grams 800"])
}

test "a game that's off the shelf is pointed to a heavy box until that weighs right" {
  with_example_cafe(() => {
    run_all(catan_without_a_die)
    run_all(["weigh Azul 904.1 -t 4", "found 'red die' 4.1 -t 3"])
    expect_tonight("""
      No boxes to open.
      Weigh again: Azul
      Off the shelf until restocked:
        Catan: 1 × die, needs 2
          - for its die, try find 1 (red die)
          - for its die, try Azul (4.1 g heavy)
      """)

    expect output_of("weigh Azul 900") == "Azul weighs right.\n"
    expect_tonight("""
      No boxes to open.
      Off the shelf until restocked:
        Catan: 1 × die, needs 2
          - for its die, try find 1 (red die)
      """)
  })
}

test "the heavy boxes are within the tolerance, and in alphabetical order" {
  with_example_cafe(() => {
    write_file("hive.csv", "piece,grams,full,minimum\nbug,15,22,22\n")
    write_file("go.csv", "piece,grams,full,minimum\nstone,2,361,300\n")
    run_all(["add Hive hive.csv --grams 600", "add go go.csv --grams 1500"])
    add_dixit()
    run_all(catan_without_a_die)
    run_all(["weigh Hive 604.4 -t 2", "weigh go 1503.8 -t 3"])
    run_all(["weigh Dixit 804.401 -t 4", "weigh Azul 904.2 -t 4"])
    expect_tonight("""
      No boxes to open.
      Weigh again: Azul, Dixit, go, Hive
      Off the shelf until restocked:
        Catan: 1 × die, needs 2
          - for its die, try Azul (4.2 g heavy), go (3.8 g heavy), Hive (4.4 g heavy)
      """)
  })
}

test "a box may be heavy by several pieces, but no more than the short game lacks" {
  with_example_cafe(() => {
    add_dixit()
    run_all(["weigh Catan 1219.2 -t 3", "weigh Catan 1219.2", "weigh Dixit 822.4 -t 5"])
    run_all(["weigh Azul 880.8 -t 4", "weigh Azul 880.8", "count Azul tile=94"])
    expect_tonight("""
      Open tonight:
        Catan is 19.2 g heavy, and has been off since 2027-03-01.
          - 6 × tile from Azul (which lost 19.2 g at table 4 on 2027-03-01)
      Weigh again: Dixit
      Off the shelf until restocked:
        Azul: 94 × tile, needs 96
          - for its tile, try Catan (19.2 g heavy)
      """)
  })
}

test "a box may be heavy by fewer pieces than the short game lacks" {
  with_example_cafe(() => {
    run_all(["remove Azul", "add Azul azul.csv tile=97 --grams 900", "weigh Catan 1206.5 -t 5"])
    run_all(["weigh Azul 893.6 -t 4", "weigh Azul 893.6", "count Azul tile=95"])
    expect_tonight("""
      No boxes to open.
      Weigh again: Catan
      Off the shelf until restocked:
        Azul: 95 × tile, needs 96
          - for its tile, try Catan (6.5 g heavy)
      """)
  })
}

test "each short piece has its own heavy boxes, after its own finds" {
  with_example_cafe(() => {
    add_dixit()
    run_all(["weigh Catan 1195.9 -t 3", "weigh Catan 1186.9 -t 7", "count Catan die=1 robber=0"])
    run_all(["weigh Azul 909 -t 8", "weigh Dixit 804.1 -t 4", "found robber 9 -t 7"])
    expect_tonight("""
      No boxes to open.
      Weigh again: Azul, Dixit
      Off the shelf until restocked:
        Catan: 1 × die, needs 2; 0 × robber, needs 1
          - for its die, try Dixit (4.1 g heavy)
          - for its robber, try find 1 (robber)
          - for its robber, try Azul (9 g heavy)
      """)
  })
}

test "a short game isn't pointed to a light box, or to one that's been counted since" {
  with_example_cafe(() => {
    add_dixit()
    run_all(catan_without_a_die)
    run_all(["weigh Azul 904.1 -t 4", "count Azul tile=100", "weigh Dixit 795.9 -t 2"])
    expect_tonight("""
      No boxes to open.
      Weigh again: Azul, Dixit
      Off the shelf until restocked:
        Catan: 1 × die, needs 2
      """)
  })
}
