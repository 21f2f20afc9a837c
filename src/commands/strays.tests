// Pieces that went home in the wrong box.
import time
import server/scenarios { move_clock, write_file }
import ../main { expect_tonight, output_of, run_all, with_example_cafe, with_simple_cafe }

with scenarios

// Adds a game with five dice, and a second neighbor for it.
fn add_yahtzee_and_go() {
  write_file("yahtzee.csv", "piece,grams,full,minimum\ndie,4.1,5,5\ncup,30,1,1\n")
  run_all(["add Yahtzee yahtzee.csv --grams 400", "add Go azul.csv --grams 900"])
}

fn time_of_day() -> Duration { Clock.now() - time.date(Clock.now()).start_of_day() }

test "a piece that went home in the wrong box is traced from both ends" {
  with_simple_cafe(() => {
    run_all([
      "weigh Catan 1196 -t 3",
      "weigh Azul 904.2 -t 4",
      "weigh Catan 1196",
      "weigh Azul 904",
    ])
    expect_tonight("""
      Open tonight:
        Catan is 4 g light, and has been off since 2027-03-01. It may be unplayable.
          - 1 × die in Azul (which gained 4 g at table 4 on 2027-03-01)
          - 2 × road in Azul (which gained 4 g at table 4 on 2027-03-01)
          - 3 × road in Azul (which gained 4 g at table 4 on 2027-03-01)
        Azul is 4 g heavy, and has been off since 2027-03-01.
          - 1 × die from Catan (which lost 4 g at table 3 on 2027-03-01)
          - 2 × road from Catan (which lost 4 g at table 3 on 2027-03-01)
          - 3 × road from Catan (which lost 4 g at table 3 on 2027-03-01)
      """)

    run_all(["count Catan die=1"])
    expect output_of("tonight").contains("1 × die from Catan")
    run_all(["count Catan die=2", "weigh Catan 1200", "weigh Azul 900"])
    expect_tonight("No boxes to open.")
  })
}

test "a handful that went home in the wrong box is traced from both ends" {
  with_example_cafe(() => {
    run_all(["weigh Catan 1219.2 -t 3", "weigh Catan 1219.2"])
    run_all(["weigh Azul 880.8 -t 4", "weigh Azul 880.8"])
    expect_tonight("""
      Open tonight:
        Azul is 19.2 g light, and has been off since 2027-03-01. It may be unplayable.
          - 6 × tile in Catan (which gained 19.2 g at table 3 on 2027-03-01)
        Catan is 19.2 g heavy, and has been off since 2027-03-01.
          - 6 × tile from Azul (which lost 19.2 g at table 4 on 2027-03-01)
      """)
  })
}

test "pieces that went the same way are listed together" {
  with_simple_cafe(() => {
    run_all(["scale 0.1", "weigh Catan 1194.5 -t 3", "weigh Azul 905.5 -t 3"])
    run_all(["weigh Catan 1185.5 -t 9"])
    expect output_of("tonight").contains(
      "- 1 × die + 1 × road in Azul (which gained 5.5 g at table 3 on 2027-03-01), and 1 × robber missing\n"
    )
  })
}

test "a night ends at 5 in the morning, local time" {
  (clock, is_same_night) = each((4h + 58m, true), (5h + 2m, false))
  with_simple_cafe(() => {
    move_clock(24h - time_of_day())  // It's now midnight in UTC, and 22:00 at the café.
    run_all(["TZ=CAF2 weigh Catan 1196 -t 3", "TZ=CAF2 weigh Catan 1196"])
    move_clock(2h + clock)
    run_all(["TZ=CAF2 weigh Azul 904 -t 3"])
    expect output_of("tonight").contains("in Azul") == is_same_night
  })
}

test "one lost die isn't put in both of the boxes beside it" {
  with_example_cafe(() => {
    add_yahtzee_and_go()
    run_all(["weigh Yahtzee 395.9 -t 3", "weigh Azul 904.1 -t 4", "weigh Go 904.1 -t 2"])
    run_all(["weigh Yahtzee 391.8 -t 9"])
    expect_tonight("""
      Open tonight:
        Yahtzee is 8.2 g light, and has been off since 2027-03-01. It may be unplayable.
          - 1 × die in Azul (which gained 4.1 g at table 4 on 2027-03-01), and 1 × die missing
          - 1 × die in Go (which gained 4.1 g at table 2 on 2027-03-01), and 1 × die missing
      Weigh again: Azul, Go
      """)
  })
}

test "dice that were lost on two trips can be in two boxes" {
  with_example_cafe(() => {
    add_yahtzee_and_go()
    run_all(["weigh Yahtzee 395.9 -t 3", "weigh Azul 904.1 -t 4"])
    move_clock(24h)
    run_all(["weigh Yahtzee 391.8 -t 3", "weigh Go 904.1 -t 2"])
    expect_tonight("""
      Open tonight:
        Yahtzee is 8.2 g light, and has been off since 2027-03-01. It may be unplayable.
          - 1 × die in Azul (which gained 4.1 g at table 4 on 2027-03-01), and 1 × die in Go (which gained 4.1 g at table 2 on 2027-03-02)
      Weigh again: Azul, Go
      """)
  })
}

test "a game that loses a die at the same table twice is traced both times" {
  with_example_cafe(() => {
    run_all(["weigh Catan 1195.9 -t 3", "weigh Azul 904.1 -t 4", "weigh Catan 1195.9 -t 9"])
    run_all(["weigh Catan 1191.8 -t 3", "weigh Azul 908.2 -t 2"])
    die = "1 × die from Catan (which lost 4.1 g at table 3 on 2027-03-01)"
    expect output_of("tonight").contains("since 2027-03-01.\n    - {die}, and {die}\n")
  })
}

test "a box that took a die on each of two trips that look alike is named for both" {
  with_example_cafe(() => {
    add_yahtzee_and_go()
    run_all(["weigh Yahtzee 395.9 -t 3", "weigh Azul 904.1 -t 4", "weigh Yahtzee 395.9 -t 9"])
    run_all(["weigh Yahtzee 391.8 -t 3", "weigh Azul 908.2 -t 2", "count Yahtzee die=3"])
    die = "1 × die from Yahtzee (which lost 4.1 g at table 3 on 2027-03-01)"
    expect_tonight("""
      Open tonight:
        Azul is 8.2 g heavy, and has been off since 2027-03-01.
          - {die}, and {die}
      Off the shelf until restocked:
        Yahtzee: 3 × die, needs 5
          - for its die, try Azul (8.2 g heavy)
      """)
  })
}

test "a heavy box isn't searched for two of a game's only robber" {
  with_example_cafe(() => {
    run_all(["weigh Catan 1191 -t 3", "weigh Azul 909 -t 4"])
    if each(false, true) {
      run_all(["count Catan robber=0", "weigh Catan 1191", "count Catan robber=1"])
      run_all(["weigh Catan 1191 -t 7"])
    } else {
      run_all(["weigh Catan 1182 -t 7"])
    }

    run_all(["weigh Azul 918 -t 8"])
    hints = output_of("tonight").lines().filter(line => line.contains("from Catan"))
    expect hints.map(hint => hint.count("robber")) == [1, 1, 1]
  })
}

test "the strays from one game are no more than it had, whichever box is opened" {
  with_example_cafe(() => {
    write_file("hunt.csv", "piece,grams,full,minimum\nrobber,9,1,1\ndie,4.1,2,2\ncoin,4.5,2,0\n")
    run_all(["add Hunt hunt.csv --grams 300", "weigh Hunt 291 -t 3", "weigh Azul 909 -t 4"])
    run_all(["weigh Hunt 273.8 -t 7", "weigh Azul 926.2 -t 8"])
    expect_tonight("""
      Open tonight:
        Hunt is 26.2 g light, and has been off since 2027-03-01. It may be unplayable.
          - 2 × coin in Azul (which gained 9 g at table 4 on 2027-03-01), and 1 × robber + 2 × die in Azul (which gained 17.2 g at table 8 on 2027-03-01)
        Azul is 26.2 g heavy, and has been off since 2027-03-01.
          - 2 × coin from Hunt (which lost 9 g at table 3 on 2027-03-01), and 1 × robber + 2 × die from Hunt (which lost 17.2 g at table 7 on 2027-03-01)
      """)
  })
}
