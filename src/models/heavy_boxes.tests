// Compares the heavy boxes that are printed under "Off the shelf" with a slow model of the rules.
import random
import ../cafe { Cafe, Tally }
import ../fixtures { count_piece, night, weigh_once }
import ../game_box { Table }
import ../pieces { Count, Piece }
import ../report
import ../weights { Tolerance, Weight }

const full = 5
const minimum = 4

// The other boxes, which are added in the reverse of this order.
const names: List<Text> = ["Azul", "go", "Hive"]

// One of the other boxes' trips on one night. Weights are in whole grams.
data OtherTrip { table: Table?, step: Int }

// The game is counted after each trip, and then its first kind of piece may be restocked.
data Evening { table: Table?, lost: List<Int>, is_restocked: Bool, others: List<OtherTrip> }

data Story {
  grams: List<Int>,  // of each of the game's two kinds of piece
  tolerance: Int,
  evenings: List<Evening>,
  is_counted: List<Bool>,  // whether each of the other boxes is counted at the end
}

// How many of a piece the game has before that evening.
fn Story.held(self, kind: Int, day: Int) -> Int {
  var count = full
  for evening in @evenings[..day] {
    count = if kind == 0 and evening.is_restocked {
      full
    } else {
      max(count - evening.lost[kind], 0)
    }
  }

  count
}

fn Story.left(self, kind: Int, day: Int) -> Int {
  max(@held(kind, day) - @evenings[day].lost[kind], 0)
}

fn Story.weight(self, count_of: fn(Int) -> Int) -> Int {
  500 + [0, 1].sum(kind => @grams[kind] * (count_of(kind) - full))
}

// How heavy one of the other boxes is after that many evenings.
fn Story.excess(self, other: Int, days: Int) -> Int {
  @evenings[..days].sum(evening => evening.others[other].step)
}

fn Story.cafe(self) -> Cafe {
  var cafe = Cafe.new()
  cafe.set_tolerance(Tolerance(@tolerance))
  list = [0, 1].map(kind => Piece { name: "p{kind}", grams: Weight(@grams[kind]), full, minimum })
  cafe.add("Game", list, [], 500, night(1))
  for name in names.reversed() {
    cafe.add(name, [Piece { name: "board", grams: 99, full: 1, minimum: 1 }], [], 500, night(1))
  }

  for day, evening in @evenings {
    back = Weight(@weight(kind => @left(kind, day)))
    weigh_once(edit cafe, "Game", day + 1, evening.table, back)
    tallies = [0, 1].map(kind => Tally { piece: "p{kind}", count: Count(@left(kind, day)) })
    cafe.count("Game", tallies, none, night(day + 1))
    if evening.is_restocked {
      count_piece(edit cafe, "Game", day + 1, "p0", full)
      restocked = Weight(@weight(kind => @held(kind, day + 1)))
      weigh_once(edit cafe, "Game", day + 1, none, restocked)
    }

    for other, trip in evening.others {
      grams = Weight(500 + @excess(other, day + 1))
      weigh_once(edit cafe, names[other], day + 1, trip.table, grams)
    }
  }

  for other, name in names {
    if @is_counted[other] { count_piece(edit cafe, name, 9, "board", 1) }
  }

  cafe
}

// Every number of a piece that weighs about that much.
fn Story.numbers(self, kind: Int, grams: Int) -> List<Int> {
  List
    .filled_by(full, less => less + 1)
    .filter(count => (count * @grams[kind] - grams).abs() <= @tolerance)
}

// Says whether the other box could have taken such a piece that evening, and may still have it.
fn Story.took(self, other: Int, kind: Int, day: Int) -> Bool {
  trip = @evenings[day].others[other]
  (some(here), some(there)) = (@evenings[day].table, trip.table) else return false
  loss = @weight(each => @held(each, day)) - @weight(each => @left(each, day))
  for later in day + 1..=@evenings.size {
    if @excess(other, later).abs() <= @tolerance { return false }
    if @held(kind, later) >= @held(kind, day) { return false }
  }

  (here - there).abs() <= 1
    and min(loss, trip.step) > @tolerance
    and @numbers(kind, trip.step)
      .any(count => count <= @held(kind, day) and count * @grams[kind] <= loss + @tolerance)
}

fn Story.expected_lines(self) -> List<Text> {
  days = @evenings.size
  var lines = List<Text>()
  for kind in 0..2 {
    if @held(kind, days) >= minimum { continue }
    var boxes = List<Text>()
    for other, name in names {
      excess = @excess(other, days)
      if not @is_counted[other]
          and excess > @tolerance
          and @numbers(kind, excess).any(count => count <= full - @held(kind, days))
          and List.filled_by(days, day => @took(other, kind, day)).has(true) {
        boxes.push("{name} ({excess} g heavy)")
      }
    }

    if not boxes.is_empty() { lines.push("    - for its p{kind}, try {boxes.join(", ")}") }
  }

  lines
}

fn draw_table(edit rng: random.Rng) -> Table? {
  if rng.below(8) == 0 { none } else { Table(1 + rng.below(4)) }
}

fn draw_evening(edit rng: random.Rng) -> Evening {
  Evening {
    table: draw_table(edit rng),
    lost: List.filled_by(2, _ => rng.below(4)),
    is_restocked: rng.below(4) == 0,
    others: List.filled_by(names.size, _ => OtherTrip {
      table: draw_table(edit rng),
      step: if rng.below(3) == 0 { 0 } else { rng.below(17) - 5 },
    }),
  }
}

test "the heavy boxes are just those that the rules allow, in a few thousand stories" {
  set_time_limit(120s)
  var rng = random.new(1), with_boxes = 0
  for _ in 0..3000 {
    story = Story {
      grams: List.filled_by(2, _ => 1 + rng.below(6)),
      tolerance: rng.below(3),
      evenings: List.filled_by(1 + rng.below(4), _ => draw_evening(edit rng)),
      is_counted: List.filled_by(names.size, _ => rng.below(6) == 0),
    }

    expected = story.expected_lines()
    printed = report.tonight(story.cafe(), 5)
    expect printed.lines().filter(line => line.contains("for its")).join("\n")
      == expected.join("\n")
    if not expected.is_empty() { with_boxes += 1 }
  }

  expect with_boxes > 500
}
