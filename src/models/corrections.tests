// Compares a café that gets every count as it's typed with one that only gets the latest numbers.
import random
import ../cafe { Cafe, Tally }
import ../fixtures { night }
import ../game_box { Weighing }
import ../pieces { Piece }
import ../report
import ../weights { Weight }

const names: List<Text> = ["A", "B"]

// A die weighs the same as two cubes, so a wrong count often matches the scale.
const kinds: List<Piece> = [
  Piece { name: "die", grams: 4, full: 3, minimum: 3 },
  Piece { name: "cube", grams: 2, full: 3, minimum: 1 },
]

type Which = Int where 0 <= it <= 1
type Number = Int where 0 <= it <= 4

type Step =
  | misplace(box: Which, kind: Which)  // It goes home in the other box, and both are weighed.
  | drop(box: Which, kind: Which)      // It's found on the floor.
  | restock(box: Which, kind: Which)
  | weigh(box: Which)
  | count(box: Which, kind: Which, slip: Number?)
  | count_and_weigh(box: Which)
  | next_night

// What's really in a box, and what its staff have typed.
data RealBox {
  held: [Number; 2] = [3, 3],
  strays: Int = 0,                    // in grams
  latest: Map<Text, Number> = Map(),  // what has been typed since it was last weighed
}

fn RealBox.grams(self) -> Weight { Weight(500 + 4 * @held[0] + 2 * @held[1] + @strays) }

// `tidy` only hears of a box's counts when the box is next weighed.
data World {
  typed: Cafe,
  tidy: Cafe,
  real_boxes: [RealBox; 2] = [RealBox {}, RealBox {}],
  day: Int = 1,
}

fn World.new() -> World {
  var cafe = Cafe.new()
  for name in names { cafe.add(name, kinds, [], RealBox {}.grams(), night(1)) }
  World { typed: cafe, tidy: cafe }
}

fn World.count(edit self, box: Which, tallies: [(Which, Number)], grams: Weight?) {
  typed = tallies.map(((kind, count)) => Tally { piece: kinds[kind].name, count })
  @typed.count(names[box], typed, grams, night(@day))
  for (kind, count) in tallies { @real_boxes[box].latest[kinds[kind].name] = count }
  if grams is not none { @catch_up(box, grams) }
}

fn World.catch_up(edit self, box: Which, grams: Weight?) {
  tallies = @real_boxes[box].latest.map((piece, count) => Tally { piece, count })
  if not tallies.is_empty() { @tidy.count(names[box], tallies, grams, night(@day)) }
  @real_boxes[box].latest.clear()
}

fn World.weigh(edit self, box: Which, table: Int?) {
  @catch_up(box, none)
  weighing = Weighing { night: night(@day), table, grams: @real_boxes[box].grams() }
  @typed.weigh(names[box], weighing)
  @tidy.weigh(names[box], weighing)
}

fn World.play(edit self, step: Step) {
  match step {
    :misplace(box, kind) => if @real_boxes[box].held[kind] > 0 {
      @real_boxes[box].held[kind] -= 1
      @real_boxes[1 - box].strays += 4 - 2 * kind
      @weigh(0, @day)
      @weigh(1, @day)
    }
    :drop(box, kind) => if @real_boxes[box].held[kind] > 0 {
      @real_boxes[box].held[kind] -= 1
      @weigh(box, 40)
      _ = @typed.add_find("bit", kinds[kind].grams, 40, night(@day))
      _ = @tidy.add_find("bit", kinds[kind].grams, 40, night(@day))
    }
    :restock(box, kind) => @real_boxes[box].held[kind] = 3
    :weigh(box) => @weigh(box, none)
    :count(box, kind, slip) => @count(box, [(kind, slip else @real_boxes[box].held[kind])], none)
    :count_and_weigh(box) => {
      real = @real_boxes[box]
      @count(box, [(0, real.held[0]), (1, real.held[1])], real.grams())
    }
    :next_night => @day = min(@day + 1, 31)
  }
}

fn advice(cafe: Cafe) -> List<Text> {
  names.map(name => report.box_line(cafe.box(name), cafe.tolerance))
    + [report.tonight(cafe, 5), report.shelf(cafe)]
}

fn check(steps: [Step]) {
  var world = World.new()
  for step in steps {
    world.play(step)
    var now = copy world
    for box in 0..2 { now.catch_up(box, none) }
    expect advice(now.typed) == advice(now.tidy)
  }
}

fn draw_step(edit rng: random.Rng) -> Step {
  box = Which(rng.below(4) / 3)
  kind = Which(rng.below(2))
  match rng.below(16) {
    0..=1 => :misplace(box, kind)
    2 => :drop(box, kind)
    3 => :restock(box, kind)
    4..=6 => :weigh(box)
    7 => :count_and_weigh(box)
    8 => :next_night
    9..=11 => :count(box, kind, none)
    else => :count(box, kind, Number(rng.below(5)))
  }
}

test "counts with no weighing between give the same advice as one of their latest numbers" (
  steps: List<Step>,
) {
  check(steps)
}

// Generated steps seldom correct a count just after a loss, so half of these are counts.
test "corrected counts give the same advice on a thousand evenings that are full of slips" {
  set_time_limit(120s)
  var rng = random.new(1)
  for _ in 0..1000 { check(List.filled_by(16, _ => draw_step(edit rng))) }
}
