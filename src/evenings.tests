// Plays random evenings on real piles of pieces, and checks the program's advice against them.
import ./cafe { Cafe, Tally }
import ./fixtures { night }
import ./game_box { Weighing }
import ./pieces { Piece }
import ./plan { plan_for }
import ./weights { Grams, Weight }

table Game | title: Str {
  first    | "A"
  second   | "B"
  third    | "C"
}

table Kind | grams: Int | minimum: Int {
  cube     | 1          | 1
  die      | 4          | 3
  pawn     | 7          | 2
}

type Seat = Int where 1 <= it <= 4

type Step =
  | lose(Game, Kind)
  | drop(Game, Kind, Seat)
  | misplace(Game, Kind, Seat, into: Game)
  | restock(Game, Kind)
  | weigh(Game, Seat?)
  | count(Game, Kind)
  | next_night

// What's really in a box, and what its staff know. Each starts with three of each kind.
data Pile {
  held: [Int; 3] = [3, 3, 3],
  strays: Int = 0,  // in grams
  counted: [Int; 3] = [3, 3, 3],
  changes: List<Int> = [],  // the weighings since its last count, less what that count implies
}

fn grams_of(counts: [Int; 3]) -> Int { 500 + Kind.all.sum(kind => kind.grams * counts[Int(kind)]) }

data World { cafe: Cafe, piles: [Pile; 3], day: Int = 1 }

fn World.new() -> World {
  list = Kind.all.map(kind => Piece {
    name: kind.name,
    grams: Weight(kind.grams),
    full: 3,
    minimum: kind.minimum,
  })

  var cafe = Cafe.new()
  for game in Game.all { cafe.add(game.title, list, [], 536, night(1)) }
  World { cafe, piles: [Pile {}, Pile {}, Pile {}] }
}

fn World.take_out(edit self, game: Game, kind: Kind) -> Bool {
  edit held = @piles[Int(game)].held[Int(kind)]
  if held == 0 { return false }
  held -= 1
  true
}

fn World.weigh(edit self, game: Game, table: Seat?) {
  edit pile = @piles[Int(game)]
  grams = grams_of(pile.held) + pile.strays
  pile.changes.push(grams - grams_of(pile.counted))
  @cafe.weigh(game.title, Weighing { night: night(@day), table, grams: Weight(grams) })
}

fn World.play(edit self, step: Step) {
  match step {
    :lose(game, kind) => _ = @take_out(game, kind)
    :drop(game, kind, table) => if @take_out(game, kind) {
      @weigh(game, table)
      _ = @cafe.add_find("something", Weight(kind.grams), table, night(@day))
    }
    :misplace(game, kind, table, into) => if @take_out(game, kind) {
      @piles[Int(into)].strays += kind.grams
      @weigh(game, table)
      @weigh(into, table)
    }
    :restock(game, kind) => @piles[Int(game)].held[Int(kind)] = 3
    :weigh(game, table) => @weigh(game, table)
    :count(game, kind) => {
      edit pile = @piles[Int(game)]
      count = pile.held[Int(kind)]
      pile.counted[Int(kind)] = count
      pile.changes.clear()
      @cafe.count(game.title, [Tally { piece: kind.name, count }], none, night(@day))
    }
    :next_night => @day = min(@day + 1, 31)
  }
}

fn World.check(self) {
  plan = plan_for(@cafe)
  shelf = @cafe.shelf()
  for game in Game.all {
    pile = @piles[Int(game)]
    expect shelf.has(game.title) == Kind.all.all(kind => pile.counted[Int(kind)] >= kind.minimum)

    suspect = plan.suspects.first_where(each => each.box.name == game.title)
    latest = pile.changes.last() else {
      expect suspect is none
      continue
    }

    // Every box that's off is mentioned, and it's opened if that was so twice running.
    expect (suspect is not none or plan.to_weigh_again.has(game.title)) == (latest.abs() > 1)
    if pile.changes.get(pile.changes.size - 2) is some(earlier) {
      expect (suspect is not none) == (max(earlier, latest) < -1 or min(earlier, latest) > 1)
    }

    for parts in (suspect else continue).explanations {
      var explained = 0
      for part in parts {
        kind = Kind.from_name(part.piece) else panic("it's one of the three")
        explained += if part.fate is :back | :came_from(_) { kind.grams } else { -kind.grams }
      }

      expect (explained - latest).abs() <= 1
    }
  }
}

test "the advice agrees with what happened to the pieces" (steps: List<Step>) {
  var world = World.new()
  for step in steps {
    world.play(step)
    world.check()
  }
}
