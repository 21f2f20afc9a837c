// Plays random evenings on boxes whose real contents are known, and checks the program's advice
// against them.
import ../cafe { Cafe }
import ../fixtures { count_piece, night, weigh_once }
import ../parts { Meeting, Part }
import ../pieces { Piece }
import ../plan { plan_for }
import ../report
import ../weights { Grams, Weight }

table Game | title: Str {
  first    | "A"
  second   | "B"
  third    | "C"
}

fn game_called(title: Str) -> Game {
  Game.all.first_where(game => game.title == title) else panic("it's one of the three")
}

table Kind | grams: Int | minimum: Int {
  cube     | 1          | 1
  die      | 4          | 3
  pawn     | 7          | 2
}

type Seat = Int where 1 <= it <= 4

type Step =
  | lose(Game, Kind)
  | drop(Game, Kind, Seat)
  | misplace(Game, Kind, Seat, into: Game)
  | gain(Game, Kind, Seat)  // a piece from a game that isn't weighed
  | tidy(Game)              // Its strays are taken out.
  | restock(Game, Kind)
  | weigh(Game, Seat?)
  | count(Game, Kind)
  | next_night

// What a box really weighed, each time that it was on the scale.
data Sighting { day: Int, table: Seat?, grams: Int, follows_count: Bool = false }

data OffWeighing { grams: Int, change: Int }

// What's really in a box, and what its staff know. Each starts with three of each kind.
data RealBox {
  held: [Int; 3] = [3, 3, 3],
  strays: Int = 0,  // in grams
  counted: [Int; 3] = [3, 3, 3],
  changes: List<Int> = [],  // the weighings since its last count, less what that count implies
  before_count: OffWeighing? = none,  // the weighing before that count, if it was off
  sightings: List<Sighting> = [Sighting { day: 1, table: none, grams: 536 }],
}

fn grams_of(counts: [Int; 3]) -> Int { 500 + Kind.all.sum(kind => kind.grams * counts[Int(kind)]) }

fn RealBox.last_grams(self) -> Int { @sightings[@sightings.size - 1].grams }

fn RealBox.count(edit self, kind: Kind) {
  if @changes.last() is some(change) {
    @before_count = if change.abs() > 1 {
      OffWeighing { grams: @last_grams(), change }
    } else {
      none
    }
  }

  @counted[Int(kind)] = @held[Int(kind)]
  @changes.clear()
}

// Returns the change that the latest weighing would confirm, if both are off the same way.
fn RealBox.change_to_confirm(self) -> Int? {
  if @changes.size > 1 { return @changes[@changes.size - 2] }
  earlier = try @before_count
  if (earlier.grams - grams_of(@counted)).abs() <= 1 { return none }  // Its counts settled it.
  if (@last_grams() - earlier.grams).abs() <= 1 { earlier.change } else { none }
}

data World { cafe: Cafe, real_boxes: [RealBox; 3], day: Int = 1 }

fn World.new() -> World {
  list = Kind.all.map(kind => Piece {
    name: kind.name,
    grams: Weight(kind.grams),
    full: 3,
    minimum: kind.minimum,
  })

  var cafe = Cafe.new()
  for game in Game.all { cafe.add(game.title, list, [], 536, night(1)) }
  World { cafe, real_boxes: [RealBox {}, RealBox {}, RealBox {}] }
}

fn World.take_out(edit self, game: Game, kind: Kind) -> Bool {
  edit held = @real_boxes[Int(game)].held[Int(kind)]
  if held == 0 { return false }
  held -= 1
  true
}

fn World.weigh(edit self, game: Game, table: Seat?) {
  edit real = @real_boxes[Int(game)]
  grams = grams_of(real.held) + real.strays
  real.sightings.push(Sighting { day: @day, table, grams, follows_count: real.changes.is_empty() })
  real.changes.push(grams - grams_of(real.counted))
  weigh_once(edit @cafe, game.title, @day, table, Weight(grams))
}

fn World.play(edit self, step: Step) {
  match step {
    :lose(game, kind) => _ = @take_out(game, kind)
    :drop(game, kind, table) => if @take_out(game, kind) {
      @weigh(game, table)
      _ = @cafe.add_find("something", Weight(kind.grams), table, night(@day))
    }
    :misplace(game, kind, table, into) => if @take_out(game, kind) {
      @real_boxes[Int(into)].strays += kind.grams
      @weigh(game, table)
      @weigh(into, table)
    }
    :gain(game, kind, table) => {
      @real_boxes[Int(game)].strays += kind.grams
      @weigh(game, table)
    }
    :tidy(game) => @real_boxes[Int(game)].strays = 0
    :restock(game, kind) => @real_boxes[Int(game)].held[Int(kind)] = 3
    :weigh(game, table) => @weigh(game, table)
    :count(game, kind) => {
      edit real = @real_boxes[Int(game)]
      real.count(kind)
      count = real.counted[Int(kind)]
      count_piece(edit @cafe, game.title, @day, kind.name, count)
    }
    :next_night => @day = min(@day + 1, 31)
  }
}

// Says whether the box came back from that table on that night, by that much lighter or heavier.
fn RealBox.made(self, meeting: Meeting) -> Bool {
  for first in 1..@sightings.size {
    back = @sightings[first]
    if night(back.day) != meeting.night or back.table != meeting.other_table { continue }
    for at, again in @sightings[first..] {
      is_same_trip = again.day == back.day and (again.table is none or again.table == back.table)
      if at > 0 and (again.follows_count or not is_same_trip) { break }
      moved = Grams(again.grams - @sightings[first - 1].grams)

      // Pieces that were put in at a count add to what the scale shows.
      if moved == meeting.other_change or (back.follows_count and moved > meeting.other_change) {
        return true
      }
    }
  }

  false
}

fn World.check_meeting(self, game: Game, meeting: Meeting, effect: Int) {
  other = game_called(meeting.other_box)
  expect other != game and @real_boxes[Int(other)].made(meeting)
  expect meeting.other_change.abs() > 1 and (meeting.other_change + Grams(effect)).abs() <= 1
  expect @real_boxes[Int(game)].sightings.any(
    seen => night(seen.day) == meeting.night
      and seen.table is some(table)
      and (table - meeting.other_table).abs() <= 1
  )
}

fn effect_of(parts: [Part]) -> Int {
  parts.sum(part => {
    kind = Kind.from_name(part.piece) else panic("it's one of the three")
    part.count * if part.fate is :back | :came_from(_, _) { kind.grams } else { -kind.grams }
  })
}

fn World.check_explanation(self, game: Game, parts: [Part], change: Int) {
  expect (effect_of(parts) - change).abs() <= 1
  for kind in Kind.all {
    counted = @real_boxes[Int(game)].counted[Int(kind)]
    alike = parts.filter(part => part.piece == kind.name)
    gone = alike.filter(part => part.fate is :missing | :on_floor(_) | :went_to(_))
    expect gone.sum(part => part.count) <= counted
    expect alike.filter(part => part.fate is :back).sum(part => part.count) <= 3 - counted
  }

  for part in parts {
    if part.fate is :went_to(meeting) | :came_from(meeting, _) {
      @check_meeting(game, meeting, effect_of(parts.filter(each => each.fate == part.fate)))
    }
  }
}

fn World.check(self) {
  plan = plan_for(@cafe)
  shelf = @cafe.shelf()
  for game in Game.all {
    real = @real_boxes[Int(game)]
    expect shelf.has(game.title) == Kind.all.all(kind => real.counted[Int(kind)] >= kind.minimum)

    suspect = plan.suspects.first_where(each => each.box.name == game.title)
    latest = real.changes.last() else {
      expect suspect is none
      continue
    }

    // Every box that's off is mentioned, and it's opened if that was so twice running.
    expect (suspect is not none or plan.to_weigh_again.has(game.title)) == (latest.abs() > 1)
    expect (suspect is not none)
      == (real.change_to_confirm() is some(earlier)
        and (max(earlier, latest) < -1 or min(earlier, latest) > 1))

    for parts in (suspect else continue).explanations { @check_explanation(game, parts, latest) }
  }
}

// Adds up a printed hint, such as "1 × die + 2 × cube from B (…), and 1 × pawn missing".
fn effect_of_hint(hint: Str) -> Int {
  var effect = 0
  for clause in hint.split_text(", and ") {
    sign = if clause.contains(" from ") or clause.ends_with(" back in the box") { 1 } else { -1 }
    for term in clause.split_text(" + ") {
      [digits, "×", name, ..] = term.words().list() else panic("it's a number of pieces")
      kind = Kind.from_name(name) else panic("it's one of the three")
      effect += sign * kind.grams * (digits.to_int() else panic("it's a number"))
    }
  }

  effect
}

// The proofs stop at the plan, so this reads the words that the staff see.
fn World.check_printed(self, top: Size) {
  var opened = List<Text>(), waiting = List<Text>(), to_weigh = List<Text>(), change = 0
  for line in report.tonight(@cafe, top).lines() {
    if line.strip_prefix("For another night: ") is some(names) {
      for name in names.split_text(", ") { waiting.push(name) }
    } else if line.strip_prefix("Weigh again: ") is some(names) {
      for name in names.split_text(", ") { to_weigh.push(name) }
    } else if line.words().list() is [name, "is", grams, "g", way, ..] {
      opened.push(name)
      change = @real_boxes[Int(game_called(name))].changes.last() else panic("it has been weighed")
      expect grams.to_int() == change.abs() and way == if change < 0 { "light," } else { "heavy," }
    } else if line.strip_prefix("    - ") is some(hint) and not hint.starts_with("for its ") {
      expect (effect_of_hint(hint) - change).abs() <= 1
    }
  }

  plan = plan_for(@cafe)
  expect opened + waiting == plan.suspects.map(suspect => suspect.box.name)
  expect opened.size == min(top, plan.suspects.size) and to_weigh == plan.to_weigh_again
}

fn play_all(steps: [Step]) {
  var world = World.new()
  for step in steps {
    world.play(step)
    world.check()
  }
}

test "the advice agrees with what happened to the pieces" (steps: List<Step>) { play_all(steps) }

test "what's printed names every box that's off, and its hints add up" (steps: List<Step>) {
  var world = World.new()
  for step in steps {
    world.play(step)
    for top in [1, 5] { world.check_printed(top) }
  }
}

// Random steps seldom line up a count with a matching loss, so this tries every short history.
test "whatever a box has been through, it's only named for a gain on that trip" {
  choices: List<Step> = [
    :gain(:second, :die, 1),
    :gain(:second, :cube, 1),
    :lose(:second, :die),
    :tidy(:second),
    :restock(:second, :die),
    :weigh(:second, none),
    :count(:second, :die),
    :count(:second, :pawn),
  ]

  endings: List<Step> = [:weigh(:second, 4), :gain(:second, :die, 4)]
  for code in 0..choices.size.pow(4) {
    past = [0, 1, 2, 3].map(place => choices[code / choices.size.pow(place) % choices.size])
    for ending in endings {
      play_all(
        past + [:next_night, ending, :lose(:first, :die), :weigh(:first, 3), :weigh(:first, none)]
      )
    }
  }
}
