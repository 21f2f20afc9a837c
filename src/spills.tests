// Compares the hints with a slow model of the rules, which tries every number of every piece.
import random
import ./cafe { Cafe, Tally }
import ./fixtures { night }
import ./game_box { Table, Weighing }
import ./parts { Part }
import ./pieces { Piece }
import ./plan { plan_for }
import ./weights { Tolerance, Weight }

const full = 9

type Each = Int where 1 <= it <= 6
type Lacking = Int where 0 <= it <= full
type Which = Int where 0 <= it <= 2
type Several = Int where 1 <= it <= 5
type Noise = Int where -2 <= it <= 2
type Slack = Int where 0 <= it <= 2
type Swing = Int where 1 <= it <= 24
type Drift = Int where -20 <= it <= 8

data Kind { grams: Each, lacking: Lacking }

data Sweeping { kind: Which, pieces: Several, noise: Noise, is_named: Bool }

// Box A passes box B on one trip, and drifts on the next. They list the same weights.
data Story {
  kinds: [Kind; 3],
  tolerance: Slack,
  is_gain: Bool,
  swing: Swing,
  b_noise: Noise?,  // how far B's change is from matching, if it changed
  drift: Drift,
  finds: List<Sweeping>,
}

fn Story.step(self) -> Int {
  (@tolerance + @swing) * if @is_gain { 1 } else { -1 }
}

fn Story.change(self) -> Int { @step() + @drift }

fn Story.held(self, kind: Int) -> Int { full - @kinds[kind].lacking }

fn Story.grams_of(self, find: Sweeping) -> Int {
  max(@kinds[find.kind].grams * find.pieces + find.noise, 1)
}

fn Story.cafe(self) -> Cafe {
  var cafe = Cafe.new()
  cafe.set_tolerance(Tolerance(@tolerance))
  for box in ["A", "B"] {
    list = List.filled_by(3, at => Piece {
      name: "{box}{at}",
      grams: Weight(@kinds[at].grams),
      full,
      minimum: 0,
    })

    tallies = List.filled_by(3, at => Tally { piece: "{box}{at}", count: @held(at) })
    cafe.add(box, list, tallies, 500, night(1))
  }

  cafe.came_back("A", 2, 3, @step())
  if @b_noise is some(noise) { cafe.came_back("B", 2, 4, noise - @step()) }
  cafe.came_back("A", 3, 9, @change())
  for find in @finds {
    what: Text = if find.is_named { "A{find.kind}s" } else { "bits" }
    _ = cafe.add_find(what, Weight(@grams_of(find)), none, night(3), find.pieces)
  }

  cafe
}

fn Cafe.came_back(edit self, box: Str, day: Int, table: Table, change: Int) {
  @weigh(box, Weighing { night: night(day), table, grams: Weight(500 + change) })
}

type Place = missing | back | floor(List<Int>) | in_b | from_b

// All of a hint's pieces of one kind in one place.
data Group { place: Place, kind: Int, count: Int, is_rest: Bool = false }

type Hint = List<Group>

fn Group.finds(self) -> [Int] {
  if @place is :floor(numbers) { numbers } else { [] }
}

fn Group.has_left(self) -> Bool { @place is not :back | :from_b }

fn Group.is_guess(self) -> Bool { @place is :missing | :back }

fn Group.piece(self) -> Text { "{if @place is :from_b { "B" } else { "A" }}{@kind}" }

// In tenths of a piece.
fn Group.size(self) -> Int {
  if @is_rest { 10 } else if @count >= 4 { 25 } else { 10 * @count }
}

fn Story.effect(self, hint: [Group]) -> Int {
  hint.sum(group => group.count * @kinds[group.kind].grams * if group.has_left() { -1 } else { 1 })
}

fn Story.fits(self, hint: [Group], changes: [Int]) -> Bool {
  changes.all(change => (change - @effect(hint)).abs() <= @tolerance)
}

fn Story.distance(self, hint: [Group], changes: [Int]) -> Int {
  (changes.sum() - changes.size * @effect(hint)).abs()
}

fn Story.limit(self, place: Place, kind: Int, beside: [Group]) -> Int {
  if place is :back { return @kinds[kind].lacking }
  if place is :from_b { return @held(kind) }
  @held(kind)
    - beside.filter(group => group.has_left() and group.kind == kind).sum(group => group.count)
}

// Every number of one kind that fits, closest first.
fn Story.numbers(self, place: Place, kind: Int, beside: [Group], changes: [Int]) -> List<Group> {
  List
    .filled_by(full, less => Group { place, kind, count: less + 1 })
    .filter(group => group.count <= @limit(place, kind, beside))
    .filter(group => @fits(beside + [group], changes))
    .sorted_by(group => (@distance(beside + [group], changes), group.count))
}

fn Story.handfuls(self, place: Place, beside: [Group], changes: [Int]) -> List<Hint> {
  var hints = List<Hint>()
  for kind in 0..3 {
    fitting = @numbers(place, kind, beside, changes)
    if fitting.all(group => group.count >= 4) and fitting.first() is some(closest) {
      hints.push([closest])
    }
  }

  hints
}

fn Story.small_sets(self, place: Place, most: Int, beside: [Group], changes: [Int]) -> List<Hint> {
  var hints = List<Hint>()
  for code in reverse 1..64 {
    counts = [code / 16, code / 4 % 4, code % 4]
    set = List
      .filled_by(3, kind => Group { place, kind, count: counts[kind] })
      .filter(group => group.count > 0)
    if counts.sum() <= most
        and set.all(group => group.count <= @limit(place, group.kind, beside))
        and @fits(beside + set, changes) {
      hints.push(set)
    }
  }

  hints
}

fn Story.strays(self) -> List<Hint> {
  noise = @b_noise else return []
  if (@step() - noise).abs() <= @tolerance { return [] }
  changes = [@step(), @step() - noise]
  place: Place = if @is_gain { :from_b } else { :in_b }
  small = @small_sets(place, 3, [], changes)
    .sorted_by(set => (set.sum(group => group.count), @distance(set, changes)))
  small.first_items(3) + @handfuls(place, [], changes)
}

fn Story.matches(self, find: Sweeping, kind: Int) -> Bool {
  weigh_alike = [0, 1, 2].filter(
    each => (@kinds[each].grams * find.pieces - @grams_of(find)).abs() <= @tolerance
  )
  is_named = find.is_named and weigh_alike.has(find.kind)
  if is_named { kind == find.kind } else { weigh_alike.has(kind) }
}

fn Story.on_floor(self, kind: Int) -> List<Hint> {
  if @is_gain and @drift >= -@tolerance { return [] }  // It has never lost anything.

  var gathered = List<Group>(), skipped = List<Group>()
  for at, find in @finds {
    if not @matches(find, kind) { continue }
    group = Group { place: :floor([at + 1]), kind, count: find.pieces }
    count = gathered.sum(each => each.count) + find.pieces
    is_too_heavy = count * @kinds[kind].grams > @tolerance - @change()
    if count > @held(kind) or is_too_heavy { skipped.push(group) } else { gathered.push(group) }
  }

  if gathered.size >= 2 {
    numbers = gathered.map(each => each.finds()[0])
    gathered = [Group { place: :floor(numbers), kind, count: gathered.sum(each => each.count) }]
  }

  (gathered + skipped).map(group => [group])
}

fn Story.guesses(self, lead: [Group], most: Int) -> List<Hint> {
  changes = [@change()]
  place: Place = if @change() < @effect(lead) { :missing } else { :back }
  var sets = @small_sets(place, most, lead, changes) + @handfuls(place, lead, changes)
  if lead is [found] and found.place is :floor(_) and place is :missing {
    sets.retain(set => set.any(group => group.kind != found.kind))
    if @numbers(place, found.kind, lead, changes).first() is some(rest) {
      sets.push([Group { ..rest, is_rest: true }])
    }
  }

  sets.map(set => lead + set)
}

fn Story.all_hints(self) -> List<Hint> {
  leads = @strays() + @on_floor(0) + @on_floor(1) + @on_floor(2)
  var hints = @guesses([], 3)
  for at, lead in leads {
    if @fits(lead, [@change()]) { hints.push(lead) } else { hints.append(@guesses(lead, 2)) }
    for other in leads[..at] {
      shares = other[0].place == lead[0].place
        or other[0].finds().any(number => lead[0].finds().has(number))
      if not shares and @fits(other + lead, [@change()]) { hints.push(other + lead) }
    }
  }

  hints.filter(hint => [0, 1, 2].all(kind => @limit(:missing, kind, hint) >= 0))
}

fn Story.rank(self, hint: [Group]) -> (Int, Int, Int) {
  guessed = hint.filter(group => group.is_guess()).sum(group => group.size())
  (guessed, hint.sum(group => group.size()), @distance(hint, [@change()]))
}

fn covers(better: [Group], hint: [Group]) -> Bool {
  pieces_in(better) == pieces_in(hint)
    and hint.all(
      group => group.is_guess()
        or better.any(each => (each.place, each.kind) == (group.place, group.kind))
    )
}

fn pieces_in(hint: [Group]) -> List<Text> {
  hint.flat_map(group => List.filled(group.count, group.piece())).sorted()
}

fn words_for(hint: [Group]) -> List<Text> {
  hint.flat_map(group => List.filled(group.count, "{group.piece()} {group.place}")).sorted()
}

fn words_for_parts(parts: [Part]) -> List<Text> {
  parts
    .flat_map(part => {
      place: Place = match part.fate {
        :missing => :missing
        :back => :back
        :on_floor(finds) => :floor(finds.map(find => find.number))
        :went_to(_) => :in_b
        :came_from(_) => :from_b
      }

      List.filled(part.count, "{part.piece} {place}")
    })
    .sorted()
}

// Hints that tie may come in any order.
fn check(story: Story) {
  if story.change().abs() <= story.tolerance { return }
  var cafe = story.cafe()
  cafe.came_back("A", 3, 9, story.change())
  plan = plan_for(cafe)
  expect plan.suspects.size == 1

  all = story.all_hints()
  var shown = List<Hint>()
  for parts in plan.suspects[0].explanations {
    words = words_for_parts(parts)
    hint = all.first_where(each => words_for(each) == words) else panic("not allowed: {words}")
    expect shown.all(better => story.rank(better) <= story.rank(hint) and not covers(better, hint))
    shown.push(hint)
  }

  expect shown.size <= 3
  for hint in all {
    as_good = shown.filter(better => story.rank(better) <= story.rank(hint))
    expect as_good.size == 3 or as_good.any(better => covers(better, hint))
  }
}

test "the hints are the best three that the rules allow" (story: Story) { check(story) }

fn draw_kind(edit rng: random.Rng) -> Kind {
  Kind { grams: Each(1 + rng.below(6)), lacking: Lacking(rng.below(full + 1)) }
}

// Generated stories lean toward small numbers and few finds, so these are drawn evenly.
test "so they are in a few thousand busy stories" {
  set_time_limit(120s)
  var rng = random.new(1)
  for _ in 0..3000 {
    kinds = [draw_kind(edit rng), draw_kind(edit rng), draw_kind(edit rng)]
    finds = List.filled_by(rng.below(7), _ => Sweeping {
      kind: Which(rng.below(3)),
      pieces: Several(1 + rng.below(1 + rng.below(5))),
      noise: Noise(rng.below(3) - 1),
      is_named: rng.below(2) == 0,
    })

    check(Story {
      kinds,
      tolerance: Slack(rng.below(3)),
      is_gain: rng.below(3) == 0,
      swing: Swing(1 + rng.below(24)),
      b_noise: if rng.below(2) == 0 { Noise(rng.below(5) - 2) } else { none },
      drift: Drift(rng.below(29) - 20),
      finds,
    })
  }
}
