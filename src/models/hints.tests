// Compares all of a box's hints with a slow model of the rules, which tries every number of every
// piece. It covers small sets, handfuls, strays, finds, piles, spills and counted pieces.
import random
import ../cafe { Cafe, Tally }
import ../fixtures { count_piece, night, weigh_once }
import ../parts { Part }
import ../pieces { Piece }
import ../plan { plan_for }
import ../weights { Tolerance, Weight }

const full = 9

type Each = Int where 1 <= it <= 6
type Lacking = Int where 0 <= it <= full
type Which = Int where 0 <= it <= 2
type Several = Int where 1 <= it <= 5
type Noise = Int where -2 <= it <= 2
type Slack = Int where 0 <= it <= 2
type Swing = Int where 1 <= it <= 24
type Drift = Int where -20 <= it <= 20

data Kind { grams: Each, lacking: Lacking }

data Sweeping { kind: Which, pieces: Several, noise: Noise, is_named: Bool }

// B is beside A on its second trip too. It may first be restocked or emptied, with a fresh weight.
data Reunion { noise: Noise, lacking: [Lacking; 3]? }

// Box A passes box B on one trip, and drifts on the next. They list the same weights.
data Story {
  kinds: [Kind; 3],
  tolerance: Slack,
  is_gain: Bool,
  swing: Swing,
  b_noise: Noise?,  // how far B's change is from matching, if it changed
  drift: Drift,
  finds: List<Sweeping>,
  reunion: Reunion? = none,
  is_counted: [Bool; 3] = [false, false, false],  // whether each of A's kinds is, in the end
}

fn Story.step(self) -> Int {
  (@tolerance + @swing) * if @is_gain { 1 } else { -1 }
}

fn Story.change(self) -> Int { @step() + @drift }

fn Story.held(self, kind: Int) -> Int { full - @kinds[kind].lacking }

fn Story.b_held(self, trip: Int, kind: Int) -> Int {
  if trip == 1 and @reunion?.lacking is some(lacking) { full - lacking[kind] } else { @held(kind) }
}

fn Story.b_step(self, trip: Int) -> Int {
  noise = (if trip == 0 { @b_noise } else { @reunion?.noise }) else return 0
  noise - if trip == 0 { @step() } else { @drift }
}

// How far off B is in the end.
fn Story.b_change(self) -> Int {
  @b_step(1) + if @reunion?.lacking is none { @b_step(0) } else { 0 }
}

fn Story.grams_of(self, find: Sweeping) -> Int {
  max(@kinds[find.kind].grams * find.pieces + find.noise, 1)
}

// Both boxes should weigh 500 g.
fn off_by(change: Int) -> Weight { Weight(500 + change) }

fn Story.cafe(self) -> Cafe {
  var cafe = Cafe.new()
  cafe.set_tolerance(Tolerance(@tolerance))
  for box in ["A", "B"] {
    list = List.filled_by(3, at => Piece {
      name: "{box}{at}",
      grams: Weight(@kinds[at].grams),
      full,
      minimum: 0,
    })

    tallies = List.filled_by(3, at => Tally { piece: "{box}{at}", count: @held(at) })
    cafe.add(box, list, tallies, 500, night(1))
  }

  weigh_once(edit cafe, "A", 2, 3, off_by(@step()))
  if @b_noise is not none { weigh_once(edit cafe, "B", 2, 4, off_by(@b_step(0))) }
  if @reunion?.lacking is not none {
    tallies = List.filled_by(3, at => Tally { piece: "B{at}", count: @b_held(1, at) })
    cafe.count("B", tallies, 500, night(2))
  }

  weigh_once(edit cafe, "A", 3, 9, off_by(@change()))
  if @reunion is not none { weigh_once(edit cafe, "B", 3, 10, off_by(@b_change())) }
  for kind in 0..3 {
    if @is_counted[kind] { count_piece(edit cafe, "A", 3, "A{kind}", @held(kind)) }
  }

  for find in @finds {
    what: Text = if find.is_named { "A{find.kind}s" } else { "bits" }
    _ = cafe.add_find(what, Weight(@grams_of(find)), none, night(3), find.pieces)
  }

  cafe
}

type Place = missing | back | floor(List<Int>) | in_b(trip: Int) | from_b(trip: Int)

// All of a hint's pieces of one kind in one place.
data Group { place: Place, kind: Int, count: Int, is_rest: Bool = false }

type Hint = List<Group>

fn Group.finds(self) -> [Int] {
  if @place is :floor(numbers) { numbers } else { [] }
}

fn Group.has_left(self) -> Bool { @place is not :back | :from_b(_) }

fn Group.is_guess(self) -> Bool { @place is :missing | :back }

fn Group.piece(self) -> Text { "{if @place is :from_b(_) { "B" } else { "A" }}{@kind}" }

// In tenths of a piece.
fn Group.size(self) -> Int {
  if @is_rest { 10 } else if @count >= 4 { 25 } else { 10 * @count }
}

fn Story.effect(self, hint: [Group]) -> Int {
  hint.sum(group => group.count * @kinds[group.kind].grams * if group.has_left() { -1 } else { 1 })
}

fn Story.fits(self, hint: [Group], changes: [Int]) -> Bool {
  changes.all(change => (change - @effect(hint)).abs() <= @tolerance)
}

fn Story.distance(self, hint: [Group], changes: [Int]) -> Int {
  (changes.sum() - changes.size * @effect(hint)).abs()
}

fn Story.has_counted(self, hint: [Group]) -> Bool {
  hint.any(group => group.place is not :from_b(_) and @is_counted[group.kind])
}

fn Story.limit(self, place: Place, kind: Int, beside: [Group]) -> Int {
  if place is :back { return @kinds[kind].lacking }
  if place is :from_b(trip) { return @b_held(trip, kind) }
  @held(kind)
    - beside.filter(group => group.has_left() and group.kind == kind).sum(group => group.count)
}

// Every number of one kind that fits, closest first.
fn Story.numbers(self, place: Place, kind: Int, beside: [Group], changes: [Int]) -> List<Group> {
  List
    .filled_by(full, less => Group { place, kind, count: less + 1 })
    .filter(group => group.count <= @limit(place, kind, beside))
    .filter(group => @fits(beside + [group], changes))
    .sorted_by(group => (@distance(beside + [group], changes), group.count))
}

fn Story.handfuls(self, place: Place, beside: [Group], changes: [Int]) -> List<Hint> {
  var hints = List<Hint>()
  for kind in 0..3 {
    fitting = @numbers(place, kind, beside, changes)
    if fitting.all(group => group.count >= 4) and fitting.first() is some(closest) {
      hints.push([closest])
    }
  }

  hints
}

fn Story.small_sets(self, place: Place, most: Int, beside: [Group], changes: [Int]) -> List<Hint> {
  var hints = List<Hint>()
  for code in reverse 1..64 {
    counts = [code / 16, code / 4 % 4, code % 4]
    set = List
      .filled_by(3, kind => Group { place, kind, count: counts[kind] })
      .filter(group => group.count > 0)
    if counts.sum() <= most
        and set.all(group => group.count <= @limit(place, group.kind, beside))
        and @fits(beside + set, changes) {
      hints.push(set)
    }
  }

  hints
}

fn Story.strays(self, trip: Int) -> List<Hint> {
  changes = [if trip == 0 { @step() } else { @drift }, -@b_step(trip)]
  if changes.any(change => change.abs() <= @tolerance) { return [] }

  // If B has been put right, all that's left is what it lost before that.
  is_b_right = @b_change().abs() <= @tolerance or (trip == 0 and @reunion?.lacking is not none)
  if is_b_right and (trip == 1 or not @is_gain) { return [] }

  place: Place = if changes[0] > 0 { :from_b(trip) } else { :in_b(trip) }
  small = @small_sets(place, 3, [], changes)
    .sorted_by(set => (@has_counted(set), set.sum(group => group.count), @distance(set, changes)))
  small.first_items(3) + @handfuls(place, [], changes)
}

fn Story.matches(self, find: Sweeping, kind: Int) -> Bool {
  weigh_alike = [0, 1, 2].filter(
    each => (@kinds[each].grams * find.pieces - @grams_of(find)).abs() <= @tolerance
  )
  is_named = find.is_named and weigh_alike.has(find.kind)
  if is_named { kind == find.kind } else { weigh_alike.has(kind) }
}

fn Story.on_floor(self, kind: Int) -> List<Hint> {
  if @is_gain and @drift >= -@tolerance { return [] }  // It has never lost anything.

  var gathered = List<Group>(), skipped = List<Group>()
  for at, find in @finds {
    if not @matches(find, kind) { continue }
    group = Group { place: :floor([at + 1]), kind, count: find.pieces }
    count = gathered.sum(each => each.count) + find.pieces
    is_too_heavy = count * @kinds[kind].grams > @tolerance - @change()
    if count > @held(kind) or is_too_heavy { skipped.push(group) } else { gathered.push(group) }
  }

  if gathered.size >= 2 {
    numbers = gathered.map(each => each.finds()[0])
    gathered = [Group { place: :floor(numbers), kind, count: gathered.sum(each => each.count) }]
  }

  (gathered + skipped).map(group => [group])
}

fn Story.guesses(self, lead: [Group], most: Int) -> List<Hint> {
  changes = [@change()]
  place: Place = if @change() < @effect(lead) { :missing } else { :back }
  var sets = @small_sets(place, most, lead, changes) + @handfuls(place, lead, changes)
  if lead is [found] and found.place is :floor(_) and place is :missing {
    sets.retain(set => set.any(group => group.kind != found.kind))
    if @numbers(place, found.kind, lead, changes).first() is some(rest) {
      sets.push([Group { ..rest, is_rest: true }])
    }
  }

  sets.map(set => lead + set)
}

fn Story.all_hints(self) -> List<Hint> {
  leads = @strays(0) + @strays(1) + @on_floor(0) + @on_floor(1) + @on_floor(2)
  var hints = @guesses([], 3)
  for at, lead in leads {
    if @fits(lead, [@change()]) { hints.push(lead) } else { hints.append(@guesses(lead, 2)) }
    for other in leads[..at] {
      shares = other[0].place == lead[0].place
        or other[0].finds().any(number => lead[0].finds().has(number))
      if not shares and @fits(other + lead, [@change()]) { hints.push(other + lead) }
    }
  }

  hints.filter(
    hint => [0, 1, 2].all(kind => @limit(:missing, kind, hint) >= 0 and @b_had_enough(kind, hint))
  )
}

fn Story.b_had_enough(self, kind: Int, hint: [Group]) -> Bool {
  var taken = 0, most = 0
  for group in hint {
    :from_b(trip) = group.place else continue
    most = max(most, @b_held(trip, kind))
    if group.kind == kind { taken += group.count }
  }

  taken <= most
}

fn Story.rank(self, hint: [Group]) -> (Bool, Int, Int, Int) {
  guessed = hint.filter(group => group.is_guess()).sum(group => group.size())
  (@has_counted(hint), guessed, hint.sum(group => group.size()), @distance(hint, [@change()]))
}

fn covers(better: [Group], hint: [Group]) -> Bool {
  pieces_in(better) == pieces_in(hint)
    and hint.all(
      group => group.is_guess()
        or better.any(each => (each.place, each.kind) == (group.place, group.kind))
    )
}

fn pieces_in(hint: [Group]) -> List<Text> {
  hint.flat_map(group => List.filled(group.count, group.piece())).sorted()
}

fn words_for(hint: [Group]) -> List<Text> {
  hint.flat_map(group => List.filled(group.count, "{group.piece()} {group.place}")).sorted()
}

fn words_for_parts(parts: [Part]) -> List<Text> {
  parts
    .flat_map(part => {
      place: Place = match part.fate {
        :missing => :missing
        :back => :back
        :on_floor(finds) => :floor(finds.map(find => find.number))
        :went_to(meeting) => :in_b(if meeting.night == night(2) { 0 } else { 1 })
        :came_from(meeting, _) => :from_b(if meeting.night == night(2) { 0 } else { 1 })
      }

      List.filled(part.count, "{part.piece} {place}")
    })
    .sorted()
}

// Hints that tie may come in any order.
fn check(story: Story) {
  if story.change().abs() <= story.tolerance { return }
  var cafe = story.cafe()
  weigh_once(edit cafe, "A", 3, 9, off_by(story.change()))
  plan = plan_for(cafe)
  expect plan.suspects.count(each => each.box.name == "A") == 1
  expect plan.suspects.size == 1 or story.reunion is not none

  all = story.all_hints()
  var shown = List<Hint>()
  for parts in plan.suspects.filter(each => each.box.name == "A")[0].explanations {
    words = words_for_parts(parts)
    hint = all.first_where(each => words_for(each) == words) else panic("not allowed: {words}")
    expect shown.all(better => story.rank(better) <= story.rank(hint) and not covers(better, hint))
    shown.push(hint)
  }

  expect shown.size <= 3
  for hint in all {
    as_good = shown.filter(better => story.rank(better) <= story.rank(hint))
    expect as_good.size == 3 or as_good.any(better => covers(better, hint))
  }
}

fn draw_lacking(edit rng: random.Rng) -> Lacking { Lacking(rng.below(full + 1)) }

fn draw_kind(edit rng: random.Rng) -> Kind {
  Kind { grams: Each(1 + rng.below(6)), lacking: draw_lacking(edit rng) }
}

fn draw_story(edit rng: random.Rng) -> Story {
  kinds = [draw_kind(edit rng), draw_kind(edit rng), draw_kind(edit rng)]
  finds = List.filled_by(rng.below(7), _ => Sweeping {
    kind: Which(rng.below(3)),
    pieces: Several(1 + rng.below(1 + rng.below(5))),
    noise: Noise(rng.below(3) - 1),
    is_named: rng.below(2) == 0,
  })

  Story {
    kinds,
    tolerance: Slack(rng.below(3)),
    is_gain: rng.below(3) == 0,
    swing: Swing(1 + rng.below(24)),
    b_noise: if rng.below(2) == 0 { Noise(rng.below(5) - 2) } else { none },
    drift: Drift(rng.below(29) - 20),
    finds,
  }
}

fn draw_two_meetings(edit rng: random.Rng) -> Story {
  story = draw_story(edit rng)
  lacking = [draw_lacking(edit rng), draw_lacking(edit rng), draw_lacking(edit rng)]
  Story {
    ..story,
    is_gain: rng.below(3) > 0,
    b_noise: Noise(rng.below(3) - 1),
    drift: Drift(rng.below(33) - 12),
    reunion: Reunion {
      noise: Noise(rng.below(3) - 1),
      lacking: if rng.below(2) == 0 { lacking } else { none },
    },
  }
}

test "the hints are the best three that the rules allow" (story: Story) { check(story) }

// Generated stories lean toward small numbers and few finds, so these are drawn evenly.
test "the hints are the best three in a few thousand busy stories" {
  set_time_limit(120s)
  var rng = random.new(1)
  for _ in 0..3000 { check(draw_story(edit rng)) }
}

test "the hints are the best three when the boxes meet twice" {
  set_time_limit(120s)
  var rng = random.new(2)
  for _ in 0..3000 { check(draw_two_meetings(edit rng)) }
}

test "the hints are the best three when some of the pieces have been counted" {
  set_time_limit(120s)
  var rng = random.new(3)
  for _ in 0..6000 {
    story = if rng.below(3) == 0 { draw_two_meetings(edit rng) } else { draw_story(edit rng) }
    is_counted = [rng.below(2) == 0, rng.below(2) == 0, rng.below(2) == 0]
    check(Story { ..story, is_counted })
  }
}
