// Everything that the program remembers, and each way to change it.
import json { Json }
import time { Date }
import unicode
import ./finds { Find, FindSize }
import ./game_box {
  Counts, Event, GameBox, Table, Weighing, counted_milligrams, keeps_listings, keeps_shortages,
}
import ./pieces { Count, Piece }
import ./refusal { Refusal }
import ./weights { Tolerance, Weight }

// Boxes are stored by `unicode.name_key`, so that case doesn't matter when staff type a name.
pub type Cafe {
  pub readonly tolerance: Tolerance = 1,
  pub readonly boxes: Map<Text, GameBox> = Map(),
  pub readonly finds: List<Find> = [],  // those that are still waiting for a home
  finds_ever: Size = 0,
}
  // Until it's counted or removed, every box keeps its recorded contents and the weight that it
  // should have.
  claim every method except [count, remove] { keeps_records(old self, self) }
  // Each shortage lasts until that piece is restocked, whatever else is counted or revised, and a
  // box's history only grows.
  claim every method except [remove] { keeps_the_past(old self, self) }
  claim every method except [clear_find] { (old @finds).is_prefix_of(@finds) }

pub spec fn keeps_records(before: Cafe, after: Cafe) -> Bool {
  every key, was in before.boxes { after.boxes.get(key) is some(now) and keeps_record(was, now) }
}

pub spec fn keeps_the_past(before: Cafe, after: Cafe) -> Bool {
  every key, was in before.boxes {
    after.boxes.get(key) is some(now)
      and keeps_shortages(was, now)
      and was.history.size <= now.history.size
      and identical(now.history[..was.history.size], was.history)
  }
}

pub spec fn keeps_other_boxes(before: Cafe, after: Cafe, name: Str) -> Bool {
  every key, box in before.boxes {
    key == unicode.name_key(name) or (after.boxes.get(key) is some(kept) and identical(kept, box))
  }
}

pub spec fn keeps_every_box(before: Cafe, after: Cafe) -> Bool {
  every key, box in before.boxes { after.boxes.get(key) is some(kept) and identical(kept, box) }
}

pub spec fn has_box(cafe: Cafe, name: Str) -> Bool { cafe.boxes.has(unicode.name_key(name)) }

spec fn keeps_record(was: GameBox, now: GameBox) -> Bool {
  identical(now.contents, was.contents)
    and now.expected == was.expected
    and keeps_listings(was, now)
}

pub Cafe is Json { is_saved = true }

pub fn Cafe.new() -> Cafe { Cafe {} }

// One piece's count, with the piece's name as it was typed.
pub data Tally { piece: Text, count: Count }

pub Tally is Shown {
  fn text(self) -> Text { "{@piece}={@count}" }
}

pub Tally is FromText {
  misfit = "must be a piece and a count from 0 to 1,000,000, as in die=2"

  fn read(text: Str) -> Tally? {
    (piece, digits) = text.cut_last('=')
    Tally { piece, count: try Count.of(try (try digits).parse_digits(10)) }
  }
}

pub spec fn is_in(cafe: Cafe, box: GameBox) -> Bool {
  any _, each in cafe.boxes { identical(each, box) }
}

fn no_such_box(name: Str) -> Refusal { Refusal { message: "there's no box called {name}" } }

pub fn Cafe.box(self, name: Str) -> read GameBox {
  @boxes.get(unicode.name_key(name)) else fail no_such_box(name)
}

spec fn names(tally: Tally, piece: Str) -> Bool {
  unicode.name_key(tally.piece) == unicode.name_key(piece)
}

// Each tally's piece has the count that was typed.
spec fn has_tallies(counts: Counts, list: [Piece], tallies: [Tally]) -> Bool {
  every tally in tallies {
    any piece in list {
      names(tally, piece.name) and counts.get(piece.name) == tally.count
    }
  }
}

spec fn is_tallied(piece: Str, tallies: [Tally]) -> Bool {
  any tally in tallies { names(tally, piece) }
}

fn counts_of(tallies: [Tally], list: [Piece]) -> Counts {
  claim if succeeds {
    has_tallies(result, list, tallies) and every piece, _ in result { is_tallied(piece, tallies) }
  }

  var counts: Counts = Map()
  for at, tally in tallies {
    invariant has_tallies(counts, list, tallies[..at])
    invariant every piece, _ in counts { is_tallied(piece, tallies) }

    piece = pieces.find_named(list, tally.piece) else {
      names = list.map(piece => piece.name).join(", ")
      fail Refusal { message: "there's no piece called {tally.piece}. This game has: {names}" }
    }

    if counts.has(piece.name) { fail Refusal { message: "{piece.name} is counted twice" } }
    counts[piece.name] = tally.count
  }

  counts
}

pub fn Cafe.add(
  edit self,
  typed_name: Str,
  list: [Piece],
  exceptions: [Tally],
  grams: Weight,
  night: Date,
) {
  // A new box never takes the place of another, whose losses would then be forgotten.
  claim keeps_every_box(old self, self)

  claim if succeeds {
    any _, box in @boxes {
      box.pieces == list and starts_as_typed(box, typed_name, exceptions, grams)
    }
  }

  name = pieces.checked_name(typed_name)
  key = unicode.name_key(name)
  if @boxes.has(key) {
    fail Refusal { message: "there's already a box called {name}" }
  }

  counts = counts_of(exceptions, list)
  box = GameBox.new(name, list, counts, grams, night)

  // A piece that wasn't typed has no entry in `counts`, so it gets its full count.
  prove every piece in list { counts.has(piece.name) or is_full(box, piece.name) }
  prove has_tallies(box.contents, list, exceptions)
  prove starts_as_typed(box, typed_name, exceptions, grams)
  @boxes[key] = box
}

// A new box has the weight and the counts that were typed, and a full count of everything else.
pub spec fn starts_as_typed(box: GameBox, name: Str, exceptions: [Tally], grams: Weight) -> Bool {
  box.name == unicode.trim(name)
    and box.expected == grams
    and has_tallies(box.contents, box.pieces, exceptions)
    and every piece in box.pieces {
      is_tallied(piece.name, exceptions) or is_full(box, piece.name)
    }
}

spec fn is_full(box: GameBox, name: Str) -> Bool {
  any piece in box.pieces { piece.name == name and box.contents.get(name) == piece.full }
}

// The box has the counts that were typed, and its other pieces are as they were. Unless every piece
// was counted, what it should weigh moves by just the difference, so no other loss is written off.
spec fn records_count(was: GameBox, now: GameBox, tallies: [Tally], grams: Weight?) -> Bool {
  now.pieces == was.pieces
    and has_tallies(now.contents, was.pieces, tallies)
    and goes_by_the_list(now, tallies)
    and every piece: Text {
      is_tallied(piece, tallies)
        or (now.contents.get(piece) == was.contents.get(piece)
          and now.as_counted.get(piece) == was.as_counted.get(piece))
    }
    and if grams is some(fresh) {
      now.expected == fresh and every piece in was.pieces { is_tallied(piece.name, tallies) }
    } else {
      now.expected.units - counted_milligrams(now) == was.expected.units - counted_milligrams(was)
    }
}

// Each tally's piece was counted as it's now listed.
spec fn goes_by_the_list(box: GameBox, tallies: [Tally]) -> Bool {
  every tally in tallies {
    any piece in box.pieces {
      names(tally, piece.name) and not box.as_counted.has(piece.name)
    }
  }
}

pub spec fn is_count(
  before: Cafe,
  after: Cafe,
  name: Str,
  tallies: [Tally],
  grams: Weight?,
) -> Bool {
  before.boxes.get(unicode.name_key(name)) is some(was)
    and after.boxes.get(unicode.name_key(name)) is some(now)
    and records_count(was, now, tallies, grams)
}

pub fn Cafe.count(edit self, name: Str, tallies: [Tally], grams: Weight?, night: Date) {
  claim if succeeds { is_count(old self, self, name, tallies, grams) }

  // A count of one box leaves the others alone.
  claim keeps_other_boxes(old self, self, name)

  edit box = @boxes.get(unicode.name_key(name)) else fail no_such_box(name)
  box.count(counts_of(tallies, box.pieces), grams, night)
}

pub spec fn latest_event(cafe: Cafe, name: Str) -> Event? {
  cafe.boxes.get(unicode.name_key(name))?.history.last()
}

pub spec fn is_weighed_once(before: Cafe, after: Cafe, name: Str) -> Bool {
  before.boxes.get(unicode.name_key(name)) is some(was)
    and after.boxes.get(unicode.name_key(name)) is some(now)
    and now.pieces == was.pieces
    and now.history.size == was.history.size + 1
}

pub fn Cafe.weigh(edit self, name: Str, weighing: Weighing) {
  claim succeeds == has_box(old self, name)
  claim if succeeds {
    latest_event(self, name) is some(:weighed(latest)) and latest == weighing
  }

  edit box = @boxes.get(unicode.name_key(name)) else fail no_such_box(name)
  box.weigh(weighing)
}

pub spec fn keeps_history(before: Cafe, after: Cafe, name: Str) -> Bool {
  identical(
    after.boxes.get(unicode.name_key(name))?.history,
    before.boxes.get(unicode.name_key(name))?.history,
  )
}

pub fn Cafe.revise(edit self, name: Str, list: [Piece]) {
  claim if succeeds {
    @boxes.get(unicode.name_key(name)) is some(box) and box.pieces == list
  }

  edit box = @boxes.get(unicode.name_key(name)) else fail no_such_box(name)
  box.revise(list)
}

pub fn Cafe.remove(edit self, name: Str) {
  claim keeps_other_boxes(old self, self, name)
  claim succeeds == has_box(old self, name) and not has_box(self, name)

  removed = unicode.name_key(name)
  if not @boxes.has(removed) { fail no_such_box(name) }
  @boxes.retain((key, _) => key != removed)
}

pub fn Cafe.set_tolerance(edit self, tolerance: Tolerance) { @tolerance = tolerance }

// A find's number is never used again, since it may be written on a bag.
pub fn Cafe.add_find(
  edit self,
  typed_name: Str,
  grams: Weight,
  table: Table?,
  night: Date,
  size: FindSize = 1,
) -> Find {
  what = pieces.checked_name(typed_name)
  find = Find { number: @finds_ever + 1, what, grams, table, night, pieces: size }
  @finds_ever += 1
  @finds.push(find)
  find
}

pub fn Cafe.clear_find(edit self, number: Int) -> Find {
  at = @finds.find_where(find => find.number == number)
    else fail Refusal { message: "there's no find {number} on the list" }
  @finds.remove(at)
}

// Returns the names of the games that may go out to a table, in alphabetical order.
pub fn Cafe.shelf(self) -> List<Text> {
  claim every name: Text {
    result.has(name) == any box in @boxes.values() { box.name == name and has_enough(box) }
  }

  @boxes.values()
    .filter(box => box.is_playable())
    .map(box => box.name)
    .sorted_by(name => unicode.name_key(name))
}

spec fn has_enough(box: GameBox) -> Bool {
  not any piece in box.pieces { (box.contents.get(piece.name) else 0) < piece.minimum }
}
