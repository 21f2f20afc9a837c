// One physical box: what it's recorded as holding, what it should weigh, and its history.
import json { Json }
import time { Date }
import ./history { are_contents_before }
import ./pieces { Count, Piece }
import ./refusal { Refusal }
import ./weights { Grams, Weight }

// How many there are of each piece, by the piece's name.
pub type Counts = Map<Text, Count>

// `expected` is what the box should weigh from this count on.
pub data HandCount { night: Date, counts: Counts, expected: Weight, is_fresh_weight: Bool }

pub type Table = Int where it >= 0

pub fn are_neighbors(a: Table, b: Table) -> Bool { (a - b).abs() <= 1 }

// `table` is the one that the box has just come back from, if any.
pub data Weighing { night: Date, table: Table?, grams: Weight }

pub type Event = counted(HandCount) | weighed(Weighing)

pub type GameBox {
  pub readonly name: Text,
  pub readonly pieces: List<Piece>,
  pub readonly contents: Counts,
  pub readonly expected: Weight,
  pub readonly history: List<Event>,
  // How a piece was listed at its latest count, if the list has been revised since.
  pub readonly as_counted: Map<Text, Piece> = Map(),
}
  // Only a hand count changes what a box is recorded as holding, or what it should weigh.
  claim every method except [count] {
    identical(@contents, old @contents) and @expected == old @expected
  }
  claim every method except [count] { keeps_listings(old self, self) }
  claim every method { keeps_shortages(old self, self) }
  claim every method {
    if follows_last_count(old self) { follows_last_count(self) }
  }

// This isn't tested as the records are read, so that a file that was edited by hand still opens.
pub spec fn follows_last_count(box: GameBox) -> Bool {
  box.history.last_where(event => event is :counted(_)) is some(:counted(count))
    and count.expected == box.expected
}

pub spec fn listing_at_count(box: GameBox, name: Str) -> Piece? {
  box.as_counted.get(name) else box.pieces.first_where(piece => piece.name == name)
}

// A revision doesn't change what the earlier counts went by.
pub spec fn keeps_listings(was: GameBox, now: GameBox) -> Bool {
  every name: Text {
    if listing_at_count(was, name) is some(piece) { listing_at_count(now, name) == piece }
  }
}

pub GameBox is Json

// Makes a box from its first hand count. A piece that isn't in `exceptions` is all there.
pub fn GameBox.new(
  name: Str,
  pieces: [Piece],
  exceptions: Counts,
  grams: Weight,
  night: Date,
) -> GameBox {
  claim if succeeds { follows_last_count(result) }

  var box = GameBox { name, pieces, contents: Map(), expected: grams, history: [] }
  counts = Map.of(pieces, piece => (piece.name, exceptions.get(piece.name) else piece.full))
  box.count(counts, grams, night)
  box
}

// A piece that has never been counted isn't recorded as being there.
pub fn GameBox.recorded(self, piece: Piece) -> Count { @contents.get(piece.name) else 0 }

// Returns what the box was recorded as holding after the first `end` events of its history.
pub fn GameBox.contents_before(self, end: Size) -> Counts {
  claim are_contents_before(self, end, result)

  var contents: Counts = Map()
  for event in @history[..end] {
    if event is :counted(count) {
      for piece, number in count.counts { contents[piece] = number }
    }
  }

  contents
}

fn GameBox.is_short_of(self, piece: Piece) -> Bool { @recorded(piece) < piece.minimum }

pub fn GameBox.short_pieces(self) -> List<Piece> { @pieces.filter(piece => @is_short_of(piece)) }

pub fn GameBox.is_playable(self) -> Bool { not @pieces.any(piece => @is_short_of(piece)) }

pub fn GameBox.weigh(edit self, weighing: Weighing) { @history.push(:weighed(weighing)) }

// Says whether that event is a count with another after it, and no weighing between. Such counts
// are read as one, since the later may be a correction. A fresh weight is a weighing.
pub fn GameBox.has_recount_after(self, at: Int) -> Bool {
  @history.get(at) is some(:counted(count))
    and not count.is_fresh_weight
    and @history.get(at + 1) is some(:counted(_))
}

// Replaces the piece list, to correct a weight or a minimum or to add an expansion's pieces.
pub fn GameBox.revise(edit self, list: [Piece]) {
  for piece in @pieces {
    if @recorded(piece) > 0 and not list.any(kept => kept.name == piece.name) {
      fail Refusal { message: "the list leaves out {piece.name}, which is recorded as in the box" }
    }
  }

  // Each shortage has to stand by itself, since the others can be restocked later. One that only
  // an earlier revision made can be taken back.
  for piece in @pieces {
    then = @as_counted.get(piece.name) else piece
    was_counted_short = @contents.get(piece.name) is some(count) and count < then.minimum
    if was_counted_short and not list.any(kept => kept.name == piece.name and @is_short_of(kept)) {
      fail Refusal {
        message: "that would let {@name} back on the shelf without restocking its {piece.name}",
      }
    }
  }

  if @fresh_count() is some(fresh) { check_they_fit(list, fresh.counts, fresh.expected) }

  for at, piece in @pieces {
    invariant every name: Text {
      @as_counted.get(name)
        == ((old @as_counted).get(name) else @pieces[..at].first_where(each => each.name == name))
    }

    if not @as_counted.has(piece.name) { @as_counted[piece.name] = piece }
  }

  @pieces = list
}

// The piece's latest count was below its minimum at the time, and still is.
pub spec fn is_counted_short(box: GameBox, name: Str) -> Bool {
  box.contents.get(name) is some(count)
    and listing_at_count(box, name) is some(then)
    and count < then.minimum
    and any piece in box.pieces { piece.name == name and count < piece.minimum }
}

// A piece that was counted short is still short, unless it has been counted up to its minimum.
pub spec fn keeps_shortages(was: GameBox, now: GameBox) -> Bool {
  every piece in was.pieces {
    if is_counted_short(was, piece.name) {
      is_counted_short(now, piece.name) or any listed in was.pieces {
        listed.name == piece.name and (now.contents.get(piece.name) else 0) >= listed.minimum
      }
    }
  }
}

fn check_they_fit(pieces: [Piece], counts: Counts, box_weight: Weight) {
  milligrams = pieces.sum(piece => i128(piece.grams.units) * (counts.get(piece.name) else 0))
  if milligrams > box_weight.units {
    fail Refusal { message: "those pieces would weigh more than the whole box" }
  }
}

// Returns the count with which the box was added, or last given a fresh weight.
fn GameBox.fresh_count(self) -> HandCount? {
  fresh = @history.last_where(event => event is :counted(count) and count.is_fresh_weight)
  if fresh is some(:counted(count)) { count } else { none }
}

// Returns what the box held then.
pub fn GameBox.weighed_with(self) -> Counts { @fresh_count()?.counts else Map() }

// The weight of what's been counted in or out since then, as each piece was listed at its count.
pub spec fn counted_milligrams(box: GameBox) -> Int {
  box.pieces.sum(piece => {
    more = (box.contents.get(piece.name) else 0) - (box.weighed_with().get(piece.name) else 0)
    (box.as_counted.get(piece.name) else piece).grams.units * more
  })
}

// Returns how far these counts move what the box should weigh. Each takes the place of the piece's
// previous count, which may have gone by a weight that has been corrected since.
fn GameBox.milligrams_moved(self, counts: Counts) -> i128 {
  weighed_with = @weighed_with()
  @pieces.sum(piece => {
    count = counts.get(piece.name) else return 0
    start = weighed_with.get(piece.name) else 0
    earlier = @as_counted.get(piece.name) else piece
    i128(piece.grams.units) * (count - start)
      - i128(earlier.grams.units) * (@recorded(piece) - start)
  })
}

// Records a hand count of some or all of the pieces. `grams` is a fresh weight to go by from now
// on. It needs a count of every piece, or it would write off whatever else has gone missing.
pub fn GameBox.count(edit self, counts: Counts, grams: Weight?, night: Date) {
  claim if fails { identical(self, old self) }
  claim @pieces == old @pieces
  claim if succeeds {
    every name: Text {
      @contents.get(name) == (counts.get(name) else (old @contents).get(name))
        and @as_counted.get(name)
          == if counts.has(name) { none } else { (old @as_counted).get(name) }
    }
  }

  // The weight to go by moves by just the pieces that the count found more or fewer of.
  claim if succeeds and grams is none {
    @expected.units - counted_milligrams(self)
      == (old @expected).units - counted_milligrams(old self)
  }

  claim if succeeds and grams is some(fresh) {
    @expected == fresh and every piece in @pieces { counts.has(piece.name) }
  }

  expected = if grams is some(fresh) {
    if @pieces.first_where(piece => not counts.has(piece.name)) is some(left_out) {
      fail Refusal {
        message: "a fresh weight needs a count of every piece, and {left_out.name} is left out",
      }
    }

    check_they_fit(@pieces, counts, fresh)
    fresh
  } else {
    checked_weight(@milligrams_moved(counts) + @expected.units)
      else fail Refusal { message: "no box could weigh what that count adds up to" }
  }

  @history.push(:counted(HandCount { night, counts, expected, is_fresh_weight: grams is not none }))
  for name, count in counts { @contents[name] = count }
  @as_counted.retain((name, _) => not counts.has(name))
  @expected = expected
}

fn checked_weight(milligrams: i128) -> Weight? { Weight.of(Grams.units(try Int.of(milligrams))) }
