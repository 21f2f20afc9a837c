// Puts hints in order, and says early on which can't be among those that are shown.
import ./parts { Part, is_on_floor, piece_totals, total_effect }
import ./trend { Trend }
import ./weights { Grams }

pub const max_suggestions = 3

// Sizes are in half pieces, since a handful counts as two and a half.
pub const piece_size = 2
pub const handful_size = 5

// A hint's place in the order. Lower is likelier, and the first field that differs decides.
pub data Rank {
  was_counted: Bool,  // One or more of its pieces have been counted since the box went off.
  guesses: Int,       // the size of its parts that have no evidence
  size: Int,
  error: Grams,  // how far it is from the change in weight
}

Rank is Ordered

// What some parts add to the rank of any hint that they're in.
pub data Score { was_counted: Bool = false, guesses: Int = 0, size: Int = 0, effect: Grams = 0 }

pub fn score(parts: [Part], trend: Trend) -> Score {
  Score {
    was_counted: parts.any(part => not part.is_foreign() and trend.counted.has(part.piece)),
    guesses: parts.sum(part => if part.has_evidence() { 0 } else { size_of(part, parts) }),
    size: parts.sum(part => size_of(part, parts)),
    effect: total_effect(parts),
  }
}

// The rest of a spill counts as one piece.
fn size_of(part: Part, hint: [Part]) -> Int {
  if part.fate is :missing and is_on_floor(part.piece, hint) { return piece_size }
  if part.is_handful() { handful_size } else { piece_size * part.count }
}

pub fn Score.rank(self, change: Grams) -> Rank {
  Rank {
    was_counted: @was_counted,
    guesses: @guesses,
    size: @size,
    error: (change - @effect).abs(),
  }
}

// Returns the score of two leads together.
pub fn Score.plus(self, other: Score) -> Score {
  Score {
    was_counted: @was_counted or other.was_counted,
    guesses: @guesses + other.guesses,
    size: @size + other.size,
    effect: @effect + other.effect,
  }
}

// Returns the rank of a hint that has these parts and a guess beside them.
pub fn Score.rank_with_guess(self, size: Int, error: Grams, was_counted: Bool) -> Rank {
  Rank {
    was_counted: @was_counted or was_counted,
    guesses: @guesses + size,
    size: @size + size,
    error,
  }
}

// The best guess that there could be is one uncounted piece that fits exactly.
pub fn Score.best_rank_with_guess(self) -> Rank {
  @rank_with_guess(piece_size, error: 0, was_counted: false)
}

// Returns the hints to show, best first. Those that tie stay in the order that they came in.
pub fn best_hints(take hints: List<List<Part>>, trend: Trend, change: Grams) -> List<List<Part>> {
  claim every parts in result {
    any hint in old hints { identical(hint, parts) }
  }

  hints.sort_by(parts => score(parts, trend).rank(change))
  var chosen = List<List<Part>>()
  for parts in hints {
    if chosen.size == max_suggestions { break }
    if not chosen.any(better => makes_redundant(better, parts)) { chosen.push(parts) }
  }

  chosen
}

// "A die is missing" adds nothing to "a die may be in Azul".
fn makes_redundant(better: [Part], parts: [Part]) -> Bool {
  piece_totals(better) == piece_totals(parts)
    and parts.all(
      part => not part.has_evidence() or times_said(part, better) >= times_said(part, parts)
    )
}

// A hint can say the same thing twice, of two trips that look alike.
fn times_said(part: Part, hint: [Part]) -> Int {
  Set.of(hint.filter(each => each.says_same_as(part)).map(each => each.meeting()?.own_start)).size
}

data Contender { rank: Rank, pieces: Map<Text, Int> }

// The best few hints so far that differ in their pieces. Each will be shown, or give way to a
// better one with its pieces, so a later hint has to beat the last of them.
pub type Bar { best: List<Contender> = [] }

pub fn Bar.new() -> Bar { Bar {} }

pub fn Bar.admits(self, rank: Rank) -> Bool {
  last = @best.get(max_suggestions - 1) else return true
  rank < last.rank
}

pub fn Bar.raise(edit self, rank: Rank, hint: [Part]) {
  pieces = piece_totals(hint)
  if @best.any(other => other.rank <= rank and other.pieces == pieces) { return }
  @best.retain(other => other.pieces != pieces)
  @best.insert(@best.count(other => other.rank <= rank), Contender { rank, pieces })
  @best.truncate(max_suggestions)
}
