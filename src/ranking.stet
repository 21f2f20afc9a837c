// Puts hints in order, and says early on which can't be among those that are shown.
import ./parts { Part, is_on_floor, piece_totals, total_effect }
import ./trend { Trend }
import ./weights { Grams }

pub const max_suggestions = 3

// What a hint's place depends on. `guesses` and `size` are in half pieces.
pub data Score { was_counted: Bool, guesses: Int, size: Int, effect: Grams }

// Lower is likelier.
pub type Rank = (Bool, Int, Int, Grams)

pub fn score(parts: [Part], trend: Trend) -> Score {
  Score {
    was_counted: parts.any(part => not part.is_foreign() and trend.counted.has(part.piece)),
    guesses: parts.sum(part => if part.has_evidence() { 0 } else { half_pieces(part, parts) }),
    size: parts.sum(part => half_pieces(part, parts)),
    effect: total_effect(parts),
  }
}

// The rest of a spill counts as one piece, and a handful as two and a half.
fn half_pieces(part: Part, hint: [Part]) -> Int {
  if part.fate is :missing and is_on_floor(part.piece, hint) { return 2 }
  if part.is_handful() { 5 } else { 2 * part.count }
}

pub fn Score.rank(self, change: Grams) -> Rank {
  (@was_counted, @guesses, @size, (change - @effect).abs())
}

// Returns the score of two leads together.
pub fn Score.plus(self, other: Score) -> Score {
  Score {
    was_counted: @was_counted or other.was_counted,
    guesses: @guesses + other.guesses,
    size: @size + other.size,
    effect: @effect + other.effect,
  }
}

// Returns the best that a lead could do with guesses beside it, which is one piece that fits
// exactly.
pub fn Score.rank_with_guess(self) -> Rank { (@was_counted, @guesses + 2, @size + 2, 0) }

// The best few hints so far that differ in their pieces. Each will be shown, or give way to a
// better one with its pieces, so a later hint has to beat the last of them.
pub type Bar { best: List<(Rank, Map<Text, Int>)> = [] }

pub fn Bar.new() -> Bar { Bar {} }

pub fn Bar.admits(self, rank: Rank) -> Bool {
  (last, _) = @best.get(max_suggestions - 1) else return true
  rank < last
}

pub fn Bar.raise(edit self, rank: Rank, hint: [Part]) {
  pieces = piece_totals(hint)
  if @best.any(((other, its_pieces)) => other <= rank and its_pieces == pieces) { return }
  @best.retain(((_, its_pieces)) => its_pieces != pieces)
  @best.insert(@best.count(((other, _)) => other <= rank), (rank, pieces))
  @best.truncate(max_suggestions)
}
