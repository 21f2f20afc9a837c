// Works out what to look for in a box whose weight has changed.
part proofs/explain

import ./game_box { GameBox }
import ./leads { is_lead }
import ./parts {
  Part, are_pieces_of, are_within_what_owners_had, could_have_left, fits, have_own_finds,
  have_own_trips, is_on_floor, owners_had_enough, total_effect, with_fate,
}
import ./pieces { Piece }
import ./ranking { Bar, Score, max_suggestions, score }
import ./search {
  Goal, SetSize, Stock, best_sets, handfuls, is_from, max_beside_lead, max_small_set, meets,
}
import ./trend { Trend }
import ./weights { Grams }

// Returns the likeliest explanations, best first.
pub fn explanations(
  box: GameBox,
  trend: Trend,
  leads: [List<Part>],
  goal: Goal,
) -> List<List<Part>> {
  proved require every lead in leads { is_lead(lead) }
  claim every parts in result { is_sound(box, leads, goal, parts) }

  hints = hints_without_leads(box, trend, goal) + hints_with_leads(box, trend, leads, goal)
  ranking.best_hints(hints, trend, goal.change)
}

// The hint fits the change, has no more of any piece than there could be, and uses no piece of
// evidence twice.
pub spec fn is_sound(box: GameBox, leads: [List<Part>], goal: Goal, parts: [Part]) -> Bool {
  fits(parts, goal.change, goal.tolerance)
    and is_made_of(box, leads, parts)
    and could_have_left(box, parts)
    and are_within_what_owners_had(parts)
    and have_own_trips(parts)
    and have_own_finds(parts)
}

// The parts that share a piece of evidence are one whole lead, and the rest are the box's own.
pub spec fn is_made_of(box: GameBox, leads: [List<Part>], parts: [Part]) -> Bool {
  every part in parts {
    alike = with_fate(parts, part.fate)
    if part.has_evidence() {
      any lead in leads { identical(lead[..], alike) }
    } else {
      are_pieces_of(box, alike)
    }
  }
}

fn hints_without_leads(box: GameBox, trend: Trend, goal: Goal) -> List<List<Part>> {
  claim every parts in result { is_sound(box, [], goal, parts) }

  stock = own_stock(box, trend, goal.change, [])
  guesses = best_guesses(stock, goal, max_small_set, Score {})

  prove every parts in guesses { is_made_of(box, [], parts) } by { guess_is_whole(box, [], parts) }
  guesses.filter(parts => is_possible(box, parts))
}

// Any two leads may fit together, so hints that couldn't be shown aren't built.
fn hints_with_leads(
  box: GameBox,
  trend: Trend,
  leads: [List<Part>],
  goal: Goal,
) -> List<List<Part>> {
  proved require every lead in leads { is_lead(lead) }
  claim every parts in result { is_sound(box, leads, goal, parts) }

  var hints = List<List<Part>>(), bar = Bar.new()
  scores = leads.map(lead => score(lead, trend))
  for at, lead in leads {
    invariant every parts in hints { is_sound(box, leads, goal, parts) }

    alone = completions(box, trend, lead, goal, bar.admits(scores[at].best_rank_with_guess()))
    paired = pairings(lead, leads[..at], goal, other => {
      // The scores rule out most pairs by weight, which is quicker than reading their parts.
      both = scores[other].plus(scores[at])
      (goal.change - both.effect).abs() <= goal.tolerance and bar.admits(both.rank(goal.change))
    })

    for parts in alone + paired {
      rank = score(parts, trend).rank(goal.change)
      if bar.admits(rank) and is_possible(box, parts) {
        bar.raise(rank, parts)
        hints.push(parts)
      }
    }
  }

  hints
}

// Returns the best few small sets of the box's own pieces, and the best few handfuls.
fn best_guesses(stock: [Stock], goal: Goal, max_pieces: SetSize, lead: Score) -> List<List<Part>> {
  claim every set in result { meets(set, goal) and is_from(stock, set) }

  best_sets(stock, goal, max_pieces, lead)
    + handfuls(stock, goal, lead).first_items(max_suggestions)
}

// Returns the lead by itself if it accounts for the whole change, or else with a piece or two more,
// a handful or the rest of a spill.
fn completions(
  box: GameBox,
  trend: Trend,
  lead: [Part],
  goal: Goal,
  may_guess: Bool,
) -> List<List<Part>> {
  claim every parts in result { fits(parts, goal.change, goal.tolerance) }
  claim if is_lead(lead) {
    every parts in result {
      is_completed(box, lead, parts) and have_own_trips(parts) and have_own_finds(parts)
    }
  }

  rest = Goal { ..goal, change: goal.change - total_effect(lead) }
  if rest.change.abs() <= goal.tolerance { return [copy lead] }
  if not may_guess { return [] }
  stock = own_stock(box, trend, rest.change, lead)
  guesses = best_guesses(stock, rest, max_beside_lead, score(lead, trend))
  prove every others in guesses {
    if is_lead(lead) { is_completed(box, lead, lead + others) }
  } by {
    both_stay_whole(box, lead, others)
  }

  guesses.map(others => lead + others)
}

// Returns the lead with each other one that, together with it, accounts for the whole change.
fn pairings(
  lead: [Part],
  others: [List<Part>],
  goal: Goal,
  is_worth_trying: fn(Size) -> Bool,
) -> List<List<Part>> {
  claim every parts in result { fits(parts, goal.change, goal.tolerance) }
  claim if is_lead(lead) and every other in others { is_lead(other) } {
    every parts in result {
      any other in others { is_pair(other, lead, parts) }
    }
  }

  rest = goal.change - total_effect(lead)
  var pairs = List<List<Part>>()
  for at, other in others {
    if is_worth_trying(at)
        and (rest - total_effect(other)).abs() <= goal.tolerance
        and are_apart(other[0], lead[0]) {
      proof leads_stay_apart(other, lead)
      pairs.push(other + lead)
    }
  }

  pairs
}

// Two leads can't share a find, or a trip by this box or by another.
fn are_apart(a: Part, b: Part) -> Bool {
  match (a.meeting(), b.meeting()) {
    (some(this), some(that)) => not this.shares_a_trip_with(that)
    else => not a.finds().any(this => b.finds().any(that => this.number == that.number))
  }
}

// A light box can have lost what it's recorded as holding, and a heavy one can have regained what
// it's recorded as lacking.
fn own_stock(box: GameBox, trend: Trend, change: Grams, lead: [Part]) -> List<Stock> {
  claim is_own(box, result, change)

  box.pieces
    .map(piece => Stock {
      part: Part {
        piece: piece.name,
        grams: piece.grams,
        fate: if change < 0 { :missing } else { :back },
      },
      available: if change < 0 {
        left_after(box, piece, lead)
      } else {
        piece.full - box.recorded(piece)
      },
      was_counted: trend.counted.has(piece.name),
      is_spilled: change < 0 and is_on_floor(piece.name, lead),
    })
    .filter(item => item.available > 0)
}

// Returns how many of a piece the box would hold if these parts had left it.
pub fn left_after(box: GameBox, piece: Piece, parts: [Part]) -> Int {
  box.recorded(piece)
    - parts.sum(part => if part.has_left() and part.piece == piece.name { part.count } else { 0 })
}

fn is_possible(box: GameBox, parts: [Part]) -> Bool {
  owners_had_enough(parts) and box.pieces.all(piece => left_after(box, piece, parts) >= 0)
}
