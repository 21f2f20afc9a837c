// A lead is a set of parts with evidence of where they are.
import ./cafe { Cafe }
import ./finds { Find, weighs_as }
import ./game_box { GameBox, Table, are_neighbors }
import ./history { are_contents_before, made_trip, recorded_at }
import ./nights { TripsByNight, are_from }
import ./parts {
  Fate, Meeting, Part, are_pieces_of, are_within_what_owners_had, fits, how_many, taken_from,
  with_fate,
}
import ./pieces { Count, Piece }
import ./search { Goal, Stock, best_sets, handfuls }
import ./trend { Trend }
import ./trips { Trip, are_trips_of, is_real }
import ./weights { Grams, Tolerance, Weight }

const max_pieces_per_find = 3

pub spec fn is_lead(parts: [Part]) -> Bool {
  parts.size > 0 and every part in parts {
    part.has_evidence() and part.fate is not :on_floor([]) and identical(part.fate, parts[0].fate)
  }
}

// The box was recorded as holding all of these when it left on that trip.
spec fn went_out_with(box: GameBox, start: Int, parts: [Part]) -> Bool {
  every part in parts { how_many(parts, part) <= recorded_at(box, start, part.piece) }
}

// Both of the meeting's trips were real, and were to the same table or the next on that night. The
// loser went out with the parts, and they weigh what it lost and the other gained.
pub spec fn is_stray(
  box: GameBox,
  other: GameBox,
  meeting: Meeting,
  parts: [Part],
  tolerance: Tolerance,
) -> Bool {
  Meeting { night, own_start, other_box, other_start, other_table, other_change } = meeting
  other.name == other_box
    and other.name != box.name
    and made_trip(other, other_start, night, other_table, other_change, tolerance)
    and (other_change > 0 or went_out_with(other, other_start, parts))
    and (other_change < 0 or went_out_with(box, own_start, parts))
    and are_pieces_of(if other_change > 0 { box } else { other }, parts)
    and fits(parts, -other_change, tolerance)
    and any table: Table {
      other_table - 1 <= table <= other_table + 1 and any change: Grams {
        fits(parts, change, tolerance)
          and made_trip(box, own_start, night, table, change, tolerance)
      }
    }
}

// The parts went to the other box or came from it, as their fate says.
spec fn have_strayed(
  box: GameBox,
  other: GameBox,
  fate: Fate,
  parts: [Part],
  tolerance: Tolerance,
) -> Bool {
  match fate {
    :went_to(meeting) =>
      meeting.other_change > 0 and is_stray(box, other, meeting, parts, tolerance)
    :came_from(meeting, owner_had) => meeting.other_change < 0
      and is_stray(box, other, meeting, parts, tolerance)
      and are_contents_before(other, meeting.other_start, owner_had.value)
    else => false
  }
}

// The other game's trip was real, and it went out with that many of the piece or more.
spec fn other_had(cafe: Cafe, meeting: Meeting, piece: Str, count: Int) -> Bool {
  Meeting { night, other_box, other_start, other_table, other_change, .. } = meeting
  any _, game in cafe.boxes {
    game.name == other_box
      and made_trip(game, other_start, night, other_table, other_change, cafe.tolerance)
      and count <= recorded_at(game, other_start, piece)
  }
}

// All that's taken of a piece from another game is no more than it went out with, on one of the
// trips that these parts name.
pub spec fn could_have_come(cafe: Cafe, parts: [Part]) -> Bool {
  every part in parts {
    if part.fate is :came_from(meeting, _) {
      any each in parts {
        each.fate is :came_from(its, _)
          and its.other_box == meeting.other_box
          and other_had(cafe, its, part.piece, taken_from(meeting.other_box, part.piece, parts))
      }
    }
  }
}

// These are different finds on the list, and each weighs what its own pieces do.
spec fn are_finds_of(cafe: Cafe, each: Weight, finds: [Find]) -> Bool {
  finds.size > 0
    and every find in finds {
      cafe.finds.has(find) and weighs_as(find, each, cafe.tolerance)
    }
    and are_in_order(finds)
}

spec fn are_in_order(finds: [Find]) -> Bool {
  every later in 0..finds.size {
    every at in 0..later { finds[at].number < finds[later].number }
  }
}

// The café's records bear out these parts, which share a fate.
pub spec fn is_borne_out(cafe: Cafe, box: GameBox, fate: Fate, parts: [Part]) -> Bool {
  match fate {
    :missing | :back => are_pieces_of(box, parts)
    :on_floor(finds) => are_pieces_of(box, parts)
      and parts is [part]
      and part.count == finds.sum(find => find.pieces)
      and are_finds_of(cafe, part.grams, finds)
    :went_to(_) | :came_from(_, _) => any _, other in cafe.boxes {
      have_strayed(box, other, fate, parts, cafe.tolerance)
    }
  }
}

pub spec fn are_borne_out(cafe: Cafe, box: GameBox, leads: [List<Part>]) -> Bool {
  every lead in leads {
    is_lead(lead) and is_borne_out(cafe, box, lead[0].fate, lead)
  }
}

// Each stray says truly what its owner went out with, so a hint can be checked by its parts alone.
pub proof fn owners_had_them(cafe: Cafe, box: GameBox, parts: [Part]) {
  require are_within_what_owners_had(parts),
    every part in parts {
      is_borne_out(cafe, box, part.fate, with_fate(parts, part.fate))
    }

  claim could_have_come(cafe, parts)
}

// A find that may have come from a box, and the pieces of that box that it could be.
data Clue { find: read Find, pieces: List<Piece> }

spec fn are_clues(cafe: Cafe, box: GameBox, clues: [Clue]) -> Bool {
  every clue in clues {
    cafe.finds.has(clue.find) and every piece in clue.pieces {
      box.pieces.has(piece)
        and clue.find.pieces <= box.recorded(piece)
        and weighs_as(clue.find, piece.grams, cafe.tolerance)
    }
  }
}

// Returns the box's pieces that may be among the finds.
pub fn dropped(cafe: Cafe, box: GameBox, trend: Trend) -> List<List<Part>> {
  claim are_borne_out(cafe, box, result)

  var clues = List<Clue>()
  for find in cafe.finds {
    invariant are_clues(cafe, box, clues)

    if not trend.trips.any(trip => could_have_dropped(trip, find)) { continue }
    held = find.matches(box, cafe.tolerance)
      .filter(piece => box.recorded(piece) >= find.pieces)
      .sorted_by(piece => trend.counted.has(piece.name))
    clues.push(Clue { find, pieces: held })
  }

  clues.sort_by(clue => clue.find.number)

  var leads = List<List<Part>>()
  if trend.status is :lasting(change) and change < 0 {
    for piece in box.pieces {
      invariant are_clues(cafe, box, clues) and are_borne_out(cafe, box, leads)

      pile = gather(clues, piece, box.recorded(piece), cafe.tolerance - change)
      if pile.size < 2 { continue }
      leads.push(lead_of(piece, pile))
      for edit clue in clues {
        if pile.has(clue.find) { clue.pieces.retain(other => other != piece) }
      }
    }
  }

  for clue in clues {
    invariant are_borne_out(cafe, box, leads)

    for piece in clue.pieces.first_items(max_pieces_per_find) {
      invariant are_borne_out(cafe, box, leads)

      leads.push(lead_of(piece, [clue.find]))
    }
  }

  // A hint with two leads names them in this order.
  leads.sort_by(lead => lead[0].finds()[0].number)
  leads
}

// Returns the finds that could be this piece, skipping any that would make too many or too much.
fn gather(clues: [Clue], piece: Piece, max_count: Count, max_grams: Grams) -> List<Find> {
  claim every find in result {
    any clue in clues { clue.find == find and clue.pieces.has(piece) }
  }

  claim are_in_order(result) and result.sum(find => find.pieces) <= max_count

  var pile = List<Find>(), count = 0
  for clue in clues {
    invariant count == pile.sum(find => find.pieces) and count <= max_count and are_in_order(pile)

    if not clue.pieces.has(piece) { continue }

    // Records that were edited by hand could list a find twice.
    if pile.last() is some(last) and last.number >= clue.find.number { continue }
    total = count + clue.find.pieces
    if total > max_count or piece.grams * total > max_grams { continue }
    pile.push(clue.find)
    count = total
  }

  pile
}

fn lead_of(piece: Piece, finds: [Find]) -> List<Part> {
  count = Count(finds.sum(find => find.pieces))
  [Part { piece: piece.name, grams: piece.grams, fate: :on_floor(finds), count }]
}

// A piece can lie under a table for days. A table that wasn't noted could be any.
fn could_have_dropped(trip: Trip, find: Find) -> Bool {
  is_near = match (trip.table, find.table) {
    (some(played), some(found)) => are_neighbors(played, found)
    else => true
  }

  trip.is_unsettled() and trip.change_from_record < 0 and trip.night <= find.night and is_near
}

// Returns the pieces that may have gone home in the wrong box, whether that's this one or another.
pub fn strays(cafe: Cafe, box: GameBox, trend: Trend, all: TripsByNight) -> List<List<Part>> {
  proved require are_trips_of(box, trend.trips, cafe.tolerance), are_from(cafe, all)
  claim are_borne_out(cafe, box, result)

  var leads = List<List<Part>>()
  for trip in trend.trips {
    if not trip.is_unsettled() { continue }
    for other in all.get(trip.night) else continue {
      leads.append(strays_between(trip, other, trend.counted, cafe.tolerance))
    }
  }

  leads
}

fn strays_between(
  own: Trip,
  other: Trip,
  counted: Set<Text>,
  tolerance: Tolerance,
) -> List<List<Part>> {
  // What one box lost, the other gained, on the same night and at the same table or the next.
  claim every lead in result {
    own.measured_change is some(own_change)
      and other.measured_change is some(other_change)
      and fits(lead, own_change, tolerance)
      and fits(lead, -other_change, tolerance)
      and own.box.name != other.box.name
      and own.night == other.night
      and own.table is some(here)
      and other.table is some(there)
      and here - 1 <= there <= here + 1
  }

  claim if is_real(own, tolerance) and is_real(other, tolerance) {
    every lead in result {
      is_lead(lead) and have_strayed(own.box, other.box, lead[0].fate, lead, tolerance)
    }
  }

  if own.box.name == other.box.name or own.night != other.night { return [] }
  (some(here), some(there)) = (own.table, other.table) else return []
  if not are_neighbors(here, there) { return [] }
  (some(own_change), some(other_change)) =
    (own.measured_change, other.measured_change) else return []
  if (own_change + other_change).abs() > tolerance * 2 { return [] }  // Nothing could fit both.

  // A box that has weighed right since no longer holds the stray. But the box that lost it may
  // have been counted or restocked while the stray is still in the wrong box.
  is_loser = own_change < 0
  if is_loser and not other.is_unsettled() { return [] }

  meeting = Meeting {
    night: other.night,
    own_start: own.start,
    other_box: other.box.name,
    other_start: other.start,
    other_table: there,
    other_change,
  }

  stock = if is_loser { lost_stock(own, meeting, counted) } else { gained_stock(other, meeting) }
  goal = Goal { change: own_change, tolerance, other_change: -other_change }
  best_sets(stock, goal) + handfuls(stock, goal)
}

// A box can only have lost what it went out with. If it has been counted without a piece since,
// that piece no longer explains its weight.
fn lost_stock(own: Trip, meeting: Meeting, counted: Set<Text>) -> List<Stock> {
  had = own.box.contents_before(own.start)
  own.box.pieces.map(piece => Stock {
    part: Part { piece: piece.name, grams: piece.grams, fate: :went_to(meeting) },
    available: min(had.get(piece.name) else 0, own.box.recorded(piece)),
    was_counted: counted.has(piece.name),
  })
}

// A box may hold anything that the other went out with, however that one has been counted since.
fn gained_stock(other: Trip, meeting: Meeting) -> List<Stock> {
  had = Frozen.of(other.box.contents_before(other.start))
  other.box.pieces.map(piece => Stock {
    part: Part { piece: piece.name, grams: piece.grams, fate: :came_from(meeting, had) },
    available: had.get(piece.name) else 0,
  })
}
