// An explanation of a change in weight is a list of parts. Each is one piece, or several alike
// that went the same way together.
import time { Date }
import ./finds { Find }
import ./game_box { GameBox, Table }
import ./pieces { Count }
import ./weights { Grams, Tolerance, Weight }

pub const min_handful = 4

// Another box's trip to a table, and the weight that it gained or lost there.
pub data Visit {
  box: Text,
  start: Size,  // where the trip is in that box's history
  night: Date,
  table: Table,
  step: Grams,
}

pub type Fate =
  | missing
  | back                  // It's in the box again, after a count had found it gone.
  | on_floor(List<Find>)  // one find, or a pile of them in order of number
  | went_to(Visit)
  | came_from(Visit)  // It's one of that box's pieces.

pub data Part {
  piece: Text,
  grams: Weight,  // of one piece
  fate: Fate,
  count: Count = 1,
  trip: Size? = none,  // for a stray, where its trip is in the history of the box to open
  owner_had: Int = 0,  // for a stray, how many of the piece its own box went out with
}

pub fn Part.has_left(self) -> Bool { @fate is :missing | :on_floor(_) | :went_to(_) }

pub fn Part.is_foreign(self) -> Bool { @fate is :came_from(_) }

fn Part.takes(self, piece: Str, game: Str) -> Bool {
  @fate is :came_from(visit) and visit.box == game and @piece == piece
}

pub fn Part.has_evidence(self) -> Bool { @fate is :on_floor(_) | :went_to(_) | :came_from(_) }

pub fn Part.finds(self) -> [Find] {
  if @fate is :on_floor(finds) { finds } else { [] }
}

// Staff aren't told which of the box's own trips a stray rests on, and can't tell apart two of the
// other box's that have the same night, table and change.
pub fn Part.says_same_as(self, other: Part) -> Bool {
  @piece == other.piece and match (@fate, other.fate) {
    (:went_to(a), :went_to(b)) | (:came_from(a), :came_from(b)) =>
      Visit { ..a, start: b.start } == b
    else => @fate == other.fate
  }
}

pub fn Part.is_handful(self) -> Bool { @count >= min_handful }

// Returns what one of its pieces does to the box's weight.
pub fn Part.effect_of_one(self) -> Grams {
  if @has_left() { -@grams } else { @grams }
}

pub fn Part.effect(self) -> Grams { @effect_of_one() * @count }

pub fn total_effect(parts: [Part]) -> Grams {
  claim result.units == exact_effect(parts)

  parts.sum(part => part.effect())
}

pub fn is_on_floor(piece: Str, parts: [Part]) -> Bool {
  parts.any(part => part.fate is :on_floor(_) and part.piece == piece)
}

// Says whether each other game had enough for all that's taken from it, on one trip or the other.
pub fn owners_had_enough(parts: [Part]) -> Bool {
  claim if result { are_within_what_owners_had(parts) }

  parts.all(part => {
    :came_from(visit) = part.fate else return true
    taken = parts.sum(each => if each.takes(part.piece, visit.box) { each.count } else { 0 })
    parts.any(each => each.takes(part.piece, visit.box) and taken <= each.owner_had)
  })
}

// Returns how many there are of each piece, in the order in which they first appear.
pub fn piece_totals(parts: [Part]) -> Map<Text, Int> {
  var totals = Map<Text, Int>()
  for part in parts { totals.get_or_insert(part.piece, 0) += part.count }
  totals
}

pub spec fn exact_effect(parts: [Part]) -> Int {
  parts.sum(part => match part.fate {
    :missing | :on_floor(_) | :went_to(_) => -part.grams.units * part.count
    :back | :came_from(_) => part.grams.units * part.count
  })
}

// The parts account for the change, within the tolerance.
pub spec fn fits(parts: [Part], change: Grams, tolerance: Tolerance) -> Bool {
  -tolerance.units <= change.units - exact_effect(parts) <= tolerance.units
}

pub spec fn with_fate(parts: [Part], fate: Fate) -> [Part] {
  parts.filter(part => part.fate == fate)
}

// On any one trip, a box's strays all went to the same box, or all came from it.
pub spec fn have_own_trips(parts: [Part]) -> Bool {
  every a in parts {
    every b in parts {
      if a.trip is not none and a.trip == b.trip { a.fate == b.fate }
    }
  }
}

// Parts that share a find are from the same lead.
pub spec fn have_own_finds(parts: [Part]) -> Bool {
  every a in parts {
    every b in parts {
      if share_a_find(a.fate, b.fate) { a.fate == b.fate }
    }
  }
}

pub spec fn share_no_finds(parts: [Part]) -> Bool {
  every later in 0..parts.size {
    every at in 0..later { not share_a_find(parts[at].fate, parts[later].fate) }
  }
}

spec fn share_a_find(a: Fate, b: Fate) -> Bool {
  a is :on_floor(these) and b is :on_floor(those) and any this in these {
    any that in those { this.number == that.number }
  }
}

pub spec fn how_many(parts: [Part], like: Part) -> Int {
  parts.sum(part => if part.piece == like.piece { part.count } else { 0 })
}

// How many of a piece the parts take from that game, over all of its trips.
pub spec fn taken_from(game: Str, piece: Str, parts: [Part]) -> Int {
  parts.sum(part => match part.fate {
    :came_from(visit) if visit.box == game and part.piece == piece => part.count
    else => 0
  })
}

pub spec fn are_within_what_owners_had(parts: [Part]) -> Bool {
  every part in parts {
    if part.fate is :came_from(visit) {
      any each in parts {
        each.fate is :came_from(trip)
          and (trip.box, each.piece) == (visit.box, part.piece)
          and taken_from(visit.box, part.piece, parts) <= each.owner_had
      }
    }
  }
}

// Each part is one of the owner's pieces, at its listed weight, and there can be that many of it.
pub spec fn are_pieces_of(owner: GameBox, parts: [Part]) -> Bool {
  every part in parts {
    any piece in owner.pieces {
      recorded = owner.contents.get(piece.name) else 0
      piece.name == part.piece and piece.grams == part.grams and match part.fate {
        :missing | :on_floor(_) | :went_to(_) => how_many(parts, part) <= recorded
        :back => how_many(parts, part) <= piece.full - recorded
        :came_from(_) => true  // `leads.is_stray` limits these to what the owner held that night.
      }
    }
  }
}

// Wherever they're said to be, no more of a piece have left the box than it's recorded as holding.
pub spec fn could_have_left(box: GameBox, parts: [Part]) -> Bool {
  every piece in box.pieces {
    parts.sum(part => match part.fate {
      :missing | :on_floor(_) | :went_to(_) if part.piece == piece.name => part.count
      else => 0
    }) <= (box.contents.get(piece.name) else 0)
  }
}
