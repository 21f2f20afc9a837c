// An explanation of a change in weight is a list of parts. Each is one piece, or several alike
// that went the same way together.
import time { Date }
import ./finds { Find }
import ./game_box { Counts, GameBox, Table }
import ./pieces { Count }
import ./weights { Grams, Tolerance, Weight }

pub const min_handful = 4

// The evidence for a stray: a trip by the box to open, and one by another box on the same night, at
// the same table or the next. What one of them lost, the other gained.
pub data Meeting {
  night: Date,
  own_start: Size,  // where its trip is in the history of the box to open
  other_box: Text,
  other_start: Size,  // where the other box's trip is in that box's history
  other_table: Table,
  other_change: Grams,  // that trip's `measured_change`
}

// Staff are only told the other box's name, night, table and change, and two of its trips can have
// the same.
fn Meeting.reads_like(self, that: Meeting) -> Bool {
  @other_box == that.other_box
    and (@night, @other_table, @other_change) == (that.night, that.other_table, that.other_change)
}

pub fn Meeting.shares_a_trip_with(self, that: Meeting) -> Bool {
  @own_start == that.own_start or (@other_start == that.other_start and @reads_like(that))
}

// The search copies a stray's fate for each kind of piece, so what that holds is shared.
pub type Fate =
  | missing
  | back                  // It's in the box again, after a count had found it gone.
  | on_floor(List<Find>)  // one find, or a pile of them in order of number
  | went_to(Frozen<Meeting>)
  // It's one of the other box's pieces. `owner_had` is all that the other box went out with.
  | came_from(Frozen<Meeting>, owner_had: Frozen<Counts>)

pub data Part {
  piece: Text,
  grams: Weight,  // of one piece
  fate: Fate,
  count: Count = 1,
}

pub fn Part.has_left(self) -> Bool { @fate is :missing | :on_floor(_) | :went_to(_) }

pub fn Part.is_foreign(self) -> Bool { @fate is :came_from(_, _) }

fn Part.takes(self, piece: Str, game: Str) -> Bool {
  @fate is :came_from(meeting, _) and meeting.other_box == game and @piece == piece
}

pub fn Part.has_evidence(self) -> Bool { @fate is :on_floor(_) | :went_to(_) | :came_from(_, _) }

pub fn Part.finds(self) -> [Find] {
  if @fate is :on_floor(finds) { finds } else { [] }
}

pub fn Part.meeting(self) -> read Meeting? {
  if @fate is :went_to(meeting) | :came_from(meeting, _) { meeting.value } else { none }
}

pub fn Part.says_same_as(self, other: Part) -> Bool {
  @piece == other.piece and match (@meeting(), other.meeting()) {
    (some(this), some(that)) => this.reads_like(that)
    else => @fate == other.fate
  }
}

pub fn Part.is_handful(self) -> Bool { @count >= min_handful }

// Returns what one of its pieces does to the box's weight.
pub fn Part.effect_of_one(self) -> Grams {
  if @has_left() { -@grams } else { @grams }
}

pub fn Part.effect(self) -> Grams { @effect_of_one() * @count }

pub fn total_effect(parts: [Part]) -> Grams {
  claim result.units == exact_effect(parts)

  parts.sum(part => part.effect())
}

pub fn is_on_floor(piece: Str, parts: [Part]) -> Bool {
  parts.any(part => part.fate is :on_floor(_) and part.piece == piece)
}

// Says whether each other game had enough for all that's taken from it, on one trip or the other.
pub fn owners_had_enough(parts: [Part]) -> Bool {
  claim if result { are_within_what_owners_had(parts) }

  parts.all(part => {
    :came_from(meeting, _) = part.fate else return true
    game = meeting.other_box
    taken = parts.sum(each => if each.takes(part.piece, game) { each.count } else { 0 })
    parts.any(
      each => each.takes(part.piece, game)
        and each.fate is :came_from(_, owner_had)
        and taken <= (owner_had.get(part.piece) else 0)
    )
  })
}

// Returns how many there are of each piece, in the order in which they first appear.
pub fn piece_totals(parts: [Part]) -> Map<Text, Int> {
  var totals = Map<Text, Int>()
  for part in parts { totals.get_or_insert(part.piece, 0) += part.count }
  totals
}

pub spec fn exact_effect(parts: [Part]) -> Int {
  parts.sum(part => match part.fate {
    :missing | :on_floor(_) | :went_to(_) => -part.grams.units * part.count
    :back | :came_from(_, _) => part.grams.units * part.count
  })
}

// The parts account for the change, within the tolerance.
pub spec fn fits(parts: [Part], change: Grams, tolerance: Tolerance) -> Bool {
  -tolerance.units <= change.units - exact_effect(parts) <= tolerance.units
}

pub spec fn with_fate(parts: [Part], fate: Fate) -> [Part] {
  parts.filter(part => identical(part.fate, fate))
}

// Strays that rest on the same trip, by either box, are from the same lead.
pub spec fn have_own_trips(parts: [Part]) -> Bool {
  every a in parts {
    every b in parts {
      if share_a_trip(a.fate, b.fate) { identical(a.fate, b.fate) }
    }
  }
}

// `history.trip_is_unique` shows that the other box's trip has just one night, table and change.
spec fn share_a_trip(a: Fate, b: Fate) -> Bool {
  a is :went_to(this) | :came_from(this, _)
    and b is :went_to(that) | :came_from(that, _)
    and (this.own_start == that.own_start
      or Meeting { ..this.value, own_start: that.own_start } == that.value)
}

// Parts that share a find are from the same lead.
pub spec fn have_own_finds(parts: [Part]) -> Bool {
  every a in parts {
    every b in parts {
      if share_a_find(a.fate, b.fate) { a.fate == b.fate }
    }
  }
}

pub spec fn share_no_finds(parts: [Part]) -> Bool {
  every later in 0..parts.size {
    every at in 0..later { not share_a_find(parts[at].fate, parts[later].fate) }
  }
}

spec fn share_a_find(a: Fate, b: Fate) -> Bool {
  a is :on_floor(these) and b is :on_floor(those) and any this in these {
    any that in those { this.number == that.number }
  }
}

pub spec fn how_many(parts: [Part], like: Part) -> Int {
  parts.sum(part => if part.piece == like.piece { part.count } else { 0 })
}

// How many of a piece the parts take from that game, over all of its trips.
pub spec fn taken_from(game: Str, piece: Str, parts: [Part]) -> Int {
  parts.sum(part => match part.fate {
    :came_from(meeting, _) if meeting.other_box == game and part.piece == piece => part.count
    else => 0
  })
}

pub spec fn are_within_what_owners_had(parts: [Part]) -> Bool {
  every part in parts {
    if part.fate is :came_from(meeting, _) {
      any each in parts {
        each.fate is :came_from(its, owner_had)
          and (its.other_box, each.piece) == (meeting.other_box, part.piece)
          and taken_from(meeting.other_box, part.piece, parts) <= (owner_had.get(part.piece) else 0)
      }
    }
  }
}

// Each part is one of the owner's pieces, at its listed weight, and there can be that many of it.
pub spec fn are_pieces_of(owner: GameBox, parts: [Part]) -> Bool {
  every part in parts {
    any piece in owner.pieces {
      recorded = owner.contents.get(piece.name) else 0
      piece.name == part.piece and piece.grams == part.grams and match part.fate {
        :missing | :on_floor(_) | :went_to(_) => how_many(parts, part) <= recorded
        :back => how_many(parts, part) <= piece.full - recorded
        // `leads.is_stray` limits these to what the owner held that night.
        :came_from(_, _) => true
      }
    }
  }
}

// Wherever they're said to be, no more of a piece have left the box than it's recorded as holding.
pub spec fn could_have_left(box: GameBox, parts: [Part]) -> Bool {
  every piece in box.pieces {
    parts.sum(part => match part.fate {
      :missing | :on_floor(_) | :went_to(_) if part.piece == piece.name => part.count
      else => 0
    }) <= (box.contents.get(piece.name) else 0)
  }
}
