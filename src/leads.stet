// A lead is a set of parts with evidence of where they are. strays.stet and floor.stet find them,
// and this says, for claims, what it takes for the café's records to bear one out.
import ./cafe { Cafe }
import ./finds { Find, weighs_as }
import ./game_box { GameBox, Table }
import ./history { are_contents_before, made_trip, recorded_at }
import ./parts {
  Fate, Meeting, Part, are_pieces_of, are_within_what_owners_had, fits, how_many, taken_from,
  with_fate,
}
import ./weights { Grams, Tolerance, Weight }

pub spec fn is_lead(parts: [Part]) -> Bool {
  parts.size > 0 and every part in parts {
    part.has_evidence() and part.fate is not :on_floor([]) and identical(part.fate, parts[0].fate)
  }
}

// The box was recorded as holding all of these when it left on that trip.
spec fn went_out_with(box: GameBox, start: Int, parts: [Part]) -> Bool {
  every part in parts { how_many(parts, part) <= recorded_at(box, start, part.piece) }
}

// Both of the meeting's trips were real, and were to the same table or the next on that night. The
// loser went out with the parts, and they weigh what it lost and the other gained.
spec fn is_stray(
  box: GameBox,
  other: GameBox,
  meeting: Meeting,
  parts: [Part],
  tolerance: Tolerance,
) -> Bool {
  Meeting { night, own_start, other_box, other_start, other_table, other_change } = meeting
  other.name == other_box
    and other.name != box.name
    and made_trip(other, other_start, night, other_table, other_change, tolerance)
    and (other_change > 0 or went_out_with(other, other_start, parts))
    and (other_change < 0 or went_out_with(box, own_start, parts))
    and are_pieces_of(if other_change > 0 { box } else { other }, parts)
    and fits(parts, -other_change, tolerance)
    and any table: Table {
      other_table - 1 <= table <= other_table + 1 and any change: Grams {
        fits(parts, change, tolerance)
          and made_trip(box, own_start, night, table, change, tolerance)
      }
    }
}

// The parts went to the other box or came from it, as their fate says.
pub spec fn have_strayed(
  box: GameBox,
  other: GameBox,
  fate: Fate,
  parts: [Part],
  tolerance: Tolerance,
) -> Bool {
  match fate {
    :went_to(meeting) =>
      meeting.other_change > 0 and is_stray(box, other, meeting, parts, tolerance)
    :came_from(meeting, owner_had) => meeting.other_change < 0
      and is_stray(box, other, meeting, parts, tolerance)
      and are_contents_before(other, meeting.other_start, owner_had.value)
    else => false
  }
}

// The other game's trip was real, and it went out with that many of the piece or more.
spec fn other_had(cafe: Cafe, meeting: Meeting, piece: Str, count: Int) -> Bool {
  Meeting { night, other_box, other_start, other_table, other_change, .. } = meeting
  any _, game in cafe.boxes {
    game.name == other_box
      and made_trip(game, other_start, night, other_table, other_change, cafe.tolerance)
      and count <= recorded_at(game, other_start, piece)
  }
}

// All that's taken of a piece from another game is no more than it went out with, on one of the
// trips that these parts name.
pub spec fn could_have_come(cafe: Cafe, parts: [Part]) -> Bool {
  every part in parts {
    if part.fate is :came_from(meeting, _) {
      any each in parts {
        each.fate is :came_from(its, _)
          and its.other_box == meeting.other_box
          and other_had(cafe, its, part.piece, taken_from(meeting.other_box, part.piece, parts))
      }
    }
  }
}

// These are different finds on the list, and each weighs what its own pieces do.
spec fn are_finds_of(cafe: Cafe, each: Weight, finds: [Find]) -> Bool {
  finds.size > 0
    and every find in finds {
      cafe.finds.has(find) and weighs_as(find, each, cafe.tolerance)
    }
    and are_in_order(finds)
}

pub spec fn are_in_order(finds: [Find]) -> Bool {
  every later in 0..finds.size {
    every at in 0..later { finds[at].number < finds[later].number }
  }
}

// The café's records bear out these parts, which share a fate.
pub spec fn is_borne_out(cafe: Cafe, box: GameBox, fate: Fate, parts: [Part]) -> Bool {
  match fate {
    :missing | :back => are_pieces_of(box, parts)
    :on_floor(finds) => are_pieces_of(box, parts)
      and parts is [part]
      and part.count == finds.sum(find => find.pieces)
      and are_finds_of(cafe, part.grams, finds)
    :went_to(_) | :came_from(_, _) => any _, other in cafe.boxes {
      have_strayed(box, other, fate, parts, cafe.tolerance)
    }
  }
}

pub spec fn are_borne_out(cafe: Cafe, box: GameBox, leads: [List<Part>]) -> Bool {
  every lead in leads {
    is_lead(lead) and is_borne_out(cafe, box, lead[0].fate, lead)
  }
}

// Each stray says truly what its owner went out with, so a hint can be checked by its parts alone.
pub proof fn owners_had_them(cafe: Cafe, box: GameBox, parts: [Part]) {
  require are_within_what_owners_had(parts),
    every part in parts {
      is_borne_out(cafe, box, part.fate, with_fate(parts, part.fate))
    }

  claim could_have_come(cafe, parts)
}
