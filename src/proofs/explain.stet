// Why an explanation is made of whole leads and the box's own pieces.
part of explain

// The stock is the box's own pieces: all missing if it's light, and all back if it's heavy.
spec fn is_own(box: GameBox, stock: [Stock], change: Grams) -> Bool {
  every item in stock {
    any piece in box.pieces {
      recorded = box.contents.get(piece.name) else 0
      item.part.piece == piece.name
        and item.part.grams == piece.grams
        and if change < 0 {
          item.part.fate is :missing and item.available <= recorded
        } else {
          item.part.fate is :back and item.available <= piece.full - recorded
        }
    }
  }
}

// The parts are the box's own, with one fate and no evidence.
spec fn is_guess(box: GameBox, parts: [Part]) -> Bool {
  are_pieces_of(box, parts)
    and every part in parts { not part.has_evidence() and part.fate == parts[0].fate }
}

// The parts are the lead, and perhaps some of the box's own pieces.
spec fn is_completed(box: GameBox, lead: [Part], parts: [Part]) -> Bool {
  every part in parts {
    alike = with_fate(parts, part.fate)
    if part.has_evidence() { identical(lead, alike) } else { are_pieces_of(box, alike) }
  }
}

// The parts are two whole leads, which share no trip and no find.
spec fn is_pair(first: [Part], second: [Part], parts: [Part]) -> Bool {
  have_own_trips(parts) and have_own_finds(parts) and every part in parts {
    alike = with_fate(parts, part.fate)
    identical(first, alike) or identical(second, alike)
  }
}

proof fn guess_is_whole(box: GameBox, leads: [List<Part>], parts: [Part]) {
  require is_guess(box, parts)
  claim is_made_of(box, leads, parts)

  prove if parts.size > 0 { identical(parts, with_fate(parts, parts[0].fate)) }
}

proof fn both_stay_whole(box: GameBox, lead: [Part], others: [Part]) {
  require is_lead(lead), is_guess(box, others)
  claim is_completed(box, lead, lead + others)

  prove if others.size > 0 { identical(others, with_fate(lead + others, others[0].fate)) }
}

proof fn leads_stay_apart(first: [Part], second: [Part]) {
  claim if is_lead(first) and is_lead(second) and are_apart(first[0], second[0]) {
    is_pair(first, second, first + second)
  }

  if is_lead(first) and is_lead(second) and are_apart(first[0], second[0]) {
    prove not identical(first[0].fate, second[0].fate)
    prove identical(first, with_fate(first + second, first[0].fate))
    prove identical(second, with_fate(first + second, second[0].fate))
  }
}
