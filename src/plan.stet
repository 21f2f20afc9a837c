// Chooses tonight's work.
import time { Date }
import unicode
import ./cafe { Cafe, is_in }
import ./explain
import ./floor
import ./game_box { GameBox }
import ./history { has_lasting_change, is_off }
import ./leads { are_borne_out, could_have_come, is_borne_out }
import ./nights { trips_by_night }
import ./parts {
  Part, could_have_left, fits, have_own_finds, have_own_trips, share_no_finds, with_fate,
}
import ./restock { Restock }
import ./search { Goal }
import ./strays
import ./trend { is_latest_change, trend_of }
import ./weights { Grams }

// A box whose weight has changed for good.
pub data Suspect { box: read GameBox, change: Grams, since: Date, explanations: List<List<Part>> }

pub data Plan {
  suspects: List<Suspect>,  // the most urgent first
  to_weigh_again: List<Text>,
  to_restock: List<Restock>,
}

pub fn plan_for(cafe: Cafe) -> Plan {
  // Every explanation fits the gap between the box's latest weighing and its record.
  claim every suspect in result.suspects {
    is_latest_change(suspect.box, suspect.change)
      and every parts in suspect.explanations { fits(parts, suspect.change, cafe.tolerance) }
  }

  // It names the right box's pieces, and nobody is sent to another box or a find without cause.
  claim every suspect in result.suspects {
    every parts in suspect.explanations {
      could_have_left(suspect.box, parts) and every part in parts {
        is_borne_out(cafe, suspect.box, part.fate, with_fate(parts, part.fate))
      }
    }
  }

  // No hint takes more of a piece from another game than it went out with.
  claim every suspect in result.suspects {
    every parts in suspect.explanations { could_have_come(cafe, parts) }
  }

  // No two sets of strays rest on the same trip, by either box.
  claim every suspect in result.suspects {
    every parts in suspect.explanations { have_own_trips(parts) }
  }

  // No two parts of a hint share a find, and `is_borne_out` says that no part lists one twice.
  claim every suspect in result.suspects {
    every parts in suspect.explanations { share_no_finds(parts) }
  }

  // The boxes to open are exactly those with a lasting change, and no box that's off is left out.
  claim every suspect in result.suspects {
    is_in(cafe, suspect.box) and has_lasting_change(suspect.box, cafe.tolerance)
  }

  claim every _, box in cafe.boxes {
    if has_lasting_change(box, cafe.tolerance) {
      any suspect in result.suspects { identical(suspect.box, box) }
    } else if is_off(box, cafe.tolerance) {
      result.to_weigh_again.has(box.name)
    }
  }

  // A box that's named for a short piece is heavy by what some of the lacking ones weigh, and
  // gained such a weight beside the game on a night when the game lost it.
  claim every game in result.to_restock {
    is_in(cafe, game.box) and restock.are_sound(cafe, game.box, game.shortages)
  }

  all_trips = trips_by_night(cafe)
  var suspects = List<Suspect>(), to_weigh_again = List<Text>(), to_restock = List<Restock>()
  for _, box in cafe.boxes {
    trend = trend_of(box, cafe.tolerance)
    if not box.is_playable() {
      to_restock.push(restock.tips_for(cafe, box, trend, all_trips))
    }

    match trend.status {
      :settled => {}
      :weigh_again => to_weigh_again.push(box.name)
      :lasting(change) => {
        all_leads =
          strays.leads_for(cafe, box, trend, all_trips) + floor.leads_for(cafe, box, trend)
        goal = Goal { change, tolerance: cafe.tolerance }
        explanations = explain.explanations(box, trend, all_leads, goal)
        prove every parts in explanations { share_no_finds(parts) } by {
          finds_stay_apart(cafe, box, all_leads, parts)
        }

        prove every parts in explanations { could_have_come(cafe, parts) } by {
          leads.owners_had_them(cafe, box, parts)
        }

        suspects.push(Suspect {
          box,
          change,
          since: trend.off_weighings[0].weighing.night,
          explanations,
        })
      }
    }
  }

  suspects.sort_by(suspect => (not suspect.may_be_unplayable(), -suspect.change.abs()))
  to_weigh_again.sort_by(name => unicode.name_key(name))
  Plan { suspects, to_weigh_again, to_restock }
}

// Parts that share a find are one lead, and a lead on the floor has just one part.
proof fn finds_stay_apart(cafe: Cafe, box: GameBox, leads: [List<Part>], parts: [Part]) {
  require are_borne_out(cafe, box, leads),
    explain.is_made_of(box, leads, parts),
    have_own_finds(parts)
  claim share_no_finds(parts)
}

// Says whether a game that's still on the shelf list might let its next table down.
pub fn Suspect.may_be_unplayable(self) -> Bool {
  if not @box.is_playable() { return false }
  if @explanations.is_empty() { return @change < 0 }

  @explanations.any(
    parts => @box.pieces.any(piece => explain.left_after(@box, piece, parts) < piece.minimum)
  )
}
