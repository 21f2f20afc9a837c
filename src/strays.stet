// Traces pieces that went home in the wrong box.
import ./cafe { Cafe }
import ./game_box { GameBox, are_neighbors }
import ./leads { are_borne_out, have_strayed, is_lead }
import ./nights { TripsByNight, are_from }
import ./parts { Meeting, Part, fits }
import ./search { Goal, Stock, best_sets, handfuls }
import ./trend { Trend }
import ./trips { Trip, are_trips_of, is_real }
import ./weights { Tolerance }

// Returns the pieces that may have gone home in the wrong box, whether that's this one or another.
pub fn leads_for(cafe: Cafe, box: GameBox, trend: Trend, all: TripsByNight) -> List<List<Part>> {
  proved require are_trips_of(box, trend.trips, cafe.tolerance), are_from(cafe, all)
  claim are_borne_out(cafe, box, result)

  var leads = List<List<Part>>()
  for trip in trend.trips {
    if not trip.is_unsettled() { continue }
    for other in all.get(trip.night) else continue {
      leads.append(strays_between(trip, other, trend.counted, cafe.tolerance))
    }
  }

  leads
}

fn strays_between(
  own: Trip,
  other: Trip,
  counted: Set<Text>,
  tolerance: Tolerance,
) -> List<List<Part>> {
  // What one box lost, the other gained, on the same night and at the same table or the next.
  claim every lead in result {
    own.measured_change is some(own_change)
      and other.measured_change is some(other_change)
      and fits(lead, own_change, tolerance)
      and fits(lead, -other_change, tolerance)
      and own.box.name != other.box.name
      and own.night == other.night
      and own.table is some(here)
      and other.table is some(there)
      and here - 1 <= there <= here + 1
  }

  claim if is_real(own, tolerance) and is_real(other, tolerance) {
    every lead in result {
      is_lead(lead) and have_strayed(own.box, other.box, lead[0].fate, lead, tolerance)
    }
  }

  if own.box.name == other.box.name or own.night != other.night { return [] }
  (some(here), some(there)) = (own.table, other.table) else return []
  if not are_neighbors(here, there) { return [] }
  (some(own_change), some(other_change)) =
    (own.measured_change, other.measured_change) else return []
  if (own_change + other_change).abs() > tolerance * 2 { return [] }  // Nothing could fit both.

  // A box that has weighed right since no longer holds the stray. But the box that lost it may
  // have been counted or restocked while the stray is still in the wrong box.
  is_loser = own_change < 0
  if is_loser and not other.is_unsettled() { return [] }

  meeting = Frozen.of(Meeting {
    night: other.night,
    own_start: own.start,
    other_box: other.box.name,
    other_start: other.start,
    other_table: there,
    other_change,
  })

  stock = if is_loser { lost_stock(own, meeting, counted) } else { gained_stock(other, meeting) }
  goal = Goal { change: own_change, tolerance, other_change: -other_change }
  best_sets(stock, goal) + handfuls(stock, goal)
}

// A box can only have lost what it went out with. If it has been counted without a piece since,
// that piece no longer explains its weight.
fn lost_stock(own: Trip, meeting: Frozen<Meeting>, counted: Set<Text>) -> List<Stock> {
  had = own.box.contents_before(own.start)
  own.box.pieces.map(piece => Stock {
    part: Part { piece: piece.name, grams: piece.grams, fate: :went_to(meeting) },
    available: min(had.get(piece.name) else 0, own.box.recorded(piece)),
    was_counted: counted.has(piece.name),
  })
}

// A box may hold anything that the other went out with, however that one has been counted since.
fn gained_stock(other: Trip, meeting: Frozen<Meeting>) -> List<Stock> {
  had = Frozen.of(other.box.contents_before(other.start))
  other.box.pieces.map(piece => Stock {
    part: Part { piece: piece.name, grams: piece.grams, fate: :came_from(meeting, had) },
    available: had.get(piece.name) else 0,
  })
}
