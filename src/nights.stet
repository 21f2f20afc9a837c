// Every box's trips, by night, for finding the boxes that were out together.
import time { Date }
import ./cafe { Cafe, is_in }
import ./trend { trend_of }
import ./trips { Trip, is_real }

pub type TripsByNight = Map<Date, List<Trip>>

// Each is a real trip by one of the café's boxes.
pub spec fn are_from(cafe: Cafe, all: TripsByNight) -> Bool {
  every _, that_night in all {
    every trip in that_night { is_in(cafe, trip.box) and is_real(trip, cafe.tolerance) }
  }
}

pub fn trips_by_night(cafe: Cafe) -> TripsByNight {
  claim are_from(cafe, result)

  var all: TripsByNight = Map()
  for _, box in cafe.boxes {
    for trip in trend_of(box, cafe.tolerance).trips { all.get_or_insert(trip.night, []).push(trip) }
  }

  all
}
