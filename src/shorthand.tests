// Writes hints in a short form for the tests to compare. "-die" is a die that's missing and "+die"
// one that's back, "die#1" is find 1, "die>Azul" went to Azul and "die<Catan" came from Catan.
// "-7×road" is seven that went together, as in a handful.
import ./cafe { Cafe }
import ./floor
import ./nights { trips_by_night }
import ./parts { Part }
import ./plan { plan_for }
import ./strays
import ./trend { trend_of }

fn brief(part: Part) -> Text {
  what: Text = if part.count == 1 { part.piece } else { "{part.count}×{part.piece}" }
  match part.fate {
    :missing => "-{what}"
    :back => "+{what}"
    :on_floor(finds) => "{what}{finds.map(find => "#{find.number}").join("")}"
    :went_to(meeting) => "{what}>{meeting.other_box}"
    :came_from(meeting, _) => "{what}<{meeting.other_box}"
  }
}

fn all_brief(sets: [List<Part>]) -> List<Text> { sets.map(parts => parts.map(brief).join(" ")) }

// Returns the hints for a box to open, best first.
pub fn hints(cafe: Cafe, name: Str) -> List<Text> {
  plan = plan_for(cafe)
  suspect = plan.suspects.first_where(each => each.box.name == name) else panic("it's a suspect")
  all_brief(suspect.explanations)
}

// Returns every lead for a box, whether or not it's in a hint that's shown.
pub fn evidence(cafe: Cafe, name: Str) -> List<Text> {
  box = cafe.box(name)
  trend = trend_of(box, cafe.tolerance)
  stray_leads = strays.leads_for(cafe, box, trend, trips_by_night(cafe))
  all_brief(stray_leads + floor.leads_for(cafe, box, trend))
}
