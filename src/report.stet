// The words that the program prints.
import unicode
import ./cafe { Cafe }
import ./finds { Find }
import ./game_box { GameBox, HandCount, Weighing }
import ./history { has_lasting_change, is_off, weight_out_at }
import ./parts { Fate, Meeting, Part, piece_totals }
import ./plan { Suspect, plan_for }
import ./restock { Restock, Shortage }
import ./trend { trend_of }
import ./weights { Grams, Tolerance, shown }

fn lines(items: [Text]) -> Text { items.map(item => "{item}\n").join("") }

// Says what an unplayable box is short of.
fn shortage(box: GameBox) -> Text {
  box.short_pieces()
    .map(piece => "{box.recorded(piece)} × {piece.name}, needs {piece.minimum}")
    .join("; ")
}

fn light_or_heavy(change: Grams) -> Text {
  if change < 0 { "{shown(-change)} light" } else { "{shown(change)} heavy" }
}

fn next_step(box: GameBox, tolerance: Tolerance) -> Str {
  // Staff are asked to weigh a box if one weighing left it off, or if its weight is unknown, since
  // no stray could then be traced on its next trip.
  claim (result == " Weigh it again to be sure.")
    == ((is_off(box, tolerance) and not has_lasting_change(box, tolerance))
      or weight_out_at(box, box.history.size, tolerance) is none)

  trend = trend_of(box, tolerance)
  match trend.status {
    :settled if trend.is_weight_known => ""
    :settled | :weigh_again => " Weigh it again to be sure."
    :lasting(_) => " That's a lasting change."
  }
}

pub fn weighed(box: GameBox, weighing: Weighing, tolerance: Tolerance) -> Text {
  change = weighing.grams - box.expected
  verdict: Text = if change.abs() <= tolerance {
    "weighs right"
  } else {
    "is {light_or_heavy(change)}"
  }

  warning: Text = if box.is_playable() { "" } else { " Keep it off the shelf ({shortage(box)})." }
  "{box.name} {verdict}.{next_step(box, tolerance)}{warning}\n"
}

fn piece_table(box: GameBox) -> Text {
  var rows: List<List<Text>> = [["piece", "each", "recorded", "full", "minimum"]]
  for piece in box.pieces {
    rows.push([
      piece.name,
      shown(piece.grams),
      "{box.recorded(piece)}",
      "{piece.full}",
      "{piece.minimum}",
    ])
  }

  unicode.format_table(rows, [:left, :right, :right, :right, :right])
}

fn count_line(count: HandCount) -> Text {
  tallies = count.counts.map((piece, number) => "{piece}={number}").join(", ")
  verb = if count.is_fresh_weight { "weighed" } else { "should weigh" }
  "{count.night}  counted {tallies}; {verb} {shown(count.expected)}"
}

fn weighing_line(weighing: Weighing, expected: Grams, tolerance: Tolerance) -> Text {
  place: Text = if weighing.table is some(table) { " after table {table}" } else { "" }
  change = weighing.grams - expected
  verdict: Text = if change.abs() <= tolerance { "" } else { " ({light_or_heavy(change)})" }
  "{weighing.night}  weighed {shown(weighing.grams)}{place}{verdict}"
}

pub fn history(box: GameBox, tolerance: Tolerance) -> Text {
  var events = List<Text>(), expected = box.expected
  for event in box.history {
    match event {
      :counted(count) => {
        expected = count.expected
        events.push(count_line(count))
      }
      :weighed(weighing) => events.push(weighing_line(weighing, expected, tolerance))
    }
  }

  "{box_line(box, tolerance)}\n{piece_table(box)}\n{lines(events)}"
}

pub fn scale(cafe: Cafe) -> Text { "The scale's tolerance is {shown(cafe.tolerance)}.\n" }

// Says what a box should weigh, and whether it's on the shelf.
pub fn box_line(box: GameBox, tolerance: Tolerance) -> Text {
  place = if box.is_playable() { "on the shelf" } else { "off the shelf ({shortage(box)})" }
  "{box.name} should weigh {shown(box.expected)}, and is {place}.{next_step(box, tolerance)}\n"
}

pub fn shelf(cafe: Cafe) -> Text { lines(cafe.shelf()) }

pub fn find_line(find: Find) -> Text {
  place: Text = if find.table is some(table) { " by table {table}" } else { "" }
  size: Text = if find.pieces > 1 { "{find.pieces} pieces, " } else { "" }
  "Find {find.number}: {find.what}, {size}{shown(find.grams)}, found{place} on {find.night}"
}

pub fn finds(cafe: Cafe) -> Text { lines(cafe.finds.map(find => find_line(find))) }

fn restock_lines(game: Restock) -> List<Text> {
  box = game.box
  var output: List<Text> = ["  {box.name}: {shortage(box)}"]
  for Shortage { piece, finds: alike, heavy_boxes } in game.shortages {
    found = alike.map(find => "{find.number} ({find.what})")
    if not found.is_empty() {
      output.push("    - for its {piece.name}, try find {found.join(", ")}")
    }

    to_try = heavy_boxes.map(heavy => "{heavy.name} ({light_or_heavy(heavy.excess)})")
    if not to_try.is_empty() {
      output.push("    - for its {piece.name}, try {to_try.join(", ")}")
    }
  }

  output
}

fn evidence(meeting: Meeting) -> Text {
  verb = if meeting.other_change < 0 { "lost" } else { "gained" }
  amount = shown(meeting.other_change.abs())
  "which {verb} {amount} at table {meeting.other_table} on {meeting.night}"
}

fn describe(fate: Fate) -> Text {
  match fate {
    :missing => "missing"
    :back => "back in the box"
    :on_floor([find]) => "dropped on the floor (find {find.number}, {find.what})"
    :on_floor(pile) => "dropped on the floor (finds {pile.map(find => "{find.number}").join(", ")})"
    :went_to(meeting) => "in {meeting.other_box} ({evidence(meeting)})"
    :came_from(meeting, _) => "from {meeting.other_box} ({evidence(meeting)})"
  }
}

fn piece_counts(parts: [Part]) -> Text {
  piece_totals(parts).map((piece, number) => "{number} × {piece}").join(" + ")
}

fn explanation(parts: [Part]) -> Text {
  var fates = List<Fate>()
  for part in parts { fates.push_unique(part.fate) }
  fates
    .map(fate => "{piece_counts(parts.filter(part => part.fate == fate))} {describe(fate)}")
    .join(", and ")
}

fn suspect_lines(suspect: Suspect) -> List<Text> {
  warning = if suspect.may_be_unplayable() { " It may be unplayable." } else { "" }
  heading = "  {suspect.box.name} is {light_or_heavy(suspect.change)}, and has been off since {suspect.since}.{warning}"
  hints = suspect.explanations.map(parts => "    - {explanation(parts)}")
  if not hints.is_empty() { return [heading] + hints }

  advice = if suspect.change < 0 { "Count everything" } else { "Look for what doesn't belong" }
  [heading, "    No small set of pieces fits. {advice}."]
}

pub fn tonight(cafe: Cafe, max_boxes: Size) -> Text {
  plan = plan_for(cafe)
  to_open = plan.suspects.first_items(max_boxes)
  can_wait = plan.suspects[to_open.size..].map(suspect => suspect.box.name)

  var output: List<Text> = [if to_open.is_empty() { "No boxes to open." } else { "Open tonight:" }]
  for suspect in to_open { output.append(suspect_lines(suspect)) }
  if not can_wait.is_empty() { output.push("For another night: {can_wait.join(", ")}") }
  if not plan.to_weigh_again.is_empty() {
    output.push("Weigh again: {plan.to_weigh_again.join(", ")}")
  }

  to_restock = plan.to_restock.flat_map(restock_lines)
  if not to_restock.is_empty() { output += ["Off the shelf until restocked:"] + to_restock }
  lines(output)
}
