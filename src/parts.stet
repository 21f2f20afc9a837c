// An explanation of a change in weight is a list of parts, one for each piece that it involves.
import ./weights { Grams, Tolerance, Weight }

pub type Fate =
  | missing
  | back  // It's in the box again, after a count had found it gone.

pub data Part { piece: Text, grams: Weight, fate: Fate }

pub fn Part.has_left(self) -> Bool { @fate is :missing }

// Returns what this part does to the box's weight.
pub fn Part.effect(self) -> Grams {
  if @has_left() { -@grams } else { @grams }
}

pub fn total_effect(parts: [Part]) -> Grams {
  claim result.units == exact_effect(parts)

  parts.sum(part => part.effect())
}

pub spec fn exact_effect(parts: [Part]) -> Int {
  parts.sum(part => match part.fate {
    :missing => -part.grams.units
    :back => part.grams.units
  })
}

// The parts account for the change, within the tolerance.
pub spec fn fits(parts: [Part], change: Grams, tolerance: Tolerance) -> Bool {
  -tolerance.units <= change.units - exact_effect(parts) <= tolerance.units
}
