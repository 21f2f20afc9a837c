// Weights are exact to the milligram, so that nothing depends on rounding.

// A weight or a difference of weights.
pub type Grams = Decimal(3)

// The upper limit is far above any board game, and keeps the arithmetic from overflowing.
pub type Weight = Grams where 0 < it <= 1_000_000

// The most that two weighings of the same thing can differ by.
pub type Tolerance = Grams where 0 <= it <= 1_000_000

pub fn shown(grams: Grams) -> Text { "{grams.text().without_trailing_zeros()} g" }

expect shown(4.1) == "4.1 g"
expect shown(1200) == "1200 g"
expect shown(0) == "0 g"
