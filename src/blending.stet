// How one node's evidence is blended with its parent's estimate.

import ./evidence { Count, Value }

// How hard nodes are pulled toward their parents, as the number of observations that a parent's
// estimate is worth. At 0 there's no pull, and at infinity a node's own data counts for nothing.
pub type Strength = F64 where it >= 0.0

pub type Weight = F64 where 0.0 <= it <= 1.0

// The weight that a node's own data gets against its parent's estimate.
pub fn own_weight(count: Count, strength: Strength) -> Weight {
  // This is count / (count + strength), in a form whose rounding never favors a smaller count.
  if count == 0 { 0.0 } else { 1.0 / (1.0 + strength / F64(count)) }
}

// Returns the value that's `weight` of the way from `start` to `end`.
pub fn blend(start: Value, end: Value, weight: Weight) -> Value {
  claim start <= result <= end or end <= result <= start

  // Rounding could otherwise stop just short of the end, or go just past it.
  if weight == 1.0 { return end }
  (start + weight * (end - start)).clamp(min(start, end), max(start, end))
}

// A part of a whole. It's a decimal so that the parts add up to exactly 1, which floats wouldn't.
pub type Fraction = Decimal(15)

const units_in_one = 1_000_000_000_000_000

// Returns `weight` of `whole`, to the nearest unit.
pub fn part_of(whole: Fraction, weight: Weight) -> Fraction {
  require whole >= 0
  claim 0 <= result <= whole

  units = (weight * F64(units_in_one)).round().to_int(0, units_in_one) else panic("it's a Weight")
  Fraction.units(whole.units.mul_div(units, units_in_one, :half_even) else never)
}
