// How one node's evidence is blended with its parent's estimate.

import ./evidence { Count, Value }

// How hard nodes are pulled toward their parents, as the number of observations that a parent's
// estimate is worth. At 0 there's no pull, and at infinity a node's own data counts for nothing.
pub type Strength = F64 where it >= 0.0

pub type Weight = F64 where 0.0 <= it <= 1.0

// The weight that a node's own data gets against its parent's estimate.
pub fn own_weight(count: Count, strength: Strength) -> Weight {
  if count == 0 { 0.0 } else { F64(count) / (F64(count) + strength) }
}

// Returns the value that's `weight` of the way from `start` to `end`.
pub fn blend(start: Value, end: Value, weight: Weight) -> Value {
  claim start <= result <= end or end <= result <= start

  // Rounding could otherwise stop just short of the end, or go just past it.
  if weight == 1.0 { return end }
  (start + weight * (end - start)).clamp(min(start, end), max(start, end))
}
