// How many observations an estimate is worth.

import math
import ./blending { Strength }
import ./evidence { Count, Evidence }
import ./fitting { count_limit }

pub type Worth = F64 where 0.0 <= it <= F64.max_value()

// The worth of a node with `count` observations, whose parent's estimate is worth `parent`.
pub fn worth_of(count: Count, strength: Strength, parent: Worth) -> Worth {
  claim if count == 0 { result <= parent }

  if parent == 0.0 or strength == F64.infinity() { return parent }
  if strength == 0.0 { return F64(count) }

  total = F64(count) + strength
  inherited = strength / total
  worth = 1.0 / (1.0 / total + inherited * inherited / parent)

  // Rounding could otherwise make a node with no data worth a little more than its parent.
  if count == 0 { min(worth, parent) } else { worth }
}

// The most that a level's estimated strength counts for in its worths, since it's only rough. Each
// family has one parent's children that have data.
pub fn strength_cap<E: Evidence>(families: [List<E>]) -> Strength {
  limit = count_limit(families)
  squares = math.sum_of(families, siblings => {
    math.sum_of(siblings, sibling => min(F64(sibling.count()), limit).powi(2))
  })

  squares.sqrt() / 4.0
}
