// Estimates a level's strength from how much its siblings differ.

import math
import ./blending { Strength, own_weight }
import ./evidence { Evidence }
import ./peaks

// At this strength, even one observation gets all but a trillionth of the weight.
const weakest = 1e-12

// A strength that's this many times a node's count leaves it no more than 0.1% of its weight.
const as_good_as_infinite = 1000.0

// At this strength, a single observation gets half of the weight.
const weakest_if_exact = 1.0

// A node with fewer observations than this can't stand up to large siblings that agree.
const enough_to_stand_out = 5

// The squared offset that's put down to chance, which is three standard errors. At two, one lucky
// tiny shop often weakens the pull on rare rates.
const chance_offset = 9.0

// Each family has one parent's children that have data. The result is infinite if the siblings
// differ by no more than chance would explain.
pub fn best_strength<E: Evidence>(families: [List<E>]) -> Strength {
  claim if every siblings in families {
    every sibling in siblings { sibling.looks_exact() }
  } {
    result >= 1.0
  }

  // The size of a node that can't be compared with its siblings says nothing about the strength.
  compared = families.filter(E.can_show_a_difference)
  counts = compared.flat_map(siblings => siblings.map(sibling => sibling.count())).sorted()
  largest = counts.last() else return F64.infinity()
  typical = min(F64(counts[counts.size / 2]), count_limit(compared))

  // Large siblings that agree favor a strong pull by more and more as their data grows, though a
  // weak one does them little harm. So a weaker peak wins even if it's lower, unless it's only
  // there because of tiny nodes.
  without_tiny = families
    .map(siblings => siblings.filter(sibling => sibling.count() >= enough_to_stand_out))
    .filter(siblings => not siblings.is_empty())
  best = peaks.best_peak(
    weakest,
    F64(largest) * as_good_as_infinite,
    strength => fit(families, strength, typical),
    peak => fit(without_tiny, peak, typical) > fit(without_tiny, peak * peaks.spacing, typical),
  )

  fitted = best else return F64.infinity()
  strength = fitted / spread_around_parents(families, fitted)

  // Values that happen to agree can't say how much values really vary. The search still covers the
  // weaker strengths, or it could miss their peak and answer infinity.
  looks_exact = families.all(siblings => siblings.all(sibling => sibling.looks_exact()))
  if looks_exact { max(strength, weakest_if_exact) } else { strength }
}

// The second term counts against a weak pull about as much as two more siblings of a typical size
// would. A few tiny nodes often look wholly unlike by chance, and would otherwise get no pull at
// all.
fn fit<E: Evidence>(families: [List<E>], strength: F64, typical_count: F64) -> F64 {
  E.log_likelihood(families, strength) - (typical_count / strength).log1p()
}

// A fitted strength says how much siblings vary around their own center. But they're pulled toward
// their parent, which one huge sibling can take far from there. This returns how many times more
// they vary around that, counting only what chance doesn't explain.
fn spread_around_parents<E: Evidence>(families: [List<E>], strength: F64) -> F64 {
  var excess = 0.0, weight = 0.0
  for at, offset in E.squared_offsets(families, strength) {
    if not E.can_show_a_difference(families[at]) { continue }
    excess += max(offset - chance_offset, 0.0)
    weight += math.sum_of(families[at], sibling => own_weight(sibling.count(), strength))
  }

  1.0 + excess / weight
}

// The most that a node's size counts for, which is four times the largest count that two siblings
// both reach. Their difference is known little better than the smaller one is, however large the
// other gets.
pub fn count_limit<E: Evidence>(families: [List<E>]) -> F64 {
  runners_up = families.filter_map(siblings => {
    siblings.map(sibling => sibling.count()).sorted().get(siblings.size - 2)
  })

  runners_up.max().map(count => 4.0 * F64(count)) else F64.infinity()
}
