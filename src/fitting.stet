// Estimates a level's strength from how much its siblings differ. Here a family has one parent's
// children that have data.

import math
import ./blending { Strength, own_weight }
import ./evidence { Evidence }
import ./peaks { best_peak, spacing }

// The result is infinite if the siblings differ by no more than chance would explain.
pub fn best_strength<E: Evidence>(families: [List<E>]) -> Strength {
  claim if every siblings in families {
    every sibling in siblings { sibling.looks_exact() }
  } {
    result >= 1.0
  }

  fitted = fitted_strength(families) else return F64.infinity()
  weakened = weakened_for_distant_parents(families, fitted)
  raised_if_exact(families, weakened)
}

// At this strength, even one observation gets all but a trillionth of the weight.
const weakest = 1e-12

// A strength that's this many times a node's count leaves it no more than 0.1% of its weight.
const as_good_as_infinite = 1000.0

// Searches for the strength that fits best with the lean, though a weaker peak may win anyway.
// Returns none if no finite strength does.
fn fitted_strength<E: Evidence>(families: [List<E>]) -> F64? {
  // The size of a node that can't be compared with its siblings says nothing about the strength.
  compared = families.filter(E.can_show_a_difference)
  counts = compared.flat_map(siblings => siblings.map(sibling => sibling.count())).sorted()
  largest = try counts.last()
  typical_count = min(F64(counts[counts.size / 2]), count_limit(compared))

  sizable = without_tiny_nodes(families)
  best_peak(
    weakest,
    F64(largest) * as_good_as_infinite,
    strength => fit_with_lean(families, strength, typical_count),
    peak => weaker_peak_wins(sizable, peak, typical_count),
  )
}

// A few tiny nodes often look wholly unlike by chance, and would get no pull at all from the
// likelihood alone. The lean counts against a weak pull about as much as two more siblings of a
// typical size would.
fn fit_with_lean<E: Evidence>(families: [List<E>], strength: F64, typical_count: F64) -> F64 {
  lean = (typical_count / strength).log1p()
  E.log_likelihood(families, strength) - lean
}

// Large siblings that agree favor a strong pull by more and more as their data grows, though a weak
// one does them little harm. So a weaker peak wins even if it's lower, unless it's only there
// because of tiny nodes. `sizable` has the families without those.
fn weaker_peak_wins<E: Evidence>(sizable: [List<E>], peak: F64, typical_count: F64) -> Bool {
  fit_with_lean(sizable, peak, typical_count)
    > fit_with_lean(sizable, peak * spacing, typical_count)
}

// A node with fewer observations than this can't stand up to large siblings that agree. The default
// least count is 5 too, but the two aren't tied, since a least count never changes an estimate.
const enough_to_stand_out = 5

fn without_tiny_nodes<E: Evidence>(families: [List<E>]) -> List<List<E>> {
  families
    .map(siblings => siblings.filter(sibling => sibling.count() >= enough_to_stand_out))
    .filter(siblings => not siblings.is_empty())
}

// The squared offset that's put down to chance, which is three standard errors. At two, one lucky
// tiny shop often weakens the pull on rare rates.
const chance_offset = 9.0

// A fitted strength says how much siblings vary around their own center. But they're pulled toward
// their parent, which one huge sibling can take far from there. So the strength is divided by how
// many times more they vary around that, counting only what chance doesn't explain.
fn weakened_for_distant_parents<E: Evidence>(families: [List<E>], strength: F64) -> F64 {
  var excess = 0.0, weight = 0.0
  for at, offset in E.squared_offsets(families, strength) {
    if not E.can_show_a_difference(families[at]) { continue }
    excess += max(offset - chance_offset, 0.0)
    weight += math.sum_of(families[at], sibling => own_weight(sibling.count(), strength))
  }

  strength / (1.0 + excess / weight)
}

// At this strength, a single observation gets half of the weight.
const weakest_if_exact = 1.0

// Values that happen to agree can't say how much values really vary. This comes last so that the
// weakening can't undo it. If the search began at this strength instead, it could miss a weaker
// peak and answer infinity.
fn raised_if_exact<E: Evidence>(families: [List<E>], strength: F64) -> F64 {
  looks_exact = families.all(siblings => siblings.all(sibling => sibling.looks_exact()))
  if looks_exact { max(strength, weakest_if_exact) } else { strength }
}

// The most that a node's size counts for, which is four times the largest count that two siblings
// both reach. Their difference is known little better than the smaller one is, however large the
// other gets.
//
// This keeps one huge node from raising either the lean above, or `strength_cap` in worth.stet. So
// a change here changes both estimates and intervals.
pub fn count_limit<E: Evidence>(families: [List<E>]) -> F64 {
  runners_up = families.filter_map(siblings => {
    siblings.map(sibling => sibling.count()).sorted().get(siblings.size - 2)
  })

  runners_up.max().map(count => 4.0 * F64(count)) else F64.infinity()
}
