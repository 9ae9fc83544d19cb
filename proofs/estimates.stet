// How far a node is pulled toward its parent.

part of proved

// An estimate lies between the node's observed value and its parent's estimate, and the root's is
// its observed value.
pub proof fn estimates_lie_between<E: Evidence>(node: Estimate<E>) { claim lies_between(node) }

spec fn lies_between<E: Evidence>(node: Estimate<E>) -> Bool {
  parent = node.parent() else return node.observed() == node.value()
  observed = node.observed() else return node.evidence().count() == 0
  observed <= node.value() <= parent.value() or parent.value() <= node.value() <= observed
}

// A node with no data has exactly its parent's estimate.
pub proof fn empty_nodes_inherit<E: Evidence>(node: Estimate<E>) {
  claim if node.evidence().count() == 0 {
    node.parent() is some(parent) and identical(node.value(), parent.value())
  }
}

// An estimate is what DETAILS.md's formula gives, to within rounding.
pub proof fn estimates_follow_the_formula<E: Evidence>(node: Estimate<E>) {
  claim if node.parent() is some(parent) and node.observed() is some(observed) {
    weight = own_weight(node.evidence().count(), node.strength())
    is_weight_of(weight, node.evidence().count(), node.strength())
      and is_blend_of(node.value(), parent.value(), observed, weight)
  }
}

// A node never gets further out than a sibling that has at least as much data, and whose observed
// value is at least as far from their parent's estimate, on the same side.
pub proof fn small_nodes_stay_behind<E: Evidence>(small: Estimate<E>, large: Estimate<E>) {
  claim stays_behind(small, large)

  (start, near, far) = comparable_values(small, large) else return
  (fewer, more, strength) = (small.evidence().count(), large.evidence().count(), small.strength())
  prove identical(large.strength(), strength)
  blending.less_data_never_has_more_weight(fewer, more, strength)
  blending.less_never_goes_further(
    start,
    near,
    far,
    own_weight(fewer, strength),
    own_weight(more, strength),
  )
}

spec fn stays_behind<E: Evidence>(small: Estimate<E>, large: Estimate<E>) -> Bool {
  (start, near, far) = comparable_values(small, large) else return true
  if start <= near <= far and small.value() > large.value() { return false }
  not (start >= near >= far and small.value() < large.value())
}

// The parent's estimate and both observed values, if `large` is a sibling with at least as much
// data.
spec fn comparable_values<E: Evidence>(small: Estimate<E>, large: Estimate<E>) -> (F64, F64, F64)? {
  if not small.is_sibling_of(large) { return none }
  if small.evidence().count() > large.evidence().count() { return none }
  (start, near, far) = ((try small.parent()).value(), try small.observed(), try large.observed())
  if is_modest(start) and is_modest(near) and is_modest(far) { (start, near, far) } else { none }
}

// With estimated strengths, where no node at a level has values that differ, the level's strength
// is at least 1, so a single measurement has at most half of the weight.
pub fn one_measurement_is_pulled(tree: Tree<Measurements>, level: Int) -> ProofOnly<Bool> {
  claim if succeeds { result }

  estimates = tree.estimate()
  nodes = estimates.all()
  strength = estimates.strengths.get(level - 1) else return proof_only(true)
  spec agrees = every node in nodes {
    if node.level() == level { has_equal_values(node.evidence()) }
  }

  prove if agrees {
    every node in nodes {
      if node.level() == level { node.evidence().looks_exact() }
    }
  }

  prove if agrees { strength >= 1.0 }
  proof_only(not agrees or (strength >= 1.0 and own_weight(1, strength) <= 0.5))
}

spec fn has_equal_values(values: Measurements) -> Bool {
  (values.standard_deviation() else 0.0) == 0.0
}
