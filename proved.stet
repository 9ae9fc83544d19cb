// This file is only here for its proofs, and the package's users can't import it. It states the
// rules in terms of what they can call, for both kinds of evidence.

import ./steady { Counts, Estimate, Evidence, Measurements, Pull, Tree }
import ./src/blending { is_blend_of, is_weight_of, own_weight }

pub proof fn rates_keep_the_rules(node: Estimate<Counts>) {
  claim lies_between(node)
  claim inherits_if_empty(node)
  claim follows_the_formula(node)
}

pub proof fn averages_keep_the_rules(node: Estimate<Measurements>) {
  claim lies_between(node)
  claim inherits_if_empty(node)
  claim follows_the_formula(node)
}

// An estimate lies between the node's observed value and its parent's estimate, and the root's is
// its observed value.
spec fn lies_between<E: Evidence>(node: Estimate<E>) -> Bool {
  parent = node.parent() else return node.observed() == node.value()
  observed = node.observed() else return node.evidence().count() == 0
  observed <= node.value() <= parent.value() or parent.value() <= node.value() <= observed
}

// A node with no data has exactly its parent's estimate.
spec fn inherits_if_empty<E: Evidence>(node: Estimate<E>) -> Bool {
  if node.evidence().count() > 0 { return true }
  node.parent() is some(parent) and identical(node.value(), parent.value())
}

// An estimate is what README.md's formula gives, to within rounding.
spec fn follows_the_formula<E: Evidence>(node: Estimate<E>) -> Bool {
  parent = node.parent() else return true
  observed = node.observed() else return true
  weight = own_weight(node.evidence().count(), node.strength())
  is_weight_of(weight, node.evidence().count(), node.strength())
    and is_blend_of(node.value(), parent.value(), observed, weight)
}

// A generic function's own claims are proved for the types that it's called with. These calls bring
// in those about pooling, refusals, paths, shares and rankings.
pub fn use_counts(edit tree: Tree<Counts>, path: [Str], counts: Counts, pulls: [Pull]) {
  use_every_call(edit tree, path, counts, pulls)
}

pub fn use_measurements(
  edit tree: Tree<Measurements>,
  path: [Str],
  measurements: Measurements,
  pulls: [Pull],
) {
  use_every_call(edit tree, path, measurements, pulls)
}

fn use_every_call<E: Evidence>(edit tree: Tree<E>, path: [Str], evidence: E, pulls: [Pull]) {
  tree.add(path, evidence)
  estimates = tree.estimate(pulls)
  node = estimates.get(path) else return
  _ = (node.path(), node.children(), node.shares())
  _ = estimates.ranked(node.level(), :highest_first)
}
