// This module is only here for its proofs, and the package's users can't import it. Its parts state
// the rules in terms of what they can call, and this file has them proved for both kinds of
// evidence.

part proofs/evidence, proofs/estimates, proofs/rankings, proofs/intervals, proofs/shares

import ./steady {
  Confidence, Count, Counts, Estimate, Estimates, Evidence, Measurements, Order, Places, Pull,
  Share, Target, Tree,
}
import ./src/blending { is_blend_of, is_modest, is_weight_of, own_weight }
import ./src/confidence { normal_quantile }
import ./src/deviation { Deviation }
import ./src/interval { normal_interval }

// Anything generic is only proved for the types that it's called with. So a rule that holds for
// both kinds has to be listed in `use_every_shared_rule`, and each public call on a tree or its
// results in `use_every_call`.
pub fn prove_for_rates(path: [Str], counts: Counts, pulls: [Pull]) {
  use_every_call(path, counts, pulls)
}

pub fn prove_for_averages(path: [Str], measurements: Measurements, pulls: [Pull]) {
  use_every_call(path, measurements, pulls)
}

// Each claim is proved for all arguments, so it doesn't matter which ones these calls give.
fn use_every_call<E: Evidence>(path: [Str], evidence: E, pulls: [Pull]) {
  var tree = Tree<E>.new()
  tree.add_node(path)
  tree.add(path, evidence)

  estimates = tree.estimate(pulls)
  _ = (estimates.root(), estimates.all(), estimates.left_out(tree.depth()))
  _ = (estimates.ranked(1, :highest_first), estimates.ranked_cautiously(1, :highest_first))

  node = estimates.get(path) else return
  _ = (node.name(), node.path(), node.level(), node.parent(), node.children())
  _ = (node.value(), node.observed(), node.evidence(), node.shares())
  _ = (node.worth(), node.interval(), node.verdict(0.0))

  // No proof here needs this step, but the shared rules would go unproved without it.
  proof use_every_shared_rule(estimates, node)
}

proof fn use_every_shared_rule<E: Evidence>(estimates: Estimates<E>, node: Estimate<E>) {
  estimates_lie_between(node)
  empty_nodes_inherit(node)
  estimates_follow_the_formula(node)
  small_nodes_stay_behind(node, node)

  no_tiny_node_is_ranked(estimates, 1, :highest_first, 0.95)
  no_node_goes_missing(estimates, 1, :highest_first, 0.95, 5)

  estimates_are_in_their_intervals(node, 0.95)
  no_node_is_surer_without_data(node, 0.95)
  no_node_is_misjudged(node, 0.0, 0.95, 5)

  rounding_keeps_shares_close(node, 2)
}
