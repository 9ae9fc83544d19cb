// Which nodes are ranked.

part of proved

// Unless the caller asks for it, no ranking has a node with fewer than 5 observations, whatever the
// other nodes and the strengths are.
pub proof fn no_tiny_node_is_ranked<E: Evidence>(
  estimates: Estimates<E>,
  level: Int,
  order: Order,
  confidence: Confidence,
) {
  claim every node in estimates.ranked(level, order) { node.evidence().count() >= 5 }
  claim every node in estimates.ranked_cautiously(level, order, confidence) {
    node.evidence().count() >= 5
  }
}

// Each node of a level is either ranked or left out, and never both. Each call has its own claim
// that it lists no node twice.
pub proof fn no_node_goes_missing<E: Evidence>(
  estimates: Estimates<E>,
  level: Int,
  order: Order,
  confidence: Confidence,
  least_count: Count,
) {
  claim is_split(
    estimates.all(),
    level,
    estimates.ranked(level, order, least_count),
    estimates.left_out(level, least_count),
  )
  claim is_split(estimates.all(), level, estimates.ranked(level, order), estimates.left_out(level))
  claim if estimates.ranked_cautiously(level, order, confidence, least_count) returns ranked {
    is_split(estimates.all(), level, ranked, estimates.left_out(level, least_count))
  }
}

// Whether each of the nodes that are at `level` is in just one of the two lists.
spec fn is_split<E: Evidence>(
  nodes: [Estimate<E>],
  level: Int,
  ranked: [Estimate<E>],
  left_out: [Estimate<E>],
) -> Bool {
  every node in nodes {
    if node.level() == level { is_among(node, ranked) != is_among(node, left_out) }
  }
}

spec fn is_among<E: Evidence>(node: Estimate<E>, nodes: [Estimate<E>]) -> Bool {
  any listed in nodes { identical(listed, node) }
}
