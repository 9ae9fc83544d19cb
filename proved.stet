// This file is only here for its proofs, and the package's users can't import it. It states the
// rules in terms of what they can call, for both kinds of evidence.

import ./steady {
  Confidence, Count, Counts, Estimate, Estimates, Evidence, Measurements, Order, Places, Pull,
  Share, Target, Tree,
}
import ./src/blending { is_blend_of, is_modest, is_weight_of, own_weight }
import ./src/confidence { normal_quantile }
import ./src/deviation { Deviation }
import ./src/interval { normal_interval }

pub proof fn rates_keep_the_rules(node: Estimate<Counts>) {
  claim lies_between(node)
  claim inherits_if_empty(node)
  claim follows_the_formula(node)
}

pub proof fn averages_keep_the_rules(node: Estimate<Measurements>) {
  claim lies_between(node)
  claim inherits_if_empty(node)
  claim follows_the_formula(node)
}

pub proof fn small_rates_stay_behind(small: Estimate<Counts>, large: Estimate<Counts>) {
  claim stays_behind(small, large)

  compare_blends(small, large)
}

pub proof fn small_averages_stay_behind(
  small: Estimate<Measurements>,
  large: Estimate<Measurements>,
) {
  claim stays_behind(small, large)

  compare_blends(small, large)
}

// Unless the caller asks for it, no ranking has a node with fewer than 5 observations, whatever the
// other nodes and the strengths are.
pub proof fn no_tiny_rate_is_ranked(
  estimates: Estimates<Counts>,
  level: Int,
  order: Order,
  confidence: Confidence,
) {
  claim every node in estimates.ranked(level, order) { node.evidence().trials >= 5 }
  claim every node in estimates.ranked_cautiously(level, order, confidence) {
    node.evidence().trials >= 5
  }
}

pub proof fn no_tiny_average_is_ranked(
  estimates: Estimates<Measurements>,
  level: Int,
  order: Order,
  confidence: Confidence,
) {
  claim every node in estimates.ranked(level, order) { node.evidence().count >= 5 }
  claim every node in estimates.ranked_cautiously(level, order, confidence) {
    node.evidence().count >= 5
  }
}

// Each node of a level is either ranked or left out, and never both. Each call has its own claim
// that it lists no node twice.
pub proof fn no_rate_goes_missing(
  estimates: Estimates<Counts>,
  level: Int,
  order: Order,
  confidence: Confidence,
  least_count: Count,
) {
  claim is_split(
    estimates.all(),
    level,
    estimates.ranked(level, order, least_count),
    estimates.left_out(level, least_count),
  )
  claim is_split(estimates.all(), level, estimates.ranked(level, order), estimates.left_out(level))
  claim if estimates.ranked_cautiously(level, order, confidence, least_count) returns ranked {
    is_split(estimates.all(), level, ranked, estimates.left_out(level, least_count))
  }
}

pub proof fn no_average_goes_missing(
  estimates: Estimates<Measurements>,
  level: Int,
  order: Order,
  confidence: Confidence,
  least_count: Count,
) {
  claim is_split(
    estimates.all(),
    level,
    estimates.ranked(level, order, least_count),
    estimates.left_out(level, least_count),
  )
  claim is_split(estimates.all(), level, estimates.ranked(level, order), estimates.left_out(level))
  claim if estimates.ranked_cautiously(level, order, confidence, least_count) returns ranked {
    is_split(estimates.all(), level, ranked, estimates.left_out(level, least_count))
  }
}

// These comparisons are false for NaN.
pub proof fn a_rate_is_in_its_interval(node: Estimate<Counts>, confidence: Confidence) {
  claim if node.interval(confidence) returns ends {
    0.0 <= ends.low <= node.value() <= ends.high <= 1.0
  }
}

pub proof fn an_average_is_in_its_interval(node: Estimate<Measurements>, confidence: Confidence) {
  claim if node.interval(confidence) returns ends { ends.low <= node.value() <= ends.high }
}

// A node with no data never has a narrower interval than its parent.
pub proof fn no_rate_is_surer_without_data(node: Estimate<Counts>, confidence: Confidence) {
  claim if node.evidence().trials == 0
      and node.parent() is some(parent)
      and node.interval(confidence) returns own
      and parent.interval(confidence) returns parents {
    own.covers(parents)
  }

  parent = node.parent() else return
  if node.evidence().trials == 0
      and 0.0 <= node.value() <= 1.0
      and normal_quantile(confidence) returns z {
    interval.less_worth_never_narrows_a_rate(node.value(), node.worth(), parent.worth(), z)
  }
}

pub proof fn no_average_is_surer_without_data(
  node: Estimate<Measurements>,
  confidence: Confidence,
) {
  claim if node.evidence().count == 0
      and node.parent() is some(parent)
      and node.interval(confidence) returns own
      and parent.interval(confidence) returns parents {
    own.covers(parents)
  }

  parent = node.parent() else return
  if node.evidence().count == 0 and normal_quantile(confidence) returns z {
    interval.less_worth_never_narrows_an_average(
      node.value(),
      node.worth(),
      parent.worth(),
      node.deviation(),
      z,
    )
  }
}

// Whatever the other nodes have, an average's interval is at least as wide as the standard
// deviation of its own values would make it.
pub proof fn no_average_is_surer_than_its_values(
  node: Estimate<Measurements>,
  confidence: Confidence,
) {
  claim if node.evidence().standard_deviation() is some(own)
      and Deviation.of(own) is some(deviation)
      and normal_quantile(confidence) returns z
      and node.interval(confidence) returns ends {
    ends.covers(normal_interval(node.value(), node.worth(), deviation, z))
  }

  own = node.evidence().standard_deviation() else return
  if Deviation.of(own) is some(less) and normal_quantile(confidence) returns z {
    interval.more_deviation_never_narrows(node.value(), node.worth(), less, node.deviation(), z)
  }
}

// Or as the whole tree's deviation would. Where the tree has none, the interval has no ends.
pub proof fn no_average_is_surer_than_its_tree(
  node: Estimate<Measurements>,
  confidence: Confidence,
) {
  claim if normal_quantile(confidence) returns z and node.interval(confidence) returns ends {
    ends.covers(normal_interval(node.value(), node.worth(), node.least_deviation(), z))
  }

  if node.least_deviation() is some(least) and normal_quantile(confidence) returns z {
    interval.more_deviation_never_narrows(node.value(), node.worth(), least, node.deviation(), z)
  }
}

// A node with at least two values goes by the larger of their deviation and the whole tree's, and
// any other goes by its parent's.
pub proof fn each_average_has_its_deviation(node: Estimate<Measurements>, confidence: Confidence) {
  claim if normal_quantile(confidence) returns z and node.interval(confidence) returns ends {
    identical(ends, normal_interval(node.value(), node.worth(), node.deviation(), z))
      and (node.deviation() is none) == (node.least_deviation() is none)
  }

  claim if node.evidence().standard_deviation() is some(own)
      and node.least_deviation() is some(least)
      and node.deviation() is some(used) {
    used == if own > least { own } else { least }
  }

  claim if node.evidence().count < 2 and node.parent() is some(parent) {
    identical(node.deviation(), parent.deviation())
  }
}

// Unless the caller asks for it, no node with fewer than 5 observations is called above or below a
// target. Nor is any node ever put on the other side of a target from its estimate.
pub proof fn no_rate_is_misjudged(
  node: Estimate<Counts>,
  target: Target,
  confidence: Confidence,
  least_count: Count,
) {
  claim if node.evidence().trials < 5 { node.verdict(target, confidence) == :too_little_data }
  claim if node.verdict(target, confidence, least_count) == :above { node.value() > target }
  claim if node.verdict(target, confidence, least_count) == :below { node.value() < target }
}

pub proof fn no_average_is_misjudged(
  node: Estimate<Measurements>,
  target: Target,
  confidence: Confidence,
  least_count: Count,
) {
  claim if node.evidence().count < 5 { node.verdict(target, confidence) == :too_little_data }
  claim if node.verdict(target, confidence, least_count) == :above { node.value() > target }
  claim if node.verdict(target, confidence, least_count) == :below { node.value() < target }
}

// With estimated strengths, where no node at a level has values that differ, the level's strength
// is at least 1, so a single measurement has at most half of the weight.
pub fn one_measurement_is_pulled(tree: Tree<Measurements>, level: Int) -> ProofOnly<Bool> {
  claim if succeeds { result }

  estimates = tree.estimate()
  nodes = estimates.all()
  strength = estimates.strengths.get(level - 1) else return proof_only(true)
  spec agrees = every node in nodes {
    if node.level() == level { has_equal_values(node.evidence()) }
  }

  prove if agrees {
    every node in nodes {
      if node.level() == level { node.evidence().looks_exact() }
    }
  }

  prove if agrees { strength >= 1.0 }
  proof_only(not agrees or (strength >= 1.0 and own_weight(1, strength) <= 0.5))
}

// A rounded share is less than one in its last place from the one with no places given. And an own
// share of at most a half is never rounded to more.
pub proof fn rounding_keeps_a_rates_shares_close(node: Estimate<Counts>, places: Places) {
  claim are_close(node.shares(places), node.shares(), places)
}

pub proof fn rounding_keeps_an_averages_shares_close(node: Estimate<Measurements>, places: Places) {
  claim are_close(node.shares(places), node.shares(), places)
}

pub proof fn a_rate_is_from_zero_to_one(counts: Counts) {
  claim if counts.observed() is some(rate) { 0.0 <= rate <= 1.0 }
}

// Whether each of the nodes that are at `level` is in just one of the two lists.
spec fn is_split<E: Evidence>(
  nodes: [Estimate<E>],
  level: Int,
  ranked: [Estimate<E>],
  left_out: [Estimate<E>],
) -> Bool {
  every node in nodes {
    if node.level() == level { is_among(node, ranked) != is_among(node, left_out) }
  }
}

spec fn is_among<E: Evidence>(node: Estimate<E>, nodes: [Estimate<E>]) -> Bool {
  any listed in nodes { identical(listed, node) }
}

spec fn are_close<E: Evidence>(rounded: [Share<E>], exact: [Share<E>], places: Int) -> Bool {
  if rounded.size != exact.size or exact.size == 0 { return false }
  if exact[0].fraction <= 0.5 and rounded[0].fraction > 0.5 { return false }
  every at, share in rounded {
    (share.fraction.units - exact[at].fraction.units).abs() < pow10(15 - places)
  }
}

spec fn has_equal_values(values: Measurements) -> Bool {
  (values.standard_deviation() else 0.0) == 0.0
}

// An estimate lies between the node's observed value and its parent's estimate, and the root's is
// its observed value.
spec fn lies_between<E: Evidence>(node: Estimate<E>) -> Bool {
  parent = node.parent() else return node.observed() == node.value()
  observed = node.observed() else return node.evidence().count() == 0
  observed <= node.value() <= parent.value() or parent.value() <= node.value() <= observed
}

// A node with no data has exactly its parent's estimate.
spec fn inherits_if_empty<E: Evidence>(node: Estimate<E>) -> Bool {
  if node.evidence().count() > 0 { return true }
  node.parent() is some(parent) and identical(node.value(), parent.value())
}

// An estimate is what README.md's formula gives, to within rounding.
spec fn follows_the_formula<E: Evidence>(node: Estimate<E>) -> Bool {
  parent = node.parent() else return true
  observed = node.observed() else return true
  weight = own_weight(node.evidence().count(), node.strength())
  is_weight_of(weight, node.evidence().count(), node.strength())
    and is_blend_of(node.value(), parent.value(), observed, weight)
}

// A node never gets further out than a sibling that has at least as much data, and whose observed
// value is at least as far from their parent's estimate, on the same side.
spec fn stays_behind<E: Evidence>(small: Estimate<E>, large: Estimate<E>) -> Bool {
  (start, near, far) = comparable_values(small, large) else return true
  if start <= near <= far and small.value() > large.value() { return false }
  not (start >= near >= far and small.value() < large.value())
}

// The parent's estimate and both observed values, if `large` is a sibling with at least as much
// data.
spec fn comparable_values<E: Evidence>(small: Estimate<E>, large: Estimate<E>) -> (F64, F64, F64)? {
  if not small.is_sibling_of(large) { return none }
  if small.evidence().count() > large.evidence().count() { return none }
  (start, near, far) = ((try small.parent()).value(), try small.observed(), try large.observed())
  if is_modest(start) and is_modest(near) and is_modest(far) { (start, near, far) } else { none }
}

proof fn compare_blends<E: Evidence>(small: Estimate<E>, large: Estimate<E>) {
  claim stays_behind(small, large)

  (start, near, far) = comparable_values(small, large) else return
  (fewer, more, strength) = (small.evidence().count(), large.evidence().count(), small.strength())
  prove identical(large.strength(), strength)
  blending.less_data_never_has_more_weight(fewer, more, strength)
  blending.less_never_goes_further(
    start,
    near,
    far,
    own_weight(fewer, strength),
    own_weight(more, strength),
  )
}

// A generic function's own claims are proved for the types that it's called with. These calls bring
// in those about pooling, refusals, paths, shares, verdicts and rankings.
pub fn use_counts(
  edit tree: Tree<Counts>,
  path: [Str],
  counts: Counts,
  pulls: [Pull],
  least_count: Count,
) {
  use_every_call(edit tree, path, counts, pulls, least_count)
}

pub fn use_measurements(
  edit tree: Tree<Measurements>,
  path: [Str],
  measurements: Measurements,
  pulls: [Pull],
  least_count: Count,
) {
  use_every_call(edit tree, path, measurements, pulls, least_count)
}

fn use_every_call<E: Evidence>(
  edit tree: Tree<E>,
  path: [Str],
  evidence: E,
  pulls: [Pull],
  least_count: Count,
) {
  tree.add_node(path)
  tree.add(path, evidence)
  estimates = tree.estimate(pulls)
  node = estimates.get(path) else return
  _ = (node.path(), node.children(), node.shares(), node.verdict(0.0, least_count: least_count))
  _ = estimates.ranked(node.level(), :highest_first, least_count)
  _ = estimates.ranked_cautiously(node.level(), :highest_first, least_count: least_count)
  _ = estimates.left_out(node.level(), least_count)
}
