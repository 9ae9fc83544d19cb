// The estimates for a whole tree, and a view of one node's.

import ./blending { Fraction, Strength, blend, is_blend_of, is_part_of, own_weight, part_of }
import ./confidence { Confidence, Quantile, normal_quantile }
import ./evidence { Count, Evidence, Value }
import ./hierarchy { Hierarchy, Id, is_rising, root }
import ./interval { Deviation, Interval }
import ./rounding {
  Places, all_places, are_nearest_if_possible, is_rounding_of, last_place, nearest_units,
  round_shares,
}
import ./worth { Worth, worth_of }

// The estimates for a tree as it was when they were made.
pub type Estimates<E: Evidence> {
  hierarchy: Hierarchy,
  // These four are indexed by a node's id.
  pooled: List<E>,
  values: List<Value>,
  worths: List<Worth>,
  // A node with too little data to have a spread has its parent's.
  spreads: List<F64>,
  least_deviation: Deviation?,
  // The strength that was used at each level, starting with the root's children.
  pub readonly strengths: List<Strength>,
}
  claim @pooled.size == @hierarchy.nodes.size and @values.size == @pooled.size
  claim @pooled[root].observed() == @values[root]
  claim every id in 1..@values.size {
    is_pulled(@values[id], @pooled[id].observed(), @values[@hierarchy.nodes[id].parent])
  }

  claim @worths.size == @values.size
  claim every id in 1..@worths.size {
    if @pooled[id].count() == 0 { @worths[id] <= @worths[@hierarchy.nodes[id].parent] }
  }

  claim @spreads.size == @values.size and identical(@spreads[root], @pooled[root].spread() else 0.0)
  claim every id in 1..@spreads.size {
    identical(@spreads[id], @pooled[id].spread() else @spreads[@hierarchy.nodes[id].parent])
  }

  claim @strengths.size == @hierarchy.depth
  claim every id in 1..@values.size {
    is_blended(
      @values[id],
      @pooled[id],
      @values[@hierarchy.nodes[id].parent],
      @strengths[@hierarchy.nodes[id].level - 1],
    )
  }

// `own_weight` has a claim of its own, which ties it to README.md's formula.
spec fn is_blended<E: Evidence>(
  value: Value,
  evidence: E,
  parent: Value,
  strength: Strength,
) -> Bool {
  observed = evidence.observed() else return true
  weight = own_weight(evidence.count(), strength)
  identical(value, blend(parent, observed, weight)) and is_blend_of(value, parent, observed, weight)
}

spec fn is_pulled(value: F64, observed: Value?, parent: F64) -> Bool {
  own = observed else return identical(value, parent)
  own <= value <= parent or parent <= value <= own
}

// Passes estimates down from the root, which has to have data. The worths go by `capped_strengths`.
internal fn Estimates.new(
  take hierarchy: Hierarchy,
  take pooled: List<E>,
  take strengths: List<Strength>,
  capped_strengths: [Strength],
  least_deviation: Deviation?,
) -> Estimates<E> {
  require pooled.size == hierarchy.nodes.size, strengths.size == hierarchy.depth
  require capped_strengths.size == strengths.size

  claim identical(result.reported_evidence(), old pooled)
  claim identical(result.shape(), old hierarchy) and identical(result.strengths, old strengths)

  var values: List<Value> = [pooled[root].observed() else panic("the root has data")]
  var worths: List<Worth> = [F64(pooled[root].count())]
  var spreads: List<F64> = [pooled[root].spread() else 0.0]
  for id in 1..pooled.size {
    invariant values.size == id and pooled[root].observed() == values[root]

    node = hierarchy.nodes[id]
    values.push(pulled_toward(values[node.parent], pooled[id], strengths[node.level - 1]))
    worths.push(worth_of(pooled[id].count(), capped_strengths[node.level - 1], worths[node.parent]))
    spreads.push(pooled[id].spread() else spreads[node.parent])
  }

  Estimates { hierarchy, pooled, values, worths, spreads, least_deviation, strengths }
}

fn pulled_toward<E: Evidence>(parent: Value, evidence: E, strength: Strength) -> Value {
  claim is_pulled(result, evidence.observed(), parent)
  claim is_blended(result, evidence, parent, strength)

  observed = evidence.observed() else return parent
  blend(parent, observed, own_weight(evidence.count(), strength))
}

// A closure has to make an Estimate through this. An importer's proofs may see the closure without
// the list that its ids come from, and its release would then fail on Estimate's claim.
fn Estimates.at(self, id: Id) -> Estimate<E> {
  require id < @values.size

  Estimate { estimates: self, id }
}

pub fn Estimates.root(self) -> Estimate<E> { Estimate { estimates: self, id: root } }

// Returns none if the tree has no node at `path`.
pub fn Estimates.get(self, path: [Str]) -> Estimate<E>? {
  from self

  claim if result is some(node) { node.is_from(self) }
  claim every id in 0..@values.size { @hierarchy.has_path(id, path) == (result?.id == id) }

  Estimate { estimates: self, id: try @hierarchy.find(path) }
}

// Returns every node's estimate, in the order that the nodes were added, so parents come first.
pub fn Estimates.all(self) -> List<Estimate<E>> {
  claim result.size == @values.size
  claim every id, node in result { node.is_from(self) and node.id == id }

  List.filled_by(@values.size, id => @at(id))
}

pub type Order = highest_first | lowest_first

const default_least_count = 5
const default_confidence = 0.95

// Returns the nodes at a level that have at least `least_count` observations, in order of their
// estimates. Of two that tie, the one with more data comes first, and then the one that was added
// first.
pub fn Estimates.ranked(
  self,
  level: Int,
  order: Order,
  least_count: Count = default_least_count,
) -> List<Estimate<E>> {
  claim @are_those_with(least_count, level, result)
  claim every later in 0..result.size {
    every earlier in 0..later {
      result[earlier].beats(result[later], order, result[earlier].value(), result[later].value())
    }
  }

  @ranked_by(@values, level, order, least_count)
}

// The same, but by the ends of their intervals: the low ends if the highest is first, and the high
// ends if the lowest is.
pub fn Estimates.ranked_cautiously(
  self,
  level: Int,
  order: Order,
  confidence: Confidence = default_confidence,
  least_count: Count = default_least_count,
) -> List<Estimate<E>> {
  claim @are_those_with(least_count, level, result)
  claim every later in 0..result.size {
    every earlier in 0..later {
      (first, second) = (result[earlier].interval(confidence), result[later].interval(confidence))
      match order {
        :highest_first => result[earlier].beats(result[later], order, first.low, second.low)
        :lowest_first => result[earlier].beats(result[later], order, first.high, second.high)
      }
    }
  }

  z = normal_quantile(confidence)
  ends = @all().map(node => match order {
    :highest_first => node.interval_at(z).low
    :lowest_first => node.interval_at(z).high
  })

  @ranked_by(ends, level, order, least_count)
}

// `scores` is indexed by a node's id.
fn Estimates.ranked_by(
  self,
  scores: [F64],
  level: Int,
  order: Order,
  least_count: Count,
) -> List<Estimate<E>> {
  proved require scores.size == @values.size and every score in scores { not score.is_nan() }

  claim @are_those_with(least_count, level, result)
  claim every later in 0..result.size {
    every earlier in 0..later {
      result[earlier].beats(
        result[later],
        order,
        scores[result[earlier].id],
        scores[result[later].id],
      )
    }
  }

  var nodes = @all().filter(node => node.level() == level and node.has_at_least(least_count))
  prove every later in 0..nodes.size {
    every earlier in 0..later { nodes[earlier].id < nodes[later].id }
  }

  nodes.sort_by(node => node.rank_key(order, scores))
  prove every later in 0..nodes.size {
    every earlier in 0..later {
      not (nodes[later].rank_key(order, scores) < nodes[earlier].rank_key(order, scores))
    }
  }

  prove every later in 0..nodes.size {
    every earlier in 0..later {
      nodes[earlier].rank_key(order, scores) < nodes[later].rank_key(order, scores)
        or nodes[earlier].id < nodes[later].id
    }
  }

  nodes
}

// Returns the nodes at a level that its rankings leave out, in the order that they were added.
pub fn Estimates.left_out(
  self,
  level: Int,
  least_count: Count = default_least_count,
) -> List<Estimate<E>> {
  claim every node in result {
    node.is_from(self) and node.level() == level and node.evidence().count() < least_count
  }

  claim every id, node in @hierarchy.nodes {
    if node.level == level and @pooled[id].count() < least_count {
      any listed in result { listed.id == id }
    }
  }

  claim is_rising(result.map(node => node.id))

  @all().filter(node => node.level() == level and not node.has_at_least(least_count))
}

fn Estimate.has_at_least(self, count: Count) -> Bool { @evidence().count() >= count }

fn Estimate.rank_key(self, order: Order, scores: [F64]) -> (F64, Int) {
  value = match order {
    :highest_first => -scores[@id]
    :lowest_first => scores[@id]
  }

  (value, -@evidence().count())
}

// The evidence that each node reports, by its id.
internal spec fn Estimates.reported_evidence(self) -> [E] { @pooled }

internal spec fn Estimates.shape(self) -> Hierarchy { @hierarchy }

// One node's result. It borrows the Estimates that it came from.
pub type Estimate<E: Evidence> { estimates: read Estimates<E>, id: Id }
  claim @id < @estimates.values.size

spec fn Estimate.is_from(self, estimates: Estimates<E>) -> Bool { identical(@estimates, estimates) }

pub spec fn Estimate.is_sibling_of(self, other: Estimate<E>) -> Bool {
  @is_from(other.estimates)
    and @id != root
    and other.id != root
    and @parent()?.id == other.parent()?.id
}

// The strength at the node's level. Nothing pulls on the root.
pub spec fn Estimate.strength(self) -> Strength { @estimates.strengths.get(@level() - 1) else 0.0 }

// The deviation of the whole tree that the node is in.
pub spec fn Estimate.least_deviation(self) -> F64? { @estimates.least_deviation }

// The deviation that the node's interval goes by.
pub spec fn Estimate.deviation(self) -> F64? { @own_or_least_deviation() }

// The estimated rate or average.
pub fn Estimate.value(self) -> F64 { @estimates.values[@id] }

// How many observations the estimate is worth.
pub fn Estimate.worth(self) -> F64 { @estimates.worths[@id] }

// The range that the node's true rate or average probably lies in.
pub fn Estimate.interval(self, confidence: Confidence = default_confidence) -> Interval {
  @interval_at(normal_quantile(confidence))
}

fn Estimate.interval_at(self, z: Quantile) -> Interval {
  claim result.low <= @value() <= result.high

  E.interval(@value(), @worth(), @own_or_least_deviation(), z)
}

fn Estimate.own_or_least_deviation(self) -> Deviation? {
  least = try @estimates.least_deviation
  spread = @estimates.spreads[@id]
  if spread > least { spread } else { least }
}

pub type Target = F64 where not it.is_nan()

pub type Verdict = too_little_data | above | below | unclear

// Says whether the node's whole interval is on one side of the target.
pub fn Estimate.verdict(
  self,
  target: Target,
  confidence: Confidence = default_confidence,
  least_count: Count = default_least_count,
) -> Verdict {
  spec has_enough = @evidence().count() >= least_count

  claim (result == :too_little_data) == not has_enough
  claim if has_enough { (result == :above) == (@interval(confidence).low > target) }
  claim if has_enough { (result == :below) == (@interval(confidence).high < target) }

  if not @has_at_least(least_count) { return :too_little_data }
  interval = @interval(confidence)
  if interval.low > target { :above } else if interval.high < target { :below } else { :unclear }
}

// The rate or average of the node's own data, or none if it has no data.
pub fn Estimate.observed(self) -> F64? { @evidence().observed() }

// All the data at or under the node.
pub fn Estimate.evidence(self) -> E {
  claim identical(result, @estimates.reported_evidence()[@id])

  @estimates.pooled[@id]
}

// The root's name is empty.
pub fn Estimate.name(self) -> Str { @estimates.hierarchy.nodes[@id].name }

pub fn Estimate.path(self) -> List<Text> {
  claim @estimates.hierarchy.has_path(@id, result)

  @estimates.hierarchy.path(@id)
}

// The root is at level 0, its children are at level 1, and so on.
pub fn Estimate.level(self) -> Int { @estimates.hierarchy.nodes[@id].level }

// Returns none for the root.
pub fn Estimate.parent(self) -> Estimate<E>? {
  claim (result is none) == (@id == root)
  claim if result is some(parent) {
    parent.is_from(@estimates) and parent.id == @estimates.hierarchy.nodes[@id].parent
  }

  if @id == root { return none }
  Estimate { estimates: @estimates, id: @estimates.hierarchy.nodes[@id].parent }
}

// Returns the node's children, in the order that they were added.
pub fn Estimate.children(self) -> List<Estimate<E>> {
  claim every child in result { child.is_from(@estimates) }
  claim every id, node in @estimates.hierarchy.nodes {
    (id != root and node.parent == @id) == any child in result { child.id == id }
  }

  claim is_rising(result.map(child => child.id))

  @estimates.hierarchy.nodes[@id].children.map((_, id) => @estimates.at(id))
}

// How much of an estimate came from the observed value of `source`.
pub data Share<E: Evidence> { source: Estimate<E>, fraction: Fraction }

// Returns the share of the node itself, and then of each ancestor up to the root. The estimate is
// the average of their observed values, weighted by these shares. They sum to one at any number of
// places, so an ancestor's is sometimes rounded away from its nearest value.
pub fn Estimate.shares(self, places: Places = all_places) -> List<Share<E>> {
  claim terminates
  claim result.sum(share => share.fraction) == 1
  claim every share in result { share.fraction >= 0 }
  claim result.size == @level() + 1 and @are_sources_of(result)
  claim if places == 15 { are_weighted(result[..@level()]) }
  claim every share in result {
    if share.source.evidence().count() == 0 { share.fraction == 0 }
  }

  claim every at, exact in @exact_shares() {
    is_rounding_of(result[at].fraction, exact.fraction, last_place(places))
  }

  claim result[0].fraction.units == nearest_units(@exact_shares()[0].fraction, last_place(places))
  claim are_nearest_if_possible(
    result.map(share => share.fraction),
    @exact_shares().map(share => share.fraction),
    last_place(places),
  )

  shares = @exact_shares()
  if places == all_places { return shares }

  fractions = round_shares(shares.map(share => share.fraction), places)
  List.filled_by(shares.size, at => Share { source: shares[at].source, fraction: fractions[at] })
}

fn Estimate.exact_shares(self) -> List<Share<E>> {
  claim terminates
  claim result.sum(share => share.fraction) == 1
  claim every share in result { share.fraction >= 0 }
  claim result.size == @level() + 1 and @are_sources_of(result)
  claim are_weighted(result[..@level()])
  claim every share in result {
    if share.source.evidence().count() == 0 { share.fraction == 0 }
  }

  var shares = List<Share<E>>(), source = self, rest: Fraction = 1
  while source.parent() is some(parent) {
    decreases source.id
    invariant source.is_from(@estimates) and shares.size + source.level() == @level()
    invariant 0 <= rest <= 1 and rest == 1 - shares.sum(share => share.fraction)
    invariant are_weighted(shares)

    weight = own_weight(source.evidence().count(), @estimates.strengths[source.level() - 1])
    fraction = part_of(rest, weight)
    shares.push(Share { source, fraction })
    rest -= fraction
    source = parent
  }

  shares.push(Share { source, fraction: rest })
  shares
}

// Whether `nodes` has just those at a level that have at least `least_count` observations.
spec fn Estimates.are_those_with(
  self,
  least_count: Count,
  level: Int,
  nodes: [Estimate<E>],
) -> Bool {
  every node in nodes {
    node.is_from(self) and node.level() == level and node.evidence().count() >= least_count
  }
    and every id, node in @hierarchy.nodes {
      if node.level == level and @pooled[id].count() >= least_count {
        any listed in nodes { listed.id == id }
      }
    }
}

spec fn Estimate.beats(
  self,
  other: Estimate<E>,
  order: Order,
  score: F64,
  other_score: F64,
) -> Bool {
  if score != other_score { return (score > other_score) == (order == :highest_first) }

  if @evidence().count() != other.evidence().count() {
    return @evidence().count() > other.evidence().count()
  }

  @id < other.id
}

// Whether the shares' sources are this node, and then its ancestors in order.
spec fn Estimate.are_sources_of(self, shares: [Share<E>]) -> Bool {
  every at, share in shares {
    share.source.is_from(@estimates) and share.source.id == @source_after(shares[..at])
  }
}

spec fn Estimate.source_after(self, shares: [Share<E>]) -> Int {
  last = shares.last() else return @id
  last.source.estimates.hierarchy.nodes[last.source.id].parent
}

// Whether each source has its own weight's part of what the sources before it left.
spec fn are_weighted<E: Evidence>(shares: [Share<E>]) -> Bool {
  every at, share in shares {
    is_part_of(
      share.fraction,
      1 - shares[..at].sum(it => it.fraction),
      own_weight(share.source.evidence().count(), share.source.strength()),
    )
  }
}
