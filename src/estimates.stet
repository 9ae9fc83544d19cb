// Passes estimates down a tree. Each part answers one kind of question about them.

part estimates/nodes, estimates/rankings, estimates/intervals, estimates/shares

import ./blending { Fraction, Strength, blend, is_blend_of, is_part_of, own_weight, part_of }
import ./confidence { Confidence, Quantile, normal_quantile }
import ./deviation { Deviation, deviation_of, is_deviation_of }
import ./evidence { Count, Evidence, Value }
import ./hierarchy { Hierarchy, Id, is_rising, root }
import ./interval { Interval }
import ./rounding {
  Places, all_places, are_nearest_if_possible, is_rounding_of, last_place, nearest_units,
  round_shares,
}
import ./worth { Worth, worth_of }

// The estimates for a tree as it was when they were made.
pub type Estimates<E: Evidence> {
  hierarchy: Hierarchy,
  // These four are indexed by a node's id.
  pooled: List<E>,
  values: List<Value>,
  worths: List<Worth>,
  deviations: List<Deviation?>,
  least_deviation: Deviation?,
  // The strength that was used at each level, starting with the root's children.
  pub readonly strengths: List<Strength>,
}
  claim @pooled.size == @hierarchy.nodes.size and @values.size == @pooled.size
  claim @pooled[root].observed() == @values[root]
  claim every id in 1..@values.size {
    is_pulled(@values[id], @pooled[id].observed(), @values[@hierarchy.nodes[id].parent])
  }

  claim @worths.size == @values.size
  claim every id in 1..@worths.size {
    if @pooled[id].count() == 0 { @worths[id] <= @worths[@hierarchy.nodes[id].parent] }
  }

  claim @deviations.size == @values.size
  claim every id, deviation in @deviations {
    parent = if id == root { @least_deviation } else { @deviations[@hierarchy.nodes[id].parent] }
    is_deviation_of(deviation, @pooled[id].standard_deviation(), @least_deviation, parent)
  }

  claim @strengths.size == @hierarchy.depth
  claim every id in 1..@values.size {
    is_blended(
      @values[id],
      @pooled[id],
      @values[@hierarchy.nodes[id].parent],
      @strengths[@hierarchy.nodes[id].level - 1],
    )
  }

// Passes estimates down from the root, which has to have data. The worths go by `capped_strengths`.
internal fn Estimates.new(
  take hierarchy: Hierarchy,
  take pooled: List<E>,
  take strengths: List<Strength>,
  capped_strengths: [Strength],
  least_deviation: Deviation?,
) -> Estimates<E> {
  require pooled.size == hierarchy.nodes.size, strengths.size == hierarchy.depth
  require capped_strengths.size == strengths.size

  claim identical(result.reported_evidence(), old pooled)
  claim identical(result.shape(), old hierarchy) and identical(result.strengths, old strengths)

  var values: List<Value> = [pooled[root].observed() else panic("the root has data")]
  var worths: List<Worth> = [F64(pooled[root].count())]

  // The root has no parent, so the least deviation stands in for that one's.
  var deviations: List<Deviation?> = [
    deviation_of(pooled[root].standard_deviation(), least_deviation, least_deviation),
  ]

  for id in 1..pooled.size {
    invariant values.size == id and pooled[root].observed() == values[root]

    node = hierarchy.nodes[id]
    values.push(pulled_toward(values[node.parent], pooled[id], strengths[node.level - 1]))
    worths.push(worth_of(pooled[id].count(), capped_strengths[node.level - 1], worths[node.parent]))
    deviations.push(
      deviation_of(pooled[id].standard_deviation(), least_deviation, deviations[node.parent])
    )
  }

  Estimates { hierarchy, pooled, values, worths, deviations, least_deviation, strengths }
}

fn pulled_toward<E: Evidence>(parent: Value, evidence: E, strength: Strength) -> Value {
  claim is_pulled(result, evidence.observed(), parent)
  claim is_blended(result, evidence, parent, strength)

  observed = evidence.observed() else return parent
  blend(parent, observed, own_weight(evidence.count(), strength))
}

// The claims above are written in terms of these definitions, which are never compiled.

// `own_weight` has a claim of its own, which ties it to DETAILS.md's formula.
spec fn is_blended<E: Evidence>(
  value: Value,
  evidence: E,
  parent: Value,
  strength: Strength,
) -> Bool {
  observed = evidence.observed() else return true
  weight = own_weight(evidence.count(), strength)
  identical(value, blend(parent, observed, weight)) and is_blend_of(value, parent, observed, weight)
}

spec fn is_pulled(value: F64, observed: Value?, parent: F64) -> Bool {
  own = observed else return identical(value, parent)
  own <= value <= parent or parent <= value <= own
}

// The evidence that each node reports, by its id.
internal spec fn Estimates.reported_evidence(self) -> [E] { @pooled }

internal spec fn Estimates.shape(self) -> Hierarchy { @hierarchy }
