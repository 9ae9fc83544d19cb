// Puts a level's nodes in order, and lists those that have too little data.

part of estimates

pub type Order = highest_first | lowest_first

const default_least_count = 5

// Returns the nodes at a level that have at least `least_count` observations, in order of their
// estimates. Of two that tie, the one with more data comes first, and then the one that was added
// first.
pub fn Estimates.ranked(
  self,
  level: Int,
  order: Order,
  least_count: Count = default_least_count,
) -> List<Estimate<E>> {
  claim @are_those_with(least_count, level, result)
  claim every later in 0..result.size {
    every earlier in 0..later {
      result[earlier].beats(result[later], order, result[earlier].value(), result[later].value())
    }
  }

  @ranked_by(@values, level, order, least_count)
}

// The same, but by the ends of their intervals: the low ends if the highest is first, and the high
// ends if the lowest is.
pub fn Estimates.ranked_cautiously(
  self,
  level: Int,
  order: Order,
  confidence: Confidence = default_confidence,
  least_count: Count = default_least_count,
) -> List<Estimate<E>> {
  claim @are_those_with(least_count, level, result)
  claim every later in 0..result.size {
    every earlier in 0..later {
      (first, second) = (result[earlier].interval(confidence), result[later].interval(confidence))
      match order {
        :highest_first => result[earlier].beats(result[later], order, first.low, second.low)
        :lowest_first => result[earlier].beats(result[later], order, first.high, second.high)
      }
    }
  }

  z = normal_quantile(confidence)
  ends = @all().map(node => match order {
    :highest_first => node.interval_at(z).low
    :lowest_first => node.interval_at(z).high
  })

  @ranked_by(ends, level, order, least_count)
}

// `scores` is indexed by a node's id.
fn Estimates.ranked_by(
  self,
  scores: [F64],
  level: Int,
  order: Order,
  least_count: Count,
) -> List<Estimate<E>> {
  proved require scores.size == @values.size and every score in scores { not score.is_nan() }

  claim @are_those_with(least_count, level, result)
  claim every later in 0..result.size {
    every earlier in 0..later {
      result[earlier].beats(
        result[later],
        order,
        scores[result[earlier].id],
        scores[result[later].id],
      )
    }
  }

  var nodes = @all().filter(node => node.level() == level and node.has_at_least(least_count))
  prove every later in 0..nodes.size {
    every earlier in 0..later { nodes[earlier].id < nodes[later].id }
  }

  nodes.sort_by(node => node.rank_key(order, scores))
  prove every later in 0..nodes.size {
    every earlier in 0..later {
      not (nodes[later].rank_key(order, scores) < nodes[earlier].rank_key(order, scores))
    }
  }

  prove every later in 0..nodes.size {
    every earlier in 0..later {
      nodes[earlier].rank_key(order, scores) < nodes[later].rank_key(order, scores)
        or nodes[earlier].id < nodes[later].id
    }
  }

  nodes
}

// Returns the nodes at a level that its rankings leave out, in the order that they were added.
pub fn Estimates.left_out(
  self,
  level: Int,
  least_count: Count = default_least_count,
) -> List<Estimate<E>> {
  claim every node in result {
    node.is_from(self) and node.level() == level and node.evidence().count() < least_count
  }

  claim every id, node in @hierarchy.nodes {
    if node.level == level and @pooled[id].count() < least_count {
      any listed in result { listed.id == id }
    }
  }

  claim is_rising(result.map(node => node.id))

  @all().filter(node => node.level() == level and not node.has_at_least(least_count))
}

fn Estimate.has_at_least(self, count: Count) -> Bool { @evidence().count() >= count }

fn Estimate.rank_key(self, order: Order, scores: [F64]) -> (F64, Int) {
  value = match order {
    :highest_first => -scores[@id]
    :lowest_first => scores[@id]
  }

  (value, -@evidence().count())
}

// The claims above are written in terms of these definitions, which are never compiled.

// Whether `nodes` has just those at a level that have at least `least_count` observations.
spec fn Estimates.are_those_with(
  self,
  least_count: Count,
  level: Int,
  nodes: [Estimate<E>],
) -> Bool {
  every node in nodes {
    node.is_from(self) and node.level() == level and node.evidence().count() >= least_count
  }
    and every id, node in @hierarchy.nodes {
      if node.level == level and @pooled[id].count() >= least_count {
        any listed in nodes { listed.id == id }
      }
    }
}

spec fn Estimate.beats(
  self,
  other: Estimate<E>,
  order: Order,
  score: F64,
  other_score: F64,
) -> Bool {
  if score != other_score { return (score > other_score) == (order == :highest_first) }

  if @evidence().count() != other.evidence().count() {
    return @evidence().count() > other.evidence().count()
  }

  @id < other.id
}
