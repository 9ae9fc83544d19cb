// How wide an interval is, and which verdicts it can give.

part of proved

// These comparisons are false for NaN.
pub proof fn estimates_are_in_their_intervals<E: Evidence>(
  node: Estimate<E>,
  confidence: Confidence,
) {
  claim if node.interval(confidence) returns ends { ends.low <= node.value() <= ends.high }
}

pub proof fn a_rates_interval_is_from_zero_to_one(node: Estimate<Counts>, confidence: Confidence) {
  claim if node.interval(confidence) returns ends { 0.0 <= ends.low and ends.high <= 1.0 }
}

// A node with no data never has a narrower interval than its parent.
pub proof fn no_node_is_surer_without_data<E: Evidence>(node: Estimate<E>, confidence: Confidence) {
  claim if node.evidence().count() == 0
      and node.parent() is some(parent)
      and node.interval(confidence) returns own
      and parent.interval(confidence) returns parents {
    own.covers(parents)
  }

  parent = node.parent() else return
  if node.evidence().count() == 0 and normal_quantile(confidence) returns z {
    // Each kind of evidence needs one of these.
    (value, less, more) = (node.value(), node.worth(), parent.worth())
    interval.less_worth_never_narrows_an_average(value, less, more, node.deviation(), z)
    if 0.0 <= value <= 1.0 {
      interval.less_worth_never_narrows_a_rate(value, less, more, z)
    }
  }
}

// Whatever the other nodes have, an average's interval is at least as wide as the standard
// deviation of its own values would make it.
pub proof fn no_average_is_surer_than_its_values(
  node: Estimate<Measurements>,
  confidence: Confidence,
) {
  claim if node.evidence().standard_deviation() is some(own)
      and Deviation.of(own) is some(deviation)
      and normal_quantile(confidence) returns z
      and node.interval(confidence) returns ends {
    ends.covers(normal_interval(node.value(), node.worth(), deviation, z))
  }

  own = node.evidence().standard_deviation() else return
  if Deviation.of(own) is some(less) and normal_quantile(confidence) returns z {
    interval.more_deviation_never_narrows(node.value(), node.worth(), less, node.deviation(), z)
  }
}

// It's also at least as wide as the least deviation would make it. Where the tree has none, the
// interval has no ends.
pub proof fn no_average_is_surer_than_its_tree(
  node: Estimate<Measurements>,
  confidence: Confidence,
) {
  claim if normal_quantile(confidence) returns z and node.interval(confidence) returns ends {
    ends.covers(normal_interval(node.value(), node.worth(), node.least_deviation(), z))
  }

  if node.least_deviation() is some(least) and normal_quantile(confidence) returns z {
    interval.more_deviation_never_narrows(node.value(), node.worth(), least, node.deviation(), z)
  }
}

// A node with at least two values goes by the larger of their standard deviation and the least
// deviation, and any other goes by its parent's deviation.
pub proof fn each_average_has_its_deviation(node: Estimate<Measurements>, confidence: Confidence) {
  claim if normal_quantile(confidence) returns z and node.interval(confidence) returns ends {
    identical(ends, normal_interval(node.value(), node.worth(), node.deviation(), z))
      and (node.deviation() is none) == (node.least_deviation() is none)
  }

  claim if node.evidence().standard_deviation() is some(own)
      and node.least_deviation() is some(least)
      and node.deviation() is some(used) {
    used == if own > least { own } else { least }
  }

  claim if node.evidence().count < 2 and node.parent() is some(parent) {
    identical(node.deviation(), parent.deviation())
  }
}

// Unless the caller asks for it, no node with fewer than 5 observations is called above or below a
// target. Nor is any node ever put on the other side of a target from its estimate.
pub proof fn no_node_is_misjudged<E: Evidence>(
  node: Estimate<E>,
  target: Target,
  confidence: Confidence,
  least_count: Count,
) {
  claim if node.evidence().count() < 5 { node.verdict(target, confidence) == :too_little_data }
  claim if node.verdict(target, confidence, least_count) == :above { node.value() > target }
  claim if node.verdict(target, confidence, least_count) == :below { node.value() < target }
}
