// A node's interval, and its verdict against a target.

part of estimates

const default_confidence = 0.95

// The range that the node's true rate or average probably lies in.
pub fn Estimate.interval(self, confidence: Confidence = default_confidence) -> Interval {
  @interval_at(normal_quantile(confidence))
}

fn Estimate.interval_at(self, z: Quantile) -> Interval {
  claim result.low <= @value() <= result.high

  E.interval(@value(), @worth(), @estimates.deviations[@id], z)
}

pub type Target = F64 where not it.is_nan()

pub type Verdict = too_little_data | above | below | unclear

// Says whether the node's whole interval is on one side of the target.
pub fn Estimate.verdict(
  self,
  target: Target,
  confidence: Confidence = default_confidence,
  least_count: Count = default_least_count,
) -> Verdict {
  spec has_enough = @evidence().count() >= least_count

  claim (result == :too_little_data) == not has_enough
  claim if has_enough { (result == :above) == (@interval(confidence).low > target) }
  claim if has_enough { (result == :below) == (@interval(confidence).high < target) }

  if not @has_at_least(least_count) { return :too_little_data }
  interval = @interval(confidence)
  if interval.low > target { :above } else if interval.high < target { :below } else { :unclear }
}

// proved.stet states its rules in terms of these definitions, which are never compiled.

// The least deviation of the tree that the node is in.
pub spec fn Estimate.least_deviation(self) -> F64? { @estimates.least_deviation }

// The deviation that the node's interval goes by.
pub spec fn Estimate.deviation(self) -> F64? { @estimates.deviations[@id] }
