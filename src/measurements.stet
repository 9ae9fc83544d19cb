// Evidence for an average.

import math
import ./confidence { Quantile }
import ./deviation { Deviation }
import ./evidence { Count, Evidence, Value }
import ./interval { Interval, normal_interval }
import ./wide_sum { WideSum }
import ./worth { Worth }

// A summary of some measured values, such as delivery times. It takes the same room for any number.
pub type Measurements {
  pub readonly count: Count,
  mean: Value,
  // A merged mean comes from this. Moving the mean a step for each value would lose the steps that
  // are smaller than its rounding.
  sum: WideSum,
  // The sum of squared distances from the mean. A plain sum of squares would lose the differences
  // between values that are far from zero.
  squares: F64,
}

pub Measurements is Equal

pub type InvalidMeasurements = count(Int) | value(F64) | standard_deviation(F64)

InvalidMeasurements is Shown {
  fn text(self) -> LogLine {
    match self {
      :count(count) => "there can't be {count} measurements"
      :value(value) => "a measurement has to be from -1e100 to 1e100, and {value} isn't"
      :standard_deviation(value) =>
        "a standard deviation has to be from 0 to 1e100, and {value} isn't"
    }
  }
}

pub fn Measurements.new(values: [F64]) -> Measurements fails InvalidMeasurements {
  claim succeeds == values.all(value => value.abs() <= 1e100)
  claim if succeeds { result.count == values.size }

  var summary = Measurements.empty()
  for at, value in values {
    invariant summary.count == at

    summary = summary.merged(Measurements.from_summary(1, value, 0.0))
  }

  summary
}

// For values that were already summarized, as by SQL's count, avg and stddev_samp.
pub fn Measurements.from_summary(count: Int, mean: F64, standard_deviation: F64) -> Measurements
    fails InvalidMeasurements {
  claim succeeds
    == (count >= 0
      and (count < 1 or mean.abs() <= 1e100)
      and (count < 2 or 0.0 <= standard_deviation <= 1e100))
  claim if succeeds {
    result.count == count and (count == 0 or result.observed() == mean)
  }

  if count < 0 { fail :count(count) }

  // A standard deviation needs two values, and a mean needs one, so with fewer they may be NaN.
  if count == 0 { return Measurements.empty() }
  value = Value.of(mean) else fail :value(mean)
  sum = WideSum(count, value)
  if count == 1 {
    return Measurements { count, mean: value, sum, squares: 0.0 }
  }

  if not 0.0 <= standard_deviation <= 1e100 { fail :standard_deviation(standard_deviation) }
  Measurements { count, mean: value, sum, squares: standard_deviation.powi(2) * F64(count - 1) }
}

// The sample standard deviation, or none if there are fewer than two values.
pub fn Measurements.standard_deviation(self) -> F64? {
  if @count < 2 { none } else { (@squares / F64(@count - 1)).sqrt() }
}

pub Measurements is Evidence {
  fn empty() -> Measurements {
    Measurements { count: 0, mean: 0.0, sum: WideSum(0, 0.0), squares: 0.0 }
  }

  fn count(self) -> Count { @count }

  spec fn hit_count(self) -> Int { 0 }

  fn observed(self) -> Value? {
    if @count == 0 { none } else { @mean }
  }

  fn merged(self, other: Measurements) -> Measurements {
    claim is_between(result.observed(), @observed(), other.observed())

    if other.count == 0 { return self }
    if @count == 0 { return other }

    count = @count + other.count
    sum = @sum.plus(other.sum)
    distance = other.mean - @mean
    portion = F64(other.count) / F64(count)
    Measurements {
      count,
      // Rounding could otherwise give equal values a mean that's just beside them.
      mean: (sum.rounded / F64(count)).clamp(min(@mean, other.mean), max(@mean, other.mean)),
      sum,
      squares: @squares + other.squares + distance * distance * F64(@count) * portion,
    }
  }

  // Single values can, since other families may show how much values vary within a node.
  fn can_show_a_difference(siblings: [Measurements]) -> Bool { siblings.size > 1 }

  // No two of the values differ.
  fn looks_exact(self) -> Bool { @count < 2 or @standard_deviation() == 0.0 }

  // The restricted likelihood (REML) of a normal model, in which values vary equally within every
  // node, and true averages vary equally within every family. The strength is the ratio of those
  // two variances, and the first is set to whatever fits best.
  fn log_likelihood(families: [List<Measurements>], strength: F64) -> F64 {
    var within = 0.0, between = 0.0, freedom = 0.0, log_determinant = 0.0
    for siblings in families {
      center = center_of(siblings, strength)
      between += center.squares
      for sibling in siblings {
        within += sibling.squares
        freedom += F64(sibling.count)
        log_determinant += (F64(sibling.count) / strength).log1p()
      }

      freedom -= 1.0
      log_determinant += center.weight.ln()
    }

    -0.5 * (freedom * log_of_growth(within, between) + log_determinant)
  }

  // `squares` is `log_likelihood`'s `within + between`, and `freedom` is the same in both. But they
  // are added up in another order there, so sharing them would change some strengths' last digits.
  fn squared_offsets(families: [List<Measurements>], strength: F64) -> List<F64> {
    var offsets = List<F64>(), squares = 0.0, freedom = 0.0
    for siblings in families {
      center = center_of(siblings, strength)
      var parent = Measurements.empty()
      for sibling in siblings { parent = parent.merged(sibling) }

      offsets.push(center.weight * (center.mean - parent.mean).powi(2))
      squares += center.squares + math.sum_of(siblings, sibling => sibling.squares)
      freedom += F64(parent.count - 1)
    }

    // The variance within a node that fits best is `squares / freedom`.
    offsets.map(offset => if squares == 0.0 { 0.0 } else { offset / squares * freedom })
  }

  fn least_deviation(leaves: [Measurements], all: Measurements) -> Deviation? {
    pooled_deviation(leaves) else pooled_deviation([all])
  }

  // This calls the method above, which callers can use without importing Evidence.
  fn standard_deviation(self) -> F64? { @standard_deviation() }

  fn interval(estimate: Value, worth: Worth, deviation: Deviation?, z: Quantile) -> Interval {
    normal_interval(estimate, worth, deviation, z)
  }
}

// Siblings' average, with each weighted by how well it's known. `weight` is the number of values
// that it's worth, and `squares` is the weighted sum of their squared distances from it.
data Center { mean: F64, weight: F64, squares: F64 }

fn center_of(siblings: [Measurements], strength: F64) -> Center {
  var center = Center { mean: 0.0, weight: 0.0, squares: 0.0 }
  for sibling in siblings {
    count = F64(sibling.count)
    weight = count * strength / (count + strength)
    distance = sibling.mean - center.mean
    portion = weight / (center.weight + weight)
    center.squares += distance * distance * center.weight * portion
    center.mean += distance * portion
    center.weight += weight
  }

  center
}

// Returns the square root of the groups' sample variances, averaged with weights of each one's
// count less one, or none if no group has values that differ.
fn pooled_deviation(groups: [Measurements]) -> Deviation? {
  squares = math.sum_of(groups, group => group.squares)
  if squares == 0.0 { return none }
  freedom = groups.sum(group => max(group.count - 1, 0))

  // Dividing first could round a tiny variance to 0.
  Deviation(squares.sqrt() / F64(freedom).sqrt())
}

// Returns ln(fixed + added), less a term that depends only on `fixed`. It's multiplied by a count
// that may be huge, so `added` mustn't be lost in rounding.
fn log_of_growth(fixed: F64, added: F64) -> F64 {
  if added == 0.0 { return 0.0 }
  if fixed == 0.0 { return added.ln() }
  if added < fixed { (added / fixed).log1p() } else { (fixed + added).ln() - fixed.ln() }
}

// Whether a pooled average lies between those of its parts, or is that of the only one with values.
spec fn is_between(pooled: F64?, a: F64?, b: F64?) -> Bool {
  first = a else return pooled == b
  second = b else return pooled == a
  pooled is some(both) and (first <= both <= second or second <= both <= first)
}
