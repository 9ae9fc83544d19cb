// What the package needs to know about a kind of data, to estimate from it.

import ./confidence { Quantile }
import ./deviation { Deviation }
import ./interval { Interval }
import ./worth { Worth }

pub type Count = Int where it >= 0

// The limit keeps a sum of squares finite, however many values it has.
pub type Value = F64 where -1e100 <= it <= 1e100

// A summary of some observations.
pub trait Evidence: Plain + Copy {
  empty() -> Self
    claim result.count() == 0 and result.hit_count() == 0

  // The number of observations.
  count(self) -> Count

  // How many of them were hits, so that claims can say that those add up too.
  spec hit_count(self) -> Int

  // Their rate or average, or none if there aren't any.
  observed(self) -> Value?
    claim (result is none) == (@count() == 0)

  // The summary of both sets of observations.
  merged(self, other: Self) -> Self
    require @count() + other.count() <= Int.max_value()
    claim result.count() == @count() + other.count()
    claim result.hit_count() == @hit_count() + other.hit_count()

  // Whether a family could tell a weak pull from a strong one. It has one parent's children that
  // have data.
  can_show_a_difference(siblings: [Self]) -> Bool

  // Whether `log_likelihood` would take these observations to have no noise at all, if it had no
  // others to go by.
  looks_exact(self) -> Bool

  // How well a strength explains the differences between siblings. Only its changes from one
  // strength to another mean anything. Each family has one parent's children that have data, and
  // the strength is finite and above zero.
  log_likelihood(families: [List<Self>], strength: F64) -> F64

  // For each of those families, the squared distance from the center that `log_likelihood` gives it
  // to its parent's observed value, in standard errors of that center.
  squared_offsets(families: [List<Self>], strength: F64) -> List<F64>

  // The least deviation that a tree's intervals go by, if they need one and its data shows one.
  // `leaves` has each node's own data, and `all` has it pooled.
  least_deviation(leaves: [Self], all: Self) -> Deviation?

  // How much these observations vary, if intervals need that and there are enough of them to say.
  standard_deviation(self) -> F64?
    claim if @count() < 2 { result is none }

  // The interval around an estimate that came from this kind of data.
  interval(estimate: Value, worth: Worth, deviation: Deviation?, z: Quantile) -> Interval
    claim result.low <= estimate <= result.high
}
