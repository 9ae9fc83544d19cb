// Evidence for a rate.

import math
import ./beta_binomial { Beta, Outcomes }
import ./confidence { Quantile }
import ./deviation { Deviation }
import ./evidence { Count, Evidence, Value }
import ./interval { Interval, wilson_interval }
import ./worth { Worth }

// How often something happened, out of the times that it could have, such as returns out of sales.
pub type Counts { pub readonly hits: Count, pub readonly trials: Count } where hits <= trials

pub Counts is Equal

pub data InvalidCounts { hits: Int, trials: Int }

InvalidCounts is Shown {
  fn text(self) -> LogLine { "there can't be {@hits} hits in {@trials} trials" }
}

pub fn Counts.new(hits: Int, trials: Int) -> Counts fails InvalidCounts {
  claim succeeds == (0 <= hits <= trials)
  claim if succeeds { result.hits == hits and result.trials == trials }

  if not 0 <= hits <= trials { fail InvalidCounts { hits, trials } }
  Counts { hits, trials }
}

pub Counts is Evidence {
  fn empty() -> Counts { Counts { hits: 0, trials: 0 } }

  fn count(self) -> Count { @trials }

  spec fn hit_count(self) -> Int { @hits }

  fn observed(self) -> Value? {
    if @trials == 0 { none } else { F64(@hits) / F64(@trials) }
  }

  fn merged(self, other: Counts) -> Counts {
    Counts { hits: @hits + other.hits, trials: @trials + other.trials }
  }

  // Single trials can't, since each is all hits or all misses whatever its true rate is.
  fn can_show_a_difference(siblings: [Counts]) -> Bool {
    siblings.size > 1
      and siblings.any(it => it.hits > 0)
      and siblings.any(it => it.hits < it.trials)
      and siblings.any(it => it.trials > 1)
  }

  // A rate's noise follows from its number of trials, even if they all agree.
  fn looks_exact(self) -> Bool { false }

  fn log_likelihood(families: [List<Counts>], strength: F64) -> F64 {
    math.sum_of(families, siblings => family_log_likelihood(siblings, strength))
  }

  fn squared_offsets(families: [List<Counts>], strength: F64) -> List<F64> {
    families.map(siblings => {
      var parent = Counts.empty()
      for sibling in siblings { parent = parent.merged(sibling) }

      // The center is known as well as it would be from `strength + 1` times these outcomes.
      2.0 * (strength + 1.0) * weighted_outcomes(siblings, strength).distance_to(parent.outcomes())
    })
  }

  // How much trials vary follows from their rate.
  fn least_deviation(_leaves: [Counts], _all: Counts) -> Deviation? { none }

  fn standard_deviation(self) -> F64? { none }

  fn interval(estimate: Value, worth: Worth, _deviation: Deviation?, z: Quantile) -> Interval {
    wilson_interval(estimate, worth, z)
  }
}

// The siblings' true rates are taken to come from one beta distribution. A normal approximation
// would be cheaper, but if hits are rare, it takes one hit in two trials for a huge difference, and
// weakens the pull on just the nodes that need it.
fn family_log_likelihood(siblings: [Counts], strength: F64) -> F64 {
  if not Counts.can_show_a_difference(siblings) { return 0.0 }

  Outcomes { hits, misses } = weighted_outcomes(siblings, strength)
  weight = hits + misses
  beta = Beta(Outcomes { hits: strength * hits / weight, misses: strength * misses / weight })
  fit = math.sum_of(siblings, sibling => beta.log_likelihood(sibling.outcomes()))

  // That mean came from the siblings, so they're closer to it than to the true one. This is Cox and
  // Reid's correction, without which small families would be pulled too hard.
  fit - 0.5 * (weight * (strength + 1.0)).ln()
}

// The distribution's mean is the rate of these, which weight each sibling by how well it's known.
fn weighted_outcomes(siblings: [Counts], strength: F64) -> Outcomes {
  var hits = 0.0, misses = 0.0
  for sibling in siblings {
    weight_of_trial = 1.0 / (F64(sibling.trials) + strength)
    hits += sibling.outcomes().hits * weight_of_trial
    misses += sibling.outcomes().misses * weight_of_trial
  }

  Outcomes { hits, misses }
}

fn Counts.outcomes(self) -> Outcomes { Outcomes { hits: F64(@hits), misses: F64(@trials - @hits) } }
