// How likely a node's hits and misses are, if its true rate was drawn from a beta distribution.

import math { tau }

// Numbers of observations, which needn't be whole.
pub data Outcomes { hits: F64, misses: F64 }

// A beta distribution, as the observations that it's worth. Siblings share one, so the part of the
// likelihood that depends only on it is worked out once.
pub type Beta { prior: Outcomes, remainder: F64 }

// Both numbers have to be above zero.
pub fn Beta.new(prior: Outcomes) -> Beta { Beta { prior, remainder: prior.beta_remainder() } }

// Returns the log of the chance of `seen`, relative to the best chance that any rate gives it.
//
// The textbook formula subtracts log-gammas, which for large counts are so much bigger than the
// answer that rounding swamps it. Here their large parts have been canceled by Stirling's formula,
// which leaves a test of whether `seen` and `prior` have the same rate, and some small remainders.
pub fn Beta.log_likelihood(self, seen: Outcomes) -> F64 {
  both = Outcomes { hits: seen.hits + @prior.hits, misses: seen.misses + @prior.misses }
  both.beta_remainder() - @remainder - seen.distance_to(both) - @prior.distance_to(both)
}

fn Outcomes.total(self) -> F64 { @hits + @misses }

// Half the G-test statistic for these outcomes, against the rate of `other`.
pub fn Outcomes.distance_to(self, other: Outcomes) -> F64 {
  scale = @total() / other.total()
  deviance(@hits, other.hits * scale) + deviance(@misses, other.misses * scale)
}

fn deviance(seen: F64, expected: F64) -> F64 {
  if seen == 0.0 { return expected }

  // log1p keeps the precision of a ratio near 1, and ln that of a ratio near 0.
  excess = seen - expected
  log_ratio = if seen > expected / 2.0 {
    (excess / expected).log1p()
  } else {
    (seen / expected).ln()
  }

  seen * log_ratio - excess
}

fn Outcomes.beta_remainder(self) -> F64 {
  gamma_remainder(@hits) + gamma_remainder(@misses) - gamma_remainder(@total())
}

// Returns ln Γ(x) - (x ln x - x). From 16 on, Stirling's series has that to within 1e-11.
fn gamma_remainder(x: F64) -> F64 {
  if x < 16.0 { return x.ln_gamma() - x * x.ln() + x }

  inverse = 1.0 / x
  square = inverse * inverse
  0.5 * (tau * inverse).ln() + inverse * (1.0 / 12.0 - square * (1.0 / 360.0 - square / 1260.0))
}
