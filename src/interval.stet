// The range that a true rate or average probably lies in.
//
// Each formula here is in a form whose rounding never puts the estimate outside its interval, and
// never gives a smaller worth a narrower one.

part interval_lemmas

import ./confidence { Quantile }
import ./deviation { Deviation }
import ./evidence { Value }
import ./worth { Worth }

pub data Interval { low: F64, high: F64 }

pub type Rate = F64 where 0.0 <= it <= 1.0

// Wilson's score interval, for a rate that was seen in `worth` trials.
pub fn wilson_interval(rate: Rate, worth: Worth, z: Quantile) -> Interval {
  claim 0.0 <= result.low <= rate <= result.high <= 1.0

  if worth == 0.0 { return Interval { low: 0.0, high: 1.0 } }

  // The ends are the two solutions of (end - rate)² = 2 * noise * end * (1 - end).
  leeway = leeway_of(rate, noise_of(worth, z))
  Interval { low: low_end(rate, leeway), high: high_end(rate, leeway) }
}

type Positive = F64 where it > 0.0

fn noise_of(worth: Worth, z: Quantile) -> Positive { 0.5 * z * z / worth }

// The more leeway there is, the further both ends are from the rate.
fn leeway_of(rate: Rate, noise: Positive) -> Positive {
  noise + (noise * (noise + 2.0 * rate * (1.0 - rate))).sqrt()
}

fn low_end(rate: Rate, leeway: Positive) -> F64 {
  claim 0.0 <= result <= rate

  if rate == 0.0 { 0.0 } else { rate / (1.0 + leeway / rate) }
}

// `rate + rest` always rounds to exactly 1, so this never passes it. The prover can't follow that
// rounding, so the result's range is checked.
fn high_end(rate: Rate, leeway: Positive) -> Rate {
  claim result >= rate

  rest = 1.0 - rate
  rate + rest / (1.0 + rest / leeway)
}

// The interval for an average of `worth` values. If nothing shows how much they vary, it has no
// ends.
pub fn normal_interval(
  average: Value,
  worth: Worth,
  deviation: Deviation?,
  z: Quantile,
) -> Interval {
  claim result.low <= average <= result.high

  margin = if deviation is some(known) and worth > 0.0 {
    z * (known / worth.sqrt())
  } else {
    F64.infinity()
  }

  Interval { low: average - margin, high: average + margin }
}

pub spec fn Interval.covers(self, other: Interval) -> Bool {
  @low <= other.low and other.high <= @high
}
