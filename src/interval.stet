// The range that a true rate or average probably lies in.
//
// Each formula here is in a form whose rounding never puts the estimate outside its interval, and
// never gives a smaller worth a narrower one.

import ./confidence { Quantile }
import ./evidence { Value }
import ./worth { Worth }

pub data Interval { low: F64, high: F64 }

pub type Rate = F64 where 0.0 <= it <= 1.0

// Wilson's score interval, for a rate that was seen in `worth` trials.
pub fn wilson_interval(rate: Rate, worth: Worth, z: Quantile) -> Interval {
  if worth == 0.0 { return Interval { low: 0.0, high: 1.0 } }

  // The ends are the two solutions of (end - rate)² = noise * end * (1 - end).
  noise = z * z / worth
  rest = 1.0 - rate
  spread = (noise + (noise * (noise + 4.0 * rate * rest)).sqrt()) / 2.0
  Interval {
    low: if rate == 0.0 { 0.0 } else { rate / (1.0 + spread / rate) },
    high: if rest == 0.0 { 1.0 } else { rate + rest / (1.0 + rest / spread) },
  }
}

// How much single values vary.
pub type Deviation = F64 where 0.0 < it <= F64.max_value()

// The interval for an average of `worth` values. If nothing shows how much they vary, it has no
// ends.
pub fn normal_interval(
  average: Value,
  worth: Worth,
  deviation: Deviation?,
  z: Quantile,
) -> Interval {
  margin = if deviation is some(known) and worth > 0.0 {
    z * (known / worth.sqrt())
  } else {
    F64.infinity()
  }

  Interval { low: average - margin, high: average + margin }
}
