// How sure an interval is meant to be.

import math { pi }

pub type Confidence = F64 where 0.5 <= it <= 0.9999

// A number of standard deviations. Those of a Confidence are from 0.67 to 3.89.
pub type Quantile = F64 where 0.5 <= it <= 4.0

// Returns the distance from the mean that has this much of a normal distribution within it.
pub fn normal_quantile(confidence: Confidence) -> Quantile {
  // This is Newton's method for ln(erfc(x)) = ln(1 - confidence). That curve is concave, and the
  // first guess is too high, so no step overshoots.
  log_of_tails = (1.0 - confidence).ln()
  var x = (-log_of_tails).sqrt()
  for _ in 0..5 {
    tails = x.erfc()
    density = 2.0 / pi.sqrt() * (-x * x).exp()
    x += (tails.ln() - log_of_tails) * tails / density
  }

  2.0.sqrt() * x
}
