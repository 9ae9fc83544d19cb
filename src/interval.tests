import random

test "Wilson's interval reaches 0 or 1 exactly, if the rate does" (worth: Worth, z: Quantile) {
  expect wilson_interval(0.0, worth, z).low == 0.0 and wilson_interval(1.0, worth, z).high == 1.0
}

test "a worth that's next to nothing gives a rate the whole range" {
  interval = wilson_interval(each(0.0, 5e-324, 0.3, 1.0), each(0.0, 5e-324, 1e-200), 2.0)
  expect interval == Interval { low: 0.0, high: 1.0 }
}

test "at next to no worth, a rate's high end is exactly 1, however the rest of it rounds" {
  var rng = random.new(1)
  for _ in 0..100_000 {
    rate = rng.float() / F64(rng.between(1, 1 << rng.between(1, 60)))
    expect wilson_interval(rate, 1e-200, 2.0).high == 1.0
  }
}

// With so many trials, one hit gives the interval for a Poisson count, which is 3 ± √8 at a z of 2.
test "the ends for a very rare rate keep their digits" {
  interval = wilson_interval(1e-18, 1e18, 2.0)
  expect (interval.low * 1e18).is_near(3.0 - 8.0.sqrt(), 1e-14)
  expect (interval.high * 1e18).is_near(3.0 + 8.0.sqrt(), 1e-14)
}

fn expect_nested(estimate: F64, inner: Interval, outer: Interval) {
  expect outer.low <= inner.low <= estimate <= inner.high <= outer.high
}

// The textbook's form of Wilson's interval fails this.
test "the least drop in worth never narrows an interval" (rate: Rate, z: Quantile) {
  var worth = each(1e-3, 49.0, 1e9, 1e18)
  for _ in 0..50 {
    less = worth.nextafter(0.0)
    expect_nested(rate, wilson_interval(rate, worth, z), wilson_interval(rate, less, z))
    expect_nested(rate, normal_interval(rate, worth, 3.0, z), normal_interval(rate, less, 3.0, z))
    worth = less
  }
}
