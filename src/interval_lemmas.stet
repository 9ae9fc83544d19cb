// Why rounding never gives a smaller worth, or a larger deviation, a narrower interval.

part of interval

pub proof fn less_worth_never_narrows_a_rate(rate: Rate, less: Worth, more: Worth, z: Quantile) {
  require less <= more

  claim if wilson_interval(rate, less, z) returns outer
      and wilson_interval(rate, more, z) returns inner {
    outer.covers(inner)
  }

  if less > 0.0 and noise_of(less, z) returns louder and noise_of(more, z) returns quieter {
    leeway_grows(rate, quieter, louder)
    ends_move_out(rate, leeway_of(rate, quieter), leeway_of(rate, louder))
  }
}

proof fn leeway_grows(rate: Rate, less: Positive, more: Positive) {
  require less <= more

  claim leeway_of(rate, less) returns _ and leeway_of(rate, more) returns _
  claim leeway_of(rate, less) <= leeway_of(rate, more)

  variance = 2.0 * rate * (1.0 - rate)
  prove 0.0 <= variance <= 2.0
  prove 0.0 < less + variance <= more + variance
  prove 0.0 <= less * (less + variance) <= more * (less + variance) <= more * (more + variance)
  prove 0.0 <= (less * (less + variance)).sqrt() <= (more * (more + variance)).sqrt()
  (near, far) = ((less * (less + variance)).sqrt(), (more * (more + variance)).sqrt())
  prove 0.0 < less + near
  prove less + near <= more + near
  prove more + near <= more + far
}

proof fn ends_move_out(rate: Rate, less: Positive, more: Positive) {
  require less <= more

  claim low_end(rate, more) <= low_end(rate, less)
  claim if high_end(rate, less) returns near and high_end(rate, more) returns far { near <= far }

  if rate > 0.0 {
    prove 0.0 <= less / rate <= more / rate
    prove 1.0 <= 1.0 + less / rate <= 1.0 + more / rate
    prove rate / (1.0 + more / rate) <= rate / (1.0 + less / rate)
  }

  rest = 1.0 - rate
  prove 0.0 <= rest <= 1.0
  prove 0.0 <= rest / more <= rest / less
  prove 1.0 <= 1.0 + rest / more <= 1.0 + rest / less
  prove 0.0 <= rest / (1.0 + rest / less) <= rest / (1.0 + rest / more) <= 1.0
  prove rate + rest / (1.0 + rest / less) <= rate + rest / (1.0 + rest / more)
}

pub proof fn less_worth_never_narrows_an_average(
  average: Value,
  less: Worth,
  more: Worth,
  deviation: Deviation?,
  z: Quantile,
) {
  require less <= more

  claim normal_interval(average, less, deviation, z)
    .covers(normal_interval(average, more, deviation, z))

  if deviation is some(known) and less > 0.0 {
    prove 0.0 < less.sqrt() <= more.sqrt()
    prove 0.0 <= known / more.sqrt() <= known / less.sqrt()
    prove 0.0 <= z * (known / more.sqrt()) <= z * (known / less.sqrt())
  }
}

pub proof fn more_deviation_never_narrows(
  average: Value,
  worth: Worth,
  less: Deviation,
  more: Deviation?,
  z: Quantile,
) {
  require less <= (more else F64.infinity())

  claim normal_interval(average, worth, more, z).covers(normal_interval(average, worth, less, z))

  if worth > 0.0 {
    prove 0.0 < worth.sqrt()
    prove 0.0 <= z * (less / worth.sqrt())
    if more is some(known) {
      prove 0.0 <= less / worth.sqrt() <= known / worth.sqrt()
      prove 0.0 <= z * (less / worth.sqrt()) <= z * (known / worth.sqrt())
    }
  }
}
