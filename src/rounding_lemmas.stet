// Why there's always an ancestor's share that can be rounded the other way.

part of rounding

proof fn last_place_divides_one(places: Places) {
  claim Fraction(1).units % last_place(places) == 0
}

proof fn multiples_subtract(a: Int, b: Int, step: Int) {
  require step >= 1, a % step == 0, b % step == 0

  claim (a - b) % step == 0
  claim a == b or (a - b).abs() >= step
}

proof fn sum_of_multiples(shares: [Fraction], step: Int) {
  require step >= 1, every share in shares { share.units % step == 0 }

  claim shares.sum().units % step == 0

  last = shares.last() else return
  sum_of_multiples(shares[..shares.size - 1], step)
  multiples_subtract(0, last.units, step)
  multiples_subtract(shares[..shares.size - 1].sum().units, -last.units, step)
}

// The sum is out by a whole step or more, and the own share accounts for less than one.
proof fn some_ancestor_overshoots(
  rounded: [Fraction],
  exact: [Fraction],
  step: Int,
  is_over: Bool,
) {
  require step >= 1, rounded.size == exact.size, exact.size >= 1
  require (rounded[0].units - exact[0].units).abs() < step
  require (rounded.sum() - exact.sum()).units % step == 0
  require if is_over { rounded.sum() > exact.sum() } else { rounded.sum() < exact.sum() }

  claim any at in 1..exact.size {
    if is_over { rounded[at] > exact[at] } else { rounded[at] < exact[at] }
  }
}
