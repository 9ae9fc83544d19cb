// Rounds a node's shares to fewer places, so that they still sum to one.

part rounding_lemmas

import ./blending { Fraction }

// A number of decimal places, up to all that a Fraction has.
pub type Places = Int where 0 <= it <= all_places

pub const all_places = 15

// `exact` has the node's own share, and then its ancestors'. Each is rounded to the nearest value,
// with a half going to the even digit. If those don't sum to one, just enough of the ancestors'
// shares are rounded the other way, starting with the one that was nearest to that.
pub fn round_shares(exact: [Fraction], places: Places) -> List<Fraction> {
  proved require exact.sum() == 1

  claim terminates
  claim result.size == exact.size and result.sum() == 1
  claim every at, share in result { is_rounding_of(share, exact[at], last_place(places)) }
  claim result[0].units == nearest_units(exact[0], last_place(places))
  claim are_nearest_if_possible(result, exact, last_place(places))

  step = 10.pow(all_places - places)
  prove step == last_place(places) by { cases places }
  proof last_place_divides_one(places)
  var rounded = exact.map(share => nearest(share, step))
  prove rounded.sum().units == exact.sum(share => nearest_units(share, step))
  restore_sum(edit rounded, exact, step)
  rounded
}

// `step` is one in the last place, in a Fraction's units.
fn nearest(share: Fraction, step: Int) -> Fraction {
  proved require step >= 1
  claim result.units == nearest_units(share, step) and is_rounding_of(result, share, step)

  share.div(step, :half_even) * step
}

// The own share is left alone, or a node could show more of its own than one with more data.
fn restore_sum(edit rounded: List<Fraction>, exact: [Fraction], step: Int) {
  proved require step >= 1 and exact.sum() == 1 and exact.sum().units % step == 0
  proved require rounded.size == exact.size
  proved require every at, share in rounded { is_rounding_of(share, exact[at], step) }

  claim terminates
  claim rounded.size == exact.size and rounded.sum() == 1 and rounded[0] == (old rounded)[0]
  claim every at, share in rounded { is_rounding_of(share, exact[at], step) }
  claim if (old rounded).sum() == 1 { rounded == old rounded }

  var excess = rounded.sum() - 1
  if excess == 0 { return }

  is_over = excess > 0
  correction = Fraction.units(if is_over { step } else { -step })
  overshoots = List.filled_by(exact.size, at => overshoot(rounded[at], exact[at], is_over))
  ancestors = largest_first(overshoots)
  proof sum_of_multiples(rounded, step)
  proof multiples_subtract(rounded.sum().units, exact.sum().units, step)
  for done, at in ancestors {
    invariant rounded.size == exact.size and rounded[0] == (old rounded)[0]
    invariant excess == rounded.sum() - 1 and excess.units % step == 0
    invariant if is_over { excess >= 0 } else { excess <= 0 }
    invariant every i, share in rounded { is_rounding_of(share, exact[i], step) }
    invariant every i in done..ancestors.size {
      rounded[ancestors[i]] == (old rounded)[ancestors[i]]
    }

    invariant every i in 0..done {
      overshoot(rounded[ancestors[i]], exact[ancestors[i]], is_over) <= 0
    }

    if excess == 0 { return }
    proof some_ancestor_overshoots(rounded, exact, step, is_over)
    prove overshoots[at] > 0
    proof multiples_subtract(rounded[at].units, correction.units, step)
    proof multiples_subtract(excess.units, correction.units, step)
    rounded[at] -= correction
    excess -= correction
  }

  proof if excess != 0 { some_ancestor_overshoots(rounded, exact, step, is_over) }
}

// How far a share's rounding moved it toward the side of one that the sum is on.
fn overshoot(rounded: Fraction, exact: Fraction, is_over: Bool) -> Fraction {
  if is_over { rounded - exact } else { exact - rounded }
}

// Returns every position but the first, in order of their overshoots.
fn largest_first(overshoots: [Fraction]) -> List<Int> {
  proved require overshoots.size >= 1

  claim terminates
  claim every at in result { 1 <= at < overshoots.size }
  claim every at in 1..overshoots.size { result.has(at) }
  claim every later in 0..result.size {
    every earlier in 0..later {
      result[earlier] != result[later] and overshoots[result[earlier]] >= overshoots[result[later]]
    }
  }

  var positions = List.filled_by(overshoots.size - 1, at => at + 1)
  prove every at in 1..overshoots.size { positions[at - 1] == at }
  positions.sort_by(at => -overshoots[at])
  positions
}

// DETAILS.md's rules, written apart from the code. These are never compiled.

// One in the last place, in a Fraction's units.
pub spec fn last_place(places: Int) -> Int { pow10(15 - places) }

pub spec fn is_rounding_of(rounded: Fraction, exact: Fraction, step: Int) -> Bool {
  step >= 1 and rounded.units % step == 0 and (rounded.units - exact.units).abs() < step
}

// A half goes to the even digit.
pub spec fn nearest_units(exact: Fraction, step: Int) -> Int {
  if step < 1 { return exact.units }
  (steps, rest) = (exact.units.floor_div(step), exact.units.floor_mod(step))
  if 2 * rest < step or (2 * rest == step and steps % 2 == 0) {
    steps * step
  } else {
    (steps + 1) * step
  }
}

// Whether each share has its nearest value, unless those don't sum to one.
pub spec fn are_nearest_if_possible(rounded: [Fraction], exact: [Fraction], step: Int) -> Bool {
  exact.sum(share => nearest_units(share, step)) != Fraction(1).units
    or (rounded.size == exact.size
      and every at, share in rounded { share.units == nearest_units(exact[at], step) })
}
