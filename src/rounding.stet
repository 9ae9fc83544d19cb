// Rounds a node's shares to fewer places, so that they still sum to one.

import ./blending { Fraction }

// A number of decimal places, up to all that a Fraction has.
pub type Places = Int where 0 <= it <= all_places

pub const all_places = 15

// `exact` has the node's own share, and then its ancestors'. Each is rounded to the nearest value,
// with a half going to the even digit. If those don't sum to one, just enough of the ancestors'
// shares are rounded the other way, starting with the one that was nearest to that.
pub fn round_shares(exact: [Fraction], places: Places) -> List<Fraction> {
  step = 10.pow(all_places - places)
  var rounded = exact.map(share => share.div(step, :half_even) * step)
  var excess = rounded.sum() - 1
  if excess == 0 { return rounded }

  // The own share is left alone, or a node could show more of its own than one with more data.
  direction = excess.units.sign()
  overshoots = List.filled_by(exact.size, at => (rounded[at] - exact[at]).units * direction)
  var ancestors = List.filled_by(exact.size - 1, at => at + 1)
  ancestors.sort_by(at => -overshoots[at])

  correction = Fraction.units(step * direction)
  for at in ancestors {
    if excess == 0 { break }
    rounded[at] -= correction
    excess -= correction
  }

  rounded
}
