// How far rounding moves a node's shares.

part of proved

// A rounded share is less than one in its last place from the one with no places given. And an own
// share of at most a half is never rounded to more.
pub proof fn rounding_keeps_shares_close<E: Evidence>(node: Estimate<E>, places: Places) {
  claim are_close(node.shares(places), node.shares(), places)
}

spec fn are_close<E: Evidence>(rounded: [Share<E>], exact: [Share<E>], places: Int) -> Bool {
  if rounded.size != exact.size or exact.size == 0 { return false }
  if exact[0].fraction <= 0.5 and rounded[0].fraction > 0.5 { return false }
  every at, share in rounded {
    (share.fraction.units - exact[at].fraction.units).abs() < pow10(15 - places)
  }
}
