// How much of an estimate came from the node itself, and from each ancestor.

part of estimates

// How much of an estimate came from the observed value of `source`.
pub data Share<E: Evidence> { source: Estimate<E>, fraction: Fraction }

// Returns the share of the node itself, and then of each ancestor up to the root. The estimate is
// the average of their observed values, weighted by these shares. They sum to one at any number of
// places, so an ancestor's is sometimes rounded away from its nearest value.
pub fn Estimate.shares(self, places: Places = all_places) -> List<Share<E>> {
  claim terminates
  claim @is_split_into(result)
  claim if places == 15 { are_weighted(result[..@level()]) }
  claim every at, exact in @exact_shares() {
    is_rounding_of(result[at].fraction, exact.fraction, last_place(places))
  }

  claim result[0].fraction.units == nearest_units(@exact_shares()[0].fraction, last_place(places))
  claim are_nearest_if_possible(
    result.map(share => share.fraction),
    @exact_shares().map(share => share.fraction),
    last_place(places),
  )

  shares = @exact_shares()
  if places == all_places { return shares }

  fractions = round_shares(shares.map(share => share.fraction), places)
  List.filled_by(shares.size, at => Share { source: shares[at].source, fraction: fractions[at] })
}

fn Estimate.exact_shares(self) -> List<Share<E>> {
  claim terminates
  claim @is_split_into(result)
  claim are_weighted(result[..@level()])

  var shares = List<Share<E>>(), source = self, rest: Fraction = 1
  while source.parent() is some(parent) {
    decreases source.id
    invariant source.is_from(@estimates) and shares.size + source.level() == @level()
    invariant 0 <= rest <= 1 and rest == 1 - shares.sum(share => share.fraction)
    invariant are_weighted(shares)

    weight = own_weight(source.evidence().count(), @estimates.strengths[source.level() - 1])
    fraction = part_of(rest, weight)
    shares.push(Share { source, fraction })
    rest -= fraction
    source = parent
  }

  shares.push(Share { source, fraction: rest })
  shares
}

// The claims above are written in terms of these definitions, which are never compiled.

// What holds of a node's shares, at any number of places.
spec fn Estimate.is_split_into(self, shares: [Share<E>]) -> Bool {
  shares.size == @level() + 1
    and @are_sources_of(shares)
    and shares.sum(share => share.fraction) == 1
    and every share in shares { share.fraction >= 0 }
    and every share in shares {
      if share.source.evidence().count() == 0 { share.fraction == 0 }
    }
}

// Whether the shares' sources are this node, and then its ancestors in order.
spec fn Estimate.are_sources_of(self, shares: [Share<E>]) -> Bool {
  every at, share in shares {
    share.source.is_from(@estimates) and share.source.id == @source_after(shares[..at])
  }
}

spec fn Estimate.source_after(self, shares: [Share<E>]) -> Int {
  last = shares.last() else return @id
  last.source.estimates.hierarchy.nodes[last.source.id].parent
}

// Whether each source has its own weight's part of what the sources before it left.
spec fn are_weighted<E: Evidence>(shares: [Share<E>]) -> Bool {
  every at, share in shares {
    is_part_of(
      share.fraction,
      1 - shares[..at].sum(it => it.fraction),
      own_weight(share.source.evidence().count(), share.source.strength()),
    )
  }
}
