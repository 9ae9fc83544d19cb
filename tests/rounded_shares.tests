// Shares to a number of places.

import sim
import steady { Counts, Estimate, Estimates, Evidence, Fraction, Places, Share }
import tasks
import ./helpers { node_at }
import ./samples { delivery_times, rates_of, ratings_that_agree, shops_in_two_regions }

fn fractions<E: Evidence>(estimates: Estimates<E>, name: Str, places: Places) -> List<Fraction> {
  node_at(estimates, name).shares(places).map(share => share.fraction)
}

test "shares are rounded to the places that are asked for" {
  estimates = rates_of([("a", 4, 40), ("b", 9, 60)]).estimate([:fixed(10.0)])
  expect fractions(estimates, "a", 2) == [0.80, 0.20]
  expect fractions(estimates, "b", 2) == [0.86, 0.14]
  expect fractions(estimates, "b", 4) == [0.8571, 0.1429]
  expect fractions(estimates, "b", 0) == [1, 0]
  expect estimates.root().shares(each(0..=15)).map(share => share.fraction) == [1]
}

test "shares are rounded at every level" {
  estimates = shops_in_two_regions().estimate([:fixed(100.0), :fixed(50.0)])
  expect fractions(estimates, "North/x", 2) == [0.89, 0.09, 0.02]
  expect fractions(estimates, "North/new", 2) == [0, 0.83, 0.17]
  expect fractions(estimates, "North", 2) == [0.83, 0.17]
  expect fractions(estimates, "South/z", 3) == [0.909, 0.076, 0.015]
}

test "shares are rounded at strengths of 0 and infinity" {
  tree = shops_in_two_regions()
  expect fractions(tree.estimate([:fixed(100.0), :fixed(0.0)]), "North/x", 2) == [1, 0, 0]
  expect fractions(tree.estimate([:fixed(100.0), :fixed(F64.infinity())]), "North/x", 2)
    == [0, 0.83, 0.17]
}

test "a share that rounds to 0 is still listed" {
  estimates = rates_of([("a", 50, 1000), ("tiny", 1, 2)]).estimate([:fixed(1000.0)])
  expect fractions(estimates, "tiny", 2) == [0, 1]
  expect node_at(estimates, "tiny").shares(2).map(share => share.source.name()) == ["tiny", ""]
  expect fractions(estimates, "tiny", 3) == [0.002, 0.998]
}

test "an average's shares are rounded too" {
  estimates = delivery_times().estimate([:fixed(2.0)])
  expect fractions(estimates, "a", 1) == [0.7, 0.3]
  expect fractions(estimates, "b", 1) == [0.5, 0.5]
  expect fractions(estimates, "c", 1) == [0.3, 0.7]
}

fn listed<E: Evidence>(shares: [Share<E>]) -> List<(List<Text>, Fraction)> {
  shares.map(share => (share.source.path(), share.fraction))
}

test "15 places are the same as none given" {
  estimates = shops_in_two_regions().estimate([:fixed(100.0), :fixed(50.0)])
  for node in estimates.all() { expect listed(node.shares(15)) == listed(node.shares()) }
}

test "a number of places outside 0 to 15 is refused" {
  sim.allow_panics(1)
  estimates = shops_in_two_regions().estimate([:fixed(100.0), :fixed(50.0)])
  places: Int = each(-1, 16)
  expect Places.of(places) is none
  expect tasks.isolated(() => estimates.root().shares(places).size) fails tasks.StopReport { .. }
}

test "three thirds still sum to one" {
  estimates = rates_of([("North/x", 1, 10)]).estimate([:fixed(10.0), :fixed(20.0)])
  expect fractions(estimates, "North/x", 2) == [0.33, 0.34, 0.33]
}

test "the largest share can round to 0, if it's the node's own" {
  estimates = rates_of([("N/x", 1, 49), ("S/y", 1, 49)]).estimate([:fixed(49.0), :fixed(51.0)])
  expect fractions(estimates, "N/x", 15) == [0.49, 0.255, 0.255]
  expect fractions(estimates, "N/x", 2) == [0.49, 0.25, 0.26]
  expect fractions(estimates, "N/x", 0) == [0, 1, 0]
}

test "a shop never shows more of its own than one with more sales" {
  tree = rates_of([("North/x", 1, 1001), ("South/y", 1, 1002), ("South/z", 1, 100_000)])
  estimates = tree.estimate([:fixed(1001.0), :fixed(2000.0)])
  expect fractions(estimates, "North/x", 2) == [0.33, 0.34, 0.33]
  expect fractions(estimates, "South/y", 2) == [0.33, 0.66, 0.01]
}

test "a single rating's own share stays at most a half, even at zero places" {
  estimates = ratings_that_agree().estimate()
  expect fractions(estimates, "a", 1) == [0.5, 0.5]
  expect fractions(estimates, "a", 0) == [0, 1]
}

test "asking for rounded shares changes no estimate, interval, ranking or verdict" {
  tree = shops_in_two_regions()
  (asked, untouched) = (tree.estimate(), tree.estimate())
  places = each(0, 2, 14)
  for node in asked.all() { _ = node.shares(places) }

  expect asked.all().map(results_of) == untouched.all().map(results_of)
  expect asked.ranked(2, :highest_first).map(results_of)
    == untouched.ranked(2, :highest_first).map(results_of)
  expect asked.ranked_cautiously(2, :highest_first).map(results_of)
    == untouched.ranked_cautiously(2, :highest_first).map(results_of)
}

fn results_of(node: Estimate<Counts>) -> Text {
  "{node.value()} {node.interval()} {node.verdict(0.07)} {listed(node.shares())}"
}

test "a rounded share can be printed without its trailing zeros" {
  estimates = delivery_times().estimate([:fixed(2.0)])
  expect fractions(estimates, "a", 2)[0].text().without_trailing_zeros() == "0.71"
}
