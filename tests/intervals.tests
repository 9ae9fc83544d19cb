// The interval around each estimate.

import steady { Confidence, Interval }
import ./helpers { endless, node_at, shown }
import ./samples {
  averages_of, shops_in_two_regions, shops_large_and_small, shops_with_little_data,
  shops_with_one_rate,
}

test "with no pull, a rate has Wilson's interval for its own data" {
  estimates = shops_with_little_data().estimate([:fixed(0.0)])
  expect shown(node_at(estimates, "a").interval()) == "0.038130 to 0.065314"
  expect shown(node_at(estimates, "tiny").interval()) == "0.094531 to 0.905469"
  expect shown(node_at(estimates, "zero").interval()) == "0.000000 to 0.161125"
  expect node_at(estimates, "zero").interval().low == 0.0
  expect node_at(estimates, "none").interval() == Interval { low: 0.0, high: 1.0 }
}

test "a confidence is from 0.5 to 0.9999, and any other is refused" {
  estimates = shops_with_little_data().estimate([:fixed(0.0)])
  expect shown(node_at(estimates, "tiny").interval(0.5)) == "0.284759 to 0.715241"
  expect shown(node_at(estimates, "tiny").interval(0.9999)) == "0.030082 to 0.969918"
  expect Confidence.of(each(0.49, 1.0, 95.0, F64.nan())) is none
}

test "with a pull, a rate's interval goes by the estimate and its worth" {
  estimates = shops_large_and_small().estimate([:fixed(10.0)])
  expect estimates.root().children().map(shop => shown(shop.interval())) == [
    "0.038374 to 0.065477",
    "0.073710 to 0.109049",
    "0.060612 to 0.432708",
    "0.005322 to 0.226543",
    "0.150013 to 0.594988",
  ]

  expect shown(node_at(estimates, "five").interval(0.5)) == "0.124061 to 0.257877"
}

test "a region has an interval, and a shop with no data has a wider one" {
  estimates = shops_in_two_regions().estimate([:fixed(100.0), :fixed(50.0)])
  expect shown(node_at(estimates, "North").interval()) == "0.050929 to 0.091983"
  expect shown(node_at(estimates, "North/new").interval()) == "0.024255 to 0.179441"
}

test "at a supplied strength of infinity, a node has exactly its parent's interval" {
  estimates = shops_in_two_regions().estimate([:fixed(100.0), :fixed(F64.infinity())])
  north = node_at(estimates, "North")
  expect north.children().map(shop => shop.interval()) == [north.interval(); 3]

  alike = shops_with_one_rate().estimate([:fixed(F64.infinity())])
  for node in alike.all() { expect shown(node.interval()) == "0.036169 to 0.068743" }
}

test "at an estimated strength of infinity, an empty node's interval goes by the cap" {
  estimates = shops_with_one_rate().estimate()
  expect shown(node_at(estimates, "new").interval()) == "0.022052 to 0.109406"
}

test "the interval of an average that's worth nothing has no ends" {
  estimates = averages_of([("a", [1.0, 2.0]), ("new", [])]).estimate([:fixed(0.0)])
  expect node_at(estimates, "new").interval() == endless
}
