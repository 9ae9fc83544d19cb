// The interval around each estimate.

import steady { Confidence, Estimate, Evidence, Interval, Measurements, Pull }
import ./samples {
  averages_of, delivery_times, node_at, ratings_all_of_four, ratings_that_agree,
  shops_in_two_regions, shops_large_and_small, shops_with_little_data, shops_with_one_rate,
  summarized_delivery_times,
}

fn shown(interval: Interval, places: Int = 6) -> Text {
  "{interval.low.to_fixed(places)} to {interval.high.to_fixed(places)}"
}

const endless = Interval { low: -F64.infinity(), high: F64.infinity() }

test "with no pull, a rate has Wilson's interval for its own data" {
  estimates = shops_with_little_data().estimate([:fixed(0.0)])
  expect shown(node_at(estimates, "a").interval()) == "0.038130 to 0.065314"
  expect shown(node_at(estimates, "tiny").interval()) == "0.094531 to 0.905469"
  expect shown(node_at(estimates, "zero").interval()) == "0.000000 to 0.161125"
  expect node_at(estimates, "zero").interval().low == 0.0
  expect node_at(estimates, "none").interval() == Interval { low: 0.0, high: 1.0 }
}

test "a confidence is from 0.5 to 0.9999, and any other is refused" {
  estimates = shops_with_little_data().estimate([:fixed(0.0)])
  expect shown(node_at(estimates, "tiny").interval(0.5)) == "0.284759 to 0.715241"
  expect shown(node_at(estimates, "tiny").interval(0.9999)) == "0.030082 to 0.969918"
  expect Confidence.of(each(0.49, 1.0, 95.0, F64.nan())) is none
}

test "with a pull, it goes by the estimate and its worth" {
  estimates = shops_large_and_small().estimate([:fixed(10.0)])
  expect estimates.root().children().map(shop => shown(shop.interval())) == [
    "0.038374 to 0.065477",
    "0.073710 to 0.109049",
    "0.060612 to 0.432708",
    "0.005322 to 0.226543",
    "0.150013 to 0.594988",
  ]

  expect shown(node_at(estimates, "five").interval(0.5)) == "0.124061 to 0.257877"
}

test "a region has an interval, and a shop with no data has a wider one" {
  estimates = shops_in_two_regions().estimate([:fixed(100.0), :fixed(50.0)])
  expect shown(node_at(estimates, "North").interval()) == "0.050929 to 0.091983"
  expect shown(node_at(estimates, "North/new").interval()) == "0.024255 to 0.179441"
}

test "at a supplied strength of infinity, a node has exactly its parent's interval" {
  estimates = shops_in_two_regions().estimate([:fixed(100.0), :fixed(F64.infinity())])
  north = node_at(estimates, "North")
  expect north.children().map(shop => shop.interval()) == [north.interval(); 3]

  alike = shops_with_one_rate().estimate([:fixed(F64.infinity())])
  for node in alike.all() { expect shown(node.interval()) == "0.036169 to 0.068743" }
}

test "at an estimated one, it doesn't" {
  estimates = shops_with_one_rate().estimate()
  expect shown(node_at(estimates, "new").interval()) == "0.022052 to 0.109406"
}

// The deviation that a node's interval goes by.
fn deviation<E: Evidence>(node: Estimate<E>) -> F64 {
  (node.interval().high - node.value()) * node.worth().sqrt() / 1.959_963_984_540_054
}

test "averages have the same deviations, whether they came as values or as a summary" {
  estimates = each(delivery_times(), summarized_delivery_times()).estimate([:fixed(2.0)])
  for at, variance in [384.0 / 7.0, 10.0, 9.6, 384.0 / 7.0] {
    expect deviation(estimates.all()[at]).is_near(variance.sqrt(), 1e-12)
  }

  expect estimates.all().map(node => shown(node.interval(), 4))
    == ["27.8676 to 38.1324", "29.8609 to 34.7105", "34.2795 to 40.7205", "19.6140 to 37.7194"]
}

test "the whole tree's comes from the leaves that have data, at any level" {
  tree = averages_of([("a/x", [1.0, 3.0]), ("a/y", [50.0]), ("a/z", []), ("b", [0.0, 4.0, 8.0])])
  expect deviation(node_at(tree.estimate(), "a/x"))
    .is_near(((2.0 + 2.0 * 16.0) / 3.0).sqrt(), 1e-12)
}

test "the root may be the only leaf" {
  var tree = averages_of([])
  tree.add([], Measurements([2.0, 4.0, 6.0]))
  expect deviation(tree.estimate().root()).is_near(2.0, 1e-12)
}

test "if no leaf has values that differ, it's that of all the values" {
  estimates = ratings_that_agree().estimate()
  expect deviation(estimates.root()).to_fixed(6) == "1.253566"
  expect shown(node_at(estimates, "a").interval(), 4) == "2.3330 to 5.9527"
  expect shown(node_at(estimates, "c").interval(), 4) == "1.8174 to 4.3254"
}

test "if no two values differ, no interval has ends" {
  tree = each(
    ratings_all_of_four(),
    averages_of([("a", [0.1, 0.1, 0.1]), ("b", [0.1]), ("c", [])]),
    averages_of([("a", [4.0])]),
  )

  for node in tree.estimate([each(Pull.estimated, :fixed(2.0))]).all() {
    expect node.interval() == endless
  }
}

test "nor has that of an average that's worth nothing" {
  estimates = averages_of([("a", [1.0, 2.0]), ("new", [])]).estimate([:fixed(0.0)])
  expect node_at(estimates, "new").interval() == endless
}

test "a tiny deviation isn't lost among a huge number of equal values" {
  var tree = averages_of([("a", [-1e-155, 1e-155])])
  tree.add(["b"], Measurements.from_summary(1 << 60, 0.0, 0.0))
  expect (deviation(tree.estimate().root()) * 2.0.powi(30) * 1e155).is_near(2.0.sqrt(), 1e-9)
}
