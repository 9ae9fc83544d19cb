// The deviation in an average's interval, which is never less than the node's own values show, or
// than the least deviation.

import steady { Estimate, Evidence, Measurements, Pull, Tree }
import ./helpers { endless, node_at, shown }
import ./samples {
  averages_of, delivery_times, ratings_all_of_four, ratings_that_agree, summaries_of,
  summarized_delivery_times,
}

// The deviation that a node's interval goes by.
fn deviation<E: Evidence>(node: Estimate<E>) -> F64 {
  (node.interval().high - node.value()) * node.worth().sqrt() / 1.959_963_984_540_054
}

test "a shop whose values vary widely has a wide interval, and its steady siblings don't" {
  var tree = summaries_of([("a", 1000, 30.0, 1.0), ("b", 1000, 32.0, 1.0)])
  tree.add(["c"], Measurements([5.0, 65.0, 10.0, 70.0, 25.0]))
  tree.add_node(["new"])

  estimates = tree.estimate([:fixed(1.0)])
  varied = node_at(estimates, "c")
  expect varied.value().to_fixed(3) == "34.335" and shown(varied.interval(), 3) == "9.834 to 58.836"
  expect varied.verdict(31.0) == :unclear
  expect shown(node_at(estimates, "a").interval(), 3) == "29.896 to 30.106"
  expect shown(estimates.root().interval(), 3) == "30.923 to 31.096"
  expect shown(node_at(estimates, "new").interval(), 3) == "27.135 to 34.885"

  expect node_at(tree.estimate(), "c").verdict(31.0) == :unclear
}

test "one leaf with two values doesn't set the deviation for those with one" {
  var tree = Tree<Measurements>.new()
  for leaf in 0..400 {
    tree.add(["{leaf}"], Measurements([if leaf < 200 { 25.0 } else { 35.0 }]))
  }

  tree.add(["pair"], Measurements([30.0, 31.0]))

  estimates = tree.estimate([:fixed(10.0)])
  expect shown(estimates.root().interval(), 3) == "29.514 to 30.491"
  expect estimates.root().verdict(29.8) == :unclear
  expect shown(node_at(estimates, "0").interval(), 3) == "26.563 to 32.532"
  expect shown(node_at(estimates, "pair").interval(), 3) == "29.681 to 30.490"
  expect tree.estimate().root().interval() == estimates.root().interval()
}

test "a node with under two values has the deviation of its nearest ancestor with more" {
  estimates = averages_of([
    ("North/a", [10.0, 12.0, 14.0]),
    ("North/b", [30.0, 32.0, 34.0]),
    ("South/c", [20.0]),
    ("North/new", []),
    ("South/new", []),
  ]).estimate([:fixed(2.0); 2])

  (name, used, ends) = each(
    ("North/a", "2.000", "14.127 to 17.816"),
    ("North/new", "11.100", "4.608 to 39.250"),
    ("South/c", "10.161", "6.544 to 34.979"),
    ("South/new", "10.161", "2.284 to 40.002"),
  )

  node = node_at(estimates, name)
  expect deviation(node).to_fixed(3) == used and shown(node.interval(), 3) == ends
}

test "where no two values differ, a node's standard deviation of 0 gives no interval ends" {
  tree = averages_of([("a", [3.0, 3.0]), ("b", [3.0]), ("new", [])])
  for node in tree.estimate([:fixed(2.0)]).all() { expect node.interval() == endless }
}

test "averages have the same deviations, whether they came as values or as a summary" {
  estimates = each(delivery_times(), summarized_delivery_times()).estimate([:fixed(2.0)])
  for at, variance in [384.0 / 7.0, 10.0, 9.6, 384.0 / 7.0] {
    expect deviation(estimates.all()[at]).is_near(variance.sqrt(), 1e-12)
  }

  expect estimates.all().map(node => shown(node.interval(), 4))
    == ["27.8676 to 38.1324", "29.8609 to 34.7105", "34.2795 to 40.7205", "19.6140 to 37.7194"]
}

test "the least deviation comes from the leaves that have data, at any level" {
  tree = averages_of([("a/x", [1.0, 3.0]), ("a/y", [50.0]), ("a/z", []), ("b", [0.0, 4.0, 8.0])])
  expect deviation(node_at(tree.estimate(), "a/x"))
    .is_near(((2.0 + 2.0 * 16.0) / 3.0).sqrt(), 1e-12)
}

test "a root that's the only leaf has its standard deviation as its deviation" {
  var tree = averages_of([])
  tree.add([], Measurements([2.0, 4.0, 6.0]))
  expect deviation(tree.estimate().root()).is_near(2.0, 1e-12)
}

test "if no leaf has values that differ, the least deviation is that of all the values" {
  estimates = ratings_that_agree().estimate()
  expect deviation(estimates.root()).to_fixed(6) == "1.253566"
  expect shown(node_at(estimates, "a").interval(), 4) == "2.3330 to 5.9527"
  expect shown(node_at(estimates, "c").interval(), 4) == "1.8174 to 4.3254"
}

test "if no two values differ, no interval has ends" {
  tree = each(
    ratings_all_of_four(),
    averages_of([("a", [0.1, 0.1, 0.1]), ("b", [0.1]), ("c", [])]),
    averages_of([("a", [4.0])]),
  )

  for node in tree.estimate([each(Pull.estimated, :fixed(2.0))]).all() {
    expect node.interval() == endless
  }
}

test "a tiny deviation isn't lost among a huge number of equal values" {
  var tree = averages_of([("a", [-1e-155, 1e-155])])
  tree.add(["b"], Measurements.from_summary(1 << 60, 0.0, 0.0))
  expect (deviation(tree.estimate().root()) * 2.0.powi(30) * 1e155).is_near(2.0.sqrt(), 1e-9)
}
