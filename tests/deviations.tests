// The deviation in an average's interval is never less than the node's own values show.

import steady { Estimate, Interval, Measurements, Pull, Tree }
import ./samples { averages_of, node_at, summaries_of }

fn shown(node: Estimate<Measurements>) -> Text {
  "{node.interval().low.to_fixed(3)} to {node.interval().high.to_fixed(3)}"
}

test "a shop whose values vary widely has a wide interval, and its steady siblings don't" {
  var tree = summaries_of([("a", 1000, 30.0, 1.0), ("b", 1000, 32.0, 1.0)])
  tree.add(["c"], Measurements([5.0, 65.0, 10.0, 70.0, 25.0]))
  tree.add_node(["new"])

  estimates = tree.estimate([:fixed(1.0)])
  varied = node_at(estimates, "c")
  expect varied.value().to_fixed(3) == "34.335" and shown(varied) == "9.834 to 58.836"
  expect varied.verdict(31.0) == :unclear
  expect shown(node_at(estimates, "a")) == "29.896 to 30.106"
  expect shown(estimates.root()) == "30.923 to 31.096"
  expect shown(node_at(estimates, "new")) == "27.135 to 34.885"

  expect node_at(tree.estimate(), "c").verdict(31.0) == :unclear
}

test "one leaf with two values doesn't set the deviation for those with one" {
  var tree = Tree<Measurements>.new()
  for leaf in 0..400 {
    tree.add(["{leaf}"], Measurements([if leaf < 200 { 25.0 } else { 35.0 }]))
  }

  tree.add(["pair"], Measurements([30.0, 31.0]))

  estimates = tree.estimate([:fixed(10.0)])
  expect shown(estimates.root()) == "29.514 to 30.491"
  expect estimates.root().verdict(29.8) == :unclear
  expect shown(node_at(estimates, "0")) == "26.563 to 32.532"
  expect shown(node_at(estimates, "pair")) == "29.681 to 30.490"
  expect tree.estimate().root().interval() == estimates.root().interval()
}

test "a node with under two values has the deviation of its nearest ancestor with more" {
  estimates = averages_of([
    ("North/a", [10.0, 12.0, 14.0]),
    ("North/b", [30.0, 32.0, 34.0]),
    ("South/c", [20.0]),
    ("North/new", []),
    ("South/new", []),
  ]).estimate([:fixed(2.0); 2])

  (name, used, ends) = each(
    ("North/a", "2.000", "14.127 to 17.816"),
    ("North/new", "11.100", "4.608 to 39.250"),
    ("South/c", "10.161", "6.544 to 34.979"),
    ("South/new", "10.161", "2.284 to 40.002"),
  )

  node = node_at(estimates, name)
  deviation = (node.interval().high - node.value()) * node.worth().sqrt() / 1.959_963_984_540_054
  expect deviation.to_fixed(3) == used and shown(node) == ends
}

test "where no two values differ, a node's own deviation of 0 gives no interval ends" {
  tree = averages_of([("a", [3.0, 3.0]), ("b", [3.0]), ("new", [])])
  for node in tree.estimate([:fixed(2.0)]).all() {
    expect node.interval() == Interval { low: -F64.infinity(), high: F64.infinity() }
  }
}
