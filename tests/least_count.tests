// A ranking leaves out the nodes that have too little data.

import steady { Counts, Measurements, Order, Pull, Tree }
import ./helpers { names }
import ./samples { Name, for_each_level }

test "one return in two sales isn't ranked, even where its estimate is the highest" {
  var tree = Tree<Counts>.new()
  tree.add(["a"], Counts(1, 1000))
  tree.add(["b"], Counts(50, 1000))
  tree.add(["tiny"], Counts(1, 2))

  estimates = tree.estimate()
  expect (try estimates.get(["tiny"])).value().is_near(0.0808, 0.00005)
  expect names(estimates.ranked(1, :highest_first)) == ["b", "a"]
  expect names(estimates.ranked(1, :lowest_first)) == ["a", "b"]
  expect names(estimates.left_out(1)) == ["tiny"]

  expect names(estimates.ranked(1, :highest_first, least_count: 2)) == ["tiny", "b", "a"]
  expect estimates.left_out(1, least_count: 2).is_empty()
}

test "a shop with just enough data is ranked, and can still come first" {
  var tree = Tree<Counts>.new()
  tree.add(["a"], Counts(50, 1000))
  tree.add(["b"], Counts(50, 1000))
  tree.add(["four"], Counts(2, 4))
  tree.add(["five"], Counts(2, 5))
  tree.add(["none"], Counts(0, 0))

  estimates = tree.estimate([:fixed(10.0)])
  expect names(estimates.ranked(1, :highest_first)) == ["five", "a", "b"]
  expect names(estimates.left_out(1)) == ["four", "none"]

  expect names(estimates.ranked(1, :highest_first, 0)) == ["four", "five", "none", "a", "b"]
  expect estimates.left_out(1, 0).is_empty()

  expect estimates.ranked(1, :highest_first, 1001).is_empty()
  expect names(estimates.left_out(1, 1001)) == ["a", "b", "four", "five", "none"]
}

test "a region is ranked by all the data under it, even if none of its shops is ranked" {
  var tree = Tree<Counts>.new()
  tree.add(["North", "x"], Counts(1, 3))
  tree.add(["North", "y"], Counts(0, 3))
  tree.add(["South", "z"], Counts(2, 4))

  estimates = tree.estimate()
  expect names(estimates.ranked(1, :highest_first)) == ["North"]
  expect names(estimates.left_out(1)) == ["South"]
  expect estimates.ranked(2, :highest_first).is_empty()
  expect names(estimates.left_out(2)) == ["x", "y", "z"]
}

test "an average needs as many measurements as a rate needs trials" {
  var tree = Tree<Measurements>.new()
  tree.add(["four"], Measurements([1.0, 2.0, 3.0, 4.0]))
  tree.add(["five"], Measurements.from_summary(5, 9.0, 1.0))
  tree.add_node(["none"])
  expect names(tree.estimate().ranked(1, each(Order.all))) == ["five"]
  expect names(tree.estimate().left_out(1)) == ["four", "none"]
}

// Sizes are small, so that shops and regions often fall on each side of 5.
type Few = Int where 0 <= it <= 4
data Shop { region: Name, hits: Few, misses: Few }

test "just the nodes with at least 5 observations are ranked" (
  shops: List<Shop>,
  pulls: [Pull; 3],
) {
  var tree = Tree<Counts>.new()
  tree.add(["always"], Counts(1, 3))
  for at, shop in shops {
    tree.add([shop.region.name, "{at}"], Counts(shop.hits, shop.hits + shop.misses))
  }

  estimates = tree.estimate(for_each_level(pulls, tree.depth()))
  for node in estimates.all() {
    for order in Order.all {
      places = estimates.ranked(node.level(), order).count(ranked => ranked.path() == node.path())
      expect places == if node.evidence().trials >= 5 { 1 } else { 0 }
    }
  }
}
