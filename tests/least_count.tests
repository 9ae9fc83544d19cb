// A ranking leaves out the nodes that have too little data.

import steady { Counts, Estimate, Evidence, Order, Pull, Tree }
import ./samples { Name, for_each_level }

fn names<E: Evidence>(nodes: [Estimate<E>]) -> List<Text> { nodes.map(node => Text(node.name())) }

test "one return in two sales isn't ranked, even where its estimate is the highest" {
  var tree = Tree<Counts>.new()
  tree.add(["a"], Counts(1, 1000))
  tree.add(["b"], Counts(50, 1000))
  tree.add(["tiny"], Counts(1, 2))

  estimates = tree.estimate()
  expect (try estimates.get(["tiny"])).value().is_near(0.0808, 0.00005)
  expect names(estimates.ranked(1, :highest_first)) == ["b", "a"]
  expect names(estimates.ranked(1, :lowest_first)) == ["a", "b"]
}

// Sizes are small, so that shops and regions often fall on each side of 5.
type Few = Int where 0 <= it <= 4
data Shop { region: Name, hits: Few, misses: Few }

test "just the nodes with at least 5 observations are ranked" (
  shops: List<Shop>,
  pulls: [Pull; 3],
) {
  var tree = Tree<Counts>.new()
  tree.add(["always"], Counts(1, 3))
  for at, shop in shops {
    tree.add([shop.region.name, "{at}"], Counts(shop.hits, shop.hits + shop.misses))
  }

  estimates = tree.estimate(for_each_level(pulls, tree.depth()))
  for node in estimates.all() {
    for order in Order.all {
      places = estimates.ranked(node.level(), order).count(ranked => ranked.path() == node.path())
      expect places == if node.evidence().trials >= 5 { 1 } else { 0 }
    }
  }
}
