// A ranking leaves out the nodes that have too little data.

import steady { Counts, Estimate, Evidence, Tree }

fn names<E: Evidence>(nodes: [Estimate<E>]) -> List<Text> { nodes.map(node => Text(node.name())) }

test "one return in two sales isn't ranked, even where its estimate is the highest" {
  var tree = Tree<Counts>.new()
  tree.add(["a"], Counts(1, 1000))
  tree.add(["b"], Counts(50, 1000))
  tree.add(["tiny"], Counts(1, 2))

  estimates = tree.estimate()
  expect (try estimates.get(["tiny"])).value().is_near(0.0808, 0.00005)
  expect names(estimates.ranked(1, :highest_first)) == ["b", "a"]
  expect names(estimates.ranked(1, :lowest_first)) == ["a", "b"]
}
