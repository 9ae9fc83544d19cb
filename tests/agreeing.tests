// Values that agree within every node of a level can't say how much values really vary, so an
// estimated strength there is at least 1.

import steady { Estimates, Measurements, Tree }

fn expect_values(estimates: Estimates<Measurements>, level: Int, expected: [F64]) {
  nodes = estimates.all().filter(node => node.level() == level)
  expect nodes.size == expected.size
  for at, node in nodes { expect node.value().is_near(expected[at], 1e-14) }
}

test "a single rating is pulled toward the others, even if each product's ratings agree" {
  var tree = Tree<Measurements>.new()
  tree.add(["a"], Measurements([5.0]))
  tree.add(["b"], Measurements([4.0, 4.0]))
  tree.add(["c"], Measurements([3.0, 3.0, 3.0]))
  tree.add(["d"], Measurements([1.0]))

  estimates = tree.estimate()
  expect estimates.strengths == [1.0]
  expect_values(estimates, 0, [23.0 / 7.0])
  expect_values(estimates, 1, [29.0 / 7.0, 79.0 / 21.0, 43.0 / 14.0, 15.0 / 7.0])
  expect estimates.root().children().map(product => product.shares()[0].fraction)
    == [0.5, 0.666_666_666_666_667, 0.75, 0.5]

  expect_values(tree.estimate([:fixed(0.0)]), 1, [5.0, 4.0, 3.0, 1.0])
}
