// The largest and oddest data that a tree accepts.

import steady { Counts, Estimates, Evidence, Measurements, Tree }

fn expect_rules<E: Evidence>(estimates: Estimates<E>) {
  for node in estimates.all() {
    expect node.shares().sum(share => share.fraction) == 1
    parent = node.parent() else continue
    observed = node.observed() else parent.value()
    expect min(observed, parent.value()) <= node.value() <= max(observed, parent.value())
  }
}

const counts = [0, 1, 2, 1000, 1 << 53, (1 << 61) - 1]
const values = [-1e100, -1.0, 0.0, 5e-324, 1e-160, 0.1, 1e100]

type CountIndex = Int where 0 <= it < counts.size
type ValueIndex = Int where 0 <= it < values.size

test "strengths can be estimated from extreme counts" (leaves: [(CountIndex, CountIndex); 3]) {
  var tree = Tree<Counts>.new()
  tree.add(["0", "always"], Counts(0, 1))
  for at, (a, b) in leaves {
    tree.add(["{at % 2}", "{at}"], Counts(counts[min(a, b)], counts[max(a, b)]))
  }

  expect_rules(tree.estimate())
}

test "strengths can be estimated from extreme measurements" (
  leaves: [(CountIndex, ValueIndex, ValueIndex); 3],
) {
  var tree = Tree<Measurements>.new()
  tree.add(["0", "always"], Measurements([0.0]))
  for at, (count, mean, deviation) in leaves {
    summary = Measurements.from_summary(counts[count], values[mean], values[deviation].abs())
    tree.add(["{at % 2}", "{at}"], summary)
  }

  expect_rules(tree.estimate())
}

test "a huge node doesn't stop its small siblings from differing" {
  var tree = Tree<Counts>.new()
  tree.add(["huge"], Counts(1 << 60, 1 << 62))
  for shop in 0..20 { tree.add(["{shop}"], Counts(15 + 20 * (shop % 2), 100)) }
  expect 10.0 < tree.estimate().strengths[0] < 40.0
}

test "a very deep tree doesn't run out of stack" {
  path = List<Text>.filled(20_000, "down")
  var tree = Tree<Counts>.new()
  tree.add(["up"], Counts(0, 2))
  tree.add(path, Counts(2, 2))

  estimates = tree.estimate(List.filled(path.size, :fixed(2.0)))
  deepest = try estimates.get(path)
  expect deepest.path() == path and deepest.value().is_near(1.0, 1e-15)
  expect deepest.shares().sum(share => share.fraction) == 1
}
