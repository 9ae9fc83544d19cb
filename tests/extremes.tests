// The largest and oddest data that a tree accepts.

import steady { Counts, Estimates, Evidence, Measurements, Pull, Tree }

fn expect_rules<E: Evidence>(estimates: Estimates<E>) {
  for node in estimates.all() {
    expect node.shares().sum(share => share.fraction) == 1
    for places in [0, 2, 14] { expect node.shares(places).sum(share => share.fraction) == 1 }
    expect node.interval().low <= node.value() <= node.interval().high
    parent = node.parent() else continue
    if node.observed() is none {
      expect node.interval().low <= parent.interval().low
      expect node.interval().high >= parent.interval().high
    }

    observed = node.observed() else parent.value()
    expect min(observed, parent.value()) <= node.value() <= max(observed, parent.value())
  }
}

const counts = [0, 1, 2, 1000, 1 << 53, (1 << 61) - 1]
const values = [-1e100, -1.0, 0.0, 5e-324, 1e-160, 0.1, 1e100]
const strengths = [-0.0, 5e-324, 1e-300, 1.0, 1e18, 1e300, F64.max_value(), F64.infinity()]

type CountIndex = Int where 0 <= it < counts.size
type ValueIndex = Int where 0 <= it < values.size

// Besides these leaves, the tree has a node with no data under one that has some, and under one
// that has none.
fn extreme_tree<E: Evidence>(always: E, leaves: [E]) -> Tree<E> {
  var tree = Tree<E>.new()
  tree.add(["0", "always"], always)
  for at, leaf in leaves { tree.add(["{at % 2}", "{at}"], leaf) }
  tree.add_node(["0", "new"])
  tree.add_node(["new", "new"])
  tree
}

type ExtremeCounts = (CountIndex, CountIndex)
type ExtremeSummary = (CountIndex, ValueIndex, ValueIndex)

fn extreme_rates(always: Counts, leaves: [ExtremeCounts]) -> Tree<Counts> {
  extreme_tree(always, leaves.map(((a, b)) => Counts(counts[min(a, b)], counts[max(a, b)])))
}

fn extreme_averages(leaves: [ExtremeSummary]) -> Tree<Measurements> {
  summaries = leaves.map(((count, mean, deviation)) => {
    Measurements.from_summary(counts[count], values[mean], values[deviation].abs())
  })

  extreme_tree(Measurements([0.0]), summaries)
}

test "strengths can be estimated from extreme counts" (leaves: [ExtremeCounts; 3]) {
  expect_rules(extreme_rates(Counts(0, 1), leaves).estimate())
}

test "strengths can be estimated from extreme measurements" (leaves: [ExtremeSummary; 3]) {
  expect_rules(extreme_averages(leaves).estimate())
}

type StrengthIndex = Int where 0 <= it < strengths.size

fn extreme_pull(index: StrengthIndex?) -> Pull {
  if index is some(at) { :fixed(strengths[at]) } else { :estimated }
}

test "a rate's interval keeps the rules at extreme counts and strengths" (
  leaves: [ExtremeCounts; 3],
  pulls: [StrengthIndex?; 2],
) {
  estimates = extreme_rates(Counts(each(0, 1), 1), leaves).estimate(pulls.map(extreme_pull))
  expect_rules(estimates)
  confidence = each(0.5, 0.9999)
  for node in estimates.all() {
    interval = node.interval(confidence)
    expect 0.0 <= interval.low <= interval.high <= 1.0
  }
}

test "an average's interval keeps the rules at extreme counts, values and strengths" (
  leaves: [ExtremeSummary; 3],
  pulls: [StrengthIndex?; 2],
) {
  expect_rules(extreme_averages(leaves).estimate(pulls.map(extreme_pull)))
}

test "a huge node doesn't stop its small siblings from differing" {
  var tree = Tree<Counts>.new()
  tree.add(["huge"], Counts(1 << 60, 1 << 62))
  for shop in 0..20 { tree.add(["{shop}"], Counts(15 + 20 * (shop % 2), 100)) }
  expect 10.0 < tree.estimate().strengths[0] < 40.0
}

test "a very deep tree doesn't run out of stack" {
  path = List<Text>.filled(20_000, "down")
  var tree = Tree<Counts>.new()
  tree.add(["up"], Counts(0, 2))
  tree.add(path, Counts(2, 2))

  estimates = tree.estimate(List.filled(path.size, :fixed(2.0)))
  deepest = try estimates.get(path)
  expect deepest.path() == path and deepest.value().is_near(1.0, 1e-15)
  expect deepest.shares().sum(share => share.fraction) == 1
}

// Each ancestor has a share of about 0.00004, so nearly every nearest value is 0.
test "thousands of tiny shares are rounded, and still sum to one" {
  path = List<Text>.filled(20_000, "down")
  var tree = Tree<Counts>.new()
  tree.add(path, Counts(1, 2))

  estimates = tree.estimate(List.filled(path.size, :fixed(50_000.0)))
  deepest = try estimates.get(path)
  (exact, rounded) = (deepest.shares(), deepest.shares(4))
  expect rounded.sum(share => share.fraction) == 1
  expect rounded.count(share => share.fraction == 0.0001) > 5000
  for at, share in rounded { expect (share.fraction - exact[at].fraction).abs() < 0.0001 }
}
