// Some families can't show whether siblings really differ, so they have no say in a strength.

import steady { Counts, Measurements, Tree }

test "large shops that are alone in their regions don't make other shops tie" {
  var tree = Tree<Counts>.new()
  tree.add(["North", "Leeds"], Counts(5, 100))
  tree.add(["North", "York"], Counts(25, 100))
  before = tree.estimate().strengths[1]

  tree.add(["Online", "Web"], Counts(15_000, 100_000))
  tree.add(["Catalog", "Mail"], Counts(15_000, 100_000))
  estimates = tree.estimate()
  expect estimates.strengths[1] == before
  expect estimates.ranked(2, :highest_first)[0].name() == "York"
}

test "tiny shops that are alone in their regions don't weaken the pull on others" {
  var tree = Tree<Counts>.new()
  tree.add(["North", "Leeds"], Counts(50, 1000))
  tree.add(["North", "York"], Counts(90, 1000))
  tree.add(["North", "Whitby"], Counts(1, 2))
  before = tree.estimate().strengths[1]

  for island in 0..3 { tree.add(["Island {island}", "Kiosk"], Counts(0, 1)) }
  expect tree.estimate().strengths[1] == before
}

// A number of observations, from 1 to about a billion.
type Magnitude = Int where 0 <= it <= 30

// Each of these would look the same at any strength.
type Uninformative =
  | only_child(Magnitude, Magnitude)
  | no_hits(List<Magnitude>)
  | no_misses(List<Magnitude>)
  | single_trials(List<Bool>)

fn Uninformative.shops(self) -> List<Counts> {
  match self {
    :only_child(a, b) => [Counts(1 << min(a, b), 1 << max(a, b))]
    :no_hits(sizes) => sizes.map(size => Counts(0, 1 << size))
    :no_misses(sizes) => sizes.map(size => Counts(1 << size, 1 << size))
    :single_trials(trials) => trials.map(is_hit => Counts(if is_hit { 1 } else { 0 }, 1))
  }
}

// The search finds a strength to within 0.1%.
fn expect_same(a: F64, b: F64) { expect a == b or (a / b).is_near(1.0, 0.002) }

test "no family of rates that can't show a difference changes a strength" (
  shops: [(u8, u8); 4],
  others: List<Uninformative>,
) {
  var tree = Tree<Counts>.new()
  for at, (hits, misses) in shops {
    tree.add(["North", "{at}"], Counts(hits, Int(hits) + misses + 1))
  }

  before = tree.estimate().strengths[1]
  for region, family in others {
    for at, shop in family.shops() { tree.add(["{region}", "{at}"], shop) }
    tree.add_node(["{region}", "not open yet"])
  }

  expect_same(tree.estimate().strengths[1], before)
}

// They do show how much values vary within a shop. Each value after a shop's first says as much
// about that, whichever shop it's in.
test "only children's measurements change a strength just by how much they vary" (
  shops: [(u8, i8); 4],
  others: List<(Magnitude, i8)>,
) {
  var apart = Tree<Measurements>.new()
  for at, (count, mean) in shops {
    apart.add(["North", "{at}"], Measurements.from_summary(Int(count) + 1, F64(mean), 20.0))
  }

  var together = copy apart, later_values = 0
  for region, (size, mean) in others {
    apart.add(["{region}", "only"], Measurements.from_summary(1 << size, F64(mean), 30.0))
    later_values += (1 << size) - 1
  }

  together.add(["South", "only"], Measurements.from_summary(1 + later_values, 0.0, 30.0))
  expect_same(apart.estimate().strengths[1], together.estimate().strengths[1])
}
