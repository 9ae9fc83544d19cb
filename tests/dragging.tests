// One huge node doesn't drag its small siblings to its own value, or make them look sure.

import random
import steady { Counts, Estimate, Evidence, Measurements, Tree }
import ./samples { node_at, rates_of, summaries_of }
import ./simulated { draw_beta, draw_hits }

fn holds<E: Evidence>(node: Estimate<E>, truth: F64) -> Bool {
  node.interval().low <= truth <= node.interval().high
}

test "a hundred small shops stay near their own rate" {
  var tree = rates_of([("web", 30_000, 100_000), ("bad", 100, 1000), ("five", 0, 5)])
  for shop in 0..100 { tree.add(["{shop}"], Counts(1, 20)) }

  estimates = tree.estimate()
  expect 0.299 <= node_at(estimates, "web").value() <= 0.3
  for at in 0..100 {
    shop = node_at(estimates, "{at}")
    expect shop.value() < 0.12 and holds(shop, 0.05) and shop.verdict(0.1) != :above
  }
}

test "and near their own average" {
  var tree = summaries_of([("web", 100_000, 40.0, 5.0)])
  for shop in 0..100 {
    tree.add(["{shop}"], Measurements.from_summary(5, 30.0, 5.0))
  }

  for shop in tree.estimate().root().children()[1..] {
    expect shop.value() < 32.0 and holds(shop, 30.0)
  }
}

test "beside a huge shop, small ones' intervals still hold their true rates" {
  set_time_limit(120s)
  var rng = random.new(1), held = 0
  for _ in 0..1000 {
    var tree = Tree<Counts>.new()
    truths = List.filled_by(21, _ => draw_beta(edit rng, 0.2, 40.0))
    for at, truth in truths {
      tree.add(["{at}"], draw_hits(edit rng, truth, if at == 20 { 100_000 } else { 20 }))
    }

    for at, shop in tree.estimate().root().children()[..20] {
      if holds(shop, truths[at]) { held += 1 }
    }
  }

  expect F64(held) / 20_000.0 >= 0.85
}
