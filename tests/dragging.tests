// One huge node doesn't drag its small siblings to its own value, or make them look sure.

import math
import random { Rng }
import steady { Counts, Evidence, Measurements, Tree }
import ./helpers { holds, node_at, observed, path_of }
import ./samples { rates_of, summaries_of }
import ./simulated { draw_average, draw_beta, draw_hits, draw_normal, draw_rate }

test "beside a huge sibling, a hundred small shops stay near their own rate" {
  var tree = rates_of([("web", 30_000, 100_000), ("bad", 100, 1000), ("five", 0, 5)])
  for shop in 0..100 { tree.add(["{shop}"], Counts(1, 20)) }

  estimates = tree.estimate()
  expect estimates.strengths[0].to_fixed(2) == "2.81"
  expect 0.299 <= node_at(estimates, "web").value() <= 0.3
  for at in 0..100 {
    shop = node_at(estimates, "{at}")
    expect shop.value().to_fixed(4) == "0.0799"
      and holds(shop, 0.05)
      and shop.verdict(0.1) != :above
  }
}

test "a shop with no returns may still rank above a worse one, unless web has its own branch" {
  (web, stores, level, first) = each(("web", "", 1, "five"), ("Online/web", "Stores/", 2, "bad"))
  var tree = rates_of([(web, 30_000, 100_000), ("{stores}bad", 100, 1000), ("{stores}five", 0, 5)])
  for shop in 0..100 { tree.add(path_of("{stores}{shop}"), Counts(1, 20)) }
  expect tree.estimate().ranked(level, :highest_first)[1].name() == first
}

test "beside a huge sibling, a hundred small shops stay near their own average" {
  var tree = summaries_of([("web", 100_000, 40.0, 5.0)])
  for shop in 0..100 {
    tree.add(["{shop}"], Measurements.from_summary(5, 30.0, 5.0))
  }

  estimates = tree.estimate()
  expect estimates.strengths[0].to_fixed(3) == "0.262"
  for shop in estimates.root().children()[1..] {
    expect shop.value().to_fixed(3) == "30.495" and holds(shop, 30.0)
  }
}

// Draws many shops with one true value, beside one or two huge nodes with another. The shops are
// leaves, or regions of one leaf each.
fn expect_no_drag<E: Evidence, F>(
  edit rng: Rng,
  size: Int,
  truth: F64,
  elsewhere: F64,
  observe: fn(edit Rng, F64, Int) -> E fails F,
) {
  var tree = Tree<E>.new()
  (shops, below) = (rng.between(30, 300), List<Text>.filled(rng.below(2), "only"))
  for shop in 0..shops { tree.add(["{shop}"] + below, observe(edit rng, truth, size)) }
  for web in 0..rng.between(1, 2) {
    tree.add(["web {web}"] + below, observe(edit rng, elsewhere, 1 << rng.between(17, 50)))
  }

  estimates = tree.estimate()
  nodes = estimates.root().children()
  moved = math.sum_of(nodes[..shops], node => node.value() - observed(node))
  dragged = moved / math.sum_of(nodes[..shops], node => elsewhere - observed(node))
  expect dragged < 0.3
}

// A shop's true value is at least two of its own standard errors from the huge nodes'.
test "drawn shops that are plainly far from a huge sibling stay near their own data" {
  var rng = random.new(1)
  for _ in 0..300 {
    size = rng.between(5, 100)
    distance = (2.0 + 8.0 * rng.float().powi(2)) / F64(size).sqrt()
    expect_no_drag(
      edit rng,
      size,
      0.0,
      if rng.chance(0.5) { distance } else { -distance },
      draw_average,
    )

    (truth, elsewhere) = (rng.float().powi(2), rng.float().powi(2))
    variance = max(truth * (1.0 - truth), elsewhere * (1.0 - elsewhere)) / F64(size)
    if (truth - elsewhere).abs() >= 2.0 * variance.sqrt() {
      expect_no_drag(edit rng, size, truth, elsewhere, draw_rate)
    }
  }
}

// The percentage of small shops' intervals that hold the truth, beside nodes of 100,000 at the
// given paths. The shops' paths start with `branch`. All are drawn around 0.2, at a true strength
// of 40.
fn percent_held<E: Evidence, F>(
  huge: [Str],
  shops: Int,
  size: Int,
  around: fn(edit Rng, F64, F64) -> F64,
  observe: fn(edit Rng, F64, Int) -> E fails F,
  branch: Str = "Stores/",
) -> F64 {
  var rng = random.new(1), held = 0
  for _ in 0..1000 {
    var tree = Tree<E>.new()
    truths = List.filled_by(shops, _ => around(edit rng, 0.2, 40.0))
    for at, truth in truths {
      tree.add(path_of("{branch}{at}"), observe(edit rng, truth, size))
    }

    for name in huge {
      truth = around(edit rng, 0.2, 40.0)
      tree.add(path_of(name), observe(edit rng, truth, 100_000))
    }

    estimates = tree.estimate()
    for at, truth in truths {
      if holds(node_at(estimates, "{branch}{at}"), truth) { held += 1 }
    }
  }

  F64(held) / F64(10 * shops)
}

test "beside a huge shop, small ones' intervals still hold their true rates" {
  set_time_limit(120s)
  expect percent_held(["web"], 20, 20, draw_beta, draw_hits, branch: "") >= 85.0
}

test "one huge node doesn't make intervals too narrow, as a sibling or in its own branch" {
  set_time_limit(120s)
  web = each("Stores/web", "Online/web")
  (shops, size) = each((5, 20), (20, 5), (20, 20), (10, 200), (50, 20))
  expect percent_held([web], shops, size, draw_beta, draw_rate) >= 85.0
  expect percent_held([web], shops, size, draw_normal, draw_average) >= 85.0
}

test "beside one or two huge siblings, intervals hold the truth as often as DETAILS.md says" {
  (count, expected) = each((1, "91"), (2, "77"))
  held = percent_held(["Stores/web", "Stores/mail"][..count], 20, 20, draw_beta, draw_rate)
  expect held.to_fixed(0) == expected
}
