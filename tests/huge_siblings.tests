// A node that plainly differs keeps its own data, however large its siblings are.

import random
import steady { Counts, Estimates, Evidence, Measurements, Tree }
import ./helpers { node_at, observed, path_of }
import ./samples { rates_of, summaries_of }

fn expect_first<E: Evidence>(estimates: Estimates<E>, name: Str) {
  expect estimates.ranked(1, :highest_first)[0].name() == name
  expect estimates.ranked_cautiously(1, :highest_first)[0].name() == name
}

// Each of the shop's siblings has 5%, in one of these numbers of trials.
const siblings: List<List<Int>> = [
  [10_000],
  [1_000_000],
  [1_000_000_000],
  [1_000_000, 1_000_000],
  [1_000_000_000, 1_000_000_000],
]

fn beside(sizes: [Int], hits: Int, trials: Int) -> Estimates<Counts> {
  var tree = rates_of([("shop", hits, trials)])
  for at, size in sizes { tree.add(["web {at}"], Counts(size / 20, size)) }
  tree.estimate()
}

test "a shop with a high rate stays high beside huge siblings" {
  estimates = beside(siblings[each(0..siblings.size)], 19, 100)
  shop = node_at(estimates, "shop")
  expect 0.12 <= shop.value() <= 0.19 and shop.verdict(0.06) == :above
  expect_first(estimates, "shop")
}

test "a second huge sibling that agrees pulls a shop only a little harder" {
  (count, strength, rate) = each((1, "34.8", "0.1539"), (2, "46.1", "0.1458"))
  estimates = beside(List.filled(count, 1_000_000), 19, 100)
  expect estimates.strengths[0].to_fixed(1) == strength
  expect node_at(estimates, "shop").value().to_fixed(4) == rate
}

test "a shop with a low rate stays low beside huge siblings" {
  estimates = beside(siblings[each(0..siblings.size)], 0, 200)
  shop = node_at(estimates, "shop")
  expect shop.value() < 0.02 and shop.verdict(0.04) == :below
}

test "a shop with a high average stays high beside a huge sibling" {
  size = each(1000, 1_000_000, 1_000_000_000)
  estimates = summaries_of([("web", size, 30.0, 5.0), ("shop", 25, 35.0, 5.0)]).estimate()
  shop = node_at(estimates, "shop")
  expect 33.0 <= shop.value() <= 35.0 and shop.verdict(31.0) == :above
  expect_first(estimates, "shop")
}

test "a small region with a high rate stays high beside a huge one" {
  var tree = rates_of([("Online/a", 25_000, 500_000), ("Online/b", 25_000, 500_000)])
  for at, hits in [4, 4, 4, 4, 3] { tree.add(["Stores", "{at}"], Counts(hits, 20)) }

  estimates = tree.estimate()
  stores = node_at(estimates, "Stores")
  for node in [stores] + stores.children() {
    expect node.value() > 0.12 and node.verdict(0.06) != :below
  }
}

// Puts a small node beside a large one, whose data is multiplied more and more times. They're
// leaves under the root, leaves in one region, or regions of one leaf each.
fn expect_order_kept<E: Evidence, F>(small: E, large: fn(Int) -> E fails F) {
  for (above, below) in [("", ""), ("North/", ""), ("", "/only")] {
    var settled: F64? = none
    for times in [1, 2, 3, 10, 1000, 1_000_000, 1_000_000_000_000] {
      var tree = Tree<E>.new()
      tree.add(path_of("{above}small{below}"), small)
      tree.add(path_of("{above}large{below}"), large(times))
      estimates = tree.estimate()
      (shop, web) = (node_at(estimates, "{above}small"), node_at(estimates, "{above}large"))
      part_kept = (shop.value() - web.value()) / (observed(shop) - observed(web))
      expect part_kept > 0.25

      // By now more of the large node's data says nothing new, unless it has yet to see a hit.
      if times < 1000 or observed(web) == 0.0 { continue }
      expect part_kept.is_near(settled else part_kept, 0.02)
      settled = part_kept
    }
  }
}

// This is about the square of how many standard errors apart two rates are.
fn g_statistic(a: Counts, b: Counts) -> F64 {
  2.0 * (log_chance(a) + log_chance(b) - log_chance(a.merged(b)))
}

fn log_chance(counts: Counts) -> F64 {
  var total = 0.0
  for part in [counts.hits, counts.trials - counts.hits] {
    if part > 0 { total += F64(part) * (F64(part) / F64(counts.trials)).ln() }
  }

  total
}

test "rates that are 3 standard errors apart stay apart, however much data the larger gets" {
  var rng = random.new(1), tried = 0
  while tried < 300 {
    size = rng.between(5, 1 << rng.between(3, 14))
    larger = size * rng.between(1, 4)
    rate = rng.float().powi(4)
    hits = (rate * F64(larger)).to_int_clamped(0, larger)
    error = 8.0 * rng.normal() * (rate * F64(size) + 1.0).sqrt()
    small = Counts((rate * F64(size) + error).to_int_clamped(0, size), size)
    if g_statistic(small, Counts(hits, larger)) < 9.0 { continue }

    expect_order_kept(small, times => Counts(hits * times, larger * times))
    tried += 1
  }
}

test "averages that are 3 standard errors apart stay apart, however much data the larger gets" {
  var rng = random.new(1)
  for _ in 0..300 {
    size = rng.between(5, 1 << rng.between(3, 14))
    larger = size * rng.between(1, 4)
    errors = (3.0 + 10.0 * rng.float().powi(4)) * if rng.chance(0.5) { 1.0 } else { -1.0 }
    mean = 30.0 + errors * 5.0 * (1.0 / F64(size) + 1.0 / F64(larger)).sqrt()
    small = Measurements.from_summary(size, mean, 5.0)
    expect_order_kept(small, times => Measurements.from_summary(larger * times, 30.0, 5.0))
  }
}

test "a shop stands out from two huge siblings with a tiny one beside it too" {
  var tree = rates_of([("a", 50_000, 1_000_000), ("b", 50_000, 1_000_000), ("shop", 19, 100)])
  tree.add(["tiny"], Counts(each(0, 1), 2))
  expect node_at(tree.estimate(), "shop").value() > 0.12
}

test "one small shop may still be pulled in by many large siblings that agree" {
  expect node_at(beside([1_000_000; 4], 19, 100), "shop").value() > 0.12
  expect node_at(beside([1_000_000; 5], 19, 100), "shop").verdict(0.06) == :below
  expect node_at(beside([1_000_000; 2], 13, 100), "shop").verdict(0.06) == :below
}

test "a tiny shop that plainly differs isn't pulled in by just one large sibling" {
  expect node_at(beside([each(1000, 1 << 62)], 4, 4), "shop").value() > 0.5
}
