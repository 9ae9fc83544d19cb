// A node that plainly differs keeps its own data, however large its siblings are.

import steady { Counts, Estimates, Evidence }
import ./samples { node_at, rates_of, summaries_of }

fn expect_first<E: Evidence>(estimates: Estimates<E>, name: Str) {
  expect estimates.ranked(1, :highest_first)[0].name() == name
  expect estimates.ranked_cautiously(1, :highest_first)[0].name() == name
}

// Each of the shop's siblings has 5%, in one of these numbers of trials.
const siblings: List<List<Int>> = [
  [10_000],
  [1_000_000],
  [1_000_000_000],
  [1_000_000, 1_000_000],
  [1_000_000_000, 1_000_000_000],
]

fn beside(sizes: [Int], hits: Int, trials: Int) -> Estimates<Counts> {
  var tree = rates_of([("shop", hits, trials)])
  for at, size in sizes { tree.add(["web {at}"], Counts(size / 20, size)) }
  tree.estimate()
}

test "a shop with a high rate stays high beside huge siblings" {
  estimates = beside(siblings[each(0..siblings.size)], 19, 100)
  shop = node_at(estimates, "shop")
  expect 0.12 <= shop.value() <= 0.19 and shop.verdict(0.06) == :above
  expect_first(estimates, "shop")
}

test "and one with a low rate stays low" {
  estimates = beside(siblings[each(0..siblings.size)], 0, 200)
  shop = node_at(estimates, "shop")
  expect shop.value() < 0.02 and shop.verdict(0.04) == :below
}

test "so does a shop's average" {
  size = each(1000, 1_000_000, 1_000_000_000)
  estimates = summaries_of([("web", size, 30.0, 5.0), ("shop", 25, 35.0, 5.0)]).estimate()
  shop = node_at(estimates, "shop")
  expect 33.0 <= shop.value() <= 35.0 and shop.verdict(31.0) == :above
  expect_first(estimates, "shop")
}

test "and a small region's rate" {
  var tree = rates_of([("Online/a", 25_000, 500_000), ("Online/b", 25_000, 500_000)])
  for at, hits in [4, 4, 4, 4, 3] { tree.add(["Stores", "{at}"], Counts(hits, 20)) }

  estimates = tree.estimate()
  stores = node_at(estimates, "Stores")
  for node in [stores] + stores.children() {
    expect node.value() > 0.12 and node.verdict(0.06) != :below
  }
}
