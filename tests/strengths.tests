// Estimated strengths, tried on made-up data whose true rates and averages are known.

import steady { Counts, Measurements, Order, Pull, Tree }
import ./samples { shops }
import ./simulated { drawn_averages, drawn_rates, median, squared_error }

const shops_only: [Pull; 2] = [:fixed(0.0), :estimated]

// Returns the strength that's estimated for shops whose rates were drawn with the given one.
fn recovered_strength(strength: F64, regions: Int, shops_in_each: Int) -> F64 {
  drawn_rates(1, strength, regions, shops_in_each).estimate().strengths[1]
}

test "the strength behind some rates is recovered, from small or large families" {
  (strength, regions, shops_in_each) = each((3.0, 4, 300), (40.0, 4, 300), (40.0, 600, 2))
  expect recovered_strength(strength, regions, shops_in_each).is_near(strength, 0.25 * strength)
}

// Such rates crowd near zero, and two of them can't tell a low mean from a wide spread. Even
// integrating over each pair's mean comes out a third or more too strong here.
test "for pairs of very unlike rates, the estimated pull errs on the strong side" {
  expect 3.0 <= recovered_strength(3.0, 600, 2) <= 6.0
}

test "the strength behind some averages is recovered, and the estimates beat the raw ones" {
  (regions, shops_in_each) = each((4, 300), (600, 2))
  strength = each(0.5, 20.0)
  (tree, truths) = drawn_averages(2, strength, regions, shops_in_each)
  estimates = tree.estimate()
  expect estimates.strengths[1].is_near(strength, 0.25 * strength)
  expect squared_error(estimates, 2, truths)
    < squared_error(tree.estimate([:fixed(0.0); 2]), 2, truths)
}

// One draw says little, so these are the rows of DETAILS.md's table, each on 100 draws. The ranges
// were chosen from 1,000 other draws.
fn expect_spread<F>(typical: F64, low: F64, high: F64, ratio_for_seed: fn(Int) -> F64 fails F) {
  ratios = List.filled_by(100, ratio_for_seed)
  expect median(ratios).is_near(typical, 0.06)
  expect ratios.count(ratio => low <= ratio <= high) >= 90
}

test "over many draws of rates, estimated strengths spread as DETAILS.md says" {
  set_time_limit(120s)
  (regions, shops_in_each, strength, typical, low, high) = each(
    (4, 300, 3.0, 1.0, 0.85, 1.15),
    (4, 300, 40.0, 1.0, 0.85, 1.2),
    (600, 2, 3.0, 1.55, 1.3, 1.9),
    (600, 2, 40.0, 1.2, 0.9, 1.6),
  )

  expect_spread(typical, low, high, seed => {
    drawn_rates(seed, strength, regions, shops_in_each).estimate(shops_only).strengths[1] / strength
  })
}

test "over many draws of averages, estimated strengths spread as DETAILS.md says" {
  set_time_limit(120s)
  (regions, shops_in_each, strength, low, high) = each(
    (4, 300, 0.5, 0.85, 1.15),
    (4, 300, 20.0, 0.8, 1.25),
    (600, 2, 0.5, 0.85, 1.2),
    (600, 2, 20.0, 0.7, 1.6),
  )

  expect_spread(1.0, low, high, seed => {
    (tree, _) = drawn_averages(seed, strength, regions, shops_in_each)
    tree.estimate(shops_only).strengths[1] / strength
  })
}

test "with only 20 shops, an estimated strength is often out by a factor of two" {
  ratios = List.filled_by(100, seed => drawn_rates(seed, 40.0, 4, 5).estimate().strengths[1] / 40.0)
  expect 25 <= ratios.count(ratio => not 0.5 <= ratio <= 2.0) <= 50
}

test "the unit of measurement doesn't change a strength" {
  (scale, offset) = each((1.0, 1e6), (1e-90, 0.0), (-1e90, 0.0))
  var plain = Tree<Measurements>.new(), scaled = Tree<Measurements>.new()
  for (name, value) in [("a", 1.0), ("a", 3.0), ("b", 8.0), ("b", 9.0), ("b", 7.0), ("c", 14.0)] {
    plain.add([name], Measurements([value]))
    scaled.add([name], Measurements([value * scale + offset]))
  }

  expected = plain.estimate().strengths[0]
  expect scaled.estimate().strengths[0].is_near(expected, expected / 1000.0)
}

test "one level's strength can be supplied while another's is estimated" {
  strengths = shops().estimate([:estimated, :fixed(6.0)]).strengths
  expect strengths == [shops().estimate().strengths[0], 6.0]
}

test "a tree that's only a root has no strengths" {
  var tree = Tree<Counts>.new()
  tree.add([], Counts(1, 4))
  estimates = tree.estimate()
  expect estimates.strengths.is_empty() and estimates.root().value() == 0.25
}

// The large shops suit an infinite strength, but a weak one suits all the shops together better.
test "small shops that plainly differ from large ones don't tie with them" {
  var rates = Tree<Counts>.new(), averages = Tree<Measurements>.new()
  for region in 0..10 {
    rates.add(["{region}", "large"], Counts(448, 5000))
    rates.add(["{region}", "small"], Counts(3, 10))

    for shop in 0..4 {
      averages.add(["{region}", "large {shop}"], Measurements.from_summary(5000, 0.0, 10.0))
    }

    averages.add(["{region}", "small"], Measurements.from_summary(10, -18.0, 10.0))
  }

  expect rates.estimate().strengths[1].is_near(15.0, 1.0)
  expect averages.estimate().strengths[1].is_near(2.1, 0.1)
}

test "pairs of rare rates are pulled about three times too hard" {
  ratios = List.filled_by(21, seed => {
    drawn_rates(seed, 200.0, 600, 2, rarity: 250.0).estimate(shops_only).strengths[1] / 200.0
  })

  expect median(ratios).is_near(3.0, 0.5)
}

test "one wild measurement in a tiny shop takes away nearly all of its level's pull" {
  (slowest, strength, worst) = each((45.0, 41.0, "2"), (100.0, 0.4, "tiny"))
  var tree = Tree<Measurements>.new()
  for shop in 0..10 {
    tree.add(["{shop}"], Measurements.from_summary(1000, 30.0 + F64(shop % 3), 5.0))
  }

  tree.add(["tiny"], Measurements([30.0, slowest]))
  estimates = tree.estimate()
  expect estimates.strengths[0].is_near(strength, 0.05 * strength)
  expect estimates.ranked(1, :highest_first, least_count: 0)[0].name() == worst
}

test "one wild measurement in a large shop makes the pull infinite, so its whole level ties" {
  var tree = Tree<Measurements>.new()
  for shop in 0..10 {
    tree.add(["s{shop}"], Measurements.from_summary(1000, 26.0 + F64(shop), 5.0))
  }

  expect tree.estimate().strengths[0].to_fixed(2) == "3.35"

  tree.add(["s0"], Measurements([99_999.0]))
  estimates = tree.estimate()
  expect estimates.strengths == [F64.infinity()]
  expect estimates.root().children().all(shop => shop.value().to_fixed(3) == "40.496")
  expect estimates.ranked(1, each(Order.all))[0].name() == "s0"
}

test "a few ratings that never vary within a shop get a strength of 1" {
  var tree = Tree<Measurements>.new()
  for stars in [1.0, 4.0, 5.0] { tree.add(["{stars}"], Measurements([stars, stars])) }
  expect tree.estimate().strengths[0] == 1.0
}

test "measurements that are too close for their differences to be squared look alike" {
  var tree = Tree<Measurements>.new()
  tree.add(["a"], Measurements([1e-170, 2e-170]))
  tree.add(["b"], Measurements([8e-170, 9e-170]))
  estimates = tree.estimate()
  expect estimates.strengths[0] == F64.infinity()
  expect estimates.root().evidence().standard_deviation() == 0.0
}
