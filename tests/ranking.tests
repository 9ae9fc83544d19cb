import steady { Counts, Measurements, Order, Tree }
import ./helpers { names }
import ./samples { shops }

test "a level is ranked by its estimates, and a tie goes to the node with more data" {
  estimates = shops().estimate([:fixed(24.0), :fixed(14.0)])
  expect names(estimates.ranked(1, :highest_first, least_count: 0)) == ["South", "West", "North"]
  expect names(estimates.ranked(2, :lowest_first, least_count: 0))
    == ["Leeds", "Whitby", "Bath", "Rye", "Hove"]
  expect names(estimates.ranked(3, :lowest_first, least_count: 0)).is_empty()

  tied = shops().estimate([:fixed(F64.infinity()); 2])
  expect names(tied.ranked(2, each(Order.all), least_count: 0))
    == ["Hove", "Leeds", "Whitby", "Rye", "Bath"]
}

test "averages are ranked across zero, and minus zero ties with zero" {
  zero = each(0.0, -0.0)
  var tree = Tree<Measurements>.new()
  tree.add(["cold"], Measurements([-3.0]))
  tree.add(["small"], Measurements([zero]))
  tree.add(["large"], Measurements([-zero; 2]))
  tree.add(["warm"], Measurements([2.0]))
  estimates = tree.estimate([:fixed(0.0)])
  expect names(estimates.ranked(1, :lowest_first, least_count: 0))
    == ["cold", "large", "small", "warm"]
  expect names(estimates.ranked(1, :highest_first, least_count: 0))
    == ["warm", "large", "small", "cold"]
}

// A sort may treat a long list differently from the short ones that are generated.
test "many nodes that tie stay in the order that they were added" {
  var tree = Tree<Counts>.new()
  for shop in 0..300 { tree.add(["{shop}"], Counts(shop % 3, 10)) }
  expected = [2, 1, 0].flat_map(hits => List.filled_by(100, at => "{3 * at + hits}"))
  expect names(tree.estimate([:fixed(5.0)]).ranked(1, :highest_first)) == expected
}

// The rarer that returns are, the more one in two stands out, and the fewer shops there are, the
// more that one shop could sway the estimated strength.
test "a shop with two sales and one return isn't the worst in the country" {
  sales = each(1000, 100_000, 1_000_000_000)
  var tree = Tree<Counts>.new()
  for shop in 0..each(3, 20) {
    tree.add(["shop {shop}"], Counts(40 + 25 * (shop % 3), sales))
  }

  tree.add(["tiny"], Counts(1, 2))

  expect names(tree.estimate([:fixed(0.0)]).ranked(1, :highest_first, least_count: 0))[0] == "tiny"
  expect names(tree.estimate().ranked(1, :highest_first, least_count: 0))[0] == "shop 2"
}

test "a shop with two sales and one return isn't the worst, even if it's alone in its region" {
  var tree = Tree<Counts>.new()
  for shop in 0..12 {
    tree.add(["{shop % 3}", "shop {shop}"], Counts(30 + 5 * shop, 1000))
  }

  tree.add(["islands", "tiny"], Counts(1, 2))
  expect names(tree.estimate().ranked(2, :highest_first, least_count: 0))[0] == "shop 11"
}

test "README.md's first example prints what it says" {
  var tree = Tree<Counts>.new()
  tree.add(["North", "Leeds"], Counts(228, 4100))
  tree.add(["North", "York"], Counts(141, 1900))
  tree.add(["North", "Whitby"], Counts(1, 2))
  tree.add(["South", "Brighton"], Counts(395, 3300))

  estimates = tree.estimate()
  lines = estimates.ranked(2, :highest_first).map(shop => {
    own_share = F64(shop.shares()[0].fraction)
    "{shop.name()} {shop.value().to_fixed(3)}, own share {own_share.to_fixed(2)}"
  })

  expect lines == [
    "Brighton 0.119, own share 0.69",
    "York 0.069, own share 0.56",
    "Leeds 0.057, own share 0.73",
  ]
}
