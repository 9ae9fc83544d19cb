// Just when a shop with two sales and one return is ranked the worst, if the least count lets it be
// ranked at all, as DETAILS.md describes it.

import steady { Counts, Estimates, Tree }

fn worst(estimates: Estimates<Counts>, level: Int) -> Str {
  estimates.ranked(level, :highest_first, least_count: 0)[0].name()
}

// The tiny shop is the only one in its branch, which runs `depth` levels down from the root.
fn with_lone_shop(depth: Int, returns_at_b: Int) -> Tree<Counts> {
  var tree = Tree<Counts>.new()
  mainland = List<Text>.filled(depth - 1, "A")
  tree.add(mainland + ["a"], Counts(50, 1000))
  tree.add(mainland + ["b"], Counts(returns_at_b, 1000))
  tree.add(List<Text>.filled(depth - 1, "I") + ["tiny"], Counts(1, 2))
  tree
}

test "a lone tiny shop counts at each of its levels, so it takes a stronger pull to hold it back" {
  (depth, strength, expected) =
    each((1, 40.0, "tiny"), (1, 50.0, "b"), (3, 50.0, "tiny"), (3, 140.0, "tiny"), (3, 150.0, "b"))

  estimates = with_lone_shop(depth, 90).estimate(List.filled(depth, :fixed(strength)))
  expect worst(estimates, depth) == expected
}

test "a tiny shop is the worst just when its reach takes it past every other shop" {
  strengths = [0.0, 2.0, 20.0, 50.0, 150.0, 1000.0, F64.infinity()]
  depth = each(1..=4)
  tree = with_lone_shop(depth, each(50, 60, 90, 200, 400))
  var outcomes = Set<Bool>()
  for upper in strengths {
    for lowest in strengths {
      by_level = List.filled(depth - 1, upper) + [lowest]
      estimates = tree.estimate(by_level.map(strength => :fixed(strength)))

      var kept = 1.0
      for strength in by_level { kept *= 1.0 - 2.0 / (2.0 + strength) }
      start = estimates.root().value()
      reached = start + (1.0 - kept) * (0.5 - start)

      shops = estimates.ranked(depth, :highest_first, least_count: 0)
      expect (try shops.first_where(shop => shop.name() == "tiny")).value().is_near(reached, 1e-15)
      is_past_all = shops.all(shop => shop.name() == "tiny" or shop.value() < reached)
      expect (shops[0].name() == "tiny") == is_past_all
      outcomes.add(is_past_all)
    }
  }

  // The strengths have to fall on both sides of the line, to show where it is.
  expect outcomes.size == 2
}

test "estimated strengths hold a lone tiny shop back, if other shops really differ" {
  depth = each(1..=4)
  expect worst(with_lone_shop(depth, 90).estimate(), depth) == "b"
}

// It starts from its region's estimate, which is nearly that one shop's.
test "a tiny shop can be the worst by sharing the worst region with one large shop" {
  var tree = Tree<Counts>.new()
  for shop in 0..12 {
    tree.add(["{shop % 3}", "shop {shop}"], Counts(30 + 10 * shop, 1000))
  }

  tree.add(["worst", "large"], Counts(200, 1000))
  tree.add(["worst", "tiny"], Counts(1, 2))
  expect worst(tree.estimate(), 2) == "tiny"

  // One neighbor that's plainly above the region's rate is enough to take its place.
  tree.add(["worst", "neighbor"], Counts(260, 1000))
  expect worst(tree.estimate(), 2) == "neighbor"
}

test "if no other shop stands out, only an infinite strength holds a tiny one back" {
  tree = with_lone_shop(1, 50)
  expect worst(tree.estimate([:fixed(each(50.0, 1e6))]), 1) == "tiny"
  expect worst(tree.estimate([:fixed(F64.infinity())]), 1) == "a"
}

test "an estimated strength can be too weak to hold a tiny shop back, where returns are rare" {
  var tree = Tree<Counts>.new()
  tree.add(["a"], Counts(1, 1000))
  tree.add(["b"], Counts(50, 1000))
  tree.add(["tiny"], Counts(1, 2))
  expect worst(tree.estimate(), 1) == "tiny"
}

test "a tiny shop can be the worst by a tie with a shop that has less data" {
  var tree = with_lone_shop(2, 50)
  tree.add_node(["I", "not open yet"])
  estimates = tree.estimate([:fixed(50.0), :fixed(F64.infinity())])
  shops = estimates.ranked(2, :highest_first, least_count: 0)
  expect shops[0].name() == "tiny" and shops[0].value() == shops[1].value()
}
