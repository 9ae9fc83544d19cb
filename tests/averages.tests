// A pooled average is right to its last digits, however its values arrive.

import steady { Evidence, Measurements, Tree }

test "late values still count, if they're close together and far from zero" {
  var tree = Tree<Measurements>.new()
  for value in [1e12, 1e12 + 1.0] {
    for _ in 0..20_000 { tree.add(["clock"], Measurements([value])) }
  }

  clock = tree.estimate().root().evidence()
  expect clock.observed() == 1e12 + 0.5
  expect (try clock.standard_deviation()).is_near(0.5, 0.001)
}

test "one huge value among many small ones gives the same average, first or last" {
  huge = Measurements([1e17])
  small = Measurements.from_summary(1_000_000_000_000 - 1, 1.0, 0.0)
  expect (try small.merged(huge).observed()).is_near(100_001.0, 1e-9)
  expect (try huge.merged(small).observed()).is_near(100_001.0, 1e-9)
}

test "shops with the same ratings in another order tie, so the first that was added wins" {
  var tree = Tree<Measurements>.new()
  tree.add(["first"], Measurements([1.0, 2.0, 5.0]))
  tree.add(["second"], Measurements([5.0, 2.0, 1.0]))
  tree.add(["third"], Measurements([1.0, 5.0, 2.0]))
  ranking = tree.estimate([:fixed(0.0)]).ranked(1, each(:highest_first, :lowest_first))
  expect ranking.map(shop => shop.name()) == ["first", "second", "third"]
}
