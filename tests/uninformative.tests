// Some families can't show whether siblings really differ, so they have no say in a strength.

import steady { Counts, Tree }

test "large shops that are alone in their regions don't make other shops tie" {
  var tree = Tree<Counts>.new()
  tree.add(["North", "Leeds"], Counts(5, 100))
  tree.add(["North", "York"], Counts(25, 100))
  before = tree.estimate().strengths[1]

  tree.add(["Online", "Web"], Counts(15_000, 100_000))
  tree.add(["Catalog", "Mail"], Counts(15_000, 100_000))
  estimates = tree.estimate()
  expect estimates.strengths[1] == before
  expect estimates.ranked(2, :highest_first)[0].name() == "York"
}

test "tiny shops that are alone in their regions don't weaken the pull on others" {
  var tree = Tree<Counts>.new()
  tree.add(["North", "Leeds"], Counts(50, 1000))
  tree.add(["North", "York"], Counts(90, 1000))
  tree.add(["North", "Whitby"], Counts(1, 2))
  before = tree.estimate().strengths[1]

  for island in 0..3 { tree.add(["Island {island}", "Kiosk"], Counts(0, 1)) }
  expect tree.estimate().strengths[1] == before
}
