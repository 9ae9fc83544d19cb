// How many observations each estimate is worth.

import steady { Estimates, Evidence }
import ./helpers { node_at }
import ./samples {
  rates_of, ratings_that_agree, shops_in_two_regions, shops_with_little_data, shops_with_one_rate,
}

fn worth<E: Evidence>(estimates: Estimates<E>, name: Str) -> Text {
  node_at(estimates, name).worth().to_fixed(3)
}

test "with no pull, each node is worth its count" {
  estimates = shops_with_little_data().estimate([:fixed(0.0)])
  expect estimates.all().map(node => node.worth()) == [1022.0, 1000.0, 2.0, 20.0, 0.0]
}

test "a pull passes some of a parent's worth down, at every level" {
  estimates = shops_in_two_regions().estimate([:fixed(100.0), :fixed(50.0)])
  expect worth(estimates, "North") == "590.164"
  expect worth(estimates, "North/x") == "445.803"
  expect worth(estimates, "North/y") == "145.880"
  expect worth(estimates, "South/z") == "545.796"
  expect worth(estimates, "North/new") == "46.095"
}

test "at a supplied strength of infinity, a node is worth exactly what its parent is" {
  estimates = shops_in_two_regions().estimate([:fixed(100.0), :fixed(F64.infinity())])
  north = node_at(estimates, "North")
  expect north.children().map(shop => shop.worth()) == [north.worth(); 3]

  alike = shops_with_one_rate().estimate([:fixed(F64.infinity())])
  expect alike.all().map(node => node.worth()) == [700.0; 4]
}

test "an estimated strength of infinity is capped, but only in the worths" {
  estimates = shops_with_one_rate().estimate()
  expect estimates.strengths == [F64.infinity()]
  expect estimates.all().all(node => node.value() == 0.05)
  expect worth(estimates, "a") == "403.792"
  expect worth(estimates, "b") == "503.589"
  expect worth(estimates, "new") == "106.061"

  at_the_cap = shops_with_one_rate().estimate([:fixed(125.0)])
  expect estimates.all().map(node => node.worth()) == at_the_cap.all().map(node => node.worth())
}

test "a finite estimated strength is capped in the worths" {
  estimates = ratings_that_agree().estimate()
  expect estimates.strengths == [1.0]
  expect worth(estimates, "a") == "1.843" and worth(estimates, "c") == "3.839"

  at_the_cap = ratings_that_agree().estimate([:fixed(15.0.sqrt() / 4.0)])
  expect estimates.all().map(node => node.worth()) == at_the_cap.all().map(node => node.worth())
}

test "in the cap, a huge node counts for four times the most that two siblings both have" {
  tree = rates_of([("x/a", 5, 100), ("x/b", 10, 200), (each("x/web", "y/web"), 50_000, 1_000_000)])
  limit = if tree.estimate().get(["y"]) is none { 800.0 } else { 400.0 }
  cap = (100.0.powi(2) + 200.0.powi(2) + limit.powi(2)).sqrt() / 4.0
  expect tree.estimate([:fixed(9.0), :estimated]).all().map(node => node.worth())
    == tree.estimate([:fixed(9.0), :fixed(cap)]).all().map(node => node.worth())
}

test "a level with no data has a cap of 0, so it's worth nothing unless its strength is supplied" {
  tree = rates_of([("a", 5, 100), ("b/new", 0, 0)])
  expect worth(tree.estimate([:fixed(100.0), :estimated]), "b/new") == "0.000"
  expect worth(tree.estimate([:fixed(100.0), :fixed(50.0)]), "b/new") == "25.000"
}

test "an only child's data counts in its parent's worth too" {
  expect worth(rates_of([("only", 5, 100)]).estimate(), "only") == "119.048"
}
