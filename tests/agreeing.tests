// Values that agree within every node of a level can't say how much values really vary, so an
// estimated strength there is at least 1.

import steady { Estimates, Measurements, Tree }
import ./helpers { node_at, shown }
import ./samples { Name, averages_of, ratings_that_agree }

fn expect_values(estimates: Estimates<Measurements>, level: Int, expected: [F64]) {
  nodes = estimates.all().filter(node => node.level() == level)
  expect nodes.size == expected.size
  for at, node in nodes { expect node.value().is_near(expected[at], 1e-14) }
}

test "a single rating is pulled toward the others, even if each product's ratings agree" {
  tree = ratings_that_agree()
  estimates = tree.estimate()
  expect estimates.strengths == [1.0]
  expect_values(estimates, 0, [23.0 / 7.0])
  expect_values(estimates, 1, [29.0 / 7.0, 79.0 / 21.0, 43.0 / 14.0, 15.0 / 7.0])
  expect estimates.root().children().map(product => product.shares()[0].fraction)
    == [0.5, 0.666_666_666_666_667, 0.75, 0.5]

  expect_values(tree.estimate([:fixed(0.0)]), 1, [5.0, 4.0, 3.0, 1.0])
}

test "regions whose values agree get a strength of 1, and an infinite strength stays infinite" {
  var tree = Tree<Measurements>.new()
  tree.add(["North", "a"], Measurements([5.0]))
  tree.add(["North", "b"], Measurements([5.0, 5.0]))
  tree.add(["South", "c"], Measurements([3.0, 3.0, 3.0]))
  tree.add(["South", "d"], Measurements([3.0]))

  estimates = tree.estimate()
  (north, south) = (33.0 / 7.0, 111.0 / 35.0)
  expect estimates.strengths == [1.0, F64.infinity()]
  expect_values(estimates, 1, [north, south])
  expect_values(estimates, 2, [north, north, south, south])
}

test "values still agree if they're added later or as a summary, and their sum is rounded" {
  var tree = Tree<Measurements>.new()
  tree.add(["a"], Measurements([0.1, 0.1, 0.1]))
  tree.add(["a"], Measurements([0.1]))
  tree.add(["b"], Measurements.from_summary(2, 0.7, 0.0))
  tree.add(["c"], Measurements([0.3]))

  estimates = tree.estimate()
  expect estimates.strengths == [1.0]
  expect_values(estimates, 1, [0.14, 17.0 / 30.0, 0.3])
}

test "values that differ a little keep their weak strength" {
  var tree = Tree<Measurements>.new()
  tree.add(["a"], Measurements([10.0, 10.1, 9.9]))
  tree.add(["b"], Measurements([50.0, 50.1, 49.9]))

  estimates = tree.estimate()
  expect estimates.strengths[0].is_near(0.000_075, 0.000_000_5)
  expect (try estimates.get(["a"])).value().is_near(10.0005, 0.000_05)
}

test "one rating that differs slightly takes away the pull, but leaves a wide interval" {
  estimates =
    averages_of([("a", [5.0]), ("b", [4.0, 4.0]), ("c", [3.0, 3.0, 3.01]), ("d", [1.0])]).estimate()
  single = node_at(estimates, "a")
  expect estimates.strengths[0] < 0.0001 and single.value().to_fixed(2) == "5.00"
  expect shown(single.interval(), 3) == "2.544 to 7.456"
}

test "one node with values that differ keeps a weak strength, even if it's an only child" {
  var tree = Tree<Measurements>.new()
  tree.add(["North", "a"], Measurements([5.0]))
  tree.add(["North", "b"], Measurements([1.0; 4]))
  tree.add(["South", "c"], Measurements([3.0]))
  expect tree.estimate().strengths[1] == 1.0

  tree.add(["South", "c"], Measurements([3.001]))
  expect tree.estimate().strengths[1] < 0.001
}

test "values that are too close for their difference to be squared count as agreeing" {
  (difference, is_raised) = each((1e-170, true), (1e-140, false))
  var tree = Tree<Measurements>.new()
  tree.add(["a"], Measurements([0.0, difference]))
  tree.add(["b"], Measurements([1.0; 4]))
  strength = tree.estimate().strengths[0]
  expect if is_raised { strength == 1.0 } else { strength < 1e-11 }
}

// The departments' ratings differ, so their strength isn't raised.
test "a single rating that's alone in its department counts again in the department's share" {
  var tree = Tree<Measurements>.new()
  for (department, stars) in [("low", 1.0), ("low", 2.0), ("middle", 3.0), ("middle", 4.0)] {
    tree.add([department, "{stars}"], Measurements([stars; 4]))
  }

  tree.add(["lone", "single"], Measurements([5.0]))
  estimates = tree.estimate()
  shares = (try estimates.get(["lone", "single"])).shares()
  expect shares[0].fraction == 0.5 and F64(shares[1].fraction).is_near(0.4, 0.005)
}

// A product's ratings are all the same, and it may have none. It's in a department, or else right
// under the root. With so few stars, a whole department's ratings often agree too.
data Product { department: Name?, stars: Stars, ratings: Few }

type Stars = Int where 3 <= it <= 5
type Few = Int where 0 <= it <= 3

fn catalog(products: [Product], unit: F64) -> Tree<Measurements> {
  var tree = Tree<Measurements>.new()
  tree.add(["always"], Measurements([unit]))
  for at, product in products {
    path: List<Text> = if product.department is some(department) {
      [department.name, "{at}"]
    } else {
      ["{at}"]
    }

    for _ in 0..product.ratings { tree.add(path, Measurements([F64(product.stars) * unit])) }
    tree.add_node(path)
  }

  tree
}

// This goes by the ratings themselves, and not by the package's deviations.
fn do_departments_agree(products: [Product]) -> Bool {
  rated = products.filter(product => product.ratings > 0 and product.department is not none)
  rated.all(a => rated.all(b => a.department != b.department or a.stars == b.stars))
}

test "where ratings agree, a node with a single one has an own share of at most a half" (
  products: List<Product>,
) {
  for node in catalog(products, each(1.0, 0.1, -1e90)).estimate().all() {
    if node.level() == 2 or (node.level() == 1 and do_departments_agree(products)) {
      expect F64(node.shares()[0].fraction) <= 0.5 * F64(node.evidence().count)
      expect F64(node.shares(0)[0].fraction) <= 0.5 * F64(node.evidence().count)
    }
  }
}
