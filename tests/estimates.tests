import steady { Counts, Measurements, Pull, Tree }
import ./helpers { names }
import ./samples { Row, for_each_level, shops, tree_of }

test "each level is pulled toward the estimates of the level above" {
  estimates = shops().estimate([:fixed(24.0), :fixed(6.0)])
  expect estimates.root().value() == 0.25
  expect estimates.get(["North"])?.value() == 0.5 * 0.125 + 0.5 * 0.25
  expect estimates.get(["North", "Whitby"])?.value() == 0.25 * 0.5 + 0.75 * 0.1875
  expect estimates.strengths == [24.0, 6.0]
}

test "averages are pooled by their counts, and pulled as rates are" {
  var tree = Tree<Measurements>.new()
  tree.add(["van"], Measurements([-1.0, 1.0]))
  tree.add(["bike"], Measurements([8.0]))
  tree.add(["van"], Measurements([0.0]))
  estimates = tree.estimate([:fixed(1.0)])
  expect estimates.root().evidence().count == 4
  expect estimates.all().map(node => node.value()) == [2.0, 0.5, 5.0]
}

test "a node with no data gets its parent's estimate, even with no pull" {
  estimates = shops().estimate([:fixed(24.0), :fixed(each(0.0, 6.0, F64.infinity()))])
  rye = try estimates.get(["South", "Rye"])
  expect rye.observed() is none and rye.value() == 0.3125
  expect estimates.get(["West", "Bath"])?.value() == 0.25
}

test "no pull leaves the observed value, and an infinite one leaves the parent's" {
  estimates = shops().estimate([:fixed(0.0), :fixed(F64.infinity())])
  expect estimates.get(["North"])?.value() == 0.125
  expect estimates.get(["North", "Whitby"])?.value() == 0.125
}

test "a result leads to its data, its parent and its children" {
  estimates = shops().estimate([:fixed(24.0), :fixed(6.0)])
  whitby = try estimates.get(["North", "Whitby"])
  expect whitby.name() == "Whitby" and whitby.path() == ["North", "Whitby"] and whitby.level() == 2
  expect whitby.evidence() == Counts(1, 2) and whitby.observed() == 0.5

  north = try whitby.parent()
  expect names(north.children()) == ["Leeds", "Whitby"]
  expect estimates.root().parent() is none and estimates.get(["Whitby"]) is none
  expect estimates.all().size == 9
}

test "a tree with no data has no estimates" {
  var tree = Tree<Counts>.new()
  tree.add_node(["North"])
  expect tree.estimate([:fixed(1.0)]) fails :no_data
}

test "too few or too many pulls are refused" {
  expect shops().estimate([:fixed(1.0)]) fails :wrong_number_of_pulls(1, 2)
  expect shops().estimate([:fixed(1.0); 3]) fails :wrong_number_of_pulls(3, 2)
}

test "any tree's estimates keep the rules" (rows: List<Row>, pulls: [Pull; 3]) {
  tree = tree_of(rows)
  estimates = tree.estimate(for_each_level(pulls, tree.depth()))
  for node in estimates.all() {
    children = node.children()
    if not children.is_empty() {
      expect node.evidence().hits == children.sum(child => child.evidence().hits)
      expect node.evidence().trials == children.sum(child => child.evidence().trials)
    }

    for child in children {
      observed = child.observed() else node.value()
      expect min(observed, node.value()) <= child.value() <= max(observed, node.value())
    }
  }
}

test "estimates don't change when more is added to their tree" {
  var tree = shops()
  estimates = tree.estimate([:fixed(24.0), :fixed(6.0)])
  tree.add(["North", "Whitby"], Counts(8, 8))
  tree.add(["North", "York"], Counts(0, 8))
  whitby = try estimates.get(["North", "Whitby"])
  expect whitby.evidence() == Counts(1, 2) and whitby.value() == 0.25 * 0.5 + 0.75 * 0.1875
  expect estimates.get(["North", "York"]) is none
}

test "names are compared exactly, and may be empty or contain a slash" {
  paths: List<List<Text>> = [["a", "b"], ["a/b"], ["A", "b"], ["a", "b "], ["a", ""], ["", "a"]]
  var tree = Tree<Counts>.new()
  for hits, path in paths { tree.add(path, Counts(hits, 10)) }
  estimates = tree.estimate()
  for hits, path in paths {
    leaf = try estimates.get(path)
    expect leaf.path() == path and leaf.evidence() == Counts(hits, 10)
  }
}
