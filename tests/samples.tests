// Trees that several test files use.

import steady { Counts, Measurements, Pull, Tree }
import ./helpers { path_of }

// The whole country's rate is 1/4, the North's is 1/8 and the South's is 3/8.
pub fn shops() -> Tree<Counts> {
  var tree = Tree<Counts>.new()
  tree.add(["North", "Leeds"], Counts(2, 22))
  tree.add(["North", "Whitby"], Counts(1, 2))
  tree.add(["South", "Hove"], Counts(9, 24))
  tree.add_node(["South", "Rye"])
  tree.add_node(["West", "Bath"])
  tree
}

// Has a leaf for each name, hits and trials. A slash in a name separates its levels.
pub fn rates_of(leaves: [(Str, Int, Int)]) -> Tree<Counts> {
  var tree = Tree<Counts>.new()
  for (name, hits, trials) in leaves { tree.add(path_of(name), Counts(hits, trials)) }
  tree
}

// The same for some values at each leaf.
pub fn averages_of(leaves: [(Str, List<F64>)]) -> Tree<Measurements> {
  var tree = Tree<Measurements>.new()
  for (name, values) in leaves { tree.add(path_of(name), Measurements(values)) }
  tree
}

// And for a count, a mean and a deviation.
pub fn summaries_of(leaves: [(Str, Int, F64, F64)]) -> Tree<Measurements> {
  var tree = Tree<Measurements>.new()
  for (name, count, mean, deviation) in leaves {
    tree.add(path_of(name), Measurements.from_summary(count, mean, deviation))
  }

  tree
}

pub fn shops_with_little_data() -> Tree<Counts> {
  rates_of([("a", 50, 1000), ("tiny", 1, 2), ("zero", 0, 20), ("none", 0, 0)])
}

pub fn shops_large_and_small() -> Tree<Counts> {
  rates_of([("a", 50, 1000), ("b", 90, 1000), ("five", 2, 5), ("clean", 0, 9), ("four", 4, 4)])
}

pub fn shops_in_two_regions() -> Tree<Counts> {
  rates_of([("North/x", 30, 400), ("North/y", 2, 100), ("North/new", 0, 0), ("South/z", 60, 500)])
}

pub fn shops_with_one_rate() -> Tree<Counts> {
  rates_of([("a", 15, 300), ("b", 20, 400), ("new", 0, 0)])
}

pub fn delivery_times() -> Tree<Measurements> {
  averages_of([("a", [28.0, 30.0, 32.0, 34.0, 36.0]), ("b", [40.0, 44.0]), ("c", [20.0])])
}

// The same, with the first leaf given as a summary.
pub fn summarized_delivery_times() -> Tree<Measurements> {
  var tree = averages_of([("a", []), ("b", [40.0, 44.0]), ("c", [20.0])])
  tree.add(["a"], Measurements.from_summary(5, 32.0, 10.0.sqrt()))
  tree
}

pub fn ratings_all_of_four() -> Tree<Measurements> {
  averages_of([("a", List.filled(5, 4.0)), ("b", List.filled(6, 4.0))])
}

pub fn ratings_that_agree() -> Tree<Measurements> {
  averages_of([("a", [5.0]), ("b", [4.0, 4.0]), ("c", [3.0, 3.0, 3.0]), ("d", [1.0])])
}

// With so few names, paths often overlap.
pub type Name = a | b | c
pub data Row { path: List<Name>, hits: u16, misses: u16 }

// Builds a tree from the rows that it accepts, and one more so that it always has data.
pub fn tree_of(rows: [Row]) -> Tree<Counts> {
  var tree = Tree<Counts>.new()
  tree.add(["always"], Counts(1, 3))
  for row in rows {
    counts = Counts(row.hits, Int(row.hits) + row.misses)
    tree.add(row.path.map(name => name.name), counts) catch :not_a_leaf(_) | :under_a_leaf(_) {}
  }

  tree
}

// Repeats a few generated pulls, so that there's one for each level.
pub fn for_each_level(pulls: [Pull; 3], depth: Int) -> List<Pull> {
  List.filled_by(depth, level => pulls[level % 3])
}
