// Trees that several test files use.

import steady { Counts, Pull, Tree }

// The whole country's rate is 1/4, the North's is 1/8 and the South's is 3/8.
pub fn shops() -> Tree<Counts> {
  var tree = Tree<Counts>.new()
  tree.add(["North", "Leeds"], Counts(2, 22))
  tree.add(["North", "Whitby"], Counts(1, 2))
  tree.add(["South", "Hove"], Counts(9, 24))
  tree.add_node(["South", "Rye"])
  tree.add_node(["West", "Bath"])
  tree
}

// With so few names, paths often overlap.
pub type Name = a | b | c
pub data Row { path: List<Name>, hits: u16, misses: u16 }

// Builds a tree from the rows that it accepts, and one more so that it always has data.
pub fn tree_of(rows: [Row]) -> Tree<Counts> {
  var tree = Tree<Counts>.new()
  tree.add(["always"], Counts(1, 3))
  for row in rows {
    counts = Counts(row.hits, Int(row.hits) + row.misses)
    tree.add(row.path.map(name => name.name), counts) catch :not_a_leaf(_) | :under_a_leaf(_) {}
  }

  tree
}

// Repeats a few generated pulls, so that there's one for each level.
pub fn for_each_level(pulls: [Pull; 3], depth: Int) -> List<Pull> {
  List.filled_by(depth, level => pulls[level % 3])
}
