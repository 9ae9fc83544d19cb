import ./counts { Counts }

fn Tree.pooled_at(self, path: [Str]) -> E? { @pooled()[try @hierarchy.find(path)] }

test "counts are pooled upward, from leaves at any depth" {
  var tree = Tree<Counts>.new()
  tree.add(["North", "Leeds"], Counts(1, 10))
  tree.add(["Online"], Counts(7, 100))
  tree.add(["North", "York"], Counts(2, 30))
  tree.add(["North", "Leeds"], Counts(3, 5))
  tree.add_node(["South", "Hove"])
  expect tree.pooled_at(["North", "Leeds"]) == Counts(4, 15)
  expect tree.pooled_at(["North"]) == Counts(6, 45)
  expect tree.pooled_at(["South"]) == Counts(0, 0)
  expect tree.pooled_at([]) == Counts(13, 145)
}

test "a subtotal is refused, whether it comes before or after its details" {
  var tree = Tree<Counts>.new()
  tree.add(["North", "Leeds"], Counts(1, 10))
  tree.add(["South"], Counts(2, 20))
  expect tree.add(["North"], Counts(1, 10)) fails :not_a_leaf(["North"])
  expect tree.add(["South", "Hove"], Counts(2, 20)) fails :under_a_leaf(["South"])
  expect tree.add_node(["South", "Hove", "Till"]) fails :under_a_leaf(["South"])
  expect tree.add_node(["North"]) succeeds
  expect tree.pooled_at([]) == Counts(3, 30) and tree.hierarchy.nodes.size == 4
}

test "counts stay exact up to the largest Int, and more are refused" {
  var tree = Tree<Counts>.new()
  tree.add(["a"], Counts(1 << 60, Int.max_value() - 1))
  tree.add(["b"], Counts(1, 1))
  expect tree.add(["c"], Counts(0, 1)) fails :too_many_observations
  expect tree.pooled_at([]) == Counts((1 << 60) + 1, Int.max_value())
  expect tree.hierarchy.find(["c"]) is none
}

// With so few names, paths often overlap.
type Name = a | b | c
data Row { path: List<Name>, hits: u8, misses: u8 }

fn Row.trials(self) -> Int { Int(@hits) + @misses }

fn Row.is_at_or_under(self, path: [Name]) -> Bool { @path.first_items(path.size) == path }

fn Row.has_data_above(self, other: Row) -> Bool {
  @trials() > 0 and other.path.size > @path.size and other.is_at_or_under(@path)
}

test "a node has the sum of the accepted rows under it" (rows: List<Row>) {
  var tree = Tree<Counts>.new(), accepted = List<Row>()
  for row in rows {
    names = row.path.map(name => name.name)
    counts = Counts(row.hits, row.trials())
    if accepted.any(other => other.has_data_above(row) or row.has_data_above(other)) {
      before = copy tree
      expect tree.add(names, counts) fails _
      expect tree == before
    } else {
      tree.add(names, counts)
      accepted.push(row)
    }
  }

  for row in accepted {
    for end in 0..=row.path.size {
      under = accepted.filter(other => other.is_at_or_under(row.path[..end]))
      expected = Counts(under.sum(other => Int(other.hits)), under.sum(other => other.trials()))
      expect tree.pooled_at(row.path[..end].map(name => name.name)) == expected
    }
  }
}
