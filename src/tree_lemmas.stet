// The steps of the proof that pooled counts add up.

part of tree

// Adding a node to its parent leaves one node fewer to pool.
proof fn pooling_step<E: Evidence>(tree: Tree<E>, before: [E], after: [E], id: Int, tally: Tally) {
  require 1 <= id < before.size, after.size == before.size
  require tree.is_pooled_from(id + 1, before, tally)

  spec parent = tree.hierarchy.nodes[id].parent

  require amount(after[parent], tally) == amount(before[parent], tally) + amount(before[id], tally)
  require identical(after, before.with_item_at(parent, after[parent]))

  claim tree.is_pooled_from(id, after, tally)

  // The node's amount moves to its parent, which comes before it.
  prove identical(after[..id], before[..id].with_item_at(parent, after[parent]))
  prove total(after[..id], tally) == total(before[..id], tally) + amount(before[id], tally)

  prove every node in 0..after.size {
    tree.children_total(node, id, after, tally) == tree.children_total(node, id, before, tally)
  } by {
    earlier_nodes_are_ignored(tree, before, after, node, id, tally)
  }
}

proof fn earlier_nodes_are_ignored<E: Evidence>(
  tree: Tree<E>,
  a: [E],
  b: [E],
  parent: Int,
  first: Int,
  tally: Tally,
) {
  require first >= 0, a.size == b.size, every id in first..a.size { identical(a[id], b[id]) }
  claim tree.children_total(parent, first, a, tally) == tree.children_total(parent, first, b, tally)
  decreases a.size - first

  if first < a.size {
    earlier_nodes_are_ignored(tree, a, b, parent, first + 1, tally)
  }
}
