// The inductions that the claims about paths need.

part of hierarchy

proof fn paths_are_kept(earlier: Hierarchy, later: Hierarchy) {
  require later.extends(earlier)

  claim every id in 0..earlier.nodes.size {
    every path: List<Str> { later.has_path(id, path) == earlier.has_path(id, path) }
  }
}

proof fn one_node_for_a_path(hierarchy: Hierarchy, a: Int, b: Int, path: [Str]) {
  require hierarchy.has_path(a, path), hierarchy.has_path(b, path)

  claim a == b
}

// Of two nodes on one path, the upper one is a parent.
proof fn is_above(hierarchy: Hierarchy, lower: Id, upper: Id, path: [Str]) {
  require hierarchy.is_on(lower, path), hierarchy.is_on(upper, path)
  require hierarchy.nodes[upper].level <= hierarchy.nodes[lower].level
  decreases lower

  claim upper == lower
    or (hierarchy.nodes[upper].level < hierarchy.nodes[lower].level and hierarchy.is_parent(upper))

  if hierarchy.nodes[upper].level == hierarchy.nodes[lower].level {
    one_node_for_a_path(hierarchy, lower, upper, path[..hierarchy.nodes[lower].level])
  } else {
    is_above(hierarchy, hierarchy.nodes[lower].parent, upper, path)
  }
}
