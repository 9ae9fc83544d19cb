// The inductions that the claims about paths need.

part of hierarchy

proof fn paths_are_kept(earlier: Hierarchy, later: Hierarchy) {
  require later.extends(earlier)

  claim every id in 0..earlier.nodes.size {
    every path: List<Str> { later.has_path(id, path) == earlier.has_path(id, path) }
  }
}

proof fn one_node_for_a_path(hierarchy: Hierarchy, a: Int, b: Int, path: [Str]) {
  require hierarchy.has_path(a, path), hierarchy.has_path(b, path)

  claim a == b
}

// No node on a path is below the one where a walk down it had to stop.
proof fn none_is_deeper(hierarchy: Hierarchy, nearest: Id, other: Id, path: [Str]) {
  require hierarchy.is_on(nearest, path), hierarchy.is_on(other, path)
  require if path.get(hierarchy.nodes[nearest].level) is some(next) {
    not hierarchy.nodes[nearest].children.has(next)
  }

  decreases other

  claim hierarchy.nodes[other].level <= hierarchy.nodes[nearest].level

  if hierarchy.nodes[other].level > hierarchy.nodes[nearest].level {
    parent = hierarchy.nodes[other].parent
    none_is_deeper(hierarchy, nearest, parent, path)
    one_node_for_a_path(hierarchy, nearest, parent, path[..hierarchy.nodes[nearest].level])
  }
}

// Of two nodes on one path, the upper one is a parent.
proof fn is_above(hierarchy: Hierarchy, lower: Id, upper: Id, path: [Str]) {
  require hierarchy.is_on(lower, path), hierarchy.is_on(upper, path)
  require hierarchy.nodes[upper].level <= hierarchy.nodes[lower].level
  decreases lower

  claim upper == lower
    or (hierarchy.nodes[upper].level < hierarchy.nodes[lower].level and hierarchy.is_parent(upper))

  if hierarchy.nodes[upper].level == hierarchy.nodes[lower].level {
    one_node_for_a_path(hierarchy, lower, upper, path[..hierarchy.nodes[lower].level])
  } else {
    is_above(hierarchy, hierarchy.nodes[lower].parent, upper, path)
  }
}
