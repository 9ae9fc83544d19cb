// The shape of a tree: its nodes' names, and which node is under which.

part hierarchy_lemmas

// A node's id is its position. Nodes are only ever appended, so a parent comes before its children.
pub type Id = Size

pub const root: Id = 0

// The root has an empty name, is at level 0, and is its own parent.
pub data Node { name: Text, parent: Id, level: Size, children: Map<Text, Id> = Map() }

pub type Hierarchy { pub readonly nodes: List<Node>, pub readonly depth: Size }
  claim @nodes.size > 0 and @nodes[root].level == 0
  claim every id in 1..@nodes.size {
    @nodes[id].parent < id and @nodes[id].level == @nodes[@nodes[id].parent].level + 1
  }

  claim every node in @nodes {
    node.level <= @depth and every _, child in node.children { child < @nodes.size }
  }

  // The links up and the links down agree: a node's children are just the nodes whose parent it is.
  claim every id in 1..@nodes.size {
    @nodes[@nodes[id].parent].children.get(@nodes[id].name) == id
  }

  claim every id, node in @nodes {
    every name, child in node.children {
      child != root and @nodes[child].parent == id and @nodes[child].name == name
    }
  }

  // Children are listed once each, in the order that they were added.
  claim every node in @nodes { is_rising(node.children.values()) }

pub fn Hierarchy.new() -> Hierarchy {
  Hierarchy { nodes: [Node { name: "", parent: root, level: 0 }], depth: 0 }
}

// Follows a path for as long as its nodes exist, and returns the last of them.
pub fn Hierarchy.nearest(self, path: [Str]) -> Id {
  claim result < @nodes.size and @nodes[result].level <= path.size
  claim @has_path(result, path[..@nodes[result].level])
  claim if path.get(@nodes[result].level) is some(next) { not @nodes[result].children.has(next) }

  // The path's other nodes are all above it.
  claim every other in 0..@nodes.size {
    if other != result and @is_on(other, path) {
      @nodes[other].level < @nodes[result].level and @is_parent(other)
    }
  }

  var id = root
  for at, name in path {
    invariant id < @nodes.size and @nodes[id].level == at and @has_path(id, path[..at])

    id = @nodes[id].children.get(name) else break
  }

  prove every other in 0..@nodes.size {
    if other != id and @is_on(other, path) {
      @nodes[other].level < @nodes[id].level and @is_parent(other)
    }
  } by {
    is_above(self, id, other, path)
  }

  id
}

pub fn Hierarchy.find(self, path: [Str]) -> Id? {
  claim if result is some(found) { found < @nodes.size }
  claim every other in 0..@nodes.size { @has_path(other, path) == (result == other) }

  id = @nearest(path)
  if @nodes[id].level == path.size { id } else { none }
}

// Returns the node at a path, after adding it and any of its ancestors that are missing.
pub fn Hierarchy.insert(edit self, path: [Str]) -> Id {
  claim result < @nodes.size and @nodes.size >= old @nodes.size
  claim @has_path(result, path)
  claim @extends(old self)

  // The new nodes are all on that path, in a line that runs down from the nearest old one.
  spec start = (old self).nearest(path)
  spec first = old @nodes.size

  claim every added in first..@nodes.size { @is_on(added, path) }
  claim @is_line(start, first, result)
  claim @nodes.size - first == path.size - @nodes[start].level

  var id = @nearest(path)
  for level in @nodes[id].level..path.size {
    // The walk is at the node for the names so far, which has no child with the next one.
    invariant id < @nodes.size and @nodes[id].level == level and @has_path(id, path[..level])

    // So adding that child replaces no other.
    invariant if level < path.size { not @nodes[id].children.has(path[level]) }

    spec before = self
    id = @add_child(id, path[level])
    proof paths_are_kept(before, self)
  }

  id
}

fn Hierarchy.add_child(edit self, parent: Id, name: Str) -> Id {
  require parent < @nodes.size
  proved require not @nodes[parent].children.has(name)

  claim @extends(old self) and result == old @nodes.size and @nodes.size == result + 1
  claim @nodes[result].parent == parent and @nodes[result].name == name
  claim @nodes[result].children.is_empty()

  id = @nodes.size
  level = @nodes[parent].level + 1
  @nodes.push(Node { name, parent, level })
  @nodes[parent].children[name] = id
  @depth = max(@depth, level)
  id
}

// Returns the names that lead from the root to a node.
pub fn Hierarchy.path(self, id: Id) -> List<Text> {
  require id < @nodes.size

  claim terminates
  claim @has_path(id, result)

  var names = List<Text>(), at = id
  while at != root {
    decreases at
    invariant at < @nodes.size and @path_of(id) == @path_of(at) + names.reversed()

    names.push(@nodes[at].name)
    at = @nodes[at].parent
  }

  names.reverse()
  names
}

// The claims above are written in terms of these definitions, which are never compiled.

// Whether the names from the root down to a node are just those in `path`.
pub spec fn Hierarchy.has_path(self, id: Int, path: [Str]) -> Bool {
  decreases path.size
  claim if result { 0 <= id < @nodes.size and @nodes[id].level == path.size }

  if not 0 <= id < @nodes.size { return false }
  name = path.last() else return id == root
  id != root and @nodes[id].name == name and @has_path(@nodes[id].parent, path[..path.size - 1])
}

spec fn Hierarchy.path_of(self, id: Int) -> [Str] {
  decreases id
  claim if 0 <= id < @nodes.size { @has_path(id, result) }

  if not 0 < id < @nodes.size { return [] }
  @path_of(@nodes[id].parent) + [@nodes[id].name]
}

// Whether a node is the one at `path`, or one of its ancestors.
pub spec fn Hierarchy.is_on(self, id: Int, path: [Str]) -> Bool {
  0 <= id < @nodes.size
    and @nodes[id].level <= path.size
    and @has_path(id, path[..@nodes[id].level])
}

pub spec fn Hierarchy.is_parent(self, id: Int) -> Bool {
  any child in 1..@nodes.size { @nodes[child].parent == id }
}

// Whether the nodes from `first` on form one line, which runs from under `start` down to `end`.
pub spec fn Hierarchy.is_line(self, start: Int, first: Size, end: Int) -> Bool {
  end == (if first == @nodes.size { start } else { @nodes.size - 1 })
    and every id in first..@nodes.size {
      @nodes[id].parent == if id == first { start } else { id - 1 }
    }
}

// Whether every node of `earlier` is still here, with the same id, name and parent.
pub spec fn Hierarchy.extends(self, earlier: Hierarchy) -> Bool {
  earlier.nodes.size <= @nodes.size and every id, node in earlier.nodes {
    @nodes[id].name == node.name
      and @nodes[id].parent == node.parent
      and @nodes[id].level == node.level
  }
}

pub spec fn is_rising(ids: [Id]) -> Bool {
  every later in 0..ids.size {
    every earlier in 0..later { ids[earlier] < ids[later] }
  }
}
