// The shape of a tree: its nodes' names, and which node is under which.

// A node's id is its position. Nodes are only ever appended, so a parent comes before its children.
pub type Id = Size

pub const root: Id = 0

// The root has an empty name, is at level 0, and is its own parent.
pub data Node { name: Text, parent: Id, level: Size, children: Map<Text, Id> = Map() }

pub type Hierarchy { pub readonly nodes: List<Node>, pub readonly depth: Size }
  claim @nodes.size > 0 and @nodes[root].level == 0
  claim every id in 1..@nodes.size {
    @nodes[id].parent < id and @nodes[id].level == @nodes[@nodes[id].parent].level + 1
  }

  claim every node in @nodes {
    node.level <= @depth and every _, child in node.children { child < @nodes.size }
  }

pub fn Hierarchy.new() -> Hierarchy {
  Hierarchy { nodes: [Node { name: "", parent: root, level: 0 }], depth: 0 }
}

// Follows a path for as long as its nodes exist, and returns the last of them.
pub fn Hierarchy.nearest(self, path: [Str]) -> Id {
  claim result < @nodes.size

  var id = root
  for name in path { id = @nodes[id].children.get(name) else break }
  id
}

pub fn Hierarchy.find(self, path: [Str]) -> Id? {
  id = @nearest(path)
  if @nodes[id].level == path.size { id } else { none }
}

// Returns the node at a path, after adding it and any of its ancestors that are missing.
pub fn Hierarchy.insert(edit self, path: [Str]) -> Id {
  claim result < @nodes.size and @nodes.size >= old @nodes.size

  var id = @nearest(path)
  for name in path[@nodes[id].level..] { id = @add_child(id, name) }
  id
}

fn Hierarchy.add_child(edit self, parent: Id, name: Str) -> Id {
  require parent < @nodes.size

  id = @nodes.size
  level = @nodes[parent].level + 1
  @nodes.push(Node { name, parent, level })
  @nodes[parent].children[name] = id
  @depth = max(@depth, level)
  id
}

// Returns the names that lead from the root to a node.
pub fn Hierarchy.path(self, id: Id) -> List<Text> {
  claim terminates

  var names = List<Text>(), at = id
  while at != root {
    decreases at

    names.push(@nodes[at].name)
    at = @nodes[at].parent
  }

  names.reverse()
  names
}
