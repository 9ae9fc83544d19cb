test "a path's missing ancestors are added with it" {
  var hierarchy = Hierarchy.new()
  leeds = hierarchy.insert(["North", "Leeds"])
  expect hierarchy.find(["North"]) == hierarchy.nodes[leeds].parent
  expect hierarchy.find([]) == root and hierarchy.depth == 2
  expect hierarchy.find(["Leeds"]) is none and hierarchy.find(["North", "Leeds", "Till"]) is none
}

test "the same name under two parents is two nodes" {
  var hierarchy = Hierarchy.new()
  expect hierarchy.insert(["Kent", "Ashford"]) != hierarchy.insert(["Surrey", "Ashford"])
}

// With so few names, paths often overlap.
type Name = a | b | c

test "each path has one node, which leads back to it" (paths: List<List<Name>>) {
  var hierarchy = Hierarchy.new(), prefixes = Set<List<Name>>()
  prefixes.add([])
  for path in paths {
    names = path.map(name => name.name)
    id = hierarchy.insert(names)
    expect hierarchy.find(names) == id and hierarchy.nodes[id].level == path.size
    expect hierarchy.path(id).join("/") == names.join("/")
    for end in 0..=path.size { prefixes.add(path[..end]) }
  }

  expect hierarchy.nodes.size == prefixes.size
  expect hierarchy.depth == (paths.map(path => path.size).max() else 0)
}
