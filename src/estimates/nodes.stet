// Finds a node, and reads its estimate, its data and its place in the tree.

part of estimates

// One node's result. It borrows the Estimates that it came from.
pub type Estimate<E: Evidence> { estimates: read Estimates<E>, id: Id }
  claim @id < @estimates.values.size

// A closure has to make an Estimate through this. An importer's proofs may see the closure without
// the list that its ids come from, and its release would then fail on Estimate's claim.
fn Estimates.at(self, id: Id) -> Estimate<E> {
  require id < @values.size

  Estimate { estimates: self, id }
}

pub fn Estimates.root(self) -> Estimate<E> { Estimate { estimates: self, id: root } }

// Returns none if the tree has no node at `path`.
pub fn Estimates.get(self, path: [Str]) -> Estimate<E>? {
  from self

  claim if result is some(node) { node.is_from(self) }
  claim every id in 0..@values.size { @hierarchy.has_path(id, path) == (result?.id == id) }

  Estimate { estimates: self, id: try @hierarchy.find(path) }
}

// Returns every node's estimate, in the order that the nodes were added, so parents come first.
pub fn Estimates.all(self) -> List<Estimate<E>> {
  claim result.size == @values.size
  claim every id, node in result { node.is_from(self) and node.id == id }

  List.filled_by(@values.size, id => @at(id))
}

// The estimated rate or average.
pub fn Estimate.value(self) -> F64 { @estimates.values[@id] }

// How many observations the estimate is worth.
pub fn Estimate.worth(self) -> F64 { @estimates.worths[@id] }

// The rate or average of the node's own data, or none if it has no data.
pub fn Estimate.observed(self) -> F64? { @evidence().observed() }

// All the data at or under the node.
pub fn Estimate.evidence(self) -> E {
  claim identical(result, @estimates.reported_evidence()[@id])

  @estimates.pooled[@id]
}

// The root's name is empty.
pub fn Estimate.name(self) -> Str { @estimates.hierarchy.nodes[@id].name }

pub fn Estimate.path(self) -> List<Text> {
  claim @estimates.hierarchy.has_path(@id, result)

  @estimates.hierarchy.path(@id)
}

// The root is at level 0, its children are at level 1, and so on.
pub fn Estimate.level(self) -> Int { @estimates.hierarchy.nodes[@id].level }

// Returns none for the root.
pub fn Estimate.parent(self) -> Estimate<E>? {
  claim (result is none) == (@id == root)
  claim if result is some(parent) {
    parent.is_from(@estimates) and parent.id == @estimates.hierarchy.nodes[@id].parent
  }

  if @id == root { return none }
  Estimate { estimates: @estimates, id: @estimates.hierarchy.nodes[@id].parent }
}

// Returns the node's children, in the order that they were added.
pub fn Estimate.children(self) -> List<Estimate<E>> {
  claim every child in result { child.is_from(@estimates) }
  claim every id, node in @estimates.hierarchy.nodes {
    (id != root and node.parent == @id) == any child in result { child.id == id }
  }

  claim is_rising(result.map(child => child.id))

  @estimates.hierarchy.nodes[@id].children.map((_, id) => @estimates.at(id))
}

// The claims above are written in terms of these definitions, which are never compiled.

spec fn Estimate.is_from(self, estimates: Estimates<E>) -> Bool { identical(@estimates, estimates) }

pub spec fn Estimate.is_sibling_of(self, other: Estimate<E>) -> Bool {
  @is_from(other.estimates)
    and @id != root
    and other.id != root
    and @parent()?.id == other.parent()?.id
}

// The strength at the node's level. Nothing pulls on the root.
pub spec fn Estimate.strength(self) -> Strength { @estimates.strengths.get(@level() - 1) else 0.0 }
