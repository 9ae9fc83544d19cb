// A hierarchy with evidence at its leaves.

import ./blending { Strength }
import ./estimates { Estimates }
import ./evidence { Count, Evidence }
import ./fitting { best_strength }
import ./hierarchy { Hierarchy, root }
import ./worth { strength_cap }

pub type Tree<E: Evidence> {
  hierarchy: Hierarchy,
  // What was added at each node, by its id.
  added: List<E>,
  // The number of observations in the whole tree.
  count: Count,
}
  claim @added.size == @hierarchy.nodes.size
  claim @count == total(@added, :observations)

  // No node has both data and children.
  claim every id in 1..@added.size { @added[@hierarchy.nodes[id].parent].count() == 0 }

// Only leaves have data, since a subtotal among the details would be counted twice.
pub type AddError = not_a_leaf(List<Text>) | under_a_leaf(List<Text>) | too_many_observations

AddError is Shown {
  fn text(self) -> LogLine {
    match self {
      :not_a_leaf(path) => "{label(path)} has children, so it can't have data of its own"
      :under_a_leaf(path) => "{label(path)} has data of its own, so it can't have children"
      :too_many_observations => "the tree would have more observations than an Int can count"
    }
  }
}

fn label(path: [Text]) -> LogLine {
  if path.is_empty() { "the root" } else { "{path.join("/")}" }
}

pub fn Tree.new() -> Tree<E> {
  Tree { hierarchy: Hierarchy.new(), added: [E.empty()], count: 0 }
}

// Adds evidence to what the leaf at `path` already has, and adds any nodes that are missing.
pub fn Tree.add(edit self, path: [Str], evidence: E) fails AddError {
  claim if fails { identical(self, old self) }
  claim if succeeds {
    every tally: Tally {
      total(@added, tally) == total(old @added, tally) + amount(evidence, tally)
    }
  }

  claim fails == (old self).refuses(path, evidence)

  // The evidence lands at the node that the path names, and no other node's changes.
  claim if succeeds {
    @hierarchy.extends(old @hierarchy)
      and @hierarchy.find(path) is some(leaf)
      and every id in 0..@added.size {
        identical(
          @added[id],
          if id == leaf { (old self).own(id).merged(evidence) } else { (old self).own(id) },
        )
      }
  }

  claim every id in old @added.size..@added.size { @hierarchy.is_on(id, path) }

  nearest = @hierarchy.nearest(path)
  node = @hierarchy.nodes[nearest]
  if node.level < path.size {
    if @added[nearest].count() > 0 { fail :under_a_leaf(@hierarchy.path(nearest)) }
  } else if evidence.count() > 0 and not node.children.is_empty() {
    fail :not_a_leaf(@hierarchy.path(nearest))
  }

  @count = @count.checked_add(evidence.count()) else fail :too_many_observations
  id = @hierarchy.insert(path)
  @added.grow_to(@hierarchy.nodes.size, E.empty())
  @added[id] = @added[id].merged(evidence)
}

// Makes sure that there's a node at `path`, so that it gets an estimate even if it has no data.
pub fn Tree.add_node(edit self, path: [Str]) fails AddError {
  claim fails == (old self).refuses(path, E.empty())
  claim if fails { identical(self, old self) } else { @hierarchy.find(path) is not none }
  claim every id in 0..@added.size { @added[id].count() == (old self).own(id).count() }

  @add(path, E.empty())
}

// The number of levels below the root.
pub fn Tree.depth(self) -> Int { @hierarchy.depth }

// How hard the nodes at one level are pulled toward their parents.
pub type Pull = estimated | fixed(Strength)

pub type EstimateError = no_data | wrong_number_of_pulls(Int, Int)

EstimateError is Shown {
  fn text(self) -> LogLine {
    match self {
      :no_data => "the tree has no data to estimate from"
      :wrong_number_of_pulls(given, depth) =>
        "the tree needs a pull for each level below its root, which is {depth} and not {given}"
    }
  }
}

// Estimates every node. `pulls` has an item for each level, starting with the root's children. If
// it's left out, every level's strength is estimated.
pub fn Tree.estimate(self, pulls: [Pull] = []) -> Estimates<E> fails EstimateError {
  claim fails == (@count == 0 or (pulls.size > 0 and pulls.size != @depth()))
  claim if succeeds {
    every tally: Tally { @adds_up_to(result.reported_evidence(), tally) }
  }

  claim if succeeds { identical(result.shape(), @hierarchy) }
  claim if succeeds { is_as_supplied(result.strengths, pulls) }
  claim if succeeds {
    @pulls_what_looks_exact(result.reported_evidence(), result.strengths, pulls)
  }

  if @count == 0 { fail :no_data }

  // A list of another size was probably meant for other levels than it would be used for.
  if not pulls.is_empty() and pulls.size != @depth() {
    fail :wrong_number_of_pulls(pulls.size, @depth())
  }

  pooled = @pooled()
  var strengths = List<Strength>(), capped_strengths = List<Strength>()
  for index, families in @families_by_level(pooled) {
    invariant strengths.size == index and is_as_supplied(strengths, pulls)

    pull = if pulls.is_empty() { Pull.estimated } else { pulls[index] }
    (strength, cap) = match pull {
      :fixed(supplied) => (supplied, F64.infinity())
      :estimated => (best_strength(families), strength_cap(families))
    }

    strengths.push(strength)
    capped_strengths.push(min(strength, cap))
  }

  least_deviation = E.least_deviation(@added, pooled[root])
  Estimates.new(@hierarchy, pooled, strengths, capped_strengths, least_deviation)
}

// For each level below the root, returns the evidence of the nodes that have any, grouped by
// parent.
fn Tree.families_by_level(self, pooled: [E]) -> List<List<List<E>>> {
  claim every index, families in result {
    if @looks_exact_at(index + 1, pooled) {
      every siblings in families {
        every sibling in siblings { sibling.looks_exact() }
      }
    }
  }

  var levels = List.filled(@depth(), List<List<E>>())
  for parent in @hierarchy.nodes {
    family = parent.children.map((_, id) => pooled[id]).filter(child => child.count() > 0)
    if not family.is_empty() { levels[parent.level].push(family) }
  }

  levels
}

// Returns all the evidence at or under each node, by its id.
fn Tree.pooled(self) -> List<E> {
  claim every tally: Tally { @adds_up_to(result, tally) }

  var pooled = copy @added
  for id in reverse 1..pooled.size {
    invariant @is_pooled_from(id, pooled, :observations)
    invariant @is_pooled_from(id, pooled, :hits)

    parent = @hierarchy.nodes[id].parent
    pooled[parent] = pooled[parent].merged(pooled[id])
  }

  pooled
}

// The claims above are written in terms of these definitions, which are never compiled.

// The two numbers that have to add up exactly.
type Tally = observations | hits

spec fn amount<E: Evidence>(evidence: E, tally: Tally) -> Int {
  match tally {
    :observations => evidence.count()
    :hits => evidence.hit_count()
  }
}

spec fn total<E: Evidence>(items: [E], tally: Tally) -> Int { items.sum(it => amount(it, tally)) }

// Whether each level that was given a strength has that one.
spec fn is_as_supplied(strengths: [Strength], pulls: [Pull]) -> Bool {
  every level, strength in strengths {
    if pulls.get(level) is some(:fixed(supplied)) { strength == supplied }
  }
}

// Whether each strength that was estimated from nodes that all look exact is at least 1.
spec fn Tree.pulls_what_looks_exact(
  self,
  pooled: [E],
  strengths: [Strength],
  pulls: [Pull],
) -> Bool {
  every index, strength in strengths {
    if pulls.get(index) is not some(:fixed(_)) and @looks_exact_at(index + 1, pooled) {
      strength >= 1.0
    }
  }
}

spec fn Tree.looks_exact_at(self, level: Int, pooled: [E]) -> Bool {
  every id, node in @hierarchy.nodes {
    if node.level == level { pooled.get(id) is some(evidence) and evidence.looks_exact() }
  }
}

// What was added at a node, which is nothing if it doesn't exist yet.
spec fn Tree.own(self, id: Int) -> E { @added.get(id) else E.empty() }

// Whether there would be too many observations, or a node with both data and children.
spec fn Tree.refuses(self, path: [Str], evidence: E) -> Bool {
  @count + evidence.count() > Int.max_value() or any id, node in @hierarchy.nodes {
    @hierarchy.is_on(id, path)
      and if node.level < path.size {
        @added[id].count() > 0
      } else {
        evidence.count() > 0 and not node.children.is_empty()
      }
  }
}

// The root has everything that was added, and each node has its own data and its children's.
spec fn Tree.adds_up_to(self, pooled: [E], tally: Tally) -> Bool {
  @is_pooled_from(1, pooled, tally) and amount(pooled[root], tally) == total(@added, tally)
}

// Whether just the nodes whose ids are `first` or more have been added to their parents.
spec fn Tree.is_pooled_from(self, first: Int, pooled: [E], tally: Tally) -> Bool {
  1 <= first <= pooled.size
    and pooled.size == @added.size
    and total(pooled[..first], tally) == total(@added, tally)
    and every id in 0..pooled.size {
      amount(pooled[id], tally)
        == amount(@added[id], tally) + @children_total(id, first, pooled, tally)
    }
}

// The total for those of a node's children whose ids are `first` or more.
spec fn Tree.children_total(self, parent: Int, first: Int, pooled: [E], tally: Tally) -> Int {
  decreases pooled.size - first

  if not 0 <= first < min(pooled.size, @hierarchy.nodes.size) { return 0 }
  own = if @hierarchy.nodes[first].parent == parent { amount(pooled[first], tally) } else { 0 }
  own + @children_total(parent, first + 1, pooled, tally)
}
