// Uses every call that README.md lists, for rates and for averages. importers.sh releases it.

import steady {
  Confidence, Count, Counts, Estimate, Evidence, Measurements, Places, Strength, Target, Tree,
}

fn main() {
  use_tree(Counts(228, 4100), Counts(1, 2))
  use_tree(Measurements([28.0, 30.0]), Measurements.from_summary(9, 35.0, 5.0))
  show(Measurements([28.0, 30.0]).standard_deviation() else 0.0)

  show([Strength.of(-1.0) is none, Count.of(-1) is none, Confidence.of(1.0) is none])
  show([Target.of(F64.nan()) is none, Places.of(16) is none])
}

fn use_tree<E: Evidence>(first: E, second: E) {
  var tree = Tree<E>.new()
  tree.add(["North", "Leeds"], first)
  tree.add(["North", "Whitby"], second)
  tree.add_node(["South", "Hove"])
  show(tree.depth())
  show(tree.estimate().strengths)

  estimates = tree.estimate([:estimated, :fixed(50.0)])
  use_node(estimates.root())
  use_node(estimates.get(["North", "Leeds"]) else panic("it was added"))
  for node in estimates.all() { use_node(node) }

  show_names(estimates.ranked(2, :highest_first))
  show_names(estimates.ranked(2, :lowest_first, least_count: 30))
  show_names(estimates.ranked_cautiously(2, :highest_first))
  show_names(estimates.ranked_cautiously(2, :lowest_first, confidence: 0.8, least_count: 30))
  show_names(estimates.left_out(2))
  show_names(estimates.left_out(2, least_count: 30))
}

fn use_node<E: Evidence>(node: Estimate<E>) {
  show((node.value(), node.observed() else 0.0, node.evidence().count(), node.worth()))
  show((node.interval(), node.interval(0.8)))
  show((node.verdict(0.07), node.verdict(0.07, confidence: 0.8, least_count: 30)))
  for share in node.shares() + node.shares(2) { show((share.source.name(), share.fraction)) }

  show((node.name(), node.path(), node.level(), node.parent()?.name() else ""))
  show_names(node.children())
}

fn show_names<E: Evidence>(nodes: [Estimate<E>]) { show(nodes.map(node => node.name())) }

// Every answer is printed, so that the compiler can't leave out the call that gave it.
fn show<T: Shown>(answer: T) { Console.print("{answer}") }
