// Ways to name a node and to read a result, which several test files use.

import steady { Estimate, Estimates, Evidence, Interval }

// A slash in a name separates its levels.
pub fn path_of(name: Str) -> List<Str> { name.split('/').list() }

pub fn node_at<E: Evidence>(estimates: Estimates<E>, name: Str) -> Estimate<E> {
  from estimates

  estimates.get(path_of(name)) else panic("there's no {name}")
}

pub fn observed<E: Evidence>(node: Estimate<E>) -> F64 { node.observed() else panic("it has data") }

pub fn names<E: Evidence>(nodes: [Estimate<E>]) -> List<Text> {
  nodes.map(node => Text(node.name()))
}

pub fn shown(interval: Interval, places: Int = 6) -> Text {
  "{interval.low.to_fixed(places)} to {interval.high.to_fixed(places)}"
}

pub const endless = Interval { low: -F64.infinity(), high: F64.infinity() }

// Whether the node's 95% interval has the true value in it.
pub fn holds<E: Evidence>(node: Estimate<E>, truth: F64) -> Bool {
  node.interval().low <= truth <= node.interval().high
}
