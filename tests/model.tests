// A slow, plain version of the package, written from README.md, DETAILS.md and NOTES.md. It has no
// tree, only a list of rows, and it shares no code with the package.

// Some observations at a leaf, and their sum. For a rate, that's the number of hits. Only averages
// need the sum of their squares.
pub data Row { path: List<Text>, count: Int, sum: Int, squares: Int = 0 }

pub type Model { rows: List<Row> = [] }

pub fn Model.new() -> Model { Model {} }

pub fn parent_of(path: [Text]) -> [Text] { path[..path.size - 1] }

fn Row.is_at_or_under(self, path: [Text]) -> Bool { @path.first_items(path.size) == path }

fn Row.has_data_above(self, other: Row) -> Bool {
  @count > 0 and other.path.size > @path.size and other.is_at_or_under(@path)
}

// Returns false if the row is refused.
pub fn Model.add(edit self, take row: Row) -> Bool {
  if @rows.any(other => other.has_data_above(row) or row.has_data_above(other)) { return false }
  @rows.push(row)
  true
}

// Every node's path, in the order that they were added.
pub fn Model.paths(self) -> List<List<Text>> {
  var paths = List<List<Text>>()
  for row in @rows {
    for end in 0..=row.path.size { paths.push_unique(row.path[..end]) }
  }

  paths
}

pub fn Model.children(self, parent: [Text]) -> List<List<Text>> {
  @paths().filter(path => not path.is_empty() and parent_of(path) == parent)
}

pub fn Model.count(self, path: [Text]) -> Int {
  @rows.sum(row => if row.is_at_or_under(path) { row.count } else { 0 })
}

pub fn Model.sum(self, path: [Text]) -> Int {
  @rows.sum(row => if row.is_at_or_under(path) { row.sum } else { 0 })
}

pub fn Model.observed(self, path: [Text]) -> F64? {
  if @count(path) == 0 { none } else { F64(@sum(path)) / F64(@count(path)) }
}

fn Model.weight(self, path: [Text], strengths: [F64]) -> F64 {
  if path.is_empty() { return 1.0 }
  n = F64(@count(path))
  if n == 0.0 { 0.0 } else { n / (n + strengths[path.size - 1]) }
}

pub fn Model.estimate(self, path: [Text], strengths: [F64]) -> F64 {
  weight = @weight(path, strengths)
  own = weight * (@observed(path) else 0.0)
  if path.is_empty() { own } else { own + (1.0 - weight) * @estimate(parent_of(path), strengths) }
}

// The share that a node gets from its ancestor at `level`, or from itself if that's its own level.
pub fn Model.share(self, path: [Text], level: Int, strengths: [F64]) -> F64 {
  var share = @weight(path[..level], strengths)
  for below in level + 1..=path.size { share *= 1.0 - @weight(path[..below], strengths) }
  share
}

// Rounds shares that are given in units of 1e-15, starting with the node's own.
pub fn rounded_shares(shares: [Int], places: Int) -> List<Int> {
  (one, step) = (10.pow(15), 10.pow(15 - places))
  var rounded = shares.map(share => nearest_multiple(share, step))
  while rounded.sum() != one {
    change = if rounded.sum() < one { step } else { -step }
    misses = List.filled_by(shares.size, at => (rounded[at] + change - shares[at]).abs())
    ancestor = misses[1..].find_min_by(miss => miss) else panic("the root's share is 1")
    rounded[1 + ancestor] += change
  }

  rounded
}

fn nearest_multiple(number: Int, step: Int) -> Int {
  below = number - number % step
  above = below + step
  if number - below == above - number {
    return if below / step % 2 == 0 { below } else { above }
  }

  if number - below < above - number { below } else { above }
}

// The most that an estimated strength counts for in the worths at a level.
pub fn Model.cap(self, level: Int) -> F64 {
  nodes = @paths().filter(path => path.size == level)
  var shared = 0
  for a in nodes {
    for b in nodes {
      if a != b and parent_of(a) == parent_of(b) { shared = max(shared, min(@count(a), @count(b))) }
    }
  }

  squares = nodes.sum(path => {
    (if shared == 0 { @count(path) } else { min(@count(path), 4 * shared) }).pow(2)
  })

  0.25 * F64(squares).sqrt()
}

// `strengths` are already capped, where they were estimated.
pub fn Model.worth(self, path: [Text], strengths: [F64]) -> F64 {
  n = F64(@count(path))
  if path.is_empty() { return n }
  (k, parent) = (strengths[path.size - 1], @worth(parent_of(path), strengths))
  if k == F64.infinity() { return parent }
  if n + k == 0.0 or parent == 0.0 { return 0.0 }
  1.0 / (1.0 / (n + k) + (k / (n + k)).powi(2) / parent)
}

// The sample variance of the values at or under a node, or 0 if no two differ.
fn Model.variance(self, path: [Text]) -> F64 {
  n = @count(path)
  squares = @rows.sum(row => if row.is_at_or_under(path) { row.squares } else { 0 })
  if n < 2 { 0.0 } else { F64(n * squares - @sum(path).pow(2)) / F64(n * (n - 1)) }
}

// The least deviation, which is the whole tree's, or 0 if no two values differ.
fn Model.least_deviation(self) -> F64 {
  var total = 0.0, weights = 0.0
  for path in @paths() {
    if @children(path).is_empty() and @count(path) > 0 {
      total += F64(@count(path) - 1) * @variance(path)
      weights += F64(@count(path) - 1)
    }
  }

  if total > 0.0 { (total / weights).sqrt() } else { @variance([]).sqrt() }
}

// The deviation in a node's interval.
pub fn Model.deviation(self, path: [Text]) -> F64 {
  if @count(path) >= 2 { return max(@variance(path).sqrt(), @least_deviation()) }
  if path.is_empty() { 0.0 } else { @deviation(parent_of(path)) }
}

// Wilson's score interval, as textbooks give it, with both parts of each fraction multiplied by n.
pub fn rate_interval(p: F64, n: F64, z: F64) -> (F64, F64) {
  if n == 0.0 { return (0.0, 1.0) }
  center = (n * p + z * z / 2.0) / (n + z * z)
  margin = z * (n * p * (1.0 - p) + z * z / 4.0).sqrt() / (n + z * z)
  (center - margin, center + margin)
}

pub fn average_interval(average: F64, worth: F64, deviation: F64, z: F64) -> (F64, F64) {
  if deviation == 0.0 or worth == 0.0 { return (-F64.infinity(), F64.infinity()) }
  (average - z * deviation / worth.sqrt(), average + z * deviation / worth.sqrt())
}

// The paths at a level that have enough data to be ranked, in the order that they were added.
pub fn Model.with_enough_data(self, level: Int, least_count: Int) -> List<List<Text>> {
  @paths().filter(path => path.size == level and @count(path) >= least_count)
}

// The level's other paths, in the same order.
pub fn Model.left_out(self, level: Int, least_count: Int) -> List<List<Text>> {
  @paths().filter(path => path.size == level and @count(path) < least_count)
}

// Puts each path after all those that beat it. They're given in the order that they were added.
pub fn Model.ranked(
  self,
  paths: [List<Text>],
  values: [F64],
  is_highest_first: Bool,
) -> List<List<Text>> {
  counts = paths.map(path => @count(path))
  var ranking = List.filled(paths.size, List<Text>())
  for at, path in paths {
    var ahead = 0
    for other in 0..paths.size {
      is_ahead = if values[other] != values[at] {
        (values[other] > values[at]) == is_highest_first
      } else if counts[other] != counts[at] {
        counts[other] > counts[at]
      } else {
        other < at
      }

      if is_ahead { ahead += 1 }
    }

    ranking[ahead] = path
  }

  ranking
}
