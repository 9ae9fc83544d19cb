// Generated trees of both kinds, compared with the plain model.

import steady { Counts, Estimate, Estimates, Evidence, Measurements, Order, Pull, Tree }
import ./model { Model, Row, average_interval, parent_of, rate_interval, rounded_shares }
import ./samples { Name }

// Paths are short so that they often overlap, and most are long enough to leave room for others.
data Path { region: Name, shop: Name?, rest: List<Name> } where rest.size <= 2

fn Path.names(self) -> List<Text> {
  shop = @shop else return [@region.name]
  ([@region, shop] + @rest).map(name => Text(name.name))
}

data CountsRow { path: Path, hits: u16, misses: u16 }
data ValuesRow { path: Path, values: List<i16> }

// A tree and a model that were given the same rows. No observation is further from 0 than `scale`.
// The tree's observations are the model's, multiplied by `unit`.
type Twins<E: Evidence> { tree: Tree<E>, model: Model, is_rate: Bool, scale: F64, unit: F64 = 1.0 }

fn Twins.add(edit self, row: Row, evidence: E) {
  if @model.add(row) {
    @tree.add(row.path, evidence)
  } else {
    expect @tree.add(row.path, evidence) fails :not_a_leaf(_) | :under_a_leaf(_)
  }
}

fn rates(rows: [CountsRow]) -> Twins<Counts> {
  var twins = Twins { tree: Tree<Counts>.new(), model: Model(), is_rate: true, scale: 1.0 }
  twins.add(Row { path: ["always"], count: 3, sum: 1 }, Counts(1, 3))
  for row in rows {
    trials = Int(row.hits) + row.misses
    twins.add(
      Row { path: row.path.names(), count: trials, sum: row.hits },
      Counts(row.hits, trials),
    )
  }

  twins
}

fn averages(rows: [ValuesRow], unit: F64) -> Twins<Measurements> {
  var twins = Twins {
    tree: Tree<Measurements>.new(),
    model: Model(),
    is_rate: false,
    scale: 32_768.0,
    unit,
  }

  twins.add(Row { path: ["always"], count: 2, sum: 3, squares: 5 }, Measurements([
    unit,
    2.0 * unit,
  ]))
  for row in rows {
    sum = row.values.sum(value => Int(value))
    squares = row.values.sum(value => Int(value).pow(2))
    evidence = Measurements(row.values.map(value => F64(value) * unit))
    twins.add(Row { path: row.path.names(), count: row.values.size, sum, squares }, evidence)
  }

  twins
}

// Generated floats are mostly extreme, so these stand for the strengths that blend two values.
type Choice = any_pull(Pull) | eighths(u8) | whole(u16)

fn Choice.pull(self) -> Pull {
  match self {
    :any_pull(pull) => pull
    :eighths(count) => :fixed(F64(count) / 8.0)
    :whole(strength) => :fixed(F64(strength))
  }
}

fn Twins.expect_agreement(self, choices: [Choice; 3]) {
  paths = @model.paths()
  expect @tree.depth() == paths.map(path => path.size).max()

  pulls = List.filled_by(@tree.depth(), level => choices[level % 3].pull())
  estimates = @tree.estimate(pulls)
  expect estimates.strengths.size == pulls.size
  for level, pull in pulls {
    if pull is :fixed(strength) { expect estimates.strengths[level] == strength }
  }

  strengths = estimates.strengths.map(strength => F64(strength))
  capped = List.filled_by(pulls.size, at => {
    if pulls[at] is :estimated { min(strengths[at], @model.cap(at + 1)) } else { strengths[at] }
  })

  expect estimates.all().map(node => node.path()) == paths
  for path in paths {
    node = estimates.get(path) else panic("the tree has lost {path}")
    expect estimates.get(path + ["missing"]) is none
    @expect_place(node, path)
    @expect_values(node, path, strengths)
    @expect_shares(node, path, strengths)
    expect_rounded_shares(node)
    @expect_interval(node, @model.worth(path, capped), @model.deviation(path))
  }

  for level in -1..=@tree.depth() + 1 {
    for least_count in @least_counts(level) {
      for order in Order.all {
        @expect_ranking(estimates, level, order, least_count)
        @expect_cautious_ranking(estimates, level, order, least_count)
      }

      expect estimates.left_out(level, least_count).map(node => node.path())
        == @model.left_out(level, least_count)
    }
  }
}

fn Twins.expect_place(self, node: Estimate<E>, path: [Text]) {
  expect node.path() == path and node.level() == path.size and node.name() == (path.last() else "")
  expect node.children().map(child => child.path()) == @model.children(path)
  expect (node.parent() is none) == path.is_empty()
  if node.parent() is some(parent) { expect parent.path() == parent_of(path) }
}

fn Twins.expect_values(self, node: Estimate<E>, path: [Text], strengths: [F64]) {
  tolerance = 1e-14 * @scale
  expect node.evidence().count() == @model.count(path)
  expect (node.value() / @unit).is_near(@model.estimate(path, strengths), tolerance)
  if @model.observed(path) is some(observed) {
    expect node.observed() is some(found) and (found / @unit).is_near(observed, tolerance)
  } else {
    expect node.observed() is none and node.value() == node.parent()?.value()
  }
}

fn Twins.expect_shares(self, node: Estimate<E>, path: [Text], strengths: [F64]) {
  shares = node.shares()
  expect shares.size == path.size + 1 and shares.sum(share => share.fraction) == 1

  // Each fraction is rounded to 15 places, and takes on the rounding of those before it.
  tolerance = 1e-15 * F64(shares.size)
  var rebuilt = 0.0
  for steps_up, share in shares {
    level = path.size - steps_up
    expect share.source.path() == path[..level]
    expect F64(share.fraction).is_near(@model.share(path, level, strengths), tolerance)
    if share.source.observed() is some(observed) {
      rebuilt += F64(share.fraction) * observed
    } else {
      expect share.fraction == 0
    }
  }

  expect rebuilt.is_near(node.value(), tolerance * @scale * @unit)
}

// This goes by the package's unrounded shares, which `expect_shares` has checked.
fn expect_rounded_shares<E: Evidence>(node: Estimate<E>) {
  exact = node.shares()
  for places in 0..=15 {
    shares = node.shares(places)
    expect shares.map(share => share.source.path()) == exact.map(share => share.source.path())
    expect shares.map(share => share.fraction.units)
      == rounded_shares(exact.map(share => share.fraction.units), places)
  }
}

// Some confidences, and their quantiles.
const quantiles = [(0.5, 0.674489750196082), (0.95, 1.959963984540054), (0.9999, 3.89059188641312)]

// This goes by the package's estimate, which `expect_values` has checked. `deviation` is the
// model's.
fn Twins.expect_interval(self, node: Estimate<E>, worth: F64, deviation: F64) {
  expect node.worth().is_near(worth, 1e-14 * worth)
  for (confidence, z) in quantiles {
    (low, high) = if @is_rate {
      rate_interval(node.value(), worth, z)
    } else {
      average_interval(node.value(), worth, deviation * @unit, z)
    }

    interval = node.interval(confidence)
    if low.is_finite() {
      tolerance = 1e-11 * (low.abs() + high.abs())
      expect interval.low.is_near(low, tolerance) and interval.high.is_near(high, tolerance)
    } else {
      expect interval.low == low and interval.high == high
    }
  }
}

// One that ranks every node, one that the level's last node just meets, and one that it just
// misses.
fn Twins.least_counts(self, level: Int) -> List<Int> {
  paths = @model.paths()
  last = paths.last_where(path => path.size == level) else return [0]
  [0, @model.count(last), @model.count(last) + 1]
}

// This goes by the package's estimates, since the model rounds differently and could split a tie.
fn Twins.expect_ranking(self, estimates: Estimates<E>, level: Int, order: Order, least_count: Int) {
  paths = @model.with_enough_data(level, least_count)
  values = paths.map(path => estimates.get(path)?.value() else panic("the tree has lost {path}"))
  expected = @model.ranked(paths, values, is_highest_first: order == :highest_first)
  expect estimates.ranked(level, order, least_count).map(node => node.path()) == expected
}

// And this goes by its intervals.
fn Twins.expect_cautious_ranking(
  self,
  estimates: Estimates<E>,
  level: Int,
  order: Order,
  least_count: Int,
) {
  paths = @model.with_enough_data(level, least_count)
  ends = paths.map(path => {
    interval = estimates.get(path)?.interval(0.8) else panic("the tree has lost {path}")
    if order == :highest_first { interval.low } else { interval.high }
  })

  expected = @model.ranked(paths, ends, is_highest_first: order == :highest_first)
  expect estimates.ranked_cautiously(level, order, 0.8, least_count).map(node => node.path())
    == expected
}

test "a tree of rates agrees with the model" (rows: List<CountsRow>, choices: [Choice; 3]) {
  rates(rows).expect_agreement(choices)
}

test "a tree of averages agrees with the model" (rows: List<ValuesRow>, choices: [Choice; 3]) {
  averages(rows, 1.0).expect_agreement(choices)
}

// The proof of the formula says little about values that are this large or this small.
test "a tree of huge or tiny averages agrees with the model" (
  rows: List<ValuesRow>,
  choices: [Choice; 3],
) {
  averages(rows, 2.0.powi(each(310, -400))).expect_agreement(choices)
}
