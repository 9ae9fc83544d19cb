// A pooled average is right to its last digits, however its values arrive.

import math { ExactSum }
import steady { Evidence, Measurements, Tree }
import ./helpers { names }

test "late values still count, if they're close together and far from zero" {
  var tree = Tree<Measurements>.new()
  for value in [1e12, 1e12 + 1.0] {
    for _ in 0..20_000 { tree.add(["clock"], Measurements([value])) }
  }

  clock = tree.estimate().root().evidence()
  expect clock.observed() == 1e12 + 0.5
  expect (try clock.standard_deviation()).is_near(0.5, 0.001)
}

test "one huge value among many small ones gives the same average, first or last" {
  huge = Measurements([1e17])
  small = Measurements.from_summary(1_000_000_000_000 - 1, 1.0, 0.0)
  expect (try small.merged(huge).observed()).is_near(100_001.0, 1e-9)
  expect (try huge.merged(small).observed()).is_near(100_001.0, 1e-9)
}

test "shops with the same ratings in another order tie, so the first that was added wins" {
  var tree = Tree<Measurements>.new()
  tree.add(["first"], Measurements([1.0, 2.0, 5.0]))
  tree.add(["second"], Measurements([5.0, 2.0, 1.0]))
  tree.add(["third"], Measurements([1.0, 5.0, 2.0]))
  ranking =
    tree.estimate([:fixed(0.0)]).ranked(1, each(:highest_first, :lowest_first), least_count: 0)
  expect names(ranking) == ["first", "second", "third"]
}

// Up to a trillion equal values, which are added as a summary, and then a few more one at a time.
// They're a number of steps away from an offset, and may be far larger or smaller than the others.
data Batch { shop: Shop, steps: i16, power: Power, size: Power, singles: u8 }

type Shop = a | b | c
type Power = Int where 0 <= it <= 40

fn Batch.count(self) -> Int { (1 << @size) + @singles }

fn Batch.value(self, offset: F64) -> F64 { offset + 0.1 * F64(@steps) * F64(1 << @power) }

// Compares a node's summary with the textbook's two passes, whose sums are exact here.
fn expect_summary(found: Measurements, batches: [Batch], offset: F64) {
  count = F64(batches.sum(batch => batch.count()))
  var sum = ExactSum.new(), size = 0.0, squares = 0.0
  for batch in batches {
    sum.add_product(F64(batch.count()), batch.value(offset))
    size += F64(batch.count()) * batch.value(offset).abs() / count
  }

  mean = sum.value() / count
  for batch in batches {
    squares += F64(batch.count()) * (batch.value(offset) - mean).powi(2)
  }

  // The second term only matters where large values cancel.
  expect found.observed() is some(pooled)
    and pooled.is_near(mean, 1e-15 * mean.abs() + 1e-25 * size)

  // A standard deviation can't be known more finely than the values themselves are.
  if found.standard_deviation() is some(pooled) {
    deviation = (squares / (count - 1.0)).sqrt()
    expect pooled.is_near(deviation, 1e-12 * deviation + 1e-15 * size)
  }
}

test "every pooled average and standard deviation agrees with exact sums" (
  first: Batch,
  rest: List<Batch>,
) {
  offset = each(0.0, 1e12, -3e14)
  batches = [first] + rest
  var tree = Tree<Measurements>.new()
  for batch in batches {
    value = batch.value(offset)
    tree.add([batch.shop.name], Measurements.from_summary(1 << batch.size, value, 0.0))
    for _ in 0..batch.singles { tree.add([batch.shop.name], Measurements([value])) }
  }

  for node in tree.estimate([:fixed(0.0)]).all() {
    under = batches.filter(batch => node.level() == 0 or batch.shop.name == node.name())
    expect_summary(node.evidence(), under, offset)
  }
}
