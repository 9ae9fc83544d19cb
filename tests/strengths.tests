// Estimated strengths, tried on made-up data whose true rates and averages are known.

import random { Rng }
import steady { Counts, Estimates, Evidence, Measurements, Tree }
import ./samples { shops }

// The draws come from Pólya's urn, which is the same as drawing a true rate from a beta
// distribution with this mean and strength, and then counting hits at that rate.
fn draw_counts(edit rng: Rng, mean: F64, strength: F64, trials: Int) -> Counts {
  var hits = 0
  for done in 0..trials {
    if rng.chance((mean * strength + F64(hits)) / (strength + F64(done))) { hits += 1 }
  }

  Counts(hits, trials)
}

// Sizes are spread evenly on a log scale, so most shops are small.
fn draw_size(edit rng: Rng, largest: F64) -> Int {
  largest.pow(rng.float()).to_int() else panic("it's at most `largest`")
}

// Returns the strength that's estimated for shops whose rates were drawn with the given one.
fn recovered_strength(strength: F64, regions: Int, shops_in_each: Int) -> F64 {
  var rng = random.new(1), tree = Tree<Counts>.new()
  for region in 0..regions {
    mean = 0.05 + 0.4 * rng.float()
    for shop in 0..shops_in_each {
      trials = draw_size(edit rng, 1000.0)
      tree.add(["{region}", "{shop}"], draw_counts(edit rng, mean, strength, trials))
    }
  }

  tree.estimate().strengths[1]
}

test "the strength behind some rates is recovered, from small or large families" {
  (strength, regions, shops_in_each) = each((3.0, 4, 300), (40.0, 4, 300), (40.0, 600, 2))
  expect recovered_strength(strength, regions, shops_in_each).is_near(strength, 0.25 * strength)
}

// Such rates crowd near zero, and two of them can't tell a low mean from a wide spread. Even
// integrating over each pair's mean comes out a third or more too strong here.
test "for pairs of very unlike rates, the estimated pull errs on the strong side" {
  expect 3.0 <= recovered_strength(3.0, 600, 2) <= 6.0
}

test "the strength behind some averages is recovered, and the estimates beat the raw ones" {
  (regions, shops_in_each) = each((4, 300), (600, 2))
  strength = each(0.5, 20.0)
  var rng = random.new(2), tree = Tree<Measurements>.new(), truths = List<F64>()
  for region in 0..regions {
    mean = 100.0 + rng.normal()
    for shop in 0..shops_in_each {
      truth = mean + rng.normal()
      size = draw_size(edit rng, 100.0)
      values = List.filled_by(size, _ => truth + strength.sqrt() * rng.normal())
      tree.add(["{region}", "{shop}"], Measurements(values))
      truths.push(truth)
    }
  }

  estimates = tree.estimate()
  expect estimates.strengths[1].is_near(strength, 0.25 * strength)
  expect squared_error(estimates, truths) < squared_error(tree.estimate([:fixed(0.0); 2]), truths)
}

fn squared_error<E: Evidence>(estimates: Estimates<E>, truths: [F64]) -> F64 {
  var total = 0.0
  for at, shop in estimates.all().filter(node => node.level() == 2) {
    total += (shop.value() - truths[at]).powi(2)
  }

  total
}

test "the unit of measurement doesn't change a strength" {
  (scale, offset) = each((1.0, 1e6), (1e-90, 0.0), (-1e90, 0.0))
  var plain = Tree<Measurements>.new(), scaled = Tree<Measurements>.new()
  for (name, value) in [("a", 1.0), ("a", 3.0), ("b", 8.0), ("b", 9.0), ("b", 7.0), ("c", 14.0)] {
    plain.add([name], Measurements([value]))
    scaled.add([name], Measurements([value * scale + offset]))
  }

  expected = plain.estimate().strengths[0]
  expect scaled.estimate().strengths[0].is_near(expected, expected / 1000.0)
}

test "one level's strength can be supplied while another's is estimated" {
  strengths = shops().estimate([:estimated, :fixed(6.0)]).strengths
  expect strengths == [shops().estimate().strengths[0], 6.0]
}

test "a tree that's only a root has no strengths" {
  var tree = Tree<Counts>.new()
  tree.add([], Counts(1, 4))
  estimates = tree.estimate()
  expect estimates.strengths.is_empty() and estimates.root().value() == 0.25
}
