// Made-up data whose true rates and averages are known.

import random { Rng }
import steady { Counts, Estimates, Evidence, Measurements, Tree }

// The draws come from Pólya's urn, which is the same as drawing a true rate from a beta
// distribution with this mean and strength, and then counting hits at that rate.
fn draw_counts(edit rng: Rng, mean: F64, strength: F64, trials: Int) -> Counts {
  var hits = 0
  for done in 0..trials {
    if rng.chance((mean * strength + F64(hits)) / (strength + F64(done))) { hits += 1 }
  }

  Counts(hits, trials)
}

// Sizes are spread evenly on a log scale, so most shops are small.
pub fn draw_size(edit rng: Rng, largest: F64) -> Int {
  largest.pow(rng.float()).to_int() else panic("it's at most `largest`")
}

// Shops whose rates were drawn around their region's with the given strength.
pub fn drawn_rates(seed: Int, strength: F64, regions: Int, shops_in_each: Int) -> Tree<Counts> {
  var rng = random.new(seed), tree = Tree<Counts>.new()
  for region in 0..regions {
    mean = 0.05 + 0.4 * rng.float()
    for shop in 0..shops_in_each {
      trials = draw_size(edit rng, 1000.0)
      tree.add(["{region}", "{shop}"], draw_counts(edit rng, mean, strength, trials))
    }
  }

  tree
}

// The same for averages, with each shop's true one.
pub fn drawn_averages(
  seed: Int,
  strength: F64,
  regions: Int,
  shops_in_each: Int,
) -> (Tree<Measurements>, List<F64>) {
  var rng = random.new(seed), tree = Tree<Measurements>.new(), truths = List<F64>()
  for region in 0..regions {
    mean = 100.0 + rng.normal()
    for shop in 0..shops_in_each {
      truth = mean + rng.normal()
      size = draw_size(edit rng, 100.0)
      values = List.filled_by(size, _ => truth + strength.sqrt() * rng.normal())
      tree.add(["{region}", "{shop}"], Measurements(values))
      truths.push(truth)
    }
  }

  (tree, truths)
}

// `truths` has a value for each node at the level, in the order that they were added.
pub fn squared_error<E: Evidence>(estimates: Estimates<E>, level: Int, truths: [F64]) -> F64 {
  var total = 0.0
  for at, node in estimates.all().filter(node => node.level() == level) {
    total += (node.value() - truths[at]).powi(2)
  }

  total
}

pub fn median(values: [F64]) -> F64 { values.sorted_by(value => value)[values.size / 2] }
