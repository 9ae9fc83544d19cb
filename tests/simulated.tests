// Made-up data whose true rates and averages are known.

import random { Rng }
import steady { Counts, Estimates, Evidence, Measurements, Tree }

// The draws come from Pólya's urn, which is the same as drawing a true rate from a beta
// distribution with this mean and strength, and then counting hits at that rate.
fn draw_counts(edit rng: Rng, mean: F64, strength: F64, trials: Int) -> Counts {
  var hits = 0
  for done in 0..trials {
    if rng.chance((mean * strength + F64(hits)) / (strength + F64(done))) { hits += 1 }
  }

  Counts(hits, trials)
}

// Sizes are spread evenly on a log scale, so most shops are small.
fn draw_size(edit rng: Rng, largest: F64) -> Int {
  largest.pow(rng.float()).to_int() else panic("it's at most `largest`")
}

// Shops whose rates were drawn around their region's with the given strength. A region's is from
// 5% to 45%, divided by `rarity`.
pub fn drawn_rates(
  seed: Int,
  strength: F64,
  regions: Int,
  shops_in_each: Int,
  rarity: F64 = 1.0,
) -> Tree<Counts> {
  var rng = random.new(seed), tree = Tree<Counts>.new()
  for region in 0..regions {
    mean = (0.05 + 0.4 * rng.float()) / rarity
    for shop in 0..shops_in_each {
      trials = draw_size(edit rng, 1000.0)
      tree.add(["{region}", "{shop}"], draw_counts(edit rng, mean, strength, trials))
    }
  }

  tree
}

// The same for averages, with each shop's true one.
pub fn drawn_averages(
  seed: Int,
  strength: F64,
  regions: Int,
  shops_in_each: Int,
) -> (Tree<Measurements>, List<F64>) {
  var rng = random.new(seed), tree = Tree<Measurements>.new(), truths = List<F64>()
  for region in 0..regions {
    mean = 100.0 + rng.normal()
    for shop in 0..shops_in_each {
      truth = mean + rng.normal()
      size = draw_size(edit rng, 100.0)
      values = List.filled_by(size, _ => truth + strength.sqrt() * rng.normal())
      tree.add(["{region}", "{shop}"], Measurements(values))
      truths.push(truth)
    }
  }

  (tree, truths)
}

// A tree, and the true values of its regions and shops. A region's is that of its shops, weighted
// by their sizes.
pub data World<E: Evidence> { tree: Tree<E>, regions: List<F64>, shops: List<F64> }

// The size of a chain of shops, and the whole country's true rate or average.
pub data Chain { regions: Int = 200, shops_in_each: Int = 6, center: F64 = 0.2 }

// `around` draws a true value with a strength, and `observe` draws
// some observations of one.
fn drawn_world<E: Evidence, F>(
  seed: Int,
  strengths: [F64; 2],
  chain: Chain,
  around: fn(edit Rng, F64, F64) -> F64,
  observe: fn(edit Rng, F64, Int) -> E fails F,
) -> World<E> {
  var rng = random.new(seed), world = World { tree: Tree<E>.new(), regions: [], shops: [] }
  for region in 0..chain.regions {
    center = around(edit rng, chain.center, strengths[0])
    var sum = 0.0, count = 0
    for shop in 0..chain.shops_in_each {
      truth = around(edit rng, center, strengths[1])
      size = draw_size(edit rng, 1000.0)
      world.tree.add(["{region}", "{shop}"], observe(edit rng, truth, size))
      world.shops.push(truth)
      sum += truth * F64(size)
      count += size
    }

    world.regions.push(sum / F64(count))
  }

  world
}

pub fn world_of_rates(seed: Int, strengths: [F64; 2], chain: Chain = Chain {}) -> World<Counts> {
  drawn_world(seed, strengths, chain, draw_beta, draw_hits)
}

pub fn draw_hits(edit rng: Rng, rate: F64, trials: Int) -> Counts {
  var hits = 0
  for _ in 0..trials {
    if rng.chance(rate) { hits += 1 }
  }

  Counts(hits, trials)
}

// A measurement's variance is 1.
pub fn world_of_averages(
  seed: Int,
  strengths: [F64; 2],
  chain: Chain = Chain {},
) -> World<Measurements> {
  drawn_world(seed, strengths, chain, draw_normal, (edit rng, mean, count) => {
    Measurements(List.filled_by(count, _ => mean + rng.normal()))
  })
}

// Unlike `draw_hits`, this takes no longer for a huge node, whose errors are as good as normal.
pub fn draw_rate(edit rng: Rng, rate: F64, trials: Int) -> Counts {
  if trials < 1000 { return draw_hits(edit rng, rate, trials) }
  hits = F64(trials) * rate + rng.normal() * (F64(trials) * rate * (1.0 - rate)).sqrt()
  Counts(hits.round().to_int_clamped(0, trials), trials)
}

// A summary of values whose variance is 1.
pub fn draw_average(edit rng: Rng, mean: F64, count: Int) -> Measurements {
  Measurements.from_summary(count, draw_normal(edit rng, mean, F64(count)), 1.0)
}

pub fn draw_normal(edit rng: Rng, mean: F64, strength: F64) -> F64 {
  mean + rng.normal() / strength.sqrt()
}

pub fn draw_beta(edit rng: Rng, mean: F64, strength: F64) -> F64 {
  if strength == F64.infinity() { return mean }
  hits = draw_gamma(edit rng, mean * strength)
  hits / (hits + draw_gamma(edit rng, (1.0 - mean) * strength))
}

// Marsaglia and Tsang's method.
fn draw_gamma(edit rng: Rng, shape: F64) -> F64 {
  if shape < 1.0 {
    return draw_gamma(edit rng, shape + 1.0) * rng.float().pow(1.0 / shape)
  }

  scale = shape - 1.0 / 3.0
  loop {
    normal = rng.normal()
    cube = (1.0 + normal / (9.0 * scale).sqrt()).powi(3)
    if cube > 0.0 and rng.float().ln() < normal * normal / 2.0 + scale * (1.0 - cube + cube.ln()) {
      return scale * cube
    }
  }
}

// `truths` has a value for each node at the level, in the order that they were added.
pub fn squared_error<E: Evidence>(estimates: Estimates<E>, level: Int, truths: [F64]) -> F64 {
  var total = 0.0
  for at, node in estimates.all().filter(node => node.level() == level) {
    total += (node.value() - truths[at]).powi(2)
  }

  total
}

pub fn median(values: [F64]) -> F64 { values.sorted_by(value => value)[values.size / 2] }
