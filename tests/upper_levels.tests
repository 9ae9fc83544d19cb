// The estimated strength of a level that's above the leaves, as DETAILS.md describes it. Each
// figure is the median of 21 draws.

import math
import steady { Evidence }
import ./simulated { World, median, squared_error, world_of_averages, world_of_rates }

const draws = 21
const alike = F64.infinity()

// The variance of the regions' true values, around the whole country's.
fn World.variance<E: Evidence>(self) -> F64 {
  math.sum_of(@regions, truth => (truth - 0.2).powi(2)) / F64(@regions.size)
}

test "the regions' strength is the one they were drawn with only if their shops are alike" {
  set_time_limit(120s)
  (strengths, expected) =
    each(([200.0, alike], 200.0), ([200.0, 40.0], 60.0), ([alike, 40.0], 90.0))
  found =
    List.filled_by(draws, seed => F64(world_of_rates(seed, strengths).tree.estimate().strengths[0]))
  expect median(found).is_near(expected, 0.1 * expected)
}

test "the regions' strength matches how much their true rates differ" {
  set_time_limit(120s)
  strengths = each([200.0, alike], [200.0, 40.0], [alike, 40.0])
  ratios = List.filled_by(draws, seed => {
    world = world_of_rates(seed, strengths)

    // A beta distribution's variance is mean * (1 - mean) / (strength + 1).
    world.tree.estimate().strengths[0] / (0.2 * 0.8 / world.variance() - 1.0)
  })

  expect median(ratios).is_near(1.0, 0.1)
}

test "the regions' strength matches how much their true averages differ" {
  set_time_limit(120s)
  strengths = each([200.0, alike], [200.0, 40.0], [alike, 40.0])
  ratios = List.filled_by(draws, seed => {
    world = world_of_averages(seed, strengths)
    world.tree.estimate().strengths[0] * world.variance()
  })

  expect median(ratios).is_near(1.0, 0.1)
}

test "the regions' estimated strength suits their rates better, and the shops' a little worse" {
  set_time_limit(120s)
  (strengths, cost_to_shops) = each(([200.0, 40.0], 1.08), ([alike, 40.0], 1.3))
  var shop_ratios = List<F64>()
  for seed in 0..draws {
    world = world_of_rates(seed, strengths)
    estimated = world.tree.estimate()
    known = world.tree.estimate(strengths.map(strength => :fixed(strength)))
    raw = world.tree.estimate([:fixed(0.0); 2])
    expect squared_error(estimated, 1, world.regions) < squared_error(known, 1, world.regions)

    error = squared_error(estimated, 2, world.shops)
    expect error < squared_error(raw, 2, world.shops) / 5.0
    shop_ratios.push(error / squared_error(known, 2, world.shops))
  }

  expect median(shop_ratios).is_near(cost_to_shops, 0.05)
}
