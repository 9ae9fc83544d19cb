// How often 95% intervals hold the truth, on made-up data whose true rates and averages are known.

import steady { Estimate, Evidence, Pull }
import ./helpers { holds }
import ./simulated { Chain, World, squared_error, world_of_averages, world_of_rates }

data Tally { held: Int = 0, all: Int = 0 }

fn Tally.add<E: Evidence>(edit self, node: Estimate<E>, truth: F64) {
  if holds(node, truth) { @held += 1 }
  @all += 1
}

// Returns the end of a row of DETAILS.md's table, from enough chains to have 24,000 shops.
fn coverage<E: Evidence, F>(chain: Chain, draw: fn(Int) -> World<E> fails F) -> Text {
  var small = Tally {}, middling = Tally {}, large = Tally {}, regions = Tally {}
  var error = 0.0, raw_error = 0.0
  for seed in 0..24_000 / (chain.regions * chain.shops_in_each) {
    world = draw(seed)
    estimates = world.tree.estimate()
    error += squared_error(estimates, 2, world.shops)
    raw_error += squared_error(world.tree.estimate([:fixed(0.0); 2]), 2, world.shops)
    for at, region in estimates.root().children() { regions.add(region, world.regions[at]) }
    for at, shop in estimates.all().filter(node => node.level() == 2) {
      count = shop.evidence().count()
      edit tally = if count < 30 { small } else if count < 300 { middling } else { large }
      tally.add(shop, world.shops[at])
    }
  }

  held = [small, middling, large, regions]
    .map(tally => "{(100.0 * F64(tally.held) / F64(tally.all)).to_fixed(0)}%")
    .join(" ")
  "{held} {(error / raw_error).to_fixed(4)}"
}

// Regions are drawn at five times the shops' strength.
fn for_rates(regions: Int, shops_in_each: Int, strength: F64, center: F64 = 0.2) -> Text {
  chain = Chain { regions, shops_in_each, center }
  coverage(chain, seed => world_of_rates(seed, [5.0 * strength, strength], chain))
}

fn for_averages(regions: Int, shops_in_each: Int, strength: F64) -> Text {
  chain = Chain { regions, shops_in_each }
  coverage(chain, seed => world_of_averages(seed, [5.0 * strength, strength], chain))
}

test "intervals for rates hold the truth as often as DETAILS.md says" {
  set_time_limit(120s)
  expect for_rates(4, 300, 40.0) == "93% 94% 95% 94% 0.0759"
  expect for_rates(200, 6, 40.0) == "90% 93% 95% 95% 0.1005"
  expect for_rates(600, 2, 40.0) == "91% 93% 94% 95% 0.1032"
  expect for_rates(600, 2, 3.0) == "79% 91% 93% 91% 0.5885"
  expect for_rates(1, 3, 40.0) == "92% 88% 92% 93% 0.1794"
  expect for_rates(1, 3, 3.0) == "70% 84% 92% 95% 0.7601"
}

test "intervals for rare rates hold the truth as often as DETAILS.md says" {
  set_time_limit(120s)
  expect for_rates(200, 6, 2000.0, center: 0.002) == "93% 93% 94% 91% 0.0033"
  expect for_rates(200, 6, 200.0, center: 0.002) == "66% 69% 74% 83% 0.0340"
  expect for_rates(1, 20, 200.0, center: 0.002) == "75% 75% 79% 94% 0.1044"
}

test "where rare rates differ widely, nearly every miss is a low end that's too high" {
  pull = each(Pull.estimated, :fixed(200.0))
  var too_high = 0, too_low = 0
  for seed in 0..5 {
    world = world_of_rates(seed, [1000.0, 200.0], Chain { center: 0.002 })
    estimates = world.tree.estimate([:estimated, pull])
    for at, shop in estimates.all().filter(node => node.level() == 2) {
      if shop.interval().low > world.shops[at] { too_high += 1 }
      if shop.interval().high < world.shops[at] { too_low += 1 }
    }
  }

  expect too_high > 1500 and too_low < 30
}

test "intervals for averages hold the truth as often as DETAILS.md says" {
  set_time_limit(120s)
  expect for_averages(4, 300, 40.0) == "96% 95% 95% 95% 0.0728"
  expect for_averages(200, 6, 40.0) == "93% 94% 95% 95% 0.0969"
  expect for_averages(600, 2, 40.0) == "95% 94% 95% 96% 0.1020"
  expect for_averages(1, 3, 40.0) == "93% 90% 92% 93% 0.1849"
  expect for_averages(1, 3, 3.0) == "78% 90% 94% 94% 0.7661"
}

test "among many verdicts, some are wrong by chance" {
  var called = 0, wrong = 0
  for seed in 0..20 {
    world = world_of_rates(seed, [200.0, 40.0])
    for at, shop in world.tree.estimate().all().filter(node => node.level() == 2) {
      verdict = shop.verdict(0.2)
      if verdict is not (:above | :below) { continue }
      called += 1
      if (verdict == :above) != (world.shops[at] > 0.2) { wrong += 1 }
    }
  }

  expect (called, wrong) == (5164, 46)
}
