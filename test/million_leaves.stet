// Gives each of a million leaves an interval, a verdict and rounded shares, and ranks them
// cautiously.

import random
import steady { Confidence, Counts, Evidence, Measurements, Tree }

const leaves = 1_000_000

// It takes about a second, so this leaves room for a slow and busy machine.
const time_limit = 30s

fn main() {
  var rng = random.new(1), rates = Tree<Counts>.new(), averages = Tree<Measurements>.new()
  for leaf in 0..leaves {
    path: [Text; 2] = ["{leaf % 1000}", "{leaf}"]
    size = rng.between(5, 1000)
    rates.add(path, Counts(rng.between(0, size), size))
    averages.add(path, Measurements.from_summary(size, rng.normal(), 4.0))
  }

  // The compiler would work out a constant's quantile just once.
  confidence = Confidence(0.9 + 0.09 * rng.float())
  check(rates, confidence)
  check(averages, confidence)
}

fn check<E: Evidence>(tree: Tree<E>, confidence: Confidence) {
  start = Clock.monotonic()
  estimates = tree.estimate([:fixed(50.0); 2])
  ranking = estimates.ranked_cautiously(2, :highest_first, confidence)
  if ranking.size != leaves { panic("only {ranking.size} leaves were ranked") }

  target = estimates.root().value()
  var last_low = F64.infinity()
  for node in ranking {
    low = node.interval(confidence).low
    if not low <= last_low { panic("leaf {node.name()} is out of order") }
    if (node.verdict(target, confidence) == :above) != (low > target) {
      panic("leaf {node.name()} has the wrong verdict")
    }

    if node.shares(2).sum(share => share.fraction) != 1 {
      panic("leaf {node.name()}'s rounded shares don't sum to one")
    }

    last_low = low
  }

  taken = Clock.monotonic() - start
  Console.print("{leaves} leaves took {taken}")
  if taken > time_limit { panic("that's over {time_limit}") }
}
