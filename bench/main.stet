// Times each stage on a tree with a million leaves, in 100 regions of 100 districts.

import random { Rng }
import steady { Counts, Evidence, Measurements, Tree }

const leaves = 1_000_000

fn main() {
  time_stages("counts", (edit rng, size) => {
    rate = 0.02 + 0.06 * rng.float()
    Counts((F64(size) * rate + rng.float()).to_int() else panic("it's small"), size)
  })

  time_stages("measurements", (edit rng, size) => {
    Measurements.from_summary(size, 50.0 + rng.normal(), 4.0)
  })
}

fn time_stages<E: Evidence, F>(kind: Str, draw: fn(edit Rng, Int) -> E fails F) {
  var rng = random.new(1), tree = Tree<E>.new()
  timed("{kind}: add", () => {
    for leaf in 0..leaves {
      size = rng.between(1, 1 << rng.between(1, 13))
      tree.add(["r{leaf % 100}", "d{leaf / 100 % 100}", "s{leaf}"], draw(edit rng, size))
    }

    "{leaves} leaves"
  })

  timed("{kind}: supplied strengths", () => "{tree.estimate([:fixed(50.0); 3]).root().value()}")
  timed("{kind}: estimated strengths", () => "{tree.estimate().strengths}")

  estimates = tree.estimate([:fixed(50.0); 3])
  timed("{kind}: ranking", () => estimates.ranked(3, :highest_first)[0].path().join("/"))
  timed(
    "{kind}: all intervals",
    () => "{estimates.all().count(node => node.interval().low > 0.0)} above 0",
  )
  timed(
    "{kind}: cautious ranking",
    () => estimates.ranked_cautiously(3, :highest_first)[0].path().join("/"),
  )
  timed("{kind}: all shares", () => "{estimates.all().sum(node => node.shares().size)} shares")
  timed(
    "{kind}: all shares to two places",
    () => "{estimates.all().sum(node => node.shares(2).size)} shares",
  )
}

fn timed<F>(stage: Str, work: fn() -> Text fails F) fails F {
  start = Clock.monotonic()
  answer = work()
  Console.print("{stage} took {(Clock.monotonic() - start).ms()} ms ({answer})")
}
