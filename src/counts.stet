// Evidence for a rate.

import ./evidence { Count, Evidence, Value }

// How often something happened, out of the times that it could have, such as returns out of sales.
pub type Counts { pub readonly hits: Count, pub readonly trials: Count } where hits <= trials

pub Counts is Equal

pub data InvalidCounts { hits: Int, trials: Int }

InvalidCounts is Shown {
  fn text(self) -> LogLine { "there can't be {@hits} hits in {@trials} trials" }
}

pub fn Counts.new(hits: Int, trials: Int) -> Counts fails InvalidCounts {
  claim succeeds == (0 <= hits <= trials)
  claim if succeeds { result.hits == hits and result.trials == trials }

  if not 0 <= hits <= trials { fail InvalidCounts { hits, trials } }
  Counts { hits, trials }
}

pub Counts is Evidence {
  fn empty() -> Counts { Counts { hits: 0, trials: 0 } }

  fn count(self) -> Count { @trials }

  fn observed(self) -> Value? {
    if @trials == 0 { none } else { F64(@hits) / F64(@trials) }
  }

  fn merged(self, other: Counts) -> Counts {
    Counts { hits: @hits + other.hits, trials: @trials + other.trials }
  }
}
