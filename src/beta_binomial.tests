// Draws the outcomes one at a time from Pólya's urn, and compares each with the observed rate.
fn plain_log_likelihood(hits: Int, misses: Int, prior: Outcomes) -> F64 {
  trials = F64(hits + misses)
  var total = 0.0
  for i in 0..hits { total += ((prior.hits + F64(i)) * trials / F64(hits)).ln() }
  for i in 0..misses {
    total += ((prior.misses + F64(i)) * trials / F64(misses)).ln()
  }

  for i in 0..hits + misses { total -= (prior.hits + prior.misses + F64(i)).ln() }
  total
}

test "the likelihood agrees with drawing from an urn, for any size of prior" {
  sizes = [1e-30, 0.01, 1.0, 15.9, 16.0, 300.0, 1e21]
  for prior_hits in sizes {
    for prior_misses in sizes {
      prior = Outcomes { hits: prior_hits, misses: prior_misses }
      for (hits, misses) in [(1, 0), (0, 1), (1, 1), (3, 40), (200, 0), (90, 110)] {
        expected = plain_log_likelihood(hits, misses, prior)
        seen = Outcomes { hits: F64(hits), misses: F64(misses) }
        expect Beta(prior).log_likelihood(seen).is_near(expected, 1e-9)
      }
    }
  }
}

// With the same rate in both, the answer tends to half the log of the prior's part of the whole.
test "the likelihood stays precise for the largest counts" {
  seen = Outcomes { hits: 3e18, misses: 6e18 }
  prior = Outcomes { hits: 1e18, misses: 2e18 }
  expect Beta(prior).log_likelihood(seen).is_near(0.5 * 0.25.ln(), 1e-9)
}
