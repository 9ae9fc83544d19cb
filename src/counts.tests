test "a rate is hits over trials, and there's none without a trial" {
  expect Counts(1, 4).observed() == 0.25
  expect Counts(0, 0).observed() is none
}

test "impossible counts are refused" {
  expect Counts(3, 2) fails InvalidCounts { hits: 3, trials: 2 }
  expect Counts(-1, 2) fails InvalidCounts { hits: -1, trials: 2 }
  expect "{InvalidCounts { hits: 3, trials: 2 }}" == "there can't be 3 hits in 2 trials"
}

expect Counts(1, 2).merged(Counts(10, 30)) == Counts(11, 32)

fn prefers(siblings: List<Counts>, better: F64, worse: F64) -> Bool {
  Counts.log_likelihood([siblings], better) > Counts.log_likelihood([siblings], worse)
}

test "like rates suit a strong pull, and unlike rates a weak one" {
  expect prefers([Counts(50, 1000), Counts(52, 1000), Counts(49, 1000)], 1e4, 10.0)
  expect prefers([Counts(10, 1000), Counts(90, 1000), Counts(300, 1000)], 10.0, 1e4)
}

test "a family that can't show a difference suits every strength equally" {
  families: List<List<Counts>> = [
    [Counts(3, 10)],
    [Counts(0, 10), Counts(0, 99)],
    [Counts(10, 10), Counts(99, 99)],
    [Counts(1, 1), Counts(0, 1), Counts(0, 1)],
  ]

  at_one = Counts.log_likelihood(families, 1.0)
  expect Counts.log_likelihood(families, each(1e-9, 50.0, 1e9)).is_near(at_one, 1e-9)
}
