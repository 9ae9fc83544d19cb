test "a rate is hits over trials, and there's none without a trial" {
  expect Counts(1, 4).observed() == 0.25
  expect Counts(0, 0).observed() is none
}

test "impossible counts are refused" {
  expect Counts(3, 2) fails InvalidCounts { hits: 3, trials: 2 }
  expect Counts(-1, 2) fails InvalidCounts { hits: -1, trials: 2 }
  expect "{InvalidCounts { hits: 3, trials: 2 }}" == "there can't be 3 hits in 2 trials"
}

expect Counts(1, 2).merged(Counts(10, 30)) == Counts(11, 32)
