test "a summary has the values' mean and standard deviation" {
  summary = Measurements([2.0, 4.0, 6.0])
  expect summary.count == 3 and summary.observed() == 4.0 and summary.standard_deviation() == 2.0
  expect summary == Measurements.from_summary(3, 4.0, 2.0)
  expect Measurements([]).observed() is none and Measurements([5.0]).standard_deviation() is none
}

test "the standard deviation of values that are far from zero isn't lost" {
  expect Measurements([1e15 + 2.0, 1e15 + 4.0, 1e15 + 6.0]).standard_deviation() == 2.0
}

test "equal values have exactly that mean, and a standard deviation of 0" {
  summary = Measurements([0.1; 1000])
  expect summary.observed() == 0.1 and summary.standard_deviation() == 0.0
}

test "the largest summaries can be merged" {
  half = Int.max_value() / 2
  low = Measurements.from_summary(half, -1e100, 1e100)
  both = low.merged(Measurements.from_summary(half, 1e100, 1e100))
  expect both.observed() == 0.0 and both.squares.is_finite()
}

test "what can't be averaged is refused" {
  expect Measurements([1.0, each(F64.nan(), F64.infinity(), -1e101)]) fails :value(_)
  expect Measurements.from_summary(-1, 1.0, 1.0) fails :count(-1)
  expect Measurements.from_summary(2, 1.0, each(-1.0, F64.nan())) fails :standard_deviation(_)
}

test "a summary may have NaN for what it's too small to have" {
  expect Measurements.from_summary(1, 5.0, F64.nan()) == Measurements([5.0])
  expect Measurements.from_summary(0, F64.nan(), F64.nan()) == Measurements([])
}

test "merging gives what the textbook's two passes do" (left: List<i16>, right: List<i16>) {
  merged = Measurements(left.map(n => F64(n))).merged(Measurements(right.map(n => F64(n))))
  all = left + right
  expect merged.count == all.size
  if all.is_empty() { return }

  mean = F64(all.sum(n => Int(n))) / F64(all.size)
  var squares = 0.0
  for n in all { squares += (F64(n) - mean) * (F64(n) - mean) }
  expect merged.mean.is_near(mean, 1e-9) and merged.squares.is_near(squares, 1e-9 * squares)
}

// With equal counts, REML agrees with the analysis of variance. Here the mean squares are 2 within
// and 32 between, so the true averages' variance is (32 - 2) / 2, and the strength is 2 / 15.
test "the best strength for equal counts is the textbook's" {
  families: List<List<Measurements>> = [
    [Measurements([0.0, 2.0]), Measurements([4.0, 6.0]), Measurements([8.0, 10.0])],
  ]

  best = Measurements.log_likelihood(families, 2.0 / 15.0)
  expect Measurements.log_likelihood(families, 2.0 / 15.0 * each(0.01, 0.999, 1.001, 100.0)) < best
}

test "single values suit every strength equally" {
  families: List<List<Measurements>> = [
    [Measurements([1.0]), Measurements([7.0]), Measurements([-3.0])],
    [Measurements([50.0])],
  ]

  at_one = Measurements.log_likelihood(families, 1.0)
  expect Measurements.log_likelihood(families, each(1e-9, 50.0, 1e9)).is_near(at_one, 1e-9)
}
