// These are from Python's statistics.NormalDist.
test "the usual confidences have their known quantiles" {
  (confidence, quantile) = each(
    (0.5, 0.67448975019608),
    (0.8, 1.28155156554460),
    (0.9, 1.64485362695147),
    (0.95, 1.95996398454005),
    (0.99, 2.57582930354890),
    (0.999, 3.29052673149189),
    (0.9999, 3.89059188641312),
  )

  expect normal_quantile(confidence).is_near(quantile, 1e-12)
}

fn expect_within_a_billionth(confidence: Confidence) {
  z = normal_quantile(confidence)
  expect ((z - 1e-9) / 2.0.sqrt()).erf() < confidence < ((z + 1e-9) / 2.0.sqrt()).erf()
}

test "the quantile is right to within 1e-9, over the whole range" {
  for step in 50_000..=99_990 { expect_within_a_billionth(F64(step) / 100_000.0) }
}

test "the quantile is right to within 1e-9, at any generated confidence" (confidence: Confidence) {
  expect_within_a_billionth(confidence)
}

test "a confidence is from 0.5 to 0.9999" {
  expect Confidence.of(each(0.5, 0.9999)) is not none
  expect Confidence.of(each(0.49, 0.99991, 1.0, 95.0, F64.nan())) is none
}
