test "a small term survives a large one that's later taken away" {
  large = each(1e20, -1e30)
  expect WideSum(1, large).plus(WideSum(1, 0.1)).plus(WideSum(1, -large)).rounded == 0.1
}

test "many equal values have the same sum as their product" {
  var sum = WideSum(0, 0.0)
  for _ in 0..1000 { sum = sum.plus(WideSum(1, 0.1)) }
  expect sum == WideSum(1000, 0.1)
}
