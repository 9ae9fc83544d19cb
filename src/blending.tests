test "the strength is the number of observations that gets half the weight" {
  expect own_weight(50, 50.0) == 0.5
  expect own_weight(2, 98.0) == 0.02
  expect own_weight(1, 0.0) == 1.0
  expect own_weight(0, 0.0) == 0.0
  expect own_weight(9, F64.infinity()) == 0.0
}

test "a blend goes part of the way, and reaches either end exactly" {
  expect blend(10.0, 20.0, 0.25) == 12.5
  expect blend(20.0, 10.0, 0.25) == 17.5
  expect blend(0.1, 0.7, 0.0) == 0.1
  expect blend(1e100, 0.1, 1.0) == 0.1
}

test "less data never means a weaker pull" (a: u32, b: u32, strength: Strength) {
  expect own_weight(min(a, b), strength) <= own_weight(max(a, b), strength)
}

test "a part is rounded to the nearest unit" {
  expect part_of(1, 2.0 / 3.0) == 0.666_666_666_666_667
  expect part_of(0.5, 0.25) == 0.125
  expect part_of(0.3, 0.0) == 0 and part_of(0.3, 1.0) == 0.3
}

test "rounding doesn't give the smaller of two close counts more weight" {
  expect own_weight((1 << 31) - 1, 3e-7) <= own_weight(1 << 31, 3e-7)
}
