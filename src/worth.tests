test "with no pull a node is worth its count, and with an infinite one what its parent is" {
  expect worth_of(49, 0.0, 1000.0) == 49.0
  expect worth_of(0, each(0.0, -0.0), 1000.0) == 0.0
  expect worth_of(each(0, 7), F64.infinity(), 49.0) == 49.0
}

test "a node whose parent is worth nothing is worth nothing" {
  expect worth_of(0, each(0.0, 5e-324, 10.0, F64.infinity()), 0.0) == 0.0
}

test "the largest finite strength is as good as infinity" {
  expect worth_of(each(0, 1000), F64.max_value(), 0.5) == 0.5
}

// 1 / (1 / 49) is just over 49.
test "rounding doesn't make a node with no data worth more than its parent" {
  expect worth_of(0, 1e30, 49.0) == 49.0
}
