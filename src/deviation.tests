test "a node's deviation is its standard deviation, but no less than the least one" {
  expect deviation_of(5.0, 2.0, 9.0) == 5.0
  expect deviation_of(each(0.0, 1.0), 2.0, 9.0) == 2.0
}

test "a node with no standard deviation has its parent's deviation" {
  expect deviation_of(none, 2.0, 9.0) == 9.0
}

test "a node has no deviation if its tree has no least one" {
  expect deviation_of(each<F64?>(none, 0.0), none, none) is none
}
