test "each share goes to its nearest value, if those sum to one" {
  expect round_shares([0.886, 0.093, 0.021], 2) == [0.89, 0.09, 0.02]
  expect round_shares([0.336, 0.338, 0.163, 0.163], 2) == [0.34, 0.34, 0.16, 0.16]
  expect round_shares([0.2, 0.1, 0.7], 0) == [0, 0, 1]
  expect round_shares([1], each(0..=15)) == [1]
}

test "a half goes to the even digit" {
  expect round_shares([0.125, 0.875], 2) == [0.12, 0.88]
  expect round_shares([0.375, 0.625], 2) == [0.38, 0.62]
}

test "if the nearest values fall short of one, the ancestors' shares that lost the most go up" {
  expect round_shares([0.334, 0.332, 0.331, 0.003], 2) == [0.33, 0.33, 0.33, 0.01]
  expect round_shares([0.14, 0.23, 0.145, 0.24, 0.245], 1) == [0.1, 0.2, 0.2, 0.2, 0.3]
}

test "if the nearest values go over one, the ancestors' shares that gained the most go down" {
  expect round_shares([0.336, 0.338, 0.326], 2) == [0.34, 0.34, 0.32]
  expect round_shares([0.16, 0.27, 0.155, 0.26, 0.155], 1) == [0.2, 0.3, 0.1, 0.3, 0.1]
}

test "of two shares that are equally near to rounding the other way, the nearer ancestor's does" {
  expect round_shares([0.334, 0.333, 0.333], 2) == [0.33, 0.34, 0.33]
  expect round_shares([0.25, 0.375, 0.375], 2) == [0.25, 0.37, 0.38]
}

test "a share of 0 is never used to make up the sum, and none goes below 0" {
  expect round_shares([0, 0, 0.4, 0.3, 0.3, 0], 0) == [0, 0, 1, 0, 0, 0]
  expect round_shares([0.336, 0.336, 0.327, 0.001], 2) == [0.34, 0.33, 0.33, 0]
}

test "an own share of at most a half never becomes the whole" {
  expect round_shares([0.5, 0.5], 0) == [0, 1]
  expect round_shares([0.45, 0.25, 0.3], 0) == [0, 0, 1]
}

test "a number of places is from 0 to 15" {
  expect Places.of(each(0, 15)) is not none
  expect Places.of(each(-1, 16)) is none
}

// Small weights often make halves and ties.
test "any shares keep their sum, and stay within one in the last place" (
  weights: List<u8>,
  last: u8,
  places: Places,
) {
  exact = try Fraction(1).split_by_weights(weights.map(weight => Int(weight)) + [Int(last) + 1])
  rounded = round_shares(exact, places)
  expect rounded.size == exact.size and rounded.sum() == 1
  expect rounded[0] == exact[0].round(places, :half_even)
  for at, share in rounded {
    expect share == exact[at].round(places, :floor) or share == exact[at].round(places, :ceiling)
  }
}
