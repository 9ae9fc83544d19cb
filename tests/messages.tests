import steady { AddError, EstimateError, InvalidMeasurements }

test "a refused path is named, even if it's the root" {
  expect "{AddError.not_a_leaf([])}" == "the root has children, so it can't have data of its own"
  expect "{AddError.under_a_leaf(["North", "Leeds"])}"
    == `"North/Leeds" has data of its own, so it can't have children`
}

test "the refusal of a list of pulls or of a measurement says what was wrong" {
  expect "{EstimateError.wrong_number_of_pulls(1, 2)}"
    == "the tree needs a pull for each level below its root, which is 2 and not 1"
  expect "{InvalidMeasurements.value(F64.nan())}"
    == "a measurement has to be from -1e100 to 1e100, and NaN isn't"
}
