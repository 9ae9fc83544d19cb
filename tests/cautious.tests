// Ranking a level by its intervals.

import steady { Order }
import ./helpers { names, node_at, shown }
import ./samples { rates_of, ratings_all_of_four, shops_in_two_regions, shops_large_and_small }

test "a shop with few sales gives way to one that's surely high, or surely low" {
  estimates = shops_large_and_small().estimate([:fixed(10.0)])
  expect names(estimates.ranked(1, :highest_first)) == ["five", "b", "a", "clean"]
  expect names(estimates.ranked_cautiously(1, :highest_first)) == ["b", "five", "a", "clean"]
  expect names(estimates.ranked_cautiously(1, :lowest_first)) == ["a", "b", "clean", "five"]
}

test "a shop with 2 returns in 5 sales can still be first in a cautious ranking" {
  estimates = rates_of([("a", 50, 1000), ("b", 50, 1000), ("five", 2, 5)]).estimate([:fixed(10.0)])
  five = node_at(estimates, "five")
  expect five.value().to_fixed(3) == "0.167"
  expect shown(five.interval(), 3) == "0.053 to 0.417"
  expect node_at(estimates, each("a", "b")).interval().low.to_fixed(3) == "0.038"
  expect names(estimates.ranked(1, :highest_first)) == ["five", "a", "b"]
  expect names(estimates.ranked_cautiously(1, :highest_first)) == ["five", "a", "b"]
}

test "a lower confidence is less cautious" {
  estimates = shops_large_and_small().estimate([:fixed(10.0)])
  expect names(estimates.ranked_cautiously(1, :highest_first, 0.5)) == ["five", "b", "a", "clean"]
  expect names(estimates.ranked_cautiously(1, :lowest_first, 0.5)) == ["a", "clean", "b", "five"]
}

test "a cautious ranking's least count can be changed" {
  estimates = shops_large_and_small().estimate([:fixed(10.0)])
  expect names(estimates.ranked_cautiously(1, :highest_first, least_count: 4))
    == ["four", "b", "five", "a", "clean"]
  expect estimates.ranked_cautiously(1, each(Order.all), least_count: 1001).is_empty()
}

test "of shops with the same interval, the one with more data comes first" {
  estimates = shops_in_two_regions().estimate([:fixed(100.0), :fixed(F64.infinity())])
  expect names(estimates.ranked_cautiously(2, :highest_first)) == ["z", "x", "y"]
  expect names(estimates.ranked_cautiously(2, :lowest_first)) == ["x", "y", "z"]
}

test "shops whose low ends are 0 tie, and go by their data and then by when they were added" {
  estimates = rates_of([("b", 0, 7), ("a", 0, 7), ("c", 0, 49)]).estimate([:fixed(0.0)])
  expect names(estimates.ranked_cautiously(1, :highest_first)) == ["c", "b", "a"]
}

test "shops whose intervals have no ends tie, so the one with more data comes first" {
  expect names(ratings_all_of_four().estimate().ranked_cautiously(1, each(Order.all))) == ["b", "a"]
}
