// Whether a node is above or below a target.

import steady { Confidence, Count, Estimates, Evidence, Pull, Target, Verdict }
import ./helpers { node_at }
import ./samples {
  Row, delivery_times, for_each_level, ratings_all_of_four, shops_large_and_small,
  shops_with_little_data, summarized_delivery_times, tree_of,
}

fn verdicts<E: Evidence>(estimates: Estimates<E>, target: Target) -> List<Verdict> {
  estimates.root().children().map(node => node.verdict(target))
}

test "a shop is above or below a target only if its whole interval is" {
  estimates = shops_large_and_small().estimate([:fixed(10.0)])
  expect verdicts(estimates, 0.07) == [:below, :above, :unclear, :unclear, :too_little_data]
  expect node_at(estimates, "four").verdict(0.07, least_count: 4) == :above
  expect node_at(estimates, "five").verdict(0.07, 0.5) == :above
}

test "an end that equals the target is unclear" {
  estimates = shops_with_little_data().estimate([:fixed(0.0)])
  expect verdicts(estimates, 0.0) == [:above, :too_little_data, :unclear, :too_little_data]

  shop = node_at(estimates, "a")
  (low, high) = (shop.interval().low, shop.interval().high)
  expect shop.verdict(low) == :unclear and shop.verdict(low.nextafter(0.0)) == :above
  expect shop.verdict(high) == :unclear and shop.verdict(high.nextafter(1.0)) == :below
}

test "averages get verdicts too, whether they came as values or as a summary" {
  estimates = each(delivery_times(), summarized_delivery_times()).estimate([:fixed(2.0)])
  expect verdicts(estimates, 29.0) == [:above, :too_little_data, :too_little_data]
  expect estimates.all().map(node => node.verdict(29.0, least_count: 0))
    == [:unclear, :above, :above, :unclear]
}

test "an interval with no ends is unclear, whatever the target" {
  target = each(3.0, F64.infinity(), -F64.infinity())
  for node in ratings_all_of_four().estimate().all() { expect node.verdict(target) == :unclear }
}

test "a target that's NaN is refused, and no other is" {
  expect Target.of(F64.nan()) is none
  expect Target.of(each(-1.0, 7.0, F64.infinity())) is not none
}

test "just the nodes that a ranking leaves out have too little data" (
  rows: List<Row>,
  pulls: [Pull; 3],
  target: Target,
  confidence: Confidence,
  least_count: Count,
) {
  tree = tree_of(rows)
  estimates = tree.estimate(for_each_level(pulls, tree.depth()))
  for level in 0..=tree.depth() {
    too_small = estimates.all().filter(node => {
      node.level() == level and node.verdict(target, confidence, least_count) == :too_little_data
    })

    expect too_small.map(node => node.path())
      == estimates.left_out(level, least_count).map(node => node.path())
  }
}
