import ./counts { Counts }
import ./measurements { Measurements }

test "the search finds a peak wherever it is" {
  peak = each(2e-12, 0.003, 1.0, 3.2, 777.0, 2e5)
  found = try highest_point(1e-12, 1e6, x => -(x / peak).ln().abs())
  expect found.is_near(peak, peak / 1000.0)
}

test "the search finds the higher of two peaks" {
  found = try highest_point(1e-12, 1e6, x => max(-(x / 1e4).ln().abs(), 3.0 - x.ln().abs()))
  expect found.is_near(1.0, 0.001)
}

test "a score that keeps rising, or is flat, has no peak" {
  expect highest_point(1e-12, 1e6, x => x) is none
  expect highest_point(1e-12, 1e6, _ => 0.0) is none
}

fn is_pooled<E: Evidence>(siblings: List<E>) -> Bool { best_strength([siblings]) == F64.infinity() }

test "siblings that show no real difference are pooled" {
  expect best_strength<Counts>([]) == F64.infinity()
  expect is_pooled([Counts(3, 10)])
  expect is_pooled([Counts(50, 1000), Counts(52, 1000), Counts(49, 1000)])
  expect is_pooled([Counts(0, 10), Counts(0, 99)])
  expect is_pooled([Counts(1, 1), Counts(0, 1), Counts(0, 1)])
  expect is_pooled([Measurements([1.0, 9.0])])
  expect is_pooled([Measurements([0.1, 0.1]), Measurements([0.1, 0.1, 0.1])])
  expect is_pooled([Measurements([1.0]), Measurements([7.0]), Measurements([-3.0])])
  expect is_pooled([Measurements([1.0, 9.0]), Measurements([2.0, 9.0, 5.0])])
}

test "a few tiny nodes that look unlike are still pulled" {
  expect best_strength([[Counts(0, 2), Counts(0, 3), Counts(1, 1), Counts(0, 2)]]) > 1.0
}

test "nodes that are plainly unlike are hardly pulled" {
  expect best_strength([[Counts(0, 1000), Counts(1000, 1000), Counts(0, 1000)]]) < 1.0
  expect best_strength([[Measurements([1.0; 9]), Measurements([2.0; 9])]]) < 1e-11
}
