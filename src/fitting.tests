import ./counts { Counts }
import ./measurements { Measurements }

fn is_pooled<E: Evidence>(siblings: List<E>) -> Bool { best_strength([siblings]) == F64.infinity() }

test "siblings that show no real difference are pooled" {
  expect best_strength<Counts>([]) == F64.infinity()
  expect is_pooled([Counts(3, 10)])
  expect is_pooled([Counts(50, 1000), Counts(52, 1000), Counts(49, 1000)])
  expect is_pooled([Counts(0, 10), Counts(0, 99)])
  expect is_pooled([Counts(1, 1), Counts(0, 1), Counts(0, 1)])
  expect is_pooled([Measurements([1.0, 9.0])])
  expect is_pooled([Measurements([0.1, 0.1]), Measurements([0.1, 0.1, 0.1])])
  expect is_pooled([Measurements([1.0]), Measurements([7.0]), Measurements([-3.0])])
  expect is_pooled([Measurements([1.0, 9.0]), Measurements([2.0, 9.0, 5.0])])
}

test "a few tiny nodes that look unlike are still pulled" {
  expect best_strength([[Counts(0, 2), Counts(0, 3), Counts(1, 1), Counts(0, 2)]]) > 1.0
}

test "nodes that are plainly unlike are hardly pulled" {
  expect best_strength([[Counts(0, 1000), Counts(1000, 1000), Counts(0, 1000)]]) < 1.0
  nearly_exact = Measurements.from_summary(9, 1.0, 1e-9)
  expect best_strength([[nearly_exact, Measurements([2.0; 9])]]) < 1e-11
}

test "measurements that look exact are pulled as if by one more" {
  expect best_strength([[Measurements([1.0; 9]), Measurements([2.0; 9])]]) == 1.0
}
