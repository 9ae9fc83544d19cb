import random { Rng }
import ./counts { Counts }
import ./evidence { Evidence }
import ./measurements { Measurements }

fn highest_point(low: F64, high: F64, score: fn(F64) -> F64) -> F64? {
  best_peak(low, high, score, _ => false)
}

test "the search finds a peak wherever it is" {
  peak = each(2e-12, 0.003, 1.0, 3.2, 777.0, 2e5)
  found = try highest_point(1e-12, 1e6, x => -(x / peak).ln().abs())
  expect found.is_near(peak, peak / 1000.0)
}

test "the search finds the higher of two peaks" {
  found = try highest_point(1e-12, 1e6, x => max(-(x / 1e4).ln().abs(), 3.0 - x.ln().abs()))
  expect found.is_near(1.0, 0.001)
}

test "a lower peak can be made to win, if it's nearer the low end" {
  (favorite, expected) = each((1.0, 1.0), (1e5, 300.0))
  found = try best_peak(
    1e-12,
    1e6,
    x => max(9.0 - 9.0 * (x / 300.0).ln().abs(), -min(x.ln().abs(), (x / 1e5).ln().abs())),
    peak => peak.is_near(favorite, favorite / 100.0),
  )

  expect found.is_near(expected, expected / 1000.0)
}

test "a score that keeps rising, or is flat, has no peak" {
  expect highest_point(1e-12, 1e6, x => x) is none
  expect highest_point(1e-12, 1e6, _ => 0.0) is none
}

// A few siblings, of which the smaller ones differ more. Their fit often has two peaks.
fn drawn_family<E: Evidence, F>(edit rng: Rng, evidence: fn(Int, F64) -> E fails F) -> List<E> {
  List.filled_by(rng.between(2, 6), _ => {
    count = [2, 10, 100, 1000, 5000][rng.below(5)]
    unlikeness = if count < 500 { 2.0 } else { 1.0 }
    evidence(count, unlikeness * rng.normal() / F64(count).sqrt())
  })
}

// Many such families make each peak sharper, which `copies` stands for.
fn expect_best_found<E: Evidence>(family: List<E>, copies: F64) {
  families = [family]
  expect_highest(strength => copies * E.log_likelihood(families, strength) - 1.0 / strength)
}

// Compares the search with trying 20 points in every power of ten.
fn expect_highest(score: fn(F64) -> F64) {
  high = 5e6
  found = score(highest_point(1e-3, high, score) else high)
  for step in 0..190 {
    expect found > score(high / 10.0.pow(F64(step) / 20.0)) - 0.01
  }
}

test "no strength fits drawn siblings better than the one that's found" {
  set_time_limit(120s)
  copies = each(1.0, 30.0)
  var rng = random.new(1)
  for _ in 0..1000 {
    averages =
      drawn_family(edit rng, (count, error) => Measurements.from_summary(count, error, 1.0))
    expect_best_found(averages, copies)

    rates = drawn_family(edit rng, (count, error) => {
      Counts((F64(count) * (0.2 + 0.4 * error)).round().to_int_clamped(0, count), count)
    })

    expect_best_found(rates, copies)
  }
}
