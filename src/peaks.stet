// Searches a wide range of positive numbers for the one with the best score.

// The ratio between the numbers that are sampled. At 10, some real peaks fall between samples.
pub const spacing = 3.0

// Returns where `score` is highest, to within 0.1%, or none if no peak beats its value at `high`.
// But a peak that `wins_anyway` beats everything from there to `high`.
//
// It may have several peaks, so it's sampled over the whole range. A sample can be well below the
// peak beside it, so every peak is climbed before they're compared.
pub fn best_peak(low: F64, high: F64, score: fn(F64) -> F64, wins_anyway: fn(F64) -> Bool) -> F64? {
  steps = ((high / low).ln() / spacing.ln()).ceil().to_int() else panic("the range is finite")
  points = List.filled_by(steps + 1, at => high / spacing.powi(at))
  samples = points.map(score)

  var best: F64? = none, best_score = samples[0]
  for at in 1..=steps {
    is_near_peak = samples[at] > samples[at - 1] and (at == steps or samples[at] >= samples[at + 1])
    if not is_near_peak { continue }

    (start, end) = ((points[at] / spacing).ln(), (points[at] * spacing).ln())
    peak = golden_section(start, end, power => score(power.exp())).exp()
    peak_score = score(peak)
    if peak_score > best_score or wins_anyway(peak) { (best, best_score) = (peak, peak_score) }
  }

  best
}

// Returns the peak of `score` between `start` and `end`, to within 1/10,000 of their distance.
fn golden_section(start: F64, end: F64, score: fn(F64) -> F64) -> F64 {
  ratio = (5.0.sqrt() - 1.0) / 2.0

  // The best point so far is always `ratio` of the way from `far` to `near`.
  var far = start, near = end, best = start + ratio * (end - start), best_score = score(best)
  for _ in 0..20 {
    point = near + ratio * (far - near)
    point_score = score(point)
    if point_score > best_score {
      (near, best, best_score) = (best, point, point_score)
    } else {
      (far, near) = (near, point)
    }
  }

  best
}
