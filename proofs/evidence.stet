// What the other rules take from each kind of evidence.

part of proved

// The rules for both kinds go by `count()`, which is a rate's trials and an average's values.
pub proof fn observations_are_counted(counts: Counts, measurements: Measurements) {
  claim counts.count() == counts.trials and measurements.count() == measurements.count
}

pub proof fn a_rate_is_from_zero_to_one(counts: Counts) {
  claim if counts.observed() is some(rate) { 0.0 <= rate <= 1.0 }
}
