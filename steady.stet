// Estimates a rate or an average for every node of a hierarchy, by blending the node's own evidence
// with its ancestors', so that tiny groups stop topping the rankings.

pub module

import ./src/blending
import ./src/confidence
import ./src/counts
import ./src/estimates
import ./src/evidence
import ./src/interval
import ./src/measurements
import ./src/rounding
import ./src/tree

// The kinds of data.
pub trait Evidence = evidence.Evidence
pub type Count = evidence.Count
pub type Counts = counts.Counts
pub type InvalidCounts = counts.InvalidCounts
pub type Measurements = measurements.Measurements
pub type InvalidMeasurements = measurements.InvalidMeasurements

// What goes in.
pub type Tree<E: Evidence> = tree.Tree<E>
pub type AddError = tree.AddError
pub type Pull = tree.Pull
pub type Strength = blending.Strength
pub type EstimateError = tree.EstimateError

// What comes out.
pub type Estimates<E: Evidence> = estimates.Estimates<E>
pub type Estimate<E: Evidence> = estimates.Estimate<E>
pub type Share<E: Evidence> = estimates.Share<E>
pub type Fraction = blending.Fraction
pub type Places = rounding.Places
pub type Order = estimates.Order
pub type Confidence = confidence.Confidence
pub type Interval = interval.Interval
pub type Target = estimates.Target
pub type Verdict = estimates.Verdict
