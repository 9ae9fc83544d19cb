// Estimates a rate or an average for every node of a hierarchy, by blending the node's own evidence
// with its ancestors', so that tiny groups stop topping the rankings.

pub module

import ./src/counts
import ./src/evidence
import ./src/tree

pub type Count = evidence.Count

pub trait Evidence = evidence.Evidence

pub type Counts = counts.Counts
pub type InvalidCounts = counts.InvalidCounts

pub type Tree<E: Evidence> = tree.Tree<E>
pub type AddError = tree.AddError
