// Estimates a rate or an average for every node of a hierarchy, by blending the node's own evidence
// with its ancestors', so that tiny groups stop topping the rankings.

pub module
