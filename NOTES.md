# Notes

## Rules that must always hold
1. An estimate lies between the node's own observed value and its parent's estimate.
2. A node with no data gets exactly its parent's estimate, and never a narrower interval.
3. Pooled counts add up exactly. Nothing is lost or counted twice on the way up.
4. At any number of places, the shares behind an estimate sum to one, none is negative, and they do
   make up that estimate, to within their rounding. A rounded share differs from the one with 15
   places by less than one in its last place. An ancestor's may miss its nearest value so that the
   shares sum to one, and the node's own never does.
5. At one level, less data never means a weaker pull. So a node never gets further out than a
   sibling with at least as much data and an observed value that's at least as far out on the same
   side. A shop that's ranked by its estimate is the worst just when its reach, as DETAILS.md
   defines it, takes it past every other ranked shop, or level with the worst and it wins the tie.
6. Data that's refused leaves the tree as it was.
7. A node with fewer observations than the least count, which is 5 unless the caller gives another,
   is in no ranking, cautious or not, and is never called above or below a target. It's listed once
   as left out, and each other node of its level is ranked once. So by default a shop with two sales
   is in no ranking, whatever the other shops and the strengths are.
8. For averages, at a level below the root where no node has two values that differ, an estimated
   strength is at least 1. So a node there with a single measurement has an own share of at most a
   half. The measurement still counts in its ancestors' data too.
9. Every interval contains its estimate and has no NaN, and a rate's stays within 0 to 1, whatever
   the counts and strengths.
10. No average's interval is narrower than the whole tree's least deviation would make it, or than
    the standard deviation of its own values would.
11. With estimated strengths, two siblings that plainly differ keep their order, however much more
    data the larger gets at the same value. DETAILS.md gives two limits where they have other
    siblings.
12. A program that imports the package can be released, whichever of README.md's calls it uses.

## Other rules
- The only kinds of evidence are hits out of trials, and measurements. Callers can't add their own.
- Names are compared exactly as they're spelled, and may be empty or contain a slash.
- Empty evidence is accepted at a node with children, since it adds nothing.
- A list of pulls that's too long or too short is refused, and an empty one estimates every level.
- A family that can't show a difference has no say in its level's strength. For rates, that's an
  only child, or siblings with no hits, no misses or one trial each. For averages it's an only
  child, though its values still count toward how much values vary within a node, and so toward
  whether rule 8 applies.
- Estimates don't change when more is added to the tree that they came from.
- The order in which measurements are added can change the last digit of an average. Sums keep about
  30 digits, so it can only change more where values cancel to under about 1e-15 of their size.
- Estimated strengths and standard deviations square the differences between measurements, so they
  lose those under about 1e-150. Such values look alike and have a standard deviation of 0, so for
  rule 8 and for intervals they don't differ.
- A target may be infinite, or outside 0 to 1 for a rate.
- Of two ancestors' shares that are equally near to rounding the other way, the nearer ancestor's
  does so first.
