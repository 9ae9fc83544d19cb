# Notes

## Open questions about the spec
- **Is "half of its node's estimate", for a single measurement, the node's own share?** It's taken
  to be, since the measurement also counts in its ancestors' data. So a single rating that's alone
  in its department can make up 90% of its product's estimate: 50% as the product's share, and 40%
  as the department's. Limiting the total would change strengths that are meant to stay as they are.

## Rules that must always hold
1. An estimate lies between the node's own observed value and its parent's estimate.
2. A node with no data gets exactly its parent's estimate.
3. Pooled counts add up exactly. Nothing is lost or counted twice on the way up.
4. The shares behind an estimate sum to one, none is negative, and they do make up that estimate.
5. At one level, less data never means a weaker pull. So a node never gets further out than a
   sibling with at least as much data and an observed value that's at least as far out on the same
   side. A shop that's ranked is the worst just when its reach, as README.md defines it, takes it
   past every other ranked shop, or level with the worst and it wins the tie.
6. Data that's refused leaves the tree as it was.
7. No ranking has a node with fewer observations than the least count, which is 5 unless the caller
   gives another. So by default a shop with two sales is in no ranking, whatever the other shops and
   the strengths are.
8. At one least count, each node of a level is either ranked or listed as left out, exactly once.
   The least count never changes an estimate.
9. For averages, at a level below the root where no node has two values that differ, an estimated
   strength is at least 1. So a node there with a single measurement has an own share of at most a
   half. The measurement still counts in its ancestors' data too.

## Other rules
- The only kinds of evidence are hits out of trials, and measurements. Callers can't add their own.
- In a ranking, a tie goes to the node with more data, and then to the one that was added first.
- Names are compared exactly as they're spelled, and may be empty or contain a slash.
- Empty evidence is accepted at a node with children, since it adds nothing.
- A tree holds as many observations as an Int can count, and refuses more.
- A list of pulls that's too long or too short is refused, and an empty one estimates every level.
- A family that can't show a difference has no say in its level's strength. For rates, that's an
  only child, or siblings with no hits, no misses or one trial each. For averages it's an only
  child, though its values still count toward how much values vary within a node, and so toward
  whether rule 9 applies.
- Estimates don't change when more is added to the tree that they came from.
- The order in which measurements are added can change the last digit of an average. Sums keep about
  30 digits, so it can only change more where values cancel to under about 1e-15 of their size.
- Estimated strengths and standard deviations square the differences between measurements, so they
  lose those under about 1e-150. Such values look alike and have a deviation of 0, so for
  rule 9 they don't differ.
