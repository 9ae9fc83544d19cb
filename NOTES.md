# Notes

## Open questions about the spec
- **Should an estimated strength for averages withstand outliers?** It assumes normal data, so one
  wild value in a tiny shop can remove a level's pull. README.md has the case.
- **Is it acceptable that pairs of rates are pulled too hard?** Their estimated strength is 1.2 to 3
  times the true one, which errs toward keeping tiny shops out of the rankings. The alternative is
  to estimate each family's mean with help from the level above, and not from the pair alone.
- **What is a region's true rate?** It's taken to be that of the shops it has, and not of a wider
  population that they were drawn from. So an estimated strength above the leaves includes the
  differences between shops, and is weaker than the regions' own effect would give. That suits the
  regions' estimates and costs the shops' a little. README.md has the figures.
- **What are "counts"?** They're taken to be hits out of trials, such as returns out of sales, so a
  rate is from 0 to 1. Events per unit of exposure, such as accidents per mile, aren't a kind of
  their own. Nor can callers add one, since `Evidence` needs a type that isn't exported.
- **What is the root pulled toward?** Nothing. Its estimate is what was observed in the whole tree,
  so a tree with no data has no estimates.
- **May a node with children have data of its own?** The spec puts data at the leaves, so it's
  refused. A subtotal row that slipped in among the details would otherwise be counted twice.

## Rules that must always hold
1. An estimate lies between the node's own observed value and its parent's estimate.
2. A node with no data gets exactly its parent's estimate.
3. Pooled counts add up exactly. Nothing is lost or counted twice on the way up.
4. The shares behind an estimate sum to one, none is negative, and they do make up that estimate.
5. At one level, less data never means a weaker pull. So a node never gets further out than a
   sibling with at least as much data and an observed value that's at least as far out on the same
   side. A shop that's ranked is the worst just when its reach, as README.md defines it, takes it
   past every other ranked shop, or level with the worst and it wins the tie.
6. Data that's refused leaves the tree as it was.
7. No ranking has a node with fewer observations than the least count, which is 5 unless the caller
   gives another. So by default a shop with two sales is in no ranking, whatever the other shops and
   the strengths are.
8. At one least count, each node of a level is either ranked or listed as left out, exactly once.
   The least count never changes an estimate.
9. For averages, at a level below the root where no node has two values that differ, an estimated
   strength is at least 1. So a node there with a single measurement has an own share of at most a
   half. The measurement still counts in its ancestors' data too.

## Other rules
- In a ranking, a tie goes to the node with more data, and then to the one that was added first.
- Names are compared exactly as they're spelled, and may be empty or contain a slash.
- Empty evidence is accepted at a node with children, since it adds nothing.
- A tree holds as many observations as an Int can count, and refuses more.
- A list of pulls that's too long or too short is refused, and an empty one estimates every level.
- A family that can't show a difference has no say in its level's strength. For rates, that's an
  only child, or siblings with no hits, no misses or one trial each. For averages it's an only
  child, though its values still count toward how much values vary within a node, and so toward
  whether rule 9 applies.
- Estimates don't change when more is added to the tree that they came from.
- The order in which measurements are added can change the last digit of an average. Sums keep about
  30 digits, so it can only change more where values cancel to under about 1e-15 of their size.
- Estimated strengths and standard deviations square the differences between measurements, so they
  lose those under about 1e-150. Such values look alike and have a deviation of 0, so for
  rule 9 they don't differ.
