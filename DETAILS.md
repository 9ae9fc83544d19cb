# How steady works, and where it falls short

This page has the formulas, the measurements and the examples of each limit. Start with
[README.md](README.md), which also says what's proved and what's only tested.

## How it estimates

The root's estimate is its observed value. Any other node with `n` observations at or under it gets

    weight   = n / (n + strength)
    estimate = weight * observed + (1 - weight) * parent's estimate

So a level's strength is the number of observations that a parent's estimate is worth. At 0 there's
no pull, and at infinity each node gets its parent's estimate.

## How a strength is estimated

An estimated strength starts as the one that best explains how much the level's siblings differ, by
a beta-binomial likelihood for rates and a normal one (REML) for averages. With little data, it
leans toward a stronger pull. **It's infinite if siblings differ by no more than chance would
explain,** or if nothing can tell, as when each has one observation. They then tie, so supply a
strength if you need them apart.

**A node that plainly differs keeps its own data beside a huge sibling,** however large that one
gets. Beside web at 5%, in ten thousand trials or a billion, a shop with 19 in 100 gets 15.4%.
Large siblings that agree can make a strong pull fit best, while a weak one fits better than any
near it. The weak one is then used, unless it only fits because of nodes with under 5 observations.
But **one small node may still be pulled in by many large siblings that agree.** That shop keeps
over 12% beside four with 5% in a million trials each. Beside five it gets 5%, and is called below
6%. The less plainly a node differs, the fewer it takes: two are enough for one with 13 in 100.

Siblings are pulled toward their parent, whose value one huge sibling can set. So **where a family's
center is more than three standard errors from its parent's observed value, the level's strength is
weakened** to allow for the excess. Beside web at 30% in 100,000 trials, a hundred shops with 1 in
20 each get 8%, though they'd be pulled harder if many ordinary families shared their level's
strength. A node with very little data still leans on web, so **a shop with 0 in 5 may still rank
above one with 100 in 1,000. A node of another kind belongs in its own branch,** and there web
leaves those two in the right order.

Values that happen to agree can't say how much values really vary. So **for averages, at a level
where no node has two values that differ, an estimated strength that would be below 1 is exactly
1.** A summary with a standard deviation of 0 has no values that differ. One node at the level
whose values do differ, even slightly, turns this rule off, and it never changes a supplied
strength, an infinite one or a rate's. Where it applies, a node with a single rating has an own
share of at most a half. That rating also counts in its ancestors' shares, so if it's alone in its
branch, it can still make up most of the estimate.

## Wild values

One wild value can make an average's estimated pull either far too weak or infinite, so supply a
strength if you may have any. Taking logs of skewed values helps too.

**In a tiny node, it can make the pull too weak.** Ten shops each have 1,000 delivery times of about
31 ± 5 minutes, and a tiny one has two. If its slower one is 100 minutes and not 45, the strength
falls from 41 to 0.4, and it gets the worst estimate. Leaving it out of the ranking doesn't give the
others their pull back.

**In a large node, it can make the pull infinite, so that the whole level ties.** Values then seem
to vary so much that chance explains every difference between the nodes. Ten shops each have 1,000
values, from 26 ± 5 up to 35 ± 5, and the strength is 3.35. Add a single 99999 to the first, and the
strength is infinite and every shop gets 40.496. That shop has the most data, so it wins the tie,
and is first in the ranking by estimates in both orders.

## Rounded shares

`node.shares(places)` has the same sources as `node.shares()`, even those whose share rounds to 0.
Each share goes to its nearest value with that many places, and a half goes to the even digit. It's
still a `Fraction`, so it prints with 15 places unless you use `.text().without_trailing_zeros()`.

**Rounded shares still sum to exactly one.** Where the nearest values wouldn't, just enough of the
ancestors' shares are rounded the other way, starting with the one that was nearest to that. So
three thirds are 0.33, 0.34 and 0.33. The node's own share always gets its nearest value, so at zero
places, an own share of a half or less is 0, even if it's the largest.

## How sure an estimate is

Each estimate has a **worth**, in observations. The root's is its count, and any other node with `n`
observations at or under it and a strength of `k` has

    1 / worth = 1 / (n + k) + (k / (n + k))² / its parent's worth

At a supplied strength of infinity, a node is worth what its parent is. If `n` and `k` are both 0,
or its parent's worth is 0, its worth is 0. An estimated strength is rough, so here only, even if
it's infinite, it's capped at a quarter of the square root of the sum of the squared counts of its
level's nodes. One huge node says little about a strength, so in that sum, no count is more than
four times the largest that two siblings at the level both reach, if any two have data. A supplied
strength is never capped. A node's data counts in its parent's worth too, so one that has most of
that data can be worth more than its parent: an only child with 100 observations is worth 119 at an
estimated strength.

Its **interval** goes by that worth, and by `z`, the confidence's two-sided normal quantile.
- For a rate, it's Wilson's score interval, with the estimate as the rate and the worth as the
  number of trials. At a worth of 0, it's 0 to 1.
- For an average, it's the estimate ± `z * deviation / √worth`. If no two of the tree's values
  differ, or at a worth of 0, the interval is from minus infinity to infinity.

A node's **deviation** is the sample standard deviation of the values at or under it, or the least
deviation, whichever is larger. A node with fewer than two values has its parent's deviation.

The **least deviation** is the whole tree's. It's the square root of the leaves' sample variances,
averaged with weights of each leaf's count less one. If no leaf has values that differ, it's the
standard deviation of all the tree's values. It's a floor, so a node whose values vary less than the
others' gets too wide an interval. Estimated strengths still assume that values vary equally in
every node.

A **cautious ranking** goes by the low ends, from the highest down, or for `:lowest_first` by the
high ends, from the lowest up. Its ties, its least count and the nodes that it leaves out are those
of any ranking.

A **verdict** against a target is `:too_little_data` if the node is under the least count. Otherwise
it's `:above` if the low end is above the target, `:below` if the high end is below it, and
`:unclear` if neither is, as when an end equals the target. It's about the estimate, and not the
node's own data alone. So in the demo, Rye is above the country's rate with no returns in 9 sales,
since nearly all of its estimate comes from the South.

## How often an interval holds the truth

This is how often 95% intervals held the true value, with estimated strengths, on 24,000 simulated
shops for each row. A shop has 1 to 1,000 observations, and half have under 30. A weaker true
strength means that shops differ more, and regions are drawn at five times the shops' strength. The
last column is the squared error of the shops' estimates, divided by that of their observed values.

| Data | Regions and shops | True strength | Shops under 30 | 30 to 299 | 300 or more | Regions | Error |
|-|-|-|-|-|-|-|-|
| Rates near 20% | 4 of 300 | 40 | 93% | 94% | 95% | 94% | 0.0759 |
| Rates near 20% | 200 of 6 | 40 | 90% | 93% | 95% | 95% | 0.1005 |
| Rates near 20% | 600 of 2 | 40 | 91% | 93% | 94% | 95% | 0.1032 |
| Rates near 20% | 600 of 2 | 3 | 79% | 91% | 93% | 91% | 0.5885 |
| Rates near 20% | 1 of 3 | 40 | 92% | 88% | 92% | 93% | 0.1794 |
| Rates near 20% | 1 of 3 | 3 | 70% | 84% | 92% | 95% | 0.7601 |
| Rates near 0.2% | 200 of 6 | 2,000 | 93% | 93% | 94% | 91% | 0.0033 |
| Rates near 0.2% | 200 of 6 | 200 | 66% | 69% | 74% | 83% | 0.0340 |
| Rates near 0.2% | 1 of 20 | 200 | 75% | 75% | 79% | 94% | 0.1044 |
| Averages | 4 of 300 | 40 | 96% | 95% | 95% | 95% | 0.0728 |
| Averages | 200 of 6 | 40 | 93% | 94% | 95% | 95% | 0.0969 |
| Averages | 600 of 2 | 40 | 95% | 94% | 95% | 96% | 0.1020 |
| Averages | 1 of 3 | 40 | 93% | 90% | 92% | 93% | 0.1849 |
| Averages | 1 of 3 | 3 | 78% | 90% | 94% | 94% | 0.7661 |

So intervals are too narrow for **small nodes with few siblings,** above all if the siblings differ
widely. They also miss often for **rare rates that differ several times over,** at any of these
sizes, and even if the true strength is supplied. Nearly every miss there is a low end that's too
high, so trust `:above` less than `:below`.

Beside one shop with 100,000 sales, the intervals of twenty with 20 sales each held the truth 91% of
the time, at a true strength of 40. **Beside two such shops, they did 77% of the time,** since the
strength then rests on how far apart those two happen to be.

**Among many verdicts, some are wrong by chance,** and nothing corrects for how many you ask for. In
the second row, 5,164 shops were called above or below 20%, and 46 of them were on the other side.
Raise the confidence if a wrong one is costly.

## How good an estimated strength is

These are for 1,200 simulated shops, with 1 to 1,000 trials or 1 to 100 measurements each, and most
of them small. The regions' rates are from 5% to 45%. The last two columns are the shops' estimated
strength divided by the true one.

| Data | Families | True strength | Median | At least 9 draws in 10 |
|-|-|-|-|-|
| Rates | 4 of 300 | 3 | 1.0 | 0.85 to 1.15 |
| Rates | 4 of 300 | 40 | 1.0 | 0.85 to 1.2 |
| Rates | 600 pairs | 3 | 1.55 | 1.3 to 1.9 |
| Rates | 600 pairs | 40 | 1.2 | 0.9 to 1.6 |
| Averages | 4 of 300 | 0.5 | 1.0 | 0.85 to 1.15 |
| Averages | 4 of 300 | 20 | 1.0 | 0.8 to 1.25 |
| Averages | 600 pairs | 0.5 | 1.0 | 0.85 to 1.2 |
| Averages | 600 pairs | 20 | 1.0 | 0.7 to 1.6 |

So pairs of rates are pulled too hard, and about three times too hard at rates near 0.1% and a true
strength of 200. Fewer nodes give a much rougher answer: with the rates of 20 shops, it's out by
more than a factor of two in a quarter to a half of the draws.

**Above the leaves, an estimated strength includes the differences further down.** A region's rate
is that of the shops it has, so regions of a few unlike shops really do differ, even if nothing
about the regions themselves does. The strength matches that whole difference, for averages too, so
don't read it as the effect of being in a region. With 200 regions of six shops each:

| Regions drawn at | Shops drawn at | Regions' estimated strength, about |
|-|-|-|
| 200 | infinity (all alike) | 200 |
| 200 | 40 | 60 |
| infinity (all alike) | 40 | 90 |

That weaker pull estimates the regions' own rates better than the strengths they were drawn at do.
But a small shop takes on more of its neighbors' quirks, so in the last two rows the shops' squared
error is about 8% and 30% higher. It's still under a fifth of their observed rates' error. If you
know how much regions differ in themselves and only rank shops, supply the regions' strength.

## When a tiny shop still comes first

A ranking leaves out each node that has fewer observations at or under it than the least count,
which is 5 unless you give another. Such a node still counts in its ancestors' data and in the
strengths, and still has its estimate and shares. `left_out` lists these nodes, so that a report can
show them as having too little data.

**A shop with just enough data can still come first, even in a cautious ranking.** At a strength of
10, beside two shops with 50 returns in 1,000 sales, one with 2 in 5 gets 16.7%. Its interval is
from 5.3% to 41.7%, and the others' low ends are 3.8%, so it's first in both rankings. Raise the
least count if 5 is too few for your data. The rest of this section is about a shop that's ranked by
its estimate, and its examples have a least count of 0.

Start from the estimate of the shop's nearest ancestor that has other data too. The shop's `n`
observations move it from there toward its own observed value, by this part of the way:

    reach = 1 - the product of strength / (n + strength), over each level below that ancestor

**It's the worst just when that takes it past every other ranked shop's estimate,** or level with
the worst of them and it wins the tie. For one return in two sales, the usual causes are:
- **The strength is weak, for how little the other shops differ.** Beside shops with 50 and 90
  returns in 1,000 sales, it's the worst at a strength of 40, and not at 50. If both have 50, it's
  the worst even at a million.
- **Returns are rare, and shops differ several times over.** The estimated strength is then weak
  too. Beside shops with 1 and 50 returns in 1,000 sales, it's the worst.
- **It's alone in its branch,** so the same two sales count at every level. Against the shops with
  50 and 90, if it's the only shop in its district and its region, it's the worst even at 140 for
  each level, and not at 150. With estimated strengths it isn't the worst there.
- **It's in the worst region,** and no neighbor is plainly above that region's rate. This can happen
  with estimated strengths too.

## Speed

For a million leaves (bench/main.stet), building the tree and estimating it took about half a
second, in about 500 MB. Estimating the strengths added 8 s for rates and 0.5 s for averages. Giving
every leaf an interval and ranking them cautiously took under a second more, and rounding every
node's shares took about 0.1 s.
