# steady

Estimates a rate or an average for every node of a hierarchy, by blending the node's own evidence
with its ancestors', so that tiny groups stop topping the rankings. A shop with two sales and one
return is pulled toward its region's rate, and rankings leave it out, as they do any node with fewer
than 5 observations. A shop with just enough data
[can still come first](#when-a-tiny-shop-still-comes-first), so each estimate also says
[how sure it is](#how-sure-an-estimate-is).

Add it to your project with `stet add PATH_TO_THIS_FOLDER stats/steady`, and then:

```stet
import stats/steady { Counts, Tree }

fn main() {
  var tree = Tree<Counts>.new()
  tree.add(["North", "Leeds"], Counts(228, 4100))  // 228 returns in 4,100 sales
  tree.add(["North", "York"], Counts(141, 1900))
  tree.add(["North", "Whitby"], Counts(1, 2))
  tree.add(["South", "Brighton"], Counts(395, 3300))

  estimates = tree.estimate()
  for shop in estimates.ranked(2, :highest_first) {
    own_share = F64(shop.shares()[0].fraction)
    Console.print("{shop.name()} {shop.value().to_fixed(3)}, own share {own_share.to_fixed(2)}")
  }
}
```

That prints:

    Brighton 0.119, own share 0.69
    York 0.069, own share 0.56
    Leeds 0.057, own share 0.73

demo/main.stet is a longer example, which prints:

    Shop            Returns  Sales  Observed  Estimate    95% interval  Against the country's 7.9%
    South/Brighton      395   3300     12.0%     11.9%  10.9% to 12.9%  above
    South/Rye             0      9      0.0%     11.0%   8.4% to 14.2%  above
    South/Dover          70    800      8.8%      9.7%   8.2% to 11.5%  above
    North/York          141   1900      7.4%      7.1%   6.1% to  8.2%  unclear
    North/Leeds         228   4100      5.6%      5.6%   5.0% to  6.3%  below
    North/Hull           52   1150      4.5%      5.0%   4.0% to  6.1%  below

    Too little data  Returns  Sales  Observed  Estimate   95% interval  Against the country's 7.9%
    North/Whitby           1      2     50.0%      6.1%  4.3% to  8.7%  too little data
    South/Hove             0      0         -     11.2%  8.6% to 14.4%  too little data

    Whitby's estimate of 6.1% comes from:
        0.4%  North/Whitby
       97.4%  North
        2.2%  the whole country

## The calls

A `Tree<Counts>` estimates rates, and a `Tree<Measurements>` estimates averages. A path names a
node, and the root's is `[]`. The root is at level 0, and leaves may be at any level.

| Call | What it does |
|-|-|
| `Counts(hits, trials)` | Evidence for a rate. It fails unless `0 <= hits <= trials`. |
| `Measurements([12.5, 9.0])` | Evidence for an average. It fails on NaN, or beyond ±1e100. |
| `Measurements.from_summary(count, mean, standard_deviation)` | The same, already summarized. |
| `tree.add(path, evidence)` | Adds to a leaf. It fails if a node would have both data and children. |
| `tree.add_node(path)` | Adds a node with no data, so that it gets an estimate too. |
| `tree.estimate()` | Estimates every level's strength, and then every node. It fails if there's no data. |
| `tree.estimate([:estimated, :fixed(50.0)])` | The same, with a choice for each level below the root. |
| `estimates.strengths` | The strength that was used at each level below the root. |
| `estimates.get(path)`, `root()`, `all()` | One node's result, or all of them. |
| `estimates.ranked(level, :highest_first)` | A level's nodes that have at least 5 observations, in order. There's also `:lowest_first`. |
| `estimates.ranked(level, order, least_count: 30)` | The same, with another least count. At 0, every node is ranked. |
| `estimates.ranked_cautiously(level, order)` | The same nodes, in order of their intervals. It also takes a `confidence` and a `least_count`. |
| `estimates.left_out(level)`, `left_out(level, least_count: 30)` | The nodes that such a ranking leaves out, in the order that they were added. |
| `node.value()`, `observed()`, `evidence()` | The estimate, the raw value if there is one, and the pooled data. |
| `node.worth()` | How many observations the estimate is worth. |
| `node.interval()`, `interval(0.8)` | A `low` and a `high` end, at a confidence from 0.5 to 0.9999. The default is 0.95. |
| `node.verdict(0.07)` | `:above`, `:below`, `:unclear` or `:too_little_data`, against a target. It also takes a `confidence` and a `least_count`. |
| `node.shares()` | A `source` and a `fraction` for the node itself, and then for each ancestor. |
| `node.shares(2)` | The same, [rounded](#rounded-shares) to 0 to 15 decimal places. Two give whole percents, and the default is 15. |
| `node.name()`, `path()`, `level()`, `parent()`, `children()` | Where the node is. |

## How it estimates

The root's estimate is its observed value. Any other node with `n` observations at or under it gets

    weight   = n / (n + strength)
    estimate = weight * observed + (1 - weight) * parent's estimate

So a level's strength is the number of observations that a parent's estimate is worth. At 0 there's
no pull, and at infinity each node gets its parent's estimate.

An estimated strength starts as the one that best explains how much the level's siblings differ, by
a beta-binomial likelihood for rates and a normal one (REML) for averages. With little data, it
leans toward a stronger pull. **It's infinite if siblings differ by no more than chance would
explain,** or if nothing can tell, as when each has one observation. They then tie, so supply a
strength if you need them apart.

**A node that plainly differs keeps its own data beside a huge sibling,** however large that one
gets. Beside web at 5%, in ten thousand trials or a billion, a shop with 19 in 100 gets 15.4%.
Large siblings that agree can make a strong pull fit best, while a weak one fits better than any
near it. The weak one is then used, unless it only fits because of nodes with under 5 observations.
But **one small node may still be pulled in by many large siblings that agree.** That shop keeps
over 12% beside four with 5% in a million trials each. Beside five it gets 5%, and is called below
6%. The less plainly a node differs, the fewer it takes: two are enough for one with 13 in 100.

Siblings are pulled toward their parent, whose value one huge sibling can set. So **where a family's
center is more than three standard errors from its parent's observed value, the level's strength is
weakened** to allow for the excess. Beside web at 30% in 100,000 trials, a hundred shops with 1 in
20 each get 8%, though they'd be pulled harder if many ordinary families shared their level's
strength. A node with very little data still leans on web, so **a shop with 0 in 5 may still rank
above one with 100 in 1,000. A node of another kind belongs in its own branch,** and there web
leaves those two in the right order.

Values that happen to agree can't say how much values really vary. So **for averages, at a level
where no node has two values that differ, an estimated strength that would be below 1 is exactly
1.** A summary with a deviation of 0 has no values that differ. One node at the level whose values
do differ, even slightly, turns this rule off, and it never changes a supplied strength, an infinite
one or a rate's. Where it applies, a node with a single rating has an own share of at most a half.
That rating also counts in its ancestors' shares, so if it's alone in its branch, it can still make
up most of the estimate.

**Wild outliers** can give averages far too weak a pull, so supply a strength if you have them. Ten
shops each have 1,000 delivery times of about 31 ± 5 minutes, and a tiny one has two. If its slower
one is 100 minutes and not 45, the strength falls from 41 to 0.4, and it gets the worst estimate.
Leaving it out of the ranking doesn't give the others their pull back. Taking logs of skewed values
helps too.

For a million leaves (bench/main.stet), building the tree and estimating it took about half a
second, in about 500 MB. Estimating the strengths added 8 s for rates and 0.5 s for averages. Giving
every leaf an interval and ranking them cautiously took under a second more, and rounding every
node's shares took about 0.1 s.

## Rounded shares

`node.shares(places)` has the same sources as `node.shares()`, even those whose share rounds to 0.
Each share goes to its nearest value with that many places, and a half goes to the even digit. It's
still a `Fraction`, so it prints with 15 places unless you use `.text().without_trailing_zeros()`.

**Rounded shares still sum to exactly one.** Where the nearest values wouldn't, just enough of the
ancestors' shares are rounded the other way, starting with the one that was nearest to that. So
three thirds are 0.33, 0.34 and 0.33. The node's own share always gets its nearest value, so at zero
places, an own share of a half or less is 0, even if it's the largest.

## How sure an estimate is

Each estimate has a **worth**, in observations. The root's is its count, and any other node with `n`
observations at or under it and a strength of `k` has

    1 / worth = 1 / (n + k) + (k / (n + k))² / its parent's worth

At a supplied strength of infinity, a node is worth what its parent is. If `n` and `k` are both 0,
or its parent's worth is 0, its worth is 0. An estimated strength is rough, so here only, even if
it's infinite, it's capped at a quarter of the square root of the sum of the squared counts of its
level's nodes. One huge node says little about a strength, so in that sum, no count is more than
four times the largest that two siblings at the level both reach, if any two have data. A supplied
strength is never capped. A node's data counts in its parent's worth too, so one that has most of
that data can be worth more than its parent: an only child with 100 observations is worth 119 at an
estimated strength.

Its **interval** goes by that worth, and by `z`, the confidence's two-sided normal quantile.
- For a rate, it's Wilson's score interval, with the estimate as the rate and the worth as the
  number of trials. At a worth of 0, it's 0 to 1.
- For an average, it's the estimate ± `z * deviation / √worth`. A node with at least two values at
  or under it uses their sample standard deviation or the whole tree's deviation, whichever is
  larger. Any other node uses its parent's. If no two of the tree's values differ, or at a worth of
  0, the interval is from minus infinity to infinity.

**The whole tree's deviation** is the square root of the leaves' sample variances, averaged with
weights of each leaf's count less one. If no leaf has values that differ, it's the standard
deviation of all the tree's values. It's a floor, so a node whose values vary less than the others'
gets too wide an interval. Estimated strengths still assume that values vary equally in every node.

A **cautious ranking** goes by the low ends, from the highest down, or for `:lowest_first` by the
high ends, from the lowest up. Its ties, its least count and the nodes that it leaves out are those
of any ranking.

A **verdict** against a target is `:too_little_data` if the node is under the least count. Otherwise
it's `:above` if the low end is above the target, `:below` if the high end is below it, and
`:unclear` if neither is, as when an end equals the target. It's about the estimate, and not the
node's own data alone. So in the demo, Rye is above the country's rate with no returns in 9 sales,
since nearly all of its estimate comes from the South.

## How often an interval holds the truth

This is how often 95% intervals held the true value, with estimated strengths, on 24,000 simulated
shops for each row. A shop has 1 to 1,000 observations, and half have under 30. A weaker true
strength means that shops differ more, and regions are drawn at five times the shops' strength. The
last column is the squared error of the shops' estimates, divided by that of their observed values.

| Data | Regions and shops | True strength | Shops under 30 | 30 to 299 | 300 or more | Regions | Error |
|-|-|-|-|-|-|-|-|
| Rates near 20% | 4 of 300 | 40 | 93% | 94% | 95% | 94% | 0.0759 |
| Rates near 20% | 200 of 6 | 40 | 90% | 93% | 95% | 95% | 0.1005 |
| Rates near 20% | 600 of 2 | 40 | 91% | 93% | 94% | 95% | 0.1032 |
| Rates near 20% | 600 of 2 | 3 | 79% | 91% | 93% | 91% | 0.5885 |
| Rates near 20% | 1 of 3 | 40 | 92% | 88% | 92% | 93% | 0.1794 |
| Rates near 20% | 1 of 3 | 3 | 70% | 84% | 92% | 95% | 0.7601 |
| Rates near 0.2% | 200 of 6 | 2,000 | 93% | 93% | 94% | 91% | 0.0033 |
| Rates near 0.2% | 200 of 6 | 200 | 66% | 69% | 74% | 83% | 0.0340 |
| Rates near 0.2% | 1 of 20 | 200 | 75% | 75% | 79% | 94% | 0.1044 |
| Averages | 4 of 300 | 40 | 96% | 95% | 95% | 95% | 0.0728 |
| Averages | 200 of 6 | 40 | 93% | 94% | 95% | 95% | 0.0969 |
| Averages | 600 of 2 | 40 | 95% | 94% | 95% | 96% | 0.1020 |
| Averages | 1 of 3 | 40 | 93% | 90% | 92% | 93% | 0.1849 |
| Averages | 1 of 3 | 3 | 78% | 90% | 94% | 94% | 0.7661 |

So intervals are too narrow for **small nodes with few siblings,** above all if the siblings differ
widely. They also miss often for **rare rates that differ several times over,** at any of these
sizes, and even if the true strength is supplied. Nearly every miss there is a low end that's too
high, so trust `:above` less than `:below`.

Beside one shop with 100,000 sales, the intervals of twenty with 20 sales each held the truth 91% of
the time, at a true strength of 40. **Beside two such shops, they did 77% of the time,** since the
strength then rests on how far apart those two happen to be.

**Among many verdicts, some are wrong by chance,** and nothing corrects for how many you ask for. In
the second row, 5,164 shops were called above or below 20%, and 46 of them were on the other side.
Raise the confidence if a wrong one is costly.

## How good an estimated strength is

These are for 1,200 simulated shops, with 1 to 1,000 trials or 1 to 100 measurements each, and most
of them small. The regions' rates are from 5% to 45%. The last two columns are the shops' estimated
strength divided by the true one.

| Data | Families | True strength | Median | At least 9 draws in 10 |
|-|-|-|-|-|
| Rates | 4 of 300 | 3 | 1.0 | 0.85 to 1.15 |
| Rates | 4 of 300 | 40 | 1.0 | 0.85 to 1.2 |
| Rates | 600 pairs | 3 | 1.55 | 1.3 to 1.9 |
| Rates | 600 pairs | 40 | 1.2 | 0.9 to 1.6 |
| Averages | 4 of 300 | 0.5 | 1.0 | 0.85 to 1.15 |
| Averages | 4 of 300 | 20 | 1.0 | 0.8 to 1.25 |
| Averages | 600 pairs | 0.5 | 1.0 | 0.85 to 1.2 |
| Averages | 600 pairs | 20 | 1.0 | 0.7 to 1.6 |

So pairs of rates are pulled too hard, and about three times too hard at rates near 0.1% and a true
strength of 200. Fewer nodes give a much rougher answer: with the rates of 20 shops, it's out by
more than a factor of two in a quarter to a half of the draws.

**Above the leaves, an estimated strength includes the differences further down.** A region's rate
is that of the shops it has, so regions of a few unlike shops really do differ, even if nothing
about the regions themselves does. The strength matches that whole difference, for averages too, so
don't read it as the effect of being in a region. With 200 regions of six shops each:

| Regions drawn at | Shops drawn at | Regions' estimated strength, about |
|-|-|-|
| 200 | infinity (all alike) | 200 |
| 200 | 40 | 60 |
| infinity (all alike) | 40 | 90 |

That weaker pull estimates the regions' own rates better than the strengths they were drawn at do.
But a small shop takes on more of its neighbors' quirks, so in the last two rows the shops' squared
error is about 8% and 30% higher. It's still under a fifth of their observed rates' error. If you
know how much regions differ in themselves and only rank shops, supply the regions' strength.

## When a tiny shop still comes first

A ranking leaves out each node that has fewer observations at or under it than the least count,
which is 5 unless you give another. Such a node still counts in its ancestors' data and in the
strengths, and still has its estimate and shares. `left_out` lists these nodes, so that a report can
show them as having too little data.

**A shop with just enough data can still come first.** At a strength of 10, one with 2 returns in 5
sales is ranked above two with 50 in 1,000. Raise the least count if 5 is too few for your data, or
rank cautiously. The rest of this section is about a shop that's ranked by its estimate, and its
examples have a least count of 0.

Start from the estimate of the shop's nearest ancestor that has other data too. The shop's `n`
observations move it from there toward its own observed value, by this part of the way:

    reach = 1 - the product of strength / (n + strength), over each level below that ancestor

**It's the worst just when that takes it past every other ranked shop's estimate,** or level with
the worst of them and it wins the tie. For one return in two sales, the usual causes are:
- **The strength is weak, for how little the other shops differ.** Beside shops with 50 and 90
  returns in 1,000 sales, it's the worst at a strength of 40, and not at 50. If both have 50, it's
  the worst even at a million.
- **Returns are rare, and shops differ several times over.** The estimated strength is then weak
  too. Beside shops with 1 and 50 returns in 1,000 sales, it's the worst.
- **It's alone in its branch,** so the same two sales count at every level. Against the shops with
  50 and 90, if it's the only shop in its district and its region, it's the worst even at 140 for
  each level, and not at 150. With estimated strengths it isn't the worst there.
- **It's in the worst region,** and no neighbor is plainly above that region's rate. This can happen
  with estimated strengths too.

## What's proved

These hold for rates and averages, on every call that returns. Three things that they rest on are
only tested:
- **That a call returns,** and doesn't panic.
- **That a node's observed value is the right rate or average for its data.** The rules for
  estimates take that value as given.
- **That an interval is as wide as it should be,** for its worth and deviation. Verdicts and
  cautious rankings are proved to follow the intervals, whatever their width.

Evidence:
- Counts and measurements are refused just when they're out of range. A list's count is its size,
  and a summary keeps the count and the mean that it was given.
- An observed rate is from 0 to 1. Merging two sets of measurements gives an average that's between
  theirs.

Adding:
- Evidence lands at the one node that its path names, and no other node's own data changes. The only
  new nodes are on that path.
- An `add` is refused just when a node would have both data and children, or there would be more
  observations than an Int can count. It then leaves the tree as it was.
- `add_node` is refused just when adding empty evidence would be. Otherwise the node is there
  afterward, and no node's count changes.
- Observations and hits add up exactly. Each node has its own and its children's, and the root has
  all that were added.

Estimates:
- Each estimate lies between the node's observed value and its parent's estimate, even after
  rounding. The root's is its observed value.
- A node with no data gets exactly its parent's estimate.
- A supplied strength is the one that's reported for its level, and used for its estimates and
  shares. That worths and intervals use it too is only tested.
- For averages, at a level where no node has a standard deviation above 0, an estimated strength is
  at least 1. So a node there with a single measurement has a weight of at most a half. That
  measurement also counts in its ancestors' data, so it can still make up most of the estimate.
- At one strength, less data never has more weight.
- For strengths up to 1e50, and for infinity, the weight is the formula's to within 1e-15.
- For values within ±1e50, which covers every rate, the estimate is the formula's for that weight.
  It's out by at most 1e-14 of the combined size of the observed value and the parent's estimate,
  plus 1e-50.
- For those values, a node never gets further out than a sibling with at least as much data, whose
  observed value is at least as far from their parent's estimate on the same side.

Results:
- `get` finds the node with that path if there is one, and `path` gives it back. `children` lists
  just the nodes whose `parent` that is, once each, in the order that they were added.
- A node's shares list the node and then each ancestor, in order. At any number of places, they sum
  to exactly one, none is negative, and a source with no data has a share of 0.
- At 15 places, each share is its source's weight times what the earlier shares left, to within
  2e-15. The root gets the rest.
- A rounded share has no more places than were asked for, and differs from the one with 15 by less
  than one in its last place.
- The node's own share is rounded to its nearest value, so a half or less never becomes more than a
  half. Its ancestors' shares go to their nearest values too, if all the nearest values sum to one.
- A ranking has just those of its level's nodes that reach the least count, once each. They're in
  order of their estimates. A tie goes to the node with more data, and then to the one added first.
- A cautious ranking has the same nodes, in order of their intervals' low ends or high ends, with
  the same ties.
- Unless you give a least count, no ranking has a node with fewer than 5 observations.
- `left_out` has just the level's other nodes, once each, in the order that they were added. So at
  one least count, each node of a level is either ranked or left out, and never both.

Intervals and verdicts:
- Every interval contains its estimate, even after rounding, and a rate's low end is at least 0.
  That no NaN gets into an interval, and that a rate's high end is at most 1, are checked on every
  call.
- A node with no data has an interval that covers all of its parent's.
- An average's interval is at least as wide as its own values' standard deviation would make it, and
  as the whole tree's deviation would. A node with under two values uses its parent's deviation.
  Working out those two deviations is only tested.
- A verdict is `:too_little_data` just when the node is under the least count, which is 5 unless you
  give another. Otherwise it's `:above` just when the low end is above the target, and `:below` just
  when the high end is below it. So it never puts a node on the other side from its estimate.

## What's only tested

Generated trees of rates and of averages are compared with a plain model (tests/model.tests), which
has only a list of rows and the formulas above. That also covers these, which aren't proved:
- Just what the observed values are: a rate's division, and a pooled average.
- That the shares rebuild the estimate, to within rounding.
- Which ancestors' shares are rounded the other way, where the nearest values don't sum to one.
- The formula beyond the limits of its proof, on huge and tiny averages.
- Just what the worths, their cap, the deviations and the ends of the intervals are.

Other tests cover:
- That `z` is right to within 1e-9, at 50,000 confidences.
- How often intervals hold the truth, for each row of that table, and beside huge nodes.
- That asking for rounded shares changes no estimate, interval, ranking or verdict. The call only
  reads the estimates, which the compiler checks too.
- When a tiny shop comes first: the formula for its reach, and each example above.
- Estimated strengths, on simulated data whose true strength is known, with 100 draws for each row
  of their first table, and 21 for each of the second. Apart from the least strength of 1 above,
  nothing is proved about which strength is chosen.
- That equal values have a deviation of 0 however they're added, that a raised strength is exactly
  1, and that other strengths aren't raised.
- That two siblings that are 3 standard errors apart keep their order and much of their distance,
  as the larger gets up to a trillion times its data, on 300 drawn pairs of each kind.
- That drawn shops that are plainly far from one or two huge siblings stay near their own data.
- That the search finds the strength that fits best, against a fine scan, and that families that
  can't show a difference don't change it.
- Pooled averages and standard deviations, against exact sums.
- Which reason a refusal gives.
- That a program that imports the package and uses every call above can be proved and released
  (test/importers.sh).
- That extreme counts, values, strengths and depths don't cause a panic.

## What's checked at run time

Indexes and ranges are, where they aren't proved, so a negative strength or least count panics, and
so does a confidence outside 0.5 to 0.9999, a target that's NaN, or a number of places outside 0 to
15. Test one from outside with `Strength.of(number)`, `Count.of(number)`, `Confidence.of(number)`,
`Target.of(number)` or `Places.of(number)`.
