# steady

This package estimates a rate or an average for every node of a hierarchy, such as the rate of
returns for each shop and each region of a country. Use it when you want to rank or compare groups,
and some of them have very little data.

A shop with two sales and one return has a rate of 50%, but that doesn't make it the worst in the
country. So the package pulls each shop's rate toward its region's, and each region's toward the
country's. The less data a node has, the further it's pulled. Each result says how sure it is, and
how much of it came from the node itself and from each ancestor.

## How to estimate and rank

Add it to your project with `stet add PATH_TO_THIS_FOLDER stats/steady`, and then run this:

```stet
import stats/steady { Counts, Tree }

fn main() {
  var tree = Tree<Counts>.new()
  tree.add(["North", "Leeds"], Counts(228, 4100))  // 228 returns in 4,100 sales
  tree.add(["North", "York"], Counts(141, 1900))
  tree.add(["North", "Whitby"], Counts(1, 2))
  tree.add(["South", "Brighton"], Counts(395, 3300))

  estimates = tree.estimate()
  for shop in estimates.ranked(2, :highest_first) {
    own_share = F64(shop.shares()[0].fraction)
    Console.print("{shop.name()} {shop.value().to_fixed(3)}, own share {own_share.to_fixed(2)}")
  }
}
```

That prints:

    Brighton 0.119, own share 0.69
    York 0.069, own share 0.56
    Leeds 0.057, own share 0.73

The example takes three steps:
1. It adds each shop's data to a tree, at a path that names its region and then the shop.
2. It calls `estimate`, which works out how hard to pull the nodes at each level, and then estimates
   every node. How hard they're pulled is the level's **strength**, which you can also supply. A
   node that has as many observations as that strength is pulled halfway to its parent.
3. It ranks level 2, which has the shops, since the whole country is level 0 and the regions are
   level 1. A shop's **own share** is the weight that its own rate has in its estimate.

Whitby has an estimate too, but it isn't ranked. A ranking leaves out each node with fewer
observations than the **least count**, which is 5 unless you give another.

For averages, use a `Tree<Measurements>`, and add values such as `Measurements([12.5, 9.0])`.

Each estimate also has an **interval**, which its true value probably lies in. A **verdict** says
whether that whole interval is above or below a target, and a **cautious ranking** goes by the ends
of the intervals. demo/main.stet is a longer example with intervals and verdicts, and it prints:

    Shop            Returns  Sales  Observed  Estimate    95% interval  Against the country's 7.9%
    South/Brighton      395   3300     12.0%     11.9%  10.9% to 12.9%  above
    South/Rye             0      9      0.0%     11.0%   8.4% to 14.2%  above
    South/Dover          70    800      8.8%      9.7%   8.2% to 11.5%  above
    North/York          141   1900      7.4%      7.1%   6.1% to  8.2%  unclear
    North/Leeds         228   4100      5.6%      5.6%   5.0% to  6.3%  below
    North/Hull           52   1150      4.5%      5.0%   4.0% to  6.1%  below

    Too little data  Returns  Sales  Observed  Estimate   95% interval  Against the country's 7.9%
    North/Whitby           1      2     50.0%      6.1%  4.3% to  8.7%  too little data
    South/Hove             0      0         -     11.2%  8.6% to 14.4%  too little data

    Whitby's estimate of 6.1% comes from:
        0.4%  North/Whitby
       97.4%  North
        2.2%  the whole country

## The calls

A `Tree<Counts>` estimates rates, and a `Tree<Measurements>` estimates averages. A path names a
node, and the root's is `[]`. The root is at level 0, and leaves may be at any level.

| Call | What it does |
|-|-|
| `Counts(hits, trials)` | Evidence for a rate. It fails unless `0 <= hits <= trials`. |
| `Measurements([12.5, 9.0])` | Evidence for an average. It fails on NaN, or beyond ±1e100. |
| `Measurements.from_summary(count, mean, standard_deviation)` | The same, already summarized. |
| `tree.add(path, evidence)` | Adds to a leaf. It fails if a node would have both data and children. |
| `tree.add_node(path)` | Adds a node with no data, so that it gets an estimate too. |
| `tree.estimate()` | Estimates every level's strength, and then every node. It fails if there's no data. |
| `tree.estimate([:estimated, :fixed(50.0)])` | The same, with a choice for each level below the root. |
| `estimates.strengths` | The strength that was used at each level below the root. |
| `estimates.get(path)`, `root()`, `all()` | One node's result, or all of them. |
| `estimates.ranked(level, :highest_first)` | A level's nodes that have at least 5 observations, in order. There's also `:lowest_first`. |
| `estimates.ranked(level, order, least_count: 30)` | The same, with another least count. At 0, every node is ranked. |
| `estimates.ranked_cautiously(level, order)` | The same nodes, in order of their intervals. It also takes a `confidence` and a `least_count`. |
| `estimates.left_out(level)`, `left_out(level, least_count: 30)` | The nodes that such a ranking leaves out, in the order that they were added. |
| `node.value()`, `observed()`, `evidence()` | The estimate, the raw value if there is one, and the pooled data. |
| `node.worth()` | How many observations the estimate is worth. |
| `node.interval()`, `interval(0.8)` | A `low` and a `high` end, at a confidence from 0.5 to 0.9999. The default is 0.95. |
| `node.verdict(0.07)` | `:above`, `:below`, `:unclear` or `:too_little_data`, against a target. It also takes a `confidence` and a `least_count`. |
| `node.shares()` | A `source` and a `fraction` for the node itself, and then for each ancestor. |
| `node.shares(2)` | The same, [rounded](DETAILS.md#rounded-shares) to 0 to 15 decimal places. Two give whole percents, and the default is 15. |
| `node.name()`, `path()`, `level()`, `parent()`, `children()` | Where the node is. |

## Limits

[DETAILS.md](DETAILS.md) has the formulas and the measurements, with examples of each of these.
- **A shop with just enough data [can come first](DETAILS.md#when-a-tiny-shop-still-comes-first),**
  even in a cautious ranking. Raise the least count if 5 is too few for your data.
- **Siblings tie if they differ by no more than chance would explain,** since the estimated strength
  is then infinite. Supply a strength if you need them apart.
- **One [wild value](DETAILS.md#wild-values) can spoil an average's estimated strength.** It can
  make the pull far too weak, or make it infinite so that a whole level ties. Supply a strength if
  you may have such values.
- **[Huge siblings](DETAILS.md#how-a-strength-is-estimated) can pull a small node toward them.** A
  few that agree can pull in one that really differs, and a node with very little data leans on even
  one. Put a node of another kind, such as a web shop, in its own branch.
- **[Intervals can be too narrow](DETAILS.md#how-often-an-interval-holds-the-truth)** for small
  nodes with few siblings, and for rare rates that differ several times over. Beside two huge
  siblings, small shops' 95% intervals held the truth only 77% of the time.
- **Among many verdicts, some are wrong by chance.** A verdict is also about the estimate, and not
  the node's own data alone, which is why Rye is above the country's rate in the demo.
- **[An estimated strength is rough](DETAILS.md#how-good-an-estimated-strength-is)** if its level
  has few nodes, and pairs of rates are pulled too hard.

## What's proved

The compiler proves these rules for rates and averages, on every call that returns. The formulas and
terms that they mention are in [DETAILS.md](DETAILS.md). Three things that they rest on are only
tested:
- **That a call returns,** and doesn't panic.
- **That a node's observed value is the right rate or average for its data.** The rules for
  estimates take that value as given.
- **That an interval is as wide as it should be,** for its worth and deviation. Verdicts and
  cautious rankings are proved to follow the intervals, whatever their width.

Evidence:
- Counts and measurements are refused just when they're out of range. A list's count is its size,
  and a summary keeps the count and the mean that it was given.
- An observed rate is from 0 to 1. Merging two sets of measurements gives an average that's between
  theirs.

Adding:
- Evidence lands at the one node that its path names, and no other node's own data changes. The only
  new nodes are on that path.
- An `add` is refused just when a node would have both data and children, or there would be more
  observations than an Int can count. It then leaves the tree as it was.
- `add_node` is refused just when adding empty evidence would be. Otherwise the node is there
  afterward, and no node's count changes.
- Observations and hits add up exactly. Each node has its own and its children's, and the root has
  all that were added.

Estimates:
- Each estimate lies between the node's observed value and its parent's estimate, even after
  rounding. The root's is its observed value.
- A node with no data gets exactly its parent's estimate.
- A supplied strength is the one that's reported for its level, and used for its estimates and
  shares. That worths and intervals use it too is only tested.
- For averages, at a level where no node has a standard deviation above 0, an estimated strength is
  at least 1. So a node there with a single measurement has a weight of at most a half. That
  measurement also counts in its ancestors' data, so it can still make up most of the estimate.
- At one strength, less data never has more weight.
- For strengths up to 1e50, and for infinity, the weight is the formula's to within 1e-15.
- For values within ±1e50, which covers every rate, the estimate is the formula's for that weight.
  It's out by at most 1e-14 of the combined size of the observed value and the parent's estimate,
  plus 1e-50.
- For those values, a node never gets further out than a sibling with at least as much data, whose
  observed value is at least as far from their parent's estimate on the same side.

Results:
- `get` finds the node with that path if there is one, and `path` gives it back. `children` lists
  just the nodes whose `parent` that is, once each, in the order that they were added.
- A node's shares list the node and then each ancestor, in order. At any number of places, they sum
  to exactly one, none is negative, and a source with no data has a share of 0.
- At 15 places, each share is its source's weight times what the earlier shares left, to within
  2e-15. The root gets the rest.
- A rounded share has no more places than were asked for, and differs from the one with 15 by less
  than one in its last place.
- The node's own share is rounded to its nearest value, so a half or less never becomes more than a
  half. Its ancestors' shares go to their nearest values too, if all the nearest values sum to one.
- A ranking has just those of its level's nodes that reach the least count, once each. They're in
  order of their estimates. A tie goes to the node with more data, and then to the one added first.
- A cautious ranking has the same nodes, in order of their intervals' low ends or high ends, with
  the same ties.
- Unless you give a least count, no ranking has a node with fewer than 5 observations.
- `left_out` has just the level's other nodes, once each, in the order that they were added. So at
  one least count, each node of a level is either ranked or left out, and never both.

Intervals and verdicts:
- Every interval contains its estimate, even after rounding, and a rate's low end is at least 0.
  That no NaN gets into an interval, and that a rate's high end is at most 1, are checked on every
  call.
- A node with no data has an interval that covers all of its parent's.
- An average's interval is at least as wide as its own values' standard deviation would make it, and
  as the whole tree's least deviation would. A node with under two values has its parent's
  deviation. Working out the standard deviation and the least deviation is only tested.
- A verdict is `:too_little_data` just when the node is under the least count, which is 5 unless you
  give another. Otherwise it's `:above` just when the low end is above the target, and `:below` just
  when the high end is below it. So it never puts a node on the other side from its estimate.

## What's only tested

Generated trees of rates and of averages are compared with a plain model (tests/model.tests), which
has only a list of rows and the formulas in DETAILS.md. That also covers these, which aren't proved:
- Just what the observed values are: a rate's division, and a pooled average.
- That the shares rebuild the estimate, to within rounding.
- Which ancestors' shares are rounded the other way, where the nearest values don't sum to one.
- The formula beyond the limits of its proof, on huge and tiny averages.
- Just what the worths, their cap, the deviations and the ends of the intervals are.

Other tests cover:
- That `z` is right to within 1e-9, at 50,000 confidences.
- How often intervals hold the truth, for each row of DETAILS.md's table, and beside huge nodes.
- That asking for rounded shares changes no estimate, interval, ranking or verdict. The call only
  reads the estimates, which the compiler checks too.
- When a tiny shop comes first: the formula for its reach, and each example in DETAILS.md.
- Estimated strengths, on simulated data whose true strength is known, with 100 draws for each row
  of their first table in DETAILS.md, and 21 for each of the second. Apart from the least strength
  of 1 above, nothing is proved about which strength is chosen.
- That one wild value can make a pull too weak, or infinite.
- That equal values have a standard deviation of 0 however they're added, that a raised strength is
  exactly 1, and that other strengths aren't raised.
- That two siblings that are 3 standard errors apart keep their order and much of their distance,
  as the larger gets up to a trillion times its data, on 300 drawn pairs of each kind.
- That drawn shops that are plainly far from one or two huge siblings stay near their own data.
- That the search finds the strength that fits best, against a fine scan, and that families that
  can't show a difference don't change it.
- Pooled averages and standard deviations, against exact sums.
- Which reason a refusal gives.
- That a program that imports the package and uses every call above can be proved and released,
  and that the first example prints what's shown (test/importers.sh).
- That extreme counts, values, strengths and depths don't cause a panic.

## What's checked at run time

Indexes and ranges are checked at run time, where they aren't proved. So a negative strength or
least count panics, and so does a confidence outside 0.5 to 0.9999, a target that's NaN, or a number
of places outside 0 to 15. Test a number that came from outside with `Strength.of(number)`,
`Count.of(number)`, `Confidence.of(number)`, `Target.of(number)` or `Places.of(number)`.
