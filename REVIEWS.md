# Reviews

## 2027-01-09, a second review after "Shares to a number of places"
**Two bugs were found.** Here 1/2 means one hit in two trials, and strengths are estimated unless
given.

### Bugs
1. **Beside a much larger sibling, a node that plainly differs loses all its own data, and gets a
   sure verdict on the wrong side.** Each row is a tree of two leaves, web and shop.

   | web | shop | Strength | shop's estimate and interval | Its verdict |
   |-|-|-|-|-|
   | 500/10,000 | 19/100 | 37 | 15.2%, 10.2% to 22.2% | above 6% |
   | 50,000/1,000,000 | 19/100 | **infinite** | **5.0%, 4.9% to 5.1%** | **below 6%** |
   | 500/10,000 | 0/200 | 28 | 0.6%, 0.1% to 2.7% | below 4% |
   | 5,000/100,000 | 0/200 | **infinite** | **5.0%, 4.7% to 5.3%** | **above 4%** |
   | 100,000 values, 30 ± 5 | 25 values, 35 ± 5 | 7.6 | 33.8, 32.1 to 35.5 | above 32 |
   | 1,000,000 values, 30 ± 5 | 25 values, 35 ± 5 | **infinite** | **30.00, 29.98 to 30.02** | **below 32** |

   The measurements are summaries, with a mean and a deviation. In the second and last rows, web is
   also ranked above shop, highest first, in both rankings.

   *The right answer* for each bold row is about that of the row above it, since web only has more
   data at the same value. README.md says that the strength is the one that best explains how much
   siblings differ, that it leans stronger with *little* data, and that it's infinite where chance
   would explain the difference. Chance gives these shops' results about once in 2 million, 28,000
   and 2 million. A separate beta-binomial likelihood peaks near 20 and 13 for the two rates. Adding
   a third leaf of just 0/1 changes their strengths from infinity to 31 and 25.

   It happens above the leaves too: with Online's two leaves at 25,000/500,000 each, and Stores'
   five at 19/100 in all, every store gets 4.9% to 5.1%. It also happens with several families. Five
   regions each had a large shop and one with 200 sales, drawn near 20% at a true strength of 40.
   The strength was infinite in 7 of 200 draws if the large shops had 1,000 sales, and in 66 if they
   had a million. This goes beyond the settled limit that pairs of rates are pulled too hard: it
   affects averages too, and it gets worse with more data.

2. **A program that calls `children()` can't be released.** Make a project with `stet new DIR tool`,
   add the package as README.md says, and use this as src/main.stet:

   ```stet
   import stats/steady { Counts, Tree }

   fn main() {
     var tree = Tree<Counts>.new()
     tree.add(["North", "Leeds"], Counts(228, 4100))
     estimates = tree.estimate()
     for region in estimates.root().children() { Console.print(region.name()) }
   }
   ```

   *The right answer* is that `stet release` builds it, since the package is for other programs to
   import, and README.md lists that call. `stet run` prints North, but the caller's `stet prove` and
   `stet release` both fail, and the release does for averages too:

       deps/stats.steady/src/estimates.stet:254: not proved: `Estimate.children` couldn't be proved
       to preserve it. The search got stuck at line 352.

   Callers that use README.md's other calls do release. The package's own `stet release` passes, and
   so does the caller's `stet prove deps`, so neither shows this.

### Gaps, for the owner to decide
Each follows the rules as they're written, and README.md warns of neither.

1. **One very large node drags all its small siblings toward its own rate, and tiny ones top the
   ranking.** Take web 30,000/100,000, a hundred shops of 1/20 each, bad 100/1,000 and five 0/5. The
   hundred have 5% in 2,000 sales, but each gets 23.5%, from 15.7% to 33.6%, and is called above
   10%. With no returns, five is next after web in both rankings, highest first, and bad is last of
   all 103. Averages are dragged too. With web in a branch of its own, the hundred get 6.7%.

   It needs no odd rate. With 21 shops of 20 sales, drawn near 20% at a true strength of 40, 95% of
   intervals held the truth. When one had 100,000 sales, 67% of the others' did, and 443 of their
   1,328 verdicts of above or below 20% were wrong. README.md's table has no node that large.
2. **Where leaves have one value each, a single leaf with two sets the whole tree's deviation.**
   With 400 leaves, half at 25 and half at 35, the root's interval is 29.51 to 30.49. Add a leaf
   with 30 and 31, and it's 29.93 to 30.07, so the root is called above 29.8. This is like gap 3
   below, but the values needn't be unusually close.

### What else was tried
- Growing one sibling while the others stay the same, and data with no true difference. In 2,000
  families with equal rates and very unequal sizes, the strength was always infinite.
- 1,500 trees of rates with hits and misses swapped, adds split and shuffled, and empty nodes added,
  and 1,500 of averages scaled, shifted and shuffled. The strengths agreed to 0.3%, except that a
  shift of 1.7e9 moved seven by under 2%.
- Up to 4 million single ratings, a million single trials, one hit among a million shops, a binary
  tree 18 deep and a comb 3,000 deep. The slowest took 17 s to estimate.
- From another project: releasing README.md's example, the demo and a caller with a claim of its
  own, each refusal by `add`, the five `.of` tests, levels that don't exist, a full tree, a copied
  tree, results fed back in, and several tasks reading one result.

## 2027-01-09, after "Shares to a number of places"
**No bug was found.** Here 1/2 means one hit in two trials, and strengths are estimated unless given.

### What was tried
- 2,000 random trees (21,284 nodes) of rates and averages, against a separate model in exact and
  60-digit arithmetic. They had leaves at mixed levels, empty nodes, ties, repeated adds, counts up
  to 1e17, values from 1e-60 to 1e99, and strengths from 0 and 1e-300 to 1e300 and infinity. Every
  estimate, worth, interval, verdict, ranking and share, at 0 to 15 places, agreed. None of the
  1,513 estimated strengths fitted worse than a scan's best, apart from the least strength of 1.
- A million siblings, all alike or wholly unlike, took 5 to 8 s to estimate, and under 0.1 s to
  round their shares. A path a million deep took under half a second for either.
- Empty, slashed and accented names, and strengths of -0 and 5e-324.
- README.md's example from another project, the demo, and some of README.md's simulations, which
  came out about as it says.
- Calls written before the ticket, including `map(Estimate.shares)`. They compile, and the
  benchmark's shares take about as long as they did.

### Gaps, for the owner to decide
Each follows the rules as they're written, but could mislead a user. The worst come first.

1. **One wild value can switch off a whole level's ranking.** Ten shops each have 1,000 delivery
   times, with averages of 26 to 35 and a deviation of 5. Add one mistyped 99999 to the fastest, and
   the strength goes from 3.3 to infinity. All ten get 40.5, and that shop is first in both orders.
   README.md only warns of the opposite, too weak a pull, which was seen too (56 fell to 0.38).
2. **Ranking cautiously doesn't always keep a five-sale shop from the top,** though README.md offers
   it as a cure. With 1/1000, 50/1000 and 2/5, the last is first in both rankings, with a low end of
   5.6% against 3.8%. It's also first in both in README.md's own example, at a strength of 10.
3. **A tiny difference removes the pull, and makes every interval look sure.** With ratings a: 5;
   b: 4, 4; c: 3, 3, 3; d: 1, a gets 4.14, from 2.33 to 5.95. Change one 3 to 3.01, and a gets 5.00,
   from 4.99 to 5.01, all from its single rating. Rounding noise does it too: one
   0.30000000000000004 among values of 0.3 took a strength from 1 to 3e-13.
4. **A node whose values vary more than the others' gets a false verdict.** Beside two shops with
   1,000 values of 30 ± 1 and 32 ± 1, one with 5, 65, 10, 70 and 25 gets 32.9 to 35.6. So it's called
   above the whole tree's 31.0, though its five values can't show that.
5. **95% intervals can hold the truth far less often.** They did for 68% of shops with rates near
   0.2% at a true strength of 200, where 35 of 261 that were called above 0.2% were below it. With
   three shops at a true strength of 3, they did for 61% of those with under 30 sales.
6. **Rounded shares can name the wrong main source.** N/x 1/49 and S/y 1/49, at strengths of 49 and
   51, give x shares of 0.49, 0.255 and 0.255. To zero places they're 0, 1 and 0. At two places,
   0.3342, 0.3329 and 0.3329 become 0.33, 0.34 and 0.33. This is NOTES.md's open question.

These were seen too, and earlier tickets settled them:
- The demo's Rye is called above the country's rate, with no returns in 9 sales.
- A single rating that's alone in its region made up 87% of its estimate, with an own share of 50%.
- Pairs of rates are pulled too hard: a true strength of 200 came out near 670, at rates near 0.1%.
