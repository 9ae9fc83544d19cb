# Reviews

## 2027-01-09, after "Shares to a number of places"
**No bug was found.** Here 1/2 means one hit in two trials, and strengths are estimated unless given.

### What was tried
- 2,000 random trees (21,284 nodes) of rates and averages, against a separate model in exact and
  60-digit arithmetic. They had leaves at mixed levels, empty nodes, ties, repeated adds, counts up
  to 1e17, values from 1e-60 to 1e99, and strengths from 0 and 1e-300 to 1e300 and infinity. Every
  estimate, worth, interval, verdict, ranking and share, at 0 to 15 places, agreed. None of the
  1,513 estimated strengths fitted worse than a scan's best, apart from the least strength of 1.
- A million siblings, all alike or wholly unlike, took 5 to 8 s to estimate, and under 0.1 s to
  round their shares. A path a million deep took under half a second for either.
- Empty, slashed and accented names, and strengths of -0 and 5e-324.
- README.md's example from another project, the demo, and some of README.md's simulations, which
  came out about as it says.
- Calls written before the ticket, including `map(Estimate.shares)`. They compile, and the
  benchmark's shares take about as long as they did.

### Gaps, for the owner to decide
Each follows the rules as they're written, but could mislead a user. The worst come first.

1. **One wild value can switch off a whole level's ranking.** Ten shops each have 1,000 delivery
   times, with averages of 26 to 35 and a deviation of 5. Add one mistyped 99999 to the fastest, and
   the strength goes from 3.3 to infinity. All ten get 40.5, and that shop is first in both orders.
   README.md only warns of the opposite, too weak a pull, which was seen too (56 fell to 0.38).
2. **Ranking cautiously doesn't always keep a five-sale shop from the top,** though README.md offers
   it as a cure. With 1/1000, 50/1000 and 2/5, the last is first in both rankings, with a low end of
   5.6% against 3.8%. It's also first in both in README.md's own example, at a strength of 10.
3. **A tiny difference removes the pull, and makes every interval look sure.** With ratings a: 5;
   b: 4, 4; c: 3, 3, 3; d: 1, a gets 4.14, from 2.33 to 5.95. Change one 3 to 3.01, and a gets 5.00,
   from 4.99 to 5.01, all from its single rating. Rounding noise does it too: one
   0.30000000000000004 among values of 0.3 took a strength from 1 to 3e-13.
4. **A node whose values vary more than the others' gets a false verdict.** Beside two shops with
   1,000 values of 30 ± 1 and 32 ± 1, one with 5, 65, 10, 70 and 25 gets 32.9 to 35.6. So it's called
   above the whole tree's 31.0, though its five values can't show that.
5. **95% intervals can hold the truth far less often.** They did for 68% of shops with rates near
   0.2% at a true strength of 200, where 35 of 261 that were called above 0.2% were below it. With
   three shops at a true strength of 3, they did for 61% of those with under 30 sales.
6. **Rounded shares can name the wrong main source.** N/x 1/49 and S/y 1/49, at strengths of 49 and
   51, give x shares of 0.49, 0.255 and 0.255. To zero places they're 0, 1 and 0. At two places,
   0.3342, 0.3329 and 0.3329 become 0.33, 0.34 and 0.33. This is NOTES.md's open question.

These were seen too, and earlier tickets settled them:
- The demo's Rye is called above the country's rate, with no returns in 9 sales.
- A single rating that's alone in its region made up 87% of its estimate, with an own share of 50%.
- Pairs of rates are pulled too hard: a true strength of 200 came out near 670, at rates near 0.1%.
