# Reviews

## 2027-01-09, after shares were added (1a44a03)
Everything was tried through a caller that isn't committed, against models written apart from the project's.

- 60,000 small batches with shares, ties, negative levels and limits of 0, against every recipe. Shares were always kept as well as they could be, and no plan was wrongly marked best.
- 460,000 batches of up to 30 sources and 10^9 units that were built around a recipe in range, 500 of up to 100 sources, and 30,000 small feeds, most with two bins of one ingredient. These found bug 1.
- 40,000 series with drift, lots, changes and reports out of order, against a 60-digit solver. The estimates and uncertainties all agreed.
- 60,000 runs of reports with extreme numbers. None gave a panic, a NaN or a hang.

### Bug 1: a plain feed is planned off target, though it's easily kept in range
Start a batch of 5,000 that needs protein from 19 to 21, calcium from 4 to 5, and fiber of at most 5. There are 5,000 of each source, and no shares. Call `plan()`.

| Source | Cost | Protein | Calcium | Fiber |
|-|-|-|-|-|
| corn | 0.20 | 8 ± 0.4 | 0 ± 0 | 2 ± 0 |
| soy | 0.45 | 46 ± 2.3 | 0 ± 0 | 6 ± 0 |
| lime | 0.10 | 0 ± 0 | 38 ± 0 | 0 ± 0 |
| grains | 0.21 | 27 ± 1.35 | 0 ± 0 | 8 ± 0 |
| lime2 | 0.10 | 0 ± 0 | 38 ± 0 | 0 ± 0 |

**Right answer:** on target, as with 1459, 498, 657, 2386 and 0, at 1082.66. That's the plan if lime2 is left out, and a second bin can't make a batch harder to fill. README.md allows for overlooking a recipe that's in range only when one unit moves a level by much of its range. Here a unit moves fiber by at most 0.0016.

**What it did:** `:off_target`, with 1458, 497, 657, 2388 and 0, and fiber at 5.0004. The miss is named and `is_best` is false, but the caller is given a recipe that's out of range. With 10,000 trials it's on target.

More cases, with a stock of the batch's size for each source:
- A batch of 2,000 needs protein from 17 to 19 and calcium from 2 to 2.5. It has corn and soy as above, lime with calcium of 38 ± 1.9, and a second bin of soy. `plan(margin: 0.0)` gives 1369, 501, 130 and 0, with protein at 16.999. Without the second bin it gives 1370, 501 and 129, on target. Of about 7,800 such feeds with a second bin and a margin of 0, 337 were off target, and each was on target without that bin.
- More trials don't always help. A batch of 100,000 needs A of at least 0.8, and B from 15.3 to 16. Its sources' (cost, A, B) are (1.2, 0, 26), (1.0, 0, 18), (0.2, 4, 3), (0.2, 0, 3) and (0.7, 1, 8), all exact, and the last has a most share of 0.22. With 1,000 or 100,000 trials, the plan has B at 15.29999. But 25,000, 40,000, 17,000, 0 and 18,000 give 0.86 and 15.65.

It was seen only with a margin of 0, or where some property's levels are all exact. Sources needn't be alike, though it's then far rarer: about 1 in 6,000 drawn batches.

### Bug 2 (minor): an added source's bad share or drift is accepted if a later change replaces it
Call `next(200, [:add(soy), :share("soy", Range { high: 0.5 })])`, where soy has a share of `Range { high: 15.0 }`.

**Right answer:** `:bad_share("soy")`. NOTES.md says "A bad drift or share is refused, even if a later change in the same list replaces it", and the ticket refuses a most of 15 in an added source.

**What it did:** it started the batch. So did an added source with a drift of 7, followed by a `:drift` of 0.5. The bad value isn't used.

### For the owner to decide
These follow README.md and NOTES.md, but could hurt. Each batch is of 200, with the ticket's corn, soy and premix, unless it says otherwise.

1. **A fixed formula gets no plan at some sizes.** With corn, soy and premix held to exactly 0.675, 0.29 and 0.035, a batch of 200 is planned. One of 500 fails with "the stock is 1 unit short within the sources' shares", though the bins are full and only rounding is in the way. This is NOTES.md's open question 1.
2. **A premix that's one unit short of stock can be left out altogether.** Soy has a least of 0.25, and premix has a least of 0.035 with 6 in stock. After 150 corn, the plan is 50 soy and no premix, and is marked best. `off_share` names premix, just as it would for 6 units. README.md's table also says that a source that's short of stock gets all of it. This bears on open question 2.
3. **A share that's under one unit gives none.** With premix from 0.002 to 0.004, the plan has no premix and is on target. Only `off_share` says so.
4. **A plan doesn't warn of a slip that it rests on.** After 100 corn, with a reading of 80 typed for 8, the plan is 100 premix. Only `surprises()` points to the reading.
5. **A lot that's misdated into the future takes over at once.** A soy lot of 30 ± 2 that's dated decades ahead is what the recipe is planned with, though soy that's added today counts as the old lot of 46.
