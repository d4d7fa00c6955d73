# Reviews

## 2027-01-09, after shares were added (1a44a03)
Everything was tried through a caller that isn't committed, against models written apart from the project's.

- 60,000 small batches with shares, ties, negative levels and limits of 0, against every recipe. Shares were always kept as well as they could be, and no plan was wrongly marked best.
- 460,000 batches of up to 30 sources and 10^9 units that were built around a recipe in range, 500 of up to 100 sources, and 30,000 small feeds, most with two bins of one ingredient. These found bug 1.
- 40,000 series with drift, lots, changes and reports out of order, against a 60-digit solver. The estimates and uncertainties all agreed.
- 60,000 runs of reports with extreme numbers. None gave a panic, a NaN or a hang.

### Bug 1: a plain feed is planned off target, though it's easily kept in range
Start a batch of 5,000 that needs protein from 19 to 21, calcium from 4 to 5, and fiber of at most 5. There are 5,000 of each source, and no shares. Call `plan()`.

| Source | Cost | Protein | Calcium | Fiber |
|-|-|-|-|-|
| corn | 0.20 | 8 ± 0.4 | 0 ± 0 | 2 ± 0 |
| soy | 0.45 | 46 ± 2.3 | 0 ± 0 | 6 ± 0 |
| lime | 0.10 | 0 ± 0 | 38 ± 0 | 0 ± 0 |
| grains | 0.21 | 27 ± 1.35 | 0 ± 0 | 8 ± 0 |
| lime2 | 0.10 | 0 ± 0 | 38 ± 0 | 0 ± 0 |

**Right answer:** on target, as with 1459, 498, 657, 2386 and 0, at 1082.66. That's the plan if lime2 is left out, and a second bin can't make a batch harder to fill. README.md allows for overlooking a recipe that's in range only when one unit moves a level by much of its range. Here a unit moves fiber by at most 0.0016.

**What it did:** `:off_target`, with 1458, 497, 657, 2388 and 0, and fiber at 5.0004. The miss is named and `is_best` is false, but the caller is given a recipe that's out of range. With 10,000 trials it's on target.

More cases, with a stock of the batch's size for each source:
- A batch of 2,000 needs protein from 17 to 19 and calcium from 2 to 2.5. It has corn and soy as above, lime with calcium of 38 ± 1.9, and a second bin of soy. `plan(margin: 0.0)` gives 1369, 501, 130 and 0, with protein at 16.999. Without the second bin it gives 1370, 501 and 129, on target. Of about 7,800 such feeds with a second bin and a margin of 0, 337 were off target, and each was on target without that bin.
- More trials don't always help. A batch of 100,000 needs A of at least 0.8, and B from 15.3 to 16. Its sources' (cost, A, B) are (1.2, 0, 26), (1.0, 0, 18), (0.2, 4, 3), (0.2, 0, 3) and (0.7, 1, 8), all exact, and the last has a most share of 0.22. With 1,000 or 100,000 trials, the plan has B at 15.29999. But 25,000, 40,000, 17,000, 0 and 18,000 give 0.86 and 15.65.

It was seen only with a margin of 0, or where some property's levels are all exact. Sources needn't be alike, though it's then far rarer: about 1 in 6,000 drawn batches.

### Bug 2 (minor): an added source's bad share or drift is accepted if a later change replaces it
Call `next(200, [:add(soy), :share("soy", Range { high: 0.5 })])`, where soy has a share of `Range { high: 15.0 }`.

**Right answer:** `:bad_share("soy")`. NOTES.md says "A bad drift or share is refused, even if a later change in the same list replaces it", and the ticket refuses a most of 15 in an added source.

**What it did:** it started the batch. So did an added source with a drift of 7, followed by a `:drift` of 0.5. The bad value isn't used.

### For the owner to decide
These follow README.md and NOTES.md, but could hurt. Each batch is of 200, with the ticket's corn, soy and premix, unless it says otherwise.

1. **A fixed formula gets no plan at some sizes.** With corn, soy and premix held to exactly 0.675, 0.29 and 0.035, a batch of 200 is planned. One of 500 fails with "the stock is 1 unit short within the sources' shares", though the bins are full and only rounding is in the way. This is NOTES.md's open question 1.
2. **A premix that's one unit short of stock can be left out altogether.** Soy has a least of 0.25, and premix has a least of 0.035 with 6 in stock. After 150 corn, the plan is 50 soy and no premix, and is marked best. `off_share` names premix, just as it would for 6 units. README.md's table also says that a source that's short of stock gets all of it. This bears on open question 2.
3. **A share that's under one unit gives none.** With premix from 0.002 to 0.004, the plan has no premix and is on target. Only `off_share` says so.
4. **A plan doesn't warn of a slip that it rests on.** After 100 corn, with a reading of 80 typed for 8, the plan is 100 premix. Only `surprises()` points to the reading.
5. **A lot that's misdated into the future takes over at once.** A soy lot of 30 ± 2 that's dated decades ahead is what the recipe is planned with, though soy that's added today counts as the old lot of 46.

## 2027-01-09, a second review of the same code (b45218b)
This one looked at cost and margins in batches that are too large to check against every recipe, and at times. It used a caller that isn't committed. The bugs above are still open, and the numbers go on from theirs.

- About 800,000 empty batches of 2 to 16 sources and 100 to 10^9 units, each against the same batch with its sources reversed, with a source left out or with more trials. These found bugs 3 and 4, and more of bug 1.
- 54,000 part-mixed feeds with assays and lots, with one thing changed: the properties' units, the currency, the order, the trials, or an extra source that's very dear or out of stock. No plan was wrongly marked best. A few paid for the dear source needlessly, as in bug 3.
- 11,000 series of 300 or 1,000 batches, with one property near 0, repeated formulas, typing slips, lots and mixed drifts. `sources()` never took a second.
- One batch with 20,000 additions and 2,000 assays, and others with 1,000 lots. Each plan took under a second, or 7 s in the batch after one with both 1,000 lots and drift.
- No sources, no properties, limits down to 1e-13 and uncertainties up to 1e20, a case or so of each. Nothing went wrong.

### Bug 3: a plain feed is planned at several times the cost that it needs
Start a batch of 20,000 that needs protein from 21 to 23 and calcium from 3 to 3.5. There are 20,000 of each source, and no shares. Call `plan()`.

| Source | Cost | Protein | Calcium |
|-|-|-|-|
| corn | 0.20 | 8 ± 0.8 | 0 ± 0 |
| soy | 0.45 | 46 ± 5 | 0 ± 0 |
| grains | 0.21 | 27 ± 3 | 0 ± 0 |
| lime | 0.10 | 0 ± 0 | 38 ± 4 |
| fish | 1.40 | 62 ± 6 | 5 ± 0.5 |
| lime2 | 0.10 | 0 ± 0 | 38 ± 4 |

**Right answer:** about 3,979, as with 3006, 0, 15258, 1736, 0 and 0, which keeps both margins in full. That's the plan with 10,000 trials, or without lime2. README.md says that a recipe is as cheap as it can be, and that when the search is cut short "a slightly safer or cheaper recipe may exist".

**What it did:** `:on_target`, with 13663, 0, 0, 518, 5301 and 518, at 10,257.60. That's 2.6 times the cost, for nothing. The only sign is that `is_best` is false, as it also is for the sound plans that this feed gets at sizes of 10,000 and 40,000.

More cases, with a stock of the batch's size for each source. Levels are of protein, calcium and fiber, and one that isn't given is 0 ± 0.
- **4.6 times the cost, even with 10,000 trials.** A batch of 100,000 needs protein from 21 to 23, calcium from 4 to 4.5 and fiber of at most 5. It has corn (0.20; protein 8 ± 0.4, fiber 2 ± 0.1), soy (0.45; protein 46 ± 2, fiber 6 ± 0.3), lime (0.10; calcium 38 ± 2), bran (0.15; protein 15 ± 0.8, fiber 10 ± 0.5), fish (1.40; protein 62 ± 3, calcium 5 ± 0.2), premix (2.00) and a second bin of that lime. The plan is 46% premix, at 123,938.05. Without the second bin it's 34424, 35184, 11315, 19077, 0 and 0, at 26,710.65, with every margin kept.
- **No second bin is needed.** A batch of 1,000 needs protein of at least 18 and fiber of at most 4. It has corn (0.20; protein 8 ± 2, fiber 2 ± 0.4), soy (0.45; protein 46 ± 9, fiber 6 ± 1), sand (0.05) and premix (2.00). The plan is 216, 444, 234 and 106, at 466.70. Sand in place of that premix gives the very same predictions, at 260.00.
- **More trials don't always help.** A batch of 2,000 needs protein of at least 17, calcium of at least 1 and fiber of at most 3.5. It has corn and soy as in the last case, lime (0.10; calcium 38 ± 8), bran (0.15; protein 15 ± 3, fiber 10 ± 2), and two premixes (2.00 and 3.00). With 1,000 or 100,000 trials the plan is 370, 779, 93, 0, 758 and 0, at 1,949.85. Lime in place of that premix is as safe, at 509.65.

Of 187,000 small feeds, most with a second bin, 40 cost over 5% more than a recipe that beats theirs. With no two sources alike it was 1 of 448,000, by 11%. Unlike bug 1, it happens with the default margin and uncertain levels.

### Bug 4 (minor): a recipe is marked best, though a cheaper one has the same predictions
Start a batch of 20,000 that needs protein from 22 to 24 and fiber of at most 3.5, with 20,000 of each source. Call `plan()`.

| Source | Cost | Protein | Fiber |
|-|-|-|-|
| corn | 0.20 | 8 ± 0.4 | 2 ± 0.1 |
| soy | 0.45 | 46 ± 2 | 6 ± 0.3 |
| bran | 0.15 | 15 ± 0.8 | 10 ± 0.5 |
| corn2 | 0.40 | 8 ± 0.4 | 2 ± 0.1 |

**Right answer:** 6252, 7500, 0 and 6248, at 7,124.60, or else an `is_best` of false. That's the plan when the sources are listed in reverse. NOTES.md's rule 11 says that a recipe that's marked best can't be beaten.

**What it did:** 6248, 7500, 0 and 6252, at 7,125.40, marked best. The two have exactly the same predictions and uncertainties, and their costs differ by far more than the billionth that makes a tie.

About 1 in 4,000 of those small feeds did this. It was seen only in batches of 10,000 or more whose margins can't all be kept, bar one of 10^9 units, and never cost as much as 0.1%.

### Bug 1 is wider than it was found to be
It also happens with the default margin, an uncertain level of every property, and no two sources alike. A batch of 10,000 needs protein from 24 to 25, calcium of at least 4 and fiber of at most 3.5. It has 10,000 each of corn (0.20; protein 8 ± 2, fiber 2 ± 0.4), soy (0.45; protein 46 ± 9, fiber 6 ± 1), lime (0.10; calcium 38 ± 8) and premix (2.00), with other levels of 0 ± 0. With 1,000 or 10,000 trials the plan is off target, with 1, 5217, 4782 and 0, and protein at 23.999. But 0, 5218, 4782 and 0 is in range. About 1 in 10,000 of those small feeds missed like this.

### For the owner to decide
These follow README.md and NOTES.md, but could hurt. The first two are batches of 200, with the ticket's corn, soy and protein range.

6. **A count that's misdated into the future freezes the stock.** Count 100 soy with a date decades ahead, add 40, and then count 5. All three are accepted, but the stock stays at 100, the plan asks for 17, and the next batch opens with 100.
7. **Readings that contradict each other aren't pointed out.** After 100 corn, one sample is read as 8.0 ± 0.05 and as 11.5 ± 0.05. `surprises()` is empty, since each is within four standard deviations of the label, and corn becomes 9.75 ± 0.035. The plan is on target with 50 and 50, which ends at 17.5 if the first reading is the right one.
8. **Drift is slow in a large mill, and README.md times it only for 15 sources.** With drifts of 0.2 and many levels near 0, a plan took 13 s for 40 sources and 15 properties after 1,000 batches, and 42 s for 100 and 30 after 200. `sources()` and `surprises()` each took as long again.

## 2027-01-09, since those reviews
Bugs 1 to 4 have been fixed, and their cases are in tests/on_target.tests, tests/changes.tests and tests/cheapest.tests. The owner has settled items 1 and 2 as they stand, and README.md gives both.
