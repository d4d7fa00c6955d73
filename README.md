# blend
A Stet package for mixing a batch from ingredients whose makeup is only roughly known, such as feed, soil or paint. You report what goes into the mixer, and the lab's assays as they come back. It matches each assay to what was in the mixer when the sample was taken, revises its estimate of each source, and gives a recipe for the rest of the batch that makes up for the error so far.

Add it with `stet add DIR mill/blend`, where DIR is this folder and `mill` is any scope you like.

```stet
import mill/blend { Batch, Level, Property, Range, Source }

fn main() {
  properties = [Property { name: "protein", target: Range { low: 18.0, high: 20.0 } }]

  // A level is a value and its uncertainty, which is one standard deviation.
  sources = [
    Source { name: "corn", cost: 0.20, stock: 900, makeup: [Level("protein", 8.5, 0.8)] },
    Source { name: "soy", cost: 0.45, stock: 400, makeup: [Level("protein", 46.0, 1.0)] },
  ]

  var batch = Batch(1000, properties, sources)
  start = Clock.now()
  batch.add("corn", 400, at: start)
  batch.add("soy", 100, at: start + 10m)

  // This comes back late. It was sampled before the soy went in, so the corn is what's weak.
  batch.assay(sampled_at: start + 5m, readings: [Level("protein", 7.2, 0.1)])

  match batch.plan() {
    :on_target(recipe) => for portion in recipe.portions {
      Console.print("add {portion.amount} of {portion.source}")  // 306 of corn and 194 of soy
    }
    :off_target(_closest, misses) => for miss in misses {
      Console.print("{miss.property} would end at {miss.predicted}")
    }
  }
}
```
demo/main.stet is a longer example, with two properties and a bin that runs short.

| Call | What it does |
|-|-|
| `Batch(size, properties, sources)` | Starts an empty batch. Amounts are whole numbers, in any one unit. |
| `add(source, amount, at)` | Reports an addition. Additions may be reported in any order. |
| `assay(sampled_at, readings)` | Reports the lab's readings of any of the properties. Report the additions first, since a sample of an empty mixer is refused. |
| `plan(margin = 2.0, max_trials = 1000)` | Returns a recipe for the rest of the batch, with its cost, each property's predicted level and any ranges that it misses. It fails if the stock can't fill the batch. |
| `next(size, changes = [])` | Starts the next batch, with all that's been learned and the stock that's left. |
| `sources()` | Returns the sources with their revised makeup and remaining stock. |
| `surprises()` | Returns the readings that are too far from what was known when the batch began to be chance. Look at these before you trust a plan. |
| `withdraw_addition(…)`, `withdraw_assay(…)`, `withdraw_count(…)` | Takes back a mistaken report, given the same arguments. |
| `count_stock(source, amount, at)` | Reports a source's stock, as after a delivery. The latest count holds. |
| `resize(size)` | Changes the batch's size, which can make room for a correction. |
| `remaining()`, `stock()`, `contents_at(moment)` | Say what's still to add, what's left to add it from, and what the mixer held. |

A call that's refused fails with a `Problem`, whose text says why.

## From one batch to the next
Start each batch after the first with `next`.

```stet
var second = batch.next(1000)
var third = second.next(500, [:cost("soy", 0.48), :makeup("corn", [Level("protein", 9.0, 0.5)])])
```

Its mixer is empty, and it has the stock that was left. Its estimates, predictions and uncertainties are what all the assays so far give together, each matched to its own batch's mixer.

Changes are made in order, and hold for later batches too.

| Change | What it does |
|-|-|
| `:target(property, range)`, `:possible(property, range)` | Replaces one of a property's ranges. |
| `:cost(source, cost)`, `:stock(source, amount)` | Replaces a source's cost or its stock. A replaced stock may be counted at any moment. |
| `:makeup(source, levels)` | Gives a source a fresh expected makeup, as for a new delivery. That forgets what was learned of it, and of no other source. |
| `:add(source)` | Adds a `Source`, which goes last. |
| `:drop(source)` | Removes a source, and forgets what was learned of it alone. To do without one for a while, set its stock to 0. |

A series has one clock for its counts. A count is refused if an earlier batch added that source at or after its moment, or counted it later, since it could bring back stock that's been used. Report it to the earlier batch, or count again. If an earlier batch has a report that's dated in the future by mistake, withdraw it there and call `next` again, or replace the stock with `:stock`.

The earlier batch is unchanged, and what's reported to it afterward doesn't reach the new one. So look at its `surprises()` first. To bring in a late assay or a withdrawal, report it to the earlier batch, call `next` again, and repeat the new batch's reports.

**Don't carry learning by `Batch(size, properties, batch.sources())`.** An assay of a mix shows that if one source in it is weak then another is strong, and the listed levels lose that link. A formula that was assayed then seems less certain than it is, and a sample of one source no longer corrects the others. Worse, each batch of the same formula seems to tell its sources apart. After twenty, corn that's really known to ± 0.556 is given as ± 0.059, so margins are too small and sound readings are discounted.

## How it decides
**Learning.** A property is taken to mix in proportion to the amounts, a source to be the same in every batch until it's given a fresh makeup, and a sample to be well mixed and too small to matter. Include any doubt about those in a reading's uncertainty. The estimates are the most likely levels, given the expected ones and all the assays. They stay in the property's `possible` range, which is 0 and up unless you give another. If a source is all but unknown, give it an uncertainty about as large as its level could be. With a far larger one, rounding error can move the levels that the assays haven't settled.

**Planning.** A recipe is chosen to meet every range, or else to miss by as little as it can. Next it keeps `margin` standard deviations inside each limit, or else falls short of that by as little as it can, since a mix that's planned right on a limit misses half the time. Last, it's as cheap as it can be. Assays shrink the uncertainty, and so the cost of that margin.

Each recipe is judged by its own uncertainty, which counts what's in the mixer and the links that assays leave between sources. So a plan may pay for a source that's better known, or spread its amounts over several. A margin takes at most two fifths of a range from each end.

The search for whole amounts stops after `max_trials`, and `is_best` says whether it had ruled out every other recipe by then. With a few sources it nearly always has. With a dozen or more it often hasn't, and a slightly safer or cheaper recipe may exist. If one unit moves a level by much of its range, it can also overlook a recipe that's in range. The miss is still named, and a smaller unit or more trials will help. A limit that isn't 0 but is under about 1e-11 of a source's level is too fine for the search, and then `is_best` can be wrong. An uncertainty of over a million times a limit can keep the search from finishing.

In bench/main.stet, a plan takes about 3 ms for 15 sources, 5 properties and 10 assays, 1.4 s for 100, 30 and 100, and 25 s for 500, 50 and 1,000. With a margin of 0 it's 1 ms, 0.3 s and 4 s. Margins that are far out of reach are the slowest, at 0.2 s, 15 s and 40 s, and with a hundred sources or more the plan may then stop well short of the safest recipe. slow/times.sh runs the benchmark and checks its times.

Earlier batches don't slow a plan, but each assayed source that's been dropped or given a fresh makeup does. For 15 sources and 5 properties, a plan takes about 10 ms after 1,000 of those and 20 ms after 3,000. If many estimates are held at a limit of `possible`, as when most levels are near 0, it's 25 ms and 80 ms.

## What's proved
These hold for every call that returns.

**Recipes**
- A recipe's amounts are whole, none is negative, and with what's been added they make exactly the batch's size. A plan is refused just when the stock can't fill the batch.
- No amount is more than its source's stock, which is its latest count, or else its opening stock, less what's been added since.
- A predicted level is that of what's in the mixer together with the recipe's own amounts, at the levels that `sources()` lists. It's added up in floats, and may be moved onto a limit that's within rounding error. The recipe's cost is that of its own amounts.
- A plan is off target exactly when one of its predictions is outside its range. Then it names those properties and no others, each with its own prediction and range.
- The search for a recipe is given the batch's own amounts, stock, costs and ranges, those same levels, the `margin` that was asked for, and the estimates that the predictions' uncertainties come from. That it then finds the best recipe, and that `is_best` is right, is only tested.

**Reports**
- An addition, an assay, a stock count or a new size is recorded as it was given, and changes no other report.
- A withdrawal takes back one report that has its arguments, and leaves the others in their order. Of identical counts, it's the last reported.
- A withdrawn count leaves no trace. The stock depends only on the opening stock and the reports that stand, and of counts at one moment the last reported holds.
- Each of those calls is refused only for a reason that's stated in its claims, such as an unknown name, an overfull batch or a sample of an empty mixer, and then it changes nothing. Which `Problem` it gives is only tested.

**Learning**
- Each assay is matched to exactly the amounts that were added to its own batch before it was sampled. The levels in `sources()` and in a plan are the estimator's answer for those samples and for what earlier batches passed on. That its answer is the likeliest one is only tested, and so are the uncertainties.
- An addition that comes after every sample changes no estimate.
- A source's level stays just as it was given unless an assay, in this batch or an earlier one, read that property in a sample that held the source.

**The next batch**
- It has the size that was asked for, and no additions or assays.
- After any changes, it has just the sources that they leave. Each has the stock, cost and expected makeup that they last gave it, or else the stock that was left and its old cost and makeup. The same goes for each property's ranges.
- It refuses a count that's at or before an addition of that source in any earlier batch, or before a count of it there, unless the source has since been added or had its stock replaced. So a count never brings back stock that an earlier batch used after it.
- The record of which levels have been measured follows each source by its name, and a source that's added or given a fresh makeup is off it. That the numbers which were learned follow it too is only tested.

## What's only tested
- The estimates and their uncertainties, against a Kalman filter, with reports made in any order and withdrawn, and with readings that are all but exact. Where a level is held at a limit of `possible`, the estimates are checked to be the likeliest that are within it.
- That learning is carried whole. Random series of batches are compared with one batch that has the same assays, and with one Kalman filter for their estimates, predictions and surprises. A series whose sources are dropped or given fresh makeups is compared with one that just stops using them.
- Which setups and changes are accepted, the order of the next batch's sources, and that a batch and the next one don't affect each other.
- That the recipe is the best one, and so makes up for what's in the mixer, against every possible recipe for small batches. Each is judged by its own uncertainty, from a Kalman filter. `is_best` is also checked with a search that's cut short, and with sources that are all but unknown.
- That a plan for a dozen sources comes close. For 20 drawn feeds it keeps its margins, and costs within 0.1% of what a search that's run to the end finds.
- That it all works together. Of 100 simulated batches with tight ranges and mislabeled sources, 10 really end in range without assays, and 97 with late ones.
- That no accepted input causes a panic or a NaN. Indexes and integer arithmetic are checked at run time, and so are the ranges of `margin` (0 or more) and `max_trials` (1 or more).
