# blend
This Stet package helps you mix a batch from ingredients whose makeup is only roughly known, such as feed, soil or paint. You give it each ingredient's cost, stock and expected makeup, and the ranges that the finished mix has to be in. Then you report what goes into the mixer, and the lab's assays as they come back. It matches each assay to what was in the mixer when the sample was taken, revises its estimate of each ingredient, and gives a recipe for the rest of the batch that makes up for the error so far.

## Planning a batch
In your own project, run `stet add DIR mill/blend`, where DIR is this folder and `mill` is any scope you like. Then put this in src/main.stet.

```stet
import mill/blend { Batch, Level, Property, Range, Source }

fn main() {
  properties = [Property { name: "protein", target: Range { low: 18.0, high: 20.0 } }]

  // A level is a value and its uncertainty, which is one standard deviation.
  sources = [
    Source { name: "corn", cost: 0.20, stock: 900, makeup: [Level("protein", 8.5, 0.8)] },
    Source { name: "soy", cost: 0.45, stock: 400, makeup: [Level("protein", 46.0, 1.0)] },
  ]

  var batch = Batch(1000, properties, sources)
  start = Clock.now()
  batch.add("corn", 400, at: start)
  batch.add("soy", 100, at: start + 10m)

  // This comes back late. It was sampled before the soy went in, so the corn is what's weak.
  batch.assay(sampled_at: start + 5m, readings: [Level("protein", 7.2, 0.1)])

  match batch.plan() {
    :on_target(recipe) => for portion in recipe.portions {
      Console.print("add {portion.amount} of {portion.source}")
    }
    :off_target(_closest, misses) => for miss in misses {
      Console.print("{miss.property} would end at {miss.predicted}")
    }
  }
}
```

`stet run` then prints the recipe for the other 500 units.

```text
add 306 of corn
add 194 of soy
```

For a longer example, with two properties and a bin that runs short, run `stet run demo/main.stet` in this folder.

## What's proved
An ingredient is called a *source*, and each filling of its bin is a *lot*. A source may have a *share*, which limits its fraction of the batch, and a *drift*, which says how far its makeup wanders between batches. A *count* is a report of its stock.

In short, it's proved that a recipe fills the batch exactly from the stock, that each assay is matched only to what was added before its sample, and that every predicted miss is named. That the estimates are the likeliest ones, and that the recipe is the best one, are only tested. `stet prove` checks all that's below, which holds for every call that returns.

**Recipes**
- A recipe's amounts are whole, none is negative, and with what's been added they make exactly the batch's size. A plan is refused just when the stock can't fill the batch, or can't without taking a source past its most share.
- No amount is more than its source's stock, which is its latest count, or else its opening stock, less what's been added since.
- A recipe never adds to a source so as to take it past its most share, and `off_share` names just the sources that it would leave outside their shares, in their order. A source's fraction is all that's been added of it, with the recipe's amount, divided in floats by the batch's present size.
- If any recipe keeps every share, the plan's does. If even one share can't be kept, it's only tested that the other sources are still brought up to their leasts.
- A predicted level is that of what's in the mixer together with the recipe's own amounts, with each lot at its own estimated level. The recipe's are of the latest lots, at the levels that `sources()` lists. It's added up in floats, and may be moved onto a limit that's within rounding error. The recipe's cost is that of its own amounts.
- A plan is off target exactly when one of its predictions is outside its range. Then it names those properties and no others, each with its own prediction and range.
- The search for a recipe works from the batch's own amounts, costs and ranges, the `margin` that was asked for, and the same estimates as the predictions. It may choose any recipe that's within the stock and keeps every share. That it finds the best one, and that `is_best` is right, is only tested. So a plan that's off target doesn't prove that no recipe is in range.

**Reports**
- An addition, an assay, a stock count, a lot or a new size is recorded as it was given, and changes no other report. A lot changes no stock, cost, drift or share.
- A withdrawal takes back one report that matches its arguments, and leaves the others in their order. Of identical counts or lots, it's the last reported. Which lots count as a match is only tested.
- A withdrawn count leaves no trace. The stock depends only on the opening stock and the reports that stand, and of counts at one moment the last reported holds.
- A withdrawn lot leaves no trace. It's taken off the list of lots, which is all that reporting it changed.
- Each of those calls is refused only for a reason that's stated in its claims, such as an unknown name, an overfull batch or a sample of an empty mixer, and then it changes nothing. Which `Problem` it gives is only tested.

**Learning**
- An addition is of the lot that its source had at that moment. That's the latest new lot at or before it, or else the lot that the batch opened with. Of lots at one moment, the last reported holds.
- Each assay is matched to exactly the amounts of each lot that were added to its own batch before it was sampled. The levels in `sources()` and in a plan are the estimator's answer for those samples and for what earlier batches passed on. That its answer is the likeliest one is only tested, and so are the uncertainties.
- An addition that comes after every sample changes no estimate.
- A lot's level stays just as it was given unless an assay, in this batch or an earlier one, read that property in a sample that held the lot. `sources()` lists each source's latest lot.

**The next batch**
- It has the size that was asked for, and no additions, assays or new lots.
- Changes are made in order, and all else carries over: the sources, the stock that was left, their costs, drifts and shares, the makeup that each one's latest lot was given, and each property's ranges. Every drift is from 0 to 1, and so is each end of a share that isn't left out.
- A list of changes is refused if any of them has a bad drift or share, or an expected uncertainty of over 1e12, whatever follows it. A first batch or a new lot with such an uncertainty is refused too.
- A count never brings back stock that an earlier batch used after it. It's refused if it's at or before an addition of that source in any earlier batch, or before a count of it there. A `:stock` or an `:add` of the source wipes that history. That no other change does is only tested.
- A source that's added or given a fresh makeup starts with nothing learned. Every other source keeps the record of which of its latest lot's levels were measured. That the learned numbers carry over too, and how they drift, are only tested.

## What's only tested
`stet test` checks these.

- The estimates and their uncertainties agree with a Kalman filter, with reports made in any order and withdrawn, and with readings that are all but exact. Where a level is held at a limit of its `possible` range, the estimates are the likeliest that are within it.
- Learning is carried whole from batch to batch. Random series are compared with one batch that has the same assays, and with one Kalman filter for their estimates, predictions and surprises. A series whose sources are dropped or given fresh makeups is compared with one that just stops using them.
- With drift and lots, the estimates, predictions and surprises agree with a filter that keeps every level that any source has had, each within its own `possible` range. The random series change their drifts and ranges, and report lots in any order, with some overruled or withdrawn.
- Drift alone never makes a source more certain, nor less certain than its expected makeup, and changes nothing that's known of another, apart from rounding error. That includes sources with the largest uncertainty that's accepted.
- Just the sound setups and changes are accepted, the next batch's sources are in the right order, and a batch and the next one don't affect each other.
- The recipe is the best one, and so makes up for what's in the mixer. It's compared with every possible recipe for small batches, some with a replaced lot in the mixer, and each is judged by its own uncertainty from a Kalman filter. `is_best` is also checked with a search that's cut short, and with sources that are all but unknown.
- No recipe keeps the shares better than the plan's, and none that keeps them as well beats one that's marked best. This too is checked against every possible recipe for small batches, whose shares are judged in whole numbers and often can't all be kept.
- Shares change nothing that's learned.
- For 20 drawn feeds of a dozen sources, the plan keeps its margins, and costs within 0.1% of what a search that's run to the end finds.
- A plan is on target when there's a unit to spare, for batches of up to 14 sources and a billion units whose ranges and shares are drawn around a recipe.
- For 300 drawn feeds with a second bin of some ingredient, no recipe that's as safe is 1% cheaper than the plan, nor beats one that's marked best. These are too large to try every recipe, so each plan is compared with that for its sources in reverse, and with the recipes that move units between two sources of either.
- It all works together. Of 100 simulated batches with tight ranges and mislabeled sources, 10 really end in range without assays, and 97 with late ones. In a mill whose sources wander, the predictions' uncertainties are about the size of their real errors.
- No accepted input causes a panic or a NaN. Indexes and integer arithmetic are checked at run time, and so are the ranges of `margin` (0 or more) and `max_trials` (1 or more).

## Warnings
- **Look at `surprises()` before you trust a plan.** A mistyped reading counts like any other until it's withdrawn, and the plan doesn't point it out.
- **Readings of one sample that contradict each other needn't be in `surprises()`.** Each is compared only with what was known when the batch began. If corn of 8 ± 1 is read as both 8 ± 0.05 and 11.5 ± 0.05, neither is a surprise, and the plan takes it to be 9.75.
- **A lot or a count that's misdated into the future holds until it's withdrawn,** since it's the latest. Plans are made with that lot, though what you add today counts as the old one. Such a count freezes the stock, whatever you add or count before its date.
- **Look at a recipe's `off_share`, even when the plan is on target,** since being on target depends only on the properties.
- **A most share of under one unit gives none of that source.** With a premix of 0.002 to 0.004 in a batch of 200, the recipe has no premix, and only `off_share` says so.
- **When `is_best` is false, a plan can be far from the cheapest.** [How good a plan is](#how-good-a-plan-is) says when.
- **Carry learning to the next batch with `next`,** and not by starting a new one from `sources()`, which makes the sources seem far better known than they are.
- **Drift is slow in a large mill.** A plan was measured at 11 s for 40 sources and 15 properties after 1,000 batches, and `sources()` and `surprises()` each take about as long.

## The calls
| Call | What it does |
|-|-|
| `Batch(size, properties, sources)` | Starts an empty batch. Amounts are whole numbers, in any one unit. |
| `add(source, amount, at)` | Reports an addition. Additions may be reported in any order. |
| `assay(sampled_at, readings)` | Reports the lab's readings of any of the properties. Report the additions first, since a sample of an empty mixer is refused. |
| `plan(margin = 2.0, max_trials = 1000)` | Returns a recipe for the rest of the batch, with its cost, each property's predicted level, any ranges that it misses and any sources that it leaves outside their shares. It fails if the stock can't fill the batch, or can't without taking a source past its most share. |
| `next(size, changes = [])` | Starts the next batch, with all that's been learned and the stock that's left. |
| `new_lot(source, levels, at)` | Reports a refill, with the levels that the new lot is expected to have. |
| `sources()` | Returns the sources with their latest lot's revised makeup, their remaining stock, their drift and their share. |
| `surprises()` | Returns this batch's readings that are over four standard deviations from what was known when it began. |
| `withdraw_addition(…)`, `withdraw_assay(…)`, `withdraw_count(…)`, `withdraw_lot(…)` | Takes back a mistaken report, given the same arguments. |
| `count_stock(source, amount, at)` | Reports a source's stock, as after a delivery. The latest count holds. |
| `resize(size)` | Changes the batch's size, which can make room for a correction. |
| `remaining()`, `stock()`, `contents_at(moment)` | Say what's still to add, what's left to add it from, and what the mixer held. |

A call that's refused fails with a `Problem`, whose text says why.

## Shares
To limit an ingredient, give it a `share`, which is a range for its fraction of the finished batch. Either end may be left out, and one that's given has to be from 0 to 1.

```stet
Source { name: "grains", cost: 0.21, stock: 5000, makeup: [Level("protein", 27.0, 2.0)], share: Range { high: 0.15 } }
Source { name: "premix", cost: 2.00, stock: 5000, makeup: [Level("protein", 0.0, 0.0)], share: Range { low: 0.035 } }
```

A recipe brings each source up to its least and takes none past its most, counting what's in the mixer of every lot. A share is of the batch's present size and includes its ends, so 7 units of 200 meet a least of 0.035. Shares come before the target ranges, margins and cost. They never cause a report to be refused, and change nothing that's learned.

A recipe's `off_share` names the sources that the recipe would leave outside their shares, which happens in these ways.

| When | The recipe asks for |
|-|-|
| The mixer already holds more than a source's most | None of it. A larger batch can bring it back within its share. |
| The stock is too small for a source's least | All of that stock, unless the last row applies too. |
| No whole amount is within a source's share | As much as its most allows, which may be none. |
| The rest of the batch is too small for all the leasts | Only sources that are under theirs. It brings up as many as it can, starting with those that lack the fewest units. A source that's short of stock can't be brought up, so it may then get none. If that passes over one that could have been brought up instead, `is_best` is false. |

If the stock could fill the batch only by taking a source past its most, `plan` fails with `:short_of_shares`, which says how many units are lacking. That's so even if only rounding is in the way, as when shares of exactly 0.675, 0.29 and 0.035 have to fill a batch of 500.

## From one batch to the next
Start each batch after the first with `next`.

```stet
var second = batch.next(1000)
var third = second.next(500, [:cost("soy", 0.48), :makeup("corn", [Level("protein", 9.0, 0.5)])])
```

Its mixer is empty, and it has the stock that was left. Its estimates, predictions and uncertainties are what all the assays so far give together, each matched to its own batch's mixer.

Changes are made in order, and hold for later batches too.

| Change | What it does |
|-|-|
| `:target(property, range)`, `:possible(property, range)` | Replaces one of a property's ranges. |
| `:cost(source, cost)`, `:stock(source, amount)` | Replaces a source's cost or its stock. A replaced stock may be counted at any moment. |
| `:makeup(source, levels)` | Gives a source a fresh expected makeup, as for a new delivery. That forgets what was learned of it, and of no other source. It keeps its drift and its share. |
| `:drift(source, drift)` | Replaces a source's drift, for the step into this batch and later ones. |
| `:share(source, range)` | Replaces a source's share. `Range {}` removes it. |
| `:add(source)` | Adds a `Source`, which goes last. |
| `:drop(source)` | Removes a source, and forgets what was learned of it alone. To do without one for a while, set its stock to 0. |

A series has one clock for its counts. A count is refused if an earlier batch added that source at or after its moment, or counted it later, since it could bring back stock that's been used. Report it to the earlier batch, or count again. If an earlier batch has a report that's dated in the future by mistake, withdraw it there and call `next` again, or replace the stock with `:stock`.

The earlier batch is unchanged, and what's reported to it afterward doesn't reach the new one. So look at its `surprises()` first. To bring in a late assay or a withdrawal, report it to the earlier batch, call `next` again, and repeat the new batch's reports.

Starting from `Batch(size, properties, batch.sources())` doesn't do the same job. An assay of a mix shows that if one source in it is weak then another is strong, and the listed levels lose that link. A formula that was assayed then seems less certain than it is, and a sample of one source no longer corrects the others. Worse, each batch of the same formula seems to tell its sources apart. After twenty, corn that's really known to ± 0.556 is given as ± 0.059, so margins are too small and sound readings are discounted.

## Sources that change
### Drift
If a source's true levels wander from batch to batch, give it a `drift` from 0 to 1. It's 0 if you leave it out, and then each assay makes the plans surer, even once the source has moved on.

```stet
Source { name: "corn", cost: 0.20, stock: 5000, makeup: [Level("protein", 8.0, 1.0)], drift: 0.3 }
```

At each `next`, a true level's distance from its expected level is multiplied by √(1 − drift²). It then takes a random step, whose standard deviation is `drift` times the expected level's uncertainty. So what's learned fades back toward the expected makeup, whether or not the source is used. Nothing drifts within a batch, and each assay is explained by the levels that its own batch had.

**To choose a drift:**
1. Make each expected level the source's long-run average, and its uncertainty the standard deviation of its level over many batches. Drift never makes a source less certain than that, so a level with an uncertainty of 0 doesn't drift.
2. Divide the standard deviation of the change from one batch to the next by that uncertainty. Corn of 8 ± 1 that moves by about 0.3 has a drift of 0.3. That's close for drifts up to about 0.6. If you're working from lab results, take twice the lab's variance off the change's variance first. One drift serves all of a source's properties, so go by the one that matters most.
3. Or go by how long an assay stays useful. Drift is for each `next`, however much time has passed.

| Drift | 0.05 | 0.1 | 0.2 | 0.3 | 0.5 | 0.7 | 0.9 | 1 |
|-|-|-|-|-|-|-|-|-|
| Batches until a learned difference has halved | 550 | 140 | 34 | 15 | 5 | 2 | 1 | It's gone at once |

If in doubt, guess high. That pays for wider margins, where a low guess misses. In a simulated mill whose real drift was 0.3, 45% of batches ended in range when they were given a drift of 0, 81% with 0.1, 98% with 0.3, over 99% with 0.6, and 91% with 1, which learns nothing from earlier batches. If sound readings keep turning up in `surprises()`, raise it.

### A new lot
When a bin is refilled in mid-batch, report the new lot. Between batches, `:makeup` does the same job.

```stet
batch.new_lot("corn", [Level("protein", 9.0, 0.5)], at: start + 10m)
```

The source's additions from that moment on are of the new lot, until its next. Earlier ones stay what they were, in the mixer and in every sample. Lots may be reported in any order, before or after the additions and assays, and of those at one moment the last reported holds.

A lot starts at the levels given, with no link to the one before, and an assay of a sample that holds both revises both. Recipes draw on the latest lot, and predictions and margins count each lot in the mixer at its own level and uncertainty. The next batch starts with the latest lot, which drifts back toward the levels that it was given. A lot changes no stock, so report a delivery with `count_stock` too.

## How it decides
### Learning
A property is taken to mix in proportion to the amounts, a source to change only by its drift, a new lot or a fresh makeup, and a sample to be well mixed and too small to matter. Include any doubt about those in a reading's uncertainty. The estimates are the most likely levels, given the expected ones and all the assays. They stay in the property's `possible` range, which is 0 and up unless you give another. If a source is all but unknown, give it an uncertainty about as large as its level could be. With a far larger one, rounding error can move the levels that the assays haven't settled, and add about 1e-16 of it to the uncertainties of those that they have. So **an expected uncertainty can be at most 1e12**, in a source, a new lot or a fresh makeup, and a larger one is refused.

### Planning
A recipe keeps the sources' shares first. Within those it's chosen to meet every range, or else to miss by as little as it can. Next it keeps `margin` standard deviations inside each limit, or else falls short of that by as little as it can, since a mix that's planned right on a limit misses half the time. Last, it's as cheap as it can be. Assays shrink the uncertainty, and so the cost of that margin.

Each recipe is judged by the uncertainty that's predicted with that very recipe, which counts what's in the mixer and the links that assays leave between sources. So a plan may pay for a source that's better known, or spread its amounts over several. A margin takes at most two fifths of a range from each end.

### How good a plan is
The search for whole amounts stops after `max_trials`, and `is_best` says whether it had ruled out every other recipe by then. If it's true, no recipe that keeps the shares as well is safer, and none that's as safe is cheaper, by more than a tie of about a billionth. With up to a dozen sources it nearly always is.

A plan is on target whenever some recipe within the stock and shares would stay in every range even if any or all of its amounts were one unit out. With less room than that, the search can overlook a recipe that's in range. The miss is still named, and a smaller unit or more trials will help.

With the default trials, a plan for up to a dozen sources and 1,000 units or more should cost no more than 1% above any recipe that's as safe, whatever the sources' order and however alike they are. The search never goes past `max_trials` to make sure of that, so a plan that misses the 1% is returned all the same, with `is_best` false. Such a plan can be far from the cheapest in these cases, where more trials usually help.
- There are more than a dozen sources, fewer than 1,000 units or fewer trials than the default.
- Several ranges or margins are so tight that few whole recipes meet them, or they can't all be met and many of the sources are alike. In a few hundred thousand drawn feeds, under 1 plan in 20,000 was found to be over 1% too dear. Most of those were within 10%, and the worst cost a third too much.

Safety comes before cost however little is gained, so even the best recipe can be dear. If a margin is out of reach, it may split an ingredient between a cheap bin and a dear one, since that makes the mix a little surer. A most share on the dear one will limit that.

### Extreme numbers
A limit that isn't 0 but is under about 1e-11 of a source's level is too fine for the search, and so is a range that's narrower than that. Then a plan can miss needlessly, and `is_best` can be wrong. An uncertainty of over a million times a limit can keep the search from finishing.

NOTES.md has the smaller rules, such as how ties are settled.

## Speed
A plan for a small batch takes milliseconds, and one for hundreds of sources can take most of a minute. slow/times.sh runs the benchmark in bench/main.stet, and checks its times.

| Sources, properties and assays | A usual plan | With a margin of 0 | With margins far out of reach |
|-|-|-|-|
| 15, 5 and 10 | 6 ms | 3 ms | 0.3 s |
| 100, 30 and 100 | 1 s | 0.3 s | 9 s |
| 500, 50 and 1,000 | 25 s | 5 s | 35 s |

With margins far out of reach and a hundred sources or more, the plan may stop well short of the safest recipe. A share for every source makes little difference. Each lot costs about as much as another source, so the largest batch takes 100 s if every source has a new lot.

Earlier batches slow a plan only if sources drift, or if assayed ones have been dropped or given a fresh makeup. It's slower when many estimates are held at a limit of `possible`, as when most levels are near 0. These times are for 15 sources and 5 properties.

| After | With few or none held | With many held |
|-|-|-|
| 3,000 drops or fresh makeups | 20 ms | 70 ms |
| 1,000 assayed batches with drift | 20 ms to 0.1 s | 0.3 to 0.5 s |

With drift, every earlier batch's levels are kept, so the times grow in step with the series, to about 7 s with many held after 10,000 batches. `sources()` and `surprises()` take about as long as a plan, and `next` takes 1 ms. With many held, a plan after 1,000 batches takes about 1 s if the sources' drifts differ a millionfold, 2 s if the readings are a million times surer than the expected levels, and 4 s with both.
