// Sources that are kept to their shares of the batch.
import blend { Batch, Level, Range, Source }
import ./kit/mill {
  between, corn, cost, ingredient, minute, missed, new_batch, planned, predicted, premix, recipe_of,
  soy,
}

const at_most = Range { high: 0.145 }
const at_least = Range { low: 0.035 }

fn formula(
  corn_share: Range = Range {},
  soy_share: Range = Range {},
  grains_share: Range = at_most,
  premix_share: Range = at_least,
) -> Batch {
  new_batch(200, [
    Source { ..corn(), share: corn_share },
    Source { ..soy(), share: soy_share },
    Source { ..ingredient("grains", 0.21, [(27.0, 2.0)], 5000), share: grains_share },
    Source { ..premix(), share: premix_share },
  ])
}

const grains_makeup: List<Level> = [Level("protein", 27.0, 2.0)]

// It holds two lots of grains.
fn part_mixed() -> Batch {
  var batch = formula()
  for (source, amount) in [("corn", 50), ("grains", 20), ("premix", 2)] {
    batch.add(source, amount, minute(0))
  }

  batch.new_lot("grains", grains_makeup, minute(10))
  batch.add("grains", 5, minute(10))
  batch
}

fn shares(batch: Batch) -> List<Range> { batch.sources().map(source => source.share) }

test "a share carries over as it was given, even after a new lot or a fresh makeup" {
  given: List<Range> = [Range {}, Range {}, at_most, at_least]
  expect shares(part_mixed()) == given and shares(part_mixed().next(200).next(50)) == given
  expect shares(part_mixed().next(200, [:makeup("grains", grains_makeup)])) == given
}

test "a change replaces both ends of a share, in this batch and later ones" {
  batch = formula().next(200, [:share("grains", at_least), :share("premix", Range {})])
  expect shares(each(batch, batch.next(200))) == [Range {}, Range {}, at_least, Range {}]
}

test "a share that's backward, or has an end that isn't from 0 to 1, is refused" {
  share = each(
    Range { high: 15.0 },
    Range { low: -0.1 },
    Range { low: F64.nan() },
    Range { high: F64.nan() },
    Range { low: 0.3, high: 0.2 },
    Range { low: 1.1 },
    Range { high: -0.1 },
    Range { low: F64.infinity() },
    Range { high: -F64.infinity() },
  )

  peas = Source { ..ingredient("peas", 0.3, [(22.0, 1.0)]), share }
  expect formula(soy_share: share) fails :bad_share("soy")
  expect formula().next(200, [:add(peas)]) fails :bad_share("peas")
  expect formula().next(200, [:share("soy", share)]) fails :bad_share("soy")
  expect formula().next(200, [:share("soy", share), :share("soy", at_most)]) fails :bad_share("soy")
}

test "a share may end at 0 or 1, and only a known source can be given one" {
  share = each(Range { high: 0.0 }, Range { low: 1.0 }, Range { low: 0.0, high: 1.0 })
  expect shares(formula().next(200, [:share("soy", share)]))[1] == share
  expect formula().next(200, [:share("oats", share)]) fails :unknown_source("oats")
}

fn off_share(batch: Batch) -> List<Text> { recipe_of(batch.plan()).off_share }

// Its protein is in range. Grains are of two lots, and their stock was counted between them.
fn finished(grains: Int, premix: Int) -> Batch {
  var batch = formula()
  batch.add("grains", 20, minute(0))
  batch.new_lot("grains", grains_makeup, minute(10))
  batch.count_stock("grains", 100, minute(10))
  for (source, amount) in [("premix", premix), ("grains", grains - 20), ("soy", 44)] {
    batch.add(source, amount, minute(10))
  }

  batch.add("corn", batch.remaining(), minute(20))
  batch
}

test "a share includes its ends, and counts every lot" {
  expect off_share(finished(29, 7)).is_empty()
  expect off_share(finished(30, 7)) == ["grains"] and off_share(finished(29, 6)) == ["premix"]
}

test "sources that are off their shares are named in order, and the plan is still on target" {
  batch = finished(30, 6)
  expect off_share(batch) == ["grains", "premix"] and missed(batch.plan()).is_empty()
}

fn expect_clean_plan(batch: Batch, amounts: [Int], price: F64) {
  expect planned(batch) == amounts and cost(batch) == price
  expect batch.plan() is :on_target(recipe) and recipe.off_share.is_empty() and recipe.is_best
}

test "a plan takes no source past its most" {
  expect_clean_plan(formula(grains_share: Range {}, premix_share: Range {}), [86, 0, 114, 0], 41.14)
  expect_clean_plan(formula(premix_share: Range {}), [129, 43, 28, 0], 51.03)
}

test "a plan brings a dear source up to its least, in whole units" {
  expect_clean_plan(formula(), [120, 44, 29, 7], 63.89)
  expect predicted(formula()) == "18.835 ± 0.7986"

  batch = formula(grains_share: Range { high: 0.149 }, premix_share: Range { low: 0.012 })
  expect_clean_plan(batch, [125, 43, 29, 3], 56.44)
}

test "a plan counts what's in the mixer, of every lot" {
  expect_clean_plan(part_mixed(), [70, 44, 4, 5], 44.64)
  expect predicted(part_mixed()) == "18.835 ± 0.7757"
}

test "a source that's past its most gets no more, until the batch is made larger" {
  var batch = formula()
  batch.add("grains", 40, minute(0))
  expect planned(batch) == [114, 39, 0, 7] and predicted(batch) == "18.93 ± 0.7981"
  expect missed(batch.plan()).is_empty() and off_share(batch) == ["grains"]

  batch.resize(300)
  expect_clean_plan(batch, [180, 67, 2, 11], 88.57)
}

test "shares come before the target ranges" {
  batch = formula(soy_share: Range { high: 0.1 })
  expect planned(batch) == [144, 20, 29, 7] and off_share(batch).is_empty()
  expect batch.plan() is :off_target(_, [miss])
    and (miss.property, miss.predicted.round_to(4)) == ("protein", 14.275)
}

test "the next batch is planned with the shares that it has" {
  fresh = part_mixed().next(200, [:makeup("grains", grains_makeup)])
  expect_clean_plan(fresh, [120, 44, 29, 7], 63.89)

  without_grains = part_mixed().next(200, [:share("grains", Range { high: 0.0 })])
  expect_clean_plan(without_grains, [134, 59, 0, 7], 67.35)
}

test "a source that's short of stock for its least gets all that there is, and is named" {
  var batch = formula()
  batch.count_stock("premix", 4, minute(0))
  expect planned(batch)[3] == 4 and off_share(batch) == ["premix"]
}

test "a share that falls between two whole amounts gets the smaller, and is named" {
  batch = formula(premix_share: Range { low: 0.012, high: 0.013 })
  expect planned(batch)[3] == 2 and off_share(batch) == ["premix"]
}

test "when a least no longer fits, all the rest of the batch goes toward it" {
  var batch = formula()
  batch.add("corn", 195, minute(0))
  expect planned(batch) == [0, 0, 0, 5] and off_share(batch) == ["premix"]
}

test "when the leasts don't all fit, one that does isn't given up for cost or protein" {
  var batch = formula(soy_share: Range { low: 0.25 })
  batch.add("corn", 180, minute(0))
  expect planned(batch) == [0, 13, 0, 7] and off_share(batch) == ["soy"]
  expect recipe_of(batch.plan()).is_best
}

test "a recipe that chooses between leasts that would each fit isn't marked best" {
  var batch = formula(soy_share: Range { low: 0.04 })
  batch.add("corn", 190, minute(0))
  expect planned(batch) == [0, 3, 0, 7] and off_share(batch) == ["soy"]
  expect not recipe_of(batch.plan()).is_best
}

test "leasts that add up to more than the batch are accepted, and of equals the first is kept" {
  batch = formula(corn_share: Range { low: 0.6 }, soy_share: Range { low: 0.6 })
  expect planned(batch) == [120, 73, 0, 7] and off_share(batch) == ["soy"]
}

test "there's no recipe if the batch can't be filled without taking a source past its most" {
  var batch = formula(corn_share: Range { high: 0.5 }, soy_share: Range { high: 0.25 })
  batch.count_stock("premix", 21, minute(0))
  expect planned(batch) == [100, 50, 29, 21]

  batch.count_stock("premix", 18, minute(1))
  expect batch.plan() fails :short_of_shares(3)

  // Stock that's short whatever the shares is reported as that.
  for source in ["corn", "soy", "grains"] { batch.count_stock(source, 60, minute(2)) }
  expect batch.plan() fails :short_of_stock(2)
}

test "shares change nothing that's learned" {
  var batches = [formula(), formula(grains_share: Range {}, premix_share: Range {})]
  for edit batch in batches {
    batch.add("grains", 90, minute(0))
    batch.add("corn", 50, minute(0))
    batch.assay(minute(1), [Level("protein", 12.0, 0.1)])
  }

  expect batches[0].surprises() == batches[1].surprises()
  makeups = batches.map(batch => batch.next(200).sources().map(source => source.makeup))
  expect makeups[0] == makeups[1]
}

test "a fixed formula has no plan at a size that doesn't make its amounts whole" {
  sources = [(corn(), 0.675), (soy(), 0.29), (premix(), 0.035)].map(((source, exact)) => {
    Source { ..source, share: between(exact, exact) }
  })

  batch = new_batch(200, sources)
  expect planned(batch) == [135, 58, 7] and cost(batch) == 67.10 and off_share(batch).is_empty()
  expect new_batch(500, sources).plan() fails :short_of_shares(1)
}

test "when the leasts don't all fit, a source that's short of stock for its own may get none" {
  var batch = new_batch(200, [
    corn(),
    Source { ..soy(), share: Range { low: 0.25 } },
    Source { ..premix(), stock: 6, share: at_least },
  ])

  batch.add("corn", 150, minute(0))
  expect planned(batch) == [0, 50, 0] and off_share(batch) == ["premix"]
  expect batch.plan() is :off_target(_, [miss])
    and (miss.property, miss.predicted.round_to(4)) == ("protein", 17.5)
}

test "a most share of under one unit gives none of that source" {
  batch = new_batch(200, [corn(), soy(), Source { ..premix(), share: between(0.002, 0.004) }])
  expect planned(batch) == [143, 57, 0] and cost(batch) == 54.25
  expect missed(batch.plan()).is_empty() and off_share(batch) == ["premix"]
}
