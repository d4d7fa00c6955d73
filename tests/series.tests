// Starting the next batch: what carries over, and the changes that can be made on the way.
import blend { Batch, Change, Level, Range, Source }
import ./kit/mill {
  amounts, between, corn, ingredient, known, minute, new_batch, predicted, recipe_of, soy,
}

fn three_sources() -> Batch {
  new_batch(1000, [
    ingredient("corn", 0.20, [(8.5, 0.8)], 20_000),
    ingredient("soy", 0.45, [(46.0, 1.5)], 20_000),
    ingredient("bran", 0.15, [(15.5, 1.0)], 20_000),
  ])
}

fn fill_as_usual(edit batch: Batch) {
  for (source, amount) in [("corn", 550), ("soy", 250), ("bran", 200)] {
    batch.add(source, amount, minute(1))
  }
}

// Returns the last of some batches of the usual amounts, which were each assayed when full.
fn usual_batches(count: Int, reading: F64 = 19.275) -> Batch {
  var batch = three_sources()
  for i in 0..count {
    if i > 0 { batch = batch.next(1000) }
    fill_as_usual(edit batch)
    batch.assay(minute(2), [Level("protein", reading, 0.1)])
  }

  batch
}

fn sample_corn(edit batch: Batch, reading: F64, uncertainty: F64) {
  batch.add("corn", 400, minute(1))
  batch.assay(minute(2), [Level("protein", reading, uncertainty)])
}

test "twenty batches of one formula don't tell its sources apart" {
  var batch = usual_batches(20).next(1000)
  expect known(batch, places: 3) == ["corn 8.5 ± 0.556", "soy 46 ± 1.186", "bran 15.5 ± 0.945"]
  expect batch.remaining() == 1000 and amounts(batch.stock()) == [9000, 15_000, 16_000]
  expect batch.assay(minute(2), [Level("protein", 19.275, 0.1)]) fails :empty_sample(_)
}

test "a sample of one source is believed, and shows what the others in the formula must be" {
  var batch = usual_batches(20).next(1000)
  sample_corn(edit batch, 7.7, 0.1)
  expect known(batch, places: 3)
    == ["corn 7.725 ± 0.098", "soy 47.324 ± 0.729", "bran 15.971 ± 0.885"]
  expect batch.surprises().is_empty()
}

test "a formula that was assayed is known as well in the next batch" {
  var batch = usual_batches(1).next(1000)
  fill_as_usual(edit batch)
  expect predicted(batch, places: 3) == "19.275 ± 0.099"
}

test "a new formula is as uncertain as the assays left it" {
  var batch = usual_batches(20).next(1000, [:target("protein", Range { low: 12.0, high: 13.0 })])
  batch.add("corn", 900, minute(1))
  batch.add("soy", 100, minute(1))
  expect predicted(batch, places: 3) == "12.25 ± 0.412" and batch.plan() is :on_target(_)
}

test "dropping one source and adding another keeps what was learned of the rest" {
  var batch =
    usual_batches(1).next(1000, [:drop("bran"), :add(ingredient("peas", 0.3, [(22.0, 2.0)]))])
  sample_corn(edit batch, 7.7, 0.1)
  expect known(batch, places: 3) == ["corn 7.724 ± 0.098", "soy 47.259 ± 0.785", "peas 22 ± 2"]
  expect amounts(batch.stock()) == [19_050, 19_750, 1000]
  expect batch.add("bran", 1, minute(3)) fails :unknown_source("bran")
}

test "a fresh makeup forgets what was learned of that source alone" {
  var batch = usual_batches(1).next(1000, [:makeup("corn", [Level("protein", 9.0, 0.5)])])
  expect known(batch, places: 3) == ["corn 9 ± 0.5", "soy 46 ± 1.194", "bran 15.5 ± 0.947"]
  sample_corn(edit batch, 8.0, 0.5)
  expect known(batch, places: 3) == ["corn 8.5 ± 0.354", "soy 46 ± 1.194", "bran 15.5 ± 0.947"]
}

test "a makeup is fresh even if it's the same as the first, or as the one that's listed" {
  earlier = usual_batches(1)
  makeup = each(three_sources(), earlier).sources()[0].makeup
  var batch = earlier.next(1000, [:makeup("corn", makeup)])
  expect batch.sources()[0].makeup == makeup
  sample_corn(edit batch, 7.7, 0.1)
  expect known(batch, places: 3)[1..] == ["soy 46 ± 1.194", "bran 15.5 ± 0.947"]
}

test "a source that's dropped and added again is a new one" {
  batch = usual_batches(1).next(1000, [:drop("corn"), :add(three_sources().sources()[0])])
  expect known(batch, places: 3) == ["soy 46 ± 1.194", "bran 15.5 ± 0.947", "corn 8.5 ± 0.8"]
}

test "a dropped source still can't have had an impossible level" {
  var batch =
    new_batch(2, [ingredient("chalk", 0.1, [(1.0, 2.0)]), ingredient("peas", 0.3, [(20.0, 1.0)])])
  batch.add("chalk", 1, minute(1))
  batch.add("peas", 1, minute(1))
  batch.assay(minute(2), [Level("protein", 8.0, 1e-6)])
  expect known(batch, places: 3) == ["chalk 0 ± 0.894", "peas 16 ± 0.894"]
  expect known(batch.next(2, [:drop("chalk")]), places: 3) == ["peas 16 ± 0.894"]
  expect known(batch.next(2, [:drop("chalk"), :possible("protein", Range { low: 5.0 })]), places: 3)
    == ["peas 16 ± 0.894"]
}

test "two batches that read low share the blame as two assays of one batch would" {
  expect known(usual_batches(2, reading: 18.9), places: 3)
    == ["corn 8.152 ± 0.56", "soy 45.444 ± 1.19", "bran 15.302 ± 0.946"]
}

test "a surprise is judged against what was known when its batch began" {
  var first = three_sources(), later = usual_batches(1).next(1000)
  fill_as_usual(edit first)
  fill_as_usual(edit later)
  for _ in 0..3 {
    first.assay(minute(2), [Level("protein", 18.5, 0.1)])
    later.assay(minute(2), [Level("protein", 18.5, 0.1)])
  }

  expect first.surprises().is_empty() and later.next(1000).surprises().is_empty()
  expect later.surprises().map(each => each.expected.round_to(3)) == [19.275, 19.275, 19.275]
}

test "a batch and the next one don't affect each other" {
  var earlier = usual_batches(1), later = earlier.next(500)
  sample_corn(edit later, 7.7, 0.1)
  expect earlier.sources() == usual_batches(1).sources() and earlier.remaining() == 0

  before = (later.sources(), later.plan())
  earlier.assay(minute(3), [Level("protein", 17.0, 0.1)])
  earlier.withdraw_addition("soy", 250, minute(1))
  earlier.count_stock("corn", 0, minute(4))
  expect (later.sources(), later.plan()) == before
  expect later.withdraw_assay(minute(2), [Level("protein", 19.275, 0.1)]) fails :not_reported
  expect later.withdraw_addition("soy", 250, minute(1)) fails :not_reported
}

test "the stock that was left is the next batch's opening stock, whenever it was counted" {
  var earlier = usual_batches(1)
  earlier.count_stock("corn", 700, minute(9))
  var batch = earlier.next(1000)
  batch.add("corn", 100, minute(1))
  expect amounts(batch.stock()) == [600, 19_750, 19_800]
}

test "a new size, cost and stock change the recipe, and not what's known" {
  earlier = usual_batches(2)
  batch = earlier.next(500, [:cost("bran", 0.1), :stock("soy", 300), :cost("bran", 9.0)])
  expect known(batch) == known(earlier) and amounts(batch.stock()) == [18_900, 300, 19_600]
  expect amounts(recipe_of(earlier.next(500).plan(margin: 0.0)).portions) == [0, 41, 459]
  expect amounts(recipe_of(batch.plan(margin: 0.0)).portions) == [373, 127, 0]
  expect batch.next(500).sources() == batch.sources()
}

test "an estimate that was held at a limit is let go when more levels become possible" {
  var earlier = three_sources()
  sample_corn(edit earlier, -0.5, 0.01)
  expect known(earlier.next(1000), places: 3)[0] == "corn 0 ± 0.01"
  expect known(earlier.next(1000, [:possible("protein", Range {})]), places: 3)[0]
    == "corn -0.499 ± 0.01"
}

test "a change is refused for what would be refused in a first batch" {
  batch = usual_batches(1)
  expect batch.next(0) fails :bad_size(0)
  expect batch.next(1000, [:target("fat", Range {})]) fails :unknown_property("fat")
  expect batch.next(1000, [:target("protein", Range { low: 2.0, high: 1.0 })]) fails :bad_range(_)
  expect batch.next(1000, [:possible("protein", Range { low: 9.0 })]) fails :impossible_level(_, _)
  expect batch.next(1000, [:cost("oats", 1.0)]) fails :unknown_source("oats")
  expect batch.next(1000, [:cost("soy", F64.nan())]) fails :bad_number(_, _)
  expect batch.next(1000, [:stock("soy", -1)]) fails :negative_amount(-1)
  expect batch.next(1000, [:makeup("soy", [])]) fails :missing_level("soy", "protein")
  expect batch.next(1000, [:drop("soy"), :drop("soy")]) fails :unknown_source("soy")
  expect batch.next(1000, [
    :add(ingredient("soy", 0.4, [(44.0, 1.0)])),
    :drop("soy"),
  ]) fails :repeated_name(_)
}

fn only_corn() -> Batch { new_batch(200, [corn()], [Range {}]) }

fn add_soy(most: F64 = 1.0, drift: F64 = 0.0) -> Change {
  :add(Source { ..soy(), drift, share: Range { high: most } })
}

test "an added source's bad share is refused, whatever follows in the list" {
  later = each(Change.share("soy", Range { high: 0.5 }), Change.drop("soy"))
  expect only_corn().next(200, [add_soy(most: 15.0), later]) fails :bad_share("soy")
  expect only_corn().next(200, [add_soy(most: 0.15), later]) succeeds
}

test "an added source's bad drift is refused, whatever follows in the list" {
  (batch, later) = (only_corn(), each(Change.drift("soy", 0.5), Change.drop("soy")))
  expect batch.next(200, [add_soy(drift: 7.0), later]) fails :bad_number("the drift of soy", _)
  expect batch.next(200, [add_soy(drift: 0.7), later]) succeeds
}

test "a bad cost, stock or range is refused, unless a later change replaces it" {
  batch = new_batch(200, [corn(), soy()])
  bad_cost = Change.cost("soy", F64.nan())
  expect batch.next(200, [bad_cost]) fails :bad_number("the cost of soy", _)
  expect batch.next(200, [bad_cost, :cost("soy", 0.50)]) succeeds

  bad_stock = Change.stock("soy", -1)
  expect batch.next(200, [bad_stock]) fails :negative_amount(-1)
  expect batch.next(200, [bad_stock, :stock("soy", 50)]) succeeds

  bad_target = Change.target("protein", between(20.0, 18.0))
  expect batch.next(200, [bad_target]) fails :bad_range("protein")
  expect batch.next(200, [bad_target, :target("protein", between(17.0, 19.0))]) succeeds
}

test "a first batch refuses a bad stock before a bad drift, and a change refuses the drift first" {
  oats = Source { ..ingredient("oats", 0.30, [(11.0, 1.0)], stock: -1), drift: 7.0 }
  expect new_batch(200, [corn(), soy(), oats]) fails :negative_amount(-1)

  batch = new_batch(200, [corn(), soy()])
  expect batch.next(200, [:add(oats)]) fails :bad_number("the drift of oats", _)
}
