// Additions, taking them back, and the batch's size.
import blend { Batch, Portion }
import ./kit/mill { amounts, corn_and_soy, learned, minute, missed, protein, recipe_of }

test "an addition comes out of the stock and the remainder" {
  var batch = corn_and_soy(soy_stock: 300)
  batch.add("soy", 120, minute(1))
  expect batch.remaining() == 880
  expect batch.stock()
    == [Portion { source: "corn", amount: 1000 }, Portion { source: "soy", amount: 180 }]
}

test "a sample holds what was added before it, in whatever order that was reported" {
  var batch = corn_and_soy()
  batch.add("corn", 50, minute(9))
  batch.add("soy", 20, minute(5))
  batch.add("corn", 100, minute(1))
  expect amounts(batch.contents_at(minute(1))) == [0, 0]
  expect amounts(batch.contents_at(minute(5))) == [100, 0]
  expect amounts(batch.contents_at(minute(5) + 1us)) == [100, 20]
  expect amounts(batch.contents_at(minute(10))) == [150, 20]
}

test "an addition that can't have happened is refused, and changes nothing" {
  var batch = corn_and_soy(soy_stock: 300)
  batch.add("corn", 600, minute(1))
  expect batch.add("oats", 1, minute(2)) fails :unknown_source("oats")
  expect batch.add("soy", -1, minute(2)) fails :negative_amount(-1)
  expect batch.add("soy", 305, minute(2)) fails :short_of_stock(5)
  expect batch.add("corn", 401, minute(2)) fails :overfull(1)
  expect batch.remaining() == 400 and amounts(batch.stock()) == [400, 300]
}

expect Batch(-5, [], []) fails :bad_size(-5)
expect Batch(0, [], []) fails :bad_size(0)

test "a withdrawn addition goes back in stock, and no longer explains an assay" {
  var batch = corn_and_soy()
  batch.add("corn", 300, minute(1))
  batch.add("soy", 100, minute(1))
  batch.assay(minute(2), protein(7.0))
  batch.withdraw_addition("soy", 100, minute(1))
  expect learned(batch) == [7.0, 48.0] and amounts(batch.stock()) == [700, 1000]
  expect batch.withdraw_addition("corn", 299, minute(1)) fails :not_reported
  expect batch.withdraw_addition("corn", 300, minute(1)) fails :empty_sample(minute(2))
  expect batch.remaining() == 700
}

test "a batch that's finished out of range is rescued by making it larger" {
  var batch = corn_and_soy()
  batch.add("corn", 750, minute(1))
  batch.add("soy", 250, minute(1))
  batch.assay(minute(2), protein(17.0))
  expect missed(batch.plan()) == ["protein"]
  expect batch.resize(999) fails :overfull(1)
  expect batch.resize(0) fails :bad_size(0)
  batch.resize(1100)
  expect missed(batch.plan()).is_empty() and amounts(recipe_of(batch.plan()).portions).sum() == 100
}
