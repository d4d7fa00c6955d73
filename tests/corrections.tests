import ./kit/mill { amounts, corn_and_soy, learned, minute, missed, protein, recipe_of }

test "a recipe follows the stock when a bin runs out, and when it's filled again" {
  var batch = corn_and_soy()
  batch.add("soy", 100, minute(1))
  batch.count_stock("soy", 0, minute(2))
  expect amounts(recipe_of(batch.plan()).portions) == [900, 0]
    and missed(batch.plan()) == ["protein"]
  batch.count_stock("soy", 500, minute(3))
  expect missed(batch.plan()).is_empty()
}

test "only what's added from a count on comes out of it, whenever that's reported" {
  var batch = corn_and_soy()
  batch.add("soy", 10, minute(5))
  batch.count_stock("soy", 50, minute(5))
  batch.add("soy", 200, minute(4))
  batch.count_stock("soy", 900, minute(2))
  expect amounts(batch.stock()) == [1000, 40]
  expect batch.count_stock("soy", 7, minute(5)) fails :short_of_stock(3)
  expect batch.count_stock("soy", -1, minute(6)) fails :negative_amount(-1)
}

test "a batch that's finished out of range is rescued by making it larger" {
  var batch = corn_and_soy()
  batch.add("corn", 750, minute(1))
  batch.add("soy", 250, minute(1))
  batch.assay(minute(2), protein(17.0))
  expect missed(batch.plan()) == ["protein"]
  expect batch.resize(999) fails :overfull(1)
  expect batch.resize(0) fails :bad_size(0)
  batch.resize(1100)
  expect missed(batch.plan()).is_empty() and amounts(recipe_of(batch.plan()).portions).sum() == 100
}

test "a mistyped assay leaves no trace once it's withdrawn" {
  var batch = corn_and_soy()
  batch.add("corn", 300, minute(1))
  batch.assay(minute(2), protein(7.0))
  before = batch.plan()
  batch.assay(minute(2), protein(70.0))
  batch.withdraw_assay(minute(2), protein(70.0))
  expect batch.plan() == before
  expect batch.withdraw_assay(minute(2), protein(70.0)) fails :not_reported
}

test "a withdrawn addition goes back in stock, and no longer explains an assay" {
  var batch = corn_and_soy()
  batch.add("corn", 300, minute(1))
  batch.add("soy", 100, minute(1))
  batch.assay(minute(2), protein(7.0))
  batch.withdraw_addition("soy", 100, minute(1))
  expect learned(batch) == [7.0, 48.0] and amounts(batch.stock()) == [700, 1000]
  expect batch.withdraw_addition("corn", 299, minute(1)) fails :not_reported
  expect batch.withdraw_addition("corn", 300, minute(1)) fails :empty_sample(minute(2))
  expect batch.remaining() == 700
}

test "a withdrawal doesn't refill a bin that has since been found empty" {
  var batch = corn_and_soy()
  batch.add("soy", 100, minute(1))
  batch.count_stock("soy", 0, minute(2))
  batch.withdraw_addition("soy", 100, minute(1))
  expect amounts(batch.stock()) == [1000, 0] and batch.remaining() == 1000
}
