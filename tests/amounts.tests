import blend { Batch, Portion }
import ./kit/mill { amounts, corn_and_soy, minute }

test "an addition comes out of the stock and the remainder" {
  var batch = corn_and_soy(soy_stock: 300)
  batch.add("soy", 120, minute(1))
  expect batch.remaining() == 880
  expect batch.stock()
    == [Portion { source: "corn", amount: 1000 }, Portion { source: "soy", amount: 180 }]
}

test "a sample holds what was added before it, in whatever order that was reported" {
  var batch = corn_and_soy()
  batch.add("corn", 50, minute(9))
  batch.add("soy", 20, minute(5))
  batch.add("corn", 100, minute(1))
  expect amounts(batch.contents_at(minute(1))) == [0, 0]
  expect amounts(batch.contents_at(minute(5))) == [100, 0]
  expect amounts(batch.contents_at(minute(5) + 1us)) == [100, 20]
  expect amounts(batch.contents_at(minute(10))) == [150, 20]
}

test "an addition that can't have happened is refused, and changes nothing" {
  var batch = corn_and_soy(soy_stock: 300)
  batch.add("corn", 600, minute(1))
  expect batch.add("oats", 1, minute(2)) fails :unknown_source("oats")
  expect batch.add("soy", -1, minute(2)) fails :negative_amount(-1)
  expect batch.add("soy", 305, minute(2)) fails :short_of_stock(5)
  expect batch.add("corn", 401, minute(2)) fails :overfull(1)
  expect batch.remaining() == 400 and amounts(batch.stock()) == [400, 300]
}

expect Batch(-5, [], []) fails :bad_size(-5)
expect Batch(0, [], []) fails :bad_size(0)
