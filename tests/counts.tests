// Stock counts that were mistaken, or that came too late.
import blend { Batch, Change, Level, Property, Range }
import random
import ./mill { amounts, feed, minute, missed, recipe_of }

fn today(hour: Int) -> Moment { minute(60 * hour) }

fn tomorrow(hour: Int) -> Moment { today(24 + hour) }

fn new_batch() -> Batch {
  Batch(
    1000,
    [Property { name: "protein", target: Range { low: 18.0, high: 20.0 } }],
    [feed("corn", 0.20, 8.5, 0.8, 2000), feed("soy", 0.45, 46.0, 1.0, 400)],
  )
}

fn soy_left(batch: Batch) -> Int { batch.stock()[1].amount }

// The first count is dated tomorrow by mistake, so the true one is ignored.
fn miscounted() -> Batch {
  var batch = new_batch()
  batch.count_stock("soy", 300, tomorrow(8))
  batch.count_stock("soy", 50, today(8))
  batch
}

test "when a count is withdrawn, one that was ignored holds, and then the opening stock" {
  var batch = miscounted()
  expect soy_left(batch) == 300

  batch.withdraw_count("soy", 300, tomorrow(8))
  plan = batch.plan()
  expect soy_left(batch) == 50 and amounts(recipe_of(plan).portions) == [950, 50]
  expect missed(plan) == ["protein"] and recipe_of(plan).predictions[0].value.is_near(10.375, 1e-9)

  batch.withdraw_count("soy", 50, today(8))
  expect soy_left(batch) == 400
  expect batch.withdraw_count("soy", 300, tomorrow(8)) fails :not_reported
  expect batch.withdraw_count("soy", 50, today(8)) fails :not_reported
}

test "a count can't be withdrawn if the one that would hold is less than what's been added since" {
  var batch = miscounted()
  batch.add("soy", 75, today(9))
  expect batch.withdraw_count("soy", 300, tomorrow(8)) fails :short_of_stock(25)
  expect soy_left(batch) == 300

  batch.count_stock("soy", 10, today(10))
  batch.withdraw_count("soy", 300, tomorrow(8))
  expect soy_left(batch) == 10
}

// With so few choices, counts are often at one moment, or identical.
test "a batch is as if its withdrawn counts had never been reported" (seed: u32) {
  var rng = random.new(seed), batch = new_batch(), standing = List<(Text, Int, Moment)>()
  batch.add("soy", 30, today(1))
  uncounted = copy batch
  for _ in 0..40 {
    count = (["corn", "soy"][rng.below(2)], 50 * rng.between(1, 2), today(rng.below(3)))
    if rng.chance(0.5) {
      batch.count_stock(count.0, count.1, count.2)
      standing.push(count)
    } else if standing.find_last_where(each => each == count) is some(last) {
      batch.withdraw_count(count.0, count.1, count.2)
      _ = standing.remove(last)
    } else {
      expect batch.withdraw_count(count.0, count.1, count.2) fails :not_reported
    }

    var plain = copy uncounted
    for (source, amount, at) in standing { plain.count_stock(source, amount, at) }
    expect batch.stock() == plain.stock()
  }
}

// The first batch leaves 100 of soy.
fn after_using_soy() -> Batch {
  var batch = new_batch()
  batch.add("soy", 300, today(9))
  batch
}

test "a count from before an earlier batch's addition is refused, in every later batch" {
  second = after_using_soy().next(1000)
  fresh = Change.makeup("soy", [Level("protein", 45.0, 1.0)])
  var batch = each(second, second.next(1000), second.next(1000, [fresh]))
  expect batch.count_stock("soy", 400, today(each(8, 9))) fails _
  expect soy_left(batch) == 100

  batch.count_stock("corn", 1500, today(8))
  batch.count_stock("soy", 90, today(9) + 1m)
  expect amounts(batch.stock()) == [1500, 90]
}

test "an old count is accepted once the stock has been replaced" {
  var batch = after_using_soy().next(1000, [:stock("soy", 100)])
  batch.count_stock("soy", 400, today(8))
  expect soy_left(batch) == 400
}
