// Stock counts, including those that were mistaken or came too late.
import blend { Batch, Change, Level }
import random
import ./kit/mill { amounts, corn_and_soy, ingredient, minute, missed, new_batch, recipe_of }

fn today(hour: Int) -> Moment { minute(60 * hour) }

fn tomorrow(hour: Int) -> Moment { today(24 + hour) }

fn stocked_batch() -> Batch {
  new_batch(1000, [
    ingredient("corn", 0.20, [(8.5, 0.8)], 2000),
    ingredient("soy", 0.45, [(46.0, 1.0)], 400),
  ])
}

fn soy_left(batch: Batch) -> Int { batch.stock()[1].amount }

// The first count is dated tomorrow by mistake, so the true one is ignored.
fn miscounted() -> Batch {
  var batch = stocked_batch()
  batch.count_stock("soy", 300, tomorrow(8))
  batch.count_stock("soy", 50, today(8))
  batch
}

test "when a count is withdrawn, one that was ignored holds, and then the opening stock" {
  var batch = miscounted()
  expect soy_left(batch) == 300

  batch.withdraw_count("soy", 300, tomorrow(8))
  plan = batch.plan()
  expect soy_left(batch) == 50 and amounts(recipe_of(plan).portions) == [950, 50]
  expect missed(plan) == ["protein"] and recipe_of(plan).predictions[0].value.is_near(10.375, 1e-9)

  batch.withdraw_count("soy", 50, today(8))
  expect soy_left(batch) == 400
  expect batch.withdraw_count("soy", 300, tomorrow(8)) fails :not_reported
  expect batch.withdraw_count("soy", 50, today(8)) fails :not_reported
}

test "a count can't be withdrawn if the one that would hold is less than what's been added since" {
  var batch = miscounted()
  batch.add("soy", 75, today(9))
  expect batch.withdraw_count("soy", 300, tomorrow(8)) fails :short_of_stock(25)
  expect soy_left(batch) == 300

  batch.count_stock("soy", 10, today(10))
  batch.withdraw_count("soy", 300, tomorrow(8))
  expect soy_left(batch) == 10
}

// With so few choices, counts are often at one moment, or identical.
test "a batch is as if its withdrawn counts had never been reported" (seed: u32) {
  var rng = random.new(seed), batch = stocked_batch(), standing = List<(Text, Int, Moment)>()
  batch.add("soy", 30, today(1))
  uncounted = copy batch
  for _ in 0..40 {
    count = (["corn", "soy"][rng.below(2)], 50 * rng.between(1, 2), today(rng.below(3)))
    if rng.chance(0.5) {
      batch.count_stock(count.0, count.1, count.2)
      standing.push(count)
    } else if standing.find_last_where(each => each == count) is some(last) {
      batch.withdraw_count(count.0, count.1, count.2)
      _ = standing.remove(last)
    } else {
      expect batch.withdraw_count(count.0, count.1, count.2) fails :not_reported
    }

    var plain = copy uncounted
    for (source, amount, at) in standing { plain.count_stock(source, amount, at) }
    expect batch.stock() == plain.stock()
  }
}

// The first batch leaves 100 of soy.
fn after_using_soy() -> Batch {
  var batch = stocked_batch()
  batch.add("soy", 300, today(9))
  batch
}

test "a count from before an earlier batch's addition is refused, in every later batch" {
  second = after_using_soy().next(1000)
  fresh = Change.makeup("soy", [Level("protein", 45.0, 1.0)])
  var batch = each(second, second.next(1000), second.next(1000, [fresh]))
  expect batch.count_stock("soy", 400, today(each(8, 9))) fails :old_count("soy")
  expect soy_left(batch) == 100

  batch.count_stock("corn", 1500, today(8))
  batch.count_stock("soy", 90, today(9) + 1m)
  expect amounts(batch.stock()) == [1500, 90]
}

test "an old count is accepted once the stock has been replaced" {
  var batch = after_using_soy().next(1000, [:stock("soy", 100)])
  batch.count_stock("soy", 400, today(8))
  expect soy_left(batch) == 400
}

// The bin is never refilled, and each count is true when it's taken.
test "the stock is what's really in the bin, however late its counts come" (seed: u32) {
  var rng = random.new(seed)
  var batch = stocked_batch()
  var bin = 400
  var in_the_post = List<(Int, Moment)>()
  for hour in 0..30 {
    if rng.chance(0.5) { in_the_post.push((bin, today(hour))) }
    used = rng.below(10)
    batch.add("soy", used, today(hour))
    bin -= used
    if rng.chance(0.3) { batch = batch.next(1000) }
    if not in_the_post.is_empty() and rng.chance(0.4) {
      (amount, at) = in_the_post.remove(rng.below(in_the_post.size))
      batch.count_stock("soy", amount, at) catch :old_count(_) {}
    }

    expect soy_left(batch) == bin
  }
}

data Report { source: Text, hour: Int, is_count: Bool }

// Each addition is of 0 or 1 and each count of 100, so only its time can get a count refused.
test "a count is refused just when an earlier batch has a report that rules it out" (seed: u32) {
  var rng = random.new(seed), batch = stocked_batch(), earlier = List<Report>()
  for round in 0..6 {
    var standing = List<Report>()
    for _ in 0..rng.below(6) {
      (source, hour) = (["corn", "soy"][rng.below(2)], round + rng.below(4))
      (is_count, is_withdrawn, amount) = (rng.chance(0.6), rng.chance(0.3), rng.below(2))
      is_too_old = earlier.any(each => {
        each.source == source and (hour < each.hour or (hour == each.hour and not each.is_count))
      })

      if not is_count {
        batch.add(source, amount, today(hour))
        if is_withdrawn { batch.withdraw_addition(source, amount, today(hour)) }
      } else if is_too_old {
        expect batch.count_stock(source, 100, today(hour)) fails :old_count(source)
        continue
      } else {
        batch.count_stock(source, 100, today(hour))
        if is_withdrawn { batch.withdraw_count(source, 100, today(hour)) }
      }

      if not is_withdrawn { standing.push(Report { source, hour, is_count }) }
    }

    earlier.append(standing)
    changed = batch.sources()[rng.below(2)]
    choices: List<(List<Change>, Bool)> = [
      ([], false),
      ([:cost(changed.name, 0.3), :makeup(changed.name, changed.makeup)], false),
      ([:stock(changed.name, changed.stock)], true),
      ([:drop(changed.name), :add(changed)], true),
    ]

    (changes, is_wiped) = choices[rng.below(choices.size)]
    if is_wiped { earlier.retain(each => each.source != changed.name) }
    var last = copy batch
    batch = last.next(1000, changes)
    last.add(changed.name, 1, tomorrow(0))
    last.count_stock(changed.name, 100, tomorrow(0))
  }
}

test "a recipe follows the stock when a bin runs out, and when it's filled again" {
  var batch = corn_and_soy()
  batch.add("soy", 100, minute(1))
  batch.count_stock("soy", 0, minute(2))
  expect amounts(recipe_of(batch.plan()).portions) == [900, 0]
    and missed(batch.plan()) == ["protein"]
  batch.count_stock("soy", 500, minute(3))
  expect missed(batch.plan()).is_empty()
}

test "only what's added from a count on comes out of it, whenever that's reported" {
  var batch = corn_and_soy()
  batch.add("soy", 10, minute(5))
  batch.count_stock("soy", 50, minute(5))
  batch.add("soy", 200, minute(4))
  batch.count_stock("soy", 900, minute(2))
  expect amounts(batch.stock()) == [1000, 40]
  expect batch.count_stock("soy", 7, minute(5)) fails :short_of_stock(3)
  expect batch.count_stock("soy", -1, minute(6)) fails :negative_amount(-1)
}

test "a withdrawal doesn't refill a bin that has since been found empty" {
  var batch = corn_and_soy()
  batch.add("soy", 100, minute(1))
  batch.count_stock("soy", 0, minute(2))
  batch.withdraw_addition("soy", 100, minute(1))
  expect amounts(batch.stock()) == [1000, 0] and batch.remaining() == 1000
}

test "a count that's dated far ahead freezes the stock, into the next batch too" {
  var batch = stocked_batch()
  batch.count_stock("soy", 100, today(24 * 365 * 30))
  batch.add("soy", 40, today(1))
  batch.count_stock("soy", 5, today(2))
  expect soy_left(batch) == 100 and soy_left(batch.next(1000)) == 100
}
