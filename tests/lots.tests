// Bins that are refilled in the middle of a batch.
import blend { Batch, Level, Property, Range, Source }
import ./kit/mill {
  amounts, corn, cost, known, minute, missed, new_batch, planned, predicted, protein, sample, soy,
}

fn makeup_with(value: F64) -> List<Level> { protein(value, 0.5) }

fn add_weak_corn(edit batch: Batch) {
  batch.add("corn", 400, minute(0))
  batch.add("corn", 100, minute(10))
  sample(edit batch, 5, 7.0)
}

// Its last sample held 400 of the old corn and 100 of the new.
fn refilled() -> Batch {
  var batch = new_batch(1000, [corn(), soy()])
  add_weak_corn(edit batch)
  batch.new_lot("corn", makeup_with(9.0), minute(10))
  sample(edit batch, 15, 7.6)
  batch
}

test "a new lot starts as it was given, whenever it's reported" {
  var late = new_batch(1000, [corn(), soy()]), early = new_batch(1000, [corn(), soy()])
  add_weak_corn(edit late)
  expect planned(late) == [197, 303]

  late.new_lot("corn", makeup_with(9.0), minute(10))
  early.new_lot("corn", makeup_with(9.0), minute(10))
  add_weak_corn(edit early)
  for batch in [late, early] {
    expect batch.sources()[0]
      == Source { name: "corn", cost: 0.2, stock: 4500, makeup: makeup_with(9.0) }
    expect planned(batch) == [213, 287] and cost(batch) == 171.75
    expect predicted(batch) == "18.823 ± 0.5963"
    expect amounts(batch.contents_at(minute(11))) == [500, 0]
  }
}

test "a sample that holds two lots revises both" {
  batch = refilled()
  expect known(batch) == ["corn 9.3647 ± 0.3938", "soy 46 ± 2"] and batch.surprises().is_empty()
  expect planned(batch) == [217, 283] and predicted(batch) == "18.8137 ± 0.5773"
}

test "the next batch starts with the latest lot, and drifts back toward what that was given" {
  expect known(refilled().next(1000))[0] == "corn 9.3647 ± 0.3938"
  expect known(refilled().next(1000, [:drift("corn", 0.6)]))[0] == "corn 9.2917 ± 0.435"
  expect refilled().next(1000, [:drift("corn", 1.0)]).sources()[0].makeup == makeup_with(9.0)

  // It's the latest lot that has to be possible.
  expect refilled().next(1000, [:possible("protein", Range { low: 8.5 })]) succeeds
}

test "of lots at one moment, the last reported holds" {
  var batch = refilled()
  batch.new_lot("corn", makeup_with(10.0), minute(10))
  expect known(batch)[0] == "corn 9.985 ± 0.3938"
}

test "a lot is refused for what a fresh makeup would be, and then changes nothing" {
  var batch = refilled()
  at = minute(10)
  expect batch.new_lot("oats", makeup_with(9.0), at) fails :unknown_source("oats")
  expect batch.new_lot("corn", makeup_with(-1.0), at) fails :impossible_level("corn", "protein")
  expect batch.new_lot("corn", [], at) fails :missing_level("corn", "protein")
  expect batch.new_lot("corn", makeup_with(F64.nan()), at) fails :bad_number(_, _)
  expect batch.new_lot("corn", [Level("protein", 9.0, -0.5)], at) fails :bad_number(_, _)
  expect batch.new_lot("corn", makeup_with(9.0) + makeup_with(9.0), at) fails :repeated_name(
    "protein"
  )
  expect batch.new_lot("corn", [Level("fat", 3.0, 0.5)], at) fails :unknown_property("fat")
  expect (batch.sources(), batch.plan()) == (refilled().sources(), refilled().plan())
}

test "a lot never reaches into an earlier batch" {
  var first = new_batch(1000, [corn(), soy()])
  first.add("corn", 700, minute(10))
  first.add("soy", 300, minute(10))
  sample(edit first, 15, 18.5)

  var batch = first.next(1000)
  batch.new_lot("corn", makeup_with(9.0), minute(0))
  expect known(batch) == ["corn 9 ± 0.5", known(first)[1]]
    and known(batch.next(1000)) == known(batch)
}

test "a limit of 0 isn't measured against a lot that's been replaced" {
  var batch = Batch(
    10,
    [
      Property { name: "toxin", target: Range { high: 0.0 } },
      Property { name: "fat", target: Range { low: 10.0 } },
    ],
    [
      Source {
        name: "A",
        cost: 1.0,
        stock: 10,
        makeup: [Level("toxin", 99.0, 0.0), Level("fat", 10.0, 0.0)],
      },
      Source {
        name: "B",
        cost: 1.0,
        stock: 10,
        makeup: [Level("toxin", 0.0, 0.0), Level("fat", 5.0, 0.0)],
      },
    ],
  )

  // All of A would miss by the whole of the strongest level, and all of B by half of a limit.
  batch.new_lot("A", [Level("fat", 10.0, 0.0), Level("toxin", 1.0, 0.0)], minute(0))
  expect planned(batch) == [0, 10]
}

test "a withdrawn lot leaves no trace" {
  var batch = refilled()
  batch.new_lot("corn", makeup_with(10.0), minute(10))
  batch.withdraw_lot("corn", makeup_with(10.0), minute(10))
  expect (batch.sources(), batch.plan()) == (refilled().sources(), refilled().plan())

  batch.withdraw_lot("corn", makeup_with(9.0), minute(10))
  expect known(batch)[0] == "corn 7.3035 ± 0.0705" and planned(batch) == [202, 298]
  expect batch.withdraw_lot("corn", makeup_with(each(9.0, 10.0)), minute(10)) fails :not_reported
}

test "of identical lots, the last reported is withdrawn" {
  var batch = refilled()
  for value in [10.0, 9.0] { batch.new_lot("corn", makeup_with(value), minute(10)) }
  expect known(batch)[0] == "corn 9.3647 ± 0.3938"
  batch.withdraw_lot("corn", makeup_with(9.0), minute(10))
  expect known(batch)[0] == "corn 9.985 ± 0.3938"
}

test "only a lot that this batch has can be withdrawn" {
  var batch = refilled(), later = batch.next(1000)
  at = minute(10)
  expect batch.withdraw_lot("oats", makeup_with(9.0), at) fails :unknown_source("oats")
  expect batch.withdraw_lot("soy", makeup_with(9.0), at) fails :not_reported
  expect batch.withdraw_lot("corn", makeup_with(9.0), minute(11)) fails :not_reported
  expect batch.withdraw_lot("corn", [Level("protein", 9.0, 0.6)], at) fails :not_reported
  expect batch.withdraw_lot("corn", makeup_with(9.0) + makeup_with(9.0), at) fails :not_reported
  expect batch.withdraw_lot("corn", [], at) fails :not_reported
  expect later.withdraw_lot("corn", makeup_with(9.0), at) fails :not_reported
}

test "a lot's levels may be in any order, when it's reported and when it's withdrawn" {
  levels: List<Level> = [Level("fat", 3.0, 0.1), Level("ash", 1.0, 0.2)]
  properties = levels.map(level => Property { name: level.property, target: Range {} })
  var batch = Batch(10, properties, [Source { name: "corn", cost: 1.0, stock: 10, makeup: levels }])
  batch.new_lot("corn", levels.reversed(), minute(0))
  expect batch.sources()[0].makeup == levels
  expect batch.withdraw_lot("corn", each(levels, levels.reversed()), minute(0)) succeeds
}

test "a lot that's dated far ahead is planned with, though what's added today is of the old one" {
  var batch = new_batch(200, [corn(), soy()])
  batch.new_lot("soy", protein(30.0, 2.0), minute(0) + 24h * 365 * 30)
  batch.add("soy", 20, minute(0))
  expect known(batch)[1] == "soy 30 ± 2" and planned(batch) == [116, 64]
  expect missed(batch.plan()).is_empty() and predicted(batch) == "18.84 ± 0.8866"
}
