// What one batch's assays teach, and which of their readings are surprises.
import blend { Level, Range, Surprise }
import random
import ./kit/mill {
  corn, corn_and_soy, ingredient, learned, minute, missed, new_batch, planned, predicted, premix,
  protein, sample, soy,
}

test "a late assay isn't blamed on what was added while it was at the lab" {
  var batch = corn_and_soy()
  batch.add("corn", 300, minute(1))
  batch.add("soy", 100, minute(each(5, 6)))
  batch.assay(minute(5), protein(7.0))
  expect learned(batch) == [7.0, 48.0]
  expect batch.sources()[1].makeup == [Level("protein", 48.0, 2.0)]
}

test "two assays tell two sources apart, whichever comes back first" {
  var batch = corn_and_soy(), assays = [(minute(2), 7.0), (minute(4), 16.25)]
  batch.add("corn", 300, minute(1))
  batch.add("soy", 100, minute(3))
  if each(false, true) { assays.reverse() }
  for (sampled_at, value) in assays { batch.assay(sampled_at, protein(value)) }
  expect learned(batch) == [7.0, 44.0]
}

test "an addition that's reported after the assay counts if it came before the sample" {
  var batch = corn_and_soy()
  batch.add("corn", 300, minute(1))
  batch.assay(minute(5), protein(18.0))
  batch.add("soy", 100, minute(3))
  expect learned(batch) == [8.0, 48.0]
}

test "the listed sources have the levels that were learned and the stock that was left" {
  var batch = corn_and_soy()
  batch.add("corn", 300, minute(1))
  batch.assay(minute(2), protein(7.0))
  next = new_batch(500, batch.sources(), [Range {}])
  expect learned(next) == [7.0, 48.0] and next.sources()[0].makeup[0].uncertainty < 0.001
  expect next.stock() == batch.stock()
}

test "an assay that can't be used is refused, and teaches nothing" {
  var batch = corn_and_soy()
  batch.add("soy", 0, minute(1))
  batch.add("corn", 300, minute(3))
  expect batch.assay(minute(3), protein(7.0)) fails :empty_sample(minute(3))
  expect batch.assay(minute(4), protein(F64.nan())) fails :bad_number(_, _)
  expect batch.assay(minute(4), [Level("protein", 7.0, 0.0)]) fails :bad_number(_, _)
  expect batch.assay(minute(4), protein(7.0) + protein(7.1)) fails :repeated_name("protein")
  expect batch.assay(minute(4), protein(7.0) + [Level("fat", 1.0, 0.1)]) fails :unknown_property(
    "fat"
  )
  expect learned(batch) == [8.0, 48.0]
}

test "a reading that chance can't explain is pointed out, and its neighbors aren't" {
  var batch = corn_and_soy()
  batch.add("corn", 300, minute(1))
  batch.add("soy", 300, minute(5))
  for value in [4.1, 11.9, 80.0, 3.9] { batch.assay(minute(2), protein(value)) }
  expect batch.surprises() == [80.0, 3.9].map(value => {
    Surprise { sampled_at: minute(2), reading: protein(value)[0], expected: 8.0 }
  })
}

test "sources that were all but unknown get the levels that fit their assays best" {
  sources = [
    ingredient("corn", 1.0, [(1.0, 1e12)]),
    ingredient("soy", 1.0, [(3.0, 1e12)]),
    ingredient("bran", 1.0, [(0.0, 1e12)]),
  ]
  var batch = new_batch(1000, sources, [Range {}])
  for (mix, value) in [([300, 300, 200], 0.0), ([300, 300, 100], 3.0), ([300, 100, 200], 9.0)] {
    batch = batch.next(1000)
    for i, source in sources { batch.add(source.name, mix[i], minute(1)) }
    batch.assay(minute(2), [Level("protein", value, 0.1)])
  }

  expect learned(batch) == [2.48, 0.0, 13.56]
}

test "exact readings of one sample that disagree count as their mean" {
  sources = [
    ingredient("corn", 1.0, [(8.5, 0.8)]),
    ingredient("soy", 1.0, [(46.0, 1.5)]),
    ingredient("bran", 1.0, [(15.5, 1.0)]),
  ]
  var batch = new_batch(1000, sources, [Range {}])
  for i, amount in [290, 130, 110] { batch.add(sources[i].name, amount, minute(1)) }

  uncertainty = each(1e-4, 1e-9, 1e-12, 1e-30)
  for value in [19.0, 19.1, 19.2] {
    batch.assay(minute(2), [Level("protein", value, uncertainty)])
  }

  expect learned(batch) == [8.45, 45.92, 15.47]
  expect batch.sources()[0].makeup[0].uncertainty.round_to(3) == 0.556
}

// This fails by running past a test's limit on steps.
test "the estimates don't stall when a thousand sources have next to none of a property" {
  var rng = random.new(1)
  sources = List.filled_by(1000, i => ingredient("mineral {i}", 1.0, [(0.0, 1.0)]))
  var batch = new_batch(100_000, sources, [Range {}])
  for i, source in sources {
    batch.add(source.name, 100, minute(i))
    if i % 5 == 4 {
      batch.assay(minute(i + 1), [Level("protein", 0.05 * rng.normal(), 0.05)])
    }
  }

  expect learned(batch).count(level => level == 0.0) > 500
}

test "a mistyped assay leaves no trace once it's withdrawn" {
  var batch = corn_and_soy()
  batch.add("corn", 300, minute(1))
  batch.assay(minute(2), protein(7.0))
  before = batch.plan()
  batch.assay(minute(2), protein(70.0))
  batch.withdraw_assay(minute(2), protein(70.0))
  expect batch.plan() == before
  expect batch.withdraw_assay(minute(2), protein(70.0)) fails :not_reported
}

test "readings of one sample that contradict each other needn't be surprises" {
  var batch = new_batch(200, [corn(), soy()])
  batch.add("corn", 100, minute(0))
  for value in [8.0, 11.5] { batch.assay(minute(5), protein(value, 0.05)) }
  expect batch.surprises().is_empty() and batch.sources()[0].makeup[0].value.round_to(4) == 9.7478
  expect planned(batch) == [50, 50]
  expect missed(batch.plan()).is_empty() and predicted(batch) == "18.8109 ± 0.5007"
}

test "a surprising reading still counts" {
  var batch = new_batch(200, [corn(), soy(), premix()])
  batch.add("corn", 100, minute(0))
  sample(edit batch, 5, 80.0)
  expect batch.surprises()
    == [Surprise { sampled_at: minute(5), reading: Level("protein", 80.0, 0.1), expected: 8.0 }]

  expect planned(batch) == [0, 0, 100]
  expect batch.plan() is :off_target(_, [miss])
    and (miss.property, miss.predicted.round_to(4)) == ("protein", 39.6436)
}
