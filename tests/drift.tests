// Sources whose levels wander from one batch to the next.
import blend { Batch, Level, Property, Range, Source }
import ./kit/mill {
  corn, cost, ingredient, known, minute, new_batch, planned, predicted, sample, soy,
}

fn first_batch(corn_drift: F64) -> Batch { new_batch(1000, [corn(corn_drift), soy()]) }

fn weak_corn(drift: F64) -> Batch {
  var batch = first_batch(drift)
  batch.add("corn", 400, minute(0))
  sample(edit batch, 5, 7.0)
  batch
}

fn drifts(batch: Batch) -> List<F64> { batch.sources().map(source => source.drift) }

test "what's learned fades back toward the expected makeup, even in a batch that's not used" {
  first = weak_corn(0.6)
  expect known(first) == ["corn 7.0099 ± 0.0995", "soy 46 ± 2"] and drifts(first) == [0.6, 0.0]

  second = first.next(1000)
  expect known(second) == ["corn 7.2079 ± 0.6053", "soy 46 ± 2"]
  expect planned(second) == [701, 299] and cost(second) == 274.75
  expect predicted(second) == "18.8068 ± 0.7332"
  expect known(second.next(1000)) == ["corn 7.3663 ± 0.771", "soy 46 ± 2"]
}

test "a new drift applies to the step into its batch, and to later ones" {
  fresh = weak_corn(0.6).next(1000, [:drift("corn", 1.0)])
  expect fresh.sources()[0].makeup == [Level("protein", 8.0, 1.0)] and drifts(fresh) == [1.0, 0.0]

  still = weak_corn(0.6).next(1000, [:drift("corn", 0.0)])
  expect known(still)[0] == "corn 7.0099 ± 0.0995" and known(still.next(1000)) == known(still)
}

test "a drift has to be from 0 to 1, and for a known source" {
  bad = each(-0.1, 1.1, F64.nan(), F64.infinity())
  batch = weak_corn(0.6)
  oats = Source { ..ingredient("oats", 0.3, [(11.0, 1.0)]), drift: bad }
  expect first_batch(bad) fails :bad_number("the drift of corn", _)
  expect batch.next(1000, [:drift("corn", bad)]) fails :bad_number("the drift of corn", _)
  expect batch.next(1000, [:drift("corn", bad), :drift("corn", 0.5)]) fails :bad_number(_, _)
  expect batch.next(1000, [:add(oats)]) fails :bad_number("the drift of oats", _)
  expect batch.next(1000, [:drift("oats", 0.5)]) fails :unknown_source("oats")
}

test "a reading that drift explains is no surprise" {
  (drift, level, surprises) = each((0.6, "8.4657 ± 0.0987", 0), (0.0, "7.7512 ± 0.0705", 1))
  var batch = weak_corn(drift).next(1000)
  batch.add("corn", 400, minute(60))
  sample(edit batch, 65, 8.5)
  expect known(batch)[0] == "corn {level}" and batch.surprises().size == surprises
}

test "the link between two sources outlasts a drift" {
  var first = first_batch(0.6)
  first.add("corn", 700, minute(0))
  first.add("soy", 300, minute(0))
  sample(edit first, 5, 18.5)

  var batch = first.next(1000)
  expect known(batch) == ["corn 7.414 ± 0.7971", "soy 44.7442 ± 1.525"]
  expect planned(batch) == [694, 306] and predicted(batch) == "18.837 ± 0.438"

  batch.add("soy", 100, minute(60))
  sample(edit batch, 65, 47.0)
  expect known(batch) == ["corn 6.6592 ± 0.6115", "soy 46.9903 ± 0.0998"]
}

test "a level that was held at a limit drifts from there, and the others stay as they were" {
  var first = Batch(
    100,
    [Property { name: "toxin", target: Range {} }],
    [
      Source { name: "A", cost: 1.0, stock: 500, makeup: [Level("toxin", 1.0, 2.0)], drift: 0.6 },
      Source { name: "B", cost: 1.0, stock: 500, makeup: [Level("toxin", 6.0, 2.0)] },
    ],
  )

  for source in ["A", "B"] { first.add(source, 50, minute(0)) }
  first.assay(minute(5), [Level("toxin", 2.0, 0.1)])
  expect known(first) == ["A 0 ± 1.4177", "B 4.0198 ± 1.4177"]
  expect known(first.next(100)) == ["A 0.2 ± 1.6512", "B 4.0198 ± 1.4177"]
  expect known(first.next(100).next(100)) == ["A 0.36 ± 1.7846", "B 4.0198 ± 1.4177"]

  // The first batch's level still can't have been below 0.
  expect known(first.next(100, [:possible("toxin", Range {})])) == known(first.next(100))
}

test "a source that's added or given a fresh makeup starts as given, and then drifts" {
  oats = Source { ..ingredient("oats", 0.3, [(11.0, 1.0)]), drift: 0.3 }
  var batch = weak_corn(0.6).next(1000, [:makeup("corn", [Level("protein", 9.0, 0.5)]), :add(oats)])
  expect known(batch) == ["corn 9 ± 0.5", "soy 46 ± 2", "oats 11 ± 1"]
    and drifts(batch) == [0.6, 0.0, 0.3]

  batch.add("corn", 400, minute(60))
  batch.assay(minute(65), [Level("protein", 10.0, 1e-9)])
  expect known(batch.next(1000)) == ["corn 9.8 ± 0.3", "soy 46 ± 2", "oats 11 ± 1"]
}

test "a drift that's all but 0 is all but none" {
  expect known(weak_corn(each(5e-324, 1e-200, 1e-12, 1e-8, 1e-6)).next(1000).next(1000))
    == known(weak_corn(0.0))
}

test "rounding error never leaves a source less certain than its expected makeup" {
  var batch = weak_corn(each(0.3, 0.5, 0.6, 0.7, 0.9, 0.999))
  for _ in 0..60 {
    batch = batch.next(1000)
    expect batch.sources()[0].makeup[0].uncertainty <= 1.0
  }
}

test "a level that drifts from a limit toward that same limit stays exactly on it" {
  var batch = Batch(
    100,
    [Property { name: "toxin", target: Range { high: 0.0 } }],
    [Source { name: "A", cost: 1.0, stock: 500, makeup: [Level("toxin", 0.0, 2.0)], drift: 0.3 }],
  )

  batch.add("A", 50, minute(0))
  batch.assay(minute(5), [Level("toxin", -0.3, 0.1)])
  for _ in 0..20 {
    batch = batch.next(100)
    expect batch.sources()[0].makeup[0].value == 0.0 and batch.plan() is :on_target(_)
  }
}

// Were every level possible, A would be below 0. It only comes back once B is held at 10.
test "a tiny drift doesn't leave a level stuck on a limit" {
  toxin = Property { name: "toxin", target: Range {}, possible: Range { low: 0.0, high: 10.0 } }
  var batch = Batch(100, [toxin], ["A", "B"].map(name => {
    Source { name, cost: 1.0, stock: 500, makeup: [Level("toxin", 5.0, 2.0)] }
  }))

  for time, (source, value) in [("B", 14.0), ("A", 6.5)] {
    batch.add(source, 50, minute(time))
    batch.assay(minute(time + 1), [Level("toxin", value, 0.1)])
  }

  (before, drift) = (known(batch), each(1e-9, 1e-8, 1e-7))
  expect before == ["A 3.0198 ± 0.2222", "B 10 ± 0.0998"]
  for _ in 0..5 {
    batch = batch.next(100, [:drift("A", drift)])
    expect known(batch) == before
  }
}
