// Each recipe is judged by the uncertainty that's predicted with that very recipe.
import blend { Batch, Level, Property, Range, Source }
import ./kit/mill { amounts, ingredient, minute, new_batch, rounded }

fn described(batch: Batch, margin: F64 = 2.0) -> Text {
  :on_target(recipe) = batch.plan(margin) else return "off target"
  expect recipe.is_best
  levels = recipe.predictions.map(level => rounded(level, places: 3))
  "{amounts(recipe.portions)} at {recipe.cost.round_to(2)}: {levels.join(", ")}"
}

fn at_least_18() -> Batch {
  new_batch(
    100,
    [
      ingredient("A", 0.20, [(19.0, 5.0)], 100),
      ingredient("B", 0.21, [(20.0, 0.2)], 100),
      ingredient("C", 0.60, [(46.0, 1.0)], 100),
    ],
    [Range { low: 18.0 }],
  )
}

fn at_most_4(safe_stock: Int) -> Batch {
  new_batch(
    100,
    [ingredient("A", 0.20, [(3.0, 1.0)], 100), ingredient("B", 0.30, [(3.5, 0.05)], safe_stock)],
    [Range { high: 4.0 }],
  )
}

test "a plan doesn't pay for a margin that its own recipe doesn't need" {
  expect described(at_least_18()) == "[17, 83, 0] at 20.83: 19.83 ± 0.866"
}

test "a plan pays for a source that's better known, if that keeps the margin" {
  expect described(at_most_4(100)) == "[33, 67] at 26.7: 3.335 ± 0.332"
  expect described(at_most_4(100), margin: 0.0) == "[100, 0] at 20: 3 ± 1"
}

test "a plan comes as near as it can to a margin that's out of reach" {
  expect described(at_most_4(40)) == "[60, 40] at 24: 3.2 ± 0.6"
}

test "a margin counts what's in the mixer, and the links that an assay leaves" {
  var batch = at_least_18()
  batch.add("A", 20, minute(1))
  batch.add("B", 20, minute(1))
  batch.assay(minute(2), [Level("protein", 18.6, 0.5)])
  expect described(batch) == "[22, 38, 0] at 12.38: 18.853 ± 0.413"
}

test "one property's margin is cut to two fifths of its range, and another's is its own" {
  properties = [
    Property { name: "protein", target: Range { low: 18.0, high: 20.0 } },
    Property { name: "fiber", target: Range { high: 5.0 } },
  ]

  sources = [
    ("corn", 0.20, Level("protein", 8.5, 0.5), Level("fiber", 2.2, 0.1)),
    ("soy", 0.45, Level("protein", 46.0, 1.0), Level("fiber", 3.8, 0.2)),
    ("grains", 0.21, Level("protein", 27.0, 3.0), Level("fiber", 8.0, 1.0)),
  ].map(((name, cost, protein, fiber)) => Source {
    name,
    cost,
    stock: 1000,
    makeup: [protein, fiber],
  })

  expect described(Batch(1000, properties, sources))
    == "[556, 110, 334] at 230.84: 18.804 ± 1.046, 4.313 ± 0.339"
}
