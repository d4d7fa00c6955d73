// How far inside its ranges a recipe keeps, by the uncertainty that's predicted with that recipe.
import blend { Batch, Level, Property, Range, Source }
import random
import ./kit/mill {
  amounts, corn_and_soy, ingredient, minute, missed, new_batch, protein, recipe_of, rounded,
}

fn batch_for(target: Range) -> Batch { new_batch(1000, corn_and_soy().sources(), [target]) }

test "a recipe keeps clear of a limit by the margin, and pays for no more" {
  margin = each(0.5, 1.0, 2.0, 3.0)
  level = recipe_of(batch_for(Range { low: 18.0 }).plan(margin)).predictions[0]

  // One unit of soy moves the level by 0.04.
  expect -0.001 < level.value - (18.0 + margin * level.uncertainty) < 0.041
}

test "a margin that's wider than the range aims for its middle fifth" {
  plan = batch_for(Range { low: 18.0, high: 19.0 }).plan()
  expect recipe_of(plan).predictions[0].value.is_near(18.4, 1e-9)
}

test "a margin that's out of reach isn't a miss" {
  plan = corn_and_soy(soy_stock: 260).plan()
  expect missed(plan).is_empty() and amounts(recipe_of(plan).portions) == [740, 260]
}

test "an assay that confirms the sources makes the rest of the batch cheaper" {
  var batch = corn_and_soy()
  batch.add("corn", 300, minute(1))
  batch.add("soy", 100, minute(1))
  before = recipe_of(batch.plan())
  batch.assay(minute(2), protein(18.0))
  expect amounts(before.portions) == [410, 190]
  expect amounts(recipe_of(batch.plan()).portions) == [449, 151]
}

test "no lead is bought to keep clear of a limit of 0" {
  batch = Batch(
    1000,
    [Property { name: "lead", target: Range { low: 0.0, high: 20.0 } }],
    [
      Source { name: "clean", cost: 1.0, stock: 1000, makeup: [Level("lead", 1.0, 3.0)] },
      Source { name: "dirty", cost: 5.0, stock: 1000, makeup: [Level("lead", 30.0, 3.0)] },
    ],
  )

  expect amounts(recipe_of(batch.plan()).portions) == [1000, 0]
}

// The other limit is far enough away that its margin isn't cut to a fraction of the range.
test "a limit that no possible mix can break changes no recipe" (seed: u32) {
  var rng = random.new(seed)
  sources = List.filled_by(rng.between(2, 4), i => Source {
    name: "{i}",
    cost: rng.float(),
    stock: rng.between(50, 100),
    makeup: [Level("sand", near_an_end(edit rng), 5.0 * rng.float())],
  })

  (limit, beyond) = (25.0 + 50.0 * rng.float(), each(0.0, 1.0))
  (open, closed) = each(
    (Range { high: limit }, Range { low: -beyond, high: limit }),
    (Range { low: limit }, Range { low: limit, high: 100.0 + beyond }),
  )

  [plain, bounded] = [open, closed].map(target => {
    sand = Property { name: "sand", target, possible: Range { low: 0.0, high: 100.0 } }
    recipe_of(Batch(100, [sand], sources).plan())
  }) else panic("there are two")

  expect bounded.portions == plain.portions
}

// Returns a percentage that's near 0 or near 100.
fn near_an_end(edit rng: random.Rng) -> F64 {
  distance = 8.0 * rng.float()
  if rng.chance(0.5) { distance } else { 100.0 - distance }
}

fn described(batch: Batch, margin: F64 = 2.0) -> Text {
  :on_target(recipe) = batch.plan(margin) else return "off target"
  expect recipe.is_best
  levels = recipe.predictions.map(level => rounded(level, places: 3))
  "{amounts(recipe.portions)} at {recipe.cost.round_to(2)}: {levels.join(", ")}"
}

fn at_least_18() -> Batch {
  new_batch(
    100,
    [
      ingredient("A", 0.20, [(19.0, 5.0)], 100),
      ingredient("B", 0.21, [(20.0, 0.2)], 100),
      ingredient("C", 0.60, [(46.0, 1.0)], 100),
    ],
    [Range { low: 18.0 }],
  )
}

fn at_most_4(safe_stock: Int) -> Batch {
  new_batch(
    100,
    [ingredient("A", 0.20, [(3.0, 1.0)], 100), ingredient("B", 0.30, [(3.5, 0.05)], safe_stock)],
    [Range { high: 4.0 }],
  )
}

test "a plan doesn't pay for a margin that its own recipe doesn't need" {
  expect described(at_least_18()) == "[17, 83, 0] at 20.83: 19.83 ± 0.866"
}

test "a plan pays for a source that's better known, if that keeps the margin" {
  expect described(at_most_4(100)) == "[33, 67] at 26.7: 3.335 ± 0.332"
  expect described(at_most_4(100), margin: 0.0) == "[100, 0] at 20: 3 ± 1"
}

test "a plan comes as near as it can to a margin that's out of reach" {
  expect described(at_most_4(40)) == "[60, 40] at 24: 3.2 ± 0.6"
}

test "a margin counts what's in the mixer, and the links that an assay leaves" {
  var batch = at_least_18()
  batch.add("A", 20, minute(1))
  batch.add("B", 20, minute(1))
  batch.assay(minute(2), [Level("protein", 18.6, 0.5)])
  expect described(batch) == "[22, 38, 0] at 12.38: 18.853 ± 0.413"
}

test "one property's margin is cut to two fifths of its range, and another's is its own" {
  properties = [
    Property { name: "protein", target: Range { low: 18.0, high: 20.0 } },
    Property { name: "fiber", target: Range { high: 5.0 } },
  ]

  sources = [
    ("corn", 0.20, Level("protein", 8.5, 0.5), Level("fiber", 2.2, 0.1)),
    ("soy", 0.45, Level("protein", 46.0, 1.0), Level("fiber", 3.8, 0.2)),
    ("grains", 0.21, Level("protein", 27.0, 3.0), Level("fiber", 8.0, 1.0)),
  ].map(((name, cost, protein, fiber)) => Source {
    name,
    cost,
    stock: 1000,
    makeup: [protein, fiber],
  })

  expect described(Batch(1000, properties, sources))
    == "[556, 110, 334] at 230.84: 18.804 ± 1.046, 4.313 ± 0.339"
}
