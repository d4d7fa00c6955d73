import blend { Batch, Level, Property, Range, Source }
import random
import ./kit/mill { amounts, corn_and_soy, minute, missed, new_batch, protein, recipe_of }

fn batch_for(target: Range) -> Batch { new_batch(1000, corn_and_soy().sources(), [target]) }

test "a recipe keeps clear of a limit by the margin, and pays for no more" {
  margin = each(0.5, 1.0, 2.0, 3.0)
  level = recipe_of(batch_for(Range { low: 18.0 }).plan(margin)).predictions[0]

  // One unit of soy moves the level by 0.04.
  expect -0.001 < level.value - (18.0 + margin * level.uncertainty) < 0.041
}

test "a margin that's wider than the range aims for its middle fifth" {
  plan = batch_for(Range { low: 18.0, high: 19.0 }).plan()
  expect recipe_of(plan).predictions[0].value.is_near(18.4, 1e-9)
}

test "a margin that's out of reach isn't a miss" {
  plan = corn_and_soy(soy_stock: 260).plan()
  expect missed(plan).is_empty() and amounts(recipe_of(plan).portions) == [740, 260]
}

test "an assay that confirms the sources makes the rest of the batch cheaper" {
  var batch = corn_and_soy()
  batch.add("corn", 300, minute(1))
  batch.add("soy", 100, minute(1))
  before = recipe_of(batch.plan())
  batch.assay(minute(2), protein(18.0))
  expect amounts(before.portions) == [410, 190]
  expect amounts(recipe_of(batch.plan()).portions) == [449, 151]
}

test "no lead is bought to keep clear of a limit of 0" {
  batch = Batch(
    1000,
    [Property { name: "lead", target: Range { low: 0.0, high: 20.0 } }],
    [
      Source { name: "clean", cost: 1.0, stock: 1000, makeup: [Level("lead", 1.0, 3.0)] },
      Source { name: "dirty", cost: 5.0, stock: 1000, makeup: [Level("lead", 30.0, 3.0)] },
    ],
  )

  expect amounts(recipe_of(batch.plan()).portions) == [1000, 0]
}

// The other limit is far enough away that its margin isn't cut to a share of the range.
test "a limit that no possible mix can break changes no recipe" (seed: u32) {
  var rng = random.new(seed)
  sources = List.filled_by(rng.between(2, 4), i => Source {
    name: "{i}",
    cost: rng.float(),
    stock: rng.between(50, 100),
    makeup: [Level("sand", near_an_end(edit rng), 5.0 * rng.float())],
  })

  (limit, beyond) = (25.0 + 50.0 * rng.float(), each(0.0, 1.0))
  (open, closed) = each(
    (Range { high: limit }, Range { low: -beyond, high: limit }),
    (Range { low: limit }, Range { low: limit, high: 100.0 + beyond }),
  )

  [plain, bounded] = [open, closed].map(target => {
    sand = Property { name: "sand", target, possible: Range { low: 0.0, high: 100.0 } }
    recipe_of(Batch(100, [sand], sources).plan())
  }) else panic("there are two")

  expect bounded.portions == plain.portions
}

// Returns a percentage that's near 0 or near 100.
fn near_an_end(edit rng: random.Rng) -> F64 {
  distance = 8.0 * rng.float()
  if rng.chance(0.5) { distance } else { 100.0 - distance }
}
