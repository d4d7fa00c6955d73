import blend { Batch, Level, Property, Range, Source }
import ./mill { amounts, corn_and_soy, minute, missed, protein, recipe_of }

fn batch_for(target: Range) -> Batch {
  Batch(1000, [Property { name: "protein", target }], corn_and_soy().sources())
}

test "a recipe keeps clear of a limit by the margin, and pays for no more" {
  margin = each(0.5, 1.0, 2.0, 3.0)
  level = recipe_of(batch_for(Range { low: 18.0 }).plan(margin)).predictions[0]

  // One unit of soy moves the level by 0.04.
  expect -0.001 < level.value - (18.0 + margin * level.uncertainty) < 0.041
}

test "a margin that's wider than the range aims for its middle fifth" {
  plan = batch_for(Range { low: 18.0, high: 19.0 }).plan()
  expect recipe_of(plan).predictions[0].value.is_near(18.4, 1e-9)
}

test "a margin that's out of reach isn't a miss" {
  plan = corn_and_soy(soy_stock: 260).plan()
  expect missed(plan).is_empty() and amounts(recipe_of(plan).portions) == [740, 260]
}

test "an assay that confirms the sources makes the rest of the batch cheaper" {
  var batch = corn_and_soy()
  batch.add("corn", 300, minute(1))
  batch.add("soy", 100, minute(1))
  before = recipe_of(batch.plan())
  batch.assay(minute(2), protein(18.0))
  expect amounts(before.portions) == [410, 190]
  expect amounts(recipe_of(batch.plan()).portions) == [449, 151]
}

test "no lead is bought to keep clear of a limit of 0" {
  batch = Batch(
    1000,
    [Property { name: "lead", target: Range { low: 0.0, high: 20.0 } }],
    [
      Source { name: "clean", cost: 1.0, stock: 1000, makeup: [Level("lead", 1.0, 3.0)] },
      Source { name: "dirty", cost: 5.0, stock: 1000, makeup: [Level("lead", 30.0, 3.0)] },
    ],
  )

  expect amounts(recipe_of(batch.plan()).portions) == [1000, 0]
}
