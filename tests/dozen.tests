// Feeds that are too large for every recipe to be tried.
import blend { Batch, Property, Range, Recipe }
import random
import ./kit/made_up { Plant, plant }
import ./kit/mill { missed, recipe_of }

// It has 12 sources and 7 properties, of which some have one limit and the others two. Its
// levels are known to between 1% and 10%.
fn any_feed(seed: Int, room: F64) -> Plant {
  var rng = random.new(seed), made = plant(edit rng, 1000, 12, 7, room)
  for edit property in made.properties {
    target = property.target
    property.target = [target, Range { low: target.low }, Range { high: target.high }][rng.below(3)]
  }

  for edit source in made.sources {
    for edit level in source.makeup { level.uncertainty *= F64.pow(10.0, rng.float() - 0.7) }
  }

  made
}

fn keeps_its_margins(recipe: Recipe, properties: [Property]) -> Bool {
  List.filled_by(properties.size, i => i).all(i => {
    (Range { low, high }, level) = (properties[i].target, recipe.predictions[i])
    margin = min(2.0 * level.uncertainty, 0.4 * (high - low)) - 1e-7
    low + margin <= level.value <= high - margin
  })
}

test "a plan for a dozen sources keeps its margins, and costs next to no more than the best" {
  made = any_feed(each(0..20), 0.08)
  batch = Batch(1000, made.properties, made.sources)
  (plan, best) = (batch.plan(), recipe_of(batch.plan(max_trials: 100_000)))
  expect best.is_best and missed(plan).is_empty()
  expect keeps_its_margins(recipe_of(plan), made.properties)
  expect recipe_of(plan).cost <= 1.001 * best.cost
}

// With nothing to keep them from it, the margins would push some properties right onto a limit.
test "margins that are far out of reach don't make a plan miss a range" {
  made = any_feed(each(0..50), 0.02)
  expect missed(Batch(1000, made.properties, made.sources).plan(100.0, max_trials: 1)).is_empty()
}
