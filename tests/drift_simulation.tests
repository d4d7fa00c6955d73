// Runs long series whose sources really wander, and looks at the real result. Each batch is mixed
// by its first plan and assayed when it's full, so it depends on what the earlier ones passed on.
import blend { Batch, Level, Property, Range, Source }
import random
import ./kit/mill { amounts, ingredient, minute, recipe_of }

const real_drift = 0.3

// `squares` adds up each prediction's error, in its own standard deviations.
data Outcome { in_range: Int = 0, squares: F64 = 0.0 }

// Runs 10 series of 100 batches, and tells them that their sources have this drift.
fn run_mills(drift: F64) -> Outcome {
  var rng = random.new(1), outcome = Outcome {}
  protein = Property { name: "protein", target: Range { low: 18.0, high: 21.0 } }
  sources = [ingredient("corn", 0.2, [(8.0, 1.0)]), ingredient("soy", 0.45, [(46.0, 2.0)])].map(
    source => Source { ..source, stock: 1_000_000, drift }
  )

  expected = sources.map(source => source.makeup[0])
  for _ in 0..10 {
    var batch = Batch(1000, [protein], sources), deviations = [rng.normal(), rng.normal()]
    for _ in 0..100 {
      recipe = recipe_of(batch.plan(max_trials: 10))
      var level = 0.0
      for i, amount in amounts(recipe.portions) {
        batch.add(sources[i].name, amount, minute(0))
        level += (expected[i].value + deviations[i] * expected[i].uncertainty) * F64(amount)
          / 1000.0
      }

      if protein.target.has(level) { outcome.in_range += 1 }
      outcome.squares += (
        (level - recipe.predictions[0].value) / recipe.predictions[0].uncertainty
      ).powi(2)
      batch.assay(minute(1), [Level("protein", level + 0.1 * rng.normal(), 0.1)])
      batch = batch.next(1000)
      for edit each in deviations {
        each = (1.0 - real_drift * real_drift).sqrt() * each + real_drift * rng.normal()
      }
    }
  }

  outcome
}

test "with the right drift, batches end in range and their uncertainties are honest" {
  outcome = run_mills(real_drift)
  expect outcome.in_range >= 960 and 0.9 < (outcome.squares / 1000.0).sqrt() < 1.1
}

test "too little drift makes batches miss, and twice the real drift doesn't" {
  expect run_mills(0.0).in_range <= 700
  expect run_mills(0.6).in_range >= 990
}
