// Runs whole batches whose sources aren't what they're said to be, and looks at the real result.
import blend { Batch, Level }
import random
import ./kit/made_up { Plant, plant }
import ./kit/mill { amounts, minute, recipe_of }

const size = 10_000
const stages = 5

// `truth` has each source's real level of each property.
fn real_level(truth: [List<F64>], contents: [Int], property: Int) -> F64 {
  var sum = 0.0
  for source, amount in contents { sum += F64(amount) * truth[source][property] }
  sum / F64(contents.sum())
}

data Outcome { is_in_range: Bool, errors: List<F64> }

// Adds a fifth of the batch at a time by the latest plan. Each stage is sampled, but its results
// only come back after the next stage has gone in.
fn run_batch(edit rng: random.Rng, made: Plant, has_lab: Bool) -> Outcome {
  truth = made.sources.map(source => {
    source.makeup.map(level => level.value + level.uncertainty * rng.normal())
  })

  var batch = Batch(size, made.properties, made.sources), mixer = List.filled(truth.size, 0)
  var at_the_lab = List<List<Level>>(), predictions = List<Level>()
  for stage in 0..stages {
    if has_lab and stage >= 2 {
      batch.assay(minute(10 * (stage - 2) + 5), at_the_lab[stage - 2])
    }

    recipe = recipe_of(batch.plan(max_trials: 10))
    predictions = recipe.predictions
    for source, whole in amounts(recipe.portions) {
      amount = whole / (stages - stage)
      batch.add(made.sources[source].name, amount, minute(10 * stage))
      mixer[source] += amount
    }

    at_the_lab.push(List.filled_by(made.properties.size, i => {
      level = real_level(truth, mixer, i)
      Level(made.properties[i].name, level * (1.0 + 0.002 * rng.normal()), 0.002 * level)
    }))
  }

  expect mixer.sum() == size
  var outcome = Outcome { is_in_range: true, errors: [] }
  for i, property in made.properties {
    level = real_level(truth, mixer, i)
    if not (property.target.low <= level <= property.target.high) { outcome.is_in_range = false }
    outcome.errors.push((level - predictions[i].value) / predictions[i].uncertainty)
  }

  outcome
}

fn run_batches(has_lab: Bool) -> List<Outcome> {
  var rng = random.new(1)
  List.filled_by(100, _ => run_batch(edit rng, plant(edit rng, size, 8, 3, 0.015), has_lab))
}

test "late assays bring most batches into range that would have missed" {
  expect run_batches(has_lab: false).count(outcome => outcome.is_in_range) <= 20
  expect run_batches(has_lab: true).count(outcome => outcome.is_in_range) >= 95
}

test "a prediction's uncertainty is about the size of its real error" {
  errors = run_batches(has_lab: each(false, true)).flat_map(outcome => outcome.errors)
  var squares = 0.0
  for error in errors { squares += error * error }
  expect 0.85 < (squares / F64(errors.size)).sqrt() < 1.15
}
