// The mill that the tests of drift and of lots share. Its batches need 18% to 20% protein.
import blend { Batch, Level, Property, Range, Source }
import ./mill { amounts, feed, minute, recipe_of }

pub fn first_batch(corn_drift: F64 = 0.0) -> Batch {
  Batch(
    1000,
    [Property { name: "protein", target: Range { low: 18.0, high: 20.0 } }],
    [
      Source { ..feed("corn", 0.20, 8.0, 1.0, 5000), drift: corn_drift },
      feed("soy", 0.45, 46.0, 2.0, 5000),
    ],
  )
}

pub fn sample(edit batch: Batch, time: Int, value: F64) {
  batch.assay(minute(time), [Level("protein", value, 0.1)])
}

// Each source's level of the first property, to four places.
pub fn known(batch: Batch) -> List<Text> {
  batch.sources().map(source => rounded(source.makeup[0]))
}

pub fn planned(batch: Batch) -> List<Int> { amounts(recipe_of(batch.plan()).portions) }

pub fn cost(batch: Batch) -> F64 { recipe_of(batch.plan()).cost.round_to(4) }

pub fn predicted(batch: Batch) -> Text { rounded(recipe_of(batch.plan()).predictions[0]) }

fn rounded(level: Level) -> Text {
  "{level.value.round_to(4)} ± {level.uncertainty.round_to(4)}"
}
