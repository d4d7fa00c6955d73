// The kit for writing down a feed, making reports and reading the answers.
import blend { Batch, Level, Plan, Portion, Property, Range, Recipe, Source }

// Levels and targets are given in this order.
const nutrients = ["protein", "calcium", "fiber", "fat", "ash", "salt"]

// A level is written as its value and its uncertainty.
pub const nil = (0.0, 0.0)

pub fn ingredient(name: Str, cost: F64, levels: [(F64, F64)], stock: Int = 1000) -> Source {
  makeup = List.filled_by(levels.size, i => Level(nutrients[i], levels[i].0, levels[i].1))
  Source { name, cost, stock, makeup }
}

pub fn corn(drift: F64 = 0.0) -> Source {
  Source { ..ingredient("corn", 0.20, [(8.0, 1.0)], 5000), drift }
}

pub fn soy() -> Source { ingredient("soy", 0.45, [(46.0, 2.0)], 5000) }

pub fn premix() -> Source { ingredient("premix", 2.00, [nil], 5000) }

pub fn second_bin(source: Source) -> Source { Source { ..source, name: "more {source.name}" } }

pub fn between(low: F64, high: F64) -> Range { Range { low, high } }

const usual_targets: List<Range> = [between(18.0, 20.0)]

// The batch has a property for each target. A level that's left off the end of a makeup is nil.
pub fn new_batch(size: Int, sources: [Source], targets: [Range] = usual_targets) -> Batch {
  properties =
    List.filled_by(targets.size, i => Property { name: nutrients[i], target: targets[i] })
  Batch(size, properties, sources.map(source => Source {
    ..source,
    makeup: List.filled_by(targets.size, i => {
      source.makeup.get(i) else Level(nutrients[i], 0.0, 0.0)
    }),
  }))
}

// What a batch is started with, for a test that plans it in both orders or judges its recipes.
pub data Feed { size: Int, sources: List<Source>, targets: List<Range> }

pub fn Feed.reversed(self) -> Feed { Feed { ..self, sources: @sources.reversed() } }

// Plans an empty batch, with just enough stock for any one source to fill it.
pub fn Feed.plan(self, margin: F64 = 2.0) -> Plan {
  new_batch(@size, @sources.map(source => Source { ..source, stock: @size }), @targets).plan(margin)
}

// A batch whose numbers make for round answers.
pub fn corn_and_soy(soy_stock: Int = 1000) -> Batch {
  sources = [
    ingredient("corn", 1.0, [(8.0, 1.0)]),
    ingredient("soy", 3.0, [(48.0, 2.0)], soy_stock),
  ]
  new_batch(1000, sources, [between(18.0, 22.0)])
}

pub fn minute(count: Int) -> Moment { Moment.epoch() + 1m * count }

// Unless it's given an uncertainty, it's a reading from a lab that's all but exact.
pub fn protein(value: F64, uncertainty: F64 = 1e-4) -> List<Level> {
  [Level("protein", value, uncertainty)]
}

// Reports an ordinary lab's reading of the protein at this minute.
pub fn sample(edit batch: Batch, time: Int, value: F64) {
  batch.assay(minute(time), protein(value, 0.1))
}

pub fn amounts(portions: [Portion]) -> List<Int> { portions.map(portion => portion.amount) }

pub fn rounded(level: Level, places: u8 = 4) -> Text {
  "{level.value.round_to(places)} ± {level.uncertainty.round_to(places)}"
}

// The estimated protein in each source, to two places.
pub fn learned(batch: Batch) -> List<F64> {
  batch.sources().map(source => source.makeup[0].value.round_to(2))
}

// Each source's name, and its level of the first property.
pub fn known(batch: Batch, places: u8 = 4) -> List<Text> {
  batch.sources().map(source => "{source.name} {rounded(source.makeup[0], places)}")
}

pub fn recipe_of(plan: Plan) -> Recipe {
  match plan {
    :on_target(recipe) | :off_target(recipe, _) => recipe
  }
}

// The names of the properties that a plan misses.
pub fn missed(plan: Plan) -> List<Text> {
  match plan {
    :on_target(_) => []
    :off_target(_, misses) => misses.map(miss => miss.property)
  }
}

// These three are of a plan with the default margin and trials.
pub fn planned(batch: Batch) -> List<Int> { amounts(recipe_of(batch.plan()).portions) }

pub fn cost(batch: Batch) -> F64 { recipe_of(batch.plan()).cost.round_to(4) }

pub fn predicted(batch: Batch, places: u8 = 4) -> Text {
  rounded(recipe_of(batch.plan()).predictions[0], places)
}
