// A small feed mill that several test files share.
import blend { Batch, Level, Plan, Portion, Property, Range, Recipe, Source }

pub fn minute(count: Int) -> Moment { Moment.epoch() + 1m * count }

pub fn amounts(portions: [Portion]) -> List<Int> { portions.map(portion => portion.amount) }

pub fn feed(name: Str, cost: F64, protein: F64, uncertainty: F64, stock: Int = 1000) -> Source {
  Source { name, cost, stock, makeup: [Level("protein", protein, uncertainty)] }
}

// A batch of 1000 units that needs 18% to 22% protein, from cheap corn and dear soy.
pub fn corn_and_soy(soy_stock: Int = 1000) -> Batch {
  Batch(
    1000,
    [Property { name: "protein", target: Range { low: 18.0, high: 22.0 } }],
    [feed("corn", 1.0, 8.0, 1.0), feed("soy", 3.0, 48.0, 2.0, soy_stock)],
  )
}

// A reading from a lab that's all but exact.
pub fn protein(value: F64) -> List<Level> { [Level("protein", value, 1e-4)] }

// The estimated protein in each source, to two places.
pub fn learned(batch: Batch) -> List<F64> {
  batch.sources().map(source => source.makeup[0].value.round_to(2))
}

pub fn recipe_of(plan: Plan) -> Recipe {
  match plan {
    :on_target(recipe) | :off_target(recipe, _) => recipe
  }
}

// The names of the properties that a plan misses.
pub fn missed(plan: Plan) -> List<Text> {
  match plan {
    :on_target(_) => []
    :off_target(_, misses) => misses.map(miss => miss.property)
  }
}
