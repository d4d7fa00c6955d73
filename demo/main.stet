// A feed mill mixes 2000 kg. The corn turns out weaker than its label, and the lab is slow to say
// so.
import blend { Batch, Level, Plan, Property, Range, Recipe, Source }

fn ingredient(name: Str, cost: F64, stock: Int, protein: (F64, F64), fat: (F64, F64)) -> Source {
  Source {
    name,
    cost,
    stock,
    makeup: [Level("protein", protein.0, protein.1), Level("fat", fat.0, fat.1)],
  }
}

fn describe(level: Level) -> Text {
  "{level.property} {level.value.to_fixed(2)} ± {level.uncertainty.to_fixed(2)}"
}

fn print_recipe(recipe: Recipe) {
  amounts = recipe.portions.map(portion => "{portion.amount} kg of {portion.source}")
  Console.print("  Add {amounts.join(", ")}, for {recipe.cost.to_fixed(2)}.")
  Console.print("  That should give {recipe.predictions.map(describe).join(", ")}.")
}

fn print_plan(title: Str, plan: Plan) {
  Console.print(title)
  match plan {
    :on_target(recipe) => print_recipe(recipe)
    :off_target(recipe, misses) => {
      print_recipe(recipe)
      for miss in misses { Console.print("  OUT OF RANGE: {miss.property}") }
    }
  }
}

fn main() {
  properties = [
    Property { name: "protein", target: Range { low: 18.0, high: 20.0 } },
    Property { name: "fat", target: Range { high: 4.0 } },
  ]

  // Each level is a percentage and its uncertainty.
  sources = [
    ingredient("corn", cost: 0.20, stock: 3000, protein: (8.5, 0.8), fat: (3.6, 0.2)),
    ingredient("soy", cost: 0.45, stock: 800, protein: (46.0, 1.0), fat: (1.5, 0.2)),
    ingredient("bran", cost: 0.15, stock: 600, protein: (15.5, 0.5), fat: (4.2, 0.3)),
  ]

  var batch = Batch(2000, properties, sources)
  print_plan("Before mixing:", batch.plan())

  start = Clock.now()
  batch.add("corn", 600, at: start)
  batch.add("soy", 150, at: start + 5m)
  batch.add("bran", 400, at: start + 20m)

  // The sample was drawn before the bran went in, so the bran isn't blamed.
  batch.assay(sampled_at: start + 10m, readings: [
    Level("protein", 14.7, 0.1),
    Level("fat", 3.2, 0.05),
  ])
  Console.print("The lab's results show:")
  for source in batch.sources() {
    Console.print("  {source.name}: {source.makeup.map(describe).join(", ")}")
  }

  print_plan("For the other {batch.remaining()} kg:", batch.plan())

  batch.count_stock("soy", 200, at: start + 45m)
  print_plan("With only 200 kg of soy in the bin:", batch.plan())
}
