// What a plan says: its recipe, its predictions and its misses.
import blend { Batch, Level, Miss, Property, Range, Source }
import ./kit/mill {
  amounts, between, corn_and_soy, cost, ingredient, known, minute, missed, new_batch, planned,
  predicted, protein, recipe_of, sample,
}

test "a new batch gets the cheapest recipe that's in range" {
  :on_target(recipe) = corn_and_soy().plan(margin: 0.0) else panic("it should be on target")
  expect amounts(recipe.portions) == [750, 250] and recipe.cost == 1500.0 and recipe.is_best
  expect recipe.predictions[0].value == 18.0
  expect recipe.predictions[0].uncertainty.is_near(F64.hypot(0.75, 0.5), 1e-12)
}

test "weak corn is made up for, both what's in the mixer and what's to come" {
  var batch = corn_and_soy()
  batch.add("corn", 400, minute(1))
  batch.assay(minute(2), protein(6.0))

  // 714 of 6% and 286 of 48% make 18.01%, and one less of soy makes 17.97%.
  expect amounts(recipe_of(batch.plan(margin: 0.0)).portions) == [314, 286]
}

test "a range that's out of reach is named, with the recipe that comes closest" {
  :off_target(recipe, misses) = corn_and_soy(soy_stock: 125).plan() else panic("it should miss")
  expect amounts(recipe.portions) == [875, 125] and recipe.is_best
  expect misses
    == [Miss { property: "protein", predicted: 13.0, target: Range { low: 18.0, high: 22.0 } }]
}

test "only the properties that miss are named" {
  properties = ["ash", "fat", "salt"].map(name => Property { name, target: Range { high: 2.0 } })
  makeup = [Level("salt", 3.0, 0.1), Level("fat", 2.0, 0.1), Level("ash", 2.5, 0.1)]
  batch = Batch(10, properties, [Source { name: "meal", cost: 1.0, stock: 10, makeup }])
  expect missed(batch.plan()) == ["ash", "salt"]
}

test "a range that falls between two whole recipes is missed" {
  target = Range { low: 20.0, high: 24.0 }
  sources = [ingredient("corn", 1.0, [(8.0, 0.0)]), ingredient("soy", 3.0, [(48.0, 0.0)])]
  plan = new_batch(4, sources, [target]).plan()
  expect missed(plan) == ["protein"] and amounts(recipe_of(plan).portions) == [3, 1]
}

test "a full batch needs nothing, and a late assay can still show that it missed" {
  var batch = corn_and_soy()
  batch.add("corn", 700, minute(1))
  batch.add("soy", 300, minute(2))
  expect missed(batch.plan()).is_empty() and amounts(recipe_of(batch.plan()).portions) == [0, 0]
  batch.assay(minute(3), protein(17.5))
  expect missed(batch.plan()) == ["protein"]
}

test "there's no recipe if the stock can't fill the batch" {
  only_corn = new_batch(1200, [ingredient("corn", 1.0, [(8.0, 1.0)])], [Range {}])
  expect only_corn.plan() fails :short_of_stock(200)
  expect new_batch(5, [], [Range {}]).plan() fails :short_of_stock(5)
}

test "a source that's found to have none of something meets a limit of 0" {
  makeup = [Level("urea", 0.1, 2.9)]
  var batch = Batch(
    1000,
    [Property { name: "urea", target: Range { high: 0.0 } }],
    [Source { name: "meal", cost: 1.0, stock: 1000, makeup }],
  )

  // A lab that subtracts a blank can read below 0.
  batch.add("meal", 10, minute(1))
  batch.assay(minute(2), [Level("urea", -0.5, 0.01)])
  expect missed(batch.plan()).is_empty()
}

fn paint(name: Str, price: F64, tint: F64, uncertainty: F64, stock: Int) -> Source {
  Source { name, cost: price, stock, makeup: [Level("tint", tint, uncertainty)] }
}

test "levels, ranges and costs may all be negative" {
  tint = Property { name: "tint", target: between(-12.0, -10.0), possible: Range {} }
  var batch = Batch(
    100,
    [tint],
    [
      paint("white", 3.00, -1.0, 0.5, stock: 500),
      paint("blue", 8.00, -40.0, 2.0, stock: 500),
      paint("returns", -0.50, 6.0, 3.0, stock: 30),
    ],
  )

  expect planned(batch) == [39, 31, 30] and cost(batch) == 350.0

  batch.add("white", 30, minute(0))
  batch.add("blue", 10, minute(10))
  batch.add("returns", 10, minute(30))
  batch.assay(minute(20), [Level("tint", -9.6, 0.1)])
  expect batch.sources().map(source => source.makeup[0].value.round_to(4))
    == [-0.4618, -37.1295, 6.0]
  expect known(batch)[2] == "returns 6 ± 3"
  expect planned(batch) == [6, 24, 20] and cost(batch) == 200.0
  expect missed(batch.plan()).is_empty() and predicted(batch) == "-10.9903 ± 0.9436"
}

test "the example in README.md gets the recipe that it shows" {
  var batch = new_batch(1000, [
    ingredient("corn", 0.20, [(8.5, 0.8)], stock: 900),
    ingredient("soy", 0.45, [(46.0, 1.0)], stock: 400),
  ])

  batch.add("corn", 400, minute(0))
  batch.add("soy", 100, minute(10))
  sample(edit batch, 5, 7.2)
  expect missed(batch.plan()).is_empty() and planned(batch) == [306, 194]
}
