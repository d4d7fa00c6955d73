// Batches made of the oddest numbers that are accepted.
import blend { Batch, Change, Level, Portion, Property, Range, Source }
import random
import ./kit/mill { amounts, between, ingredient, minute, missed, new_batch, planned, recipe_of }

const magnitudes = [0.0, 5e-324, 1e-200, 1e-30, 1e-9, 0.1, 1.0, 3.0, 1e9, 1e30]
const drifts = [0.0, 5e-324, 1e-200, 1e-30, 1e-8, 0.01, 0.6, 1.0 - 1e-16, 1.0]
const counts = [1, 2, 7, 1000, 1 << 53, Int.max_value()]

fn magnitude(edit rng: random.Rng) -> F64 { magnitudes[rng.below(magnitudes.size)] }

fn number(edit rng: random.Rng) -> F64 {
  magnitude(edit rng) * if rng.chance(0.3) { -1.0 } else { 1.0 }
}

fn odd_property(edit rng: random.Rng, name: Str) -> Property {
  (a, b) = (number(edit rng), number(edit rng))
  targets = [
    Range { low: min(a, b), high: max(a, b) },
    Range { low: a },
    Range { high: a },
    Range {},
  ]
  possible = [Range {}, Range { low: -1e30, high: 1e30 }, Range { low: 0.0 }][rng.below(3)]
  Property { name, target: targets[rng.below(targets.size)], possible }
}

fn odd_makeup(edit rng: random.Rng, properties: [Property]) -> List<Level> {
  properties.map(each => {
    Level(each.name, max(number(edit rng), each.possible.low), min(magnitude(edit rng), 1e12))
  })
}

fn check_odd_series(seed: Int, has_changing_sources: Bool) {
  var rng = random.new(seed)
  size = counts[rng.below(counts.size)]
  properties = List.filled_by(rng.below(4), i => odd_property(edit rng, "{i}"))
  sources = List.filled_by(rng.between(1, 4), i => Source {
    name: "{i}",
    cost: number(edit rng),
    stock: if i == 0 { size } else { counts[rng.below(counts.size)] },
    makeup: odd_makeup(edit rng, properties),
  })

  var batch = Batch(size, properties, sources)
  for _ in 0..4 {
    check_odd_batch(edit rng, edit batch, properties, has_changing_sources)
    var changes = sources.map(source => Change.stock(source.name, source.stock))
    for source in sources {
      if rng.chance(0.3) {
        changes.push(:makeup(source.name, odd_makeup(edit rng, properties)))
      }

      if has_changing_sources {
        changes.push(:drift(source.name, drifts[rng.below(drifts.size)]))
      }
    }

    batch = batch.next(size, changes)
  }
}

fn check_odd_batch(
  edit rng: random.Rng,
  edit batch: Batch,
  properties: [Property],
  has_lots: Bool,
) {
  sources = batch.stock().map(portion => portion.source)
  for time in 0..rng.below(5) {
    source = rng.below(sources.size)
    if has_lots and rng.chance(0.3) {
      batch.new_lot(sources[source], odd_makeup(edit rng, properties), minute(time))
    }

    most = min(batch.remaining(), batch.stock()[source].amount)
    if most == 0 { continue }

    batch.add(sources[source], 1 + rng.below(most) / 2, minute(time))
    readings =
      properties.map(each => Level(each.name, number(edit rng), max(magnitude(edit rng), 1e-30)))
    batch.assay(minute(time + 1), readings)
  }

  plan = batch.plan(magnitude(edit rng), max_trials: 20)
  recipe = recipe_of(plan)
  expect amounts(recipe.portions).sum() == batch.remaining() and recipe.cost.is_finite()
  for i, level in recipe.predictions {
    expect level.value.is_finite() and level.uncertainty.is_finite()
    expect missed(plan).has(level.property) != properties[i].target.has(level.value)
  }

  expect batch.surprises().all(surprise => surprise.expected.is_finite())
  expect batch.sources().all(source => source.makeup.all(level => level.value.is_finite()))
}

test "no accepted number causes a panic or a NaN" (seed: u32) {
  for i in 0..10 {
    check_odd_series(10 * Int(seed) + i, has_changing_sources: false)
  }
}

const fractions = [0.0, 5e-324, 1e-19, 0.035, 0.145, 1.0 / 3.0, 0.5, 1.0 - 1e-16, 1.0]

fn odd_share(edit rng: random.Rng) -> Range {
  (a, b) = (fractions[rng.below(fractions.size)], fractions[rng.below(fractions.size)])
  [Range { low: min(a, b), high: max(a, b) }, Range { low: a }, Range { high: a }][rng.below(3)]
}

// The first source has no share, and could fill the batch.
test "no accepted share causes a panic, or is broken unnamed, in a batch of any size" (seed: u32) {
  var rng = random.new(seed)
  size = counts[each(0..counts.size)]
  properties = List.filled_by(rng.below(3), i => odd_property(edit rng, "{i}"))
  sources = List.filled_by(rng.between(2, 5), i => Source {
    name: "{i}",
    cost: number(edit rng),
    stock: if i == 0 { size } else { counts[rng.below(counts.size)] },
    makeup: odd_makeup(edit rng, properties),
    share: if i == 0 { Range {} } else { odd_share(edit rng) },
  })

  var batch = Batch(size, properties, sources)
  batch.add("1", rng.below(min(size, sources[1].stock)), minute(0))
  recipe = recipe_of(batch.plan(magnitude(edit rng), max_trials: 20))
  expect amounts(recipe.portions).sum() == batch.remaining()

  for Portion { source, amount } in recipe.portions { batch.add(source, amount, minute(1)) }
  for i, total in amounts(batch.contents_at(minute(2))) {
    (share, fraction) = (sources[i].share, F64(total) / F64(size))
    expect recipe.off_share.has("{i}") != share.has(fraction)
    expect recipe.portions[i].amount == 0 or fraction <= share.high
  }
}

test "no accepted number causes a panic or a NaN when sources change" (seed: u32) {
  for i in 0..10 {
    check_odd_series(10 * Int(seed) + i, has_changing_sources: true)
  }
}

test "the largest batch and endless stock still add up exactly" {
  most = Int.max_value()
  sources = [
    ingredient("corn", 1.0, [(8.0, 0.0)], most),
    ingredient("soy", 3.0, [(48.0, 0.0)], most),
  ]
  plan = new_batch(most, sources, [Range { low: 18.1 }]).plan()
  expect amounts(recipe_of(plan).portions).sum() == most and missed(plan).is_empty()
  expect recipe_of(plan).predictions[0].value.is_near(18.1, 1e-6)
}

test "a range from 0 to a huge number doesn't stand in the way of a cheaper source" {
  sources = [ingredient("corn", 0.5, [(5.4, 0.0)]), ingredient("bran", 0.2, [(2.5, 0.0)])]
  expect planned(new_batch(1000, sources, [between(0.0, 1e15)])) == [0, 1000]
}

test "a huge limit is as good as none" (seed: u32) {
  var rng = random.new(seed)
  names = ["red", "green", "blue"]
  sources = List.filled_by(rng.between(2, 4), i => Source {
    name: "{i}",
    cost: rng.float(),
    stock: rng.between(6, 12),
    makeup: names.map(name => Level(name, 3.0 * rng.normal(), 0.3 * rng.float())),
  })

  open = names.map(name => {
    limit = if rng.chance(0.5) { 0.0 } else { rng.normal() }
    targets = [Range { low: limit }, Range { high: limit }, Range {}]
    Property { name, target: targets[rng.below(3)], possible: Range {} }
  })

  huge = each(1e9, 1e15, 1e30)
  closed = open.map(property => Property {
    ..property,
    target: Range { low: max(property.target.low, -huge), high: min(property.target.high, huge) },
  })

  expect recipe_of(Batch(12, closed, sources).plan()) == recipe_of(Batch(12, open, sources).plan())
}
