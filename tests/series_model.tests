// Random series of batches, which have to know just what all their assays show together.
import blend { Batch, Change, Level, Property, Range, Source }
import random
import ./kit/kalman { Kalman, expect_near, fractions }
import ./kit/mill { amounts, minute, recipe_of }

const size = 1000

fn properties_within(possible: Range) -> List<Property> {
  ["fat", "ash"].map(name => Property { name, target: Range { low: 4.0, high: 6.0 }, possible })
}

// Some levels are known exactly.
fn any_source(edit rng: random.Rng, name: Str) -> Source {
  makeup = ["fat", "ash"].map(property => Level(property, 10.0 * rng.float(), F64(rng.below(4))))
  Source { name, cost: rng.float(), stock: 1_000_000, makeup }
}

fn any_sources(edit rng: random.Rng) -> List<Source> {
  List.filled_by(rng.between(1, 5), i => any_source(edit rng, "source {i}"))
}

// The readings take no account of the mix, so many are surprising, and push a level to its limit.
fn any_readings(edit rng: random.Rng) -> List<Level> {
  ["fat", "ash"]
    .filter(_ => rng.chance(0.7))
    .map(property => { Level(property, 10.0 * rng.float(), 0.05 + rng.float()) })
}

fn levels(batch: Batch) -> List<Level> { batch.sources().flat_map(source => source.makeup) }

test "splitting the same assays over several batches doesn't change what's known" (seed: u32) {
  var rng = random.new(seed)
  properties = properties_within(each(Range {}, Range { low: 0.0, high: 10.0 }))
  sources = any_sources(edit rng)
  var whole = Batch(size, properties, sources), split = copy whole
  for step in 0..10 {
    if rng.chance(0.5) {
      split = split.next(size)
      for portion in whole.contents_at(minute(step)) {
        split.add(portion.source, portion.amount, minute(step))
      }
    }

    (source, amount) = (sources[rng.below(sources.size)].name, rng.between(1, 100))
    readings = any_readings(edit rng)
    whole.add(source, amount, minute(step))
    split.add(source, amount, minute(step))
    whole.assay(minute(step + 1), readings)
    split.assay(minute(step + 1), readings)
    expect_near(levels(split), levels(whole))
  }
}

// `filters` has one for each property.
fn filtered(filters: [Kalman], mix: [F64]) -> List<Level> {
  List.filled_by(2, i => {
    Level(["fat", "ash"][i], filters[i].mean_of(mix), filters[i].variance_of(mix).sqrt())
  })
}

// Partly fills a batch, with assays on the way, and checks all that it says against the filters.
// Every batch uses the same times, so only its own mixer can tell which additions a sample held.
fn mix_and_check(edit rng: random.Rng, edit batch: Batch, edit filters: List<Kalman>) {
  at_start = copy filters
  names = batch.stock().map(portion => portion.source)
  var mixer = List.filled(names.size, 0), surprises = List<(Level, F64)>()
  for step in 0..rng.below(5) {
    (source, amount) = (rng.below(names.size), rng.between(1, 100))
    batch.add(names[source], amount, minute(step))
    mixer[source] += amount
    readings = any_readings(edit rng)
    batch.assay(minute(step + 1), readings)
    for i, expected in filtered(at_start, fractions(mixer)) {
      reading = readings.first_where(each => each.property == expected.property) else continue
      filters[i].measure(mixer, reading)
      spread = expected.uncertainty.hypot(reading.uncertainty)
      if (reading.value - expected.value).abs() > 4.0 * spread {
        surprises.push((reading, expected.value))
      }
    }
  }

  for i, source in batch.sources() {
    alone = List.filled_by(names.size, other => if other == i { 1.0 } else { 0.0 })
    expect_near(source.makeup, filtered(filters, alone))
  }

  recipe = recipe_of(batch.plan(max_trials: 1))
  for i, amount in amounts(recipe.portions) { mixer[i] += amount }
  expect_near(recipe.predictions, filtered(filters, fractions(mixer)))

  expect batch.surprises().size == surprises.size
  for i, surprise in batch.surprises() {
    expect surprise.reading == surprises[i].0 and surprise.expected.is_near(surprises[i].1, 1e-6)
  }
}

test "estimates, predictions and surprises agree with one filter of every batch" (seed: u32) {
  var rng = random.new(seed)
  properties = properties_within(Range {})
  sources = any_sources(edit rng)
  var batch = Batch(size, properties, sources)
  var filters = List.filled_by(2, i => Kalman(sources.map(source => source.makeup[i])))
  for _ in 0..5 {
    mix_and_check(edit rng, edit batch, edit filters)
    batch = batch.next(size)
  }
}

test "a source that's dropped or made fresh is like one that's never used again" (seed: u32) {
  var rng = random.new(seed)
  properties = properties_within(each(Range {}, Range { low: 0.0, high: 10.0 }))

  // `plain` has every lot throughout. In `changed`, each bin holds one of them at a time.
  lots = List.filled_by(10, i => any_source(edit rng, "lot {i}"))
  var plain = Batch(size, properties, lots), changed = Batch(size, properties, [])
  var bins = List<(Text, Int)>()
  for newest, lot in lots {
    var changes = List<Change>()
    if not bins.is_empty() and rng.chance(0.3) {
      changes.push(:drop(bins.remove(rng.below(bins.size)).0))
    }

    name = "bin {rng.below(5)}"
    if bins.find_where(bin => bin.0 == name) is some(i) {
      changes.push(:makeup(name, lot.makeup.reversed()))
      bins[i].1 = newest
    } else {
      changes.push(:add(Source { ..lot, name }))
      bins.push((name, newest))
    }

    plain = plain.next(size)
    changed = changed.next(size, changes)
    for step in 0..rng.below(4) {
      (bin, held) = bins[rng.below(bins.size)]
      (amount, readings) = (rng.between(1, 100), any_readings(edit rng))
      plain.add(lots[held].name, amount, minute(step))
      changed.add(bin, amount, minute(step))
      plain.assay(minute(step + 1), readings)
      changed.assay(minute(step + 1), readings)
    }

    every_lot = plain.sources()
    expect_near(levels(changed), bins.flat_map(bin => every_lot[bin.1].makeup))
    expect changed.surprises().map(each => each.reading)
      == plain.surprises().map(each => each.reading)
  }
}
