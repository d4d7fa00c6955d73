// Times a plan for batches of several sizes, each half mixed and with many assays of every
// property, and for each size the slowest kind of batch too. Then does the same at the end of
// long series of batches.
import blend { Batch, Level, Property, Range, Source }
import random

const size = 1_000_000

fn half_mixed(
  source_count: Size,
  property_count: Size,
  assay_count: Int,
  share: Range = Range {},
) -> Batch {
  var rng = random.new(1)
  properties = List.filled_by(property_count, i => {
    Property { name: "property {i}", target: Range { low: 24.0, high: 26.0 } }
  })

  sources = List.filled_by(source_count, i => Source {
    name: "source {i}",
    cost: 0.1 + rng.float(),
    stock: size,
    makeup: properties.map(each => Level(each.name, 50.0 * rng.float(), 1.0)),
    share,
  })

  truth = sources.map(source => real_levels(edit rng, source))
  var batch = Batch(size, properties, sources), contents = List.filled(property_count, 0.0)
  for step in 0..10 * assay_count {
    (source, amount) = (rng.below(source_count), size / 20 / assay_count)
    at = Moment.epoch() + 1m * step
    batch.add(sources[source].name, amount, at)
    for i, edit content in contents { content += F64(amount) * truth[source][i] }
    if step % 10 == 9 {
      batch.assay(at + 1s, List.filled_by(property_count, i => {
        Level(
          properties[i].name,
          contents[i] / F64(size - batch.remaining()) + 0.05 * rng.normal(),
          0.05,
        )
      }))
    }
  }

  batch
}

// Returns the batch that follows a series of assayed ones. Its sources are said to have levels of
// up to `strongest`, give or take 1, so where that's small many estimates are held at 0.
fn after_series(count: Int, has_deliveries: Bool, strongest: F64, drift: F64 = 0.0) -> Batch {
  var rng = random.new(1)
  sources = half_mixed(15, 5, 0).sources().map(source => Source {
    ..source,
    stock: size * count,
    makeup: source.makeup.map(level => Level { ..level, value: level.value * strongest / 50.0 }),
    drift,
  })

  target = Range { low: 0.48 * strongest, high: 0.52 * strongest }
  properties = sources[0].makeup.map(level => Property { name: level.property, target })
  var truth = sources.map(source => real_levels(edit rng, source))
  var batch = Batch(size, properties, sources)
  for _ in 0..count {
    amounts = sources.map(_ => 1 + rng.below(size / sources.size))
    for i, source in sources { batch.add(source.name, amounts[i], Moment.epoch()) }
    batch.assay(Moment.epoch() + 1m, List.filled_by(properties.size, property => {
      var level = 0.05 * rng.normal()
      for i, amount in amounts {
        level += truth[i][property] * F64(amount) / F64(amounts.sum())
      }

      Level(properties[property].name, level, 0.05)
    }))

    if drift > 0.0 {
      truth = List.filled_by(sources.size, i => drifted_levels(edit rng, sources[i], truth[i]))
    }

    if has_deliveries {
      fresh = rng.below(sources.size)
      truth[fresh] = real_levels(edit rng, sources[fresh])
      batch = batch.next(size, [:makeup(sources[fresh].name, sources[fresh].makeup)])
    } else {
      batch = batch.next(size)
    }
  }

  batch
}

// Returns an empty batch whose sources are so uncertain that no recipe can keep its margins. That's
// the slowest kind to plan, since the best recipe has a little of most sources.
fn out_of_reach(source_count: Size, property_count: Size) -> Batch {
  var rng = random.new(1)
  properties = List.filled_by(property_count, i => Property {
    name: "property {i}",
    target: if i % 2 == 0 { Range { low: 24.0 } } else { Range { high: 26.0 } },
  })

  sources = List.filled_by(source_count, i => Source {
    name: "source {i}",
    cost: 0.1 + rng.float(),
    stock: size,
    makeup: properties.map(each => Level(each.name, 50.0 * rng.float(), 100.0 * rng.float())),
  })

  Batch(size, properties, sources)
}

fn real_levels(edit rng: random.Rng, source: Source) -> List<F64> {
  source.makeup.map(level => max(level.value + rng.normal(), 0.0))
}

fn drifted_levels(edit rng: random.Rng, source: Source, levels: [F64]) -> List<F64> {
  kept = (1.0 - source.drift * source.drift).sqrt()
  List.filled_by(levels.size, i => {
    expected = source.makeup[i].value
    max(expected + kept * (levels[i] - expected) + source.drift * rng.normal(), 0.0)
  })
}

fn time_plan(title: Str, batch: Batch, margin: F64 = 2.0) {
  start = Clock.monotonic()
  verdict = if batch.plan(margin) is :on_target(_) { "on target" } else { "off target" }
  Console.print("{title}: {verdict} in {(Clock.monotonic() - start).ms()} ms")
}

fn main() {
  for (sources, properties, assays) in [(15, 5, 10), (100, 30, 100), (500, 50, 1000)] {
    batch = half_mixed(sources, properties, assays)
    time_plan("{sources} sources, {properties} properties, {assays} assays", batch)
    time_plan("  with a margin of 0", batch, margin: 0.0)
    time_plan("  with margins out of reach", out_of_reach(sources, properties))

    share = Range { low: 0.5 / F64(sources), high: 2.0 / F64(sources) }
    time_plan("  with a share for every source", half_mixed(sources, properties, assays, share))
  }

  time_plan("after 10000 batches", after_series(10_000, has_deliveries: false, strongest: 50.0))
  for strongest in [50.0, 2.0] {
    for count in [1000, 3000] {
      batch = after_series(count, has_deliveries: true, strongest: strongest)
      time_plan("after {count} fresh makeups, with levels up to {strongest}", batch)
    }
  }

  for strongest in [50.0, 2.0, 0.2] {
    for drift in [0.6, 0.05, 0.001] {
      batch = after_series(1000, has_deliveries: false, strongest: strongest, drift: drift)
      time_plan("drifting by {drift} for 1000 batches, with levels up to {strongest}", batch)
    }
  }
}
