// Times a plan for batches of several sizes, each half mixed and with many assays of every
// property.
import blend { Batch, Level, Property, Range, Source }
import random

const size = 1_000_000

fn half_mixed(source_count: Size, property_count: Size, assay_count: Int) -> Batch {
  var rng = random.new(1)
  properties = List.filled_by(property_count, i => {
    Property { name: "property {i}", target: Range { low: 24.0, high: 26.0 } }
  })

  sources = List.filled_by(source_count, i => Source {
    name: "source {i}",
    cost: 0.1 + rng.float(),
    stock: size,
    makeup: properties.map(each => Level(each.name, 50.0 * rng.float(), 1.0)),
  })

  truth = sources.map(source => source.makeup.map(level => max(level.value + rng.normal(), 0.0)))
  var batch = Batch(size, properties, sources), contents = List.filled(property_count, 0.0)
  for step in 0..10 * assay_count {
    (source, amount) = (rng.below(source_count), size / 20 / assay_count)
    at = Moment.epoch() + 1m * step
    batch.add(sources[source].name, amount, at)
    for i, edit content in contents { content += F64(amount) * truth[source][i] }
    if step % 10 == 9 {
      batch.assay(at + 1s, List.filled_by(property_count, i => {
        Level(
          properties[i].name,
          contents[i] / F64(size - batch.remaining()) + 0.05 * rng.normal(),
          0.05,
        )
      }))
    }
  }

  batch
}

fn main() {
  for (sources, properties, assays) in [(15, 5, 10), (100, 30, 100), (500, 50, 1000)] {
    batch = half_mixed(sources, properties, assays)
    start = Clock.monotonic()
    verdict = if batch.plan() is :on_target(_) { "on target" } else { "off target" }
    elapsed = (Clock.monotonic() - start).ms()
    Console.print(
      "{sources} sources, {properties} properties, {assays} assays: {verdict} in {elapsed} ms"
    )
  }
}
