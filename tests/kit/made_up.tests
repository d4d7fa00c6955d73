// Random plants, whose ranges are drawn around a recipe so that they're known to be within reach.
import blend { Level, Property, Range, Source }
import random

pub data Plant { properties: List<Property>, sources: List<Source> }

// Each range reaches from `room` to twice that on each side of the recipe's level, as a fraction of
// it. Levels vary a hundredfold between sources, and are known to 5%.
pub fn plant(
  edit rng: random.Rng,
  size: Int,
  source_count: Size,
  property_count: Size,
  room: F64,
) -> Plant {
  var amounts = List.filled(source_count, size / source_count)
  amounts[0] += size % source_count
  var sources = List.filled_by(source_count, i => Source {
    name: "source {i}",
    cost: 0.1 + rng.float(),
    stock: amounts[i] + rng.below(size / 2),
    makeup: [],
  })

  properties = List.filled_by(property_count, number => {
    var level = 0.0
    for i, edit source in sources {
      value = F64.pow(100.0, rng.float())
      source.makeup.push(Level("property {number}", value, 0.05 * value))
      level += value * F64(amounts[i]) / F64(size)
    }

    low = level * (1.0 - room * (1.0 + rng.float()))
    high = level * (1.0 + room * (1.0 + rng.float()))
    Property { name: "property {number}", target: Range { low, high } }
  })

  Plant { properties, sources }
}

// It has 12 sources and 7 properties, of which some have one limit and the others two. Its
// levels are known to between 1% and 10%.
pub fn dozen_sources(seed: Int, room: F64) -> Plant {
  var rng = random.new(seed), made = plant(edit rng, 1000, 12, 7, room)
  for edit property in made.properties {
    target = property.target
    property.target = [target, Range { low: target.low }, Range { high: target.high }][rng.below(3)]
  }

  for edit source in made.sources {
    for edit level in source.makeup { level.uncertainty *= F64.pow(10.0, rng.float() - 0.7) }
  }

  made
}
