// Learns one property's level in each source, from assays of mixes of them.
//
// The expected levels and the lab's errors are taken to be independent and normally distributed,
// and the estimate is the most likely set of possible levels. So a surprise is shared among the
// sources in the sample, with more going to those that were plentiful in it and less well known.
import ./least_squares { Fit }
import ./setup { Level, Property, Range, Setup }

// An assay, with how much of each source the mixer held when its sample was taken.
pub data Sample { contents: List<Int>, readings: List<Level> }

pub type Estimate {
  // The property's level in each source.
  pub readonly values: List<F64>,
  expected: List<Level>,
  // The uncertain sources that some reading covers. The fit has an unknown for each, which is how
  // many standard deviations it lies from its expected level.
  sampled: List<Int>,
  fit: Fit,
}

// A normal error is larger than this many standard deviations about once in 16,000 times.
const chance_deviations = 4.0

// Returns an estimate for each property.
pub fn estimate_all(setup: Setup, samples: [Sample]) -> List<Estimate> {
  List.filled_by(setup.properties.size, property => estimate_one(setup, property, samples))
}

fn estimate_one(setup: Setup, property: Int, samples: [Sample]) -> Estimate {
  Estimate(
    setup.properties[property],
    setup.sources.map(source => source.makeup[property]),
    samples,
  )
}

// `expected` has the property's expected level in each source.
pub fn Estimate.new(property: Property, expected: [Level], samples: [Sample]) -> Estimate {
  // A source that was in no sample is never blamed for one.
  claim result.values.size == expected.size and every source, level in expected {
    identical(result.values[source], level.value) or any sample in samples { holds(sample, source) }
  }

  sampled = List.filled_by(expected.size, source => source).filter(source => {
    expected[source].uncertainty > 0.0 and samples.any(sample => {
      sample.contents[source] > 0 and sample.readings.any(each => each.property == property.name)
    })
  })

  var values = expected.map(level => level.value), fit = Fit(sampled.size)
  for sample in samples {
    reading = sample.readings.first_where(each => each.property == property.name) else continue
    shares = shares_of(sample.contents)
    surprise = reading.value - weighted_sum(shares, values)
    fit.add(
      sampled.map(source => shares[source] * expected[source].uncertainty / reading.uncertainty),
      surprise / reading.uncertainty,
    )
  }

  ranges = sampled.map(source => in_deviations(property.possible, expected[source]))
  deviations = fit.solve_within(ranges)
  for i, source in sampled {
    // Scaling back can round a level that's on a limit to just outside it.
    revised = values[source] + deviations[i] * expected[source].uncertainty
    values[source] = property.possible.nearest(revised)
  }

  Estimate { values, expected, sampled, fit }
}

spec fn holds(sample: Sample, source: Int) -> Bool {
  0 <= source < sample.contents.size and sample.contents[source] > 0
}

fn in_deviations(range: Range, from: Level) -> Range {
  Range {
    low: (range.low - from.value) / from.uncertainty,
    high: (range.high - from.value) / from.uncertainty,
  }
}

// Returns the standard deviation of the property in a mix that has these shares of the sources. A
// mix like one that was assayed is known better than its sources are, since their errors cancel.
pub fn Estimate.uncertainty_of(self, shares: [F64]) -> F64 {
  var spreads = List.filled_by(shares.size, i => shares[i] * @expected[i].uncertainty)
  learned = @fit.variance_of(@sampled.map(source => spreads[source]))
  for source in @sampled { spreads[source] = 0.0 }
  (learned + weighted_sum(spreads, spreads)).sqrt()
}

// Returns the property's level in one source.
pub fn Estimate.level_in(self, source: Size) -> Level {
  if not @sampled.has(source) { return @expected[source] }

  var shares = List.filled(@values.size, 0.0)
  shares[source] = 1.0
  Level(@expected[source].property, @values[source], @uncertainty_of(shares))
}

// Returns the level in a sample that the sources' expected makeup would give, if a reading is too
// far from that to be chance.
pub fn contradicted_level(setup: Setup, contents: [Int], reading: Level) -> F64? {
  property = setup.properties.find_where(each => each.name == reading.property)
    else panic("an assay's properties are checked when it's reported")

  shares = shares_of(contents)
  unrevised = estimate_one(setup, property, [])
  expected = weighted_sum(shares, unrevised.values)
  spread = unrevised.uncertainty_of(shares).hypot(reading.uncertainty)
  if expected.is_near(reading.value, chance_deviations * spread) { none } else { expected }
}

// Returns each amount as a fraction of their total.
pub fn shares_of(amounts: [Int]) -> List<F64> {
  total = amounts.sum()
  if total <= 0 { panic("an empty mix has no makeup") }
  amounts.map(amount => F64(amount) / F64(total))
}

pub fn weighted_sum(weights: [F64], values: [F64]) -> F64 {
  require weights.size == values.size

  var sum = 0.0
  for i, weight in weights { sum += weight * values[i] }
  sum
}
