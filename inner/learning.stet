// Learns one property's level in each lot, from assays of mixes of them.
//
// The expected levels and the lab's errors are taken to be independent and normally distributed,
// and the estimate is the most likely set of possible levels. So a surprise is divided among the
// lots in the sample, with more going to those that were plentiful in it and less well known.
//
// A lot is known here by its number in ./lots.
import ./least_squares { Fit }
import ./setup { Level, Property, Range }

// An assay, with how much of each lot the mixer held when its sample was taken.
pub data Sample { contents: List<Int>, readings: List<Level> }

// All that some assays show of one property. A level and an uncertainty for each lot would say
// less, since an assay of a mix also shows that if one lot in it is weak then another is strong.
pub type Evidence {
  // The uncertain lots that some reading covers. The fit has an unknown for each, which is how
  // many standard deviations it lies from its expected level.
  pub readonly sampled: List<Int>,
  fit: Fit,
}

pub type Estimate {
  // The property's level in each lot.
  pub readonly values: List<F64>,
  pub readonly expected: List<Level>,
  pub readonly evidence: Evidence,
}
  // A lot that isn't on record as measured is at its expected level.
  claim @values.size == @expected.size and every lot, level in @expected {
    @evidence.sampled.has(lot) or identical(@values[lot], level.value)
  }

// A normal error is larger than this many standard deviations about once in 16,000 times.
const chance_deviations = 4.0

// Starts with no assays.
pub fn Evidence.new() -> Evidence { Evidence { sampled: [], fit: Fit(0) } }

// `expected` has the property's expected level in each lot, before any assay of any batch.
pub fn Evidence.add(edit self, property: Property, expected: [Level], samples: [Sample]) {
  // The lots on record keep their places, and are joined by just those that were measured.
  claim (old @sampled).is_prefix_of(@sampled)
  claim every lot: Int {
    @sampled.has(lot) == ((old @sampled).has(lot) or is_measured(lot, property, expected, samples))
  }

  first_sampled = List.filled_by(expected.size, lot => lot).filter(lot => {
    expected[lot].uncertainty > 0.0 and not @sampled.has(lot) and samples.any(sample => {
      sample.contents[lot] > 0 and sample.readings.any(each => each.property == property.name)
    })
  })

  @sampled.append(first_sampled)
  @fit.grow_to(@sampled.size)
  values = expected.map(level => level.value)
  for sample in samples {
    reading = sample.readings.first_where(each => each.property == property.name) else continue
    fractions = fractions_of(sample.contents)
    surprise = reading.value - weighted_sum(fractions, values)
    uncertainty = max(reading.uncertainty, least_uncertainty(fractions, expected, reading.value))
    @fit.add(
      @sampled.map(lot => fractions[lot] * expected[lot].uncertainty / uncertainty),
      surprise / uncertainty,
    )
  }
}

// Returns the least uncertainty that the fit can bear in a reading. Two readings of one mix cancel
// only to within rounding error, and with any more weight what's left would tell its lots apart.
fn least_uncertainty(fractions: [F64], expected: [Level], reading: F64) -> F64 {
  var variance = 0.0, magnitude = 0.0
  for lot, level in expected {
    variance += (fractions[lot] * level.uncertainty).powi(2)
    magnitude += (fractions[lot] * level.value).abs()
  }

  // The level's own size caps it, so that vague expected levels don't blur an ordinary reading.
  1e-6 * min(variance.sqrt(), max(magnitude, reading.abs()))
}

// Gives each lot the number that it has from now on. One that has none is forgotten, though it
// still explains its part of the samples that it was in.
pub fn Evidence.renumber(edit self, property: Property, expected: [Level], numbers: [Int?]) {
  claim every number: Int {
    @sampled.has(number) == any lot in old @sampled { numbers[lot] == number }
  }

  for i, lot in reverse @sampled {
    if numbers[lot] is none {
      @fit.retire(i, in_deviations(property.possible, expected[lot]))
    }
  }

  @sampled = @sampled.filter_map(lot => numbers[lot])
}

// Moves each lot's level on to the next batch, by its own drift. The level that it leaves still
// explains the samples that it was in, within the range that was `possible` then. A lot that isn't
// on record needs no step, since drift keeps its expected level and uncertainty.
pub fn Evidence.drift(edit self, possible: Range, expected: [Level], drifts: [F64]) {
  claim every lot: Int { @sampled.has(lot) == (old @sampled).has(lot) }

  var still = List<Int>(), moved = List<Int>()
  for lot in @sampled {
    // Each step takes its unknown to the end, so only those that stayed still are before this one.
    drift = drifts[lot]
    if drift > 0.0 and @fit.would_notice(still.size, drift) {
      @fit.step(still.size, drift, in_deviations(possible, expected[lot]))
      moved.push(lot)
    } else {
      still.push(lot)
    }
  }

  @sampled = still + moved
}

pub fn Estimate.new(
  property: Property,
  expected: [Level],
  samples: [Sample],
  take earlier: Evidence = Evidence(),
) -> Estimate {
  // Just the lots that were measured are on record, so no other is ever blamed for an assay.
  claim identical(result.expected, expected) and every lot: Int {
    result.evidence.sampled.has(lot)
      == ((old earlier).sampled.has(lot) or is_measured(lot, property, expected, samples))
  }

  var evidence = earlier, values = expected.map(level => level.value)
  evidence.add(property, expected, samples)
  ranges = evidence.sampled.map(lot => in_deviations(property.possible, expected[lot]))
  deviations = evidence.fit.solve_within(ranges)
  for i, lot in evidence.sampled {
    values[lot] = from_deviations(deviations[i], expected[lot], property.possible)
  }

  Estimate { values, expected, evidence }
}

// Whether a lot's level is uncertain, and was read in a sample that held some of it.
pub spec fn is_measured(
  lot: Int,
  property: Property,
  expected: [Level],
  samples: [Sample],
) -> Bool {
  0 <= lot < expected.size and expected[lot].uncertainty > 0.0 and any sample in samples {
    holds(sample, lot) and any reading in sample.readings { reading.property == property.name }
  }
}

spec fn holds(sample: Sample, lot: Int) -> Bool {
  0 <= lot < sample.contents.size and sample.contents[lot] > 0
}

fn in_deviations(range: Range, from: Level) -> Range {
  Range {
    low: (range.low - from.value) / from.uncertainty,
    high: (range.high - from.value) / from.uncertainty,
  }
}

// Scaling back can round a level that's on a limit to either side of it, so those aren't scaled.
fn from_deviations(deviations: F64, from: Level, possible: Range) -> F64 {
  limits = in_deviations(possible, from)
  if deviations <= limits.low { return possible.low }
  if deviations >= limits.high { return possible.high }
  possible.nearest(from.value + deviations * from.uncertainty)
}

// Returns the standard deviation of the property in a mix that has these fractions of the lots. A
// mix like one that was assayed is known better than its lots are, since their errors cancel.
pub fn Estimate.uncertainty_of(self, fractions: [F64]) -> F64 {
  var spreads = List.filled_by(fractions.size, i => fractions[i] * @expected[i].uncertainty)
  learned = @evidence.fit.variance_of(@evidence.sampled.map(lot => spreads[lot]))
  for lot in @evidence.sampled { spreads[lot] = 0.0 }
  (learned + weighted_sum(spreads, spreads)).sqrt()
}

// Returns how fast a mix's uncertainty grows with each lot's fraction. Weighted by any fractions,
// these add up to no more than that mix's uncertainty, and for these fractions they add up to
// exactly it.
pub fn Estimate.uncertainty_slopes(self, fractions: [F64]) -> List<F64> {
  var covariances = List.filled_by(fractions.size, i => fractions[i] * @expected[i].uncertainty)
  learned = @evidence.fit.covariances_with(@evidence.sampled.map(lot => covariances[lot]))
  for i, lot in @evidence.sampled { covariances[lot] = learned[i] }

  uncertainty = @uncertainty_of(fractions)
  if uncertainty == 0.0 { return List.filled(fractions.size, 0.0) }
  List.filled_by(fractions.size, i => covariances[i] / uncertainty * @expected[i].uncertainty)
}

// Returns the property's level in one lot.
pub fn Estimate.level_in(self, lot: Size) -> Level {
  claim identical(result.value, @values[lot]) and result.property == @expected[lot].property
  claim @evidence.sampled.has(lot) or identical(result, @expected[lot])

  if not @evidence.sampled.has(lot) { return @expected[lot] }

  var fractions = List.filled(@values.size, 0.0)
  fractions[lot] = 1.0
  var uncertainty = @uncertainty_of(fractions)

  // Drift takes it back toward the expected uncertainty, and rounding error could take it past.
  if @evidence.fit.has_steps { uncertainty = min(uncertainty, @expected[lot].uncertainty) }

  Level(@expected[lot].property, @values[lot], uncertainty)
}

// Returns the level that this estimate gives a sample, if a reading is too far from that to be
// chance.
pub fn Estimate.contradicted_level(self, contents: [Int], reading: Level) -> F64? {
  fractions = fractions_of(contents)
  expected = weighted_sum(fractions, @values)
  spread = @uncertainty_of(fractions).hypot(reading.uncertainty)
  if expected.is_near(reading.value, chance_deviations * spread) { none } else { expected }
}

// Returns each amount as a fraction of their total.
pub fn fractions_of(amounts: [Int]) -> List<F64> {
  total = amounts.sum()
  if total <= 0 { panic("an empty mix has no makeup") }
  amounts.map(amount => F64(amount) / F64(total))
}

pub fn weighted_sum(weights: [F64], values: [F64]) -> F64 {
  require weights.size == values.size

  var sum = 0.0
  for i, weight in weights { sum += weight * values[i] }
  sum
}
