// What's known before a batch starts: the properties that matter, and the sources to draw on.
import ./problem { Problem, is_usable, largest_number }

// Rounding error adds about 1e-16 of one source's expected uncertainty to the others in a sample.
// With more than this, it could swamp what the assays have settled.
const expected_uncertainties = Range { high: 1e12 }

// Two exact readings could contradict each other, and then nothing would explain them.
const reading_uncertainties = Range { low: 1.0 / largest_number }

// Both ends are included, and either may be left out.
pub data Range { low: F64 = -F64.infinity(), high: F64 = F64.infinity() }

// Something measurable that mixes in proportion to the amounts, such as percent protein.
pub data Property {
  name: Text,
  target: Range,
  // The levels that a source could have. No estimate goes outside them. For a property that can be
  // negative, such as a color's coordinate, use `Range {}`.
  possible: Range = Range { low: 0.0 },
}

// How much of a property something has. The uncertainty is one standard deviation, in the same unit
// as the value.
pub data Level { property: Text, value: F64, uncertainty: F64 }

// An ingredient. Its cost is for one unit, and may be negative if you're paid to take it. Its
// makeup has the expected level of every property, in any order.
pub data Source {
  name: Text,
  cost: F64,
  stock: Int,
  makeup: List<Level>,
  // How far its true levels wander from one batch to the next, as a fraction of their expected
  // uncertainty. With 0 they never change, and with 1 they're fresh in every batch.
  drift: F64 = 0.0,
  // The least and the most of the finished batch that it may be, as fractions from 0 to 1.
  share: Range = Range {},
}

// Properties and sources that have been checked. Each makeup is in the order of the properties.
pub type Setup { pub readonly properties: List<Property>, pub readonly sources: List<Source> }
  claim @properties.all_distinct(property => property.name)
  claim @sources.all_distinct(source => source.name)
  claim every source in @sources { is_in_order(source.makeup, @properties) }
  claim every source in @sources { 0.0 <= source.drift <= 1.0 and is_share(source.share) }

pub spec fn is_in_order(makeup: [Level], properties: [Property]) -> Bool {
  makeup.size == properties.size
    and every i, level in makeup { level.property == properties[i].name }
}

// Whether a source is just as it was given, apart from the order of its makeup.
pub spec fn is_as_given(kept: Source, given: Source) -> Bool {
  kept.name == given.name
    and identical(kept.cost, given.cost)
    and kept.stock == given.stock
    and identical(kept.drift, given.drift)
    and identical(kept.share, given.share)
    and is_from(kept.makeup, given.makeup)
}

// Whether each level that's kept is one that was given.
pub spec fn is_from(kept: [Level], given: [Level]) -> Bool {
  every level in kept {
    any each in given { identical(level, each) }
  }
}

pub fn Range.has(self, value: F64) -> Bool {
  claim result == (@low <= value and value <= @high)

  @low <= value <= @high
}

internal fn Range.nearest(self, value: F64) -> F64 { min(max(value, @low), @high) }

// Moves both ends inward, but not past each other.
internal fn Range.narrowed(self, distance: F64) -> Range {
  step = min(distance, 0.5 * (@high - @low))
  Range { low: @low + step, high: @high - step }
}

// Margins leave at least the middle fifth of a range, since whole units can't hit a point.
internal fn Range.widest_margin(self) -> F64 { 0.4 * (@high - @low) }

pub fn Level.new(property: Str, value: F64, uncertainty: F64) -> Level {
  Level { property, value, uncertainty }
}

pub fn Setup.new(properties: [Property], sources: [Source]) -> Setup {
  claim if succeeds {
    identical(result.properties, properties)
      and result.sources.size == sources.size
      and every i, source in sources { is_as_given(result.sources[i], source) }
  }

  claim if succeeds {
    every source in sources { not is_too_vague(source.makeup) }
  }

  claim if succeeds {
    every i, source in sources {
      if is_in_order(source.makeup, properties) {
        identical(result.sources[i].makeup, source.makeup)
      }
    }
  }

  check_distinct(properties.map(property => property.name))
  check_distinct(sources.map(source => source.name))
  for property in properties {
    if not is_sound(property.target) or not is_sound(property.possible) {
      fail Problem.bad_range(property.name)
    }
  }

  Setup { properties, sources: sources.map(source => checked_source(source, properties)) }
}

pub fn Setup.find_source(self, name: Str) -> Size {
  claim fails == not @has_source(name)
  claim if succeeds { result < @sources.size and @sources[result].name == name }

  @sources.find_where(source => source.name == name) else fail Problem.unknown_source(name)
}

pub spec fn Setup.has_source(self, name: Str) -> Bool {
  any source in @sources { source.name == name }
}

// Returns one property's expected level in each source.
pub fn Setup.expected_levels(self, property: Int) -> List<Level> {
  @sources.map(source => source.makeup[property])
}

// Whether each reading is of a different known property, with numbers that can be used.
pub spec fn Setup.can_use(self, readings: [Level]) -> Bool {
  readings.all_distinct(reading => reading.property) and every reading in readings {
    (any property in @properties { property.name == reading.property })
      and reading.value.abs() <= 1e30
      and 1.0 / 1e30 <= reading.uncertainty <= 1e30
  }
}

pub fn Setup.check_readings(self, readings: [Level]) {
  claim succeeds == @can_use(readings)

  check_levels(readings, @properties, "the assay", reading_uncertainties)
}

fn check_distinct(names: [Text]) {
  claim succeeds == names.all_distinct(name => name)

  var seen = Set<Text>()
  for done, name in names {
    invariant every each in seen {
      any i in 0..done { names[i] == each }
    }

    if seen.has(name) { fail Problem.repeated_name(name) }
    seen.add(name)
  }
}

fn is_sound(range: Range) -> Bool {
  (is_usable(range.low) or range.low == -F64.infinity())
    and (is_usable(range.high) or range.high == F64.infinity())
    and range.low <= range.high
}

// Returns the source with its makeup in the order of the properties.
fn checked_source(source: Source, properties: [Property]) -> Source {
  claim if succeeds {
    is_as_given(result, source)
      and is_in_order(result.makeup, properties)
      and 0.0 <= result.drift <= 1.0
      and is_share(result.share)
      and not is_too_vague(source.makeup)
  }

  if source.stock < 0 { fail Problem.negative_amount(source.stock) }
  if not is_usable(source.cost) {
    fail Problem.bad_number("the cost of {source.name}", source.cost)
  }

  check_drift(source.name, source.drift)
  check_share(source.name, source.share)
  Source { ..source, makeup: checked_makeup(source.name, source.makeup, properties) }
}

// Returns a source's expected levels in the order of the properties.
pub fn checked_makeup(source: Str, levels: [Level], properties: [Property]) -> List<Level> {
  claim succeeds == is_makeup(levels, properties)
  claim if succeeds { is_in_order(result, properties) and is_from(result, levels) }

  check_levels(levels, properties, source, expected_uncertainties)
  properties.map(property => {
    level = levels.first_where(each => each.property == property.name)
      else fail Problem.missing_level(source, property.name)

    if not property.possible.has(level.value) {
      fail Problem.impossible_level(source, property.name)
    }

    level
  })
}

// Whether there's just one level of each property, which is possible and can be used.
pub spec fn is_makeup(levels: [Level], properties: [Property]) -> Bool {
  levels.all_distinct(level => level.property)
    and (every level in levels {
      (any property in properties { property.name == level.property })
        and level.value.abs() <= 1e30
        and 0.0 <= level.uncertainty <= 1e12
    })
    and every property in properties {
      any level in levels {
        level.property == property.name
          and property.possible.low <= level.value <= property.possible.high
      }
    }
}

pub fn check_not_too_vague(source: Str, makeup: [Level]) {
  claim fails == is_too_vague(makeup)

  check_uncertainties(makeup, source, expected_uncertainties)
}

pub spec fn is_too_vague(makeup: [Level]) -> Bool {
  any level in makeup { level.uncertainty > 1e12 }
}

pub fn check_drift(source: Str, drift: F64) {
  claim succeeds == (0.0 <= drift <= 1.0)

  if not (0.0 <= drift <= 1.0) { fail Problem.bad_number("the drift of {source}", drift) }
}

pub fn check_share(source: Str, share: Range) {
  claim succeeds == is_share(share)

  if not is_sound(share)
      or [share.low, share.high].any(end => end.is_finite() and not (0.0 <= end <= 1.0)) {
    fail Problem.bad_share(source)
  }
}

// Whether each end is left out or is from 0 to 1, and they're in order.
pub spec fn is_share(share: Range) -> Bool {
  (share.low == -F64.infinity() or 0.0 <= share.low <= 1.0)
    and (share.high == F64.infinity() or 0.0 <= share.high <= 1.0)
    and share.low <= share.high
}

// `owner` says whose levels they are, for a failure's message.
fn check_levels(levels: [Level], properties: [Property], owner: Str, uncertainties: Range) {
  check_distinct(levels.map(level => level.property))
  for level in levels {
    if not properties.any(property => property.name == level.property) {
      fail Problem.unknown_property(level.property)
    }

    if not is_usable(level.value) {
      fail Problem.bad_number("the {level.property} of {owner}", level.value)
    }

    if not is_usable(level.uncertainty) or level.uncertainty < 0.0 {
      fail bad_uncertainty(level, owner)
    }
  }

  check_uncertainties(levels, owner, uncertainties)
}

// This refuses only one that's past a limit, so it lets a NaN through.
fn check_uncertainties(levels: [Level], owner: Str, limits: Range) {
  for level in levels {
    if level.uncertainty < limits.low or level.uncertainty > limits.high {
      fail bad_uncertainty(level, owner)
    }
  }
}

fn bad_uncertainty(level: Level, owner: Str) -> Problem {
  :bad_number("the uncertainty in the {level.property} of {owner}", level.uncertainty)
}
