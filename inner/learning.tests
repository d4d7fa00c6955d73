import random
import ../tests/kit/kalman { Kalman, fractions }

const any_fat = Property { name: "fat", target: Range {}, possible: Range {} }

fn fat(value: F64, uncertainty: F64) -> Level { Level("fat", value, uncertainty) }

fn sample(contents: [Int], value: F64, uncertainty: F64) -> Sample {
  Sample { contents, readings: [fat(value, uncertainty)] }
}

test "the less certain source takes more of a surprise" {
  estimate = Estimate(any_fat, [fat(10.0, 1.0), fat(20.0, 2.0)], [sample([5, 5], 16.0, 1e-6)])
  expect estimate.values[0].is_near(10.4, 1e-9) and estimate.values[1].is_near(21.6, 1e-9)
  expect estimate.uncertainty_of([0.5, 0.5]) < 2e-6 and estimate.level_in(0).uncertainty > 0.8
}

test "a source that's known exactly isn't revised" {
  estimate = Estimate(any_fat, [fat(0.0, 0.0), fat(20.0, 2.0)], [sample([5, 5], 11.0, 1e-6)])
  expect estimate.level_in(0) == fat(0.0, 0.0) and estimate.values[1].is_near(22.0, 1e-9)
}

test "a reading of another property teaches nothing" {
  other = Sample { contents: [5], readings: [Level("salt", 3.0, 0.1)] }
  expect Estimate(any_fat, [fat(10.0, 1.0)], [other]).level_in(0) == fat(10.0, 1.0)
}

test "what one source can't possibly explain goes to the others" {
  expected = [fat(1.0, 2.0), fat(20.0, 1.0)]
  samples = [sample([5, 5], 8.0, 1e-6)]
  expect Estimate(any_fat, expected, samples).values[0].is_near(-3.0, 1e-6)

  estimate = Estimate(Property { ..any_fat, possible: Range { low: 0.0 } }, expected, samples)
  expect estimate.values[0] == 0.0 and estimate.values[1].is_near(16.0, 1e-6)
}

test "what one source can't possibly explain goes to the others, at an upper limit too" {
  percent = Property { ..any_fat, possible: Range { low: 0.0, high: 100.0 } }
  estimate = Estimate(percent, [fat(99.0, 2.0), fat(80.0, 1.0)], [sample([5, 5], 92.0, 1e-6)])
  expect estimate.values[0] == 100.0 and estimate.values[1].is_near(84.0, 1e-6)
}

// Returns how unlikely these levels are, as a sum of squared standard deviations.
fn unlikeliness(values: [F64], expected: [Level], samples: [Sample]) -> F64 {
  var sum = 0.0
  for i, level in expected {
    sum += ((values[i] - level.value) / level.uncertainty).powi(2)
  }

  for Sample { contents, readings } in samples {
    var mixed = 0.0
    for i, amount in contents { mixed += values[i] * F64(amount) / F64(contents.sum()) }
    sum += ((mixed - readings[0].value) / readings[0].uncertainty).powi(2)
  }

  sum
}

// The sum is convex, so levels that no small step improves are the best of all.
test "no possible levels are likelier than the estimates" (seed: u32) {
  var rng = random.new(seed)
  (count, low) = (rng.between(1, 6), F64(rng.between(-15, 5)))
  possible = Range { low, high: low + 10.0 }
  expected = List.filled_by(count, _ => fat(low + 10.0 * rng.float(), 0.5 + 3.0 * rng.float()))

  // Half of the readings are outside the range, so levels are often held at each limit.
  samples = List.filled_by(rng.between(1, 5), _ => {
    var contents = List.filled_by(count, _ => rng.below(2) * rng.below(100))
    contents[rng.below(count)] += 1
    sample(contents, low - 5.0 + 20.0 * rng.float(), 0.1 + rng.float())
  })

  values = Estimate(Property { ..any_fat, possible }, expected, samples).values
  least = unlikeliness(values, expected, samples)
  for i, value in values {
    expect possible.low <= value <= possible.high

    // A target may share a limit, so a level that's held at one has to be exactly on it.
    for limit in [possible.low, possible.high] {
      expect value == limit or not value.is_near(limit, 1e-12)
    }

    for step in [-1e-4, 1e-4] {
      var moved = copy values
      moved[i] = (value + step).clamp(possible.low, possible.high)
      expect unlikeliness(moved, expected, samples) >= least - 1e-9
    }
  }
}

// Each source is also sampled alone, so the assays settle every level.
test "once the expected levels are vague, it doesn't matter how vague" (seed: u32) {
  var rng = random.new(seed)
  count = rng.between(2, 6)
  property = Property { ..any_fat, possible: Range { low: 0.0, high: 10.0 } }
  values = List.filled_by(count, _ => F64(rng.between(0, 10)))
  var samples = List<Sample>()
  for source in 0..count {
    alone = List.filled_by(count, i => if i == source { 1 } else { 0 })
    samples.push(sample(alone, 10.0 * rng.float(), 3.0))
    samples.push(sample(values.map(_ => rng.between(1, 100)), 10.0 * rng.float(), 0.1))
  }

  vague = Estimate(property, values.map(value => fat(value, 1e5)), samples)
  for uncertainty in [1e9, 1e12, 1e30] {
    vaguer = Estimate(property, values.map(value => fat(value, uncertainty)), samples)
    for i in 0..count {
      expect vaguer.values[i].is_near(vague.values[i], 1e-6)
      expect vaguer.level_in(i).uncertainty.is_near(vague.level_in(i).uncertainty, 1e-6)
    }
  }
}

test "estimates and their uncertainties agree with a Kalman filter" (seed: u32) {
  var rng = random.new(seed)
  count = rng.between(1, 6)
  expected = List.filled_by(count, _ => fat(50.0 * rng.float(), F64(rng.below(4))))
  var model = Kalman(expected)

  var samples = List<Sample>()
  for _ in 0..rng.below(6) {
    var contents = List.filled_by(count, _ => rng.below(2) * rng.below(100))
    contents[rng.below(count)] += 1
    samples.push(sample(contents, 50.0 * rng.float(), 0.05 + rng.float()))
  }

  for each in reverse samples { model.measure(each.contents, each.readings[0]) }

  estimate = Estimate(any_fat, expected, samples)
  for i in 0..count {
    level = estimate.level_in(i)
    expect level.value.is_near(model.means[i], 1e-7)
    expect level.uncertainty.is_near(model.covariance[i][i].sqrt(), 1e-7)
  }

  mix = List.filled_by(count, _ => rng.float())
  expect estimate.uncertainty_of(mix).is_near(model.variance_of(mix).sqrt(), 1e-7)
  for i, slope in estimate.uncertainty_slopes(mix) {
    covariance = weighted_sum(model.covariance[i], mix)
    expect (slope * estimate.uncertainty_of(mix)).is_near(covariance, 1e-7)
  }
}

test "a mix that's known exactly has no slope" {
  estimate = Estimate(any_fat, [fat(10.0, 0.0), fat(20.0, 2.0)], [])
  expect estimate.uncertainty_slopes([1.0, 0.0]) == [0.0, 0.0]
  expect estimate.uncertainty_slopes([0.5, 0.5]) == [0.0, 2.0]
}

// The filter's own arithmetic needs some doubt in a reading, but far less than the tolerance.
test "readings that are all but exact agree with a filter, however they're repeated" (seed: u32) {
  var rng = random.new(seed)
  count = rng.between(2, 6)
  expected = List.filled_by(count, _ => fat(10.0 + 40.0 * rng.float(), 0.5 + rng.float()))
  uncertainty = each(1e-6, 1e-8, 1e-10, 1e-15, 1e-20, 1e-30)
  disagreement = each(0.0, 0.1)

  // Each mix has one source more than the last, so only its own readings can contradict it.
  var model = Kalman(expected), samples = List<Sample>(), contents = List.filled(count, 0)
  for source in 0..count {
    contents[source] = rng.between(50, 100)
    level = model.mean_of(fractions(contents)) + 0.3 * rng.normal()
    samples.push(sample(contents, level + 0.3 * rng.normal(), 0.3))
    model.measure(contents, samples[samples.size - 1].readings[0])
    for _ in 0..rng.below(2) * rng.between(1, 3) {
      value = level + disagreement * rng.float()
      samples.push(sample(contents, value, uncertainty))
      model.measure(contents, fat(value, 1e-5))
    }
  }

  rng.shuffle(edit samples)
  estimate = Estimate(any_fat, expected, samples)
  for i in 0..count {
    level = estimate.level_in(i)
    expect level.value.is_near(model.means[i], 1e-3)
    expect level.uncertainty.is_near(model.covariance[i][i].sqrt(), 1e-3)
  }
}
