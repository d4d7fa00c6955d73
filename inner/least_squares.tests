import random

test "one equation pulls its unknown halfway from 0" {
  var fit = Fit(2)
  fit.add([0.0, 1.0], 6.0)
  solution = fit.solve()
  expect solution[0] == 0.0 and solution[1].is_near(3.0, 1e-12)
  expect fit.variance_of([1.0, 0.0]) == 1.0 and fit.variance_of([0.0, 1.0]).is_near(0.5, 1e-12)
}

test "a precise sum says nothing about a difference" {
  var fit = Fit(2)
  fit.add([1e9, 1e9], 4e9)
  expect fit.solve().all(x => x.is_near(2.0, 1e-9))
  expect fit.variance_of([1.0, 1.0]).is_near(1e-18, 1e-21)
  expect fit.variance_of([1.0, -1.0]).is_near(2.0, 1e-9)
}

fn expect_the_least_error(edit rng: random.Rng, count: Size, equation_count: Size) {
  ranges = List.filled_by(count, _ => Range { low: -F64(rng.below(3)), high: F64(rng.below(3)) })
  equations = List.filled_by(equation_count, _ => {
    (List.filled_by(count, _ => 5.0 * rng.normal()), 20.0 * rng.normal())
  })

  var fit = Fit(count)
  for (coefficients, value) in equations { fit.add(coefficients, value) }

  // Leaps leave little for the single steps to do, unless they're cut short.
  solution = fit.solve_within(ranges, most_leaps: each(0, 1, 2, 30))

  // The error is convex, so a point that's best in each direction is best of all.
  var slopes = copy solution
  for (coefficients, value) in equations {
    var error = -value
    for i in 0..count { error += coefficients[i] * solution[i] }
    for i in 0..count { slopes[i] += coefficients[i] * error }
  }

  for i, range in ranges {
    expect range.has(solution[i])
    expect slopes[i] < 1e-6 or solution[i] == range.low
    expect slopes[i] > -1e-6 or solution[i] == range.high
  }
}

test "no unknown could move within its range and lower the error" (seed: u32) {
  var rng = random.new(seed)
  count = rng.between(1, 6)
  equation_count = rng.below(6)
  expect_the_least_error(edit rng, count, equation_count)
}

test "retiring unknowns changes no answer about the others" (seed: u32) {
  var rng = random.new(seed)
  ranges = List.filled_by(12, _ => Range { low: -F64(rng.below(3)), high: F64(rng.below(3)) })

  most_leaps = each(0, 1, 2, 30)

  // `whole` has every unknown throughout, and `current` says which of them `fit` has.
  var whole = Fit(12), fit = Fit(0), current = List<Int>()
  for newest in 0..12 {
    current.push(newest)
    fit.grow_to(current.size)
    var coefficients = List.filled(12, 0.0)
    for i in current { coefficients[i] = F64(rng.below(3)) * rng.normal() }
    value = 3.0 * rng.normal()
    whole.add(coefficients, value)
    fit.add(current.map(i => coefficients[i]), value)
    while not current.is_empty() and rng.chance(0.4) {
      position = rng.below(current.size)
      fit.retire(position, ranges[current.remove(position)])
    }

    expected = whole.solve_within(ranges)
    solution = fit.solve_within(current.map(i => ranges[i]), most_leaps)
    expect solution.size == current.size
    for position, i in current { expect solution[position].is_near(expected[i], 1e-7) }

    var weights = List.filled(12, 0.0)
    for i in current { weights[i] = rng.normal() }
    expect fit.variance_of(current.map(i => weights[i])).is_near(whole.variance_of(weights), 1e-9)
  }
}

// Work that grows with the square of the unknowns runs past a test's limit on steps.
test "thousands of unknowns are solved in good time, however many end on each limit" {
  var rng = random.new(1)
  range = each(Range { low: 0.0 }, Range { high: 0.1 }, Range { low: -0.5, high: 0.5 })

  var fit = Fit(5)
  for _ in 0..10_000 {
    fit.add(List.filled_by(5, _ => 10.0 * rng.float()), 10.0 * rng.normal())
    fit.retire(rng.below(5), range)
    fit.grow_to(5)
  }

  expect fit.solve_within(List.filled(5, range)).all(value => range.has(value))
}

test "no unknown of a hundred could move within its range and lower the error" (seed: u32) {
  var rng = random.new(seed)
  equation_count = rng.below(150)
  expect_the_least_error(edit rng, 100, equation_count)
}

// Such a fit comes of vague expected levels. Its leaps would hide a fault in the single steps.
test "single steps find what leaps do, in ranges that are far less than 1" (seed: u32) {
  var rng = random.new(seed), fit = Fit(5)
  for _ in 0..10 {
    fit.add(List.filled_by(5, _ => 1e12 * rng.float()), rng.normal())
  }

  ranges = List.filled_by(5, _ => Range { low: -1e-12 * rng.float(), high: 1e-12 * rng.float() })
  stepped = fit.solve_within(ranges, most_leaps: 0)
  for i, value in fit.solve_within(ranges) { expect value.is_near(stepped[i], 1e-20) }
}

test "a step fades what's known of its own unknown, and of no other" {
  var fit = Fit(2)
  fit.add([1.0, 1.0], 6.0)
  fit.step(0, 0.6, Range {})

  // Both were 2, with a variance of 2/3 and a covariance of -1/3. The first is now last.
  solution = fit.solve()
  expect solution[0].is_near(2.0, 1e-12) and solution[1].is_near(0.8 * 2.0, 1e-12)
  covariances = fit.covariances_with([0.0, 1.0])
  expect covariances[0].is_near(0.8 * -1.0 / 3.0, 1e-12)
  expect covariances[1].is_near(0.64 * 2.0 / 3.0 + 0.36, 1e-12)
  expect fit.variance_of([1.0, 0.0]).is_near(2.0 / 3.0, 1e-12)
}

test "a step starts from within the range that its unknown had" {
  var fit = Fit(1)
  fit.add([1.0], 6.0)
  fit.step(0, 0.6, Range { high: 1.0 })
  expect fit.solve_within([Range {}])[0].is_near(0.8, 1e-12)
}

test "the better an unknown is known, the smaller a step it notices" {
  var fit = Fit(2)
  fit.add([1e9, 0.0], 0.0)
  expect fit.would_notice(0, 1e-12) and not fit.would_notice(1, 1e-12)
  expect fit.would_notice(1, 1e-7) and not fit.would_notice(0, each(0.0, 5e-324))
}

// Returns a fit whose unknowns have stepped or been replaced in each round, with equations that
// take many of them out of this range.
fn stepped_fit(edit rng: random.Rng, rounds: Int, drifts: [F64], range: Range) -> Fit {
  var fit = Fit(4)
  for _ in 0..rounds {
    fit.add(List.filled_by(4, _ => F64(rng.below(3)) * rng.float()), 5.0 * rng.normal())
    for _ in 0..3 {
      fit.step(rng.below(4), drifts[rng.below(drifts.size)], range)
    }

    if rng.chance(0.1) {
      fit.retire(rng.below(4), range)
      fit.grow_to(4)
    }
  }

  fit
}

fn expect_the_same_from_inside(seed: Int, width: F64 = 1.0) {
  var rng = random.new(seed)
  range = Range { low: -F64(rng.below(3)), high: [0.0, width, F64.infinity()][rng.below(3)] }
  rounds = rng.between(1, 12)
  fit = stepped_fit(edit rng, rounds, [0.01, 0.3, 0.9, 1.0], range)
  inside = fit.solve_from_inside(List.filled(4 + fit.retired.size, range)) else panic("it gave up")
  for i, value in (Fit { ..fit, has_steps: false }).solve_within(List.filled(4, range)) {
    expect inside[i].is_near(value, 1e-8)
  }
}

test "the search from inside finds what the active set method does" (seed: u32) {
  expect_the_same_from_inside(seed, width: each(0.01, 1.0))
}

test "the search from inside copes with a range that has no inside" {
  expect_the_same_from_inside(655_371)
}

test "the search from inside doesn't go round in circles" {
  expect_the_same_from_inside(each(118, 21_694))
}

// The active set method runs past a test's time limit.
test "thousands of small steps are solved in good time, however many end on each limit" {
  var rng = random.new(1)
  range = each(Range { low: 0.0 }, Range { low: -0.05, high: 0.05 })
  fit = stepped_fit(edit rng, 2000, [1e-7, 1e-5, 1e-3], range)
  expect fit.solve_within(List.filled(4, range)).all(value => range.has(value))
}
