// A textbook Kalman filter for one property, which keeps the whole covariance matrix.
import blend { Level, Range }

pub data Kalman { means: List<F64>, covariance: List<List<F64>> }

pub fn Kalman.new(expected: [Level]) -> Kalman {
  var covariance = List.filled(expected.size, List.filled(expected.size, 0.0))
  for i, level in expected { covariance[i][i] = level.uncertainty.powi(2) }
  Kalman { means: expected.map(level => level.value), covariance }
}

pub fn Kalman.measure(edit self, contents: [Int], reading: Level) {
  row = fractions(contents)
  gains = @covariance.map(line => dot(line, row))
  variance = dot(gains, row) + reading.uncertainty.powi(2)
  error = reading.value - dot(row, @means)
  for i in 0..row.size {
    @means[i] += gains[i] * error / variance
    for j in 0..row.size { @covariance[i][j] -= gains[i] * gains[j] / variance }
  }
}

// Adds a level that has no link to the others, and returns its position.
pub fn Kalman.add(edit self, expected: Level) -> Int {
  for edit line in @covariance { line.push(0.0) }
  @covariance.push(List.filled(@means.size, 0.0) + [expected.uncertainty.powi(2)])
  @means.push(expected.value)
  @means.size - 1
}

// Adds the level that another one drifts to, and returns its position.
pub fn Kalman.add_drifted(edit self, from: Int, expected: Level, drift: F64) -> Int {
  kept = (1.0 - drift * drift).sqrt()
  value = expected.value + kept * (@means[from] - expected.value)
  to = @add(Level { ..expected, value, uncertainty: drift * expected.uncertainty })
  for i in 0..to {
    @covariance[i][to] = kept * @covariance[i][from]
    @covariance[to][i] = kept * @covariance[from][i]
  }

  @covariance[to][to] += kept * kept * @covariance[from][from]
  to
}

// Returns the likeliest levels that are within their ranges, by Hildreth's method. Each level in
// turn is pushed just hard enough to keep it in range, which moves those that it's linked to.
pub fn Kalman.likeliest_within(self, ranges: [Range]) -> List<F64> {
  var levels = copy @means, pushes = List.filled(ranges.size, 0.0)
  loop {
    var largest_move = 0.0
    for i, range in ranges {
      variance = @covariance[i][i]
      if variance == 0.0 { continue }

      unpushed = levels[i] - pushes[i] * variance
      push = (unpushed.clamp(range.low, range.high) - unpushed) / variance
      change = push - replace(edit pushes[i], push)
      if change == 0.0 { continue }

      for j, edit level in levels { level += change * @covariance[i][j] }
      largest_move = max(largest_move, (change * variance).abs())
    }

    if largest_move < 1e-11 { return levels }
  }
}

pub fn Kalman.mean_of(self, mix: [F64]) -> F64 { dot(mix, @means) }

pub fn Kalman.variance_of(self, mix: [F64]) -> F64 {
  dot(mix, @covariance.map(line => dot(line, mix)))
}

pub fn fractions(contents: [Int]) -> List<F64> {
  contents.map(amount => F64(amount) / F64(contents.sum()))
}

// Expects the package's levels to be a model's, apart from rounding error.
pub fn expect_near(actual: [Level], expected: [Level]) {
  expect actual.size == expected.size
  for i, level in actual {
    expect level.property == expected[i].property
    expect level.value.is_near(expected[i].value, 1e-6)
    expect level.uncertainty.is_near(expected[i].uncertainty, 1e-6)
  }
}

fn dot(a: [F64], b: [F64]) -> F64 {
  var sum = 0.0
  for i in 0..a.size { sum += a[i] * b[i] }
  sum
}
