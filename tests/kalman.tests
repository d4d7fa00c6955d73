// A textbook Kalman filter for one property, which keeps the whole covariance matrix.
import blend { Level }

pub data Kalman { means: List<F64>, covariance: List<List<F64>> }

pub fn Kalman.new(expected: [Level]) -> Kalman {
  var covariance = List.filled(expected.size, List.filled(expected.size, 0.0))
  for i, level in expected { covariance[i][i] = level.uncertainty.powi(2) }
  Kalman { means: expected.map(level => level.value), covariance }
}

pub fn Kalman.measure(edit self, contents: [Int], reading: Level) {
  row = fractions(contents)
  gains = @covariance.map(line => dot(line, row))
  variance = dot(gains, row) + reading.uncertainty.powi(2)
  error = reading.value - dot(row, @means)
  for i in 0..row.size {
    @means[i] += gains[i] * error / variance
    for j in 0..row.size { @covariance[i][j] -= gains[i] * gains[j] / variance }
  }
}

pub fn Kalman.mean_of(self, shares: [F64]) -> F64 { dot(shares, @means) }

pub fn Kalman.variance_of(self, shares: [F64]) -> F64 {
  dot(shares, @covariance.map(line => dot(line, shares)))
}

pub fn fractions(contents: [Int]) -> List<F64> {
  contents.map(amount => F64(amount) / F64(contents.sum()))
}

fn dot(a: [F64], b: [F64]) -> F64 {
  var sum = 0.0
  for i in 0..a.size { sum += a[i] * b[i] }
  sum
}
