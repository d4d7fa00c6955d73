// Least squares, one equation at a time.
//
// The equations are folded into an upper triangular system by Givens rotations. That never squares
// a coefficient, so it stays accurate when some equations are far more precise than others.

// Each row has a coefficient for every unknown, and then its right-hand side.
pub type Fit { rows: List<List<F64>> }

// Starts with the equation "x = 0" for each unknown, so that there's always one best solution.
pub fn Fit.new(unknowns: Size) -> Fit {
  var rows = List.filled(unknowns, List.filled(unknowns + 1, 0.0))
  for i in 0..unknowns { rows[i][i] = 1.0 }
  Fit { rows }
}

// Adds an equation, which has been scaled so that its error has a standard deviation of 1.
pub fn Fit.add(edit self, coefficients: [F64], value: F64) {
  require coefficients.size == @rows.size

  var equation = copy coefficients
  equation.push(value)
  for i in 0..@rows.size {
    if equation[i] == 0.0 { continue }

    edit row = @rows[i]
    length = row[i].hypot(equation[i])
    (cosine, sine) = (row[i] / length, equation[i] / length)
    for j in i..row.size {
      (kept, left) = (row[j], equation[j])
      row[j] = cosine * kept + sine * left
      equation[j] = cosine * left - sine * kept
    }
  }
}

// Returns the unknowns that give the least sum of squared errors.
pub fn Fit.solve(self) -> List<F64> {
  count = @rows.size
  var solution = List.filled(count, 0.0)
  for i, row in reverse @rows {
    var rest = row[count]
    for j in i + 1..count { rest -= row[j] * solution[j] }
    solution[i] = rest / row[i]
  }

  solution
}

// Returns the variance of a weighted sum of the unknowns.
pub fn Fit.variance_of(self, weights: [F64]) -> F64 {
  require weights.size == @rows.size

  var rest = copy weights, variance = 0.0
  for i, row in @rows {
    if rest[i] == 0.0 { continue }

    part = rest[i] / row[i]
    variance += part * part
    for j in i + 1..rest.size { rest[j] -= row[j] * part }
  }

  variance
}
