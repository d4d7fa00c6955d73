// Least squares, one equation at a time.
//
// The equations are folded into an upper triangular system by Givens rotations. That never squares
// a coefficient, so it stays accurate when some equations are far more precise than others.
import ./setup { Range }

// Each row has a coefficient for every unknown, and then its right-hand side.
pub type Fit { rows: List<List<F64>> }

// Starts with the equation "x = 0" for each unknown, so that there's always one best solution.
pub fn Fit.new(unknowns: Size) -> Fit {
  var fit = Fit { rows: [] }
  fit.grow_to(unknowns)
  fit
}

// Adds unknowns at the end, each with the equation "x = 0".
pub fn Fit.grow_to(edit self, unknowns: Size) {
  first = @rows.size
  for edit row in @rows {
    value = row.remove(first)
    row.grow_to(unknowns, 0.0)
    row.push(value)
  }

  @rows.grow_to(unknowns, List.filled(unknowns + 1, 0.0))
  for i in first..unknowns { @rows[i][i] = 1.0 }
}

// Adds an equation, which has been scaled so that its error has a standard deviation of 1.
pub fn Fit.add(edit self, coefficients: [F64], value: F64) {
  require coefficients.size == @rows.size

  var equation = copy coefficients
  equation.push(value)
  for i in 0..@rows.size {
    if equation[i] == 0.0 { continue }

    edit row = @rows[i]
    length = row[i].hypot(equation[i])
    (cosine, sine) = (row[i] / length, equation[i] / length)
    for j in i..row.size {
      (kept, left) = (row[j], equation[j])
      row[j] = cosine * kept + sine * left
      equation[j] = cosine * left - sine * kept
    }
  }
}

// Returns the unknowns that give the least sum of squared errors.
pub fn Fit.solve(self) -> List<F64> {
  count = @rows.size
  var solution = List.filled(count, 0.0)
  for i, row in reverse @rows {
    var rest = row[count]
    for j in i + 1..count { rest -= row[j] * solution[j] }
    solution[i] = rest / row[i]
  }

  solution
}

// Returns the best solution that has each unknown within its range, by an active set method. Every
// range has to include 0.
pub fn Fit.solve_within(self, ranges: [Range]) -> List<F64> {
  require ranges.size == @rows.size

  var point = List.filled(ranges.size, 0.0), held = List<Int>()

  // Each release lowers the error, so only rounding could keep this going as far as the limit.
  for _ in 0..10 * ranges.size {
    goal = @solve_holding(held, point)
    outside = List.filled_by(goal.size, i => i).filter(i => not ranges[i].has(goal[i]))
    reaches = outside.map(i => (ranges[i].nearest(goal[i]) - point[i]) / (goal[i] - point[i]))
    if reaches.find_min_by(reach => reach) is some(first) {
      for i, edit value in point {
        value = ranges[i].nearest(value + reaches[first] * (goal[i] - value))
      }

      blocked = outside[first]
      point[blocked] = ranges[blocked].nearest(goal[blocked])
      held.push(blocked)
    } else {
      point = goal
      freed = @find_releasable(held, point, ranges) else break
      held.retain(i => i != freed)
    }
  }

  point
}

// Returns the best solution that leaves the held unknowns where they are in `point`.
fn Fit.solve_holding(self, held: [Int], point: [F64]) -> List<F64> {
  count = @rows.size
  var rest = Fit { rows: List.filled(count, List.filled(count + 1, 0.0)) }
  for i in held { (rest.rows[i][i], rest.rows[i][count]) = (1.0, point[i]) }
  for row in @rows {
    var coefficients = copy row[..count], value = row[count]
    for i in held { value -= replace(edit coefficients[i], 0.0) * point[i] }
    rest.add(coefficients, value)
  }

  rest.solve()
}

// Returns a held unknown that would move back into its range if it were let go.
fn Fit.find_releasable(self, held: [Int], point: [F64], ranges: [Range]) -> Int? {
  held.first_where(i => {
    freed = @solve_holding(held.filter(other => other != i), point)[i]
    not ranges[i].nearest(freed).is_near(point[i], 1e-9)
  })
}

// Returns the variance of a weighted sum of the unknowns.
pub fn Fit.variance_of(self, weights: [F64]) -> F64 {
  require weights.size == @rows.size

  var rest = copy weights, variance = 0.0
  for i, row in @rows {
    if rest[i] == 0.0 { continue }

    part = rest[i] / row[i]
    variance += part * part
    for j in i + 1..rest.size { rest[j] -= row[j] * part }
  }

  variance
}
