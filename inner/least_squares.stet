// Least squares, one equation at a time.
//
// The equations are folded into an upper triangular system by Givens rotations. That never squares
// a coefficient, so it stays accurate when some equations are far more precise than others.
import ./chain { Chain, Link }
import ./interior { guess_within }
import ./setup { Range }

// Each row has a coefficient for every unknown that isn't retired, and then its right-hand side.
// The retired ones are shared, since every batch of a series has a copy of the fit.
pub type Fit {
  rows: List<List<F64>>,
  retired: List<Frozen<Retired>> = [],
  pub readonly has_steps: Bool = false,
}

// An unknown that was taken out of a fit, with the one row that still had it. Its position and its
// row are as they were at that time, and the unknowns that were left may have been added to since.
data Retired { position: Size, row: List<F64>, range: Range }

// How fast the error grows with one unknown, and the size of the terms that add up to that.
data Slope { sum: F64 = 0.0, magnitude: F64 = 0.0 }

// Which way an unknown is drawn, relative to its range. It's unsure if rounding could hide that.
type Pull = inward | outward | unsure

// Starts with the equation "x = 0" for each unknown, so that there's always one best solution.
pub fn Fit.new(unknowns: Size) -> Fit {
  var fit = Fit { rows: [] }
  fit.grow_to(unknowns)
  fit
}

// Adds unknowns at the end, each with the equation "x = 0".
pub fn Fit.grow_to(edit self, unknowns: Size) {
  first = @rows.size
  @widen_to(unknowns)
  for i in first..unknowns { @rows[i][i] = 1.0 }
}

// Adds unknowns at the end, with no equations.
fn Fit.widen_to(edit self, unknowns: Size) {
  for edit row in @rows {
    value = row.remove(row.size - 1)
    row.grow_to(unknowns, 0.0)
    row.push(value)
  }

  @rows.grow_to(unknowns, List.filled(unknowns + 1, 0.0))
}

// Adds an equation, which has been scaled so that its error has a standard deviation of 1.
pub fn Fit.add(edit self, coefficients: [F64], value: F64) {
  require coefficients.size == @rows.size

  var equation = copy coefficients
  equation.push(value)
  for i, edit row in @rows {
    if equation[i] != 0.0 { rotate(edit row[i..], edit equation[i..], 0) }
  }
}

// Mixes two equations so that the second no longer has one of the unknowns.
fn rotate(edit row: [F64], edit equation: [F64], unknown: Size) {
  require row.size == equation.size

  length = row[unknown].hypot(equation[unknown])
  (cosine, sine) = (row[unknown] / length, equation[unknown] / length)
  for j in 0..row.size {
    (kept, left) = (row[j], equation[j])
    row[j] = cosine * kept + sine * left
    equation[j] = cosine * left - sine * kept
  }
}

// Takes out an unknown that no later equation will have, without changing any answer about the
// others. It still has to be within this range, since what it can't explain falls to them.
pub fn Fit.retire(edit self, position: Size, range: Range) {
  row = @eliminate(position)
  @retired.push(Frozen.of(Retired { position, row, range }))
}

// Retires an unknown, and adds one at the end that's a random step from it. The step has a standard
// deviation of `drift`, and starts near enough to 0 that a variance of 1 would stay 1.
pub fn Fit.step(edit self, position: Size, drift: F64, range: Range) {
  count = @rows.size
  var coefficients = List.filled(count + 1, 0.0)
  coefficients[position] = -((1.0 - drift) * (1.0 + drift)).sqrt() / drift
  coefficients[count] = 1.0 / drift
  @widen_to(count + 1)
  @add(coefficients, 0.0)
  @retire(position, range)
  @has_steps = true
}

// Whether a step would add more than rounding error to any variance. A smaller one mustn't be
// taken, since its equation would swamp the others, or overflow.
pub fn Fit.would_notice(self, position: Size, drift: F64) -> Bool {
  var growth = 0.0
  for row in @rows { growth += (drift * row[position]).powi(2) }
  growth > F64.epsilon()
}

// Gathers an unknown into one row, and removes both. Returns that row.
fn Fit.eliminate(edit self, unknown: Size) -> List<F64> {
  var gathered = @rows.remove(unknown)

  // Going upward keeps the other rows triangular.
  for edit row in reverse @rows {
    if row[unknown] != 0.0 { rotate(edit gathered, edit row, unknown) }
    _ = row.remove(unknown)
  }

  gathered
}

// Puts a value in place of an unknown. Returns a row that says just that it has that value.
fn Fit.substitute(edit self, unknown: Size, value: F64) -> List<F64> {
  count = @rows.size
  for edit row in @rows {
    row[count] -= row[unknown] * value
    _ = row.remove(unknown)
  }

  spare = @rows.remove(unknown)
  @add(spare[..count - 1], spare[count - 1])

  var given = List.filled(count + 1, 0.0)
  (given[unknown], given[count]) = (1.0, value)
  given
}

// Returns the unknowns that give the least sum of squared errors.
pub fn Fit.solve(self) -> List<F64> {
  count = @rows.size
  var solution = List.filled(count, 0.0)
  for i, row in reverse @rows {
    var rest = row[count]
    for j in i + 1..count { rest -= row[j] * solution[j] }
    solution[i] = rest / row[i]
  }

  solution
}

// Returns the best solution that has each unknown within its range, by an active set method. Every
// range has to include 0. Its first rounds may leap, which holds and lets go many unknowns at once.
// That's only the fallback for a fit that has taken steps, as ./interior explains.
pub fn Fit.solve_within(self, current: [Range], most_leaps: Size = 30) -> List<F64> {
  require current.size == @rows.size

  // In `ranges`, `point` and `held`, the retired unknowns are numbered after the others.
  ranges = current + @retired.map(each => each.range)
  if @has_steps and @solve_from_inside(ranges) is some(found) { return copy found[..current.size] }

  var point = List.filled(ranges.size, 0.0), held = List<Int>()

  // Each release lowers the error, so only rounding could keep this going as far as the limit.
  for round in 0..most_leaps + 10 * ranges.size {
    goal = @solve_holding(held, point)
    outside = List.filled_by(goal.size, i => i).filter(i => not ranges[i].has(goal[i]))

    // Leaps nearly always find what to hold in a few rounds. They can go in circles, though, so the
    // single steps below have the last word.
    if round < most_leaps {
      pulls = @pulls(goal, ranges)
      kept = held.filter(i => pulls[i] != :inward)
      if not outside.is_empty() or kept.size < held.size {
        point = List.filled_by(goal.size, i => ranges[i].nearest(goal[i]))
        held = kept + outside
        continue
      }
    }

    reaches = outside.map(i => (ranges[i].nearest(goal[i]) - point[i]) / (goal[i] - point[i]))
    if reaches.find_min_by(reach => reach) is some(first) {
      for i, edit value in point {
        value = ranges[i].nearest(value + reaches[first] * (goal[i] - value))
      }

      blocked = outside[first]
      point[blocked] = ranges[blocked].nearest(goal[blocked])
      held.push(blocked)
    } else {
      point = goal
      freed = @find_releasable(held, point, ranges) else break
      held.retain(i => i != freed)
    }
  }

  point.truncate(current.size)
  point
}

// Returns the best solution within these ranges, unless rounding error misleads the search for it.
fn Fit.solve_from_inside(self, ranges: [Range]) -> List<F64>? {
  solution = @solve()
  best = solution + @solve_retired(@retired.map(each => each.row), solution)
  unknowns = List.filled_by(best.size, i => i)
  if unknowns.all(i => ranges[i].has(best[i])) { return best }

  // Only the choice of what to hold is kept. The rotations then check the guess, and sharpen it.
  guess = try guess_within(@chain(), best, ranges)
  exact = @solve_holding(guess.held, guess.point)
  if not unknowns.all(i => exact[i].is_near(guess.point[i], 1e-3 * guess.spreads[i])) {
    return none
  }

  unknowns.map(i => ranges[i].nearest(exact[i]))
}

// Returns the fit as a chain, in which the retired unknowns are numbered after the others.
fn Fit.chain(self) -> Chain {
  var links = List<Link>(), unknowns = List<Size>()
  count = @rows.size
  for i, row in reverse @rows {
    links.push(Link(i, 0, row[i..], unknowns))
    unknowns.insert(0, i)
  }

  // Going back in time, `unknowns` has those that the fit had then.
  for i, Retired { position, row, .. } in reverse @retired {
    unknowns.truncate(row.size - 2)
    links.push(Link(count + i, position, row, unknowns))
    unknowns.insert(position, count + i)
  }

  links.reverse()
  Chain { links }
}

// Returns the best solution that leaves the held unknowns where they are in `point`.
fn Fit.solve_holding(self, held: [Int], point: [F64]) -> List<F64> {
  count = @rows.size

  // Each retired unknown is taken out again in turn, since one that's held constrains the rest.
  var left = Fit(0), solving_rows = List<List<F64>>()
  held_set = Set.of(held)
  for i, Retired { position, row, .. } in @retired {
    left.widen_to(row.size - 1)
    left.add(row[..row.size - 1], row[row.size - 1])
    solving_rows.push(
      if held_set.has(count + i) {
        left.substitute(position, point[count + i])
      } else {
        left.eliminate(position)
      }
    )
  }

  left.widen_to(count)
  var rest = Fit(0)
  rest.widen_to(count)
  fixed = held.filter(i => i < count)
  for i in fixed { (rest.rows[i][i], rest.rows[i][count]) = (1.0, point[i]) }
  for row in @rows { rest.add_holding(row, fixed, point) }
  for row in left.rows { rest.add_holding(row, fixed, point) }

  solution = rest.solve()
  solution + @solve_retired(solving_rows, solution)
}

// Adds a row, with each held unknown replaced by its value in `point`.
fn Fit.add_holding(edit self, row: [F64], held: [Int], point: [F64]) {
  var coefficients = copy row[..@rows.size], value = row[@rows.size]
  for i in held { value -= replace(edit coefficients[i], 0.0) * point[i] }
  @add(coefficients, value)
}

// Returns the retired unknowns, given a row for each and the values of those that aren't retired.
fn Fit.solve_retired(self, rows: [List<F64>], solution: [F64]) -> List<F64> {
  // Going back in time, `values` has the unknowns that the fit had then.
  var values = copy solution, found = List.filled(rows.size, 0.0)
  for i, row in reverse rows {
    (count, position) = (row.size - 1, @retired[i].position)
    values.truncate(count - 1)
    values.insert(position, 0.0)
    var rest = row[count]
    for j in 0..count { rest -= row[j] * values[j] }
    values[position] = rest / row[position]
    found[i] = values[position]
  }

  found
}

// Returns a held unknown that would move back into its range if it were let go.
fn Fit.find_releasable(self, held: [Int], point: [F64], ranges: [Range]) -> Int? {
  pulls = @pulls(point, ranges)
  held.filter(i => pulls[i] != :outward).first_where(i => {
    freed = @solve_holding(held.filter(other => other != i), point)[i]

    // The tolerance is relative, since a whole range may be a tiny part of a standard deviation.
    not ranges[i].nearest(freed).is_near(point[i], 1e-12 * point[i].abs())
  })
}

// Returns which way each unknown would have to move from this point to lower the error.
fn Fit.pulls(self, point: [F64], ranges: [Range]) -> List<Pull> {
  var slopes = List.filled(point.size, Slope {}), unknowns = List.filled_by(@rows.size, i => i)
  for row in @rows { add_slopes(edit slopes, row, unknowns, point) }

  // Going back in time, `unknowns` has those that the fit had then.
  for i, Retired { position, row, .. } in reverse @retired {
    unknowns.truncate(row.size - 2)
    unknowns.insert(position, @rows.size + i)
    add_slopes(edit slopes, row, unknowns, point)
  }

  List.filled_by(point.size, i => {
    if slopes[i].sum.abs() <= 1e-11 * slopes[i].magnitude { return :unsure }
    has_room = if slopes[i].sum > 0.0 {
      point[i] > ranges[i].low
    } else {
      point[i] < ranges[i].high
    }

    if has_room { :inward } else { :outward }
  })
}

// Adds one equation's part of each slope. `unknowns` says whose its coefficients are.
fn add_slopes(edit slopes: [Slope], row: [F64], unknowns: [Int], point: [F64]) {
  var error = -row[unknowns.size], magnitude = row[unknowns.size].abs()
  for j, unknown in unknowns {
    error += row[j] * point[unknown]
    magnitude += (row[j] * point[unknown]).abs()
  }

  for j, unknown in unknowns {
    slopes[unknown].sum += row[j] * error
    slopes[unknown].magnitude += row[j].abs() * magnitude
  }
}

// Returns the variance of a weighted sum of the unknowns.
pub fn Fit.variance_of(self, weights: [F64]) -> F64 {
  var variance = 0.0
  for part in @error_parts(weights) { variance += part * part }
  variance
}

// Returns the covariance of each unknown with a weighted sum of them.
pub fn Fit.covariances_with(self, weights: [F64]) -> List<F64> {
  var covariances = @error_parts(weights)
  for i, row in reverse @rows {
    var rest = covariances[i]
    for j in i + 1..covariances.size { rest -= row[j] * covariances[j] }
    covariances[i] = rest / row[i]
  }

  covariances
}

// Returns how much of each row's error is in a weighted sum of the unknowns. Those errors are
// independent, and each has a variance of 1.
fn Fit.error_parts(self, weights: [F64]) -> List<F64> {
  require weights.size == @rows.size

  var parts = copy weights
  for i, row in @rows {
    if parts[i] == 0.0 { continue }

    part = parts[i] / row[i]
    parts[i] = part
    for j in i + 1..parts.size { parts[j] -= row[j] * part }
  }

  parts
}
