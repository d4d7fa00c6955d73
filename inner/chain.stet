// A fit in the form that's quickest to solve again and again. Each unknown is a weighted sum of
// some later ones, plus an error of its own, and is measured from the fit's best solution.
//
// Unlike a fit, this squares its coefficients, so its answers should be checked.
import random

// `others` are the later unknowns that there were in this one's time. From one link to the next
// they keep their order, apart from the one at `position`, and any new ones go last.
pub data Link {
  unknown: Size,
  position: Size,
  others: List<Size>,
  weights: List<F64>,
  // That of its own error.
  variance: F64,
}

// Solves one of a fit's rows for the unknown at this position in it.
pub fn Link.new(unknown: Size, position: Size, row: [F64], others: [Size]) -> Link {
  weights = List.filled_by(others.size, j => -row[skipping(position, j)] / row[position])
  Link { unknown, position, others, weights, variance: row[position].powi(-2) }
}

// There's a link for each unknown, with the earliest first.
pub data Chain { links: List<Link> }

// Returns each unknown's standard deviation, to within a small factor, from a few random draws.
pub fn Chain.rough_spreads(self) -> List<F64> {
  var rng = random.new(1), squares = List.filled(@links.size, 0.0)
  for link in @links { squares[link.unknown] = link.variance }
  for _ in 0..4 {
    var drawn = List.filled(@links.size, 0.0)
    for link in reverse @links {
      drawn[link.unknown] = link.sum_in(drawn) + link.variance.sqrt() * rng.normal()
      squares[link.unknown] += drawn[link.unknown].powi(2) / 4.0
    }
  }

  squares.map(square => square.sqrt())
}

// Returns how far these forces would move each unknown, which is the covariances times them.
pub fn Chain.moves_under(self, take forces: List<F64>) -> List<F64> {
  for link in @links {
    force = forces[link.unknown]
    for j, other in link.others { forces[other] += link.weights[j] * force }
  }

  var moves = forces
  for link in reverse @links {
    moves[link.unknown] = link.sum_in(moves) + link.variance * moves[link.unknown]
  }

  moves
}

fn Link.sum_in(self, values: [F64]) -> F64 {
  var sum = 0.0
  for j, other in @others { sum += @weights[j] * values[other] }
  sum
}

// Becomes what another chain of the same shape would be, with a spring on each unknown. A spring
// adds its stiffness times the unknown's square to the error.
pub fn Chain.stiffen(edit self, loose: Chain, springs: [F64]) {
  // What the springs so far add to the error is a quadratic in the unknowns of the time. `matrix`
  // has the lower half of that, row by row, and each link makes the next one by taking out its
  // unknown.
  var matrix = List<F64>(), next = List<F64>(), column = List<F64>()
  for k, edit link in @links {
    Link { unknown, position, weights, variance, .. } = loose.links[k]
    matrix.grow_to(row_start(weights.size + 1), 0.0)
    column.clear()
    column.extend(matrix[row_start(position)..][..position])
    for i in position + 1..=weights.size { column.push(matrix[row_start(i) + position]) }

    // Nothing here divides by the variance, which is all but 0 after a tiny step.
    stiffness = matrix[row_start(position) + position] + springs[unknown]
    give = 1.0 / (1.0 + variance * stiffness)
    link.variance = give * variance
    next.grow_to(row_start(weights.size), 0.0)
    next.truncate(row_start(weights.size))
    for i, edit weight in link.weights {
      weight = give * (weights[i] - variance * column[i])
      passed_on = give * (stiffness * weights[i] + column[i])
      from = matrix[row_start(skipping(position, i))..]
      edit row = next[row_start(i)..][..=i]

      // Much of a plan's time is spent here, and one loop with `skipping` is a third slower.
      split = min(position, i + 1)
      for j in 0..split {
        row[j] = from[j] + passed_on * weights[j] + weight * column[j]
      }

      for j in split..=i {
        row[j] = from[j + 1] + passed_on * weights[j] + weight * column[j]
      }
    }

    swap(edit matrix, edit next)
  }
}

fn row_start(row: Int) -> Int { row * (row + 1) / 2 }

// Returns where an item was in a list, before the one at `position` was taken out.
fn skipping(position: Int, item: Int) -> Int {
  if item < position { item } else { item + 1 }
}
