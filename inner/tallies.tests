import random
import ./setup { Range }
import ./task { Target }

// Its sources have these levels of one property.
fn task_with(take levels: List<F64>) -> Task {
  Task {
    size: 10_000,
    remaining: 10_000,
    added: levels.map(_ => 0),
    stock: levels.map(_ => 10_000),
    costs: levels.map(_ => 1.0),
    targets: [Target { levels, range: Range { low: 1.0 } }],
  }
}

// No two of its sources are alike.
fn tallies_of(solutions: [List<F64>]) -> List<List<F64>> {
  count = solutions.first()?.size else 0
  steady_tallies(task_with(List.filled_by(count, i => F64(i))), solutions)
}

// Whether a tally has these multiples, or their opposites.
fn is_either_way(tally: [F64], multiples: [F64]) -> Bool {
  tally == multiples or tally.map(multiple => -multiple) == multiples
}

test "two bins that take up each other's fractions are summed" {
  solutions: List<List<F64>> = List.filled_by(30, i => {
    lime = 517.6 + F64(i)
    [3006.0 + 0.37 * F64(i % 7), lime, 0.0, 1735.6 - lime]
  })

  tallies = tallies_of(solutions)
  expect tallies.size == 3 and is_either_way(tallies[0], [0.0, 1.0, 0.0, 1.0])
}

test "a bin that no solution has used is summed with one that it's like" {
  solutions: List<List<F64>> =
    List.filled_by(30, i => [3006.0 + 0.37 * F64(i % 7), 1735.6, 0.0, 0.0])
  tallies = steady_tallies(task_with([8.0, 38.0, 0.0, 38.001]), solutions)
  expect tallies.size == 3 and is_either_way(tallies[0], [0.0, 1.0, 0.0, 1.0])
}

test "sources that trade at a fixed rate are summed at that rate" {
  solutions: List<List<F64>> =
    List.filled_by(100, i => [200.3 + 0.3 * F64(i), 700.0 - 0.2 * F64(i)])
  expect is_either_way(tallies_of(solutions)[0], [2.0, 3.0])
}

test "there are none if every source is settled, or too many aren't" {
  expect tallies_of([]).is_empty() and tallies_of([[1.0, 2.0], [1.0, 2.0]]).is_empty()
  expect tallies_of([List.filled(most_tallies + 1, 0.5)]).is_empty()
}

// Splitting at any other would leave out some recipes.
test "every multiple is whole, and small enough to add up exactly" (seed: u32) {
  var rng = random.new(seed)
  (count, spread) = (rng.between(1, 8), F64.pow(1e18, rng.float()))
  solutions =
    List.filled_by(rng.between(1, 5), _ => List.filled_by(count, _ => spread * rng.float()))
  for tally in tallies_of(solutions) {
    expect tally.all(multiple => multiple == multiple.round() and multiple.abs() < 1e4)
  }
}
