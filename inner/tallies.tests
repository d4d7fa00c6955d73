import random

// Whether a tally has these multiples, or their opposites.
fn is_either_way(tally: [F64], multiples: [F64]) -> Bool {
  tally == multiples or tally.map(multiple => -multiple) == multiples
}

test "two bins that take up each other's fractions are summed" {
  solutions: List<List<F64>> = List.filled_by(30, i => {
    lime = 517.6 + F64(i)
    [3006.0 + 0.37 * F64(i % 7), lime, 0.0, 1735.6 - lime]
  })

  tallies = steady_tallies(solutions)
  expect tallies.size == 3 and is_either_way(tallies[0], [0.0, 1.0, 0.0, 1.0])
}

test "sources that trade at a fixed rate are summed at that rate" {
  solutions: List<List<F64>> =
    List.filled_by(100, i => [200.3 + 0.3 * F64(i), 700.0 - 0.2 * F64(i)])
  expect is_either_way(steady_tallies(solutions)[0], [2.0, 3.0])
}

test "there are none if every source is settled, or too many aren't" {
  expect steady_tallies([]).is_empty() and steady_tallies([[1.0, 2.0], [1.0, 2.0]]).is_empty()
  expect steady_tallies([List.filled(most_tallies + 1, 0.5)]).is_empty()
}

// Splitting at any other would leave out some recipes.
test "every multiple is whole, and small enough to add up exactly" (seed: u32) {
  var rng = random.new(seed)
  (count, spread) = (rng.between(1, 8), F64.pow(1e18, rng.float()))
  solutions =
    List.filled_by(rng.between(1, 5), _ => List.filled_by(count, _ => spread * rng.float()))
  for tally in steady_tallies(solutions) {
    expect tally.all(multiple => multiple == multiple.round() and multiple.abs() < 1e4)
  }
}
