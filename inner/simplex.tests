const endless = F64.infinity()

// A variable that should be from low to high, and has a price while it is.
fn within(goal: Goal, low: F64, high: F64, price: F64 = 0.0) -> Penalty {
  Penalty {
    breaks: [low, high],
    slopes: [
      Slope { goal, rate: -1.0 },
      Slope { goal: :cost, rate: price },
      Slope { goal, rate: 1.0 },
    ],
  }
}

fn is_near(found: List<F64>?, expected: [F64]) -> Bool {
  values = found else return false
  List.filled_by(expected.size, i => values[i] - expected[i]).all(error => error.abs() < 1e-9)
}

test "a textbook problem is solved, and solved again when a limit changes" {
  var simplex = Simplex(2, [[3.0, 2.0]], 10.0)
  var penalties: List<Penalty> = [
    within(:rules, 0.0, 4.0, -3.0),
    within(:rules, 0.0, 6.0, -5.0),
    within(:rules, -endless, 18.0),
  ]

  expect is_near(simplex.solve(penalties), [2.0, 6.0])
  penalties[0] = within(:rules, 3.0, 4.0, -3.0)
  expect is_near(simplex.solve(penalties), [3.0, 4.5])
}

test "a problem is solved again when a sum is added, and when one is removed" {
  var simplex = Simplex(2, [[3.0, 2.0]], 10.0)
  var penalties: List<Penalty> = [
    within(:rules, 0.0, 4.0, -3.0),
    within(:rules, 0.0, 6.0, -5.0),
    within(:rules, -endless, 18.0),
  ]

  expect is_near(simplex.solve(penalties), [2.0, 6.0])
  simplex.add_sum([1.0, 1.0])
  penalties.push(within(:rules, -endless, 7.0))
  expect is_near(simplex.solve(penalties), [1.0, 6.0])
  expect not simplex.is_free(2) and simplex.is_free(3)

  simplex.remove_sum(2)
  _ = penalties.remove(2)
  penalties[2] = within(:rules, -endless, 9.0)
  expect is_near(simplex.solve(penalties), [3.0, 6.0])
}

test "no price outweighs a range, and no range outweighs a rule" {
  var simplex = Simplex(1, [[1e-6]], 10.0)
  penalties = [within(:rules, 0.0, 7.0, 1e20), within(:ranges, 1.0, endless)]
  expect is_near(simplex.solve(penalties), [7.0])
}

test "Beale's problem, on which the plain method cycles, is solved" {
  var simplex = Simplex(4, [[0.25, -8.0, -1.0, 9.0], [0.5, -12.0, -0.5, 3.0]], 1.0)
  penalties = [
    within(:rules, 0.0, endless, -0.75),
    within(:rules, 0.0, endless, 20.0),
    within(:rules, 0.0, 1.0, -0.5),
    within(:rules, 0.0, endless, 6.0),
    within(:rules, -endless, 0.0),
    within(:rules, -endless, 0.0),
  ]

  expect is_near(simplex.solve(penalties), [1.0, 0.0, 1.0, 0.0])
}

test "a problem with no best answer gives none" {
  var simplex = Simplex(1, [], 1.0)
  expect simplex.solve([within(:rules, 0.0, endless, -1.0)]) is none
}

test "an input with a huge weight knows when it's on its limit" {
  var simplex = Simplex(1, [[1e9]], 1.0)
  expect is_near(simplex.solve([within(:rules, 0.0, 1.0, -1.0), within(:rules, 0.0, endless)]), [
    1.0,
  ])
}

test "a rule that's kept but for rounding error doesn't outweigh the cost" {
  // One of these is within the slack, and the other isn't.
  error = each(1e-13, 1e-10)
  var simplex = Simplex(2, [[1.0, 1e-15]], 10.0)
  penalties = [
    within(:rules, 1.0, 1.0),
    within(:rules, 0.0, 5.0, 1.0),
    within(:rules, 1.0 + error, endless),
  ]

  expect is_near(simplex.solve(penalties), [1.0, 0.0])
}
