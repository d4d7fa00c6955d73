import ./setup { Range }

// 100 units of 20% protein are wanted, and 40 units of 10% are in already.
const half_done = Task {
  size: 100,
  remaining: 60,
  added: [40, 0],
  stock: [100, 100],
  costs: [1.0, 3.0],
  targets: [Target { levels: [10.0, 40.0], range: Range { low: 20.0 } }],
}

test "the rest of the batch makes up for what's in it, as far as the bounds allow" {
  var relaxed = Relaxed(half_done, 1e6)
  for (most, expected) in [(100, 100.0 / 3.0), (25, 25.0)] {
    amounts = relaxed.solve(half_done, [
      Bounds { low: 0, high: 100 },
      Bounds { low: 0, high: most },
    ])?.amounts else panic("it didn't settle")
    expect amounts[1].is_near(expected, 1e-9) and amounts[0].is_near(60.0 - expected, 1e-9)
  }
}

test "leeway for a miss is spent on a cheaper recipe" {
  var relaxed = Relaxed(half_done, 1e6, may_miss: true)
  relaxed.set_leeway(half_done, Leeway { miss: 0.2 })
  solution = relaxed.solve(half_done, half_done.widest_bounds()) else panic("it didn't settle")

  // That's 16% protein, which is a fifth under the limit.
  expect solution.amounts[1].is_near(20.0, 1e-9) and solution.shifts[0].is_near(0.2, 1e-9)
  expect relaxed.hope(half_done, solution)?.miss == 0.0
}
