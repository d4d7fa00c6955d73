test "rounding error isn't a miss, but one unit in a trillion is" {
  target = Target { levels: [0.3, 0.3, 1.3], range: Range { high: 0.3 } }
  expect target.level_in([0.1, 0.9, 0.0]) == 0.3
  expect target.level_in([0.1, 0.9 - 1e-12, 1e-12]) > 0.3
}

test "a miss outweighs any cost" {
  expect Score { miss: 0.0, cost: 1e9 }.beats(Score { miss: 1e-13, cost: 0.0 })
  expect Score { miss: 0.1, cost: 1e9 }.beats(Score { miss: 0.2, cost: 0.0 })
  expect Score { miss: 0.2 + 1e-15, cost: 1.0 }.beats(Score { miss: 0.2, cost: 2.0 })
  expect not Score { miss: 0.0, cost: 1.0 }.beats(Score { miss: 0.0, cost: 1.0 })
}

expect Target { levels: [9.0], range: Range { low: 2.0, high: 4.0 } }.unit() == 2.0
expect Target { levels: [9.0], range: Range { low: 0.0, high: 4.0 } }.unit() == 4.0
expect Target { levels: [9.0], range: Range { low: 0.0, high: 1e15 } }.unit() == 9.0
expect Target { levels: [9.0], range: Range { low: -2.0, high: 4.0 } }.unit() == 2.0
expect Target { levels: [9.0], range: Range { low: -4.0, high: -2.0 } }.unit() == 2.0
expect Target { levels: [3.0, -9.0], range: Range { high: 0.0 } }.unit() == 9.0
expect Target { levels: [0.0], range: Range {} }.unit() == 1.0
expect Target { levels: [9.0], range: Range { high: 5e-324 } }.unit() == 9.0
expect Target { levels: [3.0, 9.0], replaced: 1, range: Range { high: 0.0 } }.unit() == 3.0

test "a run of ties doesn't add up to a loss" {
  var best = Score { miss: 0.0, shortfall: 0.1, cost: 9.0 }
  for step in 1..=5 {
    score = Score { miss: 0.0, shortfall: 0.1 + 4e-10 * F64(step), cost: 9.0 - F64(step) }
    expect score.beats(best) == (step == 1)
    if score.beats(best) { best = score.in_place_of(best) }
  }
}
