test "the side that holds the favorite comes last, and one that can't be filled is left out" {
  task = Task {
    size: 10,
    remaining: 10,
    added: [0, 0],
    stock: [10, 6],
    costs: [1.0, 2.0],
    targets: [],
  }

  whole = Part { bounds: task.widest_bounds(), hope: Score { miss: 0.0, cost: 0.0 }, depth: 0 }
  (amount, favorite, lows) = each((5.5, 4, [6, 0]), (5.5, 6, [0, 6]))
  expect whole.split_amount(task, 0, amount, favorite).map(side => side.bounds[0].low) == lows
  expect whole.split_amount(task, 0, 2.5, favorite).map(side => side.bounds[0].low) == [3]
}
