import ./setup { Range }
import ./task { Target }

test "the first guess doesn't pay for a dear source to make up for rounding down a cheap one" {
  // The best fractions are 859.6 and 140.4.
  task = Task {
    size: 1000,
    remaining: 1000,
    added: [0, 0, 0],
    stock: [1000, 1000, 1000],
    costs: [1.0, 2.0, 500.0],
    targets: [Target { levels: [10.0, 110.0, 110.0], range: Range { low: 24.04 } }],
  }

  expect first_guess(task).amounts == [859, 141, 0]
}
