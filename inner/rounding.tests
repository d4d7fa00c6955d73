test "the largest remainders are rounded up" {
  expect round_to_recipe([1.2, 3.7, 5.1], [9, 9, 9], 10) == [1, 4, 5]
  expect round_to_recipe([0.0, 4.999999, 5.000001], [9, 9, 9], 10) == [0, 5, 5]
}

test "nonsense still gives a recipe" {
  expect round_to_recipe([F64.nan(), -3.0, 1e300], [4, 4, 4], 12) == [4, 4, 4]
  expect round_to_recipe([8.0, 8.0], [9, 9], 10) == [8, 2]
}

test "units that a float can't count go to the main ingredient" {
  total = (1 << 60) + 7
  expect round_to_recipe([0.0, F64(total)], [0, Int.max_value()], total) == [0, total]
  expect round_to_recipe([0.0, F64(total)], [9, Int.max_value()], total) == [0, total]
}

expect stock_lacking([3, 4], 10) == 3
expect stock_lacking([Int.max_value(), Int.max_value()], 10) == 0
