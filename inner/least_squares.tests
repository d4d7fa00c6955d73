test "one equation pulls its unknown halfway from 0" {
  var fit = Fit(2)
  fit.add([0.0, 1.0], 6.0)
  solution = fit.solve()
  expect solution[0] == 0.0 and solution[1].is_near(3.0, 1e-12)
  expect fit.variance_of([1.0, 0.0]) == 1.0 and fit.variance_of([0.0, 1.0]).is_near(0.5, 1e-12)
}

test "a precise sum says nothing about a difference" {
  var fit = Fit(2)
  fit.add([1e9, 1e9], 4e9)
  expect fit.solve().all(x => x.is_near(2.0, 1e-9))
  expect fit.variance_of([1.0, 1.0]).is_near(1e-18, 1e-21)
  expect fit.variance_of([1.0, -1.0]).is_near(2.0, 1e-9)
}
