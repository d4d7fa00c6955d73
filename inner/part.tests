// A search that's cut short has spent its trials on whichever parts came first.
test "the most promising part comes first, and the deepest among equals" {
  var parts = Heap<Part>()
  for (cost, depth) in [(2.0, 1), (3.0, 9), (2.0, 5), (1.0, 0), (2.0, 3)] {
    parts.push(Part { bounds: [], hope: Score { miss: 0.0, cost }, depth }, is_more_promising)
  }

  var depths = List<Int>()
  while next_part(edit parts, Score { miss: 0.0, cost: 3.0 }) is some(part) {
    depths.push(part.depth)
  }

  expect depths == [0, 5, 3, 1]
}
