fn part_with(cost: F64, depth: Int) -> Part {
  Part { bounds: [], hope: Score { miss: 0.0, cost }, depth }
}

const rival = Score { miss: 0.0, cost: 3.0 }

// A search that's cut short has spent its trials on whichever parts came first.
test "the most promising part comes first, and the deepest among equals" {
  var frontier = Frontier {}
  for (cost, depth) in [(2.0, 1), (3.0, 9), (2.0, 5), (1.0, 0), (2.0, 3)] {
    frontier.put_off(part_with(cost, depth))
  }

  var depths = List<Int>()
  while frontier.next(rival) is some(part) { depths.push(part.depth) }

  expect depths == [0, 5, 3, 1]
}

test "the last side comes before a more promising one, unless the dive has gone on too long" {
  (depth, first_cost) = each((longest_dive - 1, 2.0), (longest_dive, 1.0))
  var frontier = Frontier {}
  frontier.add([part_with(1.0, depth), part_with(2.0, depth)])
  expect frontier.next(rival)?.hope.cost == first_cost
}
