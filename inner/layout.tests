import ./setup { Range }
import ./task { Target }

const two_targets = Task {
  size: 10,
  remaining: 10,
  added: [0, 0],
  stock: [10, 10],
  costs: [1.0, 3.0],
  targets: [
    Target { levels: [10.0, 40.0], range: Range { low: 20.0 } },
    Target { levels: [2.0, 12.0], range: Range { high: 4.0 } },
  ],
}

test "every variable has a position of its own, and none is skipped" {
  layout = Layout { ..Layout(two_targets, may_miss: each(false, true)), tally_count: each(0, 2) }
  positions = layout.sums.map(sum => layout.position_of(sum))
    + List.filled_by(layout.tally_count, i => layout.position_of_tally(i))
    + List.filled_by(3, i => layout.position_of_cut(i))

  expect positions == List.filled_by(positions.size, i => layout.inputs.size + i)
}

test "a target's shifts count in its own content and cuts, and in no other's" {
  layout = Layout(two_targets, may_miss: true)
  expect layout.weights_of(two_targets, :content(1)) == [0.5, 3.0, 0.0, 0.0, 1.0, -1.0]
  expect layout.weights_of_cut(0, [7.0, 8.0]) == [7.0, 8.0, 1.0, 1.0, 0.0, 0.0]
  expect layout.weights_of_tally([2.0, 3.0]) == [2.0, 3.0, 0.0, 0.0, 0.0, 0.0]
}
