import ./setup { Property, Range, Source }

fn fat(value: F64) -> List<Level> { [Level("fat", value, 1.0)] }

fn minute(count: Int) -> Moment { Moment.epoch() + 1m * count }

test "each moment has the latest lot by then, and of those at one moment the last reported" {
  sources =
    [1.0, 2.0].map(value => Source { name: "{value}", cost: 1.0, stock: 9, makeup: fat(value) })
  setup = Setup([Property { name: "fat", target: Range {} }], sources)

  var lots = Lots(2)
  for (value, time) in [(7.0, 20), (4.0, 10), (5.0, 10)] {
    lots.add(Refill { source: 0, makeup: fat(value), at: minute(time) })
  }

  levels = lots.expected_levels(setup, 0).map(level => level.value)
  expect levels == [7.0, 2.0, 1.0, 4.0, 5.0]
  expect [9, 10, 19, 20].map(time => levels[lots.lot_at(0, minute(time))]) == [1.0, 5.0, 5.0, 7.0]
  expect lots.lot_at(0, none) == 2 and lots.lot_at(1, none) == 1
}
