// A batch that's easily kept in range is planned on target.
import blend { Range }
import ./mill { missed }
import ./pantry { Bin, Feed, between, nil }

fn expect_on_target(feed: Feed, margin: F64 = 2.0) {
  expect missed(each(feed, feed.reversed()).plan(margin)).is_empty()
}

test "a second bin of lime doesn't put a plan off target" {
  lime = Bin(0.10, [nil, (38.0, 0.0)])
  expect_on_target(Feed {
    size: 5000,
    targets: [between(19.0, 21.0), between(4.0, 5.0), Range { high: 5.0 }],
    bins: [
      Bin(0.20, [(8.0, 0.4), nil, (2.0, 0.0)]),
      Bin(0.45, [(46.0, 2.3), nil, (6.0, 0.0)]),
      lime,
      Bin(0.21, [(27.0, 1.35), nil, (8.0, 0.0)]),
      lime,
    ],
  })
}

test "a second bin of soy doesn't put a plan with no margin off target" {
  soy = Bin(0.45, [(46.0, 2.3)])
  feed = Feed {
    size: 2000,
    targets: [between(17.0, 19.0), between(2.0, 2.5)],
    bins: [Bin(0.20, [(8.0, 0.4)]), soy, Bin(0.10, [nil, (38.0, 1.9)]), soy],
  }

  expect_on_target(feed, margin: 0.0)
}

test "margins that are out of reach don't put a plan off target" {
  expect_on_target(Feed {
    size: 10_000,
    targets: [between(24.0, 25.0), Range { low: 4.0 }, Range { high: 3.5 }],
    bins: [
      Bin(0.20, [(8.0, 2.0), nil, (2.0, 0.4)]),
      Bin(0.45, [(46.0, 9.0), nil, (6.0, 1.0)]),
      Bin(0.10, [nil, (38.0, 8.0)]),
      Bin(2.00),
    ],
  })
}

test "many fractional recipes of the same cost don't put a plan off target" {
  expect_on_target(Feed {
    size: 100_000,
    targets: [Range { low: 0.8 }, between(15.3, 16.0)],
    bins: [
      Bin(1.2, [nil, (26.0, 0.0)]),
      Bin(1.0, [nil, (18.0, 0.0)]),
      Bin(0.2, [(4.0, 0.0), (3.0, 0.0)]),
      Bin(0.2, [nil, (3.0, 0.0)]),
      Bin { ..Bin(0.7, [(1.0, 0.0), (8.0, 0.0)]), share: Range { high: 0.22 } },
    ],
  })
}
