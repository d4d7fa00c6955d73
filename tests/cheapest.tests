// A plan costs no more than it needs to.
import blend { Range }
import ./pantry { Bin, Feed, between, nil }

fn expect_cost(feed: Feed, cost: F64) {
  :on_target(recipe) = each(feed, feed.reversed()).plan() else panic("it's off target")
  expect recipe.cost.is_near(cost, 0.001 * cost)
}

test "a second bin of lime doesn't make a plan pay for fish meal" {
  lime = Bin(0.10, [nil, (38.0, 4.0)])
  bins: List<Bin> = [
    Bin(0.20, [(8.0, 0.8)]),
    Bin(0.45, [(46.0, 5.0)]),
    Bin(0.21, [(27.0, 3.0)]),
    lime,
    Bin(1.40, [(62.0, 6.0), (5.0, 0.5)]),
    lime,
  ]

  targets: List<Range> = [between(21.0, 23.0), between(3.0, 3.5)]
  expect_cost(Feed { size: 20_000, targets, bins }, 3978.98)
}

test "a second bin of lime doesn't make a plan pay for premix" {
  lime = Bin(0.10, [nil, (38.0, 2.0)])
  bins: List<Bin> = [
    Bin(0.20, [(8.0, 0.4), nil, (2.0, 0.1)]),
    Bin(0.45, [(46.0, 2.0), nil, (6.0, 0.3)]),
    lime,
    Bin(0.15, [(15.0, 0.8), nil, (10.0, 0.5)]),
    Bin(1.40, [(62.0, 3.0), (5.0, 0.2)]),
    Bin(2.00),
    lime,
  ]

  targets: List<Range> = [between(21.0, 23.0), between(4.0, 4.5), Range { high: 5.0 }]
  expect_cost(Feed { size: 100_000, targets, bins }, 26_710.65)
}

// No feed of these can keep its margins in full.
fn vague_corn_and_soy() -> List<Bin> {
  [Bin(0.20, [(8.0, 2.0), nil, (2.0, 0.4)]), Bin(0.45, [(46.0, 9.0), nil, (6.0, 1.0)])]
}

test "a plan doesn't pay for premix where sand would do" {
  bins = vague_corn_and_soy() + [Bin(0.05), Bin(2.00)]
  targets: List<Range> = [Range { low: 18.0 }, Range {}, Range { high: 4.0 }]
  expect_cost(Feed { size: 1000, targets, bins }, 259.80)
}

test "a plan doesn't pay for premix where lime would do" {
  bins = vague_corn_and_soy() + [
    Bin(0.10, [nil, (38.0, 8.0)]),
    Bin(0.15, [(15.0, 3.0), nil, (10.0, 2.0)]),
    Bin(2.00),
    Bin(3.00),
  ]

  targets: List<Range> = [Range { low: 17.0 }, Range { low: 1.0 }, Range { high: 3.5 }]
  expect_cost(Feed { size: 2000, targets, bins }, 509.60)
}

test "a recipe that favors the dearer of two bins of corn isn't marked best" {
  corn = Bin(0.20, [(8.0, 0.4), nil, (2.0, 0.1)])
  bins: List<Bin> = [
    corn,
    Bin(0.45, [(46.0, 2.0), nil, (6.0, 0.3)]),
    Bin(0.15, [(15.0, 0.8), nil, (10.0, 0.5)]),
    Bin { ..corn, cost: 0.40 },
  ]

  feed = Feed { size: 20_000, targets: [between(22.0, 24.0), Range {}, Range { high: 3.5 }], bins }
  :on_target(recipe) = each(feed, feed.reversed()).plan() else panic("it's off target")
  expect not recipe.is_best or recipe.cost.round_to(6) <= 7125.0
}
