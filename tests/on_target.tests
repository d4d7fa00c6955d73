// A batch that can be kept in range is planned on target.
import blend { Batch, Range, Source }
import random
import ./kit/made_up { dozen_sources, plant }
import ./kit/mill { Feed, between, ingredient, missed, nil, premix, second_bin }

fn expect_on_target(feed: Feed, margin: F64 = 2.0) {
  expect missed(each(feed, feed.reversed()).plan(margin)).is_empty()
}

test "a second bin of lime doesn't put a plan off target" {
  lime = ingredient("lime", 0.10, [nil, (38.0, 0.0)])
  expect_on_target(Feed {
    size: 5000,
    targets: [between(19.0, 21.0), between(4.0, 5.0), Range { high: 5.0 }],
    sources: [
      ingredient("corn", 0.20, [(8.0, 0.4), nil, (2.0, 0.0)]),
      ingredient("soy", 0.45, [(46.0, 2.3), nil, (6.0, 0.0)]),
      lime,
      ingredient("grains", 0.21, [(27.0, 1.35), nil, (8.0, 0.0)]),
      second_bin(lime),
    ],
  })
}

test "a second bin of soy doesn't put a plan with no margin off target" {
  soy = ingredient("soy", 0.45, [(46.0, 2.3)])
  feed = Feed {
    size: 2000,
    targets: [between(17.0, 19.0), between(2.0, 2.5)],
    sources: [
      ingredient("corn", 0.20, [(8.0, 0.4)]),
      soy,
      ingredient("lime", 0.10, [nil, (38.0, 1.9)]),
      second_bin(soy),
    ],
  }

  expect_on_target(feed, margin: 0.0)
}

test "margins that are out of reach don't put a plan off target" {
  expect_on_target(Feed {
    size: 10_000,
    targets: [between(24.0, 25.0), Range { low: 4.0 }, Range { high: 3.5 }],
    sources: [
      ingredient("corn", 0.20, [(8.0, 2.0), nil, (2.0, 0.4)]),
      ingredient("soy", 0.45, [(46.0, 9.0), nil, (6.0, 1.0)]),
      ingredient("lime", 0.10, [nil, (38.0, 8.0)]),
      premix(),
    ],
  })
}

test "many fractional recipes of the same cost don't put a plan off target" {
  expect_on_target(Feed {
    size: 100_000,
    targets: [Range { low: 0.8 }, between(15.3, 16.0)],
    sources: [
      ingredient("A", 1.2, [nil, (26.0, 0.0)]),
      ingredient("B", 1.0, [nil, (18.0, 0.0)]),
      ingredient("C", 0.2, [(4.0, 0.0), (3.0, 0.0)]),
      ingredient("D", 0.2, [nil, (3.0, 0.0)]),
      Source { ..ingredient("E", 0.7, [(1.0, 0.0), (8.0, 0.0)]), share: Range { high: 0.22 } },
    ],
  })
}

// Some sources are alike or cost the same, and one may be thousands of times as strong as the rest.
fn any_sources(edit rng: random.Rng, property_count: Size) -> List<Source> {
  (strongest, doubt) = ([10.0, 100.0, 1e5][rng.below(3)], [0.0, 0.05, 0.2][rng.below(3)])
  var sources = List<Source>()
  for i in 0..rng.between(2, 14) {
    levels = List.filled_by(property_count, _ => {
      value = if rng.chance(0.4) { 0.0 } else { strongest.pow(rng.float()).round() }
      (value, doubt * value)
    })

    source = ingredient("{i}", 0.1 * F64(rng.between(1, 5)), levels)
    is_second_bin = i > 1 and rng.chance(0.4)
    sources.push(
      if is_second_bin { Source { ..sources[rng.below(i)], name: "{i}" } } else { source }
    )
  }

  sources
}

// Its shares and ranges are drawn around a recipe, and the ranges leave it just a unit to spare.
fn with_a_unit_to_spare(edit rng: random.Rng, size: Int) -> Feed {
  property_count = rng.between(1, 6)
  var sources = any_sources(edit rng, property_count), amounts = List.filled(sources.size, 0)
  for edit amount in amounts {
    if rng.chance(0.6) { amount = rng.below(size / sources.size) }
  }

  amounts[0] += size - amounts.sum()
  for i, edit source in sources {
    fraction = F64(amounts[i]) / F64(size)
    if rng.chance(0.1) { source.share.low = fraction }
    if rng.chance(0.1) { source.share.high = fraction }
  }

  targets = List.filled_by(property_count, property => {
    var level = 0.0, room = 0.0
    for i, source in sources {
      level += source.makeup[property].value * F64(amounts[i]) / F64(size)
      room += source.makeup[property].value / F64(size)
    }

    (low, high) = (level - room, level + room)
    [Range { low, high }, Range { low, high }, Range { low }, Range { high }][rng.below(4)]
  })

  Feed { size, sources, targets }
}

test "a batch that's in range with a unit to spare in every amount is on target" (seed: u32) {
  var rng = random.new(seed)
  for size in [50, 1000, 20_000, 1_000_000, 1_000_000_000] {
    feed = with_a_unit_to_spare(edit rng, size)
    expect missed(feed.plan(margin: 0.0)).is_empty() and missed(feed.plan()).is_empty()
  }
}

// With nothing to keep them from it, the margins would push some properties right onto a limit.
test "margins that are far out of reach don't make a plan miss a range" {
  made = dozen_sources(each(0..50), 0.02)
  expect missed(Batch(1000, made.properties, made.sources).plan(100.0, max_trials: 1)).is_empty()
}

test "tight ranges on many properties are met in whole units, with next to no search" (seed: u32) {
  var rng = random.new(seed)
  size = each(5000, 1_000_000, 100_000_000_000_000)
  made = plant(edit rng, size, 24, 10, 0.005)
  expect missed(Batch(size, made.properties, made.sources).plan(each(0.0, 2.0), max_trials: 1))
    .is_empty()
}

// The ranges are drawn around equal amounts, so these shares leave them within reach.
test "tight ranges on many properties are met within every source's share" {
  var rng = random.new(each(0..20))
  size = each(6000, 1_000_000, 100_000_000_000_000)
  var made = plant(edit rng, size, 24, 10, 0.005)
  for edit source in made.sources {
    source.share = Range { low: 0.04 * rng.float(), high: 0.043 + 0.04 * rng.float() }
  }

  plan = Batch(size, made.properties, made.sources).plan(max_trials: 1)
  expect plan is :on_target(recipe) and recipe.off_share.is_empty()
}
