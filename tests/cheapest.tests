// A plan costs no more than it needs to.
import blend { Range }
import random
import ./mill { amounts, recipe_of }
import ./pantry { Bin, Feed, between, nil }

fn expect_cost(feed: Feed, cost: F64) {
  :on_target(recipe) = each(feed, feed.reversed()).plan() else panic("it's off target")
  expect recipe.cost.is_near(cost, 0.001 * cost)
}

test "a second bin of lime doesn't make a plan pay for fish meal" {
  lime = Bin(0.10, [nil, (38.0, 4.0)])
  bins: List<Bin> = [
    Bin(0.20, [(8.0, 0.8)]),
    Bin(0.45, [(46.0, 5.0)]),
    Bin(0.21, [(27.0, 3.0)]),
    lime,
    Bin(1.40, [(62.0, 6.0), (5.0, 0.5)]),
    lime,
  ]

  targets: List<Range> = [between(21.0, 23.0), between(3.0, 3.5)]
  expect_cost(Feed { size: 20_000, targets, bins }, 3978.98)
}

test "a second bin of lime doesn't make a plan pay for premix" {
  lime = Bin(0.10, [nil, (38.0, 2.0)])
  bins: List<Bin> = [
    Bin(0.20, [(8.0, 0.4), nil, (2.0, 0.1)]),
    Bin(0.45, [(46.0, 2.0), nil, (6.0, 0.3)]),
    lime,
    Bin(0.15, [(15.0, 0.8), nil, (10.0, 0.5)]),
    Bin(1.40, [(62.0, 3.0), (5.0, 0.2)]),
    Bin(2.00),
    lime,
  ]

  targets: List<Range> = [between(21.0, 23.0), between(4.0, 4.5), Range { high: 5.0 }]
  expect_cost(Feed { size: 100_000, targets, bins }, 26_710.65)
}

// No feed of these can keep its margins in full.
fn vague_corn_and_soy() -> List<Bin> {
  [Bin(0.20, [(8.0, 2.0), nil, (2.0, 0.4)]), Bin(0.45, [(46.0, 9.0), nil, (6.0, 1.0)])]
}

test "a plan doesn't pay for premix where sand would do" {
  bins = vague_corn_and_soy() + [Bin(0.05), Bin(2.00)]
  targets: List<Range> = [Range { low: 18.0 }, Range {}, Range { high: 4.0 }]
  expect_cost(Feed { size: 1000, targets, bins }, 259.80)
}

test "a plan doesn't pay for premix where lime would do" {
  bins = vague_corn_and_soy() + [
    Bin(0.10, [nil, (38.0, 8.0)]),
    Bin(0.15, [(15.0, 3.0), nil, (10.0, 2.0)]),
    Bin(2.00),
    Bin(3.00),
  ]

  targets: List<Range> = [Range { low: 17.0 }, Range { low: 1.0 }, Range { high: 3.5 }]
  expect_cost(Feed { size: 2000, targets, bins }, 509.60)
}

test "a recipe that favors the dearer of two bins of corn isn't marked best" {
  corn = Bin(0.20, [(8.0, 0.4), nil, (2.0, 0.1)])
  bins: List<Bin> = [
    corn,
    Bin(0.45, [(46.0, 2.0), nil, (6.0, 0.3)]),
    Bin(0.15, [(15.0, 0.8), nil, (10.0, 0.5)]),
    Bin { ..corn, cost: 0.40 },
  ]

  feed = Feed { size: 20_000, targets: [between(22.0, 24.0), Range {}, Range { high: 3.5 }], bins }
  :on_target(recipe) = each(feed, feed.reversed()).plan() else panic("it's off target")
  expect not recipe.is_best or recipe.cost.round_to(6) <= 7125.0
}

// Each one's cost, and its protein, calcium, fiber and fat.
const ingredients = [
  (0.20, [8.0, 0.0, 2.0, 4.0]),
  (0.45, [46.0, 0.0, 6.0, 1.5]),
  (0.10, [0.0, 38.0, 0.0, 0.0]),
  (0.21, [27.0, 0.0, 8.0, 9.0]),
  (0.15, [15.0, 0.0, 10.0, 4.0]),
  (1.40, [62.0, 5.0, 0.0, 9.0]),
  (0.90, [0.0, 0.0, 0.0, 99.0]),
  (2.00, [0.0, 0.0, 0.0, 0.0]),
  (0.05, [0.0, 0.0, 0.0, 0.0]),
]

fn pick(edit rng: random.Rng, choices: [F64]) -> F64 { choices[rng.below(choices.size)] }

// Its margins are often out of reach, and its ranges sometimes are. It ends with some second bins,
// which may be dearer or a little different.
fn any_feed(edit rng: random.Rng) -> Feed {
  doubt = pick(edit rng, [0.05, 0.1, 0.2])
  var bins = List<Bin>()
  for i, (cost, levels) in ingredients {
    if i < 3 or rng.chance(0.5) {
      bins.push(Bin(cost, levels.map(level => (level, doubt * level))))
    }
  }

  for _ in 0..rng.between(1, 3) {
    Bin { cost, levels, .. } = bins[rng.below(3)]
    strength = pick(edit rng, [1.0, 1.0, 1.0, 1.0001, 1.01])
    seconds = levels.map(((value, uncertainty)) => (strength * value, uncertainty))
    bins.push(Bin(cost * pick(edit rng, [1.0, 1.0, 2.0, 10.0]), seconds))
  }

  (protein, calcium, fat) =
    (F64(rng.between(17, 26)), F64(rng.between(1, 4)), F64(rng.between(3, 6)))
  targets: List<Range> = [
    between(protein, protein + pick(edit rng, [1.0, 2.0, F64.infinity()])),
    between(calcium, calcium + pick(edit rng, [0.5, 1.0, F64.infinity()])),
    Range { high: pick(edit rng, [3.0, 3.5, 4.0, 5.0]) },
    between(fat, fat + pick(edit rng, [0.5, 1.0, 2.0])),
  ]

  Feed { size: [1000, 2000, 20_000, 100_000][rng.below(4)], targets, bins }
}

// Its ranges leave next to no room, so its safety turns on how it splits one ingredient between two
// bins. In a large batch, splits that are many units apart are tied.
fn tight_feed(edit rng: random.Rng) -> Feed {
  doubt = pick(edit rng, [0.01, 0.02, 0.05])
  var bins = ingredients[..2].map(((cost, levels)) => {
    Bin(cost, levels.map(level => (level, doubt * level)))
  })

  second = rng.below(2)
  bins.insert(rng.below(3), Bin { ..bins[second], cost: 0.6 })
  protein = F64(rng.between(17, 26))
  fiber = (2.0 + (protein - 8.0) / 9.5 + 0.05).round_to(1)
  targets: List<Range> = [
    between(protein, protein + 2.0),
    Range { high: 9.0 },
    Range { high: fiber },
  ]
  Feed { size: 10_000 * rng.between(1, 20), targets, bins }
}

data Verdict { miss: F64 = 0.0, shortfall: F64 = 0.0, cost: F64 = 0.0 }

fn judge(feed: Feed, recipe: [Int]) -> Verdict {
  var verdict = Verdict {}
  for i, amount in recipe { verdict.cost += feed.bins[i].cost * F64(amount) }
  for property, Range { low, high } in feed.targets {
    var content = 0.0, variance = 0.0
    for i, amount in recipe {
      (value, uncertainty) = feed.bins[i].levels[property]
      content += value * F64(amount)
      variance += (uncertainty * F64(amount)).powi(2)
    }

    (level, unit) = (content / F64(feed.size), min(low.abs(), high))
    held = level.clamp(low, high)
    margin = min(2.0 * variance.sqrt() / F64(feed.size), 0.4 * (high - low))
    verdict.miss += (level - held).abs() / unit
    verdict.shortfall += max(margin - min(held - low, high - held), 0.0) / unit
  }

  verdict
}

fn Verdict.is_as_safe_as(self, other: Verdict) -> Bool {
  @miss < other.miss - 1e-8
    or (@miss <= other.miss + 1e-14 and @shortfall <= other.shortfall + 1e-14)
}

// Returns what comes of moving some or all of one source's amount to another, or swapping the two.
// Moving them to the same source leaves the recipe as it is.
fn neighbors(recipe: [Int]) -> List<List<Int>> {
  var found = List<List<Int>>()
  for from, amount in recipe {
    for to, other in recipe {
      for step in [1, 4, amount / 8, amount, amount - other].filter(units => 0 < units <= amount) {
        var moved = copy recipe
        moved[from] -= step
        moved[to] += step
        found.push(moved)
      }
    }
  }

  found
}

data Judged { own: Verdict, is_best: Bool, as_safe: List<Verdict> }

// Plans a feed in both orders. Each plan's rivals are both plans, and their neighbors.
fn judged_plans(feed: Feed) -> List<Judged> {
  (forward, backward) = (recipe_of(feed.plan()), recipe_of(feed.reversed().plan()))
  plans = [
    (amounts(forward.portions), forward.is_best),
    (amounts(backward.portions).reversed(), backward.is_best),
  ]

  rivals = plans.flat_map(((recipe, _)) => neighbors(recipe)).map(other => judge(feed, other))
  plans.map(((recipe, is_best)) => {
    own = judge(feed, recipe)
    Judged { own, is_best, as_safe: rivals.filter(rival => rival.is_as_safe_as(own)) }
  })
}

fn expect_no_better(feed: Feed) {
  for Judged { own, is_best, as_safe } in judged_plans(feed) {
    for rival in as_safe {
      expect own.cost <= rival.cost * if is_best { 1.0 + 2e-9 } else { 1.01 }
      if is_best {
        expect own.miss <= rival.miss + 3e-9 and own.shortfall <= rival.shortfall + 3e-9
      }
    }
  }
}

test "no recipe that's as safe is 1% cheaper than a plan, nor beats one that's marked best" {
  var rng = random.new(each(0..200))
  expect_no_better(any_feed(edit rng))
}

test "ties don't lead to a recipe that's marked best and can be beaten" {
  var rng = random.new(each(0..100))
  expect_no_better(tight_feed(edit rng))
}
