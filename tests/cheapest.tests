// A plan costs no more than it needs to.
import blend { Batch, Level, Property, Range, Recipe, Source }
import random
import ./kit/judging { Verdict }
import ./kit/made_up { dozen_sources }
import ./kit/mill { Feed, amounts, between, ingredient, missed, nil, premix, recipe_of, second_bin }

fn expect_cost(feed: Feed, cost: F64) {
  :on_target(recipe) = each(feed, feed.reversed()).plan() else panic("it's off target")
  expect recipe.cost.is_near(cost, 0.001 * cost)
}

test "a second bin of lime doesn't make a plan pay for fish meal" {
  lime = ingredient("lime", 0.10, [nil, (38.0, 4.0)])
  sources: List<Source> = [
    ingredient("corn", 0.20, [(8.0, 0.8)]),
    ingredient("soy", 0.45, [(46.0, 5.0)]),
    ingredient("grains", 0.21, [(27.0, 3.0)]),
    lime,
    ingredient("fish", 1.40, [(62.0, 6.0), (5.0, 0.5)]),
    second_bin(lime),
  ]

  targets: List<Range> = [between(21.0, 23.0), between(3.0, 3.5)]
  expect_cost(Feed { size: 20_000, sources, targets }, 3978.98)
}

test "a second bin of lime doesn't make a plan pay for premix" {
  lime = ingredient("lime", 0.10, [nil, (38.0, 2.0)])
  sources: List<Source> = [
    ingredient("corn", 0.20, [(8.0, 0.4), nil, (2.0, 0.1)]),
    ingredient("soy", 0.45, [(46.0, 2.0), nil, (6.0, 0.3)]),
    lime,
    ingredient("bran", 0.15, [(15.0, 0.8), nil, (10.0, 0.5)]),
    ingredient("fish", 1.40, [(62.0, 3.0), (5.0, 0.2)]),
    premix(),
    second_bin(lime),
  ]

  targets: List<Range> = [between(21.0, 23.0), between(4.0, 4.5), Range { high: 5.0 }]
  expect_cost(Feed { size: 100_000, sources, targets }, 26_710.65)
}

// No feed of these can keep its margins in full.
fn vague_corn_and_soy() -> List<Source> {
  [
    ingredient("corn", 0.20, [(8.0, 2.0), nil, (2.0, 0.4)]),
    ingredient("soy", 0.45, [(46.0, 9.0), nil, (6.0, 1.0)]),
  ]
}

test "a plan doesn't pay for premix where sand would do" {
  sources = vague_corn_and_soy() + [ingredient("sand", 0.05, [nil]), premix()]
  targets: List<Range> = [Range { low: 18.0 }, Range {}, Range { high: 4.0 }]
  expect_cost(Feed { size: 1000, sources, targets }, 259.80)
}

test "a plan doesn't pay for premix where lime would do" {
  sources = vague_corn_and_soy() + [
    ingredient("lime", 0.10, [nil, (38.0, 8.0)]),
    ingredient("bran", 0.15, [(15.0, 3.0), nil, (10.0, 2.0)]),
    premix(),
    ingredient("dear premix", 3.00, [nil]),
  ]

  targets: List<Range> = [Range { low: 17.0 }, Range { low: 1.0 }, Range { high: 3.5 }]
  expect_cost(Feed { size: 2000, sources, targets }, 509.60)
}

test "a recipe that favors the dearer of two bins of corn isn't marked best" {
  corn = ingredient("corn", 0.20, [(8.0, 0.4), nil, (2.0, 0.1)])
  sources: List<Source> = [
    corn,
    ingredient("soy", 0.45, [(46.0, 2.0), nil, (6.0, 0.3)]),
    ingredient("bran", 0.15, [(15.0, 0.8), nil, (10.0, 0.5)]),
    Source { ..second_bin(corn), cost: 0.40 },
  ]

  feed = Feed {
    size: 20_000,
    targets: [between(22.0, 24.0), Range {}, Range { high: 3.5 }],
    sources,
  }

  :on_target(recipe) = each(feed, feed.reversed()).plan() else panic("it's off target")
  expect not recipe.is_best or recipe.cost.round_to(6) <= 7125.0
}

// Each one's name and cost, and its protein, calcium, fiber and fat.
const ingredients = [
  ("corn", 0.20, [8.0, 0.0, 2.0, 4.0]),
  ("soy", 0.45, [46.0, 0.0, 6.0, 1.5]),
  ("lime", 0.10, [0.0, 38.0, 0.0, 0.0]),
  ("grains", 0.21, [27.0, 0.0, 8.0, 9.0]),
  ("bran", 0.15, [15.0, 0.0, 10.0, 4.0]),
  ("fish", 1.40, [62.0, 5.0, 0.0, 9.0]),
  ("oil", 0.90, [0.0, 0.0, 0.0, 99.0]),
  ("premix", 2.00, [0.0, 0.0, 0.0, 0.0]),
  ("sand", 0.05, [0.0, 0.0, 0.0, 0.0]),
]

fn pick(edit rng: random.Rng, choices: [F64]) -> F64 { choices[rng.below(choices.size)] }

// Its margins are often out of reach, and its ranges sometimes are. It ends with some second bins,
// which may be dearer or a little different.
fn any_feed(edit rng: random.Rng) -> Feed {
  doubt = pick(edit rng, [0.05, 0.1, 0.2])
  var sources = List<Source>()
  for i, (name, cost, levels) in ingredients {
    if i < 3 or rng.chance(0.5) {
      sources.push(ingredient(name, cost, levels.map(level => (level, doubt * level))))
    }
  }

  for i in 0..rng.between(1, 3) {
    Source { cost, makeup, .. } = sources[rng.below(3)]
    strength = pick(edit rng, [1.0, 1.0, 1.0, 1.0001, 1.01])
    seconds = makeup.map(level => (strength * level.value, level.uncertainty))
    sources.push(
      ingredient("second bin {i}", cost * pick(edit rng, [1.0, 1.0, 2.0, 10.0]), seconds)
    )
  }

  (protein, calcium, fat) =
    (F64(rng.between(17, 26)), F64(rng.between(1, 4)), F64(rng.between(3, 6)))
  targets: List<Range> = [
    between(protein, protein + pick(edit rng, [1.0, 2.0, F64.infinity()])),
    between(calcium, calcium + pick(edit rng, [0.5, 1.0, F64.infinity()])),
    Range { high: pick(edit rng, [3.0, 3.5, 4.0, 5.0]) },
    between(fat, fat + pick(edit rng, [0.5, 1.0, 2.0])),
  ]

  Feed { size: [1000, 2000, 20_000, 100_000][rng.below(4)], sources, targets }
}

// Its ranges leave next to no room, so its safety turns on how it splits one ingredient between two
// bins. In a large batch, splits that are many units apart are tied.
fn tight_feed(edit rng: random.Rng) -> Feed {
  doubt = pick(edit rng, [0.01, 0.02, 0.05])
  var sources = ingredients[..2].map(((name, cost, levels)) => {
    ingredient(name, cost, levels.map(level => (level, doubt * level)))
  })

  second = rng.below(2)
  sources.insert(rng.below(3), Source { ..second_bin(sources[second]), cost: 0.6 })
  protein = F64(rng.between(17, 26))
  fiber = (2.0 + (protein - 8.0) / 9.5 + 0.05).round_to(1)
  targets: List<Range> = [
    between(protein, protein + 2.0),
    Range { high: 9.0 },
    Range { high: fiber },
  ]
  Feed { size: 10_000 * rng.between(1, 20), sources, targets }
}

fn judge(feed: Feed, recipe: [Int]) -> Verdict {
  var verdict = Verdict(feed.sources, recipe)
  for property, target in feed.targets {
    var content = 0.0, variance = 0.0
    for i, amount in recipe {
      Level { value, uncertainty, .. } = feed.sources[i].makeup[property]
      content += value * F64(amount)
      variance += (uncertainty * F64(amount)).powi(2)
    }

    (level, margin) = (content / F64(feed.size), 2.0 * variance.sqrt() / F64(feed.size))
    verdict.add(target, Range { low: 0.0 }, level, margin, min(target.low.abs(), target.high))
  }

  verdict
}

// Returns what comes of moving some or all of one source's amount to another, or swapping the two.
// Moving them to the same source leaves the recipe as it is.
fn neighbors(recipe: [Int]) -> List<List<Int>> {
  var found = List<List<Int>>()
  for from, amount in recipe {
    for to, other in recipe {
      for step in [1, 4, amount / 8, amount, amount - other].filter(units => 0 < units <= amount) {
        var moved = copy recipe
        moved[from] -= step
        moved[to] += step
        found.push(moved)
      }
    }
  }

  found
}

data Judged { own: Verdict, is_best: Bool, as_safe: List<Verdict> }

// Plans a feed in both orders. Each plan's rivals are both plans, and their neighbors.
fn judged_plans(feed: Feed) -> List<Judged> {
  (forward, backward) = (recipe_of(feed.plan()), recipe_of(feed.reversed().plan()))
  plans = [
    (amounts(forward.portions), forward.is_best),
    (amounts(backward.portions).reversed(), backward.is_best),
  ]

  rivals = plans.flat_map(((recipe, _)) => neighbors(recipe)).map(other => judge(feed, other))
  plans.map(((recipe, is_best)) => {
    own = judge(feed, recipe)
    Judged { own, is_best, as_safe: rivals.filter(rival => rival.is_as_safe_as(own)) }
  })
}

fn expect_no_better(feed: Feed) {
  for Judged { own, is_best, as_safe } in judged_plans(feed) {
    for rival in as_safe {
      expect own.cost <= rival.cost * if is_best { 1.0 + 2e-9 } else { 1.01 }
      if is_best {
        expect own.miss <= rival.miss + 3e-9 and own.shortfall <= rival.shortfall + 3e-9
      }
    }
  }
}

test "no recipe that's as safe is 1% cheaper than a plan, nor beats one that's marked best" {
  var rng = random.new(each(0..200))
  expect_no_better(any_feed(edit rng))
}

test "ties don't lead to a recipe that's marked best and can be beaten" {
  var rng = random.new(each(0..100))
  expect_no_better(tight_feed(edit rng))
}

fn keeps_its_margins(recipe: Recipe, properties: [Property]) -> Bool {
  List.filled_by(properties.size, i => i).all(i => {
    (Range { low, high }, level) = (properties[i].target, recipe.predictions[i])
    margin = min(2.0 * level.uncertainty, 0.4 * (high - low)) - 1e-7
    low + margin <= level.value <= high - margin
  })
}

test "a plan for a dozen sources keeps its margins, and costs next to no more than the best" {
  made = dozen_sources(each(0..20), 0.08)
  batch = Batch(1000, made.properties, made.sources)
  (plan, best) = (batch.plan(), recipe_of(batch.plan(max_trials: 100_000)))
  expect best.is_best and missed(plan).is_empty()
  expect keeps_its_margins(recipe_of(plan), made.properties)
  expect recipe_of(plan).cost <= 1.001 * best.cost
}
