import random
import ../tests/kit/judging { all_recipes }
import ./learning { Estimate }
import ./setup { Level, Property, Range }
import ./task { OwnMargin, Target }

// Six lots that are so vague that any mix of them has the widest margin that its range allows.
const vague =
  Estimate(Property { name: "fat", target: Range {} }, List.filled(6, Level("fat", 0.0, 100.0)), [])

fn widest() -> OwnMargin { OwnMargin { deviations: 1.0, estimate: vague } }

// Judges a recipe in exact integers, for a task whose numbers
// are whole. Each miss is a fraction of its lower limit, which divides 60.
fn exact_score(task: Task, amounts: [Int]) -> (Int, Int, Int) {
  var miss = 0, shortfall = 0, cost = 0
  for i, amount in amounts { cost += amount * whole(task.costs[i]) }
  for target in task.targets {
    var content = 0
    for i, amount in task.added { content += amount * whole(target.levels[i]) }
    for i, amount in amounts { content += amount * whole(target.levels[i]) }

    (low, high) = (whole(target.range.low), whole(target.range.high))
    miss += max(max(low * task.size - content, content - high * task.size), 0) * (60 / low)

    // These are in fifths, since a margin is cut to two fifths of its range.
    margin = if target.margin is none { 0 } else { 2 * (high - low) * task.size }
    (floor, ceiling) = (5 * low * task.size, 5 * high * task.size)
    held = (5 * content).clamp(floor, ceiling)
    shortfall += max(max(floor + margin - held, held - ceiling + margin), 0) * (60 / low)
  }

  (miss, shortfall, cost)
}

fn whole(number: F64) -> Int { number.to_int() else panic("not a number") }

// Small whole numbers make for many ties, and for recipes that are exactly on a limit.
fn small_task(edit rng: random.Rng) -> Task {
  count = rng.between(1, 4)
  added = List.filled_by(count, _ => rng.below(3))
  stock = List.filled_by(count, i => rng.below(10) + if i == 0 { 1 } else { 0 })
  remaining = rng.between(1, stock.sum())
  targets = List.filled_by(rng.below(4), _ => {
    low = rng.between(1, 4)
    Target {
      levels: List.filled_by(count, _ => F64(rng.between(-1, 8))),
      range: Range { low: F64(low), high: F64(low + rng.below(4)) },
      margin: if rng.below(2) == 1 { widest() } else { none },
    }
  })

  Task {
    size: added.sum() + remaining,
    remaining,
    added,
    stock: stock.map(units => units),
    costs: List.filled_by(count, _ => F64(rng.between(-1, 5))),
    targets,
  }
}

fn expect_the_best(task: Task) {
  recipes = all_recipes(task.stock.map(units => Int(units)), task.remaining)
  found = best_recipe(task, 1000)
  expect found.is_best and recipes.has(found.amounts)
  expect exact_score(task, found.amounts) == recipes.map(each => exact_score(task, each)).min()
}

test "no recipe is better than the one that's found" (seed: u32) {
  var rng = random.new(seed)
  for _ in 0..10 { expect_the_best(small_task(edit rng)) }
}

test "the best recipe makes up for lots that are in the mixer and can't be drawn on" (seed: u32) {
  var rng = random.new(seed), task = small_task(edit rng)
  for _ in 0..2 {
    amount = rng.below(5)
    task.added.push(amount)
    task.size += amount
    for edit target in task.targets {
      target.levels.push(F64(rng.between(-1, 8)))
      target.replaced += 1
    }

    expect_the_best(task)
  }
}

test "no recipe within some bounds is better than the one that's found" (seed: u32) {
  var rng = random.new(seed)
  task = small_task(edit rng)
  recipes = all_recipes(task.stock.map(units => Int(units)), task.remaining)
  bounds = recipes[rng.below(recipes.size)].map(amount => Bounds {
    low: rng.between(0, amount),
    high: amount + rng.below(4),
  })

  within = all_recipes(bounds.map(bound => bound.high), task.remaining).filter(amounts => {
    List.filled_by(bounds.size, i => i).all(i => amounts[i] >= bounds[i].low)
  })

  found = best_within(task, bounds, 1000)
  expect found.is_best and within.has(found.amounts)
  expect exact_score(task, found.amounts) == within.map(each => exact_score(task, each)).min()
}

test "rounding error in a recipe that costs nothing doesn't leave it in doubt" {
  expect_the_best(Task {
    size: 11,
    remaining: 6,
    added: [1, 0, 2, 2],
    stock: [1, 5, 2, 2],
    costs: [2.0, 2.0, -1.0, -1.0],
    targets: [
      Target {
        levels: [3.0, 1.0, 1.0, 8.0],
        range: Range { low: 3.0, high: 4.0 },
        margin: widest(),
      },
      Target { levels: [6.0, 4.0, 2.0, 5.0], range: Range { low: 2.0, high: 4.0 } },
      Target {
        levels: [4.0, 1.0, -1.0, 2.0],
        range: Range { low: 1.0, high: 2.0 },
        margin: widest(),
      },
    ],
  })
}

// The best fractions are 8.6 and 1.4, and rounding them gives too little of the property.
const badly_rounded = Task {
  size: 10,
  remaining: 10,
  added: [0, 0],
  stock: [10, 10],
  costs: [1.0, 2.0],
  targets: [Target { levels: [0.0, 100.0], range: Range { low: 14.0 } }],
}

expect best_recipe(badly_rounded, 1000) == Found { amounts: [8, 2], is_best: true }
expect not best_recipe(badly_rounded, 1).is_best

// Levels and costs that span nine orders of magnitude, as when a pure additive is among the
// sources.
fn lopsided_task(edit rng: random.Rng) -> Task {
  task = small_task(edit rng)
  recipes = all_recipes(task.stock.map(units => Int(units)), task.remaining)
  reachable = recipes[rng.below(recipes.size)]
  targets = task.targets.map(_ => {
    levels = task.stock.map(_ => F64.pow(1e9, rng.float()))
    level = plain_level(task, levels, reachable)
    Target {
      levels,
      range: Range {
        low: level * (0.999 - 0.3 * rng.float()),
        high: level * (1.001 + 0.3 * rng.float()),
      },
    }
  })

  Task { ..task, targets, costs: task.stock.map(_ => F64.pow(1e9, rng.float())) }
}

fn plain_level(task: Task, levels: [F64], amounts: [Int]) -> F64 {
  var content = 0.0
  for i, amount in amounts { content += F64(task.added[i] + amount) * levels[i] }
  content / F64(task.size)
}

// Returns a recipe's cost, if it's in range.
fn plain_cost(task: Task, amounts: [Int]) -> F64? {
  for target in task.targets {
    if not (target.range.low <= plain_level(task, target.levels, amounts) <= target.range.high) {
      return none
    }
  }

  var cost = 0.0
  for i, amount in amounts { cost += F64(amount) * task.costs[i] }
  cost
}

fn expect_the_cheapest(seed: Int) {
  var rng = random.new(seed)
  task = lopsided_task(edit rng)
  recipes = all_recipes(task.stock.map(units => Int(units)), task.remaining)
  cost = plain_cost(task, best_recipe(task, 1000).amounts) else panic("the recipe is out of range")
  expect recipes
    .filter_map(each => plain_cost(task, each))
    .all(other => cost <= other * (1.0 + 1e-8))
}

test "the cheapest recipe is found among numbers of very different sizes" (seed: u32) {
  for i in 0..10 { expect_the_cheapest(10 * Int(seed) + i) }
}

test "error that one part leaves in the tableau doesn't hide a cheaper recipe in the next" {
  for i in 0..10 { expect_the_cheapest(18_815_757_930 + i) }
}

// Splitting at one bin's amount only moves the fraction to another.
test "the search finishes however many bins of one source there are" {
  bins = each(1..=11)
  task = Task {
    size: 100_000,
    remaining: 100_000,
    added: List.filled(bins + 1, 0),
    stock: List.filled(bins + 1, 100_000),
    costs: [1.0] + List.filled(bins, 2.0),
    targets: [Target { levels: [0.0] + List.filled(bins, 38.0), range: Range { low: 4.0 } }],
  }

  found = best_recipe(task, 1000)
  expect found.is_best and found.amounts[1..].sum() == 10_527
}
