import random
import ./setup { Range }
import ./task { Target }

// Every way to split a total among the stocks.
fn all_recipes(stock: [Int], total: Int) -> List<List<Int>> {
  if stock.is_empty() {
    return if total == 0 { [[]] } else { [] }
  }

  var recipes = List<List<Int>>()
  for first in 0..=min(stock[0], total) {
    for rest in all_recipes(stock[1..], total - first) { recipes.push([first] + rest) }
  }

  recipes
}

// Judges a recipe in exact integers, for a task whose limits are 1 to 6 and whose levels and costs
// are whole. Each miss is a share of its lower limit, which divides 60.
fn exact_score(task: Task, amounts: [Int]) -> (Int, Int) {
  var miss = 0, cost = 0
  for i, amount in amounts { cost += amount * whole(task.costs[i]) }
  for target in task.targets {
    var content = 0
    for i, amount in amounts {
      content += (task.added[i] + amount) * whole(target.levels[i])
    }

    (low, high) = (whole(target.range.low), whole(target.range.high))
    miss += max(max(low * task.size - content, content - high * task.size), 0) * (60 / low)
  }

  (miss, cost)
}

fn whole(number: F64) -> Int { number.to_int() else panic("not a number") }

// Small whole numbers make for many ties, and for recipes that are exactly on a limit.
fn small_task(edit rng: random.Rng) -> Task {
  count = rng.between(1, 4)
  added = List.filled_by(count, _ => rng.below(3))
  stock = List.filled_by(count, i => rng.below(10) + if i == 0 { 1 } else { 0 })
  remaining = rng.between(1, stock.sum())
  targets = List.filled_by(rng.below(4), _ => {
    low = rng.between(1, 4)
    Target {
      levels: List.filled_by(count, _ => F64(rng.between(-1, 8))),
      range: Range { low: F64(low), high: F64(low + rng.below(3)) },
    }
  })

  Task {
    size: added.sum() + remaining,
    remaining,
    added,
    stock: stock.map(units => units),
    costs: List.filled_by(count, _ => F64(rng.between(-1, 5))),
    targets,
  }
}

test "no recipe is better than the one that's found" (seed: u32) { compare_with_all_recipes(seed) }

test "rounding error in a recipe that costs nothing doesn't leave it in doubt" {
  compare_with_all_recipes(3)
}

fn compare_with_all_recipes(seed: Int) {
  var rng = random.new(seed)
  for _ in 0..10 {
    task = small_task(edit rng)
    recipes = all_recipes(task.stock.map(units => Int(units)), task.remaining)
    found = best_recipe(task, 1000)
    expect found.is_best and recipes.has(found.amounts)
    expect exact_score(task, found.amounts) == recipes.map(each => exact_score(task, each)).min()
  }
}

// The best fractions are 8.6 and 1.4, and rounding them gives too little of the property.
const badly_rounded = Task {
  size: 10,
  remaining: 10,
  added: [0, 0],
  stock: [10, 10],
  costs: [1.0, 2.0],
  targets: [Target { levels: [0.0, 100.0], range: Range { low: 14.0 } }],
}

expect best_recipe(badly_rounded, 1000) == Found { amounts: [8, 2], is_best: true }
expect not best_recipe(badly_rounded, 1).is_best
