// Finds the best recipe in whole units, by branch and bound.
//
// The best fractional recipe sits on the edge of its ranges, so rounding it often takes it outside.
// The search splits the recipes in two at a fractional amount, and looks in the most promising part
// first. It drops a part when even its best fractional recipe is no better than one that it has.
// It also splits a part by which of its two margins a target has, as ./margins explains.
import ./candidate { worst_to_round }
import ./first_guess { first_guess }
import ./margins { Sizing, first_sizings, worst_unsettled }
import ./relaxed { Bounds, Relaxed, has_recipe, is_within, widest_bounds }
import ./rounding { is_recipe }
import ./task { Score, Task, tie }

// `is_best` says that every other recipe was ruled out.
pub data Found { amounts: List<Int>, is_best: Bool }

// The recipes within some bounds. With these sizings, none of them scores better than `hope`.
data Part { bounds: List<Bounds>, sizings: List<Sizing> = [], hope: Score, depth: Int }

// This is about 5 ms' worth, and only a task with over a hundred sources comes near it.
const work_per_trial = 1e7

// Returns the best recipe whose amounts are within these bounds, which take the stock's place.
pub fn best_within(task: Task, bounds: [Bounds], max_trials: Int) -> Found {
  proved require has_recipe(bounds, task.remaining)
  claim is_within(result.amounts, bounds, task.remaining)
  claim before best_recipe(given, _) { is_left_to_choose(given, task, bounds) }

  extra = best_recipe(left_to_choose(task, bounds), max_trials)
  Found { ..extra, amounts: List.filled_by(bounds.size, i => bounds[i].low + extra.amounts[i]) }
}

// Returns the task as it would be if the least of each source were in the mixer already. Then no
// rounding can take a recipe out of its bounds.
fn left_to_choose(task: Task, bounds: [Bounds]) -> Task {
  Task {
    ..task,
    remaining: task.remaining - bounds.sum(bound => bound.low),
    added: List.filled_by(task.added.size, lot => {
      task.added[lot] + if lot < bounds.size { bounds[lot].low } else { 0 }
    }),
    stock: bounds.map(bound => bound.high - bound.low),
  }
}

// Whether choosing a recipe for `rest` is choosing what to add to the bounds' leasts in `task`.
spec fn is_left_to_choose(rest: Task, task: Task, bounds: [Bounds]) -> Bool {
  rest.size == task.size
    and identical(rest.costs, task.costs)
    and identical(rest.targets, task.targets)
    and rest.remaining + bounds.sum(bound => bound.low) == task.remaining
    and rest.stock.size == bounds.size
    and (every i, bound in bounds { bound.low + rest.stock[i] == bound.high })
    and rest.added.size == task.added.size
    and every lot, amount in task.added {
      rest.added[lot] == if lot < bounds.size { amount + bounds[lot].low } else { amount }
    }
}

// Looks in at most `max_trials` parts.
pub fn best_recipe(task: Task, max_trials: Int) -> Found {
  proved require task.stock.sum() >= task.remaining
  claim is_recipe(result.amounts, task.stock, task.remaining)

  var relaxed = Relaxed(task, work_per_trial * F64(max_trials))
  var parts = Heap<Part>()
  var best = first_guess(task)
  var is_sure = true
  hope = Score { miss: 0.0, cost: -F64.max_value() }
  parts.push(
    Part { bounds: widest_bounds(task), sizings: first_sizings(task), hope, depth: 0 },
    is_more_promising,
  )

  for _ in 0..max_trials {
    part = next_part(edit parts, best.score) else break
    relaxed.set_sizings(task, part.sizings)
    wanted = relaxed.solve(task, part.bounds) else {
      is_sure = false
      continue
    }

    best.improve(task, wanted)

    tried = Part { ..part, hope: relaxed.hope(task, wanted), depth: part.depth + 1 }
    if not could_beat(tried.hope, best.score) { continue }

    margins = task.own_margins(wanted)
    _ = relaxed.add_cuts(task, wanted, margins)
    if worst_unsettled(task, wanted, margins, part.sizings) is some(target) {
      split_sizing(tried, target, edit parts)
    } else if worst_to_round(task, part.bounds, wanted) is some(source) {
      split_amount(task, tried, source, wanted[source], edit parts)
    } else if not task.has_margins() {
      // These amounts are whole, so only rounding error makes them seem better than they are.
      is_sure = false
    } else if part.bounds.find_where(bound => bound.low < bound.high) is some(source) {
      // This recipe has been judged, but its hope doesn't rule out those beside it.
      split_amount(task, tried, source, wanted[source], edit parts)
    }
  }

  is_best = is_sure and next_part(edit parts, best.score) is none
  Found { amounts: best.amounts, is_best }
}

// Whether a part could hold a better score. If its hope is less crowded by so little that it ties,
// its cost doesn't settle the matter, since a recipe between the two may be far cheaper.
fn could_beat(hope: Score, score: Score) -> Bool {
  is_roomier = hope.crowding < score.crowding - 0.01 * tie * (1.0 + score.crowding)
  hope.beats(score) or (is_roomier and not score.beats(Score { ..hope, cost: score.cost }))
}

// Among equals the deepest comes first, since it's nearest to a whole recipe.
fn is_more_promising(a: Part, b: Part) -> Bool {
  a.hope.beats(b.hope) or (not b.hope.beats(a.hope) and a.depth > b.depth)
}

// Returns the most promising part that could hold a better score than this.
fn next_part(edit parts: Heap<Part>, score: Score) -> Part? {
  while parts.pop(is_more_promising) is some(part) {
    if could_beat(part.hope, score) { return part }
  }

  none
}

// Queues a part with each of a target's two margins.
fn split_sizing(part: Part, target: Int, edit parts: Heap<Part>) {
  for sizing in [Sizing.own, Sizing.widest] {
    var sizings = copy part.sizings
    sizings[target] = sizing
    parts.push(Part { ..part, sizings }, is_more_promising)
  }
}

// Queues the recipes on each side of a source's amount.
fn split_amount(task: Task, part: Part, source: Int, amount: F64, edit parts: Heap<Part>) {
  Bounds { low, high } = part.bounds[source]
  below = amount.floor().to_int_clamped(low, high - 1)
  for side in [Bounds { low, high: below }, Bounds { low: below + 1, high }] {
    var bounds = copy part.bounds
    bounds[source] = side
    if can_total(bounds, task.remaining) { parts.push(Part { ..part, bounds }, is_more_promising) }
  }
}

fn can_total(bounds: [Bounds], total: Int) -> Bool {
  bounds.sum(bound => i128(bound.low)) <= total <= bounds.sum(bound => i128(bound.high))
}
