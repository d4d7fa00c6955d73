// Finds the best recipe in whole units, by branch and bound.
//
// The best fractional recipe sits on the edge of its ranges, so rounding it often takes it outside.
// The search splits the recipes in two at a fractional amount, and looks in the most promising part
// first. It drops a part when even its best fractional recipe is no better than one that it has.
import ./candidate { rounded, worst_to_round }
import ./first_guess { first_guess }
import ./relaxed { Bounds, Relaxed, widest_bounds }
import ./rounding { is_recipe }
import ./task { Score, Task, tie }

// `is_best` says that every other recipe was ruled out.
pub data Found { amounts: List<Int>, is_best: Bool }

// The recipes within some bounds. None of them scores better than `hope`.
data Part { bounds: List<Bounds>, hope: Score, depth: Int }

// Looks in at most `max_trials` parts.
pub fn best_recipe(task: Task, max_trials: Int) -> Found {
  proved require task.stock.sum() >= task.remaining
  claim is_recipe(result.amounts, task.stock, task.remaining)

  var relaxed = Relaxed(task), parts = Heap<Part>(), best = first_guess(task), is_sure = true
  hope = Score { miss: 0.0, cost: -F64.max_value() }
  parts.push(Part { bounds: widest_bounds(task), hope, depth: 0 }, is_more_promising)

  for _ in 0..max_trials {
    part = next_part(edit parts, best.score) else break
    wanted = relaxed.solve(part.bounds) else {
      is_sure = false
      continue
    }

    candidate = rounded(task, wanted)
    if candidate.score.beats(best.score) { best = candidate }

    part_hope = hope_of(task, wanted)
    if part_hope.beats(best.score) and not split(task, part, wanted, part_hope, edit parts) {
      is_sure = false
    }
  }

  is_best = is_sure and next_part(edit parts, best.score) is none
  Found { amounts: best.amounts, is_best }
}

// Scores fractional amounts, giving them the benefit of any rounding error.
fn hope_of(task: Task, wanted: [F64]) -> Score {
  score = task.score(wanted)
  Score { ..score, miss: if score.miss < tie { 0.0 } else { score.miss } }
}

// Among equals the deepest comes first, since it's nearest to a whole recipe.
fn is_more_promising(a: Part, b: Part) -> Bool {
  a.hope.beats(b.hope) or (not b.hope.beats(a.hope) and a.depth > b.depth)
}

// Returns the most promising part that could hold a better score than this.
fn next_part(edit parts: Heap<Part>, score: Score) -> Part? {
  while parts.pop(is_more_promising) is some(part) {
    if part.hope.beats(score) { return part }
  }

  none
}

// Queues the recipes on each side of a fractional amount. Returns false if there isn't one.
fn split(task: Task, part: Part, wanted: [F64], hope: Score, edit parts: Heap<Part>) -> Bool {
  source = worst_to_round(task, part.bounds, wanted) else return false
  Bounds { low, high } = part.bounds[source]
  below = wanted[source].floor().to_int_clamped(low, high - 1)
  for side in [Bounds { low, high: below }, Bounds { low: below + 1, high }] {
    var bounds = copy part.bounds
    bounds[source] = side
    if can_total(bounds, task.remaining) {
      parts.push(Part { bounds, hope, depth: part.depth + 1 }, is_more_promising)
    }
  }

  true
}

fn can_total(bounds: [Bounds], total: Int) -> Bool {
  bounds.sum(bound => i128(bound.low)) <= total <= bounds.sum(bound => i128(bound.high))
}
