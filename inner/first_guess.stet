// Finds a good recipe quickly, for the search to start from.
//
// With many properties on their limits at once, almost every rounding breaks one of them, and the
// search could run out of trials before it met a recipe that's in range. So this aims inside each
// range by about as much as rounding will move the mix.
import ./candidate { Candidate, rounded, rounding_error, worst_to_round }
import ./relaxed { Relaxed, widest_bounds }
import ./rounding { is_recipe }
import ./task { Task }

// How many rounding errors to aim inside by. More is likelier to land in range, but costs more.
const cautions = [0.0, 0.5, 1.0, 2.0, 4.0]

pub fn first_guess(task: Task) -> Candidate {
  proved require task.stock.sum() >= task.remaining
  claim is_recipe(result.amounts, task.stock, task.remaining)

  var relaxed = Relaxed(task), best = rounded(task, List.filled(task.stock.size, 0.0))
  for caution in cautions {
    var bounds = widest_bounds(task)

    // About one amount for each target is fractional, and settling one often unsettles another.
    for step in 0..4 * (task.targets.size + 1) {
      wanted = relaxed.solve(bounds) else break
      candidate = rounded(task, wanted)
      if candidate.score.beats(best.score) { best = candidate }

      errors = task.targets.map(target => rounding_error(task, target, wanted))
      relaxed.set_cushions(task, errors.map(error => caution * error))
      if worst_to_round(task, bounds, wanted) is some(i) {
        nearest = wanted[i].round().to_int_clamped(bounds[i].low, bounds[i].high)
        if F64(nearest) < wanted[i] { bounds[i].high = nearest } else { bounds[i].low = nearest }
      } else if step > 0 {
        break
      }
    }
  }

  best
}
