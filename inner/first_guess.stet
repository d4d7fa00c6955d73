// Finds a good recipe quickly, for the search to start from.
//
// With many properties on their limits at once, almost every rounding breaks one of them, and the
// search could run out of trials before it met a recipe that's in range. So this aims inside each
// range by about as much as rounding will move the mix.
import ./candidate { Candidate, fallback, most_rounding_error, rounding_error, worst_to_round }
import ./margins { sizings_for }
import ./relaxed { Relaxed, Solution }
import ./rounding { is_recipe }
import ./task { Task }

// How many rounding errors to aim inside by. More is likelier to land in range, but costs more.
const cautions = [0.0, 0.5, 1.0, 2.0, 4.0]

// How often the margins may be worked out again before any amount is rounded.
const settling_rounds = 50

// This is about 10 seconds' worth.
const most_work = 2e10

pub fn first_guess(task: Task) -> Candidate {
  proved require task.stock.sum() >= task.remaining
  claim is_recipe(result.amounts, task.stock, task.remaining)

  var relaxed = Relaxed(task, most_work), best = fallback(task)
  if task.has_margins() {
    for _ in 0..settling_rounds {
      solution = relaxed.solve(task, task.widest_bounds()) else break
      if not follow_margins(edit relaxed, task, solution) { break }
    }
  }

  for caution in cautions {
    var bounds = task.widest_bounds()

    // About one amount for each target is fractional, and settling one often unsettles another.
    for step in 0..4 * (task.targets.size + 1) {
      solution = relaxed.solve(task, bounds) else break
      wanted = solution.amounts
      best.improve(task, wanted)

      is_changed = task.has_margins() and follow_margins(edit relaxed, task, solution)
      errors = task.targets.map(target => rounding_error(task, target, wanted))
      relaxed.set_cushions(task, errors.map(error => caution * error))

      // An amount that's settled before the cushions have moved it could keep them out of reach.
      if step == 0 and caution > 0.0 { continue }

      if worst_to_round(task, bounds, wanted) is some(i) {
        nearest = wanted[i].round().to_int_clamped(bounds[i].low, bounds[i].high)
        if F64(nearest) < wanted[i] { bounds[i].high = nearest } else { bounds[i].low = nearest }
      } else if step > 0 and not is_changed {
        break
      }
    }
  }

  if best.score.miss > 0.0 and clear_of_rounding(task) is some(wanted) {
    best.improve(task, wanted)
  }

  best
}

// Returns amounts that are in range however they're rounded, if there are any. A recipe that has a
// unit to spare in every amount shows that there are. This takes no account of margins.
fn clear_of_rounding(task: Task) -> List<F64>? {
  var relaxed = Relaxed(task, most_work)
  relaxed.set_cushions(task, task.targets.map(target => most_rounding_error(task, target)))
  relaxed.solve(task, task.widest_bounds())?.amounts
}

// Brings the margins nearer to those of the last solution. Returns false if they're near enough.
fn follow_margins(edit relaxed: Relaxed, task: Task, last: Solution) -> Bool {
  margins = task.own_margins(last.amounts)
  sizings = sizings_for(task, margins)
  is_resized = sizings != relaxed.sizings
  relaxed.set_sizings(task, sizings)
  relaxed.add_cuts(task, last, margins) > 0.0 or is_resized
}
