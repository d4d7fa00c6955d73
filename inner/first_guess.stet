// Finds a good recipe quickly, for the search to start from.
//
// With many properties on their limits at once, almost every rounding breaks one of them, and the
// search could run out of trials before it met a recipe that's in range. So this aims inside each
// range by about as much as rounding will move the mix.
import ./bounds { Bounds }
import ./candidate { Candidate, fallback, most_rounding_error, rounding_error, worst_to_round }
import ./margins { sizings_for }
import ./relaxed { Relaxed, Solution }
import ./rounding { is_recipe }
import ./task { Task }

// How many rounding errors to aim inside by. More is likelier to land in range, but costs more.
const cautions = [0.0, 0.5, 1.0, 2.0, 4.0]

// How often the margins may be worked out again before any amount is rounded.
const settling_rounds = 50

// This is about 10 seconds' worth.
const most_work = 2e10

pub fn first_guess(task: Task) -> Candidate {
  proved require task.stock.sum() >= task.remaining
  claim is_recipe(result.amounts, task.stock, task.remaining)

  var relaxed = Relaxed(task, most_work), best = fallback(task)
  if task.has_margins() { settle_margins(edit relaxed, task) }
  for caution in cautions { round_one_by_one(edit relaxed, task, caution, edit best) }
  if best.score.miss > 0.0 and clear_of_rounding(task) is some(wanted) {
    best.improve(task, wanted)
  }

  best
}

// Works the margins out for the best fractional recipe.
fn settle_margins(edit relaxed: Relaxed, task: Task) {
  for _ in 0..settling_rounds {
    solution = relaxed.solve(task, task.widest_bounds()) else return
    if not follow_margins(edit relaxed, task, solution) { return }
  }
}

// Makes one amount whole at a time, and lets the others make up for it.
fn round_one_by_one(edit relaxed: Relaxed, task: Task, caution: F64, edit best: Candidate) {
  proved require task.stock.sum() >= task.remaining
  claim best.amounts == old best.amounts or is_recipe(best.amounts, task.stock, task.remaining)

  // This first solution is what the cushions are sized from. An amount that's settled before they
  // have moved it could keep them out of reach, so none is, unless there's no caution.
  var bounds = task.widest_bounds()
  first = relaxed.solve(task, bounds) else return
  best.improve(task, first.amounts)
  _ = take_aim(edit relaxed, task, first, caution)
  if caution == 0.0 { _ = settle_an_amount(edit bounds, task, first.amounts) }

  // About one amount for each target is fractional, and settling one often unsettles another.
  for _ in 1..4 * (task.targets.size + 1) {
    solution = relaxed.solve(task, bounds) else return
    best.improve(task, solution.amounts)
    have_margins_moved = take_aim(edit relaxed, task, solution, caution)
    was_fractional = settle_an_amount(edit bounds, task, solution.amounts)
    if not was_fractional and not have_margins_moved { return }
  }
}

// Fits the margins and the cushions to the last solution. Returns whether any margin moved.
fn take_aim(edit relaxed: Relaxed, task: Task, last: Solution, caution: F64) -> Bool {
  have_margins_moved = task.has_margins() and follow_margins(edit relaxed, task, last)
  cushions = task.targets.map(target => caution * rounding_error(task, target, last.amounts))
  relaxed.set_cushions(task, cushions)
  have_margins_moved
}

// Bounds the amount that's worst to round at its nearest whole number. Returns false if none is
// fractional.
fn settle_an_amount(edit bounds: List<Bounds>, task: Task, wanted: [F64]) -> Bool {
  i = worst_to_round(task, bounds, wanted) else return false
  nearest = wanted[i].round().to_int_clamped(bounds[i].low, bounds[i].high)
  if F64(nearest) < wanted[i] { bounds[i].high = nearest } else { bounds[i].low = nearest }
  true
}

// Brings the margins nearer to those of the last solution. Returns false if they're near enough.
fn follow_margins(edit relaxed: Relaxed, task: Task, last: Solution) -> Bool {
  margins = task.own_margins(last.amounts)
  sizings = sizings_for(task, margins)
  is_resized = sizings != relaxed.sizings
  relaxed.set_sizings(task, sizings)
  relaxed.add_cuts(task, last, margins) > 0.0 or is_resized
}

// Returns amounts that are in range however they're rounded, if there are any. A recipe that has a
// unit to spare in every amount shows that there are. This takes no account of margins.
fn clear_of_rounding(task: Task) -> List<F64>? {
  var relaxed = Relaxed(task, most_work)
  relaxed.set_cushions(task, task.targets.map(target => most_rounding_error(task, target)))
  relaxed.solve(task, task.widest_bounds())?.amounts
}
