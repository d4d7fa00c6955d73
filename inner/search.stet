// Finds the best recipe in whole units, by branch and bound.
//
// The best fractional recipe sits on the edge of its ranges, so rounding it often takes it outside.
// The search splits the recipes in two at a fractional amount, or by which of its two margins a
// target has, as ./margins explains. It drops a part when even its best fractional recipe is no
// better than one that it has. It does all that once for each of the stages in ./stage.
//
// It looks in the parts in the order that ./frontier gives, for as many trials as ./budget allows.
// If a stage drags on, it starts again and splits at tallies, as ./tallies explains.
import ./bounds { Bounds, has_recipe, is_within }
import ./budget { Budget }
import ./candidate { Candidate, worst_to_round }
import ./first_guess { first_guess }
import ./frontier { Frontier }
import ./learning { weighted_sum }
import ./margins { sizings_for, worst_unsettled }
import ./part { Part }
import ./relaxed { Relaxed, Solution }
import ./rounding { is_recipe }
import ./stage { Stage }
import ./tallies { steady_tallies }
import ./task { Task, floats }

// `is_best` says that every other recipe was ruled out.
pub data Found { amounts: List<Int>, is_best: Bool }

type Search {
  relaxed: Relaxed,
  budget: Budget,
  // Those of this stage's parts that were worth splitting.
  solutions: List<List<F64>> = [],
}

// What came of looking in a part.
type Outcome =
  // Any better recipe that it holds is in one of these parts.
  | split(List<Part>)
  | ruled_out
  // Rounding error hid its solution, so it may hold a better recipe.
  | unsolved
  // It gave a recipe that's better in an earlier stage but worse in this one, so parts that were
  // ruled out may be of use again.
  | rival_eased

// This is about 5 ms' worth, and only a task with over a hundred sources comes near it.
const work_per_trial = 1e7

// Returns the best recipe whose amounts are within these bounds, which take the stock's place.
pub fn best_within(task: Task, bounds: [Bounds], max_trials: Int) -> Found {
  proved require has_recipe(bounds, task.remaining)
  claim is_within(result.amounts, bounds, task.remaining)
  claim before best_recipe(given, _) { is_left_to_choose(given, task, bounds) }

  extra = best_recipe(left_to_choose(task, bounds), max_trials)
  Found { ..extra, amounts: List.filled_by(bounds.size, i => bounds[i].low + extra.amounts[i]) }
}

// Returns the task as it would be if the least of each source were in the mixer already. Then no
// rounding can take a recipe out of its bounds.
fn left_to_choose(task: Task, bounds: [Bounds]) -> Task {
  Task {
    ..task,
    remaining: task.remaining - bounds.sum(bound => bound.low),
    added: List.filled_by(task.added.size, lot => {
      task.added[lot] + if lot < bounds.size { bounds[lot].low } else { 0 }
    }),
    stock: bounds.map(bound => bound.high - bound.low),
  }
}

// Whether choosing a recipe for `rest` is choosing what to add to the bounds' leasts in `task`.
spec fn is_left_to_choose(rest: Task, task: Task, bounds: [Bounds]) -> Bool {
  rest.size == task.size
    and identical(rest.costs, task.costs)
    and identical(rest.targets, task.targets)
    and rest.remaining + bounds.sum(bound => bound.low) == task.remaining
    and rest.stock.size == bounds.size
    and (every i, bound in bounds { bound.low + rest.stock[i] == bound.high })
    and rest.added.size == task.added.size
    and every lot, amount in task.added {
      rest.added[lot] == if lot < bounds.size { amount + bounds[lot].low } else { amount }
    }
}

// Looks in at most `max_trials` parts.
pub fn best_recipe(task: Task, max_trials: Int) -> Found {
  proved require task.stock.sum() >= task.remaining
  claim is_recipe(result.amounts, task.stock, task.remaining)

  var best = first_guess(task), is_best = true
  relaxed = Relaxed(task, work_per_trial * F64(max_trials), may_miss: best.score.miss > 0.0)
  var search = Search { relaxed, budget: Budget(max_trials) }
  for stage in Stage.all {
    if not search.settle(task, stage, edit best) { is_best = false }
  }

  Found { amounts: best.amounts, is_best }
}

// Looks for a recipe that's better in this stage. Returns whether it ruled out any better still.
fn Search.settle(edit self, task: Task, stage: Stage, edit best: Candidate) -> Bool {
  proved require task.stock.sum() >= task.remaining
  claim best.amounts == old best.amounts or is_recipe(best.amounts, task.stock, task.remaining)

  @budget = @budget.for_stage(stage)
  @solutions.clear()
  var frontier = Frontier(task, @relaxed.tallies.size), is_sure = true
  while frontier.next(stage.rival(best.score)) is some(part) {
    if @budget.is_spent() { return false }
    if @budget.start_round_if_due() and @renew_tallies(task) {
      (frontier, is_sure) = (Frontier(task, @relaxed.tallies.size), true)
      continue
    }

    @budget.spend_trial()
    match take @look_in(task, stage, part, edit best) {
      :split(sides) => frontier.add(sides)
      :ruled_out => {}
      :unsolved => is_sure = false
      :rival_eased => frontier = Frontier(task, @relaxed.tallies.size)
    }
  }

  is_sure
}

// Changes to the tallies that have been steadiest in this stage. Returns false if there are none.
// The parts so far have spans for the old ones, so the stage then has to start again.
fn Search.renew_tallies(edit self, task: Task) -> Bool {
  tallies = steady_tallies(task, @solutions)
  if tallies.is_empty() { return false }

  @relaxed.set_tallies(tallies)
  true
}

// Finds a part's best fractional recipe, and tries rounding that.
fn Search.look_in(
  edit self,
  task: Task,
  stage: Stage,
  part: Part,
  edit best: Candidate,
) -> Outcome {
  proved require task.stock.sum() >= task.remaining
  claim best.amounts == old best.amounts or is_recipe(best.amounts, task.stock, task.remaining)

  @relaxed.set_leeway(task, stage.leeway(best.score))
  @relaxed.set_sizings(task, part.sizings)
  @relaxed.set_spans(part.spans)
  solution = @relaxed.solve(task, part.bounds) else return :unsolved

  old_rival = stage.rival(best.score)
  best.improve(task, solution.amounts)
  rival = stage.rival(best.score)
  if old_rival.beats(rival) { return :rival_eased }

  hope = @relaxed.hope(task, solution) else return :ruled_out
  if not hope.beats(rival) { return :ruled_out }

  :split(@split(task, stage, Part { ..part, hope, depth: part.depth + 1 }, solution, best.amounts))
}

// Returns the parts to look in next, in place of one that has this solution. The
// one that's nearest to the best recipe comes last.
fn Search.split(
  edit self,
  task: Task,
  stage: Stage,
  part: Part,
  solution: Solution,
  best: [Int],
) -> List<Part> {
  wanted = solution.amounts
  if stage != :miss {
    margins = task.own_margins(wanted)
    error = @relaxed.add_cuts(task, solution, margins)
    if worst_unsettled(task, wanted, margins, part.sizings) is some(target) {
      return part.split_sizing(target, sizings_for(task, task.own_margins(floats(best)))[target])
    }

    // There's no sense in splitting at amounts that the new cuts will move far.
    if error > 1.0 { return [part] }
  }

  @solutions.push(wanted)
  if part.fractional_tally(task, @relaxed.tallies, wanted) is some(i) {
    tally = @relaxed.tallies[i]
    return part.split_tally(i, weighted_sum(tally, wanted), weighted_sum(tally, floats(best)))
  }

  // Whole amounts have been judged, but their hope doesn't rule out the recipes beside them.
  source = worst_to_round(task, part.bounds, wanted)
    else part.bounds.find_where(bound => bound.low < bound.high)
    else return []

  part.split_amount(task, source, wanted[source], best[source])
}
