// A task without the rule that amounts are whole, which makes it a linear program.
import ./setup { Range }
import ./simplex { Penalty, Simplex, Slope }
import ./task { Target, Task }

// The least and the most of a source that may be used.
pub data Bounds { low: Int, high: Int }

// The variables are each source's amount, then the amounts' total, and then how much of each
// property they bring, in its target's unit.
pub type Relaxed { simplex: Simplex, penalties: List<Penalty> }

pub fn Relaxed.new(task: Task) -> Relaxed {
  var sums: List<List<F64>> = [List.filled(task.stock.size, 1.0)]
  var penalties = List.filled_by(task.stock.size, i => rule(0, task.stock[i], task.costs[i]))
  penalties.push(rule(task.remaining, task.remaining, 0.0))
  for target in task.targets {
    unit = target.unit()
    sums.push(target.levels.map(level => level / unit))
    penalties.push(target_penalty(task, target, target.aim()))
  }

  Relaxed { simplex: Simplex(task.stock.size, sums, F64(task.size)), penalties }
}

// Returns the best amounts within these bounds, or none if rounding error hides them.
pub fn Relaxed.solve(edit self, bounds: [Bounds]) -> List<F64>? {
  for i, bound in bounds {
    @penalties[i].breaks[0] = F64(bound.low)
    @penalties[i].breaks[1] = F64(bound.high)
  }

  // An amount that's whole but for rounding error could seem to beat the very recipe that it is.
  var amounts = try @simplex.solve(@penalties)
  for i, edit amount in amounts {
    if amount.is_near(amount.round(), @simplex.slack[i]) { amount = amount.round() }
  }

  amounts
}

// Has later solutions keep inside each target's aim by its cushion, as far as they can.
pub fn Relaxed.set_cushions(edit self, task: Task, cushions: [F64]) {
  for i, target in task.targets {
    aim = target.clear_of(target.aim(), cushions[i])
    @penalties[task.stock.size + 1 + i] = target_penalty(task, target, aim)
  }
}

pub fn widest_bounds(task: Task) -> List<Bounds> {
  task.stock.map(stock => Bounds { low: 0, high: min(stock, task.remaining) })
}

fn rule(low: Int, high: Int, cost: F64) -> Penalty {
  Penalty {
    breaks: [F64(low), F64(high)],
    slopes: [
      Slope { goal: :rules, rate: -1.0 },
      Slope { goal: :cost, rate: cost },
      Slope { goal: :rules, rate: 1.0 },
    ],
  }
}

fn target_penalty(task: Task, target: Target, aim: Range) -> Penalty {
  var present = 0.0
  for i, amount in task.added { present += F64(amount) * target.levels[i] }

  unit = target.unit()
  levels = [target.range.low, aim.low, aim.high, target.range.high]
  Penalty {
    breaks: levels.map(level => (level * F64(task.size) - present) / unit),
    slopes: [
      Slope { goal: :ranges, rate: -1.0 },
      Slope { goal: :aims, rate: -1.0 },
      Slope { goal: :cost, rate: 0.0 },
      Slope { goal: :aims, rate: 1.0 },
      Slope { goal: :ranges, rate: 1.0 },
    ],
  }
}
