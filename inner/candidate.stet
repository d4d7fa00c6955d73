// Whole recipes made from fractional ones, and what that rounding does to the mix.
import ./bounds { Bounds }
import ./rounding { is_recipe, round_to_recipe }
import ./task { Score, Target, Task, floats }
import ./tolerances { least_rounding, tie }

// `score` is the one to beat, which is tied with the amounts' own.
pub data Candidate { amounts: List<Int>, score: Score }

// Returns a recipe that takes no account of the targets.
pub fn fallback(task: Task) -> Candidate {
  proved require task.stock.sum() >= task.remaining
  claim is_recipe(result.amounts, task.stock, task.remaining)

  nothing = List.filled(task.stock.size, 0.0)
  var candidate = Candidate {
    amounts: round_to_recipe(nothing, task.stock, task.remaining),
    score: Score { miss: F64.infinity(), cost: 0.0 },
  }

  candidate.improve(task, nothing)
  candidate
}

// Rounds these amounts, and becomes that recipe if it's better.
pub fn Candidate.improve(edit self, task: Task, wanted: [F64]) {
  proved require task.stock.sum() >= task.remaining
  claim @amounts == old @amounts or is_recipe(@amounts, task.stock, task.remaining)

  amounts = round_to_recipe(wanted, task.stock, task.remaining)
  score = task.score_against(floats(amounts), @score) else return
  @score = score.in_place_of(@score)
  @amounts = amounts
}

// Returns about how far rounding these amounts would move a property's level. It's never 0.
pub fn rounding_error(task: Task, target: Target, wanted: [F64]) -> F64 {
  level = target.level_in(task.fractions(wanted))
  var variance = 0.0
  for i, amount in wanted {
    // An error that's spread evenly over one unit has a variance of 1/12.
    if amount != amount.round() { variance += (target.levels[i] - level).powi(2) / 12.0 }
  }

  variance.sqrt() / F64(task.size) + least_rounding * target.unit()
}

// Returns a bound on how far rounding any amounts could move a property's level. Rounding keeps
// their total, so each level may be measured from any base, and the median gives the least bound.
pub fn most_rounding_error(task: Task, target: Target) -> F64 {
  usable = List.filled_by(task.stock.size, i => i).filter(i => task.stock[i] > 0)
  levels = usable.map(i => target.levels[i]).sorted_by(level => level)
  levels.sum(level => (level - levels[levels.size / 2]).abs()) / F64(task.size)
}

// Returns the source whose rounding would disturb the mix most, if any has a fractional amount.
// It's best settled first, while the others can still make up for it. It's often a strong additive.
pub fn worst_to_round(task: Task, bounds: [Bounds], wanted: [F64]) -> Int? {
  fractions = task.fractions(wanted)
  fractional = List.filled_by(wanted.size, i => i).filter(i => {
    wanted[i] != wanted[i].round() and F64(bounds[i].low) < wanted[i] < F64(bounds[i].high)
  })

  var harms = List.filled(wanted.size, 0.0)
  for target in task.targets {
    (level, unit) = (target.level_in(fractions), target.unit())
    room = (target.range.high - target.range.low).clamp(tie * unit, unit)
    for i in fractional {
      harms[i] += ((wanted[i] - wanted[i].round()) * (target.levels[i] - level)).abs() / room
    }
  }

  fractional.max_by(i => harms[i])
}
