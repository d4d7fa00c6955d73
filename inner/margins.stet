// Puts margins in terms that a linear program can work with.
//
// A margin is the smaller of two: the recipe's own, which is some standard deviations, and the
// widest that its range allows. So the best recipe is the better of the best under each, and the
// search tries both. An own margin is curved, but it's convex, so a plane that touches it is
// nowhere above it. Enough of those, called cuts, come as near to it as is needed. The widest
// margin is flat, so it takes just one cut at each limit.
import ./task { Target, Task }

// Which margin a target is given. An unsettled one has none, which is a bound on both the others.
pub type Sizing = unsettled | own | widest

// With any amounts, a target falls short of its margin by at least `floor` less their weighted
// sum. That's in its unit, and times the batch's size.
pub data Cut { weights: List<F64>, floor: F64 }

// A steeper cut would hide the rest of a task in its rounding error.
const steepest = 1e7

// A target starts with its own margin if no recipe's could be too wide.
pub fn first_sizings(task: Task) -> List<Sizing> {
  task.targets.map(target => {
    if 0.0 < target.most_own_margin() <= target.range.widest_margin() { :own } else { :unsettled }
  })
}

// Returns the sizings that are right for a recipe that has these own margins.
pub fn sizings_for(task: Task, margins: [F64]) -> List<Sizing> {
  List.filled_by(margins.size, i => {
    if task.targets[i].most_own_margin() == 0.0 { return :unsettled }
    if margins[i] < task.targets[i].range.widest_margin() { :own } else { :widest }
  })
}

// Returns the unsettled target whose shortfall is worst with these amounts and own margins, if any.
pub fn worst_unsettled(task: Task, wanted: [F64], margins: [F64], sizings: [Sizing]) -> Int? {
  fractions = task.fractions(wanted)
  var worst: Int? = none, most = 0.0
  for i, target in task.targets {
    if sizings[i] != :unsettled or margins[i] == 0.0 { continue }

    shortfall = target.shortfall(target.level_in(fractions), margins[i]) / target.unit()
    if shortfall > most { (worst, most) = (i, shortfall) }
  }

  worst
}

// Returns the cut that's exact for a mix with these fractions, or a weaker one if that's too steep.
pub fn cut_at(task: Task, target: Target, sizing: Sizing, fractions: [F64]) -> Cut {
  (limit, inward) = target.nearer_limit(target.level_in(fractions))
  slopes = if sizing == :own {
    target.own_margin_slopes(fractions)
  } else {
    List.filled(fractions.size, target.range.widest_margin())
  }

  unit = target.unit()
  easing = max(1.0, (slopes.map(slope => slope.abs()).max() else 0.0) / (steepest * unit))
  var weights = List.filled_by(fractions.size, i => {
    (inward * (target.levels[i] - limit) - slopes[i] / easing) / unit
  })

  var floor = 0.0
  for i, amount in task.added { floor -= F64(amount) * weights[i] }
  weights.truncate(task.stock.size)
  Cut { weights, floor }
}
