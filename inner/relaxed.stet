// A task without the rule that amounts are whole. With cuts in place of its margins, that's a
// linear program, and no recipe scores better than its answer seems to.
import ./bounds { Bounds }
import ./candidate { rounding_error }
import ./layout { Layout }
import ./margins { Sizing, cut_at, first_sizings }
import ./setup { Range }
import ./simplex { Goal, Penalty, Simplex, Slope }
import ./task { Score, Target, Task }
import ./tolerances { forgiven, least_cut }

// Totals of misses and of shortfalls that count as none at all.
pub data Leeway { miss: F64 = 0.0, shortfall: F64 = 0.0 }

// `amounts` has an item for each source. The others have one for each target, as a fraction of its
// unit, and that's 0 if the program has no such variable.
pub data Solution { amounts: List<F64>, shortfalls: List<F64>, shifts: List<F64> }

pub type Relaxed {
  layout: Layout,
  simplex: Simplex,
  // There's one for each variable.
  penalties: List<Penalty>,
  pub readonly sizings: List<Sizing>,
  cushions: List<F64>,
  leeway: Leeway = Leeway {},
  pub readonly tallies: List<List<F64>> = [],
  cuts: List<KeptCut> = [],
  most_work: F64,
}

// `idle` is how many rounds of cuts there have been since this one last held a solution back.
data KeptCut { target: Int, sizing: Sizing, floor: F64, idle: Int = 0 }

// How much more a target falls short than its cuts show, and how far rounding would move it.
data Underrated { target: Int, error: F64, rounding: F64 }

// Each cut slows every step of the simplex method, so few are made at once, and few idle ones kept.
const most_new_cuts = 8
const most_idle_cuts = 40

// How many times as much the cushion at a limit counts as a margin does. A margin that's out of
// reach could otherwise push another property onto its limit, where rounding would make it miss.
const cushion_weight = 1024.0

// It makes no more cuts once the simplex method has done `most_work`. With hundreds of sources and
// a margin that's out of reach, they could go on for many minutes. There can be leeway for misses
// only if it `may_miss`.
pub fn Relaxed.new(task: Task, most_work: F64, may_miss: Bool = false) -> Relaxed {
  layout = Layout(task, may_miss)
  var penalties = layout.inputs.map(input => match input {
    :amount(source) => rule(0, task.stock[source], task.costs[source])
    :shortfall(_) | :shift(_, _) => at_least(0.0)
  })

  for sum in layout.sums {
    penalties.push(match sum {
      :total_amount => rule(task.remaining, task.remaining, 0.0)
      :total_shortfall => at_most(0.0, :aims)
      :total_shift => at_most(0.0, :rules)
      :content(target) => target_penalty(task, task.targets[target], 0.0)
    })
  }

  weights = layout.sums.map(sum => layout.weights_of(task, sum))
  simplex = Simplex(layout.inputs.size, weights, F64(task.size))
  (sizings, cushions) = (first_sizings(task), List.filled(task.targets.size, 0.0))
  Relaxed { layout, simplex, penalties, sizings, cushions, most_work }
}

// Returns the best solution within these bounds, or none if rounding error hides it.
pub fn Relaxed.solve(edit self, task: Task, bounds: [Bounds]) -> Solution? {
  for position, input in @layout.inputs {
    :amount(source) = input else continue
    @penalties[position].breaks[0] = F64(bounds[source].low)
    @penalties[position].breaks[1] = F64(bounds[source].high)
  }

  var found = @simplex.solve(@penalties, is_wary: not @cuts.is_empty())

  // Cuts that are all but parallel can be too much for the arithmetic. New ones can be made.
  if found is none and not @cuts.is_empty() {
    for cut in reverse 0..@cuts.size { @drop_cut(cut) }
    found = @simplex.solve(@penalties)
  }

  @solution_from(task, try found)
}

// Sorts out the inputs' values.
fn Relaxed.solution_from(self, task: Task, values: [F64]) -> Solution {
  var solution = Solution {
    amounts: List.filled(task.stock.size, 0.0),
    shortfalls: List.filled(task.targets.size, 0.0),
    shifts: List.filled(task.targets.size, 0.0),
  }

  for position, value in values {
    match @layout.inputs[position] {
      :amount(source) => solution.amounts[source] = snapped(value, @simplex.slack[position])
      :shortfall(target) => solution.shortfalls[target] = value / F64(task.size)
      :shift(target, _) => solution.shifts[target] += value / F64(task.size)
    }
  }

  solution
}

// An amount that's whole but for rounding error could seem to beat the very recipe that it is.
fn snapped(amount: F64, slack: F64) -> F64 {
  if amount.is_near(amount.round(), slack) { amount.round() } else { amount }
}

// Returns the score that the last solution seems to have, less the leeway. Returns none if no
// amounts are within the spans, or if there's leeway for shortfalls and it isn't enough.
pub fn Relaxed.hope(self, task: Task, last: Solution) -> Score? {
  if @simplex.breaks_rules(@penalties) { return none }

  fractions = task.fractions(last.amounts)
  misses = task.targets.sum(target => target.miss(target.level_in(fractions)) / target.unit())
  shortfall = excess(last.shortfalls.sum(), @leeway.shortfall)
  if @leeway.shortfall > 0.0 and shortfall > 0.0 { return none }

  Score { miss: excess(misses, @leeway.miss), shortfall, cost: task.cost_of(last.amounts) }
}

// This gives a total the benefit of any rounding error.
fn excess(total: F64, allowed: F64) -> F64 {
  if total - allowed < forgiven { 0.0 } else { total - allowed }
}

// Adds cuts at the last solution, which has these own margins. Returns the most that one of them
// corrects, in rounding errors, which is 0 if it added none.
pub fn Relaxed.add_cuts(edit self, task: Task, last: Solution, margins: [F64]) -> F64 {
  if @simplex.work > @most_work { return 0.0 }

  targets = @underrated_targets(task, last, margins)
  if targets.is_empty() { return 0.0 }

  @drop_idle_cuts()
  fractions = task.fractions(last.amounts)
  for Underrated { target, .. } in targets.first_items(most_new_cuts) {
    cut = cut_at(task, task.targets[target], @sizings[target], fractions)
    @simplex.add_sum(@layout.weights_of_cut(target, cut.weights))
    kept = KeptCut { target, sizing: @sizings[target], floor: cut.floor }
    @penalties.push(@cut_penalty(task, kept))
    @cuts.push(kept)
  }

  targets.map(each => each.error / each.rounding).max() else 0.0
}

// Returns the targets whose shortfalls are larger than their cuts show, with the worst first.
fn Relaxed.underrated_targets(
  self,
  task: Task,
  last: Solution,
  margins: [F64],
) -> List<Underrated> {
  fractions = task.fractions(last.amounts)
  var found = List<Underrated>()
  for i, target in task.targets {
    if @sizings[i] == :unsettled { continue }

    (level, unit) = (target.level_in(fractions), target.unit())
    (limit, inward) = target.nearer_limit(level)
    margin = if @sizings[i] == :own { margins[i] } else { target.range.widest_margin() }
    shown = last.shortfalls[i] + last.shifts[i]
    error = (margin + @cushions[i] - inward * (level - limit)) / unit - shown

    // An error that's far less than rounding will bring isn't worth a cut yet.
    rounding = rounding_error(task, target, last.amounts) / unit
    if error > max(0.001 * rounding, least_cut) {
      found.push(Underrated { target: i, error, rounding })
    }
  }

  found.sorted_by(each => -each.error)
}

fn Relaxed.drop_idle_cuts(edit self) {
  for i, edit cut in @cuts {
    cut.idle = if @simplex.is_free(@layout.position_of_cut(i)) { 0 } else { cut.idle + 1 }
  }

  while @cuts.count(cut => cut.idle > 0) > most_idle_cuts {
    @drop_cut(@cuts.find_max_by(cut => cut.idle) else panic("some are idle"))
  }
}

fn Relaxed.drop_cut(edit self, cut: Int) {
  position = @layout.position_of_cut(cut)
  @simplex.remove_sum(position)
  _ = @penalties.remove(position)
  _ = @cuts.remove(cut)
}

// Has later solutions be as cheap as they can within this leeway.
pub fn Relaxed.set_leeway(edit self, task: Task, leeway: Leeway) {
  @leeway = leeway
  @penalties[@layout.position_of(:total_shortfall)].breaks[0] = leeway.shortfall * F64(task.size)
  @penalties[@layout.position_of(:total_shift)].breaks[0] = leeway.miss * F64(task.size)
}

pub fn Relaxed.set_tallies(edit self, take tallies: List<List<F64>>) {
  (first, end) = (@layout.position_of_tally(0), @layout.position_of_cut(0))
  @simplex.replace_sums(first, end, tallies.map(tally => @layout.weights_of_tally(tally)))
  @penalties = @penalties[..first] + List.filled(tallies.size, rule(0, 0, 0.0)) + @penalties[end..]
  @layout.tally_count = tallies.size
  @tallies = tallies
}

// Has later solutions keep each tally within its span.
pub fn Relaxed.set_spans(edit self, spans: [Range]) {
  require spans.size == @tallies.size

  for i, span in spans {
    @penalties[@layout.position_of_tally(i)].breaks = [span.low, span.high]
  }
}

// Has later solutions give each target this margin.
pub fn Relaxed.set_sizings(edit self, task: Task, sizings: [Sizing]) {
  if sizings == @sizings { return }
  @sizings = copy sizings
  @set_penalties(task)
}

// Has later solutions keep inside each target's limits and margin by its cushion, as far as they
// can.
pub fn Relaxed.set_cushions(edit self, task: Task, take cushions: List<F64>) {
  @cushions = cushions
  @set_penalties(task)
}

fn Relaxed.set_penalties(edit self, task: Task) {
  for i, target in task.targets {
    @penalties[@layout.position_of(:content(i))] = target_penalty(task, target, @cushions[i])
  }

  for i, cut in @cuts {
    @penalties[@layout.position_of_cut(i)] = @cut_penalty(task, cut)
  }
}

// A cut only applies while its target has the margin that it was made for.
fn Relaxed.cut_penalty(self, task: Task, cut: KeptCut) -> Penalty {
  cushion = @cushions[cut.target] * F64(task.size) / task.targets[cut.target].unit()
  floor = if @sizings[cut.target] == cut.sizing { cut.floor + cushion } else { -F64.infinity() }
  at_least(floor)
}

fn rule(low: Int, high: Int, cost: F64) -> Penalty {
  Penalty {
    breaks: [F64(low), F64(high)],
    slopes: [
      Slope { goal: :rules, rate: -1.0 },
      Slope { goal: :cost, rate: cost },
      Slope { goal: :rules, rate: 1.0 },
    ],
  }
}

const flat = Slope { goal: :cost, rate: 0.0 }

fn at_least(floor: F64) -> Penalty {
  Penalty { breaks: [floor], slopes: [Slope { goal: :rules, rate: -1.0 }, flat] }
}

fn at_most(ceiling: F64, goal: Goal) -> Penalty {
  Penalty { breaks: [ceiling], slopes: [flat, Slope { goal, rate: 1.0 }] }
}

fn target_penalty(task: Task, target: Target, cushion: F64) -> Penalty {
  var present = 0.0
  for i, amount in task.added { present += F64(amount) * target.levels[i] }

  (clear, unit) = (target.clear_by(cushion), target.unit())
  levels = [target.range.low, clear.low, clear.high, target.range.high]
  Penalty {
    breaks: levels.map(level => (level * F64(task.size) - present) / unit),
    slopes: [
      Slope { goal: :ranges, rate: -1.0 },
      Slope { goal: :aims, rate: -cushion_weight },
      flat,
      Slope { goal: :aims, rate: cushion_weight },
      Slope { goal: :ranges, rate: 1.0 },
    ],
  }
}
