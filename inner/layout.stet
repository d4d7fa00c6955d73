// The variables of the linear program in ./relaxed, and the position of each in its simplex method.
//
// Those of a target are in its unit, and times the batch's size.
import ./task { Task }

// What the program chooses.
pub type Input =
  | amount(source: Int)
  // How far a target falls short of its margin, as far as its cuts show.
  | shortfall(target: Int)
  // How far a target's level is moved up (1) or down (-1), to bring it into its range.
  | shift(target: Int, direction: F64)

// The weighted sums of the inputs that a program always has.
pub type Sum =
  | total_amount
  | total_shortfall
  | total_shift
  // How much of a target's property the amounts bring, once it's shifted.
  | content(target: Int)

// The inputs come first and then the sums. The tallies follow those, and the cuts come last.
pub data Layout { inputs: List<Input>, sums: List<Sum>, tally_count: Size = 0 }

// There are shortfalls only if the task has margins, and shifts only if it `may_miss`.
pub fn Layout.new(task: Task, may_miss: Bool) -> Layout {
  var inputs = List.filled_by(task.stock.size, source => Input.amount(source))
  if task.has_margins() {
    for target in 0..task.targets.size { inputs.push(:shortfall(target)) }
  }

  if may_miss {
    for target in 0..task.targets.size {
      for direction in [1.0, -1.0] { inputs.push(:shift(target, direction)) }
    }
  }

  var sums: List<Sum> = [:total_amount, :total_shortfall, :total_shift]
  for target in 0..task.targets.size { sums.push(:content(target)) }
  Layout { inputs, sums }
}

pub fn Layout.position_of(self, sum: Sum) -> Int {
  @inputs.size + (@sums.find(sum) else panic("there's no such target"))
}

pub fn Layout.position_of_tally(self, tally: Int) -> Int { @inputs.size + @sums.size + tally }

pub fn Layout.position_of_cut(self, cut: Int) -> Int { @position_of_tally(@tally_count) + cut }

// Returns each input's weight in a sum.
pub fn Layout.weights_of(self, task: Task, sum: Sum) -> List<F64> {
  match sum {
    :total_amount => @inputs.map(input => one_if(input is :amount(_)))
    :total_shortfall => @inputs.map(input => one_if(input is :shortfall(_)))
    :total_shift => @inputs.map(input => one_if(input is :shift(_, _)))
    :content(target) => {
      (levels, unit) = (task.targets[target].source_levels(), task.targets[target].unit())
      @inputs.map(input => match input {
        :amount(source) => levels[source] / unit
        :shift(own, direction) if own == target => direction
        :shift(_, _) | :shortfall(_) => 0.0
      })
    }
  }
}

// Returns each input's weight in a tally that has these multiples of the amounts.
pub fn Layout.weights_of_tally(self, multiples: [F64]) -> List<F64> {
  @inputs.map(input => if input is :amount(source) { multiples[source] } else { 0.0 })
}

// Returns each input's weight in a cut that gives the amounts these weights. Its target's shortfall
// and shifts can make up whatever the amounts lack.
pub fn Layout.weights_of_cut(self, target: Int, weights: [F64]) -> List<F64> {
  @inputs.map(input => match input {
    :amount(source) => weights[source]
    :shortfall(own) | :shift(own, _) => one_if(own == target)
  })
}

fn one_if(is_counted: Bool) -> F64 {
  if is_counted { 1.0 } else { 0.0 }
}
