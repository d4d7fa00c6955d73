// Linear programming with ranked goals, by the simplex method.
//
// The variables are some inputs, followed by some weighted sums of them. There are no hard
// constraints. Each variable has a convex, piecewise linear penalty, and each piece of that counts
// toward one goal. So the method can start from any point, and a problem whose penalties have been
// changed a little, or that has a few more sums, is solved again in a few steps.

// No gain in a later goal makes up for any loss in an earlier one.
pub type Goal = rules | ranges | aims | cost

pub data Slope { goal: Goal, rate: F64 }

// slopes[i] applies between breaks[i - 1] and breaks[i]. The breaks are in order, and may be
// infinite.
pub data Penalty { breaks: List<F64>, slopes: List<Slope> } where slopes.size == breaks.size + 1

pub type Simplex {
  input_count: Size,
  scale: F64,
  sums: List<List<F64>> = [],
  values: List<F64>,
  // How near a variable has to be to a break to count as on it.
  pub readonly slack: List<F64>,
  // tableau[row][column] is how much basic[row] changes for each unit of free[column].
  tableau: List<List<F64>> = [],
  basic: List<Int> = [],
  free: List<Int>,
  // The piece of its penalty that each row's variable is in. On a break, it may be either one.
  pieces: List<Int> = [],
  pivot_count: Int = 0,
  // How many entries of the tableau all the pivots so far have gone over.
  pub readonly work: F64 = 0.0,
}

// A change to one free variable that improves a goal, and harms no earlier one.
data Move { column: Int, direction: F64, goal: Goal, gain: F64 }

// A difference that's this small, relative to the numbers that it came from, is rounding error.
const noise = 1e-12

// A gain has to be this large, relative to the terms that add up to it, to be believed.
const least_gain = 1e-9

// `sums` has the weights of each sum, and `scale` is about how large the variables get.
pub fn Simplex.new(input_count: Size, take sums: List<List<F64>>, scale: F64) -> Simplex {
  var simplex = Simplex {
    input_count,
    scale,
    values: List.filled(input_count, 0.0),
    slack: List.filled(input_count, noise * scale),
    free: List.filled_by(input_count, i => i),
  }

  for weights in take sums { simplex.add_sum(weights) }
  simplex
}

// Adds a variable at the end, without moving from the current point.
pub fn Simplex.add_sum(edit self, take weights: List<F64>) {
  require weights.size == @input_count

  var rates = @free.map(variable => if variable < @input_count { weights[variable] } else { 0.0 })
  for row, variable in @basic {
    if variable < @input_count { add_multiple(edit rates, weights[variable], @tableau[row]) }
  }

  for i, weight in weights { @slack[i] = min(@slack[i], noise * @scale / weight.abs()) }

  @tableau.push(rates)
  @basic.push(@values.size)
  @pieces.push(0)
  @values.push(0.0)
  @slack.push(noise * @scale)
  @sums.push(weights)
}

// Whether a variable is one of those that fix the current point.
pub fn Simplex.is_free(self, variable: Int) -> Bool { @free.has(variable) }

// Removes a sum that isn't free, and moves the later variables down by one.
pub fn Simplex.remove_sum(edit self, variable: Int) {
  row = @basic.find(variable) else panic("a free variable can't be removed")
  _ = @tableau.remove(row)
  _ = @basic.remove(row)
  _ = @pieces.remove(row)
  _ = @values.remove(variable)
  _ = @slack.remove(variable)
  _ = @sums.remove(variable - @input_count)
  for edit other in @basic {
    if other > variable { other -= 1 }
  }

  for edit other in @free {
    if other > variable { other -= 1 }
  }
}

// Puts other sums in place of the variables from `first` up to `end`. Their weights mustn't be
// lopsided, since the slack takes no account of them.
pub fn Simplex.replace_sums(edit self, first: Int, end: Int, sums: [List<F64>]) {
  @sums = @sums[..first - @input_count] + sums + @sums[end - @input_count..]
  @values = @values[..first] + List.filled(sums.size, 0.0) + @values[end..]
  @slack = @slack[..first] + List.filled(sums.size, noise * @scale) + @slack[end..]
  @reset_tableau()
}

// Whether the last solution breaks a rule by far more than rounding error could.
pub fn Simplex.breaks_rules(self, penalties: [Penalty]) -> Bool {
  @basic.any(variable => {
    (penalty, value) = (penalties[variable], @values[variable])
    piece = penalty.breaks.count(point => point < value)
    penalty.slopes[piece].goal == :rules
      and not penalty.breaks.any(point => point.is_near(value, 1000.0 * noise * @scale))
  })
}

// Returns the inputs that do best under these penalties, one for each variable. Returns none if
// rounding error keeps the method from settling, and then no sum is free. Be wary if some sums may
// be all but the same, since a pivot on their difference can wreck the tableau.
pub fn Simplex.solve(edit self, penalties: [Penalty], is_wary: Bool = false) -> List<F64>? {
  require penalties.size == @values.size

  // Each pivot adds a little error to the tableau, and one on lopsided weights can add a lot. Going
  // on from the same point with a fresh tableau removes it.
  if @pivot_count > 20 * @basic.size { @reset_tableau() }
  for _ in 0..3 {
    if @descend(penalties) and @is_accurate() and (not is_wary or @are_pulls_accurate(penalties)) {
      return copy @values[..@input_count]
    }

    @reset_tableau()
  }

  none
}

// Makes moves until none helps. Returns false if that doesn't end.
fn Simplex.descend(edit self, penalties: [Penalty]) -> Bool {
  @snap_free_variables(penalties)
  @place_basic_variables(penalties)

  // A run of steps that go nowhere could be a cycle, which Bland's rule gets out of.
  var stalls = 0
  for _ in 0..100 * @values.size {
    @settle_met_goals(penalties)
    is_stuck = stalls > 2 * @basic.size
    move = @choose_move(penalties, is_stuck) else return true
    distance = @make_move(move, penalties, is_stuck) else break
    stalls = if distance > @slack[@free[move.column]] { 0 } else { stalls + 1 }
  }

  false
}

// Whether each sum still has the value that its inputs give it.
fn Simplex.is_accurate(self) -> Bool {
  for row, weights in @sums {
    var sum = 0.0, allowed = @slack[@input_count + row]
    for i, weight in weights {
      sum += weight * @values[i]
      allowed += noise * (weight * @values[i]).abs()
    }

    if not sum.is_near(@values[@input_count + row], allowed) { return false }
  }

  true
}

// Whether the pulls, which showed that no move helps, are what the sums' own weights make them.
fn Simplex.are_pulls_accurate(self, penalties: [Penalty]) -> Bool {
  (pulls, sizes) = @pulls(penalties)
  for goal in Goal.all {
    // The basic variables' slopes and the free ones' pulls have to cancel, whichever input moves.
    var prices = List.filled(@values.size, 0.0), allowed = copy prices
    for row, variable in @basic {
      prices[variable] = penalties[variable].slopes[@pieces[row]].rate_for(goal)
      allowed[variable] = least_gain * prices[variable].abs()
    }

    for column, variable in @free {
      prices[variable] = -pulls[Int(goal)][column]
      allowed[variable] = least_gain * sizes[Int(goal)][column]
    }

    for row, weights in @sums {
      (price, doubt) = (prices[@input_count + row], allowed[@input_count + row])
      if doubt == 0.0 { continue }

      for i, weight in weights {
        prices[i] += price * weight
        allowed[i] += doubt * weight.abs()
      }
    }

    for i in 0..@input_count {
      if not (prices[i].abs() <= allowed[i]) { return false }
    }
  }

  true
}

// Makes the inputs free and the sums basic again, without moving from the current point.
fn Simplex.reset_tableau(edit self) {
  @tableau = @sums
  @free = List.filled_by(@input_count, i => i)
  @basic = List.filled_by(@sums.size, i => @input_count + i)
  @pieces = List.filled(@sums.size, 0)
  @pivot_count = 0
}

// One that's a little off its break could put a basic variable much further past its own.
fn Simplex.snap_free_variables(edit self, penalties: [Penalty]) {
  for variable in @free {
    for point in penalties[variable].breaks {
      if point.is_near(@values[variable], @slack[variable]) { @values[variable] = point }
    }
  }
}

fn Simplex.place_basic_variables(edit self, penalties: [Penalty]) {
  for row, variable in @basic {
    var value = 0.0
    for column, rate in @tableau[row] { value += rate * @values[@free[column]] }
    @values[variable] = value

    lowest = @piece_ahead(variable, -1.0, penalties)
    @pieces[row] = @pieces[row].clamp(lowest, @piece_ahead(variable, 1.0, penalties))
  }
}

// If a goal is met but for rounding error, moves its variables to the pieces where it's met. Or the
// errors in their rows would seem to help that goal, and would outweigh all the later ones.
fn Simplex.settle_met_goals(edit self, penalties: [Penalty]) {
  for goal in [Goal.rules, Goal.ranges, Goal.aims] {
    var settled = List<(Int, Int)>()
    for row, variable in @basic {
      slopes = penalties[variable].slopes
      if slopes[@pieces[row]].goal != goal { continue }

      downhill = if slopes[@pieces[row]].rate > 0.0 { -1 } else { 1 }
      end = penalties[variable].end_of(@pieces[row], F64(downhill))
      if not end.is_near(@values[variable], @slack[variable]) { return }
      settled.push((row, @pieces[row] + downhill))
    }

    for (row, piece) in settled { @pieces[row] = piece }
  }
}

// Returns the piece that a variable would be in if it moved a little in this direction.
fn Simplex.piece_ahead(self, variable: Int, direction: F64, penalties: [Penalty]) -> Int {
  // This compares distances, since adding a tiny slack to the value might not change it.
  penalties[variable].breaks.count(
    point => point - @values[variable] < direction * @slack[variable]
  )
}

// Returns what the basic variables add to each goal's slope in each column, and the terms' size.
fn Simplex.pulls(self, penalties: [Penalty]) -> (List<List<F64>>, List<List<F64>>) {
  var pulls = List.filled(Goal.all.size, List.filled(@free.size, 0.0)), sizes = copy pulls
  for row, variable in @basic {
    Slope { goal, rate: price } = penalties[variable].slopes[@pieces[row]]
    if price == 0.0 { continue }

    for column, rate in @tableau[row] {
      pulls[Int(goal)][column] += price * rate
      sizes[Int(goal)][column] += (price * rate).abs()
    }
  }

  (pulls, sizes)
}

fn Simplex.choose_move(self, penalties: [Penalty], is_stuck: Bool) -> Move? {
  (pulls, sizes) = @pulls(penalties)
  var best: Move? = none
  for column, variable in @free {
    for direction in [1.0, -1.0] {
      own = penalties[variable].slopes[@piece_ahead(variable, direction, penalties)]
      for goal in Goal.all {
        own_rate = own.rate_for(goal)
        gain = -direction * (pulls[Int(goal)][column] + own_rate)
        if gain.abs() <= least_gain * (sizes[Int(goal)][column] + own_rate.abs()) { continue }

        // A rule can be broken by a little more than its slack, and a gain this small won't mend
        // it.
        if goal == :rules and gain.abs() <= noise and not @is_lopsided() { continue }

        move = Move { column, direction, goal, gain }
        if gain > 0.0 and @is_preferred(move, best, is_stuck) { best = move }
        break
      }
    }
  }

  best
}

// Whether some weight is so large that a tiny rate may be real.
fn Simplex.is_lopsided(self) -> Bool { @slack.any(slack => slack < 1e-6 * noise * @scale) }

fn Slope.rate_for(self, goal: Goal) -> F64 {
  if goal == @goal { @rate } else { 0.0 }
}

fn Simplex.is_preferred(self, move: Move, rival: Move?, is_stuck: Bool) -> Bool {
  other = rival else return true
  if move.goal != other.goal { return Int(move.goal) < Int(other.goal) }
  if is_stuck { @free[move.column] < @free[other.column] } else { move.gain > other.gain }
}

// Moves until some variable reaches the end of its piece, and returns how far that was.
fn Simplex.make_move(edit self, move: Move, penalties: [Penalty], is_stuck: Bool) -> F64? {
  mover = @free[move.column]
  piece = @piece_ahead(mover, move.direction, penalties)
  own_end = penalties[mover].end_of(piece, move.direction)
  own_distance = (own_end - @values[mover]).abs()

  rates = @tableau.map(row => row[move.column] * move.direction)
  ends = List.filled_by(rates.size, row => penalties[@basic[row]].end_of(@pieces[row], rates[row]))
  row = @blocking_row(rates, ends, own_distance, is_stuck) else {
    if not own_distance.is_finite() { return none }
    @shift_basic_variables(rates, own_distance)
    @values[mover] = own_end
    return own_distance
  }

  // A variable that's already a little past its end stays there, since a step can't go backward.
  distance = max((ends[row] - @values[@basic[row]]) / rates[row], 0.0)
  @shift_basic_variables(rates, distance)
  @values[mover] += move.direction * distance
  if distance > 0.0 { @values[@basic[row]] = ends[row] }

  @pivot(row, move.column)
  @pieces[row] = piece
  distance
}

fn Penalty.end_of(self, piece: Int, direction: F64) -> F64 {
  if direction > 0.0 {
    @breaks.get(piece) else F64.infinity()
  } else {
    @breaks.get(piece - 1) else -F64.infinity()
  }
}

// Returns the row that reaches its end first, if any does within `limit`. Of rows that tie to
// within their slack, it takes the steepest, which is the safest to pivot on (Harris's ratio test).
fn Simplex.blocking_row(self, rates: [F64], ends: [F64], limit: F64, is_stuck: Bool) -> Int? {
  var distances = List.filled(rates.size, F64.infinity()), reach = limit
  for row, variable in @basic {
    if rates[row] == 0.0 { continue }

    distances[row] = (ends[row] - @values[variable]) / rates[row]
    reach = min(reach, distances[row] + @slack[variable] / rates[row].abs())
  }

  if limit <= reach { return none }

  tied = List.filled_by(rates.size, row => row).filter(row => distances[row] <= max(reach, 0.0))
  if is_stuck { return tied.min_by(row => @basic[row]) }
  tied.max_by(row => rates[row].abs() / @slack[@basic[row]])
}

fn Simplex.shift_basic_variables(edit self, rates: [F64], distance: F64) {
  for row, variable in @basic { @values[variable] += rates[row] * distance }
}

// Exchanges a basic variable with a free one.
fn Simplex.pivot(edit self, row: Int, column: Int) {
  element = @tableau[row][column]
  var solved = @tableau[row].map(rate => -rate / element)
  solved[column] = 1.0 / element

  for edit rates in @tableau {
    factor = replace(edit rates[column], 0.0)
    add_multiple(edit rates, factor, solved)
  }

  @tableau[row] = solved
  swap(edit @basic[row], edit @free[column])
  @pivot_count += 1
  @work += F64(@basic.size) * F64(@free.size)
}

// A rate that cancels to within rounding error becomes 0.
fn add_multiple(edit rates: [F64], factor: F64, others: [F64]) {
  require rates.size == others.size

  if factor == 0.0 { return }

  for i, other in others {
    sum = rates[i] + factor * other
    rates[i] = if sum.abs() <= noise * rates[i].abs() { 0.0 } else { sum }
  }
}
