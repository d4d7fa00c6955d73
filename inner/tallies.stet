// Finds better things for the search to split at than one source's amount.
//
// If two bins of lime should come to 1735.6 units, it's no use to split at either's amount, since
// the other takes up the fraction. One split at their sum does what thousands of those wouldn't. A
// tally is any sum of whole multiples of the amounts, so it's whole in every recipe. The best ones
// to split at hardly vary among the promising solutions, and lattice reduction finds them.
import ./learning { weighted_sum }
import ./task { Task }

// Each tally slows every step of the simplex method.
const most_tallies = 16

// Two sources are alike if no level differs by more than this fraction of its target's unit.
const alike = 0.02

// At most this many solutions are looked at, evenly spaced.
const most_samples = 40

// Every amount is taken to vary by at least the first of these, and every solution to be within
// the second of the last one. Both keep the multiples small, and so the rounding error.
const least_spread = 0.03
const most_spread = 100.0

// Returns the multiples for each tally, starting with the one that varies least in these solutions.
// There's a tally for each source that isn't settled, unless there are too many of those.
pub fn steady_tallies(task: Task, solutions: [List<F64>]) -> List<List<F64>> {
  last = solutions.last() else return []
  samples = solutions.chunks(solutions.size.ceil_div(most_samples)).map(chunk => copy chunk[0])
  sources = List.filled_by(last.size, i => i)
  varied = sources.filter(i => samples.any(sample => sample[i] != last[i].round()))
  if varied.size > most_tallies { return [] }

  steps = samples.map(sample => step_between(last, sample)) + swaps(task, varied)
  unsettled = sources.filter(i => varied.has(i) or steps.any(step => step[i] != 0.0))
  if unsettled.size > most_tallies { return [] }

  // Each row is a tally's multiples, and then how it changes in each step.
  scale = least_spread * F64(samples.size).sqrt()
  var rows = unsettled.map(source => {
    List.filled_by(last.size, i => if i == source { 1.0 } else { 0.0 })
      + steps.map(step => step[source] / scale)
  })

  shorten(edit rows)
  rows.sorted_by(row => weighted_sum(row, row)).map(row => copy row[..last.size])
}

// Returns a step to each source from one of these that it's like. The solutions may not have used
// it yet, but it would take up any fraction that they were denied.
fn swaps(task: Task, varied: [Int]) -> List<List<F64>> {
  units = task.targets.map(target => target.unit())
  List.filled_by(task.stock.size, i => i).filter(i => task.stock[i] > 0).filter_map(source => {
    other = try varied.first_where(i => {
      i != source and List.filled_by(units.size, t => t).all(t => {
        task.targets[t].levels[i].is_near(task.targets[t].levels[source], alike * units[t])
      })
    })

    var step = List.filled(task.stock.size, 0.0)
    (step[source], step[other]) = (most_spread, -most_spread)
    step
  })
}

fn step_between(from: [F64], to: [F64]) -> List<F64> {
  step = List.filled_by(from.size, i => to[i] - from[i])
  shrinking = max(1.0, weighted_sum(step, step).sqrt() / most_spread)
  step.map(change => change / shrinking)
}

// Adds whole multiples of the rows to each other until they're short, by the LLL algorithm.
fn shorten(edit rows: List<List<F64>>) {
  // What's left of each row that's done, at right angles to all those before it.
  var rests = List<List<F64>>()

  // Only rounding error could keep it going as far as the limit.
  for _ in 0..200 * rows.size * rows.size {
    next = rests.size
    if next == rows.size { return }

    var row = copy rows[next]
    for i, rest in reverse rests {
      subtract(edit row, multiple_along(rest, row).round(), rows[i])
    }

    rows[next] = row

    for rest in rests.first_items(max(next - 1, 0)) {
      subtract(edit row, multiple_along(rest, row), rest)
    }

    if rests.last() is some(before) {
      if weighted_sum(row, row) < 0.9 * weighted_sum(before, before) {
        rows.swap(next - 1, next)
        _ = rests.pop()
        continue
      }

      subtract(edit row, multiple_along(before, row), before)
    }

    rests.push(row)
  }
}

// Returns the multiple of one row that comes nearest to another.
fn multiple_along(direction: [F64], row: [F64]) -> F64 {
  weighted_sum(direction, row) / weighted_sum(direction, direction)
}

fn subtract(edit row: [F64], times: F64, other: [F64]) {
  for i, edit value in row { value -= times * other[i] }
}
