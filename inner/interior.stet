// Finds which unknowns of a fit end on a limit, by Mehrotra's interior point method.
//
// An active set method stalls on the levels that a drifting source has had, since each is so near
// the next that a long run of them is let go one at a time. Here every limit pushes its unknown
// away, and all the pushes are eased together, so the number of rounds hardly depends on the size.
import ./chain { Chain }
import ./setup { Range }

// Each unknown that's `held` is exactly on its limit in `point`. `spreads` are about their standard
// deviations.
pub data Guess { point: List<F64>, held: List<Int>, spreads: List<F64> }

// One end of an unknown's range. In the end either its slack or its force is 0.
data Limit {
  unknown: Size,
  value: F64,
  // 1 for a lower limit, and -1 for an upper one.
  inward: F64,
  slack: F64,
  force: F64,
  // The start is made up. This is how much of its slack and its force still aren't real.
  false_slack: F64,
  false_force: F64,
  // The next step.
  slack_change: F64 = 0.0,
  force_change: F64 = 0.0,
}

// It usually takes 10 to 40.
const most_rounds = 200

// A limit's gap is its slack times its force. With gaps this small, the unknowns are within about
// 1e-10 standard deviations of their best.
const closed_gap = 1e-20

// `best` is the fit's best solution without the ranges, and has to be outside one. Returns none if
// rounding error keeps the gaps from closing.
pub fn guess_within(chain: Chain, best: [F64], ranges: [Range]) -> Guess? {
  // `worst` is the furthest that any unknown is outside its range, in its standard deviations.
  spreads = chain.rough_spreads()
  var worst = 0.0
  for i, value in best {
    worst = max(worst, (value - ranges[i].nearest(value)).abs() / spreads[i])
  }

  var limits = starting_limits(best, ranges, spreads, worst), point = copy best, stiff = copy chain
  for _ in 0..most_rounds {
    gap = mean_gap(limits, 0.0)
    if not gap.is_finite() { return none }

    var springs = List.filled(point.size, 0.0)
    for limit in limits { springs[limit.unknown] += limit.force / limit.slack }
    stiff.stiffen(chain, springs)

    // A trial step that aims for no gap at all shows how far the real one should aim.
    for edit limit in limits { (limit.slack_change, limit.force_change) = (0.0, 0.0) }
    _ = aim(edit limits, stiff, 0.0)
    if gap <= closed_gap * min(1.0, worst * worst) {
      reached = limits.filter(limit => limit.is_reached())
      for limit in reached { point[limit.unknown] = limit.value }
      return Guess { point, held: reached.map(limit => limit.unknown), spreads }
    }

    easing = (mean_gap(limits, min(1.0, longest_step(limits))) / gap).powi(3)
    moves = aim(edit limits, stiff, easing * gap)
    var step = min(1.0, 0.995 * longest_step(limits))

    // Long steps that gain nothing could bounce between the two ends of a narrow range forever.
    if mean_gap(limits, step) > 0.9 * gap { step *= 0.5 }
    for i, edit value in point { value += step * moves[i] }
    for edit limit in limits { limit.advance(step) }
  }

  none
}

// Every limit starts with the same gap, and with a slack of at least `worst` standard deviations.
fn starting_limits(best: [F64], ranges: [Range], spreads: [F64], worst: F64) -> List<Limit> {
  var limits = List<Limit>()
  for unknown, range in ranges {
    // A range that's a single point has no inside, so it's given a little.
    room = if range.low == range.high { 1e-10 * worst * spreads[unknown] } else { 0.0 }
    for (value, inward) in [(range.low, 1.0), (range.high, -1.0)] {
      distance = inward * (best[unknown] - value) + room
      if not distance.is_finite() { continue }

      false_slack = max(-distance, 0.0) + worst * spreads[unknown]
      slack = max(distance, 0.0) + worst * spreads[unknown]
      force = worst * worst / slack
      limits.push(Limit { unknown, value, inward, slack, force, false_slack, false_force: force })
    }
  }

  limits
}

// The last trial step takes all of a slack that ends at 0, and none of any other. It takes half if
// the force ends at 0 too, and then holding the unknown puts it exactly on its limit.
fn Limit.is_reached(self) -> Bool { @slack_change < -0.25 * @slack }

// Takes this fraction of the next step.
fn Limit.advance(edit self, step: F64) {
  @slack += step * @slack_change
  @force += step * @force_change
  @false_slack *= 1.0 - step
  @false_force *= 1.0 - step
}

// Works out the Newton step that takes each limit's gap to this one. It allows for the curve that
// the last step showed. Returns how far it moves each unknown.
fn aim(edit limits: [Limit], stiff: Chain, gap: F64) -> List<F64> {
  var forces = List.filled(stiff.links.size, 0.0)
  for edit limit in limits {
    wanted = gap - limit.slack_change * limit.force_change
    limit.force_change = wanted / limit.slack - limit.force
    pull = limit.force / limit.slack * limit.false_slack
    forces[limit.unknown] += limit.inward * (limit.false_force + limit.force_change + pull)
  }

  moves = stiff.moves_under(forces)
  for edit limit in limits {
    limit.slack_change = limit.inward * moves[limit.unknown] - limit.false_slack
    limit.force_change -= limit.force / limit.slack * limit.slack_change
  }

  moves
}

// Returns the limits' mean gap, after this fraction of the next step.
fn mean_gap(limits: [Limit], step: F64) -> F64 {
  var sum = 0.0
  for each in limits {
    sum += (each.slack + step * each.slack_change) * (each.force + step * each.force_change)
  }

  sum / F64(limits.size)
}

// Returns the fraction of the next step that would take some slack or force to 0.
fn longest_step(limits: [Limit]) -> F64 {
  var fastest = 0.0
  for each in limits {
    fastest = max(fastest, max(-each.slack_change / each.slack, -each.force_change / each.force))
  }

  1.0 / fastest
}
