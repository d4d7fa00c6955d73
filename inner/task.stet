// The choice of a recipe as plain numbers, and how one choice is judged against another.
import ./bounds { Bounds }
import ./learning { Estimate }
import ./ledger { Units }
import ./problem { is_divisor }
import ./setup { Range }
import ./tolerances { half_tie, tie }

// A property's estimated level in each lot, and the range that the finished mix has to be in. No
// real level is outside `possible`.
pub data Target {
  // Each source's latest lot comes first. The last `replaced` are lots that can't be drawn on.
  levels: List<F64>,
  replaced: Size = 0,
  range: Range,
  possible: Range = Range {},
  margin: OwnMargin? = none,
}

// A mix should be inside its range by this many of its own standard deviations. The cheapest recipe
// sits right on some limits, and the real mix would fall outside each of those half the time.
pub data OwnMargin { deviations: F64, estimate: read Estimate }

// `stock` and `costs` have an item for every source, and `added` has one for every lot.
pub data Task {
  size: Units,
  remaining: Units,
  added: List<Int>,
  stock: List<Units>,
  costs: List<F64>,
  targets: List<Target>,
}

// Lower is better, and each field matters only when those before it are tied. `miss` is how far the
// levels are outside their ranges, and `shortfall` is how far they fall short of their margins.
pub data Score { miss: F64, shortfall: F64 = 0.0, cost: F64 }

// Returns each lot's fraction of the finished batch, if these amounts of the sources are added to
// it.
pub fn Task.fractions(self, amounts: [F64]) -> List<F64> {
  List.filled_by(@added.size, i => {
    (F64(@added[i]) + if i < amounts.size { amounts[i] } else { 0.0 }) / F64(@size)
  })
}

pub fn Task.has_margins(self) -> Bool { @targets.any(target => target.margin is not none) }

// Returns bounds that every recipe is within.
pub fn Task.widest_bounds(self) -> List<Bounds> {
  @stock.map(stock => Bounds { low: 0, high: min(stock, @remaining) })
}

pub fn Task.cost_of(self, amounts: [F64]) -> F64 {
  claim identical(result, sum_of_products(@costs, amounts, amounts.size))

  var cost = 0.0
  for i, amount in amounts { cost += @costs[i] * amount }
  cost
}

// Returns the score of these amounts, if it beats a rival's.
pub fn Task.score_against(self, amounts: [F64], rival: Score) -> Score? {
  fractions = @fractions(amounts)
  levels = @targets.map(target => target.level_in(fractions))
  var score = Score { miss: 0.0, cost: @cost_of(amounts) }
  for i, target in @targets { score.miss += target.miss(levels[i]) / target.unit() }

  // Margins are slow to work out, and can only make it worse.
  for i, target in @targets {
    if not score.beats(rival) { return none }
    score.shortfall += target.shortfall(levels[i], target.own_margin(fractions)) / target.unit()
  }

  if score.beats(rival) { score } else { none }
}

// Returns the margin that each target's uncertainty calls for with these amounts.
pub fn Task.own_margins(self, amounts: [F64]) -> List<F64> {
  fractions = @fractions(amounts)
  @targets.map(target => target.own_margin(fractions))
}

pub fn Score.beats(self, other: Score) -> Bool {
  if not is_tied_miss(@miss, other.miss) { return @miss < other.miss }
  if not is_tied(@shortfall, other.shortfall) { return @shortfall < other.shortfall }
  @cost < other.cost - tie * @cost.abs()
}

// Returns the score to beat, once this one has beaten another. It keeps the totals that were tied,
// or a run of ties could lead to a recipe that's plainly less safe than the first.
pub fn Score.in_place_of(self, beaten: Score) -> Score {
  if not is_tied_miss(@miss, beaten.miss) { return self }
  shortfall = if is_tied(@shortfall, beaten.shortfall) { beaten.shortfall } else { @shortfall }
  Score { miss: beaten.miss, shortfall, cost: @cost }
}

// The slightest miss is still a miss.
fn is_tied_miss(a: F64, b: F64) -> Bool { (a == 0.0) == (b == 0.0) and is_tied(a, b) }

fn is_tied(a: F64, b: F64) -> Bool { max(a, b) <= highest_tie(min(a, b)) }

// Returns the highest total that's tied with this one.
pub fn highest_tie(total: F64) -> F64 { total + half_tie * (1.0 + total) }

// Returns the level in each source's latest lot.
pub fn Target.source_levels(self) -> [F64] { @levels[..@levels.size - @replaced] }

// Returns how far a level is outside the range.
pub fn Target.miss(self, level: F64) -> F64 { (level - @range.nearest(level)).abs() }

// Returns how far a level falls short of a margin. One that's outside the range counts as on its
// limit.
pub fn Target.shortfall(self, level: F64, margin: F64) -> F64 {
  in_range = @range.nearest(level)
  aim = @clear_by(min(margin, @range.widest_margin()))
  (in_range - aim.nearest(in_range)).abs()
}

// Returns the margin that a mix's uncertainty calls for, before it's cut to fit the range.
pub fn Target.own_margin(self, fractions: [F64]) -> F64 {
  margin = @margin else return 0.0
  margin.deviations * margin.estimate.uncertainty_of(fractions)
}

// Returns how fast that grows with each lot's fraction.
pub fn Target.own_margin_slopes(self, fractions: [F64]) -> List<F64> {
  margin = @margin else return List.filled(fractions.size, 0.0)
  margin.estimate.uncertainty_slopes(fractions).map(slope => margin.deviations * slope)
}

// Returns a bound on any mix's own margin, which is 0 if neither limit has one. No mix is less
// certain than its least certain lot was before any assay.
pub fn Target.most_own_margin(self) -> F64 {
  margin = @margin else return 0.0
  if @range.low <= @possible.low and @range.high >= @possible.high { return 0.0 }
  margin.deviations * (margin.estimate.expected.map(level => level.uncertainty).max() else 0.0)
}

// Of the limits that have a margin, returns the one that's nearer, and which way is inward from it.
pub fn Target.nearer_limit(self, level: F64) -> (F64, F64) {
  is_low = @range.low > @possible.low
    and (@range.high >= @possible.high or level - @range.low < @range.high - level)

  if is_low { (@range.low, 1.0) } else { (@range.high, -1.0) }
}

// Narrows the range, except at a limit that no possible mix could break. Keeping clear of a limit
// of 0 for a contaminant would mean adding some.
pub fn Target.clear_by(self, distance: F64) -> Range {
  narrowed = @range.narrowed(distance)
  Range {
    low: if @range.low > @possible.low { narrowed.low } else { @range.low },
    high: if @range.high < @possible.high { narrowed.high } else { @range.high },
  }
}

// Returns the level in a mix. One that's outside the range only by rounding error is on its limit,
// so that mixing two sources of 0.3 can't break a limit of 0.3.
pub fn Target.level_in(self, fractions: [F64]) -> F64 {
  claim is_level_of_mix(result, fractions, @levels, @range)

  var level = 0.0, magnitude = 0.0
  for i, fraction in fractions {
    invariant identical(level, sum_of_products(fractions, @levels, i))
    invariant identical(magnitude, sum_of_magnitudes(fractions, @levels, i))

    level += fraction * @levels[i]
    magnitude += (fraction * @levels[i]).abs()
  }

  nearest = @range.nearest(level)
  if level.is_near(nearest, 1e-14 * magnitude) { nearest } else { level }
}

// Whether a number is the sum of each lot's fraction times its level, or else a limit that's within
// rounding error of that sum.
pub spec fn is_level_of_mix(number: F64, fractions: [F64], levels: [F64], range: Range) -> Bool {
  sum = sum_of_products(fractions, levels, fractions.size)
  is_on_limit = number == range.low or number == range.high
  identical(number, sum)
    or number == sum
    or (is_on_limit
      and sum.is_near(number, 1e-14 * sum_of_magnitudes(fractions, levels, fractions.size)))
}

// These add up the first `count` products, in floats.
pub spec fn sum_of_products(a: [F64], b: [F64], count: Int) -> F64 {
  if not (0 < count <= min(a.size, b.size)) { return 0.0 }
  sum_of_products(a, b, count - 1) + a[count - 1] * b[count - 1]
}

spec fn sum_of_magnitudes(a: [F64], b: [F64], count: Int) -> F64 {
  if not (0 < count <= min(a.size, b.size)) { return 0.0 }
  sum_of_magnitudes(a, b, count - 1) + (a[count - 1] * b[count - 1]).abs()
}

// Returns what a miss is measured against, so that the choice between misses doesn't depend on the
// properties' units. That's the smaller limit, where one of 0 counts as the strongest source. The
// other limit can't stand in for it, since that may be so large that every level would seem to
// be 0.
pub fn Target.unit(self) -> F64 {
  strongest = @source_levels().map(level => level.abs()).filter(is_divisor).max() else 1.0
  limits = [@range.low.abs(), @range.high.abs()].filter(limit => limit.is_finite())
  limits.map(limit => if is_divisor(limit) { limit } else { strongest }).min() else strongest
}

pub fn floats(amounts: [Int]) -> List<F64> { amounts.map(amount => F64(amount)) }
