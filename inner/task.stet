// The choice of a recipe as plain numbers, and how one choice is judged against another.
import ./ledger { Units }
import ./problem { is_divisor }
import ./setup { Range }

// A property's estimated level in each source, and the range that the finished mix has to be in.
// The mix should also be inside that range by the margin. No real level is outside `possible`.
pub data Target { levels: List<F64>, range: Range, possible: Range = Range {}, margin: F64 = 0.0 }

// Each list but `targets` has an item for every source.
pub data Task {
  size: Units,
  remaining: Units,
  added: List<Int>,
  stock: List<Units>,
  costs: List<F64>,
  targets: List<Target>,
}

// Lower is better, and each field matters only when those before it are tied. `miss` is
// how far the levels are outside their ranges, and `crowding` is how far they are into their
// margins.
pub data Score { miss: F64, crowding: F64 = 0.0, cost: F64 }

// Scores that differ by less than this, relative to their size, are tied.
pub const tie = 1e-9

// Returns each source's share of the finished batch, if these amounts are added to it.
pub fn Task.shares(self, amounts: [F64]) -> List<F64> {
  List.filled_by(amounts.size, i => (F64(@added[i]) + amounts[i]) / F64(@size))
}

pub fn Task.score(self, amounts: [F64]) -> Score {
  claim identical(result.cost, sum_of_products(@costs, amounts, amounts.size))

  shares = @shares(amounts)
  var score = Score { miss: 0.0, cost: 0.0 }
  for i, amount in amounts { score.cost += @costs[i] * amount }
  for target in @targets {
    (level, unit) = (target.level_in(shares), target.unit())
    in_range = target.range.nearest(level)
    score.miss += (level - in_range).abs() / unit
    score.crowding += (in_range - target.aim().nearest(in_range)).abs() / unit
  }

  score
}

pub fn Score.beats(self, other: Score) -> Bool {
  // The slightest miss is still a miss.
  if (@miss == 0.0) != (other.miss == 0.0) { return @miss == 0.0 }
  for (own, others) in [(@miss, other.miss), (@crowding, other.crowding)] {
    if not own.is_near(others, tie * (1.0 + own)) { return own < others }
  }

  @cost < other.cost - tie * @cost.abs()
}

pub fn Target.aim(self) -> Range { @clear_of(@range, @margin) }

// Narrows a range, except at a limit that no possible mix could break. Keeping clear of a limit of
// 0 for a contaminant would mean adding some.
pub fn Target.clear_of(self, limits: Range, distance: F64) -> Range {
  narrowed = limits.narrowed(distance)
  Range {
    low: if limits.low > @possible.low { narrowed.low } else { limits.low },
    high: if limits.high < @possible.high { narrowed.high } else { limits.high },
  }
}

// Returns the level in a mix. One that's outside the range only by rounding error is on its limit,
// so that mixing two sources of 0.3 can't break a limit of 0.3.
pub fn Target.level_in(self, shares: [F64]) -> F64 {
  claim is_level_of_mix(result, shares, @levels, @range)

  var level = 0.0, magnitude = 0.0
  for i, share in shares {
    invariant identical(level, sum_of_products(shares, @levels, i))
    invariant identical(magnitude, sum_of_magnitudes(shares, @levels, i))

    level += share * @levels[i]
    magnitude += (share * @levels[i]).abs()
  }

  nearest = @range.nearest(level)
  if level.is_near(nearest, 1e-14 * magnitude) { nearest } else { level }
}

// Whether a number is the sum of each source's share times its level, or else a limit that's within
// rounding error of that sum.
pub spec fn is_level_of_mix(number: F64, shares: [F64], levels: [F64], range: Range) -> Bool {
  sum = sum_of_products(shares, levels, shares.size)
  is_on_limit = number == range.low or number == range.high
  identical(number, sum)
    or number == sum
    or (is_on_limit and sum.is_near(number, 1e-14 * sum_of_magnitudes(shares, levels, shares.size)))
}

// These add up the first `count` products, in floats.
pub spec fn sum_of_products(a: [F64], b: [F64], count: Int) -> F64 {
  if not (0 < count <= min(a.size, b.size)) { return 0.0 }
  sum_of_products(a, b, count - 1) + a[count - 1] * b[count - 1]
}

spec fn sum_of_magnitudes(a: [F64], b: [F64], count: Int) -> F64 {
  if not (0 < count <= min(a.size, b.size)) { return 0.0 }
  sum_of_magnitudes(a, b, count - 1) + (a[count - 1] * b[count - 1]).abs()
}

// Returns what a miss is measured against, so that the choice between misses doesn't depend on the
// properties' units. That's the smaller limit, where one of 0 counts as the strongest source. The
// other limit can't stand in for it, since that may be so large that every level would seem to
// be 0.
pub fn Target.unit(self) -> F64 {
  strongest = @levels.map(level => level.abs()).filter(is_divisor).max() else 1.0
  limits = [@range.low.abs(), @range.high.abs()].filter(limit => limit.is_finite())
  limits.map(limit => if is_divisor(limit) { limit } else { strongest }).min() else strongest
}

pub fn floats(amounts: [Int]) -> List<F64> { amounts.map(amount => F64(amount)) }
