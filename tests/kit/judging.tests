// Slow, plain ways to list recipes and to judge them. None of this uses the package's own scores.
import blend { Range, Source }

// Every way to split a total among the stocks.
pub fn all_recipes(stock: [Int], total: Int) -> List<List<Int>> {
  if stock.is_empty() {
    return if total == 0 { [[]] } else { [] }
  }

  var recipes = List<List<Int>>()
  for first in 0..=min(stock[0], total) {
    for rest in all_recipes(stock[1..], total - first) { recipes.push([first] + rest) }
  }

  recipes
}

pub data Verdict { miss: F64 = 0.0, shortfall: F64 = 0.0, cost: F64 = 0.0 }

// Starts with a recipe's cost, and no miss or shortfall.
pub fn Verdict.new(sources: [Source], recipe: [Int]) -> Verdict {
  var cost = 0.0
  for i, source in sources { cost += source.cost * F64(recipe[i]) }
  Verdict { cost }
}

// Counts one property, whose level should be inside its target by a margin.
pub fn Verdict.add(
  edit self,
  target: Range,
  possible: Range,
  level: F64,
  own_margin: F64,
  unit: F64,
) {
  Range { low, high } = target
  (held, margin) = (level.clamp(low, high), min(own_margin, 0.4 * (high - low)))
  @miss += (level - held).abs() / unit
  if low > possible.low { @shortfall += max(margin - (held - low), 0.0) / unit }
  if high < possible.high { @shortfall += max(margin - (high - held), 0.0) / unit }
}

pub fn Verdict.is_as_safe_as(self, other: Verdict) -> Bool {
  @miss < other.miss - 1e-8
    or (@miss <= other.miss + 1e-14 and @shortfall <= other.shortfall + 1e-14)
}

// It has to gain more than a tie in one total, and lose no more than rounding error in those
// before.
pub fn Verdict.is_better_than(self, other: Verdict) -> Bool {
  totals = [(@miss, other.miss), (@shortfall, other.shortfall), (@cost, other.cost)]
  for (own, others) in totals {
    // A shortfall can be so huge that its rounding error is more than 1.
    gain = (others - own) / max(1.0, 0.1 * others)
    if gain > 1e-7 or gain < -1e-12 { return gain > 0.0 }
  }

  false
}
