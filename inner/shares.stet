// Keeps each source to its share of the finished batch. What's in the mixer counts, of every lot.
import ./bounds { Bounds, has_recipe, is_within }
import ./ledger { Ledger, Units, added_since }
import ./problem { Problem }
import ./rounding { is_recipe, stock_lacking }
import ./setup { Range, Source, is_share }

// `has_passed_over` says that some source could have been brought up to its least in place of
// others, so a recipe that's outside the bounds may be better.
pub data Limits { bounds: List<Bounds>, has_passed_over: Bool = false }

// How many units a source lacks of its least share, and how many its most share and stock allow.
data Allowance { lack: Units, room: Units }

// The part of its lack that a recipe could make up.
fn Allowance.due(self) -> Units { min(@lack, @room) }

// A fraction is compared with a share, and not an amount with a share of the size. 7 / 200 is the
// very float that 0.035 is, but 0.035 * 200 is over 7.
fn fraction(amount: Int, size: Units) -> F64 { F64(amount) / F64(size) }

// A source's fraction of the finished batch, if this much more of it is added. No recipe brings
// a total that's too large for an Int.
spec fn fraction_with(ledger: Ledger, source: Int, amount: Int) -> F64 {
  total = added_since(ledger.additions, source, none) + amount
  if Int.min_value() <= total <= Int.max_value() {
    F64(total) / F64(ledger.size)
  } else {
    F64.nan()
  }
}

spec fn is_in_share(sources: [Source], ledger: Ledger, source: Int, amount: Int) -> Bool {
  sources[source].share.low <= fraction_with(ledger, source, amount) <= sources[source].share.high
}

// Whether these amounts are a recipe that adds to no source so as to take it past its most.
pub spec fn keeps_mosts(amounts: [Int], sources: [Source], ledger: Ledger) -> Bool {
  is_recipe(amounts, ledger.stock, ledger.remaining)
    and amounts.size == sources.size
    and every i, amount in amounts {
      amount == 0 or fraction_with(ledger, i, amount) <= sources[i].share.high
    }
}

// Whether they bring every source up to its least too.
pub spec fn keeps_shares(amounts: [Int], sources: [Source], ledger: Ledger) -> Bool {
  keeps_mosts(amounts, sources, ledger)
    and every i, amount in amounts { sources[i].share.low <= fraction_with(ledger, i, amount) }
}

// It searches for each end, since a fraction never falls as its amount grows.
fn Allowance.new(share: Range, held: Int, stock: Units, size: Units) -> Allowance {
  proved require is_share(share) and 0 <= held <= size and size >= 1
  claim result.lack <= size - held and result.room <= size - held
  claim every amount in 0..=size - held {
    (amount >= result.lack) == (share.low <= F64(held + amount) / F64(size))
  }

  claim every amount in 0..=size - held {
    (amount <= result.room)
      == (amount <= stock and (amount == 0 or F64(held + amount) / F64(size) <= share.high))
  }

  least = size.partition_point(amount => fraction(amount, size) < share.low)
  most = size.partition_point(amount => fraction(amount + 1, size) <= share.high)
  Allowance { lack: max(least - held, 0), room: min(max(most - held, 0), stock) }
}

fn allowances_of(sources: [Source], ledger: Ledger) -> List<Allowance> {
  proved require sources.size == ledger.stock.size
  proved require every source in sources { is_share(source.share) }
  claim result.size == sources.size
  claim every amounts: List<Int> {
    keeps_mosts(amounts, sources, ledger)
      == (amounts.size == result.size
        and amounts.sum() == ledger.remaining
        and every i, amount in amounts { 0 <= amount <= result[i].room })
  }

  claim every amounts: List<Int> {
    if keeps_mosts(amounts, sources, ledger) {
      keeps_shares(amounts, sources, ledger)
        == every i, amount in amounts { amount >= result[i].lack }
    }
  }

  held = ledger.contents()
  prove every amount in held { 0 <= amount <= ledger.size - ledger.remaining }
  List.filled_by(sources.size, i => {
    Allowance(sources[i].share, held[i], ledger.stock[i], ledger.size)
  })
}

// Returns the bounds on a recipe that keeps the shares as well as it can. Fails if every recipe
// would take some source past its most.
pub fn share_limits(sources: [Source], ledger: Ledger) -> Limits {
  proved require sources.size == ledger.stock.size
  proved require every source in sources { is_share(source.share) }

  claim if succeeds {
    result.bounds.size == sources.size and has_recipe(result.bounds, ledger.remaining)
  }

  claim if succeeds {
    every amounts: List<Int> {
      if is_within(amounts, result.bounds, ledger.remaining) {
        keeps_mosts(amounts, sources, ledger)
      }
    }
  }

  claim every amounts: List<Int> {
    if keeps_mosts(amounts, sources, ledger) { succeeds }
  }

  // If any recipe keeps all the shares, those that do are just the ones within the bounds.
  claim every some_recipe: List<Int> {
    if keeps_shares(some_recipe, sources, ledger) {
      succeeds and not result.has_passed_over and every amounts: List<Int> {
        is_within(amounts, result.bounds, ledger.remaining)
          == keeps_shares(amounts, sources, ledger)
      }
    }
  }

  allowances = allowances_of(sources, ledger)
  lacking = stock_lacking(allowances.map(each => each.room), ledger.remaining)
  if lacking > 0 { fail Problem.short_of_shares(lacking) }

  prove every amounts: List<Int> {
    if keeps_shares(amounts, sources, ledger) {
      (every each in allowances { each.due() == each.lack })
        and allowances.sum(each => i128(each.due())) <= amounts.sum()
    }
  }

  if allowances.sum(each => i128(each.due())) > ledger.remaining {
    return rationed(allowances, ledger.remaining)
  }

  Limits { bounds: allowances.map(each => Bounds { low: each.due(), high: each.room }) }
}

// Gives all of a remainder that's too small for them to the sources that are under their leasts.
// Starting with those that lack least keeps as many shares as can be kept.
fn rationed(allowances: [Allowance], remaining: Units) -> Limits {
  claim result.bounds.size == allowances.size and every i, bound in result.bounds {
    0 <= bound.low <= bound.high and bound.high == allowances[i].due()
  }

  claim result.bounds.sum(bound => bound.low) <= remaining

  var bounds = allowances.map(each => Bounds { low: 0, high: each.due() })
  var left: Int = remaining, has_passed_over = false
  for i in List.filled_by(allowances.size, each => each).sorted_by(each => allowances[each].lack) {
    invariant 0 <= left and bounds.sum(bound => bound.low) + left <= remaining

    Allowance { lack, room } = allowances[i]
    if lack <= min(room, left) {
      bounds[i].low = lack
      left -= lack
    } else if lack <= min(room, remaining) {
      has_passed_over = true
    }
  }

  Limits { bounds, has_passed_over }
}

// Returns the names of the sources that these amounts would leave outside their shares.
pub fn off_share(sources: [Source], ledger: Ledger, amounts: [Int]) -> List<Text> {
  proved require amounts.size == sources.size and sources.size == ledger.stock.size
  claim result == names_off_share(sources, ledger, amounts)

  held = ledger.contents()
  var names = List<Text>()
  for i, source in sources {
    invariant names
      == range_list(0, i)
        .filter(j => not is_in_share(sources, ledger, j, amounts[j]))
        .map(j => sources[j].name)

    if not source.share.has(fraction(held[i] + amounts[i], ledger.size)) { names.push(source.name) }
  }

  names
}

pub spec fn names_off_share(sources: [Source], ledger: Ledger, amounts: [Int]) -> [Text] {
  range_list(0, min(sources.size, amounts.size))
    .filter(i => not is_in_share(sources, ledger, i, amounts[i]))
    .map(i => sources[i].name)
}
