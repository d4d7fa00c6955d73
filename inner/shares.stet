// Keeps each source to its share of the finished batch. `held` is how much of each source is in the
// mixer, of all its lots together.
import ./ledger { Ledger, Units }
import ./problem { Problem }
import ./relaxed { Bounds }
import ./rounding { stock_lacking }
import ./setup { Range, Source }

// `has_passed_over` says that some source could have been brought up to its least in place of
// others, so a recipe that's outside the bounds may be better.
pub data Limits { bounds: List<Bounds>, has_passed_over: Bool = false }

// How many units a source lacks of its least share, and how many its most share and stock allow.
data Allowance { lack: Units, room: Units }

// The part of its lack that a recipe could make up.
fn Allowance.due(self) -> Units { min(@lack, @room) }

// A fraction is compared with a share, and not an amount with a share of the size. 7 / 200 is the
// very float that 0.035 is, but 0.035 * 200 is over 7.
fn fraction(amount: Int, size: Units) -> F64 { F64(amount) / F64(size) }

fn Allowance.new(share: Range, held: Int, stock: Units, size: Units) -> Allowance {
  least = size.partition_point(amount => fraction(amount, size) < share.low)
  most = size.partition_point(amount => fraction(amount + 1, size) <= share.high)
  Allowance { lack: max(least - held, 0), room: min(max(most - held, 0), stock) }
}

// Returns the bounds on a recipe that keeps the shares as well as it can. Fails if every recipe
// would take some source past its most.
pub fn share_limits(sources: [Source], held: [Int], ledger: Ledger) -> Limits {
  allowances = List.filled_by(sources.size, i => {
    Allowance(sources[i].share, held[i], ledger.stock[i], ledger.size)
  })

  lacking = stock_lacking(allowances.map(each => each.room), ledger.remaining)
  if lacking > 0 { fail Problem.short_of_shares(lacking) }

  if allowances.sum(each => i128(each.due())) > ledger.remaining {
    return rationed(allowances, ledger.remaining)
  }

  Limits { bounds: allowances.map(each => Bounds { low: each.due(), high: each.room }) }
}

// Gives all of a remainder that's too small for them to the sources that are under their leasts.
// Starting with those that lack least keeps as many shares as can be kept.
fn rationed(allowances: [Allowance], remaining: Units) -> Limits {
  var bounds = allowances.map(each => Bounds { low: 0, high: each.due() })
  var left: Int = remaining, has_passed_over = false
  for i in List.filled_by(allowances.size, each => each).sorted_by(each => allowances[each].lack) {
    Allowance { lack, room } = allowances[i]
    if lack <= min(room, left) {
      bounds[i].low = lack
      left -= lack
    } else if lack <= min(room, remaining) {
      has_passed_over = true
    }
  }

  Limits { bounds, has_passed_over }
}

// Returns the names of the sources that these amounts would leave outside their shares.
pub fn off_share(sources: [Source], held: [Int], amounts: [Int], size: Units) -> List<Text> {
  List
    .filled_by(sources.size, i => i)
    .filter(i => not sources[i].share.has(fraction(held[i] + amounts[i], size)))
    .map(i => sources[i].name)
}
