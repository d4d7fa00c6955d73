// Keeps each source to its share of the finished batch. `held` is how much of each source is in the
// mixer, of all its lots together.
import ./ledger { Ledger, Units }
import ./problem { Problem }
import ./relaxed { Bounds }
import ./rounding { stock_lacking }
import ./setup { Range, Source }

// How many units a source lacks of its least share, and how many its most share and stock allow.
data Allowance { lack: Units, room: Units }

// The part of its lack that a recipe could make up.
fn Allowance.due(self) -> Units { min(@lack, @room) }

// A fraction is compared with a share, and not an amount with a share of the size. 7 / 200 is the
// very float that 0.035 is, but 0.035 * 200 is over 7.
fn fraction(amount: Int, size: Units) -> F64 { F64(amount) / F64(size) }

fn Allowance.new(share: Range, held: Int, stock: Units, size: Units) -> Allowance {
  least = size.partition_point(amount => fraction(amount, size) < share.low)
  most = size.partition_point(amount => fraction(amount + 1, size) <= share.high)
  Allowance { lack: max(least - held, 0), room: min(max(most - held, 0), stock) }
}

// Returns the bounds on a recipe that keeps the shares as well as it can. Fails if every recipe
// would take some source past its most.
pub fn share_bounds(sources: [Source], held: [Int], ledger: Ledger) -> List<Bounds> {
  allowances = List.filled_by(sources.size, i => {
    Allowance(sources[i].share, held[i], ledger.stock[i], ledger.size)
  })

  lacking = stock_lacking(allowances.map(each => each.room), ledger.remaining)
  if lacking > 0 { fail Problem.short_of_shares(lacking) }

  if allowances.sum(each => i128(each.due())) <= ledger.remaining {
    allowances.map(each => Bounds { low: each.due(), high: each.room })
  } else {
    allowances.map(each => Bounds { low: 0, high: each.due() })
  }
}

// Returns the names of the sources that these amounts would leave outside their shares.
pub fn off_share(sources: [Source], held: [Int], amounts: [Int], size: Units) -> List<Text> {
  List
    .filled_by(sources.size, i => i)
    .filter(i => not sources[i].share.has(fraction(held[i] + amounts[i], size)))
    .map(i => sources[i].name)
}
