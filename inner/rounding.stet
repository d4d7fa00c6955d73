// Turns fractional amounts into a recipe that can be weighed out. Every recipe is made here.
import ./ledger { Units }

// The rule for a recipe: its amounts add up to the total, and each is within its source's stock.
pub spec fn is_recipe(amounts: [Int], stock: [Units], total: Int) -> Bool {
  amounts.size == stock.size
    and amounts.sum() == total
    and every i, amount in amounts { 0 <= amount <= stock[i] }
}

// Returns how many units the stock lacks to make up the total, or 0 if it has enough.
pub fn stock_lacking(stock: [Units], total: Units) -> Units {
  claim result == max(total - stock.sum(), 0)

  // This counts down because the stock's own sum may not fit in an Int.
  var lacking: Units = total
  for units in stock { lacking -= min(units, lacking) }

  lacking
}

// Rounds by the largest remainder method. The result is a recipe whatever is wanted, so no error in
// the floating-point search can break that rule.
pub fn round_to_recipe(wanted: [F64], stock: [Units], total: Units) -> List<Int> {
  require wanted.size == stock.size
  proved require stock.sum() >= total
  claim is_recipe(result, stock, total)

  var amounts = List.filled(stock.size, 0), left: Int = total
  for i, amount in wanted {
    invariant 0 <= left and is_recipe(amounts, stock, total - left)

    top_up(edit amounts, edit left, stock, i, amount.floor().to_int_clamped(0))
  }

  sources = List.filled_by(stock.size, i => i)
  for i in sources.sorted_by(each => F64(amounts[each]) - wanted[each]) {
    invariant 0 <= left and is_recipe(amounts, stock, total - left)

    if wanted[i] > F64(amounts[i]) { top_up(edit amounts, edit left, stock, i, 1) }
  }

  // Units are left over only if the wanted amounts didn't add up, as when they're too large for a
  // float to count. They go where they'll change the mix least.
  largest_first = sources.sorted_by(each => -wanted[each])
  for done, i in largest_first {
    invariant 0 <= left and is_recipe(amounts, stock, total - left)
    invariant left == 0 or every full in largest_first[..done] { amounts[full] == stock[full] }

    top_up(edit amounts, edit left, stock, i, left)
  }

  amounts
}

// Gives a source as many of the units that are left as it has stock for, up to a limit.
fn top_up(edit amounts: List<Int>, edit left: Int, stock: [Units], source: Int, limit: Int) {
  extra = min(min(limit, left), stock[source] - amounts[source])
  amounts[source] += extra
  left -= extra
}
