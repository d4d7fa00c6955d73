// Limits on each of a recipe's amounts.

// The least and the most of a source that may be used.
pub data Bounds { low: Int, high: Int }

// Whether these amounts add up to the total, and each is within its bounds.
pub spec fn is_within(amounts: [Int], bounds: [Bounds], total: Int) -> Bool {
  amounts.size == bounds.size
    and amounts.sum() == total
    and every i, amount in amounts { bounds[i].low <= amount <= bounds[i].high }
}

// Whether some amounts could be, with none of them negative.
pub spec fn has_recipe(bounds: [Bounds], total: Int) -> Bool {
  (every bound in bounds { 0 <= bound.low <= bound.high })
    and bounds.sum(bound => bound.low) <= total <= bounds.sum(bound => bound.high)
}
