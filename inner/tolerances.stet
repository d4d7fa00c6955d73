// How much of a miss or a shortfall the search overlooks, as a fraction of a target's unit.
//
// Two things have to hold among these numbers, and the `expect` lines check them.
// - `least_cut`, `overlap` and `forgiven` each make a part seem a little better than it is. They
//   needn't be in any order, but together they have to be well under `half_tie`. Or the search
//   spends its trials on parts that hold nothing better, and fewer plans are marked best.
// - `least_cut` has to be under `least_rounding`. The search solves a part again when a new cut
//   corrects more than a rounding error, so an error of that size has to get a cut.

// Scores that differ by less than this, relative to their size, are tied.
pub const tie = 1e-9

// A total is only taken as tied with one that's this near, so that any two that are tied with it
// are within a tie of each other.
pub const half_tie = 0.5 * tie

// A shortfall that the cuts underrate by no more than this doesn't get another.
pub const least_cut = 0.002 * tie

// The last stage has this much more leeway than the recipes that are tied need. The cheapest may be
// at the very edge of a tie, where rounding error could hide its rivals.
pub const overlap = 0.01 * tie

// A solution's total may be this far past its leeway by rounding error, and still count as within
// it.
pub const forgiven = 0.02 * tie

// Rounding is taken to move a level by at least this much, since floats have errors of their own.
pub const least_rounding = 0.1 * tie

expect least_cut + overlap + forgiven < 0.1 * half_tie
expect least_cut < least_rounding
