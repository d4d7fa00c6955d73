// Keeps each source to its share of the finished batch. `held` is how much of each source is in the
// mixer, of all its lots together.
import ./ledger { Units }
import ./setup { Source }

// A fraction is compared with a share, and not an amount with a share of the size. 7 / 200 is the
// very float that 0.035 is, but 0.035 * 200 is over 7.
fn fraction(amount: Int, size: Units) -> F64 { F64(amount) / F64(size) }

// Returns the names of the sources that these amounts would leave outside their shares.
pub fn off_share(sources: [Source], held: [Int], amounts: [Int], size: Units) -> List<Text> {
  List
    .filled_by(sources.size, i => i)
    .filter(i => not sources[i].share.has(fraction(held[i] + amounts[i], size)))
    .map(i => sources[i].name)
}
