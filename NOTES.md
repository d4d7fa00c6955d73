# Notes

## Rules that must always hold
1. A recipe's amounts are whole units that add up to exactly what the batch still lacks.
2. A recipe never asks for more of a source than is left in stock, and never adds to a source so as to take it past its most share.
3. An assay is explained only by the lots that were added to its own batch before its sample was taken, however late I report the assay, the additions or the lots. A lot that no sample held stays just as I gave it.
4. If a recipe is predicted to miss a range, I'm told which property, and I'm never told of a miss that isn't predicted.
5. A recipe names just the sources that it would leave outside their shares.
6. The recipe makes up for what's already in the mixer, as the assays show it to be.
7. A batch that can be kept in range with a unit to spare in every amount is planned on target.
8. A recipe that's marked best can't be beaten by one that keeps the shares as well, when each recipe is judged by its own predictions and their uncertainties. No such recipe is safer, and none that's no less safe is cheaper, by more than a tie. The search never goes past `max_trials`, so a plan that misses README.md's 1% on cost is still returned, with `is_best` false.
9. A report that's refused changes nothing, and a count or a lot that's withdrawn leaves no trace.
10. Starting the next batch leaves the earlier one as it was, and what's reported to either afterward doesn't reach the other.
11. Where nothing drifts, splitting the same assays over several batches never changes what's known of a source.
12. Drift alone never makes a source more certain, nor less certain than its expected makeup, and changes nothing that's known of another source.
13. A count never brings back stock that an earlier batch used after it, unless I've since replaced that stock myself.

## Other rules
These are the ones that neither SPEC.md nor README.md gives.

### Numbers
- A batch has at least 1 unit.
- A level, limit, cost or reading's uncertainty has to be within 1e30 of 0, so that the arithmetic can't overflow. A cost may be negative.
- An expected level may have an uncertainty of 0, and then it's never revised. A reading's has to be at least 1e-30.
- An expected level, as it was given, has to be in its property's `possible` range, even when that's changed between batches. A reading needn't be. Uncertainties take no account of that range.
- Shares are checked one at a time, so leasts that add up to over 1, or mosts to under 1, are accepted. A low of minus infinity or a high of infinity is an end that's left out.

### Reports
- A report that's made twice counts twice. An addition of 0 is accepted.
- An addition is refused if it would overfill the batch or use more than the stock. If it really happened, resize the batch or count the stock, and report it again.
- An addition at the very moment of a count comes out of that count. One at the very moment of a sample isn't in that sample, so with a coarse clock, give the sample the later time.
- Only its own batch can withdraw a report.
- An addition can't be withdrawn if that would leave an assay with nothing in its sample. Withdraw the assay first.
- A count can't be withdrawn if the count or opening stock that would then hold is less than what's been added since.
- A lot may be dated at any moment, and only divides its own batch's additions. Lots are identical if they have the same source, moment and levels, in any order.
- A new lot or a fresh makeup lists every property, and is new even if its numbers are the same as before. So is a source that's dropped and then added again.

### Learning
- A reading is never taken to be surer than a millionth of its sample's uncertainty before any assay, or of its level if that's less. Rounding error would otherwise count as evidence.
- The old material of a source that's been dropped or given a fresh makeup still explains its part of the earlier assays, within the `possible` range that it last had.
- A drifting source has a level of its own in each batch, from the first that assays it. Each stays within the `possible` range that its batch had, whether or not that batch was assayed. A level that several batches have in common, with no drift between them, has the range of the last.
- A step that's under about a hundred-millionth of a level's uncertainty is lost in rounding, so a drift that small counts as none.

### Plans
- When the stock can't fill the batch, the failure says how many units are lacking. That comes before any failure over shares, and takes no account of them.
- A source's fraction is compared with its share with no tolerance. It's one division of floats, so only in a batch of over 10^15 units can rounding be worth a whole unit.
- When the rest of the batch is too small for every least share, no source gets more than it lacks, and of those that lack the same the first in the sources' order is brought up first. Ranges, margins and cost decide which of the others get what's left.
- A range includes its ends. A prediction that's outside one only by rounding error, which is 1 part in 10^14, is reported as on the limit.
- A miss is measured as a fraction of the range's smaller limit, where a limit of 0 counts as the strongest level that `sources()` lists. Recipes are compared by their total miss, so the best may miss two ranges slightly in place of one badly.
- A shortfall is how far a level falls short of its margin, and isn't a miss. It's measured as a miss is, and a level that's out of range counts as on its limit. There's no margin at a limit that's at or beyond the end of `possible`.
- Two totals of misses, of shortfalls or of cost are tied if they're within about a billionth, or a billionth of their size. In a plan that's off target, shortfalls may also be tied within a billionth of its total miss. So in a huge batch a recipe may fall that far short of a margin. Ties don't add up, so a recipe that's marked best is tied with the safest, though a cheaper one may be tied with it and a little less safe.
- Once a batch is full, its plan is all zeros, with the predictions and the `off_share` of the finished mix.

### The next batch
- A series keeps its first batch's properties. Give one that doesn't matter yet a target of `Range {}`.
- A bad cost, stock or range is accepted if a later change in the same list replaces it.
- The stock that a batch leaves is the next one's opening stock, which every addition comes out of and any accepted count replaces.
- Even an addition of 0 in an earlier batch can make a count too old. A report that was withdrawn there can't.
