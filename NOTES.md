# Notes

## Open questions
1. Is it acceptable that the 1% on cost is very nearly always met, and not always? No search can promise it within a fixed number of trials, and README.md says how often it was missed and where. For now such a plan is returned, with `is_best` false. The search could go on past `max_trials` until it had shown the 1%, but then a plan's time would have no limit.

## Rules that must always hold
1. A recipe's amounts are whole units that add up to exactly what the batch still lacks.
2. A recipe never asks for more of a source than is left in stock.
3. An assay is explained only by material that was added to its own batch before its sample was taken, however late either is reported.
4. If a recipe is predicted to miss a range, I'm told which property, and I'm never told of a miss that isn't predicted.
5. The recipe makes up for what's already in the mixer, as the assays show it to be.
6. A report that's refused changes nothing.
7. Where nothing drifts, splitting the same assays over several batches never changes what's known of a source.
8. Starting the next batch leaves the earlier one as it was, and what's reported to either afterward doesn't reach the other.
9. A withdrawn count or lot leaves no trace.
10. A count never brings back stock that an earlier batch used after it, unless I've since replaced that stock myself.
11. A recipe that's marked best can't be beaten by one that keeps the shares as well, when each recipe is judged by its own predictions and their uncertainties. No such recipe is safer, and none that's no less safe is cheaper, by more than a tie.
12. An assay is explained only by the lots that were in its sample, however late I report either. A lot that no sample held stays just as I gave it.
13. Drift alone never makes a source more certain, nor less certain than its expected makeup, and changes nothing that's known of another source.
14. A recipe names just the sources that it would leave outside their shares.
15. A recipe never adds to a source so as to take it past its most share.
16. A batch that can be kept in range with a unit to spare in every amount is planned on target.

## Other rules
- Material that's added at the very moment of a sample isn't in that sample. With a coarse clock, give the sample the later time.
- When the stock can't fill the batch, no recipe is given, and the failure says how many units are lacking. That comes before any failure over shares, and takes no account of them.
- A source's fraction is all that's been added of it, with the recipe's amount, divided by the batch's present size. That's one division of floats, with no tolerance, so only in a batch of over 10^15 units can rounding be worth a whole unit.
- When the rest of the batch is too small for every least share, no source gets more than it lacks, and of those that lack the same the first in the sources' order is brought up first. Ranges, margins and cost decide which of the others get what's left.
- Shares are checked one at a time, so leasts that add up to over 1, or mosts to under 1, are accepted. A low of minus infinity or a high of infinity is an end that's left out.
- When no recipe that keeps the shares meets every range, the best is the one with the least total miss. That may miss two ranges slightly in place of one badly.
- An addition is refused if it would overfill the batch or use more than the stock. If it really happened, resize the batch or count the stock, and report it again.
- An addition comes out of a stock count that's at the same moment or earlier. The source's latest count holds, and of those at one moment the last reported. The others are kept, in case it's withdrawn.
- Of identical counts, the last reported is the one withdrawn. A withdrawal is refused if this batch has no such count, or if the count or opening stock that would then hold is less than what's been added since.
- An addition can't be withdrawn if that would leave an assay with nothing in its sample. Withdraw the assay first.
- Dropping a source, or giving it a fresh makeup, changes nothing that's known of the others. The old material still explains its share of the earlier assays, within the `possible` range that it last had.
- A drifting source has a level of its own in each batch, from the first that assays it. Each stays within the `possible` range that its batch had, whether or not that batch was assayed. A level that several batches share, with no drift between them, has the range of the last.
- A step that's under about a hundred-millionth of a level's uncertainty is lost in rounding, so a drift that small counts as none.
- A bad drift or share, or an expected uncertainty that's over the limit, is refused even if a later change in the same list replaces it or drops its source.
- A lot may be dated at any moment, and only divides its own batch's additions. The one with the latest moment is the source's latest, even if that's in the future.
- Lots are identical if they have the same source, moment and levels, in any order. A lot is a new one even if its numbers are the same as the last one's. Only its own batch can withdraw it.
- A series keeps its first batch's properties. Give one that doesn't matter yet a target of `Range {}`.
- A fresh makeup lists every property, and is fresh even if its numbers are the same as before. A source that's dropped and then added again is a new one.
- A report that's made twice counts twice, and a withdrawal takes back one of them. An addition of 0 is accepted.
- A surprising reading is one that's over four standard deviations from what was known when its batch began. It still counts until it's withdrawn. Only its own batch lists it, or can withdraw it.
- The stock that a batch leaves is the next one's opening stock, which every addition comes out of and any accepted count replaces.
- A count is refused if it's at or before an addition of its source in any earlier batch, even an addition of 0, or before a count of it there. Withdrawn reports don't matter, nor do those made to a batch after the next was started from it. A `:stock` change wipes that history, an added source has none, and a fresh makeup keeps it.
- An expected level may have an uncertainty of 0, and then it's never revised. A reading's has to be at least 1e-30.
- A reading is never taken to be surer than a millionth of its sample's uncertainty before any assay, or of its level if that's less. Rounding error would otherwise count as evidence.
- A level, limit, cost or reading's uncertainty has to be within 1e30 of 0, so that the arithmetic can't overflow. A cost may be negative.
- An expected level, as it was given, has to be in its property's `possible` range, even when that's changed between batches. A reading needn't be. Uncertainties take no account of that range.
- A range includes its ends. A prediction that's outside one only by rounding error, which is 1 part in 10^14, is reported as on the limit.
- A miss is measured as a share of the range's smaller limit, where a limit of 0 counts as the strongest level that `sources()` lists.
- A property's margin is `margin` times the uncertainty that's predicted for it with that very recipe. The shortfall from it is measured as a miss is, and a level that's out of range counts as on its limit.
- Two totals of misses, of shortfalls or of cost are tied if they're within about a billionth, or a billionth of their size. In a plan that's off target, shortfalls may also be tied within a billionth of its total miss. So in a huge batch a recipe may fall that far short of a margin. Ties don't add up, so a recipe that's marked best is tied with the safest, though a cheaper one may be tied with it and a little less safe.
- A margin never takes more than two fifths of a range from each end, and there's none at a limit that's at or beyond the end of `possible`. Falling short of a margin isn't a miss.
- A batch has at least 1 unit. Once it's full, its plan is all zeros, with the predictions and the `off_share` of the finished mix.
