# Notes

## Open questions
- **Is material that's added at the very moment of a sample in that sample?** The spec says "before", so it isn't. With a coarse clock, give the sample the later time.
- **What should happen when the stock can't fill the batch?** No recipe can both add up and keep within stock, so none is given, and the failure says how many units are lacking.
- **Which recipe is best when none meets every range?** We take the least total miss, counting each miss as a share of its limit. That may miss two ranges slightly in place of one badly.

## Rules that must always hold
1. A recipe's amounts are whole units that add up to exactly what the batch still lacks.
2. A recipe never asks for more of a source than is left in stock.
3. An assay is explained only by material that was added before its sample was taken, however late either is reported.
4. If a recipe is predicted to miss a range, I'm told which property, and I'm never told of a miss that isn't predicted.
5. The recipe makes up for what's already in the mixer, as the assays show it to be.
6. A report that's refused changes nothing.
