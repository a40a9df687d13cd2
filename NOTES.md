# Notes

## Open questions
SPEC.md is silent on these. Each has the answer that the program gives today.
- **Are there sales?** It speaks only of paying and of cost, so every order is a purchase.
- **Which orders are compatible?** Those for one symbol whose limits are all within a band (0.5% by default) of the lowest. The block goes out at that lowest limit, so an order can miss a price that it alone would have taken. `--band 0` combines only equal limits.
- **Who gets a fill that comes after a cancellation was requested?** Everyone in the block, including the order being canceled. Otherwise an adviser could pass a bad price on to the other portfolios.
- **Is a price ever a fraction of a cent, and do lots differ by symbol?** No: a limit such as 0.205 is refused, and one lot size holds for the whole run.

## Rules that must always hold
1. The shares and cents given to portfolios add up to exactly what the broker filled.
2. No portfolio pays more than its own limit for any share.
3. An order that arrived after a block was sent gets none of that block.
4. Shares are given in whole lots, and nobody gets more than they ordered.
5. However a block's fills are cut up, each order is always less than one lot from its exact proportion of them.
6. No order is lost: every share ordered is reported as filled or unfilled, and one adviser's cancellation doesn't end another's order.
7. The broker never has more blocks at once than it can handle.
