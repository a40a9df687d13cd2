# Notes

## Open questions
SPEC.md is silent on these. Each has the answer that the program gives today.
- **Are there sales?** It speaks only of paying and of cost, so every order is a purchase.
- **Which orders are compatible?** Those for one symbol whose limits are all within a band (0.5% by default) of the lowest. The block goes out at that lowest limit, so an order can miss a price that it alone would have taken. `--band 0` combines only equal limits.
- **Who gets a fill that comes after a cancellation was requested?** Everyone in the block, including the order being canceled. Otherwise an adviser could pass a bad price on to the other portfolios.
- **Is a price ever a fraction of a cent, and do lots differ by symbol?** No: a limit such as 0.205 is refused, and one lot size holds for the whole run.

## Rules that must always hold
1. The shares and cents given to portfolios add up to exactly what the broker filled.
2. No portfolio pays more than its own limit for any share.
3. An order that arrived after a block was sent gets none of that block.
4. Shares are given in whole lots, and nobody gets more than they ordered.
5. However a block's fills are cut up, each order is always less than one lot from its exact proportion of them.
6. No order is lost: every share ordered is reported as filled or unfilled, and one adviser's cancellation doesn't end another's order.
7. The broker never has more blocks at once than it can handle.
8. A cancellation takes effect: the order ends at once or with its block, and is never sent again.
9. No total overflows once an order has been accepted.

## Other rules
- An order joins the oldest unsent block that suits it. Blocks go out oldest first, and one that's waiting for a slot keeps taking orders.
- An order that hasn't been sent is canceled at once. Canceling one that has been sent cancels its whole block, and the others' remainders go out next, as a new block with a full life.
- Proportions start afresh in each block, so an order that's sent several times can be off by up to a lot for each.
- An odd lot goes to the order whose next lot falls due soonest, which tends to be a larger one. In a tie, it goes to the earlier order.
- An order pays the price of each piece that it shares in, not the block's average. There are no fees.
- When a block expires, its orders end with their remainders unfilled. They aren't sent again.
- An order that fills completely while its cancellation is pending counts as filled. Canceling a finished order isn't an error, but canceling an unknown one is.
- Trading goes on while the output waits for its reader, and so do cancellations. Once 100,000 more lines are waiting, no more input is read, but a signal still cancels everything.
- A signal that comes once the input has ended and every order is finished changes nothing: the statement is printed in full, with the usual exit code.
- An id can be used once in a run. Symbols are put in upper case, while ids and portfolios are compared as written.
- An order is refused if the run's orders, at their limits, would then be worth 2^63 cents or more.
- The simulated broker has up to 1,000 slots. It trades each symbol at up to about 1% below the limit of its first block for that symbol, so a later block with a much lower limit buys nothing. It notices a cancellation or an expiry only between tries.
