# Notes

## Open questions
None.

## Rules that must always hold
1. The portfolios' shares and costs add up to exactly what the broker filled, and their fees to exactly what it charged.
2. No order's cost is more than its shares at its own limit, and no piece bought above that limit goes into its average. That's its latest limit, however often it has changed.
3. An order that arrived after a block was sent gets none of that block, and never joins its remainders.
4. Shares are given in whole lots, and nobody gets more than they ordered.
5. No order is given a lot once it has its exact share. If a piece leaves any order a whole lot or more short, that piece has lifted no order above its exact share. Until an order has left its trade short, each of the trade's orders is always less than one lot from its exact share, however the fills are cut up.
6. No order is lost: every share ordered is reported as filled or unfilled, and canceling one order doesn't end another.
7. The broker never has more blocks at once than it can handle.
8. A cancellation takes effect: the order ends at once or with its block, and is never sent again.
9. No total overflows once an order has been accepted.
10. One request to stop always gets a whole statement, even if it's delivered twice.
11. A cancellation that names the wrong portfolio changes nothing.
12. Someone else's cancellation never moves an order's expiry.
13. Orders that end as the same block closes pay the same for each share. Each one's cost, and each one's fee, is less than a cent from its exact part of what was divided.
14. A refused change of limit changes nothing.
15. A block goes out at the lowest of the limits that its orders have at that moment.
16. Changing a limit never ends an order that still needs shares, or moves the expiry of one that has been sent.
17. Sending remainders again doesn't change who gets a piece's lots, unless an order has left the trade short.
18. A run that loses its standard output still gives a whole statement, if standard error can take it.
19. The limits of a trade's blocks never go down.

## Other rules
- Every order is a purchase. Prices are in whole cents, so a limit such as 0.205 is refused, and one lot size holds for the whole run.
- Orders are compatible if they're for one symbol and their limits are all within a band (0.5% by default) of the lowest. The block goes out at that lowest limit, so an order can miss a price that it alone would have taken. `--band 0` combines only equal limits.
- An order joins the oldest unsent block that suits it. Blocks go out oldest first, and one that's waiting for a slot keeps taking orders.
- An order that hasn't been sent is canceled at once. Canceling one that has been sent cancels its whole block, and the others' remainders go out next, as a new block that expires when their first block would have. If that time has just passed, it's sent and expires without a try.
- An order that's being canceled shares in its block's late fills. Otherwise an adviser could pass a bad price on to the other portfolios.
- Canceling an order that has all its shares still cancels its block, if that's open.
- `cancel ID PORTFOLIO` acts as `cancel ID` if the order is that portfolio's. Otherwise it's refused, even if the order has finished. Plain `cancel ID` checks no owner.
- `limit ID PORTFOLIO PRICE` is refused for a bad price, an unknown id or another portfolio's order, even a finished one. Otherwise an order that's finished or being canceled keeps its limit, and that's no error.
- An order that has never been sent keeps its place at a new limit, if it's alone or still compatible with the others there. Otherwise it's gathered as if it had just arrived, so it also counts as the later order in a tie. Those that it leaves keep their time.
- An order that has been sent stays with its block and that block's remainders at a new limit, whatever the band. If the block is open, some of its orders still need shares, and all of those then have limits above the block's, the broker is asked to cancel it, and the remainders go out as after any cancellation. That counts an order that's being canceled, if it needs shares. It's decided at each new limit that's taken, even the same one again, or one for an order that has all its shares. Changing the limit back doesn't take back the request.
- Once an order has been sent, a new limit below its latest block's is refused, even if that block has bought nothing, is being canceled, or has closed and the remainders haven't gone out yet.
- An order's exact share is its full ordered size, over the full sizes of all the orders that count in its trade, times all that those orders have bought, in any block and with the whole piece being divided. An order that has ended with all its shares still counts, even if it was being canceled. One that ended short doesn't.
- Each lot of a piece goes in turn to the order, among those below their exact share, whose next lot falls due soonest, which tends to be a larger one. A lot falls due at the first whole number of lots bought that brings the order's exact share up to it. A tie goes to the earlier order. No lot is taken back, so catching up may take several pieces.
- Whenever a block closes, for any reason, its orders' costs are added up, counting earlier blocks, and divided again in proportion to the shares that each holds. Their earlier fees and the broker's new charge are divided in the same way, separately.
- In each division, every part is rounded down to a cent. The odd cents go one each to the orders that lost the largest fractions, and a tie goes to the earlier order. An order with no shares pays nothing.
- An order that ends keeps its cost and fee for good. One that goes on carries them into its next block, or ends with them if it's canceled before that's sent.
- A first block and every block that carries its remainders are one trade. Separate first blocks are separate trades, even for one symbol.
- The fee due on a trade is `--fee` percent of all that it has spent, to the nearest cent with a half going up. That's raised to `--min-fee`, and then cut to the amount spent. Whenever a block closes, the broker charges the fee due, less what it has already charged that trade.
- A limit is on the price alone. The fee comes on top, and is never counted in a cost, an average or what the run's orders are worth.
- A `priced` line follows a block's `closed` line if its orders hold any shares, even if it bought none itself. Its average has four decimals, to the nearest with a half going up.
- `--fee` is from 0 to 100 with up to four decimals, and `--min-fee` is 0 or more in whole cents. Any other value, or one with an exponent, is a bad option. They're read as a limit is, so zeros after the last decimal don't count, and an amount has to be under 2^63 cents.
- When a block expires, its orders end with their remainders unfilled. They aren't sent again.
- An order that fills completely while its cancellation is pending counts as filled. Canceling a finished order isn't an error, but canceling an unknown one is.
- Trading goes on while the output waits for its reader, and so do cancellations. Once 100,000 more lines are waiting, no more input is read, but a signal still cancels everything. A full standard error pauses the whole program, with its broker.
- A signal that comes once the input has ended and every order is finished changes nothing: the statement is printed in full, with the usual exit code.
- The loss of standard output is noticed at the next write to it. Later events aren't printed anywhere, though refusals still are. The loss doesn't count as a signal, so it still takes two of those to exit at once.
- The statement comes no sooner than 0.1 s after a signal that stops the run, so that a reader that got the same signal has gone. What a pipe has taken counts as printed, even if its reader then exits without reading it.
- An id can be used once in a run. Symbols are put in upper case, while ids and portfolios are compared as written.
- A line ends with LF or CR LF, so a file that uses CR alone is one line. A comment that has more text after a CR is refused.
- A limit with an exponent, such as 3e4, is refused.
- An order or a new limit is refused if the run's orders, at their latest limits and counting the finished ones, would then be worth 2^63 cents or more.
- The simulated broker has up to 1,000 slots. It trades each symbol at up to about 1% below the limit of its first block for that symbol, so a later block with a much lower limit buys nothing. It notices a cancellation or an expiry only between tries.
