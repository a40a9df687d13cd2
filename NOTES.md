# Notes
These use README.md's words, and add to the rules that it and SPEC.md give.

## Rules that must always hold
1. The portfolios' shares and costs add up to exactly what the broker filled, and their fees to exactly what it charged. No total overflows once an order has been accepted.
2. No order's cost is more than its shares at its latest limit, and no piece bought above that limit goes into its average.
3. A block goes out at the lowest of the limits that its orders have at that moment, and the limits of a trade's blocks never go down.
4. An order that arrived after a block was sent gets none of that block, and never joins its remainders.
5. Shares are given in whole lots, and nobody gets more than they ordered. No order is lost: every share ordered is reported as filled or unfilled.
6. No order is given a lot once it has its exact share, or lifted above that share by a piece that leaves any order a whole lot or more short. Until an order has left its trade short, each of the trade's orders is less than one lot from its exact share, however the fills are cut up, and sending remainders again doesn't change who gets a piece's lots.
7. Orders that end as the same block closes pay the same for each share. Each one's cost, and each one's fee, is less than a cent from its exact part of what was divided.
8. A cancellation takes effect: the order ends at once or with its block, and is never sent again.
9. Neither a new limit nor someone else's cancellation ends an order that still needs shares, or moves the expiry of one that has been sent.
10. A cancellation that names the wrong portfolio changes nothing, and nor does a refused change of limit.
11. The broker never has more blocks at once than it can handle.
12. A run that's asked once to stop gives a whole statement, even if the request is delivered twice. So does one that loses its standard output, if standard error can take it.

## Other rules
### Reading the input
- A line ends with LF or CR LF, so a file that uses CR alone is one line. A comment that has more text after a CR is refused. A last line needs no ending, so one that was cut short is carried out as it stands.
- An id can be used once in a run. Symbols are put in upper case, while ids and portfolios are compared as written. One lot size holds for the whole run.
- A limit is in whole cents and has no exponent, so 0.205 and 3e4 are refused.
- `--fee` is from 0 to 100 with up to four decimals, and `--min-fee` is 0 or more in whole cents. Any other value, or one with an exponent, is a bad option. They're read as a limit is, so zeros after the last decimal don't count, and an amount has to be under 2^63 cents.
- An order or a new limit is refused if the run's orders, at their latest limits, would then be worth 2^63 cents or more. Finished orders count, so one that's worth nearly that much shuts out all others for the rest of the run, even once it's canceled.

### Gathering and sending
- Orders are compatible if they're for one symbol and their limits are all within a band (0.5% by default) of the lowest. As the block goes out at that lowest limit, an order can miss a price that it alone would have taken. `--band 0` combines only equal limits.
- An order joins the oldest unsent block that suits it. Blocks go out oldest first, and one that's waiting for a slot keeps taking orders.
- An unsent order never expires, and a block that can't buy holds its slot for its whole life. So one adviser's many low bids can keep everyone else waiting.
- When a block expires, its orders end with their remainders unfilled. They aren't sent again.

### Cancellations and new limits
- Canceling an order in an open block cancels the whole block, even if that order has all its shares. The others' remainders go out next, and if their expiry has just passed, they're sent and expire without a try.
- An order that's being canceled shares in its block's late fills, or an adviser could pass a bad price on to the other portfolios. If it then has all its shares, it counts as filled.
- A `cancel` or a `limit` for an unknown id is refused, and so is one that names the wrong portfolio, even if the order has finished. Otherwise it's no error to cancel a finished order, or to give a limit to one that's finished or being canceled, which keeps its old one.
- An order that has never been sent keeps its place at a new limit, if it's alone or still compatible with the others there. Otherwise it's gathered as if it had just arrived, so it also counts as the later order in a tie. Those that it leaves keep their time.
- A sent order stays with its block and that block's remainders at a new limit, whatever the band. One that's being canceled can hold back another's raise, if it needs shares. Any limit that's taken can cancel the block, even one for an order that has all its shares, and changing it back doesn't take back the request.

### Dividing the shares
- An order's exact share is its full ordered size, over the full sizes of all the orders that count in its trade, times all that those orders have bought, in any block and with the whole piece being divided. An order that has ended with all its shares counts, even if it was being canceled. One that ended short doesn't.
- Each lot of a piece goes in turn to the order, among those below their exact share, whose next lot falls due soonest, which tends to be a larger one. A lot falls due at the first whole number of lots bought that brings the order's exact share up to it. A tie goes to the earlier order. No lot is taken back, so catching up may take several pieces.

### Costs and fees
- Whenever a block closes, for any reason, its orders' costs are added up, counting earlier blocks, and divided again in proportion to the shares that each holds. Their earlier fees and the broker's new charge are divided in the same way, separately.
- In each division, every part is rounded down to a cent. The odd cents go one each to the orders that lost the largest fractions, and a tie goes to the earlier order. An order with no shares pays nothing.
- An order that ends keeps its cost and fee for good, so the first to leave a trade can pay its whole minimum fee. One that goes on carries them into its next block, or ends with them if it's canceled before that's sent.
- The fee due on a trade is `--fee` percent of all that it has spent, to the nearest cent with a half going up. That's raised to `--min-fee`, and then cut to the amount spent. Whenever a block closes, the broker charges the fee due, less what it has already charged that trade. Separate first blocks are separate trades, even for one symbol.
- A limit is on the price alone. The fee is never counted in a cost, an average or what the run's orders are worth.
- A `priced` line follows a block's `closed` line if its orders hold any shares, even if it bought none itself. Its average has four decimals, to the nearest with a half going up.

### The simulated broker
- It has up to 1,000 slots. It trades each symbol at up to about 1% below the limit of its first block for that symbol, so a later block with a much lower limit buys nothing. A mistyped limit, such as 3850 for 38.50, is taken like any other, and can set that market.
- It notices a cancellation or an expiry only between tries. So with a slow `--pace`, or while the program is paused, a piece can be bought well after the expiry.

### Output and stopping
- Trading goes on while the output waits for its reader, and so do cancellations. Once 100,000 more lines are waiting, no more input is read, but a signal still cancels everything. A full standard error pauses the whole program, with its broker.
- A signal that comes once the input has ended and every order is finished changes nothing: the statement is printed in full, with the usual exit code.
- The loss of standard output is noticed at the next write to it. Later events aren't printed anywhere, though refusals still are. The loss doesn't count as a signal, so it still takes two of those to exit at once.
- The statement comes no sooner than 0.1 s after a signal that stops the run, so that a reader that got the same signal has gone. What a pipe has taken counts as printed, even if its reader then exits without reading it.
