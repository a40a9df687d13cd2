# Reviews

## 2027-01-08, at 3576db9
One minor bug, which takes a very large block. I found no wrong shares, costs or fees, no limit exceeded, no lost order and no panic.

### What I tried
- 3,000 random sessions through the built program, with orders, cancellations, new limits and refused lines, under varied options. Every event, statement and exit code matched a separate model of NOTES.md's rules, which took the pieces and their timing from the output. They included 6,801 blocks that were sent again, and 465 new limits between a closing and a resending. None reached the refusal for a price that's already paid.
- Odd spellings of prices, shares and times, the largest amounts and options, a byte order mark, CR LF, text that isn't ASCII or UTF-8, ids that look like commands, and a 20 MB line.
- A file that's cut short, replaced, linked, missing, a folder or a FIFO, the program piped into itself, and output that's closed, full or stalled.
- Signals, with up to 100,000 open orders. Also 100,000 different symbols waiting at once, which took 18 s.

### Bugs
**1. Stopping a very large block freezes the program, and further signals are ignored (minor).**

    seq 100000 | sed 's/.*/buy o& tan D05 1000 38.50/' > in
    tmp/main in > out & p=$!
    sleep 0.5; kill $p; sleep 1; kill $p; sleep 1; kill $p; time wait $p

- Right answer: it exits at the second signal. README.md says "Another, over half a second later, exits at once", and excuses only a full standard error.
- What it did: it ignored the second and third signals, ran for 9.5 s after the third, and then printed the whole statement. Nothing was lost. With 10,000 orders the freeze is under 0.1 s.

### For the owner to decide
README.md or NOTES.md allows each of these, but each could hurt someone. A `/` separates lines of input, and options are the defaults unless given.

1. **A sent order's limit can't go below its block's, and it keeps buying at the old one.** `buy a tan D05 10000 38.50 / wait 250ms / limit a tan 38.00` is refused, and a then buys 6,500 shares in six pieces, all above 38.00. Only the first piece couldn't have been stopped. This is NOTES.md's open question.
2. **An order that has all its shares can hold back another's raise.** With `--seed 8`: `buy x wee D05 100 38.50 / buy a tan D05 100 38.20 / buy b lim D05 100 38.25 / wait 700ms / limit b lim 39`. By then only b needs shares. It's told "changed: limit 39.00", but its block stays at a's 38.20, and b expires with nothing. Add `cancel a`, and b fills at 38.46. Should the lowest limit count only orders that still need shares?
3. **An adviser who keeps retrying a low limit can stop the others from buying.** With `--gather 5ms --pace 2ms --life 200ms --seed 0`: `buy x wee D05 100 38.50 / buy a tan D05 1000 38.00 / buy b lim D05 1000 38.00 / wait 10ms / limit a tan 38.50 / limit b lim 38.50`, and then `limit b lim 1` 20,000 times. That's refused while the block is open, but taken as it closes. So a and b go out again at 1.00, and a gets nothing, where without those lines it fills. The low limit got in with 30 seeds of 30. The ticket says "whatever the band", so allowing item 1's change would let one line do this.
4. **A missing decimal point is accepted, and can set the simulated market.** In `buy a tan D05 1000 38.50 / limit a tan 3850 / wait 50ms / buy b lim D05 1000 38.50`, a pays 3,824,964.00 for 1,000 shares, and b can buy nothing. Should a very large change be refused?
5. **A file that's cut short can cancel someone else's order.** If its last line, `cancel a1 lim`, is cut to `cancel a`, tan's order a is canceled with no warning, as plain `cancel` checks no owner.
6. **The first order to leave can pay the whole minimum fee.** With `--min-fee 25`: `buy a tan D05 100 38.50 / buy b lim D05 100 38.50 / wait 250ms / cancel a tan`. Each gets 100 shares in one trade, but a's fee is 25.00 and b's is 0.00.
7. **A piece can be bought well after the expiry.** With `--life 10ms --pace 2s`, one came 1.5 s late. A standard error that was full of refusals for 3 s held up the broker too: a block with a life of 1 s got one try, 1.8 s after its expiry.

## 2027-01-08, second review, at fa377c7
I looked where the review above didn't, and found no new bug. The code hasn't changed since, so its bug and its seven questions still stand.

### What I tried
- The moment between a block's closing and its resending, in 2,000 random sessions that were flooded with new limits. There, 2,902 limits were taken (1,015 of them below the closed block's), and 2,035 were refused for a price that's already paid. About half of the sessions were stopped by a signal, sometimes doubled, and fees went up to 100%. Each of those answers, each block's size and limit, each order's cost and fee, and the statement's totals matched a separate model, which took each piece's division from the output.
- A real terminal: Ctrl-C in the middle of a line, Ctrl-S while canceling, and hanging up. Also suspending and resuming, a socket that's fed a byte at a time, nonblocking pipes, and standard input or error closed.
- One signal with a broker that took 46 s to answer, or with a reader that paused for 40 s. The run waited for both.
- Endless comments, blank lines, `wait 0s`, new limits and bad lines. None held up sending or buying.
- Thirty advisers writing to one pipe at once, with the same ids. Also names that look alike, and repeated or misspelled options.
- README.md's example, whose lines came as shown. With `--no-times`, 60 runs of it were the same.
- A million orders (3.5 s, 317 MB), and 5,000 cancellations, one by one, out of one block.

### For the owner to decide
As above, these are allowed but could hurt, and a `/` separates lines of input.

8. **Someone else's cancellation can leave a large order several lots short.** With `--seed 14`: `buy big tan D05 4000 38.50`, then 40 orders of 100 shares at 38.50, then `buy z wee D05 100 38.50 / wait 650ms / cancel z`. The trade buys 5,100 of the 8,100 shares, so big's part is 2,519, but it gets 2,100. The small orders that were already filled stop counting when the block is sent again, which makes big look ahead. It ended a lot or more short in 109 of 200 runs, with 100 seeds and a wait of 450 or 650 ms. Should an order's share go by the whole trade?
9. **Ctrl-C loses the statement when the output is piped, as in `tmp/main | tee log`.** It stops `tee` too, so the program says "output was lost" and exits with 3. The log has the earlier pieces, but no order's final cost or fee. Closing the terminal that it prints to also gives 3 and no statement, though README.md names a closed terminal as a way to get one. With `> log`, the statement survived the terminal's closing. Should it be saved somewhere else too?
10. **One adviser's low bids can hold up everyone, and an unsent order never expires.** After `buy x wee D05 100 38.50 / wait 600ms`, wee bids for 100 D05 at each of 1, 2, … 30 dollars. Each bid holds a slot for its whole life, so `buy a tan O39 1000 15` is then sent 10.6 s after it arrived, though a block's life is 1 s.
11. **After a refused `buy`, a `limit` can reach the same portfolio's older order, for another symbol.** In `buy a tan Z74 1000 3.10 / buy a tan D05 1000 38.50 / limit a tan 38.60`, the second line is refused for its id. The third raises the Z74 order, which sets the simulated market as in item 4, and pays 38,346.00 instead of at most 3,100.00.
12. **A canceled typo can lock everyone out for the rest of the run.** After `buy a tan D05 100 922337203685477.58 / cancel a`, even `buy b lim D05 100 1` is refused as too much to count, since finished orders still count. It takes an order that's worth almost exactly 2^63 cents, so it's likelier to be mischief than a slip.
