# Shared Block Orders

A family office in Singapore manages dozens of portfolios, and their advisers keep ordering the same shares. This program combines those orders into a few large ones, called *blocks*, and sends them to a broker. It divides whatever the broker buys fairly among the orders, and reports each portfolio's shares, cost and fee. Advisers can go on ordering, canceling and changing their prices while it works. The broker is simulated, so no real shares are bought, and nothing is saved between runs.

## How it works
Each order is to buy a whole number of *lots*, of 100 shares by default, and has a *limit*, which is the most that it will pay for a share. The program briefly gathers orders for one symbol whose limits are close, and sends them as a block at the lowest of those limits. The broker has a few *slots*, and works on one block in each.

The broker buys a block in *pieces*, at different prices, and each piece is divided among the block's orders in proportion to their sizes. A block closes when it's filled, canceled or out of time. Its orders then get one average price, and share the broker's fee.

The broker can only cancel a whole block. So when one adviser cancels, the shares that the other orders still need, their *remainders*, go out again in a new block with the same expiry. A first block and the blocks that carry its remainders are one *trade*.

## Try it
The file morning.txt holds this input:

    # Three advisers want the same bank, and a fourth wants it only if it's much cheaper.
    buy a tan-trust   D05 3000 38.50
    buy b lim-growth  D05 1000 38.40
    buy c ong-income  D05 2000 38.45
    buy d wee-bargain D05  500 36.00

    # The blocks have gone to the broker by the time these two arrive.
    wait 250ms
    cancel b
    buy e tan-trust D05 100 38.50

Build the program, and run it on that file:

    stet build
    tmp/main --no-times --gather 100ms --pace 1s --life 2s --fee 0.275 --min-fee 25 morning.txt

Over about three seconds it prints each event, and once every order is finished it prints a *statement*:

    order a accepted: 3000 D05, limit 38.50, for tan-trust
    order b accepted: 1000 D05, limit 38.40, for lim-growth
    order c accepted: 2000 D05, limit 38.45, for ong-income
    order d accepted: 500 D05, limit 36.00, for wee-bargain
    block 1 sent: 6000 D05, limit 38.40, for a, b, c
    block 2 sent: 500 D05, limit 36.00, for d
    order b canceling: waiting for block 1
    order e accepted: 100 D05, limit 38.50, for tan-trust
    block 3 sent: 100 D05, limit 38.50, for e
    block 1 bought: 1400 at 38.04, for a 700, b 200, c 500
    block 1 closed: canceled
    block 1 priced: 1400 shares, cost 53256.00, fee 146.45, average 38.0400
    order b canceled: 200 shares, cost 7608.00, fee 20.92, 800 unfilled
    block 4 sent: 3800 D05, limit 38.45, for a, c
    block 3 bought: 100 at 38.39, for e 100
    block 3 closed: filled
    block 3 priced: 100 shares, cost 3839.00, fee 25.00, average 38.3900
    order e filled: 100 shares, cost 3839.00, fee 25.00, 0 unfilled
    block 4 bought: 1000 at 38.03, for a 600, c 400
    block 4 closed: expired
    block 4 priced: 2200 shares, cost 83678.00, fee 230.12, average 38.0355
    order a expired: 1300 shares, cost 49446.09, fee 135.98, 1700 unfilled
    order c expired: 900 shares, cost 34231.91, fee 94.14, 1100 unfilled
    block 2 closed: expired
    order d expired: 0 shares, cost 0.00, fee 0.00, 500 unfilled

    PORTFOLIO       SYMBOL  SHARES      COST     FEE  UNFILLED
    lim-growth      D05        200   7608.00   20.92       800
    ong-income      D05        900  34231.91   94.14      1100
    tan-trust       D05       1400  53285.09  160.98      1700
    wee-bargain     D05          0      0.00    0.00       500
    all portfolios            2500  95125.00  276.04      4100
    broker filled             2500  95125.00  276.04

Order b was canceled as the broker was buying a piece, so it still got its part of that one. The remainders of a and c went out again as block 4. A `priced` line gives all that the block's orders hold, counting earlier blocks, so those lines can't be added up.

`--fee` is the broker's commission in percent, and `--min-fee` is the least that it charges for a trade, in dollars. Both are 0 by default, and the fee comes on top of the cost. Without `--no-times`, each event begins with its time. `tmp/main --help` explains the other options, and NOTES.md has the finer rules, such as how cents are rounded.

## Giving orders
The program reads these lines from a file, or else from standard input, and acts on each as it arrives. If it refuses a line, it says why on standard error and carries out the others.

| Line | What it does |
|-|-|
| `buy ID PORTFOLIO SYMBOL SHARES LIMIT` | Orders shares at no more than LIMIT dollars each, under an id that you choose |
| `cancel ID PORTFOLIO` | Cancels what's left of that order, and is refused if it's another portfolio's |
| `cancel ID` | Cancels it, whoever owns it |
| `limit ID PORTFOLIO PRICE` | Gives that portfolio's open order a new limit |
| `wait 250ms` | Pauses the input, to replay a session from a file |
| `# …` | Nothing, as it's a comment |

- **Plain `cancel` checks no owner.** If your `buy` was refused because its id was taken, `cancel ID` cancels someone else's order. So can a file whose last line is cut short, from `cancel a1 lim` to `cancel a`.
- **`limit` checks the owner, but not the symbol.** If your `buy` was refused because an older order of your own has that id, `limit` changes the older order.
- **A sent order's limit can't go below its latest block's.** That's refused even between two blocks, because the broker may fill one more piece at the old limit, and the other orders would be sent again at the new one. To stop buying at that price, cancel the order.
- **You may have to repeat a raise.** A sent order stays with its block. A new limit cancels that block, and sends its remainders out again, only if all the orders there that still need shares then have limits above the block's. A piece alone never cancels a block. So if another order held your raise back and has since got all its shares, repeat your `limit` line.

## Stopping early
Ctrl-C, SIGTERM or SIGHUP (a closed terminal) cancels every open order, waits for the broker's last pieces and prints the statement. Another signal, over half a second later, exits at once. Either can take 5 seconds longer if standard error is full and nobody is reading it. Under nohup, SIGHUP is ignored.

If standard output is lost, as when Ctrl-C also stops the `tee` in `tmp/main | tee log`, the run stops as it would at a signal. It then prints "output was lost" and the whole statement on standard error. **If both are gone, there's no statement.** That happens when you close the terminal that it prints to, or press Ctrl-C on `2>&1 | tee log`. To be sure of keeping one, send either to a file, with `> log` or `2> errors`.

The exit code is 1 if a line was refused, 2 for a bad option or unreadable input, and 3 if output was lost, even after a signal.

## What's proved
Stet's compiler proves these promises about the program's record of the orders and the code around it, for any sequence of orders, cancellations, new limits, pieces and fees.

- **The totals are exact.** The orders' shares, costs and fees add up to just what was recorded from the broker. Each row of the statement has the figures of its own portfolio and symbol, and none of these totals overflows.
- **You never pay more for a share than your limit,** apart from the fee. No piece above it goes into your average, and a trade's blocks never go out at a lower limit than before.
- **A late order gets nothing from a block that has been sent,** and never joins its remainders.
- **Shares are divided fairly.** You get whole lots, never more than you ordered, and none once you have your proportional share. In a trade's first block, you're always less than one lot from that share.
- **A block's orders pay one price.** As it closes, your cost and your fee are each less than a cent from your exact part. The broker charges the fee due on the whole trade, and so only one minimum.
- **No order is lost or doubled.** Yours ends only when it's canceled or its block closes, and its result is final. A block that closes as canceled ends no order but those that are filled or were themselves canceled.
- **A cancellation takes effect.** An unsent order ends at once. A sent one ends with its block, which the broker is asked to cancel, and is never sent again. One more piece can still be bought.
- **A new limit changes nobody's shares, cost or fee.** A line that names the wrong portfolio changes nothing at all.
- **The broker never has more blocks than slots.**

The proofs start where a line or a report from the broker is entered in that record, and stop at the figures, before they become text. They trust Stet's libraries, and don't say that anything happens in time.

A few things are checked as the program runs, and it stops with a panic if one fails, which would take a bug. The recorded totals have to match the broker's own, each piece and fee has to be within what its block allows, and the broker has to have room for each block and be able to count what it spends.

## What's only tested
- **The record gets the truth, and is printed truly.** Lines and options are read as written, blocks reach the broker as they were made, and the broker gives its true reason for closing one. The promises above rely on this.
- **The finer choices follow NOTES.md.** They include which orders are combined, and who gets an odd lot or an odd cent.
- **Shares stay fair when remainders are sent again.** You're still less than a lot from your share, until some order leaves the trade without all its shares. After that you can be further off, and may end that way.
- **Things happen on time.** Blocks are sent and expire when they should, and every order finishes.
- **You get a statement** after a signal, or when the output is slow or lost.

`stet prove` checks the proofs, and `stet test --scripts` runs the tests. In those, an independent auditor (src/audit.tests) checks every line that generated sessions print. The scripts in test/ try the built program with real signals, real pipes and 100,000 orders.
