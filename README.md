# Shared Block Orders

A worker that gathers many portfolios' share orders into a few blocks, sends them to a simulated broker, and divides each partial fill in proportion, in whole lots, while more orders, cancellations and new limits arrive. When a block closes, its orders get one average price, and share the broker's fee.

    stet build
    tmp/main --life 300ms --fee 0.275 --min-fee 25 morning.txt
    echo 'buy a tan-trust D05 3000 38.50' | tmp/main

It reads these lines from a file or standard input, and acts on each as it arrives. `tmp/main --help` lists the options.

| Line | What it does |
|-|-|
| `buy ID PORTFOLIO SYMBOL SHARES LIMIT` | Orders whole lots, at no more than LIMIT dollars a share |
| `cancel ID PORTFOLIO` | Cancels what's left of that order, and is refused if it's another portfolio's |
| `cancel ID` | The same, but **it checks no owner**. If your `buy` was refused because its id was taken, this cancels someone else's order |
| `limit ID PORTFOLIO PRICE` | Gives that portfolio's open order a new limit. Once the order is sent, it **can't go below its latest block's limit** |
| `wait 250ms` | Pauses the input, to replay a session from a file |
| `# …` | Nothing |

It prints each event as it happens, and a statement when the input has ended and every order is finished. This is part of what morning.txt gives with the options above:

    0.200s block 1 sent: 6000 D05, limit 38.40, for a, b, c
    0.251s order b canceling: waiting for block 1
    0.278s block 1 bought: 1400 at 38.04, for a 700, b 200, c 500
    0.278s block 1 closed: canceled
    0.278s block 1 priced: 1400 shares, cost 53256.00, fee 146.45, average 38.0400
    0.278s order b canceled: 200 shares, cost 7608.00, fee 20.92, 800 unfilled
    0.278s block 3 sent: 3800 D05, limit 38.45, for a, c

    PORTFOLIO       SYMBOL  SHARES       COST     FEE  UNFILLED
    lim-growth      D05        200    7608.00   20.92       800
    ong-income      D05       1300   49585.25  136.36       700
    tan-trust       D05       2000   76273.75  224.30      1100
    wee-bargain     D05          0       0.00    0.00       500
    all portfolios            3500  133467.00  381.58      3100
    broker filled             3500  133467.00  381.58

`--fee PERCENT` and `--min-fee DOLLARS` set the broker's commission, and both are 0 by default. It comes on top of the cost. A block and the blocks that carry its remainders are one trade, with one minimum. A `priced` line gives all that the block's orders hold, counting earlier blocks, so those lines can't be added up. NOTES.md says how the cents are rounded.

An unsent order keeps its place at a new limit, unless it no longer suits the orders that it's waiting with. A sent one stays with its block. If all the orders there that still need shares then have limits above the block's, it's canceled and its remainders go out again, in the same trade and with the same expiry. A piece alone never cancels a block. So if another order held your raise back and has since got all its shares, **repeat your `limit` line**. A limit below the order's latest block's is refused, even between two blocks, because the broker may fill one more piece at the old one, and the other orders would be sent again at the new one. To stop buying at that price, cancel the order.

`--no-times` leaves the time off each event, so that runs can be compared exactly.

Ctrl-C, SIGTERM or SIGHUP (a closed terminal) cancels every open order, waits for the broker's last fills and prints the statement. Another, over half a second later, exits at once. Either can take 5 seconds longer if standard error is full and nobody is reading it. Under nohup, SIGHUP is ignored. Nothing is saved between runs.

If standard output is lost, as when Ctrl-C also stops the `tee` in `tmp/main | tee log`, the run stops as it would at a signal. It then prints "output was lost" and the whole statement on standard error. **If both are gone, there's no statement.** That happens when you close the terminal that it prints to, or press Ctrl-C on `2>&1 | tee log`. To be sure of keeping one, send either to a file, with `> log` or `2> errors`.

The exit code is 1 if a line was refused (the others are still carried out), 2 for a bad option or unreadable input, and 3 if output was lost, even after a signal.

## What's proved
These hold in the books, which are the worker's record of every order, for any sequence of orders, cancellations, new limits, fills and charges. A fill, or piece, is one purchase by the broker.
- The orders' shares and costs add up to exactly the fills that were recorded from the broker, and their fees to exactly the charges. A fill is recorded if, and only if, its block is open and its price and size are within the block's.
- A piece adds to an order's cost just the shares that the order got from it, at that piece's price.
- When a block closes, its orders' costs are added up and divided again by the shares that each holds. So are their fees, with the new charge. Whether an order ends or goes on, its cost and its fee are each less than a cent from its exact part, and are nothing if it has no shares. Which orders get the odd cents is only tested.
- Only a fill changes an order's shares, only that or its block's closing changes its cost, and only the closing changes its fee. A result is final.
- No order's cost is more than its shares at its latest limit, and no piece that has gone into its average, in any block, is above that limit. A block goes out at the lowest of the limits that its orders have at that moment, and never below the limit of its trade's block before it.
- Neither a block that has been sent nor its remainders ever take in another order, and its fills reach only its own orders. No two blocks have the same number.
- Orders get whole lots, and never more than they asked for.
- An order's exact share is its part, by the sizes ordered, of all that its trade's orders have bought, in any block. That counts the orders that have ended with all their shares, and not those that ended short. No order is given a lot once it has its exact share. A piece that leaves any order a whole lot or more short has lifted no order above its exact share. No lot is ever taken back.
- In a block that's sent for the first time, each order is less than one lot from its exact share after every fill. In one that's sent again, that's only tested, and holds only until an order has left the trade short. After that, an order can be further off, and may end that way.
- Every order with a new id is accepted, unless the run's orders would then be worth 2^63 cents or more. None is lost or doubled, and none ends until it's canceled or its own block closes.
- Canceling an order that's waiting to be sent ends it at once. One that's at the broker ends when its block closes, and is never sent again. When a block closes as canceled, the only orders that end are those that are filled or were themselves canceled.
- Canceling all orders at once, as a stop does, has that effect on each of them.
- A cancellation that names a portfolio is refused if the order is another's, even a finished one, and then nothing changes. The only other one that's refused is for an unknown id.
- A change of limit changes no order's shares, cost or fee, and no other order's limit. It ends no order, and a sent one stays with its first block's orders. Where an unsent one then waits is only tested.
- A new limit is refused for an unknown id or another portfolio's order, and an order that's finished or being canceled keeps its old one. Otherwise it's taken, unless it's below the limit of the order's latest block, whether that's open or has closed, or would make the run's orders worth 2^63 cents or more. A limit that isn't taken changes nothing in the books.
- No more blocks are open at once than the broker has slots.
- The statement's figures have one row for each portfolio and symbol among the finished orders. It has just those orders' shares, cost and fee, and its remainder is the rest of what they ordered. Once every order is finished, the rows add up to the recorded fills and charges.

These are proved of the code around the books.
- Canceling a sent order asks the broker to cancel that order's block, and canceling all orders asks that for every open block. The broker remembers that until the block closes. A dealer buys a piece only after a new look that found no cancellation, so one more piece can still fill.
- When an order in an open block gets a new limit, the broker is asked to cancel that block if, and only if, some of its orders still need shares and all of those have limits above the block's.
- An order that's sent again still names the block that it was first sent in, and the broker never changes the expiry that it has set for that block. That the dealer stops at this expiry is only tested.
- The broker counts each purchase toward the trade of the block that its orders were first sent in. As it closes a block, it charges the fee due on that trade, less what it has charged already. More spending never lowers the fee due, or raises it by more than was spent.
- No total of shares, lots or cents overflows, and no index is out of range. That leaves out the libraries, counters that go up by one, what a trade has spent, which is checked as it runs, and the broker's checksum below, which is allowed to wrap.

The proofs start where an instruction, a fill or a charge is entered in the books, and stop at the figures, before they become text. So the rules above also rely on these, which are only tested:
- Each line and option is passed on as it was written, and each block reaches the broker with the size and limit that the books gave it.
- The broker gives the true reason for closing a block. That's what keeps a new limit, or someone else's cancellation, from ending your order: a block that's reported as expired ends all of its orders.

The proofs don't say that anything happens in time, or that a run ends. They trust Stet's libraries.

## What's checked as it runs
The program stops with a panic if one of these fails, which would take a bug.
- The broker adds up its own purchases and charges in a checksum. Before the statement is printed, the worker's totals have to match it, in shares, cost and fees.
- Each fill is within its block's limit and size, each report names an open block, and the broker has room for each block.
- No charge is negative or more than its block's purchases at the block's limit, and what a trade has spent can be counted in cents.

## What's only tested
Tests cover which orders are combined, when blocks are sent and expire, that every order finishes, which order each lot and each odd cent goes to within the rules above, that sending remainders again changes nobody's lots unless an order has left short, the printed average, reading the input and options, the printed text, the order of the statement's rows, the simulated broker's prices and timing, signals, output that's slow or lost, and the tasks and queues that join these together.

An auditor (src/audit.tests) checks every line that a generated session prints. It takes the orders from the input, and the blocks, pieces and charges from the calls that the broker got, so it sees a fill that's lost, doubled or changed on its way. It hands out each piece one lot at a time and the odd cents one by one, works out each trade's fee for itself, and times each order's life from when it was first sent. The sessions vary the lot size, band, slots, gathering time, life and fees. Some are stopped by a signal, which may be repeated, some lose their output, and some run with the tasks taking turns in many orders. They change limits too, and the auditor checks which blocks the broker was asked to cancel. Their only refused lines are limits that are too low, and the other refusals have only examples.

test/busy_day.sh runs 100,000 orders, with cancellations and raised limits, through the built program in a few seconds. test/large_stop.sh times stopping that many, and test/lost_output.sh takes real pipes away. Only that script reaches the stream that carries a statement to standard error, as the simulated machine falls back on the log.
