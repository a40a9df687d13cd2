# Shared Block Orders

A worker that gathers many portfolios' share orders into a few blocks, sends them to a simulated broker, and divides each partial fill in proportion, in whole lots, while more orders and cancellations arrive.

    stet build
    tmp/main --life 300ms morning.txt
    echo 'buy a tan-trust D05 3000 38.50' | tmp/main

It reads these lines from a file or standard input, and acts on each as it arrives. `tmp/main --help` lists the options.

| Line | What it does |
|-|-|
| `buy ID PORTFOLIO SYMBOL SHARES LIMIT` | Orders whole lots, at no more than LIMIT dollars a share |
| `cancel ID PORTFOLIO` | Cancels what's left of that order, and is refused if it's another portfolio's |
| `cancel ID` | The same, but **it checks no owner**. If your `buy` was refused because its id was taken, this cancels someone else's order |
| `wait 250ms` | Pauses the input, to replay a session from a file |
| `# …` | Nothing |

It prints each event as it happens, and a statement when the input has ended and every order is finished. This is part of what morning.txt gives:

    0.200s block 1 sent: 6000 D05, limit 38.40, for a, b, c
    0.251s order b canceling: waiting for block 1
    0.278s block 1 bought: 1400 at 38.04, for a 700, b 200, c 500
    0.278s block 1 closed: canceled
    0.278s order b canceled: 200 shares, cost 7608.00, 800 unfilled
    0.278s block 3 sent: 3800 D05, limit 38.45, for a, c

    PORTFOLIO       SYMBOL  SHARES       COST  UNFILLED
    lim-growth      D05        200    7608.00       800
    ong-income      D05       1300   49573.00       700
    tan-trust       D05       2000   76286.00      1100
    wee-bargain     D05          0       0.00       500
    all portfolios            3500  133467.00      3100
    broker filled             3500  133467.00

`--no-times` leaves the time off each event, so that runs can be compared exactly.

Ctrl-C, SIGTERM or SIGHUP (a closed terminal) cancels every open order, waits for the broker's last fills and prints the statement. Another, over half a second later, exits at once. Either can take 5 seconds longer if standard error is full and nobody is reading it. Under nohup, SIGHUP is ignored. Nothing is saved between runs.

The exit code is 1 if a line was refused (the others are still carried out), 2 for a bad option or unreadable input, and 3 if output was lost.

## What's proved
These hold in the worker's books for any sequence of orders, cancellations and fills.
- The orders' shares and cents add up to exactly the fills that were recorded from the broker. A fill is recorded if, and only if, its block is open and its price and size are within the block's.
- Each order pays a piece's price for just the shares that it gained from that piece, and those gains are the allocations that go to be printed. Nothing else changes an order's shares or cost, and a result is final.
- No order is charged a price above its own limit, for any piece. A block goes out at the lowest of its orders' limits.
- Neither a block that has been sent nor its remainders ever take in another order, and its fills reach only its own orders. No two blocks have the same number.
- Orders get whole lots, and never more than they asked for.
- No order is given a lot once it has its exact share, which goes by the full sizes of its block's orders and all that they've bought, in any block. A piece that leaves any order a whole lot or more short has lifted no order above its exact share. No lot is ever taken back.
- In a block that's sent for the first time, each order is less than one lot from its exact share after every fill. In one that's sent again, an order can be further off until it has caught up.
- Every order with a new id is accepted, unless the run's orders would then be worth 2^63 cents or more. None is lost or doubled, and none ends until it's canceled or its own block closes.
- Canceling an unsent order ends it at once. A sent one ends when its block closes, and is never sent again. When a block closes as canceled, the only orders that end are those that are filled or were themselves canceled.
- A cancellation that names a portfolio is refused if the order is another's, even a finished one, and then nothing changes. The only other one that's refused is for an unknown id.
- No more blocks are open at once than the broker has slots.
- The statement's figures have one row for each portfolio and symbol among the finished orders. It has just those orders' shares and cost, and its remainder is the rest of what they ordered. Once every order is finished, the rows add up to the recorded fills.

These are proved of the code around the books.
- Canceling a sent order asks the broker to cancel that order's block, and the broker remembers that until the block closes. A dealer buys a piece only after a new look that found no cancellation, so one more piece can still fill.
- An order that's sent again still names the block that it was first sent in, and the broker never changes the expiry that it has set for that block. That the dealer stops at this expiry is only tested.
- No total of shares, lots or cents overflows, and no index is out of range. That leaves out the libraries, counters that go up by one, and the broker's checksum below, which is allowed to wrap.

The proofs start at an order that has been parsed and a fill that has reached the worker, and stop at the figures, before they become text. They don't say that anything happens in time, or that a run ends. They trust Stet's libraries.

## What's checked as it runs
The program stops with a panic if one of these fails, which would take a bug.
- The broker adds up its own purchases in a checksum. Before the statement is printed, the recorded fills have to match it, in shares and in cents.
- Each fill is within its block's limit and size, each report names an open block, and the broker has room for each block.

## What's only tested
Tests cover which orders are combined, when blocks are sent and expire, that every order finishes, which order each lot goes to within the rules above, reading the input and options, the printed text, the order of the statement's rows, the simulated broker's prices and timing, signals, output that's slow or lost, and the tasks and queues that join these together.

An auditor (src/audit.tests) checks every line that a generated session prints. It takes the orders from the input, and the blocks and pieces from the calls that the broker got, so it sees a fill that's lost, doubled or changed on its way. It hands out each piece one lot at a time, and times each order's life from when it was first sent. The sessions vary the lot size, band, slots, gathering time and life. Some are stopped by a signal, which may be repeated, and some run with the tasks taking turns in many orders. They have no refused lines, which only examples cover.

test/busy_day.sh runs 100,000 orders through the built program, in a second or two.
