# Shared Block Orders

A worker that gathers many portfolios' share orders into a few blocks, sends them to a simulated broker, and divides each partial fill in proportion, in whole lots, while more orders and cancellations arrive.

    stet build
    tmp/main --life 300ms morning.txt
    echo 'buy a tan-trust D05 3000 38.50' | tmp/main

It reads these lines from a file or standard input, and acts on each as it arrives. `tmp/main --help` lists the options.

| Line | What it does |
|-|-|
| `buy ID PORTFOLIO SYMBOL SHARES LIMIT` | Orders whole lots, at no more than LIMIT dollars a share |
| `cancel ID` | Cancels what's left of that order |
| `wait 250ms` | Pauses the input, to replay a session from a file |
| `# …` | Nothing |

It prints each event as it happens, and a statement when the input has ended and every order is finished. This is part of what morning.txt gives:

    0.200s block 1 sent: 6000 D05, limit 38.40, for a, b, c
    0.251s order b canceling: waiting for block 1
    0.278s block 1 bought: 1400 at 38.04, for a 700, b 200, c 500
    0.278s block 1 closed: canceled
    0.278s order b canceled: 200 shares, cost 7608.00, 800 unfilled
    0.278s block 3 sent: 3800 D05, limit 38.45, for a, c

    PORTFOLIO       SYMBOL  SHARES       COST  UNFILLED
    lim-growth      D05        200    7608.00       800
    ong-income      D05       1300   49579.00       700
    tan-trust       D05       2000   76280.00      1100
    wee-bargain     D05          0       0.00       500
    all portfolios            3500  133467.00      3100
    broker filled             3500  133467.00

Ctrl-C or SIGTERM cancels every open order, waits for the broker's last fills and prints the statement. Another, over half a second later, exits at once. Nothing is saved between runs.

The exit code is 1 if a line was refused (the others are still carried out), 2 for a bad option or unreadable input, and 3 if output was lost.

## What's proved
These hold in the worker's books for any sequence of orders, cancellations and fills.
- The orders' shares and cents add up to exactly the fills that were recorded from the broker. Once every order is finished, so do the figures for the statement's rows.
- No order is charged a price above its own limit, for any piece.
- A block that has been sent never takes in another order, and its fills reach only its own orders.
- Orders get whole lots, and never more than they asked for.
- After every fill, each order is less than one lot from its exact proportion of what that block has filled. No lot is ever taken back.
- No order is lost or doubled. When a block closes as canceled, the only orders that end are those that are filled or were themselves canceled.
- No more blocks are open at once than the broker has slots.

## What's only tested or checked
Tests cover which orders are combined, when blocks are sent, that every order finishes, who gets an odd lot, reading the input, which row an order is counted in, the unfilled column, the printed text, the simulated broker, signals, and the tasks that join these together. An auditor (src/audit.tests) works everything out again from the output of generated sessions, with the tasks taking turns in many orders. test/busy_day.sh runs 100,000 orders, in about a second.

Each fill is checked against its block's limit and size as it comes, and the program stops if the broker broke either. Arithmetic is checked for overflow at run time.
