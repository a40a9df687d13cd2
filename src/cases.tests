// The owner's worked examples, each with all that it prints.
import server/scenarios { CommandResult, run_command, write_file }
import ./main

fn expect_run(options: Str, input: Str, output: Str, refusals: [Text] = []) {
  scenarios.run(main.main, autostart: false, () => {
    expect run_command("--no-times {options}", input: input) == CommandResult {
      exit_code: if refusals.is_empty() { 0 } else { 1 },
      stdout: "{output}\n",
      stderr: refusals.map(refusal => "block-orders: {refusal}\n").join(""),
    }
  })
}

// Reading the input

test "a limit with an exponent is refused" with scenarios {
  input = """
    buy a tan D05 100 3e4
    buy b tan D05 100 3850E-2
    buy a tan D05 100 38.5
    cancel a
    """
  output = """
    order a accepted: 100 D05, limit 38.50, for tan
    order a canceled: 0 shares, cost 0.00, fee 0.00, 100 unfilled

    PORTFOLIO       SYMBOL  SHARES  COST   FEE  UNFILLED
    tan             D05          0  0.00  0.00       100
    all portfolios               0  0.00  0.00       100
    broker filled                0  0.00  0.00
    """
  refusals: List<Text> = [
    "line 1: the limit must be a price above 0 in whole cents, such as 38.50",
    "line 2: the limit must be a price above 0 in whole cents, such as 38.50",
  ]
  expect_run("--gather 5s", input, output, refusals)
}

test "a comment can't hide orders behind a CR" with scenarios {
  input = "# a comment\r\n# morning\rbuy a tan D05 100 38.50\r"
  output = """

    PORTFOLIO       SYMBOL  SHARES  COST   FEE  UNFILLED
    all portfolios               0  0.00  0.00         0
    broker filled                0  0.00  0.00
    """
  refusals: List<Text> = [
    "line 2: a comment has more text after a CR, but only LF or CR LF ends a line",
  ]
  expect_run("", input, output, refusals)
}

test "a misspelled line is told every kind that there is" with scenarios {
  input = """
    buy a tan D05 100 38.50
    limt a tan 39
    cancel a tan
    """
  output = """
    order a accepted: 100 D05, limit 38.50, for tan
    order a canceled: 0 shares, cost 0.00, fee 0.00, 100 unfilled

    PORTFOLIO       SYMBOL  SHARES  COST   FEE  UNFILLED
    tan             D05          0  0.00  0.00       100
    all portfolios               0  0.00  0.00       100
    broker filled                0  0.00  0.00
    """
  refusals: List<Text> = [
    "line 2: expected buy ID PORTFOLIO SYMBOL SHARES LIMIT, cancel ID [PORTFOLIO], limit ID PORTFOLIO PRICE or wait TIME",
  ]
  expect_run("--gather 2s", input, output, refusals)
}

test "a file may have CR LF, tabs and no last line ending, and only its symbols ignore case"
    with scenarios {
  text = "# Monday\r\nbuy a tan z74 300 2.4\r\n\r\nbuy A tan Z74 200 2.40\r\n  buy b Tan\tZ74 200 2.41\r\nbuy c tan d05 100 38.50"
  output = """
    order a accepted: 300 Z74, limit 2.40, for tan
    order A accepted: 200 Z74, limit 2.40, for tan
    order b accepted: 200 Z74, limit 2.41, for Tan
    order c accepted: 100 D05, limit 38.50, for tan
    block 1 sent: 700 Z74, limit 2.40, for a, A, b
    block 1 bought: 200 at 2.39, for a 100, A 100
    block 1 bought: 100 at 2.39, for b 100
    block 1 closed: expired
    block 1 priced: 300 shares, cost 717.00, fee 1.97, average 2.3900
    order a expired: 100 shares, cost 239.00, fee 0.66, 200 unfilled
    order A expired: 100 shares, cost 239.00, fee 0.66, 100 unfilled
    order b expired: 100 shares, cost 239.00, fee 0.65, 100 unfilled
    block 2 sent: 100 D05, limit 38.50, for c
    block 2 bought: 100 at 38.25, for c 100
    block 2 closed: filled
    block 2 priced: 100 shares, cost 3825.00, fee 10.52, average 38.2500
    order c filled: 100 shares, cost 3825.00, fee 10.52, 0 unfilled

    PORTFOLIO       SYMBOL  SHARES     COST    FEE  UNFILLED
    Tan             Z74        100   239.00   0.65       100
    tan             D05        100  3825.00  10.52         0
    tan             Z74        200   478.00   1.32       300
    all portfolios             400  4542.00  12.49       400
    broker filled              400  4542.00  12.49
    """
  scenarios.run(main.main, autostart: false, () => {
    write_file("monday.txt", text)
    options = "--no-times --slots 1 --pace 800ms --life 1500ms --fee 0.275 --seed 5"
    expect run_command("{options} monday.txt")
      == CommandResult { exit_code: 0, stdout: "{output}\n" }
  })
}

test "a refused order doesn't use up its id" with scenarios {
  input = """
    buy a tan D05 15 38.50
    buy a tan D05 0 38.50
    buy a tan D05 20 0.205
    wait soon
    cancel a
    buy a tan D05 20 38.50
    """
  output = """
    order a accepted: 20 D05, limit 38.50, for tan
    block 1 sent: 20 D05, limit 38.50, for a
    block 1 closed: expired
    order a expired: 0 shares, cost 0.00, fee 0.00, 20 unfilled

    PORTFOLIO       SYMBOL  SHARES  COST   FEE  UNFILLED
    tan             D05          0  0.00  0.00        20
    all portfolios               0  0.00  0.00        20
    broker filled                0  0.00  0.00
    """
  refusals: List<Text> = [
    "line 1: the shares aren't a whole number of lots",
    "line 2: the shares must be a whole number above 0",
    "line 3: the limit must be a price above 0 in whole cents, such as 38.50",
    "line 4: expected a time such as 250ms or 2s",
    "line 5: no order has that id",
  ]
  expect_run("--lot 10 --life 0s", input, output, refusals)
}

test "a canceled order still counts toward what the run's orders are worth" with scenarios {
  input = """
    buy a tan D05 1 92233720368547758.06
    cancel a
    buy b lim D05 1 0.02
    buy b lim D05 1 0.01
    limit b lim 0.02
    cancel b
    """
  output = """
    order a accepted: 1 D05, limit 92233720368547758.06, for tan
    order a canceled: 0 shares, cost 0.00, fee 0.00, 1 unfilled
    order b accepted: 1 D05, limit 0.01, for lim
    order b canceled: 0 shares, cost 0.00, fee 0.00, 1 unfilled

    PORTFOLIO       SYMBOL  SHARES  COST   FEE  UNFILLED
    lim             D05          0  0.00  0.00         1
    tan             D05          0  0.00  0.00         1
    all portfolios               0  0.00  0.00         2
    broker filled                0  0.00  0.00
    """
  refusals: List<Text> = [
    "line 3: the run's orders would be worth too much to count in cents",
    "line 5: the run's orders would be worth too much to count in cents",
  ]
  expect_run("--lot 1 --gather 5s", input, output, refusals)
}

test "a missing file still gets an empty statement" with scenarios {
  statement = """
    PORTFOLIO       SYMBOL  SHARES  COST   FEE  UNFILLED
    all portfolios               0  0.00  0.00         0
    broker filled                0  0.00  0.00
    """
  scenarios.run(main.main, autostart: false, () => {
    expect run_command("--no-times missing.txt") == CommandResult {
      exit_code: 2,
      stdout: "\n{statement}\n",
      stderr: "block-orders: \"missing.txt\": no such file or folder\n",
    }
  })
}

// Gathering and sending

test "a block takes limits up to the edge of its band, and no further" with scenarios {
  input = """
    buy a tan D05 400 40.10
    buy b lim D05 400 40.00
    buy c ong D05 400 40.20
    buy d wee D05 400 40.21
    buy e goh D05 400 39.99
    """
  output = """
    order a accepted: 400 D05, limit 40.10, for tan
    order b accepted: 400 D05, limit 40.00, for lim
    order c accepted: 400 D05, limit 40.20, for ong
    order d accepted: 400 D05, limit 40.21, for wee
    order e accepted: 400 D05, limit 39.99, for goh
    block 1 sent: 1200 D05, limit 40.00, for a, b, c
    block 1 bought: 300 at 39.63, for a 100, b 100, c 100
    block 1 closed: expired
    block 1 priced: 300 shares, cost 11889.00, fee 0.00, average 39.6300
    order a expired: 100 shares, cost 3963.00, fee 0.00, 300 unfilled
    order b expired: 100 shares, cost 3963.00, fee 0.00, 300 unfilled
    order c expired: 100 shares, cost 3963.00, fee 0.00, 300 unfilled
    block 2 sent: 400 D05, limit 40.21, for d
    block 2 bought: 100 at 39.97, for d 100
    block 2 closed: expired
    block 2 priced: 100 shares, cost 3997.00, fee 0.00, average 39.9700
    order d expired: 100 shares, cost 3997.00, fee 0.00, 300 unfilled
    block 3 sent: 400 D05, limit 39.99, for e
    block 3 bought: 100 at 39.99, for e 100
    block 3 closed: expired
    block 3 priced: 100 shares, cost 3999.00, fee 0.00, average 39.9900
    order e expired: 100 shares, cost 3999.00, fee 0.00, 300 unfilled

    PORTFOLIO       SYMBOL  SHARES      COST   FEE  UNFILLED
    goh             D05        100   3999.00  0.00       300
    lim             D05        100   3963.00  0.00       300
    ong             D05        100   3963.00  0.00       300
    tan             D05        100   3963.00  0.00       300
    wee             D05        100   3997.00  0.00       300
    all portfolios             500  19885.00  0.00      1500
    broker filled              500  19885.00  0.00
    """
  expect_run("--slots 1 --pace 800ms --life 300ms --seed 1", input, output)
}

test "a block that's waiting for a slot keeps taking orders, and a band of 0 takes only equal limits"
    with scenarios {
  input = """
    buy a tan D05 400 38.50
    buy b lim D05 400 38.51
    wait 500ms
    buy c ong D05 400 38.51
    """
  output = """
    order a accepted: 400 D05, limit 38.50, for tan
    order b accepted: 400 D05, limit 38.51, for lim
    block 1 sent: 400 D05, limit 38.50, for a
    order c accepted: 400 D05, limit 38.51, for ong
    block 1 bought: 100 at 38.14, for a 100
    block 1 closed: expired
    block 1 priced: 100 shares, cost 3814.00, fee 0.00, average 38.1400
    order a expired: 100 shares, cost 3814.00, fee 0.00, 300 unfilled
    block 2 sent: 800 D05, limit 38.51, for b, c
    block 2 bought: 200 at 38.47, for b 100, c 100
    block 2 closed: expired
    block 2 priced: 200 shares, cost 7694.00, fee 0.00, average 38.4700
    order b expired: 100 shares, cost 3847.00, fee 0.00, 300 unfilled
    order c expired: 100 shares, cost 3847.00, fee 0.00, 300 unfilled

    PORTFOLIO       SYMBOL  SHARES      COST   FEE  UNFILLED
    lim             D05        100   3847.00  0.00       300
    ong             D05        100   3847.00  0.00       300
    tan             D05        100   3814.00  0.00       300
    all portfolios             300  11508.00  0.00       900
    broker filled              300  11508.00  0.00
    """
  expect_run("--band 0 --slots 1 --pace 800ms --life 300ms --seed 1", input, output)
}

test "a late order waits for the remainders, and gets its own block" with scenarios {
  input = """
    buy a tan D05 1000 38.50
    buy b lim D05 1000 38.50
    wait 400ms
    cancel b
    buy late ong D05 100 38.50
    """
  output = """
    order a accepted: 1000 D05, limit 38.50, for tan
    order b accepted: 1000 D05, limit 38.50, for lim
    block 1 sent: 2000 D05, limit 38.50, for a, b
    order b canceling: waiting for block 1
    order late accepted: 100 D05, limit 38.50, for ong
    block 1 bought: 500 at 38.14, for a 300, b 200
    block 1 closed: canceled
    block 1 priced: 500 shares, cost 19070.00, fee 0.00, average 38.1400
    order b canceled: 200 shares, cost 7628.00, fee 0.00, 800 unfilled
    block 2 sent: 700 D05, limit 38.50, for a
    block 2 bought: 200 at 38.47, for a 200
    block 2 bought: 200 at 38.17, for a 200
    block 2 closed: expired
    block 2 priced: 700 shares, cost 26770.00, fee 0.00, average 38.2429
    order a expired: 700 shares, cost 26770.00, fee 0.00, 300 unfilled
    block 3 sent: 100 D05, limit 38.50, for late
    block 3 bought: 100 at 38.49, for late 100
    block 3 closed: filled
    block 3 priced: 100 shares, cost 3849.00, fee 0.00, average 38.4900
    order late filled: 100 shares, cost 3849.00, fee 0.00, 0 unfilled

    PORTFOLIO       SYMBOL  SHARES      COST   FEE  UNFILLED
    lim             D05        200   7628.00  0.00       800
    ong             D05        100   3849.00  0.00         0
    tan             D05        700  26770.00  0.00       300
    all portfolios            1000  38247.00  0.00      1100
    broker filled             1000  38247.00  0.00
    """
  expect_run("--slots 1 --pace 800ms --life 1500ms --seed 1", input, output)
}

// Canceling

test "a clash of ids doesn't cancel another portfolio's order" with scenarios {
  input = """
    buy 1 tan D05 1000 38.50
    buy 1 lim Z74 500 2.40
    cancel 1 lim
    cancel 1 Tan
    buy 2 lim Z74 500 2.40
    cancel 2 lim
    cancel 1 tan
    cancel 1 lim
    cancel 1 tan
    """
  output = """
    order 1 accepted: 1000 D05, limit 38.50, for tan
    order 2 accepted: 500 Z74, limit 2.40, for lim
    order 2 canceled: 0 shares, cost 0.00, fee 0.00, 500 unfilled
    order 1 canceled: 0 shares, cost 0.00, fee 0.00, 1000 unfilled
    order 1 not canceled: already finished

    PORTFOLIO       SYMBOL  SHARES  COST   FEE  UNFILLED
    lim             Z74          0  0.00  0.00       500
    tan             D05          0  0.00  0.00      1000
    all portfolios               0  0.00  0.00      1500
    broker filled                0  0.00  0.00
    """
  refusals: List<Text> = [
    "line 2: an earlier order has that id",
    "line 3: that order belongs to another portfolio",
    "line 4: that order belongs to another portfolio",
    "line 8: that order belongs to another portfolio",
  ]
  expect_run("--gather 5s", input, output, refusals)
}

test "a cancellation that names the wrong portfolio leaves the block at work" with scenarios {
  input = """
    buy a tan D05 400 38.50
    buy b lim D05 400 38.50
    wait 400ms
    cancel a lim
    """
  output = """
    order a accepted: 400 D05, limit 38.50, for tan
    order b accepted: 400 D05, limit 38.50, for lim
    block 1 sent: 800 D05, limit 38.50, for a, b
    block 1 bought: 200 at 38.27, for a 100, b 100
    block 1 bought: 100 at 38.31, for a 100
    block 1 closed: expired
    block 1 priced: 300 shares, cost 11485.00, fee 0.00, average 38.2833
    order a expired: 200 shares, cost 7656.67, fee 0.00, 200 unfilled
    order b expired: 100 shares, cost 3828.33, fee 0.00, 300 unfilled

    PORTFOLIO       SYMBOL  SHARES      COST   FEE  UNFILLED
    lim             D05        100   3828.33  0.00       300
    tan             D05        200   7656.67  0.00       200
    all portfolios             300  11485.00  0.00       500
    broker filled              300  11485.00  0.00
    """
  refusals: List<Text> = ["line 4: that order belongs to another portfolio"]
  expect_run("--pace 800ms --life 1500ms --seed 3", input, output, refusals)
}

test "cancellations don't keep a slot from another symbol" with scenarios {
  input = """
    buy c1 ong D05 2000 38.50
    buy c2 ong D05 2000 38.50
    buy c3 ong D05 2000 38.50
    buy z lim Z74 100 2.40
    wait 500ms
    cancel c1
    wait 800ms
    cancel c2
    """
  output = """
    order c1 accepted: 2000 D05, limit 38.50, for ong
    order c2 accepted: 2000 D05, limit 38.50, for ong
    order c3 accepted: 2000 D05, limit 38.50, for ong
    order z accepted: 100 Z74, limit 2.40, for lim
    block 1 sent: 6000 D05, limit 38.50, for c1, c2, c3
    order c1 canceling: waiting for block 1
    block 1 closed: canceled
    order c1 canceled: 0 shares, cost 0.00, fee 0.00, 2000 unfilled
    block 2 sent: 4000 D05, limit 38.50, for c2, c3
    order c2 canceling: waiting for block 2
    block 2 closed: canceled
    order c2 canceled: 0 shares, cost 0.00, fee 0.00, 2000 unfilled
    block 3 sent: 2000 D05, limit 38.50, for c3
    block 3 bought: 500 at 38.12, for c3 500
    block 3 closed: expired
    block 3 priced: 500 shares, cost 19060.00, fee 0.00, average 38.1200
    order c3 expired: 500 shares, cost 19060.00, fee 0.00, 1500 unfilled
    block 4 sent: 100 Z74, limit 2.40, for z
    block 4 bought: 100 at 2.38, for z 100
    block 4 closed: filled
    block 4 priced: 100 shares, cost 238.00, fee 0.00, average 2.3800
    order z filled: 100 shares, cost 238.00, fee 0.00, 0 unfilled

    PORTFOLIO       SYMBOL  SHARES      COST   FEE  UNFILLED
    lim             Z74        100    238.00  0.00         0
    ong             D05        500  19060.00  0.00      5500
    all portfolios             600  19298.00  0.00      5500
    broker filled              600  19298.00  0.00
    """
  expect_run("--slots 1 --pace 800ms --life 2s --seed 2", input, output)
}

test "a block that expires as it's being canceled ends all of its orders" with scenarios {
  input = """
    buy a tan D05 1000 38.50
    buy b lim D05 1000 38.50
    wait 350ms
    cancel a
    cancel a tan
    """
  output = """
    order a accepted: 1000 D05, limit 38.50, for tan
    order b accepted: 1000 D05, limit 38.50, for lim
    block 1 sent: 2000 D05, limit 38.50, for a, b
    order a canceling: waiting for block 1
    order a canceling: waiting for block 1
    block 1 bought: 300 at 38.19, for a 200, b 100
    block 1 closed: expired
    block 1 priced: 300 shares, cost 11457.00, fee 0.00, average 38.1900
    order a canceled: 200 shares, cost 7638.00, fee 0.00, 800 unfilled
    order b expired: 100 shares, cost 3819.00, fee 0.00, 900 unfilled

    PORTFOLIO       SYMBOL  SHARES      COST   FEE  UNFILLED
    lim             D05        100   3819.00  0.00       900
    tan             D05        200   7638.00  0.00       800
    all portfolios             300  11457.00  0.00      1700
    broker filled              300  11457.00  0.00
    """
  expect_run("--pace 800ms --life 300ms --seed 7", input, output)
}

// Dividing the shares

test "a run of cancellations doesn't starve a small order" with scenarios {
  input = """
    buy big tan D05 10000 38.50
    buy small lim D05 400 38.50
    buy c1 ong D05 4000 38.50
    buy c2 ong D05 4000 38.50
    buy c3 ong D05 4000 38.50
    buy c4 ong D05 4000 38.50
    wait 500ms
    cancel c1
    wait 800ms
    cancel c2
    wait 800ms
    cancel c3
    wait 800ms
    cancel c4
    wait 800ms
    cancel big
    cancel small
    """
  output = """
    order big accepted: 10000 D05, limit 38.50, for tan
    order small accepted: 400 D05, limit 38.50, for lim
    order c1 accepted: 4000 D05, limit 38.50, for ong
    order c2 accepted: 4000 D05, limit 38.50, for ong
    order c3 accepted: 4000 D05, limit 38.50, for ong
    order c4 accepted: 4000 D05, limit 38.50, for ong
    block 1 sent: 26400 D05, limit 38.50, for big, small, c1, c2, c3, c4
    order c1 canceling: waiting for block 1
    block 1 bought: 4700 at 38.25, for big 1800, c1 800, c2 700, c3 700, c4 700
    block 1 closed: canceled
    block 1 priced: 4700 shares, cost 179775.00, fee 0.00, average 38.2500
    order c1 canceled: 800 shares, cost 30600.00, fee 0.00, 3200 unfilled
    block 2 sent: 18500 D05, limit 38.50, for big, small, c2, c3, c4
    order c2 canceling: waiting for block 2
    block 2 bought: 3900 at 38.16, for big 1700, small 100, c2 700, c3 700, c4 700
    block 2 closed: canceled
    block 2 priced: 7800 shares, cost 297999.00, fee 0.00, average 38.2050
    order c2 canceled: 1400 shares, cost 53487.00, fee 0.00, 2600 unfilled
    block 3 sent: 12000 D05, limit 38.50, for big, small, c3, c4
    order c3 canceling: waiting for block 3
    block 3 bought: 2700 at 38.36, for big 1500, small 100, c3 600, c4 500
    block 3 closed: canceled
    block 3 priced: 9100 shares, cost 348084.00, fee 0.00, average 38.2510
    order c3 canceled: 2000 shares, cost 76501.98, fee 0.00, 2000 unfilled
    block 4 sent: 7300 D05, limit 38.50, for big, small, c4
    order c4 canceling: waiting for block 4
    block 4 bought: 1500 at 38.22, for big 1000, c4 500
    block 4 closed: canceled
    block 4 priced: 8600 shares, cost 328912.02, fee 0.00, average 38.2456
    order c4 canceled: 2400 shares, cost 91789.40, fee 0.00, 1600 unfilled
    block 5 sent: 4200 D05, limit 38.50, for big, small
    order big canceling: waiting for block 5
    order small canceling: waiting for block 5
    block 5 bought: 700 at 38.23, for big 700
    block 5 closed: canceled
    block 5 priced: 6900 shares, cost 263883.62, fee 0.00, average 38.2440
    order big canceled: 6700 shares, cost 256234.82, fee 0.00, 3300 unfilled
    order small canceled: 200 shares, cost 7648.80, fee 0.00, 200 unfilled

    PORTFOLIO       SYMBOL  SHARES       COST   FEE  UNFILLED
    lim             D05        200    7648.80  0.00       200
    ong             D05       6600  252378.38  0.00      9400
    tan             D05       6700  256234.82  0.00      3300
    all portfolios           13500  516262.00  0.00     12900
    broker filled            13500  516262.00  0.00
    """
  expect_run("--pace 1s --life 1h --seed 914", input, output)
}

test "an order that's behind catches up, over several pieces" with scenarios {
  input = """
    buy a tan D05 4000 38.50
    buy b lim D05 500 38.50
    buy c ong D05 500 38.50
    buy d wee D05 200 38.50
    buy e goh D05 200 38.50
    buy f koh D05 200 38.50
    wait 400ms
    cancel d
    cancel e
    cancel f
    """
  output = """
    order a accepted: 4000 D05, limit 38.50, for tan
    order b accepted: 500 D05, limit 38.50, for lim
    order c accepted: 500 D05, limit 38.50, for ong
    order d accepted: 200 D05, limit 38.50, for wee
    order e accepted: 200 D05, limit 38.50, for goh
    order f accepted: 200 D05, limit 38.50, for koh
    block 1 sent: 5600 D05, limit 38.50, for a, b, c, d, e, f
    order d canceling: waiting for block 1
    order e canceling: waiting for block 1
    order f canceling: waiting for block 1
    block 1 bought: 1400 at 38.47, for a 1000, b 200, c 200
    block 1 closed: canceled
    block 1 priced: 1400 shares, cost 53858.00, fee 0.00, average 38.4700
    order d canceled: 0 shares, cost 0.00, fee 0.00, 200 unfilled
    order e canceled: 0 shares, cost 0.00, fee 0.00, 200 unfilled
    order f canceled: 0 shares, cost 0.00, fee 0.00, 200 unfilled
    block 2 sent: 3600 D05, limit 38.50, for a, b, c
    block 2 bought: 100 at 38.13, for a 100
    block 2 bought: 800 at 38.31, for a 800
    block 2 closed: expired
    block 2 priced: 2300 shares, cost 88319.00, fee 0.00, average 38.3996
    order a expired: 1900 shares, cost 72959.18, fee 0.00, 2100 unfilled
    order b expired: 200 shares, cost 7679.91, fee 0.00, 300 unfilled
    order c expired: 200 shares, cost 7679.91, fee 0.00, 300 unfilled

    PORTFOLIO       SYMBOL  SHARES      COST   FEE  UNFILLED
    goh             D05          0      0.00  0.00       200
    koh             D05          0      0.00  0.00       200
    lim             D05        200   7679.91  0.00       300
    ong             D05        200   7679.91  0.00       300
    tan             D05       1900  72959.18  0.00      2100
    wee             D05          0      0.00  0.00       200
    all portfolios            2300  88319.00  0.00      3300
    broker filled             2300  88319.00  0.00
    """
  expect_run("--pace 800ms --life 2s --seed 15", input, output)
}

test "someone else's cancellation doesn't leave a large order short" with scenarios {
  input = """
    buy big tan D05 1600 38.50
    buy s1 lim D05 100 38.50
    buy s2 lim D05 100 38.50
    buy s3 lim D05 100 38.50
    buy s4 lim D05 100 38.50
    buy s5 lim D05 100 38.50
    buy s6 lim D05 100 38.50
    buy s7 lim D05 100 38.50
    buy s8 lim D05 100 38.50
    buy s9 lim D05 100 38.50
    buy s10 lim D05 100 38.50
    buy s11 lim D05 100 38.50
    buy s12 lim D05 100 38.50
    buy s13 lim D05 100 38.50
    buy s14 lim D05 100 38.50
    buy s15 lim D05 100 38.50
    buy s16 lim D05 100 38.50
    buy z wee D05 100 38.50
    wait 2300ms
    cancel z wee
    """
  output = """
    order big accepted: 1600 D05, limit 38.50, for tan
    order s1 accepted: 100 D05, limit 38.50, for lim
    order s2 accepted: 100 D05, limit 38.50, for lim
    order s3 accepted: 100 D05, limit 38.50, for lim
    order s4 accepted: 100 D05, limit 38.50, for lim
    order s5 accepted: 100 D05, limit 38.50, for lim
    order s6 accepted: 100 D05, limit 38.50, for lim
    order s7 accepted: 100 D05, limit 38.50, for lim
    order s8 accepted: 100 D05, limit 38.50, for lim
    order s9 accepted: 100 D05, limit 38.50, for lim
    order s10 accepted: 100 D05, limit 38.50, for lim
    order s11 accepted: 100 D05, limit 38.50, for lim
    order s12 accepted: 100 D05, limit 38.50, for lim
    order s13 accepted: 100 D05, limit 38.50, for lim
    order s14 accepted: 100 D05, limit 38.50, for lim
    order s15 accepted: 100 D05, limit 38.50, for lim
    order s16 accepted: 100 D05, limit 38.50, for lim
    order z accepted: 100 D05, limit 38.50, for wee
    block 1 sent: 3300 D05, limit 38.50, for big, s1, s2, s3, s4, s5, s6, s7, s8, s9, s10, s11, s12, s13, s14, s15, s16, z
    block 1 bought: 900 at 38.14, for big 500, s1 100, s2 100, s3 100, s4 100
    block 1 bought: 100 at 38.43, for s5 100
    order z canceling: waiting for block 1
    block 1 closed: canceled
    block 1 priced: 1000 shares, cost 38169.00, fee 0.00, average 38.1690
    order s1 filled: 100 shares, cost 3816.90, fee 0.00, 0 unfilled
    order s2 filled: 100 shares, cost 3816.90, fee 0.00, 0 unfilled
    order s3 filled: 100 shares, cost 3816.90, fee 0.00, 0 unfilled
    order s4 filled: 100 shares, cost 3816.90, fee 0.00, 0 unfilled
    order s5 filled: 100 shares, cost 3816.90, fee 0.00, 0 unfilled
    order z canceled: 0 shares, cost 0.00, fee 0.00, 100 unfilled
    block 2 sent: 2200 D05, limit 38.50, for big, s6, s7, s8, s9, s10, s11, s12, s13, s14, s15, s16
    block 2 bought: 500 at 38.47, for big 300, s6 100, s7 100
    block 2 closed: expired
    block 2 priced: 1000 shares, cost 38319.50, fee 0.00, average 38.3195
    order big expired: 800 shares, cost 30655.60, fee 0.00, 800 unfilled
    order s6 filled: 100 shares, cost 3831.95, fee 0.00, 0 unfilled
    order s7 filled: 100 shares, cost 3831.95, fee 0.00, 0 unfilled
    order s8 expired: 0 shares, cost 0.00, fee 0.00, 100 unfilled
    order s9 expired: 0 shares, cost 0.00, fee 0.00, 100 unfilled
    order s10 expired: 0 shares, cost 0.00, fee 0.00, 100 unfilled
    order s11 expired: 0 shares, cost 0.00, fee 0.00, 100 unfilled
    order s12 expired: 0 shares, cost 0.00, fee 0.00, 100 unfilled
    order s13 expired: 0 shares, cost 0.00, fee 0.00, 100 unfilled
    order s14 expired: 0 shares, cost 0.00, fee 0.00, 100 unfilled
    order s15 expired: 0 shares, cost 0.00, fee 0.00, 100 unfilled
    order s16 expired: 0 shares, cost 0.00, fee 0.00, 100 unfilled

    PORTFOLIO       SYMBOL  SHARES      COST   FEE  UNFILLED
    lim             D05        700  26748.40  0.00       900
    tan             D05        800  30655.60  0.00       800
    wee             D05          0      0.00  0.00       100
    all portfolios            1500  57404.00  0.00      1800
    broker filled             1500  57404.00  0.00
    """
  expect_run("--pace 800ms --life 3500ms --seed 1", input, output)
}

test "filled orders count in every later block, and one that left short doesn't" with scenarios {
  input = """
    buy big tan D05 1200 38.50
    buy s1 lim D05 100 38.50
    buy s2 lim D05 100 38.50
    buy s3 lim D05 100 38.50
    buy s4 lim D05 100 38.50
    buy s5 lim D05 100 38.50
    buy s6 lim D05 100 38.50
    buy s7 lim D05 100 38.50
    buy s8 lim D05 100 38.50
    buy s9 lim D05 100 38.50
    buy s10 lim D05 100 38.50
    buy s11 lim D05 100 38.50
    buy s12 lim D05 100 38.50
    buy y ong D05 600 38.50
    buy z wee D05 100 38.50
    wait 1800ms
    cancel y ong
    wait 900ms
    cancel z wee
    """
  output = """
    order big accepted: 1200 D05, limit 38.50, for tan
    order s1 accepted: 100 D05, limit 38.50, for lim
    order s2 accepted: 100 D05, limit 38.50, for lim
    order s3 accepted: 100 D05, limit 38.50, for lim
    order s4 accepted: 100 D05, limit 38.50, for lim
    order s5 accepted: 100 D05, limit 38.50, for lim
    order s6 accepted: 100 D05, limit 38.50, for lim
    order s7 accepted: 100 D05, limit 38.50, for lim
    order s8 accepted: 100 D05, limit 38.50, for lim
    order s9 accepted: 100 D05, limit 38.50, for lim
    order s10 accepted: 100 D05, limit 38.50, for lim
    order s11 accepted: 100 D05, limit 38.50, for lim
    order s12 accepted: 100 D05, limit 38.50, for lim
    order y accepted: 600 D05, limit 38.50, for ong
    order z accepted: 100 D05, limit 38.50, for wee
    block 1 sent: 3100 D05, limit 38.50, for big, s1, s2, s3, s4, s5, s6, s7, s8, s9, s10, s11, s12, y, z
    block 1 bought: 800 at 38.14, for big 400, s1 100, s2 100, y 200
    block 1 bought: 100 at 38.43, for s3 100
    order y canceling: waiting for block 1
    block 1 closed: canceled
    block 1 priced: 900 shares, cost 34355.00, fee 94.48, average 38.1722
    order s1 filled: 100 shares, cost 3817.22, fee 10.50, 0 unfilled
    order s2 filled: 100 shares, cost 3817.22, fee 10.50, 0 unfilled
    order s3 filled: 100 shares, cost 3817.22, fee 10.50, 0 unfilled
    order y canceled: 200 shares, cost 7634.45, fee 20.99, 400 unfilled
    block 2 sent: 1800 D05, limit 38.50, for big, s4, s5, s6, s7, s8, s9, s10, s11, s12, z
    order z canceling: waiting for block 2
    block 2 bought: 400 at 38.47, for big 200, s4 100, s5 100
    block 2 closed: canceled
    block 2 priced: 800 shares, cost 30656.89, fee 84.30, average 38.3211
    order s4 filled: 100 shares, cost 3832.11, fee 10.54, 0 unfilled
    order s5 filled: 100 shares, cost 3832.11, fee 10.54, 0 unfilled
    order z canceled: 0 shares, cost 0.00, fee 0.00, 100 unfilled
    block 3 sent: 1300 D05, limit 38.50, for big, s6, s7, s8, s9, s10, s11, s12
    block 3 bought: 300 at 38.49, for big 100, s6 100, s7 100
    block 3 bought: 200 at 38.22, for big 100, s8 100
    block 3 closed: expired
    block 3 priced: 1100 shares, cost 42183.67, fee 116.00, average 38.3488
    order big expired: 800 shares, cost 30679.03, fee 84.36, 400 unfilled
    order s6 filled: 100 shares, cost 3834.88, fee 10.55, 0 unfilled
    order s7 filled: 100 shares, cost 3834.88, fee 10.55, 0 unfilled
    order s8 filled: 100 shares, cost 3834.88, fee 10.54, 0 unfilled
    order s9 expired: 0 shares, cost 0.00, fee 0.00, 100 unfilled
    order s10 expired: 0 shares, cost 0.00, fee 0.00, 100 unfilled
    order s11 expired: 0 shares, cost 0.00, fee 0.00, 100 unfilled
    order s12 expired: 0 shares, cost 0.00, fee 0.00, 100 unfilled

    PORTFOLIO       SYMBOL  SHARES      COST     FEE  UNFILLED
    lim             D05        800  30620.52   84.22       400
    ong             D05        200   7634.45   20.99       400
    tan             D05        800  30679.03   84.36       400
    wee             D05          0      0.00    0.00       100
    all portfolios            1800  68934.00  189.57      1300
    broker filled             1800  68934.00  189.57
    """
  expect_run("--pace 800ms --life 4200ms --fee 0.275 --min-fee 25 --seed 1", input, output)
}

test "filled orders still count when a raised limit sends a block again" with scenarios {
  input = """
    buy big tan D05 1200 38.40
    buy s1 lim D05 100 38.50
    buy s2 lim D05 100 38.50
    buy s3 lim D05 100 38.50
    buy s4 lim D05 100 38.50
    buy s5 lim D05 100 38.50
    buy s6 lim D05 100 38.50
    buy s7 lim D05 100 38.50
    buy s8 lim D05 100 38.50
    buy s9 lim D05 100 38.50
    buy s10 lim D05 100 38.50
    buy s11 lim D05 100 38.50
    buy s12 lim D05 100 38.50
    wait 2300ms
    limit big tan 38.60
    """
  output = """
    order big accepted: 1200 D05, limit 38.40, for tan
    order s1 accepted: 100 D05, limit 38.50, for lim
    order s2 accepted: 100 D05, limit 38.50, for lim
    order s3 accepted: 100 D05, limit 38.50, for lim
    order s4 accepted: 100 D05, limit 38.50, for lim
    order s5 accepted: 100 D05, limit 38.50, for lim
    order s6 accepted: 100 D05, limit 38.50, for lim
    order s7 accepted: 100 D05, limit 38.50, for lim
    order s8 accepted: 100 D05, limit 38.50, for lim
    order s9 accepted: 100 D05, limit 38.50, for lim
    order s10 accepted: 100 D05, limit 38.50, for lim
    order s11 accepted: 100 D05, limit 38.50, for lim
    order s12 accepted: 100 D05, limit 38.50, for lim
    block 1 sent: 2400 D05, limit 38.40, for big, s1, s2, s3, s4, s5, s6, s7, s8, s9, s10, s11, s12
    block 1 bought: 600 at 38.04, for big 300, s1 100, s2 100, s3 100
    block 1 bought: 100 at 38.33, for big 100
    order big changed: limit 38.60, waiting for block 1
    block 1 closed: canceled
    block 1 priced: 700 shares, cost 26657.00, fee 0.00, average 38.0814
    order s1 filled: 100 shares, cost 3808.15, fee 0.00, 0 unfilled
    order s2 filled: 100 shares, cost 3808.14, fee 0.00, 0 unfilled
    order s3 filled: 100 shares, cost 3808.14, fee 0.00, 0 unfilled
    block 2 sent: 1700 D05, limit 38.50, for big, s4, s5, s6, s7, s8, s9, s10, s11, s12
    block 2 bought: 400 at 38.37, for big 200, s4 100, s5 100
    block 2 closed: expired
    block 2 priced: 800 shares, cost 30580.57, fee 0.00, average 38.2257
    order big expired: 600 shares, cost 22935.43, fee 0.00, 600 unfilled
    order s4 filled: 100 shares, cost 3822.57, fee 0.00, 0 unfilled
    order s5 filled: 100 shares, cost 3822.57, fee 0.00, 0 unfilled
    order s6 expired: 0 shares, cost 0.00, fee 0.00, 100 unfilled
    order s7 expired: 0 shares, cost 0.00, fee 0.00, 100 unfilled
    order s8 expired: 0 shares, cost 0.00, fee 0.00, 100 unfilled
    order s9 expired: 0 shares, cost 0.00, fee 0.00, 100 unfilled
    order s10 expired: 0 shares, cost 0.00, fee 0.00, 100 unfilled
    order s11 expired: 0 shares, cost 0.00, fee 0.00, 100 unfilled
    order s12 expired: 0 shares, cost 0.00, fee 0.00, 100 unfilled

    PORTFOLIO       SYMBOL  SHARES      COST   FEE  UNFILLED
    lim             D05        500  19069.57  0.00       700
    tan             D05        600  22935.43  0.00       600
    all portfolios            1100  42005.00  0.00      1300
    broker filled             1100  42005.00  0.00
    """
  expect_run("--pace 800ms --life 3500ms --seed 1", input, output)
}

test "an order that was filled as it was canceled still counts" with scenarios {
  input = """
    buy big tan D05 1000 38.50
    buy s1 lim D05 100 38.50
    buy s2 lim D05 100 38.50
    buy s3 lim D05 100 38.50
    buy s4 lim D05 100 38.50
    buy s5 lim D05 100 38.50
    buy s6 lim D05 100 38.50
    buy s7 lim D05 100 38.50
    buy s8 lim D05 100 38.50
    buy s9 lim D05 100 38.50
    buy s10 lim D05 100 38.50
    wait 1500ms
    cancel s1 lim
    """
  output = """
    order big accepted: 1000 D05, limit 38.50, for tan
    order s1 accepted: 100 D05, limit 38.50, for lim
    order s2 accepted: 100 D05, limit 38.50, for lim
    order s3 accepted: 100 D05, limit 38.50, for lim
    order s4 accepted: 100 D05, limit 38.50, for lim
    order s5 accepted: 100 D05, limit 38.50, for lim
    order s6 accepted: 100 D05, limit 38.50, for lim
    order s7 accepted: 100 D05, limit 38.50, for lim
    order s8 accepted: 100 D05, limit 38.50, for lim
    order s9 accepted: 100 D05, limit 38.50, for lim
    order s10 accepted: 100 D05, limit 38.50, for lim
    block 1 sent: 2000 D05, limit 38.50, for big, s1, s2, s3, s4, s5, s6, s7, s8, s9, s10
    block 1 bought: 500 at 38.35, for big 300, s1 100, s2 100
    order s1 canceling: waiting for block 1
    block 1 bought: 200 at 38.45, for big 100, s3 100
    block 1 closed: canceled
    block 1 priced: 700 shares, cost 26865.00, fee 0.00, average 38.3786
    order s1 filled: 100 shares, cost 3837.86, fee 0.00, 0 unfilled
    order s2 filled: 100 shares, cost 3837.86, fee 0.00, 0 unfilled
    order s3 filled: 100 shares, cost 3837.85, fee 0.00, 0 unfilled
    block 2 sent: 1300 D05, limit 38.50, for big, s4, s5, s6, s7, s8, s9, s10
    block 2 bought: 100 at 38.36, for s4 100
    block 2 bought: 300 at 38.18, for big 200, s5 100
    block 2 closed: expired
    block 2 priced: 800 shares, cost 30641.43, fee 0.00, average 38.3018
    order big expired: 600 shares, cost 22981.07, fee 0.00, 400 unfilled
    order s4 filled: 100 shares, cost 3830.18, fee 0.00, 0 unfilled
    order s5 filled: 100 shares, cost 3830.18, fee 0.00, 0 unfilled
    order s6 expired: 0 shares, cost 0.00, fee 0.00, 100 unfilled
    order s7 expired: 0 shares, cost 0.00, fee 0.00, 100 unfilled
    order s8 expired: 0 shares, cost 0.00, fee 0.00, 100 unfilled
    order s9 expired: 0 shares, cost 0.00, fee 0.00, 100 unfilled
    order s10 expired: 0 shares, cost 0.00, fee 0.00, 100 unfilled

    PORTFOLIO       SYMBOL  SHARES      COST   FEE  UNFILLED
    lim             D05        500  19173.93  0.00       500
    tan             D05        600  22981.07  0.00       400
    all portfolios            1100  42155.00  0.00       900
    broker filled             1100  42155.00  0.00
    """
  expect_run("--pace 800ms --life 3500ms --seed 14", input, output)
}

// Costs and fees

test "orders that got different pieces pay one average price" with scenarios {
  input = """
    buy a tan D05 2000 38.50
    buy b lim D05 300 38.50
    buy c ong D05 700 38.50
    """
  output = """
    order a accepted: 2000 D05, limit 38.50, for tan
    order b accepted: 300 D05, limit 38.50, for lim
    order c accepted: 700 D05, limit 38.50, for ong
    block 1 sent: 3000 D05, limit 38.50, for a, b, c
    block 1 bought: 600 at 38.27, for a 400, c 200
    block 1 bought: 400 at 38.31, for a 300, b 100
    block 1 bought: 100 at 38.49, for a 100
    block 1 closed: expired
    block 1 priced: 1100 shares, cost 42135.00, fee 0.00, average 38.3045
    order a expired: 800 shares, cost 30643.64, fee 0.00, 1200 unfilled
    order b expired: 100 shares, cost 3830.45, fee 0.00, 200 unfilled
    order c expired: 200 shares, cost 7660.91, fee 0.00, 500 unfilled

    PORTFOLIO       SYMBOL  SHARES      COST   FEE  UNFILLED
    lim             D05        100   3830.45  0.00       200
    ong             D05        200   7660.91  0.00       500
    tan             D05        800  30643.64  0.00      1200
    all portfolios            1100  42135.00  0.00      1900
    broker filled             1100  42135.00  0.00
    """
  expect_run("--pace 800ms --life 2s --seed 3", input, output)
}

test "the minimum fee is shared out, and an order with no shares pays nothing" with scenarios {
  input = """
    buy a tan Z74 500 2.40
    buy b lim Z74 500 2.40
    buy c ong Z74 500 2.40
    buy d wee Z74 100 2.40
    """
  output = """
    order a accepted: 500 Z74, limit 2.40, for tan
    order b accepted: 500 Z74, limit 2.40, for lim
    order c accepted: 500 Z74, limit 2.40, for ong
    order d accepted: 100 Z74, limit 2.40, for wee
    block 1 sent: 1600 Z74, limit 2.40, for a, b, c, d
    block 1 bought: 300 at 2.38, for a 100, b 100, c 100
    block 1 bought: 200 at 2.39, for a 100, b 100
    block 1 bought: 100 at 2.40, for c 100
    block 1 closed: expired
    block 1 priced: 600 shares, cost 1432.00, fee 25.00, average 2.3867
    order a expired: 200 shares, cost 477.34, fee 8.34, 300 unfilled
    order b expired: 200 shares, cost 477.33, fee 8.33, 300 unfilled
    order c expired: 200 shares, cost 477.33, fee 8.33, 300 unfilled
    order d expired: 0 shares, cost 0.00, fee 0.00, 100 unfilled

    PORTFOLIO       SYMBOL  SHARES     COST    FEE  UNFILLED
    lim             Z74        200   477.33   8.33       300
    ong             Z74        200   477.33   8.33       300
    tan             Z74        200   477.34   8.34       300
    wee             Z74          0     0.00   0.00       100
    all portfolios             600  1432.00  25.00      1000
    broker filled              600  1432.00  25.00
    """
  expect_run("--pace 800ms --life 2s --fee 0.1 --min-fee 25 --seed 3", input, output)
}

test "half a cent of fee goes up" with scenarios {
  input = """
    buy a tan D05 3000 38.50
    buy b lim D05 1000 38.45
    """
  output = """
    order a accepted: 3000 D05, limit 38.50, for tan
    order b accepted: 1000 D05, limit 38.45, for lim
    block 1 sent: 4000 D05, limit 38.45, for a, b
    block 1 bought: 1000 at 38.06, for a 800, b 200
    block 1 bought: 900 at 38.23, for a 700, b 200
    block 1 bought: 100 at 38.33, for b 100
    block 1 closed: expired
    block 1 priced: 2000 shares, cost 76300.00, fee 209.83, average 38.1500
    order a expired: 1500 shares, cost 57225.00, fee 157.37, 1500 unfilled
    order b expired: 500 shares, cost 19075.00, fee 52.46, 500 unfilled

    PORTFOLIO       SYMBOL  SHARES      COST     FEE  UNFILLED
    lim             D05        500  19075.00   52.46       500
    tan             D05       1500  57225.00  157.37      1500
    all portfolios            2000  76300.00  209.83      2000
    broker filled             2000  76300.00  209.83
    """
  expect_run("--pace 800ms --life 2s --fee 0.275 --min-fee 25 --seed 65", input, output)
}

test "a cancellation doesn't bring a second minimum" with scenarios {
  input = """
    buy a tan Z74 3000 2.40
    buy b lim Z74 1000 2.40
    buy c ong Z74 2000 2.40
    wait 400ms
    cancel b lim
    """
  output = """
    order a accepted: 3000 Z74, limit 2.40, for tan
    order b accepted: 1000 Z74, limit 2.40, for lim
    order c accepted: 2000 Z74, limit 2.40, for ong
    block 1 sent: 6000 Z74, limit 2.40, for a, b, c
    order b canceling: waiting for block 1
    block 1 bought: 1400 at 2.37, for a 700, b 200, c 500
    block 1 closed: canceled
    block 1 priced: 1400 shares, cost 3318.00, fee 25.00, average 2.3700
    order b canceled: 200 shares, cost 474.00, fee 3.57, 800 unfilled
    block 2 sent: 3800 Z74, limit 2.40, for a, c
    block 2 bought: 800 at 2.40, for a 500, c 300
    block 2 bought: 600 at 2.37, for a 400, c 200
    block 2 closed: expired
    block 2 priced: 2600 shares, cost 6186.00, fee 21.43, average 2.3792
    order a expired: 1600 shares, cost 3806.77, fee 13.19, 1400 unfilled
    order c expired: 1000 shares, cost 2379.23, fee 8.24, 1000 unfilled

    PORTFOLIO       SYMBOL  SHARES     COST    FEE  UNFILLED
    lim             Z74        200   474.00   3.57       800
    ong             Z74       1000  2379.23   8.24      1000
    tan             Z74       1600  3806.77  13.19      1400
    all portfolios            2800  6660.00  25.00      3200
    broker filled             2800  6660.00  25.00
    """
  expect_run("--pace 800ms --life 2500ms --fee 0.1 --min-fee 25 --seed 1", input, output)
}

test "a trade's fee grows past its minimum, over three blocks" with scenarios {
  input = """
    buy a tan D05 2000 38.50
    buy b lim D05 1000 38.50
    buy c ong D05 700 38.50
    buy d wee D05 1000 38.50
    wait 500ms
    cancel b
    wait 800ms
    cancel d
    """
  output = """
    order a accepted: 2000 D05, limit 38.50, for tan
    order b accepted: 1000 D05, limit 38.50, for lim
    order c accepted: 700 D05, limit 38.50, for ong
    order d accepted: 1000 D05, limit 38.50, for wee
    block 1 sent: 4700 D05, limit 38.50, for a, b, c, d
    order b canceling: waiting for block 1
    block 1 bought: 300 at 38.38, for a 200, b 100
    block 1 closed: canceled
    block 1 priced: 300 shares, cost 11514.00, fee 80.00, average 38.3800
    order b canceled: 100 shares, cost 3838.00, fee 26.67, 900 unfilled
    block 2 sent: 3500 D05, limit 38.50, for a, c, d
    order d canceling: waiting for block 2
    block 2 closed: canceled
    block 2 priced: 200 shares, cost 7676.00, fee 53.33, average 38.3800
    order d canceled: 0 shares, cost 0.00, fee 0.00, 1000 unfilled
    block 3 sent: 2500 D05, limit 38.50, for a, c
    block 3 bought: 500 at 38.47, for a 300, c 200
    block 3 bought: 600 at 38.48, for a 500, c 100
    block 3 closed: expired
    block 3 priced: 1300 shares, cost 49999.00, fee 70.24, average 38.4608
    order a expired: 1000 shares, cost 38460.77, fee 54.03, 1000 unfilled
    order c expired: 300 shares, cost 11538.23, fee 16.21, 400 unfilled

    PORTFOLIO       SYMBOL  SHARES      COST    FEE  UNFILLED
    lim             D05        100   3838.00  26.67       900
    ong             D05        300  11538.23  16.21       400
    tan             D05       1000  38460.77  54.03      1000
    wee             D05          0      0.00   0.00      1000
    all portfolios            1400  53837.00  96.91      3300
    broker filled             1400  53837.00  96.91
    """
  expect_run("--pace 800ms --life 2500ms --fee 0.18 --min-fee 80 --seed 11", input, output)
}

test "separate first blocks each pay the minimum, even for one symbol" with scenarios {
  input = """
    buy x tan D05 100 38.70
    buy b lim D05 1000 38.40
    buy a tan D05 3000 38.50
    wait 1300ms
    cancel b
    """
  output = """
    order x accepted: 100 D05, limit 38.70, for tan
    order b accepted: 1000 D05, limit 38.40, for lim
    order a accepted: 3000 D05, limit 38.50, for tan
    block 1 sent: 100 D05, limit 38.70, for x
    block 1 bought: 100 at 38.46, for x 100
    block 1 closed: filled
    block 1 priced: 100 shares, cost 3846.00, fee 25.00, average 38.4600
    order x filled: 100 shares, cost 3846.00, fee 25.00, 0 unfilled
    block 2 sent: 4000 D05, limit 38.40, for b, a
    order b canceling: waiting for block 2
    block 2 bought: 300 at 38.33, for b 100, a 200
    block 2 closed: canceled
    block 2 priced: 300 shares, cost 11499.00, fee 25.00, average 38.3300
    order b canceled: 100 shares, cost 3833.00, fee 8.33, 900 unfilled
    block 3 sent: 2800 D05, limit 38.50, for a
    block 3 bought: 300 at 38.49, for a 300
    block 3 closed: expired
    block 3 priced: 500 shares, cost 19213.00, fee 16.67, average 38.4260
    order a expired: 500 shares, cost 19213.00, fee 16.67, 2500 unfilled

    PORTFOLIO       SYMBOL  SHARES      COST    FEE  UNFILLED
    lim             D05        100   3833.00   8.33       900
    tan             D05        600  23059.00  41.67      2500
    all portfolios             700  26892.00  50.00      3400
    broker filled              700  26892.00  50.00
    """
  expect_run("--slots 1 --pace 800ms --life 2s --min-fee 25 --seed 83", input, output)
}

test "the fee is cut to the amount spent, and buying nothing is free" with scenarios {
  input = """
    buy a tan 5GD 40 0.20
    buy b lim 5GD 20 0.20
    buy c ong 5GD 10 0.10
    """
  output = """
    order a accepted: 40 5GD, limit 0.20, for tan
    order b accepted: 20 5GD, limit 0.20, for lim
    order c accepted: 10 5GD, limit 0.10, for ong
    block 1 sent: 60 5GD, limit 0.20, for a, b
    block 1 bought: 12 at 0.19, for a 8, b 4
    block 1 bought: 7 at 0.20, for a 5, b 2
    block 1 closed: expired
    block 1 priced: 19 shares, cost 3.68, fee 3.68, average 0.1937
    order a expired: 13 shares, cost 2.52, fee 2.52, 27 unfilled
    order b expired: 6 shares, cost 1.16, fee 1.16, 14 unfilled
    block 2 sent: 10 5GD, limit 0.10, for c
    block 2 closed: expired
    order c expired: 0 shares, cost 0.00, fee 0.00, 10 unfilled

    PORTFOLIO       SYMBOL  SHARES  COST   FEE  UNFILLED
    lim             5GD          6  1.16  1.16        14
    ong             5GD          0  0.00  0.00        10
    tan             5GD         13  2.52  2.52        27
    all portfolios              19  3.68  3.68        51
    broker filled               19  3.68  3.68
    """
  expect_run("--slots 1 --lot 1 --pace 800ms --life 1500ms --min-fee 25 --seed 3", input, output)
}

test "the first order to leave can pay the whole minimum fee" with scenarios {
  input = """
    buy a tan D05 100 38.50
    buy b lim D05 100 38.50
    wait 500ms
    cancel a tan
    """
  output = """
    order a accepted: 100 D05, limit 38.50, for tan
    order b accepted: 100 D05, limit 38.50, for lim
    block 1 sent: 200 D05, limit 38.50, for a, b
    order a canceling: waiting for block 1
    block 1 bought: 100 at 38.14, for a 100
    block 1 closed: canceled
    block 1 priced: 100 shares, cost 3814.00, fee 25.00, average 38.1400
    order a filled: 100 shares, cost 3814.00, fee 25.00, 0 unfilled
    block 2 sent: 100 D05, limit 38.50, for b
    block 2 bought: 100 at 38.47, for b 100
    block 2 closed: filled
    block 2 priced: 100 shares, cost 3847.00, fee 0.00, average 38.4700
    order b filled: 100 shares, cost 3847.00, fee 0.00, 0 unfilled

    PORTFOLIO       SYMBOL  SHARES     COST    FEE  UNFILLED
    lim             D05        100  3847.00   0.00         0
    tan             D05        100  3814.00  25.00         0
    all portfolios             200  7661.00  25.00         0
    broker filled              200  7661.00  25.00
    """
  expect_run("--pace 800ms --life 3s --min-fee 25 --seed 1", input, output)
}

// New limits

test "unsent orders keep their places at new limits that are still close" with scenarios {
  input = """
    buy a tan D05 1000 38.50
    buy b lim D05 1000 38.40
    buy c ong D05 500 38.45
    limit b lim 38.55
    limit a tan 38.42
    limit c ong 38.45
    """
  output = """
    order a accepted: 1000 D05, limit 38.50, for tan
    order b accepted: 1000 D05, limit 38.40, for lim
    order c accepted: 500 D05, limit 38.45, for ong
    order b changed: limit 38.55
    order a changed: limit 38.42
    order c changed: limit 38.45
    block 1 sent: 2500 D05, limit 38.42, for a, b, c
    block 1 bought: 600 at 38.19, for a 300, b 200, c 100
    block 1 bought: 300 at 38.23, for a 100, b 200
    block 1 closed: expired
    block 1 priced: 900 shares, cost 34383.00, fee 0.00, average 38.2033
    order a expired: 400 shares, cost 15281.34, fee 0.00, 600 unfilled
    order b expired: 400 shares, cost 15281.33, fee 0.00, 600 unfilled
    order c expired: 100 shares, cost 3820.33, fee 0.00, 400 unfilled

    PORTFOLIO       SYMBOL  SHARES      COST   FEE  UNFILLED
    lim             D05        400  15281.33  0.00       600
    ong             D05        100   3820.33  0.00       400
    tan             D05        400  15281.34  0.00       600
    all portfolios             900  34383.00  0.00      1600
    broker filled              900  34383.00  0.00
    """
  expect_run("--pace 800ms --life 1500ms --seed 3", input, output)
}

test "an unsent order whose new limit is too far off is gathered again" with scenarios {
  input = """
    buy a tan D05 400 38.50
    buy b lim D05 400 38.50
    buy c ong D05 400 39.00
    buy d wee D05 400 38.50
    limit a tan 39.10
    limit d wee 38
    """
  output = """
    order a accepted: 400 D05, limit 38.50, for tan
    order b accepted: 400 D05, limit 38.50, for lim
    order c accepted: 400 D05, limit 39.00, for ong
    order d accepted: 400 D05, limit 38.50, for wee
    order a changed: limit 39.10
    order d changed: limit 38.00
    block 1 sent: 400 D05, limit 38.50, for b
    block 1 bought: 100 at 38.14, for b 100
    block 1 closed: expired
    block 1 priced: 100 shares, cost 3814.00, fee 0.00, average 38.1400
    order b expired: 100 shares, cost 3814.00, fee 0.00, 300 unfilled
    block 2 sent: 800 D05, limit 39.00, for c, a
    block 2 bought: 200 at 38.47, for c 100, a 100
    block 2 closed: expired
    block 2 priced: 200 shares, cost 7694.00, fee 0.00, average 38.4700
    order c expired: 100 shares, cost 3847.00, fee 0.00, 300 unfilled
    order a expired: 100 shares, cost 3847.00, fee 0.00, 300 unfilled
    block 3 sent: 400 D05, limit 38.00, for d
    block 3 closed: expired
    order d expired: 0 shares, cost 0.00, fee 0.00, 400 unfilled

    PORTFOLIO       SYMBOL  SHARES      COST   FEE  UNFILLED
    lim             D05        100   3814.00  0.00       300
    ong             D05        100   3847.00  0.00       300
    tan             D05        100   3847.00  0.00       300
    wee             D05          0      0.00  0.00       400
    all portfolios             300  11508.00  0.00      1300
    broker filled              300  11508.00  0.00
    """
  expect_run("--pace 800ms --slots 1 --life 300ms --seed 1", input, output)
}

test "a raised limit sends a block again, and it expires when it would have" with scenarios {
  input = """
    buy x lim D05 100 38.50
    buy a tan D05 400 38.00
    wait 2s
    limit a tan 38.60
    """
  output = """
    order x accepted: 100 D05, limit 38.50, for lim
    order a accepted: 400 D05, limit 38.00, for tan
    block 1 sent: 100 D05, limit 38.50, for x
    block 1 bought: 100 at 38.33, for x 100
    block 1 closed: filled
    block 1 priced: 100 shares, cost 3833.00, fee 0.00, average 38.3300
    order x filled: 100 shares, cost 3833.00, fee 0.00, 0 unfilled
    block 2 sent: 400 D05, limit 38.00, for a
    order a changed: limit 38.60, waiting for block 2
    block 2 closed: canceled
    block 3 sent: 400 D05, limit 38.60, for a
    block 3 bought: 100 at 38.38, for a 100
    block 3 closed: expired
    block 3 priced: 100 shares, cost 3838.00, fee 0.00, average 38.3800
    order a expired: 100 shares, cost 3838.00, fee 0.00, 300 unfilled

    PORTFOLIO       SYMBOL  SHARES     COST   FEE  UNFILLED
    lim             D05        100  3833.00  0.00         0
    tan             D05        100  3838.00  0.00       300
    all portfolios             200  7671.00  0.00       300
    broker filled              200  7671.00  0.00
    """
  expect_run("--pace 800ms --slots 1 --life 2500ms --seed 6", input, output)
}

test "a block that's sent again at a new limit is the same trade" with scenarios {
  input = """
    buy a tan Z74 3000 2.41
    buy b lim Z74 1000 2.40
    buy c ong Z74 2000 2.41
    wait 500ms
    limit b lim 2.50
    """
  output = """
    order a accepted: 3000 Z74, limit 2.41, for tan
    order b accepted: 1000 Z74, limit 2.40, for lim
    order c accepted: 2000 Z74, limit 2.41, for ong
    block 1 sent: 6000 Z74, limit 2.40, for a, b, c
    order b changed: limit 2.50, waiting for block 1
    block 1 bought: 1400 at 2.37, for a 700, b 200, c 500
    block 1 closed: canceled
    block 1 priced: 1400 shares, cost 3318.00, fee 25.00, average 2.3700
    block 2 sent: 4600 Z74, limit 2.41, for a, b, c
    block 2 bought: 900 at 2.40, for a 500, b 200, c 200
    block 2 bought: 700 at 2.37, for a 300, b 100, c 300
    block 2 closed: expired
    block 2 priced: 3000 shares, cost 7137.00, fee 25.00, average 2.3790
    order a expired: 1500 shares, cost 3568.50, fee 12.50, 1500 unfilled
    order b expired: 500 shares, cost 1189.50, fee 4.17, 500 unfilled
    order c expired: 1000 shares, cost 2379.00, fee 8.33, 1000 unfilled

    PORTFOLIO       SYMBOL  SHARES     COST    FEE  UNFILLED
    lim             Z74        500  1189.50   4.17       500
    ong             Z74       1000  2379.00   8.33      1000
    tan             Z74       1500  3568.50  12.50      1500
    all portfolios            3000  7137.00  25.00      3000
    broker filled             3000  7137.00  25.00
    """
  expect_run("--pace 800ms --life 2500ms --fee 0.1 --min-fee 25 --seed 1", input, output)
}

test "a new limit that leaves the lowest alone asks nothing of the broker" with scenarios {
  input = """
    buy a tan D05 1000 38.50
    buy b lim D05 1000 38.40
    wait 500ms
    limit a tan 40
    wait 800ms
    limit a tan 38.45
    """
  output = """
    order a accepted: 1000 D05, limit 38.50, for tan
    order b accepted: 1000 D05, limit 38.40, for lim
    block 1 sent: 2000 D05, limit 38.40, for a, b
    order a changed: limit 40.00
    block 1 bought: 400 at 38.17, for a 200, b 200
    order a changed: limit 38.45
    block 1 bought: 300 at 38.21, for a 200, b 100
    block 1 bought: 100 at 38.39, for b 100
    block 1 closed: expired
    block 1 priced: 800 shares, cost 30570.00, fee 0.00, average 38.2125
    order a expired: 400 shares, cost 15285.00, fee 0.00, 600 unfilled
    order b expired: 400 shares, cost 15285.00, fee 0.00, 600 unfilled

    PORTFOLIO       SYMBOL  SHARES      COST   FEE  UNFILLED
    lim             D05        400  15285.00  0.00       600
    tan             D05        400  15285.00  0.00       600
    all portfolios             800  30570.00  0.00      1200
    broker filled              800  30570.00  0.00
    """
  expect_run("--pace 800ms --life 2s --seed 3", input, output)
}

test "an order that's finished or being canceled keeps its limit" with scenarios {
  input = """
    buy a tan D05 1000 38.50
    buy b lim D05 500 38.50
    buy c ong D05 500 38.50
    cancel c
    limit c ong 38.55
    wait 500ms
    cancel b
    limit b lim 38.55
    limit a tan 38.55
    """
  output = """
    order a accepted: 1000 D05, limit 38.50, for tan
    order b accepted: 500 D05, limit 38.50, for lim
    order c accepted: 500 D05, limit 38.50, for ong
    order c canceled: 0 shares, cost 0.00, fee 0.00, 500 unfilled
    order c not changed: already finished
    block 1 sent: 1500 D05, limit 38.50, for a, b
    order b canceling: waiting for block 1
    order b not changed: being canceled
    order a changed: limit 38.55
    block 1 bought: 400 at 38.14, for a 300, b 100
    block 1 closed: canceled
    block 1 priced: 400 shares, cost 15256.00, fee 0.00, average 38.1400
    order b canceled: 100 shares, cost 3814.00, fee 0.00, 400 unfilled
    block 2 sent: 700 D05, limit 38.55, for a
    block 2 bought: 200 at 38.47, for a 200
    block 2 bought: 200 at 38.17, for a 200
    block 2 closed: expired
    block 2 priced: 700 shares, cost 26770.00, fee 0.00, average 38.2429
    order a expired: 700 shares, cost 26770.00, fee 0.00, 300 unfilled

    PORTFOLIO       SYMBOL  SHARES      COST   FEE  UNFILLED
    lim             D05        100   3814.00  0.00       400
    ong             D05          0      0.00  0.00       500
    tan             D05        700  26770.00  0.00       300
    all portfolios             800  30584.00  0.00      1200
    broker filled              800  30584.00  0.00
    """
  expect_run("--pace 800ms --life 1500ms --seed 1", input, output)
}

test "a limit can change again while its block is being canceled" with scenarios {
  input = """
    buy a tan D05 1000 38.50
    wait 500ms
    limit a tan 38.60
    limit a tan 38.50
    limit a tan 38.70
    """
  output = """
    order a accepted: 1000 D05, limit 38.50, for tan
    block 1 sent: 1000 D05, limit 38.50, for a
    order a changed: limit 38.60, waiting for block 1
    order a changed: limit 38.50
    order a changed: limit 38.70, waiting for block 1
    block 1 closed: canceled
    block 2 sent: 1000 D05, limit 38.70, for a
    block 2 bought: 200 at 38.45, for a 200
    block 2 closed: expired
    block 2 priced: 200 shares, cost 7690.00, fee 0.00, average 38.4500
    order a expired: 200 shares, cost 7690.00, fee 0.00, 800 unfilled

    PORTFOLIO       SYMBOL  SHARES     COST   FEE  UNFILLED
    tan             D05        200  7690.00  0.00       800
    all portfolios             200  7690.00  0.00       800
    broker filled              200  7690.00  0.00
    """
  expect_run("--pace 800ms --life 1500ms --seed 2", input, output)
}

test "a bad change of limit is refused" with scenarios {
  input = """
    buy a tan D05 400 38.50
    buy b lim D05 400 38.50
    cancel b
    limit z tan 38.55
    limit a lim 38.55
    limit b tan 38.55
    limit a tan 38.555
    limit a tan 4e1
    limit a tan 0
    limit a 38.55
    """
  output = """
    order a accepted: 400 D05, limit 38.50, for tan
    order b accepted: 400 D05, limit 38.50, for lim
    order b canceled: 0 shares, cost 0.00, fee 0.00, 400 unfilled
    block 1 sent: 400 D05, limit 38.50, for a
    block 1 bought: 100 at 38.14, for a 100
    block 1 closed: expired
    block 1 priced: 100 shares, cost 3814.00, fee 0.00, average 38.1400
    order a expired: 100 shares, cost 3814.00, fee 0.00, 300 unfilled

    PORTFOLIO       SYMBOL  SHARES     COST   FEE  UNFILLED
    lim             D05          0     0.00  0.00       400
    tan             D05        100  3814.00  0.00       300
    all portfolios             100  3814.00  0.00       700
    broker filled              100  3814.00  0.00
    """
  refusals: List<Text> = [
    "line 4: no order has that id",
    "line 5: that order belongs to another portfolio",
    "line 6: that order belongs to another portfolio",
    "line 7: the limit must be a price above 0 in whole cents, such as 38.50",
    "line 8: the limit must be a price above 0 in whole cents, such as 38.50",
    "line 9: the limit must be a price above 0 in whole cents, such as 38.50",
    "line 10: expected limit ID PORTFOLIO PRICE",
  ]
  expect_run("--pace 800ms --life 300ms --seed 1", input, output, refusals)
}

test "a limit can't go below that of the block that was sent again" with scenarios {
  input = """
    buy a tan D05 1000 38.40
    buy b lim D05 1000 38.50
    wait 400ms
    limit a tan 38.60
    wait 900ms
    limit a tan 38.45
    limit a tan 38.50
    """
  output = """
    order a accepted: 1000 D05, limit 38.40, for tan
    order b accepted: 1000 D05, limit 38.50, for lim
    block 1 sent: 2000 D05, limit 38.40, for a, b
    order a changed: limit 38.60, waiting for block 1
    block 1 bought: 500 at 38.04, for a 300, b 200
    block 1 closed: canceled
    block 1 priced: 500 shares, cost 19020.00, fee 0.00, average 38.0400
    block 2 sent: 1500 D05, limit 38.50, for a, b
    order a changed: limit 38.50
    block 2 bought: 300 at 38.37, for a 100, b 200
    block 2 bought: 300 at 38.07, for a 200, b 100
    block 2 closed: expired
    block 2 priced: 1100 shares, cost 41952.00, fee 0.00, average 38.1382
    order a expired: 600 shares, cost 22882.91, fee 0.00, 400 unfilled
    order b expired: 500 shares, cost 19069.09, fee 0.00, 500 unfilled

    PORTFOLIO       SYMBOL  SHARES      COST   FEE  UNFILLED
    lim             D05        500  19069.09  0.00       500
    tan             D05        600  22882.91  0.00       400
    all portfolios            1100  41952.00  0.00       900
    broker filled             1100  41952.00  0.00
    """
  refusals: List<Text> = [
    "line 6: that's below the limit of the order's block, which the broker may still fill",
  ]
  expect_run("--pace 800ms --life 2500ms --seed 1", input, output, refusals)
}

test "an order with all its shares doesn't hold back another's raise" with scenarios {
  input = """
    buy x wee D05 100 38.50
    buy a tan D05 100 38.20
    buy b lim D05 100 38.25
    wait 1800ms
    limit b lim 39
    """
  output = """
    order x accepted: 100 D05, limit 38.50, for wee
    order a accepted: 100 D05, limit 38.20, for tan
    order b accepted: 100 D05, limit 38.25, for lim
    block 1 sent: 100 D05, limit 38.50, for x
    block 1 bought: 100 at 38.14, for x 100
    block 1 closed: filled
    block 1 priced: 100 shares, cost 3814.00, fee 0.00, average 38.1400
    order x filled: 100 shares, cost 3814.00, fee 0.00, 0 unfilled
    block 2 sent: 200 D05, limit 38.20, for a, b
    block 2 bought: 100 at 38.17, for a 100
    order b changed: limit 39.00, waiting for block 2
    block 2 closed: canceled
    block 2 priced: 100 shares, cost 3817.00, fee 0.00, average 38.1700
    order a filled: 100 shares, cost 3817.00, fee 0.00, 0 unfilled
    block 3 sent: 100 D05, limit 39.00, for b
    block 3 bought: 100 at 38.49, for b 100
    block 3 closed: filled
    block 3 priced: 100 shares, cost 3849.00, fee 0.00, average 38.4900
    order b filled: 100 shares, cost 3849.00, fee 0.00, 0 unfilled

    PORTFOLIO       SYMBOL  SHARES      COST   FEE  UNFILLED
    lim             D05        100   3849.00  0.00         0
    tan             D05        100   3817.00  0.00         0
    wee             D05        100   3814.00  0.00         0
    all portfolios             300  11480.00  0.00         0
    broker filled              300  11480.00  0.00
    """
  expect_run("--slots 1 --pace 600ms --life 3500ms --seed 1", input, output)
}

test "a piece alone cancels no block, so a raise that was held back is repeated" with scenarios {
  input = """
    buy a tan D05 100 38.40
    buy b lim D05 100 38.40
    buy c ong D05 100 38.50
    buy d wee D05 100 38.50
    wait 1200ms
    limit c ong 39
    wait 700ms
    limit c ong 39
    """
  output = """
    order a accepted: 100 D05, limit 38.40, for tan
    order b accepted: 100 D05, limit 38.40, for lim
    order c accepted: 100 D05, limit 38.50, for ong
    order d accepted: 100 D05, limit 38.50, for wee
    block 1 sent: 400 D05, limit 38.40, for a, b, c, d
    block 1 bought: 100 at 38.04, for a 100
    order c changed: limit 39.00
    block 1 bought: 100 at 38.33, for b 100
    order c changed: limit 39.00, waiting for block 1
    block 1 closed: canceled
    block 1 priced: 200 shares, cost 7637.00, fee 0.00, average 38.1850
    order a filled: 100 shares, cost 3818.50, fee 0.00, 0 unfilled
    order b filled: 100 shares, cost 3818.50, fee 0.00, 0 unfilled
    block 2 sent: 200 D05, limit 38.50, for c, d
    block 2 bought: 100 at 38.37, for c 100
    block 2 bought: 100 at 38.07, for d 100
    block 2 closed: filled
    block 2 priced: 200 shares, cost 7644.00, fee 0.00, average 38.2200
    order c filled: 100 shares, cost 3822.00, fee 0.00, 0 unfilled
    order d filled: 100 shares, cost 3822.00, fee 0.00, 0 unfilled

    PORTFOLIO       SYMBOL  SHARES      COST   FEE  UNFILLED
    lim             D05        100   3818.50  0.00         0
    ong             D05        100   3822.00  0.00         0
    tan             D05        100   3818.50  0.00         0
    wee             D05        100   3822.00  0.00         0
    all portfolios             400  15281.00  0.00         0
    broker filled              400  15281.00  0.00
    """
  expect_run("--pace 800ms --life 5s --seed 1", input, output)
}
