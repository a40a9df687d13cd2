// The owner's worked examples, each with all that it prints.
import server/scenarios { CommandResult, run_command }
import ./main

fn expect_run(options: Str, input: Str, output: Str, refusals: [Text] = []) {
  scenarios.run(main.main, autostart: false, () => {
    expect run_command("--no-times {options}", input: input) == CommandResult {
      exit_code: if refusals.is_empty() { 0 } else { 1 },
      stdout: "{output}\n",
      stderr: refusals.map(refusal => "block-orders: {refusal}\n").join(""),
    }
  })
}

test "a clash of ids doesn't cancel another portfolio's order" with scenarios {
  input = """
    buy 1 tan D05 1000 38.50
    buy 1 lim Z74 500 2.40
    cancel 1 lim
    cancel 1 Tan
    buy 2 lim Z74 500 2.40
    cancel 2 lim
    cancel 1 tan
    cancel 1 lim
    cancel 1 tan
    """
  output = """
    order 1 accepted: 1000 D05, limit 38.50, for tan
    order 2 accepted: 500 Z74, limit 2.40, for lim
    order 2 canceled: 0 shares, cost 0.00, 500 unfilled
    order 1 canceled: 0 shares, cost 0.00, 1000 unfilled
    order 1 not canceled: already finished

    PORTFOLIO       SYMBOL  SHARES  COST  UNFILLED
    lim             Z74          0  0.00       500
    tan             D05          0  0.00      1000
    all portfolios               0  0.00      1500
    broker filled                0  0.00
    """
  refusals: List<Text> = [
    "line 2: an earlier order has that id",
    "line 3: that order belongs to another portfolio",
    "line 4: that order belongs to another portfolio",
    "line 8: that order belongs to another portfolio",
  ]
  expect_run("--gather 5s", input, output, refusals)
}

test "a cancellation that names the wrong portfolio leaves the block at work" with scenarios {
  input = """
    buy a tan D05 400 38.50
    buy b lim D05 400 38.50
    wait 400ms
    cancel a lim
    """
  output = """
    order a accepted: 400 D05, limit 38.50, for tan
    order b accepted: 400 D05, limit 38.50, for lim
    block 1 sent: 800 D05, limit 38.50, for a, b
    block 1 bought: 200 at 38.27, for a 100, b 100
    block 1 bought: 100 at 38.31, for a 100
    block 1 closed: expired
    order a expired: 200 shares, cost 7658.00, 200 unfilled
    order b expired: 100 shares, cost 3827.00, 300 unfilled

    PORTFOLIO       SYMBOL  SHARES      COST  UNFILLED
    lim             D05        100   3827.00       300
    tan             D05        200   7658.00       200
    all portfolios             300  11485.00       500
    broker filled              300  11485.00
    """
  refusals: List<Text> = ["line 4: that order belongs to another portfolio"]
  expect_run("--pace 800ms --life 1500ms --seed 3", input, output, refusals)
}

test "a limit with an exponent is refused" with scenarios {
  input = """
    buy a tan D05 100 3e4
    buy b tan D05 100 3850E-2
    buy a tan D05 100 38.5
    cancel a
    """
  output = """
    order a accepted: 100 D05, limit 38.50, for tan
    order a canceled: 0 shares, cost 0.00, 100 unfilled

    PORTFOLIO       SYMBOL  SHARES  COST  UNFILLED
    tan             D05          0  0.00       100
    all portfolios               0  0.00       100
    broker filled                0  0.00
    """
  refusals: List<Text> = [
    "line 1: the limit must be a price above 0 in whole cents, such as 38.50",
    "line 2: the limit must be a price above 0 in whole cents, such as 38.50",
  ]
  expect_run("--gather 5s", input, output, refusals)
}

test "a comment can't hide orders behind a CR" with scenarios {
  input = "# a comment\r\n# morning\rbuy a tan D05 100 38.50\r"
  output = """

    PORTFOLIO       SYMBOL  SHARES  COST  UNFILLED
    all portfolios               0  0.00         0
    broker filled                0  0.00
    """
  refusals: List<Text> = [
    "line 2: a comment has more text after a CR, but only LF or CR LF ends a line",
  ]
  expect_run("", input, output, refusals)
}
