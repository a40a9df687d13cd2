// Whole runs, in which fills, cancellations and new limits cross. The first few have their answers
// written out, and the auditor checks the rest.
import random
import sim
import server/scenarios { CommandResult, run_command }
import ./commands { events, with_tool }
import ./harness { Choices, busy_steps, run_and_audit }
import ./sessions { Request, Rules, Session, Step }

test "a cancellation crosses a fill, and a late order gets its own block" with scenarios {
  input = """
    buy a tan D05 3000 38.50
    buy b lim D05 1000 38.40
    wait 250ms
    buy late ong D05 100 38.50
    cancel b
    """
  with_tool(() => {
    result = run_command("--life 400ms", input: input)
    expect result.exit_code == 0 and result.stderr == ""
    expect events(result.stdout) == [
      "order a accepted: 3000 D05, limit 38.50, for tan",
      "order b accepted: 1000 D05, limit 38.40, for lim",
      "block 1 sent: 4000 D05, limit 38.40, for a, b",
      "order late accepted: 100 D05, limit 38.50, for ong",
      "order b canceling: waiting for block 1",
      "block 1 bought: 900 at 38.04, for a 700, b 200",
      "block 1 closed: canceled",
      "block 1 priced: 900 shares, cost 34236.00, fee 0.00, average 38.0400",
      "order b canceled: 200 shares, cost 7608.00, fee 0.00, 800 unfilled",
      "block 2 sent: 2300 D05, limit 38.50, for a",
      "block 2 bought: 500 at 38.37, for a 500",
      "block 2 bought: 400 at 38.07, for a 400",
      "block 3 sent: 100 D05, limit 38.50, for late",
      "block 3 bought: 100 at 38.39, for late 100",
      "block 3 closed: filled",
      "block 3 priced: 100 shares, cost 3839.00, fee 0.00, average 38.3900",
      "order late filled: 100 shares, cost 3839.00, fee 0.00, 0 unfilled",
      "block 2 bought: 100 at 38.32, for a 100",
      "block 2 closed: expired",
      "block 2 priced: 1700 shares, cost 64873.00, fee 0.00, average 38.1606",
      "order a expired: 1700 shares, cost 64873.00, fee 0.00, 1300 unfilled",
    ]
    expect result.stdout.lines().last_items(5) == [
      "lim             D05        200   7608.00  0.00       800",
      "ong             D05        100   3839.00  0.00         0",
      "tan             D05       1700  64873.00  0.00      1300",
      "all portfolios            2000  76320.00  0.00      2100",
      "broker filled             2000  76320.00  0.00",
    ]
  })
}

test "an order far below the market buys nothing, and holds nobody back" with scenarios {
  with_tool(() => {
    output =
      run_command("--life 10s", input: "buy a tan D05 500 38.50\nbuy b lim D05 500 36").stdout
    expect output.contains("order a filled: 500 shares")
    expect output.contains("order b expired: 0 shares, cost 0.00, fee 0.00, 500 unfilled")
  })
}

// At this pace every pause is the same, so the order can come just as the dealer wakes.
test "an order that comes as a canceled block closes doesn't join its remainders" with scenarios {
  input = """
    buy a tan D05 100000 38.50
    buy b lim D05 100000 38.50
    wait 1010us
    cancel b
    wait 40us
    buy late ong D05 100 38.50
    """
  sim.set_max_delay(0s)
  with_tool(() => {
    output = simulate(only: [], () => run_command("--gather 1ms --pace 50us", input: input).stdout)
    sent = events(output).filter(event => event.contains(" sent: "))
    expect sent.map(event => "{event.cut_text(", for ").1 else ""}") == ["a, b", "a", "late"]
  })
}

// At this pace the first change comes with the block's last fill, and the second between its
// closing and its remainder's sending.
test "a remainder's limit may go down to its latest block's, and no further" with scenarios {
  too_soon = "block-orders: line 6: that's below the limit of the order's block, which the broker may still fill\n"
  too_low =
    "block-orders: line 7: that's below the limit of the block that the order was last sent in\n"
  (limit, sent_at, errors) =
    each(("38.50", "38.50", too_soon), ("38.49", "38.60", too_soon + too_low))
  input = """
    buy a tan D05 100000 38.60
    buy b lim D05 100000 38.50
    wait 1010us
    cancel b
    wait 40us
    limit a tan 38.49
    limit a tan {limit}
    """
  sim.set_max_delay(0s)
  with_tool(() => {
    result = run_command("--gather 1ms --pace 50us", input: input)
    expect result.stderr == errors and result.stdout.contains("block 1 bought: 4700 at 38.43")
    expect result.stdout.contains("block 2 sent: 75200 D05, limit {sent_at}, for a")
  })
}

// One of the retries comes between the block's closing and its remainders' sending.
test "retrying a refused limit doesn't stop the others from buying" with scenarios {
  input = """
    buy x wee D05 100 38.50
    buy a tan D05 1000 38.00
    buy b lim D05 1000 38.00
    wait 10ms
    limit a tan 38.50
    limit b lim 38.50
    """
  retries = "wait 20us\nlimit b lim 1\nlimit b lim 1\n".repeat(200)
  sim.set_max_delay(0s)
  with_tool(() => {
    options = "--gather 5ms --pace 2ms --life 200ms --seed 0"
    result = run_command(options, input: "{input}\n{retries}")
    expect result.stdout.contains("block 3 sent: 2000 D05, limit 38.50, for a, b")
    expect result.stdout.contains("order a filled") and result.stderr.count("last sent in") == 1
    expect result.stderr.count("that's below") + result.stdout.count("already finished") == 400
  })
}

test "a limit that a late fill could break is refused, and the run goes on as without it"
    with scenarios {
  orders = "buy a tan D05 3000 38.50\nbuy b lim D05 1000 38.40\nwait 250ms\n"
  with_tool(() => {
    output = run_command("--no-times", input: orders).stdout
    expect output.contains("block 1 bought: 900 at 38.04")

    reason = "that's below the limit of the order's block, which the broker may still fill"
    expect run_command("--no-times", input: "{orders}limit a tan 38\n")
      == CommandResult { exit_code: 1, stdout: output, stderr: "block-orders: line 4: {reason}\n" }
  })
}

test "any session passes the audit" (steps: List<Step>, choices: Choices, seed: Int)
    with scenarios {
  with_tool(() => run_and_audit(Session(steps, choices.rules(), seed)))
}

// Generated lists are mostly too short to keep a broker busy.
test "a busy session passes the audit, under any options" (choices: Choices, seed: Int)
    with scenarios {
  with_tool(() => run_and_audit(Session(busy_steps(seed), choices.rules(), seed)))
}

// Small orders fill long before their trade ends, and cancellations and raises then send it again.
test "a large order among many small ones passes the audit" (seed: Int) with scenarios {
  var rng = random.new(seed)
  var steps = List.filled_by(30, _ => Step.buy(rng.below(10), true, rng.between(1, 2), 1))
  steps.push(:buy(0, true, 50, 0))
  for _ in 0..6 {
    steps.push(:wait(u8(rng.below(250))))
    steps.push(if rng.chance(0.5) { :limit(0, 5) } else { :cancel(rng.between(1, 9)) })
  }

  with_tool(() => run_and_audit(Session(steps, Rules {}, seed)))
}

// The dealer wakes on a whole millisecond, so one of the lower limits comes between the first
// block's closing and its remainders' sending.
test "limits that change as their block closes pass the audit" with scenarios {
  var steps: List<Step> = [:buy(0, true, 50, 0), :buy(1, true, 1, 0), :wait(250)]
  steps.extend([:limit(0, 5), :limit(1, 5)])
  lower = Step.limit(each(0, 1), each(-10..5))
  for _ in 0..150 { steps.extend([:wait(1), lower, lower]) }
  sim.set_max_delay(0s)
  with_tool(() => run_and_audit(Session(steps, Rules {}, 1)))
}

// A simulation resumes tasks up to 3ms late, and a block's life spans several such waits. So that's
// timed exactly only in the runs without them.
test "a busy session passes the audit, however its tasks take turns" with scenarios {
  (seed, lateness) = (each(1..=3), each(0, 20))
  if lateness == 0 { sim.set_max_delay(0s) }
  session = Session(busy_steps(seed), Rules {}, seed)
  with_tool(() => simulate(only: [], () => run_and_audit(session, lateness)))
}

// At this pace every pause is the same, so the dealers wake together.
test "no fill is lost while more dealers report at once than their queue holds" with scenarios {
  steps = List.filled_by(200, at => Step.buy(at % 10, at % 2 == 0, 50, at % 3))
  session = Session(steps, Rules { band: 0, gather: 0, slots: 200, pace_micros: 50 }, 1)
  with_tool(() => run_and_audit(session))
}

test "a cancellation that comes as its block closes is answered after the result" with scenarios {
  var steps: List<Step> = [:buy(0, false, 1, 0)]
  for ms in [3, 3, 4, each(130..140), 5, 3, 5, 2, 4] { steps.push(:wait(u8(ms))) }
  steps.extend([:cancel(0), :cancel(0)])
  with_tool(() => run_and_audit(Session(steps, Rules { slots: 1 }, 3)))
}

test "the highest limit that fits can be traded" with scenarios {
  session = Session {
    rules: Rules { lot: 1, band: 0, life: 60_000 },
    seed: 1,
    lines: [
      :buy(Request { id: "a", portfolio: "tan", symbol: "D05", shares: 1, limit: Int.max_value() }),
    ],
  }

  with_tool(() => run_and_audit(session))
}
