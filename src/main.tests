// These tests run the real main on a simulated machine.
import random
import sim
import tasks
import unix { SignalKind }
import server/scenarios { CommandResult, HostProcess, becomes_true, run_command, start_command }
import ./audit { Dealing, Piece }
import ./broker { Broker }
import ./journal { Journal }
import ./sessions { Digit, Request, Rules, Session, Step }

fn with_tool(scene: fn()) { scenarios.run(main, autostart: false, scene) }

// The lines before the statement, without their times.
fn events(output: Str) -> List<Text> {
  (journal, _) = output.cut_text("\n\n")
  journal.lines().map(line => line.words().list()[1..].join(" "))
}

test "a cancellation crosses a fill, and a late order gets its own block" with scenarios {
  input = """
    buy a tan D05 3000 38.50
    buy b lim D05 1000 38.40
    wait 250ms
    buy late ong D05 100 38.50
    cancel b
    """
  with_tool(() => {
    result = run_command("--life 400ms", input: input)
    expect result.exit_code == 0 and result.stderr == ""
    expect events(result.stdout) == [
      "order a accepted: 3000 D05, limit 38.50, for tan",
      "order b accepted: 1000 D05, limit 38.40, for lim",
      "block 1 sent: 4000 D05, limit 38.40, for a, b",
      "order late accepted: 100 D05, limit 38.50, for ong",
      "order b canceling: waiting for block 1",
      "block 1 bought: 900 at 38.04, for a 700, b 200",
      "block 1 closed: canceled",
      "block 1 priced: 900 shares, cost 34236.00, fee 0.00, average 38.0400",
      "order b canceled: 200 shares, cost 7608.00, fee 0.00, 800 unfilled",
      "block 2 sent: 2300 D05, limit 38.50, for a",
      "block 2 bought: 500 at 38.37, for a 500",
      "block 2 bought: 400 at 38.07, for a 400",
      "block 3 sent: 100 D05, limit 38.50, for late",
      "block 3 bought: 100 at 38.39, for late 100",
      "block 3 closed: filled",
      "block 3 priced: 100 shares, cost 3839.00, fee 0.00, average 38.3900",
      "order late filled: 100 shares, cost 3839.00, fee 0.00, 0 unfilled",
      "block 2 bought: 100 at 38.32, for a 100",
      "block 2 closed: expired",
      "block 2 priced: 1700 shares, cost 64873.00, fee 0.00, average 38.1606",
      "order a expired: 1700 shares, cost 64873.00, fee 0.00, 1300 unfilled",
    ]
    expect result.stdout.lines().last_items(5) == [
      "lim             D05        200   7608.00  0.00       800",
      "ong             D05        100   3839.00  0.00         0",
      "tan             D05       1700  64873.00  0.00      1300",
      "all portfolios            2000  76320.00  0.00      2100",
      "broker filled             2000  76320.00  0.00",
    ]
  })
}

// At this pace every pause is the same, so the order can come just as the dealer wakes.
test "an order that comes as a canceled block closes doesn't join its remainders" with scenarios {
  input = """
    buy a tan D05 100000 38.50
    buy b lim D05 100000 38.50
    wait 1010us
    cancel b
    wait 40us
    buy late ong D05 100 38.50
    """
  sim.set_max_delay(0s)
  with_tool(() => {
    output = simulate(only: [], () => run_command("--gather 1ms --pace 50us", input: input).stdout)
    sent = events(output).filter(event => event.contains(" sent: "))
    expect sent.map(event => "{event.cut_text(", for ").1 else ""}") == ["a, b", "a", "late"]
  })
}

// At this pace the first change comes with the block's last fill, and the second between its
// closing and its remainder's sending.
test "a remainder's limit may go down to its latest block's, and no further" with scenarios {
  too_soon = "block-orders: line 6: that's below the limit of the order's block, which the broker may still fill\n"
  too_low =
    "block-orders: line 7: that's below the limit of the block that the order was last sent in\n"
  (limit, sent_at, errors) =
    each(("38.50", "38.50", too_soon), ("38.49", "38.60", too_soon + too_low))
  input = """
    buy a tan D05 100000 38.60
    buy b lim D05 100000 38.50
    wait 1010us
    cancel b
    wait 40us
    limit a tan 38.49
    limit a tan {limit}
    """
  sim.set_max_delay(0s)
  with_tool(() => {
    result = run_command("--gather 1ms --pace 50us", input: input)
    expect result.stderr == errors and result.stdout.contains("block 1 bought: 4700 at 38.43")
    expect result.stdout.contains("block 2 sent: 75200 D05, limit {sent_at}, for a")
  })
}

// One of the retries comes between the block's closing and its remainders' sending.
test "retrying a refused limit doesn't stop the others from buying" with scenarios {
  input = """
    buy x wee D05 100 38.50
    buy a tan D05 1000 38.00
    buy b lim D05 1000 38.00
    wait 10ms
    limit a tan 38.50
    limit b lim 38.50
    """
  retries = "wait 20us\nlimit b lim 1\nlimit b lim 1\n".repeat(200)
  sim.set_max_delay(0s)
  with_tool(() => {
    options = "--gather 5ms --pace 2ms --life 200ms --seed 0"
    result = run_command(options, input: "{input}\n{retries}")
    expect result.stdout.contains("block 3 sent: 2000 D05, limit 38.50, for a, b")
    expect result.stdout.contains("order a filled") and result.stderr.count("last sent in") == 1
    expect result.stderr.count("that's below") + result.stdout.count("already finished") == 400
  })
}

test "a limit that a late fill could break is refused, and the run goes on as without it"
    with scenarios {
  orders = "buy a tan D05 3000 38.50\nbuy b lim D05 1000 38.40\nwait 250ms\n"
  with_tool(() => {
    output = run_command("--no-times", input: orders).stdout
    expect output.contains("block 1 bought: 900 at 38.04")

    reason = "that's below the limit of the order's block, which the broker may still fill"
    expect run_command("--no-times", input: "{orders}limit a tan 38\n")
      == CommandResult { exit_code: 1, stdout: output, stderr: "block-orders: line 4: {reason}\n" }
  })
}

test "--no-times leaves the time off each event, and changes nothing else" with scenarios {
  input = "buy a tan D05 3000 38.50\nbuy b lim D05 1000 38.40\nwait 250ms\ncancel b\n"
  with_tool(() => {
    timed = run_command("", input: input).stdout
    (_, some(statement)) = timed.cut_text("\n\n") else panic("there's no statement")
    expect run_command("--no-times", input: input)
      == CommandResult { exit_code: 0, stdout: "{events(timed).join("\n")}\n\n{statement}" }
  })
}

test "an order far below the market buys nothing, and holds nobody back" with scenarios {
  with_tool(() => {
    output =
      run_command("--life 10s", input: "buy a tan D05 500 38.50\nbuy b lim D05 500 36").stdout
    expect output.contains("order a filled: 500 shares")
    expect output.contains("order b expired: 0 shares, cost 0.00, fee 0.00, 500 unfilled")
  })
}

test "orders are worked while the input is still open" with scenarios {
  with_tool(() => {
    process = start_command("--life 1h")
    process.type_text("buy a tan D05 100 0.01\n")
    expect becomes_true(1m, () => process.stdout().contains("order a filled"))

    process.type_text("cancel a\n")
    process.close_input()
    expect process.wait_for_exit(1m) == 0
    expect events(process.stdout()).last() == "order a not canceled: already finished"
  })
}

test "a bad line is reported, and the others are carried out" with scenarios {
  input = """
    buy a tan D05 15 1
    buy a tan D05 10 0.01

    buy a lim D05 10 1
    cancel b
    """
  with_tool(() => {
    result = run_command("--lot 10 --life 1h", input: input)
    expect result.exit_code == 1
    expect result.stderr.lines() == [
      "block-orders: line 1: the shares aren't a whole number of lots",
      "block-orders: line 4: an earlier order has that id",
      "block-orders: line 5: no order has that id",
    ]
    expect events(result.stdout).last()
      == "order a filled: 10 shares, cost 0.10, fee 0.00, 0 unfilled"
  })
}

test "an unknown line is told each kind of line that --help lists" with scenarios {
  with_tool(() => {
    (_, some(rest)) =
      run_command("--help").stdout.cut_text("as they arrive:\n") else panic("the help has no list")
    forms = rest.cut_text("\n  --").0.lines()
    refusal = run_command("", input: "sell a\n").stderr
    expect forms.size >= 4
    for form in forms { expect refusal.contains(form) }
  })
}

test "a run is counted to the last cent that fits, and one more is refused" with scenarios {
  input = """
    buy a tan D05 {Int.max_value() - 1} 0.01
    buy b tan D05 1 0.01
    buy c lim D05 1 0.01
    """
  with_tool(() => {
    is_free = each(true, false)
    result = run_command("--lot 1 --life 1h --fee {if is_free { 0 } else { 100 }}", input: input)
    fee = if is_free { "0.00" } else { "92233720368547758.07" }
    expect result.exit_code == 1
    expect result.stderr
      == "block-orders: line 3: the run's orders would be worth too much to count in cents\n"
    expect result.stdout.lines().last_items(3) == [
      "tan             D05     9223372036854775807  92233720368547758.07  {fee}         0",
      "all portfolios          9223372036854775807  92233720368547758.07  {fee}         0",
      "broker filled           9223372036854775807  92233720368547758.07  {fee}",
    ]
  })
}

test "the highest limit that fits can be traded" with scenarios {
  session = Session {
    rules: Rules { lot: 1, band: 0, life: 60_000 },
    seed: 1,
    lines: [
      :buy(Request { id: "a", portfolio: "tan", symbol: "D05", shares: 1, limit: Int.max_value() }),
    ],
  }

  with_tool(() => run_and_audit(session))
}

test "a bad option or a missing file exits with 2" with scenarios {
  with_tool(() => {
    for option in ["--slots 0", "--lot 0", "--pace 0s", "--band=-1", "--gather=-1s"] {
      expect run_command(option) is CommandResult { exit_code: 2, stdout: "", .. }
    }

    result = run_command("x")
    expect result.exit_code == 2
      and result.stderr == "block-orders: \"x\": no such file or folder\n"
  })
}

test "a fee that's out of range, too fine or has an exponent is a bad option" with scenarios {
  with_tool(() => {
    for percent in ["100.01", "100.0001", "-0.0001", "0.00001", "1e1", "1E-2", "1%", "nan", ""] {
      result = run_command("--no-times --fee={percent}", input: "buy a tan D05 100 38.50\n")
      expect result is CommandResult { exit_code: 2, stdout: "", .. }
      expect result.stderr.contains("--fee")
    }

    for dollars in ["-0.01", "0.001", "2e1", "2500E-2", "$25", "inf", ""] {
      result = run_command("--min-fee={dollars}")
      expect result is CommandResult { exit_code: 2, stdout: "", .. }
      expect result.stderr.contains("--min-fee")
    }

    for option in ["--fee 0", "--fee 0.0001", "--fee 100", "--min-fee 0", "--min-fee 0.01"] {
      expect run_command(option).exit_code == 0
    }
  })
}

test "lost output stops every task, and exits with 3" with scenarios {
  with_tool(() => {
    process = start_command("")
    process.close_output()
    process.type_text("buy a tan D05 100 1\n")
    expect process.wait_for_exit(1m) == 3
  })
}

test "the statement goes to standard error if Ctrl-C stops the output's reader too" with scenarios {
  with_tool(() => {
    process = start_command("--life 5s")
    process.type_text("buy a tan D05 100000 38.50\n")
    _ = tasks.sleep(600ms)
    process.close_output()
    process.signal(:int)
    expect process.wait_for_exit(1s) == 3
    expect process.stderr().lines() == [
      `block-orders: output was lost: "standard output": it's closed`,
      "PORTFOLIO       SYMBOL  SHARES       COST   FEE  UNFILLED",
      "tan             D05      24900  950382.00  0.00     75100",
      "all portfolios           24900  950382.00  0.00     75100",
      "broker filled            24900  950382.00  0.00",
    ]
  })
}

// With nothing at the broker, there's no last fill to wait for.
test "the statement isn't left in the pipe of a reader that the same signal is stopping"
    with scenarios {
  (options, delay_ms) = (each("--gather 1h", "--pace 1ms"), each(0..100))
  with_tool(() => {
    process = start_command(options)
    process.type_text("buy a tan D05 100 38.50\n")
    _ = tasks.sleep(1s)
    process.signal(:int)
    _ = tasks.sleep(Duration.from_ms(delay_ms))
    process.close_output()
    expect process.wait_for_exit(1s) == 3 and process.stderr().contains("\nbroker filled")
  })
}

test "a signal cancels every order, and the late fill is still reported" with scenarios {
  with_tool(() => {
    process = start_command("--slots 1")
    process.type_text("buy a tan D05 4000 38.40\nbuy b lim Z74 500 3.10\n")
    match each(0..3) {
      0 => {}  // The feed is waiting for a line.
      1 => process.type_text("wait 10s\nbuy unread ong D05 100 1\n")
      else => process.close_input()
    }

    _ = tasks.sleep(240ms)
    (signal, exit_code) = each((SignalKind.int, 130), (SignalKind.term, 143), (SignalKind.hup, 129))
    process.signal(signal)
    expect process.wait_for_exit(1s) == exit_code
    expect process.stderr() == ""
    expect events(process.stdout())[3..] == [
      "order a canceling: waiting for block 1",
      "order b canceled: 0 shares, cost 0.00, fee 0.00, 500 unfilled",
      "block 1 bought: 900 at 38.04, for a 900",
      "block 1 closed: canceled",
      "block 1 priced: 900 shares, cost 34236.00, fee 0.00, average 38.0400",
      "order a canceled: 900 shares, cost 34236.00, fee 0.00, 3100 unfilled",
    ]
    expect process.stdout().ends_with("broker filled              900  34236.00  0.00\n")
  })
}

test "a second signal doesn't wait for a slow broker" with scenarios {
  with_tool(() => {
    process = start_command("--pace 1h")
    process.type_text("buy a tan D05 100 1\n")
    _ = tasks.sleep(1s)
    process.signal(:int)
    _ = tasks.sleep(10ms)
    process.signal(:int)
    expect process.wait_for_exit(5s) is none

    process.signal(:int)
    expect process.wait_for_exit(1s) == 130
  })
}

test "a signal that's delivered twice doesn't lose the statement" with scenarios {
  with_tool(() => {
    process = start_command("--gather 1h")
    process.type_text("buy a tan D05 100 1\n")
    _ = tasks.sleep(1s)
    process.signal(:int)
    _ = tasks.sleep(3ms)
    process.signal(:int)
    expect process.wait_for_exit(1s) == 130
    expect process.stdout().ends_with("broker filled                0  0.00  0.00\n")
  })
}

test "a signal that comes while the statement is being written doesn't lose it" with scenarios {
  with_tool(() => {
    process = start_command("--life 0s")
    process.type_text("buy a tan D05 100 1\n")
    _ = tasks.sleep(1s)
    process.close_input()
    _ = tasks.sleep(1ms)  // A simulated write takes 2ms.
    process.signal(:term)
    exit_code = process.wait_for_exit(1s)
    expect process.stdout().ends_with("broker filled                0  0.00  0.00\n")
      and exit_code == 0
  })
}

test "a cancellation doesn't wait for the output's reader" with scenarios {
  with_tool(() => simulate(replay: "slow(Stdout.write_unbuffered, 2, 10s)", () => {
    process = start_command("--life 1h")
    process.type_text("buy a tan D05 4000 38.40\n")
    _ = tasks.sleep(240ms)
    is_signal = each(false, true)
    if is_signal { process.signal(:int) } else { process.type_text("cancel a\n") }
    process.close_input()

    expect process.wait_for_exit(1m) == if is_signal { 130 } else { 0 }
    expect events(process.stdout())[2..] == [
      "order a canceling: waiting for block 1",
      "block 1 bought: 900 at 38.04, for a 900",
      "block 1 closed: canceled",
      "block 1 priced: 900 shares, cost 34236.00, fee 0.00, average 38.0400",
      "order a canceled: 900 shares, cost 34236.00, fee 0.00, 3100 unfilled",
    ]
  }))
}

// What happened at the broker, taken from the calls that it got and not from anything it reported.
fn dealings() -> Map<Text, Dealing> {
  var by_block = Map<Text, Dealing>()
  for call in Broker.place.calls {
    ticket = call.args.ticket
    by_block["{ticket.id}"] = Dealing {
      symbol: ticket.stock.symbol,
      shares: ticket.lots * ticket.stock.lot_size,
      limit: ticket.limit.units,
      pieces: [],
    }
  }

  for call in Broker.buy.calls {
    (ticket, fill) = (call.args.ticket, call.args.fill)
    shares = fill.lots * ticket.stock.lot_size
    by_block["{ticket.id}"].pieces.push(Piece { shares, price: fill.price.units })
  }

  for call in Broker.cancel.calls { by_block["{call.args.id}"].was_asked_to_cancel = true }

  for call in Broker.close.calls {
    charge = call.result else panic("the call returned")
    by_block["{call.args.ticket.id}"].charge = charge.units
  }

  by_block
}

fn run_and_audit(session: Session, lateness: Int = 0) {
  result = run_command(session.options(), input: session.input())
  expect result.exit_code == if result.stderr == "" { 0 } else { 1 }
  audit.check_output(session, dealings(), result.stdout, result.stderr, lateness: lateness)
}

data Choices {
  lot: Lot,
  band: BandHundredths,
  extra_slots: Digit,
  gather: u8,
  life: Life,
  fee: FeeRate,
  min_fee: MinFeeCents,
}

type Lot = Int where 1 <= it <= 1000
type BandHundredths = Int where 0 <= it <= 100  // Limits are at most 0.9% apart.
type Life = Int where 0 <= it <= 2000
type FeeRate = Int where 0 <= it <= 1_000_000
type MinFeeCents = Int where 0 <= it <= 10_000_000  // That's more than many blocks spend.

fn Choices.rules(self) -> Rules {
  Rules {
    lot: @lot,
    band: @band,
    slots: 1 + @extra_slots,
    gather: @gather,
    life: @life,
    fee_millionths: @fee,
    min_fee_cents: @min_fee,
  }
}

test "any session passes the audit" (steps: List<Step>, choices: Choices, seed: Int)
    with scenarios {
  with_tool(() => run_and_audit(Session(steps, choices.rules(), seed)))
}

fn busy_steps(seed: Int) -> List<Step> {
  var rng = random.new(seed)
  List.filled_by(150, _ => match rng.below(5) {
    0 => Step.cancel(rng.below(10))
    1 => Step.wait(u8(rng.below(100)))
    2 => Step.limit(rng.below(10), rng.between(-10, 20))
    else => Step.buy(rng.below(10), rng.chance(0.7), rng.between(1, 50), rng.below(10))
  })
}

// Generated lists are mostly too short to keep a broker busy.
test "a busy session passes the audit, under any options" (choices: Choices, seed: Int)
    with scenarios {
  with_tool(() => run_and_audit(Session(busy_steps(seed), choices.rules(), seed)))
}

// Small orders fill long before their trade ends, and cancellations and raises then send it again.
test "a large order among many small ones passes the audit" (seed: Int) with scenarios {
  var rng = random.new(seed)
  var steps = List.filled_by(30, _ => Step.buy(rng.below(10), true, rng.between(1, 2), 1))
  steps.push(:buy(0, true, 50, 0))
  for _ in 0..6 {
    steps.push(:wait(u8(rng.below(250))))
    steps.push(if rng.chance(0.5) { :limit(0, 5) } else { :cancel(rng.between(1, 9)) })
  }

  with_tool(() => run_and_audit(Session(steps, Rules {}, seed)))
}

// The dealer wakes on a whole millisecond, so one of the lower limits comes between the first
// block's closing and its remainders' sending.
test "limits that change as their block closes pass the audit" with scenarios {
  var steps: List<Step> = [:buy(0, true, 50, 0), :buy(1, true, 1, 0), :wait(250)]
  steps.extend([:limit(0, 5), :limit(1, 5)])
  lower = Step.limit(each(0, 1), each(-10..5))
  for _ in 0..150 { steps.extend([:wait(1), lower, lower]) }
  sim.set_max_delay(0s)
  with_tool(() => run_and_audit(Session(steps, Rules {}, 1)))
}

// A simulation resumes tasks up to 3ms late, and a block's life spans several such waits. So that's
// timed exactly only in the runs without them.
test "a busy session passes the audit, however its tasks take turns" with scenarios {
  (seed, lateness) = (each(1..=3), each(0, 20))
  if lateness == 0 { sim.set_max_delay(0s) }
  session = Session(busy_steps(seed), Rules {}, seed)
  with_tool(() => simulate(only: [], () => run_and_audit(session, lateness)))
}

// Each way that a person or the system asks a program to stop.
fn each_stop_request() -> SignalKind { each(SignalKind.int, SignalKind.term, SignalKind.hup) }

// The input stays open, so only the signal can end the run.
fn stop_and_audit(session: Session, signal: SignalKind, delay: Duration, time_to_stop: Duration) {
  process = start_command(session.options())
  process.type_text(session.input())
  _ = tasks.sleep(delay)
  process.signal(signal)
  expect process.wait_for_exit(time_to_stop) == signal.exit_code()
  audit.check_output(session, dealings(), process.stdout(), process.stderr(), was_stopped: true)
}

type Delay = Int where 1 <= it <= 3000

test "a busy session passes the audit, whenever a signal stops it" (
  choices: Choices,
  seed: Int,
  delay_ms: Delay,
) with scenarios {
  session = Session(busy_steps(seed), choices.rules(), seed)

  // If printing takes no time, it only waits for the dealers' current tries, of 150ms at most.
  (print_time, time_to_stop) = each((0ms, 151ms), (2ms, 1s))
  sim.set_max_delay(print_time)
  signal = each_stop_request()
  with_tool(() => stop_and_audit(session, signal, Duration.from_ms(delay_ms), time_to_stop))
}

test "a stopped session passes the audit, however its tasks take turns" with scenarios {
  session = Session(busy_steps(4), Rules { life: 60_000 }, 4)
  with_tool(() => simulate(only: [], () => stop_and_audit(session, :int, 700ms, time_to_stop: 1s)))
}

// The signal comes at each millisecond from the run's start until after its end. If the run has
// nothing left to cancel, it ends as if there had been none.
test "a request to stop gets a whole statement, whenever it comes and however often it's delivered"
    with scenarios {
  steps: List<Step> = [:buy(0, true, 30, 0), :buy(1, true, 10, 1), :buy(2, false, 5, 0)]
  session = Session(steps, Rules { slots: 2, gather: 10, life: 1 }, 1)
  (signal, delay_ms, deliveries) = (each_stop_request(), each(1..=200), each(1, 500))
  with_tool(() => {
    process = start_command(session.options())
    process.type_text(session.input())
    process.close_input()
    _ = tasks.sleep(Duration.from_ms(delay_ms))
    expect delay_ms < 200 or process.exit_code() == 0

    for _ in 0..deliveries {
      process.signal(signal)
      if process.wait_for_exit(1ms) is not none { break }
    }

    exit_code = process.wait_for_exit(1s)
    was_stopped = exit_code == signal.exit_code()
    expect (was_stopped or exit_code == 0) and process.stderr() == ""
    audit.check_output(session, dealings(), process.stdout(), process.stderr(), was_stopped)
  })
}

// The events are taken from the journal, as the output has only those that came before its loss.
fn audit_lost_output(session: Session, process: HostProcess) {
  lost = "block-orders: output was lost: \"standard output\": it's closed\n"
  (refusals, some(statement)) = process.stderr().cut_text(lost) else panic("no loss was reported")
  journal = Journal.add_event.calls.map(call => "{call.args.line}\n").join("")
  expect journal.starts_with(process.stdout())
  audit.check_output(session, dealings(), "{journal}\n{statement}", refusals, was_stopped: true)
}

// The input stays open, and its last line makes sure that there's something to print.
test "a busy session passes the audit, whenever its output is lost" (
  choices: Choices,
  seed: Int,
  delay_ms: Delay,
) with scenarios {
  var session = Session(busy_steps(seed), choices.rules(), seed)
  session.lines.extend([:wait(3100), :cancel("o1")])
  is_signaled = each(false, true)
  with_tool(() => {
    process = start_command(session.options())
    process.type_text(session.input())
    _ = tasks.sleep(Duration.from_ms(delay_ms))
    process.close_output()
    if is_signaled { process.signal(:int) }

    // Once a write has failed, it waits only for the dealers' current tries.
    expect becomes_true(
      10s,
      () => Journal.add_event.calls.size > process.stdout().count("\n") or is_signaled,
    )
    expect process.wait_for_exit(1s) == 3
    audit_lost_output(session, process)
  })
}

// The reader goes at each millisecond from the run's start until after its end.
test "there's a whole statement on one stream or the other, whenever the reader goes"
    with scenarios {
  steps: List<Step> = [:buy(0, true, 30, 0), :buy(1, true, 10, 1), :buy(2, false, 5, 0)]
  session = Session(steps, Rules { slots: 2, gather: 10, life: 1 }, 1)
  delay_ms = each(0..=200)
  with_tool(() => {
    process = start_command(session.options())
    process.type_text(session.input())
    process.close_input()
    _ = tasks.sleep(Duration.from_ms(delay_ms))
    process.close_output()
    exit_code = process.wait_for_exit(1s)
    if process.stdout().contains("PORTFOLIO") {
      expect exit_code == 0 and process.stderr() == ""
      audit.check_output(session, dealings(), process.stdout(), "")
    } else {
      expect exit_code == 3 and delay_ms < 200
      audit_lost_output(session, process)
    }
  })
}

test "lost output doesn't count as the first signal, but a second one still exits at once"
    with scenarios {
  with_tool(() => {
    process = start_command("--pace 1h")
    process.type_text("buy a tan D05 100 1\n")
    _ = tasks.sleep(100ms)
    process.close_output()
    _ = tasks.sleep(1s)
    process.signal(:int)
    expect process.wait_for_exit(5s) is none

    if each(false, true) {
      process.signal(:int)
      expect process.wait_for_exit(1s) == 130
    } else {
      expect process.wait_for_exit(2h) == 3 and process.stderr().contains("\nbroker filled")
    }
  })
}

// At this pace every pause is the same, so the dealers wake together.
test "no fill is lost while more dealers report at once than their queue holds" with scenarios {
  steps = List.filled_by(200, at => Step.buy(at % 10, at % 2 == 0, 50, at % 3))
  session = Session(steps, Rules { band: 0, gather: 0, slots: 200, pace_micros: 50 }, 1)
  with_tool(() => run_and_audit(session))
}

test "a cancellation that comes as its block closes is answered after the result" with scenarios {
  var steps: List<Step> = [:buy(0, false, 1, 0)]
  for ms in [3, 3, 4, each(130..140), 5, 3, 5, 2, 4] { steps.push(:wait(u8(ms))) }
  steps.extend([:cancel(0), :cancel(0)])
  with_tool(() => run_and_audit(Session(steps, Rules { slots: 1 }, 3)))
}
