// Runs whose standard output is slow or lost.
import tasks
import server/scenarios { HostProcess, becomes_true, start_command }
import ./audit
import ./commands { events, start_with, with_tool }
import ./harness { Choices, Delay, busy_steps, dealings, short_session, start_with_closed_input }
import ./journal { Journal }
import ./sessions { Session }

test "a cancellation doesn't wait for the output's reader" with scenarios {
  with_tool(() => simulate(replay: "slow(Stdout.write_unbuffered, 2, 10s)", () => {
    process = start_with("--life 1h", "buy a tan D05 4000 38.40\n", run_for: 240ms)
    is_signal = each(false, true)
    if is_signal { process.signal(:int) } else { process.type_text("cancel a\n") }
    process.close_input()

    expect process.wait_for_exit(1m) == if is_signal { 130 } else { 0 }
    expect events(process.stdout())[2..] == [
      "order a canceling: waiting for block 1",
      "block 1 bought: 900 at 38.04, for a 900",
      "block 1 closed: canceled",
      "block 1 priced: 900 shares, cost 34236.00, fee 0.00, average 38.0400",
      "order a canceled: 900 shares, cost 34236.00, fee 0.00, 3100 unfilled",
    ]
  }))
}

test "lost output stops every task, and exits with 3" with scenarios {
  with_tool(() => {
    process = start_command("")
    process.close_output()
    process.type_text("buy a tan D05 100 1\n")
    expect process.wait_for_exit(1m) == 3
  })
}

test "the statement goes to standard error if Ctrl-C stops the output's reader too" with scenarios {
  with_tool(() => {
    process = start_with("--life 5s", "buy a tan D05 100000 38.50\n", run_for: 600ms)
    process.close_output()
    process.signal(:int)
    expect process.wait_for_exit(1s) == 3
    expect process.stderr().lines() == [
      `block-orders: output was lost: "standard output": it's closed`,
      "PORTFOLIO       SYMBOL  SHARES       COST   FEE  UNFILLED",
      "tan             D05      24900  950382.00  0.00     75100",
      "all portfolios           24900  950382.00  0.00     75100",
      "broker filled            24900  950382.00  0.00",
    ]
  })
}

// With nothing at the broker, there's no last fill to wait for.
test "the statement isn't left in the pipe of a reader that the same signal is stopping"
    with scenarios {
  (options, delay_ms) = (each("--gather 1h", "--pace 1ms"), each(0..100))
  with_tool(() => {
    process = start_with(options, "buy a tan D05 100 38.50\n", run_for: 1s)
    process.signal(:int)
    _ = tasks.sleep(Duration.from_ms(delay_ms))
    process.close_output()
    expect process.wait_for_exit(1s) == 3 and process.stderr().contains("\nbroker filled")
  })
}

test "lost output doesn't count as the first signal, but a second one still exits at once"
    with scenarios {
  with_tool(() => {
    process = start_with("--pace 1h", "buy a tan D05 100 1\n", run_for: 100ms)
    process.close_output()
    _ = tasks.sleep(1s)
    process.signal(:int)
    expect process.wait_for_exit(5s) is none

    if each(false, true) {
      process.signal(:int)
      expect process.wait_for_exit(1s) == 130
    } else {
      expect process.wait_for_exit(2h) == 3 and process.stderr().contains("\nbroker filled")
    }
  })
}

// The events are taken from the journal, as the output has only those that came before its loss.
fn audit_lost_output(session: Session, process: HostProcess) {
  lost = "block-orders: output was lost: \"standard output\": it's closed\n"
  (refusals, some(statement)) = process.stderr().cut_text(lost) else panic("no loss was reported")
  journal = Journal.add_event.calls.map(call => "{call.args.line}\n").join("")
  expect journal.starts_with(process.stdout())
  audit.check_output(session, dealings(), "{journal}\n{statement}", refusals, was_stopped: true)
}

// The input stays open, and its last line makes sure that there's something to print.
test "a busy session passes the audit, whenever its output is lost" (
  choices: Choices,
  seed: Int,
  delay_ms: Delay,
) with scenarios {
  var session = Session(busy_steps(seed), choices.rules(), seed)
  session.lines.extend([:wait(3100), :cancel("o1")])
  is_signaled = each(false, true)
  with_tool(() => {
    process = start_with(session.options(), session.input(), run_for: Duration.from_ms(delay_ms))
    process.close_output()
    if is_signaled { process.signal(:int) }

    // Once a write has failed, it waits only for the dealers' current tries.
    expect becomes_true(
      10s,
      () => Journal.add_event.calls.size > process.stdout().count("\n") or is_signaled,
    )
    expect process.wait_for_exit(1s) == 3
    audit_lost_output(session, process)
  })
}

// The reader goes at each millisecond from the run's start until after its end.
test "there's a whole statement on one stream or the other, whenever the reader goes"
    with scenarios {
  session = short_session()
  delay_ms = each(0..=200)
  with_tool(() => {
    process = start_with_closed_input(session, run_for: Duration.from_ms(delay_ms))
    process.close_output()
    exit_code = process.wait_for_exit(1s)
    if process.stdout().contains("PORTFOLIO") {
      expect exit_code == 0 and process.stderr() == ""
      audit.check_output(session, dealings(), process.stdout(), "")
    } else {
      expect exit_code == 3 and delay_ms < 200
      audit_lost_output(session, process)
    }
  })
}
