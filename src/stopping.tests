// Runs that are stopped by a signal.
import sim
import server/scenarios { start_command }
import ./audit
import ./commands { each_stop_request, events, start_with, with_tool }
import ./harness { Choices, Delay, busy_steps, dealings, short_session, start_with_closed_input }
import ./sessions { Rules, Session }

test "a signal cancels every order, and the late fill is still reported" with scenarios {
  with_tool(() => {
    process = start_command("--slots 1")
    process.type_text("buy a tan D05 4000 38.40\nbuy b lim Z74 500 3.10\n")
    match each(0..3) {
      0 => {}  // The feed is waiting for a line.
      1 => process.type_text("wait 10s\nbuy unread ong D05 100 1\n")
      else => process.close_input()
    }

    _ = tasks.sleep(240ms)
    (signal, exit_code) = each_stop_request()
    process.signal(signal)
    expect process.wait_for_exit(1s) == exit_code
    expect process.stderr() == ""
    expect events(process.stdout())[3..] == [
      "order a canceling: waiting for block 1",
      "order b canceled: 0 shares, cost 0.00, fee 0.00, 500 unfilled",
      "block 1 bought: 900 at 38.04, for a 900",
      "block 1 closed: canceled",
      "block 1 priced: 900 shares, cost 34236.00, fee 0.00, average 38.0400",
      "order a canceled: 900 shares, cost 34236.00, fee 0.00, 3100 unfilled",
    ]
    expect process.stdout().ends_with("broker filled              900  34236.00  0.00\n")
  })
}

test "a second signal doesn't wait for a slow broker" with scenarios {
  with_tool(() => {
    process = start_with("--pace 1h", "buy a tan D05 100 1\n", run_for: 1s)
    process.signal(:int)
    _ = tasks.sleep(10ms)
    process.signal(:int)
    expect process.wait_for_exit(5s) is none

    process.signal(:int)
    expect process.wait_for_exit(1s) == 130
  })
}

test "a signal that's delivered twice doesn't lose the statement" with scenarios {
  with_tool(() => {
    process = start_with("--gather 1h", "buy a tan D05 100 1\n", run_for: 1s)
    process.signal(:int)
    _ = tasks.sleep(3ms)
    process.signal(:int)
    expect process.wait_for_exit(1s) == 130
    expect process.stdout().ends_with("broker filled                0  0.00  0.00\n")
  })
}

test "a signal that comes while the statement is being written doesn't lose it" with scenarios {
  with_tool(() => {
    process = start_with("--life 0s", "buy a tan D05 100 1\n", run_for: 1s)
    process.close_input()
    _ = tasks.sleep(1ms)  // A simulated write takes 2ms.
    process.signal(:term)
    exit_code = process.wait_for_exit(1s)
    expect process.stdout().ends_with("broker filled                0  0.00  0.00\n")
      and exit_code == 0
  })
}

// The input stays open, so only the signal can end the run.
fn stop_and_audit(session: Session, signal: SignalKind, delay: Duration, time_to_stop: Duration) {
  process = start_with(session.options(), session.input(), run_for: delay)
  process.signal(signal)
  expect process.wait_for_exit(time_to_stop) == signal.exit_code()
  audit.check_output(session, dealings(), process.stdout(), process.stderr(), was_stopped: true)
}

test "a busy session passes the audit, whenever a signal stops it" (
  choices: Choices,
  seed: Int,
  delay_ms: Delay,
) with scenarios {
  session = Session(busy_steps(seed), choices.rules(), seed)

  // If printing takes no time, it only waits for the dealers' current tries, of 150ms at most.
  (print_time, time_to_stop) = each((0ms, 151ms), (2ms, 1s))
  sim.set_max_delay(print_time)
  (signal, _) = each_stop_request()
  with_tool(() => stop_and_audit(session, signal, Duration.from_ms(delay_ms), time_to_stop))
}

test "a stopped session passes the audit, however its tasks take turns" with scenarios {
  session = Session(busy_steps(4), Rules { life: 60_000 }, 4)
  with_tool(() => simulate(only: [], () => stop_and_audit(session, :int, 700ms, time_to_stop: 1s)))
}

// The signal comes at each millisecond from the run's start until after its end. If the run has
// nothing left to cancel, it ends as if there had been none.
test "a request to stop gets a whole statement, whenever it comes and however often it's delivered"
    with scenarios {
  session = short_session()
  (signal, delay_ms, deliveries) = (each_stop_request().0, each(1..=200), each(1, 500))
  with_tool(() => {
    process = start_with_closed_input(session, run_for: Duration.from_ms(delay_ms))
    expect delay_ms < 200 or process.exit_code() == 0

    for _ in 0..deliveries {
      process.signal(signal)
      if process.wait_for_exit(1ms) is not none { break }
    }

    exit_code = process.wait_for_exit(1s)
    was_stopped = exit_code == signal.exit_code()
    expect (was_stopped or exit_code == 0) and process.stderr() == ""
    audit.check_output(session, dealings(), process.stdout(), process.stderr(), was_stopped)
  })
}
