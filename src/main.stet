// block-orders [OPTIONS] [FILE]
//
// Prints each event as it happens, and a statement once every order is finished. A signal cancels
// every open order, and the statement still comes, after the broker's last fills. So does the loss
// of standard output, and the statement then goes to standard error.
must only panic explicitly

import cli
import exec { Exec }
import io
import net { Net }
import queue
import sockets
import system
import tasks
import ./batch { Band }
import ./broker { Pace }
import ./desk { Policy }
import ./fees { Schedule, TenThousandths }
import ./instructions { parse_decimal }
import ./orders { Count, Sgd }
import ./statement
import ./stopping { Cause, Stops }
import ./worker { Worker }

// Combines portfolios' share orders into blocks for a simulated broker, and divides the fills.
// It reads these lines from FILE or standard input, as they arrive:
//   buy ID PORTFOLIO SYMBOL SHARES LIMIT
//   cancel ID [PORTFOLIO]
//   limit ID PORTFOLIO PRICE
//   wait TIME
data Options {
  file: cli.FileOrDash?,
  gather: Span = 200ms,         // how long a block's first order waits for others
  band: Band = 0.5,             // how far above a block's lowest limit the others may be
  lot: Count = 100,             // the shares in a trading lot
  slots: Slots = 3,             // how many blocks the broker handles at once
  pace: Pace = 100ms,           // the broker's average time between tries at a block
  life: Span = 1s,              // how long the broker keeps trying
  seed: Int = 1,                // chooses the broker's pieces and prices
  fee: Fee = Fee {},            // the broker's commission on what a trade spends
  min_fee: MinFee = MinFee {},  // the least that the broker charges for a trade
  no_times: Bool,               // leave the time off each event
}

Options is cli.Cli {
  file as "FILE"
  gather as "--gather TIME"
  band as "--band PERCENT"
  pace as "--pace TIME"
  life as "--life TIME"
  fee as "--fee PERCENT"
  min_fee as "--min-fee DOLLARS"
}

type Span = Duration where it >= 0s, "can't be negative"
type Slots = Int where 1 <= it <= 1000  // SPEC.md says "only a few", and each one is a task.

// These have readers of their own, as cli would accept a Decimal with an exponent.
data Fee { percent: fees.Rate = 0 }
data MinFee { dollars: fees.Amount = 0 }

Fee is Shown, FromText {
  misfit = "must be from 0 to 100 with up to four decimals, such as 0.275"

  fn text(self) -> Text { "{@percent}" }

  fn read(text: Str) -> Fee? {
    Fee { percent: try fees.Rate.of(try parse_decimal<TenThousandths>(text)) }
  }
}

MinFee is Shown, FromText {
  misfit = "must be 0 or more in whole cents, such as 25.50"

  fn text(self) -> Text { "{@dollars}" }

  fn read(text: Str) -> MinFee? {
    MinFee { dollars: try fees.Amount.of(try parse_decimal<Sgd>(text)) }
  }
}

fn Options.settings(self) -> worker.Settings {
  worker.Settings {
    lot_size: @lot,
    shows_times: not @no_times,
    policy: Policy { gather_time: @gather, band: @band, max_blocks: @slots },
    broker: broker.Settings {
      dealers: @slots,
      seed: @seed,
      pace: @pace,
      block_life: @life,
      fees: Schedule { percent: @fee.percent, minimum: @min_fee.dollars },
    },
  }
}

// Where the statement went. That's standard error only if standard output was lost.
type Destination = stdout | stderr

fn print_statement(done: Worker) -> Destination {
  if done.stopped_by is some(cause) { stopping.wait_for_reader_to_exit(cause) }
  text = statement.format(done.desk)

  // Once a write has failed, nothing more is written to standard output.
  loss = done.output_loss else print_to_stdout("\n{text}")
  if loss is some(reason) {
    print_to_stderr("block-orders: output was lost: {reason}\n{text}")
    return :stderr
  }

  :stdout
}

// Returns the reason if the output was lost.
fn print_to_stdout(text: Str) -> io.Error? {
  io.write_stdout(text) catch e { return e }
  none
}

// A stream waits for a slow reader while signals are still watched. The log holds up every task,
// and gives up soon after a signal, so it's only for a system that can't open one.
fn print_to_stderr(text: Str) {
  if Exec.standard_stream(:error) is :ok(stream) {
    _ = Net.write(stream, text)  // If this is gone too, there's nobody left to tell.
  } else {
    for line in text.lines() { Log.line(system.unquoted_line(line)) }
  }
}

fn run_and_print(options: Options) -> (Worker, Destination) {
  done = worker.run(options.file?.path(), options.settings())
  destination = print_statement(done)
  (done, destination)
}

// Signals are watched until the statement has been written, so that the first can't cut it short.
fn run_with_signals(options: Options) -> (Worker, Destination) {
  with Stops = queue.Queue<Cause>.new(1) {
    sockets.receive_signals([:int, :term, :hup], signals => {
      tasks.cancel_when(() => run_and_print(options), () => stopping.watch(signals))
    })
  }
}

fn main() -> u8 {
  options = cli.read<Options>("block-orders") catch e { return cli.report(e) }
  (done, destination) = run_with_signals(options)

  if destination is :stderr { return 3 }
  if done.input_end is some(:unreadable(e)) { return io.report(2, "block-orders: {e}") }
  if done.stopped_by is some(:signal(signal, _)) { Signals.exit_with_signal(signal) }
  if done.has_refused { 1 } else { 0 }
}
