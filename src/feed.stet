// The task that reads the advisers' lines as they arrive, and passes them to the worker.
import io
import queue
import tasks
import ./instructions { Mistake, NewLimit }
import ./journal
import ./orders { Count, Order }
import ./queues { Handle }
import ./stopping { Cause }

pub type Message =
  | buy(line_number: Int, Order)
  | cancel(line_number: Int, order_id: Text, portfolio: Text?)
  | limit(line_number: Int, NewLimit)
  | mistake(line_number: Int, Mistake)
  | end(End)
  | stop(Cause)

// Why no more lines will come.
pub type End = complete | unreadable(io.Error)

// Reads standard input if there's no path. A `stop` may come after the input's end too, and nothing
// follows it.
pub fn run(input: Path?, lot_size: Count, inbox: Handle<Message>) {
  received = tasks.cancel_when(
    () => stopping.wait_for_request(),
    () => {
      end = forward_lines(input, lot_size, inbox) catch NoAnswer {} { return }
      if queue.put(inbox, :end(end)) { _ = tasks.sleep(forever) }
    },
  )

  :ok(cause) = received else return
  _ = queue.put(inbox, :stop(cause))
}

// Fails with NoAnswer if the task is canceled.
fn forward_lines(input: Path?, lot_size: Count, inbox: Handle<Message>) -> End {
  var line_number = 0
  io.reader_or_stdin(input).each_line(line => {
    line_number += 1
    if not journal.wait_for_room() { fail NoAnswer {} }
    if message_for(line, line_number, lot_size) is some(message) and not queue.put(inbox, message) {
      fail NoAnswer {}
    }
  }) catch io.Error(e) {
    if e.reason is :canceled { fail NoAnswer {} }
    return :unreadable(e)
  }

  :complete
}

// A `wait` is carried out here, so it holds up only the input.
fn message_for(line: [u8], line_number: Int, lot_size: Count) -> Message? {
  instruction = instructions.parse(line, lot_size) catch e { return :mistake(line_number, e) }
  match try instruction {
    :buy(order) => :buy(line_number, order)
    :cancel(order_id, portfolio) => :cancel(line_number, order_id, portfolio)
    :limit(change) => :limit(line_number, change)
    :wait(pause) => if tasks.sleep(pause) is :woke { none } else { fail NoAnswer {} }
  }
}
