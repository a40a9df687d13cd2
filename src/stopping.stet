// How a run is asked to stop, by a signal or by the loss of its output. One task reads the signals,
// from the start of the run until the statement has been written.
import queue
import sockets { SignalQueue }
import tasks
import unix { SignalKind }

// Why every open order is to be canceled, and no more input read.
pub type Cause = signal(SignalKind, at: MonotonicTime) | lost_output

// The first request to stop waits here for the feed, which passes it on to the worker.
pub shared port Stops = queue.Queue<Cause> { handle }

fn stops(take call: queue.Request<Cause>) -> queue.Response<Cause> { Stops.handle(call) }

// It never waits. If the queue is full, the run has already been asked to stop.
pub fn request(cause: Cause) { _ = queue.try_put(stops, cause) }

pub fn wait_for_request() -> tasks.Next<Cause> { queue.pop(stops) }

// One request to stop is sometimes delivered twice, so a repeat within this time doesn't count.
const repeat_time = 500ms

// Passes the first signal on. A later one ends the program, which is the way out if the broker is
// slow or nobody is reading the output. It returns only if the task is canceled.
pub fn watch(signals: SignalQueue) {
  first = signals.next() else return
  request(:signal(first, Clock.monotonic()))
  if tasks.sleep(repeat_time) is not :woke { return }
  while signals.next(wait: 0s) is not none {}

  later = signals.next() else return
  Signals.exit_with_signal(later)
  tasks.quit(later.exit_code())
}

// Ctrl-C stops a reader such as `tee` too, but its pipe takes writes until it has exited.
const reader_exit_time = 100ms

// After this, writing to a reader that got the same signal fails, and isn't lost unnoticed.
pub fn wait_for_reader_to_exit(cause: Cause) {
  if cause is :signal(_, at) { _ = tasks.sleep(at + reader_exit_time - Clock.monotonic()) }
}
