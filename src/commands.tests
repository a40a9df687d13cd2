// Helpers for the tests that run the real main on a simulated machine.
import tasks
import unix { SignalKind }
import server/scenarios { HostProcess, start_command }
import ./main

pub fn with_tool(scene: fn()) { scenarios.run(main.main, autostart: false, scene) }

// Starts the program, types the input, and lets it run for a while. Its input stays open.
pub fn start_with(options: Str, input: Str, run_for: Duration) -> HostProcess {
  process = start_command(options)
  process.type_text(input)
  _ = tasks.sleep(run_for)
  process
}

// The lines before the statement, without their times.
pub fn events(output: Str) -> List<Text> {
  (journal, _) = output.cut_text("\n\n")
  journal.lines().map(line => line.words().list()[1..].join(" "))
}

// Each way that a person or the system asks a program to stop, and the exit code that it gives.
pub fn each_stop_request() -> (SignalKind, Int) {
  each((SignalKind.int, 130), (SignalKind.term, 143), (SignalKind.hup, 129))
}
