// Helpers for the tests that run the real main on a simulated machine.
import unix { SignalKind }
import server/scenarios
import ./main

pub fn with_tool(scene: fn()) { scenarios.run(main.main, autostart: false, scene) }

// The lines before the statement, without their times.
pub fn events(output: Str) -> List<Text> {
  (journal, _) = output.cut_text("\n\n")
  journal.lines().map(line => line.words().list()[1..].join(" "))
}

// Each way that a person or the system asks a program to stop.
pub fn each_stop_request() -> SignalKind { each(SignalKind.int, SignalKind.term, SignalKind.hup) }
