// The task that prints what happens, in order. Adding a line never waits, so a reader who pauses
// can't hold up a cancellation.
import io
import system
import tasks

pub shared port Journal = Backlog { add_event, add_refusal, close, take_entries, has_room }

// Events that follow each other share an entry, so that they take one write.
type Entry = events(Text) | refusal(Text) | end

const changed = tasks.Notify.new()

// What's still to be printed. Once it has `max_lines`, the input should wait for the reader.
pub type Backlog { max_lines: Size, line_count: Size = 0, entries: List<Entry> = [] }

pub fn Backlog.new(max_lines: Size = 100_000) -> Backlog { Backlog { max_lines } }

fn Backlog.add_event(edit self, line: Str) {
  if edit @entries.last() is some(:events(text)) {
    text.add("{line}\n")
  } else {
    @entries.push(:events("{line}\n"))
  }

  @line_count += 1
  changed.wake_all()
}

fn Backlog.add_refusal(edit self, line: Str) {
  @entries.push(:refusal(line))
  @line_count += 1
  changed.wake_all()
}

fn Backlog.close(edit self) {
  @entries.push(:end)
  changed.wake_all()
}

fn Backlog.take_entries(edit self) -> List<Entry>? {
  if @entries.is_empty() { return none }
  @line_count = 0
  changed.wake_all()
  replace(edit @entries, [])
}

fn Backlog.has_room(self) -> Bool { @line_count < @max_lines }

// Returns false if the task is canceled first.
pub fn wait_for_room() -> Bool { changed.wait_until(() => Journal.has_room()) }

// Returns once all that came before `close` has been printed. If standard output is lost, it calls
// `on_loss`, goes on with just the refusals, and returns the reason at the end.
pub fn print(on_loss: fn()) -> io.Error? {
  var loss: io.Error? = none
  while changed.wait_for_item(() => Journal.take_entries()) is :ok(entries) {
    for entry in entries {
      match entry {
        :events(text) => if loss is none {
          io.write_stdout(text) catch e {
            loss = e
            on_loss()
          }
        }
        :refusal(line) => Log.line("{system.unquoted_line(line)}")
        :end => return loss
      }
    }
  }

  loss
}
