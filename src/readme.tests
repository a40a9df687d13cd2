// README.md's example has to run as it's shown.
import server/scenarios { run_command, write_file }
import ./commands { with_tool }

const readme: Str = embed "../README.md"
const morning: Str = embed "../morning.txt"

// The text as a whole block of code in the page.
fn as_shown(text: Str) -> Text {
  lines = text.lines().map(line => if line.is_empty() { "" } else { "    {line}" })
  ":\n\n{lines.join("\n")}\n\n"
}

test "the README shows its example's input, command and whole output" with scenarios {
  options = "--no-times --gather 100ms --pace 1s --life 2s --fee 0.275 --min-fee 25 morning.txt"
  expect readme.contains(as_shown(morning))
  expect readme.contains(as_shown("stet build\ntmp/main {options}"))
  with_tool(() => {
    write_file("morning.txt", morning)
    result = run_command(options)
    expect result.exit_code == 0 and result.stderr == "" and result.stdout.contains("broker filled")
    expect readme.contains(as_shown(result.stdout))
  })
}
