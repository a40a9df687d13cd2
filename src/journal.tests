import system { FakeStdout }

test "a full backlog still takes lines, and has room again once they're printed"
    with Journal = Backlog.new(2), Stdout, Console = FakeStdout.new() {
  Journal.add_event("one")
  expect wait_for_room()

  Journal.add_event("two")
  Journal.add_event("three")
  Journal.close()
  expect not tasks.limit_waits(1h, () => wait_for_room())

  (has_room, _) = tasks.all(() => wait_for_room(), () => print(() => {}))
  expect has_room and Stdout.out.utf8() == "one\ntwo\nthree\n"
}
