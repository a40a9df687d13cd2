import ./samples { order, stock }

// A desk that got these orders at the start of the run.
fn desk_with(orders: [Order], max_blocks: Count = 2) -> Desk {
  var desk = Desk.new(Policy { gather_time: 1s, band: 1, max_blocks })
  for one in orders { desk.submit(one, 0s) }
  desk
}

// Sends all that can be sent, and returns each block's orders as a word such as "a+b".
fn Desk.send_all(edit self, now: Duration) -> List<Text> {
  var blocks = List<Text>()
  while @send_next(now) is some(sent) { blocks.push(sent.order_ids.join("+")) }
  blocks
}

test "a block is sent when its first order has waited long enough" {
  var desk = desk_with([order("a", 3, 10.05)])
  desk.submit(order("b", 2, 10), 999ms)
  expect desk.send_next(999ms) is none
  expect desk.send_next(1s)
    == Sent { ticket: Ticket { id: 1, stock: stock(), lots: 5, limit: 10 }, order_ids: ["a", "b"] }
}

test "different symbols are never combined" {
  var desk = desk_with([order("a", 1, 10), order("b", 1, 10, "Z74"), order("c", 1, 10)])
  expect desk.send_all(1s) == ["a+c", "b"]
}

test "a chain of close limits can't stretch the band" {
  var desk = desk_with(
    [
      order("a", 1, 10.05),
      order("b", 1, 10),
      order("c", 1, 10.10),
      order("high", 1, 10.11),
      order("low", 1, 9.99),
    ],
    max_blocks: 3,
  )
  expect desk.send_all(1s) == ["a+b+c", "high", "low"]
}

test "an order that comes after its block was sent starts another" {
  var desk = desk_with([order("a", 1, 10)])
  expect desk.send_all(1s) == ["a"]
  desk.submit(order("late", 1, 10), 1s)
  expect desk.send_all(1s) == []
  expect desk.send_all(2s) == ["late"]
}

test "nothing is sent while the broker is full" {
  var desk = desk_with([order("a", 1, 10), order("b", 1, 20), order("c", 1, 30)])
  expect desk.send_all(1h) == ["a", "b"]
  expect desk.next_due() is none
}

test "an id can't be used twice" {
  var desk = desk_with([order("a", 1, 10)])
  expect desk.submit(order("a", 2, 20), 0s) fails :duplicate_id
}

test "an order is refused if the totals couldn't be counted" {
  var desk = desk_with([order("a", Int.max_value() / 100, 0.01)])
  expect desk.submit(order("b", each(1, Int.max_value()), 0.01), 0s) fails :too_large
}
