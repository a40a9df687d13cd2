import ./samples { order, stock }

// A desk that got these orders at the start of the run.
fn desk_with(orders: [Order], max_blocks: Count = 2) -> Desk {
  var desk = Desk.new(Policy { gather_time: 1s, band: 1, max_blocks })
  for one in orders { desk.submit(one, 0s) }
  desk
}

// Sends all that can be sent, and returns each block's orders as a word such as "a+b".
fn Desk.send_all(edit self, now: Duration) -> List<Text> {
  var blocks = List<Text>()
  while @send_next(now) is some(sent) { blocks.push(sent.order_ids.join("+")) }
  blocks
}

// Each finished order's id, outcome, filled lots and cost.
fn Desk.results(self) -> List<Text> {
  @finished.map(done => {
    purchase = done.purchase
    "{purchase.order.id} {done.outcome.name} {purchase.filled_lots} {purchase.cost}"
  })
}

test "a block is sent when its first order has waited long enough" {
  var desk = desk_with([order("a", 3, 10.05)])
  desk.submit(order("b", 2, 10), 999ms)
  expect desk.send_next(999ms) is none
  expect desk.send_next(1s) == Sent {
    ticket: Ticket { id: 1, first_id: 1, stock: stock(), lots: 5, limit: 10 },
    order_ids: ["a", "b"],
  }
}

test "different symbols are never combined" {
  var desk = desk_with([order("a", 1, 10), order("b", 1, 10, "Z74"), order("c", 1, 10)])
  expect desk.send_all(1s) == ["a+c", "b"]
}

test "a chain of close limits can't stretch the band" {
  var desk = desk_with(
    [
      order("a", 1, 10.05),
      order("b", 1, 10),
      order("c", 1, 10.10),
      order("high", 1, 10.11),
      order("low", 1, 9.99),
    ],
    max_blocks: 3,
  )
  expect desk.send_all(1s) == ["a+b+c", "high", "low"]
}

test "an order that comes after its block was sent starts another" {
  var desk = desk_with([order("a", 1, 10)])
  expect desk.send_all(1s) == ["a"]
  desk.submit(order("late", 1, 10), 1s)
  expect desk.send_all(1s) == []
  expect desk.send_all(2s) == ["late"]
}

test "nothing is sent while the broker is full" {
  var desk = desk_with([order("a", 1, 10), order("b", 1, 20), order("c", 1, 30)])
  expect desk.send_all(1h) == ["a", "b"]
  expect desk.next_due() is none
}

test "an id can't be used twice" {
  var desk = desk_with([order("a", 1, 10)])
  expect desk.submit(order("a", 2, 20), 0s) fails :duplicate_id
}

test "an order is refused if the totals couldn't be counted" {
  var desk = desk_with([order("a", Int.max_value() / 100, 0.01)])
  expect desk.submit(order("b", each(1, Int.max_value()), 0.01), 0s) fails :too_large
}

test "a block that expires leaves each order with its part" {
  var desk = desk_with([order("a", 6, 10), order("b", 3, 10)])
  _ = desk.send_all(1s)
  desk.submit(order("late", 9, 10), 1s)
  _ = desk.record_fill(1, Fill { lots: 3, price: 9.99 })
  _ = desk.close_block(1, :expired, charge: 0)

  expect desk.results() == ["a expired 2 1998.00", "b expired 1 999.00"]
  expect desk.broker_shares == 300 and desk.broker_cost == 2997
  expect desk.send_next(2s)?.ticket.lots == 9
}

test "a batch keeps gathering while it waits for room" {
  var desk = desk_with([order("a", 1, 10), order("b", 1, 20)], max_blocks: 1)
  expect desk.send_all(1s) == ["a"]
  desk.submit(order("c", 1, 20), 5s)
  _ = desk.record_fill(1, Fill { lots: 1, price: 10 })
  _ = desk.close_block(1, :filled, charge: 0)

  expect desk.results() == ["a filled 1 1000.00"]
  expect desk.send_all(5s) == ["b+c"]
}

test "a charge that the block couldn't have run up is refused, and changes nothing" {
  var desk = desk_with([order("a", 2, 38.40)])
  _ = desk.send_all(1s)
  expect desk.close_block(1, :expired, charge: 0.01) fails BadCharge {}

  _ = desk.record_fill(1, Fill { lots: 1, price: 38.40 })
  before = copy desk
  expect desk.close_block(1, :expired, charge: -0.01) fails BadCharge {}
  expect desk.close_block(1, :expired, charge: 3840.01) fails BadCharge {}
  expect desk == before and desk.close_block(1, :expired, charge: 3840).fee == 3840
}

test "a block takes no fills once it's closed" {
  var desk = desk_with([order("a", 1, 10)])
  _ = desk.send_all(1s)
  _ = desk.close_block(1, :expired, charge: 0)
  expect desk.record_fill(1, Fill { lots: 1, price: 10 }) fails UnknownBlock {}
}

test "an order that's withdrawn before sending no longer sets the limit" {
  var desk = desk_with([order("a", 1, 10), order("b", 2, 10.05), order("alone", 1, 20)])
  expect desk.cancel("a") is :withdrawn
  expect desk.cancel("alone") is :withdrawn

  expect desk.results() == ["a canceled 0 0.00", "alone canceled 0 0.00"]
  expect desk.send_next(1s)?.ticket
    == Ticket { id: 1, first_id: 1, stock: stock(), lots: 2, limit: 10.05 }
  expect desk.next_due() is none
}

test "a canceled order shares in late fills, and the others are sent again first" {
  var desk = desk_with([order("a", 4, 10), order("b", 4, 10.05), order("c", 1, 20)], max_blocks: 1)
  _ = desk.send_all(1s)
  expect desk.cancel("a") == :ask_broker(1)
  _ = desk.record_fill(1, Fill { lots: 2, price: 10 })
  _ = desk.close_block(1, :canceled, charge: 0)

  expect desk.send_next(1s)?.ticket
    == Ticket { id: 2, first_id: 1, stock: stock(), lots: 3, limit: 10.05 }
  _ = desk.record_fill(2, Fill { lots: 3, price: 10.05 })
  _ = desk.close_block(2, :filled, charge: 0)
  expect desk.results() == ["a canceled 1 1000.00", "b filled 4 4015.00"]
}

test "an order that's canceled before it's sent again ends with what it carried" {
  var desk = desk_with([order("a", 2, 10), order("b", 2, 10), order("c", 2, 10)])
  _ = desk.send_all(1s)
  prices: List<Sgd> = [9.90, 9.90, 9.91]
  for price in prices { _ = desk.record_fill(1, Fill { lots: 1, price }) }
  _ = desk.cancel("c")
  _ = desk.close_block(1, :canceled, charge: 25)
  expect desk.cancel("a") is :withdrawn

  _ = desk.send_all(1s)
  _ = desk.record_fill(2, Fill { lots: 1, price: 10 })
  _ = desk.close_block(2, :filled, charge: 1)
  expect desk.results() == ["c canceled 1 990.33", "a canceled 1 990.34", "b filled 2 1990.33"]
  expect desk.finished.map(done => done.purchase.fee) == [8.33, 8.34, 9.33]
  expect desk.broker_fees == 26
}

test "a new order never joins remainders" {
  var desk = desk_with([order("a", 4, 10), order("b", 4, 10)])
  _ = desk.send_all(1s)
  _ = desk.cancel("a")
  _ = desk.close_block(1, :canceled, charge: 0)
  desk.submit(order("late", 1, 10), 1s)
  expect desk.send_all(2s) == ["b", "late"]
}

test "a block may fill completely before its cancellation arrives" {
  var desk = desk_with([order("a", 1, 10)])
  _ = desk.send_all(1s)
  _ = desk.cancel("a")
  _ = desk.record_fill(1, Fill { lots: 1, price: 10 })
  _ = desk.close_block(1, each(Ending.all), charge: 0)

  expect desk.results() == ["a filled 1 1000.00"]
  expect desk.cancel("a") is :too_late
}

test "a block may expire before its cancellation arrives" {
  var desk = desk_with([order("a", 1, 10), order("b", 1, 10)])
  _ = desk.send_all(1s)
  _ = desk.cancel("a")
  _ = desk.close_block(1, :expired, charge: 0)
  expect desk.results() == ["a canceled 0 0.00", "b expired 0 0.00"]
}

test "an order that never came can't be canceled" {
  var desk = desk_with([])
  expect desk.cancel("a") fails :unknown_id
  expect desk.cancel("a", "tan") fails :unknown_id
}

test "naming the owner acts as a plain cancellation, and naming anyone else changes nothing" {
  var desk = desk_with([order("done", 1, 10), order("sent", 1, 20), order("waiting", 1, 30)])
  _ = desk.send_all(1s)
  _ = desk.close_block(1, :expired, charge: 0)

  id = each("done", "sent", "waiting")
  var named = copy desk
  expect named.cancel(id, each("lim", "Tan")) fails :wrong_portfolio
  expect named == desk
  expect named.cancel(id, "tan") == desk.cancel(id) and named == desk
}
