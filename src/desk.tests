import ./samples { order, stock }

// A desk that got these orders at the start of the run.
fn desk_with(orders: [Order], max_blocks: Count = 2) -> Desk {
  var desk = Desk.new(Policy { gather_time: 1s, band: 1, max_blocks })
  for one in orders { desk.submit(one, 0s) }
  desk
}

// Block 1 bought a lot at 9.50 and one at 9.90, for a and b. Order c got none.
fn desk_with_remainders() -> Desk {
  var desk = desk_with([order("a", 9, 10), order("b", 9, 10), order("c", 1, 10), order("x", 1, 10)])
  _ = desk.send_all(1s)
  _ = desk.record_fill(1, Fill { lots: 1, price: 9.50 })
  _ = desk.record_fill(1, Fill { lots: 1, price: 9.90 })
  _ = desk.cancel("x")
  _ = desk.close_block(1, :canceled, charge: 1940)
  desk
}

// Sends all that can be sent, and returns each block's orders as a word such as "a+b".
fn Desk.send_all(edit self, now: Duration) -> List<Text> {
  var blocks = List<Text>()
  while @send_next(now) is some(sent) { blocks.push(sent.order_ids.join("+")) }
  blocks
}

// Each finished order's id, outcome, filled lots and cost.
fn Desk.results(self) -> List<Text> {
  @finished.map(done => {
    holding = done.holding
    "{holding.order.id} {done.outcome.name} {holding.filled_lots} {holding.cost}"
  })
}

// Gathering and sending

test "a block is sent when its first order has waited long enough" {
  var desk = desk_with([order("a", 3, 10.05)])
  desk.submit(order("b", 2, 10), 999ms)
  expect desk.send_next(999ms) is none
  expect desk.send_next(1s) == Sent {
    ticket: Ticket { id: 1, first_id: 1, stock: stock(), lots: 5, limit: 10 },
    order_ids: ["a", "b"],
  }
}

test "different symbols are never combined" {
  var desk = desk_with([order("a", 1, 10), order("b", 1, 10, "Z74"), order("c", 1, 10)])
  expect desk.send_all(1s) == ["a+c", "b"]
}

test "a chain of close limits can't stretch the band" {
  var desk = desk_with(
    [
      order("a", 1, 10.05),
      order("b", 1, 10),
      order("c", 1, 10.10),
      order("high", 1, 10.11),
      order("low", 1, 9.99),
    ],
    max_blocks: 3,
  )
  expect desk.send_all(1s) == ["a+b+c", "high", "low"]
}

test "an order that comes after its block was sent starts another" {
  var desk = desk_with([order("a", 1, 10)])
  expect desk.send_all(1s) == ["a"]
  desk.submit(order("late", 1, 10), 1s)
  expect desk.send_all(1s) == []
  expect desk.send_all(2s) == ["late"]
}

test "nothing is sent while the broker is full" {
  var desk = desk_with([order("a", 1, 10), order("b", 1, 20), order("c", 1, 30)])
  expect desk.send_all(1h) == ["a", "b"]
  expect desk.next_due() is none
}

test "an id can't be used twice" {
  var desk = desk_with([order("a", 1, 10)])
  expect desk.submit(order("a", 2, 20), 0s) fails :duplicate_id
}

test "an order is refused if the totals couldn't be counted" {
  var desk = desk_with([order("a", Int.max_value() / 100, 0.01)])
  expect desk.submit(order("b", each(1, Int.max_value()), 0.01), 0s) fails :too_large
}

test "a batch keeps gathering while it waits for room" {
  var desk = desk_with([order("a", 1, 10), order("b", 1, 20)], max_blocks: 1)
  expect desk.send_all(1s) == ["a"]
  desk.submit(order("c", 1, 20), 5s)
  _ = desk.record_fill(1, Fill { lots: 1, price: 10 })
  _ = desk.close_block(1, :filled, charge: 0)

  expect desk.results() == ["a filled 1 1000.00"]
  expect desk.send_all(5s) == ["b+c"]
}

test "a new order never joins remainders" {
  var desk = desk_with([order("a", 4, 10), order("b", 4, 10)])
  _ = desk.send_all(1s)
  _ = desk.cancel("a")
  _ = desk.close_block(1, :canceled, charge: 0)
  desk.submit(order("late", 1, 10), 1s)
  expect desk.send_all(2s) == ["b", "late"]
}

// Fills and closing

test "a block that expires leaves each order with its part" {
  var desk = desk_with([order("a", 6, 10), order("b", 3, 10)])
  _ = desk.send_all(1s)
  desk.submit(order("late", 9, 10), 1s)
  _ = desk.record_fill(1, Fill { lots: 3, price: 9.99 })
  _ = desk.close_block(1, :expired, charge: 0)

  expect desk.results() == ["a expired 2 1998.00", "b expired 1 999.00"]
  expect desk.broker_shares == 300 and desk.broker_cost == 2997
  expect desk.send_next(2s)?.ticket.lots == 9
}

test "a charge that the block couldn't have run up is refused, and changes nothing" {
  var desk = desk_with([order("a", 2, 38.40)])
  _ = desk.send_all(1s)
  expect desk.close_block(1, :expired, charge: 0.01) fails BadCharge {}

  _ = desk.record_fill(1, Fill { lots: 1, price: 38.40 })
  before = copy desk
  expect desk.close_block(1, :expired, charge: -0.01) fails BadCharge {}
  expect desk.close_block(1, :expired, charge: 3840.01) fails BadCharge {}
  expect desk == before and desk.close_block(1, :expired, charge: 3840).fee == 3840
}

test "a block takes no fills once it's closed" {
  var desk = desk_with([order("a", 1, 10)])
  _ = desk.send_all(1s)
  _ = desk.close_block(1, :expired, charge: 0)
  expect desk.record_fill(1, Fill { lots: 1, price: 10 }) fails UnknownBlock {}
}

type Few = Int where 1 <= it <= 12

// Each piece comes with whether the block is then canceled. Small orders fill long before the end.
test "sending remainders again doesn't change who gets a piece's lots" (
  large: Few,
  others: List<Few>,
  pieces: List<(Few, Bool)>,
) {
  var sizes: List<Count> = [large * 10]
  for lots in others { sizes.push(lots) }
  sizes.grow_by(large * 2, 1)
  var steady = desk_with(List.filled_by(sizes.size, at => order("o{at}", sizes[at], 10)))
  _ = steady.send_all(1s)
  var resent = copy steady, id = BlockId(1)
  for (lots, is_canceled) in pieces {
    if lots >= steady.blocks[0].unfilled_lots() { return }
    fill = Fill { lots, price: 10 }
    expect resent.record_fill(id, fill).filter(part => part.shares > 0)
      == steady.record_fill(1, fill).filter(part => part.shares > 0)
    if is_canceled {
      _ = resent.close_block(id, :canceled, charge: 0)
      id = resent.send_next(1s)?.ticket.id else panic("there are remainders")
    }
  }
}

// Canceling

test "an order that's withdrawn before sending no longer sets the limit" {
  var desk = desk_with([order("a", 1, 10), order("b", 2, 10.05), order("alone", 1, 20)])
  expect desk.cancel("a") is :withdrawn
  expect desk.cancel("alone") is :withdrawn

  expect desk.results() == ["a canceled 0 0.00", "alone canceled 0 0.00"]
  expect desk.send_next(1s)?.ticket
    == Ticket { id: 1, first_id: 1, stock: stock(), lots: 2, limit: 10.05 }
  expect desk.next_due() is none
}

test "a canceled order shares in late fills, and the others are sent again first" {
  var desk = desk_with([order("a", 4, 10), order("b", 4, 10.05), order("c", 1, 20)], max_blocks: 1)
  _ = desk.send_all(1s)
  expect desk.cancel("a") == :ask_broker(1)
  _ = desk.record_fill(1, Fill { lots: 2, price: 10 })
  _ = desk.close_block(1, :canceled, charge: 0)

  expect desk.send_next(1s)?.ticket
    == Ticket { id: 2, first_id: 1, stock: stock(), lots: 3, limit: 10.05 }
  _ = desk.record_fill(2, Fill { lots: 3, price: 10.05 })
  _ = desk.close_block(2, :filled, charge: 0)
  expect desk.results() == ["a canceled 1 1000.00", "b filled 4 4015.00"]
}

test "an order that's canceled before it's sent again ends with what it carried" {
  var desk = desk_with([order("a", 2, 10), order("b", 2, 10), order("c", 2, 10)])
  _ = desk.send_all(1s)
  prices: List<Sgd> = [9.90, 9.90, 9.91]
  for price in prices { _ = desk.record_fill(1, Fill { lots: 1, price }) }
  _ = desk.cancel("c")
  _ = desk.close_block(1, :canceled, charge: 25)
  expect desk.cancel("a") is :withdrawn

  _ = desk.send_all(1s)
  _ = desk.record_fill(2, Fill { lots: 1, price: 10 })
  _ = desk.close_block(2, :filled, charge: 1)
  expect desk.results() == ["c canceled 1 990.33", "a canceled 1 990.34", "b filled 2 1990.33"]
  expect desk.finished.map(done => done.holding.fee) == [8.33, 8.34, 9.33]
  expect desk.broker_fees == 26
}

test "a block may fill completely before its cancellation arrives" {
  var desk = desk_with([order("a", 1, 10)])
  _ = desk.send_all(1s)
  _ = desk.cancel("a")
  _ = desk.record_fill(1, Fill { lots: 1, price: 10 })
  _ = desk.close_block(1, each(Ending.all), charge: 0)

  expect desk.results() == ["a filled 1 1000.00"]
  expect desk.cancel("a") is :too_late
}

test "a block may expire before its cancellation arrives" {
  var desk = desk_with([order("a", 1, 10), order("b", 1, 10)])
  _ = desk.send_all(1s)
  _ = desk.cancel("a")
  _ = desk.close_block(1, :expired, charge: 0)
  expect desk.results() == ["a canceled 0 0.00", "b expired 0 0.00"]
}

test "canceling all orders at once is the same as canceling each in turn" {
  var desk = desk_with_remainders()
  for id in ["d", "e"] { desk.submit(order(id, 1, 20), 1s) }
  desk.submit(order("f", 1, 30), 1s)
  for _ in 0..each(0..=2) { _ = desk.send_next(2s) }

  var in_turn = copy desk
  for id in ["a", "b", "c", "d", "e", "f"] { _ = in_turn.cancel(id) }
  desk.cancel_all()
  expect desk == in_turn
}

test "an order that never came can't be canceled" {
  var desk = desk_with([])
  expect desk.cancel("a") fails :unknown_id
  expect desk.cancel("a", "tan") fails :unknown_id
}

test "naming the owner acts as a plain cancellation, and naming anyone else changes nothing" {
  var desk = desk_with([order("done", 1, 10), order("sent", 1, 20), order("waiting", 1, 30)])
  _ = desk.send_all(1s)
  _ = desk.close_block(1, :expired, charge: 0)

  id = each("done", "sent", "waiting")
  var named = copy desk
  expect named.cancel(id, each("lim", "Tan")) fails :wrong_portfolio
  expect named == desk
  expect named.cancel(id, "tan") == desk.cancel(id) and named == desk
}

// New limits

test "an unsent order keeps its place while it's close to the others, whatever its old limit" {
  var desk = desk_with([order("a", 1, 9.91), order("b", 1, 10), order("c", 1, 20)])
  expect desk.change_limit("a", "tan", each(9.91, 10.10), 900ms) is :changed
  expect desk.send_all(1s) == ["a+b", "c"]
}

test "an unsent order that's alone keeps its place, even if it could now join others" {
  var desk = desk_with([order("a", 1, 10), order("b", 1, 20)])
  expect desk.change_limit("a", "tan", 20, 900ms) is :changed
  expect desk.send_all(1s) == ["a", "b"]
  expect desk.blocks.map(block => block.ticket.limit) == [20, 20]
}

test "an unsent order that no longer suits the others is gathered as if it had just arrived" {
  var desk = desk_with(
    [order("a", 1, 10), order("b", 1, 10), order("c", 1, 10), order("d", 1, 20)],
    max_blocks: 3,
  )
  expect desk.change_limit("a", "tan", 20, 900ms) is :changed
  expect desk.change_limit("b", "tan", each(9.90, 10.11), 900ms) is :changed
  expect desk.send_all(1899ms) == ["c", "d+a"]
  expect desk.send_all(1900ms) == ["b"]
}

test "an order that leaves its batch never joins remainders" {
  var desk = desk_with([order("a", 1, 10)])
  _ = desk.send_all(1s)
  for id in ["b", "c"] { desk.submit(order(id, 1, 20), 1s) }
  _ = desk.change_limit("a", "tan", 11, 1s)
  _ = desk.close_block(1, :canceled, charge: 0)
  _ = desk.change_limit("b", "tan", 11, 1s)
  expect desk.batches.map(batch => ids_of(batch.members).join("+")) == ["a", "c", "b"]
}

test "a block is canceled once every order that needs shares has a higher limit" {
  var desk = desk_with([order("a", 4, 10), order("b", 4, 10.05)])
  _ = desk.send_all(1s)
  expect desk.change_limit("b", "tan", each(10, 10.05), 1s) is :changed
  expect desk.change_limit("b", "tan", 50, 1s) is :changed
  expect desk.change_limit("a", "tan", 11, 1s) == :ask_broker(1)
  expect desk.change_limit("a", "tan", 11, 1s) == :ask_broker(1)
  _ = desk.record_fill(1, Fill { lots: 2, price: 10 })
  _ = desk.close_block(1, :canceled, charge: 0)

  expect desk.finished.is_empty()
  expect desk.send_next(1s) == Sent {
    ticket: Ticket { id: 2, first_id: 1, stock: stock(), lots: 6, limit: 11 },
    order_ids: ["a", "b"],
  }
}

// Each order has one lot, and its limit is so many cents above 10. The earliest are filled first.
test "a new limit cancels a block just when sending it again would raise its limit" {
  cents: List<Int> = [each(0, 1), each(0, 1), each(0, 1)]
  var desk = desk_with(List.filled_by(3, at => order("o{at}", 1, Sgd.units(1000 + cents[at]))))
  limit = desk.send_next(1s)?.ticket.limit else panic("the block is due")
  for _ in 0..each(0..=3) { _ = desk.record_fill(1, Fill { lots: 1, price: 10 }) }

  answer = desk.change_limit("o{each(0..3)}", "tan", each(limit, 11), 1s)
  _ = desk.close_block(1, :canceled, charge: 0)
  is_raised = desk.send_next(1s) is some(sent) and sent.ticket.limit > limit
  expect answer == if is_raised { :ask_broker(1) } else { :changed }
}

test "a limit can't go below an open block's, even one that's being canceled" {
  var desk = desk_with([order("a", 4, 10), order("b", 4, 10.05)])
  _ = desk.send_all(1s)
  if each(false, true) { _ = desk.change_limit("a", "tan", 11, 1s) }
  before = copy desk
  expect desk.change_limit(each("a", "b"), "tan", 9.99, 1s) fails :below_block
  expect desk == before
}

test "a remainder's limit can go down to its latest block's, and no further" {
  var desk = desk_with_remainders()
  for id in ["a", "b", "c"] { _ = desk.change_limit(id, "tan", 11, 1s) }
  before = copy desk
  id = each("a", "b", "c")
  expect desk.change_limit(id, "tan", each(9.89, 9.99), 1s) fails :below_last
  expect desk == before
  expect desk.change_limit(id, "tan", 10, 1s) is :changed
  expect desk.send_next(1s)?.ticket.limit == 10
}

test "a remainder that's alone and has bought nothing can't go below its latest block's limit" {
  var desk = desk_with_remainders()
  for id in ["a", "b"] { _ = desk.cancel(id) }
  expect desk.change_limit("c", "tan", each(0.01, 9.99), 1s) fails :below_last
}

test "remainders stay together, whatever the band" {
  var desk = desk_with_remainders()
  expect desk.change_limit("a", "tan", 50, 1s) is :changed
  expect desk.send_all(1s) == ["a+b+c"]
}

test "an order that's finished or being canceled keeps its limit" {
  var desk = desk_with([order("a", 1, 10)])
  _ = desk.send_all(1s)
  _ = desk.cancel("a")
  is_closed = each(false, true)
  if is_closed { _ = desk.close_block(1, :canceled, charge: 0) }

  before = copy desk
  expect desk.change_limit("a", "tan", each(1, 11, Sgd.units(Int.max_value())), 1s)
    == if is_closed { :too_late } else { :being_canceled }
  expect desk == before
}

test "only an order's own portfolio can change its limit" {
  var desk = desk_with([order("done", 1, 10), order("sent", 1, 20), order("waiting", 1, 30)])
  _ = desk.send_all(1s)
  _ = desk.close_block(1, :expired, charge: 0)

  before = copy desk
  expect desk.change_limit("never", "tan", 40, 1s) fails :unknown_id
  expect desk.change_limit(
    each("done", "sent", "waiting"),
    each("lim", "Tan"),
    40,
    1s,
  ) fails :wrong_portfolio
  expect desk == before
}

test "the run's orders are counted at their latest limits" {
  var desk = desk_with([order("a", 1, 0.01), order("b", 1, 0.01)])
  if each(false, true) { _ = desk.send_all(1s) }
  most = Int.max_value() / 100 - 1

  before = copy desk
  expect desk.change_limit(
    "a",
    "tan",
    Sgd.units(each(most + 1, Int.max_value())),
    1s,
  ) fails :too_large
  expect desk == before

  _ = desk.change_limit("a", "tan", Sgd.units(most), 1s)
  expect desk.submit(order("c", 1, 0.01), 1s) fails :too_large
  _ = desk.change_limit("a", "tan", Sgd.units(most - 1), 1s)
  desk.submit(order("c", 1, 0.01), 1s)
}
