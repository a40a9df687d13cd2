import ./samples { order, stock }

fn sample_block() -> Block {
  Block.new(1, stock(), [Holding.new(order("a", 30, 38.50)), Holding.new(order("b", 10, 38.40))])
}

test "a block asks for everyone's lots, at the lowest limit" {
  expect sample_block().ticket
    == Ticket { id: 1, first_id: 1, stock: stock(), lots: 40, limit: 38.40 }
}

test "until a block is priced, each order has its own pieces' cost" {
  var block = sample_block()
  expect block.allocate(Fill { lots: 8, price: 38.40 })
    == [Allocation { order_id: "a", shares: 600 }, Allocation { order_id: "b", shares: 200 }]
  _ = block.allocate(Fill { lots: 4, price: 38.01 })

  expect block.members.map(member => member.cost) == [34_443.00, 11_481.00]
  expect block.members.map(member => member.unfilled_shares()) == [2100, 700]
}

test "a fill outside the ticket is refused, and changes nothing" {
  var block = sample_block()
  expect block.allocate(Fill { lots: 1, price: 38.41 }) fails :over_limit
  expect block.allocate(Fill { lots: 41, price: 38.40 }) fails :too_many_lots
  expect block == sample_block()
}

test "closing gives every share the same cost and fee, whichever piece it came from" {
  var block = sample_block()
  expect block.close(0) == (block.members, Pricing { shares: 0, cost: 0, fee: 0 })

  _ = block.allocate(Fill { lots: 3, price: 38.40 })
  _ = block.allocate(Fill { lots: 1, price: 38.00 })
  expect block.members.map(member => member.cost) == [11_520.00, 3800.00]

  (members, totals) = block.close(25.02)
  expect totals == Pricing { shares: 400, cost: 15_320, fee: 25.02 }
  expect members.map(member => member.cost) == [11_490.00, 3830.00]
  expect members.map(member => member.fee) == [18.77, 6.25]
}

test "closing puts the dearest piece into the cost of every order that has shares" {
  var block = Block.new(1, stock(), [
    Holding.new(order("a", 30, 38.50)),
    Holding.new(order("b", 10, 38.40)),
    Holding.new(order("c", 1, 38.40)),
  ])
  _ = block.allocate(Fill { lots: 1, price: 38.30 })
  _ = block.allocate(Fill { lots: 4, price: 38.00 })
  expect block.members.map(member => member.dearest) == [38.30, 38.00, 0]

  (members, _) = block.close(0)
  expect members.map(member => member.dearest) == [38.30, 38.30, 0]
}
