// What a trade is charged for each of its blocks, if they spend these amounts.
fn charges(percent: Rate, minimum: Amount, blocks: [Amount]) -> List<Amount> {
  var trade = Trade.new(Schedule { percent, minimum })
  blocks.map(spent => {
    trade.spend(spent)
    trade.charge()
  })
}

test "the percentage is rounded to the nearest cent, and a half goes up" {
  expect charges(0.275, 0, [76_300]) == [209.83]
  expect charges(0.0001, 0, [4999.99]) == [0]
  expect charges(0.0001, 0, [5000]) == [0.01]
}

test "it's the whole trade that's rounded, and not each block" {
  expect charges(0.5, 0, [1, 1, 1, 1]) == [0.01, 0, 0.01, 0]
}

test "a trade pays one minimum, until its percentage is more" {
  expect charges(1, 25, [1000, 0, 1000, 1000]) == [25, 0, 0, 5]
}

test "the fee is never more than was spent, so a trade that buys nothing is free" {
  expect charges(0, 25, [0, 3.68, 10, 100]) == [0, 3.68, 10, 11.32]
}

test "the largest amounts can be charged" {
  most = Amount.of(Sgd.units(Int.max_value())) else panic("it's above 0")
  expect charges(100, 0, [most]) == [most]
  expect charges(0, most, [most]) == [most]
}
