import ./audit
import ./orders { Count, Order, Stock }

// Orders that hold these shares, which they bought for a cent each.
fn holders(shares: [Int]) -> List<Holding> {
  stock = Stock { symbol: "D05", lot_size: 1 }
  shares.map(held => {
    var one = Holding.new(Order { id: "a", portfolio: "tan", stock, lots: held + 1, limit: 0.01 })
    one.add(held, 0.01)
    one
  })
}

test "the odd cents go to the largest fractions, and in a tie to the earlier order" {
  expect divide(1, holders([1, 2])) == [0.33, 0.67]
  expect divide(0.05, holders([0, 1, 1, 1])) == [0, 0.02, 0.02, 0.01]
  expect divide(0.02, holders([1, 3])) == [0.01, 0.01]
  expect divide(0.02, holders([3, 1])) == [0.02, 0]
}

type Cents = Int where it >= 0
type Few = Int where 0 <= it <= 6

fn check_division(cents: Cents, shares: [Int]) {
  expect divide(Sgd.units(cents), holders(shares)).map(part => part.units)
    == audit.parts_of(cents, shares)
}

// Small holdings make ties, and large ones make products that don't fit in an Int.
test "any amount is divided as the auditor divides it" (
  cents: Cents,
  shares: List<Few>,
  last: u32,
) {
  check_division(cents, shares.map(held => Int(held)) + [1])
  check_division(cents, shares.map(held => held * 1_000_000_007) + [Int(last) + 1])
}

fn average(shares: Count, cost: Sgd) -> Text { Pricing { shares, cost, fee: 25 }.average() }

test "an average has four decimals, and a half goes up" {
  expect average(600, 1432) == "2.3867"
  expect average(200, 2.01) == "0.0101"
  expect average(201, 2.02) == "0.0100"
  expect average(200, 199.99) == "1.0000"
  expect average(1, Sgd.units(Int.max_value())) == "92233720368547758.0700"
}
