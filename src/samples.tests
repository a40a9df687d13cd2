// Values that the tests of several modules start from.
import ./orders { Count, Order, Price, Stock }

pub fn stock(symbol: Str = "D05") -> Stock { Stock { symbol, lot_size: 100 } }

pub fn order(
  id: Str,
  lots: Count,
  limit: Price,
  symbol: Str = "D05",
  portfolio: Str = "tan",
) -> Order {
  Order { id, portfolio, stock: stock(symbol), lots, limit }
}
