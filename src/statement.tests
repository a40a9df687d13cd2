import ./block { Fill }
import ./desk { Policy }
import ./samples { order }

test "a portfolio's orders for one symbol are added up" {
  var desk = Desk.new(Policy { gather_time: 0s, band: 0, max_blocks: 1 })
  desk.submit(order("a", 2, 10, portfolio: "tan"), 0s)
  desk.submit(order("b", 4, 10, portfolio: "lim"), 0s)
  desk.submit(order("c", 6, 10, portfolio: "tan"), 0s)
  desk.submit(order("d", 5, 3, "C6L", portfolio: "tan"), 0s)
  _ = desk.send_next(0s)
  _ = desk.record_fill(1, Fill { lots: 6, price: 9.95 })
  _ = desk.close_block(1, :expired, charge: 25)
  _ = desk.cancel("d")

  expect format(desk).lines() == [
    "PORTFOLIO       SYMBOL  SHARES     COST    FEE  UNFILLED",
    "lim             D05        200  1990.00   8.33       200",
    "tan             C6L          0     0.00   0.00       500",
    "tan             D05        400  3980.00  16.67       400",
    "all portfolios             600  5970.00  25.00      1100",
    "broker filled              600  5970.00  25.00",
  ]
}
