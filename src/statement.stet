// The closing statement: each portfolio's shares, cost and unfilled remainder, by symbol.
import unicode
import ./desk { Desk }
import ./orders { Finished, Sgd }

data Holding { portfolio: Text, symbol: Text, shares: Int = 0, cost: Sgd = 0, unfilled: Int = 0 }

// Sorted by portfolio, and then by symbol.
fn holdings_of(finished: [Finished]) -> List<Holding> {
  var holdings = Map<(Text, Text), Holding>()
  for Finished { purchase, .. } in finished {
    portfolio = purchase.order.portfolio
    symbol = purchase.order.stock.symbol
    edit holding = holdings.get_or_insert((portfolio, symbol), Holding { portfolio, symbol })
    holding.shares += purchase.filled_shares()
    holding.cost += purchase.cost
    holding.unfilled += purchase.unfilled_shares()
  }

  holdings.values().sorted_by(holding => (holding.portfolio[..], holding.symbol[..]))
}

// The last row comes from the broker's own reports, for a reader to compare with the total.
pub fn format(desk: Desk) -> Text {
  var holdings = holdings_of(desk.finished)
  holdings.push(Holding {
    portfolio: "all portfolios",
    symbol: "",
    shares: holdings.sum(holding => holding.shares),
    cost: holdings.sum(holding => holding.cost),
    unfilled: holdings.sum(holding => holding.unfilled),
  })

  var rows: List<List<Text>> = [["PORTFOLIO", "SYMBOL", "SHARES", "COST", "UNFILLED"]]
  for Holding { portfolio, symbol, shares, cost, unfilled } in holdings {
    rows.push([portfolio, symbol, "{shares}", "{cost}", "{unfilled}"])
  }

  rows.push(["broker filled", "", "{desk.broker_shares}", "{desk.broker_cost}"])
  unicode.format_table(rows, [:left, :left, :right, :right, :right])
}
