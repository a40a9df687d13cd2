// The closing statement: each portfolio's shares, cost and unfilled remainder, by symbol.
import unicode
import ./desk { Desk }
import ./orders { Finished, Sgd, shares_of }

data Holding { portfolio: Text, symbol: Text, shares: Int = 0, cost: Sgd = 0, unfilled: Int = 0 }

// Sorted by portfolio, and then by symbol.
fn holdings_of(finished: [Finished]) -> List<Holding> {
  // Every share and cent of the finished orders is in some row.
  claim result.sum(holding => holding.shares) == finished.sum(done => shares_of(done.purchase))
  claim result.sum(holding => holding.cost.units) == finished.sum(done => done.purchase.cost.units)

  var holdings = Map<(Text, Text), Holding>()
  for at, Finished { purchase, .. } in finished {
    invariant holdings.values().sum(row => row.shares)
      == finished[..at].sum(done => shares_of(done.purchase))
    invariant holdings.values().sum(row => row.cost.units)
      == finished[..at].sum(done => done.purchase.cost.units)

    portfolio = purchase.order.portfolio
    symbol = purchase.order.stock.symbol
    edit holding = holdings.get_or_insert((portfolio, symbol), Holding { portfolio, symbol })
    holding.shares += purchase.filled_shares()
    holding.cost += purchase.cost
    holding.unfilled += purchase.unfilled_shares()
  }

  holdings.values().sorted_by(holding => (holding.portfolio[..], holding.symbol[..]))
}

// Once every order is finished, the statement's rows add up to what the broker filled.
pub proof fn rows_match_the_broker(desk: Desk) {
  require desk.is_idle()
  claim holdings_of(desk.finished).sum(holding => holding.shares) == desk.broker_shares
  claim holdings_of(desk.finished).sum(holding => holding.cost.units) == desk.broker_cost.units
}

// The last row comes from the broker's own reports, for a reader to compare with the total.
pub fn format(desk: Desk) -> Text {
  var holdings = holdings_of(desk.finished)
  holdings.push(Holding {
    portfolio: "all portfolios",
    symbol: "",
    shares: holdings.sum(holding => holding.shares),
    cost: holdings.sum(holding => holding.cost),
    unfilled: holdings.sum(holding => holding.unfilled),
  })

  var rows: List<List<Text>> = [["PORTFOLIO", "SYMBOL", "SHARES", "COST", "UNFILLED"]]
  for Holding { portfolio, symbol, shares, cost, unfilled } in holdings {
    rows.push([portfolio, symbol, "{shares}", "{cost}", "{unfilled}"])
  }

  rows.push(["broker filled", "", "{desk.broker_shares}", "{desk.broker_cost}"])
  unicode.format_table(rows, [:left, :left, :right, :right, :right])
}
