// The closing statement: each portfolio's shares, cost and unfilled remainder, by symbol.
import unicode
import ./desk { Desk }
import ./orders { Finished, Sgd, ordered_shares, shares_of }

data Holding { portfolio: Text, symbol: Text, shares: Int = 0, cost: Sgd = 0, unfilled: Int = 0 }

spec fn is_for(done: Finished, portfolio: Str, symbol: Str) -> Bool {
  done.purchase.order.portfolio == portfolio and done.purchase.order.stock.symbol == symbol
}

spec fn shares_for(finished: [Finished], portfolio: Str, symbol: Str) -> Int {
  finished.sum(done => if is_for(done, portfolio, symbol) { shares_of(done.purchase) } else { 0 })
}

spec fn cents_for(finished: [Finished], portfolio: Str, symbol: Str) -> Int {
  finished.sum(done => if is_for(done, portfolio, symbol) { done.purchase.cost.units } else { 0 })
}

spec fn ordered_for(finished: [Finished], portfolio: Str, symbol: Str) -> Int {
  finished.sum(done => if is_for(done, portfolio, symbol) {
    ordered_shares(done.purchase.order)
  } else {
    0
  })
}

// The row has just what its own portfolio bought of its symbol, and the rest of what that ordered.
spec fn is_right(row: Holding, finished: [Finished]) -> Bool {
  row.shares == shares_for(finished, row.portfolio, row.symbol)
    and row.cost.units == cents_for(finished, row.portfolio, row.symbol)
    and row.shares + row.unfilled == ordered_for(finished, row.portfolio, row.symbol)
}

// Sorted by portfolio, and then by symbol.
fn holdings_of(finished: [Finished]) -> List<Holding> {
  // Every share and cent of the finished orders is in some row.
  claim result.sum(holding => holding.shares) == finished.sum(done => shares_of(done.purchase))
  claim result.sum(holding => holding.cost.units) == finished.sum(done => done.purchase.cost.units)
  claim result.sum(holding => holding.shares + holding.unfilled)
    == finished.sum(done => ordered_shares(done.purchase.order))

  // Each portfolio has one row for each symbol that it ordered, and there are no others.
  claim every row in result { is_right(row, finished) }
  claim every done in finished {
    result.count(row => is_for(done, row.portfolio, row.symbol)) == 1
  }

  claim every row in result {
    any done in finished { is_for(done, row.portfolio, row.symbol) }
  }

  var holdings = Map<(Text, Text), Holding>()
  for at, Finished { purchase, .. } in finished {
    invariant holdings.values().sum(row => row.shares)
      == finished[..at].sum(done => shares_of(done.purchase))
    invariant holdings.values().sum(row => row.cost.units)
      == finished[..at].sum(done => done.purchase.cost.units)
    invariant holdings.values().sum(row => row.shares + row.unfilled)
      == finished[..at].sum(done => ordered_shares(done.purchase.order))
    invariant every key, row in holdings {
      key == (row.portfolio, row.symbol) and is_right(row, finished[..at])
    }

    invariant every _, row in holdings {
      any done in finished[..at] { is_for(done, row.portfolio, row.symbol) }
    }

    invariant every done in finished[..at] {
      holdings.has((done.purchase.order.portfolio, done.purchase.order.stock.symbol))
    }

    invariant every key: (Text, Text) {
      holdings.values().count(row => row.portfolio == key.0 and row.symbol == key.1)
        == if holdings.has(key) { 1 } else { 0 }
    }

    invariant every key: (Text, Text) {
      holdings.has(key)
        or (shares_for(finished[..at], key.0, key.1) == 0
          and cents_for(finished[..at], key.0, key.1) == 0
          and ordered_for(finished[..at], key.0, key.1) == 0)
    }

    portfolio = purchase.order.portfolio
    symbol = purchase.order.stock.symbol
    edit holding = holdings.get_or_insert((portfolio, symbol), Holding { portfolio, symbol })
    holding.shares += purchase.filled_shares()
    holding.cost += purchase.cost
    holding.unfilled += purchase.unfilled_shares()
  }

  holdings.values().sorted_by(holding => (holding.portfolio[..], holding.symbol[..]))
}

// Once every order is finished, the statement's rows add up to what the broker filled.
pub proof fn rows_match_the_broker(desk: Desk) {
  require desk.is_idle()
  claim holdings_of(desk.finished).sum(holding => holding.shares) == desk.broker_shares
  claim holdings_of(desk.finished).sum(holding => holding.cost.units) == desk.broker_cost.units
}

// The last row comes from the broker's own reports, for a reader to compare with the total.
pub fn format(desk: Desk) -> Text {
  var holdings = holdings_of(desk.finished)
  holdings.push(Holding {
    portfolio: "all portfolios",
    symbol: "",
    shares: holdings.sum(holding => holding.shares),
    cost: holdings.sum(holding => holding.cost),
    unfilled: holdings.sum(holding => holding.unfilled),
  })

  var rows: List<List<Text>> = [["PORTFOLIO", "SYMBOL", "SHARES", "COST", "UNFILLED"]]
  for Holding { portfolio, symbol, shares, cost, unfilled } in holdings {
    rows.push([portfolio, symbol, "{shares}", "{cost}", "{unfilled}"])
  }

  rows.push(["broker filled", "", "{desk.broker_shares}", "{desk.broker_cost}"])
  unicode.format_table(rows, [:left, :left, :right, :right, :right])
}
