// The closing statement: each portfolio's shares, cost, fee and unfilled remainder, by symbol.
part proofs/statement

import unicode
import ./desk { Desk, totals_fit }
import ./orders { Finished, Sgd, ordered_shares, shares_of, worth_of }

data Holding {
  portfolio: Text,
  symbol: Text,
  shares: Int = 0,
  cost: Sgd = 0,
  fee: Sgd = 0,
  unfilled: Int = 0,
}

spec fn is_for(done: Finished, portfolio: Str, symbol: Str) -> Bool {
  done.purchase.order.portfolio == portfolio and done.purchase.order.stock.symbol == symbol
}

spec fn shares_for(finished: [Finished], portfolio: Str, symbol: Str) -> Int {
  finished.sum(done => if is_for(done, portfolio, symbol) { shares_of(done.purchase) } else { 0 })
}

spec fn cents_for(finished: [Finished], portfolio: Str, symbol: Str) -> Int {
  finished.sum(done => if is_for(done, portfolio, symbol) { done.purchase.cost.units } else { 0 })
}

spec fn fees_for(finished: [Finished], portfolio: Str, symbol: Str) -> Int {
  finished.sum(done => if is_for(done, portfolio, symbol) { done.purchase.fee.units } else { 0 })
}

spec fn ordered_for(finished: [Finished], portfolio: Str, symbol: Str) -> Int {
  finished.sum(done => if is_for(done, portfolio, symbol) {
    ordered_shares(done.purchase.order)
  } else {
    0
  })
}

// The row has just what its own portfolio bought of its symbol, and the rest of what that ordered.
spec fn is_right(row: Holding, finished: [Finished]) -> Bool {
  row.shares == shares_for(finished, row.portfolio, row.symbol)
    and row.cost.units == cents_for(finished, row.portfolio, row.symbol)
    and row.fee.units == fees_for(finished, row.portfolio, row.symbol)
    and row.shares + row.unfilled == ordered_for(finished, row.portfolio, row.symbol)
}

// Sorted by portfolio, and then by symbol.
fn holdings_of(finished: [Finished]) -> List<Holding> {
  proved require finished.sum(done => worth_of(done.purchase.order)) <= Int.max_value()
  claim every row in result {
    row.shares >= 0 and row.cost >= 0 and row.fee >= 0 and row.unfilled >= 0
  }

  // Every share and cent of the finished orders is in some row.
  claim result.sum(holding => holding.shares) == finished.sum(done => shares_of(done.purchase))
  claim result.sum(holding => holding.cost.units) == finished.sum(done => done.purchase.cost.units)
  claim result.sum(holding => holding.fee.units) == finished.sum(done => done.purchase.fee.units)
  claim result.sum(holding => holding.shares + holding.unfilled)
    == finished.sum(done => ordered_shares(done.purchase.order))

  // Each portfolio has one row for each symbol that it ordered, and there are no others.
  claim every row in result { is_right(row, finished) }
  claim every done in finished {
    result.count(row => is_for(done, row.portfolio, row.symbol)) == 1
  }

  claim every row in result {
    any done in finished { is_for(done, row.portfolio, row.symbol) }
  }

  var holdings = Map<(Text, Text), Holding>()
  for at, Finished { purchase, .. } in finished {
    invariant holdings.values().sum(row => row.shares)
      == finished[..at].sum(done => shares_of(done.purchase))
    invariant holdings.values().sum(row => row.cost.units)
      == finished[..at].sum(done => done.purchase.cost.units)
    invariant holdings.values().sum(row => row.fee.units)
      == finished[..at].sum(done => done.purchase.fee.units)
    invariant holdings.values().sum(row => row.shares + row.unfilled)
      == finished[..at].sum(done => ordered_shares(done.purchase.order))
    invariant every _, row in holdings {
      row.shares >= 0 and row.cost >= 0 and row.fee >= 0 and row.unfilled >= 0
    }

    invariant every key, row in holdings {
      key == (row.portfolio, row.symbol) and is_right(row, finished[..at])
    }

    invariant every _, row in holdings {
      any done in finished[..at] { is_for(done, row.portfolio, row.symbol) }
    }

    invariant every done in finished[..at] {
      holdings.has((done.purchase.order.portfolio, done.purchase.order.stock.symbol))
    }

    invariant every key: (Text, Text) {
      holdings.values().count(row => row.portfolio == key.0 and row.symbol == key.1)
        == if holdings.has(key) { 1 } else { 0 }
    }

    invariant every key: (Text, Text) {
      holdings.has(key)
        or (shares_for(finished[..at], key.0, key.1) == 0
          and cents_for(finished[..at], key.0, key.1) == 0
          and fees_for(finished[..at], key.0, key.1) == 0
          and ordered_for(finished[..at], key.0, key.1) == 0)
    }

    proof orders.is_within_its_worth(purchase)
    proof orders.results_are_within_their_worth(finished[..at + 1])
    proof orders.results_are_within_their_worth(finished[at + 1..])
    portfolio = purchase.order.portfolio
    symbol = purchase.order.stock.symbol
    edit holding = holdings.get_or_insert((portfolio, symbol), Holding { portfolio, symbol })
    proof row_is_within_the_totals(finished[..at], portfolio, symbol)
    prove is_right(holding, finished[..at]) and holding.shares >= 0
    prove holding.cost.units + purchase.cost.units <= Int.max_value()
    prove holding.fee.units + purchase.fee.units <= Int.max_value()
    prove holding.shares + holding.unfilled + ordered_shares(purchase.order) <= Int.max_value()
    holding.shares += purchase.filled_shares()
    holding.cost += purchase.cost
    holding.fee += purchase.fee
    holding.unfilled += purchase.unfilled_shares()
  }

  holdings.values().sorted_by(holding => (holding.portfolio[..], holding.symbol[..]))
}

// Once every order is finished, the statement's rows add up to what the broker filled and charged.
pub proof fn rows_match_the_broker(desk: Desk) {
  require desk.is_idle()
  claim holdings_of(desk.finished).sum(holding => holding.shares) == desk.broker_shares
  claim holdings_of(desk.finished).sum(holding => holding.cost.units) == desk.broker_cost.units
  claim holdings_of(desk.finished).sum(holding => holding.fee.units) == desk.broker_fees.units
}

fn total_of(holdings: [Holding]) -> Holding {
  proved require every row in holdings {
    row.shares >= 0 and row.cost >= 0 and row.fee >= 0 and row.unfilled >= 0
  }

  proved require holdings.sum(row => row.shares + row.unfilled) <= Int.max_value()
  proved require holdings.sum(row => row.cost.units) <= Int.max_value()
  proved require holdings.sum(row => row.fee.units) <= Int.max_value()
  claim result.shares == holdings.sum(row => row.shares)
  claim result.cost.units == holdings.sum(row => row.cost.units)
  claim result.fee.units == holdings.sum(row => row.fee.units)
  claim result.unfilled == holdings.sum(row => row.unfilled)

  proof sum_le(holdings, row => row.shares, row => row.shares + row.unfilled)
  proof sum_le(holdings, row => row.unfilled, row => row.shares + row.unfilled)
  Holding {
    portfolio: "all portfolios",
    symbol: "",
    shares: holdings.sum(holding => holding.shares),
    cost: holdings.sum(holding => holding.cost),
    fee: holdings.sum(holding => holding.fee),
    unfilled: holdings.sum(holding => holding.unfilled),
  }
}

// The last row comes from the broker's own reports, for a reader to compare with the total.
pub fn format(desk: Desk) -> Text {
  proof totals_fit(desk)
  proof orders.results_are_within_their_worth(desk.finished)
  var holdings = holdings_of(desk.finished)
  holdings.push(total_of(holdings))

  var rows: List<List<Text>> = [["PORTFOLIO", "SYMBOL", "SHARES", "COST", "FEE", "UNFILLED"]]
  for Holding { portfolio, symbol, shares, cost, fee, unfilled } in holdings {
    rows.push([portfolio, symbol, "{shares}", "{cost}", "{fee}", "{unfilled}"])
  }

  rows.push([
    "broker filled",
    "",
    "{desk.broker_shares}",
    "{desk.broker_cost}",
    "{desk.broker_fees}",
  ])
  unicode.format_table(rows, [:left, :left, :right, :right, :right, :right])
}
