// The closing statement: each portfolio's shares, cost, fee and unfilled remainder, by symbol.
part proofs/statement

import unicode
import ./desk { Desk, totals_fit }
import ./orders { Finished, Sgd, ordered_shares, shares_of, worth_of }

data Row {
  portfolio: Text,
  symbol: Text,
  shares: Int = 0,
  cost: Sgd = 0,
  fee: Sgd = 0,
  unfilled: Int = 0,
}

spec fn is_for(done: Finished, portfolio: Str, symbol: Str) -> Bool {
  done.holding.order.portfolio == portfolio and done.holding.order.stock.symbol == symbol
}

spec fn shares_for(finished: [Finished], portfolio: Str, symbol: Str) -> Int {
  finished.sum(done => if is_for(done, portfolio, symbol) { shares_of(done.holding) } else { 0 })
}

spec fn cents_for(finished: [Finished], portfolio: Str, symbol: Str) -> Int {
  finished.sum(done => if is_for(done, portfolio, symbol) { done.holding.cost.units } else { 0 })
}

spec fn fees_for(finished: [Finished], portfolio: Str, symbol: Str) -> Int {
  finished.sum(done => if is_for(done, portfolio, symbol) { done.holding.fee.units } else { 0 })
}

spec fn ordered_for(finished: [Finished], portfolio: Str, symbol: Str) -> Int {
  finished.sum(done => if is_for(done, portfolio, symbol) {
    ordered_shares(done.holding.order)
  } else {
    0
  })
}

// The row has just what its own portfolio bought of its symbol, and the rest of what that ordered.
spec fn is_right(row: Row, finished: [Finished]) -> Bool {
  row.shares == shares_for(finished, row.portfolio, row.symbol)
    and row.cost.units == cents_for(finished, row.portfolio, row.symbol)
    and row.fee.units == fees_for(finished, row.portfolio, row.symbol)
    and row.shares + row.unfilled == ordered_for(finished, row.portfolio, row.symbol)
}

// Sorted by portfolio, and then by symbol.
fn rows_of(finished: [Finished]) -> List<Row> {
  proved require finished.sum(done => worth_of(done.holding.order)) <= Int.max_value()
  claim every row in result {
    row.shares >= 0 and row.cost >= 0 and row.fee >= 0 and row.unfilled >= 0
  }

  // Every share and cent of the finished orders is in some row.
  claim result.sum(row => row.shares) == finished.sum(done => shares_of(done.holding))
  claim result.sum(row => row.cost.units) == finished.sum(done => done.holding.cost.units)
  claim result.sum(row => row.fee.units) == finished.sum(done => done.holding.fee.units)
  claim result.sum(row => row.shares + row.unfilled)
    == finished.sum(done => ordered_shares(done.holding.order))

  // Each portfolio has one row for each symbol that it ordered, and there are no others.
  claim every row in result { is_right(row, finished) }
  claim every done in finished {
    result.count(row => is_for(done, row.portfolio, row.symbol)) == 1
  }

  claim every row in result {
    any done in finished { is_for(done, row.portfolio, row.symbol) }
  }

  var rows = Map<(Text, Text), Row>()
  for at, Finished { holding, .. } in finished {
    invariant rows.values().sum(row => row.shares)
      == finished[..at].sum(done => shares_of(done.holding))
    invariant rows.values().sum(row => row.cost.units)
      == finished[..at].sum(done => done.holding.cost.units)
    invariant rows.values().sum(row => row.fee.units)
      == finished[..at].sum(done => done.holding.fee.units)
    invariant rows.values().sum(row => row.shares + row.unfilled)
      == finished[..at].sum(done => ordered_shares(done.holding.order))
    invariant every _, row in rows {
      row.shares >= 0 and row.cost >= 0 and row.fee >= 0 and row.unfilled >= 0
    }

    invariant every key, row in rows {
      key == (row.portfolio, row.symbol) and is_right(row, finished[..at])
    }

    invariant every _, row in rows {
      any done in finished[..at] { is_for(done, row.portfolio, row.symbol) }
    }

    invariant every done in finished[..at] {
      rows.has((done.holding.order.portfolio, done.holding.order.stock.symbol))
    }

    invariant every key: (Text, Text) {
      rows.values().count(row => row.portfolio == key.0 and row.symbol == key.1)
        == if rows.has(key) { 1 } else { 0 }
    }

    invariant every key: (Text, Text) {
      rows.has(key)
        or (shares_for(finished[..at], key.0, key.1) == 0
          and cents_for(finished[..at], key.0, key.1) == 0
          and fees_for(finished[..at], key.0, key.1) == 0
          and ordered_for(finished[..at], key.0, key.1) == 0)
    }

    proof orders.is_within_its_worth(holding)
    proof orders.results_are_within_their_worth(finished[..at + 1])
    proof orders.results_are_within_their_worth(finished[at + 1..])
    portfolio = holding.order.portfolio
    symbol = holding.order.stock.symbol
    edit row = rows.get_or_insert((portfolio, symbol), Row { portfolio, symbol })
    proof row_is_within_the_totals(finished[..at], portfolio, symbol)
    prove is_right(row, finished[..at]) and row.shares >= 0
    prove row.cost.units + holding.cost.units <= Int.max_value()
    prove row.fee.units + holding.fee.units <= Int.max_value()
    prove row.shares + row.unfilled + ordered_shares(holding.order) <= Int.max_value()
    row.shares += holding.filled_shares()
    row.cost += holding.cost
    row.fee += holding.fee
    row.unfilled += holding.unfilled_shares()
  }

  rows.values().sorted_by(row => (row.portfolio[..], row.symbol[..]))
}

// Once every order is finished, the statement's rows add up to what the broker filled and charged.
pub proof fn rows_match_the_broker(desk: Desk) {
  require desk.is_idle()
  claim rows_of(desk.finished).sum(row => row.shares) == desk.broker_shares
  claim rows_of(desk.finished).sum(row => row.cost.units) == desk.broker_cost.units
  claim rows_of(desk.finished).sum(row => row.fee.units) == desk.broker_fees.units
}

fn total_of(rows: [Row]) -> Row {
  proved require every row in rows {
    row.shares >= 0 and row.cost >= 0 and row.fee >= 0 and row.unfilled >= 0
  }

  proved require rows.sum(row => row.shares + row.unfilled) <= Int.max_value()
  proved require rows.sum(row => row.cost.units) <= Int.max_value()
  proved require rows.sum(row => row.fee.units) <= Int.max_value()
  claim result.shares == rows.sum(row => row.shares)
  claim result.cost.units == rows.sum(row => row.cost.units)
  claim result.fee.units == rows.sum(row => row.fee.units)
  claim result.unfilled == rows.sum(row => row.unfilled)

  proof sum_le(rows, row => row.shares, row => row.shares + row.unfilled)
  proof sum_le(rows, row => row.unfilled, row => row.shares + row.unfilled)
  Row {
    portfolio: "all portfolios",
    symbol: "",
    shares: rows.sum(row => row.shares),
    cost: rows.sum(row => row.cost),
    fee: rows.sum(row => row.fee),
    unfilled: rows.sum(row => row.unfilled),
  }
}

// The last row comes from the broker's own reports, for a reader to compare with the total.
pub fn format(desk: Desk) -> Text {
  proof totals_fit(desk)
  proof orders.results_are_within_their_worth(desk.finished)
  var rows = rows_of(desk.finished)
  rows.push(total_of(rows))

  var cells: List<List<Text>> = [["PORTFOLIO", "SYMBOL", "SHARES", "COST", "FEE", "UNFILLED"]]
  for Row { portfolio, symbol, shares, cost, fee, unfilled } in rows {
    cells.push([portfolio, symbol, "{shares}", "{cost}", "{fee}", "{unfilled}"])
  }

  cells.push([
    "broker filled",
    "",
    "{desk.broker_shares}",
    "{desk.broker_cost}",
    "{desk.broker_fees}",
  ])
  unicode.format_table(cells, [:left, :left, :right, :right, :right, :right])
}
