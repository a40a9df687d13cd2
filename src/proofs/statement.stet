// Why no row's figures overflow.
part of statement

proof fn row_is_within_the_totals(finished: [Finished], portfolio: Str, symbol: Str) {
  spec worth = finished.sum(done => worth_of(done.holding.order))
  claim cents_for(finished, portfolio, symbol) <= worth
  claim fees_for(finished, portfolio, symbol) <= worth
  claim ordered_for(finished, portfolio, symbol) <= worth

  if finished.size > 0 {
    row_is_within_the_totals(finished[..finished.size - 1], portfolio, symbol)
  }
}
