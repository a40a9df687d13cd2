// Why no count of shares or cents is more than its orders are worth at their limits.
part of orders

pub proof fn is_within_its_worth(holding: Holding) {
  claim 0 <= shares_of(holding) <= ordered_shares(holding.order) <= worth_of(holding.order)
  claim 0 <= holding.cost.units <= worth_of(holding.order)
  claim 0 <= holding.fee.units <= worth_of(holding.order)
}

pub proof fn are_within_their_worth(holdings: [Holding]) {
  claim 0 <= shares_in(holdings) <= worth_in(holdings)
  claim 0 <= cents_in(holdings) <= worth_in(holdings)
  claim 0 <= fees_in(holdings) <= worth_in(holdings)

  if holdings.size > 0 { are_within_their_worth(holdings[..holdings.size - 1]) }
}

pub proof fn results_are_within_their_worth(finished: [Finished]) {
  spec worth = finished.sum(done => worth_of(done.holding.order))
  spec ordered = finished.sum(done => ordered_shares(done.holding.order))
  claim 0 <= finished.sum(done => shares_of(done.holding)) <= ordered <= worth
  claim 0 <= finished.sum(done => done.holding.cost.units) <= worth
  claim 0 <= finished.sum(done => done.holding.fee.units) <= worth

  if finished.size > 0 {
    results_are_within_their_worth(finished[..finished.size - 1])
  }
}

pub proof fn completed_are_among_them(holdings: [Holding]) {
  claim 0 <= completed_in(holdings) <= lots_in(holdings)

  if holdings.size > 0 { completed_are_among_them(holdings[..holdings.size - 1]) }
}
