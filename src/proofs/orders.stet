// Why no count of shares or cents is more than its orders are worth at their limits.
part of orders

pub proof fn is_within_its_worth(purchase: Purchase) {
  claim 0 <= shares_of(purchase) <= ordered_shares(purchase.order) <= worth_of(purchase.order)
  claim 0 <= purchase.cost.units <= worth_of(purchase.order)
  claim 0 <= purchase.fee.units <= worth_of(purchase.order)
}

pub proof fn are_within_their_worth(purchases: [Purchase]) {
  claim 0 <= shares_in(purchases) <= worth_in(purchases)
  claim 0 <= cents_in(purchases) <= worth_in(purchases)
  claim 0 <= fees_in(purchases) <= worth_in(purchases)

  if purchases.size > 0 { are_within_their_worth(purchases[..purchases.size - 1]) }
}

pub proof fn results_are_within_their_worth(finished: [Finished]) {
  spec worth = finished.sum(done => worth_of(done.purchase.order))
  spec ordered = finished.sum(done => ordered_shares(done.purchase.order))
  claim 0 <= finished.sum(done => shares_of(done.purchase)) <= ordered <= worth
  claim 0 <= finished.sum(done => done.purchase.cost.units) <= worth
  claim 0 <= finished.sum(done => done.purchase.fee.units) <= worth

  if finished.size > 0 {
    results_are_within_their_worth(finished[..finished.size - 1])
  }
}

pub proof fn completed_are_among_them(purchases: [Purchase]) {
  claim 0 <= completed_in(purchases) <= lots_in(purchases)

  if purchases.size > 0 { completed_are_among_them(purchases[..purchases.size - 1]) }
}
