// The terms that the desk's claims use. None of this runs.
part of desk

// How many times the desk holds this order. Only submitting it changes that, so none is ever lost
// or doubled.
spec fn Desk.copies(self, order: Order) -> Int {
  @batches.sum(batch => copies_in(batch.members, order))
    + @blocks.sum(block => copies_in(block.members, order))
    + @finished.count(done => done.holding.order == order)
}

// The same, for an order with just these shares, this cost and this fee.
spec fn Desk.exact_copies(self, holding: Holding) -> Int {
  @batches.sum(batch => batch.members.count(member => member == holding))
    + @blocks.sum(block => block.members.count(member => member == holding))
    + @finished.count(done => done.holding == holding)
}

spec fn Desk.waiting_count(self, id: Str) -> Int {
  @batches.sum(batch => count_with_id(batch.members, id))
}

spec fn Desk.sent_count(self, id: Str) -> Int {
  @blocks.sum(block => count_with_id(block.members, id))
}

spec fn Desk.finished_count(self, id: Str) -> Int {
  @finished.count(done => done.holding.order.id == id)
}

// It's 1 if the order is still open, and was first sent in that block. Only `every method` claims
// use it, so check would call it unused if it were private.
internal spec fn Desk.first_sent_count(self, first_id: BlockId, id: Str) -> Int {
  @batches.sum(batch => if batch.history?.first_id == first_id {
    count_with_id(batch.members, id)
  } else {
    0
  })
    + @blocks.sum(block => if block.ticket.first_id == first_id {
      count_with_id(block.members, id)
    } else {
      0
    })
}

spec fn Desk.has_spot(self, spot: Spot) -> Bool {
  match spot {
    :waiting(at, place) => 0 <= at < @batches.size and 0 <= place < @batches[at].members.size
    :sent(at, place) => 0 <= at < @blocks.size and 0 <= place < @blocks[at].members.size
  }
}

spec fn are_listed(members: [Holding], listings: Map<Text, Listing>) -> Bool {
  every member in members {
    listings.get(member.order.id)?.symbol == member.order.stock.symbol
  }
}

// `kept` and `ended` together hold just what the groups did, by each total in the desk's claims.
spec fn are_regrouped(groups: [[Holding]], kept: [Holding], ended: [Finished]) -> Bool {
  groups.sum(group => shares_in(group))
      == shares_in(kept) + ended.sum(done => shares_of(done.holding))
    and groups.sum(group => cents_in(group))
      == cents_in(kept) + ended.sum(done => done.holding.cost.units)
    and groups.sum(group => fees_in(group))
      == fees_in(kept) + ended.sum(done => done.holding.fee.units)
    and groups.sum(group => worth_in(group))
      == worth_in(kept) + ended.sum(done => worth_of(done.holding.order))
    and (every order: Order {
      groups.sum(group => copies_in(group, order))
        == copies_in(kept, order) + ended.count(done => done.holding.order == order)
    })
    and (every id: Text {
      groups.sum(group => count_with_id(group, id))
        == count_with_id(kept, id) + ended.count(done => done.holding.order.id == id)
    })
    and every one: Holding {
      groups.sum(group => group.count(member => member == one))
        == kept.count(member => member == one) + ended.count(done => done.holding == one)
    }
}

spec fn members_of(batches: [Batch]) -> [[Holding]] { batches.map(batch => batch.members[..]) }

// It holds just what it did before, except that this order has that limit.
spec fn Desk.has_changed_limit(self, before: Desk, was: Holding, limit: Price) -> Bool {
  every one: Holding {
    is_new = one.order.limit == limit and is_same_but_for_limit(one, was)
    @exact_copies(one) == before.exact_copies(one) - Int(one == was) + Int(is_new)
  }
}

spec fn Desk.can_count(self, order: Order, limit: Price) -> Bool {
  @total_worth - worth_of(order) + worth_at(order, limit) <= Int.max_value()
}

spec fn is_high_enough(limit: Price, batch: Batch) -> Bool {
  if batch.history is some(history) { limit >= history.limit } else { true }
}

spec fn have_same_terms(before: [Block], after: [Block]) -> Bool {
  after.size == before.size and every at, block in after {
    block.ticket == before[at].ticket and block.history == before[at].history
  }
}

spec fn came_from(holding: Holding, block: Block) -> Bool {
  any member in block.members {
    member.order == holding.order and member.filled_lots == holding.filled_lots
  } and has_dearest_of(holding, block.members)
}

// Each of a closed block's members has either ended, for its true reason, or goes on because the
// block was canceled for somebody else.
spec fn is_sorted_out(
  members: [Holding],
  canceling: Set<Text>,
  ending: Ending,
  ended: [Finished],
  survivors: [Holding],
) -> Bool {
  are_regrouped([members], survivors, ended)
    and lots_in(survivors) <= lots_in(members) - completed_in(members)
    and (every one in survivors { ending is :canceled and not canceling.has(one.order.id) })
    and (every one in survivors { members.has(one) and one.filled_lots < one.order.lots })
    and (every done in ended { members.has(done.holding) and is_truthful(done, canceling) })
    and if ending is :canceled {
      every done in ended { may_end_early(done.holding, canceling) }
    }
}

spec fn may_end_early(holding: Holding, canceling: Set<Text>) -> Bool {
  holding.filled_lots == holding.order.lots or canceling.has(holding.order.id)
}

spec fn is_truthful(done: Finished, canceling: Set<Text>) -> Bool {
  is_filled = done.holding.filled_lots == done.holding.order.lots
  (done.outcome is :filled) == is_filled
    and (done.outcome is :canceled) == (not is_filled and canceling.has(done.holding.order.id))
}
