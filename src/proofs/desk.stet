// What the desk's counts of an id say about its batches and blocks, and why its totals fit.
part of desk

proof fn waiting_count_is_exact(batches: [Batch], id: Str) {
  spec total = batches.sum(batch => count_with_id(batch.members, id))
  claim total >= 0
  claim every batch in batches { 0 <= count_with_id(batch.members, id) <= total }
  claim total == 0 or any batch in batches { count_with_id(batch.members, id) > 0 }
  claim every second in 0..batches.size {
    every first in 0..second {
      count_with_id(batches[first].members, id) + count_with_id(batches[second].members, id)
        <= total
    }
  }

  if batches.size > 0 { waiting_count_is_exact(batches[..batches.size - 1], id) }
}

proof fn sent_count_is_exact(blocks: [Block], id: Str) {
  spec total = blocks.sum(block => count_with_id(block.members, id))
  claim total >= 0
  claim every block in blocks { 0 <= count_with_id(block.members, id) <= total }
  claim total == 0 or any block in blocks { count_with_id(block.members, id) > 0 }
  claim every second in 0..blocks.size {
    every first in 0..second {
      count_with_id(blocks[first].members, id) + count_with_id(blocks[second].members, id) <= total
    }
  }

  if blocks.size > 0 { sent_count_is_exact(blocks[..blocks.size - 1], id) }
}

proof fn is_in_one_place(desk: Desk, id: Str) {
  claim desk.waiting_count(id) >= 0 and desk.sent_count(id) >= 0 and desk.finished_count(id) >= 0
  claim desk.waiting_count(id) + desk.sent_count(id) + desk.finished_count(id)
    == if desk.listings.has(id) { 1 } else { 0 }
}

proof fn id_count_is_exact(members: [Holding], id: Str) {
  claim every second in 0..members.size {
    every first in 0..second {
      members[first].order.id != id
        or members[second].order.id != id
        or count_with_id(members, id) > 1
    }
  }

  if members.size > 0 { id_count_is_exact(members[..members.size - 1], id) }
}

// No order but the one in this place has its id.
proof fn waiting_order_is_the_only_one(desk: Desk, at: Int, place: Int, id: Str) {
  require 0 <= at < desk.batches.size, 0 <= place < desk.batches[at].members.size
  require desk.batches[at].members[place].order.id == id
  claim every block in desk.blocks {
    every member in block.members { member.order.id != id }
  }

  claim every other, batch in desk.batches {
    every spot, member in batch.members { member.order.id != id or (other == at and spot == place) }
  }

  is_in_one_place(desk, id)
  waiting_count_is_exact(desk.batches, id)
  sent_count_is_exact(desk.blocks, id)
  prove count_with_id(desk.batches[at].members, id) == 1
}

proof fn sent_order_is_the_only_one(desk: Desk, at: Int, place: Int, id: Str) {
  require 0 <= at < desk.blocks.size, 0 <= place < desk.blocks[at].members.size
  require desk.blocks[at].members[place].order.id == id
  claim every batch in desk.batches {
    every member in batch.members { member.order.id != id }
  }

  claim every other, block in desk.blocks {
    every spot, member in block.members { member.order.id != id or (other == at and spot == place) }
  }

  is_in_one_place(desk, id)
  waiting_count_is_exact(desk.batches, id)
  sent_count_is_exact(desk.blocks, id)
  id_count_is_exact(desk.blocks[at].members, id)
  prove count_with_id(desk.blocks[at].members, id) == 1
}

proof fn batches_are_within_their_worth(batches: [Batch]) {
  spec worth = batches.sum(batch => worth_in(batch.members))
  claim 0 <= batches.sum(batch => shares_in(batch.members)) <= worth
  claim 0 <= batches.sum(batch => cents_in(batch.members)) <= worth
  claim 0 <= batches.sum(batch => fees_in(batch.members)) <= worth
  claim every batch in batches { worth_in(batch.members) <= worth }

  if batches.size > 0 {
    orders.are_within_their_worth(batches[batches.size - 1].members)
    batches_are_within_their_worth(batches[..batches.size - 1])
  }
}

proof fn blocks_are_within_their_worth(blocks: [Block]) {
  spec worth = blocks.sum(block => worth_in(block.members))
  claim 0 <= blocks.sum(block => shares_in(block.members)) <= worth
  claim 0 <= blocks.sum(block => cents_in(block.members)) <= worth
  claim 0 <= blocks.sum(block => fees_in(block.members)) <= worth
  claim every block in blocks { worth_in(block.members) <= worth }

  if blocks.size > 0 {
    orders.are_within_their_worth(blocks[blocks.size - 1].members)
    blocks_are_within_their_worth(blocks[..blocks.size - 1])
  }
}

pub proof fn totals_fit(desk: Desk) {
  claim desk.broker_shares >= 0 and desk.broker_cost >= 0 and desk.total_worth >= 0
  claim every batch in desk.batches { worth_in(batch.members) <= Int.max_value() }
  claim every block in desk.blocks { worth_in(block.members) <= Int.max_value() }
  claim desk.finished.sum(done => worth_of(done.holding.order)) <= Int.max_value()

  batches_are_within_their_worth(desk.batches)
  blocks_are_within_their_worth(desk.blocks)
  orders.results_are_within_their_worth(desk.finished)
}

proof fn order_is_counted(desk: Desk, spot: Spot) {
  require desk.has_spot(spot)

  spec order = desk.holding_at(spot).order
  claim worth_of(order) <= desk.total_worth and desk.copies(order) > 0
  claim desk.listings.get(order.id)?.portfolio == order.portfolio

  batches_are_within_their_worth(desk.batches)
  blocks_are_within_their_worth(desk.blocks)
  orders.results_are_within_their_worth(desk.finished)
  if spot is :sent(at, _) { prove copies_in(desk.blocks[at].members, order) > 0 }
}

// What the desk needs to know of a block's members, once they've been priced and sorted out.
proof fn closing_is_accounted_for(
  desk: Desk,
  at: Int,
  ending: Ending,
  charge: Sgd,
  members: [Holding],
  totals: Pricing,
  ended: [Finished],
  survivors: [Holding],
) {
  require 0 <= at < desk.blocks.size

  spec closed = desk.blocks[at]

  require block.have_same_shares(closed.members, members)
  require is_total_of(totals, closed.members, charge), is_total_of(totals, members, 0)
  require every member in members {
    is_priced(member, totals) and has_dearest_of(member, closed.members)
  }

  require is_sorted_out(members, desk.canceling, ending, ended, survivors)

  claim totals.cost >= 0 and 0 <= desk.broker_fees.units + charge.units <= Int.max_value()
  claim every done in ended {
    came_from(done.holding, closed) and is_priced(done.holding, totals)
  }

  claim every one in survivors { came_from(one, closed) and is_priced(one, totals) }
  claim every member in closed.members {
    if desk.canceling.has(member.order.id) or ending is not :canceled {
      desk.finished_count(member.order.id) == 0
        and ended.count(done => done.holding.order.id == member.order.id) == 1
    }
  } by {
    is_in_one_place(desk, member.order.id)
    sent_count_is_exact(desk.blocks, member.order.id)
    prove count_with_id(closed.members, member.order.id) == 1
    prove count_with_id(survivors, member.order.id) == 0
  }

  prove every member in members { came_from(member, closed) }
  totals_are_the_same(closed.members, members)
  batches_are_within_their_worth(desk.batches)
  blocks_are_within_their_worth(desk.blocks.without(at))
  orders.results_are_within_their_worth(desk.finished)
  orders.are_within_their_worth(members)
}
