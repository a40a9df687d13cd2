// Finding the order that a cancellation or a new limit names.
part of desk

// The position of the order's block, and its place in that.
fn Desk.find_sent(self, order_id: Str) -> (Int, Int)? {
  claim (result is not none) == (@sent_count(order_id) > 0)
  claim if result is some((at, place)) {
    0 <= at < @blocks.size
      and 0 <= place < @blocks[at].members.size
      and @blocks[at].members[place].order.id == order_id
      and every other, block in @blocks {
        other == at or count_with_id(block.members, order_id) == 0
      }
  }

  proof is_in_one_place(self, order_id)
  proof sent_count_is_exact(@blocks, order_id)
  symbol = try @listings.get(order_id)?.symbol
  for at, block in @blocks {
    invariant every earlier in @blocks[..at] { count_with_id(earlier.members, order_id) == 0 }

    if block.ticket.stock.symbol == symbol and find_order(block.members, order_id) is some(place) {
      return (at, place)
    }
  }

  none
}

// The position of the order's batch, and its place in that.
fn Desk.find_waiting(self, order_id: Str) -> (Int, Int)? {
  claim (result is not none) == (@waiting_count(order_id) > 0)
  claim if result is some((at, place)) {
    0 <= at < @batches.size
      and 0 <= place < @batches[at].members.size
      and @batches[at].members[place].order.id == order_id
  }

  proof is_in_one_place(self, order_id)
  proof waiting_count_is_exact(@batches, order_id)
  symbol = try @listings.get(order_id)?.symbol
  for at, batch in @batches {
    invariant every earlier in @batches[..at] { count_with_id(earlier.members, order_id) == 0 }

    if batch.stock.symbol == symbol and find_order(batch.members, order_id) is some(place) {
      return (at, place)
    }
  }

  none
}

fn find_order(members: [Holding], order_id: Str) -> Int? {
  members.find_where(member => member.order.id == order_id)
}
