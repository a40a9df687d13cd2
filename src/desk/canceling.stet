// Canceling one order, or all of them.
part of desk

pub type Cancellation = withdrawn | ask_broker(BlockId) | too_late

// An order that has been sent stays in its block, and shares in its fills, until the block closes.
// If a portfolio is named, the order has to be its own.
pub fn Desk.cancel(edit self, order_id: Str, portfolio: Str? = none) -> Cancellation {
  claim @blocks == old @blocks

  // It's refused just for an unknown id or the wrong portfolio, and then nothing changes.
  claim if not (old @listings).has(order_id) { fails }
  claim every order: Order {
    if order.id == order_id and (old self).copies(order) > 0 {
      fails == (portfolio is some(named) and named != order.portfolio)
    }
  }

  claim if portfolio is none and (old @listings).has(order_id) { succeeds }
  claim if fails { identical(self, old self) }

  // An order that hasn't been sent ends at once.
  claim if succeeds and (old self).waiting_count(order_id) > 0 {
    result is :withdrawn
      and @finished.last() is some(done)
      and done.holding.order.id == order_id
      and done.outcome is :canceled
  }

  // One that has been sent is marked, and the caller learns which block to cancel.
  claim every block in @blocks {
    if succeeds and count_with_id(block.members, order_id) > 0 {
      result == :ask_broker(block.ticket.id) and @canceling.has(order_id)
    }
  }

  claim if succeeds and (old self).finished_count(order_id) > 0 {
    result is :too_late and identical(self, old self)
  }

  // It touches nobody else's order.
  claim every done in @finished[(old @finished).size..] { done.holding.order.id == order_id }
  claim every id in @canceling { id == order_id or (old @canceling).has(id) }
  claim every one: Order { @copies(one) == (old self).copies(one) }

  proof is_in_one_place(self, order_id)
  proof sent_count_is_exact(@blocks, order_id)
  proof waiting_count_is_exact(@batches, order_id)
  spot = @locate(order_id, portfolio) else return :too_late
  match spot {
    :sent(at, _) => {
      @canceling.add(order_id)
      :ask_broker(@blocks[at].ticket.id)
    }
    :waiting(at, place) => {
      @finished.push(Finished { holding: @batches[at].members.remove(place), outcome: :canceled })
      if @batches[at].members.is_empty() { _ = @batches.remove(at) }
      :withdrawn
    }
  }
}

// Cancels every open order, with no search for each. The caller has to ask the broker to cancel all
// the blocks.
pub fn Desk.cancel_all(edit self) {
  claim @blocks == old @blocks and @batches.is_empty()
  claim every block in @blocks {
    every member in block.members { @canceling.has(member.order.id) }
  }

  claim every done in @finished[(old @finished).size..] { done.outcome is :canceled }
  claim every one: Order { @copies(one) == (old self).copies(one) }

  add_ids(edit @canceling, @blocks)
  @finished.append(withdraw_all(@batches))
  @batches = []
}

fn add_ids(edit ids: Set<Text>, blocks: [Block]) {
  claim every id: Text {
    ids.has(id) == ((old ids).has(id) or blocks.sum(block => count_with_id(block.members, id)) > 0)
  }

  claim every block in blocks {
    every member in block.members { ids.has(member.order.id) }
  }

  for block in blocks {
    for member in block.members { ids.add(member.order.id) }
  }
}

fn withdraw_all(batches: [Batch]) -> List<Finished> {
  claim are_regrouped(members_of(batches), [], result)
  claim every done in result { done.outcome is :canceled }

  var ended = List<Finished>()
  for at, batch in batches {
    invariant are_regrouped(members_of(batches[..at]), [], ended)

    ended.append(batch.members.map(holding => Finished { holding, outcome: :canceled }))
  }

  ended
}
