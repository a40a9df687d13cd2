// How orders are gathered into batches, and sent as blocks.
part of desk

pub data Sent { ticket: Ticket, order_ids: List<Text> }

pub fn Desk.submit(edit self, take order: Order, now: Duration) {
  // Any order with a new id is accepted, if the run's orders can still be counted.
  claim succeeds
    == (not (old @listings).has((old order).id)
      and old @total_worth + worth_of(old order) <= Int.max_value())
  claim if succeeds { worth_of(old order) <= Int.max_value() } else { identical(self, old self) }

  // A block that has been sent never takes in a new order.
  claim @blocks == old @blocks
  claim every one: Order {
    @copies(one) == (old self).copies(one) + if succeeds and one == old order { 1 } else { 0 }
  }

  // It starts with nothing bought, and changes nobody else's shares, cost or fee.
  claim every one: Holding {
    is_new = succeeds
      and one.order == old order
      and one.filled_lots == 0
      and one.cost == 0
      and one.fee == 0
    @exact_copies(one) == (old self).exact_copies(one) + if is_new { 1 } else { 0 }
  }

  proof totals_fit(self)
  if @listings.has(order.id) { fail Refusal.duplicate_id }
  @total_worth = orders.plus_worth(@total_worth, order) else fail Refusal.too_large
  @listings[order.id] = Listing { symbol: order.stock.symbol, portfolio: order.portfolio }
  gather(edit @batches, Holding.new(order), @policy, now)
}

// Adds the order to the oldest batch that suits it, or starts a new one.
inline fn gather(edit batches: List<Batch>, take holding: Holding, policy: Policy, now: Duration) {
  if batches.find_where(batch => batch.is_compatible(holding.order, policy.band)) is some(at) {
    batches[at].members.push(holding)
  } else {
    due = now + policy.gather_time
    batches.push(Batch { stock: holding.order.stock, due, members: [holding] })
  }
}

// When the next block can be sent. It's none if nothing is waiting, or if the broker has no room.
pub fn Desk.next_due(self) -> Duration? {
  if @blocks.size < @policy.max_blocks { @batches.first()?.due } else { none }
}

// Turns the next batch into a block, if it can be sent now.
pub fn Desk.send_next(edit self, now: Duration) -> Sent? {
  // It goes if it's due and the broker has room, with all of its orders.
  claim (result is not none)
    == ((old @blocks).size < @policy.max_blocks
      and (old @batches).first() is some(next)
      and next.due <= now)
  claim if result is some(sent) {
    @blocks.size == (old @blocks).size + 1
      and sent.ticket == @blocks[@blocks.size - 1].ticket
      and sent.ticket.first_id == ((old @batches)[0].history?.first_id else sent.ticket.id)
      and @blocks[@blocks.size - 1].history == (old @batches)[0].history
      and (old @batches)[0].members == @blocks[@blocks.size - 1].members
      and @blocks[@blocks.size - 1].unfilled_lots() == sent.ticket.lots
  } else {
    identical(self, old self)
  }

  claim if result is some(sent) {
    sent.ticket.lots * sent.ticket.stock.lot_size <= Int.max_value()
  }

  // It goes at the lowest of the limits that its orders have now.
  claim if result is some(sent) {
    members = @blocks[@blocks.size - 1].members
    (any member in members { member.order.limit == sent.ticket.limit })
      and every member in members { member.order.limit >= sent.ticket.limit }
  }

  // That's never below the limit of the trade's block before it.
  claim if result is some(sent) and (old @batches)[0].history is some(history) {
    sent.ticket.limit >= history.limit
  }

  // No order is sent once it's canceled or finished.
  claim if result is not none {
    every member in @blocks[@blocks.size - 1].members {
      not @canceling.has(member.order.id) and @finished_count(member.order.id) == 0
    }
  }

  claim (old @blocks).is_prefix_of(@blocks)
  claim every block in @blocks[(old @blocks).size..] { Int(block.ticket.id) > old @last_block_id }
  claim every one: Order { @copies(one) == (old self).copies(one) }

  due = try @next_due()
  if due > now { return none }

  prove every member in @batches[0].members {
    not @canceling.has(member.order.id) and @finished_count(member.order.id) == 0
  } by {
    is_in_one_place(self, member.order.id)
    waiting_count_is_exact(@batches, member.order.id)
    prove count_with_id(@batches[0].members, member.order.id) > 0
  }

  proof totals_fit(self)
  batch = @batches.remove(0)
  @last_block_id += 1
  id = BlockId(@last_block_id)
  block = Block.new(id, batch.stock, batch.members, batch.history)
  sent = Sent { ticket: block.ticket, order_ids: ids_of(block.members) }
  @blocks.push(block)
  sent
}

fn ids_of(members: [Holding]) -> List<Text> { members.map(member => member.order.id) }
