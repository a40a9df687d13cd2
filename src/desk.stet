// The dealing desk: every order of the run, from its arrival to its end. It uses no ports, so the
// worker tells it the time and carries its answers to the broker.
//
// An order is in exactly one place, and moves from a batch to a block to the finished list. The
// broker can only cancel a whole block, so the orders that are still wanted then move back to a
// batch.
part proofs/desk

import ./batch { Band, Batch }
import ./block {
  Allocation, Block, BlockId, Ending, Fill, Ticket, can_form_block, completed_before,
  has_dearest_of, has_paid_as_allocated, is_divided_fairly, may_be_charged, totals_are_the_same,
  would_go_out_higher,
}
import ./orders {
  Count, Finished, Holding, Order, Outcome, Price, Sgd, cents_in, completed_in, copies_in,
  count_with_id, fees_in, is_same_but_for_limit, is_within, lots_in, shares_in, shares_of, worth_at,
  worth_in, worth_of,
}
import ./pricing { Pricing, is_priced, is_total_of }

pub data Policy { gather_time: Duration, band: Band, max_blocks: Count }

pub table Refusal | message: Str {
  duplicate_id    | "an earlier order has that id"
  too_large       | "the run's orders would be worth too much to count in cents"
  unknown_id      | "no order has that id"
  wrong_portfolio | "that order belongs to another portfolio"
  below_block     | "that's below the limit of the order's block, which the broker may still fill"
  below_last      | "that's below the limit of the block that the order was last sent in"
}

pub type Cancellation = withdrawn | ask_broker(BlockId) | too_late

// With `ask_broker` the limit has changed too, and that block has to be canceled.
pub type LimitChange = changed | ask_broker(BlockId) | too_late | being_canceled

// The broker named a block that it doesn't have.
pub data UnknownBlock {}

// A charge that's negative, or more than the block could have spent.
pub data BadCharge {}

pub data Sent { ticket: Ticket, order_ids: List<Text> }

// What's needed to find an order by its id, and to say whose it is.
data Listing { symbol: Text, portfolio: Text }

pub type Desk {
  pub readonly policy: Policy,
  // They wait here in the order that they'll be sent.
  pub readonly batches: List<Batch> = [],
  pub readonly blocks: List<Block> = [],
  pub readonly finished: List<Finished> = [],
  // What the broker has reported, added up before any of it is divided.
  pub readonly broker_shares: Int = 0,
  pub readonly broker_cost: Sgd = 0,
  pub readonly broker_fees: Sgd = 0,
  // The ids of orders that were canceled while they were at the broker.
  pub readonly canceling: Set<Text> = Set(),
  // Each accepted order, by its id.
  listings: Map<Text, Listing> = Map(),
  last_block_id: Size = 0,
  // The worth of every accepted order, finished or not.
  total_worth: Int = 0,
}
  // The orders' shares and cents add up to exactly what the broker filled.
  claim @broker_shares
    == @batches.sum(batch => shares_in(batch.members))
      + @blocks.sum(block => shares_in(block.members))
      + @finished.sum(done => shares_of(done.holding))
  claim @broker_cost.units
    == @batches.sum(batch => cents_in(batch.members))
      + @blocks.sum(block => cents_in(block.members))
      + @finished.sum(done => done.holding.cost.units)
  // Their fees add up to exactly what it charged.
  claim @broker_fees.units
    == @batches.sum(batch => fees_in(batch.members))
      + @blocks.sum(block => fees_in(block.members))
      + @finished.sum(done => done.holding.fee.units)
  claim every method except [close_block] { @broker_fees == old @broker_fees }
  // As this fits in an Int, so does every total of cents, shares or lots.
  claim @total_worth
    == @batches.sum(batch => worth_in(batch.members))
      + @blocks.sum(block => worth_in(block.members))
      + @finished.sum(done => worth_of(done.holding.order))
  // The broker never has more blocks than it can handle.
  claim @blocks.size <= @policy.max_blocks
  claim every batch in @batches { can_form_block(batch.stock, batch.members) }
  // Only remainders have bought anything, and their first block has been sent.
  claim every batch in @batches {
    if batch.history is some(history) {
      Int(history.first_id) <= @last_block_id
        and 0 <= history.completed_lots <= Int.max_value() - lots_in(batch.members)
    } else {
      every member in batch.members { member.filled_lots == 0 }
    }
  }
  // The limits of a trade's blocks never go down, as no remainder's is below its latest block's.
  // Nothing that they've bought is above that.
  claim every batch in @batches {
    if batch.history is some(history) {
      every member in batch.members {
        member.order.limit >= history.limit and is_within(member, history.limit)
      }
    }
  }
  // Each accepted id names one order, which is in one place.
  claim every id: Text {
    @waiting_count(id) + @sent_count(id) + @finished_count(id)
      == if @listings.has(id) { 1 } else { 0 }
  }
  claim every batch in @batches { are_listed(batch.members, @listings) }
  claim every block in @blocks { are_listed(block.members, @listings) }
  claim every order: Order {
    if @copies(order) > 0 { @listings.get(order.id)?.portfolio == order.portfolio }
  }
  // A cancellation is never forgotten, and its order never waits to be sent again.
  claim every method {
    every id in old @canceling { @canceling.has(id) }
  }
  claim every method except [cancel, cancel_all] { @canceling == old @canceling }
  claim every id in @canceling { @listings.has(id) and @waiting_count(id) == 0 }
  // Each block has a higher id than all before it, so a fill can't reach a later block's orders.
  claim every block in @blocks {
    Int(block.ticket.first_id) <= Int(block.ticket.id) <= @last_block_id
  }
  claim every second in 0..@blocks.size {
    every first in 0..second { @blocks[first].ticket.id < @blocks[second].ticket.id }
  }
  claim every method { @last_block_id >= old @last_block_id }
  // Until it ends, an order that has been sent keeps its first block, and so that block's expiry.
  claim every method {
    every first_id: BlockId {
      every id: Text {
        (old self).first_sent_count(first_id, id)
          <= @first_sent_count(first_id, id) + @finished_count(id) - (old self).finished_count(id)
      }
    }
  }
  // No other order ever joins them.
  claim every method {
    every first_id: BlockId {
      every id: Text {
        Int(first_id) > old @last_block_id
          or @first_sent_count(first_id, id) <= (old self).first_sent_count(first_id, id)
      }
    }
  }
  // Remainders keep the history that their block's closing gave them.
  claim every method except [close_block] {
    every batch in @batches {
      batch.history is none or any was in old @batches { was.history == batch.history }
    }
  }
  claim every method { @policy == old @policy }
  // A result is final.
  claim every method { (old @finished).is_prefix_of(@finished) }
  // An order ends only when it's canceled or a block closes.
  claim every method except [cancel, cancel_all, close_block] { @finished == old @finished }
  // Only a fill changes an order's shares, and only that or its block's closing what it pays. The
  // last three claim that they change one limit, and nothing else.
  claim every method except [
    submit,
    record_fill,
    close_block,
    change_limit,
    set_sent_limit,
    set_waiting_limit,
  ] {
    every one: Holding { @exact_copies(one) == (old self).exact_copies(one) }
  }

// How many times the desk holds this order. Only submitting it changes that, so none is ever lost
// or doubled.
spec fn Desk.copies(self, order: Order) -> Int {
  @batches.sum(batch => copies_in(batch.members, order))
    + @blocks.sum(block => copies_in(block.members, order))
    + @finished.count(done => done.holding.order == order)
}

// The same, for an order with just these shares, this cost and this fee.
spec fn Desk.exact_copies(self, holding: Holding) -> Int {
  @batches.sum(batch => batch.members.count(member => member == holding))
    + @blocks.sum(block => block.members.count(member => member == holding))
    + @finished.count(done => done.holding == holding)
}

// It holds just what it did before, except that this order has that limit.
spec fn Desk.has_changed_limit(self, before: Desk, was: Holding, limit: Price) -> Bool {
  every one: Holding {
    is_new = one.order.limit == limit and is_same_but_for_limit(one, was)
    @exact_copies(one) == before.exact_copies(one) - Int(one == was) + Int(is_new)
  }
}

spec fn Desk.can_count(self, order: Order, limit: Price) -> Bool {
  @total_worth - worth_of(order) + worth_at(order, limit) <= Int.max_value()
}

spec fn Desk.waiting_count(self, id: Str) -> Int {
  @batches.sum(batch => count_with_id(batch.members, id))
}

spec fn Desk.sent_count(self, id: Str) -> Int {
  @blocks.sum(block => count_with_id(block.members, id))
}

spec fn Desk.finished_count(self, id: Str) -> Int {
  @finished.count(done => done.holding.order.id == id)
}

// It's 1 if the order is still open, and was first sent in that block.
spec fn Desk.first_sent_count(self, first_id: BlockId, id: Str) -> Int {
  @batches.sum(batch => if batch.history?.first_id == first_id {
    count_with_id(batch.members, id)
  } else {
    0
  })
    + @blocks.sum(block => if block.ticket.first_id == first_id {
      count_with_id(block.members, id)
    } else {
      0
    })
}

spec fn are_listed(members: [Holding], listings: Map<Text, Listing>) -> Bool {
  every member in members {
    listings.get(member.order.id)?.symbol == member.order.stock.symbol
  }
}

pub fn Desk.new(policy: Policy) -> Desk { Desk { policy } }

pub fn Desk.is_idle(self) -> Bool { @batches.is_empty() and @blocks.is_empty() }

fn ids_of(members: [Holding]) -> List<Text> { members.map(member => member.order.id) }

pub fn Desk.submit(edit self, take order: Order, now: Duration) {
  // Any order with a new id is accepted, if the run's orders can still be counted.
  claim succeeds
    == (not (old @listings).has((old order).id)
      and old @total_worth + worth_of(old order) <= Int.max_value())
  claim if succeeds { worth_of(old order) <= Int.max_value() } else { identical(self, old self) }

  // A block that has been sent never takes in a new order.
  claim @blocks == old @blocks
  claim every one: Order {
    @copies(one) == (old self).copies(one) + if succeeds and one == old order { 1 } else { 0 }
  }

  // It starts with nothing bought, and changes nobody else's shares, cost or fee.
  claim every one: Holding {
    is_new = succeeds
      and one.order == old order
      and one.filled_lots == 0
      and one.cost == 0
      and one.fee == 0
    @exact_copies(one) == (old self).exact_copies(one) + if is_new { 1 } else { 0 }
  }

  proof totals_fit(self)
  if @listings.has(order.id) { fail Refusal.duplicate_id }
  @total_worth = orders.plus_worth(@total_worth, order) else fail Refusal.too_large
  @listings[order.id] = Listing { symbol: order.stock.symbol, portfolio: order.portfolio }
  gather(edit @batches, Holding.new(order), @policy, now)
}

// Adds the order to the oldest batch that suits it, or starts a new one.
inline fn gather(edit batches: List<Batch>, take holding: Holding, policy: Policy, now: Duration) {
  if batches.find_where(batch => batch.is_compatible(holding.order, policy.band)) is some(at) {
    batches[at].members.push(holding)
  } else {
    due = now + policy.gather_time
    batches.push(Batch { stock: holding.order.stock, due, members: [holding] })
  }
}

// When the next block can be sent. It's none if nothing is waiting, or if the broker has no room.
pub fn Desk.next_due(self) -> Duration? {
  if @blocks.size < @policy.max_blocks { @batches.first()?.due } else { none }
}

// Turns the next batch into a block, if it can be sent now.
pub fn Desk.send_next(edit self, now: Duration) -> Sent? {
  // It goes if it's due and the broker has room, with all of its orders.
  claim (result is not none)
    == ((old @blocks).size < @policy.max_blocks
      and (old @batches).first() is some(next)
      and next.due <= now)
  claim if result is some(sent) {
    @blocks.size == (old @blocks).size + 1
      and sent.ticket == @blocks[@blocks.size - 1].ticket
      and sent.ticket.first_id == ((old @batches)[0].history?.first_id else sent.ticket.id)
      and @blocks[@blocks.size - 1].history == (old @batches)[0].history
      and (old @batches)[0].members == @blocks[@blocks.size - 1].members
      and @blocks[@blocks.size - 1].unfilled_lots() == sent.ticket.lots
  } else {
    identical(self, old self)
  }

  claim if result is some(sent) {
    sent.ticket.lots * sent.ticket.stock.lot_size <= Int.max_value()
  }

  // It goes at the lowest of the limits that its orders have now.
  claim if result is some(sent) {
    members = @blocks[@blocks.size - 1].members
    (any member in members { member.order.limit == sent.ticket.limit })
      and every member in members { member.order.limit >= sent.ticket.limit }
  }

  // That's never below the limit of the trade's block before it.
  claim if result is some(sent) and (old @batches)[0].history is some(history) {
    sent.ticket.limit >= history.limit
  }

  // No order is sent once it's canceled or finished.
  claim if result is not none {
    every member in @blocks[@blocks.size - 1].members {
      not @canceling.has(member.order.id) and @finished_count(member.order.id) == 0
    }
  }

  claim (old @blocks).is_prefix_of(@blocks)
  claim every block in @blocks[(old @blocks).size..] { Int(block.ticket.id) > old @last_block_id }
  claim every one: Order { @copies(one) == (old self).copies(one) }

  due = try @next_due()
  if due > now { return none }

  prove every member in @batches[0].members {
    not @canceling.has(member.order.id) and @finished_count(member.order.id) == 0
  } by {
    is_in_one_place(self, member.order.id)
    waiting_count_is_exact(@batches, member.order.id)
    prove count_with_id(@batches[0].members, member.order.id) > 0
  }

  proof totals_fit(self)
  batch = @batches.remove(0)
  @last_block_id += 1
  id = BlockId(@last_block_id)
  block = Block.new(id, batch.stock, batch.members, batch.history)
  sent = Sent { ticket: block.ticket, order_ids: ids_of(block.members) }
  @blocks.push(block)
  sent
}

pub fn Desk.record_fill(edit self, id: BlockId, fill: Fill) -> List<Allocation> {
  // A fill reaches only the block that it names, and the broker's totals grow by just that fill.
  claim @batches == old @batches
    and @finished == old @finished
    and @blocks.size == (old @blocks).size
  claim every place, block in old @blocks { block.ticket.id == id or @blocks[place] == block }
  claim if succeeds {
    any place, block in old @blocks {
      block.ticket.id == id
        and @broker_shares == old @broker_shares + fill.lots * block.ticket.stock.lot_size
        and has_paid_as_allocated(block.members, @blocks[place].members, fill.price, result)
        and is_divided_fairly(
          block.members,
          @blocks[place].members,
          completed_before(block.history),
        )
        and @blocks[place].ticket == block.ticket
        and @blocks[place].history == block.history
        and @blocks[place].split.given == block.split.given + fill.lots
    }
  }

  // Any fill that the block's ticket allows is taken, and any other changes nothing.
  claim succeeds == any block in old @blocks {
    block.ticket.id == id
      and fill.price <= block.ticket.limit
      and block.split.given - block.split.carried + fill.lots <= block.ticket.lots
  }

  claim if fails { identical(self, old self) }

  claim @broker_cost.units
    == (old @broker_cost).units + fill.price.units * (@broker_shares - old @broker_shares)
  claim every one: Order { @copies(one) == (old self).copies(one) }

  claim @broker_shares >= old @broker_shares >= 0

  proof totals_fit(self)
  at = @find_block(id)
  allocations = @blocks[at].allocate(fill)
  proof batches_are_within_their_worth(@batches)
  proof blocks_are_within_their_worth(@blocks)
  proof orders.results_are_within_their_worth(@finished)
  shares = fill.lots * @blocks[at].ticket.stock.lot_size
  @broker_shares += shares
  @broker_cost += fill.price * shares
  allocations
}

// An order that has been sent stays in its block, and shares in its fills, until the block closes.
// If a portfolio is named, the order has to be its own.
pub fn Desk.cancel(edit self, order_id: Str, portfolio: Str? = none) -> Cancellation {
  claim @blocks == old @blocks

  // It's refused just for an unknown id or the wrong portfolio, and then nothing changes.
  claim if not (old @listings).has(order_id) { fails }
  claim every order: Order {
    if order.id == order_id and (old self).copies(order) > 0 {
      fails == (portfolio is some(named) and named != order.portfolio)
    }
  }

  claim if portfolio is none and (old @listings).has(order_id) { succeeds }
  claim if fails { identical(self, old self) }

  // An order that hasn't been sent ends at once.
  claim if succeeds and (old self).waiting_count(order_id) > 0 {
    result is :withdrawn
      and @finished.last() is some(done)
      and done.holding.order.id == order_id
      and done.outcome is :canceled
  }

  // One that has been sent is marked, and the caller learns which block to cancel.
  claim every block in @blocks {
    if succeeds and count_with_id(block.members, order_id) > 0 {
      result == :ask_broker(block.ticket.id) and @canceling.has(order_id)
    }
  }

  claim if succeeds and (old self).finished_count(order_id) > 0 {
    result is :too_late and identical(self, old self)
  }

  // It touches nobody else's order.
  claim every done in @finished[(old @finished).size..] { done.holding.order.id == order_id }
  claim every id in @canceling { id == order_id or (old @canceling).has(id) }
  claim every one: Order { @copies(one) == (old self).copies(one) }

  proof is_in_one_place(self, order_id)
  proof sent_count_is_exact(@blocks, order_id)
  listing = @listings.get(order_id) else fail Refusal.unknown_id
  if portfolio is some(named) and named != listing.portfolio { fail Refusal.wrong_portfolio }

  if @find_sent(order_id) is some((at, _)) {
    @canceling.add(order_id)
    return :ask_broker(@blocks[at].ticket.id)
  }

  (at, place) = @find_waiting(order_id) else return :too_late
  @finished.push(Finished { holding: @batches[at].members.remove(place), outcome: :canceled })
  if @batches[at].members.is_empty() { _ = @batches.remove(at) }
  :withdrawn
}

// Cancels every open order, with no search for each. The caller has to ask the broker to cancel all
// the blocks.
pub fn Desk.cancel_all(edit self) {
  claim @blocks == old @blocks and @batches.is_empty()
  claim every block in @blocks {
    every member in block.members { @canceling.has(member.order.id) }
  }

  claim every done in @finished[(old @finished).size..] { done.outcome is :canceled }
  claim every one: Order { @copies(one) == (old self).copies(one) }

  add_ids(edit @canceling, @blocks)
  @finished.append(withdraw_all(@batches))
  @batches = []
}

fn add_ids(edit ids: Set<Text>, blocks: [Block]) {
  claim every id: Text {
    ids.has(id) == ((old ids).has(id) or blocks.sum(block => count_with_id(block.members, id)) > 0)
  }

  claim every block in blocks {
    every member in block.members { ids.has(member.order.id) }
  }

  for block in blocks {
    for member in block.members { ids.add(member.order.id) }
  }
}

fn withdraw_all(batches: [Batch]) -> List<Finished> {
  claim have_same_orders(result, batches)
  claim every done in result { done.outcome is :canceled }

  var ended = List<Finished>()
  for at, batch in batches {
    invariant have_same_orders(ended, batches[..at])

    ended.append(batch.members.map(holding => Finished { holding, outcome: :canceled }))
  }

  ended
}

spec fn have_same_orders(ended: [Finished], batches: [Batch]) -> Bool {
  ended.sum(done => shares_of(done.holding)) == batches.sum(batch => shares_in(batch.members))
    and ended.sum(done => done.holding.cost.units) == batches.sum(batch => cents_in(batch.members))
    and ended.sum(done => done.holding.fee.units) == batches.sum(batch => fees_in(batch.members))
    and ended.sum(done => worth_of(done.holding.order))
      == batches.sum(batch => worth_in(batch.members))
    and (every order: Order {
      ended.count(done => done.holding.order == order)
        == batches.sum(batch => copies_in(batch.members, order))
    })
    and (every id: Text {
      ended.count(done => done.holding.order.id == id)
        == batches.sum(batch => count_with_id(batch.members, id))
    })
    and every one: Holding {
      ended.count(done => done.holding == one)
        == batches.sum(batch => batch.members.count(member => member == one))
    }
}

// Gives an open order a new limit. Once it has been sent, that can't be below its latest block's.
// The order has to share in all that the block buys, and the others are sent again with it.
pub fn Desk.change_limit(
  edit self,
  order_id: Str,
  portfolio: Str,
  limit: Price,
  now: Duration,
) -> LimitChange {
  spec is_owner = (old @listings).get(order_id)?.portfolio == portfolio
  spec is_changed = succeeds and result is :changed | :ask_broker(_)

  // Unless the limit is taken, nothing changes at all.
  claim is_changed or identical(self, old self)

  claim if not is_owner { fails }
  claim if is_owner and (old self).finished_count(order_id) > 0 { succeeds and result is :too_late }
  claim if is_owner and (old self).sent_count(order_id) > 0 and @canceling.has(order_id) {
    succeeds and result is :being_canceled
  }

  // Any other is changed, unless that's below its latest block's limit or couldn't be counted.
  claim every block in old @blocks {
    every member in block.members {
      if is_owner and member.order.id == order_id and not @canceling.has(order_id) {
        succeeds == (limit >= block.ticket.limit and (old self).can_count(member.order, limit))
          and if succeeds { is_changed and @has_changed_limit(old self, member, limit) }
      }
    }
  }

  claim every batch in old @batches {
    every member in batch.members {
      if is_owner and member.order.id == order_id {
        succeeds == (is_high_enough(limit, batch) and (old self).can_count(member.order, limit))
          and if succeeds {
            result is :changed and @has_changed_limit(old self, member, limit)
          }
      }
    }
  }

  // Its block is to be canceled just if its remainders would then go out at a higher limit.
  claim have_same_terms(old @blocks, @blocks)
  claim every at, block in old @blocks {
    if is_changed and count_with_id(block.members, order_id) > 0 {
      is_raised = would_go_out_higher(@blocks[at].members, block.ticket.limit)
      result == if is_raised { :ask_broker(block.ticket.id) } else { :changed }
    }
  }

  proof sent_count_is_exact(@blocks, order_id)
  proof waiting_count_is_exact(@batches, order_id)
  listing = @listings.get(order_id) else fail Refusal.unknown_id
  if portfolio != listing.portfolio { fail Refusal.wrong_portfolio }

  if @find_sent(order_id) is some((at, place)) {
    proof sent_order_is_the_only_one(self, at, place, order_id)
    if @canceling.has(order_id) { return :being_canceled }
    @set_sent_limit(at, place, limit)
    return if @blocks[at].is_outdated() { :ask_broker(@blocks[at].ticket.id) } else { :changed }
  }

  (at, place) = @find_waiting(order_id) else return :too_late
  proof waiting_order_is_the_only_one(self, at, place, order_id)
  @set_waiting_limit(at, place, limit)
  if not @batches[at].keeps(limit, @policy.band) { @gather_again(at, place, now) }
  :changed
}

spec fn is_high_enough(limit: Price, batch: Batch) -> Bool {
  if batch.history is some(history) { limit >= history.limit } else { true }
}

spec fn have_same_terms(before: [Block], after: [Block]) -> Bool {
  after.size == before.size and every at, block in after {
    block.ticket == before[at].ticket and block.history == before[at].history
  }
}

fn Desk.set_sent_limit(edit self, at: Int, place: Int, limit: Price) {
  proved require 0 <= at < @blocks.size and 0 <= place < @blocks[at].members.size
  spec was = (old @blocks)[at].members[place]
  claim succeeds
    == (limit >= (old @blocks)[at].ticket.limit and (old self).can_count(was.order, limit))
  claim if succeeds { @has_changed_limit(old self, was, limit) } else { identical(self, old self) }
  claim have_same_terms(old @blocks, @blocks)

  proof sent_order_is_counted(self, at, place)
  if limit < @blocks[at].ticket.limit { fail Refusal.below_block }
  order = @blocks[at].members[place].order
  @total_worth = orders.recount_worth(@total_worth, order, limit) else fail Refusal.too_large
  @blocks[at].set_limit(place, limit)
}

fn Desk.set_waiting_limit(edit self, at: Int, place: Int, limit: Price) {
  proved require 0 <= at < @batches.size and 0 <= place < @batches[at].members.size
  spec members = (old @batches)[at].members
  claim succeeds
    == (is_high_enough(limit, (old @batches)[at])
      and (old self).can_count(members[place].order, limit))
  claim if succeeds {
    @has_changed_limit(old self, members[place], limit)
  } else {
    identical(self, old self)
  }

  claim if succeeds {
    @batches.size == (old @batches).size
      and @batches[at].members.size == members.size
      and @batches[at].members[place].order.limit == limit
  }

  proof waiting_order_is_counted(self, at, place)
  if @batches[at].history is some(history) and limit < history.limit { fail Refusal.below_last }
  order = @batches[at].members[place].order
  @total_worth = orders.recount_worth(@total_worth, order, limit) else fail Refusal.too_large
  @batches[at].members[place].set_limit(limit)
}

fn Desk.gather_again(edit self, at: Int, place: Int, now: Duration) {
  proved require 0 <= at < @batches.size and 0 <= place < @batches[at].members.size
  proved require @batches[at].history is none and @batches[at].members.size > 1

  holding = @batches[at].members.remove(place)
  gather(edit @batches, holding, @policy, now)
}

// The position of the order's block, and its place in that.
fn Desk.find_sent(self, order_id: Str) -> (Int, Int)? {
  claim (result is not none) == (@sent_count(order_id) > 0)
  claim if result is some((at, place)) {
    0 <= at < @blocks.size
      and 0 <= place < @blocks[at].members.size
      and @blocks[at].members[place].order.id == order_id
      and every other, block in @blocks {
        other == at or count_with_id(block.members, order_id) == 0
      }
  }

  proof is_in_one_place(self, order_id)
  proof sent_count_is_exact(@blocks, order_id)
  symbol = try @listings.get(order_id)?.symbol
  for at, block in @blocks {
    invariant every earlier in @blocks[..at] { count_with_id(earlier.members, order_id) == 0 }

    if block.ticket.stock.symbol == symbol and find_order(block.members, order_id) is some(place) {
      return (at, place)
    }
  }

  none
}

// The position of the order's batch, and its place in that.
fn Desk.find_waiting(self, order_id: Str) -> (Int, Int)? {
  claim (result is not none) == (@waiting_count(order_id) > 0)
  claim if result is some((at, place)) {
    0 <= at < @batches.size
      and 0 <= place < @batches[at].members.size
      and @batches[at].members[place].order.id == order_id
  }

  proof is_in_one_place(self, order_id)
  proof waiting_count_is_exact(@batches, order_id)
  symbol = try @listings.get(order_id)?.symbol
  for at, batch in @batches {
    invariant every earlier in @batches[..at] { count_with_id(earlier.members, order_id) == 0 }

    if batch.stock.symbol == symbol and find_order(batch.members, order_id) is some(place) {
      return (at, place)
    }
  }

  none
}

fn find_order(members: [Holding], order_id: Str) -> Int? {
  members.find_where(member => member.order.id == order_id)
}

// The broker will fill no more of this block, so its orders are priced. Any that aren't finished go
// to the front of the line, so they get the room that it leaves.
pub fn Desk.close_block(edit self, id: BlockId, ending: Ending, charge: Sgd) -> Pricing {
  claim succeeds
    == any block in old @blocks { block.ticket.id == id and may_be_charged(block, charge) }
  claim if succeeds {
    every open in @blocks { (old @blocks).has(open) and open.ticket.id != id }
  }

  claim every open in old @blocks { open.ticket.id == id or @blocks.has(open) }
  claim if fails { identical(self, old self) }
  claim if succeeds {
    result.cost >= 0 and @broker_fees.units == (old @broker_fees).units + charge.units
  }

  // Its orders' totals are divided. Each has its part of them, whether it ends or goes on.
  claim every closed in old @blocks {
    if succeeds and closed.ticket.id == id { is_total_of(result, closed.members, charge) }
  }

  claim if succeeds {
    every done in @finished[(old @finished).size..] { is_priced(done.holding, result) }
  }

  claim if succeeds and @batches != old @batches {
    @batches.size > 0
      and @batches[1..] == old @batches
      and every member in @batches[0].members { is_priced(member, result) }
  }

  // A canceled order ends with its block, and so does every order unless the block was canceled.
  claim every closed in old @blocks {
    if succeeds and closed.ticket.id == id {
      every member in closed.members {
        if @canceling.has(member.order.id) or ending is not :canceled {
          @finished_count(member.order.id) == 1
        }
      }
    }
  }

  // No order ends or goes on but the block's own. Each has the shares that it had there, and
  // remembers the dearest piece in their average.
  claim every closed in old @blocks {
    if closed.ticket.id == id {
      every done in @finished[(old @finished).size..] { came_from(done.holding, closed) }
    }
  }

  claim every closed in old @blocks {
    if closed.ticket.id == id and @batches.size > (old @batches).size {
      every member in @batches[0].members { came_from(member, closed) }
    }
  }

  // The remainders remember its limit. Its filled orders count toward their exact shares, with
  // those of earlier blocks.
  claim every closed in old @blocks {
    if closed.ticket.id == id and @batches.size > (old @batches).size {
      @batches[0].history is some(history)
        and history.limit == closed.ticket.limit
        and history.completed_lots
          == completed_before(closed.history) + completed_in(closed.members)
    }
  }

  // Each is called filled if it is, and otherwise canceled if its adviser asked.
  claim every done in @finished[(old @finished).size..] { is_truthful(done, @canceling) }

  // Canceling a block ends no order but those that are filled, or whose own adviser asked.
  claim if ending is :canceled {
    every done in @finished[(old @finished).size..] { may_end_early(done.holding, old @canceling) }
  }

  claim every one: Order { @copies(one) == (old self).copies(one) }

  proof totals_fit(self)
  at = @find_block(id)
  if not @blocks[at].allows_charge(charge) { fail BadCharge {} }

  spec block = @blocks[at]
  stock = copy @blocks[at].ticket.stock
  history = @blocks[at].history_at_close()
  (members, totals) = @blocks.remove(at).close(charge)
  prove every member in members { came_from(member, block) }
  proof totals_are_the_same(block.members, members)
  proof batches_are_within_their_worth(@batches)
  proof blocks_are_within_their_worth(@blocks)
  proof orders.results_are_within_their_worth(@finished)
  proof orders.are_within_their_worth(members)
  @broker_fees += charge

  (ended, survivors) = sort_out(members, @canceling, ending)
  prove every done in ended {
    came_from(done.holding, block) and is_priced(done.holding, totals)
  }

  prove every one in survivors { came_from(one, block) and is_priced(one, totals) }
  spec newly_ended = ended
  @finished.append(ended)
  prove identical(@finished[(old @finished).size..], newly_ended)
  prove every member in block.members {
    if @canceling.has(member.order.id) or ending is not :canceled {
      @finished.count(done => done.holding.order.id == member.order.id) == 1
    }
  } by {
    is_in_one_place(old self, member.order.id)
    sent_count_is_exact(old @blocks, member.order.id)
    prove count_with_id(block.members, member.order.id) == 1
    prove count_with_id(survivors, member.order.id) == 0
  }

  if survivors.size > 0 {
    @batches.insert(0, Batch { stock, due: 0s, members: survivors, history })
  }

  totals
}

spec fn came_from(holding: Holding, block: Block) -> Bool {
  any member in block.members {
    member.order == holding.order and member.filled_lots == holding.filled_lots
  } and has_dearest_of(holding, block.members)
}

// Separates a closed block's members into those that end with it and those that go on.
fn sort_out(
  members: [Holding],
  canceling: Set<Text>,
  ending: Ending,
) -> (List<Finished>, List<Holding>) {
  claim shares_in(members) == shares_in(result.1) + result.0.sum(done => shares_of(done.holding))
  claim cents_in(members) == cents_in(result.1) + result.0.sum(done => done.holding.cost.units)
  claim fees_in(members) == fees_in(result.1) + result.0.sum(done => done.holding.fee.units)
  claim worth_in(members) == worth_in(result.1) + result.0.sum(done => worth_of(done.holding.order))
  claim lots_in(result.1) <= lots_in(members) - completed_in(members)
  claim every order: Order {
    copies_in(members, order)
      == copies_in(result.1, order) + result.0.count(done => done.holding.order == order)
  }

  claim every id: Text {
    count_with_id(members, id)
      == count_with_id(result.1, id) + result.0.count(done => done.holding.order.id == id)
  }

  claim every one in result.1 { ending is :canceled and not canceling.has(one.order.id) }
  claim every one in result.1 { members.has(one) and one.filled_lots < one.order.lots }
  claim every done in result.0 { members.has(done.holding) and is_truthful(done, canceling) }
  claim if ending is :canceled {
    every done in result.0 { may_end_early(done.holding, canceling) }
  }

  var ended = List<Finished>(), survivors = List<Holding>()
  for at, holding in members {
    invariant shares_in(members[..at])
      == shares_in(survivors) + ended.sum(done => shares_of(done.holding))
    invariant cents_in(members[..at])
      == cents_in(survivors) + ended.sum(done => done.holding.cost.units)
    invariant fees_in(members[..at])
      == fees_in(survivors) + ended.sum(done => done.holding.fee.units)
    invariant worth_in(members[..at])
      == worth_in(survivors) + ended.sum(done => worth_of(done.holding.order))
    invariant lots_in(survivors) <= lots_in(members[..at]) - completed_in(members[..at])
    invariant every order: Order {
      copies_in(members[..at], order)
        == copies_in(survivors, order) + ended.count(done => done.holding.order == order)
    }

    invariant every id: Text {
      count_with_id(members[..at], id)
        == count_with_id(survivors, id) + ended.count(done => done.holding.order.id == id)
    }

    invariant every one in survivors { ending is :canceled and not canceling.has(one.order.id) }
    invariant every done in ended { members.has(done.holding) and is_truthful(done, canceling) }
    invariant every one in survivors { members.has(one) and one.filled_lots < one.order.lots }
    invariant if ending is :canceled {
      every done in ended { may_end_early(done.holding, canceling) }
    }

    if outcome_of(holding, canceling.has(holding.order.id), ending) is some(outcome) {
      ended.push(Finished { holding, outcome })
    } else {
      survivors.push(holding)
    }
  }

  (ended, survivors)
}

spec fn may_end_early(holding: Holding, canceling: Set<Text>) -> Bool {
  holding.filled_lots == holding.order.lots or canceling.has(holding.order.id)
}

spec fn is_truthful(done: Finished, canceling: Set<Text>) -> Bool {
  is_filled = done.holding.filled_lots == done.holding.order.lots
  (done.outcome is :filled) == is_filled
    and (done.outcome is :canceled) == (not is_filled and canceling.has(done.holding.order.id))
}

// It's none if the order goes on, because its block was canceled for somebody else.
fn outcome_of(holding: Holding, is_canceling: Bool, ending: Ending) -> Outcome? {
  if holding.unfilled_lots() == 0 { return :filled }
  if is_canceling { return :canceled }
  if ending is :canceled { none } else { :expired }
}

fn Desk.find_block(self, id: BlockId) -> Int {
  claim if succeeds {
    0 <= result < @blocks.size and @blocks[result].ticket.id == id
  }

  @blocks.find_where(block => block.ticket.id == id) else fail UnknownBlock {}
}
