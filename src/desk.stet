// The dealing desk: every order of the run, from its arrival to its end. It uses no ports, so the
// worker tells it the time and carries its answers to the broker.
//
// An order is in exactly one place, and moves from a batch to a block to the finished list. The
// broker can only cancel a whole block, so the orders that are still wanted then move back to a
// batch.
import ./batch { Batch, Percent }
import ./block { Allocation, Block, BlockId, Ending, Fill, Ticket }
import ./orders { Count, Finished, Order, Outcome, Purchase, Sgd }

pub data Policy { gather_time: Duration, band: Percent, max_blocks: Count }

pub table Refusal | message: Str {
  duplicate_id    | "an earlier order has that id"
  too_large       | "the run's orders would be worth too much to count in cents"
  unknown_id      | "no order has that id"
}

pub type Cancellation = withdrawn | ask_broker(BlockId) | too_late

// The broker named a block that it doesn't have.
pub data UnknownBlock {}

pub data Sent { ticket: Ticket, order_ids: List<Text> }

pub type Desk {
  pub readonly policy: Policy,
  // They wait here in the order that they'll be sent.
  pub readonly batches: List<Batch> = [],
  pub readonly blocks: List<Block> = [],
  pub readonly finished: List<Finished> = [],
  // What the broker has reported, added up before any of it is divided.
  pub readonly broker_shares: Int = 0,
  pub readonly broker_cost: Sgd = 0,
  // The ids of orders that were canceled while they were at the broker.
  pub readonly canceling: Set<Text> = Set(),
  // Each accepted order's symbol, by its id.
  symbols: Map<Text, Text> = Map(),
  last_block_id: BlockId = 0,
  // What every accepted order would cost at its limit. As this fits in an Int, so does every total
  // of cents, shares or lots in the program.
  committed_cents: Int = 0,
}

pub fn Desk.new(policy: Policy) -> Desk { Desk { policy } }

pub fn Desk.is_idle(self) -> Bool { @batches.is_empty() and @blocks.is_empty() }

pub fn Desk.open_order_ids(self) -> List<Text> {
  @blocks.flat_map(block => ids_of(block.members))
    + @batches.flat_map(batch => ids_of(batch.members))
}

fn ids_of(members: [Purchase]) -> List<Text> { members.map(member => member.order.id) }

// Adds the order to the oldest batch that suits it, or starts a new one.
pub fn Desk.submit(edit self, take order: Order, now: Duration) {
  if @symbols.has(order.id) { fail Refusal.duplicate_id }
  @committed_cents = plus_worst_cost(@committed_cents, order) else fail Refusal.too_large
  @symbols[order.id] = order.stock.symbol

  if @batches.find_where(batch => batch.is_compatible(order, @policy.band)) is some(at) {
    @batches[at].members.push(Purchase.new(order))
  } else {
    due = now + @policy.gather_time
    @batches.push(Batch { stock: order.stock, due, members: [Purchase.new(order)] })
  }
}

fn plus_worst_cost(cents: Int, order: Order) -> Int? {
  shares = try order.lots.checked_mul(order.stock.lot_size)
  cents.checked_add(try shares.checked_mul(order.limit.units))
}

// When the next block can be sent. It's none if nothing is waiting, or if the broker has no room.
pub fn Desk.next_due(self) -> Duration? {
  if @blocks.size < @policy.max_blocks { @batches.first()?.due } else { none }
}

// Turns the next batch into a block, if it can be sent now.
pub fn Desk.send_next(edit self, now: Duration) -> Sent? {
  due = try @next_due()
  if due > now { return none }

  batch = @batches.remove(0)
  @last_block_id += 1
  block = Block.new(@last_block_id, batch.stock, batch.members)
  sent = Sent { ticket: block.ticket, order_ids: ids_of(block.members) }
  @blocks.push(block)
  sent
}

pub fn Desk.record_fill(edit self, id: BlockId, fill: Fill) -> List<Allocation> {
  at = @find_block(id)
  allocations = @blocks[at].allocate(fill)
  shares = fill.lots * @blocks[at].ticket.stock.lot_size
  @broker_shares += shares
  @broker_cost += fill.price * shares
  allocations
}

// An order that has been sent stays in its block, and shares in its fills, until the block closes.
pub fn Desk.cancel(edit self, order_id: Str) -> Cancellation {
  symbol = @symbols.get(order_id) else fail Refusal.unknown_id

  for block in @blocks {
    if block.ticket.stock.symbol == symbol and find_order(block.members, order_id) is not none {
      @canceling.add(order_id)
      return :ask_broker(block.ticket.id)
    }
  }

  for at in 0..@batches.size {
    if @batches[at].stock.symbol != symbol { continue }
    place = find_order(@batches[at].members, order_id) else continue
    @finished.push(Finished { purchase: @batches[at].members.remove(place), outcome: :canceled })
    if @batches[at].members.is_empty() { _ = @batches.remove(at) }
    return :withdrawn
  }

  :too_late
}

fn find_order(members: [Purchase], order_id: Str) -> Int? {
  members.find_where(member => member.order.id == order_id)
}

// The broker will fill no more of this block. Any orders that aren't finished go to the front of
// the line, so they get the room that it leaves.
pub fn Desk.close_block(edit self, id: BlockId, ending: Ending) {
  block = @blocks.remove(@find_block(id))
  var survivors = List<Purchase>()
  for purchase in block.members {
    if outcome_of(purchase, @canceling.has(purchase.order.id), ending) is some(outcome) {
      @finished.push(Finished { purchase, outcome })
    } else {
      survivors.push(purchase)
    }
  }

  if survivors.size > 0 {
    @batches.insert(0, Batch { stock: block.ticket.stock, due: 0s, members: survivors })
  }
}

// It's none if the order goes on, because its block was canceled for somebody else.
fn outcome_of(purchase: Purchase, is_canceling: Bool, ending: Ending) -> Outcome? {
  if purchase.unfilled_lots() == 0 { return :filled }
  if is_canceling { return :canceled }
  if ending is :canceled { none } else { :expired }
}

fn Desk.find_block(self, id: BlockId) -> Int {
  @blocks.find_where(block => block.ticket.id == id) else fail UnknownBlock {}
}
